fn lines_of(text: Str) -> List<Text> { parse_file("p", text)[0].rows.map(row => text_of(row)) }

test "a page is as wide as its longest line, and short lines end in blanks" {
  page = Page.parse("p", "┌─┐\n│\n")
  expect page.body == Rect { left: 0, top: 0, right: 3, bottom: 2 }
  expect text_of(page.chars_in(page.body)) == "┌─┐│  "
}

test "tabs, CR LF and a byte-order mark don't shift any column" {
  expect lines_of("\u{feff}a\tb\r\n\tc\r\n") == ["a       b", "        c"]
}

test "form feeds separate pages" {
  expect parse_file("p", "a\n\u{c}b\n\u{c}\n").map(page => page.name) == ["p#1", "p#2"]
  expect parse_file("p", "a\n\u{c}").map(page => page.name) == ["p"]
}

test "an empty file is one empty page" {
  expect parse_file("p", "").map(page => page.body.is_empty()) == [true]
}

test "control characters are refused" {
  control = each("\u{8}", "\u{1b}", "\r", "\u{0}")
  expect parse_file("p", "a\nb{control}c") fails ControlCharacter { page: "p", line: 2 }
}

table Key | text: Str {
  letter  | "a"
  corner  | "┌"
  wide    | "地"
  space   | " "
  tab     | "\t"
}

test "each character is read into the line and column that it's printed at" (
  lines: List<List<Key>>,
) {
  ending = each("\n", "\r\n")
  text = lines.map(line => line.map(key => "{key.text}").join("") + ending).join("")
  [page] = parse_file("p", text) else panic("there's no form feed")
  var widest = 0
  for y, line in lines {
    var x = 0
    for key in line {
      expect "{page.at(Point { x, y })}" == if key is :tab { " " } else { key.text }
      x = if key is :tab { x / 8 * 8 + 8 } else { x + 1 }
    }

    widest = max(widest, x)
  }

  expect page.body == Rect { left: 0, top: 0, right: widest, bottom: lines.size }
}

type Space = Key where it is :space | :tab

// What lies between two form feeds. A spare part has lines of blanks, and the last may have no end.
type Part = printed(u8) | spare(List<List<Space>>)

test "a file's pages are its parts with ink, or else one empty page" (parts: List<Part>) {
  ending = each("\n", "\r\n")
  texts: List<Text> = parts.map(part => match part {
    :printed(number) => "{ending} {number}{ending}"
    :spare(lines) => lines.map(line => line.map(key => "{key.text}").join("")).join(ending)
  })

  pages = parse_file("p", texts.join("\u{c}"))
  printed = texts.filter(text => text.chars.any(char => char.is_digit()))
  if printed.is_empty() {
    expect pages.map(page => page.name) == ["p"]
    expect pages[0].rows.all(row => row.all(char => char == blank))
  } else if printed.size == 1 {
    expect pages == [Page.parse("p", printed[0])]
  } else {
    expect pages == List.filled_by(printed.size, i => Page.parse("p#{i + 1}", printed[i]))
  }
}
