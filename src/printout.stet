// Printed pages, and how they're read from text.
import ./geometry { Point, Rect }

pub const blank: Char = ' '
const form_feed = '\u{c}'
const tab_width = 8

// Stripping margins only shrinks `body`, the part that shows the map. The rows stay as they were
// printed, so a position on a page is always the one that a person finds in its file. The first
// `skipped` of them are empty lines that were found not to belong to the page.
pub data Page { name: Text, rows: List<List<Char>>, body: Rect, skipped: Size = 0 }

pub data ControlCharacter { page: Text, line: Int }

// The paper is blank wherever nothing was printed, as it is past the end of a short line.
pub fn Page.at(self, point: Point) -> Char {
  if 0 <= point.y < @rows.size and 0 <= point.x < @rows[point.y].size {
    @rows[point.y][point.x]
  } else {
    blank
  }
}

pub spec fn Page.printed(self, x: Int, y: Int) -> Char {
  if 0 <= y < @rows.size and 0 <= x < @rows[y].size { @rows[y][x] } else { ' ' }
}

pub spec fn Page.row_in(self, area: Rect, y: Int) -> [Char] {
  range_list(area.left, area.right).map(x => @printed(x, y))
}

pub spec fn Page.reading_of(self, area: Rect) -> [Char] {
  range_list(area.top, area.bottom).flat_map(y => @row_in(area, y))
}

// This is the page `was`, with perhaps less of it left as map.
pub spec fn Page.is_cut_from(self, was: Page) -> Bool {
  @name == was.name and @rows == was.rows and every y in @body.top..@body.bottom {
    every x in @body.left..@body.right { was.body.has_cell(x, y) }
  }
}

pub spec fn are_cut_from(pages: [Page], originals: [Page]) -> Bool {
  pages.size == originals.size and every index, was in originals { pages[index].is_cut_from(was) }
}

// All the ink in the area is still part of the map.
pub spec fn Page.keeps(self, area: Rect) -> Bool {
  every y in area.top..area.bottom {
    every x in area.left..area.right { @printed(x, y) == ' ' or @body.has_cell(x, y) }
  }
}

// No cell of the area is part of the map.
pub spec fn Page.is_rid_of(self, area: Rect) -> Bool {
  every y in area.top..area.bottom {
    every x in area.left..area.right { not @body.has_cell(x, y) }
  }
}

// Returns the characters of an area in reading order.
pub fn Page.chars_in(self, area: Rect) -> List<Char> {
  claim result == @reading_of(area)

  var chars = List<Char>()
  for y in area.top..area.bottom {
    spec above = chars
    for x in area.left..area.right {
      invariant chars == above + range_list(area.left, x).map(done => @printed(done, y))

      chars.push(@at(Point { x, y }))
    }
  }

  chars
}

// The characters in UTF-8.
pub spec fn spelled(chars: [Char]) -> [u8] { chars.flat_map(char => "{char}".bytes) }

pub fn text_of(chars: [Char]) -> Text {
  claim result.bytes == spelled(chars)

  var text = ""
  for char in chars { text.push_char(char) }
  text
}

// Returns none if the line has a control character, since the columns after it would be a guess.
fn parse_row(line: Str) -> List<Char>? {
  var row = List<Char>()
  for char in line.chars {
    if char == '\t' {
      row.grow_by(tab_width - row.size % tab_width, blank)
    } else if char.is_unsafe_to_print() {
      return none
    } else {
      row.push(char)
    }
  }

  row
}

pub fn Page.parse(name: Str, text: Str) -> Page {
  var rows = List<List<Char>>(), width = 0
  for index, line in text.lines() {
    row = parse_row(line) else fail ControlCharacter { page: name, line: index + 1 }
    width = max(width, row.size)
    rows.push(row)
  }

  body = Rect { left: 0, top: 0, right: width, bottom: rows.size }
  Page { name, rows, body }
}

// Reads a file, in which form feeds separate the pages. Several are named NAME#1, NAME#2 and so on.
pub fn parse_file(name: Str, text: Str) -> List<Page> {
  parts = text.trim_prefix("\u{feff}").split(form_feed).list()

  // Printers send spare form feeds before, between and after the pages.
  var printed = parts.filter(part => not part.is_blank())

  // A file without ink is still one page, which has the file's lines of blanks if there are any.
  if printed.is_empty() {
    printed.push(parts.first_where(part => part.has(' ') or part.has('\t')) else parts[0])
  }

  var pages = List<Page>()
  for index, part in printed {
    page_name: Text = if printed.size == 1 { name } else { "{name}#{index + 1}" }
    pages.push(Page.parse(page_name, part))
  }

  pages
}
