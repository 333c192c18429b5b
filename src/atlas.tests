import random
import ./geometry { Point }
import ./margins
import ./survey { overprint, page_of, printed_map }

type Count = Int where 1 <= it <= 3

test "each page goes back to where it was cut from" (seed: u16, across: Count, down: Count) {
  (map, pages) = printed_map(seed, across, down)
  pieces = join(pages).pieces
  expect pieces.map(piece => (piece.width, piece.height)) == [(map.body.right, map.body.bottom)]
  expect pieces[0].sheets.size == pages.size
  for sheet in pieces[0].sheets { expect sheet.page.name == "{sheet.at.x},{sheet.at.y}" }
}

test "two maps and a blank page make three pieces, the largest first" (seed: u16) {
  pages = [page_of("blank", ["  "])]
    + printed_map(seed, 2, 1).1
    + printed_map(Int(seed) + 1, 2, 2, first_number: 5000).1
  expect join(pages).pieces.map(piece => piece.sheets.size) == [4, 2, 1]
}

fn Atlas.without_names(self) -> List<List<(Point, List<List<Char>>)>> {
  @pieces.map(piece => piece.sheets.map(sheet => (sheet.at, sheet.page.rows)))
}

test "names and order don't matter, even if pages contradict each other" (seed: u16) {
  var pages = printed_map(seed, 3, 2).1
  pages.push(pages[0])
  overprint(edit pages[0], Point { x: 45, y: 3 }, "####")
  _ = pages[1].rows.remove(10)
  pages[1].body.bottom -= 1

  var shuffled = pages, rng = random.new(seed)
  rng.shuffle(edit shuffled)
  for index, edit page in shuffled { page.name = "{index}" }
  expect join(shuffled).without_names() == join(pages).without_names()
}

test "names don't settle the order of two pieces that each have a print of one page" {
  (one, other) = each(("1", "2"), ("2", "1"))
  pages = [page_of(one, [" "]), page_of(other, [" "]), page_of("a", ["a"]), page_of("b", ["b"])]
  decided = Decisions.parse("join a 1 2 {one} 1 1\njoin b 1 2 {other} 1 1", pages)
  expect join(pages, written: decided.written).pieces[0].sheets.any(sheet => sheet.page.name == "a")
}

type Label = Int where 0 <= it <= 9999
type Labels = List<Label> where it.size <= 8
type Few = Int where 0 <= it <= 3

test "pages that only share one line, at the same spot of each, are neither joined nor suggested" (
  labels: Labels,
  line: Few,
  empty_lines: [Few; 2],
) {
  var lines = List.filled(6, " ".repeat(70))
  lines[line] = " PLAN {labels.map(label => "{label}").join("  ")} OF THE MOOR"

  // Empty lines before a page change nothing.
  pages = empty_lines[..].map(count => {
    var page = page_of("after {count}", List.filled(count, "") + lines)
    margins.strip_empty_lines(edit page)
    page
  })

  joined = join(pages + [page_of("plain", lines)], each(4, 6, 99))
  expect joined.pieces.size == 3 and joined.suggestions.is_empty()
}

test "one shared line joins pages if it's elsewhere on one, and two lines do in any case" {
  one: List<Text> = [" 101 102 "]
  expect join([page_of("a", one), page_of("b", [" "] + one)]).pieces.size == 1
  expect join([page_of("a", one), page_of("b", ["  101 102 "])]).pieces.size == 1
  expect join(List.filled(2, page_of("a", [" 101 ", " 102 "]))).pieces.size == 1
}
