import random
import ./geometry { Point }
import ./survey { overprint, page_of, printed_map }

type Count = Int where 1 <= it <= 3

test "each page goes back to where it was cut from" (seed: u16, across: Count, down: Count) {
  (map, pages) = printed_map(seed, across, down)
  pieces = join(pages).pieces
  expect pieces.map(piece => (piece.width, piece.height)) == [(map.body.right, map.body.bottom)]
  expect pieces[0].sheets.size == pages.size
  for sheet in pieces[0].sheets { expect sheet.page.name == "{sheet.at.x},{sheet.at.y}" }
}

test "two maps and a blank page make three pieces, the largest first" (seed: u16) {
  pages = [page_of("blank", ["  "])]
    + printed_map(seed, 2, 1).1
    + printed_map(Int(seed) + 1, 2, 2, first_number: 5000).1
  expect join(pages).pieces.map(piece => piece.sheets.size) == [4, 2, 1]
}

fn Atlas.without_names(self) -> List<List<(Point, List<List<Char>>)>> {
  @pieces.map(piece => piece.sheets.map(sheet => (sheet.at, sheet.page.rows)))
}

test "names and order don't matter, even if pages contradict each other" (seed: u16) {
  var pages = printed_map(seed, 3, 2).1
  pages.push(pages[0])
  overprint(edit pages[0], Point { x: 45, y: 3 }, "####")
  _ = pages[1].rows.remove(10)
  pages[1].body.bottom -= 1

  var shuffled = pages, rng = random.new(seed)
  rng.shuffle(edit shuffled)
  for index, edit page in shuffled { page.name = "{index}" }
  expect join(shuffled).without_names() == join(pages).without_names()
}

test "names don't settle the order of two pieces that each have a print of one page" {
  (one, other) = each(("1", "2"), ("2", "1"))
  pages = [page_of(one, [" "]), page_of(other, [" "]), page_of("a", ["a"]), page_of("b", ["b"])]
  decided = Decisions.parse("join a 1 2 {one} 1 1\njoin b 1 2 {other} 1 1", pages)
  expect join(pages, written: decided.written).pieces[0].sheets.any(sheet => sheet.page.name == "a")
}
