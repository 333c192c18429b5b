// Blank lines at the pages' edges.
import ../atlas
import ../drawing
import ../geometry { Point, Rect, Side }
import ../margin_styles { Gap, Style, indented, with_lines, with_margins, with_padding }
import ../printout { Page }
import ../survey { Grid, cut, map_lines, overprint, page_of, printed_map }
import ./jobs { bodies, stripped }

test "blank padding is stripped, with or without a frame around it" (seed: u16, style: Style) {
  pages = printed_map(seed, 2, 2).1
  row: Text = each("", " ")
  padded = pages.map(page => {
    with_lines(map_lines(page, (_, line) => "   {line}  "), [row], [row, row])
  })

  expect bodies(stripped(padded.map(page => with_margins(page, style)))) == bodies(pages)
}

test "empty land at the edges of the pages isn't padding" {
  var map = survey.land(50, 14)
  overprint(edit map, Point { x: 18, y: 6 }, "101 | 102")
  overprint(edit map, Point { x: 18, y: 7 }, "----+--")
  pages: List<Page> = [cut(map, 0, 0, 36, 10), cut(map, 14, 4, 36, 10)]
  expect bodies(stripped(pages)) == bodies(pages)
}

test "a page that lacks the others' padding keeps a column with little ink" {
  map = page_of("map", List.filled_by(2, y => {
    List.filled_by(12, x => "| {100 * (y + 1) + x} ").join("")
  }))

  pages = List.filled_by(4, i => cut(map, i * 12 + 3, 0, 32, 2))
  var padded = pages.map(page => indented(page, 1))
  padded[3] = pages[3]
  expect bodies(stripped(padded)) == bodies(pages)
}

test "specks in the padding neither stay on the map nor get a regular grid stripped" {
  grid = Grid { lot_width: 6, lot_height: 2 }
  map = grid.draw(42, 11, (column, row) => "{column}{(2 * row + 1).zero_pad(2)}")
  pages = List.filled_by(6, i => cut(map, i % 3 * 12, i / 3 * 4, 18, 7))
  var padded = pages.map(page => indented(page, 3))
  overprint(edit padded[1], Point { x: 1, y: 3 }, "*")
  expect bodies(stripped(padded)) == bodies(pages)
}

test "a short number that a page alongside shows isn't taken for specks in the padding" {
  var map = printed_map(1, 2, 2).0
  overprint(edit map, Point { x: 0, y: 0 }, "17".pad_start(47).pad_end(96))
  var pages = List.filled_by(4, i => cut(map, i % 2 * 40, i / 2 * 12, 56, 20))
  overprint(edit pages[1], Point { x: 10, y: 0 }, "*")
  var padded = pages.map(page => with_padding(page, :top, 1, " "))
  padded[0] = pages[0]
  expect bodies(stripped(padded)) == bodies(pages)
}

test "an indented grid keeps its lines, though some fall on a neighbor's indent" {
  map = Grid {}.draw(100, 42, (column, row) => "  {100 + 10 * row + column}")
  pages = List.filled_by(4, i => cut(map, i % 2 * 40, i / 2 * 18, 60, 24))
  expect bodies(stripped(pages.map(page => indented(page, 4)))) == bodies(pages)
}

type Thickness = Int where 1 <= it <= 5

// The inner page's padding falls on the outer page, which has a fence along one line of it and a
// tree on another.
test "no padding is left on a neighbor's map, whichever line of it has a boundary" (
  side: Side,
  thickness: Thickness,
  fence: Gap,
  tree: Gap,
) {
  var map = survey.land(40, 30)
  inner = Rect { left: 8, top: 8, right: 32, bottom: 22 }
  around = inner.with_edge(side, map.body.edge(side))
  overprint(edit map, around.line(side, 7 - tree % thickness).top_left(), "*")
  line = around.line(side, 7 - fence % thickness)
  for y in line.top..line.bottom {
    overprint(edit map, Point { x: line.left, y }, "#".repeat(line.width()))
  }

  // With a post in two opposite corners, neither page's map has a blank line at its edge.
  for (x, y) in [(0, 0), (39, 29), (31, 8), (8, 21)] { overprint(edit map, Point { x, y }, "o") }
  overprint(edit map, Point { x: 15, y: 15 }, "101  102")

  pages: List<Page> = [map, cut(map, inner.left, inner.top, inner.width(), inner.height())]
  row: Text = each("", " ")
  joined = atlas.join(stripped(pages.map(page => with_padding(page, side, thickness, row))))
  expect joined.pieces.size == 1
  expect drawing.draw(joined.pieces[0], drawing.Marks.not_on(pages)).disputes.is_empty()
}
