// Lines that the neighbors don't settle.
import ../margin_styles { Gap, framed, with_margins }
import ../printout { Page }
import ../survey { Grid, cut, page_of, printed_map, replaced }
import ./jobs { Estate, Offset, Several, Step, bodies, stripped }

test "a frame is stripped where it falls on a boundary with a long gap" {
  pages = printed_map(11391, 1, 2).1
  printed = pages.map(page => framed(page))
  expect bodies(stripped(printed)) == bodies(pages)
}

test "a frame is stripped where it falls on a boundary with a single junction" {
  grid = Grid { lot_width: 21, lot_height: 2 }
  map = grid.draw(42, 22, (column, row) => "  Lot {101 + 100 * column + 2 * row}")
  pages = [cut(map, 1, 1, 41, 13), cut(map, 1, 7, 41, 13)]
  printed = pages[..].map(page => framed(page))
  expect bodies(stripped(printed)) == bodies(pages)
}

test "a regular grid repeats on every page, but isn't margin" {
  map = Grid { lot_height: 2 }.numbered(31, 5, row_step: 100, caption: "Lot ")
  pages: List<Page> = [cut(map, 0, 0, 21, 5), cut(map, 10, 0, 21, 5)]
  expect bodies(stripped(pages)) == bodies(pages)
  expect bodies(stripped(pages.map(page => with_margins(page)))) == bodies(pages)
}

test "boundaries along the edges of several pages aren't taken for a rule" {
  pages = ["--+-----------------", "------+-------------", "-----------+--------"][..].map(
    line => page_of("p", [line])
  )
  expect bodies(stripped(pages)) == bodies(pages)
}

test "a single column of an estate keeps both its sides, wherever they cut it" (
  estate: Estate,
  down: Several,
) {
  stroke = each("-", "─", "=", "═", "_")
  pages = estate.pages("", 1, down).map(page => replaced(page, "-", stroke))
  expect bodies(stripped(pages)) == bodies(pages)
}

type LotSize = Int where 3 <= it <= 5

// Two pages of open land, one below the other, both show a row of two lots. Above those is a
// stack of lots, which the lower page begins in or below.
test "in open land, no line is stripped that the page above or below reaches across and shows" (
  left: Offset,
  top: Gap,
  width: Step,
  heights: [LotSize; 2],
  shift: Gap,
) {
  stack = [
    survey.lot_at(left, top, width, heights[0]),
    survey.lot_at(left, top + heights[0] - 1, width, heights[1]),
  ]

  lots = stack[..] + [survey.lot_at(shift + 1, 19, 9, 3), survey.lot_at(shift + 9, 19, 9, 3)]
  pages = survey.cut_all(survey.land(44, 40, lots), [0], [0, top + each(1..8)], 44, 24)
  expect bodies(stripped(pages)) == bodies(pages)
}
