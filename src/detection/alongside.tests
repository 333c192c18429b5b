// Lines whose parcel numbers a page alongside shows.
import ../geometry { Point }
import ../margin_styles { Gap, indented, with_lines }
import ../printout { Page }
import ../survey { cut, overprint, page_of, parcel_map }
import ./jobs { Estate, Pick, Step, bodies, copyright, stripped, title }

type RowLength = Int where 2 <= it <= 5

type RowHeight = Int where 8 <= it <= 12

// Pages of 60 columns that lie side by side. The last is `shortfall` columns narrower.
data Row { length: RowLength, step: Step, height: RowHeight, shortfall: Gap }

fn Row.pages(self, map: Page, left: Int, top: Int) -> List<Page> {
  List.filled_by(@length, i => {
    cut(map, left + i * @step, top, if i == @length - 1 { 60 - @shortfall } else { 60 }, @height)
  })
}

test "a row of pages keeps every row of lots, and loses margins that have numbers too" (
  estate: Estate,
  row: Row,
  reprinted: Pick?,
) {
  var pages = row.pages(estate.map(each("Lot ", "No.", "")), estate.left, estate.top)
  if reprinted is some(page) { pages.push(pages[page % row.length]) }
  expect bodies(stripped(pages)) == bodies(pages)
  expect bodies(stripped(pages.map(page => with_lines(page, [title], [copyright]))))
    == bodies(pages)
}

// Lots of 12 by 3, whose numbers are on the last line of a page of nine.
fn lots_at(lefts: [Int]) -> List<Page> {
  map = Estate { lot_width: 12, lot_height: 3, left: 0, top: 0 }.map("Lot ")
  lefts.map(x => cut(map, x, 2, 60, 9))
}

test "a row of lots stays on every page, whichever two pages share its numbers" {
  // Two of the pages are half a lot out of step with the others, and the last matches nothing.
  lefts = [0, 24, 48, 78, 114, 168]
  var pages = lots_at(lefts)
  legible = each(1..5)
  for i in 1..5 {
    if i == legible { continue }
    for edit char in pages[i].rows[8][..lefts[i - 1] + 60 - lefts[i]] {
      if char.is_digit() { char = '*' }
    }
  }

  expect stripped(pages).all(page => page.body.bottom == 9)
}

test "another print of a page doesn't make its footer map" {
  page = with_lines(parcel_map(1, 56, 20), [], [copyright])
  again = each(page, indented(page, 3), with_lines(page, ["COPY"], []))
  expect stripped([page, page, again])[..2].all(each => each.body.bottom == 20)
}

test "a footer is stripped, though its year falls on the year of a page alongside" {
  // It says the same twice, or it's flush right or centered, and the last page is narrower.
  pages = lots_at([0, 24, 48, 72])
  (footer, last, left) = each(
    ("{copyright}    {copyright}", copyright, 96),
    (copyright.pad_start(60), copyright.pad_start(36), 96),
    (copyright.pad_start(40), copyright.pad_start(28), 108),
  )

  narrow = cut(lots_at([left])[0], 0, 0, 36, 9)
  printed = pages.map(page => with_lines(page, [], [footer])) + [with_lines(narrow, [], [last])]
  expect bodies(stripped(printed)[..4]) == bodies(pages)
}

test "pages that lack the others' rule keep their last row of lots" {
  pages = lots_at([0, 36, 72, 108, 144])
  printed = List.filled_by(5, i => {
    rule: List<Text> = if i < 3 { ["=".repeat(60)] } else { [] }
    with_lines(pages[i], [], rule + [copyright])
  })

  expect bodies(stripped(printed)) == bodies(pages)
}

test "a single column of pages keeps a column of digits, though it has misprints" {
  map = page_of("map", List.filled_by(22, y => "{100 + y} | {300 + 7 * y} | {700 + 3 * y} |"))
  var pages: List<Page> = [cut(map, 0, 0, 17, 14), cut(map, 0, 8, 17, 14)]
  for y in [9, 12] { overprint(edit pages[0], Point { x: 0, y }, "*") }
  expect stripped(pages).all(page => page.body.left == 0)
}
