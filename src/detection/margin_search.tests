import ../atlas
import ../drawing
import ../margin_styles {
  Border, Frame, Gap, Glyph, Ink, Stripe, Style, framed, glyphs, indented, ruler_frame, with_lines,
  with_margins, with_padding,
}
import ../survey {
  Grid, body_lines, cut, map_lines, overprint, page_of, parcel_map, printed_map, replaced,
  without_line,
}

fn stripped(take pages: List<Page>, decided: [Match] = []) -> List<Page> {
  strip_repeated(edit pages, decided: decided)
  pages
}

fn bodies(pages: [Page]) -> List<List<Text>> { pages.map(page => body_lines(page)) }

type Count = Int where 1 <= it <= 3

test "the margins are stripped, and none of the map" (
  seed: u16,
  across: Count,
  down: Count,
  style: Style,
) {
  pages = printed_map(seed, across, down).1
  printed = pages.map(page => with_margins(page, style))

  // Nothing repeats on a single page.
  expect bodies(stripped(printed)) == bodies(if pages.size == 1 { printed } else { pages })
}

fn pages_drawn_with(boundary: Str, seed: Int, across: Int, down: Int) -> List<Page> {
  printed_map(seed, across, down).1.map(page => replaced(page, "|", boundary))
}

type Several = Int where 2 <= it <= 3

test "whatever a margin is printed in, it's stripped if the neighbors show map there" (
  seed: u16,
  across: Several,
  down: Several,
  boundary: Ink,
  border: Border,
) {
  pages = pages_drawn_with(glyphs[boundary], seed, across, down)
  expect bodies(stripped(pages.map(page => border.around(page)))) == bodies(pages)
}

test "a sparse margin is stripped, though a few of its marks fall on the map's own" {
  solid = Stripe { first: 0, rest: [], gap: 0 }
  dotted = Stripe { ..solid, gap: 1 }
  border = Border {
    top: [dotted, solid, dotted],
    right: [],
    bottom: [Stripe { first: 2, rest: [], gap: 6 }],
    left: [solid, solid, solid],
    has_tall_sides: false,
  }

  pages = pages_drawn_with("X", 46, 3, 2)
  expect bodies(stripped(pages.map(page => border.around(page)))) == bodies(pages)
}

test "a frame is stripped from under a line that differs on every page" (
  seed: u16,
  across: Several,
  down: Several,
) {
  pages = printed_map(seed, across, down).1
  printed = List.filled_by(pages.size, i => {
    with_lines(framed(pages[i]), ["{10 + i}:{59 - 7 * i % 50}"], [])
  })

  expect bodies(stripped(printed)) == bodies(pages)
}

test "a frame is stripped where it falls on a boundary with a long gap" {
  pages = printed_map(11391, 1, 2).1
  printed = pages.map(page => framed(page))
  expect bodies(stripped(printed)) == bodies(pages)
}

test "a frame is stripped where it falls on a boundary with a single junction" {
  grid = Grid { lot_width: 21, lot_height: 2 }
  map = grid.draw(42, 22, (column, row) => "  Lot {101 + 100 * column + 2 * row}")
  pages = [cut(map, 1, 1, 41, 13), cut(map, 1, 7, 41, 13)]
  printed = pages[..].map(page => framed(page))
  expect bodies(stripped(printed)) == bodies(pages)
}

test "a ruler and sides of I are stripped from nine pages of 132 by 60" {
  map = parcel_map(1, 352, 160)
  pages = List.filled_by(9, i => cut(map, i % 3 * 110, i / 3 * 50, 132, 60))
  expect bodies(stripped(pages.map(page => framed(page, ruler_frame)))) == bodies(pages)
}

test "a thick frame is stripped from pages that are slightly out of line" (seed: u16) {
  map = parcel_map(seed, 100, 32)
  pages = [(0, 0), (40, 0), (1, 6), (41, 6)][..].map(((x, y)) => cut(map, x, y, 56, 14))
  printed = pages.map(page => map_lines(page, (_, line) => "III{line}III"))
  expect bodies(stripped(printed)) == bodies(pages)
}

test "a smudge, extra paper feed, a smaller page and a stray page don't hide the margins" {
  (map, cut_pages) = printed_map(1, 2, 2)
  pages = cut_pages + [cut(map, 20, 5, 30, 12)]
  var printed = pages.map(page => with_margins(page))
  overprint(edit printed[0], Point { x: 9, y: 3 }, "#")
  printed[1] = page_of("fed", ["", ""] + body_lines(printed[1]) + [""])
  letter = page_of("letter", ["Dear Sir,", "", "The maps", "are enclosed."])
  expect bodies(stripped(printed + [letter])) == bodies(pages + [letter])
}

test "a regular grid repeats on every page, but isn't margin" {
  map = Grid { lot_height: 2 }.numbered(31, 5, row_step: 100, caption: "Lot ")
  pages: List<Page> = [cut(map, 0, 0, 21, 5), cut(map, 10, 0, 21, 5)]
  expect bodies(stripped(pages)) == bodies(pages)
  expect bodies(stripped(pages.map(page => with_margins(page)))) == bodies(pages)
}

type LotWidth = Int where 10 <= it <= 12
type LotHeight = Int where 2 <= it <= 4
type Offset = Int where 0 <= it <= 11

// The map begins `left` columns and `top` lines into the estate.
data Estate { lot_width: LotWidth, lot_height: LotHeight, left: Offset, top: Offset }

fn Estate.map(self, caption: Str) -> Page {
  grid = Grid { lot_width: @lot_width, lot_height: @lot_height }
  grid.numbered(20 * @lot_width, 60, row_step: 20, caption: caption)
}

// The pages are whole lots apart, so all their lines are alike. Each overlap has whole numbers in
// it.
fn Estate.pages(self, caption: Str, across: Int, down: Int) -> List<Page> {
  map = @map(caption)
  step = Point { x: 3 * @lot_width, y: 3 * @lot_height }
  List.filled_by(across * down, i => {
    cut(map, @left + i % across * step.x, @top + i / across * step.y, step.x + 20, step.y + 6)
  })
}

test "a line that the neighbors show is never stripped, however regular the map" (
  estate: Estate,
  across: Several,
  down: Several,
  style: Style,
) {
  pages = estate.pages(each("Lot ", "No.", ""), across, down)
  expect bodies(stripped(pages)) == bodies(pages)
  expect bodies(stripped(pages.map(page => with_margins(page, style)))) == bodies(pages)
  expect bodies(stripped(pages.map(page => framed(page, ruler_frame)))) == bodies(pages)
}

test "a misprint doesn't get a line of the map stripped" (
  estate: Estate,
  down: Several,
  x: Offset,
  y: Offset,
) {
  var pages = estate.pages("Lot ", each(1, 2), down)
  overprint(edit pages[each(0, 1)], Point { x, y }, "###")
  expect stripped(pages).all(page => page.body.top == 0 and page.body.bottom == page.rows.size)
}

test "numbers that a frame cuts short don't get an estate's lines stripped" {
  map = Grid {}.numbered(360, 60, row_step: 100, caption: "Lot ")
  pages = List.filled_by(3, i => cut(map, 7 + 110 * i, 0, 132, 60))
  expect bodies(stripped(pages.map(page => with_margins(page)))) == bodies(pages)
}

test "a smudge doesn't get a line with little ink stripped" {
  var pages = Estate { lot_width: 10, lot_height: 3, left: 0, top: 2 }.pages("Lot ", each(1, 2), 2)
  overprint(edit pages[each(0, 1)], Point { x: 8, y: 9 }, "###")
  expect bodies(stripped(pages)) == bodies(pages)
}

test "a page that lacks the others' frame keeps its first line" {
  pages = printed_map(1, 2, 2).1
  var printed = pages.map(page => with_margins(page))
  printed[3] = with_margins(pages[3], Style { has_frame: false })
  expect bodies(stripped(printed)) == bodies(pages)
}

test "a page that lacks the others' padding keeps a column with little ink" {
  map = page_of("map", List.filled_by(2, y => {
    List.filled_by(12, x => "| {100 * (y + 1) + x} ").join("")
  }))

  pages = List.filled_by(4, i => cut(map, i * 12 + 3, 0, 32, 2))
  var padded = pages.map(page => indented(page, 1))
  padded[3] = pages[3]
  expect bodies(stripped(padded)) == bodies(pages)
}

test "a page that neighbors surround loses none of its map, however the others are printed" (
  seed: u16,
  own: Style,
  others: Style,
) {
  pages = printed_map(seed, 3, 3).1
  var printed = pages.map(page => with_margins(page, others))
  printed[4] = with_margins(pages[4], own)
  kept = body_lines(stripped(printed)[4])
  lines = body_lines(pages[4])
  expect any top in 0..=kept.size - lines.size {
    every y in 0..lines.size { kept[top + y].contains(lines[y]) }
  }
}

test "a tie between the pages' characters isn't settled by their order" {
  solid = Stripe { first: 0, rest: [], gap: 0 }
  border = Border { top: [solid], right: [solid], bottom: [], left: [], has_tall_sides: false }
  estate = Estate { lot_width: 12, lot_height: 2, left: 8, top: 0 }
  var pages = estate.pages("", 3, 1).map(page => border.around(page))
  overprint(edit pages[1], Point { x: 0, y: 2 }, "I")
  expect bodies(stripped(pages.reversed())).reversed() == bodies(stripped(pages))
}

data Speck { page: Offset, x: Offset, y: Offset, glyph: Glyph }

test "the order of the pages doesn't change what's stripped" (
  estate: Estate,
  across: Count,
  down: Count,
  border: Border,
  specks: List<Speck>,
) {
  var pages = estate.pages("", across, down).map(page => border.around(page))
  for speck in specks {
    overprint(
      edit pages[speck.page % pages.size],
      Point { x: speck.x, y: speck.y },
      glyphs[speck.glyph],
    )
  }

  expect bodies(stripped(pages.reversed())).reversed() == bodies(stripped(pages))
}

test "two prints of one page keep their map" {
  var pages = List.filled(2, parcel_map(each(0..20), 56, 20))
  overprint(edit pages[1], Point { x: 20, y: 9 }, "#")
  expect bodies(stripped(pages.map(page => with_margins(page)))) == bodies(pages)
}

test "a shared header and frame don't join pages that are blank or have one straight line" {
  var page = page_of("p", List.filled(9, " ".repeat(40)))
  match each(0..3) {
    0 => {}
    1 => overprint(edit page, Point { x: 0, y: 4 }, "-".repeat(40))
    else => for y in 0..9 { overprint(edit page, Point { x: 20, y }, "|") }
  }

  expect atlas.join(stripped(List.filled(3, with_margins(page)))).pieces.size == 3
}

test "blank padding is stripped, with or without a frame around it" (seed: u16, style: Style) {
  pages = printed_map(seed, 2, 2).1
  row: Text = each("", " ")
  padded = pages.map(page => {
    with_lines(map_lines(page, (_, line) => "   {line}  "), [row], [row, row])
  })

  expect bodies(stripped(padded.map(page => with_margins(page, style)))) == bodies(pages)
}

test "empty land at the edges of the pages isn't padding" {
  var map = survey.land(50, 14)
  overprint(edit map, Point { x: 18, y: 6 }, "101 | 102")
  overprint(edit map, Point { x: 18, y: 7 }, "----+--")
  pages: List<Page> = [cut(map, 0, 0, 36, 10), cut(map, 14, 4, 36, 10)]
  expect bodies(stripped(pages)) == bodies(pages)
}

test "specks in the padding neither stay on the map nor get a regular grid stripped" {
  grid = Grid { lot_width: 6, lot_height: 2 }
  map = grid.draw(42, 11, (column, row) => "{column}{(2 * row + 1).zero_pad(2)}")
  pages = List.filled_by(6, i => cut(map, i % 3 * 12, i / 3 * 4, 18, 7))
  var padded = pages.map(page => indented(page, 3))
  overprint(edit padded[1], Point { x: 1, y: 3 }, "*")
  expect bodies(stripped(padded)) == bodies(pages)
}

test "boundaries along the edges of several pages aren't taken for a rule" {
  pages = ["--+-----------------", "------+-------------", "-----------+--------"][..].map(
    line => page_of("p", [line])
  )
  expect bodies(stripped(pages)) == bodies(pages)
}

test "an indented grid keeps its lines, though some fall on a neighbor's indent" {
  map = Grid {}.draw(100, 42, (column, row) => "  {100 + 10 * row + column}")
  pages = List.filled_by(4, i => cut(map, i % 2 * 40, i / 2 * 18, 60, 24))
  expect bodies(stripped(pages.map(page => indented(page, 4)))) == bodies(pages)
}

// The last page lacks the others' rule. Its first line is blank where the first page reaches across
// it, and has a road where the second does. At 40 columns, they reach across as much as each other.
test "a neighbor with only blanks on a line doesn't outvote one that shows it" {
  var map = survey.land(80, 12)
  hedge = "abcdefghijklmnopqrstuvwxyz".repeat(3) + "ab"
  for y in [0, 8, 11] { overprint(edit map, Point { x: 0, y }, hedge) }
  overprint(edit map, Point { x: 44, y: 4 }, "------------")
  overprint(edit map, Point { x: 22, y: 6 }, "101  102                  103  104")

  west = cut(map, 0, 0, each(39, 40, 41), 9)
  pages: List<Page> = [west, cut(map, 40, 0, 40, 9), cut(map, 20, 4, 40, 8)]
  printed = List.filled_by(3, i => {
    rule: List<Text> = if i < 2 { ["=".repeat(40)] } else { [] }
    with_lines(pages[i], ["LAND REGISTRY"] + rule, [])
  })

  expect bodies(stripped(printed)) == bodies(pages)
  expect bodies(stripped(printed.reversed())).reversed() == bodies(pages)
}

type Blanks = List<(Gap, Gap)> where it.size <= 12

test "pages with nothing on them don't change what's stripped from the others" (
  seed: u16,
  across: Count,
  down: Count,
  style: Style,
  indent: Gap,
  blanks: Blanks,
) {
  printed =
    printed_map(seed, across, down).1.map(page => { with_margins(indented(page, indent), style) })

  unprinted = blanks.map(((width, height)) => page_of("b", List.filled(height, " ".repeat(width))))
  expect bodies(stripped(printed + unprinted)[..printed.size]) == bodies(stripped(printed))
}

// A page is printed `copies` more times, under another job number and perhaps with a smudge.
data Reprint { page: Offset, copies: Count, smudge: (Offset, Offset)? }

type Reprints = List<Reprint> where it.size <= 3

test "however often its pages were printed, a map loses its margins and nothing else" (
  seed: u16,
  across: Several,
  down: Count,
  style: Style,
  reprints: Reprints,
) {
  var pages = printed_map(seed, across, down).1
  for reprint in reprints {
    var again = copy pages[reprint.page % (across * down)]
    again.name = "{pages.size}"
    if reprint.smudge is some((x, y)) { overprint(edit again, Point { x: 5 + x, y: 5 + y }, "#") }
    pages.grow_by(reprint.copies, again)
  }

  expect bodies(stripped(pages.map(page => with_margins(page, style)))) == bodies(pages)
}

test "a page's only parcel keeps its edges, wherever it lies and however often it's printed" (
  x: Offset,
  y: Offset,
  count: Several,
  style: Style,
) {
  var page = page_of("p", List.filled(20, " ".repeat(56)))
  parcel: List<Text> = ["+-------+", "|  101  |", "|       |", "+-------+"]
  for i, line in parcel {
    overprint(edit page, Point { x: 4 * x + 1, y: y + i + 1 }, line)
  }

  for kept in bodies(stripped(List.filled(count, with_margins(page, style)))) {
    expect any top in 0..=kept.size - parcel.size {
      every i in 0..parcel.size { kept[top + i].contains(parcel[i]) }
    }
  }
}

test "a header over empty land doesn't make all the pages that have it prints of one" {
  pages = printed_map(1, 2, 2).1
  header: List<Text> = ["LAND REGISTRY  Scale 1:2500  Form 117"]
  var printed = pages.map(page => with_lines(page, header, []))
  printed[3] = pages[3]
  empty_land = page_of("empty", header + List.filled(20, " ".repeat(56)))
  expect bodies(stripped(printed + [empty_land])[..4]) == bodies(pages)
}

type Thickness = Int where 1 <= it <= 5

// The inner page's padding falls on the outer page, which has a fence along one line of it and a
// tree on another.
test "no padding is left on a neighbor's map, whichever line of it has a boundary" (
  side: Side,
  thickness: Thickness,
  fence: Gap,
  tree: Gap,
) {
  var map = survey.land(40, 30)
  inner = Rect { left: 8, top: 8, right: 32, bottom: 22 }
  around = inner.with_edge(side, map.body.edge(side))
  overprint(edit map, around.line(side, 7 - tree % thickness).top_left(), "*")
  line = around.line(side, 7 - fence % thickness)
  for y in line.top..line.bottom {
    overprint(edit map, Point { x: line.left, y }, "#".repeat(line.width()))
  }

  // With a post in two opposite corners, neither page's map has a blank line at its edge.
  for (x, y) in [(0, 0), (39, 29), (31, 8), (8, 21)] { overprint(edit map, Point { x, y }, "o") }
  overprint(edit map, Point { x: 15, y: 15 }, "101  102")

  pages: List<Page> = [map, cut(map, inner.left, inner.top, inner.width(), inner.height())]
  row: Text = each("", " ")
  joined = atlas.join(stripped(pages.map(page => with_padding(page, side, thickness, row))))
  expect joined.pieces.size == 1
  expect drawing.draw(joined.pieces[0], drawing.Marks.not_on(pages)).disputes.is_empty()
}

// With this many lines on either side, both parts of the page match its neighbors.
type TornLine = Int where 7 <= it <= 16

test "a row of pages loses none of its map because one of them lost or doubled a line" (
  estate: Estate,
  across: Several,
  damaged: Offset,
  line: TornLine,
) {
  map = estate.map("")
  var pages = List.filled_by(across, i => {
    cut(map, estate.left + 3 * estate.lot_width * i, estate.top, 6 * estate.lot_width + 4, 24)
  })

  var lines = body_lines(pages[damaged % across])
  if each(true, false) { _ = lines.remove(line) } else { lines.insert(line, lines[line]) }
  pages[damaged % across] = page_of("damaged", lines)
  expect bodies(stripped(pages)) == bodies(pages)
}

test "a single column of an estate keeps both its sides, wherever they cut it" (
  estate: Estate,
  down: Several,
) {
  stroke = each("-", "─", "=", "═", "_")
  pages = estate.pages("", 1, down).map(page => replaced(page, "-", stroke))
  expect bodies(stripped(pages)) == bodies(pages)
}

type RowLength = Int where 2 <= it <= 5
type Step = Int where 20 <= it <= 30
type RowHeight = Int where 8 <= it <= 12

// Pages of 60 columns that lie side by side. The last is `shortfall` columns narrower.
data Row { length: RowLength, step: Step, height: RowHeight, shortfall: Gap }

fn Row.pages(self, map: Page, left: Int, top: Int) -> List<Page> {
  List.filled_by(@length, i => {
    cut(map, left + i * @step, top, if i == @length - 1 { 60 - @shortfall } else { 60 }, @height)
  })
}

const title: Text = "LAND REGISTRY  plan 4471"
const copyright: Text = "Crown copyright 1987"

test "a row of pages keeps every row of lots, and loses margins that have numbers too" (
  estate: Estate,
  row: Row,
  reprinted: Offset?,
) {
  var pages = row.pages(estate.map(each("Lot ", "No.", "")), estate.left, estate.top)
  if reprinted is some(page) { pages.push(pages[page % row.length]) }
  expect bodies(stripped(pages)) == bodies(pages)
  expect bodies(stripped(pages.map(page => with_lines(page, [title], [copyright]))))
    == bodies(pages)
}

// Lots of 12 by 3, whose numbers are on the last line of a page of nine.
fn lots_at(lefts: [Int]) -> List<Page> {
  map = Estate { lot_width: 12, lot_height: 3, left: 0, top: 0 }.map("Lot ")
  lefts.map(x => cut(map, x, 2, 60, 9))
}

test "a row of lots stays on every page, whichever two pages share its numbers" {
  // Two of the pages are half a lot out of step with the others, and the last matches nothing.
  lefts = [0, 24, 48, 78, 114, 168]
  var pages = lots_at(lefts)
  legible = each(1..5)
  for i in 1..5 {
    if i == legible { continue }
    for edit char in pages[i].rows[8][..lefts[i - 1] + 60 - lefts[i]] {
      if char.is_digit() { char = '*' }
    }
  }

  expect stripped(pages).all(page => page.body.bottom == 9)
}

test "another print of a page doesn't make its footer map" {
  page = with_lines(parcel_map(1, 56, 20), [], [copyright])
  again = each(page, indented(page, 3), with_lines(page, ["COPY"], []))
  expect stripped([page, page, again])[..2].all(each => each.body.bottom == 20)
}

test "a footer is stripped, though its year falls on the year of a page alongside" {
  // It says the same twice, or it's flush right or centered, and the last page is narrower.
  pages = lots_at([0, 24, 48, 72])
  (footer, last, left) = each(
    ("{copyright}    {copyright}", copyright, 96),
    (copyright.pad_start(60), copyright.pad_start(36), 96),
    (copyright.pad_start(40), copyright.pad_start(28), 108),
  )

  narrow = cut(lots_at([left])[0], 0, 0, 36, 9)
  printed = pages.map(page => with_lines(page, [], [footer])) + [with_lines(narrow, [], [last])]
  expect bodies(stripped(printed)[..4]) == bodies(pages)
}

test "pages that lack the others' rule keep their last row of lots" {
  pages = lots_at([0, 36, 72, 108, 144])
  printed = List.filled_by(5, i => {
    rule: List<Text> = if i < 3 { ["=".repeat(60)] } else { [] }
    with_lines(pages[i], [], rule + [copyright])
  })

  expect bodies(stripped(printed)) == bodies(pages)
}

test "a single column of pages keeps a column of digits, though it has misprints" {
  map = page_of("map", List.filled_by(22, y => "{100 + y} | {300 + 7 * y} | {700 + 3 * y} |"))
  var pages: List<Page> = [cut(map, 0, 0, 17, 14), cut(map, 0, 8, 17, 14)]
  for y in [9, 12] { overprint(edit pages[0], Point { x: 0, y }, "*") }
  expect stripped(pages).all(page => page.body.left == 0)
}

test "a short number that a page alongside shows isn't taken for specks in the padding" {
  var map = printed_map(1, 2, 2).0
  overprint(edit map, Point { x: 0, y: 0 }, "17".pad_start(47).pad_end(96))
  var pages = List.filled_by(4, i => cut(map, i % 2 * 40, i / 2 * 12, 56, 20))
  overprint(edit pages[1], Point { x: 10, y: 0 }, "*")
  var padded = pages.map(page => with_padding(page, :top, 1, " "))
  padded[0] = pages[0]
  expect bodies(stripped(padded)) == bodies(pages)
}

fn join_at(first: Int, second: Int, x: Int, y: Int) -> Match {
  Match { first, second, offset: Point { x, y }, evidence: 0 }
}

// Cuts four pages that are `step` apart and overlap by a few lines, and says how they join.
fn joined_by_hand(map: Page, step: Point, overlap: Int) -> (List<Page>, List<Match>) {
  pages = List.filled_by(4, i => {
    cut(map, i % 2 * step.x, i / 2 * step.y, step.x + overlap, step.y + overlap)
  })

  (
    pages,
    [
      join_at(0, 1, step.x, 0),
      join_at(0, 2, 0, step.y),
      join_at(1, 3, 0, step.y),
      join_at(2, 3, step.x, 0),
    ],
  )
}

type Thin = Int where 0 <= it <= 3

test "pages that the user joins show each other's margins, even if they only touch" (
  seed: u16,
  overlap: Thin,
) {
  (pages, joins) = joined_by_hand(parcel_map(seed, 90, 36), Point { x: 42, y: 16 }, overlap)
  expect bodies(stripped(pages.map(page => framed(page, ruler_frame)), joins)) == bodies(pages)
}

test "pages of an estate that the user joins on a line or two keep their map and lose their margins" (
  estate: Estate,
  overlap: Thin,
) {
  step = Point { x: 4 * estate.lot_width, y: 4 * estate.lot_height }
  map = cut(estate.map("Lot "), estate.left, estate.top, 120, 40)
  (pages, joins) = joined_by_hand(map, step, overlap + 1)
  expect bodies(stripped(pages, joins)) == bodies(pages)
  expect bodies(stripped(pages.map(page => framed(page, ruler_frame)), joins)) == bodies(pages)
}

test "a join that a match agrees with changes no margin" (seed: u16, style: Style) {
  printed = printed_map(seed, 2, 2).1.map(page => with_margins(page, style))
  expect stripped(printed, [join_at(0, 1, 40, 0), join_at(1, 3, 0, 12)]) == stripped(printed)
}

test "two prints of a page that the user joins lose the header that both have" {
  pages = printed_map(1, 2, 1).1
  reprinted = pages + [pages[0]]
  printed = reprinted.map(page => with_margins(page))
  expect bodies(stripped(printed, [join_at(0, 2, 0, 0)])) == bodies(reprinted)
}

test "blank pages that the user joins have no say in the margins" {
  pages = printed_map(1, 2, 1).1
  printed = pages.map(page => with_lines(page, ["LAND REGISTRY", " "], []))
  lake = page_of("lake", List.filled(6, " ".repeat(56)))
  joins = [join_at(0, 2, 0, 22), join_at(1, 3, 0, 22)]
  expect bodies(stripped(printed + [lake, lake], joins))[..2] == bodies(pages)
}

test "a page that's joined below the others doesn't keep the padding above them" {
  map = parcel_map(1, 96, 40)
  pages: List<Page> = [cut(map, 0, 0, 56, 20), cut(map, 40, 0, 56, 20)]
  printed = pages.map(page => with_lines(page, ["LAND REGISTRY", " "], []))
  inset = page_of("inset", ["LAND REGISTRY", " "] + body_lines(cut(map, 0, 22, 56, 18)))
  expect bodies(stripped(printed + [inset], [join_at(0, 2, 0, 22)]))[..2] == bodies(pages)
}

// A line that a printer or a clerk adds to one page.
type Extra = nothing | blanks | words | long_words | dashes | banner | second_rule

type Extras = List<Extra> where it.size <= 12

fn Extra.line(self, rule: Text) -> Text {
  match self {
    :nothing => ""
    :blanks => " ".repeat(rule.size)
    :words => "END OF JOB 4471"
    :long_words => "PARISH OF NORTH MOOR  ".repeat(5)
    :dashes => "-----"
    :banner => "*".repeat(rule.size)
    :second_rule => rule
  }
}

// The extra lines go outside all the margins, or else right next to the frame.
data Oddity { page: Offset, above: Extras, below: Extras, is_innermost: Bool }

fn Oddity.print(self, pages: [Page], style: Style) -> List<Page> {
  var printed = pages.map(page => with_margins(page, Style { ..style, has_frame: true }))
  odd = @page % pages.size
  lines = body_lines(printed[odd])
  top = if style.has_header { 3 } else { 0 }
  bottom = top + pages[odd].body.height() + 2
  (start, end) = if @is_innermost { (top, bottom) } else { (0, lines.size) }
  above = @above.map(extra => extra.line(lines[top]))
  below = @below.map(extra => extra.line(lines[bottom - 1]))
  printed[odd] = page_of("odd", lines[..start] + above + lines[start..end] + below + lines[end..])
  printed
}

test "whatever is outside one page's frame goes with it, and no page loses map" (
  seed: u16,
  across: Count,
  down: Count,
  style: Style,
  oddity: Oddity,
) {
  pages = printed_map(seed, if down == 1 { across + 1 } else { across }, down).1
  expect bodies(stripped(oddity.print(pages, style))) == bodies(pages)
}

test "lines outside one page's frame cost a regular estate none of its map" (
  estate: Estate,
  across: Several,
  down: Several,
  style: Style,
  oddity: Oddity,
) {
  pages = estate.pages(each("Lot ", ""), across, down)
  expect bodies(stripped(oddity.print(pages, style))) == bodies(pages)
}

test "a trailer goes with a frame of any kind" {
  pages = printed_map(1, 2, 2).1
  frame = each(
    Frame { corner: "*", rule: "*", side: "*" },
    Frame { corner: "-", side: "I" },
    Frame { rule: "{"-".repeat(22)} PLAN 4471 {"-".repeat(23)}" },
  )

  var printed = pages.map(page => framed(page, frame))
  printed[0] = with_lines(printed[0], [], ["*** END OF JOB ***"])
  expect bodies(stripped(printed)) == bodies(pages)
}

test "the lines outside a large lot that both pages show aren't taken for a title" {
  map = survey.land(41, 19, [survey.lot_at(0, 1, 41, 12), survey.lot_at(0, 12, 41, 7)])
  var pages: List<Page> = [cut(map, 0, 0, 41, 14), cut(map, 0, 1, 41, 18)]
  overprint(edit pages[0], Point { x: 9, y: 0 }, "MILL LANE")
  expect bodies(stripped(pages, [join_at(0, 1, 0, 1)])) == bodies(pages)
}

test "a title stays if the frame inside it does" {
  // In a single row of pages, nothing shows that a ruler is margin.
  var printed = printed_map(1, 3, 1).1.map(page => framed(page, ruler_frame))
  printed[1] = with_lines(printed[1], [title], [])
  expect stripped(printed).all(page => page.body.top == 0)
}

// A block of lots somewhere on a map of empty land, which nine pages cover.
data Island { across: Count, down: Count, left: u8, top: u8 }

fn Island.pages(self) -> List<Page> {
  var map = survey.land(136, 44)
  for y, line in body_lines(survey.block(@across, @down)) {
    overprint(edit map, Point { x: @left % 100, y: @top % 34 + y }, line)
  }

  survey.cut_all(map, [0, 40, 80], [0, 12, 24], 56, 20)
}

test "wherever the lots lie in empty land, only the frames go" (island: Island, style: Style) {
  pages = island.pages()
  with_frame = Style { ..style, has_frame: true, has_line_numbers: false }
  expect bodies(stripped(pages.map(page => with_margins(page, with_frame)))) == bodies(pages)
}

type EmptyPages = Int where 1 <= it <= 12

test "pages of empty land cost the others no map, however many they are and however printed" (
  estate: Estate,
  across: Several,
  down: Count,
  style: Style,
  empty_style: Style?,
  count: EmptyPages,
) {
  pages = estate.pages("", across, down)
  printed = pages.map(page => with_margins(page, style))
  empty =
    with_margins(survey.land(pages[0].body.right, pages[0].body.bottom), empty_style else style)
  alone = stripped(printed)
  for i, page in stripped(printed + List.filled(count, empty))[..pages.size] {
    expect page.body.intersection(alone[i].body) == alone[i].body
  }
}

type LotSize = Int where 3 <= it <= 5

// Two pages of open land, one below the other, both show a row of two lots. Above those is a
// stack of lots, which the lower page begins in or below.
test "in open land, no line is stripped that the page above or below reaches across and shows" (
  left: Offset,
  top: Gap,
  width: Step,
  heights: [LotSize; 2],
  shift: Gap,
) {
  stack = [
    survey.lot_at(left, top, width, heights[0]),
    survey.lot_at(left, top + heights[0] - 1, width, heights[1]),
  ]

  lots = stack[..] + [survey.lot_at(shift + 1, 19, 9, 3), survey.lot_at(shift + 9, 19, 9, 3)]
  pages = survey.cut_all(survey.land(44, 40, lots), [0], [0, top + each(1..8)], 44, 24)
  expect bodies(stripped(pages)) == bodies(pages)
}

type Alignment = flush_left | centered | flush_right

fn Alignment.apply(self, text: Text, width: Int) -> Text {
  match self {
    :flush_left => text
    :centered => text.pad_start((width + text.size) / 2)
    :flush_right => text.pad_start(width)
  }
}

type Numbering = on_the_left | on_the_right

fn Numbering.apply(self, lines: [Text]) -> List<Text> {
  List.filled_by(lines.size, y => match self {
    :on_the_left => "{y + 1} ".pad_start(4) + lines[y]
    :on_the_right => "{lines[y]} {y + 1}"
  })
}

test "the smaller pages at the map's edge lose the same margins as the others" (
  seed: u16,
  across: Several,
  down: Several,
  narrower_by: Offset,
  shorter_by: Offset,
  header: Alignment?,
  footer: Alignment?,
  numbering: Numbering?,
) {
  map = parcel_map(seed, 40 * across + 16 - 2 * narrower_by, 12 * down + 8 - shorter_by)
  lefts = List.filled_by(across, i => 40 * i)
  pages = survey.cut_all(map, lefts, List.filled_by(down, i => 12 * i), 56, 20)
  printed = pages.map(page => {
    var lines = body_lines(page)
    if numbering is some(style) { lines = style.apply(lines) }
    width = page.body.width()
    if header is some(style) {
      lines.insert(0, style.apply("LAND REGISTRY {page.name}".pad_end(20, '.'), width))
    }

    if footer is some(style) { lines.push(style.apply("Not a legal document", width)) }
    page_of(page.name, lines)
  })

  expect bodies(stripped(printed)) == bodies(pages)
}

test "empty frames don't get a boundary taken for a frame, however few they are" {
  pages = Estate { lot_width: 10, lot_height: 2, left: 0, top: 0 }.pages("", 2, 1)
  numbered = pages.map(page => with_margins(page, Style {
    has_header: false,
    has_frame: false,
    has_line_numbers: true,
  }))

  empty =
    with_margins(survey.land(50, 12), Style { has_header: false, has_footer: each(false, true) })
  expect stripped(numbered + List.filled(each(1..5), empty))[..2].all(page => page.body.top == 0)
}

test "a frame's bottom isn't taken for its top, though more of its sides follow" {
  pages = printed_map(1, 2, 2).1
  var printed = pages.map(page => framed(page))
  sides: Text = "|{" ".repeat(56)}|"
  printed[0] = with_lines(printed[0], [sides], [sides, "*".repeat(58)])
  body = stripped(printed)[0].body
  expect body.top <= 2 and body.bottom >= 22
}

test "an empty page with line numbers doesn't cost a row of pages its last boundary" {
  pages = Estate { lot_width: 10, lot_height: 3, left: 1, top: 0 }.pages("", 3, 1)
  printed = pages.map(page => with_margins(page, Style { has_footer: true }))
  empty = with_margins(survey.land(50, 15), Style { has_line_numbers: true })
  expect stripped(printed + [empty])[..3].all(page => page.body.top == 4 and page.body.bottom == 19)
  expect bodies(stripped(printed)) == bodies(pages)
}

test "a frame goes though it falls on the boundary of the only lots, at the page's side" {
  pages = Island { across: 1, down: 3, left: 0, top: 14 }.pages()
  expect bodies(stripped(pages.map(page => with_margins(page)))) == bodies(pages)
}

test "one empty frame doesn't cost a row of framed pages their first or last lines" {
  (estate, style) = each(
    (Estate { lot_width: 10, lot_height: 3, left: 3, top: 1 }, Style { has_header: false }),
    (
      Estate { lot_width: 10, lot_height: 4, left: 3, top: 3 },
      Style { has_line_numbers: true, has_footer: true },
    ),
  )

  row = estate.pages("", 2, 1)
  pages = row + [survey.land(50, row[0].body.bottom)]
  expect bodies(stripped(pages.map(page => with_margins(page, style)))) == bodies(pages)
}

test "a boundary between patterned sides isn't taken for a frame" {
  solid = Stripe { first: 0, rest: [], gap: 0 }
  left = Stripe { ..solid, rest: [0, 1] }
  border = Border { top: [], right: [solid], bottom: [solid], left: [left], has_tall_sides: false }
  pages = pages_drawn_with("I", 0, 2, 2)
  expect bodies(stripped(pages.map(page => border.around(page)))) == bodies(pages)
}
