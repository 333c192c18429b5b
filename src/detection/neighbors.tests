// Which pages have a say on each other's margins.
import ../geometry { Point }
import ../margin_styles { Style, framed, ruler_frame, with_lines, with_margins }
import ../matching { Match }
import ../printout { Page }
import ../survey { body_lines, cut, page_of, parcel_map, printed_map }
import ./jobs { Estate, Pick, Several, bodies, join_at, stripped }

// With this many lines on either side, both parts of the page match its neighbors.
type TornLine = Int where 7 <= it <= 16

test "a row of pages loses none of its map because one of them lost or doubled a line" (
  estate: Estate,
  across: Several,
  damaged: Pick,
  line: TornLine,
) {
  map = estate.map("")
  var pages = List.filled_by(across, i => {
    cut(map, estate.left + 3 * estate.lot_width * i, estate.top, 6 * estate.lot_width + 4, 24)
  })

  var lines = body_lines(pages[damaged % across])
  if each(true, false) { _ = lines.remove(line) } else { lines.insert(line, lines[line]) }
  pages[damaged % across] = page_of("damaged", lines)
  expect bodies(stripped(pages)) == bodies(pages)
}

// Cuts four pages that are `step` apart and overlap by a few lines, and says how they join.
fn joined_by_hand(map: Page, step: Point, overlap: Int) -> (List<Page>, List<Match>) {
  pages = List.filled_by(4, i => {
    cut(map, i % 2 * step.x, i / 2 * step.y, step.x + overlap, step.y + overlap)
  })

  (
    pages,
    [
      join_at(0, 1, step.x, 0),
      join_at(0, 2, 0, step.y),
      join_at(1, 3, 0, step.y),
      join_at(2, 3, step.x, 0),
    ],
  )
}

type Thin = Int where 0 <= it <= 3

test "pages that the user joins show each other's margins, even if they only touch" (
  seed: u16,
  overlap: Thin,
) {
  (pages, joins) = joined_by_hand(parcel_map(seed, 90, 36), Point { x: 42, y: 16 }, overlap)
  expect bodies(stripped(pages.map(page => framed(page, ruler_frame)), joins)) == bodies(pages)
}

test "pages of an estate that the user joins on a line or two keep their map and lose their margins" (
  estate: Estate,
  overlap: Thin,
) {
  step = Point { x: 4 * estate.lot_width, y: 4 * estate.lot_height }
  map = cut(estate.map("Lot "), estate.left, estate.top, 120, 40)
  (pages, joins) = joined_by_hand(map, step, overlap + 1)
  expect bodies(stripped(pages, joins)) == bodies(pages)
  expect bodies(stripped(pages.map(page => framed(page, ruler_frame)), joins)) == bodies(pages)
}

test "a join that a match agrees with changes no margin" (seed: u16, style: Style) {
  printed = printed_map(seed, 2, 2).1.map(page => with_margins(page, style))
  expect stripped(printed, [join_at(0, 1, 40, 0), join_at(1, 3, 0, 12)]) == stripped(printed)
}

test "two prints of a page that the user joins lose the header that both have" {
  pages = printed_map(1, 2, 1).1
  reprinted = pages + [pages[0]]
  printed = reprinted.map(page => with_margins(page))
  expect bodies(stripped(printed, [join_at(0, 2, 0, 0)])) == bodies(reprinted)
}

test "blank pages that the user joins have no say in the margins" {
  pages = printed_map(1, 2, 1).1
  printed = pages.map(page => with_lines(page, ["LAND REGISTRY", " "], []))
  lake = page_of("lake", List.filled(6, " ".repeat(56)))
  joins = [join_at(0, 2, 0, 22), join_at(1, 3, 0, 22)]
  expect bodies(stripped(printed + [lake, lake], joins))[..2] == bodies(pages)
}

test "a page that's joined below the others doesn't keep the padding above them" {
  map = parcel_map(1, 96, 40)
  pages: List<Page> = [cut(map, 0, 0, 56, 20), cut(map, 40, 0, 56, 20)]
  printed = pages.map(page => with_lines(page, ["LAND REGISTRY", " "], []))
  inset = page_of("inset", ["LAND REGISTRY", " "] + body_lines(cut(map, 0, 22, 56, 18)))
  expect bodies(stripped(printed + [inset], [join_at(0, 2, 0, 22)]))[..2] == bodies(pages)
}
