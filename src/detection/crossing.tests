// What the pages that reach across a line show of it.
import ../geometry { Point }
import ../margin_styles {
  Border, Ink, Stripe, Style, framed, glyphs, ruler_frame, with_lines, with_margins,
}
import ../printout { Page }
import ../survey {
  Grid, body_lines, corner_of, cut, map_lines, overprint, parcel_map, printed_map, replaced,
}
import ./jobs { Estate, Offset, Several, bodies, pages_drawn_with, stripped }

// Returns the line that's `distance` lines outside a side of the area.
fn line_outside(area: Rect, side: Side, distance: Int) -> Rect {
  edge = area.edge(side) + if side is :top | :left { -distance } else { distance }
  area.with_edge(side, edge).line(side, 0)
}

// Says whether some page has a line of margin there that has ink, and is just what the map has from
// end to end. Each page has its own map in `inner`.
fn lies_on_a_boundary(map: Page, printed: [Page], inner: Rect, side: Side, distance: Int) -> Bool {
  line = line_outside(inner, side, distance)
  printed.any(page => {
    chars = page.chars_in(line)
    there = line.moved(corner_of(page).minus(inner.top_left()))
    chars == map.chars_in(there) and chars.any(char => char != ' ')
  })
}

// README.md gives the exception as a limit. The lines between that one and the map stay with it.
test "whatever a margin is printed in, it's stripped unless it lies exactly on a boundary" (
  seed: u16,
  across: Several,
  down: Several,
  boundary: Ink,
  border: Border,
) {
  map = replaced(printed_map(seed, across, down).0, "|", glyphs[boundary])
  pages = pages_drawn_with(glyphs[boundary], seed, across, down)
  printed = pages.map(page => border.around(page))
  inner = pages[0].body.moved(Point { x: border.left.size, y: border.top.size })
  for page in stripped(printed) {
    expect page.body.intersection(inner) == inner
    for side in Side.all {
      kept = (page.body.edge(side) - inner.edge(side)).abs()
      expect kept == 0 or lies_on_a_boundary(map, printed, inner, side, kept)
    }
  }
}

// The boundary runs down all the right side of the first page, and most of that of the page below.
test "a frame that lies exactly on a boundary stays" {
  printed = pages_drawn_with("+", 8, 2, 2).map(page => map_lines(page, (_, line) => "{line}+"))
  expect bodies(stripped(printed)) == bodies(printed)
}

test "a sparse margin is stripped, though a few of its marks fall on the map's own" {
  solid = Stripe { first: 0, rest: [], gap: 0 }
  dotted = Stripe { ..solid, gap: 1 }
  border = Border {
    top: [dotted, solid, dotted],
    right: [],
    bottom: [Stripe { first: 2, rest: [], gap: 6 }],
    left: [solid, solid, solid],
    has_tall_sides: false,
  }

  pages = pages_drawn_with("X", 46, 3, 2)
  expect bodies(stripped(pages.map(page => border.around(page)))) == bodies(pages)
}

test "a frame is stripped from under a line that differs on every page" (
  seed: u16,
  across: Several,
  down: Several,
) {
  pages = printed_map(seed, across, down).1
  printed = List.filled_by(pages.size, i => {
    with_lines(framed(pages[i]), ["{10 + i}:{59 - 7 * i % 50}"], [])
  })

  expect bodies(stripped(printed)) == bodies(pages)
}

test "a ruler and sides of I are stripped from nine pages of 132 by 60" {
  map = parcel_map(1, 352, 160)
  pages = List.filled_by(9, i => cut(map, i % 3 * 110, i / 3 * 50, 132, 60))
  expect bodies(stripped(pages.map(page => framed(page, ruler_frame)))) == bodies(pages)
}

test "a thick frame is stripped from pages that are slightly out of line" (seed: u16) {
  map = parcel_map(seed, 100, 32)
  pages = [(0, 0), (40, 0), (1, 6), (41, 6)][..].map(((x, y)) => cut(map, x, y, 56, 14))
  printed = pages.map(page => map_lines(page, (_, line) => "III{line}III"))
  expect bodies(stripped(printed)) == bodies(pages)
}

test "a line that the neighbors show is never stripped, however regular the map" (
  estate: Estate,
  across: Several,
  down: Several,
  style: Style,
) {
  pages = estate.pages(each("Lot ", "No.", ""), across, down)
  expect bodies(stripped(pages)) == bodies(pages)
  expect bodies(stripped(pages.map(page => with_margins(page, style)))) == bodies(pages)
  expect bodies(stripped(pages.map(page => framed(page, ruler_frame)))) == bodies(pages)
}

test "a misprint doesn't get a line of the map stripped" (
  estate: Estate,
  down: Several,
  x: Offset,
  y: Offset,
) {
  var pages = estate.pages("Lot ", each(1, 2), down)
  overprint(edit pages[each(0, 1)], Point { x, y }, "###")
  expect stripped(pages).all(page => page.body.top == 0 and page.body.bottom == page.rows.size)
}

test "a smudge doesn't get a line with little ink stripped" {
  var pages = Estate { lot_width: 10, lot_height: 3, left: 0, top: 2 }.pages("Lot ", each(1, 2), 2)
  overprint(edit pages[each(0, 1)], Point { x: 8, y: 9 }, "###")
  expect bodies(stripped(pages)) == bodies(pages)
}

test "numbers that a frame cuts short don't get an estate's lines stripped" {
  map = Grid {}.numbered(360, 60, row_step: 100, caption: "Lot ")
  pages = List.filled_by(3, i => cut(map, 7 + 110 * i, 0, 132, 60))
  expect bodies(stripped(pages.map(page => with_margins(page)))) == bodies(pages)
}

test "a page that lacks the others' frame keeps its first line" {
  pages = printed_map(1, 2, 2).1
  var printed = pages.map(page => with_margins(page))
  printed[3] = with_margins(pages[3], Style { has_frame: false })
  expect bodies(stripped(printed)) == bodies(pages)
}

test "a page that neighbors surround loses none of its map, however the others are printed" (
  seed: u16,
  own: Style,
  others: Style,
) {
  pages = printed_map(seed, 3, 3).1
  var printed = pages.map(page => with_margins(page, others))
  printed[4] = with_margins(pages[4], own)
  kept = body_lines(stripped(printed)[4])
  lines = body_lines(pages[4])
  expect any top in 0..=kept.size - lines.size {
    every y in 0..lines.size { kept[top + y].contains(lines[y]) }
  }
}

// The last page lacks the others' rule. Its first line is blank where the first page reaches across
// it, and has a road where the second does. At 40 columns, they reach across as much as each other.
test "a neighbor with only blanks on a line doesn't outvote one that shows it" {
  var map = survey.land(80, 12)
  hedge = "abcdefghijklmnopqrstuvwxyz".repeat(3) + "ab"
  for y in [0, 8, 11] { overprint(edit map, Point { x: 0, y }, hedge) }
  overprint(edit map, Point { x: 44, y: 4 }, "------------")
  overprint(edit map, Point { x: 22, y: 6 }, "101  102                  103  104")

  west = cut(map, 0, 0, each(39, 40, 41), 9)
  pages: List<Page> = [west, cut(map, 40, 0, 40, 9), cut(map, 20, 4, 40, 8)]
  printed = List.filled_by(3, i => {
    rule: List<Text> = if i < 2 { ["=".repeat(40)] } else { [] }
    with_lines(pages[i], ["LAND REGISTRY"] + rule, [])
  })

  expect bodies(stripped(printed)) == bodies(pages)
  expect bodies(stripped(printed.reversed())).reversed() == bodies(pages)
}

test "the order of a page's neighbors doesn't change its testimony" {
  heard = List.filled_by(3, _ => {
    sight = each(Sight.all)
    faults = if sight is :known_map | :too_little { 0 } else { each(0, 1) }
    Testimony { page: 0, trust: each(1, 2), sight, faults }
  })

  expect best_of(heard.reversed()) == best_of(heard)
  expect best_of(heard[1..] + heard[..1]) == best_of(heard)
}
