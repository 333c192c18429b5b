// Pages that have nothing on them, or little but their margins.
import ../atlas
import ../geometry { Point }
import ../margin_styles { Gap, Style, indented, with_margins }
import ../printout { Page }
import ../survey { body_lines, overprint, page_of, printed_map }
import ./jobs { Count, Estate, Several, bodies, stripped }

type Blanks = List<(Gap, Gap)> where it.size <= 12

test "pages with nothing on them don't change what's stripped from the others" (
  seed: u16,
  across: Count,
  down: Count,
  style: Style,
  indent: Gap,
  blanks: Blanks,
) {
  printed =
    printed_map(seed, across, down).1.map(page => { with_margins(indented(page, indent), style) })

  unprinted = blanks.map(((width, height)) => page_of("b", List.filled(height, " ".repeat(width))))
  expect bodies(stripped(printed + unprinted)[..printed.size]) == bodies(stripped(printed))
}

test "a shared header and frame don't join pages that are blank or have one straight line" {
  var page = page_of("p", List.filled(9, " ".repeat(40)))
  match each(0..3) {
    0 => {}
    1 => overprint(edit page, Point { x: 0, y: 4 }, "-".repeat(40))
    else => for y in 0..9 { overprint(edit page, Point { x: 20, y }, "|") }
  }

  expect atlas.join(stripped(List.filled(3, with_margins(page)))).pieces.size == 3
}

// A block of lots somewhere on a map of empty land, which nine pages cover.
data Island { across: Count, down: Count, left: u8, top: u8 }

fn Island.pages(self) -> List<Page> {
  var map = survey.land(136, 44)
  for y, line in body_lines(survey.block(@across, @down)) {
    overprint(edit map, Point { x: @left % 100, y: @top % 34 + y }, line)
  }

  survey.cut_all(map, [0, 40, 80], [0, 12, 24], 56, 20)
}

test "wherever the lots lie in empty land, only the frames go" (island: Island, style: Style) {
  pages = island.pages()
  with_frame = Style { ..style, has_frame: true, has_line_numbers: false }
  expect bodies(stripped(pages.map(page => with_margins(page, with_frame)))) == bodies(pages)
}

test "a frame goes though it falls on the boundary of the only lots, at the page's side" {
  pages = Island { across: 1, down: 3, left: 0, top: 14 }.pages()
  expect bodies(stripped(pages.map(page => with_margins(page)))) == bodies(pages)
}

type EmptyPages = Int where 1 <= it <= 12

test "pages of empty land cost the others no map, however many they are and however printed" (
  estate: Estate,
  across: Several,
  down: Count,
  style: Style,
  empty_style: Style?,
  count: EmptyPages,
) {
  pages = estate.pages("", across, down)
  printed = pages.map(page => with_margins(page, style))
  empty =
    with_margins(survey.land(pages[0].body.right, pages[0].body.bottom), empty_style else style)
  alone = stripped(printed)
  for i, page in stripped(printed + List.filled(count, empty))[..pages.size] {
    expect page.body.intersection(alone[i].body) == alone[i].body
  }
}

test "empty frames don't get a boundary taken for a frame, however few they are" {
  pages = Estate { lot_width: 10, lot_height: 2, left: 0, top: 0 }.pages("", 2, 1)
  numbered = pages.map(page => with_margins(page, Style {
    has_header: false,
    has_frame: false,
    has_line_numbers: true,
  }))

  empty =
    with_margins(survey.land(50, 12), Style { has_header: false, has_footer: each(false, true) })
  expect stripped(numbered + List.filled(each(1..5), empty))[..2].all(page => page.body.top == 0)
}

test "an empty page with line numbers doesn't cost a row of pages its last boundary" {
  pages = Estate { lot_width: 10, lot_height: 3, left: 1, top: 0 }.pages("", 3, 1)
  printed = pages.map(page => with_margins(page, Style { has_footer: true }))
  empty = with_margins(survey.land(50, 15), Style { has_line_numbers: true })
  expect stripped(printed + [empty])[..3].all(page => page.body.top == 4 and page.body.bottom == 19)
  expect bodies(stripped(printed)) == bodies(pages)
}

test "one empty frame doesn't cost a row of framed pages their first or last lines" {
  (estate, style) = each(
    (Estate { lot_width: 10, lot_height: 3, left: 3, top: 1 }, Style { has_header: false }),
    (
      Estate { lot_width: 10, lot_height: 4, left: 3, top: 3 },
      Style { has_line_numbers: true, has_footer: true },
    ),
  )

  row = estate.pages("", 2, 1)
  pages = row + [survey.land(50, row[0].body.bottom)]
  expect bodies(stripped(pages.map(page => with_margins(page, style)))) == bodies(pages)
}
