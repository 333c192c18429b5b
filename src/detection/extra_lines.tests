// Lines outside one page's frame.
import ../geometry { Point }
import ../margin_styles {
  Border, Frame, Stripe, Style, framed, ruler_frame, with_lines, with_margins,
}
import ../printout { Page }
import ../survey { body_lines, cut, overprint, page_of, printed_map }
import ./jobs { Count, Estate, Pick, Several, bodies, join_at, pages_drawn_with, stripped, title }

// A line that a printer or a clerk adds to one page.
type Extra = nothing | blanks | words | long_words | dashes | banner | second_rule

type Extras = List<Extra> where it.size <= 12

fn Extra.line(self, rule: Text) -> Text {
  match self {
    :nothing => ""
    :blanks => " ".repeat(rule.size)
    :words => "END OF JOB 4471"
    :long_words => "PARISH OF NORTH MOOR  ".repeat(5)
    :dashes => "-----"
    :banner => "*".repeat(rule.size)
    :second_rule => rule
  }
}

// The extra lines go outside all the margins, or else right next to the frame.
data Oddity { page: Pick, above: Extras, below: Extras, is_innermost: Bool }

fn Oddity.print(self, pages: [Page], style: Style) -> List<Page> {
  var printed = pages.map(page => with_margins(page, Style { ..style, has_frame: true }))
  odd = @page % pages.size
  lines = body_lines(printed[odd])
  top = if style.has_header { 3 } else { 0 }
  bottom = top + pages[odd].body.height() + 2
  (start, end) = if @is_innermost { (top, bottom) } else { (0, lines.size) }
  above = @above.map(extra => extra.line(lines[top]))
  below = @below.map(extra => extra.line(lines[bottom - 1]))
  printed[odd] = page_of("odd", lines[..start] + above + lines[start..end] + below + lines[end..])
  printed
}

test "whatever is outside one page's frame goes with it, and no page loses map" (
  seed: u16,
  across: Count,
  down: Count,
  style: Style,
  oddity: Oddity,
) {
  pages = printed_map(seed, if down == 1 { across + 1 } else { across }, down).1
  expect bodies(stripped(oddity.print(pages, style))) == bodies(pages)
}

test "lines outside one page's frame cost a regular estate none of its map" (
  estate: Estate,
  across: Several,
  down: Several,
  style: Style,
  oddity: Oddity,
) {
  pages = estate.pages(each("Lot ", ""), across, down)
  expect bodies(stripped(oddity.print(pages, style))) == bodies(pages)
}

test "a trailer goes with a frame of any kind" {
  pages = printed_map(1, 2, 2).1
  frame = each(
    Frame { corner: "*", rule: "*", side: "*" },
    Frame { corner: "-", side: "I" },
    Frame { rule: "{"-".repeat(22)} PLAN 4471 {"-".repeat(23)}" },
  )

  var printed = pages.map(page => framed(page, frame))
  printed[0] = with_lines(printed[0], [], ["*** END OF JOB ***"])
  expect bodies(stripped(printed)) == bodies(pages)
}

test "the lines outside a large lot that both pages show aren't taken for a title" {
  map = survey.land(41, 19, [survey.lot_at(0, 1, 41, 12), survey.lot_at(0, 12, 41, 7)])
  var pages: List<Page> = [cut(map, 0, 0, 41, 14), cut(map, 0, 1, 41, 18)]
  overprint(edit pages[0], Point { x: 9, y: 0 }, "MILL LANE")
  expect bodies(stripped(pages, [join_at(0, 1, 0, 1)])) == bodies(pages)
}

test "a title stays if the frame inside it does" {
  // In a single row of pages, nothing shows that a ruler is margin.
  var printed = printed_map(1, 3, 1).1.map(page => framed(page, ruler_frame))
  printed[1] = with_lines(printed[1], [title], [])
  expect stripped(printed).all(page => page.body.top == 0)
}

test "a frame's bottom isn't taken for its top, though more of its sides follow" {
  pages = printed_map(1, 2, 2).1
  var printed = pages.map(page => framed(page))
  sides: Text = "|{" ".repeat(56)}|"
  printed[0] = with_lines(printed[0], [sides], [sides, "*".repeat(58)])
  body = stripped(printed)[0].body
  expect body.top <= 2 and body.bottom >= 22
}

test "a boundary between patterned sides isn't taken for a frame" {
  solid = Stripe { first: 0, rest: [], gap: 0 }
  left = Stripe { ..solid, rest: [0, 1] }
  border = Border { top: [], right: [solid], bottom: [solid], left: [left], has_tall_sides: false }
  pages = pages_drawn_with("I", 0, 2, 2)
  expect bodies(stripped(pages.map(page => border.around(page)))) == bodies(pages)
}
