// Prints margins around the tests' pages.
import ./geometry { Side }
import ./printout { Page }
import ./survey { body_lines, map_lines, page_of }

pub fn with_lines(page: Page, above: [Text], below: [Text]) -> Page {
  page_of(page.name, above + body_lines(page) + below)
}

pub fn indented(page: Page, width: Int) -> Page {
  map_lines(page, (_, line) => " ".repeat(width) + line)
}

// Above or below the page, each line of the padding is `row`.
pub fn with_padding(page: Page, side: Side, thickness: Int, row: Text = "") -> Page {
  rows: List<Text> = List.filled(thickness, row)
  match side {
    :top => with_lines(page, rows, [])
    :bottom => with_lines(page, [], rows)
    :left => indented(page, thickness)
    :right => map_lines(page, (_, line) => line + " ".repeat(thickness))
  }
}

// `rule` is repeated along the top and the bottom.
pub data Frame { corner: Text = "+", rule: Text = "-", side: Text = "|" }

pub const ruler: Text = List.filled_by(10, i => "----+----{(i + 1) % 10}").join("")
pub const ruler_frame = Frame { corner: "I", rule: ruler, side: "I" }

pub fn framed(page: Page, frame: Frame = Frame {}) -> Page {
  width = page.body.width()
  edge = frame.corner + frame.rule.repeat(width).first_bytes(width) + frame.corner
  with_lines(map_lines(page, (_, line) => frame.side + line + frame.side), [edge], [edge])
}

// The margins that a registry's printer usually adds.
pub data Style {
  has_header: Bool = true,
  has_frame: Bool = true,
  has_line_numbers: Bool = false,
  has_footer: Bool = false,
}

pub fn with_margins(take page: Page, style: Style = Style {}) -> Page {
  if style.has_frame { page = framed(page) }
  if style.has_line_numbers { page = map_lines(page, (y, line) => y.zero_pad(2) + line) }

  header: List<Text> = ["LAND REGISTRY  Scale 1:2500  Form 117", "", "Job {page.name}"]
  footer: List<Text> = ["Not a legal document"]
  with_lines(
    page,
    if style.has_header { header } else { [] },
    if style.has_footer { footer } else { [] },
  )
}

pub const glyphs: List<Text> = ["I", "o", "X", "ж", "0", "1", "7", "-", "+", "|", "#", ".", " "]

pub type Glyph = Int where 0 <= it < 13
pub type Ink = Glyph where it < 12
pub type Gap = Int where 0 <= it <= 9

// A line of margin, along which some characters and then some blanks repeat.
pub data Stripe { first: Glyph, rest: Glyphs, gap: Gap }

pub type Glyphs = List<Glyph> where it.size <= 4
pub type Stripes = List<Stripe> where it.size <= 3

// A margin of any pattern. With `has_tall_sides`, the sides run past the top and the bottom, as
// feed holes do.
pub data Border {
  top: Stripes,
  right: Stripes,
  bottom: Stripes,
  left: Stripes,
  has_tall_sides: Bool,
}

fn Stripe.at(self, position: Int) -> Text {
  pattern = [@first] + @rest
  if pattern.get(position % (pattern.size + @gap)) is some(glyph) { glyphs[glyph] } else { " " }
}

fn Border.add_rows(self, lines: [Text]) -> List<Text> {
  width = lines[0].char_count()
  rows = (@top + @bottom).map(stripe => List.filled_by(width, x => stripe.at(x)).join(""))
  rows[..@top.size] + lines + rows[@top.size..]
}

fn Border.add_columns(self, lines: [Text]) -> List<Text> {
  List.filled_by(lines.size, y => {
    @left.map(stripe => stripe.at(y)).join("")
      + lines[y]
      + @right.map(stripe => stripe.at(y)).join("")
  })
}

pub fn Border.around(self, page: Page) -> Page {
  lines = body_lines(page)
  page_of(
    page.name,
    if @has_tall_sides { @add_columns(@add_rows(lines)) } else { @add_rows(@add_columns(lines)) },
  )
}
