import ../geometry { Point }
import ../margin_styles { Border, Glyph, Stripe, Style, glyphs, with_margins }
import ../survey { body_lines, cut, overprint, page_of, parcel_map, printed_map }
import ./jobs { Count, Estate, Offset, Pick, Several, bodies, stripped }

test "the margins are stripped, and none of the map" (
  seed: u16,
  across: Count,
  down: Count,
  style: Style,
) {
  pages = printed_map(seed, across, down).1
  printed = pages.map(page => with_margins(page, style))

  // Nothing repeats on a single page.
  expect bodies(stripped(printed)) == bodies(if pages.size == 1 { printed } else { pages })
}

test "a smudge, extra paper feed, a smaller page and a stray page don't hide the margins" {
  (map, cut_pages) = printed_map(1, 2, 2)
  pages = cut_pages + [cut(map, 20, 5, 30, 12)]
  var printed = pages.map(page => with_margins(page))
  overprint(edit printed[0], Point { x: 9, y: 3 }, "#")
  printed[1] = page_of("fed", ["", ""] + body_lines(printed[1]) + [""])
  letter = page_of("letter", ["Dear Sir,", "", "The maps", "are enclosed."])
  expect bodies(stripped(printed + [letter])) == bodies(pages + [letter])
}

type Alignment = flush_left | centered | flush_right

fn Alignment.apply(self, text: Text, width: Int) -> Text {
  match self {
    :flush_left => text
    :centered => text.pad_start((width + text.size) / 2)
    :flush_right => text.pad_start(width)
  }
}

type Numbering = on_the_left | on_the_right

fn Numbering.apply(self, lines: [Text]) -> List<Text> {
  List.filled_by(lines.size, y => match self {
    :on_the_left => "{y + 1} ".pad_start(4) + lines[y]
    :on_the_right => "{lines[y]} {y + 1}"
  })
}

test "the smaller pages at the map's edge lose the same margins as the others" (
  seed: u16,
  across: Several,
  down: Several,
  narrower_by: Offset,
  shorter_by: Offset,
  header: Alignment?,
  footer: Alignment?,
  numbering: Numbering?,
) {
  map = parcel_map(seed, 40 * across + 16 - 2 * narrower_by, 12 * down + 8 - shorter_by)
  lefts = List.filled_by(across, i => 40 * i)
  pages = survey.cut_all(map, lefts, List.filled_by(down, i => 12 * i), 56, 20)
  printed = pages.map(page => {
    var lines = body_lines(page)
    if numbering is some(style) { lines = style.apply(lines) }
    width = page.body.width()
    if header is some(style) {
      lines.insert(0, style.apply("LAND REGISTRY {page.name}".pad_end(20, '.'), width))
    }

    if footer is some(style) { lines.push(style.apply("Not a legal document", width)) }
    page_of(page.name, lines)
  })

  expect bodies(stripped(printed)) == bodies(pages)
}

test "a tie between the pages' characters isn't settled by their order" {
  solid = Stripe { first: 0, rest: [], gap: 0 }
  border = Border { top: [solid], right: [solid], bottom: [], left: [], has_tall_sides: false }
  estate = Estate { lot_width: 12, lot_height: 2, left: 8, top: 0 }
  var pages = estate.pages("", 3, 1).map(page => border.around(page))
  overprint(edit pages[1], Point { x: 0, y: 2 }, "I")
  expect bodies(stripped(pages.reversed())).reversed() == bodies(stripped(pages))
}

data Speck { page: Pick, x: Offset, y: Offset, glyph: Glyph }

test "the order of the pages doesn't change what's stripped" (
  estate: Estate,
  across: Count,
  down: Count,
  border: Border,
  specks: List<Speck>,
) {
  var pages = estate.pages("", across, down).map(page => border.around(page))
  for speck in specks {
    overprint(
      edit pages[speck.page % pages.size],
      Point { x: speck.x, y: speck.y },
      glyphs[speck.glyph],
    )
  }

  expect bodies(stripped(pages.reversed())).reversed() == bodies(stripped(pages))
}
