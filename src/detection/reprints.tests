// Pages that were printed more than once.
import ../geometry { Point }
import ../margin_styles { Style, with_lines, with_margins }
import ../survey { overprint, page_of, parcel_map, printed_map }
import ./jobs { Count, Offset, Pick, Several, bodies, stripped }

test "two prints of one page keep their map" {
  var pages = List.filled(2, parcel_map(each(0..20), 56, 20))
  overprint(edit pages[1], Point { x: 20, y: 9 }, "#")
  expect bodies(stripped(pages.map(page => with_margins(page)))) == bodies(pages)
}

// A page is printed `copies` more times, under another job number and perhaps with a smudge.
data Reprint { page: Pick, copies: Count, smudge: (Offset, Offset)? }

type Reprints = List<Reprint> where it.size <= 3

test "however often its pages were printed, a map loses its margins and nothing else" (
  seed: u16,
  across: Several,
  down: Count,
  style: Style,
  reprints: Reprints,
) {
  var pages = printed_map(seed, across, down).1
  for reprint in reprints {
    var again = copy pages[reprint.page % (across * down)]
    again.name = "{pages.size}"
    if reprint.smudge is some((x, y)) { overprint(edit again, Point { x: 5 + x, y: 5 + y }, "#") }
    pages.grow_by(reprint.copies, again)
  }

  expect bodies(stripped(pages.map(page => with_margins(page, style)))) == bodies(pages)
}

test "a page's only parcel keeps its edges, wherever it lies and however often it's printed" (
  x: Offset,
  y: Offset,
  count: Several,
  style: Style,
) {
  var page = page_of("p", List.filled(20, " ".repeat(56)))
  parcel: List<Text> = ["+-------+", "|  101  |", "|       |", "+-------+"]
  for i, line in parcel {
    overprint(edit page, Point { x: 4 * x + 1, y: y + i + 1 }, line)
  }

  for kept in bodies(stripped(List.filled(count, with_margins(page, style)))) {
    expect any top in 0..=kept.size - parcel.size {
      every i in 0..parcel.size { kept[top + i].contains(parcel[i]) }
    }
  }
}

test "a header over empty land doesn't make all the pages that have it prints of one" {
  pages = printed_map(1, 2, 2).1
  header: List<Text> = ["LAND REGISTRY  Scale 1:2500  Form 117"]
  var printed = pages.map(page => with_lines(page, header, []))
  printed[3] = pages[3]
  empty_land = page_of("empty", header + List.filled(20, " ".repeat(56)))
  expect bodies(stripped(printed + [empty_land])[..4]) == bodies(pages)
}
