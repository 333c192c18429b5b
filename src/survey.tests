// Makes up parcel maps for the tests, and cuts pages from them.
import random
import ./geometry { Point, Rect }
import ./printout { Page, blank, text_of }

// Divides the land inside four boundary lines, which are at the given rows and columns.
fn subdivide(edit rows: List<List<Char>>, edit rng: random.Rng, edit number: Int, lines: Rect) {
  if lines.width() >= 16 and (lines.width() > 3 * lines.height() or lines.height() < 5) {
    x = lines.left + 7 + rng.below(lines.width() - 13)
    for y in lines.top..=lines.bottom {
      rows[y][x] = if y == lines.top or y == lines.bottom { '+' } else { '|' }
    }

    subdivide(edit rows, edit rng, edit number, Rect { ..lines, right: x })
    subdivide(edit rows, edit rng, edit number, Rect { ..lines, left: x })
  } else if lines.height() >= 5 {
    y = lines.top + 2 + rng.below(lines.height() - 3)
    for x in lines.left..=lines.right {
      rows[y][x] = if x == lines.left or x == lines.right { '+' } else { '-' }
    }

    subdivide(edit rows, edit rng, edit number, Rect { ..lines, bottom: y })
    subdivide(edit rows, edit rng, edit number, Rect { ..lines, top: y })
  } else {
    number += 1 + rng.below(9)
    for i, digit in "{number}".char_list() {
      rows[(lines.top + lines.bottom) / 2][(lines.left + lines.right) / 2 - 1 + i] = digit
    }
  }
}

// Returns a map of uneven parcels, each with its own number, that runs off all four edges.
pub fn parcel_map(seed: Int, width: Int, height: Int, first_number: Int = 100) -> Page {
  var rows = List.filled(height + 2, List.filled(width + 2, blank))
  var rng = random.new(seed), number = first_number
  subdivide(edit rows, edit rng, edit number, Rect {
    left: 0,
    top: 0,
    right: width + 1,
    bottom: height + 1,
  })

  cut(page_of("map", rows.map(row => text_of(row))), 1, 1, width, height)
}

pub fn page_of(name: Str, lines: [Text]) -> Page {
  Page.parse(name, lines.map(line => "{line}\n").join("")) catch _ {
    panic("a test's page is printable")
  }
}

pub fn body_lines(page: Page) -> List<Text> {
  List.filled_by(page.body.height(), i => {
    text_of(page.chars_in(Rect {
      ..page.body,
      top: page.body.top + i,
      bottom: page.body.top + i + 1,
    }))
  })
}

// Returns all that's printed on the page, as its file has it.
pub fn file_text(page: Page) -> Text { page.rows.map(row => "{text_of(row)}\n").join("") }

pub fn replaced(page: Page, from: Str, to: Str) -> Page {
  page_of(page.name, page.rows.map(row => text_of(row).replace(from, to)))
}

// Each line is as wide as the page when `change` gets it.
pub fn map_lines(page: Page, change: fn(Int, Text) -> Text) -> Page {
  lines = body_lines(page)
  page_of(page.name, List.filled_by(lines.size, y => change(y, lines[y])))
}

// Returns the page as it comes from a printer that loses a line.
pub fn without_line(page: Page, y: Int) -> Page {
  lines = body_lines(page)
  page_of(page.name, lines[..y] + lines[y + 1..])
}

// The page is named after where it was cut from.
pub fn cut(map: Page, x: Int, y: Int, width: Int, height: Int) -> Page {
  body = Rect { left: x, top: y, right: x + width, bottom: y + height }
  page_of("{x},{y}", body_lines(Page { ..map, body }))
}

// Returns where a page was cut from.
pub fn corner_of(page: Page) -> Point {
  [x, y] = page.name.split(',').filter_map(number => number.to_int()) else panic("it was cut")
  Point { x, y }
}

pub fn overprint(edit page: Page, at: Point, text: Str) {
  for i, char in text.char_list() { page.rows[at.y][at.x + i] = char }
}

// Returns a map, and pages of 56 by 20 that cover it and overlap by 16 columns and 8 rows.
pub fn printed_map(
  seed: Int,
  across: Int,
  down: Int,
  first_number: Int = 100,
) -> (Page, List<Page>) {
  map = parcel_map(seed, across * 40 + 16, down * 12 + 8, first_number)
  pages = List.filled_by(across * down, i => cut(map, i % across * 40, i / across * 12, 56, 20))
  (map, pages)
}

// Returns empty land with these lots on it, which are numbered from 101.
pub fn land(width: Int, height: Int, lots: [Rect] = []) -> Page {
  var map = page_of("map", List.filled(height, " ".repeat(width)))
  for i, lot in lots {
    for y in lot.top..lot.bottom {
      (end, fill) = if y == lot.top or y == lot.bottom - 1 { ("+", "-") } else { ("|", " ") }
      overprint(edit map, Point { x: lot.left, y }, "{end}{fill.repeat(lot.width() - 2)}{end}")
    }

    overprint(edit map, Point { x: lot.left + 2, y: lot.top + 1 }, "{101 + i}")
  }

  map
}

pub fn lot_at(x: Int, y: Int, width: Int = 11, height: Int = 4) -> Rect {
  Rect { left: x, top: y, right: x + width, bottom: y + height }
}

// Equal lots, whose boundaries are this far apart. Each has its label `label_line` lines down.
pub data Grid { lot_width: Int = 10, lot_height: Int = 3, label_line: Int = 1 }

// Draws a map that begins at a lot's corner. `label` gets each lot's column and row.
pub fn Grid.draw(self, width: Int, height: Int, label: fn(Int, Int) -> Text) -> Page {
  page_of("map", List.filled_by(height, y => {
    lots = List.filled_by(width.ceil_div(@lot_width), column => {
      if y % @lot_height == 0 { return "+".pad_end(@lot_width, '-') }
      text: Text = if y % @lot_height == @label_line { label(column, y / @lot_height) } else { "" }
      "|{text}".pad_end(@lot_width)
    })

    lots.join("").first_bytes(width)
  }))
}

// The lots are numbered from 101, and each row begins `row_step` after the one above it.
pub fn Grid.numbered(self, width: Int, height: Int, row_step: Int, caption: Str = "") -> Page {
  @draw(width, height, (column, row) => " {caption}{101 + row * row_step + column}")
}

// Returns a block of equal lots, with a boundary all around it.
pub fn block(across: Int, down: Int) -> Page {
  Grid {}.numbered(10 * across + 1, 3 * down + 1, row_step: across)
}

// Cuts a page at each of these columns and lines, a row at a time. The map's edge makes some
// smaller.
pub fn cut_all(map: Page, lefts: [Int], tops: [Int], width: Int, height: Int) -> List<Page> {
  tops.flat_map(y => {
    lefts.map(x => cut(map, x, y, min(width, map.body.right - x), min(height, map.body.bottom - y)))
  })
}

// The blocks have to be equally tall. A lane runs between each two.
pub fn side_by_side(blocks: [Page]) -> Page {
  lines = blocks.map(each => body_lines(each))
  page_of("map", List.filled_by(lines[0].size, y => lines.map(each => each[y]).join("   ")))
}
