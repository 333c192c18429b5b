// Strips margins of a known size, and lists what was printed in them.
import ./geometry { Point, Rect, Side }
import ./printout { Page, text_of }

pub data Margins { top: Size, right: Size, bottom: Size, left: Size }

// Reads TOP,RIGHT,BOTTOM,LEFT, or one number for all four.
pub fn Margins.parse(text: Str) -> Margins? {
  var sizes = List<Size>()
  for digits in text.split(',') { sizes.push(try Size.of(try digits.to_int())) }
  match sizes {
    [size] => Margins { top: size, right: size, bottom: size, left: size }
    [top, right, bottom, left] => Margins { top, right, bottom, left }
    else => none
  }
}

// The page has lost the first `count` lines of a side, and no ink but theirs.
pub spec fn has_lost(page: Page, was: Page, side: Side, count: Int) -> Bool {
  page.is_cut_from(was) and every y in was.body.top..was.body.bottom {
    every x in was.body.left..was.body.right {
      if was.body.depth_of(side, x, y) < count {
        not page.body.has_cell(x, y)
      } else {
        page.body.has_cell(x, y) or was.printed(x, y) == ' '
      }
    }
  }
}

// Narrows the body to its longest line, since a stripped header may have been wider than the map.
pub fn fit_width(edit page: Page) {
  claim page.is_cut_from(old page) and page.keeps(old page.body)
  claim page.body == Rect { ..old page.body, right: page.body.right }

  widest = page.rows[page.body.top..page.body.bottom].map(row => row.size).max() else 0
  page.body = page.body.without(:right, max(page.body.right - widest, 0))
}

// All stripping goes through here. It never moves a character, or adds to the body.
pub fn strip_side(edit page: Page, side: Side, count: Size) {
  claim page.rows == old page.rows
  claim every point: Point {
    if page.body.has(point) { (old page.body).has(point) }
  }

  claim has_lost(page, old page, side, count)

  page.body = page.body.without(side, count)
  fit_width(edit page)
}

pub fn strip(edit page: Page, sizes: Margins) {
  claim page.is_cut_from(old page)

  strip_side(edit page, :top, sizes.top)
  strip_side(edit page, :bottom, sizes.bottom)
  strip_side(edit page, :left, sizes.left)
  strip_side(edit page, :right, sizes.right)
}

// Each line that's left of the page `was` has a character, or lies between two lines that do.
pub spec fn covers_no_empty_end(page: Page, was: Page) -> Bool {
  every y in page.body.top..page.body.bottom {
    page.body.is_empty()
      or ((any above in was.body.top..y + 1 { is_written(was, above) })
        and any below in y..was.body.bottom { is_written(was, below) })
  }
}

spec fn is_written(page: Page, y: Int) -> Bool { 0 <= y < page.rows.size and page.rows[y].size > 0 }

// A line with no character at all, above or below everything that was printed, covers no ground.
pub fn strip_empty_lines(edit page: Page) {
  claim page.is_cut_from(old page)
  claim page.keeps(old page.body)
  claim covers_no_empty_end(page, old page)

  rows = page.rows[page.body.top..page.body.bottom]
  start = rows.find_where(row => not row.is_empty()) else 0
  end = rows.find_last_where(row => not row.is_empty()).map(last => last + 1) else 0
  strip_side(edit page, :bottom, rows.size - end)
  strip_side(edit page, :top, start)
  page.skipped = page.body.top
}

// Returns each line outside the body that has any ink. Columns are read downward.
pub fn printed_in(page: Page) -> List<(Side, Text)> {
  body = page.body
  var lines = List<(Side, Text)>(), widest = 0
  for y, row in page.rows {
    if body.top <= y < body.bottom {
      widest = max(widest, row.size)
    } else {
      lines.push((if y < body.top { :top } else { :bottom }, text_of(row).trim()))
    }
  }

  for x in 0..widest {
    if body.left <= x < body.right { continue }
    column = page.chars_in(Rect { ..body, left: x, right: x + 1 })
    lines.push((if x < body.left { :left } else { :right }, text_of(column).trim()))
  }

  lines.filter(((_, text)) => not text.is_empty())
}
