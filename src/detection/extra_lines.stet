// Margins are found by comparing the pages' lines at each depth from a side. A title outside one
// page's frame would put its lines out of step, and so would the tens of line numbers that a
// shorter page lacks. So such lines are set aside first. They stay off if the margin inside them is
// stripped, and are put back if it isn't.
import ../geometry { Rect, Side }
import ../margins
import ../printout { Page, are_cut_from, blank }
import ./blanks { blank_depth, with_ink }

// A box with fewer lines inside it may well be a lot.
const min_frame_height = 5

// A frame's sides may be smudged on one row in this many.
const rows_per_gap = 5

// These tell one style of frame from another, however wide the page is.
data Corners { column: Int, left: Char, right: Char }

// The top or bottom of a box that has `height` lines inside it.
data Edge { depth: Size, corners: Corners, height: Int }

// The first and last column of a line of ink.
data Stroke { left: Int, right: Int }

// Returns the stroke that takes up most of a row's text. If it has gaps, as for a title, it's all
// of it.
fn Stroke.of(row: [Char]) -> Stroke? {
  start = try row.find_where(char => char != blank)
  end = try row.find_last_where(char => char != blank)
  middle = (start + end) / 2
  left = row[..=middle].find_last_where(char => char == blank).map(gap => gap + 1) else 0
  right = row[middle..].find(blank).map(gap => middle + gap - 1) else end
  if 2 * (right - left) > end - start { return Stroke { left, right } }
  if 2 * row.count(char => char != blank) > end - start {
    Stroke { left: start, right: end }
  } else {
    none
  }
}

fn char_at(row: [Char], column: Int) -> Char { row.get(column) else blank }

// Returns how many rows `inside` the stroke lie between two sides, if another stroke closes them.
// One side has to be straight, and the other may be smudged. It also has to end here, which it
// doesn't at a boundary that runs right across the map.
fn Stroke.box_height(self, outside: [Char], inside: [[Char]]) -> Int? {
  columns = [@left, @right]
  height = try columns[..]
    .filter_map(column => {
      side = char_at(inside[0], column)
      if side == blank or side == char_at(outside, column) { return none }
      inside.find_where(row => char_at(row, column) != side) else inside.size
    })
    .max()

  if height < min_frame_height { return none }
  gaps = inside[..height].count(row => columns.any(column => char_at(row, column) == blank))

  // If the corners look like the sides, the other stroke is the last of those rows.
  is_closed = inside[height - 1..].first_items(2).any(row => Stroke.of(row)?.right == @right)
  if is_closed and rows_per_gap * gaps <= height { height } else { none }
}

fn row_at(page: Page, side: Side, depth: Int) -> [Char] {
  page.rows[page.body.line(side, depth).top]
}

// If one line is printed several times over, the edge is the innermost.
fn edges_of(page: Page, side: Side) -> List<Edge> {
  rows = List.filled_by(page.body.height(), depth => row_at(page, side, depth))
  var edges = List<Edge>(), outside: [Char] = []
  for depth in 0..rows.size - 1 {
    row = rows[depth]
    if row == rows[depth + 1] { continue }
    if Stroke.of(row) is some(stroke)
        and stroke.box_height(outside, rows[depth + 1..]) is some(height) {
      corners = Corners { column: stroke.left, left: row[stroke.left], right: row[stroke.right] }
      edges.push(Edge { depth, corners, height })
    }

    outside = row
  }

  edges
}

// Returns each page that has the frame which most pages have, and that frame's edge. Unlike a lot,
// a frame takes up most of a page, unless the page has a great many extra lines.
fn frames_on(pages: [Page], side: Side) -> List<(Int, Edge)> {
  edges = pages.map(page => edges_of(page, side))
  var counts = Map<Corners, Int>(), tall = List<Edge>()
  for index, found in edges {
    for corners in Set.of(found.map(edge => edge.corners)) { counts.increment(corners) }
    tall.append(found.filter(edge => 2 * edge.height > pages[index].body.height()))
  }

  inked = with_ink(pages, :paper).size
  tall.retain(edge => 2 * (counts.get(edge.corners) else 0) > inked)
  usual =
    tall.min_by(edge => (edge.depth, edge.corners.column, edge.corners.left, edge.corners.right))

  var frames = List<(Int, Edge)>()
  for index, found in edges {
    own = found.filter(edge => edge.corners == usual?.corners)
    if own.max_by(edge => edge.height) is some(edge) { frames.push((index, edge)) }
  }

  frames
}

// Says whether all the pages have the same line, this many lines in from their frame's edge.
fn have_one_line(pages: [Page], side: Side, frames: [(Int, Edge)], step: Int) -> Bool {
  lines = frames.map(((index, edge)) => row_at(pages[index], side, edge.depth + step))
  lines.all(line => line == lines[0])
}

// If the pages have different numbers of lines outside their frame, only those that are the same on
// all of them are left.
fn strip_to_frames(edit pages: [Page], side: Side) {
  claim are_cut_from(pages, old pages)

  frames = frames_on(pages, side)
  depth = frames.map(((_, edge)) => edge.depth).min() else return
  if frames.all(((_, edge)) => edge.depth == depth) { return }

  // A box that has the same inside it on every page may be one large lot.
  height = frames.map(((_, edge)) => edge.height).min() else panic("there's a frame")
  if List.filled_by(height, i => i + 1).all(step => have_one_line(pages, side, frames, step)) {
    return
  }

  var common = 0
  while common < depth and have_one_line(pages, side, frames, -common - 1) { common += 1 }
  for (index, edge) in frames {
    margins.strip_side(edit pages[index], side, edge.depth - common)
  }
}

fn column_at(page: Page, side: Side, depth: Int) -> List<Char> {
  page.chars_in(page.body.line(side, depth))
}

fn are_digits(column: [Char]) -> Bool {
  column.any(char => char.is_digit()) and column.all(char => char.is_digit() or char == blank)
}

// Returns how many of a page's columns lie outside the one that begins with `first`, if they only
// have digits, further down.
fn columns_outside(page: Page, side: Side, first: [Char]) -> Size {
  indent = blank_depth(page, side)
  var depth = indent
  loop {
    column = column_at(page, side, depth)
    if not are_digits(column) { return 0 }
    if column.first_items(first.size) == first {
      return if depth > indent { depth } else { 0 }
    }

    if column.first_items(first.size).any(char => char != blank) { return 0 }
    depth += 1
  }
}

// The bodies of the pages as they were, and with some lines set aside.
pub type SetAside { pub readonly wholes: List<Rect>, rests: List<Rect> }

pub spec fn SetAside.is_from(self, pages: [Page]) -> Bool {
  @wholes.size == pages.size and every index, page in pages { @wholes[index] == page.body }
}

// Sets aside the lines above and below the frame that only some pages have.
pub fn set_aside_rows(edit pages: [Page]) -> SetAside {
  claim are_cut_from(pages, old pages) and result.is_from(old pages)

  wholes = pages.map(page => page.body)
  strip_to_frames(edit pages, :top)
  strip_to_frames(edit pages, :bottom)
  SetAside { wholes, rests: pages.map(page => page.body) }
}

// Sets aside the digits of line numbers that the shortest page doesn't get to.
pub fn set_aside_digits(edit pages: [Page], side: Side) -> SetAside {
  claim are_cut_from(pages, old pages) and result.is_from(old pages)

  wholes = pages.map(page => page.body)
  if not side.has_rows() {
    numbers = pages.map(page => column_at(page, side, blank_depth(page, side))).filter(are_digits)
    if numbers.min_by(column => (column.size, column[..])) is some(shortest) {
      for edit page in pages {
        count = columns_outside(page, side, shortest)
        if count > 0 { margins.strip_side(edit page, side, count) }
      }
    }
  }

  SetAside { wholes, rests: pages.map(page => page.body) }
}

// Returns the body with the lines put back on each side that has lost nothing since.
fn restored(body: Rect, whole: Rect, rest: Rect) -> Rect {
  var area = body
  for side in Side.all {
    if body.edge(side) == rest.edge(side) { area = area.with_edge(side, whole.edge(side)) }
  }

  area
}

pub fn SetAside.put_back(self, edit pages: [Page]) {
  claim every index, was in old pages {
    pages[index] == was or pages[index].is_cut_from(Page { ..was, body: @wholes[index] })
  }

  for index, edit page in pages {
    whole = @wholes[index]
    if whole == @rests[index] { continue }
    page.body = restored(page.body, whole, @rests[index]).intersection(whole)
    margins.fit_width(edit page)
  }
}
