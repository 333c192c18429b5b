// Margins are found by comparing the pages' lines at each depth from a side. A title outside one
// page's frame would put all its lines out of step, so such lines are set aside first. They stay
// off if the margin inside them is stripped, and are put back if it isn't.
import ./geometry { Rect, Side }
import ./margins
import ./printout { Page, are_cut_from, blank }

// A box with fewer lines inside it may well be a lot.
const min_frame_height = 5

// These tell one style of frame from another, however wide the page is.
data Corners { column: Int, left: Char, right: Char }

// The top or bottom of a box that has `height` lines inside it.
data Edge { depth: Size, corners: Corners, height: Int }

// The first and last column of a line of ink.
data Stroke { left: Int, right: Int }

// Returns the stroke that takes up most of a row's text. If it has gaps, as for a title, it's all
// of it.
fn Stroke.of(row: [Char]) -> Stroke? {
  start = try row.find_where(char => char != blank)
  end = try row.find_last_where(char => char != blank)
  middle = (start + end) / 2
  left = row[..=middle].find_last_where(char => char == blank).map(gap => gap + 1) else 0
  right = row[middle..].find(blank).map(gap => middle + gap - 1) else end
  if 2 * (right - left) > end - start { return Stroke { left, right } }
  if 2 * row.count(char => char != blank) > end - start {
    Stroke { left: start, right: end }
  } else {
    none
  }
}

fn char_at(row: [Char], column: Int) -> Char { row.get(column) else blank }

// Returns how many rows `inside` the stroke lie between two sides, if another stroke closes them.
// One side has to be straight, and the other may be smudged. It also has to end here, which it
// doesn't at a boundary that runs right across the map.
fn Stroke.box_height(self, outside: [Char], inside: [[Char]]) -> Int? {
  columns = [@left, @right]
  height = try columns[..]
    .filter_map(column => {
      side = char_at(inside[0], column)
      if side == blank or side == char_at(outside, column) { return none }
      inside.find_where(row => char_at(row, column) != side) else inside.size
    })
    .max()

  gaps = inside[..height].count(row => columns.any(column => char_at(row, column) == blank))

  // If the corners look like the sides, the other stroke is the last of those rows.
  is_closed = inside[height - 1..].first_items(2).any(row => Stroke.of(row)?.right == @right)
  if is_closed and 5 * gaps <= height { height } else { none }
}

fn row_at(page: Page, side: Side, depth: Int) -> [Char] {
  page.rows[page.body.line(side, depth).top]
}

// If one line is printed several times over, the edge is the innermost.
fn edges_of(page: Page, side: Side) -> List<Edge> {
  rows = List.filled_by(page.body.height(), depth => row_at(page, side, depth))
  var edges = List<Edge>(), outside: [Char] = []
  for depth in 0..rows.size - 1 {
    row = rows[depth]
    if row == rows[depth + 1] { continue }
    if Stroke.of(row) is some(stroke)
        and stroke.box_height(outside, rows[depth + 1..]) is some(height) {
      corners = Corners { column: stroke.left, left: row[stroke.left], right: row[stroke.right] }
      edges.push(Edge { depth, corners, height })
    }

    outside = row
  }

  edges
}

// Returns each page that has the frame which most pages have, and that frame's edge. Unlike a lot,
// a frame takes up most of a page, unless the page has a great many extra lines.
fn frames_on(pages: [Page], side: Side) -> List<(Int, Edge)> {
  edges = pages.map(page => edges_of(page, side))
  var counts = Map<Corners, Int>(), tall = List<Edge>()
  for index, found in edges {
    for corners in Set.of(found.map(edge => edge.corners)) { counts.increment(corners) }
    least = max(min_frame_height, pages[index].body.height() / 2 + 1)
    tall.append(found.filter(edge => edge.height >= least))
  }

  inked = pages.count(page => page.has_ink())
  tall.retain(edge => 2 * (counts.get(edge.corners) else 0) > inked)
  usual =
    tall.min_by(edge => (edge.depth, edge.corners.column, edge.corners.left, edge.corners.right))

  var frames = List<(Int, Edge)>()
  for index, found in edges {
    own = found.filter(edge => edge.corners == usual?.corners)
    if own.max_by(edge => edge.height) is some(edge) { frames.push((index, edge)) }
  }

  frames
}

// Says whether all the pages have the same line, this many lines in from their frame's edge.
fn have_one_line(pages: [Page], side: Side, frames: [(Int, Edge)], step: Int) -> Bool {
  lines = frames.map(((index, edge)) => row_at(pages[index], side, edge.depth + step))
  lines.all(line => line == lines[0])
}

// If the pages have different numbers of lines outside their frame, only those that are the same on
// all of them are left.
pub fn set_aside_rows(edit pages: [Page], side: Side) {
  claim are_cut_from(pages, old pages)

  frames = frames_on(pages, side)
  depth = frames.map(((_, edge)) => edge.depth).min() else return
  if frames.all(((_, edge)) => edge.depth == depth) { return }

  // A box that has the same inside it on every page may be one large lot.
  height = frames.map(((_, edge)) => edge.height).min() else panic("there's a frame")
  if List.filled_by(height, i => i + 1).all(step => have_one_line(pages, side, frames, step)) {
    return
  }

  var common = 0
  while common < depth and have_one_line(pages, side, frames, -common - 1) { common += 1 }
  for (index, edge) in frames {
    margins.strip_side(edit pages[index], side, edge.depth - common)
  }
}

// `whole` was the page's body, and `rest` was left of it when lines had been set aside. They're put
// back on each side that has lost nothing since.
pub fn put_back(edit page: Page, whole: Rect, rest: Rect) {
  if whole == rest { return }
  for side in Side.all {
    if page.body.edge(side) == rest.edge(side) {
      page.body = page.body.with_edge(side, whole.edge(side))
    }
  }

  margins.strip_side(edit page, :top, 0)
}
