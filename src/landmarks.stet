// Finds the distinctive patches on a page: parcel numbers, words and boundary corners.
import splitmix
import unicode
import ./geometry { Point, Rect }
import ./printout { Page, blank }

// `evidence` is what a landmark adds to a match between two pages that share it.
pub table Kind | evidence: Int {
  number       | 4
  short_number | 2
  word         | 1
  corner       | 1
}

// Landmarks that look alike have the same key. `at` is the leftmost character, on its own page.
// One spot may be listed several times, under keys that take in more and more of its surroundings.
// A bend is a corner that isn't a junction. `sole_digit` is the 1 of a number such as 11 or 1-1.
pub data Landmark {
  key: u64,
  kind: Kind,
  at: Point,
  width: Int,
  is_bend: Bool = false,
  sole_digit: Char? = none,
}

pub fn Landmark.is_number(self) -> Bool { @kind is :number | :short_number }

pub fn Landmark.area(self) -> Rect {
  Rect { left: @at.x, top: @at.y, right: @at.x + @width, bottom: @at.y + 1 }
}

// Says whether a page that lies `offset` away shows it too. `found` are that page's landmarks.
pub fn Landmark.is_on(self, found: [Landmark], offset: Point) -> Bool {
  at = @at.minus(offset)
  start = found.partition_point(each => (each.at.y, each.at.x) < (at.y, at.x))
  rest = found[start..]
  rest[..rest.partition_point(each => each.at == at)].has(Landmark { ..self, at })
}

const max_short_number = 2
const max_repeated_digits = 4
const max_label = 24  // A longer run of letters is a drawing that's made of them.
const max_chain = 4

pub fn is_alphanumeric(char: Char) -> Bool { unicode.is_letter(char) or unicode.is_digit(char) }

fn mix(key: u64, value: u64) -> u64 { splitmix.mix((key +% splitmix.increment) ^ value) }

fn key_of(chars: [Char]) -> u64 {
  var key: u64 = 0
  for char in chars { key = mix(key, u64(Int(char))) }
  key
}

// Returns the letters and digits from `start` on, with any punctuation that links them, as in 12/3.
fn run_at(page: Page, start: Point) -> List<Char> {
  var run = List<Char>()
  for x in start.x..page.body.right {
    char = page.at(Point { x, y: start.y })
    is_link = char is '/' | '-' | '.' | ',' | ':'
      and x + 1 < page.body.right
      and is_alphanumeric(page.at(Point { x: x + 1, y: start.y }))
    if not is_link and not is_alphanumeric(char) { break }
    run.push(char)
  }

  run
}

// Returns the run's letter or digit, if it has no other.
fn sole_char(run: [Char]) -> Char? {
  if run.any(char => char != run[0] and is_alphanumeric(char)) { none } else { run[0] }
}

// Tells writing from a line that's drawn with letters or digits, such as xxxxx or a column of 1s.
fn is_label(page: Page, start: Point, run: [Char]) -> Bool {
  first = sole_char(run) else return run.size <= max_label
  if not unicode.is_digit(first) or run.size > max_repeated_digits { return false }
  for x in start.x - 1..=start.x + run.size {
    for y in [start.y - 1, start.y + 1] {
      if page.at(Point { x, y }) == first { return false }
    }
  }

  true
}

fn label_kind(label: [Char]) -> Kind {
  if not label.any(char => unicode.is_digit(char)) { return :word }
  if label.size <= max_short_number { :short_number } else { :number }
}

spec fn has_no_writing(page: Page) -> Bool {
  every y in page.body.top..page.body.bottom {
    every x in page.body.left..page.body.right {
      if is_alphanumeric(page.printed(x, y)) returns is_writing { not is_writing }
    }
  }
}

// Returns the page's labels, and the drawing that's left without them.
fn lift_labels(page: Page) -> (List<Landmark>, Page) {
  claim if has_no_writing(page) { result.0.is_empty() and result.1 == page }

  var labels = List<Landmark>(), drawing = page
  for y in page.body.top..page.body.bottom {
    var x = page.body.left
    while x < page.body.right {
      at = Point { x, y }
      if not is_alphanumeric(page.at(at)) {
        x += 1
        continue
      }

      run = run_at(page, at)
      x += run.size
      if not is_label(page, at, run) { continue }
      for column in at.x..x { drawing.rows[y][column] = blank }

      // At the edge of the page, 102 may be what's left of 1024.
      is_whole = page.body.left < at.x and x < page.body.right
      if is_whole {
        labels.push(Landmark {
          key: key_of(run),
          kind: label_kind(run),
          at,
          width: run.size,
          sole_digit: sole_char(run),
        })
      }
    }
  }

  (labels, drawing)
}

// Returns the numbers that are at least partly in the area, in reading order. Unlike `find`, it
// takes them all, and without the letters at their ends, which may be a frame's.
pub fn numbers_in(page: Page, area: Rect) -> List<Landmark> {
  var numbers = List<Landmark>()
  for y in area.top..area.bottom {
    var x = page.body.left
    while x < min(area.right, page.body.right) {
      at = Point { x, y }
      if not unicode.is_digit(page.at(at)) {
        x += 1
        continue
      }

      var run = run_at(page, at)
      while not unicode.is_digit(run[run.size - 1]) { _ = run.pop() }
      x += run.size
      if x > area.left {
        numbers.push(Landmark { key: key_of(run), kind: label_kind(run), at, width: run.size })
      }
    }
  }

  numbers
}

// A character and its eight neighbors, in reading order:
//
//     0 1 2
//     3 4 5
//     6 7 8
type Patch = [Char; 9]

// The patch looks the same one step further across, down or along a diagonal. That's so of blank
// space, and of straight lines of any thickness, alone or side by side.
spec fn is_plain(patch: Patch) -> Bool {
  (patch[0] == patch[1] == patch[2]
      and patch[3] == patch[4] == patch[5]
      and patch[6] == patch[7] == patch[8])
    or (patch[0] == patch[3] == patch[6]
      and patch[1] == patch[4] == patch[7]
      and patch[2] == patch[5] == patch[8])
    or (patch[0] == patch[4] == patch[8] and patch[1] == patch[5] and patch[3] == patch[7])
    or (patch[2] == patch[4] == patch[6] and patch[1] == patch[3] and patch[5] == patch[7])
}

spec fn patch_around(page: Page, x: Int, y: Int) -> Patch {
  [
    page.printed(x - 1, y - 1),
    page.printed(x, y - 1),
    page.printed(x + 1, y - 1),
    page.printed(x - 1, y),
    page.printed(x, y),
    page.printed(x + 1, y),
    page.printed(x - 1, y + 1),
    page.printed(x, y + 1),
    page.printed(x + 1, y + 1),
  ]
}

spec fn has_only_stripes(page: Page) -> Bool {
  every y in page.body.top + 1..page.body.bottom - 1 {
    every x in page.body.left + 1..page.body.right - 1 {
      page.printed(x, y) == ' ' or is_plain(patch_around(page, x, y))
    }
  }
}

// The page is blank, apart from any level, upright or diagonal lines that run right across it and
// aren't drawn in letters or digits.
pub spec fn is_featureless(page: Page) -> Bool { has_no_writing(page) and has_only_stripes(page) }

fn is_striped(patch: Patch) -> Bool {
  [0, 1, 3, 4, 6, 7].all(i => patch[i] == patch[i + 1])
    or [0, 1, 2, 3, 4, 5].all(i => patch[i] == patch[i + 3])
    or [0, 1, 3, 4].all(i => patch[i] == patch[i + 4])
    or [1, 2, 4, 5].all(i => patch[i] == patch[i + 2])
}

// A corner is where a level stroke meets an upright one, or where a single line bends.
fn is_corner(patch: Patch) -> Bool {
  claim if patch[4] == blank or is_plain(patch) { not result }

  if patch[4] == blank or is_striped(patch) { return false }
  is_level = patch[3] != blank or patch[5] != blank
  is_upright = patch[1] != blank or patch[7] != blank
  goes_straight = [0, 1, 2, 3].any(i => patch[i] != blank and patch[8 - i] != blank)
  (is_level and is_upright) or (patch.count(char => char != blank) == 3 and not goes_straight)
}

// Three or more separate strokes leave a junction. The steps of a slanted line are corners too, but
// however thick the line is, it only leaves them in two directions.
fn is_junction(patch: Patch) -> Bool {
  ring = [(0, 1), (1, 2), (2, 5), (5, 8), (8, 7), (7, 6), (6, 3), (3, 0)]
  ring.count(((from, to)) => patch[from] == blank and patch[to] != blank) >= 3
}

fn patch_at(drawing: Page, at: Point) -> Patch {
  claim result == patch_around(drawing, at.x, at.y)

  var patch = [blank; 9]
  for i in 0..9 {
    patch[i] = drawing.at(Point { x: at.x + i % 3 - 1, y: at.y + i / 3 - 1 })
  }

  patch
}

// Returns the corners in reading order. One on the page's edge is left out, as its shape is
// unknown.
fn find_corners(drawing: Page) -> List<Landmark> {
  claim if has_only_stripes(drawing) { result.is_empty() }

  var corners = List<Landmark>()
  for y in drawing.body.top + 1..drawing.body.bottom - 1 {
    for x in drawing.body.left + 1..drawing.body.right - 1 {
      at = Point { x, y }
      if drawing.at(at) == blank { continue }
      patch = patch_at(drawing, at)
      if is_corner(patch) {
        corners.push(Landmark {
          key: key_of(patch),
          kind: :corner,
          at,
          width: 1,
          is_bend: not is_junction(patch),
        })
      }
    }
  }

  corners
}

// Most junctions look alike, and numbers may start again in each block. So each is also known by
// the next few on its line, and by how far away they are.
fn add_chains(edit found: List<Landmark>, line: [Landmark]) {
  for index, first in line {
    var key = first.key
    for next in line[index + 1..].first_items(max_chain - 1) {
      gap = next.at.minus(first.at)
      key = mix(mix(mix(key, u64(gap.x)), u64(gap.y)), next.key)
      found.push(Landmark { ..first, key })
    }
  }
}

fn once_only(found: [Landmark]) -> List<Landmark> {
  var counts = Map<u64, Int>()
  for landmark in found { counts.increment(landmark.key) }
  found.filter(landmark => counts.get(landmark.key) == 1)
}

// Returns the landmarks in reading order. One that a page shows twice can't tell where the page
// belongs, so it's left out. That rules out hatching, regular grids and the steps of a slanted
// line.
pub fn find(page: Page) -> List<Landmark> {
  claim if is_featureless(page) { result.is_empty() }

  (labels, drawing) = lift_labels(page)
  corners = find_corners(drawing)
  var found = labels + corners
  for row in once_only(labels).chunks_by(label => label.at.y) { add_chains(edit found, row) }

  var junctions = corners.filter(corner => not corner.is_bend)
  for row in junctions.chunks_by(corner => corner.at.y) { add_chains(edit found, row) }
  junctions.sort_by_int(corner => corner.at.x)
  prove if is_featureless(page) { found.is_empty() and junctions.is_empty() }
  for column in junctions.chunks_by(corner => corner.at.x) {
    invariant if is_featureless(page) { found.is_empty() }

    add_chains(edit found, column)
  }

  once_only(found).sorted_by(landmark => (landmark.at.y, landmark.at.x))
}
