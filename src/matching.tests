import ./survey { cut, overprint, page_of, parcel_map }

fn matches_of(pages: [Page], min_evidence: Int = default_min_evidence) -> List<Match> {
  find(pages, min_evidence).matches
}

fn offsets(pages: [Page]) -> List<Point> { matches_of(pages).map(found => found.offset) }

test "overlapping pages match at their true offset, and at no other" (seed: u16) {
  map = parcel_map(seed, 100, 40)
  (x, y) = each((30, 0), (0, 12), (20, 8))
  one = cut(map, 0, 0, 60, 24)
  other = cut(map, x, y, 60, 24)
  expect offsets([one, other]) == [Point { x, y }]
  expect offsets([other, one]) == [Point { x: -x, y: -y }]
}

test "pages that only touch don't match" (seed: u16) {
  map = parcel_map(seed, 120, 24)
  expect offsets([cut(map, 0, 0, 60, 24), cut(map, 60, 0, 60, 24)]).is_empty()
}

test "boundary corners join pages that have no numbers" {
  var map = parcel_map(each(0..10), 90, 30)
  for edit row in map.rows {
    for edit char in row {
      if char.is_digit() { char = blank }
    }
  }

  expect offsets([cut(map, 0, 0, 60, 30), cut(map, 30, 0, 60, 30)]) == [Point { x: 30, y: 0 }]
}

type Slope = Int where -12 <= it <= 12
type Thickness = Int where 0 <= it <= 4
type Shift = Int where 0 <= it <= 12

// Cuts two pages, `shift` apart, from a map that has one straight line.
fn joins_on_a_line(direction: Point, thickness: Int, ink: Str, shift: Point) -> Bool {
  var map = survey.land(50, 30)
  for y in 0..30 {
    for x in 0..50 {
      distance = (x - 25) * direction.y - (y - 15) * direction.x
      if 0 <= distance < thickness * max(direction.x.abs(), direction.y.abs()) {
        overprint(edit map, Point { x, y }, ink)
      }
    }
  }

  // This is the least evidence that the command accepts.
  pages = [cut(map, 0, 0, 38, 18), cut(map, shift.x, shift.y, 38, 18)]
  not matches_of(pages, min_evidence: 4).is_empty()
}

test "blank space or a straight line never joins pages" (
  across: Slope,
  down: Slope,
  thickness: Thickness,
  x: Shift,
  y: Shift,
) {
  ink = each("#", "x", "1")
  expect not joins_on_a_line(Point { x: across, y: down }, thickness, ink, Point { x, y })
}

// Draws a thin line along which a pattern repeats.
fn patterned_line(direction: Point, pattern: [Char]) -> Page {
  var map = survey.land(50, 30)
  steps = max(max(direction.x.abs(), direction.y.abs()), 1)
  for i in -25..25 {
    at = Point {
      x: 25 + (i * direction.x).floor_div(steps),
      y: 15 + (i * direction.y).floor_div(steps),
    }

    if map.body.has(at) { map.rows[at.y][at.x] = pattern[i.floor_mod(pattern.size)] }
  }

  map
}

test "a dashed or dotted straight line never joins pages" (
  across: Slope,
  down: Slope,
  x: Shift,
  y: Shift,
) {
  map = patterned_line(
    Point { x: across, y: down },
    each("-- ", "--- ", "-.", "-.-. ", "==+", "--.--  ").char_list(),
  )
  expect matches_of([cut(map, 0, 0, 38, 18), cut(map, x, y, 38, 18)], min_evidence: 4).is_empty()
}

table Mark | char: Char {
  digit    | '1'
  dash     | '-'
  dot      | '.'
  colon    | ':'
  gap      | ' '
}

type Marks = List<Mark> where it.size <= 6

test "a straight line that's drawn with a digit, in any pattern, never joins pages" (
  across: Slope,
  down: Slope,
  marks: Marks,
  x: Shift,
  y: Shift,
) {
  map = patterned_line(
    Point { x: across, y: down },
    marks.map(mark => mark.char) + [Mark.digit.char],
  )
  page = cut(map, 0, 0, 38, 18)
  expect matches_of([page, each(page, cut(map, x, y, 38, 18))], min_evidence: 4).is_empty()
}

test "the bends in a slanted, patterned line don't join pages" {
  page = cut(patterned_line(Point { x: -11, y: 1 }, "==+".char_list()), 0, 0, 38, 18)
  expect matches_of([page, page], min_evidence: 4).is_empty()
}

test "bends that aren't in line join pages, and so do junctions that are" {
  lines: List<Text> = if each(true, false) {
    ["", " +--------+ ", " |        | ", " |        | ", " |        | ", " +--------+ ", ""]
  } else {
    ["   |       |        ", "---+---+---+---*----", "       |   |   |    "]
  }

  pages = [page_of("a", lines), page_of("b", lines.map(line => "   {line}"))]
  expect matches_of(pages, min_evidence: 4).map(found => found.offset) == [Point { x: -3, y: 0 }]
}

test "the uneven steps of a thick, slanted line don't join pages" {
  expect not joins_on_a_line(Point { x: -3, y: -10 }, 4, "#", Point { x: 0, y: 0 })
}

test "a regular grid without numbers doesn't join pages" {
  map = survey.Grid { lot_width: 5 }.draw(60, 30, (_, _) => "")
  expect offsets([cut(map, 0, 0, 40, 20), cut(map, 12, 7, 40, 20)]).is_empty()
}

test "one number, a street's name or a small symbol isn't convincing" {
  lines: List<Text> = match each(0..3) {
    0 => ["   104/2  ", "----------"]
    1 => ["  OLD MILL LANE  ", "-----------------"]
    else => ["      ", ` +--+ `, ` |  | `, ` +--+ `, "      "]
  }

  expect offsets([page_of("a", lines), page_of("b", lines.map(line => "   {line}"))]).is_empty()
}

test "a few misprints don't prevent a match, but a different drawing does" {
  one = page_of("a", [" 101 | 102 | 103 ", "-----+-----+-----"])
  expect offsets([one, page_of("b", [" ", " 101 | 102 | 108 ", "--#--+-----+-----"])]).size == 1
  expect offsets([one, page_of("b", [" ", " 101 | 102 | 103 ", "     |     |     "])]).is_empty()
}

test "two reused numbers don't join grids whose other numbers differ" {
  rule = "+-----".repeat(5)
  one = page_of("a", [rule, "| 101 | 102 | 103 | 104 | 105 ", rule])
  other = page_of("b", [" ", rule, "| 101 | 102 | 113 | 114 | 115 ", rule])
  expect offsets([one, other]).is_empty()
}

test "numbers that are on every page count only where their spacing is rare" {
  pages =
    List.filled_by(40, i => page_of("p", [" 101{" ".repeat(i + 1)}102{" ".repeat(i + 1)}103 "]))
  expect offsets(pages).is_empty()
  lower = page_of("p", [" "] + survey.body_lines(pages[7]))
  expect matches_of(pages + [lower]).map(pair => (pair.first, pair.second, pair.evidence))
    == [(7, 40, 8)]
}

test "the steps of a slanted line of digits and dashes don't join pages" {
  page = page_of("p", [" 1-1", "    -1-", "       1-", "         1-"])
  expect matches_of([page, page], min_evidence: 4).is_empty()
}

test "numbers in a row join pages, even if each repeats one digit" {
  line = each(" 111 222 ", " 111 112 ", " 1-1 2-2 ")
  expect offsets([page_of("a", [line]), page_of("b", ["   {line}"])]) == [Point { x: -3, y: 0 }]
}
