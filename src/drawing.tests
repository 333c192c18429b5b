import ./canvas { Sheet }
import ./survey { page_of }

const marks_in_tests = Marks { hole: '?', dispute: '!' }

fn sheet_at(x: Int, y: Int, lines: [Text]) -> Sheet {
  Sheet { page: page_of("p", lines), at: Point { x, y } }
}

test "the marks are never characters that a page has" {
  expect Marks.not_on([page_of("p", ["+-|"])]) == Marks { hole: '?', dispute: '!' }
  expect Marks.not_on([page_of("p", ["?!░"])]) == Marks { hole: '▒', dispute: '▓' }
}

test "uncovered cells are one hole if they share a side, but not if they share a corner" {
  sheets = [sheet_at(1, 0, ["#", "#"]), sheet_at(3, 0, ["#", "#", "#"]), sheet_at(0, 3, ["###"])]
  drawn = draw(Piece { sheets, width: 4, height: 4 }, marks_in_tests)
  expect drawn.text == "?#?#\n?#?#\n???#\n###?\n"
  expect drawn.holes == [
    Hole { bounds: Rect { left: 0, top: 0, right: 3, bottom: 3 }, cells: 7 },
    Hole { bounds: Rect { left: 3, top: 3, right: 4, bottom: 4 }, cells: 1 },
  ]
}

test "a disputed run is split where a third page begins" {
  sheets = [sheet_at(0, 0, ["abc"]), sheet_at(0, 0, ["xyz"]), sheet_at(2, 0, ["c"])]
  drawn = draw(Piece { sheets, width: 3, height: 1 }, marks_in_tests)
  expect drawn.disputes.map(dispute => (dispute.run.left, dispute.run.right, dispute.sources))
    == [(0, 2, [0, 1]), (2, 3, [0, 1, 2])]
}

type Small = Int where 0 <= it < 4

test "the map and its lists match a plain model" (stamps: List<(Small, Small, Small)>) {
  pictures: List<List<Text>> = [["ab", "ba"], ["aa", "aa"], ["a ", "  "], ["b", "b"]]
  var printed = Map<(Int, Int), List<(Int, Char)>>()
  for source, (left, top, picture) in stamps {
    for y, line in pictures[picture] {
      for x, char in line.char_list() {
        printed.get_or_insert((left + x, top + y), []).push((source, char))
      }
    }
  }

  sheets = stamps.map(((x, y, picture)) => sheet_at(x, y, pictures[picture]))
  drawn = draw(Piece { sheets, width: 5, height: 5 }, marks_in_tests)
  var text = ""
  for y in 0..5 {
    for x in 0..5 {
      here = printed.get((x, y)) else []
      differs = here.any(((_, char)) => char != here[0].1)
      text.push_char(if here.is_empty() { '?' } else if differs { '!' } else { here[0].1 })
      listed = drawn.disputes.filter(dispute => dispute.run.has(Point { x, y }))
      expect listed.size == if differs { 1 } else { 0 }
      for dispute in listed { expect dispute.sources == here.map(((source, _)) => source) }
    }

    text.push('\n')
  }

  expect drawn.text == text
  expect drawn.holes.sum(hole => hole.cells) == 25 - printed.size
}

// Floods the uncovered cells that can be reached from `start`, and marks them as covered.
fn flood(edit is_covered: Set<Point>, start: Point, within: Rect) -> Hole {
  var bounds = Rect { left: start.x, top: start.y, right: start.x, bottom: start.y }
  var cells = 0, waiting: List<Point> = [start]
  while waiting.pop() is some(at) {
    if not within.has(at) or is_covered.has(at) { continue }
    is_covered.add(at)
    cells += 1
    bounds = bounds.hull(Rect { left: at.x, top: at.y, right: at.x + 1, bottom: at.y + 1 })
    for (x, y) in [(1, 0), (-1, 0), (0, 1), (0, -1)] { waiting.push(at.plus(Point { x, y })) }
  }

  Hole { bounds, cells }
}

test "the holes are those that flooding finds" (is_printed: [[Bool; 6]; 6]) {
  spots = List.filled_by(36, i => Point { x: i % 6, y: i / 6 })
  printed = spots.filter(spot => is_printed[spot.y][spot.x])
  var is_covered = Set.of(printed), holes = List<Hole>()
  for spot in spots {
    if is_covered.has(spot) { continue }
    holes.push(flood(edit is_covered, spot, Rect { left: 0, top: 0, right: 6, bottom: 6 }))
  }

  sheets = printed.map(spot => sheet_at(spot.x, spot.y, [" "]))
  expect draw(Piece { sheets, width: 6, height: 6 }, marks_in_tests).holes == holes
}
