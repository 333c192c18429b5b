fn found_on(lines: [Str]) -> List<Text> {
  var found = find(Page.parse("p", lines.join("\n")))
    .map(landmark => "{landmark.kind.name} {landmark.at.x},{landmark.at.y}")
  found.dedup()
  found
}

test "labels are numbers, short numbers or words" {
  expect found_on([" 104/2 Mill 17 111 "])
    == ["number 1,0", "word 7,0", "short_number 12,0", "number 15,0"]
}

test "a label that the edge may have cut isn't a landmark" {
  expect found_on(["102 345 678"]) == ["number 4,0"]
}

test "a label that's on the page twice isn't a landmark" {
  expect found_on([" 102 345 102 "]) == ["number 5,0"]
}

test "junctions and bends are corners, in any style of drawing" {
  expect found_on(["     ", "--+--", "  |  ", "  |  "]) == ["corner 2,1"]
  expect found_on(["     ", "──┐  ", "  │  "]) == ["corner 2,1"]
  expect found_on(["     ", "XXX  ", "  X  "]) == ["corner 2,1"]
  expect found_on(["     ", "---  ", `   \ `]) == ["corner 2,1"]
}

test "corners that look alike are told apart by their spacing" {
  expect found_on(["", "-+--+---+-", " |  |   | "]) == ["corner 1,1", "corner 4,1"]
}

test "writing beside a line doesn't make corners" {
  expect found_on(["", "  Lane  ", "--------", "        "]) == ["word 2,1"]
}

test "blank space and straight lines have no landmarks" {
  expect found_on(["     ", "     ", "     "]).is_empty()
  expect found_on(["", "=======", "-------", "       "]).is_empty()
  expect found_on(["", "- - - -", "       "]).is_empty()
  expect found_on(["", " xxxxx 00000 x-x-x ", " "]).is_empty()
  expect found_on([" 1 ||", " 1 ||", " 1 ||"]).is_empty()
  expect found_on([`\\   `, ` \\  `, `  \\ `]).is_empty()
}
