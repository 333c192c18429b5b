import ./atlas
import ./survey { page_of }

// Each page is one line, and has its name before the colon.
fn pages_of(lines: [Str]) -> List<Page> {
  lines.map(line => page_of(line.cut(':').0, ["{line.cut(':').1 else ""}"]))
}

fn suggested(lines: [Str], decided: Str = "") -> List<Text> {
  pages = pages_of(lines)
  atlas.join(pages, written: Decisions.parse(decided, pages).written).suggestions.map(each => {
    "{each.one.page}@{each.one.at.x} {each.other.page}@{each.other.at.x}: {each.pair.evidence}"
  })
}

test "a match is suggested if it has at least 2, and less than the minimum" {
  expect suggested(["a:    Mill ", "b: Mill    "]).is_empty()
  expect suggested(["a:    17 ", "b: 17    "]) == ["a@4 b@1: 2"]
  expect suggested(["a:    Mill Lane ", "b: Mill Lane    "]) == ["a@4 b@1: 2"]
  expect suggested(["a:    Mill 104 ", "b: Mill 104    "]) == ["a@9 b@6: 5"]
  expect suggested(["a:    17 104 ", "b: 17 104    "]).is_empty()
}

test "a match that would fail with more evidence too isn't suggested" {
  expect suggested(["a: 104 ----", "b:  104 ===="]).is_empty()

  // c fits the end of a, but b is there already.
  first = "a:  101 102 103 "
  expect suggested([first, "c: 103 ===== 777 "]) == ["a@10 c@1: 4"]
  expect suggested([first, "b:101 102 103 ----- 104 ", "c: 103 ===== 777 "], "join a 1 3 b 1 1")
    .is_empty()
}

test "the strongest come first, then by name, and pieces are linked once" {
  expect suggested(["d: 104 ", "c:  104 ", "b:   104 ", "a:    104 "])
    == ["a@4 b@3: 4", "a@4 c@2: 4", "a@4 d@1: 4"]
  expect suggested(["a: 104 ", "b:  104 Mill ", "c:   104 Mill "]) == ["b@2 c@3: 5", "a@1 b@2: 4"]
}

test "no suggestion breaks a decision, alone or with the earlier ones" {
  lines: List<Str> = ["a: 104 ", "b:  104 ", "c:   104 ", "d:x"]
  expect suggested(lines, "alone a") == ["b@2 c@3: 4"]
  expect suggested(lines, "apart b c") == ["a@1 b@2: 4"]
  expect suggested(lines, "apart a d\njoin b 2 1 d 1 1") == ["a@1 c@3: 4"]
}

test "a page isn't suggested if another has its name" {
  expect suggested(["a: 104 ", "a:x", "b:  104 ", "c:   104 "]) == ["b@2 c@3: 4"]
}
