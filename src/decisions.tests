import ./geometry { Point }
import ./survey { page_of }

// Each page has 3 lines and 6 columns, if its header and its empty last line are counted.
fn read(lines: [Str]) -> Decisions {
  pages = ["a", "b", "c", "d", "twin", "twin"].map(name => page_of(name, ["header", "map", ""]))
  Decisions.parse(lines.join("\n"), pages)
}

fn refusal_of(lines: [Str]) -> (Int, Refusal)? {
  _ = read(lines) catch bad { return (bad.number, bad.refusal) }
  none
}

test "blank lines and comments are skipped, but counted" {
  expect read(["\u{feff}# notes\r", "", " \t", "  # more", "alone a\r"]).written == [:alone("a")]
  expect refusal_of(["# notes", "", "alone", "alone e"]) == (3, :no_form)
}

test "a name has to fit one page, and be there once" {
  expect refusal_of([each("alone e", "apart a e", "join e 1 1 a 1 1")]) == (1, :unknown_name("e"))
  expect refusal_of([each("alone twin", "apart twin a")]) == (1, :ambiguous_name("twin"))
  expect refusal_of([each("apart a a", "join a 1 1 \"a\" 1 1")]) == (1, :named_twice("a"))
}

test "a spot may be one line or column past its page's end, and no further" {
  expect refusal_of(["join a {each("1 1", "4 1", "1 7", "4 7")} b 1 1"]) is none
  spot = each("0 1", "1 0", "5 1", "1 8")
  expect refusal_of([each("join a {spot} b 1 1", "join b 1 1 a {spot}")]) == (1, :off_page("a"))
}

test "a loop of joins has to close" {
  expect refusal_of(["join a 1 7 b 1 1", "join b 4 1 c 1 1", "join c 1 1 a 4 7"]) is none
  expect refusal_of(["join a 1 7 b 1 1", "join b 4 1 c 1 1", "join c 1 1 a 4 6"]) == (3, :open_loop)
  expect refusal_of(["join a 1 7 b 1 1", "join a 1 6 b 1 1", "nonsense"]) == (2, :open_loop)
}

test "joins can't link pages that are to be apart or alone, whichever comes first" {
  var lines: List<Str> = ["join a 1 1 b 1 1", "join c 1 1 d 1 1", "join b 1 1 c 1 1"]
  lines.insert(each(0..4), each("apart a d", "apart d a"))
  expect refusal_of(lines) == (4, :not_separate)
  expect refusal_of(["alone a", "join b 1 1 a 1 1"]) == (2, :not_separate)
  expect refusal_of(["join b 1 1 a 1 1", each("alone a", "alone b")]) == (2, :not_separate)
  expect refusal_of(["alone a", "apart a b", "join b 1 1 c 1 1", "apart c d"]) is none
}

test "a join that's repeated, turned around or given at another spot is one join" {
  expect read([
    "join c 1 1 b 2 1", "join a 1 4 b 1 1", "join b 2 2 a 2 5", "join a 1 4 b 1 1",
  ]).joins
    == [
      Match { first: 0, second: 1, offset: Point { x: 3, y: 0 }, evidence: 0 },
      Match { first: 1, second: 2, offset: Point { x: 0, y: 1 }, evidence: 0 },
    ]
}
