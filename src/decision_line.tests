fn spot(page: Str, x: Int, y: Int) -> Spot { Spot { page, at: Point { x, y } } }

test "each form is read, with any blanks and tabs between its words" {
  expect Decision.parse(each("join a 15 12 spool#2 4 1", " join\ta  15 12 \"spool#2\"\t04 1 "))
    == :join(spot("a", 11, 14), spot("spool#2", 0, 3))
  expect Decision.parse("apart a b") == :apart("a", "b")
  expect Decision.parse("alone #1") == :alone("#1")
}

test "a name may be in quotes, with any quote in it doubled" {
  expect Decision.parse(`apart "the lake " """old"" 12"""`) == :apart("the lake ", `"old" 12"`)
  expect Decision.parse(`alone 12"`) == :alone(`12"`)
}

test "anything else isn't a decision" {
  for line in [
    "alone",
    "alone a b",
    "alone a # old",
    "Alone a",
    `"alone" a`,
    `alone "a`,
    `alone "a""`,
    `alone "a"b`,
    `apart "a""b"`,
    "apart a",
    "join a b",
    "join a 1 1 b 1",
    "join a 1 1 b 1 1 1",
    "join a 1 -1 b 1 1",
    "join a 1 +1 b 1 1",
    "join a 1 1.0 b 1 1",
    "join a 1 1 b 1 99999999999999999999",
  ] {
    expect Decision.parse(line) is none
  }
}

type Name = Text where it.size > 0

test "a join reads back as it was written" (one: Name, other: Name, x: u16, y: u16) {
  spots = (spot(each(one, "\"{one}", "{one}\"", " {one} "), x, y), spot(other, y, x))
  expect Decision.parse(join_text(spots.0, spots.1)) == :join(spots.0, spots.1)
}
