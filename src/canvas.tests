import ./survey { page_of }

fn sheet_at(x: Int, line: Text) -> Sheet {
  Sheet { page: page_of("p", [line]), at: Point { x, y: 0 } }
}

test "a blank is part of the map, and a gap between pages isn't" {
  expect paint_row([sheet_at(0, "a "), sheet_at(3, "b")], 0, 4)
    == [:agreed('a'), :agreed(' '), :hole, :agreed('b')]
}

test "neither ink nor a majority settles a disagreement" {
  expect paint_row([sheet_at(0, "abc"), sheet_at(0, "abc"), sheet_at(0, "a x")], 0, 3)
    == [:agreed('a'), :disputed, :disputed]
}
