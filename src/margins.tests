import ./survey { body_lines, page_of }

test "margins are one number or four" {
  expect Margins.parse("2") == Margins { top: 2, right: 2, bottom: 2, left: 2 }
  expect Margins.parse("1,2,3,0") == Margins { top: 1, right: 2, bottom: 3, left: 0 }
  expect Margins.parse(each("", "1,2", "-1", "a", "1,2,3,4,5", "9223372036854775807")) is none
}

test "the right margin is measured from the map, and not from a wider header" {
  var page = page_of("p", ["LAND REGISTRY", "|ab|", "|cd|", "----"])
  strip(edit page, Margins { top: 1, right: 1, bottom: 1, left: 1 })
  expect body_lines(page) == ["ab", "cd"]
  expect printed_in(page)
    == [(:top, "LAND REGISTRY"), (:bottom, "----"), (:left, "||"), (:right, "||")]
}

test "only the empty lines outside everything else are stripped" {
  var page = page_of("p", ["", "", " ", "", "ab", "", "\t", ""])
  strip_empty_lines(edit page)
  expect page.body == Rect { left: 0, top: 2, right: 8, bottom: 7 }
}

type Width = Int where 0 <= it <= 6

test "every character is kept or listed, however large the margins" (
  widths: List<Width>,
  sizes: Margins,
) {
  var page = page_of("p", widths.map(width => "#".repeat(width)))
  strip(edit page, sizes)
  kept = body_lines(page).sum(line => line.count("#"))
  expect kept + printed_in(page).sum(((_, text)) => text.count("#")) == widths.sum()
}
