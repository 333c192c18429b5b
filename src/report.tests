import ./margin_search
import ./survey { page_of }

// There are few kinds of line, so that generated pages often repeat and overlap each other.
table Line | text: Str {
  empty    | ""
  spaces   | "      "
  header   | "LAND REGISTRY 1:2500"
  frame    | "+------+"
  boundary | "--+----+---"
  west     | "| 101 | 102 | 103 |"
  east     | "| 102 | 103 | 104 |"
  mark     | "?"
}

test "any pages give a report that has each page once" (drawn: List<List<Line>>) {
  var pages = List.filled_by(drawn.size, i => page_of("{i}", drawn[i].map(line => "{line.text}")))
  margin_search.strip_repeated(edit pages)
  joined = atlas.join(pages)
  names = joined.pieces.flat_map(piece => piece.sheets.map(sheet => sheet.page.name))
  expect names.sorted() == pages.map(page => page.name).sorted()
  expect Report.of(joined).files.size == joined.pieces.size + 2
}
