// The page index, which says where each page went and why. Lines and columns count from 1.
import unicode
import ./atlas { Atlas }
import ./geometry { Side }
import ./margins
import ./matching { Match }
import ./printout { Page }
import ./result_names { file_name, file_of, is_piece_file }

// Lays out a table whose first two columns are words, and whose others are numbers.
fn section(title: Str, headings: List<Text>, rows: List<List<Text>>) -> Text {
  if rows.is_empty() { return "{title}: none\n" }
  alignments: List<unicode.Align> =
    List.filled_by(headings.size, i => if i < 2 { :left } else { :right })
  "{title}\n" + unicode.format_table([headings] + rows, alignments)
}

// The table of pages comes first, and an earlier run is known by it. If its form changes, files_in
// has to go on reading the old one too.
const pages_title = "Pages"

const page_headings: List<Text> = [
  "page", "file", "line", "column", "height", "width", "from line", "from column",
]

fn pages_section(joined: Atlas) -> Text {
  var rows = List<List<Text>>()
  for number, piece in joined.pieces {
    for sheet in piece.sheets.sorted_by(each => (each.area().top, each.area().left)) {
      area = sheet.area()
      body = sheet.page.body
      numbers = [
        area.top + 1,
        area.left + 1,
        area.height(),
        area.width(),
        body.top + 1,
        body.left + 1,
      ]
      rows.push([sheet.page.name, file_of(number)] + numbers.map(value => "{value}"))
    }
  }

  section(pages_title, page_headings, rows)
}

// Reads back the file of each page in an index, or returns none if `index` isn't one.
pub fn files_in(index: Str) -> List<Text>? {
  claim if result is some(files) {
    every file in files {
      any piece: Int { file.bytes == file_name(piece) }
    }
  }

  lines = index.cut_text("\n\n").0.lines()
  [title, headings, _, ..] = lines else return none
  if title != pages_title or headings.words().list().join(" ") != page_headings.join(" ") {
    return none
  }

  // A page's name may have blanks in it, so the file's column is counted from the end of the row.
  from_end = page_headings.size - (page_headings.find("file") else panic("it's a heading"))
  var files = List<Text>()
  for row in lines[2..] {
    words = row.words().list()
    file = try words.get(words.size - from_end)
    if not is_piece_file(file) { return none }
    files.push(file)
  }

  files
}

fn join_row(pages: [Page], join: Match, evidence: Text) -> List<Text> {
  first = pages[join.first]
  second = pages[join.second]
  offset = second.body.top_left().plus(join.offset).minus(first.body.top_left())
  if (offset.y, offset.x) >= (0, 0) {
    [first.name, second.name, "{offset.y}", "{offset.x}", evidence]
  } else {
    [second.name, first.name, "{-offset.y}", "{-offset.x}", evidence]
  }
}

// If the user joined two pages that also match, they're listed once.
fn joins_section(joined: Atlas) -> Text {
  decided = Set.of(joined.layout.decided.map(join => (join.first, join.second)))
  var rows = joined.layout.decided.map(join => join_row(joined.pages, join, "decided"))
  for join in joined.layout.joins {
    if decided.has((join.first, join.second)) { continue }
    rows.push(join_row(joined.pages, join, "{join.evidence}"))
  }

  section("Joins", ["from", "to", "down", "right", "evidence"], rows.sorted())
}

// Nothing is stripped silently, in case it was part of the map after all.
fn margins_section(joined: Atlas) -> Text {
  var pages_by_line = Map<(Side, Text), Set<Text>>()
  for page in joined.pages {
    for line in margins.printed_in(page) { pages_by_line.get_or_insert(line, Set()).add(page.name) }
  }

  if pages_by_line.is_empty() { return "Stripped margins: none\n" }
  var rows = List<List<Text>>()
  for side in Side.all {
    for (line_side, line), names in pages_by_line {
      if line_side != side { continue }
      rows.push([
        side.name,
        if names.size == 1 { names.keys()[0] } else { "{names.size} pages" },
        line,
      ])
    }
  }

  "Stripped margins\n" + unicode.format_table(rows, [:left, :left, :left])
}

pub fn text(joined: Atlas) -> Text {
  [pages_section(joined), joins_section(joined), margins_section(joined)].join("\n")
}
