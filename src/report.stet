// The files that a run writes.
import ./atlas { Atlas }
import ./drawing { Marks }
import ./page_index
import ./problems { Problems }

pub data File { name: Text, text: Text }

pub data Report { files: List<File>, summary: Text, has_problems: Bool }

pub fn Report.of(joined: Atlas) -> Report {
  marks = Marks.not_on(joined.pages)
  drawings = joined.pieces.map(piece => drawing.draw(piece, marks))
  found = Problems.of(joined, drawings)

  var files = List<File>()
  for piece, drawn in drawings {
    files.push(File { name: page_index.file_of(piece), text: drawn.text })
  }

  files.push(File { name: "index.txt", text: page_index.text(joined) })
  files.push(File { name: "problems.txt", text: found.listing(marks) })

  pages = joined.pages.size.with_noun("page", "pages")
  pieces = joined.pieces.size.with_noun("piece", "pieces")
  Report {
    files,
    summary: "{pages} in {pieces}: {found.summary()}",
    has_problems: not found.is_empty(),
  }
}
