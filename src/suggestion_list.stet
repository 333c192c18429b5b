// The text of suggestions.txt, which has lines to copy into the decisions, each below a comment.
import ./atlas { Atlas }
import ./decision_line
import ./matching { Match }
import ./result_names { file_of }

const comment_start = "# evidence "

pub fn text(joined: Atlas) -> Text {
  var files: List<Text> = List.filled(joined.pages.size, "")
  for number, piece in joined.pieces {
    for page in piece.members { files[page] = file_of(number) }
  }

  var list = ""
  for each in joined.suggestions {
    Match { first, second, evidence, .. } = each.pair
    list.add("{comment_start}{evidence}: {files[first]} and {files[second]}\n")
    list.add("{decision_line.join_text(each.one, each.other)}\n")
  }

  list
}

// Says whether a text still has that form, with nothing added.
pub fn is_only_suggestions(list: Str) -> Bool {
  lines = list.lines()
  not lines.is_empty() and lines.chunks(2).all(pair => {
    pair is [comment, join]
      and comment.starts_with(comment_start)
      and join.starts_with(decision_line.join_start)
  })
}
