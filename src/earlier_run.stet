// Tells the files that an earlier run wrote from the user's own. A name isn't enough, since anyone
// may have a map.txt. Runs leave no marker, so this goes by what their index says.
import ./page_index

pub spec fn is_result_name(name: [u8]) -> Bool {
  name == "index.txt"
    or name == "problems.txt"
    or name == "suggestions.txt"
    or any piece: Int { name == page_index.file_name(piece) }
}

// The names of the files that a run wrote, apart from its suggestions.
pub type EarlierRun { names: Set<Text> }
  claim every name in @names { is_result_name(name) }

// Returns none unless `index` is the text of a run's index.txt.
pub fn EarlierRun.of(index: Str) -> EarlierRun? {
  var names = Set.of(try page_index.files_in(index))
  names.add("index.txt")
  names.add("problems.txt")
  EarlierRun { names }
}

// The index doesn't say whether there were suggestions, so they're known by their form.
fn is_only_suggestions(text: Str) -> Bool {
  lines = text.lines()
  not lines.is_empty() and lines.chunks(2).all(pair => {
    pair is [comment, join] and comment.starts_with("# evidence ") and join.starts_with("join ")
  })
}

// `read_text` returns the text of the file that's called `name`.
pub fn EarlierRun.wrote<E>(self, name: Str, read_text: fn() -> Text fails E) -> Bool {
  claim if succeeds and result { is_result_name(name) }

  if name == "suggestions.txt" { is_only_suggestions(read_text()) } else { @names.has(name) }
}
