// Tells the files that an earlier run wrote from the user's own. A name isn't enough, since anyone
// may have a map.txt. Runs leave no marker, so this goes by what their index says.
import ./page_index
import ./result_names { index_file, is_result_name, problems_file, suggestions_file }
import ./suggestion_list { is_only_suggestions }

// The names of the files that a run wrote, apart from its suggestions.
pub type EarlierRun { names: Set<Text> }
  claim every name in @names { is_result_name(name) }

// Returns none unless `index` is the text of a run's index.txt.
pub fn EarlierRun.of(index: Str) -> EarlierRun? {
  var names = Set.of(try page_index.files_in(index))
  names.add(index_file)
  names.add(problems_file)
  EarlierRun { names }
}

// `read_text` returns the text of the file that's called `name`.
pub fn EarlierRun.wrote<E>(self, name: Str, read_text: fn() -> Text fails E) -> Bool {
  claim if succeeds and result { is_result_name(name) }

  // The index doesn't say whether there were suggestions, so they're known by their form.
  if name == suggestions_file { is_only_suggestions(read_text()) } else { @names.has(name) }
}
