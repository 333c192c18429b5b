// The names of the files that a run writes. --replace knows an earlier run's files by them too.

pub const index_file = "index.txt"
pub const problems_file = "problems.txt"
pub const suggestions_file = "suggestions.txt"

// Returns the name of the file that a piece is drawn in.
pub fn file_of(piece: Int) -> Text {
  claim result.bytes == file_name(piece)

  if piece == 0 { "map.txt" } else { "separate-{piece}.txt" }
}

pub fn is_piece_file(name: Str) -> Bool {
  claim if result {
    any piece: Int { name.bytes == file_name(piece) }
  }

  name == file_of(name.trim_prefix("separate-").trim_suffix(".txt").to_int() else 0)
}

// The claims spell the names out for themselves, so that a slip above can't change them too.
pub spec fn file_name(piece: Int) -> [u8] {
  if piece == 0 { "map.txt" } else { "separate-" + signed_decimal(piece) + ".txt" }
}

pub spec fn is_result_name(name: [u8]) -> Bool {
  name == "index.txt"
    or name == "problems.txt"
    or name == "suggestions.txt"
    or any piece: Int { name == file_name(piece) }
}
