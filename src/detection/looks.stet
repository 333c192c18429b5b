// Judges lines by their characters alone: what one looks like, and whether two are much the same.
import unicode
import ../geometry { Side }
import ../matching { Agreement }
import ../printout { blank }

const min_word = 3
const min_rule = 3

pub type Look =
  | empty  // It has nothing, apart from perhaps the two sides of a frame.
  | words
  | rule   // It's a row such as =====.
  | frame  // It's a row such as +---+, or a straight column.
  | drawing
  | varying  // It isn't repeated, as the time of printing isn't, but a line further in is.

pub fn is_most(count: Int, total: Int) -> Bool { count >= 2 and 2 * count > total }

fn share_a_word(one: [Char], other: [Char]) -> Bool {
  var letters = 0
  for i in 0..min(one.size, other.size) {
    letters = if one[i] == other[i] and unicode.is_letter(one[i]) { letters + 1 } else { 0 }
    if letters == min_word { return true }
  }

  false
}

fn indent_of(line: [Char]) -> Int { line.find_where(char => char != blank) else 0 }

// A title that's centered or flush right begins further left on a narrower page.
fn is_moved_title(wide: [Char], narrow: [Char]) -> Bool {
  room = wide.size - narrow.size
  centered = [room / 2, room - room / 2]
  if (centered[..] + [room]).any(shift => share_a_word(wide[shift..], narrow)) { return true }

  // If trailing blanks were trimmed, the page isn't as wide as the title was laid out for.
  shift = indent_of(wide) - indent_of(narrow)
  if not (0 < shift <= room) { return false }
  if share_a_word(wide[shift..], narrow) { return true }

  // Without words, it has to be exactly the same, and not the top of a lot.
  centered.has(shift)
    and wide[shift..].first_items(narrow.size) == narrow
    and look_of(narrow, :top) is :rule | :drawing
}

// Headers may differ in their dates, and the last page of a row may be narrower than the others.
pub fn are_alike(one: [Char], other: [Char]) -> Bool {
  claim if one.size > 0 and one.is_prefix_of(other) { result }

  if one.is_empty() or other.is_empty() { return false }
  var agreement = Agreement {}
  for i in 0..min(one.size, other.size) { agreement.count(one[i], other[i]) }
  agreement.is_close()
    or share_a_word(one, other)
    or (one.size > other.size and is_moved_title(one, other))
    or (other.size > one.size and is_moved_title(other, one))
}

pub fn look_of(line: [Char], side: Side) -> Look {
  if share_a_word(line, line) { return :words }
  ink = line.filter(char => char != blank)
  if ink.size < min_rule { return :empty }

  runs = ink.chunks_by(char => char)
  stroke = runs.find_max_by(run => run.size) else panic("the line has ink")
  is_unbroken = ink.size == printout.text_of(line).trim().char_count()
  is_straight = 2 * runs[stroke].size >= if is_unbroken { ink.size } else { line.size }
  has_junction = runs.count(run => run[0] == runs[stroke][0]) > 1
  if not is_straight or has_junction { return :drawing }

  // Level strokes with gaps between them are boundaries that run off the side of the page.
  is_level = runs[stroke][0] is '-' | '─' | '=' | '═' | '_'
  if is_level and not is_unbroken and not side.has_rows() { return :drawing }
  if runs.size == 1 {
    return if side.has_rows() { :rule } else { :frame }
  }

  if 0 < stroke < runs.size - 1 { :frame } else { :drawing }
}

// Each page's line is judged alone, since the consensus of several boundaries has no junctions.
pub fn usual_look(lines: [List<Char>], side: Side) -> Look {
  looks = lines.map(line => look_of(line, side))
  Look.all.first_where(look => is_most(looks.count(each => each == look), looks.size)) else :drawing
}
