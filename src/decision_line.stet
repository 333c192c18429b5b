// One line of the user's decisions, and how it's written.
import scan { Scanner }
import ./geometry { Point }

// `at` counts from 0, and includes the page's margins.
pub data Spot { page: Text, at: Point }

// Pages are named as in index.txt.
pub type Decision = join(Spot, Spot) | apart(Text, Text) | alone(Text)

const gap = ascii_set(" \t")

fn read_word(edit line: Scanner) -> Str {
  word = line.eat_until_one_of(gap)
  line.skip_while(gap)
  word
}

fn read_name(edit line: Scanner) -> Text? {
  if line.is_at_end() { return none }
  if not line.eat("\"") { return "{read_word(edit line)}" }

  var name = ""
  loop {
    name.add(line.eat_until('"'))
    if not line.eat("\"") { return none }
    if not line.eat("\"") { break }
    name.push('"')
  }

  if read_word(edit line).is_empty() { name } else { none }
}

fn read_spot(edit line: Scanner) -> Spot? {
  page = try read_name(edit line)
  line_number = try read_word(edit line).parse_digits(10)
  column = try read_word(edit line).parse_digits(10)
  Spot { page, at: Point { x: column - 1, y: line_number - 1 } }
}

// Returns none if the text has none of the forms.
pub fn Decision.parse(text: Str) -> Decision? {
  var line = scan.new(text.trim())
  decision: Decision = match read_word(edit line) {
    "join" => :join(try read_spot(edit line), try read_spot(edit line))
    "apart" => :apart(try read_name(edit line), try read_name(edit line))
    "alone" => :alone(try read_name(edit line))
    else => return none
  }

  if line.is_at_end() { decision } else { none }
}

fn name_text(name: Str) -> Text {
  if name.find_in(gap) is none and not name.has('"') { return name }
  "\"{name.replace("\"", "\"\"")}\""
}

pub const join_start = "join "

// Returns the line that joins two spots.
pub fn join_text(one: Spot, other: Spot) -> Text {
  spots = [one, other].map(spot => "{name_text(spot.page)} {spot.at.y + 1} {spot.at.x + 1}")
  join_start + spots.join(" ")
}
