// Finds the lines that most pages repeat at the same depth from a side. They may be margin or map.
import ../geometry { Rect, Side }
import ../matching { Agreement }
import ../printout { Page, blank }
import ./blanks { blank_depth, with_ink }
import ./looks { Look, are_alike, is_most, look_of, usual_look }
import ./reprints { Grounds }

// A margin may have this many lines in a row that the pages don't repeat.
pub const max_varying = 3

// A line that most pages have at the same depth from one side.
pub data Repeat { chars: List<Char>, look: Look }

pub fn Repeat.has_ink(self) -> Bool { @look != :varying and @chars.any(char => char != blank) }

pub fn line_at(page: Page, side: Side, depth: Int) -> Rect {
  page.body.line(side, blank_depth(page, side) + depth)
}

// Returns the commonest character at each position. The lines are sorted so that the files' order
// can't settle a tie.
fn consensus(unsorted: [List<Char>]) -> List<Char> {
  lines = unsorted.sorted()
  List.filled_by(lines.map(line => line.size).max() else 0, i => {
    var counts = Map<Char, Int>()
    for line in lines {
      if line.get(i) is some(char) { counts.increment(char) }
    }

    (counts.entry_list().max_by(entry => entry.value)
      else panic("the longest line reaches here")).key
  })
}

// If the middle of a line is blank, returns where those blanks begin and end. The margins of two
// other sides may be at the line's ends.
fn open_land_in(line: [Char]) -> (Int, Int)? {
  start = line.size / 4
  end = line.size - start
  if line[start..end].any(char => char != blank) { return none }
  (
    line[..start].find_last_where(char => char != blank).map(last => last + 1) else 0,
    line[end..].find_where(char => char != blank).map(first => end + first) else line.size,
  )
}

// Pages of empty land may be in another style, so their line has to be on the `mapped` ones too. A
// boundary there doesn't pass for their frame, though it's much like one.
fn repeat_at(
  pages: [Page],
  inked: [Int],
  mapped: Set<Int>,
  grounds: Grounds,
  side: Side,
  depth: Int,
) -> Repeat {
  lines = pages.map(page => page.chars_in(line_at(page, side, depth)))
  chars = consensus(inked.map(page => lines[page]))
  alike = inked.filter(page => are_alike(lines[page], chars))
  if not is_most(alike.size, inked.size) or not grounds.are_most(alike) {
    return Repeat { chars, look: :varying }
  }

  empty = alike.filter(page => not mapped.has(page))
  if not empty.is_empty() and open_land_in(chars) is none {
    is_plain = empty.all(page => look_of(lines[page], side) is not :drawing)
    backers = alike.count(
      page => mapped.has(page) and not (is_plain and look_of(lines[page], side) is :drawing)
    )
    if 2 * backers < mapped.size { return Repeat { chars, look: :varying } }
  }

  // If it's only on prints of one page, a short, straight line is more likely a parcel's edge.
  look = usual_look(alike.map(page => lines[page]), side)
  is_short = not is_most(chars.count(char => char != blank), chars.size)
  is_edge = look is :rule | :frame and is_short and grounds.are_one(alike)
  Repeat { chars, look: if is_edge { :drawing } else { look } }
}

// Returns how many lines the usual page has, from its first ink on a side.
fn usual_size(pages: [Page], side: Side) -> Int {
  sizes = with_ink(pages, :paper).map(index => {
    pages[index].body.count_lines(side) - blank_depth(pages[index], side)
  })

  sizes.sorted().get(sizes.size / 2) else 0
}

// Returns the repeated lines of one side, from the outside in. It goes on past one run of up to
// `max_gap` lines that vary.
pub fn repeats_on(pages: [Page], grounds: Grounds, side: Side, max_gap: Int) -> List<Repeat> {
  size = usual_size(pages, side)
  inked = with_ink(pages, :paper)
  mapped = Set.of(with_ink(pages, :middle))
  var repeats = List<Repeat>(), end = 0, allowed_gap = max_gap
  while repeats.size - end <= allowed_gap {
    repeat = repeat_at(pages, inked, mapped, grounds, side, repeats.size)

    // Open land repeats too. If it goes on past the middle, the margin ended where that land began,
    // and what lies beyond is the margin of the opposite side.
    is_past_middle = repeat.look is not :varying and size / 2 <= repeats.size <= 3 * size / 4
    if is_past_middle and open_land_in(repeat.chars) is some((from, to)) {
      last = repeats.find_last_where(line => {
        line.look is not :varying and line.chars.slice(from, to) != repeat.chars[from..to]
      })

      return repeats[..last.map(depth => depth + 1) else 0]
    }

    repeats.push(repeat)
    if repeat.look is :varying { continue }
    if repeats.size - end > 1 { allowed_gap = 0 }
    end = repeats.size
  }

  repeats.truncate(end)
  repeats
}

pub fn has_line(page: Page, side: Side, depth: Int, line: Repeat) -> Bool {
  are_alike(page.chars_in(line_at(page, side, depth)), line.chars)
}

pub spec fn has_all_lines(page: Page, side: Side, margin: [Repeat]) -> Bool {
  every depth, line in margin {
    if line.has_ink() {
      if has_line(page, side, depth, line) returns found { found }
    }
  }
}

// Says whether the page has at least half of the margin's lines.
pub fn has_margin(page: Page, side: Side, margin: [Repeat]) -> Bool {
  claim if has_all_lines(page, side, margin) { result }

  is_faint = margin.all(line => line.look is :empty | :varying)
  var lines = Agreement {}
  for depth, line in margin {
    if not line.has_ink() or (line.look == :empty and not is_faint) { continue }
    if has_line(page, side, depth, line) { lines.same += 1 } else { lines.different += 1 }
  }

  not lines.is_mostly_different()
}
