// Finds the lines that most pages repeat at the same depth from a side. They may be margin or map.
import ../geometry { Rect, Side }
import ../margins
import ../matching { Agreement }
import ../printout { Page, blank }
import ./blanks { blank_depth, ink_bounds, with_ink }
import ./extra_lines
import ./looks { Look, are_alike, is_most, look_of, usual_look }
import ./reprints { Grounds }

// A margin may have this many lines in a row that the pages don't repeat.
pub const max_varying = 3

// A line that most pages have at the same depth from one side.
pub data Repeat { chars: List<Char>, look: Look }

pub fn Repeat.has_ink(self) -> Bool { @look != :varying and @chars.any(char => char != blank) }

pub fn line_at(page: Page, side: Side, depth: Int) -> Rect {
  page.body.line(side, blank_depth(page, side) + depth)
}

// Returns the commonest character at each position. The lines are sorted so that the files' order
// can't settle a tie.
fn consensus(unsorted: [List<Char>]) -> List<Char> {
  lines = unsorted.sorted()
  List.filled_by(lines.map(line => line.size).max() else 0, i => {
    var counts = Map<Char, Int>()
    for line in lines {
      if line.get(i) is some(char) { counts.increment(char) }
    }

    (counts.entry_list().max_by(entry => entry.value)
      else panic("the longest line reaches here")).key
  })
}

// If the middle of a line is blank, returns where those blanks begin and end. The margins of two
// other sides may be at the line's ends.
fn open_land_in(line: [Char]) -> (Int, Int)? {
  start = line.size / 4
  end = line.size - start
  if line[start..end].any(char => char != blank) { return none }
  (
    line[..start].find_last_where(char => char != blank).map(last => last + 1) else 0,
    line[end..].find_where(char => char != blank).map(first => end + first) else line.size,
  )
}

// The pages that have a say in what's repeated. The `mapped` ones aren't just empty land.
data Voters { inked: List<Int>, mapped: Set<Int> }

// Pages of empty land may be in another style, so their line has to be on half of the mapped ones
// too. A boundary there doesn't pass for their frame, though it's much like one. `alike` are the
// pages whose line is like the `usual` one.
fn Voters.is_style_of_empty_land(
  self,
  lines: [List<Char>],
  usual: [Char],
  alike: [Int],
  side: Side,
) -> Bool {
  empty = alike.filter(page => not @mapped.has(page))
  if empty.is_empty() or open_land_in(usual) is not none { return false }

  is_plain = empty.all(page => look_of(lines[page], side) is not :drawing)
  backers = alike.count(page => {
    @mapped.has(page) and not (is_plain and look_of(lines[page], side) is :drawing)
  })

  2 * backers < @mapped.size
}

// If it's only on prints of one page, a short, straight line is more likely a parcel's edge.
fn is_edge_of_a_parcel(usual: [Char], look: Look, alike: [Int], grounds: Grounds) -> Bool {
  is_short = not is_most(usual.count(char => char != blank), usual.size)
  look is :rule | :frame and is_short and grounds.are_one(alike)
}

// A line is repeated if most pages have one like it, with or without counting their reprints.
fn repeat_at(pages: [Page], voters: Voters, grounds: Grounds, side: Side, depth: Int) -> Repeat {
  lines = pages.map(page => page.chars_in(line_at(page, side, depth)))
  chars = consensus(voters.inked.map(page => lines[page]))
  alike = voters.inked.filter(page => are_alike(lines[page], chars))
  is_repeated = is_most(alike.size, voters.inked.size) and grounds.are_most(alike)
  if not is_repeated or voters.is_style_of_empty_land(lines, chars, alike, side) {
    return Repeat { chars, look: :varying }
  }

  look = usual_look(alike.map(page => lines[page]), side)
  is_edge = is_edge_of_a_parcel(chars, look, alike, grounds)
  Repeat { chars, look: if is_edge { :drawing } else { look } }
}

// Returns how many lines the usual page has, from its first ink on a side.
fn usual_size(pages: [Page], side: Side) -> Int {
  sizes = with_ink(pages, :paper).map(index => {
    pages[index].body.count_lines(side) - blank_depth(pages[index], side)
  })

  sizes.sorted().get(sizes.size / 2) else 0
}

// Open land repeats too. If the `next` line shows that it goes on past the middle of a page of this
// `size`, returns the depth where it began. What lies beyond is the margin of the opposite side.
fn start_of_open_land(repeats: [Repeat], next: Repeat, size: Int) -> Int? {
  is_past_middle = size / 2 <= repeats.size <= 3 * size / 4
  if next.look is :varying or not is_past_middle { return none }

  (from, to) = try open_land_in(next.chars)
  last = repeats.find_last_where(line => {
    line.look is not :varying and line.chars.slice(from, to) != next.chars[from..to]
  })

  last.map(depth => depth + 1) else 0
}

// Returns the repeated lines of one side, from the outside in. It goes on past one run of up to
// `max_gap` lines that vary.
pub fn repeats_on(pages: [Page], grounds: Grounds, side: Side, max_gap: Int) -> List<Repeat> {
  size = usual_size(pages, side)
  voters = Voters { inked: with_ink(pages, :paper), mapped: Set.of(with_ink(pages, :middle)) }
  var repeats = List<Repeat>(), end = 0, allowed_gap = max_gap
  while repeats.size - end <= allowed_gap {
    repeat = repeat_at(pages, voters, grounds, side, repeats.size)
    if start_of_open_land(repeats, repeat, size) is some(start) { return repeats[..start] }

    repeats.push(repeat)
    if repeat.look is :varying { continue }
    if repeats.size - end > 1 { allowed_gap = 0 }
    end = repeats.size
  }

  repeats.truncate(end)
  repeats
}

pub fn has_line(page: Page, side: Side, depth: Int, line: Repeat) -> Bool {
  are_alike(page.chars_in(line_at(page, side, depth)), line.chars)
}

pub spec fn has_all_lines(page: Page, side: Side, margin: [Repeat]) -> Bool {
  every depth, line in margin {
    if line.has_ink() {
      if has_line(page, side, depth, line) returns found { found }
    }
  }
}

// Says whether the page has at least half of the margin's lines.
pub fn has_margin(page: Page, side: Side, margin: [Repeat]) -> Bool {
  claim if has_all_lines(page, side, margin) { result }

  is_faint = margin.all(line => line.look is :empty | :varying)
  var lines = Agreement {}
  for depth, line in margin {
    if not line.has_ink() or (line.look == :empty and not is_faint) { continue }
    if has_line(page, side, depth, line) { lines.same += 1 } else { lines.different += 1 }
  }

  not lines.is_mostly_different()
}

// How much of what the pages repeat is taken off for a rough look at their maps. A likely margin
// goes from the pages that have it. A possible one is often more, and goes from every page.
pub table Trim    | max_gap: Int {
  likely_margin   | 0
  possible_margin | max_varying
}

fn Trim.may_end_with(self, line: Repeat) -> Bool {
  match self {
    :likely_margin => line.look != :empty
    :possible_margin => line.has_ink()
  }
}

// No neighbor is asked, so this may take map too. It's only for copies of the pages.
pub fn trimmed(take pages: List<Page>, grounds: Grounds, trim: Trim) -> List<Page> {
  for side in Side.all {
    _ = extra_lines.set_aside_digits(edit pages, side)
    repeats = repeats_on(pages, grounds, side, trim.max_gap)
    last = repeats.find_last_where(line => trim.may_end_with(line)) else continue
    for edit page in pages {
      if trim is :possible_margin or has_margin(page, side, repeats[..=last]) {
        margins.strip_side(edit page, side, blank_depth(page, side) + last + 1)
      }
    }
  }

  pages
}

// Returns what's left of each page's ink, whose bounds are `inks`, without any possible margin.
pub fn unrepeated_parts(pages: [Page], inks: [Rect], grounds: Grounds) -> List<Rect> {
  rests = trimmed(pages, grounds, :possible_margin)

  // In open land, the ink is only a small part of what's left.
  List.filled_by(rests.size, i => {
    ink = ink_bounds(rests[i])
    middle = inks[i].middle().intersection(rests[i].body)
    if middle.is_empty() { ink } else if ink.is_empty() { middle } else { ink.hull(middle) }
  })
}
