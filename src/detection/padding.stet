// Strips the blank lines that pad the pages, and keeps those that are empty land.
import ../geometry { Side }
import ../landmarks
import ../margins
import ../matching { Agreement, Match }
import ../printout { Page, are_cut_from, blank }
import ./blanks { blank_depth, is_blank, with_ink }
import ./crossing { Crossing, is_more_than_a_misprint }
import ./looks { is_most }

const max_specks = 2  // A line of padding may have this many stray characters.

// Returns the part of the first page's outermost line, or of one further in, that the second page
// covers too.
fn edge_crossing(pages: [Page], side: Side, pair: Match, depth: Int = 0) -> Crossing {
  line = pages[pair.first].body.line(side, depth)
  Crossing { pair, area: line.intersection(pages[pair.second].body.moved(pair.offset)) }
}

// The two pages' outermost lines fall on the same line of the map.
fn are_level(pages: [Page], side: Side, pair: Match) -> Bool {
  one = pages[pair.first].body.line(side, 0)
  one.edge(side) == pages[pair.second].body.line(side, 0).moved(pair.offset).edge(side)
}

// Some neighbors lie further out or in, and none of those differs from a page's outermost line.
spec fn agree_at_edge(pages: [Page], neighbors: [Match], side: Side) -> Bool {
  (any pair in neighbors {
    if are_level(pages, side, pair) returns is_level { not is_level }
  })
    and every pair in neighbors {
      if are_level(pages, side, pair) returns is_level {
        if edge_crossing(pages, side, pair) returns shared {
          is_level or shared.differences(pages) == 0
        }
      }
    }
}

// A neighbor has the very same characters as the page's outermost line, and they aren't all blank.
spec fn has_map_at_edge(pages: [Page], neighbors: [Match], side: Side, page: Int) -> Bool {
  any pair in neighbors {
    pair.first == page
      and if edge_crossing(pages, side, pair) returns shared {
        shared.differences(pages) == 0 and shared.shared_ink(pages) > 0
      }
  }
}

// A blank line at the edge is padding, and not empty land, if the neighbors have ink there. If no
// neighbor reaches across it, it's padding if it lies along a printed margin on every page, unless
// one of them shows that the land itself may be empty.
fn has_padding(pages: [Page], neighbors: [Match], side: Side, is_printed: Bool) -> Bool {
  claim if agree_at_edge(pages, neighbors, side) { not result }

  shown = with_ink(pages, :body)
  are_blank = shown.map(page => {
    line = pages[page].body.line(side, 0)
    not line.is_empty() and is_blank(pages[page], line)
  })

  if not is_most(are_blank.count(each => each), are_blank.size) { return false }

  var agreement = Agreement {}, is_crossed = false
  for pair in neighbors {
    if are_level(pages, side, pair) { continue }
    is_crossed = true
    area = edge_crossing(pages, side, pair).area
    agreement.add(matching.compare(pages[pair.first], pages[pair.second], pair.offset, area))
  }

  if not is_crossed {
    return is_printed and not are_blank.has(false) and shown == with_ink(pages, :paper)
  }

  is_more_than_a_misprint(agreement.different) and agreement.is_mostly_different()
}

// Returns the pages whose outermost line has ink or a number that a neighbor shows too, so it isn't
// specks.
fn with_map_at_edge(pages: [Page], neighbors: [Match], side: Side) -> Set<Int> {
  claim every page in 0..pages.size {
    if has_map_at_edge(pages, neighbors, side, page) { result.has(page) }
  }

  var shown = Set<Int>()
  for index, pair in neighbors {
    invariant every page in 0..pages.size {
      if has_map_at_edge(pages, neighbors[..index], side, page) { shown.has(page) }
    }

    area = edge_crossing(pages, side, pair).area
    first = pages[pair.first]
    second = pages[pair.second]
    agreement = matching.compare(first, second, pair.offset, area)
    if agreement.same == 0 { continue }
    numbers = landmarks.numbers_in(first, area)
    has_number = matching.compare_numbers(first, second, pair.offset, area, numbers).same > 0
    if agreement.is_close() or has_number { shown.add(pair.first) }
  }

  shown
}

// Strips the outermost line of each page that has no more than specks there.
fn strip_specks(edit pages: [Page], neighbors: [Match], side: Side) {
  claim every index, was in old pages { pages[index].is_cut_from(was) }
  claim every index, was in old pages {
    pages[index] == was or margins.has_lost(pages[index], was, side, 1)
  }

  claim every index, was in old pages {
    if has_map_at_edge(old pages, neighbors, side, index) { pages[index] == was }
  }

  unpadded = with_map_at_edge(pages, neighbors, side)
  for index, edit page in pages {
    ink = page.chars_in(page.body.line(side, 0)).count(char => char != blank)
    if ink <= max_specks and not unpadded.has(index) { margins.strip_side(edit page, side, 1) }
  }
}

// Returns how many of a side's lines are blank on every page.
fn shared_blank_depth(pages: [Page], side: Side) -> Size {
  with_ink(pages, :paper).map(page => blank_depth(pages[page], side)).min() else 0
}

spec fn agree_at(pages: [Page], neighbors: [Match], side: Side, depth: Int) -> Bool {
  every pair in neighbors {
    if edge_crossing(pages, side, pair, depth) returns shared { shared.differences(pages) == 0 }
  }
}

// No neighbor has ink on a line that's blank on every page.
spec fn agree_on_blank_lines(pages: [Page], neighbors: [Match], side: Side) -> Bool {
  if shared_blank_depth(pages, side) returns blank_lines {
    every depth in 0..blank_lines { agree_at(pages, neighbors, side, depth) }
  }
}

fn differences_at(pages: [Page], neighbors: [Match], side: Side, depth: Int) -> Int {
  claim if agree_at(pages, neighbors, side, depth) { result == 0 }

  var differences = 0
  for pair in neighbors {
    area = edge_crossing(pages, side, pair, depth).area
    differences += matching.compare(
      pages[pair.first],
      pages[pair.second],
      pair.offset,
      area,
    ).different
  }

  differences
}

// On an open map, most lines of padding fall on a neighbor's empty land. So those that are blank on
// every page are judged together: if one is padding, they go as far as the last that meets ink.
fn shared_padding(pages: [Page], neighbors: [Match], side: Side) -> Size {
  claim if agree_on_blank_lines(pages, neighbors, side) { result == 0 }

  var end = 0, is_padding = false
  for depth in 0..shared_blank_depth(pages, side) {
    differences = differences_at(pages, neighbors, side, depth)
    if differences > 0 { end = depth + 1 }
    if is_more_than_a_misprint(differences) { is_padding = true }
  }

  if is_padding { end } else { 0 }
}

fn strip_blank_lines(edit pages: [Page], side: Side, count: Size) {
  claim are_cut_from(pages, old pages)
  claim every index, was in old pages { pages[index].keeps(was.body) }

  for edit page in pages {
    margins.strip_side(edit page, side, min(count, blank_depth(page, side)))
  }
}

// The side `is_printed` if a printed margin has been stripped there.
pub fn strip_padding(edit pages: [Page], neighbors: [Match], side: Side, is_printed: Bool) {
  claim are_cut_from(pages, old pages)

  // Empty land that the neighbors show isn't padding.
  claim if agree_at_edge(old pages, neighbors, side)
      and agree_on_blank_lines(old pages, neighbors, side) {
    identical(pages, old pages)
  }

  count = shared_padding(pages, neighbors, side)
  if count > 0 { strip_blank_lines(edit pages, side, count) }
  while has_padding(pages, neighbors, side, is_printed) {
    strip_specks(edit pages, neighbors, side)
  }
}
