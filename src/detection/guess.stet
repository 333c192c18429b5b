// Guesses at the lines that the neighbors don't settle, from each line's look and from pages that
// are less sure to be neighbors.
import ../geometry { Rect, Side }
import ../landmarks
import ../matching { Agreement, Match }
import ../printout { Page }
import ./blanks { has_ink, ink_bounds }
import ./crossing { Verdict, is_more_than_a_misprint }
import ./looks { Look, are_alike, look_of }
import ./neighbors { Neighbors, Pairs }
import ./repetition { Repeat, has_line, line_at, trimmed }
import ./reprints { Grounds }

// `rough_maps` are the pages' ink after a first guess, and the `neighbors` agree there. `known` are
// the parts that are known to be map. `pairs` are all that may overlap, in both directions.
pub type Guess {
  rough_maps: List<Rect>,
  neighbors: List<Match>,
  known: List<Rect>,
  pairs: List<Match>,
}

// Returns each page's ink without its likely margin.
fn first_guess(take pages: List<Page>, grounds: Grounds, neighbors: Neighbors) -> List<Rect> {
  // It's only for comparing neighbors, so empty land that has none is left out. Such a page would
  // lose less than the others, and be out of step on the next side.
  matched = neighbors.pages_that_have_one()
  for index, edit page in pages {
    if matched.has(index) or has_ink(page, :middle) { continue }
    page = Page { name: page.name, rows: [], body: Rect { left: 0, top: 0, right: 0, bottom: 0 } }
  }

  trimmed(pages, grounds, :likely_margin).map(page => ink_bounds(page))
}

pub fn Guess.new(
  pages: [Page],
  pairs: Pairs,
  grounds: Grounds,
  neighbors: Neighbors,
  known: [Rect],
) -> Guess {
  rough_maps = first_guess(pages, grounds, neighbors)
  Guess {
    rough_maps,
    neighbors: pairs.neighbors(pages, rough_maps).shifted(),
    known,
    pairs: pairs.all().flat_map(pair => [pair, pair.reversed()]),
  }
}

// A frame that falls on a boundary differs from it only at the junctions. So a straight line has to
// agree in this many characters for each one that differs.
const agreements_per_junction = 20

fn contradicts(agreement: Agreement, look: Look) -> Bool {
  if look is :rule | :frame {
    agreements_per_junction * agreement.different > agreement.same
  } else {
    not agreement.is_close()
  }
}

// Rows are compared only within the columns of the rough map, or the sides of a frame would count
// against every row.
fn Guess.ask_neighbors(self, pages: [Page], side: Side, depth: Int, repeat: Repeat) -> Verdict {
  lines = pages.map(page => line_at(page, side, depth))
  spans = List.filled_by(pages.size, i => {
    ink = ink_bounds(pages[i])
    if not side.has_rows() { return ink }
    ink.intersection(Rect { ..ink, left: @rough_maps[i].left, right: @rough_maps[i].right })
  })

  // A few of the neighbors may be false ones, so each pair counts as much as its evidence.
  var for_map = 0, for_margin = 0, agreement = Agreement {}
  for pair in @neighbors {
    line = lines[pair.first]
    if not are_alike(pages[pair.first].chars_in(line), repeat.chars) { continue }
    area = line.intersection(spans[pair.first]).intersection(spans[pair.second].moved(pair.offset))
    here = matching.compare(pages[pair.first], pages[pair.second], pair.offset, area)
    agreement.add(here)

    // The frames of two pages that lie side by side agree too, so then only writing counts.
    is_side_by_side = line.edge(side) == lines[pair.second].moved(pair.offset).edge(side)
    has_writing = pages[pair.first].chars_in(area).any(char => landmarks.is_alphanumeric(char))
    if contradicts(here, look_of(repeat.chars, side)) {
      // The first guess may have left the margins at the line's ends, which always differ.
      if is_side_by_side and crossing.agree_beside_map(pages, @known, side, pair, line) { continue }

      for_margin += pair.evidence
    } else if here.same > 0 and (has_writing or not is_side_by_side) {
      for_map += pair.evidence
    }
  }

  if for_margin > for_map and is_more_than_a_misprint(agreement.different) { return :margin }
  if for_map > 0 { :map } else { :unknown }
}

// Open land hides neighbors from the other checks: their ink may end at one corner, as that of two
// prints does, and little of them is known to be map. But they agree wherever they overlap. Says
// whether such a second page reaches across the first one's line, and shows it.
fn shows_across(pages: [Page], pair: Match, side: Side, depth: Int, repeat: Repeat) -> Bool {
  Match { first, second, offset, .. } = pair
  overlap = matching.overlap(pages[first], pages[second], offset)
  is_across = overlap.edge(side) != pages[second].body.moved(offset).edge(side)
  if not is_across or not has_line(pages[first], side, depth, repeat) { return false }

  // If it spans all of the first, it may only have a title or an indent before the same margin.
  line = line_at(pages[first], side, depth)
  is_level = line_at(pages[second], side, depth).moved(offset).edge(side) == line.edge(side)
  spans = overlap.count_lines(side) == pages[first].body.count_lines(side)
  if spans and (is_level or not has_line(pages[second], side, depth, repeat)) { return false }

  shown = matching.compare(pages[first], pages[second], offset, line.intersection(overlap))
  if shown.same == 0 or shown.different > 0 { return false }
  not is_more_than_a_misprint(
    matching.compare(pages[first], pages[second], offset, overlap).different
  )
}

// What a line is taken for if the neighbors can't tell. A frame may hold a title, but a straight
// line inside it is probably a road.
table looks_like_margin(look: Look, previous: Look) -> Bool {
  :drawing or :empty or :varying | _      => false
  :words                         | _      => true
  :rule or :frame                | :frame => false
  :rule or :frame                | _      => true
}

fn Guess.verdict_on(self, pages: [Page], side: Side, depth: Int, repeat: Repeat) -> Verdict {
  is_shown = @pairs.any(pair => shows_across(pages, pair, side, depth, repeat))
  if is_shown { :map } else { @ask_neighbors(pages, side, depth, repeat) }
}

// Says how many of a side's repeated lines are margin, given that the first `settled` of them are.
// It ends at the first line that's surely map. Past one that may be, only the neighbors can add to
// it.
pub fn Guess.margin_depth(self, pages: [Page], side: Side, repeats: [Repeat], settled: Int) -> Int {
  proved require 0 <= settled <= repeats.size
  claim settled <= result <= repeats.size

  var count = settled, is_margin = true, previous = Look.empty
  for depth, line in repeats {
    if line.look == :empty { continue }
    if depth >= settled {
      is_margin = match @verdict_on(pages, side, depth, line) {
        :margin => true
        :map | :nearly_map => break
        :unknown => is_margin and looks_like_margin(line.look, previous)
      }

      if is_margin { count = depth + 1 }
    }

    previous = line.look
  }

  count
}
