// Finds which pages have a say on each other's margins.
//
// A false pair could get map stripped, so each step only gets the pairs that are safe for it. The
// comment on each list says which steps those are, and why.
import ../geometry { Point, Rect }
import ../landmarks { Landmark }
import ../matching { Match }
import ../placement { Placement }
import ../printout { Page }
import ./blanks { has_ink, ink_bounds }
import ./crossing { have_evidence }

// The pages that may overlap or touch: `matches` share landmarks, and the user made the `joins`.
// `inks` are the bounds of each page's ink.
pub type Pairs { pub readonly inks: List<Rect>, matches: List<Match>, joins: List<Match> }
  claim have_evidence(@matches)

// Leaves out the matches that the user's joins overrule, and the joins of a blank page, which has
// no say.
pub fn Pairs.new(
  pages: [Page],
  landmarks_by_page: [List<Landmark>],
  min_evidence: Int,
  decided: [Match],
) -> Pairs {
  proved require min_evidence > 0

  var joined = Placement(pages.size)
  for join in decided { joined.link(join) }

  matches = matching.candidates(landmarks_by_page, min_evidence).map(each => each.pair)
  Pairs {
    inks: pages.map(page => ink_bounds(page)),
    matches: matches.filter(pair => not joined.contradicts(pair)),
    joins: decided.filter(join => {
      has_ink(pages[join.first], :paper) and has_ink(pages[join.second], :paper)
    }),
  }
}

// Every pair, even one that only shares a header, which shows that neither page is a stray. It's
// for the steps that check a pair for themselves, and that look for reasons to keep a line.
pub fn Pairs.all(self) -> List<Match> { @matches + @joins }

// A pair that isn't shifted has a corner of one page on the same corner of the other. Two headers
// match in that way, and so do two prints of a page, which agree on their margins too.
fn Pairs.is_shifted(self, pair: Match) -> Bool {
  not @inks[pair.first].shares_a_corner(@inks[pair.second].moved(pair.offset))
}

// The pages that do seem to overlap. `matches` has each pair in both directions.
pub type Neighbors {
  matches: List<Match>,
  joins: List<Match>,
  pub readonly shifted_joins: List<Match>,
}
  claim have_evidence(@matches)

// Keeps the shifted matches whose pages mostly agree, within these `parts` of them.
pub fn Pairs.neighbors(self, pages: [Page], parts: [Rect]) -> Neighbors {
  shifted = @matches.filter(pair => @is_shifted(pair))
  offsets = Set.of(shifted.map(pair => (pair.first, pair.second, pair.offset)))
  var matches = List<Match>()
  for pair in shifted {
    // If they also match a line higher or lower, one has lost or doubled a line, and neither offset
    // holds for the whole page.
    nearby = [Point { x: 0, y: -1 }, Point { x: 0, y: 1 }].map(step => pair.offset.plus(step))
    if nearby.any(offset => offsets.has((pair.first, pair.second, offset))) { continue }

    middle = parts[pair.first].intersection(parts[pair.second].moved(pair.offset))
    agreement = matching.compare(pages[pair.first], pages[pair.second], pair.offset, middle)
    if agreement.is_mostly_different() { continue }
    matches.push(pair)
    matches.push(pair.reversed())
  }

  Neighbors { matches, joins: @joins, shifted_joins: @joins.filter(join => @is_shifted(join)) }
}

// Adds the user's joins in both directions. One that isn't there yet counts as much as a match that
// is just convincing.
fn with_joins(take matches: List<Match>, joins: [Match]) -> List<Match> {
  claim if have_evidence(old matches) { have_evidence(result) }

  listed = Set.of(matches.map(pair => (pair.first, pair.second)))
  for join in joins {
    if listed.has((join.first, join.second)) { continue }
    pair = Match { ..join, evidence: matching.default_min_evidence }
    matches.extend([pair, pair.reversed()])
  }

  matches
}

pub fn Neighbors.pages_that_have_one(self) -> Set<Int> {
  Set.of(with_joins(@matches, @joins).map(pair => pair.first))
}

// For the steps that take what both pages show for map. Two prints of a page both show its margin.
pub fn Neighbors.shifted(self) -> List<Match> { with_joins(@matches, @shifted_joins) }

// For settling a line, which outranks the guess. A match has to agree closely on what's `known` to
// be map, but the user's joins hold whatever the pages show.
pub fn Neighbors.trusted(self, pages: [Page], known: [Rect]) -> List<Match> {
  claim have_evidence(result)

  with_joins(@matches.filter(pair => crossing.can_be_trusted(pages, known, pair)), @joins)
}

// For the padding, once the printed margins are gone. Pages that then only touch don't reach across
// each other's padding.
pub fn Neighbors.overlapping(self, pages: [Page]) -> List<Match> {
  with_joins(@matches, @joins.filter(join => {
    not matching.overlap(pages[join.first], pages[join.second], join.offset).is_empty()
  }))
}
