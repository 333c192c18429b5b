// Places the pages by the user's decisions and then by their matches, and checks that the offsets
// agree around every loop.
import graph
import ./decisions { Decisions }
import ./geometry { Point }
import ./matching { Match }
import ./placement { Place, Placement, is_held_together, is_kept }
import ./printout { Page }
import ./rivals

pub type Reason =
  // Going through these pages and back to the first ends `gap` away from where it began.
  | open_loop(pages: List<Int>, gap: Point)
  // It would lay pages on top of others that show something else.
  | clash
  // An equally strong match contradicts it, so using either would be a guess.
  | tie
  // It would link pages that the user keeps apart.
  | apart

// A match is overruled if it's the user's decisions that rule it out.
pub data Rejection { pair: Match, reason: Reason, is_overruled: Bool = false }

// `decided` are the user's joins, and `joins` are the matches that were used.
pub type Layout {
  pub readonly places: List<Place>,
  pub readonly decided: List<Match>,
  pub readonly joins: List<Match>,
  pub readonly rejections: List<Rejection>,
}
  claim every join in @decided + @joins { is_kept(@places, join) }

  // Only joins put pages in one piece.
  claim is_held_together(@places, @decided + @joins)

// The pages lie as the user decided, and nothing but that and these matches links them.
spec fn follows(placed: Placement, decisions: Decisions, matches: [Match]) -> Bool {
  placed.places.size == decisions.joined.places.size
    and decisions.are_kept_by(placed.places)
    and every link in placed.links { decisions.joins.has(link) or matches.has(link) }
}

// The user's joins come first, and then each match in turn may link two pieces.
fn assemble(
  decisions: Decisions,
  matches: [Match],
  is_refused: fn(Placement, Match) -> Bool,
) -> Placement {
  claim follows(result, decisions, matches)

  var placed = decisions.joined
  for pair in matches {
    invariant follows(placed, decisions, matches)

    if placed.are_linked(pair.first, pair.second) { continue }
    if not decisions.are_broken_by_link(placed, pair) and not is_refused(placed, pair) {
      placed.link(pair)
    }
  }

  placed
}

fn place(pages: [Page], decisions: Decisions, matches: [Match]) -> Placement {
  claim follows(result, decisions, matches)

  assemble(decisions, matches, (placed, pair) => placed.would_clash(pages, pair))
}

fn place_by_offsets_alone(decisions: Decisions, matches: [Match]) -> Placement {
  assemble(decisions, matches, (_, _) => false)
}

// A match that doesn't fit, though its pages are in one piece, is part of a loop that doesn't
// close. Returns the pages of the shortest such loop for each.
fn open_loops(placed: Placement, decided: [Match], matches: [Match]) -> Map<Match, List<Int>> {
  joins = decided + matches.filter(pair => placed.fits(pair))
  edges = joins.map(pair => (pair.first, pair.second))
  neighbors =
    graph.Network.undirected(placed.places.size, edges) else panic("matches are between pages")
  lengths = List.filled(edges.size, u32(1))
  var loops = Map<Match, List<Int>>()
  for pair in matches {
    if not placed.contradicts(pair) { continue }
    path =
      neighbors.shortest_path(pair.second, pair.first, lengths) else panic("a piece is connected")
    loops[pair] = path.nodes.map(page => Int(page))
  }

  loops
}

fn lost_evidence(decisions: Decisions, matches: [Match]) -> Int {
  placed = place_by_offsets_alone(decisions, matches)
  matches.sum(pair => if placed.fits(pair) { 0 } else { pair.evidence })
}

// A page that lost a line in the printer matches well both above and below, and would shift all the
// pages that are placed through it. Returns a few pages without whose matches every loop closes.
fn find_suspects(decisions: Decisions, matches: [Match]) -> Set<Int> {
  var suspects = Set<Int>()
  var rest =
    matches.filter(pair => not decisions.are_at_odds_with(pair)).sorted_by(pair => -pair.evidence)
  loop {
    loops = open_loops(place_by_offsets_alone(decisions, rest), decisions.joins, rest).values()
    shortest = loops.min_by(around => around.size) else return suspects

    // Choose the page whose removal helps most, or else the one that costs least to place last, or
    // else one that the user hasn't placed.
    costs = shortest.filter(page => rest.any(pair => pair.involves(page))).map(page => {
      others = rest.filter(pair => not pair.involves(page))
      own = rest.filter(pair => pair.involves(page))
      lost = (lost_evidence(decisions, others), lost_evidence(decisions, others + own))
      (lost, decisions.has_joined(page), page)
    })

    (_, _, suspect) = costs.min() else panic("a loop that doesn't close has a match")
    suspects.add(suspect)
    rest.retain(pair => not pair.involves(suspect))
  }
}

// Returns the matches that stronger ones contradict, around a loop whose pages fit together without
// a disagreement. A lost line would show as one, so these are false, as when numbers are reused.
fn find_refuted(pages: [Page], decisions: Decisions, matches: [Match]) -> Set<Match> {
  var placed = decisions.joined, outranked = Set<Match>()
  for tier in matches.sorted_by(pair => -pair.evidence).chunks_by(pair => pair.evidence) {
    outranked.extend(tier.filter(pair => placed.contradicts(pair)))
    for pair in tier {
      if not decisions.are_broken_by_link(placed, pair) { placed.link(pair) }
    }
  }

  if outranked.is_empty() { return outranked }
  for pair, around in open_loops(placed, decisions.joins, matches) {
    if placed.differences_in(pages, around) > 0 { _ = outranked.swap_remove(pair) }
  }

  outranked
}

// The matches and the pages that loops which don't close are blamed on.
data Doubts { refuted: Set<Match>, suspects: Set<Int> }

fn Doubts.new(decisions: Decisions, matches: [Match], take refuted: Set<Match>) -> Doubts {
  suspects = find_suspects(decisions, matches.filter(pair => not refuted.has(pair)))
  Doubts { refuted, suspects }
}

// The strongest matches rank first, then those of suspect pages, and refuted ones last.
fn rank_of(pair: Match, doubts: Doubts) -> (Bool, Bool, Int) {
  is_suspect = doubts.suspects.has(pair.first) or doubts.suspects.has(pair.second)
  (doubts.refuted.has(pair), is_suspect, -pair.evidence)
}

fn by_trust(matches: [Match], doubts: Doubts) -> List<Match> {
  claim every pair in result { matches.has(pair) }

  matches.sorted_by(pair => rank_of(pair, doubts))
}

// The sort is stable, so these two drafts break every tie in opposite ways.
fn drafts_of(
  pages: [Page],
  decisions: Decisions,
  matches: [Match],
  doubts: Doubts,
) -> List<Placement> {
  [
    place(pages, decisions, by_trust(matches, doubts)),
    place(pages, decisions, by_trust(matches.reversed(), doubts)),
  ]
}

fn count_fits(drafts: [Placement], pair: Match) -> Int { drafts.count(draft => draft.fits(pair)) }

// Counts the differences if the pages are placed by the matches that fit both drafts.
fn differences_with(pages: [Page], decisions: Decisions, matches: [Match], doubts: Doubts) -> Int {
  drafts = drafts_of(pages, decisions, matches, doubts)
  undisputed = matches.filter(pair => count_fits(drafts, pair) == drafts.size)
  placed = place(pages, decisions, by_trust(undisputed, doubts))
  placed.differences_in(pages, List.filled_by(pages.size, page => page))
}

// One of the stronger matches may itself be false, and make pages disagree outside its loop. So
// nothing is refuted if that leaves fewer differences.
fn find_doubts(pages: [Page], decisions: Decisions, matches: [Match]) -> Doubts {
  doubts = Doubts(decisions, matches, find_refuted(pages, decisions, matches))
  if doubts.refuted.is_empty() { return doubts }
  differences = differences_with(pages, decisions, matches, doubts)
  if differences == 0 { return doubts }

  other = Doubts(decisions, matches, Set())
  if differences_with(pages, decisions, matches, other) < differences { other } else { doubts }
}

// Returns the matches that conflict with the decisions, or that would fare better without them.
fn overruled_by(
  decisions: Decisions,
  pages: [Page],
  matches: [Match],
  drafts: [Placement],
) -> Set<Match> {
  if decisions.joins.is_empty() and decisions.apart.is_empty() { return Set() }

  undecided = Decisions(pages.size)
  plain_drafts = drafts_of(pages, undecided, matches, find_doubts(pages, undecided, matches))
  Set.of(matches.filter(pair => {
    fits = count_fits(drafts, pair)
    fits < drafts.size
      and (fits < count_fits(plain_drafts, pair)
        or decisions.are_at_odds_with(pair)
        or (decisions.joined.would_clash(pages, pair)
          and not undecided.joined.would_clash(pages, pair)))
  }))
}

pub fn Layout.new(pages: [Page], matches: [Match], decisions: Decisions) -> Layout {
  proved require decisions.joined.places.size == pages.size
  claim decisions.are_kept_by(result.places) and result.decided == decisions.joins
  claim every join in result.joins { matches.has(join) }
  claim result.joins.size + result.rejections.size == matches.size
  claim result.places.size == pages.size

  // Each match that the places don't keep is reported, such as one in a loop that doesn't close.
  claim every pair in matches {
    result.joins.has(pair) != result.rejections.any(rejection => rejection.pair == pair)
  }

  // A match is used only if it fits both drafts, and has no rival.
  doubts = find_doubts(pages, decisions, matches)
  drafts = drafts_of(pages, decisions, matches, doubts)
  tiers = by_trust(matches, doubts).chunks_by(pair => rank_of(pair, doubts)).map(tier => copy tier)
  contested = rivals.find(pages, decisions, tiers)
  undisputed =
    matches.filter(pair => count_fits(drafts, pair) == drafts.size and not contested.has(pair))
  placed = place(pages, decisions, by_trust(undisputed, doubts))

  // A loop is reported even if one of its pages ended up separate, or a clash moved its open end to
  // another match.
  by_offsets = place_by_offsets_alone(decisions, by_trust(matches, doubts))
  loops = open_loops(by_offsets, decisions.joins, matches)
  final_loops = open_loops(placed, decisions.joins, matches)
  overruled = overruled_by(decisions, pages, matches, drafts).union(contested)
  rejections = matches.filter(pair => not placed.fits(pair)).map(pair => {
    reason: Reason = if loops.get(pair) is some(around) {
      :open_loop(around, by_offsets.gap_of(pair))
    } else if final_loops.get(pair) is some(around) {
      :open_loop(around, placed.gap_of(pair))
    } else if decisions.are_broken_by_link(placed, pair) {
      :apart
    } else if count_fits(drafts, pair) == 1 or contested.has(pair) {
      :tie
    } else {
      :clash
    }

    Rejection {
      pair,
      reason,
      is_overruled: overruled.has(pair) or decisions.are_broken_by_link(placed, pair),
    }
  })

  joins = matches.filter(pair => placed.fits(pair))
  Layout { places: placed.places, decided: decisions.joins, joins, rejections }
}

// A page that has no join shares its piece with no other.
pub proof fn unjoined_page_is_alone(layout: Layout, page: Int) {
  require 0 <= page < layout.places.size
  require every join in layout.decided + layout.joins { join.first != page and join.second != page }
  claim every other, place in layout.places {
    other == page or place.piece != layout.places[page].piece
  }

  spec group: List<Int> = [page]
  prove every other: Int { group.has(other) == (other == page) }
}

// One step of a walk from page to page, along a join in either direction.
spec fn Layout.has_step(self, step: Match) -> Bool {
  any join in @decided + @joins {
    (join.first == step.first and join.second == step.second and join.offset == step.offset)
      or (join.first == step.second
        and join.second == step.first
        and join.offset.x == -step.offset.x
        and join.offset.y == -step.offset.y)
  }
}

spec fn Layout.has_walk(self, steps: [Match]) -> Bool {
  steps.size > 0
    and (every step in steps { @has_step(step) })
    and every i in 1..steps.size { steps[i - 1].second == steps[i].first }
}

proof fn walk_adds_up(layout: Layout, steps: [Match]) {
  require layout.has_walk(steps)

  spec start = layout.places[steps[0].first].at
  spec end = layout.places[steps[steps.size - 1].second].at
  claim steps.sum(step => step.offset.x) == end.x - start.x
  claim steps.sum(step => step.offset.y) == end.y - start.y

  if steps.size > 1 { walk_adds_up(layout, steps[..steps.size - 1]) }
}

// Around any loop of joined pages, however long, the offsets add up to nothing.
pub proof fn every_loop_closes(layout: Layout, steps: [Match]) {
  require layout.has_walk(steps), steps[0].first == steps[steps.size - 1].second
  claim steps.sum(step => step.offset.x) == 0 and steps.sum(step => step.offset.y) == 0

  walk_adds_up(layout, steps)
}
