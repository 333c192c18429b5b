// Ranks the matches by how far they can be trusted. That goes by their evidence, unless a loop that
// doesn't close is blamed on a match or on one of its pages.
import ./assembly { Drafts, Tiers, are_drawn_from, open_loops, place_by_offsets_alone }
import ./decisions { Decisions }
import ./matching { Match }
import ./printout { Page }

fn lost_evidence(decisions: Decisions, matches: [Match]) -> Int {
  placed = place_by_offsets_alone(decisions, matches)
  matches.sum(pair => if placed.fits(pair) { 0 } else { pair.evidence })
}

// A page that lost a line in the printer matches well both above and below, and would shift all the
// pages that are placed through it. Returns a few pages without whose matches every loop closes.
fn find_suspects(decisions: Decisions, matches: [Match]) -> Set<Int> {
  var suspects = Set<Int>()
  var rest =
    matches.filter(pair => not decisions.are_at_odds_with(pair)).sorted_by(pair => -pair.evidence)
  loop {
    loops = open_loops(place_by_offsets_alone(decisions, rest), decisions.joins, rest).values()
    shortest = loops.min_by(around => around.size) else return suspects

    // Choose the page whose removal helps most, or else the one that costs least to place last, or
    // else one that the user hasn't placed.
    costs = shortest.filter(page => rest.any(pair => pair.involves(page))).map(page => {
      others = rest.filter(pair => not pair.involves(page))
      own = rest.filter(pair => pair.involves(page))
      lost = (lost_evidence(decisions, others), lost_evidence(decisions, others + own))
      (lost, decisions.has_joined(page), page)
    })

    (_, _, suspect) = costs.min() else panic("a loop that doesn't close has a match")
    suspects.add(suspect)
    rest.retain(pair => not pair.involves(suspect))
  }
}

// Returns the matches that stronger ones contradict, around a loop whose pages fit together without
// a disagreement. A lost line would show as one, so these are false, as when numbers are reused.
fn find_refuted(pages: [Page], decisions: Decisions, matches: [Match]) -> Set<Match> {
  var placed = decisions.joined, outranked = Set<Match>()
  for tier in matches.sorted_by(pair => -pair.evidence).chunks_by(pair => pair.evidence) {
    outranked.extend(tier.filter(pair => placed.contradicts(pair)))
    for pair in tier {
      if not decisions.are_broken_by_link(placed, pair) { placed.link(pair) }
    }
  }

  if outranked.is_empty() { return outranked }
  for pair, around in open_loops(placed, decisions.joins, matches) {
    if placed.differences_in(pages, around) > 0 { _ = outranked.swap_remove(pair) }
  }

  outranked
}

// The strongest matches rank first, then those of suspect pages, and refuted ones last.
fn rank_of(pair: Match, refuted: Set<Match>, suspects: Set<Int>) -> (Bool, Bool, Int) {
  is_suspect = suspects.has(pair.first) or suspects.has(pair.second)
  (refuted.has(pair), is_suspect, -pair.evidence)
}

fn tiers_with(decisions: Decisions, matches: [Match], refuted: Set<Match>) -> Tiers {
  claim are_drawn_from(result, matches)

  suspects = find_suspects(decisions, matches.filter(pair => not refuted.has(pair)))
  ranked = matches.sorted_by(pair => rank_of(pair, refuted, suspects))
  ranked.chunks_by(pair => rank_of(pair, refuted, suspects)).map(tier => copy tier)
}

// Counts the characters that would differ if the pages were placed by these tiers.
fn differences_with(pages: [Page], decisions: Decisions, tiers: Tiers) -> Int {
  placed = Drafts(pages, decisions, tiers).settle(pages, decisions)
  placed.differences_in(pages, List.filled_by(pages.size, page => page))
}

// One of the stronger matches may itself be false, and make pages disagree outside its loop. So
// nothing is refuted if that leaves fewer differences.
pub fn rank(pages: [Page], decisions: Decisions, matches: [Match]) -> Tiers {
  claim are_drawn_from(result, matches)

  refuted = find_refuted(pages, decisions, matches)
  tiers = tiers_with(decisions, matches, refuted)
  if refuted.is_empty() { return tiers }
  differences = differences_with(pages, decisions, tiers)
  if differences == 0 { return tiers }

  unrefuted = tiers_with(decisions, matches, Set())
  if differences_with(pages, decisions, unrefuted) < differences { unrefuted } else { tiers }
}
