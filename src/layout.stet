// Settles where each page lies, and says why each match that's left over wasn't used. The offsets
// agree around every loop.
import ./assembly { Drafts, open_loops, place_by_offsets_alone }
import ./decisions { Decisions }
import ./doubts
import ./geometry { Point }
import ./matching { Match }
import ./placement { Place, is_held_together, is_kept }
import ./printout { Page }
import ./rivals

pub type Reason =
  // Going through these pages and back to the first ends `gap` away from where it began.
  | open_loop(pages: List<Int>, gap: Point)
  // It would lay pages on top of others that show something else.
  | clash
  // An equally strong match contradicts it, so using either would be a guess.
  | tie
  // It would link pages that the user keeps apart.
  | apart

// A match is overruled if it's the user's decisions that rule it out.
pub data Rejection { pair: Match, reason: Reason, is_overruled: Bool = false }

// `decided` are the user's joins, and `joins` are the matches that were used.
pub type Layout {
  pub readonly places: List<Place>,
  pub readonly decided: List<Match>,
  pub readonly joins: List<Match>,
  pub readonly rejections: List<Rejection>,
}
  claim every join in @decided + @joins { is_kept(@places, join) }

  // Only joins put pages in one piece.
  claim is_held_together(@places, @decided + @joins)

// Returns the matches that conflict with the decisions, or that would fare better without them.
fn overruled_by(
  decisions: Decisions,
  pages: [Page],
  matches: [Match],
  drafts: Drafts,
) -> Set<Match> {
  if decisions.joins.is_empty() and decisions.apart.is_empty() { return Set() }

  undecided = Decisions(pages.size)
  plain_drafts = Drafts(pages, undecided, doubts.rank(pages, undecided, matches))
  Set.of(matches.filter(pair => {
    outcome = drafts.outcome_of(pair)
    outcome is not :undisputed
      and (outcome.is_worse_than(plain_drafts.outcome_of(pair))
        or decisions.are_at_odds_with(pair)
        or (decisions.joined.would_clash(pages, pair)
          and not undecided.joined.would_clash(pages, pair)))
  }))
}

pub fn Layout.new(pages: [Page], matches: [Match], decisions: Decisions) -> Layout {
  proved require decisions.joined.places.size == pages.size
  claim decisions.are_kept_by(result.places) and result.decided == decisions.joins
  claim every join in result.joins { matches.has(join) }
  claim result.joins.size + result.rejections.size == matches.size
  claim result.places.size == pages.size

  // Each match that the places don't keep is reported, such as one in a loop that doesn't close.
  claim every pair in matches {
    result.joins.has(pair) != result.rejections.any(rejection => rejection.pair == pair)
  }

  // A match is used only if it fits both drafts, and has no rival.
  tiers = doubts.rank(pages, decisions, matches)
  drafts = Drafts(pages, decisions, tiers)
  contested = rivals.find(pages, decisions, tiers)
  placed = drafts.settle(pages, decisions, left_out: contested)

  // A loop is reported even if one of its pages ended up separate, or a clash moved its open end to
  // another match.
  by_offsets = place_by_offsets_alone(decisions, drafts.ranked)
  loops = open_loops(by_offsets, decisions.joins, matches)
  final_loops = open_loops(placed, decisions.joins, matches)
  overruled = overruled_by(decisions, pages, matches, drafts).union(contested)
  rejections = matches.filter(pair => not placed.fits(pair)).map(pair => {
    reason: Reason = if loops.get(pair) is some(around) {
      :open_loop(around, by_offsets.gap_of(pair))
    } else if final_loops.get(pair) is some(around) {
      :open_loop(around, placed.gap_of(pair))
    } else if decisions.are_broken_by_link(placed, pair) {
      :apart
    } else if drafts.outcome_of(pair) is :tied or contested.has(pair) {
      :tie
    } else {
      :clash
    }

    Rejection {
      pair,
      reason,
      is_overruled: overruled.has(pair) or decisions.are_broken_by_link(placed, pair),
    }
  })

  joins = matches.filter(pair => placed.fits(pair))
  Layout { places: placed.places, decided: decisions.joins, joins, rejections }
}

// A page that has no join shares its piece with no other.
pub proof fn unjoined_page_is_alone(layout: Layout, page: Int) {
  require 0 <= page < layout.places.size
  require every join in layout.decided + layout.joins { join.first != page and join.second != page }
  claim every other, place in layout.places {
    other == page or place.piece != layout.places[page].piece
  }

  spec group: List<Int> = [page]
  prove every other: Int { group.has(other) == (other == page) }
}

// One step of a walk from page to page, along a join in either direction.
spec fn Layout.has_step(self, step: Match) -> Bool {
  any join in @decided + @joins {
    (join.first == step.first and join.second == step.second and join.offset == step.offset)
      or (join.first == step.second
        and join.second == step.first
        and join.offset.x == -step.offset.x
        and join.offset.y == -step.offset.y)
  }
}

spec fn Layout.has_walk(self, steps: [Match]) -> Bool {
  steps.size > 0
    and (every step in steps { @has_step(step) })
    and every i in 1..steps.size { steps[i - 1].second == steps[i].first }
}

proof fn walk_adds_up(layout: Layout, steps: [Match]) {
  require layout.has_walk(steps)

  spec start = layout.places[steps[0].first].at
  spec end = layout.places[steps[steps.size - 1].second].at
  claim steps.sum(step => step.offset.x) == end.x - start.x
  claim steps.sum(step => step.offset.y) == end.y - start.y

  if steps.size > 1 { walk_adds_up(layout, steps[..steps.size - 1]) }
}

// Around any loop of joined pages, however long, the offsets add up to nothing.
pub proof fn every_loop_closes(layout: Layout, steps: [Match]) {
  require layout.has_walk(steps), steps[0].first == steps[steps.size - 1].second
  claim steps.sum(step => step.offset.x) == 0 and steps.sum(step => step.offset.y) == 0

  walk_adds_up(layout, steps)
}
