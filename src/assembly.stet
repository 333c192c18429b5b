// Places the pages by the user's decisions, and then by each match in turn.
import graph
import ./decisions { Decisions }
import ./matching { Match }
import ./placement { Placement }
import ./printout { Page }

// The pages lie as the user decided, and nothing but that and these matches links them.
pub spec fn follows(placed: Placement, decisions: Decisions, matches: [Match]) -> Bool {
  placed.places.size == decisions.joined.places.size
    and decisions.are_kept_by(placed.places)
    and every link in placed.links { decisions.joins.has(link) or matches.has(link) }
}

// The user's joins come first, and then each match in turn may link two pieces.
fn assemble(
  decisions: Decisions,
  matches: [Match],
  is_refused: fn(Placement, Match) -> Bool,
) -> Placement {
  claim follows(result, decisions, matches)

  var placed = decisions.joined
  for pair in matches {
    invariant follows(placed, decisions, matches)

    if placed.are_linked(pair.first, pair.second) { continue }
    if not decisions.are_broken_by_link(placed, pair) and not is_refused(placed, pair) {
      placed.link(pair)
    }
  }

  placed
}

fn place(pages: [Page], decisions: Decisions, matches: [Match]) -> Placement {
  claim follows(result, decisions, matches)

  assemble(decisions, matches, (placed, pair) => placed.would_clash(pages, pair))
}

pub fn place_by_offsets_alone(decisions: Decisions, matches: [Match]) -> Placement {
  assemble(decisions, matches, (_, _) => false)
}

// A match that doesn't fit, though its pages are in one piece, is part of a loop that doesn't
// close. Returns the pages of the shortest such loop for each.
pub fn open_loops(placed: Placement, decided: [Match], matches: [Match]) -> Map<Match, List<Int>> {
  joins = decided + matches.filter(pair => placed.fits(pair))
  edges = joins.map(pair => (pair.first, pair.second))
  neighbors =
    graph.Network.undirected(placed.places.size, edges) else panic("matches are between pages")
  lengths = List.filled(edges.size, u32(1))
  var loops = Map<Match, List<Int>>()
  for pair in matches {
    if not placed.contradicts(pair) { continue }
    path =
      neighbors.shortest_path(pair.second, pair.first, lengths) else panic("a piece is connected")
    loops[pair] = path.nodes.map(page => Int(page))
  }

  loops
}

// Each tier has matches that are trusted equally, and the most trusted come first.
pub type Tiers = List<List<Match>>

pub spec fn are_drawn_from(tiers: Tiers, matches: [Match]) -> Bool {
  every tier in tiers {
    every pair in tier { matches.has(pair) }
  }
}

// Two placements that break every tie in opposite ways. `ranked` is the order of the first.
pub type Drafts { pub readonly ranked: List<Match>, forward: Placement, backward: Placement }

pub fn Drafts.new(pages: [Page], decisions: Decisions, tiers: Tiers) -> Drafts {
  claim every pair in result.ranked {
    any tier in tiers { tier.has(pair) }
  }

  ranked = tiers.flat_map(tier => tier)
  Drafts {
    ranked,
    forward: place(pages, decisions, ranked),
    backward: place(pages, decisions, tiers.flat_map(tier => tier.reversed())),
  }
}

// How a match fares in the drafts, from worst to best.
pub type Outcome =
  | lost        // It fits neither.
  | tied        // It fits one, so an equally strong match contradicts it.
  | undisputed  // It fits both.

pub fn Outcome.is_worse_than(self, other: Outcome) -> Bool { Int(self) < Int(other) }

pub fn Drafts.outcome_of(self, pair: Match) -> Outcome {
  match (@forward.fits(pair), @backward.fits(pair)) {
    (true, true) => :undisputed
    (true, false) | (false, true) => :tied
    (false, false) => :lost
  }
}

// Places the pages by the undisputed matches, apart from any that are `left_out`.
pub fn Drafts.settle(
  self,
  pages: [Page],
  decisions: Decisions,
  left_out: Set<Match> = Set(),
) -> Placement {
  claim follows(result, decisions, @ranked)

  usable = @ranked.filter(pair => @outcome_of(pair) is :undisputed and not left_out.has(pair))
  place(pages, decisions, usable)
}
