// Finds the equally strong matches that compete, because together they would link pages that are to
// be apart. Any one of them could give way, so choosing would be a guess.
import graph { Graph }
import ./assembly { Tiers }
import ./decisions { Decisions }
import ./matching { Match }
import ./placement { Placement }
import ./printout { Page }

// Returns the matches on any route between two pages' pieces that visits no piece twice. Both ends
// reach such a match by separate ways, so no other node dominates it from a start that leads to
// both.
fn on_a_route(placed: Placement, matches: [Match], one: Int, other: Int) -> Set<Match> {
  // The nodes are the matches, then the pieces, and then the start.
  nodes = placed.places.map(place => matches.size + place.piece)
  start = matches.size + nodes.size
  var edges: List<(Int, Int)> = [(start, nodes[one]), (start, nodes[other])]
  for index, pair in matches {
    for end in [nodes[pair.first], nodes[pair.second]] {
      edges.extend([(end, index), (index, end)])
    }
  }

  routes = Graph.from_edges(start + 1, edges) else panic("the start is the last node")
  dominators = routes.dominators(start)
  var found = Set<Match>()
  for index, pair in matches {
    if dominators.immediate_dominator(index) == start { found.add(pair) }
  }

  found
}

// If a route takes in that of two other pages which are to be apart, cutting that one cuts both.
fn competing(decisions: Decisions, placed: Placement, matches: [Match]) -> List<Match> {
  var linked = graph.UnionFind.new()
  for pair in placed.links + matches { _ = linked.union(pair.first, pair.second) }
  groups = linked.labels(placed.places.size)
  routes = decisions.apart
    .filter(((one, other)) => groups[one] == groups[other])
    .map(((one, other)) => on_a_route(placed, matches, one, other))
  routes
    .filter(route => not routes.any(inner => inner.size < route.size and route.has_all(inner)))
    .flat_map(route => route.keys())
}

pub fn find(pages: [Page], decisions: Decisions, tiers: Tiers) -> Set<Match> {
  var placed = decisions.joined, rivals = Set<Match>()
  if decisions.apart.is_empty() { return rivals }
  for tier in tiers {
    // Any of the earlier rivals might have been the right one, so routes lead through them too.
    usable = (rivals.keys() + tier).filter(pair => decisions.is_link_allowed(pages, placed, pair))
    rivals.extend(competing(decisions, placed, usable))
    for pair in usable {
      if not rivals.has(pair) and decisions.is_link_allowed(pages, placed, pair) {
        placed.link(pair)
      }
    }
  }

  rivals
}
