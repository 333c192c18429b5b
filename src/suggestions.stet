// Joins that lack evidence, for the user to check by eye. They join nothing here.
import ./decision_line { Decision, Spot }
import ./decisions { Decisions, is_honored }
import ./geometry { Point }
import ./matching { Findings, Match }
import ./placement { Place }
import ./printout { Page }

// The two spots show the same number, word or corner.
pub data Suggestion { pair: Match, one: Spot, other: Spot }

pub fn Suggestion.decision(self) -> Decision { :join(@one, @other) }

fn in_name_order(pages: [Page], pair: Match) -> Match {
  if pages[pair.first].name <= pages[pair.second].name { pair } else { pair.reversed() }
}

// `at` is on the match's first page.
fn Suggestion.new(pages: [Page], pair: Match, at: Point) -> Suggestion {
  one = Spot { page: pages[pair.first].name, at }
  other = Spot { page: pages[pair.second].name, at: at.minus(pair.offset) }
  if one.page <= other.page {
    Suggestion { pair, one, other }
  } else {
    Suggestion { pair: pair.reversed(), one: other, other: one }
  }
}

pub spec fn keeps_all(
  places: [Place],
  pages: [Page],
  decided: Decisions,
  suggestions: [Suggestion],
) -> Bool {
  decided.are_kept_by(places)
    and every each in suggestions { is_honored(:join(each.one, each.other), pages, places) }
}

// `joins` are the matches that were used. Returns the strongest suggestions first.
pub fn find(
  pages: [Page],
  found: Findings,
  joins: [Match],
  decisions: Decisions,
) -> List<Suggestion> {
  claim any places: List<Place> { keeps_all(places, pages, decisions, result) }

  var pieces = decisions.joined
  for join in joins { pieces.link(join) }

  var possible = found.weak.filter(pair => not pieces.are_linked(pair.first, pair.second))
  possible.sort_by(pair => {
    Match { first, second, offset, evidence } = in_name_order(pages, pair)
    (-evidence, pages[first].name[..], pages[second].name[..], offset.y, offset.x)
  })

  var suggestions = List<Suggestion>(), linked = copy pieces, accepted = copy decisions
  for pair in possible {
    invariant every places: List<Place> {
      if accepted.are_kept_by(places) { keeps_all(places, pages, decisions, suggestions) }
    }

    if linked.are_linked(pair.first, pair.second) or decisions.are_broken_by_link(linked, pair) {
      continue
    }

    if not found.overlap_agrees(pages, pair) or pieces.would_clash(pages, pair) { continue }
    suggestion = Suggestion(pages, pair, found.shared_spot(pair) else continue)

    // This is the check that the user's own lines get. It refuses a name that two pages have.
    accepted.add(pages, suggestion.decision()) catch _ { continue }
    linked.link(pair)
    suggestions.push(suggestion)
  }

  suggestions
}
