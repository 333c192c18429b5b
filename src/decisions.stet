// The user's decisions, checked against the pages and against each other.
import ./decision_line { Decision, Spot }
import ./matching { Match }
import ./placement { Place, Placement, is_kept }
import ./printout { Page }

pub type Refusal =
  | no_form
  | unknown_name(Text)
  | ambiguous_name(Text)
  | named_twice(Text)
  | off_page(Text)
  | open_loop
  | not_separate

pub fn Refusal.message(self) -> Text {
  match self {
    :no_form => "expected join A LINE COLUMN B LINE COLUMN, apart A B or alone A"
    :unknown_name(name) => "no page is named {name}"
    :ambiguous_name(name) => "several pages are named {name}"
    :named_twice(name) => "it names {name} twice"
    :off_page(name) => "the spot is too far off {name}"
    :open_loop => "with the joins above it, this makes a loop that doesn't close"
    :not_separate => "with the decisions above it, this links pages that are to stay separate"
  }
}

pub data BadLine { number: Int, refusal: Refusal }

// Decisions that can all be kept. Apart from `written`, they refer to pages by their positions in
// one list. `joins` are sorted and each is there once, so the order of the lines decides nothing.
pub type Decisions {
  pub readonly written: List<Decision> = [],
  pub readonly joins: List<Match> = [],
  pub readonly apart: List<(Int, Int)> = [],
  pub readonly alone: Set<Int> = Set(),
  pub readonly joined: Placement,  // This is where the joins alone put the pages.
}
  claim every join in @joins { join.first < join.second and is_kept(@joined.places, join) }
  claim every link in @joined.links { @joins.has(link) }
  claim are_separate(@joined.places, @apart, @alone)

spec fn is_apart(places: [Place], one: Int, other: Int) -> Bool {
  0 <= one < places.size and 0 <= other < places.size and places[one].piece != places[other].piece
}

spec fn is_alone(places: [Place], page: Int) -> Bool {
  0 <= page < places.size
    and every other in 0..places.size { other == page or places[other].piece != places[page].piece }
}

pub spec fn are_separate(places: [Place], apart: [(Int, Int)], alone: Set<Int>) -> Bool {
  (every two in apart { is_apart(places, two.0, two.1) })
    and every page in alone { is_alone(places, page) }
}

pub spec fn Decisions.are_kept_by(self, places: [Place]) -> Bool {
  (every join in @joins { is_kept(places, join) }) and are_separate(places, @apart, @alone)
}

spec fn position_of(pages: [Page], name: Text) -> Int {
  pages.find_where(page => page.name == name) else -1
}

// The pages lie as the user's line says.
pub spec fn is_honored(decision: Decision, pages: [Page], places: [Place]) -> Bool {
  match decision {
    :join(one, other) => {
      first = places.get(position_of(pages, one.page)) else return false
      second = places.get(position_of(pages, other.page)) else return false
      first.piece == second.piece
        and first.at.x + one.at.x == second.at.x + other.at.x
        and first.at.y + one.at.y == second.at.y + other.at.y
    }
    :apart(one, other) => is_apart(places, position_of(pages, one), position_of(pages, other))
    :alone(name) => is_alone(places, position_of(pages, name))
  }
}

// The user's line joins the match's two pages.
pub spec fn asks_for(decision: Decision, pages: [Page], join: Match) -> Bool {
  decision is :join(one, other)
    and join.first == min(position_of(pages, one.page), position_of(pages, other.page))
    and join.second == max(position_of(pages, one.page), position_of(pages, other.page))
}

pub fn Decisions.new(page_count: Size) -> Decisions {
  claim result.joined.places.size == page_count
    and result.written.is_empty()
    and result.joins.is_empty()
  claim every places: List<Place> { result.are_kept_by(places) }

  Decisions { joined: Placement(page_count) }
}

// Says whether linking the match's two pieces would break an `apart` or an `alone`.
pub fn Decisions.are_broken_by_link(self, placed: Placement, pair: Match) -> Bool {
  Match { first, second, .. } = pair
  @alone.has(first) or @alone.has(second) or @apart.any(((one, other)) => {
    (placed.are_linked(one, first) and placed.are_linked(other, second))
      or (placed.are_linked(one, second) and placed.are_linked(other, first))
  })
}

// The match is between two pieces, which may be linked and wouldn't clash.
pub fn Decisions.is_link_allowed(self, pages: [Page], placed: Placement, pair: Match) -> Bool {
  not placed.are_linked(pair.first, pair.second)
    and not @are_broken_by_link(placed, pair)
    and not placed.would_clash(pages, pair)
}

// The decisions alone say that the match is wrong.
pub fn Decisions.are_at_odds_with(self, pair: Match) -> Bool {
  if @joined.are_linked(pair.first, pair.second) {
    not @joined.fits(pair)
  } else {
    @are_broken_by_link(@joined, pair)
  }
}

fn Decisions.add_join(edit self, pair: Match) {
  proved require pair.first < pair.second
  claim @written == old @written and @joined.places.size == old @joined.places.size
  claim if fails { identical(self, old self) }
  claim every join in @joins { join == pair or (old @joins).has(join) }
  claim every places: List<Place> {
    ((old self).are_kept_by(places) and is_kept(places, pair))
      == (succeeds and @are_kept_by(places))
  }

  if @are_at_odds_with(pair) {
    if @joined.are_linked(pair.first, pair.second) { fail Refusal.open_loop }
    fail Refusal.not_separate
  }

  @joined.link(pair)
  at = @joins.partition_point(join => (join.first, join.second) < (pair.first, pair.second))
  if @joins.get(at) != pair { @joins.insert(at, pair) }
}

fn Decisions.add_apart(edit self, one: Int, other: Int) {
  if @joined.are_linked(one, other) { fail Refusal.not_separate }
  @apart.push_unique((one, other))
}

pub fn Decisions.has_joined(self, page: Int) -> Bool { @joins.any(join => join.involves(page)) }

fn Decisions.add_alone(edit self, page: Int) {
  proved require 0 <= page < @joined.places.size

  if @has_joined(page) { fail Refusal.not_separate }

  // No join crosses from this page to the others, so it's a piece of its own.
  spec group: List<Int> = [page]
  prove every other: Int { group.has(other) == (other == page) }
  @alone.add(page)
}

fn page_named(pages: [Page], name: Text) -> Int {
  claim if succeeds {
    0 <= result < pages.size and result == position_of(pages, name) and pages[result].name == name
  }

  found = pages.find_where(page => page.name == name) else fail Refusal.unknown_name(name)
  if pages[found + 1..].any(page => page.name == name) { fail Refusal.ambiguous_name(name) }
  found
}

fn two_pages(pages: [Page], one: Text, other: Text) -> (Int, Int) {
  found = (page_named(pages, one), page_named(pages, other))
  if one == other { fail Refusal.named_twice(one) }
  found
}

// A spot may be just past the page's end, for pages that only touch.
fn check_spot(page: Page, spot: Spot) {
  width = page.rows.map(row => row.size).max() else 0
  if not (0 <= spot.at.x <= width and 0 <= spot.at.y <= page.rows.size) {
    fail Refusal.off_page(page.name)
  }
}

// A decision that's refused changes nothing.
pub fn Decisions.add(edit self, pages: [Page], decision: Decision) {
  require pages.size == @joined.places.size
  claim @joined.places.size == old @joined.places.size
  claim if succeeds { @written == old @written + [decision] } else { identical(self, old self) }
  claim every join in @joins { (old @joins).has(join) or asks_for(decision, pages, join) }

  // The pages then have to lie as this decision and the earlier ones say. It's only refused for a
  // conflict if there's no way for them to do so.
  claim every places: List<Place> {
    spec keeps_all = (old self).are_kept_by(places) and is_honored(decision, pages, places)
    if succeeds {
      @are_kept_by(places) == keeps_all
    } else if fails Refusal.open_loop or fails Refusal.not_separate {
      not keeps_all
    }
  }

  match decision {
    :join(one, other) => {
      (first, second) = two_pages(pages, one.page, other.page)
      check_spot(pages[first], one)
      check_spot(pages[second], other)
      pair = Match { first, second, offset: one.at.minus(other.at), evidence: 0 }
      @add_join(if first < second { pair } else { pair.reversed() })
    }
    :apart(one, other) => {
      (first, second) = two_pages(pages, one, other)
      @add_apart(first, second)
    }
    :alone(name) => @add_alone(page_named(pages, name))
  }

  @written.push(decision)
}

// Returns decisions that were accepted before, for the same pages in another order.
pub fn Decisions.of(written: [Decision], pages: [Page]) -> Decisions {
  claim result.joined.places.size == pages.size
  claim every join in result.joins { written.any(each => asks_for(each, pages, join)) }
  claim every places: List<Place> {
    result.are_kept_by(places) == every each in written { is_honored(each, pages, places) }
  }

  var decisions = Decisions(pages.size)
  for each in written {
    decisions.add(pages, each) catch _ { panic("the pages' order has no say in what's refused") }
  }

  decisions
}

fn is_skipped(line: Str) -> Bool { line.is_blank() or line.trim_start().starts_with("#") }

// Fails at the first line that's wrong, or that can't be kept together with those above it.
pub fn Decisions.parse(text: Str, pages: [Page]) -> Decisions {
  claim if succeeds {
    every line in text.lines() {
      is_skipped(line) or (Decision.parse(line) is some(decision) and result.written.has(decision))
    }
  }

  var decisions = Decisions(pages.size)
  for index, line in text.lines() {
    if is_skipped(line) { continue }
    decision = Decision.parse(line) else fail BadLine { number: index + 1, refusal: :no_form }
    decisions.add(pages, decision) catch refusal { fail BadLine { number: index + 1, refusal } }
  }

  decisions
}
