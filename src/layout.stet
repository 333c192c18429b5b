// Places the pages by their matches, and checks that the offsets agree around every loop.
import graph
import ./geometry { Point, origin }
import ./matching { Agreement, Match }
import ./printout { Page }

// Pages that are joined to each other share a piece. `at` is the page's top left character there.
pub data Place { piece: Int, at: Point }

pub type Reason =
  // Going through these pages and back to the first ends `gap` away from where it began.
  | open_loop(pages: List<Int>, gap: Point)
  // It would lay pages on top of others that show something else.
  | clash
  // An equally strong match contradicts it, so using either would be a guess.
  | tie

pub data Rejection { pair: Match, reason: Reason }

pub type Layout {
  pub readonly places: List<Place>,
  pub readonly joins: List<Match>,
  pub readonly rejections: List<Rejection>,
}
  claim every join in @joins { is_kept(@places, join) }
  // Only joins put pages in one piece: however a piece is divided, a join crosses the divide.
  claim every group: List<Int> {
    if every join in @joins { not crosses(join, group) } { divides_no_piece(@places, group) }
  }

// The two pages lie exactly as far apart as their match says.
spec fn is_kept(places: [Place], pair: Match) -> Bool {
  0 <= pair.first < places.size
    and 0 <= pair.second < places.size
    and places[pair.first].piece == places[pair.second].piece
    and places[pair.second].at.x - places[pair.first].at.x == pair.offset.x
    and places[pair.second].at.y - places[pair.first].at.y == pair.offset.y
}

// One of the match's pages is in the group, and the other isn't.
pub spec fn crosses(pair: Match, group: [Int]) -> Bool {
  group.has(pair.first) != group.has(pair.second)
}

pub spec fn divides_no_piece(places: [Place], group: [Int]) -> Bool {
  every one in 0..places.size {
    every other in 0..places.size {
      if places[one].piece == places[other].piece { group.has(one) == group.has(other) }
    }
  }
}

spec fn is_held_together(places: [Place], matches: [Match]) -> Bool {
  every group: List<Int> {
    if every pair in matches { not (is_kept(places, pair) and crosses(pair, group)) } {
      divides_no_piece(places, group)
    }
  }
}

// Returns how far the second page would have to move to be where the match puts it.
fn gap_of(places: [Place], pair: Match) -> Point {
  places[pair.first].at.plus(pair.offset).minus(places[pair.second].at)
}

fn fits(places: [Place], pair: Match) -> Bool {
  claim result == is_kept(places, pair)

  places[pair.first].piece == places[pair.second].piece and gap_of(places, pair) == origin
}

// Compares two pieces wherever they would overlap after one of them has moved.
fn would_clash(
  pages: [Page],
  places: [Place],
  staying: [Int],
  moving: [Int],
  shift: Point,
) -> Bool {
  var agreement = Agreement {}
  for one in staying {
    for other in moving {
      offset = places[other].at.plus(shift).minus(places[one].at)
      area = matching.overlap(pages[one], pages[other], offset)
      if not area.is_empty() {
        agreement.add(matching.compare(pages[one], pages[other], offset, area))
      }
    }
  }

  agreement.is_mostly_different()
}

// `members` has each piece's pages, once each.
spec fn lists_members(places: [Place], members: [List<Int>]) -> Bool {
  members.size == places.size
    and (every page, place in places {
      0 <= place.piece < members.size and members[place.piece].has(page)
    })
    and every piece, pages in members {
      every i, page in pages {
        0 <= page < places.size
          and places[page].piece == piece
          and every j in 0..i { pages[j] != page }
      }
    }
}

// Moves all the pages of one piece into another.
fn merge(
  edit places: List<Place>,
  edit members: List<List<Int>>,
  staying: Int,
  moving: Int,
  shift: Point,
) {
  proved require lists_members(places, members) and staying != moving
  proved require 0 <= staying < members.size and 0 <= moving < members.size
  claim lists_members(places, members) and places.size == old places.size
  claim every page, was in old places {
    if was.piece == moving {
      is_moved(was, places[page], staying, shift)
    } else {
      places[page] == was
    }
  }

  moved = replace(edit members[moving], [])
  for index, page in moved {
    invariant every each, was in old places {
      if moved[..index].has(each) {
        is_moved(was, places[each], staying, shift)
      } else {
        places[each] == was
      }
    }

    places[page] = Place { piece: staying, at: places[page].at.plus(shift) }
  }

  members[staying].extend(moved)
}

spec fn is_moved(was: Place, now: Place, piece: Int, shift: Point) -> Bool {
  now.piece == piece and now.at.x == was.at.x + shift.x and now.at.y == was.at.y + shift.y
}

// Every page starts as a piece of its own, and each match in turn may join two pieces.
fn assemble(
  page_count: Int,
  matches: [Match],
  is_refused: fn([Place], [Int], [Int], Point) -> Bool,
) -> List<Place> {
  claim result.size == page_count and is_held_together(result, matches)

  var places = List.filled_by(page_count, page => Place { piece: page, at: origin })
  var members: List<List<Int>> = List.filled_by(page_count, page => [page])
  for pair in matches {
    // Pieces only merge across a match, and a match that's kept stays so, as a piece moves whole.
    invariant is_held_together(places, matches)

    var staying = places[pair.first].piece, moving = places[pair.second].piece
    if staying == moving { continue }
    var shift = gap_of(places, pair)
    if members[moving].size > members[staying].size {
      swap(edit staying, edit moving)
      shift = origin.minus(shift)
    }

    if is_refused(places, members[staying], members[moving], shift) { continue }
    spec before = places
    merge(edit places, edit members, staying, moving, shift)
    prove every each in matches {
      if is_kept(before, each) { is_kept(places, each) }
    }
  }

  places
}

fn place(pages: [Page], matches: [Match]) -> List<Place> {
  claim result.size == pages.size and is_held_together(result, matches)

  assemble(pages.size, matches, (places, staying, moving, shift) => {
    would_clash(pages, places, staying, moving, shift)
  })
}

fn place_by_offsets_alone(page_count: Int, matches: [Match]) -> List<Place> {
  assemble(page_count, matches, (_, _, _, _) => false)
}

// A match that doesn't fit, though its pages are in one piece, is part of a loop that doesn't
// close. Returns the pages of the shortest such loop for each.
fn open_loops(places: [Place], matches: [Match]) -> Map<Match, List<Int>> {
  edges = matches.filter(pair => fits(places, pair)).map(pair => (pair.first, pair.second))
  neighbors = graph.Network.undirected(places.size, edges) else panic("matches are between pages")
  lengths = List.filled(edges.size, u32(1))
  var loops = Map<Match, List<Int>>()
  for pair in matches {
    if fits(places, pair) or places[pair.first].piece != places[pair.second].piece { continue }
    path =
      neighbors.shortest_path(pair.second, pair.first, lengths) else panic("a piece is connected")
    loops[pair] = path.nodes.map(page => Int(page))
  }

  loops
}

fn involves(pair: Match, page: Int) -> Bool { pair.first == page or pair.second == page }

fn lost_evidence(page_count: Int, matches: [Match]) -> Int {
  places = place_by_offsets_alone(page_count, matches)
  matches.sum(pair => if fits(places, pair) { 0 } else { pair.evidence })
}

// A page that lost a line in the printer matches well both above and below, and would shift all the
// pages that are placed through it. Returns a few pages without which every loop closes.
fn find_suspects(page_count: Int, matches: [Match]) -> Set<Int> {
  var suspects = Set<Int>(), rest = matches.sorted_by(pair => -pair.evidence)
  loop {
    loops = open_loops(place_by_offsets_alone(page_count, rest), rest).values()
    shortest = loops.min_by(around => around.size) else return suspects

    // Choose the page whose removal helps most, or else the one that costs least to place last.
    costs = shortest.map(page => {
      others = rest.filter(pair => not involves(pair, page))
      own = rest.filter(pair => involves(pair, page))
      (lost_evidence(page_count, others), lost_evidence(page_count, others + own), page)
    })

    (_, _, suspect) = costs.min() else panic("a loop has pages")
    suspects.add(suspect)
    rest.retain(pair => not involves(pair, suspect))
  }
}

// Sorts the strongest matches first, and those of suspect pages last.
fn by_trust(matches: [Match], suspects: Set<Int>) -> List<Match> {
  claim every pair in result { matches.has(pair) }

  matches.sorted_by(pair => (suspects.has(pair.first) or suspects.has(pair.second), -pair.evidence))
}

pub fn Layout.new(pages: [Page], matches: [Match]) -> Layout {
  claim every join in result.joins { matches.has(join) }
  claim result.joins.size + result.rejections.size == matches.size
  claim result.places.size == pages.size

  // Each match that the places don't keep is reported, such as one in a loop that doesn't close.
  claim every pair in matches {
    result.joins.has(pair) != result.rejections.any(rejection => rejection.pair == pair)
  }

  // The sort is stable, so these two drafts break every tie in opposite ways. A match is used only
  // if it fits both.
  suspects = find_suspects(pages.size, matches)
  draft = place(pages, by_trust(matches, suspects))
  other_draft = place(pages, by_trust(matches.reversed(), suspects))
  undisputed = matches.filter(pair => fits(draft, pair) and fits(other_draft, pair))
  places = place(pages, by_trust(undisputed, suspects))

  // A loop is reported even if one of its pages ended up separate.
  by_offsets = place_by_offsets_alone(pages.size, by_trust(matches, suspects))
  loops = open_loops(by_offsets, matches)
  rejections = matches.filter(pair => not fits(places, pair)).map(pair => {
    reason: Reason = if loops.get(pair) is some(around) {
      :open_loop(around, gap_of(by_offsets, pair))
    } else if fits(draft, pair) != fits(other_draft, pair) {
      :tie
    } else {
      :clash
    }

    Rejection { pair, reason }
  })

  joins = matches.filter(pair => fits(places, pair))
  prove every pair in by_trust(undisputed, suspects) {
    if is_kept(places, pair) { joins.has(pair) }
  }

  Layout { places, joins, rejections }
}

// A page that has no join shares its piece with no other.
pub proof fn unjoined_page_is_alone(layout: Layout, page: Int) {
  require 0 <= page < layout.places.size
  require every join in layout.joins { join.first != page and join.second != page }
  claim every other, place in layout.places {
    other == page or place.piece != layout.places[page].piece
  }

  spec group: List<Int> = [page]
  prove every other: Int { group.has(other) == (other == page) }
}

// One step of a walk from page to page, along a join in either direction.
spec fn Layout.has_step(self, step: Match) -> Bool {
  any join in @joins {
    (join.first == step.first and join.second == step.second and join.offset == step.offset)
      or (join.first == step.second
        and join.second == step.first
        and join.offset.x == -step.offset.x
        and join.offset.y == -step.offset.y)
  }
}

spec fn Layout.has_walk(self, steps: [Match]) -> Bool {
  steps.size > 0
    and (every step in steps { @has_step(step) })
    and every i in 1..steps.size { steps[i - 1].second == steps[i].first }
}

proof fn walk_adds_up(layout: Layout, steps: [Match]) {
  require layout.has_walk(steps)

  spec start = layout.places[steps[0].first].at
  spec end = layout.places[steps[steps.size - 1].second].at
  claim steps.sum(step => step.offset.x) == end.x - start.x
  claim steps.sum(step => step.offset.y) == end.y - start.y

  if steps.size > 1 { walk_adds_up(layout, steps[..steps.size - 1]) }
}

// Around any loop of joined pages, however long, the offsets add up to nothing.
pub proof fn every_loop_closes(layout: Layout, steps: [Match]) {
  require layout.has_walk(steps), steps[0].first == steps[steps.size - 1].second
  claim steps.sum(step => step.offset.x) == 0 and steps.sum(step => step.offset.y) == 0

  walk_adds_up(layout, steps)
}
