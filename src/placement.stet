// Pages that are linked into pieces, and where each one lies in its piece.
import ./geometry { Point, origin }
import ./matching { Agreement, Match }
import ./printout { Page }

// Pages that are joined to each other share a piece. `at` is the page's top left character there.
pub data Place { piece: Int, at: Point }

// `members` has each piece's pages, and `links` the matches that brought them together.
pub type Placement {
  pub readonly places: List<Place>,
  members: List<List<Int>>,
  pub readonly links: List<Match>,
}
  claim lists_members(@places, @members)
  claim every link in @links { is_kept(@places, link) }
  claim is_held_together(@places, @links)

  // There's no other way to keep the links.
  claim every others: List<Place> {
    if every link in @links { is_kept(others, link) } { has_the_pieces(others, @places) }
  }

// The two pages lie exactly as far apart as their match says.
pub spec fn is_kept(places: [Place], pair: Match) -> Bool {
  0 <= pair.first < places.size
    and 0 <= pair.second < places.size
    and places[pair.first].piece == places[pair.second].piece
    and places[pair.second].at.x - places[pair.first].at.x == pair.offset.x
    and places[pair.second].at.y - places[pair.first].at.y == pair.offset.y
}

// One of the match's pages is in the group, and the other isn't.
pub spec fn crosses(pair: Match, group: [Int]) -> Bool {
  group.has(pair.first) != group.has(pair.second)
}

pub spec fn divides_no_piece(places: [Place], group: [Int]) -> Bool {
  every one in 0..places.size {
    every other in 0..places.size {
      if places[one].piece == places[other].piece { group.has(one) == group.has(other) }
    }
  }
}

// However a piece is divided, one of the links crosses the divide.
pub spec fn is_held_together(places: [Place], links: [Match]) -> Bool {
  every group: List<Int> {
    if every link in links { not crosses(link, group) } { divides_no_piece(places, group) }
  }
}

// Any two pages that share a piece in `places` do so in `others` too, and lie just as far apart.
pub spec fn has_the_pieces(others: [Place], places: [Place]) -> Bool {
  every one in 0..places.size {
    every other in 0..places.size {
      if one != other and places[one].piece == places[other].piece {
        one < others.size
          and other < others.size
          and others[one].piece == others[other].piece
          and others[other].at.x - others[one].at.x == places[other].at.x - places[one].at.x
          and others[other].at.y - others[one].at.y == places[other].at.y - places[one].at.y
      }
    }
  }
}

// `members` has each piece's pages, once each.
spec fn lists_members(places: [Place], members: [List<Int>]) -> Bool {
  members.size == places.size
    and (every page, place in places {
      0 <= place.piece < members.size and members[place.piece].has(page)
    })
    and every piece, pages in members {
      every i, page in pages {
        0 <= page < places.size
          and places[page].piece == piece
          and every j in 0..i { pages[j] != page }
      }
    }
}

// Every page starts as a piece of its own.
pub fn Placement.new(page_count: Size) -> Placement {
  claim result.places.size == page_count and result.links.is_empty()
  claim every page, place in result.places { place.piece == page }

  Placement {
    places: List.filled_by(page_count, page => Place { piece: page, at: origin }),
    members: List.filled_by(page_count, page => [page]),
    links: [],
  }
}

pub fn Placement.are_linked(self, one: Int, other: Int) -> Bool {
  @places[one].piece == @places[other].piece
}

// Returns how far the second page would have to move to be where the match puts it.
pub fn Placement.gap_of(self, pair: Match) -> Point {
  @places[pair.first].at.plus(pair.offset).minus(@places[pair.second].at)
}

pub fn Placement.fits(self, pair: Match) -> Bool {
  claim result == is_kept(@places, pair)

  @are_linked(pair.first, pair.second) and @gap_of(pair) == origin
}

// The match's pages are in one piece, but not where it puts them.
pub fn Placement.contradicts(self, pair: Match) -> Bool {
  @are_linked(pair.first, pair.second) and not @fits(pair)
}

// Compares two pages where they'd overlap if the other one moved by `shift`. Most don't at all.
fn Placement.compare(self, pages: [Page], one: Int, other: Int, shift: Point) -> Agreement? {
  offset = @places[other].at.plus(shift).minus(@places[one].at)
  area = matching.overlap(pages[one], pages[other], offset)
  if area.is_empty() { return none }
  matching.compare(pages[one], pages[other], offset, area)
}

// Compares the match's two pieces wherever they would overlap if it linked them.
pub fn Placement.would_clash(self, pages: [Page], pair: Match) -> Bool {
  shift = @gap_of(pair)
  var agreement = Agreement {}
  for one in @members[@places[pair.first].piece] {
    for other in @members[@places[pair.second].piece] {
      if @compare(pages, one, other, shift) is some(here) { agreement.add(here) }
    }
  }

  agreement.is_mostly_different()
}

// Counts the characters that differ where any two of a group's pages overlap.
pub fn Placement.differences_in(self, pages: [Page], group: [Int]) -> Int {
  var count = 0
  for index, one in group {
    for other in group[..index] {
      if not @are_linked(one, other) { continue }
      if @compare(pages, one, other, origin) is some(here) { count += here.different }
    }
  }

  count
}

// Moves all the pages of one piece into another.
fn merge(
  edit places: List<Place>,
  edit members: List<List<Int>>,
  staying: Int,
  moving: Int,
  shift: Point,
) {
  proved require lists_members(places, members) and staying != moving
  proved require 0 <= staying < members.size and 0 <= moving < members.size
  claim lists_members(places, members) and places.size == old places.size
  claim every page, was in old places {
    if was.piece == moving {
      is_moved(was, places[page], staying, shift)
    } else {
      places[page] == was
    }
  }

  moved = replace(edit members[moving], [])
  for index, page in moved {
    invariant every each, was in old places {
      if moved[..index].has(each) {
        is_moved(was, places[each], staying, shift)
      } else {
        places[each] == was
      }
    }

    places[page] = Place { piece: staying, at: places[page].at.plus(shift) }
  }

  members[staying].extend(moved)
}

spec fn is_moved(was: Place, now: Place, piece: Int, shift: Point) -> Bool {
  now.piece == piece and now.at.x == was.at.x + shift.x and now.at.y == was.at.y + shift.y
}

// Makes one piece of the match's two, unless they're one already.
pub fn Placement.link(edit self, pair: Match) {
  claim @places.size == old @places.size
  claim every link in @links { link == pair or (old @links).has(link) }

  claim (old self).contradicts(pair) or is_kept(@places, pair)

  // No other pieces are linked.
  claim every one, was in old @places {
    every other, also in old @places {
      if @places[one].piece == @places[other].piece and was.piece != also.piece {
        every piece in [was.piece, also.piece] {
          piece == (old @places)[pair.first].piece or piece == (old @places)[pair.second].piece
        }
      }
    }
  }

  // A match that's kept stays so, as a piece moves whole.
  claim every each: Match {
    if is_kept(old @places, each) { is_kept(@places, each) }
  }

  var staying = @places[pair.first].piece, moving = @places[pair.second].piece
  if staying == moving { return }
  var shift = @gap_of(pair)
  if @members[moving].size > @members[staying].size {
    swap(edit staying, edit moving)
    shift = origin.minus(shift)
  }

  merge(edit @places, edit @members, staying, moving, shift)
  @links.push(pair)
}
