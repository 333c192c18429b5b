// Joins pages into pieces of map.
import ./canvas { Sheet }
import ./decision_line { Decision }
import ./decisions { Decisions }
import ./landmarks
import ./layout { Layout }
import ./matching { Match }
import ./placement { Place }
import ./printout { Page }
import ./suggestions { Suggestion }

// Pages that are joined to each other, or one that's joined to none. Its top left corner is 0, 0.
// `members` has the position of each sheet's page in the atlas.
pub data Piece { sheets: List<Sheet>, width: Size, height: Size, members: List<Int> = [] }

// The layout and the suggestions refer to pages by their positions in `pages`.
pub type Atlas {
  pub readonly pages: List<Page>,
  pub readonly layout: Layout,
  pub readonly pieces: List<Piece>,
  pub readonly suggestions: List<Suggestion>,
}
  claim @layout.places.size == @pages.size
  claim every piece in @pieces { piece.follows(@pages, @layout.places) and piece.is_uncut() }

  // Each page is in exactly one piece, and the largest piece is first.
  claim every page in 0..@pages.size { @pieces.count(piece => piece.members.has(page)) == 1 }
  claim every piece in @pieces { piece.sheets.size <= @pieces[0].sheets.size }

// The piece has the pages that the layout puts together, once each, and as far apart as it says.
pub spec fn Piece.follows(self, pages: [Page], places: [Place]) -> Bool {
  if @sheets.size != @members.size or @members.size == 0 or places.size != pages.size {
    return false
  }

  if any page in @members { not (0 <= page < pages.size) } { return false }

  first = places[@members[0]]
  (every page, place in places { @members.has(page) == (place.piece == first.piece) })
    and every i, page in @members {
      (every j in 0..i { @members[j] != page })
        and @sheets[i].page == pages[page]
        and @sheets[i].at.x - @sheets[0].at.x == places[page].at.x - first.at.x
        and @sheets[i].at.y - @sheets[0].at.y == places[page].at.y - first.at.y
    }
}

pub spec fn Piece.is_uncut(self) -> Bool {
  every sheet in @sheets { lies_within(sheet, 0, 0, @width, @height) }
}

spec fn lies_within(sheet: Sheet, left: Int, top: Int, right: Int, bottom: Int) -> Bool {
  left <= sheet.at.x + sheet.page.body.left
    and top <= sheet.at.y + sheet.page.body.top
    and sheet.at.x + sheet.page.body.right <= right
    and sheet.at.y + sheet.page.body.bottom <= bottom
}

// Returns the positions of each piece's pages.
fn members_by_piece(places: [Place]) -> List<List<Int>> {
  claim every members in result { is_one_piece(members, places) }
  claim every page in 0..places.size { result.count(members => members.has(page)) == 1 }

  var groups = Map<Int, List<Int>>()
  for index, place in places {
    invariant every piece, members in groups {
      members.size > 0 and every i, page in members {
        0 <= page < index and places[page].piece == piece and every j in 0..i { members[j] != page }
      }
    }

    invariant every page in 0..index {
      groups.get(places[page].piece) is some(members) and members.has(page)
    }

    invariant every page in 0..index { groups.values().count(members => members.has(page)) == 1 }

    groups.get_or_insert(place.piece, []).push(index)
  }

  groups.values()
}

spec fn is_one_piece(members: [Int], places: [Place]) -> Bool {
  members.size > 0
    and (every i, page in members {
      0 <= page < places.size and every j in 0..i { members[j] != page }
    })
    and every page, place in places {
      members.has(page) == (place.piece == places[members[0]].piece)
    }
}

// Moves the pages to the map's corner together.
fn Piece.of(members: [Int], pages: [Page], places: [Place]) -> Piece {
  proved require places.size == pages.size and is_one_piece(members, places)
  claim result.members == members and result.follows(pages, places) and result.is_uncut()

  placed = members.map(page => Sheet { page: pages[page], at: places[page].at })
  var bounds = placed[0].area()
  for index, sheet in placed {
    invariant every earlier in placed[..index] {
      lies_within(earlier, bounds.left, bounds.top, bounds.right, bounds.bottom)
    }

    bounds = bounds.hull(sheet.area())
  }

  sheets = placed.map(sheet => Sheet { ..sheet, at: sheet.at.minus(bounds.top_left()) })
  Piece { sheets, width: bounds.width(), height: bounds.height(), members }
}

fn Piece.contents(self) -> List<([List<Char>], Int, Int)> {
  @sheets
    .map(sheet => (sheet.page.rows[sheet.page.skipped..], sheet.area().top, sheet.area().left))
    .sorted()
}

// Prints of one page may be in different pieces, and their names mustn't decide which comes first.
fn Piece.reads_before(self, other: Piece) -> Bool {
  if @sheets.size != other.sheets.size { return @sheets.size > other.sheets.size }
  @contents() < other.contents()
}

spec fn is_alone_if_featureless(piece: Piece, decided: [Match]) -> Bool {
  every i, sheet in piece.sheets {
    if landmarks.is_featureless(sheet.page) {
      piece.sheets.size == 1
        or (piece.members.get(i) is some(page) and any join in decided { join.involves(page) })
    }
  }
}

proof fn featureless_is_alone(piece: Piece, pages: [Page], placed: Layout, i: Int) {
  require piece.follows(pages, placed.places),
    every used in placed.joins { used.is_convincing(pages) }
  require 0 <= i < piece.sheets.size
  claim if landmarks.is_featureless(piece.sheets[i].page) {
    piece.sheets.size == 1 or any join in placed.decided { join.involves(piece.members[i]) }
  }

  if landmarks.is_featureless(piece.sheets[i].page)
      and not any join in placed.decided { join.involves(piece.members[i]) } {
    layout.unjoined_page_is_alone(placed, piece.members[i])
  }
}

// The decisions have to be ones that were accepted for these pages.
pub fn join(
  take pages: List<Page>,
  min_evidence: Int = matching.default_min_evidence,
  written: [Decision] = [],
) -> Atlas {
  claim every used in result.layout.joins { used.evidence >= min_evidence }
  claim every used in result.layout.joins { used.is_convincing(result.pages) }
  claim is_permutation(result.pages, old pages)

  // A page with only blanks and straight lines stays separate, unless the user joins it.
  claim every piece in result.pieces { is_alone_if_featureless(piece, result.layout.decided) }

  // Every decision is kept exactly, and nothing else passes for one.
  claim every each in written {
    decisions.is_honored(each, result.pages, result.layout.places)
  }

  claim every used in result.layout.decided {
    written.any(each => decisions.asks_for(each, result.pages, used))
  }

  // There's a way for the pages to lie that keeps the decisions and all the suggestions too.
  claim any places: List<Place> {
    (every each in written { decisions.is_honored(each, result.pages, places) })
      and every each in result.suggestions {
        decisions.is_honored(:join(each.one, each.other), result.pages, places)
      }
  }

  // Sorting by content keeps the files' names and order, and any stray empty lines, from deciding
  // anything.
  pages.sort_by(page => (page.rows[page.skipped..], page.name[..]))
  decided = Decisions.of(written, pages)
  found = matching.find(pages, min_evidence)
  matches = found.matches.filter(pair => {
    not decided.alone.has(pair.first) and not decided.alone.has(pair.second)
  })

  layout = Layout(pages, matches, decided)
  suggested = suggestions.find(pages, found, layout.joins, decided)

  groups = members_by_piece(layout.places)
  var pieces = groups.map(members => Piece.of(members, pages, layout.places))
  spec unsorted = pieces
  prove unsorted.map(piece => piece.members) == groups
  prove every page in 0..pages.size { unsorted.count(piece => piece.members.has(page)) == 1 }
  pieces.sort_with((one, other) => one.reads_before(other))
  pieces.sort_by(piece => (-piece.sheets.size, -piece.width * piece.height))
  prove every piece in pieces { is_alone_if_featureless(piece, layout.decided) } by {
    prove every i in 0..piece.sheets.size {
      if landmarks.is_featureless(piece.sheets[i].page) {
        piece.sheets.size == 1 or any join in layout.decided { join.involves(piece.members[i]) }
      }
    } by {
      featureless_is_alone(piece, pages, layout, i)
    }
  }

  Atlas { pages, layout, pieces, suggestions: suggested }
}
