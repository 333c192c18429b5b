// Tells map from margin by the pages that lie alongside a line. They show a parcel number at the
// same spot of the map. A number in a margin is at the same spot of each page, which is elsewhere.
import ../geometry { Point, Rect, Side, origin }
import ../landmarks
import ../matching { Match }
import ../printout { Page, text_of }

// `inks` are the bounds of each page's ink, and `by_page` has its candidate matches. Even a page
// that has lost a line is heard here, since it can only keep a line from being stripped.
pub type Alongside { inks: List<Rect>, by_page: List<List<Match>> }

pub fn Alongside.new(take inks: List<Rect>, candidates: [Match]) -> Alongside {
  var by_page = List.filled(inks.size, List<Match>())
  for pair in candidates {
    by_page[pair.first].push(pair)
    by_page[pair.second].push(pair.reversed())
  }

  Alongside { inks, by_page }
}

// Returns how much further along a side the second page begins. It's none for another print of the
// same page, even if that has another indent, or a line more or less.
fn Alongside.step(self, side: Side, pair: Match) -> Point? {
  one = @inks[pair.first]
  other = @inks[pair.second].moved(pair.offset)
  if side.has_rows() {
    if one.left == other.left or pair.offset.x == 0 { return none }
    return Point { x: other.left - one.left, y: 0 }
  }

  if one.top == other.top or one.bottom == other.bottom { return none }
  Point { x: 0, y: other.top - one.top }
}

// Returns the second page's line that falls on this line of the first.
fn line_beside(pages: [Page], side: Side, pair: Match, line: Rect) -> Rect {
  body = pages[pair.second].body
  moved = line.moved(origin.minus(pair.offset))
  body.intersection(
    if side.has_rows() {
      Rect { ..body, top: moved.top, bottom: moved.bottom }
    } else {
      Rect { ..body, left: moved.left, right: moved.right }
    }
  )
}

fn text_length(page: Page, line: Rect) -> Int { text_of(page.chars_in(line)).trim().char_count() }

fn Alongside.share_a_number(self, pages: [Page], side: Side, pair: Match, line: Rect) -> Bool {
  step = @step(side, pair) else return false
  first = pages[pair.first]
  second = pages[pair.second]
  there = line_beside(pages, side, pair, line)

  // If a narrower page ends where its neighbor does, so does a footer that's flush right.
  end_together = @inks[pair.first].right == @inks[pair.second].right + pair.offset.x
  if side.has_rows() and end_together and text_length(first, line) == text_length(second, there) {
    return false
  }

  // A margin that says the same thing every few columns may also have a number one step away.
  own = landmarks.numbers_in(first, line)
  shown = landmarks.numbers_in(second, there)
  own.any(number => {
    number.is_on(shown, pair.offset)
      and not number.is_on(own, step)
      and not number.is_on(shown, pair.offset.minus(step))
  })
}

// If a narrower page has its title centered, the titles match at an offset where the maps don't.
// One number that differs may be a misprint.
fn maps_differ(pages: [Page], pair: Match) -> Bool {
  first = pages[pair.first]
  second = pages[pair.second]
  overlap = matching.overlap(first, second, pair.offset)
  middle = overlap.middle()
  found = landmarks.numbers_in(first, middle)
  numbers = matching.compare_numbers(first, second, pair.offset, overlap, found)
  (numbers.is_mostly_different() and numbers.different > 1)
    or matching.compare(first, second, pair.offset, middle).is_mostly_different()
}

// Says whether a page alongside shows one of the line's parcel numbers at the same spot of the map.
pub fn Alongside.shows_a_number(self, pages: [Page], side: Side, page: Int, line: Rect) -> Bool {
  @by_page[page].any(
    pair => @share_a_number(pages, side, pair, line) and not maps_differ(pages, pair)
  )
}
