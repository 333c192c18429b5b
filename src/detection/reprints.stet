// Tells which pages are prints of the same ground. Such pages repeat their map as well as their
// margins, so a line has to be on other ground too before it counts as repeated.
import graph
import ../geometry { Rect }
import ../landmarks { Landmark }
import ../matching { Match }
import ../printout { Page }

// Prints of the same ground have the same number in `by_page`. `related` are the grounds that share
// landmarks with another, as a stray page's doesn't.
pub type Grounds { by_page: List<Size>, related: Set<Size> }

// Any two pages of one style match corner on corner, by their margins. Two prints of one page also
// agree in the middle. One number there is enough, since a print may be damaged or out of date.
fn are_prints_of_one_page(
  pages: [Page],
  inks: [Rect],
  landmarks_by_page: [List<Landmark>],
  pair: Match,
) -> Bool {
  Match { first, second, offset, .. } = pair
  other = inks[second].moved(offset)
  if not inks[first].shares_a_corner(other) { return false }

  both = inks[first].hull(other)
  middle = both.middle()
  share_a_number = landmarks_by_page[first].any(each => {
    each.is_number() and middle.has(each.at) and each.is_on(landmarks_by_page[second], offset)
  })

  if share_a_number { return true }
  matching.compare(pages[first], pages[second], offset, middle).different == 0
    and matching.compare(pages[first], pages[second], offset, both).is_close()
}

// `inks` are the bounds of each page's ink.
pub fn Grounds.new(
  pages: [Page],
  inks: [Rect],
  landmarks_by_page: [List<Landmark>],
  candidates: [Match],
) -> Grounds {
  var same = graph.UnionFind.new()
  for pair in candidates {
    if are_prints_of_one_page(pages, inks, landmarks_by_page, pair) {
      _ = same.union(pair.first, pair.second)
    }
  }

  by_page = same.labels(pages.size)
  var related = Set<Size>()
  for pair in candidates {
    grounds = [by_page[pair.first], by_page[pair.second]]
    if grounds[0] != grounds[1] { related.extend(grounds) }
  }

  Grounds { by_page, related }
}

fn Grounds.shown_by(self, pages: [Int]) -> Set<Size> { Set.of(pages.map(page => @by_page[page])) }

pub fn Grounds.are_one(self, pages: [Int]) -> Bool { @shown_by(pages).size == 1 }

// Says whether these pages outnumber the others, if reprints and stray pages aren't counted.
pub fn Grounds.are_most(self, pages: [Int]) -> Bool {
  shown = @shown_by(pages)
  shown.size > @related.difference(shown).size
}
