// Tells map from margin by the pages that reach across a line, whatever it's printed in. They show
// a line of the map again, and they show something else where a page has its margin.
import ./geometry { Rect, Side, origin }
import ./matching { Match }
import ./printout { Page }

// A few specks are expected where a page has many. This many times as dense isn't chance.
const above_noise = 4

pub type Verdict = map | margin | unknown

// Each page's line at one depth from a side, and the characters that most of them have there.
pub data Band { side: Side, lines: List<Rect>, usual: List<Char> }

// What a neighbor shows where a page has its line. `weight` is how much that speaks for a margin.
table Sight    | weight: Int {
  no_ink       | -2
  same_line    | -2  // A frame may fall on a road, so this counts for less than another line.
  similar_line | 1   // It may be a frame on a boundary with junctions, or it may be misprinted.
  other_line   | 4
}

// `faults` is how many misprints it would take to explain the sight, if the line were map.
pub data Testimony { pair: Match, sight: Sight, faults: Int }

// One misprint may be counted twice, once from each of the pages that overlap there.
pub fn is_more_than_a_misprint(faults: Int) -> Bool { faults > 2 }

// Returns the part of the first page's line that the second page's map reaches across. It's
// limited to the cores, or the margins on the other sides would count against every line.
fn crossed_part(cores: [Rect], band: Band, pair: Match) -> Rect {
  line = band.lines[pair.first]
  inside = band.lines[pair.second].without(band.side, 1).edge(band.side)
  own = cores[pair.first].with_edge(band.side, line.edge(band.side))
  reach = cores[pair.second].with_edge(band.side, inside).moved(pair.offset)
  line.intersection(own).intersection(reach)
}

// Counts the places where the first page has the usual characters and the second doesn't. A smudge
// is one place however long it is, and a page's own misprints aren't among the usual characters.
fn places_that_differ(pages: [Page], band: Band, pair: Match, area: Rect) -> Int {
  own = pages[pair.first].chars_in(area)
  seen = pages[pair.second].chars_in(area.moved(origin.minus(pair.offset)))
  skipped = area.top_left().minus(band.lines[pair.first].top_left())
  usual = band.usual[skipped.x + skipped.y..]
  differences = List.filled_by(own.size, i => own[i] == usual[i] and own[i] != seen[i])
  differences.chunks_by(differs => differs).count(run => run[0])
}

fn stands_out(pages: [Page], cores: [Rect], pair: Match, area: Rect, places: Int) -> Bool {
  middle = cores[pair.first].intersection(cores[pair.second].moved(pair.offset))
  noise = matching.compare(pages[pair.first], pages[pair.second], pair.offset, middle).different
  places * middle.cell_count() >= above_noise * noise * area.cell_count()
}

// Returns none unless the second page reaches across the first one's line. `cores` are the parts of
// the pages that are known to be map.
pub fn testimony(pages: [Page], cores: [Rect], band: Band, pair: Match) -> Testimony? {
  area = crossed_part(cores, band, pair)
  if area.is_empty() { return none }
  agreement = matching.compare(pages[pair.first], pages[pair.second], pair.offset, area)
  if agreement.is_mostly_different() {
    return Testimony { pair, sight: :other_line, faults: agreement.different }
  }

  faults = places_that_differ(pages, band, pair, area)
  if faults > 0 and stands_out(pages, cores, pair, area, faults) {
    return Testimony { pair, sight: :similar_line, faults }
  }

  Testimony { pair, sight: if agreement.same > 0 { :same_line } else { :no_ink }, faults: 0 }
}

// A few of the neighbors may be false ones, so each counts as much as its evidence.
pub fn verdict(heard: [Testimony]) -> Verdict {
  if heard.sum(each => each.sight.weight * each.pair.evidence) > 0
      and is_more_than_a_misprint(heard.sum(each => each.faults)) {
    return :margin
  }

  if heard.any(each => each.sight is :same_line | :similar_line) { :map } else { :unknown }
}
