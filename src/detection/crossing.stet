// Tells map from margin by the pages that reach across a line, whatever it's printed in. They show
// a line of the map again, and they show something else where a page has its margin.
import ../geometry { Point, Rect, Side, origin }
import ../landmarks { Landmark }
import ../matching { Match }
import ../printout { Page }

// A few specks are expected where a page has many. This many times as dense isn't chance.
const above_noise = 4

// Several faults aren't specks on any page if there's more than one in this many cells.
const cells_per_speck = 20

const max_misprint = 4  // One misprint may change this many characters in a row.

pub type Verdict =
  | map
  | nearly_map  // The neighbors differ, but no more than misprints or a boundary's junctions would.
  | margin
  | unknown

// The second page of the pair reaches across this area of the first one's line.
pub data Crossing { pair: Match, area: Rect }

// Each page's line at one depth from a side, and the characters that most of them have there.
pub type Band {
  pub readonly lines: List<Rect>,
  pub readonly usual: List<Char>,
  pub readonly crossings: List<Crossing>,
}
  claim every each in @crossings {
    each.pair.evidence > 0
      and each.area.size() > 0
      and 0 <= each.pair.first < @lines.size
      and @lines[each.pair.first].encloses(each.area)
  }

pub spec fn Crossing.differences(self, pages: [Page]) -> Int {
  first = pages.get(@pair.first) else return 0
  second = pages.get(@pair.second) else return 0
  matching.differences(first, second, @pair.offset, @area)
}

pub spec fn Crossing.shared_ink(self, pages: [Page]) -> Int {
  first = pages.get(@pair.first) else return 0
  second = pages.get(@pair.second) else return 0
  matching.shared_ink(first, second, @pair.offset, @area)
}

// The neighbor has the very same characters, on more than four cells that aren't all blank.
pub spec fn Crossing.shows_the_line(self, pages: [Page]) -> Bool {
  @differences(pages) == 0 and @shared_ink(pages) > 0 and @area.size() > 4
}

// The neighbor differs on more than two cells, and either on most of them or on all the ink.
pub spec fn Crossing.shows_other_map(self, pages: [Page]) -> Bool {
  @differences(pages) > 2 and (2 * @differences(pages) > @area.size() or @shared_ink(pages) == 0)
}

// No neighbor differs from the page's line.
pub spec fn Band.is_undisputed_on(self, pages: [Page], page: Int) -> Bool {
  every each in @crossings {
    if each.pair.first == page { each.differences(pages) == 0 }
  }
}

// A neighbor shows the page's line, and none differs from it.
pub spec fn Band.is_shown_on(self, pages: [Page], page: Int) -> Bool {
  @is_undisputed_on(pages, page)
    and any each in @crossings { each.pair.first == page and each.shows_the_line(pages) }
}

// What a neighbor shows where a page has its line. `weight` is how much that speaks for a margin.
table Sight    | weight: Int {
  known_map    | -12  // It's much the same line, and it lies in what both pages know to be map.
  too_little   | -3   // The two agree, but on blanks or a few cells.
  same_line    | -3   // A frame may fall on a road, so this counts for less than another line.
  similar_line | 2    // It may be a frame on a boundary with junctions, or it may be misprinted.
  other_line   | 6
}

// A few of the neighbors may be false ones, so `trust` grows with their evidence. `faults` is how
// many misprints it would take to explain the sight, if the line were map.
pub data Testimony { page: Int, trust: Int, sight: Sight, faults: Int }

pub fn Testimony.shows_map(self) -> Bool { @sight is :known_map | :same_line and @faults == 0 }

pub spec fn Testimony.agrees(self) -> Bool {
  @sight is :known_map | :too_little | :same_line and @faults == 0
}

pub spec fn Testimony.contradicts(self) -> Bool { @sight is :other_line and @faults > 2 }

// What a testimony has to say if all the page's neighbors see the same thing.
pub spec fn Testimony.is_true_of(self, pages: [Page], band: Band) -> Bool {
  own = band.crossings.filter(each => each.pair.first == @page)
  own.size > 0
    and @trust > 0
    and @faults >= 0
    and (not band.is_undisputed_on(pages, @page) or @agrees())
    and (not band.is_shown_on(pages, @page) or @shows_map())
    and (not own.all(each => each.shows_other_map(pages)) or @contradicts())
    and (not own.all(each => each.shared_ink(pages) == 0 or each.shows_other_map(pages))
      or not @shows_map())
}

spec fn Testimony.reports(self, pages: [Page], crossing: Crossing) -> Bool {
  @page == crossing.pair.first
    and @trust > 0
    and @faults >= 0
    and (@sight is not :too_little or @faults == 0)
    and (crossing.differences(pages) != 0 or @agrees())
    and (not crossing.shows_the_line(pages) or @shows_map())
    and (not crossing.shows_other_map(pages) or @contradicts())
    and (crossing.shared_ink(pages) != 0 or not @shows_map())
}

// One misprint may be counted twice, once from each of the pages that overlap there.
pub fn is_more_than_a_misprint(faults: Int) -> Bool { faults > 2 }

// A frame makes corners with the boundaries that touch it, so a corner's area is inside out. A hull
// of those ends one line short of them. A frame's letters may run into either end of a label.
fn inner_area(landmark: Landmark) -> Rect {
  Point { x, y } = landmark.at
  if landmark.kind is :corner { return Rect { left: x + 1, top: y + 1, right: x, bottom: y } }
  middle = x + landmark.width / 2
  Rect { left: middle, top: y, right: middle + 1, bottom: y + 1 }
}

// Returns the part of each page that's known to be map. In a regular estate nothing is
// `unrepeated`, so the landmarks that neighbors share are taken in too.
pub fn known_map(
  unrepeated: [Rect],
  landmarks_by_page: [List<Landmark>],
  neighbors: [Match],
) -> List<Rect> {
  var known = unrepeated.map(part => if part.is_empty() { none } else { some(part) })
  for pair in neighbors {
    for landmark in landmarks_by_page[pair.first] {
      area = inner_area(landmark)
      if known[pair.first] is some(so_far) and so_far.has(area.top_left()) { continue }
      if not landmark.is_on(landmarks_by_page[pair.second], pair.offset) { continue }
      known[pair.first] = area.hull(known[pair.first] else area)
    }
  }

  List.filled_by(unrepeated.size, i => known[i] else unrepeated[i])
}

// Returns part of a line that runs along the seam between two pages, and that both show. Its ends
// are left out, since the margins on the other sides are there.
fn seam_of(pages: [Page], inks: [Rect], pair: Match) -> Rect? {
  ink = inks[pair.first]
  overlap = ink.intersection(inks[pair.second].moved(pair.offset))
  if overlap.is_empty() { return none }

  middle = overlap.middle()
  (strip, side, count) = if overlap.height() * ink.width() < overlap.width() * ink.height() {
    (Rect { ..overlap, left: middle.left, right: middle.right }, Side.top, overlap.height())
  } else {
    (Rect { ..overlap, top: middle.top, bottom: middle.bottom }, Side.left, overlap.width())
  }

  shown = List.filled_by(count, depth => strip.line(side, depth)).filter(line => {
    agreement = matching.compare(pages[pair.first], pages[pair.second], pair.offset, line)
    agreement.same > 0 and agreement.different == 0
  })

  // A line of margin that agrees by chance would be the first or the last.
  shown.get(shown.size / 2)
}

// Pages that the user joined may share no landmark. Each is then known to be map from its middle as
// far as a line that both show. `inks` are the bounds of each page's ink.
pub fn extend_to_seams(edit known: [Rect], pages: [Page], inks: [Rect], joins: [Match]) {
  for join in joins {
    seam = seam_of(pages, inks, join) else continue
    for (page, line) in [(join.first, seam), (join.second, seam.moved(origin.minus(join.offset)))] {
      area = inks[page].middle().hull(line)
      known[page] = if known[page].is_empty() { area } else { known[page].hull(area) }
    }
  }
}

fn common_part(known: [Rect], pair: Match) -> Rect {
  known[pair.first].intersection(known[pair.second].moved(pair.offset))
}

// Numbers that a frame cuts short can match at a false offset, where the rest of the map doesn't.
pub fn can_be_trusted(pages: [Page], known: [Rect], pair: Match) -> Bool {
  matching.compare(pages[pair.first], pages[pair.second], pair.offset, common_part(known, pair))
    .is_close()
}

// Says whether two pages have the same ink on the first one's line, as far as it runs along what
// both know to be map.
pub fn agree_beside_map(pages: [Page], known: [Rect], side: Side, pair: Match, line: Rect) -> Bool {
  area = line.intersection(common_part(known, pair).with_edge(side, line.edge(side)))
  agreement = matching.compare(pages[pair.first], pages[pair.second], pair.offset, area)
  agreement.same > 0 and agreement.different == 0
}

// Returns the part of the first page's line that the second page's map reaches across. It's
// limited to the known map, or the margins on the other sides would count against every line.
fn crossed_part(known: [Rect], side: Side, line: Rect, innermost: [Rect], pair: Match) -> Rect {
  claim line.encloses(result)

  inside = innermost[pair.second].without(side, 1).edge(side)
  own = known[pair.first].with_edge(side, line.edge(side))
  reach = known[pair.second].with_edge(side, inside).moved(pair.offset)
  line.intersection(own).intersection(reach)
}

pub spec fn have_evidence(neighbors: [Match]) -> Bool {
  every pair in neighbors { pair.evidence > 0 }
}

// `innermost` are the last lines of the same stroke, which differ if it's several lines thick.
pub fn Band.new(
  side: Side,
  take lines: List<Rect>,
  innermost: [Rect],
  usual: [Char],
  known: [Rect],
  neighbors: [Match],
) -> Band {
  proved require have_evidence(neighbors)
  claim result.lines == old lines and result.usual == usual

  var crossings = List<Crossing>()
  for pair in neighbors {
    area = crossed_part(known, side, lines[pair.first], innermost, pair)
    if not area.is_empty() { crossings.push(Crossing { pair, area }) }
  }

  Band { lines, usual, crossings }
}

// Counts the misprints that it would take for the second page to lack the usual characters where
// the first has them. The first page's own misprints aren't among those, so they don't count.
fn count_faults(pages: [Page], band: Band, pair: Match, area: Rect) -> Int {
  claim result >= 0
  claim if (Crossing { pair, area }).differences(pages) == 0 { result == 0 }

  own = pages[pair.first].chars_in(area)
  there = area.moved(origin.minus(pair.offset))
  seen = pages[pair.second].chars_in(there)
  proof matching.reads_the_same(pages[pair.first], pages[pair.second], pair.offset, area, there)
  skipped = area.top_left().minus(band.lines[pair.first].top_left())
  usual = band.usual[skipped.x + skipped.y..]
  differences = List.filled_by(own.size, i => own[i] == usual[i] and own[i] != seen[i])
  runs = differences.chunks_by(differs => differs)
  runs.sum(run => if run[0] { run.size.ceil_div(max_misprint) } else { 0 })
}

// Says whether a line's faults are too many to be specks, of which the middle of the overlap has
// its share.
fn stands_out(pages: [Page], pair: Match, middle: Rect, area: Rect, faults: Int) -> Bool {
  noise = matching.compare(pages[pair.first], pages[pair.second], pair.offset, middle).different
  (faults > 1 and cells_per_speck * faults > area.cell_count())
    or faults * middle.cell_count() >= above_noise * noise * area.cell_count()
}

// Returns what the second page shows in an area of the first one's line, and the faults there.
fn compare(pages: [Page], known: [Rect], band: Band, pair: Match, area: Rect) -> (Sight, Int) {
  agreement = matching.compare(pages[pair.first], pages[pair.second], pair.offset, area)
  faults = count_faults(pages, band, pair, area)

  // On a line with little ink, a smudge may differ from more of it than agrees.
  is_smudge = agreement.same > 0
    and 2 * agreement.different <= area.cell_count()
    and not is_more_than_a_misprint(faults)
  if agreement.is_mostly_different() and not is_smudge { return (:other_line, agreement.different) }
  if agreement.same == 0 { return (:too_little, 0) }

  middle = common_part(known, pair)
  if agreement.is_close() and not area.intersection(middle).is_empty() { return (:known_map, 0) }

  // A few cells of a frame may well agree with a boundary.
  if area.cell_count() <= max_misprint { return (:too_little, 0) }
  is_similar = faults > 0 and stands_out(pages, pair, middle, area, faults)
  (if is_similar { :similar_line } else { :same_line }, faults)
}

fn testimony_on(pages: [Page], known: [Rect], band: Band, crossing: Crossing) -> Testimony {
  proved require crossing.pair.evidence > 0 and crossing.area.size() > 0
  claim result.reports(pages, crossing)

  Crossing { pair, area } = crossing
  (sight, faults) = compare(pages, known, band, pair, area)
  Testimony { page: pair.first, trust: pair.evidence * area.cell_count(), sight, faults }
}

// Only a page's best neighbor is heard, since one smudge may hide all that a diagonal neighbor has
// of the line. But blanks say nothing against another neighbor that shows the rest of it.
fn best_of(heard: [Testimony]) -> Testimony {
  claim any each in heard {
    result == each
      or (each.sight is :too_little
        and heard.any(other => other.shows_map())
        and result == Testimony { ..each, sight: :same_line })
  }

  claim if heard.any(each => each.shows_map()) { result.sight is not :too_little }

  best = heard.max_by(each => (each.trust, -each.sight.weight, -each.faults))
    else panic("a listed page was heard")
  is_shown = best.sight is :too_little and heard.any(each => each.shows_map())
  if is_shown { Testimony { ..best, sight: :same_line } } else { best }
}

pub spec fn are_true_of(heard: [Testimony], pages: [Page], band: Band) -> Bool {
  (every testimony in heard { testimony.is_true_of(pages, band) })
    and every each in band.crossings { heard.any(testimony => testimony.page == each.pair.first) }
}

// Returns a testimony for each page that a neighbor reaches across.
pub fn testimonies(pages: [Page], known: [Rect], band: Band) -> List<Testimony> {
  claim are_true_of(result, pages, band)
  claim result.is_empty() == band.crossings.is_empty()
  claim if band.crossings.all(each => each.shows_other_map(pages)) {
    result.all(each => each.contradicts())
  }

  all = band.crossings.map(each => testimony_on(pages, known, band, each))
  groups = all.group_by(testimony => testimony.page)
  prove every page, heard in groups { is_all_on(page, heard, pages, band) }
  groups.map((page, heard) => {
    best = best_of(heard)
    prove best.page == page and best.is_true_of(pages, band)
    best
  })
}

spec fn is_all_on(page: Int, heard: [Testimony], pages: [Page], band: Band) -> Bool {
  heard.size > 0
    and (every testimony in heard {
      testimony.page == page and any each in band.crossings { testimony.reports(pages, each) }
    })
    and every each in band.crossings {
      if each.pair.first == page {
        any testimony in heard { testimony.reports(pages, each) }
      }
    }
}

// The pages decide together, since a misprint is on one of them and a margin is on all.
pub fn verdict(heard: [Testimony]) -> Verdict {
  proved require every each in heard { each.trust > 0 and each.faults >= 0 }
  claim if heard.all(each => each.agrees()) {
    result is :map | :unknown and (result is :map or not heard.any(each => each.shows_map()))
  }

  claim if heard.all(each => each.contradicts()) {
    result == if heard.is_empty() { Verdict.unknown } else { Verdict.margin }
  }

  weight = heard.sum(each => each.sight.weight * each.trust)
  faults = heard.sum(each => each.faults)
  if weight > 0 and is_more_than_a_misprint(faults) { return :margin }
  if heard.all(each => each.sight is :too_little | :other_line) { return :unknown }
  if weight > 0 { :nearly_map } else { :map }
}
