// Decides which pairs of pages overlap, and at what offset.
import ./geometry { Point, Rect, origin }
import ./landmarks { Landmark }
import ./printout { Page, blank }

// Two parcel numbers are enough, or one and two corners, or six corners.
pub const default_min_evidence = 6

// A match with less evidence than this isn't worth suggesting.
const min_weak_evidence = 2

// A landmark that's on more pages than this is commonplace.
const max_pages_per_landmark = 32

// Corners that are closer together than this count once, so a small symbol can't join pages.
const min_corner_gap = 3

// The steps and dashes of a slanted line stray up to this many cells from a true straight one.
const max_stray = 2

// `offset` is where the second page's top left character would be on the first page.
pub data Match { first: Int, second: Int, offset: Point, evidence: Int }

pub fn Match.reversed(self) -> Match {
  Match { ..self, first: @second, second: @first, offset: origin.minus(@offset) }
}

pub fn Match.involves(self, page: Int) -> Bool { @first == page or @second == page }

// Counts the places where two pages have the same ink, and those where they differ.
pub data Agreement { same: Int = 0, different: Int = 0 }

pub fn Agreement.add(edit self, other: Agreement) {
  @same += other.same
  @different += other.different
}

pub fn Agreement.count(edit self, one: Char, other: Char) {
  if one != other { @different += 1 } else if one != blank { @same += 1 }
}

// At least four characters in five agree, which leaves room for smudges and corrections.
pub fn Agreement.is_close(self) -> Bool { @same >= 4 * @different }

pub fn Agreement.is_mostly_different(self) -> Bool { @different > @same }

// Returns the part of the first page that the second one covers too.
pub fn overlap(first: Page, second: Page, offset: Point) -> Rect {
  claim every x: Int {
    every y: Int {
      result.has_cell(x, y)
        == (first.body.has_cell(x, y) and second.body.has_cell(x - offset.x, y - offset.y))
    }
  }

  first.body.intersection(second.body.moved(offset))
}

// The second page has another character where the first has its column x and line y.
pub spec fn differs_at(first: Page, second: Page, offset: Point, x: Int, y: Int) -> Bool {
  first.printed(x, y) != second.printed(x - offset.x, y - offset.y)
}

pub spec fn shares_ink_at(first: Page, second: Page, offset: Point, x: Int, y: Int) -> Bool {
  first.printed(x, y) != ' ' and not differs_at(first, second, offset, x, y)
}

pub spec fn differences(first: Page, second: Page, offset: Point, area: Rect) -> Int {
  range_list(area.top, area.bottom).sum(y => {
    range_list(area.left, area.right).count(x => differs_at(first, second, offset, x, y))
  })
}

pub spec fn shared_ink(first: Page, second: Page, offset: Point, area: Rect) -> Int {
  range_list(area.top, area.bottom).sum(y => {
    range_list(area.left, area.right).count(x => shares_ink_at(first, second, offset, x, y))
  })
}

// `there` is the same area on the second page.
pub proof fn reads_the_same(first: Page, second: Page, offset: Point, area: Rect, there: Rect) {
  require there.left == area.left - offset.x and there.right == area.right - offset.x
  require there.top == area.top - offset.y and there.bottom == area.bottom - offset.y
  claim if differences(first, second, offset, area) == 0 {
    first.reading_of(area) == second.reading_of(there)
  }

  if differences(first, second, offset, area) == 0 {
    prove range_list(area.top, area.bottom).map(y => first.row_in(area, y))
      == range_list(there.top, there.bottom).map(y => second.row_in(there, y))
  }
}

pub fn compare(first: Page, second: Page, offset: Point, area: Rect) -> Agreement {
  claim result.different == differences(first, second, offset, area)
  claim result.same == shared_ink(first, second, offset, area)
  claim result.same >= 0 and result.different >= 0
  claim result.same + result.different <= area.size()

  var agreement = Agreement {}
  for y in area.top..area.bottom {
    invariant agreement.different == range_list(area.top, y).sum(done => {
      range_list(area.left, area.right).count(x => differs_at(first, second, offset, x, done))
    })

    invariant agreement.same + agreement.different
      <= max(y - area.top, 0) * max(area.right - area.left, 0)

    spec above = agreement
    for x in area.left..area.right {
      invariant agreement.different
        == above.different
          + range_list(area.left, x).count(done => differs_at(first, second, offset, done, y))
      invariant agreement.same
        == above.same
          + range_list(area.left, x).count(done => shares_ink_at(first, second, offset, done, y))
      invariant agreement.same + agreement.different
        <= above.same + above.different + max(x - area.left, 0)

      point = Point { x, y }
      agreement.count(first.at(point), second.at(point.minus(offset)))
    }
  }

  agreement
}

data Sighting { key: u64, page: Int, at: Point }

// One of a page's landmarks, which another page shows too.
data Vote { page: Int, offset: Point, landmark: Landmark }

// Adds up the votes for one offset, which are in reading order.
fn evidence_of(votes: [Vote]) -> Int {
  var evidence = 0, corners = List<Point>()
  for spot in votes.chunks_by(vote => vote.landmark.at) {
    Landmark { at, kind, .. } = spot[0].landmark
    if kind is :corner {
      corners.retain(earlier => at.y - earlier.y < min_corner_gap)
      if corners.any(earlier => (at.x - earlier.x).abs() < min_corner_gap) { continue }
      corners.push(at)
    }

    evidence += kind.evidence
  }

  evidence
}

fn farthest_from(start: Point, spots: [Point]) -> Point {
  spots.max_by(spot => (spot.x - start.x).abs() + (spot.y - start.y).abs())
    else panic("there's a spot")
}

// Where the dashes of a slanted line meet its steps, they make bends of many shapes. If it's
// drawn with a digit, they make numbers such as 1-1 too.
fn is_one_straight_line(votes: [Vote]) -> Bool {
  digits = votes.filter_map(vote => vote.landmark.sole_digit)
  if digits.any(digit => digit != digits[0]) { return false }
  if digits.size + votes.count(vote => vote.landmark.is_bend) < votes.size { return false }
  spots = votes.map(vote => vote.landmark.at)
  start = farthest_from(spots[0], spots)
  along = farthest_from(start, spots).minus(start)
  spots.all(spot => {
    step = spot.minus(start)
    (step.x * along.y - step.y * along.x).abs() <= max_stray * max(along.x.abs(), along.y.abs())
  })
}

spec fn has_landmarks(landmarks_by_page: [List<Landmark>], page: Int) -> Bool {
  0 <= page < landmarks_by_page.size and landmarks_by_page[page].size > 0
}

spec fn both_have_landmarks(landmarks_by_page: [List<Landmark>], pair: Match) -> Bool {
  has_landmarks(landmarks_by_page, pair.first) and has_landmarks(landmarks_by_page, pair.second)
}

// A match by landmarks alone, and whether those are all on one line.
pub data Candidate { pair: Match, is_one_line: Bool }

// Returns each offset at which two pages share enough landmarks, whatever lies between those.
pub fn candidates(landmarks_by_page: [List<Landmark>], min_evidence: Int) -> List<Candidate> {
  claim every found in result { found.pair.evidence >= min_evidence }
  claim every found in result { both_have_landmarks(landmarks_by_page, found.pair) }

  var sightings = List<Sighting>()
  for page, found in landmarks_by_page {
    for landmark in found {
      sightings.push(Sighting { key: landmark.key, page, at: landmark.at })
    }
  }

  sightings.sort_by(sighting => sighting.key)
  prove every sighting in sightings { has_landmarks(landmarks_by_page, sighting.page) }

  var matches = List<Candidate>()
  for first, found in landmarks_by_page {
    invariant every each in matches { both_have_landmarks(landmarks_by_page, each.pair) }

    var votes = List<Vote>()
    for landmark in found {
      invariant every vote in votes {
        has_landmarks(landmarks_by_page, vote.page) and found.size > 0
      }

      for other in rare_sightings(sightings, landmark.key) {
        if other.page > first {
          votes.push(Vote { page: other.page, offset: landmark.at.minus(other.at), landmark })
        }
      }
    }

    votes.sort_by(vote => (vote.page, vote.offset.y, vote.offset.x))
    prove every vote in votes {
      has_landmarks(landmarks_by_page, vote.page) and found.size > 0
    }

    for group in votes.chunks_by(vote => (vote.page, vote.offset)) {
      evidence = evidence_of(group)
      if evidence < min_evidence or is_one_straight_line(group) { continue }
      pair = Match { first, second: group[0].page, offset: group[0].offset, evidence }
      is_one_line = group.all(vote => vote.landmark.at.y == group[0].landmark.at.y)
      matches.push(Candidate { pair, is_one_line })
    }
  }

  matches
}

// Looks a landmark up in sightings that are sorted by key. A commonplace one gives nothing.
fn rare_sightings(sightings: [Sighting], key: u64) -> [Sighting] {
  claim every sighting in result { sightings.has(sighting) }

  start = sightings.partition_point(sighting => sighting.key < key)
  nearest = sightings[start..].first_items(max_pages_per_landmark + 1)
  count = nearest.partition_point(sighting => sighting.key == key)
  nearest[..if count <= max_pages_per_landmark { count } else { 0 }]
}

// Counts the first page's numbers in an area that the second page has too, and those that it lacks.
pub fn compare_numbers(
  first: Page,
  second: Page,
  offset: Point,
  area: Rect,
  first_landmarks: [Landmark],
) -> Agreement {
  var numbers = Agreement {}
  for spot in first_landmarks.chunks_by(each => each.at) {
    label = spot[0].area()
    if not spot[0].is_number() or label.intersection(area) != label { continue }
    if compare(first, second, offset, label).different == 0 {
      numbers.same += 1
    } else {
      numbers.different += 1
    }
  }

  numbers
}

// `matches` are convincing. `weak` ones lack evidence, and their overlaps haven't been compared.
pub type Findings {
  landmarks_by_page: List<List<Landmark>>,
  pub readonly matches: List<Match>,
  pub readonly weak: List<Match>,
}

// The overlap has to agree as a whole. So do most of its numbers, because in a regular grid the
// lines agree anywhere.
pub fn Findings.overlap_agrees(self, pages: [Page], pair: Match) -> Bool {
  first = pages[pair.first]
  second = pages[pair.second]
  area = overlap(first, second, pair.offset)
  compare(first, second, pair.offset, area).is_close()
    and not compare_numbers(first, second, pair.offset, area, @landmarks_by_page[pair.first])
      .is_mostly_different()
}

// Returns where the first page has the most telling landmark that both pages show.
pub fn Findings.shared_spot(self, pair: Match) -> Point? {
  others = @landmarks_by_page[pair.second]
  shared = @landmarks_by_page[pair.first].filter(each => each.is_on(others, pair.offset))
  shared.min_by(each => -each.kind.evidence)?.at
}

// Neither page is featureless, and four fifths of the ink agrees where they overlap.
pub spec fn Match.is_convincing(self, pages: [Page]) -> Bool {
  first = pages.get(@first) else return false
  second = pages.get(@second) else return false
  not landmarks.is_featureless(first)
    and not landmarks.is_featureless(second)
    and if overlap(first, second, @offset) returns area {
      shared_ink(first, second, @offset, area) >= 4 * differences(first, second, @offset, area)
    }
}

// All that the pages share is one line, which is at the same line and columns of both. The empty
// lines before a page aren't counted, since they mustn't change the map.
fn Candidate.may_be_header(self, pages: [Page]) -> Bool {
  Match { first, second, offset, .. } = @pair
  @is_one_line and offset == Point { x: 0, y: pages[first].skipped - pages[second].skipped }
}

pub fn find(pages: [Page], min_evidence: Int = default_min_evidence) -> Findings {
  claim every pair in result.matches { pair.evidence >= min_evidence }
  claim every pair in result.matches { pair.is_convincing(pages) }

  landmarks_by_page = pages.map(page => landmarks.find(page))
  var weak = candidates(landmarks_by_page, min_weak_evidence)
    .filter(each => not each.may_be_header(pages))
    .map(each => each.pair)
  strong = weak.filter(pair => pair.evidence >= min_evidence)
  weak.retain(pair => pair.evidence < min_evidence)

  var found = Findings { landmarks_by_page, matches: [], weak }
  found.matches = strong.filter(pair => found.overlap_agrees(pages, pair))
  found
}
