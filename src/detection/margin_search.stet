// Finds the headers, footers, frames and rulers that pages repeat.
//
// Repetition isn't enough to go by, since a regular grid repeats too. But a line of the map shows
// up again on the page that overlaps it, and a line of the margin doesn't. If the pages that
// reach across a line don't settle it, a parcel number that a page alongside shows makes it map.
// The rest is guessed, from the line's look and from the pages alongside it.
import graph
import ../geometry { Point, Rect, Side }
import ../landmarks
import ../margins
import ../matching { Agreement, Match }
import ../placement { Placement }
import ../printout { Page, are_cut_from }
import ./alongside { Alongside }
import ./blanks { blank_depth, has_ink, ink_bounds }
import ./crossing { Band, Testimony, Verdict, have_evidence, is_more_than_a_misprint }
import ./extra_lines
import ./looks { Look, are_alike, look_of }
import ./padding { strip_padding }
import ./repetition {
  Repeat, has_all_lines, has_line, has_margin, line_at, max_varying, repeats_on,
}
import ./reprints { Grounds }

// The page still has all the ink of the line that `was` had at this depth.
spec fn keeps_line(page: Page, was: Page, side: Side, depth: Int) -> Bool {
  if line_at(was, side, depth) returns line { page.keeps(line) }
}

spec fn is_rid_of_line(page: Page, was: Page, side: Side, depth: Int) -> Bool {
  if line_at(was, side, depth) returns line { page.is_rid_of(line) }
}

// The page has lost no more than `count` lines, and all of those if it has the margin.
spec fn is_stripped(page: Page, was: Page, side: Side, margin: [Repeat], count: Int) -> Bool {
  page.is_cut_from(was)
    and (every depth: Size {
      if depth >= count { keeps_line(page, was, side, depth) }
    })
    and every depth in 0..count {
      if has_all_lines(was, side, margin) { is_rid_of_line(page, was, side, depth) }
    }
}

fn strip_page(edit page: Page, side: Side, margin: [Repeat], count: Size) {
  claim is_stripped(page, old page, side, margin, count)

  if count > 0 and has_margin(page, side, margin) {
    margins.strip_side(edit page, side, blank_depth(page, side) + count)
  }
}

// Strips the pages that have the margin, which leaves a stray page whole. A page that's in `limits`
// loses no more than that many lines.
fn strip_margin(edit pages: [Page], side: Side, margin: [Repeat], limits: Map<Int, Size> = Map()) {
  claim every index, was in old pages {
    is_stripped(
      pages[index],
      was,
      side,
      margin,
      min(margin.size, limits.get(index) else margin.size),
    )
  }

  for index, edit page in pages {
    strip_page(edit page, side, margin, min(margin.size, limits.get(index) else margin.size))
  }
}

fn are_corner_on_corner(inks: [Rect], pair: Match) -> Bool {
  inks[pair.first].shares_a_corner(inks[pair.second].moved(pair.offset))
}

// Returns the pairs of pages that seem to overlap, each in both directions. Two headers also share
// landmarks, but at an offset that puts a corner of one page on the same corner of the other.
fn likely_neighbors(pages: [Page], cores: [Rect], candidates: [Match]) -> List<Match> {
  claim if have_evidence(candidates) { have_evidence(result) }

  bounds = pages.map(page => ink_bounds(page))
  apart = candidates.filter(pair => not are_corner_on_corner(bounds, pair))

  offsets = Set.of(apart.map(pair => (pair.first, pair.second, pair.offset)))
  var neighbors = List<Match>()
  for pair in apart {
    // If they also match a line higher or lower, one has lost or doubled a line, and neither offset
    // holds for the whole page.
    nearby = [Point { x: 0, y: -1 }, Point { x: 0, y: 1 }].map(step => pair.offset.plus(step))
    if nearby.any(offset => offsets.has((pair.first, pair.second, offset))) { continue }

    middle = cores[pair.first].intersection(cores[pair.second].moved(pair.offset))
    agreement = matching.compare(pages[pair.first], pages[pair.second], pair.offset, middle)
    if agreement.is_mostly_different() { continue }
    neighbors.push(pair)
    neighbors.push(pair.reversed())
  }

  neighbors
}

// Leaves out the matches that the user's joins overrule.
fn not_overruled(page_count: Size, candidates: [Match], joins: [Match]) -> List<Match> {
  claim every pair in result { candidates.has(pair) }

  var joined = Placement(page_count)
  for join in joins { joined.link(join) }
  candidates.filter(pair => not joined.contradicts(pair))
}

// Adds the user's joins in both directions. One that isn't there yet counts as much as a match that
// is just convincing.
fn with_joins(take neighbors: List<Match>, joins: [Match]) -> List<Match> {
  claim if have_evidence(old neighbors) { have_evidence(result) }

  listed = Set.of(neighbors.map(pair => (pair.first, pair.second)))
  for join in joins {
    if listed.has((join.first, join.second)) { continue }
    pair = Match { ..join, evidence: matching.default_min_evidence }
    neighbors.extend([pair, pair.reversed()])
  }

  neighbors
}

// What's found out about the pages before any is stripped. `trusted` neighbors agree on the parts
// that are `known` to be map. `cores` and `guessed_neighbors` are only for the guess.
type Findings {
  known: List<Rect>,
  trusted: List<Match>,
  alongside: Alongside,
  cores: List<Rect>,
  guessed_neighbors: List<Match>,
}
  claim have_evidence(@trusted)

fn band_at(pages: [Page], found: Findings, side: Side, repeats: [Repeat], depth: Int) -> Band {
  claim result.lines.size == pages.size and result.usual == repeats[depth].chars
  claim every index, page in pages {
    if line_at(page, side, depth) returns line { result.lines[index] == line }
  }

  usual = repeats[depth].chars
  is_stroke = usual.all(char => char == usual[0])
  var last = depth
  while is_stroke and last + 1 < repeats.size and repeats[last + 1].chars == usual { last += 1 }
  lines = pages.map(page => line_at(page, side, depth))
  Band(side, lines, pages.map(page => line_at(page, side, last)), usual, found.known, found.trusted)
}

// The least and the most that a side's margin may take of its repeated lines. `by_page` has the
// depth where the map begins on a page that lacks some of them.
data Limits { least: Int, most: Int, by_page: Map<Int, Size> }

// Most pages repeat a line with ink at this depth, and this page's line is like it.
spec fn has_repeat(pages: [Page], side: Side, depth: Int, repeat: Repeat, page: Int) -> Bool {
  repeat.has_ink()
    and 0 <= page < pages.size
    and if has_line(pages[page], side, depth, repeat) returns is_alike { is_alike }
}

// No neighbor differs from any page's line, and one shows it on a page that has the repeated line.
spec fn is_shown_as_map(pages: [Page], band: Band, side: Side, depth: Int, repeat: Repeat) -> Bool {
  (every each in band.crossings { each.differences(pages) == 0 }) and any each in band.crossings {
    each.shows_the_line(pages) and has_repeat(pages, side, depth, repeat, each.pair.first)
  }
}

// The page has a line of its own there, which its neighbors show.
spec fn is_own_map(pages: [Page], band: Band, page: Int) -> Bool {
  0 <= page < min(pages.size, band.lines.size)
    and band.is_shown_on(pages, page)
    and not pages[page].reading_of(band.lines[page]).is_prefix_of(band.usual)
}

// Every neighbor that reaches across the line shows other map there. If the line is blank on most
// pages, it's enough that none shows any of its ink. If it varies, one has to reach across it.
spec fn is_unconfirmed(pages: [Page], band: Band, repeat: Repeat) -> Bool {
  is_padding = repeat.look is not :varying and not repeat.has_ink()
  (repeat.look is not :varying or band.crossings.size > 0) and every each in band.crossings {
    each.shows_other_map(pages) or (is_padding and each.shared_ink(pages) == 0)
  }
}

// Neighbors reach across the repeated line, and show other map there and on the lines outside it.
spec fn is_shown_as_margin(
  pages: [Page],
  found: Findings,
  side: Side,
  repeats: [Repeat],
  depth: Int,
) -> Bool {
  0 <= depth < repeats.size
    and (every outer in 0..depth + 1 {
      if band_at(pages, found, side, repeats, outer) returns band {
        is_unconfirmed(pages, band, repeats[outer])
      }
    })
    and if band_at(pages, found, side, repeats, depth) returns band {
      any each in band.crossings {
        has_repeat(pages, side, depth, repeats[depth], each.pair.first)
      }
    }
}

// On some page, a neighbor reaches across the line at this depth.
spec fn is_crossed(
  pages: [Page],
  found: Findings,
  side: Side,
  repeats: [Repeat],
  depth: Int,
) -> Bool {
  0 <= depth < repeats.size
    and if band_at(pages, found, side, repeats, depth) returns band { band.crossings.size > 0 }
}

spec fn Limits.spare(
  self,
  pages: [Page],
  found: Findings,
  side: Side,
  repeats: [Repeat],
  depth: Int,
) -> Bool {
  if not (0 <= depth < repeats.size) { return true }
  if band_at(pages, found, side, repeats, depth) returns band {
    (not is_shown_as_map(pages, band, side, depth, repeats[depth]) or @most <= depth)
      and every page in 0..pages.size {
        if is_own_map(pages, band, page) { @by_page.get(page) is some(limit) and limit <= depth }
      }
  }
}

// Returns the verdict of the pages that have the repeated line.
fn verdict_on(
  pages: [Page],
  band: Band,
  testimonies: [Testimony],
  side: Side,
  depth: Int,
  repeat: Repeat,
) -> Verdict {
  proved require crossing.are_true_of(testimonies, pages, band)
  claim if is_shown_as_map(pages, band, side, depth, repeat) { result is :map }
  claim if testimonies.size == 0 { result is :unknown }
  claim if every each in band.crossings { each.shows_other_map(pages) } {
    result is :margin | :unknown
      and (result is :margin or not any each in band.crossings {
        has_repeat(pages, side, depth, repeat, each.pair.first)
      })
  }

  heard = testimonies.filter(testimony => has_line(pages[testimony.page], side, depth, repeat))
  prove every each in band.crossings {
    if has_repeat(pages, side, depth, repeat, each.pair.first) {
      heard.any(testimony => testimony.page == each.pair.first)
    }
  }

  crossing.verdict(heard)
}

// Notes the depth for each page that has something else than the usual line, which is map. The
// usual line is judged on all pages together, since on one it may fall on a road.
fn note_own_map(
  edit by_page: Map<Int, Size>,
  pages: [Page],
  band: Band,
  testimonies: [Testimony],
  depth: Size,
) {
  proved require crossing.are_true_of(testimonies, pages, band)
  claim every page, limit in old by_page { by_page.get(page) == limit }
  claim every page, limit in by_page {
    (old by_page).get(page) == limit
      or (limit == depth and testimonies.any(each => each.shows_map()))
  }

  claim every page in 0..pages.size {
    if is_own_map(pages, band, page) { by_page.has(page) }
  }

  for index, testimony in testimonies {
    invariant every earlier in testimonies[..index] {
      if is_own_map(pages, band, earlier.page) { by_page.has(earlier.page) }
    }

    line = pages[testimony.page].chars_in(band.lines[testimony.page])
    if line != band.usual.first_items(line.size) and testimony.shows_map() {
      _ = by_page.get_or_insert(testimony.page, depth)
    }
  }
}

// Goes inward until the pages that reach across a line show that it's map.
fn depth_limits(pages: [Page], found: Findings, side: Side, repeats: [Repeat]) -> Limits {
  claim 0 <= result.least <= result.most <= repeats.size
  claim result.least == 0 or is_crossed(pages, found, side, repeats, result.least - 1)
  claim every depth in 0..result.most { result.spare(pages, found, side, repeats, depth) }
  claim every depth in 0..repeats.size {
    if is_shown_as_margin(pages, found, side, repeats, depth) {
      result.least > depth and every _, limit in result.by_page { limit > depth }
    }
  }

  var limits = Limits { least: 0, most: repeats.size, by_page: Map() }
  for depth, repeat in repeats {
    invariant every _, limit in limits.by_page { limit < depth }
    invariant limits.least == 0 or is_crossed(pages, found, side, repeats, limits.least - 1)
    invariant every done in 0..depth {
      if band_at(pages, found, side, repeats, done) returns band {
        not is_shown_as_map(pages, band, side, done, repeats[done])
          and every page in 0..pages.size {
            if is_own_map(pages, band, page) {
              limits.by_page.get(page) is some(limit) and limit <= done
            }
          }
      }
    }

    invariant every inner in 0..repeats.size {
      if is_shown_as_margin(pages, found, side, repeats, inner) {
        (inner >= depth or limits.least > inner)
          and every _, limit in limits.by_page { limit > inner }
      }
    }

    band = band_at(pages, found, side, repeats, depth)
    testimonies = crossing.testimonies(pages, found.known, band)
    note_own_map(edit limits.by_page, pages, band, testimonies, depth)
    prove if is_unconfirmed(pages, band, repeat) { not testimonies.any(each => each.shows_map()) }

    // A line that varies is only stripped along with a repeated one further in.
    if repeat.look is :varying {
      limits.most = min(limits.most, depth)
      if crossing.verdict(testimonies) is not :margin { break }
    }

    if not repeat.has_ink() { continue }
    match verdict_on(pages, band, testimonies, side, depth, repeat) {
      :margin => {
        limits.least = depth + 1
        limits.most = repeats.size
      }
      :map => {
        limits.most = min(limits.most, depth)
        break
      }

      // A straight line may be a frame that falls on a boundary, so that's left to the guess.
      :nearly_map if repeat.look is not :rule | :frame => limits.most = min(limits.most, depth)
      :nearly_map | :unknown => {}
    }
  }

  limits
}

// Gives pages the same number if their lines are parts of one line of the map.
fn lined_up(lines: [Rect], neighbors: [Match], side: Side) -> List<Size> {
  claim result.size == lines.size

  var same = graph.UnionFind.new()
  for pair in neighbors {
    if lines[pair.first].edge(side) == lines[pair.second].moved(pair.offset).edge(side) {
      _ = same.union(pair.first, pair.second)
    }
  }

  same.labels(lines.size)
}

// A page alongside shows one of the parcel numbers on this page's line, at the same spot.
spec fn is_numbered(pages: [Page], found: Findings, side: Side, depth: Int, page: Int) -> Bool {
  0 <= page < pages.size
    and if line_at(pages[page], side, depth) returns line {
      if found.alongside.shows_a_number(pages, side, page, line) returns is_shown { is_shown }
    }
}

// The repeated line has ink, and this page's line isn't like it.
spec fn lacks_repeat(pages: [Page], side: Side, depth: Int, repeat: Repeat, page: Int) -> Bool {
  repeat.has_ink() and not has_repeat(pages, side, depth, repeat, page)
}

// The pages that a line with a shared number runs through, and whether it's the repeated line.
data Numbered { pages: List<Int>, is_repeated: Bool }

// If the neighbors have shown that the repeated line `is_margin`, only other lines are looked at.
fn numbered_at(
  pages: [Page],
  found: Findings,
  side: Side,
  depth: Int,
  repeat: Repeat,
  is_margin: Bool,
) -> Numbered {
  claim if is_margin {
    not result.is_repeated
      and every page in result.pages { lacks_repeat(pages, side, depth, repeat, page) }
  }

  claim every page in 0..pages.size {
    if not is_margin and is_numbered(pages, found, side, depth, page) {
      result.pages.has(page)
        and (result.is_repeated or not has_repeat(pages, side, depth, repeat, page))
    }
  }

  lines = pages.map(page => line_at(page, side, depth))
  runs = lined_up(lines, found.trusted, side)
  var repeated = Set<Size>(), numbered = Set<Size>()
  for page, run in runs {
    invariant every done in 0..page {
      repeated.has(runs[done]) or not has_repeat(pages, side, depth, repeat, done)
    }

    if has_line(pages[page], side, depth, repeat) { repeated.add(run) }
  }

  for page, run in runs {
    invariant every each in numbered {
      not is_margin or (repeat.has_ink() and not repeated.has(each))
    }

    invariant every done in 0..page {
      if not is_margin and is_numbered(pages, found, side, depth, done) { numbered.has(runs[done]) }
    }

    if is_margin and (repeated.has(run) or not repeat.has_ink()) { continue }
    if found.alongside.shows_a_number(pages, side, page, lines[page]) { numbered.add(run) }
  }

  Numbered {
    pages: List.filled_by(pages.size, page => page).filter(page => numbered.has(runs[page])),
    is_repeated: numbered.has_any(repeated),
  }
}

// Each line at this depth that has a shared number stays. The repeated line stays on every page.
spec fn Limits.keep(
  self,
  pages: [Page],
  found: Findings,
  side: Side,
  repeats: [Repeat],
  depth: Int,
) -> Bool {
  if not (0 <= depth < repeats.size) or @most <= depth { return true }
  every page in 0..pages.size {
    if is_numbered(pages, found, side, depth, page) {
      not has_repeat(pages, side, depth, repeats[depth], page)
        and @by_page.get(page) is some(limit)
        and limit <= depth
    }
  }
}

// Each page's limit is as it `was` or lower. Within the margin that the neighbors show, it's only
// lower on a page that lacks one of that margin's lines.
spec fn Limits.tighten(self, was: Limits, pages: [Page], side: Side, repeats: [Repeat]) -> Bool {
  @least == was.least
    and @least <= @most <= was.most
    and (every page, earlier in was.by_page {
      @by_page.get(page) is some(limit) and limit <= earlier
    })
    and every page, limit in @by_page {
      was.by_page.get(page) == limit
        or limit >= @least
        or (limit < repeats.size and lacks_repeat(pages, side, limit, repeats[limit], page))
    }
}

// Keeps each line that has a parcel number which a page alongside shows. If it's the repeated line,
// every page keeps it, and otherwise the pages that it runs through.
fn keep_numbered_lines(
  edit limits: Limits,
  pages: [Page],
  found: Findings,
  side: Side,
  repeats: [Repeat],
) {
  proved require 0 <= limits.least <= limits.most <= repeats.size
  claim limits.tighten(old limits, pages, side, repeats)
  claim every depth in limits.least..repeats.size {
    limits.keep(pages, found, side, repeats, depth)
  }

  for depth, repeat in repeats {
    if depth >= limits.most { break }
    numbered = numbered_at(pages, found, side, depth, repeat, is_margin: depth < limits.least)
    if numbered.is_repeated { limits.most = depth }
    limit_pages(edit limits.by_page, numbered.pages, depth)
  }
}

fn limit_pages(edit by_page: Map<Int, Size>, pages: [Int], depth: Size) {
  claim every page in pages { by_page.get(page) is some(limit) and limit <= depth }
  claim every page, was in old by_page { by_page.get(page) is some(limit) and limit <= was }
  claim every page, limit in by_page {
    (old by_page).get(page) == limit or (limit == depth and pages.has(page))
  }

  for page in pages { by_page[page] = min(depth, by_page.get(page) else depth) }
}

// A frame that falls on a boundary differs from it only at the junctions. So a straight line has to
// agree in this many characters for each one that differs.
const agreements_per_junction = 20

fn contradicts(agreement: Agreement, look: Look) -> Bool {
  if look is :rule | :frame {
    agreements_per_junction * agreement.different > agreement.same
  } else {
    not agreement.is_close()
  }
}

// This is part of the guess. The cores are the pages' ink after the first one. Rows are compared
// only within their columns, or the sides of a frame would count against every row.
fn ask_neighbors(
  pages: [Page],
  found: Findings,
  side: Side,
  depth: Int,
  repeat: Repeat,
) -> Verdict {
  lines = pages.map(page => line_at(page, side, depth))
  spans = List.filled_by(pages.size, i => {
    ink = ink_bounds(pages[i])
    if not side.has_rows() { return ink }
    ink.intersection(Rect { ..ink, left: found.cores[i].left, right: found.cores[i].right })
  })

  // A few of the neighbors may be false ones, so each pair counts as much as its evidence.
  var for_map = 0, for_margin = 0, agreement = Agreement {}
  for pair in found.guessed_neighbors {
    line = lines[pair.first]
    if not are_alike(pages[pair.first].chars_in(line), repeat.chars) { continue }
    area = line.intersection(spans[pair.first]).intersection(spans[pair.second].moved(pair.offset))
    here = matching.compare(pages[pair.first], pages[pair.second], pair.offset, area)
    agreement.add(here)

    // The frames of two pages that lie side by side agree too, so then only writing counts.
    is_side_by_side = line.edge(side) == lines[pair.second].moved(pair.offset).edge(side)
    has_writing = pages[pair.first].chars_in(area).any(char => landmarks.is_alphanumeric(char))
    if contradicts(here, look_of(repeat.chars, side)) {
      // The first guess may have left the margins at the line's ends, which always differ.
      if is_side_by_side and crossing.agree_beside_map(pages, found.known, side, pair, line) {
        continue
      }

      for_margin += pair.evidence
    } else if here.same > 0 and (has_writing or not is_side_by_side) {
      for_map += pair.evidence
    }
  }

  if for_margin > for_map and is_more_than_a_misprint(agreement.different) { return :margin }
  if for_map > 0 { :map } else { :unknown }
}

// Open land hides neighbors from the other checks: their ink may end at one corner, as that of two
// prints does, and little of them is known to be map. But they agree wherever they overlap. Says
// whether such a second page reaches across the first one's line, and shows it.
fn shows_across(pages: [Page], pair: Match, side: Side, depth: Int, repeat: Repeat) -> Bool {
  Match { first, second, offset, .. } = pair
  overlap = matching.overlap(pages[first], pages[second], offset)
  is_across = overlap.edge(side) != pages[second].body.moved(offset).edge(side)
  if not is_across or not has_line(pages[first], side, depth, repeat) { return false }

  // If it spans all of the first, it may only have a title or an indent before the same margin.
  line = line_at(pages[first], side, depth)
  is_level = line_at(pages[second], side, depth).moved(offset).edge(side) == line.edge(side)
  spans = overlap.count_lines(side) == pages[first].body.count_lines(side)
  if spans and (is_level or not has_line(pages[second], side, depth, repeat)) { return false }

  shown = matching.compare(pages[first], pages[second], offset, line.intersection(overlap))
  if shown.same == 0 or shown.different > 0 { return false }
  not is_more_than_a_misprint(
    matching.compare(pages[first], pages[second], offset, overlap).different
  )
}

// What a line is taken for if the neighbors can't tell. A frame may hold a title, but a straight
// line inside it is probably a road.
table looks_like_margin(look: Look, previous: Look) -> Bool {
  :drawing or :empty or :varying | _      => false
  :words                         | _      => true
  :rule or :frame                | :frame => false
  :rule or :frame                | _      => true
}

// Says how many of a side's repeated lines are margin. It ends at the first line that's surely map.
// Past one that may be, only the neighbors can add to it.
fn margin_depth(repeats: [Repeat], verdict_at: fn(Int) -> Verdict) -> Int {
  var found = 0, is_margin = true, previous = Look.empty
  for depth, line in repeats {
    if line.look == :empty { continue }
    is_margin = match verdict_at(depth) {
      :margin => true
      :map | :nearly_map => break
      :unknown => is_margin and looks_like_margin(line.look, previous)
    }

    if is_margin { found = depth + 1 }
    previous = line.look
  }

  found
}

// Returns each page's ink after a first guess, which strips all that repeats and may be too much.
fn first_guess(take pages: List<Page>, grounds: Grounds, neighbors: [Match]) -> List<Rect> {
  // It's only for comparing neighbors, so empty land that has none is left out. Such a page would
  // lose less than the others, and be out of step on the next side.
  matched = Set.of(neighbors.map(pair => pair.first))
  for index, edit page in pages {
    if matched.has(index) or has_ink(page, :middle) { continue }
    page = Page { name: page.name, rows: [], body: Rect { left: 0, top: 0, right: 0, bottom: 0 } }
  }

  for side in Side.all {
    _ = extra_lines.set_aside_digits(edit pages, side)
    repeats = repeats_on(pages, grounds, side, max_gap: 0)
    last = repeats.find_last_where(line => line.look != :empty) else continue
    strip_margin(edit pages, side, repeats[..last + 1])
  }

  pages.map(page => ink_bounds(page))
}

// Returns each page's ink without any line that could be margin. That's often less than the first
// guess leaves.
fn unrepeated_parts(take pages: List<Page>, inks: [Rect], grounds: Grounds) -> List<Rect> {
  for side in Side.all {
    _ = extra_lines.set_aside_digits(edit pages, side)
    last = repeats_on(pages, grounds, side, max_varying).find_last_where(line => line.has_ink())
      else continue
    for edit page in pages {
      margins.strip_side(edit page, side, blank_depth(page, side) + last + 1)
    }
  }

  // In open land, the ink is only a small part of what's left.
  List.filled_by(pages.size, i => {
    ink = ink_bounds(pages[i])
    middle = inks[i].middle().intersection(pages[i].body)
    if middle.is_empty() { ink } else if ink.is_empty() { middle } else { ink.hull(middle) }
  })
}

// Strips the lines that are printed in one side's margin, and returns how many that margin has.
fn strip_printed(edit pages: [Page], found: Findings, side: Side, repeats: [Repeat]) -> Int {
  claim 0 <= result <= repeats.size
  claim every index, was in old pages { pages[index].is_cut_from(was) }

  // A line that the pages don't repeat stays, unless one further in is repeated.
  claim every index, was in old pages {
    every depth: Size {
      if depth >= repeats.size { keeps_line(pages[index], was, side, depth) }
    }
  }

  // A line that the neighbors show as map stays.
  claim every depth, repeat in repeats {
    if band_at(old pages, found, side, repeats, depth) returns band {
      every index, was in old pages {
        if is_shown_as_map(old pages, band, side, depth, repeat)
            or is_own_map(old pages, band, index) {
          keeps_line(pages[index], was, side, depth)
        }
      }
    }
  }

  // So does one with a number that a page alongside shows, if no neighbor reaches across it or a
  // line further in. If it's the repeated line, it stays on every page.
  claim every depth, repeat in repeats {
    if every inner in depth..repeats.size {
      not is_crossed(old pages, found, side, repeats, inner)
    } {
      every numbered in 0..pages.size {
        if is_numbered(old pages, found, side, depth, numbered) {
          every index, was in old pages {
            if index == numbered or has_repeat(old pages, side, depth, repeat, numbered) {
              keeps_line(pages[index], was, side, depth)
            }
          }
        }
      }
    }
  }

  // A line goes if the neighbors show map there instead, and so do the lines outside it.
  claim every depth in 0..repeats.size {
    if is_shown_as_margin(old pages, found, side, repeats, depth) {
      depth < result and every index, was in old pages {
        if has_all_lines(was, side, repeats[..result]) {
          every outer in 0..depth + 1 { is_rid_of_line(pages[index], was, side, outer) }
        }
      }
    }
  }

  var limits = depth_limits(pages, found, side, repeats)
  keep_numbered_lines(edit limits, pages, found, side, repeats)
  guess = margin_depth(repeats[..limits.most], at => {
    if at < limits.least {
      :margin
    } else if found.alongside.any_match(pair => shows_across(pages, pair, side, at, repeats[at])) {
      :map
    } else {
      ask_neighbors(pages, found, side, at, repeats[at])
    }
  })

  depth = max(limits.least, guess)
  prove depth <= limits.most
  prove every inner in 0..repeats.size {
    if is_shown_as_margin(pages, found, side, repeats, inner) {
      inner < limits.least and every index, page in pages {
        if has_all_lines(page, side, repeats[..depth]) {
          inner < (limits.by_page.get(index) else depth)
        }
      }
    }
  }

  strip_margin(edit pages, side, repeats[..depth], limits.by_page)
  depth
}

// The pages of each join that the user has `decided` are neighbors, whatever they show.
pub fn strip_repeated(
  edit pages: List<Page>,
  min_evidence: Int = matching.default_min_evidence,
  decided: [Match] = [],
) {
  require min_evidence > 0
  claim are_cut_from(pages, old pages)

  // Empty lines at a page's top and bottom cover no ground.
  claim every index, was in old pages { margins.covers_no_empty_end(pages[index], was) }

  // The claims on strip_printed apply to each side, once. The two guesses only strip copies.
  claim strip_printed.calls.size == 4
  claim every side: Side { strip_printed(side: side) called }
  claim never uses margins.strip_side except [
    margins.strip_empty_lines,
    extra_lines.set_aside_rows,
    extra_lines.set_aside_digits,
    strip_printed,
    strip_padding,
    first_guess,
    unrepeated_parts,
  ]

  claim never uses margins.fit_width except [margins.strip_side, extra_lines.SetAside.put_back]

  for edit page in pages { margins.strip_empty_lines(edit page) }

  spec printed = pages
  extra_rows = extra_lines.set_aside_rows(edit pages)

  landmarks_by_page = pages.map(page => landmarks.find(page))

  // These matches join nothing. One between headers tells `Grounds` that neither page is a stray.
  matches = matching.candidates(landmarks_by_page, min_evidence).map(each => each.pair)
  candidates = not_overruled(pages.size, matches, decided)
  inks = pages.map(page => ink_bounds(page))

  // A blank page has no say, and two pages that lie corner on corner agree on their margins too.
  joins = decided.filter(
    join => has_ink(pages[join.first], :paper) and has_ink(pages[join.second], :paper)
  )
  shifted_joins = joins.filter(join => not are_corner_on_corner(inks, join))

  grounds = Grounds(pages, inks, landmarks_by_page, candidates + joins)
  unrepeated = unrepeated_parts(pages, inks, grounds)
  neighbors = likely_neighbors(pages, unrepeated, candidates)
  var known =
    crossing.known_map(unrepeated, landmarks_by_page, with_joins(neighbors, shifted_joins))
  crossing.extend_to_seams(edit known, pages, inks, shifted_joins)
  trusted = with_joins(neighbors.filter(pair => crossing.can_be_trusted(pages, known, pair)), joins)

  cores = first_guess(pages, grounds, with_joins(neighbors, joins))
  guessed_neighbors = with_joins(likely_neighbors(pages, cores, candidates), shifted_joins)
  found = Findings {
    known,
    trusted,
    alongside: Alongside(inks, candidates + joins),
    cores,
    guessed_neighbors,
  }

  var printed_sides = Set<Side>()
  for side in Side.all {
    invariant are_cut_from(pages, printed)

    extra_digits = extra_lines.set_aside_digits(edit pages, side)
    depth = strip_printed(edit pages, found, side, repeats_on(pages, grounds, side, max_varying))
    extra_digits.put_back(edit pages)
    if depth > 0 { printed_sides.add(side) }
  }

  extra_rows.put_back(edit pages)

  // Pages that only touch don't reach across each other's padding.
  overlapping = with_joins(neighbors, joins.filter(join => {
    not matching.overlap(pages[join.first], pages[join.second], join.offset).is_empty()
  }))

  for side in Side.all {
    invariant are_cut_from(pages, printed)

    strip_padding(edit pages, overlapping, side, printed_sides.has(side))
  }
}
