// Hears the neighbors on a side's repeated lines, and finds the least and the most of them that may
// be stripped. The pages that reach across a line come first, and then those alongside it.
import graph
import ../geometry { Rect, Side }
import ../landmarks { Landmark }
import ../matching { Match }
import ../printout { Page }
import ./alongside { Alongside }
import ./crossing { Band, Testimony, Verdict, have_evidence }
import ./neighbors { Neighbors, Pairs }
import ./repetition { Repeat, has_line, line_at }

// The pages that are heard. The `trusted` neighbors agree on the parts that are `known` to be map.
pub type Witnesses { pub readonly known: List<Rect>, trusted: List<Match>, alongside: Alongside }
  claim have_evidence(@trusted)

// The `unrepeated` parts of the pages are surely map.
pub fn Witnesses.new(
  pages: [Page],
  landmarks_by_page: [List<Landmark>],
  pairs: Pairs,
  neighbors: Neighbors,
  unrepeated: [Rect],
) -> Witnesses {
  var known = crossing.known_map(unrepeated, landmarks_by_page, neighbors.shifted())
  crossing.extend_to_seams(edit known, pages, pairs.inks, neighbors.shifted_joins)
  trusted = neighbors.trusted(pages, known)
  Witnesses { known, trusted, alongside: Alongside(pairs.inks, pairs.all()) }
}

pub fn band_at(
  pages: [Page],
  witnesses: Witnesses,
  side: Side,
  repeats: [Repeat],
  depth: Int,
) -> Band {
  claim result.lines.size == pages.size and result.usual == repeats[depth].chars
  claim every index, page in pages {
    if line_at(page, side, depth) returns line { result.lines[index] == line }
  }

  usual = repeats[depth].chars
  is_stroke = usual.all(char => char == usual[0])
  var last = depth
  while is_stroke and last + 1 < repeats.size and repeats[last + 1].chars == usual { last += 1 }
  lines = pages.map(page => line_at(page, side, depth))
  Band(
    side,
    lines,
    pages.map(page => line_at(page, side, last)),
    usual,
    witnesses.known,
    witnesses.trusted,
  )
}

// The least and the most that a side's margin may take of its repeated lines. `by_page` has the
// depth where the map begins on a page that lacks some of them.
pub data Limits { least: Int, most: Int, by_page: Map<Int, Size> }

// Most pages repeat a line with ink at this depth, and this page's line is like it.
pub spec fn has_repeat(pages: [Page], side: Side, depth: Int, repeat: Repeat, page: Int) -> Bool {
  repeat.has_ink()
    and 0 <= page < pages.size
    and if has_line(pages[page], side, depth, repeat) returns is_alike { is_alike }
}

// No neighbor differs from any page's line, and one shows it on a page that has the repeated line.
pub spec fn is_shown_as_map(
  pages: [Page],
  band: Band,
  side: Side,
  depth: Int,
  repeat: Repeat,
) -> Bool {
  (every each in band.crossings { each.differences(pages) == 0 }) and any each in band.crossings {
    each.shows_the_line(pages) and has_repeat(pages, side, depth, repeat, each.pair.first)
  }
}

// The page has a line of its own there, which its neighbors show.
pub spec fn is_own_map(pages: [Page], band: Band, page: Int) -> Bool {
  0 <= page < min(pages.size, band.lines.size)
    and band.is_shown_on(pages, page)
    and not pages[page].reading_of(band.lines[page]).is_prefix_of(band.usual)
}

// Every neighbor that reaches across the line shows other map there. If the line is blank on most
// pages, it's enough that none shows any of its ink. If it varies, one has to reach across it.
spec fn is_unconfirmed(pages: [Page], band: Band, repeat: Repeat) -> Bool {
  is_padding = repeat.look is not :varying and not repeat.has_ink()
  (repeat.look is not :varying or band.crossings.size > 0) and every each in band.crossings {
    each.shows_other_map(pages) or (is_padding and each.shared_ink(pages) == 0)
  }
}

// Neighbors reach across the repeated line, and show other map there and on the lines outside it.
pub spec fn is_shown_as_margin(
  pages: [Page],
  witnesses: Witnesses,
  side: Side,
  repeats: [Repeat],
  depth: Int,
) -> Bool {
  0 <= depth < repeats.size
    and (every outer in 0..depth + 1 {
      if band_at(pages, witnesses, side, repeats, outer) returns band {
        is_unconfirmed(pages, band, repeats[outer])
      }
    })
    and if band_at(pages, witnesses, side, repeats, depth) returns band {
      any each in band.crossings {
        has_repeat(pages, side, depth, repeats[depth], each.pair.first)
      }
    }
}

// On some page, a neighbor reaches across the line at this depth.
pub spec fn is_crossed(
  pages: [Page],
  witnesses: Witnesses,
  side: Side,
  repeats: [Repeat],
  depth: Int,
) -> Bool {
  0 <= depth < repeats.size
    and if band_at(pages, witnesses, side, repeats, depth) returns band { band.crossings.size > 0 }
}

pub spec fn Limits.spare(
  self,
  pages: [Page],
  witnesses: Witnesses,
  side: Side,
  repeats: [Repeat],
  depth: Int,
) -> Bool {
  if not (0 <= depth < repeats.size) { return true }
  if band_at(pages, witnesses, side, repeats, depth) returns band {
    (not is_shown_as_map(pages, band, side, depth, repeats[depth]) or @most <= depth)
      and every page in 0..pages.size {
        if is_own_map(pages, band, page) { @by_page.get(page) is some(limit) and limit <= depth }
      }
  }
}

// Returns the verdict of the pages that have the repeated line.
fn verdict_on(
  pages: [Page],
  band: Band,
  testimonies: [Testimony],
  side: Side,
  depth: Int,
  repeat: Repeat,
) -> Verdict {
  proved require crossing.are_true_of(testimonies, pages, band)
  claim if is_shown_as_map(pages, band, side, depth, repeat) { result is :map }
  claim if testimonies.size == 0 { result is :unknown }
  claim if every each in band.crossings { each.shows_other_map(pages) } {
    result is :margin | :unknown
      and (result is :margin or not any each in band.crossings {
        has_repeat(pages, side, depth, repeat, each.pair.first)
      })
  }

  heard = testimonies.filter(testimony => has_line(pages[testimony.page], side, depth, repeat))
  prove every each in band.crossings {
    if has_repeat(pages, side, depth, repeat, each.pair.first) {
      heard.any(testimony => testimony.page == each.pair.first)
    }
  }

  crossing.verdict(heard)
}

// Notes the depth for each page that has something else than the usual line, which is map. The
// usual line is judged on all pages together, since on one it may fall on a road.
fn note_own_map(
  edit by_page: Map<Int, Size>,
  pages: [Page],
  band: Band,
  testimonies: [Testimony],
  depth: Size,
) {
  proved require crossing.are_true_of(testimonies, pages, band)
  claim every page, limit in old by_page { by_page.get(page) == limit }
  claim every page, limit in by_page {
    (old by_page).get(page) == limit
      or (limit == depth and testimonies.any(each => each.shows_map()))
  }

  claim every page in 0..pages.size {
    if is_own_map(pages, band, page) { by_page.has(page) }
  }

  for index, testimony in testimonies {
    invariant every earlier in testimonies[..index] {
      if is_own_map(pages, band, earlier.page) { by_page.has(earlier.page) }
    }

    line = pages[testimony.page].chars_in(band.lines[testimony.page])
    if line != band.usual.first_items(line.size) and testimony.shows_map() {
      _ = by_page.get_or_insert(testimony.page, depth)
    }
  }
}

// Goes inward until the pages that reach across a line show that it's map.
pub fn depth_limits(pages: [Page], witnesses: Witnesses, side: Side, repeats: [Repeat]) -> Limits {
  claim 0 <= result.least <= result.most <= repeats.size
  claim result.least == 0 or is_crossed(pages, witnesses, side, repeats, result.least - 1)
  claim every depth in 0..result.most { result.spare(pages, witnesses, side, repeats, depth) }
  claim every depth in 0..repeats.size {
    if is_shown_as_margin(pages, witnesses, side, repeats, depth) {
      result.least > depth and every _, limit in result.by_page { limit > depth }
    }
  }

  var limits = Limits { least: 0, most: repeats.size, by_page: Map() }
  for depth, repeat in repeats {
    invariant every _, limit in limits.by_page { limit < depth }
    invariant every done in 0..depth {
      if band_at(pages, witnesses, side, repeats, done) returns band {
        not is_shown_as_map(pages, band, side, done, repeats[done])
          and every page in 0..pages.size {
            if is_own_map(pages, band, page) {
              limits.by_page.get(page) is some(limit) and limit <= done
            }
          }
      }
    }

    invariant every inner in 0..repeats.size {
      if is_shown_as_margin(pages, witnesses, side, repeats, inner) {
        (inner >= depth or limits.least > inner)
          and every _, limit in limits.by_page { limit > inner }
      }
    }

    band = band_at(pages, witnesses, side, repeats, depth)
    testimonies = crossing.testimonies(pages, witnesses.known, band)
    note_own_map(edit limits.by_page, pages, band, testimonies, depth)
    prove if is_unconfirmed(pages, band, repeat) { not testimonies.any(each => each.shows_map()) }

    // A line that varies is only stripped along with a repeated one further in.
    if repeat.look is :varying {
      limits.most = min(limits.most, depth)
      if crossing.verdict(testimonies) is not :margin { break }
    }

    if not repeat.has_ink() { continue }
    match verdict_on(pages, band, testimonies, side, depth, repeat) {
      :margin => {
        limits.least = depth + 1
        limits.most = repeats.size
      }
      :map => {
        limits.most = min(limits.most, depth)
        break
      }

      // A straight line may be a frame that falls on a boundary, so that's left to the guess.
      :nearly_map if repeat.look is not :rule | :frame => limits.most = min(limits.most, depth)
      :nearly_map | :unknown => {}
    }
  }

  limits
}

// Gives pages the same number if their lines are parts of one line of the map.
fn lined_up(lines: [Rect], neighbors: [Match], side: Side) -> List<Size> {
  claim result.size == lines.size

  var same = graph.UnionFind.new()
  for pair in neighbors {
    if lines[pair.first].edge(side) == lines[pair.second].moved(pair.offset).edge(side) {
      _ = same.union(pair.first, pair.second)
    }
  }

  same.labels(lines.size)
}

// A page alongside shows one of the parcel numbers on this page's line, at the same spot.
pub spec fn is_numbered(
  pages: [Page],
  witnesses: Witnesses,
  side: Side,
  depth: Int,
  page: Int,
) -> Bool {
  0 <= page < pages.size
    and if line_at(pages[page], side, depth) returns line {
      if witnesses.alongside.shows_a_number(pages, side, page, line) returns is_shown { is_shown }
    }
}

// The repeated line has ink, and this page's line isn't like it.
pub spec fn lacks_repeat(pages: [Page], side: Side, depth: Int, repeat: Repeat, page: Int) -> Bool {
  repeat.has_ink() and not has_repeat(pages, side, depth, repeat, page)
}

// The pages that a line with a shared number runs through, and whether it's the repeated line.
data Numbered { pages: List<Int>, is_repeated: Bool }

// If the neighbors have shown that the repeated line `is_margin`, only other lines are looked at.
fn numbered_at(
  pages: [Page],
  witnesses: Witnesses,
  side: Side,
  depth: Int,
  repeat: Repeat,
  is_margin: Bool,
) -> Numbered {
  claim if is_margin {
    not result.is_repeated
      and every page in result.pages { lacks_repeat(pages, side, depth, repeat, page) }
  }

  claim every page in 0..pages.size {
    if not is_margin and is_numbered(pages, witnesses, side, depth, page) {
      result.pages.has(page)
        and (result.is_repeated or not has_repeat(pages, side, depth, repeat, page))
    }
  }

  lines = pages.map(page => line_at(page, side, depth))
  runs = lined_up(lines, witnesses.trusted, side)
  var repeated = Set<Size>(), numbered = Set<Size>()
  for page, run in runs {
    invariant every done in 0..page {
      repeated.has(runs[done]) or not has_repeat(pages, side, depth, repeat, done)
    }

    if has_line(pages[page], side, depth, repeat) { repeated.add(run) }
  }

  for page, run in runs {
    invariant every each in numbered {
      not is_margin or (repeat.has_ink() and not repeated.has(each))
    }

    invariant every done in 0..page {
      if not is_margin and is_numbered(pages, witnesses, side, depth, done) {
        numbered.has(runs[done])
      }
    }

    if is_margin and (repeated.has(run) or not repeat.has_ink()) { continue }
    if witnesses.alongside.shows_a_number(pages, side, page, lines[page]) { numbered.add(run) }
  }

  Numbered {
    pages: List.filled_by(pages.size, page => page).filter(page => numbered.has(runs[page])),
    is_repeated: numbered.has_any(repeated),
  }
}

// Each line at this depth that has a shared number stays. The repeated line stays on every page.
pub spec fn Limits.keep(
  self,
  pages: [Page],
  witnesses: Witnesses,
  side: Side,
  repeats: [Repeat],
  depth: Int,
) -> Bool {
  if not (0 <= depth < repeats.size) or @most <= depth { return true }
  every page in 0..pages.size {
    if is_numbered(pages, witnesses, side, depth, page) {
      not has_repeat(pages, side, depth, repeats[depth], page)
        and @by_page.get(page) is some(limit)
        and limit <= depth
    }
  }
}

// Each page's limit is as it `was` or lower. Within the margin that the neighbors show, it's only
// lower on a page that lacks one of that margin's lines.
pub spec fn Limits.tighten(
  self,
  was: Limits,
  pages: [Page],
  side: Side,
  repeats: [Repeat],
) -> Bool {
  @least == was.least
    and @least <= @most <= was.most
    and (every page, earlier in was.by_page {
      @by_page.get(page) is some(limit) and limit <= earlier
    })
    and every page, limit in @by_page {
      was.by_page.get(page) == limit
        or limit >= @least
        or (limit < repeats.size and lacks_repeat(pages, side, limit, repeats[limit], page))
    }
}

// Keeps each line that has a parcel number which a page alongside shows. If it's the repeated line,
// every page keeps it, and otherwise the pages that it runs through.
pub fn keep_numbered_lines(
  edit limits: Limits,
  pages: [Page],
  witnesses: Witnesses,
  side: Side,
  repeats: [Repeat],
) {
  proved require 0 <= limits.least <= limits.most <= repeats.size
  claim limits.tighten(old limits, pages, side, repeats)
  claim every depth in limits.least..repeats.size {
    limits.keep(pages, witnesses, side, repeats, depth)
  }

  for depth, repeat in repeats {
    if depth >= limits.most { break }
    numbered = numbered_at(pages, witnesses, side, depth, repeat, is_margin: depth < limits.least)
    if numbered.is_repeated { limits.most = depth }
    limit_pages(edit limits.by_page, numbered.pages, depth)
  }
}

fn limit_pages(edit by_page: Map<Int, Size>, pages: [Int], depth: Size) {
  claim every page in pages { by_page.get(page) is some(limit) and limit <= depth }
  claim every page, was in old by_page { by_page.get(page) is some(limit) and limit <= was }
  claim every page, limit in by_page {
    (old by_page).get(page) == limit or (limit == depth and pages.has(page))
  }

  for page in pages { by_page[page] = min(depth, by_page.get(page) else depth) }
}
