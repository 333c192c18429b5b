// Finds the headers, footers, frames and rulers that pages repeat.
//
// Repetition isn't enough to go by, since a regular grid repeats too. But a line of the map shows
// up again on the page that overlaps it, and a line of the margin doesn't. If the pages that
// reach across a line don't settle it, a parcel number that a page alongside shows makes it map.
// The rest is guessed, from the line's look and from the pages alongside it.
import ../geometry { Side }
import ../landmarks
import ../margins
import ../matching { Match }
import ../printout { Page, are_cut_from }
import ./blanks { blank_depth }
import ./extra_lines
import ./guess { Guess }
import ./limits {
  Witnesses, band_at, depth_limits, has_repeat, is_crossed, is_numbered, is_own_map,
  is_shown_as_map, is_shown_as_margin, keep_numbered_lines,
}
import ./neighbors { Pairs }
import ./padding { strip_padding }
import ./repetition {
  Repeat, has_all_lines, has_margin, line_at, max_varying, repeats_on, unrepeated_parts,
}
import ./reprints { Grounds }

// The page still has all the ink of the line that `was` had at this depth.
spec fn keeps_line(page: Page, was: Page, side: Side, depth: Int) -> Bool {
  if line_at(was, side, depth) returns line { page.keeps(line) }
}

spec fn is_rid_of_line(page: Page, was: Page, side: Side, depth: Int) -> Bool {
  if line_at(was, side, depth) returns line { page.is_rid_of(line) }
}

// The page has lost no more than `count` lines, and all of those if it has the margin.
spec fn is_stripped(page: Page, was: Page, side: Side, margin: [Repeat], count: Int) -> Bool {
  page.is_cut_from(was)
    and (every depth: Size {
      if depth >= count { keeps_line(page, was, side, depth) }
    })
    and every depth in 0..count {
      if has_all_lines(was, side, margin) { is_rid_of_line(page, was, side, depth) }
    }
}

fn strip_page(edit page: Page, side: Side, margin: [Repeat], count: Size) {
  claim is_stripped(page, old page, side, margin, count)

  if count > 0 and has_margin(page, side, margin) {
    margins.strip_side(edit page, side, blank_depth(page, side) + count)
  }
}

// Strips the pages that have the margin, which leaves a stray page whole. A page that's in `limits`
// loses no more than that many lines.
fn strip_margin(edit pages: [Page], side: Side, margin: [Repeat], limits: Map<Int, Size> = Map()) {
  claim every index, was in old pages {
    is_stripped(
      pages[index],
      was,
      side,
      margin,
      min(margin.size, limits.get(index) else margin.size),
    )
  }

  for index, edit page in pages {
    strip_page(edit page, side, margin, min(margin.size, limits.get(index) else margin.size))
  }
}

// Strips the lines that are printed in one side's margin, and returns how many that margin has.
fn strip_printed(
  edit pages: [Page],
  witnesses: Witnesses,
  guess: Guess,
  side: Side,
  repeats: [Repeat],
) -> Int {
  claim 0 <= result <= repeats.size
  claim every index, was in old pages { pages[index].is_cut_from(was) }

  // A line that the pages don't repeat stays, unless one further in is repeated.
  claim every index, was in old pages {
    every depth: Size {
      if depth >= repeats.size { keeps_line(pages[index], was, side, depth) }
    }
  }

  // A line that the neighbors show as map stays.
  claim every depth, repeat in repeats {
    if band_at(old pages, witnesses, side, repeats, depth) returns band {
      every index, was in old pages {
        if is_shown_as_map(old pages, band, side, depth, repeat)
            or is_own_map(old pages, band, index) {
          keeps_line(pages[index], was, side, depth)
        }
      }
    }
  }

  // So does one with a number that a page alongside shows, if no neighbor reaches across it or a
  // line further in. If it's the repeated line, it stays on every page.
  claim every depth, repeat in repeats {
    if every inner in depth..repeats.size {
      not is_crossed(old pages, witnesses, side, repeats, inner)
    } {
      every numbered in 0..pages.size {
        if is_numbered(old pages, witnesses, side, depth, numbered) {
          every index, was in old pages {
            if index == numbered or has_repeat(old pages, side, depth, repeat, numbered) {
              keeps_line(pages[index], was, side, depth)
            }
          }
        }
      }
    }
  }

  // A line goes if the neighbors show map there instead, and so do the lines outside it.
  claim every depth in 0..repeats.size {
    if is_shown_as_margin(old pages, witnesses, side, repeats, depth) {
      depth < result and every index, was in old pages {
        if has_all_lines(was, side, repeats[..result]) {
          every outer in 0..depth + 1 { is_rid_of_line(pages[index], was, side, outer) }
        }
      }
    }
  }

  var limits = depth_limits(pages, witnesses, side, repeats)
  keep_numbered_lines(edit limits, pages, witnesses, side, repeats)
  depth = guess.margin_depth(pages, side, repeats[..limits.most], settled: limits.least)
  prove every inner in 0..repeats.size {
    if is_shown_as_margin(pages, witnesses, side, repeats, inner) {
      inner < limits.least and every index, page in pages {
        if has_all_lines(page, side, repeats[..depth]) {
          inner < (limits.by_page.get(index) else depth)
        }
      }
    }
  }

  strip_margin(edit pages, side, repeats[..depth], limits.by_page)
  depth
}

// The pages of each join that the user has `decided` are neighbors, whatever they show.
pub fn strip_repeated(
  edit pages: List<Page>,
  min_evidence: Int = matching.default_min_evidence,
  decided: [Match] = [],
) {
  require min_evidence > 0
  claim are_cut_from(pages, old pages)

  // Empty lines at a page's top and bottom cover no ground.
  claim every index, was in old pages { margins.covers_no_empty_end(pages[index], was) }

  // The claims on strip_printed apply to each side, once. The last two here only strip copies.
  claim strip_printed.calls.size == 4
  claim every side: Side { strip_printed(side: side) called }
  claim never uses margins.strip_side except [
    margins.strip_empty_lines,
    extra_lines.set_aside_rows,
    extra_lines.set_aside_digits,
    strip_printed,
    strip_padding,
    Guess.new,
    unrepeated_parts,
  ]

  claim never uses margins.fit_width except [margins.strip_side, extra_lines.SetAside.put_back]

  for edit page in pages { margins.strip_empty_lines(edit page) }

  spec printed = pages
  extra_rows = extra_lines.set_aside_rows(edit pages)

  // All this is found out before any margin is stripped.
  landmarks_by_page = pages.map(page => landmarks.find(page))
  pairs = Pairs(pages, landmarks_by_page, min_evidence, decided)
  grounds = Grounds(pages, pairs.inks, landmarks_by_page, pairs.all())
  unrepeated = unrepeated_parts(pages, pairs.inks, grounds)
  neighbors = pairs.neighbors(pages, unrepeated)
  witnesses = Witnesses(pages, landmarks_by_page, pairs, neighbors, unrepeated)
  guess = Guess(pages, pairs, grounds, neighbors, witnesses.known)

  var printed_sides = Set<Side>()
  for side in Side.all {
    invariant are_cut_from(pages, printed)

    extra_digits = extra_lines.set_aside_digits(edit pages, side)
    depth = strip_printed(
      edit pages,
      witnesses,
      guess,
      side,
      repeats_on(pages, grounds, side, max_varying),
    )
    extra_digits.put_back(edit pages)
    if depth > 0 { printed_sides.add(side) }
  }

  extra_rows.put_back(edit pages)

  overlapping = neighbors.overlapping(pages)
  for side in Side.all {
    invariant are_cut_from(pages, printed)

    strip_padding(edit pages, overlapping, side, printed_sides.has(side))
  }
}
