// Strips what's printed in one side's margin: as much as the neighbors settle, and then the guess.
// The claims on strip_printed are what's proved of rules 8, 9 and 10 in NOTES.md.
import ../geometry { Side }
import ../margins
import ../printout { Page }
import ./blanks { blank_depth }
import ./guess { Guess }
import ./limits {
  Witnesses, band_at, depth_limits, has_repeat, is_crossed, is_numbered, is_own_map,
  is_shown_as_map, is_shown_as_margin, keep_numbered_lines,
}
import ./repetition { Repeat, has_all_lines, has_margin, line_at }

// The page still has all the ink of the line that `was` had at this depth.
spec fn keeps_line(page: Page, was: Page, side: Side, depth: Int) -> Bool {
  if line_at(was, side, depth) returns line { page.keeps(line) }
}

spec fn is_rid_of_line(page: Page, was: Page, side: Side, depth: Int) -> Bool {
  if line_at(was, side, depth) returns line { page.is_rid_of(line) }
}

// The page has lost no more than `count` lines, and all of those if it has the margin.
spec fn is_stripped(page: Page, was: Page, side: Side, margin: [Repeat], count: Int) -> Bool {
  page.is_cut_from(was)
    and (every depth: Size {
      if depth >= count { keeps_line(page, was, side, depth) }
    })
    and every depth in 0..count {
      if has_all_lines(was, side, margin) { is_rid_of_line(page, was, side, depth) }
    }
}

fn strip_page(edit page: Page, side: Side, margin: [Repeat], count: Size) {
  claim is_stripped(page, old page, side, margin, count)

  if count > 0 and has_margin(page, side, margin) {
    margins.strip_side(edit page, side, blank_depth(page, side) + count)
  }
}

// Strips the pages that have the margin, which leaves a stray page whole. A page that's in `limits`
// loses no more than that many lines.
fn strip_margin(edit pages: [Page], side: Side, margin: [Repeat], limits: Map<Int, Size>) {
  claim every index, was in old pages {
    is_stripped(
      pages[index],
      was,
      side,
      margin,
      min(margin.size, limits.get(index) else margin.size),
    )
  }

  for index, edit page in pages {
    strip_page(edit page, side, margin, min(margin.size, limits.get(index) else margin.size))
  }
}

// Strips the lines that are printed in one side's margin, and returns how many that margin has.
pub fn strip_printed(
  edit pages: [Page],
  witnesses: Witnesses,
  guess: Guess,
  side: Side,
  repeats: [Repeat],
) -> Int {
  claim 0 <= result <= repeats.size
  claim every index, was in old pages { pages[index].is_cut_from(was) }

  // A line that the pages don't repeat stays, unless one further in is repeated.
  claim every index, was in old pages {
    every depth: Size {
      if depth >= repeats.size { keeps_line(pages[index], was, side, depth) }
    }
  }

  // A line that the neighbors show as map stays.
  claim every depth, repeat in repeats {
    if band_at(old pages, witnesses, side, repeats, depth) returns band {
      every index, was in old pages {
        if is_shown_as_map(old pages, band, side, depth, repeat)
            or is_own_map(old pages, band, index) {
          keeps_line(pages[index], was, side, depth)
        }
      }
    }
  }

  // So does one with a number that a page alongside shows, if no neighbor reaches across it or a
  // line further in. If it's the repeated line, it stays on every page.
  claim every depth, repeat in repeats {
    if every inner in depth..repeats.size {
      not is_crossed(old pages, witnesses, side, repeats, inner)
    } {
      every numbered in 0..pages.size {
        if is_numbered(old pages, witnesses, side, depth, numbered) {
          every index, was in old pages {
            if index == numbered or has_repeat(old pages, side, depth, repeat, numbered) {
              keeps_line(pages[index], was, side, depth)
            }
          }
        }
      }
    }
  }

  // A line goes if the neighbors show map there instead, and so do the lines outside it.
  claim every depth in 0..repeats.size {
    if is_shown_as_margin(old pages, witnesses, side, repeats, depth) {
      depth < result and every index, was in old pages {
        if has_all_lines(was, side, repeats[..result]) {
          every outer in 0..depth + 1 { is_rid_of_line(pages[index], was, side, outer) }
        }
      }
    }
  }

  var limits = depth_limits(pages, witnesses, side, repeats)
  keep_numbered_lines(edit limits, pages, witnesses, side, repeats)
  depth = guess.margin_depth(pages, side, repeats[..limits.most], settled: limits.least)
  strip_margin(edit pages, side, repeats[..depth], limits.by_page)
  depth
}
