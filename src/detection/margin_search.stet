// Finds and strips the headers, footers, frames and rulers that pages repeat.
//
// Repetition isn't enough to go by, since a regular grid repeats too. But a line of the map shows
// up again on the page that overlaps it, and a line of the margin doesn't. So on each side:
//
// 1. repetition.stet finds the lines that most pages repeat.
// 2. limits.stet hears the neighbors on them: first those that reach across a line, and then those
//    alongside it, which may show one of its parcel numbers.
// 3. guess.stet judges the lines that this leaves open, and printed_margin.stet strips the margin.
//
// Once that's done on all four sides, padding.stet strips the blank lines that were inside them.
import ../geometry { Side }
import ../landmarks
import ../margins
import ../matching { Match }
import ../printout { Page, are_cut_from }
import ./extra_lines
import ./guess { Guess }
import ./limits { Witnesses }
import ./neighbors { Pairs }
import ./padding { strip_padding }
import ./printed_margin { strip_printed }
import ./repetition { max_varying, repeats_on, unrepeated_parts }
import ./reprints { Grounds }

// The pages of each join that the user has `decided` are neighbors, whatever they show.
pub fn strip_repeated(
  edit pages: List<Page>,
  min_evidence: Int = matching.default_min_evidence,
  decided: [Match] = [],
) {
  require min_evidence > 0
  claim are_cut_from(pages, old pages)

  // Empty lines at a page's top and bottom cover no ground.
  claim every index, was in old pages { margins.covers_no_empty_end(pages[index], was) }

  // The claims on strip_printed apply to each side, once.
  claim strip_printed.calls.size == 4
  claim every side: Side { strip_printed(side: side) called }

  // The last two of these only strip copies.
  claim never uses margins.strip_side except [
    margins.strip_empty_lines,
    extra_lines.set_aside_rows,
    extra_lines.set_aside_digits,
    strip_printed,
    strip_padding,
    Guess.new,
    unrepeated_parts,
  ]

  claim never uses margins.fit_width except [margins.strip_side, extra_lines.SetAside.put_back]

  for edit page in pages { margins.strip_empty_lines(edit page) }

  spec printed = pages
  extra_rows = extra_lines.set_aside_rows(edit pages)

  // All this is found out before any margin is stripped.
  landmarks_by_page = pages.map(page => landmarks.find(page))
  pairs = Pairs(pages, landmarks_by_page, min_evidence, decided)
  grounds = Grounds(pages, pairs.inks, landmarks_by_page, pairs.all())
  unrepeated = unrepeated_parts(pages, pairs.inks, grounds)
  neighbors = pairs.neighbors(pages, unrepeated)
  witnesses = Witnesses(pages, landmarks_by_page, pairs, neighbors, unrepeated)
  guess = Guess(pages, pairs, grounds, neighbors, witnesses.known)

  var printed_sides = Set<Side>()
  for side in Side.all {
    invariant are_cut_from(pages, printed)

    extra_digits = extra_lines.set_aside_digits(edit pages, side)
    repeats = repeats_on(pages, grounds, side, max_varying)
    depth = strip_printed(edit pages, witnesses, guess, side, repeats)
    extra_digits.put_back(edit pages)
    if depth > 0 { printed_sides.add(side) }
  }

  extra_rows.put_back(edit pages)

  overlapping = neighbors.overlapping(pages)
  for side in Side.all {
    invariant are_cut_from(pages, printed)

    strip_padding(edit pages, overlapping, side, printed_sides.has(side))
  }
}
