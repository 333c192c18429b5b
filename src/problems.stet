// The list of what a person should look at. Lines and columns count from 1.
import ./atlas { Atlas, Piece }
import ./canvas { Sheet }
import ./drawing { Dispute, Drawing, Hole, Marks }
import ./geometry { Point, Rect, origin }
import ./layout { Rejection }
import ./matching { Match }
import ./printout { Page, spelled, text_of }
import ./result_names { file_name, file_of }

// Each entry describes one problem.
pub type Problems {
  disagreements: List<Text> = [],
  holes: List<Text> = [],
  unused_matches: List<Text> = [],
  separate_pieces: List<Text> = [],
}

// As in "line 4, columns 21-23". `x` and `y` count from 0.
pub spec fn spot_text(x: Int, y: Int, width: Int) -> [u8] {
  columns = if width == 1 {
    "column " + signed_decimal(x + 1)
  } else {
    "columns " + signed_decimal(x + 1) + "-" + signed_decimal(x + width)
  }

  "line " + signed_decimal(y + 1) + ", " + columns
}

// What one page has along a run of the map, the page's name, and where that is on the page.
pub spec fn source_line(sheet: Sheet, run: Rect) -> [u8] {
  reading = range_list(run.left, run.right).map(x => sheet.printed(x, run.top))
  on_page = spot_text(run.left - sheet.at.x, run.top - sheet.at.y, run.right - run.left)
  "\n    \"" + spelled(reading) + "\" in " + sheet.page.name.bytes + " " + on_page
}

// Where a disagreement is on the map, and then a line for each page that's there.
pub spec fn dispute_entry(file: [u8], sheets: [Sheet], run: Rect) -> [u8] {
  sources = sheets.filter(sheet => sheet.covers(run.left, run.top))
  file
    + " "
    + spot_text(run.left, run.top, run.right - run.left)
    + sources.flat_map(sheet => source_line(sheet, run))
}

fn span(noun: Str, start: Int, end: Int) -> Text {
  if end - start == 1 { "{noun} {end}" } else { "{noun}s {start + 1}-{end}" }
}

fn position(area: Rect) -> Text {
  claim if area.bottom == area.top + 1 {
    result.bytes == spot_text(area.left, area.top, area.right - area.left)
  }

  "{span("line", area.top, area.bottom)}, {span("column", area.left, area.right)}"
}

proof fn picks_the_covering(sheets: [Sheet], x: Int, y: Int, count: Int) {
  require 0 <= count <= sheets.size
  claim range_list(0, count).filter(i => sheets[i].covers(x, y)).map(i => sheets[i])
    == sheets[..count].filter(sheet => sheet.covers(x, y))

  if count > 0 { picks_the_covering(sheets, x, y, count - 1) }
}

fn describe_source(sheet: Sheet, run: Rect) -> Text {
  proved require run.bottom == run.top + 1
  claim result.bytes == source_line(sheet, run)

  on_page = run.moved(origin.minus(sheet.at))
  chars = sheet.page.chars_in(on_page)
  prove chars == range_list(run.left, run.right).map(x => sheet.printed(x, run.top))
  "\n    \"{text_of(chars)}\" in {sheet.page.name} {position(on_page)}"
}

fn describe_dispute(file: Str, piece: Piece, dispute: Dispute) -> Text {
  proved require dispute.is_true_of(piece.sheets)
  claim result.bytes == dispute_entry(file, piece.sheets, dispute.run)

  run = dispute.run
  spec sources = dispute.sources.map(source => piece.sheets[source])
  proof picks_the_covering(piece.sheets, run.left, run.top, piece.sheets.size)

  var text = "{file} {position(run)}"
  spec heading = text.bytes
  for index, source in dispute.sources {
    invariant text.bytes == heading + sources[..index].flat_map(sheet => source_line(sheet, run))

    text.add(describe_source(piece.sheets[source], run))
  }

  text
}

fn describe_hole(file: Str, piece: Piece, hole: Hole) -> Text {
  inland = Rect { left: 1, top: 1, right: piece.width - 1, bottom: piece.height - 1 }
  kind = if hole.bounds.intersection(inland) == hole.bounds { "enclosed" } else { "at the edge" }
  "{file} within {position(hole.bounds)}: {hole.cells.with_noun("cell", "cells")}, {kind}"
}

fn distance(gap: Point) -> Text {
  "{gap.y.abs().with_noun("line", "lines")} and {gap.x.abs().with_noun("column", "columns")}"
}

pub spec fn names_of(pages: [Page], pair: Match) -> [u8] {
  first = pages.get(pair.first) else return ""
  second = pages.get(pair.second) else return ""
  first.name.bytes + " and " + second.name.bytes + ": "
}

fn describe_rejection(pages: [Page], rejection: Rejection) -> Text {
  claim quotes(result, names_of(pages, rejection.pair))

  var why: Text = match rejection.reason {
    :open_loop(around, gap) => {
      names = (around + [around[0]]).map(page => pages[page].name).join(" -> ")
      "the loop {names} is off by {distance(gap)}"
    }
    :clash => "it conflicts with the pages around them"
    :tie => "an equally strong match contradicts it"
    :apart => "it would link pages that are to be apart"
  }

  if rejection.is_overruled { why = "your decisions rule it out ({why})" }
  "{pages[rejection.pair.first].name} and {pages[rejection.pair.second].name}: {why}"
}

fn Problems.add_piece(edit self, number: Int, piece: Piece, drawn: Drawing) {
  proved require every dispute in drawn.disputes { dispute.is_true_of(piece.sheets) }
  claim (old @disagreements).is_prefix_of(@disagreements)
  claim every dispute in drawn.disputes {
    @has_disagreement(dispute_entry(file_name(number), piece.sheets, dispute.run))
  }

  claim @disagreements.size == old @disagreements.size + drawn.disputes.size
  claim @holes.size == old @holes.size + drawn.holes.size
  claim @separate_pieces.size == old @separate_pieces.size + if number > 0 { 1 } else { 0 }
  claim @unused_matches == old @unused_matches

  file = file_of(number)
  entries = drawn.disputes.map(dispute => describe_dispute(file, piece, dispute))
  @disagreements.append(entries)

  @holes.append(drawn.holes.map(hole => describe_hole(file, piece, hole)))
  if number > 0 {
    names = piece.sheets.map(sheet => sheet.page.name).sorted()
    @separate_pieces.push("{file}: {names.join(", ")}")
  }
}

pub spec fn Problems.has_disagreement(self, entry: [u8]) -> Bool {
  any each in @disagreements { each.bytes == entry }
}

pub spec fn Problems.has_unused_match(self, names: [u8]) -> Bool {
  any each in @unused_matches { quotes(each, names) }
}

pub spec fn Problems.count(self) -> Int {
  @disagreements.size + @holes.size + @unused_matches.size + @separate_pieces.size
}

pub spec fn is_flawless(drawn: Drawing) -> Bool {
  drawn.disputes.size == 0 and drawn.holes.size == 0
}

pub fn Problems.of(joined: Atlas, drawings: [Drawing]) -> Problems {
  proved require drawings.size == joined.pieces.size
  proved require every number, piece in joined.pieces {
    every dispute in drawings[number].disputes { dispute.is_true_of(piece.sheets) }
  }

  claim every number, piece in joined.pieces {
    every dispute in drawings[number].disputes {
      result.has_disagreement(dispute_entry(file_name(number), piece.sheets, dispute.run))
    }
  }

  claim every rejection in joined.layout.rejections {
    result.has_unused_match(names_of(joined.pages, rejection.pair))
  }

  claim (result.count() == 0)
    == (joined.layout.rejections.size == 0
      and drawings.size <= 1
      and drawings.all(drawn => is_flawless(drawn)))

  var found = Problems {
    unused_matches: joined.layout.rejections.map(each => describe_rejection(joined.pages, each)),
  }

  spec unused = found.unused_matches
  for number, piece in joined.pieces {
    invariant (found.count() == 0)
      == (unused.size == 0 and number <= 1 and drawings[..number].all(drawn => is_flawless(drawn)))

    found.add_piece(number, piece, drawings[number])
  }

  found
}

pub fn Problems.is_empty(self) -> Bool {
  claim result == (@count() == 0)

  self == Problems {}
}

pub fn Problems.summary(self) -> Text {
  [
    @disagreements.size.with_noun("disagreement", "disagreements"),
    @holes.size.with_noun("hole", "holes"),
    @unused_matches.size.with_noun("unused match", "unused matches"),
  ].join(", ")
}

fn section(title: Str, entries: [Text]) -> Text {
  claim every entry in entries { quotes(result, entry) }

  if entries.is_empty() { return "{title}: none\n" }
  var text = "{title}\n"
  for entry in entries { text.add("  {entry}\n") }

  text
}

proof fn quotes_itself(text: [u8]) {
  about quotes(text, text)
  claim quotes(text, text)
}

proof fn quotes_in_either(one: [u8], other: [u8], part: [u8]) {
  about quotes(one + other, part)
  claim if quotes(one, part) or quotes(other, part) { quotes(one + other, part) }
}

proof fn quotes_in_turn(text: [u8], entry: [u8], part: [u8]) {
  about quotes(text, entry), quotes(entry, part)
  claim if quotes(text, entry) and quotes(entry, part) { quotes(text, part) }
}

// The text has `part` somewhere in it. Proofs only need the three lemmas above, so it's opaque.
pub spec fn quotes(text: [u8], part: [u8]) -> Bool {
  opaque
  text.contains(part)
}

// No entry is left out.
pub fn Problems.listing(self, marks: Marks) -> Text {
  claim every entry in @disagreements { quotes(result, entry) }
  claim every entry in @holes { quotes(result, entry) }
  claim every entry in @unused_matches { quotes(result, entry) }
  claim every entry in @separate_pieces { quotes(result, entry) }

  disagreements = section("Disagreements (marked {marks.dispute})", @disagreements)
  holes = section("Holes (marked {marks.hole})", @holes)
  unused = section("Unused matches", @unused_matches)
  separate = section("Pages that stay separate", @separate_pieces)
  "{disagreements}\n{holes}\n{unused}\n{separate}"
}
