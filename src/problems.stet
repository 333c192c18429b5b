// The list of what a person should look at. Lines and columns count from 1.
import ./atlas { Atlas, Piece }
import ./drawing { Dispute, Drawing, Hole, Marks }
import ./geometry { Point, Rect, origin }
import ./layout { Rejection }
import ./page_index { file_of }
import ./printout { Page, text_of }

// Each entry describes one problem.
pub type Problems {
  disagreements: List<Text> = [],
  holes: List<Text> = [],
  unused_matches: List<Text> = [],
  separate_pieces: List<Text> = [],
}

fn span(noun: Str, start: Int, end: Int) -> Text {
  if end - start == 1 { "{noun} {end}" } else { "{noun}s {start + 1}-{end}" }
}

fn position(area: Rect) -> Text {
  "{span("line", area.top, area.bottom)}, {span("column", area.left, area.right)}"
}

fn describe_dispute(file: Str, piece: Piece, dispute: Dispute) -> Text {
  var text = "{file} {position(dispute.run)}"
  for source in dispute.sources {
    sheet = piece.sheets[source]
    on_page = dispute.run.moved(origin.minus(sheet.at))
    reading = text_of(sheet.page.chars_in(on_page))
    text.add("\n    \"{reading}\" in {sheet.page.name} {position(on_page)}")
  }

  text
}

fn describe_hole(file: Str, piece: Piece, hole: Hole) -> Text {
  inland = Rect { left: 1, top: 1, right: piece.width - 1, bottom: piece.height - 1 }
  kind = if hole.bounds.intersection(inland) == hole.bounds { "enclosed" } else { "at the edge" }
  "{file} within {position(hole.bounds)}: {hole.cells.with_noun("cell", "cells")}, {kind}"
}

fn distance(gap: Point) -> Text {
  "{gap.y.abs().with_noun("line", "lines")} and {gap.x.abs().with_noun("column", "columns")}"
}

fn describe_rejection(pages: [Page], rejection: Rejection) -> Text {
  why: Text = match rejection.reason {
    :open_loop(around, gap) => {
      names = (around + [around[0]]).map(page => pages[page].name).join(" -> ")
      "the loop {names} is off by {distance(gap)}"
    }
    :clash => "it conflicts with the pages around them"
    :tie => "an equally strong match contradicts it"
  }

  "{pages[rejection.pair.first].name} and {pages[rejection.pair.second].name}: {why}"
}

pub fn Problems.of(joined: Atlas, drawings: [Drawing]) -> Problems {
  var found = Problems {
    unused_matches: joined.layout.rejections.map(each => describe_rejection(joined.pages, each)),
  }

  for number, piece in joined.pieces {
    file = file_of(number)
    drawn = drawings[number]
    for dispute in drawn.disputes {
      found.disagreements.push(describe_dispute(file, piece, dispute))
    }

    for hole in drawn.holes { found.holes.push(describe_hole(file, piece, hole)) }
    if number > 0 {
      names = piece.sheets.map(sheet => sheet.page.name).sorted()
      found.separate_pieces.push("{file}: {names.join(", ")}")
    }
  }

  found
}

pub fn Problems.is_empty(self) -> Bool { self == Problems {} }

pub fn Problems.summary(self) -> Text {
  [
    @disagreements.size.with_noun("disagreement", "disagreements"),
    @holes.size.with_noun("hole", "holes"),
    @unused_matches.size.with_noun("unused match", "unused matches"),
  ].join(", ")
}

fn section(title: Str, entries: [Text]) -> Text {
  if entries.is_empty() { "{title}: none\n" } else { "{title}\n  {entries.join("\n  ")}\n" }
}

pub fn Problems.listing(self, marks: Marks) -> Text {
  [
    section("Disagreements (marked {marks.dispute})", @disagreements),
    section("Holes (marked {marks.hole})", @holes),
    section("Unused matches", @unused_matches),
    section("Pages that stay separate", @separate_pieces),
  ].join("\n")
}
