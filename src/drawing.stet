// Draws a piece as text, and finds its holes and disagreements.
import graph
import ./atlas { Piece }
import ./canvas { Cell, Sheet, is_disputed, is_uncovered }
import ./geometry { Point, Rect }
import ./printout { Page, blank, spelled, text_of }

pub data Marks { hole: Char, dispute: Char }

// Cells that no page covers and that touch along their sides.
pub data Hole { bounds: Rect, cells: Int }

// A run of disputed cells on one row. `sources` are the positions in the piece of all the sheets
// that cover it.
pub data Dispute { run: Rect, sources: List<Int> }

pub data Drawing { text: Text, holes: List<Hole>, disputes: List<Dispute> }

const first_spare_mark: u32 = 0x2591  // This is ░, which ▒ and ▓ follow.

fn unused_char(preferred: Char, used: Set<Char>) -> Char {
  claim not used.has(result)
  claim result == preferred or Int(result) >= first_spare_mark

  if not used.has(preferred) { return preferred }
  for code in first_spare_mark..=0x10ffff {
    if Char.of(code) is some(spare) and not used.has(spare) { return spare }
  }

  panic("no map uses a million different characters")
}

// A mark can't be mistaken for the other one, for empty land or for anything on the page.
pub spec fn Marks.stand_out_on(self, page: Page) -> Bool {
  @hole != @dispute
    and @hole != blank
    and @dispute != blank
    and every row in page.rows { not row.has(@hole) and not row.has(@dispute) }
}

spec fn are_all_in(rows: [List<Char>], used: Set<Char>) -> Bool {
  every row in rows {
    every char in row { used.has(char) }
  }
}

pub fn Marks.not_on(pages: [Page]) -> Marks {
  claim result.hole != result.dispute
  claim every page in pages { result.stand_out_on(page) }

  var used = Set<Char>()
  for index, page in pages {
    invariant every earlier in pages[..index] { are_all_in(earlier.rows, used) }

    for y, row in page.rows {
      invariant every earlier in pages[..index] { are_all_in(earlier.rows, used) }
      invariant are_all_in(page.rows[..y], used)

      used.extend(row)
    }
  }

  hole = unused_char('?', used)
  used.add(hole)
  Marks { hole, dispute: unused_char('!', used) }
}

// What the map has to show at a spot.
pub spec fn shown_at(sheets: [Sheet], x: Int, y: Int, marks: Marks) -> Char {
  if is_disputed(sheets, x, y) { return marks.dispute }
  first = sheets.find_where(sheet => sheet.covers(x, y)) else return marks.hole
  sheets[first].printed(x, y)
}

// A reader who finds a mark, or a character, can believe it.
pub proof fn nothing_misleads(sheets: [Sheet], x: Int, y: Int, marks: Marks) {
  require sheets.size > 0, every sheet in sheets { marks.stand_out_on(sheet.page) }

  spec shown = shown_at(sheets, x, y, marks)
  claim (shown == marks.hole) == is_uncovered(sheets, x, y)
  claim (shown == marks.dispute) == is_disputed(sheets, x, y)
  claim every sheet in sheets {
    if sheet.covers(x, y) and shown != marks.dispute { shown == sheet.printed(x, y) }
  }
}

pub spec fn shown_row(piece: Piece, y: Int, marks: Marks) -> [Char] {
  range_list(0, piece.width).map(x => shown_at(piece.sheets, x, y, marks))
}

// The text that a piece's file has to have.
pub spec fn picture(piece: Piece, marks: Marks) -> [u8] {
  range_list(0, piece.height).flat_map(y => spelled(shown_row(piece, y, marks)) + "\n")
}

// Returns row y of the piece, as cells and as the characters that stand for them.
fn draw_row(piece: Piece, y: Int, marks: Marks) -> (List<Cell>, List<Char>) {
  claim result.0.size == piece.width and result.1.size == piece.width
  claim every x in 0..piece.width { result.0[x].is_true_of(piece.sheets, x, y) }
  claim every x in 0..piece.width {
    if result.0[x] is :hole { result.1[x] == marks.hole }
  }

  // Nothing but the mark of a disagreement ever takes the place of a page's character.
  claim every x in 0..piece.width {
    every sheet in piece.sheets {
      if sheet.covers(x, y) {
        result.1[x] == if result.0[x] is :disputed { marks.dispute } else { sheet.printed(x, y) }
      }
    }
  }

  claim result.1 == shown_row(piece, y, marks)

  cells = canvas.paint_row(piece.sheets, y, piece.width)
  chars = cells.map(cell => match cell {
    :agreed(char) => char
    :hole => marks.hole
    :disputed => marks.dispute
  })

  prove every x in 0..piece.width { chars[x] == shown_at(piece.sheets, x, y, marks) }
  (cells, chars)
}

// Groups runs of uncovered cells, which are in reading order, into holes.
fn connect(runs: [Rect]) -> List<Hole> {
  var connected = graph.UnionFind.new(), above = 0
  for index, run in runs {
    // Skip the runs that end before the cell above this one's start.
    while (runs[above].bottom, runs[above].right) <= (run.top, run.left) { above += 1 }
    for earlier in above..index {
      if runs[earlier].top == run.top or runs[earlier].left >= run.right { break }
      _ = connected.union(earlier, index)
    }
  }

  var holes = Map<Int, Hole>()
  for index, run in runs {
    edit hole = holes.get_or_insert(connected.find(index), Hole { bounds: run, cells: 0 })
    hole.bounds = hole.bounds.hull(run)
    hole.cells += run.width()
  }

  holes.values()
}

// Splits a run of disputed cells wherever a page begins or ends.
fn split_by_sources(piece: Piece, run: Rect) -> List<Dispute> {
  var disputes = List<Dispute>()
  for x in run.left..run.right {
    var sources = List<Int>()
    for index, sheet in piece.sheets {
      if sheet.area().has(Point { x, y: run.top }) { sources.push(index) }
    }

    if edit disputes.last() is some(previous) and previous.sources == sources {
      previous.run.right += 1
    } else {
      disputes.push(Dispute { run: Rect { ..run, left: x, right: x + 1 }, sources })
    }
  }

  disputes
}

pub fn draw(piece: Piece, marks: Marks) -> Drawing {
  claim result.text.bytes == picture(piece, marks)

  var text = "", uncovered = List<Rect>(), disputes = List<Dispute>()
  for y in 0..piece.height {
    invariant text.bytes
      == range_list(0, y).flat_map(done => spelled(shown_row(piece, done, marks)) + "\n")

    (cells, chars) = draw_row(piece, y, marks)
    text.add("{text_of(chars)}\n")

    var left = 0
    for alike in cells.chunks_by(cell => (cell is :hole, cell is :disputed)) {
      run = Rect { left, top: y, right: left + alike.size, bottom: y + 1 }
      left = run.right
      match alike[0] {
        :hole => uncovered.push(run)
        :disputed => disputes.append(split_by_sources(piece, run))
        :agreed(_) => {}
      }
    }
  }

  Drawing { text, holes: connect(uncovered), disputes }
}
