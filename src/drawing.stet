// Draws a piece as text, and finds its holes and disagreements.
import graph
import ./atlas { Piece }
import ./canvas { Cell, Sheet, is_disputed, is_uncovered }
import ./geometry { Point, Rect }
import ./printout { Page, blank, spelled, text_of }

pub data Marks { hole: Char, dispute: Char }

// Cells that no page covers and that touch along their sides.
pub data Hole { bounds: Rect, cells: Int }

// A run of disputed cells on one row. `sources` are the positions in the piece of all the sheets
// that cover it.
pub data Dispute { run: Rect, sources: List<Int> }

pub data Drawing { text: Text, holes: List<Hole>, disputes: List<Dispute> }

const first_spare_mark: u32 = 0x2591  // This is ░, which ▒ and ▓ follow.

fn unused_char(preferred: Char, used: Set<Char>) -> Char {
  claim not used.has(result)
  claim result == preferred or Int(result) >= first_spare_mark

  if not used.has(preferred) { return preferred }
  for code in first_spare_mark..=0x10ffff {
    if Char.of(code) is some(spare) and not used.has(spare) { return spare }
  }

  panic("no map uses a million different characters")
}

// A mark can't be mistaken for the other one, for empty land or for anything on the page.
pub spec fn Marks.stand_out_on(self, page: Page) -> Bool {
  @hole != @dispute
    and @hole != blank
    and @dispute != blank
    and every row in page.rows { not row.has(@hole) and not row.has(@dispute) }
}

spec fn are_all_in(rows: [List<Char>], used: Set<Char>) -> Bool {
  every row in rows {
    every char in row { used.has(char) }
  }
}

pub fn Marks.not_on(pages: [Page]) -> Marks {
  claim result.hole != result.dispute
  claim every page in pages { result.stand_out_on(page) }

  var used = Set<Char>()
  for index, page in pages {
    for y, row in page.rows {
      invariant every earlier in pages[..index] { are_all_in(earlier.rows, used) }
      invariant are_all_in(page.rows[..y], used)

      used.extend(row)
    }
  }

  hole = unused_char('?', used)
  used.add(hole)
  Marks { hole, dispute: unused_char('!', used) }
}

// What the map has to show at a spot.
pub spec fn shown_at(sheets: [Sheet], x: Int, y: Int, marks: Marks) -> Char {
  if is_disputed(sheets, x, y) { return marks.dispute }
  first = sheets.find_where(sheet => sheet.covers(x, y)) else return marks.hole
  sheets[first].printed(x, y)
}

// A reader who finds a mark, or a character, can believe it.
pub proof fn nothing_misleads(sheets: [Sheet], x: Int, y: Int, marks: Marks) {
  require sheets.size > 0, every sheet in sheets { marks.stand_out_on(sheet.page) }

  spec shown = shown_at(sheets, x, y, marks)
  claim (shown == marks.hole) == is_uncovered(sheets, x, y)
  claim (shown == marks.dispute) == is_disputed(sheets, x, y)
  claim every sheet in sheets {
    if sheet.covers(x, y) and shown != marks.dispute { shown == sheet.printed(x, y) }
  }
}

pub spec fn shown_row(piece: Piece, y: Int, marks: Marks) -> [Char] {
  range_list(0, piece.width).map(x => shown_at(piece.sheets, x, y, marks))
}

// The text that a piece's file has to have.
pub spec fn picture(piece: Piece, marks: Marks) -> [u8] {
  range_list(0, piece.height).flat_map(y => spelled(shown_row(piece, y, marks)) + "\n")
}

// Returns row y of the piece, as cells and as the characters that stand for them.
fn draw_row(piece: Piece, y: Int, marks: Marks) -> (List<Cell>, List<Char>) {
  claim result.0.size == piece.width and result.1.size == piece.width
  claim every x in 0..piece.width { result.0[x].is_true_of(piece.sheets, x, y) }
  claim every x in 0..piece.width {
    if result.0[x] is :hole { result.1[x] == marks.hole }
  }

  // Nothing but the mark of a disagreement ever takes the place of a page's character.
  claim every x in 0..piece.width {
    every sheet in piece.sheets {
      if sheet.covers(x, y) {
        result.1[x] == if result.0[x] is :disputed { marks.dispute } else { sheet.printed(x, y) }
      }
    }
  }

  claim result.1 == shown_row(piece, y, marks)

  cells = canvas.paint_row(piece.sheets, y, piece.width)
  chars = cells.map(cell => match cell {
    :agreed(char) => char
    :hole => marks.hole
    :disputed => marks.dispute
  })

  (cells, chars)
}

// Groups runs of uncovered cells, which are in reading order, into holes.
fn connect(runs: [Rect]) -> List<Hole> {
  claim result.is_empty() == runs.is_empty()
  claim every run in runs { result.any(hole => hole.bounds.encloses(run)) }

  var connected = graph.UnionFind.new(), above = 0
  for index, run in runs {
    // Skip the runs that end before the cell above this one's start.
    while (runs[above].bottom, runs[above].right) <= (run.top, run.left) { above += 1 }
    for earlier in above..index {
      if runs[earlier].top == run.top or runs[earlier].left >= run.right { break }
      _ = connected.union(earlier, index)
    }
  }

  var holes = Map<Int, Hole>()
  spec var keys = List<Int>()
  for index, run in runs {
    invariant holes.is_empty() == (index == 0)
    invariant keys.size == index
    invariant every i in 0..index {
      holes.get(keys[i]) is some(hole) and hole.bounds.encloses(runs[i])
    }

    key = connected.find(index)
    spec keys = keys + [key]
    edit hole = holes.get_or_insert(key, Hole { bounds: run, cells: 0 })
    hole.bounds = hole.bounds.hull(run)
    hole.cells += run.width()
  }

  holes.values()
}

// The positions of all the sheets that cover a spot.
pub spec fn covering(sheets: [Sheet], x: Int, y: Int) -> [Int] {
  range_list(0, sheets.size).filter(i => sheets[i].covers(x, y))
}

// The pages differ all along the run, and its sources are all the pages that are there.
pub spec fn Dispute.is_true_of(self, sheets: [Sheet]) -> Bool {
  @run.left < @run.right and @run.bottom == @run.top + 1 and every x in @run.left..@run.right {
    is_disputed(sheets, x, @run.top) and @sources == covering(sheets, x, @run.top)
  }
}

fn sources_at(sheets: [Sheet], x: Int, y: Int) -> List<Int> {
  claim result == covering(sheets, x, y)

  var sources = List<Int>()
  for index, sheet in sheets {
    invariant sources == range_list(0, index).filter(i => sheets[i].covers(x, y))

    if sheet.area().has(Point { x, y }) { sources.push(index) }
  }

  sources
}

// Returns the runs of disputed cells on row y, split wherever a page begins or ends.
fn disputes_in(cells: [Cell], y: Int, sheets: [Sheet]) -> List<Dispute> {
  proved require every x, cell in cells { cell.is_true_of(sheets, x, y) }
  claim every dispute in result { dispute.is_true_of(sheets) }
  claim every x in 0..cells.size {
    if is_disputed(sheets, x, y) { result.any(dispute => dispute.run.has_cell(x, y)) }
  }

  var disputes = List<Dispute>()
  for x, cell in cells {
    invariant every dispute in disputes { dispute.is_true_of(sheets) and dispute.run.top == y }

    if cell is not :disputed { continue }
    sources = sources_at(sheets, x, y)
    if edit disputes.last() is some(previous)
        and previous.run.right == x
        and previous.sources == sources {
      previous.run.right += 1
    } else {
      disputes.push(Dispute { run: Rect { left: x, top: y, right: x + 1, bottom: y + 1 }, sources })
    }
  }

  disputes
}

// Returns the runs of uncovered cells on row y.
fn uncovered_in(cells: [Cell], y: Int) -> List<Rect> {
  claim result.is_empty() == not cells.has(:hole)
  claim every x, cell in cells {
    if cell is :hole { result.any(run => run.has_cell(x, y)) }
  }

  var runs = List<Rect>()
  for x, cell in cells {
    invariant every run in runs {
      run.left < run.right and run.top == y and run.bottom == y + 1
    }

    if cell is not :hole { continue }
    if edit runs.last() is some(previous) and previous.right == x {
      previous.right += 1
    } else {
      runs.push(Rect { left: x, top: y, right: x + 1, bottom: y + 1 })
    }
  }

  runs
}

// Each disagreement on the piece's first `height` rows is listed, and nothing else is.
pub spec fn lists_disputes(disputes: [Dispute], piece: Piece, height: Int) -> Bool {
  (every dispute in disputes { dispute.is_true_of(piece.sheets) }) and every y in 0..height {
    every x in 0..piece.width {
      if is_disputed(piece.sheets, x, y) { disputes.any(dispute => dispute.run.has_cell(x, y)) }
    }
  }
}

// Each uncovered spot on the piece's first `height` rows is in one of the areas. If there's no such
// spot, there's no area.
pub spec fn lists_holes(areas: [Rect], piece: Piece, height: Int) -> Bool {
  (every y in 0..height {
    every x in 0..piece.width {
      if is_uncovered(piece.sheets, x, y) { areas.any(area => area.has_cell(x, y)) }
    }
  })
    and (areas.size == 0 or any y in 0..height {
      any x in 0..piece.width { is_uncovered(piece.sheets, x, y) }
    })
}

pub spec fn Drawing.is_true_of(self, piece: Piece, marks: Marks) -> Bool {
  @text.bytes == picture(piece, marks)
    and lists_disputes(@disputes, piece, piece.height)
    and lists_holes(@holes.map(hole => hole.bounds), piece, piece.height)
}

pub fn draw(piece: Piece, marks: Marks) -> Drawing {
  claim result.is_true_of(piece, marks)

  var text = "", uncovered = List<Rect>(), disputes = List<Dispute>()
  for y in 0..piece.height {
    invariant text.bytes
      == range_list(0, y).flat_map(done => spelled(shown_row(piece, done, marks)) + "\n")
    invariant lists_disputes(disputes, piece, y)
    invariant lists_holes(uncovered, piece, y)

    (cells, chars) = draw_row(piece, y, marks)
    text.add("{text_of(chars)}\n")
    uncovered.append(uncovered_in(cells, y))
    disputes.append(disputes_in(cells, y, piece.sheets))
  }

  Drawing { text, holes: connect(uncovered), disputes }
}
