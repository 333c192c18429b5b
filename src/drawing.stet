// Draws a piece as text, and finds its holes and disagreements.
import graph
import ./atlas { Piece }
import ./canvas { Cell }
import ./geometry { Point, Rect }
import ./printout { Page, text_of }

pub data Marks { hole: Char, dispute: Char }

// Cells that no page covers and that touch along their sides.
pub data Hole { bounds: Rect, cells: Int }

// A run of disputed cells on one row. `sources` are the positions in the piece of all the sheets
// that cover it.
pub data Dispute { run: Rect, sources: List<Int> }

pub data Drawing { text: Text, holes: List<Hole>, disputes: List<Dispute> }

const first_spare_mark: u32 = 0x2591  // This is ░, which ▒ and ▓ follow.

fn unused_char(preferred: Char, used: Set<Char>) -> Char {
  claim not used.has(result)

  if not used.has(preferred) { return preferred }
  for code in first_spare_mark..=0x10ffff {
    if Char.of(code) is some(spare) and not used.has(spare) { return spare }
  }

  panic("no map uses a million different characters")
}

// Chooses marks that no page has, so that they can't be mistaken for the map.
pub fn Marks.not_on(pages: [Page]) -> Marks {
  claim result.hole != result.dispute

  var used = Set<Char>()
  for page in pages {
    for row in page.rows { used.extend(row) }
  }

  hole = unused_char('?', used)
  used.add(hole)
  Marks { hole, dispute: unused_char('!', used) }
}

// Returns row y of the piece, as cells and as the characters that stand for them.
fn draw_row(piece: Piece, y: Int, marks: Marks) -> (List<Cell>, List<Char>) {
  claim result.0.size == piece.width and result.1.size == piece.width
  claim every x in 0..piece.width { result.0[x].is_true_of(piece.sheets, x, y) }
  claim every x in 0..piece.width {
    if result.0[x] is :hole { result.1[x] == marks.hole }
  }

  // Nothing but the mark of a disagreement ever takes the place of a page's character.
  claim every x in 0..piece.width {
    every sheet in piece.sheets {
      if sheet.covers(x, y) {
        result.1[x] == if result.0[x] is :disputed { marks.dispute } else { sheet.printed(x, y) }
      }
    }
  }

  cells = canvas.paint_row(piece.sheets, y, piece.width)
  chars = cells.map(cell => match cell {
    :agreed(char) => char
    :hole => marks.hole
    :disputed => marks.dispute
  })

  (cells, chars)
}

// Groups runs of uncovered cells, which are in reading order, into holes.
fn connect(runs: [Rect]) -> List<Hole> {
  var connected = graph.UnionFind.new(), above = 0
  for index, run in runs {
    // Skip the runs that end before the cell above this one's start.
    while (runs[above].bottom, runs[above].right) <= (run.top, run.left) { above += 1 }
    for earlier in above..index {
      if runs[earlier].top == run.top or runs[earlier].left >= run.right { break }
      _ = connected.union(earlier, index)
    }
  }

  var holes = Map<Int, Hole>()
  for index, run in runs {
    edit hole = holes.get_or_insert(connected.find(index), Hole { bounds: run, cells: 0 })
    hole.bounds = hole.bounds.hull(run)
    hole.cells += run.width()
  }

  holes.values()
}

// Splits a run of disputed cells wherever a page begins or ends.
fn split_by_sources(piece: Piece, run: Rect) -> List<Dispute> {
  var disputes = List<Dispute>()
  for x in run.left..run.right {
    var sources = List<Int>()
    for index, sheet in piece.sheets {
      if sheet.area().has(Point { x, y: run.top }) { sources.push(index) }
    }

    if edit disputes.last() is some(previous) and previous.sources == sources {
      previous.run.right += 1
    } else {
      disputes.push(Dispute { run: Rect { ..run, left: x, right: x + 1 }, sources })
    }
  }

  disputes
}

pub fn draw(piece: Piece, marks: Marks) -> Drawing {
  var text = "", uncovered = List<Rect>(), disputes = List<Dispute>()
  for y in 0..piece.height {
    (cells, chars) = draw_row(piece, y, marks)
    text.add("{text_of(chars)}\n")

    var left = 0
    for alike in cells.chunks_by(cell => (cell is :hole, cell is :disputed)) {
      run = Rect { left, top: y, right: left + alike.size, bottom: y + 1 }
      left = run.right
      match alike[0] {
        :hole => uncovered.push(run)
        :disputed => disputes.append(split_by_sources(piece, run))
        :agreed(_) => {}
      }
    }
  }

  Drawing { text, holes: connect(uncovered), disputes }
}
