// Lays placed pages over each other, a row at a time.
import ./geometry { Point, Rect }
import ./printout { Page }

// A page on the joined map. `at` is where its top left character falls, counting any margins.
pub data Sheet { page: Page, at: Point }

pub type Cell = hole | agreed(Char) | disputed

pub fn Sheet.area(self) -> Rect { @page.body.moved(@at) }

pub spec fn Sheet.covers(self, x: Int, y: Int) -> Bool {
  @page.body.left <= x - @at.x < @page.body.right
    and @page.body.top <= y - @at.y < @page.body.bottom
}

pub spec fn Sheet.printed(self, x: Int, y: Int) -> Char { @page.printed(x - @at.x, y - @at.y) }

pub spec fn is_uncovered(sheets: [Sheet], x: Int, y: Int) -> Bool {
  every sheet in sheets { not sheet.covers(x, y) }
}

pub spec fn is_disputed(sheets: [Sheet], x: Int, y: Int) -> Bool {
  any one in sheets {
    any other in sheets {
      one.covers(x, y) and other.covers(x, y) and one.printed(x, y) != other.printed(x, y)
    }
  }
}

// What each kind of cell tells the map's reader.
pub spec fn Cell.is_true_of(self, sheets: [Sheet], x: Int, y: Int) -> Bool {
  match self {
    :hole => is_uncovered(sheets, x, y)
    :agreed(char) => (any sheet in sheets { sheet.covers(x, y) }) and every sheet in sheets {
      if sheet.covers(x, y) { sheet.printed(x, y) == char }
    }
    :disputed => is_disputed(sheets, x, y)
  }
}

fn Cell.overlaid(self, char: Char) -> Cell {
  match self {
    :hole => :agreed(char)
    :agreed(earlier) if earlier == char => self
    :agreed(_) | :disputed => :disputed
  }
}

fn overlay(edit row: [Cell], y: Int, sheet: Sheet) {
  claim every x in 0..row.size {
    row[x]
      == if sheet.covers(x, y) { (old row)[x].overlaid(sheet.printed(x, y)) } else { (old row)[x] }
  }

  area = sheet.area()
  if not (area.top <= y < area.bottom) { return }
  for x in area.left..area.right {
    row[x] = row[x].overlaid(sheet.page.at(Point { x, y }.minus(sheet.at)))
  }
}

// Returns row y of the joined map. Every sheet's body has to lie within its width.
pub fn paint_row(sheets: [Sheet], y: Int, width: Size) -> List<Cell> {
  claim result.size == width
  claim every x in 0..width { result[x].is_true_of(sheets, x, y) }

  var row = List.filled(width, Cell.hole)
  for sheet in sheets { overlay(edit row, y, sheet) }

  row
}
