// What the tests in this folder share. They all strip whole jobs, as a run does.
import ../geometry { Point }
import ../matching { Match }
import ../printout { Page }
import ../survey { Grid, body_lines, cut, printed_map, replaced }
import ./margin_search

pub fn stripped(take pages: List<Page>, decided: [Match] = []) -> List<Page> {
  margin_search.strip_repeated(edit pages, decided: decided)
  pages
}

pub fn bodies(pages: [Page]) -> List<List<Text>> { pages.map(page => body_lines(page)) }

pub type Count = Int where 1 <= it <= 3
pub type Several = Int where 2 <= it <= 3

pub type Offset = Int where 0 <= it <= 11  // It's a number of lines or columns.

// Picks one of the pages, by its remainder.
pub type Pick = Int where 0 <= it <= 11

// The columns between two pages of a row, or across a wide lot.
pub type Step = Int where 20 <= it <= 30

pub const title: Text = "LAND REGISTRY  plan 4471"
pub const copyright: Text = "Crown copyright 1987"

pub type LotWidth = Int where 10 <= it <= 12
pub type LotHeight = Int where 2 <= it <= 4

// The map begins `left` columns and `top` lines into the estate.
pub data Estate { lot_width: LotWidth, lot_height: LotHeight, left: Offset, top: Offset }

pub fn Estate.map(self, caption: Str) -> Page {
  grid = Grid { lot_width: @lot_width, lot_height: @lot_height }
  grid.numbered(20 * @lot_width, 60, row_step: 20, caption: caption)
}

// The pages are whole lots apart, so all their lines are alike. Each overlap has whole numbers in
// it.
pub fn Estate.pages(self, caption: Str, across: Int, down: Int) -> List<Page> {
  map = @map(caption)
  step = Point { x: 3 * @lot_width, y: 3 * @lot_height }
  List.filled_by(across * down, i => {
    cut(map, @left + i % across * step.x, @top + i / across * step.y, step.x + 20, step.y + 6)
  })
}

pub fn pages_drawn_with(boundary: Str, seed: Int, across: Int, down: Int) -> List<Page> {
  printed_map(seed, across, down).1.map(page => replaced(page, "|", boundary))
}

pub fn join_at(first: Int, second: Int, x: Int, y: Int) -> Match {
  Match { first, second, offset: Point { x, y }, evidence: 0 }
}
