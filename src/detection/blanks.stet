// Finds where a page is blank, and where it has ink.
import ../geometry { Point, Rect, Side }
import ../printout { Page, blank }

pub fn is_blank(page: Page, area: Rect) -> Bool {
  claim every y in area.top..area.bottom {
    every x in area.left..area.right {
      if result { page.printed(x, y) == ' ' }
    }
  }

  for y in area.top..area.bottom {
    for x in area.left..area.right {
      if page.at(Point { x, y }) != blank { return false }
    }
  }

  true
}

pub spec fn is_blank_to(page: Page, side: Side, depth: Int) -> Bool {
  every y in page.body.top..page.body.bottom {
    every x in page.body.left..page.body.right {
      if page.body.depth_of(side, x, y) < depth { page.printed(x, y) == ' ' }
    }
  }
}

// Depths are counted from the first ink, because the paper may have been fed in further.
pub fn blank_depth(page: Page, side: Side) -> Size {
  claim is_blank_to(page, side, result)

  var depth = 0
  while not page.body.line(side, depth).is_empty() and is_blank(page, page.body.line(side, depth)) {
    depth += 1
  }

  depth
}

pub fn ink_bounds(page: Page) -> Rect {
  var bounds = page.body
  for side in Side.all { bounds = bounds.without(side, blank_depth(page, side)) }
  bounds
}

// How empty a page is goes by which of these parts has ink. Each takes in the next.
pub type Part =
  | paper  // It includes what has been stripped. A page without ink here has no say in the margins.
  | body  // Once its margin is stripped, a page of empty land has no ink here.
  | middle  // Ink here is surely map, even before anything is stripped.

pub fn has_ink(page: Page, part: Part) -> Bool {
  match part {
    :paper => page.rows.any(row => row.any(char => char != blank))
    :body => not is_blank(page, page.body)
    :middle => not is_blank(page, page.body.middle())
  }
}

// Returns the positions of the pages that have ink in that part.
pub fn with_ink(pages: [Page], part: Part) -> List<Int> {
  List.filled_by(pages.size, page => page).filter(page => has_ink(pages[page], part))
}
