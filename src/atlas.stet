// Joins pages into pieces of map.
import ./canvas { Sheet }
import ./layout { Layout }
import ./matching
import ./printout { Page }

// Pages that are joined to each other, or one that's joined to none. Its top left corner is 0, 0.
pub data Piece { sheets: List<Sheet>, width: Size, height: Size }

// The layout refers to pages by their positions in `pages`. The largest piece is first.
pub data Atlas { pages: List<Page>, layout: Layout, pieces: List<Piece> }

spec fn lies_within(sheet: Sheet, left: Int, top: Int, right: Int, bottom: Int) -> Bool {
  left <= sheet.at.x + sheet.page.body.left
    and top <= sheet.at.y + sheet.page.body.top
    and sheet.at.x + sheet.page.body.right <= right
    and sheet.at.y + sheet.page.body.bottom <= bottom
}

fn Piece.of(placed: [Sheet]) -> Piece {
  require placed.size > 0

  // The pages move together, and none is cut off.
  claim result.sheets.size == placed.size
  claim every i in 0..placed.size {
    result.sheets[i].page == placed[i].page
      and result.sheets[i].at.x - result.sheets[0].at.x == placed[i].at.x - placed[0].at.x
      and result.sheets[i].at.y - result.sheets[0].at.y == placed[i].at.y - placed[0].at.y
  }

  claim every sheet in result.sheets { lies_within(sheet, 0, 0, result.width, result.height) }

  var bounds = placed[0].area()
  for index, sheet in placed {
    invariant every earlier in placed[..index] {
      lies_within(earlier, bounds.left, bounds.top, bounds.right, bounds.bottom)
    }

    bounds = bounds.hull(sheet.area())
  }

  sheets = placed.map(sheet => Sheet { ..sheet, at: sheet.at.minus(bounds.top_left()) })
  Piece { sheets, width: bounds.width(), height: bounds.height() }
}

pub fn join(take pages: List<Page>, min_evidence: Int = matching.default_min_evidence) -> Atlas {
  claim every used in result.layout.joins { used.evidence >= min_evidence }

  // Sorting by content keeps the files' names and order from deciding anything.
  pages.sort_by(page => (page.rows[..], page.name[..]))
  layout = Layout(pages, matching.find(pages, min_evidence))

  var placed = Map<Int, List<Sheet>>()
  for index, place in layout.places {
    placed.get_or_insert(place.piece, []).push(Sheet { page: pages[index], at: place.at })
  }

  var pieces = placed.map((_, sheets) => Piece.of(sheets))
  pieces.sort_by(piece => (-piece.sheets.size, -piece.width * piece.height))
  Atlas { pages, layout, pieces }
}
