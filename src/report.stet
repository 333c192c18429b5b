// The files that a run writes.
import ./atlas { Atlas, Piece }
import ./canvas { is_disputed, is_uncovered }
import ./drawing { Dispute, Drawing, Marks, picture }
import ./page_index
import ./problems { Problems, dispute_entry, names_of, quotes }
import ./result_names { file_name, file_of, index_file, problems_file, suggestions_file }
import ./suggestion_list

pub data File { name: Text, text: Text }

pub data Report { files: List<File>, marks: Marks, summary: Text, has_problems: Bool }

// The listing has an entry for each spot where the piece's pages differ, with every page that's
// there.
spec fn lists_disagreements(listing: Text, file: [u8], piece: Piece) -> Bool {
  every y in 0..piece.height {
    every x in 0..piece.width {
      if is_disputed(piece.sheets, x, y) {
        any dispute: Dispute {
          dispute.run.has_cell(x, y)
            and dispute.is_true_of(piece.sheets)
            and quotes(listing, dispute_entry(file, piece.sheets, dispute.run))
        }
      }
    }
  }
}

proof fn lists_if_quoted(listing: Text, file: [u8], piece: Piece, drawn: Drawing) {
  require drawing.lists_disputes(drawn.disputes, piece, piece.height)
  require every dispute in drawn.disputes {
    quotes(listing, dispute_entry(file, piece.sheets, dispute.run))
  }

  claim lists_disagreements(listing, file, piece)
}

spec fn is_sound(piece: Piece) -> Bool {
  every y in 0..piece.height {
    every x in 0..piece.width {
      not is_disputed(piece.sheets, x, y) and not is_uncovered(piece.sheets, x, y)
    }
  }
}

proof fn flawless_if_sound(drawn: Drawing, piece: Piece, marks: Marks) {
  require drawn.is_true_of(piece, marks), piece.is_uncut()
  claim problems.is_flawless(drawn) == is_sound(piece)

  if drawn.disputes.first() is some(dispute) {
    prove is_disputed(piece.sheets, dispute.run.left, dispute.run.top)
  }
}

pub fn Report.of(joined: Atlas) -> Report {
  claim result.files.size == joined.pieces.size + if joined.suggestions.is_empty() { 2 } else { 3 }

  // Each piece has a file that shows it, with marks that none of its pages has.
  claim every number, piece in joined.pieces {
    result.files[number].name.bytes == file_name(number)
      and result.files[number].text.bytes == picture(piece, result.marks)
      and every sheet in piece.sheets { result.marks.stand_out_on(sheet.page) }
  }

  // problems.txt lists each disagreement with every source, and each match that wasn't used.
  claim result.files[joined.pieces.size + 1].name == "problems.txt"
  claim every number, piece in joined.pieces {
    lists_disagreements(result.files[joined.pieces.size + 1].text, file_name(number), piece)
  }

  claim every rejection in joined.layout.rejections {
    quotes(result.files[joined.pieces.size + 1].text, names_of(joined.pages, rejection.pair))
  }

  claim result.has_problems
    == (joined.pieces.size > 1
      or joined.layout.rejections.size > 0
      or not joined.pieces.all(piece => is_sound(piece)))

  marks = Marks.not_on(joined.pages)
  drawings = joined.pieces.map(piece => drawing.draw(piece, marks))
  found = Problems.of(joined, drawings)
  prove every number, piece in joined.pieces {
    problems.is_flawless(drawings[number]) == is_sound(piece)
  } by {
    flawless_if_sound(drawings[number], piece, marks)
  }

  var files = List.filled_by(drawings.size, i => File { name: file_of(i), text: drawings[i].text })
  files.push(File { name: index_file, text: page_index.text(joined) })
  listing = found.listing(marks)
  prove every number, piece in joined.pieces {
    lists_disagreements(listing, file_name(number), piece)
  } by {
    lists_if_quoted(listing, file_name(number), piece, drawings[number])
  }

  files.push(File { name: problems_file, text: listing })
  if not joined.suggestions.is_empty() {
    files.push(File { name: suggestions_file, text: suggestion_list.text(joined) })
  }

  pages = joined.pages.size.with_noun("page", "pages")
  pieces = joined.pieces.size.with_noun("piece", "pieces")
  Report {
    files,
    marks,
    summary: "{pages} in {pieces}: {found.summary()}",
    has_problems: not found.is_empty(),
  }
}
