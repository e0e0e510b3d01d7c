part of unfolding

// To unfold more never takes a term out of the text, so it's unfolded if it has been asked for.
pub proof fn Reading.stays_unfolded(
  self,
  piece: Piece,
  id: Str,
  fewer: Folds,
  before: [Piece],
  more: Folds,
  after: [Piece],
) {
  require @is_layout(before, fewer), @is_layout(after, more), more.includes(fewer)
  require before.has(piece), more.has(piece.way_to(id))
  require piece.role is :term(meant, :folded | :unfolded) and meant.id == id
  decreases piece.within.size
  claim any same in after { same.unfolds(id) and same.way_to(id) == piece.way_to(id) }

  if piece.within.last() is some(last) {
    prove any term in before {
      term.unfolds(last.id) and term.way_to(last.id) == piece.within
    }

    prove every term in before {
      if term.unfolds(last.id) and term.way_to(last.id) == piece.within {
        @shows_all_of(piece.within, after)
      }
    } by {
      @stays_unfolded(term, last.id, fewer, before, more, after)
    }
  }

  prove @shows_all_of(piece.within, after)
  prove @is_sound(piece, fewer)
  prove has_piece(after, piece.within, piece.position)
}
