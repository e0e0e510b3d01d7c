part of unfolding

// To unfold more never takes a term out of the text, so it's unfolded if it has been asked for.
pub proof fn Reading.stays_unfolded(
  self,
  piece: Piece,
  id: Str,
  fewer: Folds,
  before: [Piece],
  more: Folds,
  after: [Piece],
) {
  require @is_layout(before, fewer), @is_layout(after, more), more.includes(fewer)
  require before.has(piece), more.has(piece.way_to(id))
  require piece.role is :term(meant, :folded | :unfolded) and meant.id == id
  decreases piece.within.size
  claim any same in after { same.unfolds(id) and same.way_to(id) == piece.way_to(id) }

  if piece.within.last() is some(last) {
    prove every term in before {
      if term.unfolds(last.id) and term.way_to(last.id) == piece.within {
        @shows_all_of(piece.within, after)
      }
    } by {
      @stays_unfolded(term, last.id, fewer, before, more, after)
    }
  }

  prove @shows_all_of(piece.within, after)
  prove @is_sound(piece, fewer)
}

// No word waits for her choice or is a gap, and no term is inside its own definition.
pub spec fn is_unhindered(pieces: [Piece]) -> Bool {
  every piece in pieces {
    piece.role is not (:undecided | :gap) and piece.role is not :term(_, :circle)
  }
}

// `shown` has a mention of the entry `id` that could be unfolded, or is, directly in `within`.
pub spec fn has_mention(shown: [Piece], within: [Step], id: Text) -> Bool {
  any piece in shown {
    piece.within == within and piece.role is :term(meant, :folded | :unfolded) and meant.id == id
  }
}

// What the glossary says of the outermost text can be seen in the pieces.
pub proof fn Reading.passage_is_shown(self, pieces: [Piece], folds: Folds, id: Text) {
  require @is_layout(pieces, folds), is_unhindered(pieces)
  claim @is_plain(@passage)
  claim if @uses_unknown(@passage, id) { has_mention(pieces, [], id) }

  // The empty route leads to the outermost text.
  @text_is_shown([], pieces, folds, id)
}

// The same goes for an unfolded term's definition, in the pieces after that term.
pub proof fn Reading.definition_is_shown(
  self,
  pieces: [Piece],
  folds: Folds,
  at: Int,
  term: Text,
  id: Text,
) {
  require @is_layout(pieces, folds), is_unhindered(pieces)
  require 0 <= at < pieces.size, pieces[at].unfolds(term)
  claim @is_plain(@text_of(term))
  claim if @uses_unknown(@text_of(term), id) {
    id != @passage.id and has_mention(pieces[at + 1..], pieces[at].way_to(term), id)
  }

  @text_is_shown(pieces[at].way_to(term), pieces[at + 1..], folds, id)
}

proof fn Reading.text_is_shown(self, route: [Step], shown: [Piece], folds: Folds, id: Text) {
  spec text = @text_at(route)

  require @shows_all_of(route, shown), is_unhindered(shown)
  require every piece in shown { @is_sound(piece, folds) }

  claim @is_plain(text)
  claim if @uses_unknown(text, id) { id != @passage.id and has_mention(shown, route, id) }
}
