// The words in which the claims about unfolding are written.
part of unfolding

// The text uses the first of these entries, whose definition uses the second, and so on, and she
// knows none of them. It goes by the glossary alone, whatever is unfolded.
pub spec fn Reading.rests_on(self, chain: [Text]) -> Bool {
  every i, id in chain {
    @uses_unknown(if i == 0 { @passage } else { @text_of(chain[i - 1]) }, id)
  }
}

// A definition that just names its own term doesn't use it.
pub spec fn Reading.uses_unknown(self, text: Passage, id: Text) -> Bool {
  id != text.id
    and not @reader.known.has(id)
    and any part in text.parts { @reader.sense(part, text).means(id) }
}

// No word in it awaits her choice, or is a gap to her.
pub spec fn Reading.is_plain(self, text: Passage) -> Bool {
  every part in text.parts {
    sense = @reader.sense(part, text)
    sense != :undecided and not (sense == :no_term and @reader.is_gap(part))
  }
}

pub spec fn Reading.text_of(self, id: Text) -> Passage {
  @glossary.articles.get(id)?.definition else @passage
}

// Claims use these two in place of `source` and `route`, since a spec can't panic.
pub spec fn Reading.text_at(self, route: [Step]) -> Passage {
  last = route.last() else return @passage
  @text_of(last.id)
}

pub spec fn Piece.way_to(self, id: Text) -> [Step] { @within + [Step { end: @part.end, id }] }

pub spec fn is_all_folded(pieces: [Piece]) -> Bool {
  every piece in pieces { piece.role is not :term(_, :unfolded) }
}

spec fn parts_at_depth(pieces: [Piece], depth: Int) -> [Part] {
  pieces.filter(it => it.within.size == depth).map(it => it.part)
}

// The route enters no known term, and never comes round to a definition that it's already inside.
spec fn Reading.stops_in_time(self, route: [Step]) -> Bool {
  every i in 0..route.size {
    not @reader.known.has(route[i].id)
      and route[i].id != @passage.id
      and every earlier in 0..i { route[earlier].id != route[i].id }
  }
}

spec fn Reading.is_sound(self, piece: Piece, folds: Folds) -> Bool {
  source = @text_at(piece.within)
  if not @stops_in_time(piece.within) or source.parts.get(piece.position) != piece.part {
    return false
  }

  // A term is read in the department of its own definition, and not that of the outermost text.
  meant = match @reader.sense(piece.part, source) {
    :no_term => return piece.role == if @reader.is_gap(piece.part) { :gap } else { :no_term }
    :ordinary_word => return piece.role == :ordinary_word
    :undecided => return piece.role == :undecided
    :settled(meant) => meant
  }

  // Nothing else stops a term that she has asked to unfold.
  may_unfold = not @reader.known.has(meant.id)
    and meant.id != @passage.id
    and piece.within.all(step => step.id != meant.id)
  piece.role is :term(shown, state)
    and shown == meant
    and (state == :itself) == (meant.id == source.id)
    and (state == :known) == (meant.id != source.id and @reader.known.has(meant.id))
    and (state is :folded | :unfolded) == may_unfold
    and (state == :unfolded) == (may_unfold and folds.has(piece.way_to(meant.id)))
}

spec fn Reading.has_whole_definitions(self, pieces: [Piece]) -> Bool {
  every at, piece in pieces {
    if piece.role is :term(meant, :unfolded) {
      @begins_with(pieces[at + 1..], piece.way_to(meant.id))
    }
  }
}

// Up to the first piece that's less deep, these are the definition that `route` leads to: all of
// its parts in order, and nothing else but what's inside them.
spec fn Reading.begins_with(self, pieces: [Piece], route: [Step]) -> Bool {
  inside = pieces[..pieces.find_where(it => it.within.size < route.size) else pieces.size]
  parts_at_depth(inside, route.size) == @text_at(route).parts
    and every piece in inside { route.is_prefix_of(piece.within) }
}

// What the lemmas need to know of `pieces(folds)`.
pub spec fn Reading.is_layout(self, pieces: [Piece], folds: Folds) -> Bool {
  @shows_all_of([], pieces)
    and @shows_unfolded(pieces)
    and hang_from([], pieces)
    and @definitions_follow(pieces)
    and every piece in pieces { @is_sound(piece, folds) }
}

pub spec fn Piece.unfolds(self, id: Str) -> Bool {
  @role is :term(meant, :unfolded) and meant.id == id
}

spec fn has_piece(pieces: [Piece], within: [Step], position: Int) -> Bool {
  any piece in pieces { piece.within == within and piece.position == position }
}

spec fn Reading.shows_all_of(self, route: [Step], pieces: [Piece]) -> Bool {
  every position in 0..@text_at(route).parts.size { has_piece(pieces, route, position) }
}

spec fn Reading.shows_unfolded(self, pieces: [Piece]) -> Bool {
  every piece in pieces {
    if piece.role is :term(meant, :unfolded) {
      @glossary.articles.has(meant.id) and @shows_all_of(piece.way_to(meant.id), pieces)
    }
  }
}

spec fn Reading.definitions_follow(self, pieces: [Piece]) -> Bool {
  every at, piece in pieces {
    if piece.role is :term(meant, :unfolded) {
      @shows_all_of(piece.way_to(meant.id), pieces[at + 1..])
    }
  }
}

// Each piece is in the text that `top` leads to, or in the definition of an unfolded one.
spec fn hang_from(top: [Step], pieces: [Piece]) -> Bool {
  every piece in pieces {
    piece.within == top or any term in pieces {
      term.role is :term(meant, :unfolded) and term.way_to(meant.id) == piece.within
    }
  }
}

// Each step inward uses up one of the glossary's entries.
spec fn Reading.room_below(self, route: [Step]) -> Int {
  if route.last() is some(last) and not @glossary.articles.has(last.id) { return 0 }
  1 + @glossary.articles.keys().count(id => route.all(step => step.id != id))
}
