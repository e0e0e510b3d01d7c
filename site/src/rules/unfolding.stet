// Lays out a passage with the definitions of its unfolded terms in place.
import ./folds { Folds, Route, Step }
import ./glossary { Glossary }
import ./meaning { Settled }
import ./passage { Part, Passage }
import ./reader { Reader }

part proofs/unfolding

// A term is `itself` where its definition just names it, as in "A sprint is two weeks". It's a
// `circle` where the definitions that it's inside have led back to it. A circle can also close at
// a `folded` repeat, and `circles.closings` finds both kinds.
pub type State = itself | known | circle | folded | unfolded
pub type Role = no_term | ordinary_word | undecided | term(Settled, State)

// Whether it belongs in a list of the terms that a text uses.
pub fn Role.is_listed(self) -> Bool {
  self == :undecided or (self is :term(_, state) and state != :itself)
}

pub fn Role.is_hers_to_choose(self) -> Bool {
  match self {
    :no_term => false
    :ordinary_word | :undecided => true
    :term(meant, _) => meant.reason == :chosen
  }
}

// The part at `position` in the definition that `within` leads to. For the passage's own parts,
// `within` is empty.
pub data Piece { within: Route, position: Int, part: Part, role: Role }

// The way to this term's definition, given the entry that it means.
pub fn Piece.route(self, id: Str) -> Route { @within + [Step { position: @position, id }] }

// Tells this piece from all the others, and stays the same as the text unfolds around it.
pub fn Piece.address(self) -> Text {
  (@within.map(step => "{step.position}") + ["{@position}"]).join("-")
}

// One reader, reading one passage.
pub data Reading { glossary: read Glossary, reader: read Reader, passage: read Passage }

// The pieces in the order that they're read, with each unfolded term just before its definition.
pub fn Reading.pieces(self, folds: Folds) -> List<Piece> {
  // Folded, it's the original text. Unfolded, the original is still all there, in order.
  claim if folds.is_flat() {
    result.flat_map(it => it.part.text.bytes) == @passage.text.bytes
  }

  claim parts_at_depth(result, 0) == @passage.parts
  claim if folds.is_flat() { is_all_folded(result) }
  claim if is_all_folded(result) {
    result.all(it => it.within.is_empty())
      and result.flat_map(it => it.part.text.bytes) == @passage.text.bytes
  } by {
    flat_map_same(result, it => it.part.text.bytes, @passage.parts, it => it.text.bytes)
  }

  // Each word comes from the definition that its route says, and no route goes too far.
  claim every piece in result { @is_sound(piece, folds) }

  // An unfolded term is followed at once by the whole of its definition.
  claim @has_whole_definitions(result)

  // A definition is in the text just when its term is unfolded there.
  claim @is_layout(result, folds)

  claim terminates

  @pieces_at([], folds)
}

fn Reading.pieces_at(self, within: Route, folds: Folds) -> List<Piece> {
  proved require @stops_in_time(within)

  claim every piece in result { @is_sound(piece, folds) and piece.within.size >= within.size }
  claim parts_at_depth(result, within.size) == @text_at(within).parts
  claim if folds.is_flat() {
    result.flat_map(it => it.part.text.bytes) == @text_at(within).text.bytes
  }

  claim every piece in result { within.is_prefix_of(piece.within) }
  claim @has_whole_definitions(result)
  claim @shows_all_of(within, result) and @shows_unfolded(result) and hang_from(within, result)
  claim @definitions_follow(result)
  claim if within.last() is some(last) { @glossary.articles.has(last.id) }
  decreases @room_below(within)

  parts = @source(within).parts
  var pieces = List<Piece>()
  for position, part in parts {
    invariant parts_at_depth(pieces, within.size) == parts[..position]
    invariant @has_whole_definitions(pieces)
    invariant every done in 0..position { has_piece(pieces, within, done) }
    invariant @shows_unfolded(pieces)
    invariant @definitions_follow(pieces)
    invariant hang_from(within, pieces)
    invariant every done in pieces { within.is_prefix_of(done.within) }
    invariant if folds.is_flat() {
      pieces.flat_map(it => it.part.text.bytes) == parts[..position].flat_map(it => it.text.bytes)
    }

    role = @role_of(part, position, within, folds)
    piece = Piece { within: copy within, position, part, role }
    pieces.push(piece)
    if role is :term(meant, :unfolded) {
      inside = @pieces_at(piece.route(meant.id), folds)
      prove inside.filter(it => it.within.size == within.size).is_empty()
      pieces.append(inside)
    }
  }

  pieces
}

fn Reading.role_of(self, part: Part, position: Int, within: Route, folds: Folds) -> Role {
  proved require @stops_in_time(within) and @text_at(within).parts.get(position) == part
  claim @is_sound(Piece { within, position, part, role: result }, folds)

  meant = match @reader.sense(part, @source(within)) {
    :no_term => return :no_term
    :ordinary_word => return :ordinary_word
    :undecided => return :undecided
    :settled(meant) => meant
  }

  id = meant.id
  is_inside = id == @passage.id or within.any(step => step.id == id)
  if is_inside and id == @source(within).id { return :term(meant, :itself) }
  if @reader.known.has(id) { return :term(meant, :known) }
  if is_inside { return :term(meant, :circle) }
  :term(meant, if folds.is_open(within + [Step { position, id }]) { :unfolded } else { :folded })
}

// The passage that a route leads to.
pub fn Reading.source(self, route: Route) -> read Passage {
  claim result == @text_at(route)
  claim if route.last() is some(last) { @glossary.articles.has(last.id) }

  last = route.last() else return @passage
  @glossary.article(last.id).definition
}

// The text uses the first of these entries, whose definition uses the second, and so on, and she
// knows none of them. It goes by the glossary alone, whatever is unfolded.
pub spec fn Reading.rests_on(self, chain: [Text]) -> Bool {
  every i, id in chain {
    @uses_unknown(if i == 0 { @passage } else { @text_of(chain[i - 1]) }, id)
  }
}

// A definition that just names its own term doesn't use it.
pub spec fn Reading.uses_unknown(self, text: Passage, id: Text) -> Bool {
  id != text.id
    and not @reader.known.has(id)
    and any part in text.parts { @reader.sense(part, text).means(id) }
}

pub spec fn Reading.is_decided(self, text: Passage) -> Bool {
  every part in text.parts { @reader.sense(part, text) != :undecided }
}

pub spec fn Reading.text_of(self, id: Text) -> Passage {
  @glossary.articles.get(id)?.definition else @passage
}

// Claims use these two in place of `source` and `route`, since a spec can't panic.
pub spec fn Reading.text_at(self, route: [Step]) -> Passage {
  last = route.last() else return @passage
  @text_of(last.id)
}

pub spec fn Piece.way_to(self, id: Text) -> [Step] { @within + [Step { position: @position, id }] }

pub spec fn is_all_folded(pieces: [Piece]) -> Bool {
  every piece in pieces { piece.role is not :term(_, :unfolded) }
}

spec fn parts_at_depth(pieces: [Piece], depth: Int) -> [Part] {
  pieces.filter(it => it.within.size == depth).map(it => it.part)
}

// The route enters no known term, and never comes round to a definition that it's already inside.
spec fn Reading.stops_in_time(self, route: [Step]) -> Bool {
  every i in 0..route.size {
    not @reader.known.has(route[i].id)
      and route[i].id != @passage.id
      and every earlier in 0..i { route[earlier].id != route[i].id }
  }
}

spec fn Reading.is_sound(self, piece: Piece, folds: Folds) -> Bool {
  source = @text_at(piece.within)
  if not @stops_in_time(piece.within) or source.parts.get(piece.position) != piece.part {
    return false
  }

  // A term is read in the department of its own definition, and not that of the outermost text.
  meant = match @reader.sense(piece.part, source) {
    :no_term => return piece.role == :no_term
    :ordinary_word => return piece.role == :ordinary_word
    :undecided => return piece.role == :undecided
    :settled(meant) => meant
  }

  // Nothing else stops a term that she has asked to unfold.
  may_unfold = not @reader.known.has(meant.id)
    and meant.id != @passage.id
    and piece.within.all(step => step.id != meant.id)
  piece.role is :term(shown, state)
    and shown == meant
    and (state == :itself) == (meant.id == source.id)
    and (state == :known) == (meant.id != source.id and @reader.known.has(meant.id))
    and (state is :folded | :unfolded) == may_unfold
    and (state == :unfolded) == (may_unfold and folds.has(piece.way_to(meant.id)))
}

spec fn Reading.has_whole_definitions(self, pieces: [Piece]) -> Bool {
  every at, piece in pieces {
    if piece.role is :term(meant, :unfolded) {
      @begins_with(pieces[at + 1..], piece.way_to(meant.id))
    }
  }
}

// Up to the first piece that's less deep, these are the definition that `route` leads to: all of
// its parts in order, and nothing else but what's inside them.
spec fn Reading.begins_with(self, pieces: [Piece], route: [Step]) -> Bool {
  inside = pieces[..pieces.find_where(it => it.within.size < route.size) else pieces.size]
  parts_at_depth(inside, route.size) == @text_at(route).parts
    and every piece in inside { route.is_prefix_of(piece.within) }
}

// All that's known of `pieces(folds)`, apart from its order.
pub spec fn Reading.is_layout(self, pieces: [Piece], folds: Folds) -> Bool {
  @shows_all_of([], pieces)
    and @shows_unfolded(pieces)
    and hang_from([], pieces)
    and @definitions_follow(pieces)
    and every piece in pieces { @is_sound(piece, folds) }
}

pub spec fn Piece.unfolds(self, id: Str) -> Bool {
  @role is :term(meant, :unfolded) and meant.id == id
}

spec fn has_piece(pieces: [Piece], within: [Step], position: Int) -> Bool {
  any piece in pieces { piece.within == within and piece.position == position }
}

spec fn Reading.shows_all_of(self, route: [Step], pieces: [Piece]) -> Bool {
  every position in 0..@text_at(route).parts.size { has_piece(pieces, route, position) }
}

spec fn Reading.shows_unfolded(self, pieces: [Piece]) -> Bool {
  every piece in pieces {
    if piece.role is :term(meant, :unfolded) {
      @glossary.articles.has(meant.id) and @shows_all_of(piece.way_to(meant.id), pieces)
    }
  }
}

spec fn Reading.definitions_follow(self, pieces: [Piece]) -> Bool {
  every at, piece in pieces {
    if piece.role is :term(meant, :unfolded) {
      @shows_all_of(piece.way_to(meant.id), pieces[at + 1..])
    }
  }
}

// Each piece is in the text that `top` leads to, or in the definition of an unfolded one.
spec fn hang_from(top: [Step], pieces: [Piece]) -> Bool {
  every piece in pieces {
    piece.within == top or any term in pieces {
      term.role is :term(meant, :unfolded) and term.way_to(meant.id) == piece.within
    }
  }
}

// Each step inward uses up one of the glossary's entries.
spec fn Reading.room_below(self, route: [Step]) -> Int {
  if route.last() is some(last) and not @glossary.articles.has(last.id) { return 0 }
  1 + @glossary.articles.keys().count(id => route.all(step => step.id != id))
}
