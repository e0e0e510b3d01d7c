// Lays out a passage with the definitions of its unfolded terms in place.
import ./folds { Folds, Route, Step }
import ./glossary { Glossary }
import ./meaning { Settled }
import ./passage { Part, Passage }
import ./reader { Reader }

part specs/unfolding, proofs/unfolding

// A term is `itself` where its definition just names it, as in "A sprint is two weeks". It's a
// `circle` where the definitions that it's inside have led back to it. A circle can also close at
// a `folded` repeat, and `circles.closings` finds both kinds.
pub type State = itself | known | circle | folded | unfolded
pub type Role = no_term | gap | ordinary_word | undecided | term(Settled, State)

// Whether it belongs in a list of the terms that a text uses.
pub fn Role.is_listed(self) -> Bool {
  self == :undecided or (self is :term(_, state) and state != :itself)
}

fn Role.is_hers_to_choose(self) -> Bool {
  match self {
    :no_term | :gap => false
    :ordinary_word | :undecided => true
    :term(meant, _) => meant.reason == :chosen
  }
}

// The part at `position` in the definition that `within` leads to. For the passage's own parts,
// `within` is empty.
pub data Piece { within: Route, position: Int, part: Part, role: Role }

// The way to this term's definition, given the entry that it means.
pub fn Piece.route(self, id: Str) -> Route { @within + [Step { end: @part.end, id }] }

// Tells this piece from all the others, and stays the same as the text unfolds around it.
pub fn Piece.address(self) -> Text {
  ends = @within.map(step => step.end) + [@part.end]
  ends.map(end => "{end.number}.{end.short_by}").join("-")
}

// One reader, reading one passage.
pub data Reading { glossary: read Glossary, reader: read Reader, passage: read Passage }

// The pieces in the order that they're read, with each unfolded term just before its definition.
pub fn Reading.pieces(self, folds: Folds) -> List<Piece> {
  // Folded, it's the original text. Unfolded, the original is still all there, in order.
  claim if folds.is_flat() {
    result.flat_map(it => it.part.text.bytes) == @passage.text.bytes
  }

  claim parts_at_depth(result, 0) == @passage.parts
  claim if folds.is_flat() { is_all_folded(result) }
  claim if is_all_folded(result) {
    result.all(it => it.within.is_empty())
      and result.flat_map(it => it.part.text.bytes) == @passage.text.bytes
  } by {
    flat_map_same(result, it => it.part.text.bytes, @passage.parts, it => it.text.bytes)
  }

  // Each word comes from the definition that its route says, and no route goes too far.
  claim every piece in result { @is_sound(piece, folds) }

  // An unfolded term is followed at once by the whole of its definition.
  claim @has_whole_definitions(result)

  // A definition is in the text just when its term is unfolded there.
  claim @is_layout(result, folds)

  claim terminates

  @pieces_at([], folds)
}

fn Reading.pieces_at(self, within: Route, folds: Folds) -> List<Piece> {
  proved require @stops_in_time(within)

  claim every piece in result { @is_sound(piece, folds) and piece.within.size >= within.size }
  claim parts_at_depth(result, within.size) == @text_at(within).parts
  claim if folds.is_flat() {
    result.flat_map(it => it.part.text.bytes) == @text_at(within).text.bytes
  }

  claim every piece in result { within.is_prefix_of(piece.within) }
  claim @has_whole_definitions(result)
  claim @shows_all_of(within, result) and @shows_unfolded(result) and hang_from(within, result)
  claim @definitions_follow(result)
  claim if within.last() is some(last) { @glossary.articles.has(last.id) }
  decreases @room_below(within)

  parts = @source(within).parts
  var pieces = List<Piece>()
  for position, part in parts {
    invariant parts_at_depth(pieces, within.size) == parts[..position]
    invariant @has_whole_definitions(pieces)
    invariant every done in 0..position { has_piece(pieces, within, done) }
    invariant @shows_unfolded(pieces)
    invariant @definitions_follow(pieces)
    invariant hang_from(within, pieces)
    invariant every done in pieces { within.is_prefix_of(done.within) }
    invariant if folds.is_flat() {
      pieces.flat_map(it => it.part.text.bytes) == parts[..position].flat_map(it => it.text.bytes)
    }

    role = @role_of(part, position, within, folds)
    piece = Piece { within: copy within, position, part, role }
    pieces.push(piece)
    if role is :term(meant, :unfolded) {
      inside = @pieces_at(piece.route(meant.id), folds)
      prove inside.filter(it => it.within.size == within.size).is_empty()
      pieces.append(inside)
    }
  }

  pieces
}

fn Reading.role_of(self, part: Part, position: Int, within: Route, folds: Folds) -> Role {
  proved require @stops_in_time(within) and @text_at(within).parts.get(position) == part
  claim @is_sound(Piece { within, position, part, role: result }, folds)

  meant = match @reader.sense(part, @source(within)) {
    :no_term => return if @reader.is_gap(part) { :gap } else { :no_term }
    :ordinary_word => return :ordinary_word
    :undecided => return :undecided
    :settled(meant) => meant
  }

  id = meant.id
  is_inside = id == @passage.id or within.any(step => step.id == id)
  if is_inside and id == @source(within).id { return :term(meant, :itself) }
  if @reader.known.has(id) { return :term(meant, :known) }
  if is_inside { return :term(meant, :circle) }
  :term(
    meant,
    if folds.is_open(within + [Step { end: part.end, id }]) { :unfolded } else { :folded },
  )
}

// The words that end with this piece and are hers to choose: its own, and then each longer name
// that she has called ordinary.
pub fn Reading.choosable_at(self, piece: Piece) -> List<Part> {
  var parts = @source(piece.within).opened.filter(name => name.end == piece.part.end)
  if piece.role.is_hers_to_choose() { parts.push(piece.part) }
  parts.reversed()
}

// The passage that a route leads to.
pub fn Reading.source(self, route: Route) -> read Passage {
  claim result == @text_at(route)
  claim if route.last() is some(last) { @glossary.articles.has(last.id) }

  last = route.last() else return @passage
  @glossary.article(last.id).definition
}
