// Unfolds many terms at once. Each meaning is unfolded only once, since to repeat a definition at
// every mention could double the text with each layer.
import ./choosing { Ambiguity, ambiguity_of }
import ./folds { Folds, Route }
import ./unfolding { Piece, Reading }

part proofs/layers

// The entries whose definitions are in the text.
pub fn explained(pieces: [Piece]) -> Set<Text> {
  claim every id: Text { result.has(id) == is_explained(id, pieces) }

  var ids = Set<Text>()
  for piece in pieces {
    if piece.role is :term(meant, :unfolded) { _ = ids.add(meant.id) }
  }

  ids
}

// One mention of each term and each word that awaits her choice in the text, outermost first.
pub fn first_mentions(reading: Reading, pieces: [Piece]) -> List<Piece> {
  var terms = Set<Text>(), ambiguities = Set<Ambiguity>(), mentions = List<Piece>()
  for piece in pieces.filter(it => it.role.is_listed()).sorted_by(it => it.within.size) {
    is_new = match piece.role {
      :term(meant, _) => terms.add(meant.id)
      :undecided => ambiguities.add(ambiguity_of(piece.part, reading.source(piece.within)))
      :no_term | :gap | :ordinary_word => false
    }

    if is_new { mentions.push(piece) }
  }

  mentions
}

// The first mention of each term that could be unfolded, and isn't yet explained.
pub fn next_layer(pieces: [Piece]) -> List<Route> {
  claim result.is_empty() == is_all_explained(pieces)
  claim every route in result { leads_to_a_new_term(route, pieces) }

  // No such term is left out, and none is there twice.
  claim every piece in pieces {
    if piece.role is :term(meant, :folded) and not is_explained(meant.id, pieces) {
      result.any(route => ends_at(route, meant.id))
    }
  }

  claim result.all_distinct(route => route.last()?.id)

  var covered = explained(pieces), routes = List<Route>()
  for i, piece in pieces {
    invariant every id: Text {
      covered.has(id) == (is_explained(id, pieces) or routes.any(route => ends_at(route, id)))
    }

    invariant every done in pieces[..i] {
      if done.role is :term(meant, :folded) { covered.has(meant.id) }
    }

    if piece.role is :term(meant, :folded) and covered.add(meant.id) {
      routes.push(piece.route(meant.id))
    }
  }

  routes
}

// Returns false if there was nothing left to unfold.
pub fn unfold_layer(reading: Reading, edit folds: Folds) -> ignorable Bool {
  claim result or is_all_explained(reading.pieces(folds))
  claim has_next_layer(folds, old folds, reading.pieces(old folds))

  open_next_layer(reading.pieces(folds), edit folds)
}

pub fn unfold_all(reading: Reading, edit folds: Folds) {
  claim is_all_explained(reading.pieces(folds))
  claim folds.includes(old folds)
  claim terminates

  var pieces = reading.pieces(folds)
  loop {
    // `pieces` is always the text as it's now unfolded.
    invariant pieces == reading.pieces(folds) and reading.is_layout(pieces, folds)
    decreases unexplained_count(reading.glossary.articles.keys(), pieces)

    spec (fewer, before) = (folds, pieces)
    if not open_next_layer(pieces, edit folds) { return }
    pieces = reading.pieces(folds)
    proof explains_more(reading, fewer, before, folds, pieces)
  }
}

// Returns false if there was nothing left to unfold.
fn open_next_layer(pieces: [Piece], edit folds: Folds) -> Bool {
  claim has_next_layer(folds, old folds, pieces) and folds.includes(old folds)
  claim if result {
    opens_a_new_term(folds, pieces)
  } else {
    is_all_explained(pieces) and identical(folds, old folds)
  }

  routes = next_layer(pieces)
  if routes.is_empty() { return false }
  for route in routes { folds.unfold(route) }
  true
}

spec fn ends_at(route: Route, id: Str) -> Bool { route.last() is some(last) and last.id == id }

spec fn has_next_layer(after: Folds, before: Folds, pieces: [Piece]) -> Bool {
  layer = next_layer(pieces)
  every route: Route { after.has(route) == (before.has(route) or layer.has(route)) }
}

spec fn opens_a_new_term(folds: Folds, pieces: [Piece]) -> Bool {
  any route: Route { folds.has(route) and leads_to_a_new_term(route, pieces) }
}

spec fn leads_to_a_new_term(route: Route, pieces: [Piece]) -> Bool {
  any piece in pieces {
    piece.role is :term(meant, :folded)
      and not is_explained(meant.id, pieces)
      and route == piece.way_to(meant.id)
  }
}

spec fn unexplained_count(ids: [Text], pieces: [Piece]) -> Int {
  ids.count(id => not is_explained(id, pieces))
}

pub spec fn is_explained(id: Str, pieces: [Piece]) -> Bool {
  pieces.any(it => it.role is :term(meant, :unfolded) and meant.id == id)
}

// Any term that's still folded is unfolded somewhere else in the text.
pub spec fn is_all_explained(pieces: [Piece]) -> Bool {
  every piece in pieces {
    if piece.role is :term(meant, :folded) { is_explained(meant.id, pieces) }
  }
}
