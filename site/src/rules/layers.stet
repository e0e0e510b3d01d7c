// Unfolds many terms at once. Each meaning is unfolded only once, since to repeat a definition at
// every mention could double the text with each layer.
import ./folds { Folds, Route }
import ./reader { Question, question_about }
import ./unfolding { Piece, Reading }

// The entries whose definitions are in the text.
pub fn explained(pieces: [Piece]) -> Set<Text> {
  claim every id in result { is_explained(id, pieces) }

  var ids = Set<Text>()
  for piece in pieces {
    if piece.role is :term(meant, :unfolded) { _ = ids.add(meant.id) }
  }

  ids
}

// One mention of each term and each open question in the text, outermost first.
pub fn first_mentions(reading: Reading, pieces: [Piece]) -> List<Piece> {
  var terms = Set<Text>(), questions = Set<Question>(), mentions = List<Piece>()
  for piece in pieces.filter(it => it.role.is_listed()).sorted_by(it => it.within.size) {
    is_new = match piece.role {
      :term(meant, _) => terms.add(meant.id)
      :undecided => questions.add(question_about(piece.part, reading.source(piece.within)))
      :no_term | :ordinary_word => false
    }

    if is_new { mentions.push(piece) }
  }

  mentions
}

// The first mention of each term that could be unfolded, and isn't yet explained.
pub fn next_layer(pieces: [Piece]) -> List<Route> {
  claim if result.is_empty() { is_all_explained(pieces) }

  var covered = explained(pieces), routes = List<Route>()
  for i, piece in pieces {
    invariant if routes.is_empty() {
      every id in covered { is_explained(id, pieces) } and every done in pieces[..i] {
        if done.role is :term(meant, :folded) { covered.has(meant.id) }
      }
    }

    if piece.role is :term(meant, :folded) and covered.add(meant.id) {
      routes.push(piece.route(meant.id))
    }
  }

  routes
}

// Returns false if there was nothing left to unfold.
pub fn unfold_layer(reading: Reading, edit folds: Folds) -> ignorable Bool {
  claim result or is_all_explained(reading.pieces(folds))

  routes = next_layer(reading.pieces(folds))
  if routes.is_empty() { return false }
  for route in routes { folds.unfold(route) }
  true
}

pub fn unfold_all(reading: Reading, edit folds: Folds) {
  claim is_all_explained(reading.pieces(folds))

  loop {
    if not unfold_layer(reading, edit folds) { return }
  }
}

spec fn is_explained(id: Str, pieces: [Piece]) -> Bool {
  pieces.any(it => it.role is :term(meant, :unfolded) and meant.id == id)
}

// Any term that's still folded is unfolded somewhere else in the text.
spec fn is_all_explained(pieces: [Piece]) -> Bool {
  every piece in pieces {
    if piece.role is :term(meant, :folded) { is_explained(meant.id, pieces) }
  }
}
