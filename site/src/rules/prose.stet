// Turns pieces into text for people to read.
import ./circles
import ./folds { Folds }
import ./layers
import ./unfolding { Piece, Reading }
import ./words

part proofs/prose

// A definition that's set inside a sentence leaves its last full stop behind.
pub fn wording(reading: Reading, piece: Piece) -> Text {
  claim if piece.within.is_empty() { result == piece.part.text }
  claim result.bytes == words_of(reading, piece)

  if piece.within.is_empty() or piece.role != :no_term { return piece.part.text }
  is_last = piece.position == reading.source(piece.within).parts.size - 1
  if is_last { piece.part.text.trim_suffix(".") } else { piece.part.text }
}

// The text with each unfolded term's definition after it, in parentheses.
pub fn plain_text(reading: Reading, pieces: [Piece]) -> Text {
  // Every piece is there once and in order, and all that's added is the parentheses.
  claim result.bytes == worded(reading, pieces) + parentheses(depth_after(pieces), 0)
  claim if pieces.all(it => it.within.is_empty()) {
    result.bytes == pieces.flat_map(it => it.part.text.bytes)
  }

  var text = "", depth = 0
  for at, piece in pieces {
    invariant depth == depth_after(pieces[..at]) and text.bytes == worded(reading, pieces[..at])

    text.add(if piece.within.size > depth { " (" } else { ")".repeat(depth - piece.within.size) })
    text.add(wording(reading, piece))
    depth = piece.within.size
  }

  text + ")".repeat(depth)
}

// What she copies is the original, byte for byte, after "Fold back", and whenever else no term is
// unfolded, as when she has folded each one or marked it as known.
pub proof fn folded_copy_is_original(reading: Reading, folds: Folds) {
  claim if reading.pieces(folds) returns pieces
      and (folds.is_flat() or unfolding.is_all_folded(pieces)) {
    if plain_text(reading, pieces) returns copied { copied == reading.passage.text }
  }
}

// The text so far, without the parentheses that have yet to close.
spec fn worded(reading: Reading, pieces: [Piece]) -> [u8] {
  last = pieces.last() else return []
  earlier = pieces[..pieces.size - 1]
  worded(reading, earlier)
    + parentheses(depth_after(earlier), last.within.size)
    + words_of(reading, last)
}

spec fn words_of(reading: Reading, piece: Piece) -> [u8] {
  bytes = piece.part.text.bytes
  ends_definition =
    piece.within.size > 0 and piece.position + 1 == reading.text_at(piece.within).parts.size
  if ends_definition and piece.role == :no_term and bytes.last() == '.' {
    bytes[..bytes.size - 1]
  } else {
    bytes
  }
}

spec fn depth_after(pieces: [Piece]) -> Int { pieces.last()?.within.size else 0 }

spec fn parentheses(from_depth: Int, to_depth: Int) -> [u8] {
  if to_depth > from_depth { " (".bytes } else { ")".repeat(from_depth - to_depth).bytes }
}

// Says what's still in the way of a text that has only familiar words.
pub fn outlook(pieces: [Piece]) -> Text {
  spec says_familiar = result == "Only familiar words remain."
  spec is_done =
    layers.is_all_explained(pieces) and pieces.all(it => it.role is not (:undecided | :gap))
  claim if says_familiar {
    is_done and every at in 0..pieces.size { not circles.closes_circle(pieces, at) }
  }

  // Otherwise only a circle holds it back, and `closings` claims where one may be found.
  claim if is_done and circles.closings(pieces).is_empty() { says_familiar }

  left = layers.next_layer(pieces).size
  undecided = pieces.count(piece => piece.role == :undecided)
  circling = Set.of(circles.closings(pieces).keys().map(at => meant_by(pieces[at])))
  gaps = Set.of(pieces.filter(piece => piece.role == :gap).map(piece => gap_key(piece)))
  status_line(left, undecided, circling.size, gaps.size)
}

fn gap_key(piece: Piece) -> Text? { words.name_key(try piece.part.gap) }

fn meant_by(piece: Piece) -> Text? {
  if piece.role is :term(meant, _) { meant.id } else { none }
}

fn status_line(left: Size, undecided: Size, closings: Size, gaps: Size) -> Text {
  claim (result == "Only familiar words remain.") == (left + undecided + closings + gaps == 0)

  var sentences = List<Text>()
  if left > 0 {
    sentences.push("{left.with_noun("term", "terms")} to unfold.")
  }

  if undecided > 0 {
    sentences.push("{undecided.with_noun("word needs", "words need")} your choice.")
  }

  if closings > 0 {
    sentences.push("{closings.with_noun("term leads", "terms lead")} back in a circle.")
  }

  if gaps > 0 {
    sentences.push("{gaps.with_noun("word isn't", "words aren't")} in the glossary.")
  }

  if sentences.is_empty() { "Only familiar words remain." } else { sentences.join(" ") }
}

// When she's told that only familiar words remain, she can follow any chain of unknown terms from
// the text through the glossary. Each is unfolded, none has a gap or a word that needs her choice,
// and the chain never comes back to one of them, or to the text itself.
pub proof fn familiar_is_true(reading: Reading, folds: Folds, chain: List<Text>) {
  claim if reading.pieces(folds) returns pieces
      and outlook(pieces) returns "Only familiar words remain."
      and reading.rests_on(chain) {
    reading.is_plain(reading.passage) and chain.all_distinct(id => id) and every id in chain {
      id != reading.passage.id
        and layers.is_explained(id, pieces)
        and reading.is_plain(reading.text_of(id))
    }
  } by {
    spec shown = reading.pieces(folds)
    reading.passage_is_shown(shown, folds, "")
    chain_is_shown(reading, folds, shown, chain, chain.size)
    chain_has_no_circle(reading, folds, shown, chain)
  }
}
