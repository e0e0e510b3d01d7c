// Turns pieces into text for people to read.
import ./circles
import ./layers
import ./unfolding { Piece, Reading }

// A definition that's set inside a sentence leaves its last full stop behind.
pub fn wording(reading: Reading, piece: Piece) -> Text {
  claim if piece.within.is_empty() { result == piece.part.text }

  if piece.within.is_empty() or piece.role != :no_term { return piece.part.text }
  is_last = piece.position == reading.source(piece.within).parts.size - 1
  if is_last { piece.part.text.trim_suffix(".") } else { piece.part.text }
}

// The text with each unfolded term's definition after it, in parentheses.
pub fn plain_text(reading: Reading, pieces: [Piece]) -> Text {
  var text = "", depth = 0
  for piece in pieces {
    text.add(if piece.within.size > depth { " (" } else { ")".repeat(depth - piece.within.size) })
    text.add(wording(reading, piece))
    depth = piece.within.size
  }

  text + ")".repeat(depth)
}

// Says what's still in the way of a text that has only familiar words.
pub fn outlook(pieces: [Piece]) -> Text {
  left = layers.next_layer(pieces).size
  undecided = pieces.count(piece => piece.role == :undecided)
  closings = circles.closings(pieces).size

  var notes = List<Text>()
  if left > 0 { notes.push("{left.with_noun("term", "terms")} to unfold.") }
  if undecided > 0 {
    notes.push("{undecided.with_noun("word needs", "words need")} your choice.")
  }

  if closings > 0 {
    notes.push("{closings.with_noun("term leads", "terms lead")} back in a circle.")
  }

  if notes.is_empty() { "Only familiar words remain." } else { notes.join(" ") }
}
