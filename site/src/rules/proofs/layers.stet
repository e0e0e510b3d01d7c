part of layers

// A layer explains one more of the glossary's entries, and keeps all that were explained.
proof fn explains_more(
  reading: Reading,
  fewer: Folds,
  before: [Piece],
  more: Folds,
  after: [Piece],
) {
  spec ids = reading.glossary.articles.keys()

  require reading.is_layout(before, fewer), reading.is_layout(after, more)
  require more.includes(fewer), opens_a_new_term(more, before)

  claim unexplained_count(ids, after) < unexplained_count(ids, before)

  prove every piece in before {
    if piece.role is :term(meant, :folded | :unfolded) and more.has(piece.way_to(meant.id)) {
      is_explained(meant.id, after)
    }
  } by {
    if piece.role is :term(meant, _) {
      reading.stays_unfolded(piece, meant.id, fewer, before, more, after)
    }
  }

  prove every id in ids {
    if is_explained(id, before) { is_explained(id, after) }
  }

  prove every id: Text {
    if is_explained(id, after) { ids.has(id) }
  }

  leaves_fewer(ids, before, after)
}

proof fn leaves_fewer(ids: [Text], before: [Piece], after: [Piece]) {
  require every id in ids {
    if is_explained(id, before) { is_explained(id, after) }
  }

  claim unexplained_count(ids, after) <= unexplained_count(ids, before)
  claim if any id in ids { is_explained(id, after) and not is_explained(id, before) } {
    unexplained_count(ids, after) < unexplained_count(ids, before)
  }

  if ids.size > 0 { leaves_fewer(ids[..ids.size - 1], before, after) }
}
