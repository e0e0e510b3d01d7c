part of prose

// What `pieces` and `outlook` claim when the status is "Only familiar words remain."
spec fn is_familiar(reading: Reading, folds: Folds, pieces: [Piece]) -> Bool {
  reading.is_layout(pieces, folds)
    and unfolding.is_unhindered(pieces)
    and layers.is_all_explained(pieces)
    and every at in 0..pieces.size { not circles.closes_circle(pieces, at) }
}

// The chain's first `count` terms are unfolded in the text.
proof fn chain_is_shown(
  reading: Reading,
  folds: Folds,
  pieces: [Piece],
  chain: [Text],
  count: Int,
) {
  require is_familiar(reading, folds, pieces), reading.rests_on(chain), 0 <= count <= chain.size
  decreases count
  claim every i in 0..count {
    chain[i] != reading.passage.id
      and layers.is_explained(chain[i], pieces)
      and reading.is_plain(reading.text_of(chain[i]))
  }

  if count == 0 { return }
  chain_is_shown(reading, folds, pieces, chain, count - 1)
  id = chain[count - 1]
  if count == 1 {
    // The first term is in the text itself, and each other is in the definition of the one before.
    reading.passage_is_shown(pieces, folds, id)
  } else {
    link_is_shown(reading, folds, pieces, chain[count - 2], id)
  }

  link_is_shown(reading, folds, pieces, id, id)
}

proof fn link_is_shown(reading: Reading, folds: Folds, pieces: [Piece], from: Text, to: Text) {
  require is_familiar(reading, folds, pieces), layers.is_explained(from, pieces)
  claim reading.is_plain(reading.text_of(from))
  claim if reading.uses_unknown(reading.text_of(from), to) {
    to != reading.passage.id
      and layers.is_explained(to, pieces)
      and circles.shows_link(pieces, from, to)
  }

  if pieces.find_where(piece => piece.unfolds(from)) is some(at) {
    reading.definition_is_shown(pieces, folds, at, from, to)
  }
}

proof fn chain_has_no_circle(reading: Reading, folds: Folds, pieces: [Piece], chain: List<Text>) {
  require is_familiar(reading, folds, pieces), reading.rests_on(chain)
  require every id in chain { layers.is_explained(id, pieces) }
  require chain.size <= Size.max_items()
  claim chain.all_distinct(id => id)

  prove every later in 0..chain.size {
    every earlier in 0..later { chain[earlier] != chain[later] }
  } by {
    // If they were the same, the part of the chain between them would be a ring.
    never_comes_round(reading, folds, pieces, chain[earlier..=later])
  }
}

// Of a ring's terms, take the one that's unfolded last. Its definition mentions another of them,
// which must be folded there and unfolded earlier. So a circle would close at that mention.
proof fn never_comes_round(reading: Reading, folds: Folds, pieces: [Piece], ring: List<Text>) {
  require is_familiar(reading, folds, pieces), 1 < ring.size <= Size.max_items()
  require every id in ring { layers.is_explained(id, pieces) }
  require every i in 1..ring.size { reading.uses_unknown(reading.text_of(ring[i - 1]), ring[i]) }
  claim ring[0] != ring[ring.size - 1]

  if ring[0] != ring[ring.size - 1] { return }
  prove every i in 1..ring.size { circles.shows_link(pieces, ring[i - 1], ring[i]) } by {
    link_is_shown(reading, folds, pieces, ring[i - 1], ring[i])
  }

  at = pieces.find_last_where(it => it.role is :term(meant, :unfolded) and ring.has(meant.id))
    else never
  place = ring[..ring.size - 1].find_where(id => pieces[at].unfolds(id)) else never
  (from, to) = (ring[place], ring[place + 1])
  reading.definition_is_shown(pieces, folds, at, from, to)
  prove layers.is_explained(to, pieces)
  prove every later in at + 1..pieces.size {
    if pieces[later].within == pieces[at].way_to(from)
        and pieces[later].role is :term(meant, :folded | :unfolded)
        and meant.id == to {
      circles.closes_circle(pieces, later)
    }
  } by {
    // Nothing on the ring is unfolded after `at`, so this mention is a repeat.
    prove pieces[later].role is :term(_, :folded)

    // Its term is unfolded earlier, and is on the ring.
    prove layers.is_explained(to, pieces[..later])
    prove circles.is_ring(pieces, ring) and ring.has(from) and ring.has(to)

    // So is the definition that it's in.
    prove pieces[later].within.last()?.id == from
  }
}
