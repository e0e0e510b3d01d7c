part of circles

// The numbers never rise along a ring, and they come back to the first, so they're all the same.
proof fn ring_is_one_group(pieces: [Piece], ring: [Text], groups: Map<Text, Int>) {
  require is_ring(pieces, ring)
  require every piece in pieces {
    if piece.role is :term(meant, :folded | :unfolded) and piece.within.last() is some(source) {
      is_in_order(groups, source.id, meant.id)
    }
  }

  claim every id in ring { groups.get(id) == groups.get(ring[0]) }

  prove every i in 1..ring.size { is_in_order(groups, ring[i - 1], ring[i]) }
}

spec fn is_in_order(groups: Map<Text, Int>, from: Text, to: Text) -> Bool {
  groups.has(from) and groups.has(to) and groups[from] >= groups[to]
}
