part of circles

// The numbers never rise along a ring, and they come back to the first, so they're all the same.
proof fn ring_is_one_group(pieces: [Piece], ring: [Text], groups: Map<Text, Int>) {
  require is_ring(pieces, ring)
  require every piece in pieces {
    if piece.role is :term(meant, :folded | :unfolded) and piece.within.last() is some(source) {
      is_in_order(groups, source.id, meant.id)
    }
  }

  claim every id in ring { groups.get(id) == groups.get(ring[0]) }

  prove every i in 1..ring.size { is_in_order(groups, ring[i - 1], ring[i]) }
  prove every i in 0..ring.size { groups.get(ring[i]) == groups.get(ring[0]) } by {
    never_rises(ring, groups, 0, i)
    never_rises(ring, groups, i, ring.size - 1)
  }
}

proof fn never_rises(ids: [Text], groups: Map<Text, Int>, from: Int, to: Int) {
  require 0 <= from <= to < ids.size
  require every i in 1..ids.size { is_in_order(groups, ids[i - 1], ids[i]) }
  decreases to
  claim from == to or is_in_order(groups, ids[from], ids[to])

  if from < to { never_rises(ids, groups, from, to - 1) }
}

spec fn is_in_order(groups: Map<Text, Int>, from: Text, to: Text) -> Bool {
  groups.has(from) and groups.has(to) and groups[from] >= groups[to]
}
