// Why going down with many positions, or with a range, ends where going down with each one would.
part of wavelet

// Each position has a descent, which will end where the position's own would.
spec fn are_on_their_way(sequence: Sequence, positions: [Size], descents: [Descent]) -> Bool {
  descents.size == positions.size
    and (every descent in descents {
      descent.lane < positions.size
        and sequence.leaf_below(descent.node, descent.at) == sequence.at(positions[descent.lane])
    })
    and every lane in 0..positions.size {
      any descent in descents { descent.lane == lane }
    }
}

spec fn has_all_below(
  sequence: Sequence,
  id: NodeId,
  start: Int,
  end: Int,
  wanted: SymbolSet,
  found: [Ranks],
) -> Bool {
  every at in start..end {
    if alphabet.has(wanted, sequence.leaf_below(id, at).0) {
      has_rank(found, sequence.leaf_below(id, at))
    }
  }
}

proof fn node_has_its_leaves(sequence: Sequence, id: NodeId, at: Int) {
  claim passes(sequence.nodes[id].symbols, sequence.leaf_below(id, at).0)
}

proof fn nothing_is_skipped(
  sequence: Sequence,
  id: NodeId,
  start: Int,
  end: Int,
  wanted: SymbolSet,
  found: [Ranks],
) {
  require start == end or (sequence.nodes[id].symbols & wanted) == 0
  claim has_all_below(sequence, id, start, end, wanted, found)

  prove every at in start..end { not alphabet.has(wanted, sequence.leaf_below(id, at).0) } by {
    node_has_its_leaves(sequence, id, at)
  }
}

proof fn children_have_all(
  sequence: Sequence,
  id: NodeId,
  start: Size,
  end: Size,
  wanted: SymbolSet,
  from_left: [Ranks],
  found: [Ranks],
) {
  spec (node, bytes) = (sequence.nodes[id], sequence.ranked.bytes)
  spec low = bits.ones_before(bytes, node.first_bit + start) - node.ones_before
  spec high = bits.ones_before(bytes, node.first_bit + end) - node.ones_before

  require id >= symbol_count, from_left.is_prefix_of(found)
  require has_all_below(sequence, node.children[0], start - low, end - high, wanted, from_left)
  require has_all_below(sequence, node.children[1], low, high, wanted, found)

  claim has_all_below(sequence, id, start, end, wanted, found)

  prove every at in start..end {
    if alphabet.has(wanted, sequence.leaf_below(id, at).0) {
      has_rank(found, sequence.leaf_below(id, at))
    }
  } by {
    bits.ones_between(bytes, node.first_bit + start, node.first_bit + at)
    bits.ones_between(bytes, node.first_bit + at + 1, node.first_bit + end)
  }
}
