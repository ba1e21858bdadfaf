// Why the bits that are written lead back to each symbol and its rank.
part of wavelet

spec data Saved { counts: List<Size>, nodes: Tree, bytes: List<u8> }

spec fn Saved.encoding(self) -> List<u8> { varints(@counts) + @bytes }

spec fn varints(counts: [Size]) -> List<u8> { counts.flat_map(count => leb128.encoding(count)) }

spec fn Saved.is_of(self, sequence: [Symbol]) -> Bool {
  are_counts(@counts, sequence)
    and shape(@counts) == @nodes
    and is_tree_for(@nodes, sequence)
    and @bytes.size == byte_size(@nodes)
    and has_bits(@nodes, sequence, @bytes)
}

spec fn are_counts(counts: [Size], sequence: [Symbol]) -> Bool {
  counts.size == symbol_count
    and counts.sum() == sequence.size
    and every symbol, count in counts { count == sequence.count_of(u8(symbol)) }
}

// How many of the sequence's first `n` symbols are in the set.
spec fn passing(symbols: SymbolSet, sequence: [Symbol], n: Int) -> Int {
  claim result >= 0

  if not 0 < n <= sequence.size { return 0 }
  passing(symbols, sequence, n - 1) + Int(passes(symbols, sequence[n - 1]))
}

proof fn passing_grows(symbols: SymbolSet, sequence: [Symbol], i: Int, n: Int) {
  require 0 <= i < n <= sequence.size, passes(symbols, sequence[i])
  claim passing(symbols, sequence, i) < passing(symbols, sequence, n)
}

proof fn passing_a_leaf(nodes: Tree, sequence: [Symbol], symbol: Symbol, n: Int) {
  require is_leaf(nodes, symbol), 0 <= n <= sequence.size
  claim passing(nodes[symbol].symbols, sequence, n) == sequence[..n].count_of(symbol)
}

proof fn passing_a_branch(nodes: Tree, sequence: [Symbol], id: NodeId, n: Int) {
  require is_branch(nodes, id)

  spec (left, right) = (nodes[nodes[id].children[0]].symbols, nodes[nodes[id].children[1]].symbols)
  claim passing(nodes[id].symbols, sequence, n)
    == passing(left, sequence, n) + passing(right, sequence, n)
}

proof fn passing_the_root(nodes: Tree, sequence: [Symbol], n: Int) {
  require is_tree(nodes), 0 <= n <= sequence.size
  claim passing(nodes[root].symbols, sequence, n) == n
}

spec fn is_tree_for(nodes: Tree, sequence: [Symbol]) -> Bool {
  is_tree(nodes) and nodes[root].size == sequence.size and every id in 0..node_count {
    nodes[id].size == passing(nodes[id].symbols, sequence, sequence.size)
  }
}

proof fn size_adds_up(nodes: Tree, sequence: [Symbol], id: NodeId) {
  require is_tree(nodes),
    every symbol in 0..symbol_count { nodes[symbol].size == sequence.count_of(u8(symbol)) }
  decreases id
  claim nodes[id].size == passing(nodes[id].symbols, sequence, sequence.size)

  if id < symbol_count {
    passing_a_leaf(nodes, sequence, u8(id), sequence.size)
  } else {
    size_adds_up(nodes, sequence, nodes[id].children[0])
    size_adds_up(nodes, sequence, nodes[id].children[1])
  }
}

proof fn sizes_add_up(nodes: Tree, sequence: [Symbol]) {
  require is_tree(nodes),
    every symbol in 0..symbol_count { nodes[symbol].size == sequence.count_of(u8(symbol)) }
  claim is_tree_for(nodes, sequence)

  prove every id in 0..node_count {
    nodes[id].size == passing(nodes[id].symbols, sequence, sequence.size)
  } by {
    size_adds_up(nodes, sequence, id)
  }
}

// The branch has a bit for each of the first `n` symbols that passes it, which says which way.
spec fn has_ways(nodes: Tree, sequence: [Symbol], bytes: [u8], id: NodeId, n: Int) -> Bool {
  branch = nodes[id]
  0 <= n <= sequence.size and every i in 0..n {
    if passes(branch.symbols, sequence[i]) {
      bit_at(bytes, branch.first_bit + passing(branch.symbols, sequence, i))
        == Int(passes(nodes[branch.children[1]].symbols, sequence[i]))
    }
  }
}

spec fn has_bits(nodes: Tree, sequence: [Symbol], bytes: [u8]) -> Bool {
  every id in symbol_count..node_count { has_ways(nodes, sequence, bytes, id, sequence.size) }
}

// The branch has the first `n` symbols, and its bits from `next` on are still clear.
spec fn is_filled_to(
  nodes: Tree,
  sequence: [Symbol],
  bytes: [u8],
  id: NodeId,
  n: Int,
  next: Int,
) -> Bool {
  has_ways(nodes, sequence, bytes, id, n)
    and next == nodes[id].first_bit + passing(nodes[id].symbols, sequence, n)
    and every at in next..nodes[id].first_bit + nodes[id].size { bit_at(bytes, at) == 0 }
}

// The first `i` symbols are written, and the next has come down as far as the node `reached`.
spec fn is_written_to(
  nodes: Tree,
  sequence: [Symbol],
  bytes: [u8],
  next_bit: [Size],
  i: Int,
  reached: Int,
) -> Bool {
  next_bit.size == node_count and every id in symbol_count..node_count {
    is_filled_to(nodes, sequence, bytes, id, if id > reached { i + 1 } else { i }, next_bit[id])
  }
}

proof fn branches_are_apart(nodes: Tree, earlier: NodeId, later: NodeId) {
  require is_tree(nodes), symbol_count <= earlier < later
  claim nodes[earlier].first_bit + nodes[earlier].size <= nodes[later].first_bit

  if earlier < later - 1 { branches_are_apart(nodes, earlier, later - 1) }
}

proof fn ways_are_kept(
  nodes: Tree,
  sequence: [Symbol],
  before: [u8],
  bytes: [u8],
  id: NodeId,
  n: Int,
) {
  spec branch = nodes[id]

  require has_ways(nodes, sequence, before, id, n)
  require every at in branch.first_bit..branch.first_bit + passing(branch.symbols, sequence, n) {
    bit_at(bytes, at) == bit_at(before, at)
  }

  claim has_ways(nodes, sequence, bytes, id, n)
}

proof fn passing_is_bounded(symbols: SymbolSet, sequence: [Symbol], i: Int, n: Int) {
  require 0 <= i <= n <= sequence.size
  claim passing(symbols, sequence, i) <= passing(symbols, sequence, n)
}

proof fn one_more_is_written(
  nodes: Tree,
  sequence: [Symbol],
  before: [u8],
  bytes: [u8],
  next_before: [Size],
  next_bit: [Size],
  i: Int,
  id: NodeId,
) {
  require is_tree_for(nodes, sequence), 0 <= i < sequence.size, id >= symbol_count
  require passes(nodes[id].symbols, sequence[i]),
    is_written_to(nodes, sequence, before, next_before, i, id)

  spec way = Int(passes(nodes[nodes[id].children[1]].symbols, sequence[i]))
  spec child = nodes[id].children[way]

  require next_bit.size == node_count,
    every other in 0..node_count { next_bit[other] == next_before[other] + Int(other == id) }
  require bytes.size == before.size,
    bit_at(bytes, next_before[id]) == max(way, bit_at(before, next_before[id]))
  require every at in 0..8 * bytes.size {
    at == next_before[id] or bit_at(bytes, at) == bit_at(before, at)
  }

  claim passes(nodes[child].symbols, sequence[i])
    and is_written_to(nodes, sequence, bytes, next_bit, i, child)

  prove is_branch(nodes, id)
    and passes(nodes[child].symbols, sequence[i])
    and is_topmost(nodes, child, id)
  passing_grows(nodes[id].symbols, sequence, i, sequence.size)
  prove every other in symbol_count..node_count {
    is_filled_to(
      nodes,
      sequence,
      bytes,
      other,
      if other > child { i + 1 } else { i },
      next_bit[other],
    )
  } by {
    n = if other > id { i + 1 } else { i }
    if other != id { branches_are_apart(nodes, min(other, id), max(other, id)) }
    passing_is_bounded(nodes[other].symbols, sequence, n, sequence.size)
    ways_are_kept(nodes, sequence, before, bytes, other, n)
  }
}

proof fn ones_in_branch(nodes: Tree, sequence: [Symbol], bytes: [u8], id: NodeId, n: Int) {
  require is_branch(nodes, id),
    has_ways(nodes, sequence, bytes, id, sequence.size),
    0 <= n <= sequence.size

  spec branch = nodes[id]
  claim bits.ones_before(bytes, branch.first_bit + passing(branch.symbols, sequence, n))
    == bits.ones_before(bytes, branch.first_bit)
      + passing(nodes[branch.children[1]].symbols, sequence, n)

  if n > 0 { ones_in_branch(nodes, sequence, bytes, id, n - 1) }
}

proof fn ones_before_branch(nodes: Tree, sequence: [Symbol], bytes: [u8], id: NodeId) {
  require is_tree_for(nodes, sequence), has_bits(nodes, sequence, bytes), id >= symbol_count
  claim bits.ones_before(bytes, nodes[id].first_bit) == nodes[id].ones_before

  prove is_branch(nodes, id)

  if id > symbol_count {
    ones_before_branch(nodes, sequence, bytes, id - 1)
    ones_in_branch(nodes, sequence, bytes, id - 1, sequence.size)
  }
}

spec fn ones_agree(nodes: Tree, bytes: [u8]) -> Bool {
  every id in symbol_count..node_count {
    bits.ones_before(bytes, nodes[id].first_bit + nodes[id].size)
      == nodes[id].ones_before + nodes[nodes[id].children[1]].size
  }
}

proof fn reaches_its_leaf(sequence: Sequence, symbols: [Symbol], id: NodeId, i: Int) {
  spec (nodes, bytes) = (sequence.nodes, sequence.ranked.bytes)

  require is_tree_for(nodes, symbols), has_bits(nodes, symbols, bytes), 0 <= i < symbols.size
  require passes(nodes[id].symbols, symbols[i])
  decreases id

  claim sequence.leaf_below(id, passing(nodes[id].symbols, symbols, i))
    == (symbols[i], symbols[..i].count_of(symbols[i]))

  if id < symbol_count {
    passing_a_leaf(nodes, symbols, u8(id), i)
  } else {
    ones_before_branch(nodes, symbols, bytes, id)
    ones_in_branch(nodes, symbols, bytes, id, i)
    passing_a_branch(nodes, symbols, id, i)
    (left, right) = (nodes[id].children[0], nodes[id].children[1])
    reaches_its_leaf(
      sequence,
      symbols,
      if passes(nodes[right].symbols, symbols[i]) { right } else { left },
      i,
    )
  }
}

proof fn reads_back(sequence: Sequence, symbols: [Symbol]) {
  spec (nodes, bytes) = (sequence.nodes, sequence.ranked.bytes)

  require is_tree_for(nodes, symbols), has_bits(nodes, symbols, bytes)

  claim sequence.holds(symbols) and ones_agree(nodes, bytes)

  prove every symbol in 0..symbol_count { nodes[symbol].size == symbols.count_of(u8(symbol)) } by {
    passing_a_leaf(nodes, symbols, u8(symbol), symbols.size)
  }

  prove every i, symbol in symbols {
    sequence.at(i) == (symbol, symbols[..i].count_of(symbol))
  } by {
    passing_the_root(nodes, symbols, i)
    reaches_its_leaf(sequence, symbols, root, i)
  }

  prove every id in symbol_count..node_count {
    bits.ones_before(bytes, nodes[id].first_bit + nodes[id].size)
      == nodes[id].ones_before + nodes[nodes[id].children[1]].size
  } by {
    ones_in_branch(nodes, symbols, bytes, id, symbols.size)
  }
}
