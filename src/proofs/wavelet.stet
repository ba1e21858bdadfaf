// What makes the nodes a tree, in which each symbol has just one way down.
part of wavelet

spec fn passes(symbols: SymbolSet, symbol: Int) -> Bool {
  opaque
  has_bit(symbols, symbol)
}

spec fn is_leaf(nodes: Tree, id: Int) -> Bool {
  0 <= id < symbol_count
    and every symbol in 0..symbol_count { passes(nodes[id].symbols, symbol) == (symbol == id) }
}

// How many bits the branches before this one have, and how many of those are ones.
spec fn bits_before(nodes: Tree, id: Int) -> (Int, Int) {
  if not symbol_count < id <= node_count { return (0, 0) }
  previous = nodes[id - 1]
  (previous.first_bit + previous.size, previous.ones_before + nodes[previous.children[1]].size)
}

// None of this node's symbols is in a later node, as far as `end`.
spec fn is_topmost(nodes: Tree, id: Int, end: Int) -> Bool {
  0 <= id < end <= node_count
    and every later in id + 1..end { are_apart(nodes[id].symbols, nodes[later].symbols) }
}

spec fn are_apart(a: SymbolSet, b: SymbolSet) -> Bool {
  every symbol in 0..symbol_count { not (passes(a, symbol) and passes(b, symbol)) }
}

spec fn is_branch(nodes: Tree, id: Int) -> Bool {
  if not symbol_count <= id < node_count { return false }
  branch = nodes[id]
  (left, right) = (branch.children[0], branch.children[1])
  is_topmost(nodes, left, id)
    and is_topmost(nodes, right, id)
    and are_apart(nodes[left].symbols, nodes[right].symbols)
    and is_union(branch.symbols, nodes[left].symbols, nodes[right].symbols)
    and branch.size == nodes[left].size + nodes[right].size
    and (branch.first_bit, branch.ones_before) == bits_before(nodes, id)
}

spec fn is_union(both: SymbolSet, a: SymbolSet, b: SymbolSet) -> Bool {
  every symbol in 0..symbol_count {
    passes(both, symbol) == (passes(a, symbol) or passes(b, symbol))
  }
}

spec fn is_tree(nodes: Tree) -> Bool {
  (every id in 0..symbol_count { is_leaf(nodes, id) })
    and (every id in symbol_count..node_count { is_branch(nodes, id) })
    and every symbol in 0..symbol_count { passes(nodes[root].symbols, symbol) }
}

// The nodes before `end` make trees that have every symbol, and `loose` has their roots.
spec fn is_forest(nodes: Tree, end: Int, loose: [NodeId]) -> Bool {
  (every id in 0..symbol_count { is_leaf(nodes, id) })
    and (every id in symbol_count..end { is_branch(nodes, id) })
    and loose.size == node_count + 1 - end
    and loose.all_distinct(id => id)
    and (every id in loose { is_topmost(nodes, id, end) })
    and every symbol in 0..symbol_count {
      any id in loose { passes(nodes[id].symbols, symbol) }
    }
}

proof fn only_has_one(symbol: Symbol) {
  claim every other in 0..symbol_count { passes(alphabet.only(symbol), other) == (other == symbol) }
}

proof fn or_is_union(a: SymbolSet, b: SymbolSet) { claim is_union(a | b, a, b) }

proof fn order_is_ignored(nodes: Tree, end: Int, loose: [NodeId], sorted: [NodeId]) {
  require is_forest(nodes, end, loose), is_permutation(sorted, loose)
  claim is_forest(nodes, end, sorted)
}

proof fn joining_keeps_a_forest(
  before: Tree,
  nodes: Tree,
  id: NodeId,
  loose_before: [NodeId],
  loose: [NodeId],
) {
  require id >= symbol_count, is_forest(before, id, loose_before), loose == loose_before[2..] + [id]
  require every other in 0..id { nodes[other] == before[other] }

  spec (left, right) = (loose_before[0], loose_before[1])

  require nodes[id].children[0] == left, nodes[id].children[1] == right
  require nodes[id].symbols == before[left].symbols | before[right].symbols
  require nodes[id].size == before[left].size + before[right].size
  require (nodes[id].first_bit, nodes[id].ones_before) == bits_before(before, id)

  claim is_forest(nodes, id + 1, loose)

  or_is_union(before[left].symbols, before[right].symbols)
  prove every j in 0..loose_before.size {
    every i in 0..j {
      are_apart(before[loose_before[i]].symbols, before[loose_before[j]].symbols)
    }
  }

  prove every other in symbol_count..id { is_branch(nodes, other) }

  prove every other in loose { is_topmost(nodes, other, id + 1) }
}
