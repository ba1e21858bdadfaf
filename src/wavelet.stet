// A sequence of symbols, compressed as a Huffman-shaped wavelet tree, and searched as it's stored.
//
// Each branch of the tree has one bit for each symbol that passes through it, which says which way
// that symbol goes. So a symbol takes as many bits as its Huffman code, and common ones are also
// the quickest to read. The saved form is:
//
//   37 varints  how often each symbol occurs, from which the tree's shape follows
//   the rest    the bits of each branch in turn, padded as `bits.bytes_for` says
part proofs/wavelet, proofs/wavelet_saved, proofs/wavelet_search

import cursor { Cursor }
import leb128
import cursor/low_bits { bit_at }
import ./alphabet { Symbol, SymbolSet, symbol_count }
import ./bits { RankedBits }
import ./damage { Damaged }

// The first nodes are the leaves, numbered by their symbols. The branches follow, and the last of
// them is the root.
const node_count = 2 * symbol_count - 1
const root = node_count - 1
type NodeId = Int where 0 <= it < node_count

data Node {
  symbols: SymbolSet = 0,  // The leaves at or below this node.
  size: Size = 0,          // How many symbols of the sequence pass through it.
  children: [NodeId; 2] = [0, 0],
  first_bit: Size = 0,
  ones_before: Size = 0,  // How many ones the earlier branches have.
}

type Tree = [Node; node_count]

// Builds the Huffman tree. Changing how ties are broken would change the file format.
fn shape(counts: [Size]) -> Tree {
  proved require counts.size == symbol_count
  claim is_tree(result)
  claim every symbol, count in counts { result[symbol].size == count }

  var nodes = [Node {}; node_count], loose = List<NodeId>()
  for symbol, count in counts {
    invariant loose.size == symbol and every i in 0..symbol { loose[i] == i }

    nodes[symbol] = Node { symbols: alphabet.only(u8(symbol)), size: count }
    loose.push(symbol)
    proof only_has_one(u8(symbol))
  }

  var first_bit = 0, ones_before = 0
  for id in symbol_count..node_count {
    // Each pass joins two of the trees, until only the root is loose.
    invariant is_forest(nodes, id, loose)

    spec unsorted = loose
    loose.sort_by(node => (nodes[node].size, node))
    proof order_is_ignored(nodes, id, unsorted, loose)
    spec (nodes_before, loose_before) = (nodes, loose)
    left = loose.remove(0)
    right = loose.remove(0)
    size = nodes[left].size + nodes[right].size
    symbols = nodes[left].symbols | nodes[right].symbols
    nodes[id] = Node { symbols, size, children: [left, right], first_bit, ones_before }
    loose.push(id)
    first_bit += size
    ones_before += nodes[right].size
    proof joining_keeps_a_forest(nodes_before, nodes, id, loose_before, loose)
  }

  nodes
}

fn byte_size(nodes: Tree) -> Int { bits.bytes_for(nodes[root].first_bit + nodes[root].size) }

// `part` is the saved form of this sequence.
pub spec fn is_saved(part: [u8], sequence: [Symbol]) -> Bool {
  opaque
  any saved: Saved { saved.is_of(sequence) and part == saved.encoding() }
}

pub fn write(sequence: [Symbol], edit out: List<u8>) {
  claim out.starts_with(old out) and is_saved(out[old out.size..], sequence)

  counts = count_symbols(sequence)
  for i, count in counts {
    invariant out == old out + varints(counts[..i])

    leb128.put(edit out, u64(count))
  }

  nodes = shape(counts)
  proof sizes_add_up(nodes, sequence)
  bytes = branch_bits(nodes, sequence)
  out.extend(bytes)

  spec saved = Saved { counts, nodes, bytes }
  prove saved.is_of(sequence) and out[old out.size..] == saved.encoding()
}

fn count_symbols(sequence: [Symbol]) -> List<Size> {
  claim are_counts(result, sequence)

  var counts = List<Size>.filled(symbol_count, 0)
  for symbol in sequence { counts[symbol] += 1 }

  counts
}

fn branch_bits(nodes: Tree, sequence: [Symbol]) -> List<u8> {
  proved require is_tree_for(nodes, sequence)
  claim result.size == byte_size(nodes) and has_bits(nodes, sequence, result)

  var bytes = List.filled(byte_size(nodes), u8(0))
  var next_bit = nodes.map(node => node.first_bit)
  for i, symbol in sequence {
    var id: NodeId = root
    while id >= symbol_count {
      // The branches above this one have their bit for the symbol.
      invariant is_written_to(nodes, sequence, bytes, next_bit, i, id)

      spec (bytes_before, next_before) = (bytes, next_bit)
      goes_right = alphabet.has(nodes[nodes[id].children[1]].symbols, symbol)
      if goes_right { bits.set(edit bytes, next_bit[id]) }
      next_bit[id] += 1
      proof one_more_is_written(nodes, sequence, bytes_before, bytes, next_before, next_bit, i, id)
      id = nodes[id].children[Int(goes_right)]
    }
  }

  bytes
}

pub type Sequence { nodes: Tree, ranked: RankedBits }
  claim is_tree(@nodes)

pub spec fn Sequence.holds(self, symbols: [Symbol]) -> Bool {
  @size() == symbols.size
    and (every symbol in 0..symbol_count { @count(u8(symbol)) == symbols.count_of(u8(symbol)) })
    and every i, symbol in symbols { @at(i) == (symbol, symbols[..i].count_of(symbol)) }
}

// The symbol at this position, and how many times it occurs before there.
pub spec fn Sequence.at(self, position: Int) -> (Symbol, Int) {
  opaque
  @leaf_below(root, position)
}

spec fn Sequence.leaf_below(self, id: NodeId, at: Int) -> (Symbol, Int) {
  decreases id

  if id < symbol_count { return (u8(id), at) }
  prove is_branch(@nodes, id)
  branch = @nodes[id]
  ones = bits.ones_before(@ranked.bytes, branch.first_bit + at) - branch.ones_before
  if bit_at(@ranked.bytes, branch.first_bit + at) == 1 {
    @leaf_below(branch.children[1], ones)
  } else {
    @leaf_below(branch.children[0], at - ones)
  }
}

// A sequence that this accepts has just the symbols that its counts say, whatever the bytes were.
pub fn read(edit input: Cursor) -> Sequence {
  claim every part: List<u8> {
    every symbols: List<Symbol> {
      if is_saved(part, symbols) and (old input.rest).starts_with(part) {
        succeeds and result.holds(symbols) and old input.rest == part + input.rest
      }
    }
  }

  counts = read_counts(edit input)
  read_branches(counts, edit input)
}

fn read_counts(edit input: Cursor) -> List<Size> {
  claim if succeeds { result.size == symbol_count }
  claim every saved: List<Size> {
    if saved.size == symbol_count and (old input.rest).starts_with(varints(saved)) {
      succeeds and result == saved and old input.rest == varints(saved) + input.rest
    }
  }

  var counts = List<Size>()
  for _i in 0..symbol_count {
    invariant every saved: List<Size> {
      if saved.size == symbol_count and (old input.rest).starts_with(varints(saved)) {
        counts == saved[.._i] and old input.rest == varints(saved[.._i]) + input.rest
      }
    }

    counts.push(input.varint_size())
  }

  counts
}

fn read_branches(counts: [Size], edit input: Cursor) -> Sequence {
  proved require counts.size == symbol_count
  claim every saved: Saved {
    every symbols: List<Symbol> {
      if saved.is_of(symbols)
          and counts == saved.counts
          and (old input.rest).starts_with(saved.bytes) {
        succeeds and result.holds(symbols) and old input.rest == saved.bytes + input.rest
      }
    }
  }

  if counts.sum() > 8 * input.remaining() { fail Damaged {} }  // Each symbol takes a bit or more.
  nodes = shape(counts)
  sequence = Sequence { nodes, ranked: RankedBits(input.bytes(byte_size(nodes))) }
  prove every symbols: List<Symbol> {
    if is_tree_for(nodes, symbols) and has_bits(nodes, symbols, sequence.ranked.bytes) {
      sequence.holds(symbols) and ones_agree(nodes, sequence.ranked.bytes)
    }
  } by {
    reads_back(sequence, symbols)
  }

  if not sequence.agrees_with_counts() { fail Damaged {} }
  sequence
}

fn Sequence.agrees_with_counts(self) -> Bool {
  claim if ones_agree(@nodes, @ranked.bytes) { result }

  every id in symbol_count..node_count {
    branch = @nodes[id]
    @ranked.rank(branch.first_bit + branch.size)
      == branch.ones_before + @nodes[branch.children[1]].size
  }
}

pub fn Sequence.size(self) -> Size { @nodes[root].size }

pub fn Sequence.count(self, symbol: Symbol) -> Size { @nodes[symbol].size }

// A position's way down the tree. `lane` says which of the caller's positions it is.
data Descent { lane: Size, node: NodeId, at: Size }

// Returns the symbol at each position, and how many times it occurs before there.
//
// Each step down is a cache miss that the next step depends on. So all the positions go down
// together, a level at a time, and their misses overlap.
pub fn Sequence.symbols_at(self, positions: [Size]) -> List<(Symbol, Size)> {
  claim result.size == positions.size
  claim every lane, position in positions { result[lane] == @at(position) }

  var descents =
    List.filled_by(positions.size, lane => Descent { lane, node: root, at: positions[lane] })
  for position in positions { @ranked.prefetch(@nodes[root].first_bit + position) }

  var unfinished = descents.size
  while unfinished > 0 {
    invariant are_on_their_way(self, positions, descents)
    invariant unfinished <= descents.size
      and every i in 0..unfinished { descents[i].node >= symbol_count }

    // Those that reach a leaf are swapped to the back, without a branch that would be mispredicted.
    var kept = 0
    for i in 0..unfinished {
      invariant every j in 0..unfinished { kept <= j < i or descents[j].node >= symbol_count }

      next = @step_down(descents[i])
      @ranked.prefetch(@nodes[next.node].first_bit + next.at)
      descents[i] = descents[kept]
      descents[kept] = next
      kept += Int(next.node >= symbol_count)
    }

    unfinished = kept
  }

  var found = List<(Symbol, Size)>.filled(positions.size, (0, 0))
  for i, done in descents {
    invariant every j in 0..i { found[descents[j].lane] == @at(positions[descents[j].lane]) }

    found[done.lane] = (u8(done.node), done.at)
  }

  found
}

inline fn Sequence.step_down(self, descent: Descent) -> Descent {
  proved require descent.node >= symbol_count
  claim @leaf_below(result.node, result.at) == @leaf_below(descent.node, descent.at)

  branch = @nodes[descent.node]
  (bit, rank) = @ranked.bit_and_rank(branch.first_bit + descent.at)
  ones = rank - branch.ones_before
  Descent { lane: descent.lane, node: branch.children[bit], at: [descent.at - ones, ones][bit] }
}

// A symbol, with how many times it occurs before the start of a range and before its end.
pub data Ranks { symbol: Symbol, low: Size, high: Size }

pub spec fn has_rank(found: [Ranks], entry: (Symbol, Int)) -> Bool {
  any ranks in found {
    ranks.symbol == entry.0 and ranks.low <= entry.1 < ranks.high
  }
}

// Adds each wanted symbol that occurs in start..end. A subtree with no such symbol costs nothing.
pub fn Sequence.add_symbols_in(
  self,
  start: Size,
  end: Size,
  wanted: SymbolSet,
  edit found: List<Ranks>,
) {
  claim (old found).is_prefix_of(found)
  claim every position in start..end {
    if alphabet.has(wanted, @at(position).0) { has_rank(found, @at(position)) }
  }

  @descend(root, start, end, wanted, edit found)
}

fn Sequence.descend(
  self,
  id: NodeId,
  start: Size,
  end: Size,
  wanted: SymbolSet,
  edit found: List<Ranks>,
) {
  claim (old found).is_prefix_of(found)
  claim has_all_below(self, id, start, end, wanted, found)

  node = @nodes[id]
  if start == end or (node.symbols & wanted) == 0 {
    proof nothing_is_skipped(self, id, start, end, wanted, found)
    return
  }

  if id < symbol_count {
    found.push(Ranks { symbol: u8(id), low: start, high: end })
    return
  }

  ones_to_start = @ranked.rank(node.first_bit + start) - node.ones_before
  ones_to_end = @ranked.rank(node.first_bit + end) - node.ones_before
  @descend(node.children[0], start - ones_to_start, end - ones_to_end, wanted, edit found)
  spec from_left = found
  @descend(node.children[1], ones_to_start, ones_to_end, wanted, edit found)
  proof children_have_all(self, id, start, end, wanted, from_left, found)
}
