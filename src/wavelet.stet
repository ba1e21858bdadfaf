// A sequence of symbols, compressed as a Huffman-shaped wavelet tree, and searched as it's stored.
//
// Each branch of the tree has one bit for each symbol that passes through it, which says which way
// that symbol goes. So a symbol takes as many bits as its Huffman code, and common ones are also
// the quickest to read. The saved form is:
//
//   37 varints  how often each symbol occurs, from which the tree's shape follows
//   the rest    the bits of each branch in turn, padded as `bits.bytes_for` says
part proofs/wavelet

import cursor { Cursor }
import leb128
import ./alphabet { Symbol, SymbolSet, symbol_count }
import ./bits { RankedBits }
import ./damage { Damaged }

// The first nodes are the leaves, numbered by their symbols. The branches follow, and the last of
// them is the root.
const node_count = 2 * symbol_count - 1
const root = node_count - 1
type NodeId = Int where 0 <= it < node_count

data Node {
  symbols: SymbolSet = 0,  // The leaves at or below this node.
  size: Size = 0,          // How many symbols of the sequence pass through it.
  children: [NodeId; 2] = [0, 0],
  first_bit: Size = 0,
  ones_before: Size = 0,  // How many ones the earlier branches have.
}

type Tree = [Node; node_count]

// Builds the Huffman tree. Changing how ties are broken would change the file format.
fn shape(counts: [Size]) -> Tree {
  proved require counts.size == symbol_count
  claim is_tree(result)
  claim every symbol, count in counts { result[symbol].size == count }

  var nodes = [Node {}; node_count], loose = List<NodeId>()
  for symbol, count in counts {
    invariant loose.size == symbol and every i in 0..symbol { loose[i] == i }
    invariant every i in 0..symbol { is_leaf(nodes, i) and nodes[i].size == counts[i] }

    nodes[symbol] = Node { symbols: alphabet.only(u8(symbol)), size: count }
    loose.push(symbol)
    proof only_has_one(u8(symbol))
  }

  proof leaves_are_a_forest(nodes, loose)
  var first_bit = 0, ones_before = 0
  for id in symbol_count..node_count {
    invariant is_forest(nodes, id, loose)
    invariant (first_bit, ones_before) == bits_before(nodes, id)
    invariant every symbol, count in counts { nodes[symbol].size == count }

    spec unsorted = loose
    loose.sort_by(node => (nodes[node].size, node))
    proof order_is_ignored(nodes, id, unsorted, loose)
    spec (nodes_before, loose_before) = (nodes, loose)
    left = loose.remove(0)
    right = loose.remove(0)
    size = nodes[left].size + nodes[right].size
    symbols = nodes[left].symbols | nodes[right].symbols
    nodes[id] = Node { symbols, size, children: [left, right], first_bit, ones_before }
    loose.push(id)
    first_bit += size
    ones_before += nodes[right].size
    proof joining_keeps_a_forest(nodes_before, nodes, id, loose_before, loose)
  }

  nodes
}

fn byte_size(nodes: Tree) -> Int { bits.bytes_for(nodes[root].first_bit + nodes[root].size) }

pub fn write(sequence: [Symbol], edit out: List<u8>) {
  var counts = List<Size>.filled(symbol_count, 0)
  for symbol in sequence { counts[symbol] += 1 }
  for count in counts { leb128.put(edit out, u64(count)) }

  nodes = shape(counts)
  var bytes = List.filled(byte_size(nodes), u8(0))
  var next_bit = nodes.map(node => node.first_bit)
  for symbol in sequence {
    var id: NodeId = root
    while id >= symbol_count {
      goes_right = alphabet.has(nodes[nodes[id].children[1]].symbols, symbol)
      if goes_right { bits.set(edit bytes, next_bit[id]) }
      next_bit[id] += 1
      id = nodes[id].children[Int(goes_right)]
    }
  }

  out.extend(bytes)
}

pub type Sequence { nodes: Tree, ranked: RankedBits }

// A sequence that this accepts has just the symbols that its counts say, whatever the bytes were.
pub fn read(edit input: Cursor) -> Sequence {
  var counts = List<Size>(), total = 0
  for _ in 0..symbol_count {
    count = input.varint_size()
    counts.push(count)
    total += count
  }

  if total > 8 * input.remaining() { fail Damaged {} }  // Each symbol takes at least one bit.
  nodes = shape(counts)
  ranked = RankedBits(input.bytes(byte_size(nodes)))
  for branch in nodes[symbol_count..] {
    expected = branch.ones_before + nodes[branch.children[1]].size
    if ranked.rank(branch.first_bit + branch.size) != expected { fail Damaged {} }
  }

  Sequence { nodes, ranked }
}

pub fn Sequence.size(self) -> Size { @nodes[root].size }

pub fn Sequence.count(self, symbol: Symbol) -> Size { @nodes[symbol].size }

// A position's way down the tree. `lane` says which of the caller's positions it is.
data Descent { lane: Size, node: NodeId, at: Size }

// For each position, in no fixed order, visits its index in `positions`, the symbol there, and how
// many times that symbol occurs before it.
//
// Each step down is a cache miss that the next step depends on. So all the positions go down
// together, a level at a time, and their misses overlap.
pub inline fn Sequence.each_symbol_at(self, positions: [Size], visit: fn(Size, Symbol, Size)) {
  var descents =
    List.filled_by(positions.size, lane => Descent { lane, node: root, at: positions[lane] })
  for position in positions { @ranked.prefetch(@nodes[root].first_bit + position) }

  var unfinished = descents.size
  while unfinished > 0 {
    // Those that reach a leaf are swapped to the back, without a branch that would be mispredicted.
    var kept = 0
    for i in 0..unfinished {
      next = @step_down(descents[i])
      @ranked.prefetch(@nodes[next.node].first_bit + next.at)
      descents[i] = descents[kept]
      descents[kept] = next
      kept += Int(next.node >= symbol_count)
    }

    unfinished = kept
  }

  for done in descents { visit(done.lane, u8(done.node), done.at) }
}

inline fn Sequence.step_down(self, descent: Descent) -> Descent {
  branch = @nodes[descent.node]
  (bit, rank) = @ranked.bit_and_rank(branch.first_bit + descent.at)
  ones = rank - branch.ones_before
  Descent { lane: descent.lane, node: branch.children[bit], at: [descent.at - ones, ones][bit] }
}

// Visits each wanted symbol that occurs in start..end, with how many times it occurs before `start`
// and before `end`. A subtree with no such symbol costs nothing.
pub fn Sequence.each_symbol_in(
  self,
  start: Size,
  end: Size,
  wanted: SymbolSet,
  visit: fn(Symbol, Size, Size),
) {
  @descend(root, start, end, wanted, visit)
}

fn Sequence.descend(
  self,
  id: NodeId,
  start: Size,
  end: Size,
  wanted: SymbolSet,
  visit: fn(Symbol, Size, Size),
) {
  node = @nodes[id]
  if start == end or (node.symbols & wanted) == 0 { return }
  if id < symbol_count {
    visit(u8(id), start, end)
    return
  }

  ones_to_start = @ranked.rank(node.first_bit + start) - node.ones_before
  ones_to_end = @ranked.rank(node.first_bit + end) - node.ones_before
  @descend(node.children[0], start - ones_to_start, end - ones_to_end, wanted, visit)
  @descend(node.children[1], ones_to_start, ones_to_end, wanted, visit)
}
