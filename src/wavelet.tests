fn saved(symbols: [Symbol]) -> List<u8> {
  var out = List<u8>()
  write(symbols, edit out)
  out
}

fn plain_rank(symbols: [Symbol], symbol: Symbol, position: Int) -> Int {
  symbols[..position].count(other => other == symbol)
}

test "each symbol reads back, with its rank" (symbols: List<Symbol>) {
  bytes = saved(symbols)
  var input = cursor.new(bytes)
  sequence = read(edit input)
  expect input.is_at_end() and sequence.size() == symbols.size
  expect sequence.symbols_at(List.filled_by(symbols.size, i => i))
      .map(((symbol, rank)) => (symbol, Int(rank)))
    == List.filled_by(symbols.size, i => (symbols[i], plain_rank(symbols, symbols[i], i)))
}

test "a range gives just the wanted symbols in it" (
  before: List<Symbol>,
  inside: List<Symbol>,
  after: List<Symbol>,
  unwanted: u64,
) {
  symbols = before + inside + after
  (start, end) = (before.size, before.size + inside.size)
  var expected = List<(Symbol, Int, Int)>()
  for symbol in Set.of(inside) {
    if alphabet.has(unwanted, symbol) { continue }
    expected.push((symbol, plain_rank(symbols, symbol, start), plain_rank(symbols, symbol, end)))
  }

  bytes = saved(symbols)
  var input = cursor.new(bytes), found = List<Ranks>()
  read(edit input).add_symbols_in(start, end, ~unwanted, edit found)
  expect found.map(ranks => (ranks.symbol, Int(ranks.low), Int(ranks.high))).sorted()
    == expected.sorted()
}

test "a common symbol takes fewer bits than a rare one" {
  // Seven symbols in eight take one bit, and the others at most six.
  symbols = List<Symbol>.filled_by(8000, i => if i % 8 == 0 { u8(1 + i / 8 % 16) } else { 0 })
  expect saved(symbols).size < (7000 + 6000) / 8 + 64
}

test "bits that disagree with the counts are refused" {
  var bytes = saved([1, 2, 3, 1, 2, 1])
  bytes[symbol_count] ^= u8(1) << each(0..8)
  var input = cursor.new(bytes)
  expect read(edit input) fails Damaged {}
}
