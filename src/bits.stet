// A string of bits that counts the ones before any position in constant time.
//
// The bits stay in the bytes of the index file, lowest first. The counts aren't saved: working them
// out takes one quick pass, and then they can't disagree with the bits.
part proofs/bits

import cursor/low_bits { bit_at }

pub spec fn ones_before(bytes: [u8], position: Int) -> Int {
  if position <= 0 {
    0
  } else {
    ones_before(bytes, position - 1) + bit_at(bytes, position - 1)
  }
}

// A count within a block fits in a u16.
const words_per_block = 1024

// Leaves room for a word after the last bit, so that a count up to the very end needs no special
// case.
pub fn bytes_for(bit_count: Int) -> Int { (bit_count / 64 + 1) * 8 }

pub fn set(edit bytes: [u8], position: Int) {
  claim bit_at(bytes, position) == 1
  claim every other in 0..8 * bytes.size {
    other == position or bit_at(bytes, other) == bit_at(old bytes, other)
  }

  bytes[position >> 3] |= u8(1) << (position & 7)
}

pub type RankedBits {
  pub readonly bytes: [u8],
  ones_before_block: List<Size>,
  ones_before_word: List<u16>,  // This counts from the start of the word's block.
}
  claim @ones_before_word.size == @bytes.size / 8
  claim has_counts(@bytes, @ones_before_block, @ones_before_word, @ones_before_word.size)

pub fn RankedBits.new(bytes: [u8]) -> RankedBits {
  require bytes.size % 8 == 0
  claim result.bytes == bytes

  var ones_before_block = List<Size>(), ones_before_word = List.filled(bytes.size / 8, u16(0))
  var ones = 0, ones_in_block = 0
  for word in 0..ones_before_word.size {
    invariant ones + ones_in_block == ones_before(bytes, 64 * word)
    invariant ones_before_block.size == (word + words_per_block - 1) / words_per_block
    invariant word == 0 or ones_before_block.last() == ones

    proof counts_word(bytes, word)
    if word % words_per_block == 0 {
      ones += ones_in_block
      ones_in_block = 0
      ones_before_block.push(ones)
    }

    ones_before_word[word] = u16(ones_in_block)
    ones_in_block += bytes.load_le64(word * 8).count_ones()
  }

  RankedBits { bytes, ones_before_block, ones_before_word }
}

// Returns the bit at this position, as 0 or 1, and how many ones come before it.
pub inline fn RankedBits.bit_and_rank(self, position: Size) -> (Int, Int) {
  claim result == (bit_at(@bytes, position), ones_before(@bytes, position))

  word = position / 64
  bits = @bytes.load_le64(word * 8)
  proof counts_part_of_word(@bytes, word, position % 64)
  before = @ones_before_block[word / words_per_block] + @ones_before_word[word]
  below = bits & ((u64(1) << (position % 64)) - 1)
  (Int((bits >> (position % 64)) & 1), before + below.count_ones())
}

pub inline fn RankedBits.prefetch(self, position: Size) {
  @bytes.prefetch(position / 8)
  @ones_before_word.prefetch(position / 64)
}

pub fn RankedBits.rank(self, position: Size) -> Int {
  claim result == ones_before(@bytes, position)

  @bit_and_rank(position).1
}

// All ones is the hardest case for the u16 counts.
test "counts match a running total, across words and blocks" {
  size = each(0, 63, 64, 65, 140_000)
  step = each(1, 3, 1000)
  var bytes = List.filled(bytes_for(size), u8(0))
  for position in 0..size by step { set(edit bytes, position) }

  ranked = RankedBits(bytes)
  var ones = 0
  for position in 0..size {
    bit = Int(position % step == 0)
    expect ranked.bit_and_rank(position) == (bit, ones)
    ones += bit
  }

  expect ranked.rank(size) == ones
}
