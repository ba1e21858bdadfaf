// Why counting a word at a time gives the same as counting a bit at a time.
part of bits

// The counts are right for this many words.
spec fn has_counts(bytes: [u8], blocks: [Size], words: [u16], count: Int) -> Bool {
  count <= words.size and count <= blocks.size * words_per_block and every word in 0..count {
    blocks[word / words_per_block] + words[word] == ones_before(bytes, 64 * word)
  }
}

proof fn counts_low_bits(bytes: [u8], word: Int, n: Int) {
  require 0 <= word < bytes.size / 8, 0 <= n <= 64
  claim ones_before(bytes, 64 * word + n)
    == ones_before(bytes, 64 * word) + count_ones(bytes.load_le64(word * 8), n)

  low_bits.load_matches(bytes, word * 8)
  if n > 0 { counts_low_bits(bytes, word, n - 1) }
}

proof fn counts_word(bytes: [u8], word: Int) {
  require 0 <= word < bytes.size / 8
  claim ones_before(bytes, 64 * word + 64)
    == ones_before(bytes, 64 * word) + bytes.load_le64(word * 8).count_ones()

  counts_low_bits(bytes, word, 64)
}

proof fn mask_keeps_low_ones(bits: u64, kept: Int, n: Int) {
  require 0 <= kept < 64, 0 <= n <= 64
  claim count_ones(bits & ((u64(1) << kept) - 1), n) == count_ones(bits, min(kept, n))

  if n > 0 { mask_keeps_low_ones(bits, kept, n - 1) }
}

proof fn counts_part_of_word(bytes: [u8], word: Int, n: Int) {
  require 0 <= word < bytes.size / 8, 0 <= n < 64

  spec bits = bytes.load_le64(word * 8)
  claim bit_at(bytes, 64 * word + n) == (bits >> n) & 1
  claim ones_before(bytes, 64 * word + n)
    == ones_before(bytes, 64 * word) + (bits & ((u64(1) << n) - 1)).count_ones()

  low_bits.load_matches(bytes, word * 8)
  counts_low_bits(bytes, word, n)
  mask_keeps_low_ones(bits, n, 64)
}

pub proof fn ones_between(bytes: [u8], start: Int, end: Int) {
  require start <= end
  claim 0 <= ones_before(bytes, end) - ones_before(bytes, start) <= end - start
}
