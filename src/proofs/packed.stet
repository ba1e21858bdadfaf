// Why each number lands in bits of its own.
part of packed

// The bytes have these numbers, and then only zeros.
spec fn has_only(bytes: [u8], numbers: [Number], width: Int) -> Bool {
  (every i, number in numbers { low_bits.number_at(bytes, i * width, width) == number })
    and every at in numbers.size * width..8 * bytes.size { low_bits.bit_at(bytes, at) == 0 }
}

spec fn is_ored(bytes: [u8], before: [u8], bit: Int, number: Number) -> Bool {
  bytes.size == before.size and bit + 56 <= 8 * bytes.size and every at in 0..8 * bytes.size {
    low_bits.bit_at(bytes, at)
      == if has_bit(u64(number), at - bit) { 1 } else { low_bits.bit_at(before, at) }
  }
}

proof fn stored_word_is_ored(bytes: [u8], before: [u8], bit: Size, number: Number) {
  require bytes.size == before.size, bit / 8 + 8 <= bytes.size
  require bytes.load_le64(bit / 8) == before.load_le64(bit / 8) | (u64(number) <<% (bit % 8))
  require every i in 0..bytes.size { bit / 8 <= i < bit / 8 + 8 or bytes[i] == before[i] }
  claim is_ored(bytes, before, bit, number)

  low_bits.load_matches(bytes, bit / 8)
  low_bits.load_matches(before, bit / 8)
}

proof fn has_one_more(before: [u8], bytes: [u8], numbers: [Number], i: Size, width: Width) {
  require i < numbers.size, numbers[i] < 1 << width
  require has_only(before, numbers[..i], width), is_ored(bytes, before, i * width, numbers[i])
  claim has_only(bytes, numbers[..i + 1], width)

  low_bits.field_is_number(u64(numbers[i]), bytes, i * width, 0, width)
  prove low_bits.number_at(bytes, i * width, width) == numbers[i]
}
