// A list of numbers that each take just as many bits as the largest needs. The saved form is:
//
//   a varint  how many numbers there are
//   1 byte    the width of each in bits
//   the rest  the numbers, lowest bit first, and padding so that any of them is one 64-bit load
part proofs/packed

import cursor { Cursor }
import leb128
import cursor/low_bits
import ./damage { Damaged }

// A number may begin at a byte's last bit, and still has to end within the load.
type Width = Int where 1 <= it <= 56
pub type Number = Int where 0 <= it < 1 << 56

fn byte_size(count: Size, width: Width) -> Int { count * width / 8 + 8 }

// `part` is a saved form of these numbers.
pub spec fn is_saved(part: [u8], numbers: [Number]) -> Bool {
  opaque
  any saved: Numbers { saved.holds(numbers) and part == saved.encoding() }
}

pub fn write(numbers: [Number], edit out: List<u8>) {
  claim out.starts_with(old out) and is_saved(out[old out.size..], numbers)

  width: Width = max(u64(numbers.max() else 0).bit_width(), 1)
  var bytes = List.filled(byte_size(numbers.size, width), u8(0))
  for i, number in numbers {
    invariant has_only(bytes, numbers[..i], width)

    spec before = bytes
    or_at(edit bytes, i * width, number)
    proof has_one_more(before, bytes, numbers, i, width)
  }

  leb128.put(edit out, u64(numbers.size))
  out.push(u8(width))
  out.extend(bytes)

  spec saved = Numbers { size: numbers.size, width, bytes }
  prove saved.holds(numbers) and out[old out.size..] == saved.encoding()
}

inline fn or_at(edit bytes: [u8], bit: Size, number: Number) {
  claim is_ored(bytes, old bytes, bit, number)

  bytes.store_le64(bit / 8, bytes.load_le64(bit / 8) | (u64(number) << (bit % 8)))
  proof stored_word_is_ored(bytes, old bytes, bit, number)
}

pub type Numbers { pub readonly size: Size, width: Width, bytes: [u8] }
  claim @bytes.size == @size * @width / 8 + 8

pub spec fn Numbers.number(self, i: Int) -> Number {
  opaque
  low_bits.number_at(@bytes, i * @width, @width)
}

pub spec fn Numbers.holds(self, numbers: [Number]) -> Bool {
  @size == numbers.size and every i, number in numbers { @number(i) == number }
}

spec fn Numbers.encoding(self) -> List<u8> { leb128.encoding(@size) + [u8(@width)] + @bytes }

pub fn read(edit input: Cursor) -> Numbers {
  claim every part: List<u8> {
    every numbers: List<Number> {
      if is_saved(part, numbers) and (old input.rest).starts_with(part) {
        succeeds and result.holds(numbers) and old input.rest == part + input.rest
      }
    }
  }

  size = input.varint_size()
  width = Width.of(input.u8()) else fail Damaged {}
  Numbers { size, width, bytes: input.bytes(byte_size(size, width)) }
}

pub fn Numbers.at(self, i: Size) -> Number {
  require i < @size
  claim result == @number(i)

  bit = i * @width
  word = @bytes.load_le64(bit / 8)
  proof {
    low_bits.load_matches(@bytes, bit / 8)
    low_bits.field_is_number(word, @bytes, bit / 8 * 8, bit % 8, @width)
  }

  Int((word >> (bit % 8)) & ((u64(1) << @width) - 1))
}

test "numbers read back, at every width" (drawn: List<u64>, width: Width) {
  numbers = drawn.map(n => Int(n >> (64 - width))) + [0, (1 << width) - 1]
  var bytes = List<u8>()
  write(numbers.map(n => n), edit bytes)
  var input = cursor.new(bytes)
  saved = read(edit input)
  expect input.is_at_end() and saved.width == width
  expect List.filled_by(saved.size, i => saved.at(i)) == numbers
}
