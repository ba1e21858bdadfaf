// A list of numbers that each take just as many bits as the largest needs. The saved form is:
//
//   a varint  how many numbers there are
//   1 byte    the width of each in bits
//   the rest  the numbers, lowest bit first, and padding so that any of them is one 64-bit load
import cursor { Cursor }
import leb128
import ./damage { Damaged }

// A number may begin at a byte's last bit, and still has to end within the load.
type Width = Int where 1 <= it <= 56
pub type Number = Int where 0 <= it < 1 << 56

fn byte_size(count: Size, width: Width) -> Int { count * width / 8 + 8 }

pub fn write(numbers: [Number], edit out: List<u8>) {
  width: Width = max(u64(numbers.max() else 0).bit_width(), 1)
  var bytes = List.filled(byte_size(numbers.size, width), u8(0))
  for i, number in numbers {
    bit = i * width
    bytes.store_le64(bit / 8, bytes.load_le64(bit / 8) | (u64(number) << (bit % 8)))
  }

  leb128.put(edit out, u64(numbers.size))
  out.push(u8(width))
  out.extend(bytes)
}

pub type Numbers { pub readonly size: Size, width: Width, bytes: [u8] }

pub fn read(edit input: Cursor) -> Numbers {
  size = input.varint_size()
  width = Width.of(input.u8()) else fail Damaged {}
  Numbers { size, width, bytes: input.bytes(byte_size(size, width)) }
}

pub fn Numbers.at(self, i: Size) -> Number {
  require i < @size

  bit = i * @width
  Int((@bytes.load_le64(bit / 8) >> (bit % 8)) & ((u64(1) << @width) - 1))
}

test "numbers read back, at every width" (drawn: List<u64>, width: Width) {
  numbers = drawn.map(n => Int(n >> (64 - width))) + [0, (1 << width) - 1]
  var bytes = List<u8>()
  write(numbers.map(n => n), edit bytes)
  var input = cursor.new(bytes)
  saved = read(edit input)
  expect input.is_at_end() and saved.width == width
  expect List.filled_by(saved.size, i => saved.at(i)) == numbers
}
