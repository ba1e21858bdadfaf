// The turtles' names, front-coded: in a sorted list most names begin like the one before, so each
// is saved as how many bytes it shares with that one, and then the rest. Every 16th is saved whole,
// so that reading one name decodes at most 16.
import cursor { Cursor }
import leb128
import ./damage { Damaged }
import ./packed

const block_size = 16

pub fn write(names: [Str], edit out: List<u8>) {
  var block_starts = List<packed.Number>(), bytes = List<u8>()
  for i, name in names {
    if i % block_size == 0 { block_starts.push(bytes.size) }
    common = if i % block_size == 0 { 0 } else { common_prefix_size(names[i - 1], name) }
    leb128.put(edit bytes, u64(common))
    cursor.put_length_prefixed(edit bytes, name.bytes[common..])
  }

  leb128.put(edit out, u64(names.size))
  packed.write(block_starts, edit out)
  cursor.put_length_prefixed(edit out, bytes)
}

fn common_prefix_size(a: [u8], b: [u8]) -> Size {
  var size: Size = 0
  while size < a.size and size < b.size and a[size] == b[size] { size += 1 }
  size
}

pub type Names { pub readonly size: Size, block_starts: packed.Numbers, bytes: [u8] }

pub fn read(edit input: Cursor) -> Names {
  size = input.varint_size()
  block_starts = packed.read(edit input)
  if block_starts.size != size.ceil_div(block_size) { fail Damaged {} }
  Names { size, block_starts, bytes: input.length_prefixed() }
}

pub fn Names.at(self, i: Size) -> Text fails Damaged {
  require i < @size

  block = @bytes.slice(@block_starts.at(i / block_size), @bytes.size) else fail Damaged {}
  var input = cursor.new(block), name = List<u8>()
  for _ in 0..=i % block_size {
    common = input.varint_size() catch _ { fail Damaged {} }
    if common > name.size { fail Damaged {} }
    name.truncate(common)
    name.extend(input.length_prefixed() catch _ { fail Damaged {} })
  }

  name.into_text() else fail Damaged {}
}

// The last two that are added share only half of a character.
test "names read back, across blocks" (drawn: List<Text>) {
  names = drawn + List.filled_by(40, i => "CM-2026-{i}") + ["Zoé", "Zoë"]
  var bytes = List<u8>()
  write(names.map(name => name[..]), edit bytes)
  var input = cursor.new(bytes)
  saved = read(edit input)
  expect input.is_at_end()
  expect List.filled_by(saved.size, i => saved.at(i)) == names
}
