// The turtles' names, front-coded: in a sorted list most names begin like the one before, so each
// is saved as how many bytes it shares with that one, and then the rest. Every 16th is saved whole,
// so that reading one name decodes at most 16.
part proofs/names

import cursor { Cursor }
import leb128
import ./damage { Damaged }
import ./packed

const block_size = 16

// `part` is a saved form of these names.
pub spec fn is_saved(part: [u8], names: [Str]) -> Bool {
  opaque
  any saved: Saved { saved.is_of(names) and part == saved.encoding() }
}

pub fn write(names: [Str], edit out: List<u8>) {
  claim out.starts_with(old out) and is_saved(out[old out.size..], names)

  var block_starts = List<packed.Number>(), bytes = List<u8>()
  spec var entries = List<Entry>()
  for i, name in names {
    invariant entries.size == i and are_entries(entries, names, block_starts, bytes)

    spec (starts_before, bytes_before) = (block_starts, bytes)
    if i % block_size == 0 { block_starts.push(bytes.size) }
    common = if i % block_size == 0 { 0 } else { common_prefix_size(names[i - 1], name) }
    leb128.put(edit bytes, u64(common))
    cursor.put_length_prefixed(edit bytes, name.bytes[common..])

    spec entry = Entry {
      start: bytes_before.size,
      end: bytes.size,
      common,
      rest: name.bytes[common..],
    }

    proof has_one_more(entries, entry, names, starts_before, block_starts, bytes_before, bytes)
    spec entries = entries + [entry]
  }

  leb128.put(edit out, u64(names.size))
  spec table_start = out.size
  packed.write(block_starts, edit out)
  spec saved = Saved { entries, block_starts, table: out[table_start..], bytes }
  cursor.put_length_prefixed(edit out, bytes)
  prove saved.is_of(names) and out[old out.size..] == saved.encoding()
}

fn common_prefix_size(a: [u8], b: [u8]) -> Size {
  claim result <= min(a.size, b.size) and a[..result] == b[..result]

  var size: Size = 0
  while size < a.size and size < b.size and a[size] == b[size] { size += 1 }
  size
}

pub type Names { pub readonly size: Size, block_starts: packed.Numbers, bytes: [u8] }

pub spec fn Names.holds(self, names: [Str]) -> Bool {
  @size == names.size and any saved: Saved { saved.is_of(names) and @is_read_from(saved) }
}

pub fn read(edit input: Cursor) -> Names {
  claim every part: List<u8> {
    every names: List<Text> {
      if is_saved(part, names) and (old input.rest).starts_with(part) {
        succeeds and result.holds(names) and old input.rest == part + input.rest
      }
    }
  }

  size = input.varint_size()
  block_starts = packed.read(edit input)
  if block_starts.size != size.ceil_div(block_size) { fail Damaged {} }
  Names { size, block_starts, bytes: input.length_prefixed() }
}

pub fn Names.at(self, i: Size) -> Text fails Damaged {
  require i < @size
  claim every saved: Saved {
    every names: List<Text> {
      if saved.is_of(names) and @is_read_from(saved) { succeeds and result == names[i] }
    }
  }

  block = @bytes.slice(@block_starts.at(i / block_size), @bytes.size) else fail Damaged {}
  var input = cursor.new(block), name = List<u8>()
  for _next in i - i % block_size..i + 1 {
    invariant every saved: Saved {
      every names: List<Text> {
        if saved.is_of(names) and @is_read_from(saved) {
          (_next > i or input.rest == @bytes[saved.entries[_next].start..])
            and (_next == i - i % block_size or name == names[_next - 1].bytes)
        }
      }
    }

    read_entry(edit input, edit name)
  }

  name.into_text() else fail Damaged {}
}

// Turns a name into the next one.
fn read_entry(edit input: Cursor, edit name: List<u8>) {
  claim every entry: Entry {
    if entry.is_small()
        and entry.common <= old name.size
        and (old input.rest).starts_with(entry.encoding()) {
      succeeds
        and name == (old name)[..entry.common] + entry.rest
        and input.rest == (old input.rest)[entry.encoding().size..]
    }
  }

  common = input.varint_size() catch _ { fail Damaged {} }
  if common > name.size { fail Damaged {} }
  name.truncate(common)
  name.extend(input.length_prefixed() catch _ { fail Damaged {} })
}

// The last two that are added share only half of a character.
test "names read back, across blocks" (drawn: List<Text>) {
  names = drawn + List.filled_by(40, i => "CM-2026-{i}") + ["Zoé", "Zoë"]
  var bytes = List<u8>()
  write(names.map(name => name[..]), edit bytes)
  var input = cursor.new(bytes)
  saved = read(edit input)
  expect input.is_at_end()
  expect List.filled_by(saved.size, i => saved.at(i)) == names
}
