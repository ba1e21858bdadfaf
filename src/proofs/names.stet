// Where each name is in the saved form, for the writer's and the reader's proofs to agree on.
part of names

// One name, which is saved in the bytes start..end.
spec data Entry { start: Int, end: Int, common: Int, rest: List<u8> }

spec fn Entry.encoding(self) -> List<u8> {
  leb128.encoding(max(@common, 0)) + leb128.encoding(@rest.size) + @rest
}

spec fn Entry.is_small(self) -> Bool {
  0 <= @common <= Size.largest() and @rest.size <= Size.largest()
}

spec fn Entry.is_in(self, bytes: [u8]) -> Bool {
  @is_small() and 0 <= @start <= @end <= bytes.size and bytes[@start..@end] == @encoding()
}

spec fn Entry.spells(self, names: [Str], i: Int) -> Bool {
  0 <= i < names.size
    and if i % block_size == 0 {
      @common == 0 and names[i].bytes == @rest
    } else {
      0 <= @common <= names[i - 1].size and names[i].bytes == names[i - 1].bytes[..@common] + @rest
    }
}

// The bytes have the entries of the first names, end to end.
spec fn are_entries(
  entries: [Entry],
  names: [Str],
  block_starts: [packed.Number],
  bytes: [u8],
) -> Bool {
  (every i, entry in entries { entry.is_in(bytes) and entry.spells(names, i) })
    and (every i in 1..entries.size { entries[i].start == entries[i - 1].end })
    and (entries.last()?.end else 0) == bytes.size
    and block_starts.size == (entries.size + block_size - 1) / block_size
    and every block, start in block_starts { start == entries[block * block_size].start }
}

proof fn has_one_more(
  entries: [Entry],
  entry: Entry,
  names: [Str],
  starts_before: [packed.Number],
  starts: [packed.Number],
  bytes_before: [u8],
  bytes: [u8],
) {
  require are_entries(entries, names, starts_before, bytes_before)
  require entry.is_small(), entry.spells(names, entries.size)
  require entry.start == bytes_before.size,
    entry.end == bytes.size,
    bytes == bytes_before + entry.encoding()
  require starts
    == if entries.size % block_size == 0 { starts_before + [entry.start] } else { starts_before }
  claim are_entries(entries + [entry], names, starts, bytes)
}

spec data Saved {
  entries: List<Entry>,
  block_starts: List<packed.Number>,
  table: List<u8>,
  bytes: List<u8>,
}

spec fn Saved.encoding(self) -> List<u8> {
  leb128.encoding(@entries.size) + @table + leb128.encoding(@bytes.size) + @bytes
}

spec fn Saved.is_of(self, names: [Str]) -> Bool {
  @entries.size == names.size
    and are_entries(@entries, names, @block_starts, @bytes)
    and packed.is_saved(@table, @block_starts)
}

spec fn Names.is_read_from(self, saved: Saved) -> Bool {
  @size == saved.entries.size and @block_starts.holds(saved.block_starts) and @bytes == saved.bytes
}
