// Why `last_column` gives the last column of the sorted table of rotations.
part of permuterm

// The row that begins with this tag's symbols from `cut` on.
spec data Rotation { tag: Int, cut: Int }

spec fn Rotation.is_of(self, tags: [[Symbol]]) -> Bool {
  0 <= @tag < tags.size and 0 <= @cut <= tags[@tag].size
}

// What comes before the separator.
spec fn Rotation.head(self, tags: [[Symbol]]) -> [u8] {
  if @is_of(tags) { tags[@tag][@cut..] } else { [] }
}

spec fn Rotation.last(self, tags: [[Symbol]]) -> Symbol {
  if @is_of(tags) and @cut > 0 { tags[@tag][@cut - 1] } else { separator }
}

spec fn Rotation.is_before(self, other: Rotation, tags: [[Symbol]]) -> Bool {
  opaque
  @head(tags) < other.head(tags) or (@head(tags) == other.head(tags) and @tag < other.tag)
}

spec data Table { rows: List<Rotation> }

spec fn Table.is_of(self, tags: [[Symbol]]) -> Bool {
  are_all_rotations(@rows, tags, tags.size) and every j in 0..@rows.size {
    every i in 0..j { @rows[i].is_before(@rows[j], tags) }
  }
}

spec fn Table.ends_with(self, tags: [[Symbol]], column: [Symbol]) -> Bool {
  column.size == @rows.size and every i, row in @rows { column[i] == row.last(tags) }
}

// These are just the rotations of the first `count` tags.
spec fn are_all_rotations(rotations: [Rotation], tags: [[Symbol]], count: Int) -> Bool {
  (every rotation in rotations { rotation.is_of(tags) and rotation.tag < count })
    and every rotation: Rotation {
      if rotation.is_of(tags) and rotation.tag < count { rotations.has(rotation) }
    }
}

// The rotations of the first `count` tags, in the order that they start in the joined text.
spec fn rotations_of(tags: [[Symbol]], count: Int) -> List<Rotation> {
  if not 0 < count <= tags.size { return [] }
  rotations_of(tags, count - 1)
    + range_list(0, tags[count - 1].size + 1).map(cut => Rotation { tag: count - 1, cut })
}

spec fn are_in_text_order(rotations: [Rotation]) -> Bool {
  every j in 0..rotations.size {
    every i in 0..j {
      rotations[i].tag < rotations[j].tag
        or (rotations[i].tag == rotations[j].tag and rotations[i].cut < rotations[j].cut)
    }
  }
}

proof fn lists_each_rotation(tags: [[Symbol]], count: Int) {
  require 0 <= count <= tags.size
  claim are_all_rotations(rotations_of(tags, count), tags, count)
  claim are_in_text_order(rotations_of(tags, count))

  if count > 0 {
    lists_each_rotation(tags, count - 1)
    earlier = rotations_of(tags, count - 1).size
    prove every rotation: Rotation {
      if rotation.is_of(tags) and rotation.tag == count - 1 {
        rotations_of(tags, count)[earlier + rotation.cut] == rotation
      }
    }
  }
}

spec fn Rotation.starts_at(self, text: [u8], start: Int, tags: [[Symbol]]) -> Bool {
  end = start + @head(tags).size
  0 < start
    and end < text.size
    and text[start - 1] == @last(tags)
    and text[start..end] == @head(tags)
    and text[end] == separator
}

spec fn starts_each(text: [u8], tags: [[Symbol]], rotations: [Rotation]) -> Bool {
  text.size == rotations.size + 1
    and text[rotations.size] == separator
    and every i, rotation in rotations { rotation.starts_at(text, i + 1, tags) }
}

spec fn are_rising(starts: [Size]) -> Bool {
  every j in 0..starts.size {
    every i in 0..j { starts[i] < starts[j] }
  }
}

// These are the positions before `end` that have the symbol.
spec fn is_group(starts: [Size], text: [u8], symbol: Int, end: Int) -> Bool {
  are_rising(starts)
    and (every start in starts {
      0 < start < end and text.get(start) is some(first) and first == symbol
    })
    and every start in 1..min(end, text.size) {
      if text[start] == symbol { starts.has(start) }
    }
}

spec fn suffix(text: [u8], start: Int) -> [u8] {
  if 0 <= start <= text.size { text[start..].cut(separator).0 } else { [] }
}

spec fn sorts_before(text: [u8], a: Int, b: Int) -> Bool {
  suffix(text, a) < suffix(text, b) or (suffix(text, a) == suffix(text, b) and a < b)
}

spec fn is_by_suffix(starts: [Size], text: [u8]) -> Bool {
  every j in 0..starts.size {
    every i in 0..j { sorts_before(text, starts[i], starts[j]) }
  }
}

// These are the positions that have a symbol below this one, sorted.
spec fn is_sorted_below(order: [Size], text: [u8], symbol: Int) -> Bool {
  is_by_suffix(order, text)
    and (every start in order { 0 < start < text.size and text[start] < symbol })
    and every start: Size {
      if 0 < start < text.size and text[start] < symbol { order.has(start) }
    }
}

spec fn is_column(column: [Symbol], text: [u8], order: [Size]) -> Bool {
  column.size == order.size
    and every i, start in order { 0 < start <= text.size and column[i] == text[start - 1] }
}

proof fn first_symbol_decides(text: [u8], a: Int, b: Int) {
  require 0 <= a < text.size, 0 <= b < text.size, text[a] < text[b]
  claim sorts_before(text, a, b)
}

proof fn one_more_group(order: [Size], unsorted: [Size], group: [Size], text: [u8], symbol: Int) {
  require is_sorted_below(order, text, symbol), is_group(unsorted, text, symbol, text.size)
  require is_permutation(group, unsorted), is_by_suffix(group, text)
  claim is_sorted_below(order + group, text, symbol + 1)

  prove every a in order {
    every b in group { sorts_before(text, a, b) }
  } by {
    first_symbol_decides(text, a, b)
  }
}

proof fn suffix_is_the_head(tags: [[Symbol]], text: [u8], rotation: Rotation, start: Int) {
  require have_no_separator(tags), rotation.starts_at(text, start, tags)
  claim suffix(text, start) == rotation.head(tags)
}

proof fn order_gives_the_table(
  tags: [[Symbol]],
  text: [u8],
  rotations: [Rotation],
  order: [Size],
  column: [Symbol],
) {
  require have_no_separator(tags),
    rotations == rotations_of(tags, tags.size),
    starts_each(text, tags, rotations)
  require text.size <= Size.largest(), every start in 1..text.size { text[start] < symbol_count }
  require is_sorted_below(order, text, symbol_count), is_column(column, text, order)
  claim any table: Table { table.is_of(tags) and table.ends_with(tags, column) }

  lists_each_rotation(tags, tags.size)
  rows = order.map(start => rotations[start - 1])
  prove every i, start in order { suffix(text, start) == rows[i].head(tags) } by {
    suffix_is_the_head(tags, text, rows[i], start)
  }

  prove every i, rotation in rotations { rows.has(rotation) } by { prove order.has(i + 1) }
  prove Table { rows }.is_of(tags) and Table { rows }.ends_with(tags, column)
}
