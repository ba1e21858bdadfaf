// Why the last column is enough: the nth row that ends with a symbol, rotated right by one, is the
// nth row that begins with it.
part of permuterm

spec fn is_table(table: Table, tags: [[Symbol]], column: [Symbol]) -> Bool {
  alphabet.in_order(tags)
    and have_no_separator(tags)
    and table.is_of(tags)
    and table.ends_with(tags, column)
}

spec fn is_last_column(column: [Symbol], tags: [[Symbol]]) -> Bool {
  opaque
  any table: Table { is_table(table, tags, column) }
}

spec fn Rotation.turned(self, tags: [[Symbol]]) -> Rotation {
  Rotation { tag: @tag, cut: if @is_of(tags) and @cut == 0 { tags[@tag].size } else { @cut - 1 } }
}

spec fn Table.row_of(self, rotation: Rotation) -> Int {
  opaque

  claim if @rows.has(rotation) { 0 <= result < @rows.size and @rows[result] == rotation }

  @rows.find(rotation) else 0
}

proof fn rows_are_in_order(table: Table, tags: [[Symbol]], a: Rotation, b: Rotation) {
  require table.is_of(tags), a.is_of(tags), b.is_of(tags), a.is_before(b, tags)
  claim 0 <= table.row_of(a) < table.row_of(b) < table.rows.size
}

// The order that two rows are in once they've been rotated.
spec fn turns_before(column: [Symbol], i: Int, j: Int) -> Bool {
  column.get(i) is some(a) and column.get(j) is some(b) and (a < b or (a == b and i < j))
}

proof fn symbols_sort_as_bytes(a: [Symbol], b: [Symbol], a_bytes: [u8], b_bytes: [u8]) {
  require a == a_bytes, b == b_bytes
  claim (a <= b) == (a_bytes <= b_bytes)
}

proof fn turning_keeps_order(tags: [[Symbol]], a: Rotation, b: Rotation) {
  require alphabet.in_order(tags), have_no_separator(tags), a.is_of(tags), b.is_of(tags)
  require a.last(tags) < b.last(tags) or (a.last(tags) == b.last(tags) and a.is_before(b, tags))
  claim a.turned(tags).is_before(b.turned(tags), tags)

  if b.cut == 0 {
    symbols_sort_as_bytes(tags[b.tag], tags[a.tag], b.head(tags), a.head(tags))
  }
}

spec fn turned_row(table: Table, tags: [[Symbol]], row: Int) -> Int {
  if table.rows.get(row) is some(rotation) { table.row_of(rotation.turned(tags)) } else { 0 }
}

proof fn turned_rows_are_in_order(
  table: Table,
  tags: [[Symbol]],
  column: [Symbol],
  i: Int,
  j: Int,
) {
  require is_table(table, tags, column), turns_before(column, i, j)
  claim 0 <= turned_row(table, tags, i) < turned_row(table, tags, j) < column.size

  turning_keeps_order(tags, table.rows[i], table.rows[j])
}

spec fn count_below(column: [Symbol], symbol: Int) -> Int { column.count(other => other < symbol) }

// Of the first `n` rows, those that turn before this one, or else the others.
spec fn rows_beside(column: [Symbol], row: Int, n: Int, are_before: Bool) -> List<Int> {
  claim result.all_distinct(other => other)
  claim every other in result {
    0 <= other < n and turns_before(column, other, row) == are_before
  }

  if n <= 0 { return [] }
  earlier = rows_beside(column, row, n - 1, are_before)
  if turns_before(column, n - 1, row) == are_before { earlier + [n - 1] } else { earlier }
}

proof fn sizes_beside(column: [Symbol], row: Int, n: Int) {
  require 0 <= row < column.size, 0 <= n <= column.size
  claim rows_beside(column, row, n, true).size + rows_beside(column, row, n, false).size == n
  claim rows_beside(column, row, n, true).size
    == count_below(column[..n], column[row]) + column[..min(row, n)].count_of(column[row])

  if n > 0 { sizes_beside(column, row, n - 1) }
}

// The rows that turn before this one need room above it, and the others need room below.
proof fn last_to_first(table: Table, tags: [[Symbol]], column: [Symbol], row: Int) {
  require is_table(table, tags, column), 0 <= row < column.size
  claim turned_row(table, tags, row)
    == count_below(column, column[row]) + column[..row].count_of(column[row])

  prove every i in 0..column.size {
    every j in 0..column.size {
      if turns_before(column, i, j) {
        0 <= turned_row(table, tags, i) < turned_row(table, tags, j) < column.size
      }
    }
  } by {
    turned_rows_are_in_order(table, tags, column, i, j)
  }

  turned = turned_row(table, tags, row)
  pigeonhole_in_range(
    rows_beside(column, row, column.size, true),
    other => turned_row(table, tags, other),
    0,
    turned,
  )
  pigeonhole_in_range(
    rows_beside(column, row, column.size, false),
    other => turned_row(table, tags, other),
    turned,
    column.size,
  )
  sizes_beside(column, row, column.size)
}

proof fn first_rows_are_the_tags(table: Table, tags: [[Symbol]], number: Int) {
  require table.is_of(tags), 0 <= number < tags.size
  decreases number
  claim table.row_of(Rotation { tag: number, cut: tags[number].size }) == number

  rotation = Rotation { tag: number, cut: tags[number].size }
  row = table.row_of(rotation)
  if number > 0 {
    first_rows_are_the_tags(table, tags, number - 1)
    rows_are_in_order(
      table,
      tags,
      Rotation { tag: number - 1, cut: tags[number - 1].size },
      rotation,
    )
  }

  if row > number {
    other = table.rows[number]
    prove other.is_of(tags) and other.is_before(rotation, tags)
    prove other.cut == tags[other.tag].size and other.tag < number
    first_rows_are_the_tags(table, tags, other.tag)
  }
}

proof fn separator_leads_to_its_tag(table: Table, tags: [[Symbol]], column: [Symbol], row: Int) {
  require is_table(table, tags, column), 0 <= row < column.size, column[row] == separator
  claim column[..row].count_of(separator) == table.rows[row].tag < tags.size

  last_to_first(table, tags, column, row)
  first_rows_are_the_tags(table, tags, table.rows[row].tag)
}

proof fn no_separator_is_spare(table: Table, tags: [[Symbol]], column: [Symbol], n: Int) {
  require is_table(table, tags, column), 0 <= n <= column.size
  claim column[..n].count_of(separator) <= tags.size

  if n > 0 {
    no_separator_is_spare(table, tags, column, n - 1)
    if column[n - 1] == separator { separator_leads_to_its_tag(table, tags, column, n - 1) }
  }
}

proof fn each_tag_has_a_separator(table: Table, tags: [[Symbol]], column: [Symbol]) {
  require is_table(table, tags, column)
  claim column.count_of(separator) == tags.size

  no_separator_is_spare(table, tags, column, column.size)
  if tags.size > 0 {
    whole = Rotation { tag: tags.size - 1, cut: 0 }
    separator_leads_to_its_tag(table, tags, column, table.row_of(whole))
  }
}

spec fn are_running_totals(
  first_row: [Size; symbol_count],
  column: wavelet.Sequence,
  end: Int,
) -> Bool {
  end <= symbol_count and first_row[0] == 0 and every symbol in 1..end {
    first_row[symbol] == first_row[symbol - 1] + column.count(u8(symbol - 1))
  }
}

spec fn Permuterm.has_column(self, column: [Symbol]) -> Bool {
  @last_column.holds(column) and are_running_totals(@first_row, @last_column, symbol_count)
}

proof fn one_more_below(column: [Symbol], symbol: Symbol) {
  claim count_below(column, symbol + 1) == count_below(column, symbol) + column.count_of(symbol)
}

proof fn first_row_is_right(index: Permuterm, column: [Symbol], symbol: Symbol) {
  require index.has_column(column)
  claim index.first_row[symbol] == count_below(column, symbol)

  if symbol > 0 {
    first_row_is_right(index, column, symbol - 1)
    one_more_below(column, symbol - 1)
  }
}

proof fn rotates_as_the_table(
  index: Permuterm,
  table: Table,
  tags: [[Symbol]],
  column: [Symbol],
  rotation: Rotation,
) {
  require index.has_column(column), is_table(table, tags, column), rotation.is_of(tags)

  spec row = table.row_of(rotation)
  claim 0 <= row < column.size
    and index.last_symbol(row) == rotation.last(tags)
    and index.rotated(row, 1) == table.row_of(rotation.turned(tags))

  prove table.rows.has(rotation)
  last_to_first(table, tags, column, row)
  first_row_is_right(index, column, column[row])
}

proof fn walks_back_along_the_tag(
  index: Permuterm,
  table: Table,
  tags: [[Symbol]],
  column: [Symbol],
  number: Int,
  times: Int,
) {
  require index.has_column(column),
    is_table(table, tags, column),
    0 <= number < tags.size,
    0 <= times <= tags[number].size
  decreases times

  spec rotation = Rotation { tag: number, cut: tags[number].size - times }
  spec row = index.rotated(number, times)
  claim 0 <= row < column.size
    and index.last_symbol(row) == rotation.last(tags)
    and index.rotated(number, times + 1) == table.row_of(rotation.turned(tags))

  if times == 0 {
    first_rows_are_the_tags(table, tags, number)
  } else {
    walks_back_along_the_tag(index, table, tags, column, number, times - 1)
  }

  rotates_as_the_table(index, table, tags, column, rotation)
}

proof fn tag_reads_back(
  index: Permuterm,
  table: Table,
  tags: [[Symbol]],
  column: [Symbol],
  number: Int,
) {
  require index.has_column(column), is_table(table, tags, column), 0 <= number < tags.size
  claim index.goes_round(number, tags[number])

  tag = tags[number]
  prove every times in 0..=tag.size {
    row = index.rotated(number, times)
    0 <= row < column.size
      and (times == tag.size or index.last_symbol(row) == tag[tag.size - 1 - times])
  } by {
    walks_back_along_the_tag(index, table, tags, column, number, times)
  }

  walks_back_along_the_tag(index, table, tags, column, number, tag.size)
  first_rows_are_the_tags(table, tags, number)
}

proof fn reads_back(index: Permuterm, column: [Symbol], tags: [[Symbol]]) {
  require index.has_column(column),
    is_last_column(column, tags),
    every tag in tags { tag.size <= longest_list }
  claim index.holds(tags)

  prove every table: Table {
    if is_table(table, tags, column) { index.tag_count() == tags.size }
  } by {
    each_tag_has_a_separator(table, tags, column)
  }

  prove every table: Table {
    every number, tag in tags {
      if is_table(table, tags, column) { index.goes_round(number, tag) }
    }
  } by {
    tag_reads_back(index, table, tags, column, number)
  }

  prove every number, tag in tags { index.tag(number) == tag } by { is_the_tag(index, number, tag) }
}
