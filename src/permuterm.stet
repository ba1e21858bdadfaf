// The compressed permuterm index, after Ferragina and Venturini.
//
// Picture a sorted table with a row for every rotation of every tag, where $ is the separator. The
// tag KA18 has the rows $KA18, 8$KA1, 18$KA, A18$K and KA18$. A tag fits K*8 only if one of its
// rows begins with 8$K, so a gap in the middle becomes a search for a prefix.
//
// Only the table's last column is stored, which is the tags' Burrows-Wheeler transform. The nth
// row that ends with a symbol, rotated right by one, is the nth row that begins with it, and that's
// enough to search the table and to spell its tags. The first rows begin with $, so row n is tag n.
part proofs/permuterm, proofs/permuterm_saved, proofs/permuterm_table

import cursor { Cursor }
import ./alphabet { Symbol, SymbolSet, Tag, separator, symbol_count }
import ./damage { Damaged }
import ./wavelet

// `part` is the saved form of these tags.
pub spec fn is_saved(part: [u8], tags: [[Symbol]]) -> Bool {
  opaque
  any column: List<Symbol> {
    is_last_column(column, tags) and wavelet.is_saved(part, column)
  }
}

// A tag may be repeated, and each copy then has a number and rows of its own.
pub fn write(tags: [[Symbol]], edit out: List<u8>) {
  require tags.is_sorted()
  claim out.starts_with(old out)
  claim if have_no_separator(tags) { is_saved(out[old out.size..], tags) }

  column = last_column(tags)
  prove alphabet.in_order(tags)
  wavelet.write(column, edit out)
}

// Rows are compared as if they repeated forever, so each has its whole tag after the $. The tags
// are already in order, so it's enough to sort, stably, by what comes before the $.
fn last_column(tags: [[Symbol]]) -> List<Symbol> {
  claim if have_no_separator(tags) {
    any table: Table { table.is_of(tags) and table.ends_with(tags, result) }
  }

  text = joined(tags)
  spec rotations = rotations_of(tags, tags.size)

  // Sorting the rotations for one first symbol at a time takes a fraction of the memory.
  var groups = starts_by_symbol(text), column = List<Symbol>()
  spec var order = List<Size>()
  for symbol in 0..symbol_count {
    // `order` has where each row so far starts in the text.
    invariant is_sorted_below(order, text, symbol) and is_column(column, text, order)

    spec unsorted = groups[symbol]
    sort_by_suffix(edit groups[symbol], text)
    add_last_symbols(edit column, text, groups[symbol])
    proof one_more_group(order, unsorted, groups[symbol], text, symbol)
    spec order = order + groups[symbol]
  }

  proof if have_no_separator(tags) { order_gives_the_table(tags, text, rotations, order, column) }
  column
}

// A rotation starts at each position of this but the first.
fn joined(tags: [[Symbol]]) -> List<u8> {
  claim starts_each(result, tags, rotations_of(tags, tags.size))

  var text: List<u8> = [separator]
  for tag in tags {
    text.extend(tag)
    text.push(separator)
  }

  text
}

fn starts_by_symbol(text: [u8]) -> List<List<Size>> {
  claim result.size == symbol_count
  claim every symbol, group in result { is_group(group, text, symbol, text.size) }
  claim every start in 1..text.size { text[start] < symbol_count }

  var groups = List.filled(symbol_count, List<Size>())
  for start in 1..text.size {
    invariant every symbol, group in groups { is_group(group, text, symbol, start) }

    groups[text[start]].push(start)
  }

  groups
}

fn sort_by_suffix(edit starts: List<Size>, text: [u8]) {
  proved require are_rising(starts) and every start in starts { start < text.size }
  claim is_permutation(starts, old starts) and is_by_suffix(starts, text)

  starts.sort_by(start => text[start..].cut(separator).0)
}

fn add_last_symbols(edit column: List<Symbol>, text: [u8], starts: [Size]) {
  claim (old column).is_prefix_of(column) and is_column(column[old column.size..], text, starts)

  for start in starts { column.push(text[start - 1]) }
}

pub spec fn have_no_separator(tags: [[Symbol]]) -> Bool {
  every tag in tags { not tag.has(separator) }
}

pub type Permuterm {
  last_column: wavelet.Sequence,
  first_row: [Size; symbol_count],  // Where the rows that begin with each symbol start.
}
  claim every symbol in 1..symbol_count { @first_row[symbol] >= @last_column.count(separator) }

pub spec fn Permuterm.holds(self, tags: [[Symbol]]) -> Bool {
  @is_whole() and @tag_count() == tags.size and every number, tag in tags { @tag(number) == tag }
}

pub fn read(edit input: Cursor) -> Permuterm {
  claim every part: List<u8> {
    every tags: List<Tag> {
      if is_saved(part, tags) and (old input.rest).starts_with(part) {
        succeeds and result.holds(tags) and old input.rest == part + input.rest
      }
    }
  }

  last_column = wavelet.read(edit input)
  var first_row: [Size; symbol_count] = [0; symbol_count]
  for symbol in 1..symbol_count {
    invariant every done in 1..symbol { first_row[done] >= last_column.count(separator) }

    first_row[symbol] = first_row[symbol - 1] + last_column.count(u8(symbol - 1))
  }

  index = Permuterm { last_column, first_row }
  prove every column: List<Symbol> {
    every tags: List<Tag> {
      if is_last_column(column, tags) and index.last_column.holds(column) { index.holds(tags) }
    }
  } by {
    reads_back(index, column, tags)
  }

  index
}

pub fn Permuterm.tag_count(self) -> Size { @last_column.count(separator) }

spec fn Permuterm.last_symbol(self, row: Int) -> Symbol { @last_column.at(row).0 }

// The row that this one becomes, when it's rotated right so many times.
spec fn Permuterm.rotated(self, row: Int, times: Int) -> Int {
  if times <= 0 { return row }
  (symbol, rank) = @last_column.at(@rotated(row, times - 1))
  @first_row[symbol] + max(rank, 0)
}

// No List can be longer, so this cuts no tag short.
const longest_list = 1 << 48

// The tag with this number, which is what its row ends with, back as far as a separator.
pub spec fn Permuterm.tag(self, number: Int) -> Tag {
  opaque

  claim result.size <= longest_list

  @spelled(number, 0, longest_list)
}

spec fn Permuterm.spelled(self, row: Int, skipped: Int, limit: Int) -> Tag {
  decreases limit - skipped
  claim result.size <= max(limit - skipped, 0)

  symbol = @last_symbol(@rotated(row, skipped))
  if symbol == separator or skipped >= limit {
    []
  } else {
    @spelled(row, skipped + 1, limit) + [symbol]
  }
}

// Rotating the row with this number gives the tag's symbols, last first, and then a separator, and
// leads back to that row.
spec fn Permuterm.goes_round(self, number: Int, tag: [Symbol]) -> Bool {
  @ends_with(number, tag.reversed())
    and @last_symbol(@rotated(number, tag.size)) == separator
    and @rotated(number, tag.size + 1) == number
    and every times in 0..=tag.size { 0 <= @rotated(number, times) < @last_column.size() }
}

spec fn Permuterm.ends_with(self, row: Int, last_first: [Symbol]) -> Bool {
  every times, symbol in last_first {
    symbol != separator and @last_symbol(@rotated(row, times)) == symbol
  }
}

// This is true of whatever `write` saved, though a forged index may not keep to it.
pub spec fn Permuterm.is_whole(self) -> Bool {
  opaque
  every number in 0..@tag_count() { @goes_round(number, @tag(number)) }
}

pub spec fn Permuterm.is_rotation(self, row: Int, number: Int) -> Bool {
  opaque
  0 <= number < @tag_count()
    and @goes_round(number, @tag(number))
    and any times in 0..=@tag(number).size { row == @rotated(number, times) }
}

// A rotation of the tag begins with the prefix.
pub spec fn has_prefix(tag: [Symbol], prefix: [SymbolSet]) -> Bool {
  any from in 0..=twice_round(tag).size { matches_at(twice_round(tag), from, prefix) }
}

pub spec fn twice_round(tag: [Symbol]) -> List<Symbol> { tag + [separator] + tag + [separator] }

pub spec fn matches_at(symbols: [Symbol], from: Int, prefix: [SymbolSet]) -> Bool {
  0 <= from <= symbols.size - prefix.size
    and every i, set in prefix { alphabet.has(set, symbols[from + i]) }
}

// The rows start..end.
pub data Rows { start: Size, end: Size }

pub spec fn has_row(found: [Rows], row: Int) -> Bool {
  any rows in found { rows.start <= row < rows.end }
}

// One of these rows is a rotation of the tag with this number.
pub spec fn Permuterm.leads_to(self, found: [Rows], number: Int) -> Bool {
  any row: Size { has_row(found, row) and @is_rotation(row, number) }
}

// Returns the rows that begin with the prefix, which has a choice of symbols at each position. The
// ranges don't overlap. A prefix that's longer than a row goes round it again.
pub fn Permuterm.search(self, prefix: [SymbolSet]) -> List<Rows> {
  claim every number in 0..@tag_count() {
    if @is_whole() and has_prefix(@tag(number), prefix) { @leads_to(result, number) }
  }

  var found: List<Rows> = [Rows { start: 0, end: @last_column.size() }]
  for at, wanted in reverse prefix {
    // The search goes backward, so it has matched the prefix from `at` on.
    invariant has_every_match(self, prefix[at..], found)

    spec before = found
    found = @preceded_by(wanted, found)
    proof one_more_is_matched(self, prefix[at..], before, found)
  }

  proof matches_lead_to_tags(self, prefix, found)
  found
}

// Keeps the rows that end with a wanted symbol, and rotates them right.
fn Permuterm.preceded_by(self, wanted: SymbolSet, found: [Rows]) -> List<Rows> {
  claim has_rotated_rows(self, wanted, found, result)

  var ranks = List<wavelet.Ranks>()
  for rows in found {
    @last_column.add_symbols_in(rows.start, rows.end, wanted, edit ranks)
  }

  ranks.map(range => Rows {
    start: @first_row[range.symbol] + range.low,
    end: @first_row[range.symbol] + range.high,
  })
}

// The functions below take many rows at once, which is several times faster than one by one (see
// `Sequence.symbols_at`). This many keep the memory busy, and still fit in the cache.
pub const batch_size = 256

// A row that's being rotated again and again. `lane` says which of the caller's rows it began as,
// and `symbol` is the one that has just moved to the front.
data Walk { lane: Size, row: Size, symbol: Symbol = separator }

fn walks_from(rows: [Size]) -> List<Walk> {
  claim result.size == rows.size
  claim every lane, row in rows { result[lane] == Walk { lane, row } }

  List.filled_by(rows.size, lane => Walk { lane, row: rows[lane] })
}

fn Permuterm.rotate(self, walks: [Walk]) -> List<Walk> {
  claim are_rotated(self, walks, result)

  ends = @last_column.symbols_at(walks.map(walk => walk.row))
  List.filled_by(walks.size, i => {
    (symbol, rank) = ends[i]
    Walk { lane: walks[i].lane, row: @first_row[symbol] + rank, symbol }
  })
}

// Returns, for each row, the number of the tag that it's a rotation of.
pub fn Permuterm.tag_numbers(self, rows: [Size]) -> List<Size> {
  claim if succeeds {
    result.size == rows.size and every lane, row in rows {
      every number: Size {
        if @is_rotation(row, number) { result[lane] == number }
      }
    }
  }

  // A search for the start of a tag finds rows that begin with $, which are their own numbers.
  var numbers = copy rows
  proof first_rows_are_numbers(self)
  if rows.all(row => row < @tag_count()) { return numbers }

  var walks = walks_from(rows)
  while not walks.is_empty() {
    invariant are_numbers_so_far(self, rows, numbers) and stay_on_their_tags(self, rows, walks)

    spec before = walks
    walks = @rotate(walks)
    proof rotating_stays_on_a_tag(self, rows, before, walks)
    for walk in walks { numbers[walk.lane] = walk.row }

    // Rotating permutes the rows, so even in a forged index each walk comes back round.
    walks.retain(walk => walk.symbol != separator and walk.row != rows[walk.lane])
  }

  if numbers.any(number => number >= @tag_count()) { fail Damaged {} }
  numbers
}

pub fn Permuterm.tags(self, numbers: [Size]) -> List<Tag> {
  require numbers.all(number => number < @tag_count())
  claim result.size == numbers.size
    and every lane, number in numbers { result[lane] == @tag(number) }

  var tags = List.filled(numbers.size, Tag()), walks = walks_from(numbers)
  while not walks.is_empty() {
    invariant are_being_spelled(self, numbers, tags, walks)

    spec (tags_before, walks_before) = (tags, walks)
    walks = @rotate(walks)
    spec rotated = walks
    walks.retain(walk => walk.symbol != separator)
    add_symbols(edit tags, walks)
    proof one_more_is_spelled(self, numbers, tags_before, tags, walks_before, rotated, walks)
  }

  spec last_first = tags
  for at, edit tag in tags {
    invariant every lane, number in numbers {
      tags[lane] == if lane < at { @tag(number) } else { last_first[lane] }
    }

    tag.reverse()
    proof is_the_tag(self, numbers[at], tag)
  }

  tags
}

fn add_symbols(edit tags: [Tag], walks: [Walk]) {
  proved require walks.all_distinct(walk => walk.lane)
  claim have_grown(old tags, tags, walks)

  for walk in walks { tags[walk.lane].push(walk.symbol) }
}
