// The compressed permuterm index, after Ferragina and Venturini.
//
// Picture a sorted table with a row for every rotation of every tag, where $ is the separator. The
// tag KA18 has the rows $KA18, 8$KA1, 18$KA, A18$K and KA18$. A tag fits K*8 only if one of its
// rows begins with 8$K, so a gap in the middle becomes a search for a prefix.
//
// Only the table's last column is stored, which is the tags' Burrows-Wheeler transform. The nth
// row that ends with a symbol, rotated right by one, is the nth row that begins with it, and that's
// enough to search the table and to spell its tags. The first rows begin with $, so row n is tag n.
import cursor { Cursor }
import ./alphabet { Symbol, SymbolSet, Tag, separator, symbol_count }
import ./damage { Damaged }
import ./wavelet

// A tag may be repeated, and each copy then has a number and rows of its own.
pub fn write(tags: [[Symbol]], edit out: List<u8>) {
  require tags.is_sorted()

  wavelet.write(last_column(tags), edit out)
}

// Rows are compared as if they repeated forever, so each has its whole tag after the $. The tags
// are already in order, so it's enough to sort, stably, by what comes before the $.
fn last_column(tags: [[Symbol]]) -> List<Symbol> {
  var text: List<u8> = [separator]
  for tag in tags {
    text.extend(tag)
    text.push(separator)
  }

  // Sorting the rotations for one first symbol at a time takes a fraction of the memory.
  var starts = List.filled(symbol_count, List<Size>())
  for start in 1..text.size { starts[text[start]].push(start) }

  var column = List<Symbol>()
  for edit group in starts {
    group.sort_by(start => text[start..].cut(separator).0)
    for start in group { column.push(text[start - 1]) }
  }

  column
}

pub type Permuterm {
  last_column: wavelet.Sequence,
  first_row: [Size; symbol_count],  // Where the rows that begin with each symbol start.
}

pub fn read(edit input: Cursor) -> Permuterm {
  last_column = wavelet.read(edit input)
  var first_row: [Size; symbol_count] = [0; symbol_count]
  for symbol in 1..symbol_count {
    first_row[symbol] = first_row[symbol - 1] + last_column.count(u8(symbol - 1))
  }

  Permuterm { last_column, first_row }
}

pub fn Permuterm.tag_count(self) -> Size { @last_column.count(separator) }

// The rows start..end.
pub data Rows { start: Size, end: Size }

// Returns the rows that begin with the prefix, which has a choice of symbols at each position. The
// ranges don't overlap. A prefix that's longer than a row goes round it again.
pub fn Permuterm.search(self, prefix: [SymbolSet]) -> List<Rows> {
  var found: List<Rows> = [Rows { start: 0, end: @last_column.size() }]
  for wanted in reverse prefix {
    var ranks = List<wavelet.Ranks>()
    for rows in found {
      @last_column.add_symbols_in(rows.start, rows.end, wanted, edit ranks)
    }

    found = ranks.map(each_one => @rows_with(each_one))
  }

  found
}

fn Permuterm.rows_with(self, ranks: wavelet.Ranks) -> Rows {
  Rows { start: @first_row[ranks.symbol] + ranks.low, end: @first_row[ranks.symbol] + ranks.high }
}

// The next two functions take many rows at once, which is several times faster than one by one
// (see `Sequence.symbols_at`). This many keep the memory busy, and still fit in the cache.
pub const batch_size = 256

// Rotates each row right, again and again, for as long as `go_on` returns true. That's given the
// row's index in `rows`, the symbol that has just moved to the front, and the row that results.
inline fn Permuterm.rotate_while(self, rows: [Size], go_on: fn(Size, Symbol, Size) -> Bool) {
  var lanes = List<Size>.filled_by(rows.size, lane => lane), current = copy rows
  var next_lanes = List<Size>(), next_rows = List<Size>()
  while not current.is_empty() {
    for i, (symbol, rank) in @last_column.symbols_at(current) {
      row = @first_row[symbol] + rank
      if go_on(lanes[i], symbol, row) {
        next_lanes.push(lanes[i])
        next_rows.push(row)
      }
    }

    swap(edit lanes, edit next_lanes)
    swap(edit current, edit next_rows)
    next_lanes.clear()
    next_rows.clear()
  }
}

// Returns, for each row, the number of the tag that it's a rotation of.
pub fn Permuterm.tag_numbers(self, rows: [Size]) -> List<Size> {
  // A search for the start of a tag finds rows that begin with $, which are their own numbers.
  var numbers = copy rows
  if rows.all(row => row < @tag_count()) { return numbers }

  // Rotating permutes the rows, so even in a forged index each walk comes back round.
  @rotate_while(rows, (lane, symbol, row) => {
    numbers[lane] = row
    symbol != separator and row != rows[lane]
  })

  if numbers.any(number => number >= @tag_count()) { fail Damaged {} }
  numbers
}

pub fn Permuterm.tags(self, numbers: [Size]) -> List<Tag> {
  require numbers.all(number => number < @tag_count())

  var tags = List.filled(numbers.size, Tag())
  @rotate_while(numbers, (lane, symbol, _) => {
    if symbol != separator { tags[lane].push(symbol) }
    symbol != separator
  })

  for edit tag in tags { tag.reverse() }
  tags
}
