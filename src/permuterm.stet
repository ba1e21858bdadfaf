// The compressed permuterm index, after Ferragina and Venturini.
//
// Picture a sorted table with a row for every rotation of every tag, where $ is the separator. The
// tag KA18 has the rows $KA18, 8$KA1, 18$KA, A18$K and KA18$. A tag fits K*8 only if one of its
// rows begins with 8$K, so a gap in the middle becomes a search for a prefix.
//
// Only the table's last column is stored, which is the tags' Burrows-Wheeler transform. The nth
// row that ends with a symbol, rotated right by one, is the nth row that begins with it, and that's
// enough to search the table and to spell its tags. The first rows begin with $, so row n is tag n.
import cursor { Cursor }
import ./alphabet { Symbol, SymbolSet, Tag, separator, symbol_count }
import ./damage { Damaged }
import ./wavelet

// A tag may be repeated, and each copy then has a number and rows of its own.
pub fn write(tags: [[Symbol]], edit out: List<u8>) {
  require tags.is_sorted()

  wavelet.write(last_column(tags), edit out)
}

// Rows are compared as if they repeated forever, so each has its whole tag after the $. The tags
// are already in order, so it's enough to sort, stably, by what comes before the $.
fn last_column(tags: [[Symbol]]) -> List<Symbol> {
  var text: List<u8> = [separator]
  for tag in tags {
    text.extend(tag)
    text.push(separator)
  }

  // Sorting the rotations for one first symbol at a time takes a fraction of the memory.
  var starts = List.filled(symbol_count, List<Size>())
  for start in 1..text.size { starts[text[start]].push(start) }

  var column = List<Symbol>()
  for edit group in starts {
    group.sort_by(start => text[start..].cut(separator).0)
    for start in group { column.push(text[start - 1]) }
  }

  column
}

pub type Permuterm {
  last_column: wavelet.Sequence,
  first_row: [Size; symbol_count],  // Where the rows that begin with each symbol start.
}

pub fn read(edit input: Cursor) -> Permuterm {
  last_column = wavelet.read(edit input)
  var first_row: [Size; symbol_count] = [0; symbol_count]
  for symbol in 1..symbol_count {
    first_row[symbol] = first_row[symbol - 1] + last_column.count(u8(symbol - 1))
  }

  Permuterm { last_column, first_row }
}

pub fn Permuterm.tag_count(self) -> Size { @last_column.count(separator) }

// The rows start..end.
pub data Rows { start: Size, end: Size }

// Returns the rows that begin with the prefix, which has a choice of symbols at each position. The
// ranges don't overlap. A prefix that's longer than a row goes round it again.
pub fn Permuterm.search(self, prefix: [SymbolSet]) -> List<Rows> {
  var found: List<Rows> = [Rows { start: 0, end: @last_column.size() }]
  for wanted in reverse prefix {
    var extended = List<Rows>()
    for rows in found {
      @last_column.each_symbol_in(rows.start, rows.end, wanted, (symbol, low, high) => {
        extended.push(Rows { start: @first_row[symbol] + low, end: @first_row[symbol] + high })
      })
    }

    found = extended
  }

  found
}

// Returns the row's last symbol, and the row that results from moving it to the front.
fn Permuterm.rotate(self, row: Size) -> (Symbol, Size) {
  (symbol, rank) = @last_column.symbol_and_rank(row)
  (symbol, @first_row[symbol] + rank)
}

// Returns the number of the tag that this row is a rotation of.
pub fn Permuterm.tag_number(self, row: Size) -> Size {
  var current = row
  while current >= @tag_count() {
    current = @rotate(current).1

    // Rotating permutes the rows, so even in a forged index the walk comes back round.
    if current == row { fail Damaged {} }
  }

  current
}

pub fn Permuterm.tag(self, number: Size) -> Tag {
  require number < @tag_count()

  var tag = Tag(), row = number
  loop {
    (symbol, next) = @rotate(row)
    if symbol == separator { break }
    tag.push(symbol)
    row = next
  }

  tag.reverse()
  tag
}
