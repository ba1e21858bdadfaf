// Reads a register's CSV text: its header, and then a row at a time.
import csv
import time
import ./alphabet { Tag }
import ./bad_row { BadRow }
import ./cells
import ./dittos

pub type Sheet { reader: csv.Reader, columns: Columns }

// Where the cells that matter are in a row, and how many cells a row has.
data Columns { name: Size, tag: Size, date: Size, count: Size }

// What one row says. The tag is empty if the row only records a nest.
pub data Sighting { name: Text, tag: Tag, nested: time.Date? }

pub fn Sheet.new(text: Str) -> Sheet {
  var reader = csv.reader(text, ',')
  columns = read_header(edit reader)
  Sheet { reader, columns }
}

// Skips the empty rows that spreadsheets and editors leave. Returns false at the end.
pub fn Sheet.next_row(edit self) -> Bool {
  while advance(edit @reader) {
    if every column in 0..@reader.row.size { @trimmed(column).is_empty() } { continue }

    refuse_swallowed_rows(@reader, @columns.count)
    if @reader.row.size != @columns.count {
      fail csv.ParseError { line: @reader.line, kind: :wrong_cell_count }
    }

    return true
  }

  false
}

// Reads the row that `next_row` stopped at.
pub fn Sheet.parse_row(self, today: time.Date) -> Sighting {
  (Sighting {
    name: cells.parse_name(@trimmed(@columns.name)),
    tag: cells.parse_tag(@trimmed(@columns.tag)),
    nested: cells.parse_date(@trimmed(@columns.date), today),
  }) catch problem {
    fail BadRow { line: @reader.line, problem }
  }
}

fn Sheet.trimmed(self, column: Size) -> Str {
  cell = @reader.row[column]
  is_name_or_tag = column == @columns.name or column == @columns.tag
  if is_name_or_tag { cells.trim_name_or_tag(cell) } else { cells.trim(cell) }
}

// The header is the first row that isn't empty. `csv.named_reader` would refuse a repeated heading
// even on columns that are ignored.
fn read_header(edit reader: csv.Reader) -> Columns {
  while advance(edit reader) {
    headings = reader.row.map(cell => cells.trim(cell).lower_ascii())
    if headings.all(heading => heading.is_empty()) { continue }

    refuse_swallowed_rows(reader, headings.size)
    return Columns {
      name: find_column(headings, "turtle", reader.line),
      tag: find_column(headings, "tag", reader.line),
      date: find_column(headings, "last_nested", reader.line),
      count: headings.size,
    }
  }

  fail BadRow { line: 1, problem: :missing_column }
}

fn find_column(headings: [Text], name: Text, line: Size) -> Size {
  column = headings.find(name) else fail BadRow { line, problem: :missing_column }
  if headings[column + 1..].has(name) { fail csv.ParseError { line, kind: :duplicate_column } }
  column
}

// A quote that runs on may only break the CSV on a later line, so that failure names both lines.
fn advance(edit reader: csv.Reader) -> Bool {
  reader.next() catch malformed {
    if malformed.line == reader.line { fail malformed }
    fail BadRow { line: reader.line, problem: :runaway_quote(malformed) }
  }
}

fn refuse_swallowed_rows(reader: csv.Reader, column_count: Size) {
  if dittos.may_have_swallowed_rows(reader.row, column_count) {
    fail BadRow { line: reader.line, problem: :swallowed_rows }
  }
}
