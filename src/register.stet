// Reads the register of known turtles, which is a CSV file with a row for each tag or sighting.
import csv
import time
import ./alphabet { Tag, max_tag_size }
import ./bad_row { BadRow }
import ./cells
import ./dittos

// `last_nested` is none if she has never been seen to nest.
pub data Turtle { name: Text, last_nested: time.Date? = none, tags: List<Tag> = [] }

// Returns the turtles in order of name, each with her different tags in order and her latest date.
pub fn parse(text: Str, today: time.Date) -> List<Turtle> {
  claim if succeeds { result.all_distinct(turtle => turtle.name) }
  claim if succeeds {
    every turtle in result { alphabet.are_proper(turtle.tags) }
  }

  claim if succeeds { has_every_row(result) }
  claim if succeeds {
    every turtle in result { is_from_her_rows(turtle) }
  }

  claim if succeeds {
    every turtle in result { turtle.is_within_limits(today) }
  }

  var turtles = merge_rows(text, today)
  spec merged = turtles

  // Each tag came from a row, so none has a separator.
  prove every turtle in merged {
    every tag in turtle.tags { not tag.has(alphabet.separator) }
  }

  for at, edit turtle in turtles {
    invariant turtles.size == merged.size
    invariant every i in 0..at { is_tidied(turtles[i], merged[i]) }
    invariant every i in at..turtles.size { turtles[i] == merged[i] }

    drop_repeats(edit turtle.tags)
  }

  prove every turtle in turtles { alphabet.are_proper(turtle.tags) }
  prove every turtle in turtles { turtle.is_within_limits(today) }
  turtles.sort_by(turtle => turtle.name[..])
  turtles
}

// For each row that was read, the turtle of that name has its tag, and its date or a later one.
spec fn has_every_row(turtles: [Turtle]) -> Bool {
  every parse_row returned row {
    any turtle in turtles { turtle.covers(row) }
  }
}

spec fn Turtle.covers(self, row: Sighting) -> Bool {
  @name == row.name
    and (row.tag.is_empty() or @tags.has(row.tag))
    and if row.nested is some(date) { @last_nested is some(latest) and date <= latest }
}

// Her date, and each of her tags, is from a row that has her name.
spec fn is_from_her_rows(turtle: Turtle) -> Bool {
  (any parse_row returned row { row.name == turtle.name and row.nested == turtle.last_nested })
    and every tag in turtle.tags {
      any parse_row returned row { row.name == turtle.name and row.tag == tag }
    }
}

spec fn Turtle.is_within_limits(self, today: time.Date) -> Bool {
  is_by_tomorrow(@last_nested, today) and every tag in @tags { tag.size <= max_tag_size }
}

fn merge_rows(text: Str, today: time.Date) -> List<Turtle> {
  claim if succeeds { result.all_distinct(turtle => turtle.name) }
  claim if succeeds { has_every_row(result) }
  claim if succeeds {
    every turtle in result { is_from_her_rows(turtle) }
  }

  claim every parse_row returned row { row.is_allowed(today) }

  var rows = csv.reader(text, ',')
  columns = read_header(edit rows)
  var turtles = List<Turtle>(), positions = Map<Text, Size>()
  while next_row(edit rows, [columns.name, columns.tag]) {
    invariant every i, turtle in turtles { positions.get(turtle.name) == i }
    invariant every name, i in positions { i < turtles.size and turtles[i].name == name }
    invariant has_every_row(turtles)
    invariant every turtle in turtles { is_from_her_rows(turtle) }
    invariant every parse_row returned row { row.is_allowed(today) }

    refuse_swallowed_rows(rows, columns.count)
    if rows.row.size != columns.count {
      fail csv.ParseError { line: rows.line, kind: :wrong_cell_count }
    }

    sighting = parse_row(
      rows.row[columns.name],
      rows.row[columns.tag],
      rows.row[columns.date],
      today,
    ) catch problem {
      fail BadRow { line: rows.line, problem }
    }

    position = positions.get_or_insert(sighting.name, turtles.size)
    if position == turtles.size { turtles.push(Turtle { name: sighting.name }) }
    edit turtle = turtles[position]
    turtle.last_nested = later(turtle.last_nested, sighting.nested)
    if not sighting.tag.is_empty() { turtle.tags.push(sighting.tag) }
  }

  turtles
}

// Skips the empty rows that spreadsheets and editors leave. Returns false at the end.
fn next_row(edit rows: csv.Reader, name_and_tag: [Size] = []) -> Bool {
  loop {
    has_row = rows.next() catch malformed {
      if malformed.line == rows.line { fail malformed }
      fail BadRow { line: rows.line, problem: :runaway_quote(malformed) }
    }

    if not has_row { return false }
    if not is_empty_row(rows.row, name_and_tag) { return true }
  }
}

// `name_and_tag` are the columns whose invisible characters don't count.
fn is_empty_row(row: [Text], name_and_tag: [Size]) -> Bool {
  for column, cell in row {
    text = if name_and_tag.has(column) { cells.trim_name_or_tag(cell) } else { cells.trim(cell) }
    if not text.is_empty() { return false }
  }

  true
}

fn refuse_swallowed_rows(rows: csv.Reader, column_count: Size) {
  if dittos.may_have_swallowed_rows(rows.row, column_count) {
    fail BadRow { line: rows.line, problem: :swallowed_rows }
  }
}

// Where the cells that matter are in a row, and how many cells a row has.
data Columns { name: Size, tag: Size, date: Size, count: Size }

// `csv.named_reader` would refuse a repeated heading even on columns that are ignored.
fn read_header(edit rows: csv.Reader) -> Columns {
  if not next_row(edit rows) { fail BadRow { line: 1, problem: :missing_column } }
  refuse_swallowed_rows(rows, rows.row.size)

  headings = rows.row.map(cell => cells.trim(cell).lower_ascii())
  Columns {
    name: find_column(headings, "turtle", rows.line),
    tag: find_column(headings, "tag", rows.line),
    date: find_column(headings, "last_nested", rows.line),
    count: headings.size,
  }
}

fn find_column(headings: [Text], name: Text, line: Size) -> Size {
  column = headings.find(name) else fail BadRow { line, problem: :missing_column }
  if headings[column + 1..].has(name) { fail csv.ParseError { line, kind: :duplicate_column } }
  column
}

fn drop_repeats(edit tags: List<Tag>) {
  claim alphabet.all_differ(tags)
  claim every tag in tags { (old tags).has(tag) }
  claim every tag in old tags { tags.has(tag) }

  tags.sort()
  prove alphabet.in_order(tags)
  tags.dedup()
  prove every j in 1..tags.size {
    every i in 0..j { tags[i] != tags[j] }
  } by {
    prove tags[i] <= tags[j - 1] and tags[j - 1] <= tags[j] and tags[j - 1] != tags[j]
  }
}

spec fn is_tidied(turtle: Turtle, was: Turtle) -> Bool {
  turtle.name == was.name
    and turtle.last_nested == was.last_nested
    and alphabet.all_differ(turtle.tags)
    and alphabet.are_same(turtle.tags, was.tags)
}

// The tag is empty if the row only records a nest.
data Sighting { name: Text, tag: Tag, nested: time.Date? }

spec fn Sighting.is_allowed(self, today: time.Date) -> Bool {
  not @tag.has(alphabet.separator) and @tag.size <= max_tag_size and is_by_tomorrow(@nested, today)
}

spec fn is_by_tomorrow(nested: time.Date?, today: time.Date) -> Bool {
  if nested is some(date) { date.day_number() <= today.day_number() + 1 }
}

fn parse_row(name: Str, tag: Str, date: Str, today: time.Date) -> Sighting {
  Sighting {
    name: cells.parse_name(cells.trim_name_or_tag(name)),
    tag: cells.parse_tag(cells.trim_name_or_tag(tag)),
    nested: cells.parse_date(cells.trim(date), today),
  }
}

fn later(a: time.Date?, b: time.Date?) -> time.Date? {
  if a is some(x) and b is some(y) and x < y { b } else { a else b }
}
