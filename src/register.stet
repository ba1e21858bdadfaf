// Merges the rows of a register into turtles. There's a row for each tag or sighting, and a name is
// one animal.
import time
import ./alphabet { Tag, max_tag_size }
import ./sheet { Sheet, Sighting }

// `last_nested` is none if she has never been seen to nest.
pub data Turtle { name: Text, last_nested: time.Date? = none, tags: List<Tag> = [] }

// Returns the turtles in order of name, each with her different tags in order and her latest date.
pub fn parse(text: Str, today: time.Date) -> List<Turtle> {
  claim if succeeds { result.all_distinct(turtle => turtle.name) }
  claim if succeeds {
    every turtle in result { alphabet.are_proper(turtle.tags) }
  }

  claim if succeeds { has_every_row(result) }
  claim if succeeds {
    every turtle in result { is_from_her_rows(turtle) }
  }

  claim if succeeds {
    every turtle in result { turtle.is_within_limits(today) }
  }

  var turtles = merge_rows(text, today)
  spec merged = turtles

  // Each tag came from a row, so none has a separator.
  prove every turtle in merged {
    every tag in turtle.tags { not tag.has(alphabet.separator) }
  }

  for at, edit turtle in turtles {
    invariant every i in 0..at { is_tidied(turtles[i], merged[i]) }
    invariant every i in at..turtles.size { turtles[i] == merged[i] }

    drop_repeats(edit turtle.tags)
  }

  prove every turtle in turtles { alphabet.are_proper(turtle.tags) }
  prove every turtle in turtles { turtle.is_within_limits(today) }
  turtles.sort_by(turtle => turtle.name[..])
  turtles
}

fn merge_rows(text: Str, today: time.Date) -> List<Turtle> {
  claim if succeeds { result.all_distinct(turtle => turtle.name) }
  claim if succeeds { has_every_row(result) }
  claim if succeeds {
    every turtle in result { is_from_her_rows(turtle) }
  }

  claim every Sheet.parse_row returned row { is_allowed(row, today) }

  var rows = Sheet(text)
  var turtles = List<Turtle>(), positions = Map<Text, Size>()
  while rows.next_row() {
    invariant every i, turtle in turtles { positions.get(turtle.name) == i }
    invariant every name, i in positions { i < turtles.size and turtles[i].name == name }
    invariant has_every_row(turtles)
    invariant every turtle in turtles { is_from_her_rows(turtle) }
    invariant every Sheet.parse_row returned row { is_allowed(row, today) }

    sighting = rows.parse_row(today)
    position = positions.get_or_insert(sighting.name, turtles.size)
    if position == turtles.size { turtles.push(Turtle { name: sighting.name }) }
    edit turtle = turtles[position]
    turtle.last_nested = later(turtle.last_nested, sighting.nested)
    if not sighting.tag.is_empty() { turtle.tags.push(sighting.tag) }
  }

  turtles
}

fn later(a: time.Date?, b: time.Date?) -> time.Date? {
  if a is some(x) and b is some(y) and x < y { b } else { a else b }
}

fn drop_repeats(edit tags: List<Tag>) {
  claim alphabet.all_differ(tags)
  claim every tag in tags { (old tags).has(tag) }
  claim every tag in old tags { tags.has(tag) }

  tags.sort()
  prove alphabet.in_order(tags)
  tags.dedup()
  prove every j in 1..tags.size {
    every i in 0..j { tags[i] != tags[j] }
  } by {
    prove tags[i] <= tags[j - 1] and tags[j - 1] <= tags[j] and tags[j - 1] != tags[j]
  }
}

// For each row that was read, the turtle of that name has its tag, and its date or a later one.
spec fn has_every_row(turtles: [Turtle]) -> Bool {
  every Sheet.parse_row returned row {
    any turtle in turtles { turtle.covers(row) }
  }
}

spec fn Turtle.covers(self, row: Sighting) -> Bool {
  @name == row.name
    and (row.tag.is_empty() or @tags.has(row.tag))
    and if row.nested is some(date) { @last_nested is some(latest) and date <= latest }
}

// Her date, and each of her tags, is from a row that has her name.
spec fn is_from_her_rows(turtle: Turtle) -> Bool {
  (any Sheet.parse_row returned row {
    row.name == turtle.name and row.nested == turtle.last_nested
  })
    and every tag in turtle.tags {
      any Sheet.parse_row returned row { row.name == turtle.name and row.tag == tag }
    }
}

spec fn Turtle.is_within_limits(self, today: time.Date) -> Bool {
  is_by_tomorrow(@last_nested, today) and every tag in @tags { tag.size <= max_tag_size }
}

spec fn is_allowed(row: Sighting, today: time.Date) -> Bool {
  not row.tag.has(alphabet.separator)
    and row.tag.size <= max_tag_size
    and is_by_tomorrow(row.nested, today)
}

spec fn is_by_tomorrow(nested: time.Date?, today: time.Date) -> Bool {
  if nested is some(date) { date.day_number() <= today.day_number() + 1 }
}

spec fn is_tidied(turtle: Turtle, was: Turtle) -> Bool {
  turtle.name == was.name
    and turtle.last_nested == was.last_nested
    and alphabet.all_differ(turtle.tags)
    and alphabet.are_same(turtle.tags, was.tags)
}
