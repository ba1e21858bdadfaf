// The tests of sheet.stet, cells.stet and dittos.stet read whole registers too, with these helpers.
import csv
import ./bad_row { BadRow }
import ./model

pub const header = "turtle,tag,last_nested\n"

// Each turtle's name, date and tags.
pub fn describe(text: Str) -> List<Text> {
  parse(text, model.today).map(turtle => {
    date = turtle.last_nested.map(day => "{day}") else "never"
    "{turtle.name} {date} {turtle.tags.map(tag => alphabet.spell(tag)).join("+")}"
  })
}

pub fn refused_line(text: Str) -> Int? {
  _ = parse(text, model.today) catch e {
    return match e {
      BadRow(row) => row.line
      csv.ParseError(malformed) => malformed.line
    }
  }

  none
}

test "a turtle's rows are merged, wherever they are" {
  rows =
    "Luna,KA18,2025-07-01\nCoral,B7,\nLuna,ka-19,2026-06-30\nLuna,KA 18,2024-08-15\nLuna,KA19,\n"
  expect describe(header + rows) == ["Coral never B7", "Luna 2026-06-30 KA18+KA19"]
}

test "a row with no tag still gives its date" {
  expect describe(header + "Luna,KA18,2025-07-01\nLuna,,2026-01-02") == ["Luna 2026-01-02 KA18"]
}

test "two turtles may have the same number" {
  expect describe(header + "A,K1,\nB,K1,") == ["A never K1", "B never K1"]
}
