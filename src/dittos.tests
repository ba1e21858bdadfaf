import ./bad_row { BadRow }
import ./model
import ./register { describe, parse, refused_line }

// The last `width` of these cells, moved `turn` places to the left. Bit n of `dittos` puts a ditto
// mark in column n.
fn row_text(cells: [Text], width: Size, turn: Size, dittos: Int = 0) -> Text {
  kept = cells.last_items(width)
  List<Text>
    .filled_by(width, n => if ((dittos >> n) & 1) == 1 { "\"" } else { kept[(n + turn) % width] })
    .join(",")
}

test "wherever ditto marks are, every row is read or the first row with one is refused" {
  width = each(3..=6)
  turn = each(0, 2, width - 3)
  line_end = each("\n", "\r\n")
  note = each("calm", "\"green, large\"", "\"north\nend\"")
  between = each("", "\n", row_text(["", "", note, "Bea", "K2", ""], width, turn) + "\n")
  headings = row_text(["beach", "by", "notes", "turtle", "tag", "last_nested"], width, turn)

  for first in 0..(1 << width) {
    for last in 0..(1 << width) {
      above =
        "{headings}\n{row_text(["", note, "", "Ada", "K1", ""], width, turn, first)}\n{between}"
      text = (above + row_text(["", "", "", "Cleo", "K3", ""], width, turn, last)).replace(
        "\n",
        line_end,
      )
      if first == 0 and last == 0 {
        written: List<Text> = ["Ada never K1", "Bea never K2", "Cleo never K3"]
        expect describe(text) == written.filter(turtle => text.contains(turtle.cut(' ').0))
      } else {
        expect (text, refused_line(text))
          == (text, if first != 0 { 2 } else { above.count("\n") + 1 })
      }
    }
  }
}

test "any cell is refused for a line break with a row's commas, and other notes are read" {
  width = each(4..=6)
  commas = ",".repeat(each(width - 2, width - 1, width))
  line_break = each("", "\n", "\r\n", "\r")
  cell = each("{line_break}{commas}", "{commas}{line_break}", "a{commas}{line_break}b")
  headings: List<Text> = ["turtle", "tag", "last_nested", "notes", "beach", "by"]
  luna: List<Text> = ["Luna", "KA18", "", "", "", ""]
  var rows: List<List<Text>> = [headings[..width], luna[..width]]
  (row, column) = (each(0, 1), each(0..width))
  rows[row][column] = "\"{cell}\""
  text = rows.map(cells => cells.join(",")).join("\n")

  if not line_break.is_empty() and commas.size >= width - 1 {
    expect parse(text, model.today) fails BadRow { line, problem }
      and line == row + 1
      and problem.message().starts_with("a quote may have swallowed rows")
  } else if column >= 3 {
    expect describe(text) == ["Luna never KA18"]
  }
}

test "ditto marks in several columns are refused, though no one cell gets a row's commas" {
  text = """
    turtle,tag,last_nested,beach,observer,notes
    Luna,KA2418,2026-07-14,north,Ann,calm
    Coral,KA3718,2025-08-02,",","
    Pebble,KA5518,2026-08-20,",","
    """
  expect parse(text, model.today) fails BadRow { line: 3, problem: :swallowed_rows }
}

test "the commas of real notes aren't added together" {
  first = each("a, b, c,\nd", "a, b, c, d, e, f", "\n", "\na, b,\n", ",a,b,", "a, b, c,\n")
  second = each("a, b, c,\nd", "a, b, c, d, e, f", "\na, b, c, d")
  expect describe("turtle,tag,last_nested,beach,notes\nLuna,KA18,,\"{first}\",\"{second}\"")
    == ["Luna never KA18"]
}
