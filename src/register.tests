import csv
import unicode
import ./bad_row { BadRow }
import ./model
import ./reading

fn describe(text: Str) -> List<Text> {
  parse(text, model.today).map(turtle => {
    date = turtle.last_nested.map(day => "{day}") else "never"
    "{turtle.name} {date} {turtle.tags.map(tag => alphabet.spell(tag)).join("+")}"
  })
}

const header = "turtle,tag,last_nested\n"

test "a turtle's rows are merged, wherever they are" {
  rows =
    "Luna,KA18,2025-07-01\nCoral,B7,\nLuna,ka-19,2026-06-30\nLuna,KA 18,2024-08-15\nLuna,KA19,\n"
  expect describe(header + rows) == ["Coral never B7", "Luna 2026-06-30 KA18+KA19"]
}

test "a row with no tag still gives its date" {
  expect describe(header + "Luna,KA18,2025-07-01\nLuna,,2026-01-02") == ["Luna 2026-01-02 KA18"]
}

test "two turtles may have the same number" {
  expect describe(header + "A,K1,\nB,K1,") == ["A never K1", "B never K1"]
}

test "a spreadsheet's export is read" {
  text = "\u{feff}Last_Nested,Species, Tag ,Turtle\r\n2026-07-14,green, KA18 ,\"Zoë, the elder\"\r\n,,,\r\n"
  expect describe(text) == ["Zoë, the elder 2026-07-14 KA18"]
}

test "the rows after an empty one are still read" {
  empty_row = each("", ",,", " , , ")
  expect describe(header + "Luna,KA18,2025-07-01\n{empty_row}\nLuna,KA19,2026-01-02")
    == ["Luna 2026-01-02 KA18+KA19"]
}

test "ignored columns may share a name" {
  expect describe("turtle,note,tag,Note,last_nested\nLuna,,KA18,bent,") == ["Luna never KA18"]
}

test "a line of spaces is an empty row" {
  expect describe(header + "Luna,KA18,\n  \n") == ["Luna never KA18"]
}

test "any header is read if it names each of the three columns once, and refused otherwise" {
  cells = Map.of_pairs([("turtle", "Luna"), ("tag", "KA18"), ("last_nested", "2026-01-01")])
  var names = List<Text>()
  for _ in 0..5 { names.push(each("turtle", "tag", "last_nested", "note")) }
  text = "{names.join(",")}\n{names.map(name => cells.get(name) else "?").join(",")}"

  if cells.all((name, _) => names.count(other => other == name) == 1) {
    expect describe(text) == ["Luna 2026-01-01 KA18"]
  } else {
    expect parse(text, model.today) fails _
  }
}

test "an empty row of any width, anywhere, changes nothing" {
  var lines: List<Text> = [header.trim(), "Luna,KA18,", "Coral,B7,"]
  empty_row = List<Text>.filled(each(1..6), each("", " \t", "\"\"")).join(",")
  lines.insert(each(0..4), empty_row)
  expect describe(lines.join("\n")) == ["Coral never B7", "Luna never KA18"]
}

test "cells are trimmed, but a name's case counts" {
  rows = "Luna,KA18,2025-07-01\n Luna\t,\tKA19 , 2026-01-02 \nluna,B7,"
  expect describe(header + rows) == ["Luna 2026-01-02 KA18+KA19", "luna never B7"]
}

test "a difference that nobody can see doesn't make a second turtle" {
  name = each("Zoë B\u{a0}", "\u{feff}Zoë B", "Zoë B\u{200b}", "Zoë\u{a0}B", "Zoe\u{308} B")
  expect describe(header + "Zoë B,KA18,2020-01-01\n{name},WB4,2026-01-01")
    == ["Zoë B 2026-01-01 KA18+WB4"]
}

test "a zero-width space or a soft hyphen doesn't split a turtle in two" {
  expect describe(header + "Big Mama,KA2418,2019-06-01\nBig \u{200b}Mama,WB0551,2026-07-14")
    == ["Big Mama 2026-07-14 KA2418+WB0551"]
  expect describe(header + "Luna,QQA730,2020-06-01\nLuna\u{ad},QQA731,2025-08-02")
    == ["Luna 2025-08-02 QQA730+QQA731"]
}

// Each character of Unicode's first plane, which has all of its spaces.
fn common_characters() -> List<Text> {
  List.filled_by(0x10000, code => code).filter_map(code => Char.of(u32(code)).map(char => "{char}"))
}

test "no kind of blank around a cell changes what's read" {
  for blank in common_characters().filter(character => character.is_blank()) {
    text = "<turtle>,<tag>,<last_nested>\n<Luna>,<KA18>,<2026-01-01>\nLuna,WB4,<>"
    expect describe(text.replace("<", "\"{blank}").replace(">", "{blank}\""))
      == ["Luna 2026-01-01 KA18+WB4"]
  }
}

const invisibles: List<Text> = ["\u{200b}", "\u{2060}", "\u{feff}", "\u{ad}"]

// The text with `extra` put in, at each place where it can go.
fn insertions(text: Str, extra: Str) -> List<Text> {
  chars = text.chars.map(char => "{char}")
  List.filled_by(chars.size + 1, at => chars[..at].join("") + extra + chars[at..].join(""))
}

// The turtles of a register, or else why it's refused.
fn verdict(text: Str) -> Text {
  turtles = describe(text) catch e { return "{e}" }
  turtles.join("\n")
}

test "invisible characters anywhere in a name or a tag change nothing, in a good row or a bad one" {
  name = each("Zoë B", "\t Zoe\u{308}  B\u{200d} ", "A\tB", "-", " ", "")
  tag = each("K1", "\tw-4 \t", "A".repeat(32), "A".repeat(33), "K\t1", "")
  date = each("2026-01-01", "")
  above = header + "Zoë B,K1,2020-01-01\n"
  usual = verdict("{above}{name},{tag},{date}")
  for extra in invisibles + [invisibles.join("")] {
    for cells in insertions("{name},{tag}", extra) {
      expect (cells, verdict("{above}{cells},{date}")) == (cells, usual)
    }
  }
}

test "a soft hyphen leaves a row of any width empty, but only as its name or tag" {
  width = each(1..=5)
  column = each(0..width)
  row = List<Text>.filled_by(width, at => if at == column { "\u{ad}" } else { "" }).join(",")
  expect refused_line("tag,notes,turtle,last_nested\n{row}\nK1,,Luna,")
    == if column is 0 | 2 { none } else { 2 }
}

test "a name is the same however its spaces and accents are encoded, and loses nothing else" {
  for character in common_characters() {
    if character.chars.any(char => char == '"' or char.is_unsafe_to_print()) { continue }
    is_spacing = invisibles.has(character) or character.chars.all(char => char.is_space())
    usual = if is_spacing { " " } else { unicode.nfc(character) }
    rows = "\"A {character}Z\",K1,\n\"A {unicode.nfd(usual)}Z\",K2,"
    expect describe(header + rows) == ["A {usual.trim()}Z never K1+K2"]
  }
}

test "a name needs a letter or a digit, which may be of any script" {
  for character in common_characters() + ["𠮷", "𝟕", "🐢"] {
    cell = character.replace("\"", "\"\"")
    is_name = character.chars.all(char => unicode.category(char).label[0] is 'L' | 'N')
    for name in [cell, "{cell} {cell}", "({cell})"] {
      expect (name, refused_line(header + "Luna,K1,\n\"{name}\",K2,"))
        == (name, if is_name { none } else { 3 })
    }
  }
}

test "a mark that stands for a name is refused, whatever else its row has" {
  mark = each(`""""`, "”", "''", "-", "\u{3003}", "?", "...")
  rest = each("K2,", ",2026-01-01", ",")
  expect parse(header + "17,K1,\n海,K1,\n{mark},{rest}", model.today) fails BadRow {
    line: 4,
    problem: :no_name,
  }
}

test "a bad row is refused, with its line" {
  expect parse("turtle,tag\nLuna,KA18", model.today) fails BadRow {
    line: 1,
    problem: :missing_column,
  }

  expect parse("", model.today) fails BadRow { line: 1, problem: :missing_column }
  expect parse(header + "A,K1,\n ,K2,", model.today) fails BadRow { line: 3, problem: :no_name }
  expect parse(header + "\"A\nB\",K1,", model.today) fails BadRow { line: 2, problem: :bad_name }
  expect parse(header + "A,K?1,", model.today) fails BadRow { line: 2, problem: :bad_tag }
  expect parse(header + "A,K1,2026-02-30", model.today) fails BadRow { line: 2, problem: :bad_date }
  expect parse(header + "A,K1", model.today) fails csv.ParseError {
    line: 2,
    kind: :wrong_cell_count,
  }

  expect parse(header + "A,K1,,K2", model.today) fails csv.ParseError {
    line: 2,
    kind: :wrong_cell_count,
  }

  expect parse("turtle,tag,Tag,last_nested", model.today) fails csv.ParseError {
    line: 1,
    kind: :duplicate_column,
  }
}

const spaces_and_dashes = " \u{a0}\u{1680}\u{202f}\u{205f}\u{3000}"
  + "\u{2000}\u{2001}\u{2002}\u{2003}\u{2004}\u{2005}\u{2006}\u{2007}\u{2008}\u{2009}\u{200a}"
  + "-\u{2010}\u{2011}\u{2012}\u{2013}\u{2014}\u{2015}\u{2212}"

test "within a tag, any space or dash is dropped, and only letters and digits are kept" {
  for character in common_characters() {
    text = header + "Luna,\"KA{character.replace("\"", "\"\"")}18\","
    if spaces_and_dashes.contains(character) or invisibles.has(character) {
      expect (character, verdict(text)) == (character, "Luna never KA18")
    } else if character[0].is_letter() or character[0].is_digit() {
      expect verdict(text) == "Luna never KA{character.upper_ascii()}18"
    } else {
      expect parse(text, model.today) fails BadRow { line: 2, problem: :bad_tag }
    }
  }
}

test "what's dropped from a tag is still refused in a reading" {
  for char in (spaces_and_dashes + invisibles.join("")).chars {
    for text in insertions("KA18", "{char}") { expect reading.parse(text) fails :bad_character }
  }
}

test "a tag's spaces and dashes don't count toward its limit" {
  size = each(1..40)
  text = header + "Luna,{"A{each("", "-", " - ", "\u{a0}\u{2013}", "\u{2212}")}".repeat(size)},"
  if size <= 32 {
    expect describe(text) == ["Luna never {"A".repeat(size)}"]
  } else {
    expect parse(text, model.today) fails BadRow { line: 2, problem: :long_tag }
  }
}

fn refused_line(text: Str) -> Int? {
  _ = parse(text, model.today) catch e {
    return match e {
      BadRow(row) => row.line
      csv.ParseError(malformed) => malformed.line
    }
  }

  none
}

// The last `width` of these cells, moved `turn` places to the left. Bit n of `dittos` puts a ditto
// mark in column n.
fn row_text(cells: [Text], width: Size, turn: Size, dittos: Int = 0) -> Text {
  kept = cells.last_items(width)
  List<Text>
    .filled_by(width, n => if ((dittos >> n) & 1) == 1 { "\"" } else { kept[(n + turn) % width] })
    .join(",")
}

test "wherever ditto marks are, every row is read or the first row with one is refused" {
  width = each(3..=6)
  turn = each(0, 2, width - 3)
  line_end = each("\n", "\r\n")
  note = each("calm", "\"green, large\"", "\"north\nend\"")
  between = each("", "\n", row_text(["", "", note, "Bea", "K2", ""], width, turn) + "\n")
  headings = row_text(["beach", "by", "notes", "turtle", "tag", "last_nested"], width, turn)

  for first in 0..(1 << width) {
    for last in 0..(1 << width) {
      above =
        "{headings}\n{row_text(["", note, "", "Ada", "K1", ""], width, turn, first)}\n{between}"
      text = (above + row_text(["", "", "", "Cleo", "K3", ""], width, turn, last)).replace(
        "\n",
        line_end,
      )
      if first == 0 and last == 0 {
        written: List<Text> = ["Ada never K1", "Bea never K2", "Cleo never K3"]
        expect describe(text) == written.filter(turtle => text.contains(turtle.cut(' ').0))
      } else {
        expect (text, refused_line(text))
          == (text, if first != 0 { 2 } else { above.count("\n") + 1 })
      }
    }
  }
}

test "any cell is refused for a line break with a row's commas, and other notes are read" {
  width = each(4..=6)
  commas = ",".repeat(each(width - 2, width - 1, width))
  line_break = each("", "\n", "\r\n", "\r")
  cell = each("{line_break}{commas}", "{commas}{line_break}", "a{commas}{line_break}b")
  headings: List<Text> = ["turtle", "tag", "last_nested", "notes", "beach", "by"]
  luna: List<Text> = ["Luna", "KA18", "", "", "", ""]
  var rows: List<List<Text>> = [headings[..width], luna[..width]]
  (row, column) = (each(0, 1), each(0..width))
  rows[row][column] = "\"{cell}\""
  text = rows.map(cells => cells.join(",")).join("\n")

  if not line_break.is_empty() and commas.size >= width - 1 {
    expect parse(text, model.today) fails BadRow { line, problem }
      and line == row + 1
      and problem.message().starts_with("a quote may have swallowed rows")
  } else if column >= 3 {
    expect describe(text) == ["Luna never KA18"]
  }
}

test "ditto marks in several columns are refused, though no one cell gets a row's commas" {
  text = """
    turtle,tag,last_nested,beach,observer,notes
    Luna,KA2418,2026-07-14,north,Ann,calm
    Coral,KA3718,2025-08-02,",","
    Pebble,KA5518,2026-08-20,",","
    """
  expect parse(text, model.today) fails BadRow { line: 3, problem: :swallowed_rows }
}

test "the commas of real notes aren't added together" {
  first = each("a, b, c,\nd", "a, b, c, d, e, f", "\n", "\na, b,\n", ",a,b,", "a, b, c,\n")
  second = each("a, b, c,\nd", "a, b, c, d, e, f", "\na, b, c, d")
  expect describe("turtle,tag,last_nested,beach,notes\nLuna,KA18,,\"{first}\",\"{second}\"")
    == ["Luna never KA18"]
}
