import ./model
import ./register { describe, header, parse, refused_line }

test "a spreadsheet's export is read" {
  text = "\u{feff}Last_Nested,Species, Tag ,Turtle\r\n2026-07-14,green, KA18 ,\"Zoë, the elder\"\r\n,,,\r\n"
  expect describe(text) == ["Zoë, the elder 2026-07-14 KA18"]
}

test "ignored columns may share a name" {
  expect describe("turtle,note,tag,Note,last_nested\nLuna,,KA18,bent,") == ["Luna never KA18"]
}

test "any header is read if it names each of the three columns once, and refused otherwise" {
  cells = Map.of_pairs([("turtle", "Luna"), ("tag", "KA18"), ("last_nested", "2026-01-01")])
  var names = List<Text>()
  for _ in 0..5 { names.push(each("turtle", "tag", "last_nested", "note")) }
  text = "{names.join(",")}\n{names.map(name => cells.get(name) else "?").join(",")}"

  if cells.all((name, _) => names.count(other => other == name) == 1) {
    expect describe(text) == ["Luna 2026-01-01 KA18"]
  } else {
    expect parse(text, model.today) fails _
  }
}

test "the rows after an empty one are still read" {
  empty_row = each("", ",,", " , , ")
  expect describe(header + "Luna,KA18,2025-07-01\n{empty_row}\nLuna,KA19,2026-01-02")
    == ["Luna 2026-01-02 KA18+KA19"]
}

test "a line of spaces is an empty row" {
  expect describe(header + "Luna,KA18,\n  \n") == ["Luna never KA18"]
}

test "an empty row of any width, anywhere, changes nothing" {
  var lines: List<Text> = [header.trim(), "Luna,KA18,", "Coral,B7,"]
  empty_row = List<Text>.filled(each(1..6), each("", " \t", "\"\"")).join(",")
  lines.insert(each(0..4), empty_row)
  expect describe(lines.join("\n")) == ["Coral never B7", "Luna never KA18"]
}

test "a soft hyphen leaves a row of any width empty, but only as its name or tag" {
  width = each(1..=5)
  column = each(0..width)
  row = List<Text>.filled_by(width, at => if at == column { "\u{ad}" } else { "" }).join(",")
  expect refused_line("tag,notes,turtle,last_nested\n{row}\nK1,,Luna,")
    == if column is 0 | 2 { none } else { 2 }
}

test "a bad row is refused, with its line" {
  expect parse("turtle,tag\nLuna,KA18", model.today) fails BadRow {
    line: 1,
    problem: :missing_column,
  }

  expect parse("", model.today) fails BadRow { line: 1, problem: :missing_column }
  expect parse(header + "A,K1,\n ,K2,", model.today) fails BadRow { line: 3, problem: :no_name }
  expect parse(header + "\"A\nB\",K1,", model.today) fails BadRow { line: 2, problem: :bad_name }
  expect parse(header + "A,K?1,", model.today) fails BadRow { line: 2, problem: :bad_tag }
  expect parse(header + "A,K1,2026-02-30", model.today) fails BadRow { line: 2, problem: :bad_date }
  expect parse(header + "A,K1", model.today) fails csv.ParseError {
    line: 2,
    kind: :wrong_cell_count,
  }

  expect parse(header + "A,K1,,K2", model.today) fails csv.ParseError {
    line: 2,
    kind: :wrong_cell_count,
  }

  expect parse("turtle,tag,Tag,last_nested", model.today) fails csv.ParseError {
    line: 1,
    kind: :duplicate_column,
  }
}
