import ./bad_row { BadRow }
import ./model
import ./notation
import ./register { describe, header, parse, refused_line }

const invisibles: List<Text> = ["\u{200b}", "\u{2060}", "\u{feff}", "\u{ad}"]

const spaces_and_dashes = " \u{a0}\u{1680}\u{202f}\u{205f}\u{3000}"
  + "\u{2000}\u{2001}\u{2002}\u{2003}\u{2004}\u{2005}\u{2006}\u{2007}\u{2008}\u{2009}\u{200a}"
  + "-\u{2010}\u{2011}\u{2012}\u{2013}\u{2014}\u{2015}\u{2212}"

// Each character of Unicode's first plane, which has all of its spaces.
fn common_characters() -> List<Text> {
  List.filled_by(0x10000, code => code).filter_map(code => Char.of(u32(code)).map(char => "{char}"))
}

// The text with `extra` put in, at each place where it can go.
fn insertions(text: Str, extra: Str) -> List<Text> {
  chars = text.chars.map(char => "{char}")
  List.filled_by(chars.size + 1, at => chars[..at].join("") + extra + chars[at..].join(""))
}

// The turtles of a register, or else why it's refused.
fn verdict(text: Str) -> Text {
  turtles = describe(text) catch e { return "{e}" }
  turtles.join("\n")
}

test "cells are trimmed, but a name's case counts" {
  rows = "Luna,KA18,2025-07-01\n Luna\t,\tKA19 , 2026-01-02 \nluna,B7,"
  expect describe(header + rows) == ["Luna 2026-01-02 KA18+KA19", "luna never B7"]
}

test "no kind of blank around a cell changes what's read" {
  for blank in common_characters().filter(character => character.is_blank()) {
    text = "<turtle>,<tag>,<last_nested>\n<Luna>,<KA18>,<2026-01-01>\nLuna,WB4,<>"
    expect describe(text.replace("<", "\"{blank}").replace(">", "{blank}\""))
      == ["Luna 2026-01-01 KA18+WB4"]
  }
}

test "a difference that nobody can see doesn't make a second turtle" {
  name = each("Zoë B\u{a0}", "\u{feff}Zoë B", "Zoë B\u{200b}", "Zoë\u{a0}B", "Zoe\u{308} B")
  expect describe(header + "Zoë B,KA18,2020-01-01\n{name},WB4,2026-01-01")
    == ["Zoë B 2026-01-01 KA18+WB4"]
}

test "a zero-width space or a soft hyphen doesn't split a turtle in two" {
  expect describe(header + "Big Mama,KA2418,2019-06-01\nBig \u{200b}Mama,WB0551,2026-07-14")
    == ["Big Mama 2026-07-14 KA2418+WB0551"]
  expect describe(header + "Luna,QQA730,2020-06-01\nLuna\u{ad},QQA731,2025-08-02")
    == ["Luna 2025-08-02 QQA730+QQA731"]
}

test "invisible characters anywhere in a name or a tag change nothing, in a good row or a bad one" {
  name = each("Zoë B", "\t Zoe\u{308}  B\u{200d} ", "A\tB", "-", " ", "")
  tag = each("K1", "\tw-4 \t", "A".repeat(32), "A".repeat(33), "K\t1", "")
  date = each("2026-01-01", "")
  above = header + "Zoë B,K1,2020-01-01\n"
  usual = verdict("{above}{name},{tag},{date}")
  for extra in invisibles + [invisibles.join("")] {
    for cells in insertions("{name},{tag}", extra) {
      expect (cells, verdict("{above}{cells},{date}")) == (cells, usual)
    }
  }
}

test "a name is the same however its spaces and accents are encoded, and loses nothing else" {
  for character in common_characters() {
    if character.chars.any(char => char == '"' or char.is_unsafe_to_print()) { continue }
    is_spacing = invisibles.has(character) or character.chars.all(char => char.is_space())
    usual = if is_spacing { " " } else { unicode.nfc(character) }
    rows = "\"A {character}Z\",K1,\n\"A {unicode.nfd(usual)}Z\",K2,"
    expect describe(header + rows) == ["A {usual.trim()}Z never K1+K2"]
  }
}

test "a name needs a letter or a digit, which may be of any script" {
  for character in common_characters() + ["𠮷", "𝟕", "🐢"] {
    cell = character.replace("\"", "\"\"")
    is_name = character.chars.all(char => unicode.category(char).label[0] is 'L' | 'N')
    for name in [cell, "{cell} {cell}", "({cell})"] {
      expect (name, refused_line(header + "Luna,K1,\n\"{name}\",K2,"))
        == (name, if is_name { none } else { 3 })
    }
  }
}

test "a mark that stands for a name is refused, whatever else its row has" {
  mark = each(`""""`, "”", "''", "-", "\u{3003}", "?", "...")
  rest = each("K2,", ",2026-01-01", ",")
  expect parse(header + "17,K1,\n海,K1,\n{mark},{rest}", model.today) fails BadRow {
    line: 4,
    problem: :no_name,
  }
}

test "within a tag, any space or dash is dropped, and only letters and digits are kept" {
  for character in common_characters() {
    text = header + "Luna,\"KA{character.replace("\"", "\"\"")}18\","
    if spaces_and_dashes.contains(character) or invisibles.has(character) {
      expect (character, verdict(text)) == (character, "Luna never KA18")
    } else if character[0].is_letter() or character[0].is_digit() {
      expect verdict(text) == "Luna never KA{character.upper_ascii()}18"
    } else {
      expect parse(text, model.today) fails BadRow { line: 2, problem: :bad_tag }
    }
  }
}

test "what's dropped from a tag is still refused in a reading" {
  for char in (spaces_and_dashes + invisibles.join("")).chars {
    for text in insertions("KA18", "{char}") { expect notation.parse(text) fails :bad_character }
  }
}

test "a tag's spaces and dashes don't count toward its limit" {
  size = each(1..40)
  text = header + "Luna,{"A{each("", "-", " - ", "\u{a0}\u{2013}", "\u{2212}")}".repeat(size)},"
  if size <= 32 {
    expect describe(text) == ["Luna never {"A".repeat(size)}"]
  } else {
    expect parse(text, model.today) fails BadRow { line: 2, problem: :long_tag }
  }
}
