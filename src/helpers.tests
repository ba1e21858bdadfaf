// Turns text into the program's own values, for the tests of several modules.
import ./alphabet { Symbol, Tag }
import ./notation
import ./reading { Place }

pub fn symbol(byte: u8) -> Symbol {
  if byte == '$' { return alphabet.separator }
  alphabet.symbol_of(byte) else panic("tests write only letters, digits and $")
}

pub fn symbols(text: Str) -> Tag { text.bytes.map(byte => symbol(byte)) }

// The place that an answer with this code is about.
pub fn place_of(pattern: Str, code: Str) -> Place {
  target = notation.parse("{pattern},{code}=A")
  piece = target.pieces.find_where(one => not one.answers.is_empty()) else panic("it has an answer")
  place = Place { piece, offset: target.pieces[piece].answers[0].offset }

  // A place is written as it was read, except that a reading with no gap counts from its start.
  if pattern.has('*') or not code.starts_with("-") {
    expect notation.place_code(target, place) == code
  }

  place
}
