// How a reading is typed, as in [KA]?*18,3=2, and how its places and answers are written back.
// Unlike the fitting, this is only tested.
import ./alphabet
import ./counting { Count }
import ./reading { Outcome, Piece, Place, Reading }

pub table Problem | message: Str {
  empty           | "it's empty"
  bad_character   | "use only letters, digits, ? for one unreadable character and * for a gap, with or without square brackets"
  bad_brackets    | "put square brackets in pairs, around something, and not inside others or after a comma"
  bad_answer      | "after a comma, write a place and what's there, such as 4=B, -2=7 or 8=none, or 3=? if it's worn away"
}

pub fn parse(text: Str) -> Reading {
  (pattern, answers) = text.cut(',')
  var reading = parse_pattern(pattern)
  if answers is some(list) {
    if list.has('[') or list.has(']') { fail Problem.bad_brackets }
    for answer in list.split(',') {
      (code, some(shown)) = answer.cut('=') else fail Problem.bad_answer
      count = parse_count(code) else fail Problem.bad_answer
      place = counting.place_at(reading, count) else fail Problem.bad_answer
      if shown == "?" {
        reading.mark_worn(place)
      } else {
        reading.add_answer(place, parse_outcome(shown))
      }
    }
  }

  reading
}

fn parse_pattern(text: Str) -> Reading {
  if text.is_empty() { fail Problem.empty }

  var pieces = List<Piece>(), piece = Piece {}, is_bracketed = false
  for at, byte in text.bytes {
    match byte {
      '[' if not is_bracketed and text.get(at + 1) != ']' => is_bracketed = true
      ']' if is_bracketed => is_bracketed = false
      '[' | ']' => fail Problem.bad_brackets
      '?' => {
        if is_bracketed { piece.worn.push(piece.marks.size) }
        piece.marks.push(:blank)
      }
      '*' => {
        continues_gap = piece.marks.is_empty() and pieces.size > 0  // Stars in a row are one gap.
        if not continues_gap { pieces.push(replace(edit piece, Piece {})) }
        if is_bracketed { piece.follows_worn_gap = true }
      }
      else => {
        symbol = alphabet.symbol_of(byte) else fail Problem.bad_character
        piece.marks.push(if is_bracketed { :certain(symbol) } else { :seen(symbol) })
      }
    }
  }

  if is_bracketed { fail Problem.bad_brackets }
  pieces.push(piece)
  Reading { pieces }
}

fn parse_outcome(text: Str) -> Outcome {
  if text.equals_no_case_ascii("none") { return none }
  [byte] = text.bytes else fail Problem.bad_answer
  alphabet.symbol_of(byte) else fail Problem.bad_answer
}

// 4 is the 4th character from the start of the tag, and -2 is the 2nd from its end. 1:4 is the 4th
// from where the part after gap 1 begins, and 1:-2 is the 2nd before it.
fn parse_count(code: Str) -> Count? {
  (before_colon, after_colon) = code.cut(':')
  steps = try (after_colon else before_colon).to_int()
  if steps == 0 or not -Size.largest() <= steps <= Size.largest() { return none }

  if after_colon is none {
    return Count { origin: if steps > 0 { :start } else { :end }, steps }
  }

  gap = try Size.of(try before_colon.to_int())
  Count { origin: :part(gap), steps }
}

// Writes a place as it's typed in an answer.
pub fn place_code(reading: Reading, place: Place) -> Text {
  count = counting.count_to(reading, place)
  match count.origin {
    :start | :end => "{count.steps}"
    :part(gap) => "{gap}:{count.steps}"
  }
}

pub fn outcome_code(outcome: Outcome) -> Text {
  if outcome is some(symbol) { alphabet.spell([symbol]) } else { "none" }
}
