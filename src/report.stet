// Words the result of a lookup.
import printf
import ./alphabet
import ./index { Index }
import ./lookup { Candidate, Findings, SeparateLists }
import ./notation
import ./reading { Mark, Place, Reading }

pub fn write_separate_lists<E>(known: Index, lists: SeparateLists, add: fn([u8]) fails E) {
  add("No known turtle fits both readings.\n")
  add("\nThe first reading alone:\n")
  write_candidates(known, lists.first, add)
  add("\nThe second reading alone:\n")
  write_candidates(known, lists.second, add, lists.repeats)
}

// Passes the list to `add` a line at a time, since it may be long. Its count includes any turtles
// that fit too, but were listed above.
pub fn write_candidates<E>(
  known: Index,
  candidates: [Candidate],
  add: fn([u8]) fails E,
  listed_above: Size = 0,
) {
  count = candidates.size + listed_above
  if count == 0 {
    add("No known turtle fits.\n")
    return
  }

  for group in candidates.chunks_by(candidate => candidate.confusions) {
    add("{heading(group[0].confusions)}:\n")
    for candidate in group {
      name = printf.replace_control_chars(known.name(candidate.turtle))  // It may be forged.
      add("  {name}, {nesting(known, candidate)}: {candidate.tags}\n")
    }
  }

  aside = if listed_above > 0 { " ({listed_above.with_commas()} already listed above)" } else { "" }
  add("{count.with_noun("turtle fits", "turtles fit")}{aside}.\n")
}

fn heading(confusions: Int) -> Text {
  if confusions == 0 { return "Exact" }
  "With {confusions.with_noun("confused character", "confused characters")}"
}

fn nesting(known: Index, candidate: Candidate) -> Text {
  date = known.last_nested(candidate.turtle) else return "no nesting on record"
  "last nested {date}"
}

// Says what to check next, and how to give the answer. `typed` has the readings as they were typed.
pub fn advice(findings: Findings, readings: [Reading], typed: [Text]) -> Text {
  next_step = if readings.size == 1 { ", so try the other flipper" } else { "" }
  check = match findings.advice {
    :not_needed => return ""
    :all_certain =>
      return "\nThey have the same {if readings.size == 1 { "tag" } else { "tags" }}{next_step}.\n"
    :all_barred => return "\nNothing that can still be read tells them apart{next_step}.\n"
    :check(best) => best
  }

  target = readings[check.reading]
  tag = if readings.size == 1 {
    "the tag"
  } else if check.reading == 0 {
    "the first tag"
  } else {
    "the second tag"
  }

  codes = check.outcomes.map(remainder => notation.outcome_code(remainder.outcome))
  choices = "{codes[..codes.size - 1].join(", ")} or {codes[codes.size - 1]}"
  promise = if check.worst_case() < findings.candidates.size {
    "leaves at most {check.worst_case().with_noun("turtle", "turtles")}"
  } else {
    "may leave them all, as may any other character"
  }

  place = notation.place_code(target, check.place)
  """

    Check {describe_place(target, check.place, tag)}.{reminder(target, check.place)}
    It should be {choices}, and {promise}.
    If it's {codes[0]}, look up {with_answer(typed, check.reading, "{place}={codes[0]}")}
    If you can't tell, look up {with_answer(typed, check.reading, "{place}=?")}

    """
}

// Repeats the readings, quoted for the shell, with an answer added to one of them.
fn with_answer(typed: [Text], which: Size, answer: Str) -> Text {
  var answered = copy typed
  answered[which] += ",{answer}"
  answered.map(text => "'{text}'").join(" ")
}

fn describe_place(target: Reading, place: Place, tag: Str) -> Text {
  marks = target.pieces[place.piece].marks
  offset = place.offset
  if place.piece == 0 { return "{nth(offset + 1)} from the start of {tag}" }
  if place.piece == target.pieces.size - 1 {
    return "{nth(marks.size - offset)} from the end of {tag}"
  }

  // The same characters may have been read elsewhere, as another piece or within one.
  spelled = spell_marks(marks)
  is_repeated = target.pieces.count(piece => spell_marks(piece.marks).contains(spelled)) > 1
  piece = spelled + if is_repeated { " (after gap {place.piece})" } else { "" }
  if offset < 0 { return "{nth(-offset)} before {piece} on {tag}" }
  if offset < marks.size { return "{nth(offset + 1)} of {piece} on {tag}" }
  "{nth(offset + 1 - marks.size)} after {piece} on {tag}"
}

// An answer may have turned up a character like one of the piece's, and counting from that one
// could name another turtle. Returns a line to add to the advice if so, with the line break before
// it.
fn reminder(target: Reading, place: Place) -> Text {
  if not 0 < place.piece < target.pieces.size - 1 { return "" }

  marks = target.pieces[place.piece].marks
  found = target.pieces.flat_map(piece => piece.answers.filter_map(answer => answer.outcome))
  if not found.any(symbol => marks.has(:seen(symbol)) or marks.has(:certain(symbol))) { return "" }
  "\nThat means the {spell_marks(marks)} in your original reading, not one that you've found since."
}

fn spell_marks(marks: [Mark]) -> Text {
  marks
    .map(mark => match mark {
      :blank => "?"
      :seen(symbol) | :certain(symbol) => alphabet.spell([symbol])
    })
    .join("")
}

fn nth(n: Int) -> Text { "the {n}{ordinal_ending(n % 100, n % 10)} character" }

table ordinal_ending(last_two_digits: Int, last_digit: Int) -> Str {
  11..=13 | _ => "th"
  _       | 1 => "st"
  _       | 2 => "nd"
  _       | 3 => "rd"
  _       | _ => "th"
}
