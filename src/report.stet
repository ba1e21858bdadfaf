// Words the result of a lookup.
import printf
import ./alphabet
import ./counting { Count, Origin }
import ./index { Index }
import ./lookup { Candidate, Findings, SeparateLists }
import ./notation
import ./reading { Mark, Place, Reading }
import ./suggestion { Check }

pub fn write_separate_lists<E>(known: Index, lists: SeparateLists, add: fn([u8]) fails E) {
  add("No known turtle fits both readings.\n")
  add("\nThe first reading alone:\n")
  write_candidates(known, lists.first, add)
  add("\nThe second reading alone:\n")
  write_candidates(known, lists.second, add, lists.repeats)
}

// Passes the list to `add` a line at a time, since it may be long. Its count includes any turtles
// that fit too, but were listed above.
pub fn write_candidates<E>(
  known: Index,
  candidates: [Candidate],
  add: fn([u8]) fails E,
  listed_above: Size = 0,
) {
  count = candidates.size + listed_above
  if count == 0 {
    add("No known turtle fits.\n")
    return
  }

  for group in candidates.chunks_by(candidate => candidate.confusions) {
    add("{heading(group[0].confusions)}:\n")
    for candidate in group {
      name = printf.replace_control_chars(known.name(candidate.turtle))  // It may be forged.
      add("  {name}, {nesting(known, candidate)}: {candidate.tags}\n")
    }
  }

  aside = if listed_above > 0 { " ({listed_above.with_commas()} already listed above)" } else { "" }
  add("{count.with_noun("turtle fits", "turtles fit")}{aside}.\n")
}

fn heading(confusions: Int) -> Text {
  if confusions == 0 { return "Exact" }
  "With {confusions.with_noun("confused character", "confused characters")}"
}

fn nesting(known: Index, candidate: Candidate) -> Text {
  date = known.last_nested(candidate.turtle) else return "no nesting on record"
  "last nested {date}"
}

// The words that depend on whether one flipper was read or both.
data Wording { same_tags: Text, next_step: Text, tag_names: List<Text> }

const one_flipper = Wording {
  same_tags: "the same tag",
  next_step: ", so try the other flipper",
  tag_names: ["the tag"],
}

const both_flippers = Wording {
  same_tags: "the same tags",
  next_step: "",
  tag_names: ["the first tag", "the second tag"],
}

// Says what to check next, and how to give the answer. `typed` has the readings as they were typed.
pub fn advice(findings: Findings, readings: [Reading], typed: [Text]) -> Text {
  wording = if readings.size == 1 { one_flipper } else { both_flippers }
  lines: List<Text> = match findings.advice {
    :not_needed => return ""
    :all_certain => ["They have {wording.same_tags}{wording.next_step}."]
    :all_passed_over => ["Nothing that can still be read tells them apart{wording.next_step}."]
    :check(check) => {
      target = readings[check.reading]
      where_to_look(target, check.place, wording.tag_names[check.reading])
        + what_to_expect(check, findings.candidates.size, target, typed)
    }
  }

  "\n{lines.join("\n")}\n"
}

fn where_to_look(target: Reading, place: Place, tag: Str) -> List<Text> {
  count = counting.count_to(target, place)
  var lines: List<Text> = ["Check {describe_place(target, count, tag)}."]
  if reminder(target, count.origin) is some(line) { lines.push(line) }
  lines
}

fn what_to_expect(check: Check, listed: Size, target: Reading, typed: [Text]) -> List<Text> {
  codes = check.outcomes.map(remainder => notation.outcome_code(remainder.outcome))
  choices = "{codes[..codes.size - 1].join(", ")} or {codes[codes.size - 1]}"
  promise = if check.worst_case() < listed {
    "leaves at most {check.worst_case().with_noun("turtle", "turtles")}"
  } else {
    "may leave them all, as may any other character"
  }

  place = notation.place_code(target, check.place)
  [
    "It should be {choices}, and {promise}.",
    "If it's {codes[0]}, look up {with_answer(typed, check.reading, "{place}={codes[0]}")}",
    "If you can't tell, look up {with_answer(typed, check.reading, "{place}=?")}",
  ]
}

// Repeats the readings, quoted for the shell, with an answer added to one of them.
fn with_answer(typed: [Text], which: Size, answer: Str) -> Text {
  var answered = copy typed
  answered[which] += ",{answer}"
  answered.map(text => "'{text}'").join(" ")
}

fn describe_place(target: Reading, count: Count, tag: Str) -> Text {
  steps = count.steps
  match count.origin {
    :start => "{nth(steps)} from the start of {tag}"
    :end => "{nth(-steps)} from the end of {tag}"
    :part(gap) => {
      size = target.pieces[gap].marks.size
      part = name_part(target, gap)
      if steps < 0 { return "{nth(-steps)} before {part} on {tag}" }
      if steps <= size { return "{nth(steps)} of {part} on {tag}" }
      "{nth(steps - size)} after {part} on {tag}"
    }
  }
}

// The same characters may have been read elsewhere, as another piece or within one.
fn name_part(target: Reading, gap: Size) -> Text {
  spelled = spell_marks(target.pieces[gap].marks)
  is_repeated = target.pieces.count(piece => spell_marks(piece.marks).contains(spelled)) > 1
  if is_repeated { "{spelled} (after gap {gap})" } else { spelled }
}

// An answer may have turned up a character like one of the part's, and counting from that one could
// name another turtle.
fn reminder(target: Reading, origin: Origin) -> Text? {
  :part(gap) = origin else return none
  marks = target.pieces[gap].marks
  found = target.pieces.flat_map(piece => piece.answers.filter_map(answer => answer.outcome))
  if not found.any(symbol => marks.has(:seen(symbol)) or marks.has(:certain(symbol))) {
    return none
  }

  "That means the {spell_marks(marks)} in your original reading, not one that you've found since."
}

fn spell_marks(marks: [Mark]) -> Text {
  marks
    .map(mark => match mark {
      :blank => "?"
      :seen(symbol) | :certain(symbol) => alphabet.spell([symbol])
    })
    .join("")
}

fn nth(n: Int) -> Text { "the {n}{ordinal_ending(n % 100, n % 10)} character" }

table ordinal_ending(last_two_digits: Int, last_digit: Int) -> Str {
  11..=13 | _ => "th"
  _       | 1 => "st"
  _       | 2 => "nd"
  _       | 3 => "rd"
  _       | _ => "th"
}
