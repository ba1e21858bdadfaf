// A slow and obvious version of the spec, on plain text, and the small worlds that tests try it in.
// It shares no code with the program.
import time

// 8 looks like both 3 and B, which don't look like each other, and K looks like nothing else.
pub table Character | text: Str {
  three             | "3"
  eight             | "8"
  b                 | "B"
  k                 | "K"
}

pub type SmallTag = List<Character> where 1 <= it.size <= 5

pub fn tag_text(tag: [Character]) -> Text { tag.map(character => character.text).join("") }

pub type Token = seen(Character) | blank | gap | certain(Character) | worn_blank | worn_gap
pub type SmallReading = List<Token> where 1 <= it.size <= 6

pub fn reading_text(reading: [Token]) -> Text {
  reading
    .map(token => match token {
      :seen(character) => character.text
      :blank => "?"
      :gap => "*"
      :certain(character) => "[{character.text}]"
      :worn_blank => "[?]"
      :worn_gap => "[*]"
    })
    .join("")
    .replace("][", "")
}

// Every text of 1 to `longest` of these characters.
pub fn all_texts(characters: Str, longest: Int) -> List<Text> {
  var texts: List<Text> = [""], next = 0
  while texts[next].size < longest {
    for character in characters.chars { texts.push("{texts[next]}{character}") }
    next += 1
  }

  texts.split_off(1)
}

// Every way to put brackets around some of a pattern's characters.
pub fn bracketings(pattern: Str) -> List<Text> {
  var texts: List<Text> = [""]
  for character in pattern.chars {
    texts = texts.flat_map(text => ["{text}{character}", "{text}[{character}]".replace("][", "")])
  }

  texts
}

// A pattern without its brackets, and whether each of its characters was inside them.
data Pattern { bare: Text, is_bracketed: List<Bool> }

fn read_pattern(text: Str) -> Pattern {
  var pattern = Pattern { bare: "", is_bracketed: [] }, depth = 0
  for character in text.chars {
    match character {
      '[' => depth += 1
      ']' => depth -= 1
      else => {
        pattern.bare.push_char(character)
        pattern.is_bracketed.push(depth > 0)
      }
    }
  }

  pattern
}

const confused_pairs = "0D 0O 0Q DO DQ OQ 17 1I 2Z 38 5S 6G 8B CG EF PR UV"

pub fn are_confused(a: u8, b: u8) -> Bool {
  confused_pairs.words()
    .any(pair => (pair[0] == a and pair[1] == b) or (pair[0] == b and pair[1] == a))
}

// One way to lay a reading over a tag. `positions` has the place in the tag where each of the
// reading's characters begins.
pub data Overlay { positions: List<Int>, confusions: Int }

fn overlays(pattern: Pattern, tag: [u8], done: Int = 0, at: Int = 0) -> List<Overlay> {
  first = pattern.bare.get(done) else {
    return if at == tag.size { [Overlay { positions: [], confusions: 0 }] } else { [] }
  }

  var found = List<Overlay>()
  for next in at..=tag.size {
    if first != '*' and next != at + 1 { continue }
    is_exact = first == '*' or first == '?' or first == tag[at]
    if not is_exact and (pattern.is_bracketed[done] or not are_confused(first, tag[at])) {
      continue
    }

    for rest in overlays(pattern, tag, done + 1, next) {
      found.push(Overlay {
        positions: [at] + rest.positions,
        confusions: rest.confusions + Int(not is_exact),
      })
    }
  }

  found
}

// Where a place such as 4, -2 or 1:3 falls, when the pattern lies over the tag in this way.
fn position_of(pattern: Str, overlay: Overlay, tag: Str, place: Str) -> Int {
  (part, rest) = place.cut(':')
  count = (rest else part).to_int() else panic("tests write valid places")
  var origin = if count > 0 { 0 } else { tag.size }
  if rest is not none {
    origin = overlay.positions[middle_starts(pattern)[(part.to_int() else 0) - 1]]
  }

  origin + if count > 0 { count - 1 } else { count }
}

fn look(pattern: Str, overlay: Overlay, tag: Str, place: Str) -> Text {
  position = position_of(pattern, overlay, tag, place)
  if 0 <= position < tag.size { tag[position..position + 1] } else { "none" }
}

pub fn look_from_an_end(tag: Str, place: Str) -> Text {
  look("*", Overlay { positions: [0], confusions: 0 }, tag, place)
}

// Where each part of the pattern that has a gap on both sides begins.
pub fn middle_starts(pattern: Str) -> List<Int> {
  List
    .filled_by(pattern.size, i => i)
    .filter(i => i > 0 and pattern[i - 1] == '*' and pattern[i] != '*' and pattern[i..].has('*'))
}

// Every way that the tag fits the reading and its answers.
pub fn ways_to_fit(reading: Str, tag: Str) -> List<Overlay> {
  parts = reading.split(',').list()
  pattern = read_pattern(parts[0])
  overlays(pattern, tag).filter(overlay => parts[1..].all(answer => {
    (place, outcome) = answer.cut('=')
    outcome == "?" or outcome == look(pattern.bare, overlay, tag, place)
  }))
}

pub fn confusions(reading: Str, tag: Str) -> Int? {
  ways_to_fit(reading, tag).map(overlay => overlay.confusions).min()
}

// Every place that a character could be in a tag of this size, and one more each way.
pub fn places(pattern: Str, longest_tag: Int) -> List<Text> {
  var all = List<Text>()
  for count in 1..=longest_tag + 1 {
    all.extend(["{count}", "{-count}"])
    for part in 1..=middle_starts(read_pattern(pattern).bare).size {
      all.extend(["{part}:{count}", "{part}:{-count}"])
    }
  }

  all
}

pub const outcomes: List<Text> = ["3", "8", "B", "K", "none"]

pub table Name | text: Str {
  ada          | "Ada"
  bea          | "Bea"
  cai          | "Cai"
  dot          | "Dot"
  eve          | "Eve"
}

pub const today = time.Date { year: 2027, month: 1, day: 7 }

pub table Date | text: Str {
  never_nested | ""
  earlier      | "2019-12-31"
  later        | "2026-01-01"
}

pub data SmallRow { name: Name, tag: SmallTag, date: Date }

// A row of the register.
pub data Row { name: Text, tag: Text, date: Text }

pub fn rows_of(drawn: [SmallRow]) -> List<Row> {
  drawn.map(row => Row { name: row.name.text, tag: tag_text(row.tag), date: row.date.text })
}

// Every short tag, dealt out unevenly, so that turtles have one to three tags and some share one.
pub fn crowded_beach() -> List<Row> {
  var rows = List<Row>()
  tags = all_texts("38B", 3)
  for i, tag in tags + tags[..9] {
    rows.push(Row { name: "T{i * i % 61 % 23}", tag, date: Date.all[i % 3].text })
  }

  rows
}

pub fn register_text(rows: [Row]) -> Text {
  "turtle,tag,last_nested\n" + rows.map(row => "{row.name},{row.tag},{row.date}\n").join("")
}

// A way to give each reading a tag of its own.
pub data Assignment { tags: List<Text>, confusions: Int }

pub fn assignments(readings: [Text], tags: [Text]) -> List<Assignment> {
  reading = readings.first() else return [Assignment { tags: [], confusions: 0 }]
  var found = List<Assignment>()
  for tag in tags {
    here = confusions(reading, tag) else continue
    for rest in assignments(readings[1..], tags.filter(other => other != tag)) {
      found.push(Assignment { tags: [tag] + rest.tags, confusions: here + rest.confusions })
    }
  }

  found
}

pub data Listed { name: Text, confusions: Int, date: Text, tags: Text }

pub fn list(rows: [Row], readings: [Text]) -> List<Listed> {
  var listed = List<Listed>()
  for name in Set.of(rows.map(row => row.name)) {
    hers = rows.filter(row => row.name == name)
    tags = Set.of(hers.map(row => row.tag)).keys().sorted()
    ways = assignments(readings, tags)
    fewest = ways.map(way => way.confusions).min() else continue
    used = tags.filter(tag => ways.any(way => way.tags.has(tag)))
    others = tags.filter(tag => not used.has(tag))
    listed.push(Listed {
      name,
      confusions: fewest,
      date: hers.map(row => row.date).max() else "",
      tags: used.join(" ") + if others.is_empty() { "" } else { " (also {others.join(" ")})" },
    })
  }

  listed.sort_with((a, b) => (a.confusions, b.date, a.name) < (b.confusions, a.date, b.name))
  listed
}

// The turtles in `above` have been printed already, so they're only counted.
pub fn printed(fitting: [Listed], above: [Listed] = []) -> Text {
  if fitting.is_empty() { return "No known turtle fits." }

  listed = fitting.filter(turtle => above.all(other => other.name != turtle.name))
  var text = ""
  for i, turtle in listed {
    if i == 0 or listed[i - 1].confusions != turtle.confusions {
      text.add(match turtle.confusions {
        0 => "Exact:\n"
        1 => "With 1 confused character:\n"
        else => "With {turtle.confusions} confused characters:\n"
      })
    }

    nesting = if turtle.date == "" { "no nesting on record" } else { "last nested {turtle.date}" }
    text.add("  {turtle.name}, {nesting}: {turtle.tags}\n")
  }

  text.add(if fitting.size == 1 { "1 turtle fits" } else { "{fitting.size} turtles fit" })
  if listed.size < fitting.size {
    text.add(" ({fitting.size - listed.size} already listed above)")
  }

  text + "."
}

// All that's printed when no turtle fits the readings together.
pub fn printed_with_no_fit(rows: [Row], readings: [Text]) -> Text {
  alone = readings.map(reading => list(rows, [reading]))
  if alone.all(listed => listed.is_empty()) { return "No known turtle fits." }

  """
    No known turtle fits both readings.

    The first reading alone:
    {printed(alone[0])}

    The second reading alone:
    {printed(alone[1], alone[0])}
    """
}

// The line that has to follow the advice to check this place, if any does.
pub fn reminder(reading: Str, place: Str) -> Text? {
  (gap, some(_)) = place.cut(':') else return none
  parts = reading.upper_ascii().split(',').map(part => "{part}")
  bare = read_pattern(parts[0]).bare
  part = bare[middle_starts(bare)[(gap.to_int() else 0) - 1]..].cut('*').0
  is_repeated =
    part.chars.any(char => char != '?' and parts[1..].any(answer => answer.ends_with("={char}")))
  if not is_repeated { return none }
  "That means the {part} in your original reading, not one that you've found since."
}

// How many turtles are listed after each answer at this place, where any are.
pub fn left_after(rows: [Row], readings: [Text], which: Int, place: Str) -> List<(Text, Int)> {
  var left = List<(Text, Int)>()
  for outcome in outcomes {
    var answered = copy readings
    answered[which] += ",{place}={outcome}"
    count = list(rows, answered).size
    if count > 0 { left.push((outcome, count)) }
  }

  left
}

// The positions in the tag of the characters that the reading marks as worn away.
fn worn_positions(reading: Str, overlay: Overlay, tag: Str) -> List<Int> {
  parts = reading.split(',').list()
  pattern = read_pattern(parts[0])
  var worn = List<Int>()
  for at, byte in pattern.bare.bytes {
    if byte == '?' and pattern.is_bracketed[at] { worn.push(overlay.positions[at]) }
  }

  for place in parts[1..].filter_map(answer => answer.strip_suffix("=?")) {
    worn.push(position_of(pattern.bare, overlay, tag, place))
  }

  worn.filter(position => 0 <= position < tag.size)
}

// Counting to the place would go into or across a gap that has a star in brackets.
fn is_past_a_worn_gap(pattern: Pattern, overlay: Overlay, tag: Str, place: Str) -> Bool {
  bare = pattern.bare
  position = position_of(bare, overlay, tag, place)
  (part, rest) = place.cut(':')
  var counted_from = if place.starts_with("-") { bare.size } else { -1 }
  if rest is not none {
    counted_from = middle_starts(bare)[(part.to_int() else 0) - 1]
  }

  edges = overlay.positions + [tag.size]
  for star in 0..bare.size {
    if bare[star] != '*' or not pattern.is_bracketed[star] { continue }
    var first = star, end = star
    while bare.get(first - 1) == '*' { first -= 1 }
    while bare.get(end) == '*' { end += 1 }
    if counted_from < star and position >= edges[first] { return true }
    if counted_from > star and position < edges[end] { return true }
  }

  false
}

// The advice has to pass over this place, because of some way that some turtle fits.
pub fn is_passed_over(rows: [Row], readings: [Text], which: Int, place: Str) -> Bool {
  reading = readings[which]
  if not reading.has('[') and not reading.contains("=?") { return false }

  pattern = read_pattern(reading.cut(',').0)
  for name in Set.of(rows.map(row => row.name)) {
    tags = rows.filter(row => row.name == name).map(row => row.tag)
    for way in assignments(readings, tags) {
      tag = way.tags[which]
      for overlay in ways_to_fit(reading, tag) {
        position = position_of(pattern.bare, overlay, tag, place)
        if worn_positions(reading, overlay, tag).has(position) { return true }
        if is_past_a_worn_gap(pattern, overlay, tag, place) { return true }
      }
    }
  }

  false
}
