import crc
import ./damage { Damaged }
import ./model
import ./notation
import ./register

fn index_file(rows: [model.Row]) -> List<u8> {
  index.build(register.parse(model.register_text(rows), model.today))
}

fn with_index(rows: [model.Row], scene: fn(Index)) {
  file = index_file(rows)
  scene(index.open(file))
}

fn on_the_crowded_beach(scene: fn(Index, [model.Row])) {
  rows = model.crowded_beach()
  with_index(rows, known => scene(known, rows))
}

fn texts_of(first: model.SmallReading, second: model.SmallReading?) -> List<Text> {
  var texts: List<Text> = [model.reading_text(first)]
  if second is some(tokens) { texts.push(model.reading_text(tokens)) }
  texts
}

fn listed(known: Index, texts: [Text]) -> List<model.Listed> {
  find(known, texts.map(text => notation.parse(text))).candidates.map(candidate => model.Listed {
    name: known.name(candidate.turtle),
    confusions: candidate.confusions,
    date: known.last_nested(candidate.turtle).map(date => "{date}") else "",
    tags: candidate.tags,
  })
}

test "every short reading lists the turtles that the model does" {
  on_the_crowded_beach((known, rows) => {
    for text in model.all_texts("38?*", 5) {
      expect listed(known, [text]) == model.list(rows, [text])
    }
  })
}

test "every pair of short readings lists the turtles that the model does" {
  on_the_crowded_beach((known, rows) => {
    for first in model.all_texts("38?*", 3) {
      for second in model.all_texts("B8?*", 2) {
        expect listed(known, [first, second]) == model.list(rows, [first, second])
      }
    }
  })
}

test "any register lists the turtles that the model does" (
  drawn: List<model.SmallRow>,
  first: model.SmallReading,
  second: model.SmallReading?,
) {
  rows = model.rows_of(drawn)
  texts = texts_of(first, second)
  with_index(rows, known => { expect listed(known, texts) == model.list(rows, texts) })
}

// Holds the suggestion against the model, by trying every answer at every place of every reading.
fn expect_best_check(known: Index, rows: [model.Row], texts: [Text]) {
  readings = texts.map(text => notation.parse(text))
  findings = find(known, readings)
  listed_now = findings.candidates.size
  var fewest_at_worst = listed_now, is_any_uncertain = false, can_learn = false
  for which, text in texts {
    for place in model.places(text.cut(',').0, rows.map(row => row.tag.size).max() else 0) {
      left = model.left_after(rows, texts, which, place)
      is_any_uncertain = is_any_uncertain or left.size > 1
      if model.is_passed_over(rows, texts, which, place) { continue }
      fewest_at_worst = min(fewest_at_worst, left.map(((_, count)) => count).max() else 0)
      can_learn = can_learn or left.size > 1
    }
  }

  expect (findings.advice is :not_needed) == (listed_now < 2)
  expect (findings.advice is :all_certain) == (listed_now > 1 and not is_any_uncertain)
  expect (findings.advice is :check(_)) == (listed_now > 1 and can_learn)
  :check(check) = findings.advice else return
  code = notation.place_code(readings[check.reading], check.place)
  expect not model.is_passed_over(rows, texts, check.reading, code)
  expect check.worst_case() == fewest_at_worst
  expect check.outcomes.map(
    each_one => (notation.outcome_code(each_one.outcome), Int(each_one.turtles))
  ) == model.left_after(rows, texts, check.reading, code)
}

test "no character beats the suggestion for a short reading" {
  on_the_crowded_beach((known, rows) => {
    for text in model.all_texts("8?*", 3) + ["*3?*", "*?3*", "*3*B*", "8*,2=3", "*8*,1:2=none"] {
      expect_best_check(known, rows, [text])
    }
  })
}

test "no character beats the suggestion for two readings" {
  on_the_crowded_beach((known, rows) => {
    expect_best_check(known, rows, [
      each("*", "3*", "B*3", "*B*", "?3"),
      each("*", "3*", "*3?*", "??B"),
    ])
  })
}

test "no character beats the suggestion in any register" (
  drawn: List<model.SmallRow>,
  first: model.SmallReading,
  second: model.SmallReading?,
) {
  rows = model.rows_of(drawn)
  texts = texts_of(first, second)
  with_index(rows, known => expect_best_check(known, rows, texts))
}

test "no character that can be read beats the suggestion, when some are worn away" {
  on_the_crowded_beach((known, rows) => {
    for text in [
      "*,1=?", "*,2=?,3=?", "3*,-1=?", "[?]*", "*[?]8*", "*8*,1:2=?", "[???]", "*B*,3=?",
    ] {
      expect_best_check(known, rows, [text])
    }

    expect_best_check(known, rows, ["[?]*,2=?", "*3"])
    expect_best_check(known, rows, ["B*", "*[?],-2=?"])
  })
}

test "no character within reach beats the suggestion, when a gap is worn" {
  on_the_crowded_beach((known, rows) => {
    for text in [
      "[*]", "8[*]", "[*]8", "[*]B*", "*B[*]", "[*]?[*]", "*3[*]8*", "[8*8]", "?[*],1=?",
    ] {
      expect_best_check(known, rows, [text])
    }

    expect_best_check(known, rows, ["[*]", "*3"])
    expect_best_check(known, rows, ["B[*]", "[*]3*"])
  })
}

// A patrol holds a turtle, reads nothing at first, and truthfully answers each suggestion.
test "following the suggestions never loses the turtle, and ends with her tags alone" {
  on_the_crowded_beach((known, rows) => {
    reads_both = each(true, false)
    for row in rows {
      var tags: List<Text> = [row.tag]
      if reads_both
          and rows.first_where(other => other.name == row.name and other.tag != row.tag)
            is some(other) {
        tags.push(other.tag)
      }

      var texts = List<Text>.filled(tags.size, "*")
      loop {
        readings = texts.map(text => notation.parse(text))
        :check(check) = find(known, readings).advice else break
        place = notation.place_code(readings[check.reading], check.place)
        texts[check.reading] += ",{place}={model.look_from_an_end(tags[check.reading], place)}"
        left = listed(known, texts)
        expect left.size <= check.worst_case() and left.any(turtle => turtle.name == row.name)
      }

      for turtle in listed(known, texts) {
        expect tags.all(tag => rows.any(other => other.name == turtle.name and other.tag == tag))
      }
    }
  })
}

// A patrol holds a tag on which these positions are worn away, and says so when asked for one.
// Returns the positions that were asked for, in order.
fn follow_on_worn_tag(known: Index, first_reading: Str, row: model.Row, worn: [Int]) -> List<Int> {
  var text = "{first_reading}", asked = List<Int>()
  loop {
    expect listed(known, [text]).any(turtle => turtle.name == row.name)
    target = notation.parse(text)
    :check(check) = find(known, [target]).advice else return asked
    place = notation.place_code(target, check.place)
    count = place.to_int() else panic("the reading has no middle part")
    position = if count > 0 { count - 1 } else { row.tag.size + count }
    asked.push(position)
    text += ",{place}={if worn.has(position) { "?" } else { model.look_from_an_end(row.tag, place) }}"
  }
}

test "a patrol is never sent back to a worn character, and never loses the turtle" {
  on_the_crowded_beach((known, rows) => {
    for row in rows {
      for bits in 0..1 << row.tag.size {
        worn = List.filled_by(row.tag.size, i => i).filter(i => ((bits >> i) & 1) == 1)
        asked = follow_on_worn_tag(known, "*", row, worn)
        expect worn.all(position => asked.count(other => other == position) <= 1)
      }
    }
  })
}

test "a patrol is never sent into a worn gap, and never loses the turtle" {
  on_the_crowded_beach((known, rows) => {
    for row in rows {
      for from in 0..=row.tag.size {
        for to in from..=row.tag.size {
          asked = follow_on_worn_tag(known, "{row.tag[..from]}[*]{row.tag[to..]}", row, [])
          expect asked.all(position => 0 <= position < from or to <= position < row.tag.size)
        }
      }
    }
  })
}

test "marking characters and gaps as worn never changes the list or its order" {
  on_the_crowded_beach((known, _) => {
    other: List<Text> = if each(true, false) { ["*3"] } else { [] }
    for text in model.all_texts("8?*", 4) {
      before = listed(known, [text] + other)
      var marked: List<Text> = [text.replace("?", "[?]"), text.replace("*", "[*]")]
      for place in model.places(text, 2) { marked.push("{text},{place}=?") }
      for worn in marked { expect listed(known, [worn] + other) == before }
    }
  })
}

test "a forged index with a good checksum is refused or searched, with no panic or hang" {
  file = index_file(model.crowded_beach()[..12])
  var searched = 0, refusals = 0
  for position in index.signature.size + 1..file.size - 4 {
    // The last two swap neighboring bits, which leaves the wavelet tree's counts right.
    for flips in [u8(0x01), 0x10, 0x80, 0xff, 0x03, 0x0c] {
      var forged = copy file[..file.size - 4]
      forged[position] ^= flips
      forged.put_le32(crc.crc32(0, forged))
      for text in ["*", "*8*", "3?"] {
        _ = listed(index.open(forged), [text]) catch Damaged(_) {
          refusals += 1
          continue
        }

        searched += 1
      }
    }
  }

  expect searched > 0 and refusals > 0
}
