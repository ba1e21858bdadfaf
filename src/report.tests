import ./helpers { place_of }
import ./model
import ./suggestion { Remainder }

fn worded(pattern: Str, code: Str) -> Text {
  target = notation.parse(pattern)
  describe_place(target, counting.count_to(target, place_of(pattern, code)), "it")
}

test "a place's words and its code mean the same character" {
  expect worded("KA*4?9*18", "1") == "the 1st character from the start of it"
  expect worded("KA?", "3") == "the 3rd character from the start of it"
  expect worded("KA*", "4") == "the 4th character from the start of it"
  expect worded("KA*4?9*18", "-1") == "the 1st character from the end of it"
  expect worded("KA*4?9*18", "-12") == "the 12th character from the end of it"
  expect worded("KA*4?9*18", "1:-1") == "the 1st character before 4?9 on it"
  expect worded("KA*4?9*18", "1:1") == "the 1st character of 4?9 on it"
  expect worded("KA*4?9*18", "1:3") == "the 3rd character of 4?9 on it"
  expect worded("KA*4?9*18", "1:4") == "the 1st character after 4?9 on it"
  expect worded("*4*4*", "2:23") == "the 22nd character after 4 (after gap 2) on it"
}

test "a part is named without its brackets" {
  expect worded("KA*[4?]9*18", "1:4") == "the 1st character after 4?9 on it"
  expect worded("[K4]*4*", "1:2") == "the 1st character after 4 (after gap 1) on it"
}

// Follows the words as a patrol would, and returns each position in the pattern at which the part
// that they count from could begin.
fn landmarks(pattern: Str, words: Str) -> List<Int> {
  ["the", _, "character", _, spelled, ..] = words.words().list() else panic("it names a part")
  if words.cut_text("(after gap ").1 is some(rest) {
    gap = rest.cut(')').0.to_int() else panic("gaps are numbered")
    return [model.middle_starts(pattern)[gap - 1]].filter(at => pattern[at..].starts_with(spelled))
  }

  List.filled_by(pattern.size, at => at).filter(at => pattern[at..].starts_with(spelled))
}

test "in every short reading, the words lead to just the part that the answer counts from" {
  for pattern in model.all_texts("4K?*", 7) {
    for i, start in model.middle_starts(pattern) {
      for count in [-1, 1, 9] {
        expect landmarks(pattern, worded(pattern, "{i + 1}:{count}")) == [start]
      }
    }
  }
}

// The line after "Check" in the advice to look at this place, unless it's the usual one.
fn reminder_for(typed: [Text], which: Size, code: Str) -> Text? {
  check = Check {
    reading: which,
    place: place_of(typed[which].cut(',').0, code),
    outcomes: [Remainder { outcome: 1, turtles: 1 }, Remainder { outcome: none, turtles: 1 }],
  }

  findings = Findings { candidates: [], advice: :check(check) }
  words = advice(findings, typed.map(text => notation.parse(text)), typed)
  line = words.trim().lines()[1]
  if line.starts_with("It should be") { none } else { line }
}

test "the reminder names the whole part, without its brackets or its gap" {
  expect reminder_for(["K4?*[k4]?*,-1=k"], 0, "1:-1")
    == "That means the K4? in your original reading, not one that you've found since."
}

// The answer none is spelled with an N, and gives no letter.
test "in every short reading, an answer that repeats a character of the part gets the reminder" {
  for pattern in model.all_texts("8N?*", 5) + model.bracketings("*8?*n*") {
    if model.middle_starts(pattern).is_empty() { continue }
    places = model.places(pattern, 0)
    for answered in places {
      for outcome in ["8", "B", "n", "none", "?"] {
        text = "{pattern},9=K,{answered}={outcome}"
        for asked in places {
          expect (text, asked, reminder_for([text], 0, asked))
            == (text, asked, model.reminder(text, asked))
        }
      }
    }
  }
}

test "only an answer about the same flipper gets the reminder" {
  (answered, asked) = (each(0, 1), each(0, 1))
  var typed: List<Text> = ["*4*", "*4*"]
  typed[answered] += ",1:-1=4"
  expect (reminder_for(typed, asked, "1:2") is not none) == (asked == answered)
}
