// Holds what `find` prints against the slow model.
import server/scenarios { run_command }
import ../main { add_index, on_a_machine }
import ../model

// Runs the scene on a machine that has model.idx, an index of these rows.
fn with_the_model_index(rows: [model.Row], scene: fn()) {
  on_a_machine(() => {
    _ = add_index("model", model.register_text(rows))
    scene()
  })
}

// Holds all that a lookup prints against the model: the list, and what its advice promises.
fn expect_as_the_model(rows: [model.Row], readings: [Text]) {
  found = run_command("find model.idx {readings.join(" ")}")
  listed = model.list(rows, readings)
  expect found.exit_code == if listed.is_empty() { 1 } else { 0 }
  if listed.is_empty() {
    expect found.stdout == "{model.printed_with_no_fit(rows, readings)}\n"
    return
  }

  (list, advice) = found.stdout.trim_end().cut_text("\n\n")
  expect list == model.printed(listed)

  lines = (advice else "").lines()
  if lines.size < 2 { return }
  [promise, next, if_worn] = lines.last_items(3) else panic("a suggestion ends with these")
  answered = (next.cut_text("look up ").1 else "").words().map(word => word.replace("'", ""))
  which = Int(answered[0] == readings[0])
  place = (answered[which].cut_last(',').1 else "").cut('=').0
  left = model.left_after(rows, readings, which, place)
  outcomes = left.map(((outcome, _)) => outcome)
  worst = left.map(((_, count)) => count).max() else 0

  var expected = copy readings
  expected[which] += ",{place}={outcomes[0]}"
  expect answered == expected and next.starts_with("If it's {outcomes[0]},")
  expected[which] = "{readings[which]},{place}=?"
  expect if_worn == "If you can't tell, look up '{expected.join("' '")}'"
  expect lines[1..lines.size - 3].join("\n") == (model.reminder(readings[which], place) else "")
  expect not model.is_passed_over(rows, readings, which, place)
  expect promise.replace(" or ", ", ")
    == "It should be {outcomes.join(", ")}, and "
      + if worst < listed.size {
        "leaves at most {worst.with_noun("turtle", "turtles")}."
      } else {
        "may leave them all, as may any other character."
      }
}

test "what's printed for a crowded register is what the model says" with scenarios {
  rows = model.crowded_beach()
  with_the_model_index(rows, () => {
    for first in [
      "888", "K", "3*", "*B", "B*3", "*3?*", "*8*,1:2=none", "?8", "[3]*,2=?", "[*]B*",
    ] {
      expect_as_the_model(rows, [first])
      for second in ["8*", "*B*", "*33"] { expect_as_the_model(rows, [first, second]) }
    }
  })
}

test "what's printed after an answer near a part is what the model says" with scenarios {
  rows = model.crowded_beach()
  with_the_model_index(rows, () => {
    for place in model.places("*[8]*", 1) {
      for outcome in model.outcomes {
        expect_as_the_model(rows, ["*[8]*,{place}={outcome}"])
        expect_as_the_model(rows, ["*[B]*", "*[8]*,{place}={outcome}"])
      }
    }
  })
}

test "what's printed for two readings that seldom agree is what the model says" with scenarios {
  rows = model.crowded_beach()
  with_the_model_index(rows, () => {
    texts: List<Text> = ["K", "3", "8", "?", "[B]", "B3", "[33]?", "?3,1=B", "[8*8],2=?"]
    for first in texts {
      for second in texts { expect_as_the_model(rows, [first, second]) }
    }
  })
}

test "what's printed for two readings of any register is what the model says" (
  drawn: List<model.SmallRow>,
  first: model.SmallReading,
  second: model.SmallReading,
) with scenarios {
  rows = model.rows_of(drawn)
  with_the_model_index(rows, () => {
    expect_as_the_model(rows, [model.reading_text(first), model.reading_text(second)])
  })
}
