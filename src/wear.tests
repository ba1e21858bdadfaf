import ./helpers { place_of, symbols }
import ./model
import ./notation

// Holds every place against the model, for a turtle that has just this tag.
fn expect_as_the_model(text: Str, tag: Str) {
  readings: List<Reading> = [notation.parse(text)]
  if readings[0].confusions(symbols(tag)) is none { return }

  var passed_over = PassedOver(readings)
  passed_over.add_turtle([symbols(tag)], [[Fit { tag: 0, confusions: 0 }]])
  rows = [model.Row { name: "Ada", tag, date: "" }]
  pattern = text.cut(',').0
  for code in model.places(pattern, tag.size) {
    expect passed_over.has(0, place_of(pattern, code))
      == model.is_passed_over(rows, [text], 0, code)
  }
}

test "a worn answer hides just the places that the model does" {
  pattern = each("*", "8*", "*8", "??8", "*8*", "*8*8*", "*?*3*?*")
  for code in model.places(pattern, 3) {
    for tag in model.all_texts("8K", 4) + ["K3K3K"] {
      expect_as_the_model("{pattern},{code}=?", tag)
    }
  }
}

test "any stretch in brackets hides just the places that the model does" {
  pattern = each("*", "8*?", "**8", "*8*", "?*?*", "*8**", "*8*8*")
  for text in model.bracketings(pattern) {
    for tag in model.all_texts("8K", 4) { expect_as_the_model(text, tag) }
  }
}

test "any reading hides just the places that the model does" (
  tokens: model.SmallReading,
  characters: model.SmallTag,
) {
  expect_as_the_model(model.reading_text(tokens), model.tag_text(characters))
}

test "a worn character hides nothing on a tag that doesn't reach it" {
  readings: List<Reading> = [notation.parse("*4*,4=?")]
  var passed_over = PassedOver(readings)
  fits: FitsByReading = [[Fit { tag: 0, confusions: 0 }]]
  passed_over.add_turtle([symbols("KK4")], fits)
  expect not passed_over.has(0, place_of("*4*", "1:2"))
  passed_over.add_turtle([symbols("KK4K")], fits)
  expect passed_over.has(0, place_of("*4*", "1:2"))
}
