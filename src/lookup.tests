import ./model
import ./register

fn listed(known: Index, texts: [Text]) -> List<model.Listed> {
  find(known, texts.map(text => reading.parse(text))).map(candidate => model.Listed {
    name: known.name(candidate.turtle),
    confusions: candidate.confusions,
    date: known.last_nested(candidate.turtle).map(date => "{date}") else "",
    tags: candidate.tags,
  })
}

fn index_file(rows: [model.Row]) -> List<u8> {
  index.build(register.parse(model.register_text(rows)))
}

// Every short tag, dealt out unevenly, so that turtles have one to three tags and some share one.
fn crowded_beach() -> List<model.Row> {
  var rows = List<model.Row>()
  tags = model.all_texts("38B", 3)
  for i, tag in tags + tags[..9] {
    rows.push(model.Row { name: "T{i * i % 61 % 23}", tag, date: model.Date.all[i % 3].text })
  }

  rows
}

test "every short reading lists the turtles that the model does" {
  rows = crowded_beach()
  file = index_file(rows)
  known = index.open(file)
  for text in model.all_texts("38?*", 5) {
    expect listed(known, [text]) == model.list(rows, [text])
  }
}

test "every pair of short readings lists the turtles that the model does" {
  rows = crowded_beach()
  file = index_file(rows)
  known = index.open(file)
  for first in model.all_texts("38?*", 3) {
    for second in model.all_texts("B8?*", 2) {
      expect listed(known, [first, second]) == model.list(rows, [first, second])
    }
  }
}

test "any register lists the turtles that the model does" (
  drawn: List<model.SmallRow>,
  first: model.SmallReading,
  second: model.SmallReading?,
) {
  rows = model.rows_of(drawn)
  var texts: List<Text> = [model.reading_text(first)]
  if second is some(tokens) { texts.push(model.reading_text(tokens)) }
  file = index_file(rows)
  expect listed(index.open(file), texts) == model.list(rows, texts)
}
