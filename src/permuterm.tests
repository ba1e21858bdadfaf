import ./helpers { symbol, symbols }
import ./model

fn saved(texts: [Text]) -> List<u8> {
  tags = texts.map(text => symbols(text))
  var out = List<u8>()
  write(tags.map(tag => tag[..]), edit out)
  out
}

// The whole table, written out: each rotation, going round several times, with its tag's number.
fn plain_table(tags: [Text]) -> List<(Text, Int)> {
  var rows = List<(Text, Int)>()
  for number, tag in tags {
    for cut in 0..=tag.size { rows.push(("{tag[cut..]}${tag[..cut]}".repeat(6), number)) }
  }

  rows.sorted()
}

test "the last column, worked by hand" {
  // $AB, $BA, A$B, AB$, B$A, BA$
  expect alphabet.spell(last_column([symbols("AB")[..], symbols("BA")[..]])) == "BAB$A$"
}

test "every row leads to its tag, and every tag is spelled" (drawn: List<model.SmallTag>) {
  tags = drawn.map(tag => model.tag_text(tag)).sorted()
  bytes = saved(tags)
  var input = cursor.new(bytes)
  index = read(edit input)
  expect index.tag_count() == tags.size
  expect index.tags(List.filled_by(tags.size, n => n)).map(tag => alphabet.spell(tag)) == tags
  numbers = plain_table(tags).map(((_, number)) => number)
  expect index.tag_numbers(List.filled_by(numbers.size, row => row)).map(n => Int(n)) == numbers
  for row, number in numbers { expect index.tag_numbers([row])[0] == number }
}

test "a search finds just the rows that begin with the prefix" {
  tags = (model.all_texts("38B", 3) + ["8", "38", "8888"]).sorted()
  rows = plain_table(tags)
  bytes = saved(tags)
  var input = cursor.new(bytes)
  index = read(edit input)
  for prefix in model.all_texts("38K$?", 4) {
    var expected = List<Int>(), found = List<Int>()
    for row, (rotation, _) in rows {
      if every i in 0..prefix.size {
        prefix[i] == rotation[i] or (prefix[i] == '?' and rotation[i] != '$')
      } {
        expected.push(row)
      }
    }

    sets = prefix.bytes.map(byte => if byte == '?' {
      alphabet.any_character
    } else {
      alphabet.only(symbol(byte))
    })

    for range in index.search(sets) {
      for row in range.start..range.end { found.push(row) }
    }

    expect found.sorted() == expected
  }
}

test "a row that belongs to no tag is reported, and doesn't hang" {
  var bytes = List<u8>()
  wavelet.write(symbols("$A"), edit bytes)
  var input = cursor.new(bytes)
  expect read(edit input).tag_numbers([1]) fails Damaged {}
}
