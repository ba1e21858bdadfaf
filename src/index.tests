import codec
import ./helpers { symbol }
import ./model

const sample =
  "turtle,tag,last_nested\nLuna,KA18,2026-07-14\nLuna,KA19,\nCoral,KA18,\nAda,B7,1969-12-31"

fn sample_file() -> List<u8> { build(register.parse(sample, model.today)) }

test "names and dates read back, from the first possible day to the last" {
  last_day = time.Date { year: 9999, month: 12, day: 31 }
  turtles = register.parse("{sample}\nEarly,E1,0000-01-01\nLate,L1,9999-12-31", last_day)
  file = build(turtles)
  index = open(file)
  for number, turtle in turtles {
    expect index.name(number) == turtle.name and index.last_nested(number) == turtle.last_nested
  }
}

test "each tag keeps its owner" {
  file = sample_file()
  index = open(file)
  owned = List.filled_by(
    index.owners.size,
    n => "{alphabet.spell(index.tags.tags([n])[0])} {index.name(index.owners.at(n))}",
  )
  expect owned == ["B7 Ada", "KA18 Coral", "KA18 Luna", "KA19 Luna"]
}

// Handhelds keep their indexes. If this has to change, so does `version`.
test "the format is as it was" {
  expect codec.hex(sample_file())
    == """
      8954414749445801040003000000000001020103010000000000000000030000000000000000000000000000
      0035c7f10ec7ff01000402a4000000000000000003010100000000000000001200034164610005436f72616c
      00044c756e6101030f010000802a1400000000000000f527cc6f
      """.replace("\n", "")
}

test "a register with no turtles has an index" {
  file = build([])
  expect open(file).tags.tag_count() == 0
}

test "any flipped bit or lost ending is refused" {
  file = sample_file()
  for position in signature.size..file.size {
    expect open(file[..position]) fails Damaged {}
    for bit in 0..8 {
      var flipped = copy file
      flipped[position] ^= u8(1) << bit
      expect open(flipped) fails Damaged {}
    }
  }
}

test "other files are told apart from damaged ones" {
  expect open(each("", "TAGIDX", sample)) fails Foreign.not_an_index

  var newer = concat([signature, [version + 1]])
  newer.put_le32(crc.crc32(0, newer))
  expect open(newer) fails Foreign.other_version
}

fn owners_of(text: Str) -> List<Text> {
  file = sample_file()
  index = open(file)
  prefix = text.bytes.map(byte => alphabet.only(symbol(byte)))
  var owners = List<Text>()
  var found = index.owners_of(index.search(prefix))
  while found.next() is some(Owner { turtle, tags }) {
    owners.push("{index.name(turtle)} {tags.map(tag => alphabet.spell(tag)).join("+")}")
  }

  owners
}

test "a search leads to each owner once, with all of her tags" {
  expect owners_of("9$K") == ["Luna KA18+KA19"]
  expect owners_of("A1") == ["Coral KA18", "Luna KA18+KA19"]
  expect owners_of("") == ["Ada B7", "Coral KA18", "Luna KA18+KA19"]
  expect owners_of("7$K") == []
}

test "a turtle's tags stay together across batches" {
  turtle_count = each(100, 3, 2)  // With 3 her tags just fill a batch, and with 2 they overflow it.
  rows = List.filled_by(3 * batch_size, i => "T{i % turtle_count},K{i},\n").join("")
  turtles = register.parse("turtle,tag,last_nested\n{rows}", model.today)
  file = build(turtles)
  index = open(file)
  var found = List<List<Tag>>(), owners = index.owners_of(index.search([]))
  while owners.next() is some(owner) { found.push(owner.tags) }
  expect found == turtles.map(turtle => turtle.tags)
}
