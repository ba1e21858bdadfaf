// The index file, which holds all that a lookup needs and is searched without being unpacked.
//
//   8 bytes         the signature and the format's version
//   permuterm       the tags, which are numbered in sorted order
//   packed numbers  for each tag, the number of its turtle
//   names           the turtles, which are numbered in order of name
//   zigzag varint   the earliest nesting date, in days since 1970
//   packed numbers  for each turtle, 0 if she hasn't nested, or else 1 + the days since that date
//   4 bytes         the CRC-32 of all the above, lowest byte first
import bitset { BitSet }
import crc
import cursor
import leb128
import time
import ./alphabet { Symbol, SymbolSet, Tag }
import ./damage { Damaged }
import ./names
import ./packed
import ./permuterm { Rows, batch_size }
import ./register { Turtle }

// No text begins with 0x89, so a register is never taken for an index, whatever its first column.
pub const signature: List<u8> = concat([[0x89], "TAGIDX"])
const version: u8 = 1

pub fn build(turtles: [Turtle]) -> List<u8> {
  var tags = List<([Symbol], packed.Number)>()
  for owner, turtle in turtles {
    for tag in turtle.tags { tags.push((tag, owner)) }
  }

  tags.sort_by(((tag, _)) => tag)

  var out = concat([signature, [version]])

  // allow(slow-guard): one pass over the tags is nothing beside sorting their rotations.
  permuterm.write(tags.map(((tag, _)) => tag), edit out)
  packed.write(tags.map(((_, owner)) => owner), edit out)
  names.write(turtles.map(turtle => turtle.name[..]), edit out)

  first_day = turtles.filter_map(turtle => turtle.last_nested?.day_number()).min() else 0
  leb128.put_zigzag(edit out, first_day)
  packed.write(turtles.map(turtle => date_code(turtle.last_nested, first_day)), edit out)

  out.put_le32(crc.crc32(0, out))
  out
}

fn date_code(date: time.Date?, first_day: time.DayNumber) -> packed.Number {
  if date is some(known) { 1 + known.day_number() - first_day } else { 0 }
}

pub type Index {
  tags: permuterm.Permuterm,
  owners: packed.Numbers,
  names: names.Names,
  first_day: time.DayNumber,
  date_codes: packed.Numbers,
}

pub type Foreign = not_an_index | other_version

pub fn open(file: [u8]) -> Index fails Foreign | Damaged {
  rest = file.strip_prefix(signature) else fail Foreign.not_an_index
  if rest.size < 5 { fail Damaged {} }
  end = file.size - 4
  if file.load_le32(end) != crc.crc32(0, file[..end]) { fail Damaged {} }
  if rest[0] != version { fail Foreign.other_version }
  read_parts(rest[1..rest.size - 4]) catch _ { fail Damaged {} }
}

fn read_parts(body: [u8]) -> Index {
  var input = cursor.new(body)
  tags = permuterm.read(edit input)
  owners = packed.read(edit input)
  turtle_names = names.read(edit input)
  first_day = time.DayNumber.of(input.zigzag_varint()) else fail Damaged {}
  date_codes = packed.read(edit input)
  if not input.is_at_end()
      or owners.size != tags.tag_count()
      or date_codes.size != turtle_names.size {
    fail Damaged {}
  }

  Index { tags, owners, names: turtle_names, first_day, date_codes }
}

pub fn Index.name(self, turtle: Size) -> Text { @names.at(turtle) }

pub fn Index.last_nested(self, turtle: Size) -> time.Date? {
  code = @date_codes.at(turtle)
  if code == 0 { return none }
  time.Date.from_day_number(time.DayNumber.of(@first_day + code - 1) else fail Damaged {})
}

// Higher for a turtle that nested later, and 0 for one that never has.
pub fn Index.recency(self, turtle: Size) -> packed.Number { @date_codes.at(turtle) }

pub fn Index.search(self, prefix: [SymbolSet]) -> List<Rows> { @tags.search(prefix) }

fn Index.owners_of(self, found: [Rows]) -> BitSet {
  var turtles = BitSet.new(), batch = List<Size>()
  for rows in found {
    for row in rows.start..rows.end {
      batch.push(row)
      if batch.size == batch_size { @add_owners(replace(edit batch, []), edit turtles) }
    }
  }

  @add_owners(batch, edit turtles)
  turtles
}

fn Index.add_owners(self, rows: [Size], edit turtles: BitSet) {
  for number in @tags.tag_numbers(rows) {
    turtle = @owners.at(number)
    if turtle >= @names.size { fail Damaged {} }
    turtles.add(turtle)
  }
}

data Ownership { turtle: Size, tag_number: Size }

// One pass over the owners costs about as much as the checksum did, and saves storing a second
// table from turtles to tags.
fn Index.tags_owned_by(self, turtles: BitSet) -> List<Ownership> {
  var owned = List<Ownership>()
  for tag_number in 0..@owners.size {
    turtle = @owners.at(tag_number)
    if turtles.has(turtle) { owned.push(Ownership { turtle, tag_number }) }
  }

  owned.sort_by_int(ownership => ownership.turtle)
  owned
}

// Visits each turtle that has a tag among these rows, just once and in order of number, with all of
// her tags.
pub fn Index.each_owner<E>(self, found: [Rows], visit: fn(Size, [Tag]) fails E) {
  owned = @tags_owned_by(@owners_of(found))
  var hers = List<Tag>(), done = 0
  for batch in owned.chunks(batch_size) {
    for tag in take @tags.tags(batch.map(ownership => ownership.tag_number)) {
      turtle = owned[done].turtle
      hers.push(tag)
      done += 1
      if done == owned.size or owned[done].turtle != turtle {
        visit(turtle, hers)
        hers.clear()
      }
    }
  }
}
