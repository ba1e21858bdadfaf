// The index file, which holds all that a lookup needs and is searched without being unpacked.
//
//   8 bytes         the signature and the format's version
//   permuterm       the tags, which are numbered in sorted order
//   packed numbers  for each tag, the number of its turtle
//   names           the turtles, which are numbered in order of name
//   zigzag varint   the earliest nesting date, in days since 1970
//   packed numbers  for each turtle, 0 if she hasn't nested, or else 1 + the days since that date
//   4 bytes         the CRC-32 of all the above, lowest byte first
part proofs/index, proofs/index_owners

import bitset { BitSet }
import crc
import cursor
import leb128
import time
import ./alphabet { Symbol, SymbolSet, Tag }
import ./damage { Damaged }
import ./names
import ./packed
import ./permuterm { Rows, batch_size }
import ./register { Turtle }

// No text begins with 0x89, so a register is never taken for an index, whatever its first column.
pub const signature: List<u8> = concat([[0x89], "TAGIDX"])
const version: u8 = 1

pub spec fn is_saved(file: [u8], turtles: [Turtle]) -> Bool {
  opaque
  any saved: Saved { saved.is_of(turtles) and is_sealed(file, saved.encoding()) }
}

pub fn build(turtles: [Turtle]) -> List<u8> {
  proved require every turtle in turtles { alphabet.are_proper(turtle.tags) }
  claim is_saved(result, turtles)

  tags = sorted_tags(turtles)
  var out = concat([signature, [version]])
  spec header = out

  // allow(slow-guard): one pass over the tags is nothing beside sorting their rotations.
  permuterm.write(tags.map(((tag, _)) => tag), edit out)
  spec with_tags = out
  packed.write(tags.map(((_, owner)) => owner), edit out)
  spec with_owners = out
  names.write(turtles.map(turtle => turtle.name[..]), edit out)
  spec with_names = out

  first_day = turtles.filter_map(turtle => turtle.last_nested?.day_number()).min() else 0
  leb128.put_zigzag(edit out, first_day)
  spec with_first_day = out
  date_codes = turtles.map(turtle => date_code(turtle.last_nested, first_day))
  packed.write(date_codes, edit out)

  spec saved = Saved {
    tags: tags.map(((tag, _)) => tag),
    owners: tags.map(((_, owner)) => owner),
    names: turtles.map(turtle => turtle.name),
    first_day,
    date_codes,
    tag_bytes: with_tags[header.size..],
    owner_bytes: with_owners[with_tags.size..],
    name_bytes: with_names[with_owners.size..],
    date_bytes: out[with_first_day.size..],
  }

  prove permuterm.have_no_separator(saved.tags)
  prove are_tags_of(turtles, saved.tags, saved.owners)
  prove saved.is_of(turtles)
  prove out == signature + [version] + saved.encoding()

  out.put_le32(crc.crc32(0, out))
  prove is_sealed(out, saved.encoding())
  out
}

// Returns every tag with the number of its turtle.
fn sorted_tags(turtles: [Turtle]) -> List<([Symbol], packed.Number)> {
  proved require every turtle in turtles { alphabet.are_proper(turtle.tags) }
  claim has_tags_before(result, turtles, turtles.size, 0)

  var tags = List<([Symbol], packed.Number)>()
  for owner, turtle in turtles {
    for position, tag in turtle.tags {
      invariant has_tags_before(tags, turtles, owner, position)

      tags.push((tag, owner))
    }
  }

  tags.sort_by(((tag, _)) => tag)
  tags
}

fn date_code(date: time.Date?, first_day: time.DayNumber) -> packed.Number {
  proved require if date is some(known) { first_day <= known.day_number() }
  claim stands_for(result, first_day, date)

  if date is some(known) { 1 + known.day_number() - first_day } else { 0 }
}

pub type Index {
  tags: permuterm.Permuterm,
  owners: packed.Numbers,
  names: names.Names,
  first_day: time.DayNumber,
  date_codes: packed.Numbers,
}
  claim @owners.size == @tags.tag_count()

pub spec fn Index.turtle_count(self) -> Int { @names.size }

pub spec fn Index.tags_of(self, turtle: Int) -> List<Tag> {
  opaque
  @tag_numbers_of(turtle).map(number => @tags.tag(number))
}

spec fn Index.tag_numbers_of(self, turtle: Int) -> List<Int> {
  claim every number in 0..@owners.size { result.has(number) == (@owners.number(number) == turtle) }
  claim every number in result {
    0 <= number < @owners.size and @owners.number(number) == turtle
  }

  range_list(0, @owners.size).filter(number => @owners.number(number) == turtle)
}

// Its tags can all be found, and no turtle has one twice. Only a forged index isn't sound.
pub spec fn Index.is_sound(self) -> Bool {
  opaque
  @tags.is_whole() and every turtle in 0..@turtle_count() { alphabet.are_proper(@tags_of(turtle)) }
}

// It has just these turtles' tags, names and dates.
pub spec fn Index.holds(self, turtles: [Turtle]) -> Bool {
  @is_sound()
    and @turtle_count() == turtles.size
    and @names.holds(turtles.map(turtle => turtle.name))
    and every number, turtle in turtles {
      alphabet.are_same(@tags_of(number), turtle.tags)
        and stands_for(@date_codes.number(number), @first_day, turtle.last_nested)
    }
}

spec fn stands_for(code: Int, first_day: Int, date: time.Date?) -> Bool {
  if date is some(known) {
    code > 0 and first_day + code - 1 == known.day_number()
  } else {
    code == 0
  }
}

pub type Foreign = not_an_index | other_version

pub fn open(file: [u8]) -> Index fails Foreign | Damaged {
  claim every turtles: List<Turtle> {
    if is_saved(file, turtles) { succeeds and result.holds(turtles) }
  }

  rest = file.strip_prefix(signature) else fail Foreign.not_an_index
  if rest.size < 5 { fail Damaged {} }
  end = file.size - 4
  if file.load_le32(end) != crc.crc32(0, file[..end]) { fail Damaged {} }
  if rest[0] != version { fail Foreign.other_version }
  read_parts(rest[1..rest.size - 4]) catch _ { fail Damaged {} }
}

fn read_parts(body: [u8]) -> Index {
  claim every saved: Saved {
    every turtles: List<Turtle> {
      if saved.is_of(turtles) and body == saved.encoding() { succeeds and result.holds(turtles) }
    }
  }

  var input = cursor.new(body)
  tags = permuterm.read(edit input)
  prove every saved: Saved {
    if saved.is_in(body) { input.rest == saved.after_tags() }
  }

  owners = packed.read(edit input)
  prove every saved: Saved {
    if saved.is_in(body) { input.rest == saved.after_owners() }
  }

  turtle_names = names.read(edit input)
  prove every saved: Saved {
    if saved.is_in(body) { input.rest == saved.after_names() }
  }

  first_day = time.DayNumber.of(input.zigzag_varint()) else fail Damaged {}
  prove every saved: Saved {
    if saved.is_in(body) {
      first_day == saved.first_day and input.rest == saved.date_bytes
    }
  }

  date_codes = packed.read(edit input)
  if not input.is_at_end()
      or owners.size != tags.tag_count()
      or date_codes.size != turtle_names.size {
    fail Damaged {}
  }

  known = Index { tags, owners, names: turtle_names, first_day, date_codes }
  prove every saved: Saved {
    every turtles: List<Turtle> {
      if saved.is_of(turtles) and known.is_read_from(saved) { known.holds(turtles) }
    }
  } by {
    reads_back(known, saved, turtles)
  }

  known
}

pub fn Index.name(self, turtle: Size) -> Text {
  claim every turtles: List<Turtle> {
    if @holds(turtles) and turtle < turtles.size { succeeds and result == turtles[turtle].name }
  }

  @names.at(turtle)
}

pub fn Index.last_nested(self, turtle: Size) -> time.Date? {
  claim every turtles: List<Turtle> {
    if @holds(turtles) and turtle < turtles.size {
      succeeds and result == turtles[turtle].last_nested
    }
  }

  code = @date_codes.at(turtle)
  if code == 0 { return none }
  time.Date.from_day_number(time.DayNumber.of(@first_day + code - 1) else fail Damaged {})
}

// Higher for a turtle that nested later, and 0 for one that never has.
pub fn Index.recency(self, turtle: Size) -> packed.Number { @date_codes.at(turtle) }

pub spec fn Index.recency_of(self, turtle: Int) -> Int { @date_codes.number(turtle) }

// One of these rows is a rotation of one of the turtle's tags.
pub spec fn Index.leads_to(self, found: [Rows], turtle: Int) -> Bool {
  opaque
  any number in 0..@owners.size {
    @owners.number(number) == turtle and @tags.leads_to(found, number)
  }
}

pub fn Index.search(self, prefix: [SymbolSet]) -> List<Rows> {
  claim every turtle in 0..@turtle_count() {
    every tag in @tags_of(turtle) {
      if @is_sound() and permuterm.has_prefix(tag, prefix) { @leads_to(result, turtle) }
    }
  }

  @tags.search(prefix)
}

fn Index.turtles_of(self, found: [Rows]) -> BitSet {
  claim if succeeds { are_turtles(self, result) }
  claim if succeeds {
    every rows in found {
      every row in rows.start..rows.end { has_owner(self, result, row) }
    }
  }

  var turtles = BitSet.new(), batch = List<Size>()
  for i, rows in found {
    for row in rows.start..rows.end {
      invariant are_turtles(self, turtles) and are_taken(self, turtles, batch, rows.start, row)
      invariant every done in found[..i] { are_taken(self, turtles, batch, done.start, done.end) }

      batch.push(row)
      if batch.size == batch_size { @add_owners(replace(edit batch, []), edit turtles) }
    }
  }

  @add_owners(batch, edit turtles)
  turtles
}

fn Index.add_owners(self, rows: [Size], edit turtles: BitSet) {
  claim every turtle: Size {
    if (old turtles).has(turtle) { turtles.has(turtle) }
  }

  claim if are_turtles(self, old turtles) { are_turtles(self, turtles) }
  claim if succeeds {
    every row in rows { has_owner(self, turtles, row) }
  }

  numbers = @tags.tag_numbers(rows)
  for number in numbers {
    turtle = @owners.at(number)
    if turtle >= @names.size { fail Damaged {} }
    turtles.add(turtle)
  }
}

data Ownership { turtle: Size, tag_number: Size }

// One pass over the owners costs about as much as the checksum did, and saves storing a second
// table from turtles to tags.
fn Index.tags_owned_by(self, turtles: BitSet) -> List<Ownership> {
  claim are_owned_by(self, result, turtles, @owners.size) and is_by_turtle(result)

  var owned = List<Ownership>()
  for tag_number in 0..@owners.size {
    invariant are_owned_by(self, owned, turtles, tag_number) and is_by_tag(owned)

    turtle = @owners.at(tag_number)
    if turtles.has(turtle) { owned.push(Ownership { turtle, tag_number }) }
  }

  owned.sort_by_int(ownership => ownership.turtle)
  owned
}

// Gives out turtles one at a time, so that only a batch of tags is ever spelled out at once.
pub type Owners {
  pub readonly known: read Index,
  owned: List<Ownership>,
  done: Size = 0,
  spelled: List<Tag> = [],  // The tags that come next, last first.
}
  claim @done <= @owned.size and has_whole_turtles(@known, @owned[@done..])
  claim @done <= @owned.size and are_next_tags(@known, @owned[@done..], @spelled)

pub spec fn Owners.will_give(self, turtle: Int) -> Bool { has_turtle(@owned[@done..], turtle) }

// Returns the turtles that have a tag among these rows.
pub fn Index.owners_of(self, found: [Rows]) -> Owners {
  claim if succeeds { identical(result.known, self) }
  claim if succeeds {
    every turtle: Size {
      (if @leads_to(found, turtle) { result.will_give(turtle) })
        and if result.will_give(turtle) { turtle < @turtle_count() }
    }
  }

  Owners { known: self, owned: @tags_owned_by(@turtles_of(found)) }
}

pub data Owner { turtle: Size, tags: List<Tag> }

// Gives each turtle just once, in order of number, with all of her tags.
pub fn Owners.next(edit self) -> Owner? {
  claim identical(@known, old @known)
  claim if result is some(owner) {
    (old self).will_give(owner.turtle) and owner.tags == @known.tags_of(owner.turtle)
  }

  claim every turtle: Size {
    (old self).will_give(turtle)
      == (result is some(owner) and (turtle == owner.turtle or @will_give(turtle)))
  }

  claim every turtle: Size {
    if @will_give(turtle) { result is some(owner) and owner.turtle < turtle }
  }

  rest = @owned[@done..]
  turtle = (try rest.first()).turtle
  count = rest.find_where(ownership => ownership.turtle != turtle) else rest.size
  tags = @known.take_tags(rest, count, edit @spelled)
  proof first_run_is_hers(@known, rest, count, tags)
  @done += count
  Owner { turtle, tags }
}

// Returns the first `count` of these tags, and spells a new batch if it has to.
fn Index.take_tags(self, owned: [Ownership], count: Size, edit spelled: List<Tag>) -> List<Tag> {
  proved require count <= owned.size and are_next_tags(self, owned, spelled)
  claim result.size == count and every i, tag in result { tag == @tags.tag(owned[i].tag_number) }
  claim are_next_tags(self, owned[count..], spelled)

  if spelled.size < count {
    batch = owned.first_items(max(count, batch_size))
    spelled = @tags.tags(batch.map(ownership => ownership.tag_number))
    spelled.reverse()
  }

  var tags = spelled.split_off(spelled.size - count)
  tags.reverse()
  tags
}
