// Turns a reading into searches of the permuterm index.
part proofs/prefixes

import ./alphabet { Symbol, SymbolSet, Tag }
import ./permuterm { has_prefix, matches_at, twice_round }
import ./reading { Mark, Reading }

pub type Prefix = List<SymbolSet>

const separator: Prefix = [alphabet.only(alphabet.separator)]

// A tag that fits the reading has, for each of these prefixes, a rotation that begins with it. So
// any one of them finds every such tag, perhaps with others that don't fit.
pub fn of(reading: Reading) -> List<Prefix> {
  claim result.size > 0 and every prefix in result { finds_all(prefix, reading) }

  pieces = reading.pieces
  proof fits_have_the_marks(reading)
  if pieces.size == 1 { return [without_gap(pieces[0].marks)] }

  var prefixes: List<Prefix> = [across_the_ends(pieces[0].marks, pieces[pieces.size - 1].marks)]
  for middle in pieces[1..pieces.size - 1] { prefixes.push(anywhere(middle.marks)) }

  prefixes
}

pub spec fn finds_all(prefix: [SymbolSet], reading: Reading) -> Bool {
  every tag: Tag {
    if reading.fits(tag) and not tag.has(alphabet.separator) { has_prefix(tag, prefix) }
  }
}

fn anywhere(marks: [Mark]) -> Prefix {
  claim every tag: Tag {
    if has_marks(tag, marks) { has_prefix(tag, result) }
  }

  whole = sets(marks)

  trimmed(whole)
}

// START*END becomes END$START.
fn across_the_ends(start: [Mark], end: [Mark]) -> Prefix {
  claim every tag: Tag {
    if has_ends(tag, start, end) { has_prefix(tag, result) }
  }

  whole = sets(end) + separator + sets(start)
  prove every tag: Tag {
    if has_ends(tag, start, end) { matches_at(twice_round(tag), tag.size - end.size, whole) }
  }

  trimmed(whole)
}

// The search branches at every blank, so the longest run of them is skipped as if it were a gap.
fn without_gap(marks: [Mark]) -> Prefix {
  claim every tag: Tag {
    if has_just(tag, marks) { has_prefix(tag, result) }
  }

  var longest = 0, longest_end = 0, run = 0
  for i, mark in marks {
    run = if mark is :blank { run + 1 } else { 0 }
    if run > longest { (longest, longest_end) = (run, i + 1) }
  }

  if longest == 0 { return whole_tag(marks) }
  (start, end) = (marks[..longest_end - longest], marks[longest_end..])

  across_the_ends(start, end)
}

// TAG becomes $TAG$.
fn whole_tag(marks: [Mark]) -> Prefix {
  claim every tag: Tag {
    if has_just(tag, marks) { has_prefix(tag, result) }
  }

  whole = separator + sets(marks) + separator
  prove every tag: Tag {
    if has_just(tag, marks) { matches_at(twice_round(tag), tag.size, whole) }
  }

  whole
}

fn sets(marks: [Mark]) -> Prefix { marks.map(mark => mark.allowed()) }

// Blanks at either end of a prefix would multiply its ranges and rule out next to nothing.
fn trimmed(prefix: [SymbolSet]) -> Prefix {
  claim every tag: Tag {
    if has_prefix(tag, prefix) { has_prefix(tag, result) }
  }

  first = prefix.find_where(set => set != alphabet.any_character) else return []
  last = prefix.find_last_where(set => set != alphabet.any_character) else panic("there's a first")
  prove every tag: Tag {
    every from in 0..=twice_round(tag).size {
      if matches_at(twice_round(tag), from, prefix) {
        matches_at(twice_round(tag), from + first, prefix[first..last + 1])
      }
    }
  }

  prefix[first..last + 1]
}
