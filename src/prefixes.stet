// Turns a reading into searches of the permuterm index.
import ./alphabet { SymbolSet }
import ./reading { Mark, Reading }

pub type Prefix = List<SymbolSet>

const separator: Prefix = [alphabet.only(alphabet.separator)]

// A tag that fits the reading has, for each of these prefixes, a rotation that begins with it. So
// any one of them finds every such tag, perhaps with others that don't fit.
pub fn of(reading: Reading) -> List<Prefix> {
  pieces = reading.pieces
  if pieces.size == 1 { return [without_gap(pieces[0].marks)] }

  var prefixes: List<Prefix> = [across_the_ends(pieces[0].marks, pieces[pieces.size - 1].marks)]
  for middle in pieces[1..pieces.size - 1] { prefixes.push(trimmed(sets(middle.marks))) }
  prefixes
}

// START*END becomes END$START.
fn across_the_ends(start: [Mark], end: [Mark]) -> Prefix {
  trimmed(sets(end) + separator + sets(start))
}

// The search branches at every blank, so the longest run of them is skipped as if it were a gap.
fn without_gap(marks: [Mark]) -> Prefix {
  var longest = 0, longest_end = 0, run = 0
  for i, mark in marks {
    run = if mark is :blank { run + 1 } else { 0 }
    if run > longest { (longest, longest_end) = (run, i + 1) }
  }

  if longest == 0 { return separator + sets(marks) + separator }
  across_the_ends(marks[..longest_end - longest], marks[longest_end..])
}

fn sets(marks: [Mark]) -> Prefix { marks.map(mark => mark.allowed()) }

// Blanks at either end of a prefix would multiply its ranges and rule out next to nothing.
fn trimmed(prefix: [SymbolSet]) -> Prefix {
  first = prefix.find_where(set => set != alphabet.any_character) else return []
  last = prefix.find_last_where(set => set != alphabet.any_character) else panic("there's a first")
  prefix[first..last + 1]
}
