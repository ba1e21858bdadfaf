// Chooses the character to check next: the one whose worst outcome leaves the fewest turtles.
//
// A turtle stays in the list after an outcome if any way that she fits has that outcome. She may
// fit by several tags, or with a piece in several positions, so she may count under several
// outcomes.
import ./alphabet { Symbol, SymbolSet, Tag, symbol_count }
import ./pairing { Fit }
import ./reading { Outcome, Place, Reading }

pub data Remainder { outcome: Outcome, turtles: Size }

// A character of one reading's tag, and how many turtles each possible outcome would leave.
pub data Check { reading: Size, place: Place, outcomes: List<Remainder> }

pub fn Check.worst_case(self) -> Size {
  claim every remainder in @outcomes { remainder.turtles <= result }
  claim result == 0 or any remainder in @outcomes { remainder.turtles == result }

  @outcomes.map(remainder => remainder.turtles).max() else 0
}

// `ties` orders the checks that are equally good at worst.
fn choose(checks: [Check], ties: [(Int, Bool, Int)]) -> Check? {
  require ties.size == checks.size
  claim (result is none) == checks.is_empty()
  claim if result is some(chosen) {
    checks.has(chosen) and every other in checks { chosen.worst_case() <= other.worst_case() }
  }

  order = List.filled_by(checks.size, i => (checks[i].worst_case(), ties[i]))
  checks[try order.find_min_by(key => key)]
}

// The turtles that have been counted at one place.
data Column {
  with_symbol: [Size; symbol_count] = [0; symbol_count],
  always_on_tag: Size = 0,  // All the other turtles count under the outcome none.
  latest_turtle: Size = 0,
  her_symbols: SymbolSet = 0,  // What the latest turtle has already been counted under.
}

fn Column.count(edit self, turtle: Size, symbol: Symbol) {
  if @latest_turtle != turtle { (@latest_turtle, @her_symbols) = (turtle, 0) }
  @with_symbol[symbol] += Int(not alphabet.has(@her_symbols, symbol))
  @her_symbols |= alphabet.only(symbol)
}

fn Column.outcomes(self, turtles: Size) -> List<Remainder> {
  var outcomes = List<Remainder>()
  for symbol, count in @with_symbol {
    if count > 0 {
      outcomes.push(Remainder { outcome: u8(symbol), turtles: count })
    }
  }

  if @always_on_tag < turtles {
    outcomes.push(Remainder { outcome: none, turtles: turtles - @always_on_tag })
  }

  outcomes
}

// The places that are counted from one piece. There's a column for each offset from `first_offset`
// on that any tag has reached.
data Ruler {
  first_offset: Int = 0,
  columns: Deque<Column> = Deque(),

  // The offsets that are on the tag in every way that the current turtle fits, once she has one.
  common: (Int, Int)? = none,
}

// Counts a tag in which the piece begins at `start`.
fn Ruler.add_placement(edit self, turtle: Size, tag: [Symbol], start: Int) {
  (low, high) = (-start, tag.size - start)
  while low < @first_offset {
    @columns.push_front(Column {})
    @first_offset -= 1
  }

  while @first_offset + @columns.size < high { @columns.push_back(Column {}) }
  for position, symbol in tag {
    @columns[low + position - @first_offset].count(turtle, symbol)
  }

  (common_low, common_high) = @common else (low, high)
  @common = (max(common_low, low), min(common_high, high))
}

fn Ruler.finish_turtle(edit self) {
  (low, high) = @common.take() else panic("a turtle that fits has a place for every piece")
  for offset in low..high { @columns[offset - @first_offset].always_on_tag += 1 }
}

// Counts turtles as they're found, so that their tags needn't be kept.
pub type Tally {
  readings: [Reading],
  rulers: List<List<Ruler>>,  // One for each piece of each reading.
  turtles: Size = 0,
}

pub fn Tally.new(readings: [Reading]) -> Tally {
  Tally { readings, rulers: readings.map(reading => List.filled(reading.pieces.size, Ruler {})) }
}

// `fits` has, for each reading, the tags that it could have been taken from.
pub fn Tally.add_turtle(edit self, tags: [Tag], fits: [List<Fit>]) {
  @turtles += 1
  turtle = @turtles
  for which, reading in @readings {
    edit rulers = @rulers[which]
    for fit in fits[which] {
      tag = tags[fit.tag]
      for placement in reading.placements(tag) {
        rulers[placement.piece].add_placement(turtle, tag, placement.start)
      }
    }

    for edit ruler in rulers { ruler.finish_turtle() }
  }
}

// Returns none if there aren't two turtles to tell apart, or every character is already certain.
pub fn Tally.best_check(self) -> Check? {
  if @turtles < 2 { return none }

  var checks = List<Check>(), ties = List<(Int, Bool, Int)>()
  for which, reading in @readings {
    for piece, ruler in @rulers[which] {
      for i, column in ruler.columns {
        place = Place { piece, offset: ruler.first_offset + i }
        check = Check { reading: which, place, outcomes: column.outcomes(@turtles) }
        if check.outcomes.size < 2 { continue }
        ties.push(tie_breaker(check, reading.pieces[piece].marks.size))
        checks.push(check)
      }
    }
  }

  choose(checks, ties)
}

// Prefers the check that does best in the other cases, and then one that's close to something that
// could be read, since that's easiest to find and likeliest to be legible.
fn tie_breaker(check: Check, piece_size: Size) -> (Int, Bool, Int) {
  spread = check.outcomes.sum(remainder => remainder.turtles * remainder.turtles)
  distance = max(max(-check.place.offset, check.place.offset + 1 - piece_size), 0)
  (spread, piece_size == 0, distance)
}
