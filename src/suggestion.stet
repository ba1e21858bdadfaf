// Chooses the character to check next: of those that aren't passed over, the one whose worst
// outcome leaves the fewest turtles.
//
// A turtle stays in the list after an outcome if any way that she fits has that outcome. She may
// fit by several tags, or with a piece in several positions, so she may count under several
// outcomes.
part proofs/suggestion

import ./alphabet { Symbol, SymbolSet, Tag, symbol_count }
import ./pairing { Fit, FitsByReading }
import ./reading { Answer, Outcome, Place, Reading }
import ./wear { PassedOver }

// A character of one reading's tag, and something that it could turn out to be.
pub spec data Look { reading: Size, place: Place, outcome: Outcome }

pub spec fn Look.showing(self, outcome: Outcome) -> Look { Look { ..self, outcome } }

pub spec fn Look.is_on(self, readings: [Reading]) -> Bool {
  @reading < readings.size and @place.piece < readings[@reading].pieces.size
}

pub data Remainder { outcome: Outcome, turtles: Size }

// A character of one reading's tag, and how many turtles each possible outcome would leave.
pub data Check { reading: Size, place: Place, outcomes: List<Remainder> }

pub spec fn Check.showing(self, outcome: Outcome) -> Look {
  Look { reading: @reading, place: @place, outcome }
}

pub fn Check.worst_case(self) -> Size {
  claim every remainder in @outcomes { remainder.turtles <= result }
  claim result == 0 or any remainder in @outcomes { remainder.turtles == result }

  @outcomes.map(remainder => remainder.turtles).max() else 0
}

// `ties` orders the checks that are equally good at worst.
fn choose(checks: [Check], ties: [(Int, Bool, Int)]) -> Check? {
  require ties.size == checks.size
  claim (result is none) == checks.is_empty()
  claim if result is some(chosen) {
    checks.has(chosen) and every other in checks { chosen.worst_case() <= other.worst_case() }
  }

  order = List.filled_by(checks.size, i => (checks[i].worst_case(), ties[i]))
  checks[try order.find_min_by(key => key)]
}

// The turtles that have been counted at one place.
data Column {
  with_symbol: [Size; symbol_count] = [0; symbol_count],
  always_on_tag: Size = 0,  // All the other turtles count under the outcome none.
  latest_turtle: Size = 0,
  her_symbols: SymbolSet = 0,  // What the latest turtle has already been counted under.
}

fn Column.count(edit self, turtle: Size, symbol: Symbol) {
  claim if old @latest_turtle <= turtle { has_counted(old self, self, turtle, symbol) }

  if @latest_turtle != turtle { (@latest_turtle, @her_symbols) = (turtle, 0) }
  @with_symbol[symbol] += Int(not alphabet.has(@her_symbols, symbol))
  @her_symbols |= alphabet.only(symbol)
}

fn Column.outcomes(self, turtles: Size) -> List<Remainder> {
  claim result.all_distinct(remainder => remainder.outcome)
  claim every remainder in result { 0 < remainder.turtles == @left(turtles, remainder.outcome) }
  claim every outcome: Outcome {
    if @left(turtles, outcome) > 0 { has_outcome(result, outcome) }
  }

  var outcomes = List<Remainder>()
  for symbol, count in @with_symbol {
    invariant every remainder in outcomes {
      remainder.outcome is some(done)
        and done < symbol
        and 0 < remainder.turtles == @with_symbol[done]
    }

    invariant every done: Symbol {
      if done < symbol and @with_symbol[done] > 0 { has_outcome(outcomes, done) }
    }

    if count > 0 {
      outcomes.push(Remainder { outcome: u8(symbol), turtles: count })
    }
  }

  if @always_on_tag < turtles {
    outcomes.push(Remainder { outcome: none, turtles: turtles - @always_on_tag })
  }

  outcomes
}

// The places that are counted from one piece. There's a column for each offset from `first_offset`
// on that any tag has reached.
data Ruler {
  first_offset: Int = 0,
  columns: Deque<Column> = Deque(),

  // The offsets that are on the tag in every way that the current turtle fits, once she has one.
  common: (Int, Int)? = none,
}

// Counts a tag in which the piece begins at `start`.
fn Ruler.add_placement(edit self, turtle: Size, tag: [Symbol], start: Int) {
  proved require @is_at(turtle)
  claim @follows(old self, turtle)
  claim every answer: Answer {
    @shows(turtle, answer)
      == ((old self).shows(turtle, answer) or tag.get(start + answer.offset) == answer.outcome)
  }

  (low, high) = (-start, tag.size - start)
  @reach(low, high)
  for position, symbol in tag {
    invariant every offset: Int {
      has_counted(
        (old self).column(offset),
        @column(offset),
        turtle,
        tag[..position].get(start + offset),
      )
    }

    @columns[low + position - @first_offset].count(turtle, symbol)
  }

  (common_low, common_high) = @common else (low, high)
  @common = (max(common_low, low), min(common_high, high))
}

// Adds empty columns until there's one for each offset in low..high.
inline fn Ruler.reach(edit self, low: Int, high: Int) {
  claim @common == old @common
    and every offset: Int { @column(offset) == (old self).column(offset) }

  while low < @first_offset {
    @columns.push_front(Column {})
    @first_offset -= 1
  }

  while @first_offset + @columns.size < high { @columns.push_back(Column {}) }
}

fn Ruler.finish_turtle(edit self) {
  claim has_finished(old self, self)

  (low, high) = @common.take() else panic("a turtle that fits has a place for every piece")
  for offset in low..high {
    invariant @common is none and has_on_tag(old self, self, low, offset)

    @columns[offset - @first_offset].always_on_tag += 1
  }
}

// Counts a tag wherever each piece of the reading can be on it.
inline fn add_tag(edit rulers: [Ruler], turtle: Size, reading: Reading, tag: [Symbol]) {
  proved require every ruler in rulers { ruler.is_at(turtle) }
  claim all_follow(rulers, old rulers, turtle)
  claim every look: Look {
    any_shows(rulers, turtle, look)
      == (any_shows(old rulers, turtle, look) or reading.can_show(tag, look.place, look.outcome))
  }

  placements = reading.placements(tag)
  for i, placement in placements {
    invariant every look: Look {
      any_shows(rulers, turtle, look)
        == (any_shows(old rulers, turtle, look)
          or any j in 0..i { placements[j].shows(tag, look.place, look.outcome) })
    }

    rulers[placement.piece].add_placement(turtle, tag, placement.start)
  }
}

// Counts a turtle on one reading's rulers, by each tag that it could have been taken from.
fn add_fits(edit rulers: [Ruler], turtle: Size, reading: Reading, tags: [Tag], fits: [Fit]) {
  proved require turtle > 0 and every ruler in rulers { ruler.is_past(turtle - 1) }
  claim rulers.size == old rulers.size and every ruler in rulers { ruler.is_past(turtle) }
  claim every look: Look {
    left_on(rulers, turtle, look)
      == left_on(old rulers, turtle - 1, look) + Int(fit_can_show(reading, tags, fits, look))
  }

  for i, fit in fits {
    invariant every look: Look {
      any_shows(rulers, turtle, look) == fit_can_show(reading, tags, fits[..i], look)
    }

    add_tag(edit rulers, turtle, reading, tags[fit.tag])
  }

  spec unfinished = rulers
  for edit ruler in rulers { ruler.finish_turtle() }

  proof finishing_counts_her(old rulers, unfinished, rulers, turtle)
}

pub spec fn fit_can_show(reading: Reading, tags: [Tag], fits: [Fit], look: Look) -> Bool {
  any fit in fits {
    tags.get(fit.tag) is some(tag) and reading.can_show(tag, look.place, look.outcome)
  }
}

// Counts turtles as they're found, so that their tags needn't be kept.
pub type Tally {
  pub readonly readings: [Reading],
  rulers: List<List<Ruler>>,  // One for each piece of each reading.
  pub readonly turtles: Size = 0,
}
  claim @rulers.size == @readings.size and every which, reading in @readings {
    @rulers[which].size == reading.pieces.size
      and every ruler in @rulers[which] { ruler.is_past(@turtles) }
  }

// How many turtles are counted as staying in the list after this look.
pub spec fn Tally.left(self, look: Look) -> Int {
  opaque
  if @rulers.get(look.reading) is some(rulers) { left_on(rulers, @turtles, look) } else { 0 }
}

pub fn Tally.new(readings: [Reading]) -> Tally {
  claim result.readings == readings
    and result.turtles == 0
    and every look: Look { result.left(look) == 0 }

  Tally { readings, rulers: readings.map(reading => List.filled(reading.pieces.size, Ruler {})) }
}

pub spec fn fits_can_show(
  readings: [Reading],
  tags: [Tag],
  fits: FitsByReading,
  look: Look,
) -> Bool {
  look.reading < min(readings.size, fits.size)
    and fit_can_show(readings[look.reading], tags, fits[look.reading], look)
}

pub fn Tally.add_turtle(edit self, tags: [Tag], fits: FitsByReading) {
  claim @readings == old @readings and @turtles == old @turtles + 1
  claim every look: Look {
    @left(look) == (old self).left(look) + Int(fits_can_show(@readings, tags, fits, look))
  }

  @turtles += 1
  for which, reading in @readings {
    add_fits(edit @rulers[which], @turtles, reading, tags, fits[which])
  }
}

// The check lists just the outcomes that would leave a turtle, each with its count.
pub spec fn Tally.agrees_with(self, check: Check) -> Bool {
  (every remainder in check.outcomes {
    0 < remainder.turtles == @left(check.showing(remainder.outcome))
  })
    and every outcome: Outcome {
      if @left(check.showing(outcome)) > 0 { has_outcome(check.outcomes, outcome) }
    }
}

pub spec fn has_outcome(outcomes: [Remainder], outcome: Outcome) -> Bool {
  any remainder in outcomes { remainder.outcome == outcome }
}

// The character could turn out to be this, and could also be something else.
pub spec fn Tally.is_uncertain(self, look: Look) -> Bool {
  @left(look) > 0
    and any other: Outcome { other != look.outcome and @left(look.showing(other)) > 0 }
}

pub type Advice =
  | not_needed       // There aren't two turtles to tell apart.
  | all_certain      // No character could turn out in two ways.
  | all_passed_over  // Some could, but each of those is passed over.
  | check(Check)

pub fn Tally.advise(self, passed_over: PassedOver) -> Advice {
  claim (result is :not_needed) == (@turtles < 2)
  claim if result is :check(check) {
    @offers(check) and not passed_over.includes(check.reading, check.place)
  }

  claim if result is :all_passed_over {
    any look: Look { @is_uncertain(look) }
  }

  claim every look: Look {
    if @turtles >= 2 and @is_uncertain(look) {
      result is not :all_certain
        and (passed_over.includes(look.reading, look.place)
          or (result is :check(check)
            and any outcome: Outcome { @left(look.showing(outcome)) >= check.worst_case() }))
    }
  }

  if @turtles < 2 { return :not_needed }

  uncertain = @uncertain_checks()
  if uncertain.is_empty() { return :all_certain }

  checks = uncertain.filter(check => not passed_over.has(check.reading, check.place))
  ties = checks.map(
    check => tie_breaker(check, @readings[check.reading].pieces[check.place.piece].marks.size)
  )
  best = choose(checks, ties) else return :all_passed_over
  proof no_check_does_better(self, checks, best)
  :check(best)
}

pub spec fn Tally.offers(self, check: Check) -> Bool {
  @agrees_with(check)
    and check.outcomes.size >= 2
    and check.outcomes.all_distinct(remainder => remainder.outcome)
}

fn Tally.uncertain_checks(self) -> List<Check> {
  claim has_checks_before(self, result, @readings.size, 0)

  var checks = List<Check>()
  for which, rulers in @rulers {
    for piece in 0..rulers.size {
      invariant has_checks_before(self, checks, which, piece)

      checks.append(@checks_from(which, piece))
    }
  }

  checks
}

// Returns a check for each uncertain character that's counted from this piece.
fn Tally.checks_from(self, which: Size, piece: Size) -> List<Check> {
  claim every check in result { @offers(check) }
  claim every look: Look {
    if look.reading == which and look.place.piece == piece and @is_uncertain(look) {
      has_check(result, look)
    }
  }

  ruler = @rulers[which][piece]
  proof left_is_in_a_column(self, which, piece)
  var checks = List<Check>()
  for i, column in ruler.columns {
    invariant every look: Look {
      if look.reading == which
          and look.place.piece == piece
          and look.place.offset < ruler.first_offset + i
          and @is_uncertain(look) {
        has_check(checks, look)
      }
    }

    place = Place { piece, offset: ruler.first_offset + i }
    check = Check { reading: which, place, outcomes: column.outcomes(@turtles) }
    if check.outcomes.size >= 2 { checks.push(check) }
  }

  checks
}

// Prefers the check that does best in the other cases, and then one that's close to something that
// could be read, since that's easiest to find and likeliest to be legible.
fn tie_breaker(check: Check, piece_size: Size) -> (Int, Bool, Int) {
  spread = check.outcomes.sum(remainder => remainder.turtles * remainder.turtles)
  distance = max(max(-check.place.offset, check.place.offset + 1 - piece_size), 0)
  (spread, piece_size == 0, distance)
}
