// What a ruler's counters mean, while a turtle is being counted and between turtles.
part of suggestion

spec fn Column.has(self, turtle: Int, symbol: Symbol) -> Bool {
  @latest_turtle == turtle and alphabet.has(@her_symbols, symbol)
}

// How many turtles before this one are counted under the symbol.
spec fn Column.earlier(self, turtle: Int, symbol: Symbol) -> Int {
  @with_symbol[symbol] - Int(@has(turtle, symbol))
}

// The turtle is now counted under this symbol too, if there is one, and nothing else has changed.
spec fn has_counted(was: Column, now: Column, turtle: Int, added: Symbol?) -> Bool {
  now.latest_turtle <= turtle and now.always_on_tag == was.always_on_tag and every symbol: Symbol {
    now.earlier(turtle, symbol) == was.earlier(turtle, symbol)
      and now.has(turtle, symbol) == (was.has(turtle, symbol) or added == symbol)
  }
}

spec fn Ruler.column(self, offset: Int) -> Column {
  opaque
  @columns.items().get(offset - @first_offset) else Column {}
}

// No turtle after this one has been counted.
spec fn Ruler.is_at(self, turtle: Int) -> Bool {
  every offset: Int { @column(offset).latest_turtle <= turtle }
}

spec fn Ruler.is_past(self, turtle: Int) -> Bool { @is_at(turtle) and @common is none }

// One of the ways that this turtle has been counted so far agrees with the answer.
spec fn Ruler.shows(self, turtle: Int, answer: Answer) -> Bool {
  opaque
  if answer.outcome is some(symbol) { return @column(answer.offset).has(turtle, symbol) }
  @common is some((low, high)) and not low <= answer.offset < high
}

// How many turtles before this one agree with the answer.
spec fn Ruler.earlier(self, turtle: Int, answer: Answer) -> Int {
  opaque
  column = @column(answer.offset)
  if answer.outcome is some(symbol) {
    column.earlier(turtle, symbol)
  } else {
    turtle - 1 - column.always_on_tag
  }
}

// All that has been counted since is this turtle.
spec fn Ruler.follows(self, was: Ruler, turtle: Int) -> Bool {
  @is_at(turtle)
    and every answer: Answer { @earlier(turtle, answer) == was.earlier(turtle, answer) }
}

spec fn has_on_tag(was: Ruler, now: Ruler, low: Int, high: Int) -> Bool {
  every offset: Int {
    (before, after) = (was.column(offset), now.column(offset))
    after.always_on_tag == before.always_on_tag + Int(low <= offset < high)
      and after == Column { ..before, always_on_tag: after.always_on_tag }
  }
}

spec fn has_finished(was: Ruler, now: Ruler) -> Bool {
  now.common is none and was.common is some((low, high)) and has_on_tag(was, now, low, high)
}

spec fn Look.answer(self) -> Answer { Answer { offset: @place.offset, outcome: @outcome } }

spec fn all_follow(rulers: [Ruler], were: [Ruler], turtle: Int) -> Bool {
  rulers.size == were.size and every piece, ruler in rulers { ruler.follows(were[piece], turtle) }
}

spec fn any_shows(rulers: [Ruler], turtle: Int, look: Look) -> Bool {
  look.place.piece < rulers.size and rulers[look.place.piece].shows(turtle, look.answer())
}

spec fn left_on(rulers: [Ruler], turtles: Int, look: Look) -> Int {
  if look.place.piece < rulers.size {
    rulers[look.place.piece].earlier(turtles + 1, look.answer())
  } else {
    0
  }
}

proof fn finishing_counts_her(first: [Ruler], unfinished: [Ruler], rulers: [Ruler], turtle: Int) {
  require all_follow(unfinished, first, turtle), rulers.size == first.size
  require every piece, ruler in rulers { has_finished(unfinished[piece], ruler) }
  claim every ruler in rulers { ruler.is_past(turtle) }
  claim every look: Look {
    left_on(rulers, turtle, look)
      == left_on(first, turtle - 1, look) + Int(any_shows(unfinished, turtle, look))
  }
}

spec fn Column.left(self, turtles: Int, outcome: Outcome) -> Int {
  if outcome is some(symbol) { @with_symbol[symbol] } else { turtles - @always_on_tag }
}

proof fn left_is_in_a_column(tally: Tally, which: Size, piece: Size) {
  require which < tally.rulers.size, piece < tally.rulers[which].size
  claim every look: Look {
    if look.reading == which and look.place.piece == piece {
      tally.left(look)
        == tally.rulers[which][piece].column(look.place.offset).left(tally.turtles, look.outcome)
    }
  }
}

spec fn has_check(checks: [Check], look: Look) -> Bool {
  any check in checks { check.reading == look.reading and check.place == look.place }
}

// There's a check for each uncertain character that's counted from a piece before this one.
spec fn has_checks_before(tally: Tally, checks: [Check], which: Int, piece: Int) -> Bool {
  (every check in checks { tally.offers(check) }) and every look: Look {
    is_before = look.reading < which or (look.reading == which and look.place.piece < piece)
    if is_before and tally.is_uncertain(look) { has_check(checks, look) }
  }
}

proof fn no_check_does_better(tally: Tally, checks: [Check], best: Check) {
  require every check in checks {
    tally.offers(check) and best.worst_case() <= check.worst_case()
  }

  claim every look: Look {
    if has_check(checks, look) {
      any outcome: Outcome { tally.left(look.showing(outcome)) >= best.worst_case() }
    }
  }

  prove every check in checks {
    any remainder in check.outcomes { remainder.turtles >= best.worst_case() }
  }
}
