// What the steps of a lookup know about each other's results.
part of lookup

// These are just the fits of the reading to the first `count` tags.
spec fn lists_fits(fits: [Fit], reading: Reading, tags: [Tag], count: Int) -> Bool {
  count <= tags.size
    and (every fit in fits {
      fit.tag < count
        and reading.fits(tags[fit.tag])
        and reading.needs(tags[fit.tag], fit.confusions)
    })
    and every position in 0..count {
      if reading.fits(tags[position]) {
        any fit in fits { fit.tag == position }
      }
    }
}

spec fn leads_to_every_fit(known: Index, readings: [Reading], found: [Rows]) -> Bool {
  every turtle in 0..known.turtle_count() {
    if known.is_sound() and turtle_fits(readings, known.tags_of(turtle)) {
      known.leads_to(found, turtle)
    }
  }
}

// The turtles that are still to come are from this one on, and include all of those that fit.
spec fn comes_next(owners: index.Owners, known: Index, readings: [Reading], first: Int) -> Bool {
  identical(owners.known, known)
    and 0 <= first <= known.turtle_count()
    and (every turtle: Size {
      if owners.will_give(turtle) { first <= turtle < known.turtle_count() }
    })
    and every turtle in first..known.turtle_count() {
      if known.is_sound() and turtle_fits(readings, known.tags_of(turtle)) {
        owners.will_give(turtle)
      }
    }
}

// Of the first `turtles`, just those that fit are listed, in order of number.
spec fn is_listed_to(listed: [Candidate], known: Index, readings: [Reading], turtles: Int) -> Bool {
  are_in_number_order(listed)
    and listed.all_distinct(candidate => candidate.turtle)
    and (every candidate in listed {
      candidate.turtle < turtles and is_right(candidate, known, readings)
    })
    and every turtle in 0..turtles {
      if known.is_sound() and turtle_fits(readings, known.tags_of(turtle)) { lists(listed, turtle) }
    }
}

spec fn is_right(candidate: Candidate, known: Index, readings: [Reading]) -> Bool {
  tags = known.tags_of(candidate.turtle)
  candidate.turtle < known.turtle_count()
    and candidate.recency == known.recency_of(candidate.turtle)
    and if known.is_sound() {
      turtle_fits(readings, tags) and turtle_needs(readings, tags, candidate.confusions)
    }
}

proof fn prefix_finds_every_fit(
  known: Index,
  readings: Readings,
  one: Reading,
  prefix: prefixes.Prefix,
) {
  require readings.has(one), prefixes.finds_all(prefix, one)
  claim every turtle in 0..known.turtle_count() {
    if known.is_sound() and turtle_fits(readings, known.tags_of(turtle)) {
      any tag in known.tags_of(turtle) { permuterm.has_prefix(tag, prefix) }
    }
  }
}

spec fn shows_as_she_stays(readings: [Reading], tags: [Tag], fits: FitsByReading) -> Bool {
  every look: Look {
    suggestion.fits_can_show(readings, tags, fits, look) == turtle_stays(readings, tags, look)
  }
}

spec fn hides_as_she_does(readings: [Reading], tags: [Tag], fits: FitsByReading) -> Bool {
  every which: Size {
    every place: Place {
      wear.fits_may_hide(readings, tags, fits, which, place)
        == turtle_may_hide(readings, tags, which, place)
    }
  }
}

proof fn partnered_fits_show(
  readings: [Reading],
  tags: [Tag],
  which: Int,
  fits: [Fit],
  others: [Fit],
  kept: [Fit],
) {
  require readings.size == 2, 0 <= which <= 1, alphabet.all_differ(tags)
  require lists_fits(fits, readings[which], tags, tags.size),
    lists_fits(others, readings[1 - which], tags, tags.size)
  require every fit: Fit {
    kept.has(fit) == (fits.has(fit) and any other in others { other.tag != fit.tag })
  }

  claim every look: Look {
    if look.reading == which {
      suggestion.fit_can_show(readings[which], tags, kept, look)
        == turtle_stays(readings, tags, look)
    }
  }

  claim every place: Place {
    wear.fit_may_hide(readings[which], tags, kept, place)
      == turtle_may_hide(readings, tags, which, place)
  }
}

proof fn only_fits_stay(readings: [Reading], tags: [Tag]) {
  claim every look: Look {
    if turtle_stays(readings, tags, look) { turtle_fits(readings, tags) }
  }
}

proof fn only_fits_hide(readings: [Reading], tags: [Tag], which: Int, place: Place) {
  about turtle_may_hide(readings, tags, which, place)
  claim if turtle_may_hide(readings, tags, which, place) { turtle_fits(readings, tags) }
}

spec fn is_passed_over_to(passed_over: PassedOver, known: Index, turtles: Int) -> Bool {
  every which: Size {
    every place: Place {
      passed_over.includes(which, place)
        == is_passed_over_among(known, passed_over.readings, which, place, turtles)
    }
  }
}

proof fn skipped_turtles_hide_nothing(known: Index, readings: [Reading], from: Int, to: Int) {
  require 0 <= from <= to,
    every turtle in from..to { not turtle_fits(readings, known.tags_of(turtle)) }
  claim every which: Size {
    every place: Place {
      is_passed_over_among(known, readings, which, place, to)
        == is_passed_over_among(known, readings, which, place, from)
    }
  }
}

spec fn is_tallied_to(tally: Tally, known: Index, turtles: Int) -> Bool {
  every look: Look {
    tally.left(look) == left_among(known, tally.readings, look, turtles)
  }
}

// All that the advice needs to know of the first `turtles` has been collected.
spec fn is_counted_to(
  tally: Tally,
  passed_over: PassedOver,
  known: Index,
  readings: [Reading],
  turtles: Int,
) -> Bool {
  tally.readings == readings
    and passed_over.readings == readings
    and if known.is_sound() {
      is_tallied_to(tally, known, turtles) and is_passed_over_to(passed_over, known, turtles)
    }
}

proof fn skipped_turtles_count_for_nothing(known: Index, readings: [Reading], from: Int, to: Int) {
  require 0 <= from <= to,
    every turtle in from..to { not turtle_fits(readings, known.tags_of(turtle)) }
  decreases to
  claim every look: Look {
    left_among(known, readings, look, to) == left_among(known, readings, look, from)
  }

  if from < to {
    skipped_turtles_count_for_nothing(known, readings, from, to - 1)
  }
}

proof fn she_stays_after_something(known: Index, readings: [Reading], turtle: Int, look: Look) {
  spec tags = known.tags_of(turtle)

  require turtle_fits(readings, tags), look.is_on(readings)

  claim any outcome: Outcome { turtle_stays(readings, tags, look.showing(outcome)) }

  one = readings[look.reading]
  prove every tag in tags {
    if one.fits(tag) {
      any outcome: Outcome { one.can_show(tag, look.place, outcome) }
    }
  } by {
    reading.a_fit_shows_something(one, tag, look.place)
  }
}

// If this outcome is the only one that leaves anyone, it leaves all who stay after any other look.
proof fn a_certain_outcome_leaves_all(
  known: Index,
  readings: [Reading],
  certain: Look,
  other: Look,
  turtles: Int,
) {
  require certain.is_on(readings)
  require every outcome: Outcome {
    outcome == certain.outcome
      or left_among(known, readings, certain.showing(outcome), turtles) == 0
  }

  decreases turtles
  claim left_among(known, readings, certain, turtles) >= left_among(known, readings, other, turtles)

  if turtles > 0 {
    a_certain_outcome_leaves_all(known, readings, certain, other, turtles - 1)
    if turtle_stays(readings, known.tags_of(turtles - 1), other) {
      she_stays_after_something(known, readings, turtles - 1, certain)
    }
  }
}

proof fn certain_characters_do_no_better(
  tally: Tally,
  known: Index,
  readings: [Reading],
  check: Check,
) {
  require tally.readings == readings,
    is_tallied_to(tally, known, known.turtle_count()),
    tally.agrees_with(check)
  require every look: Look {
    if tally.is_uncertain(look) and not is_passed_over(known, readings, look.reading, look.place) {
      any outcome: Outcome { tally.left(look.showing(outcome)) >= check.worst_case() }
    }
  }

  claim has_true_counts(check, known, readings)
    and none_does_better(known, readings, check.worst_case())

  prove every look: Look {
    every remainder in check.outcomes {
      if look.is_on(readings) and is_only_outcome(tally, look) {
        tally.left(look) >= remainder.turtles
      }
    }
  } by {
    a_certain_outcome_leaves_all(
      known,
      readings,
      look,
      check.showing(remainder.outcome),
      known.turtle_count(),
    )
  }

  prove every look: Look {
    if look.is_on(readings) and not is_passed_over(known, readings, look.reading, look.place) {
      any outcome: Outcome { tally.left(look.showing(outcome)) >= check.worst_case() }
    }
  }
}

// No turtle after the first `done` fits, so the advice for those is the advice for all.
proof fn the_advice_is_right(
  advice: Advice,
  tally: Tally,
  passed_over: PassedOver,
  known: Index,
  readings: [Reading],
  done: Int,
) {
  require known.is_sound(), is_counted_to(tally, passed_over, known, readings, done)
  require 0 <= done <= known.turtle_count(),
    every turtle in done..known.turtle_count() { not turtle_fits(readings, known.tags_of(turtle)) }
  require tally.advise(passed_over) returns _ and advice == tally.advise(passed_over)
  claim is_the_advice(advice, known, readings)

  skipped_turtles_count_for_nothing(known, readings, done, known.turtle_count())
  skipped_turtles_hide_nothing(known, readings, done, known.turtle_count())
  if advice is :check(best) {
    certain_characters_do_no_better(tally, known, readings, best)
  }
}

spec fn is_only_outcome(tally: Tally, look: Look) -> Bool {
  every outcome: Outcome {
    outcome == look.outcome or tally.left(look.showing(outcome)) <= 0
  }
}

spec fn are_alike(readings: [Reading], a: [Tag], b: [Tag]) -> Bool {
  turtle_fits(readings, a) == turtle_fits(readings, b) and every total: Int {
    turtle_needs(readings, a, total) == turtle_needs(readings, b, total)
  }
}

proof fn order_of_tags_is_ignored(readings: [Reading], a: [Tag], b: [Tag]) {
  require alphabet.are_same(a, b)
  claim are_alike(readings, a, b)

  prove every total: Int {
    fits_with(readings, a, total) == fits_with(readings, b, total)
  }
}

spec fn are_in_number_order(candidates: [Candidate]) -> Bool {
  every j in 0..candidates.size {
    every i in 0..j { candidates[i].turtle < candidates[j].turtle }
  }
}

spec fn fits_alike(a: [Reading], b: [Reading], tags: [Tag]) -> Bool {
  turtle_fits(a, tags) == turtle_fits(b, tags)
    and every total: Int { turtle_needs(a, tags, total) == turtle_needs(b, tags, total) }
}

proof fn wear_is_ignored(a: [Reading], b: [Reading], tags: [Tag]) {
  require differ_only_in_wear(a, b)
  claim fits_alike(a, b, tags)

  prove every which, one in a {
    every tag in tags {
      one.fits(tag) == b[which].fits(tag)
        and every count: Int { one.needs(tag, count) == b[which].needs(tag, count) }
    }
  } by {
    reading.wear_changes_no_fit(one, b[which], tag)
  }

  prove every total: Int { fits_with(a, tags, total) == fits_with(b, tags, total) }
}

proof fn she_needs_one_count(readings: [Reading], tags: [Tag], a: Int, b: Int) {
  about turtle_needs(readings, tags, a), turtle_needs(readings, tags, b)
  claim if turtle_needs(readings, tags, a) and turtle_needs(readings, tags, b) { a == b }
}

proof fn there_is_one_list(
  known: Index,
  a: [Reading],
  b: [Reading],
  of_a: [Candidate],
  of_b: [Candidate],
) {
  require is_the_list(of_a, known, a), is_the_list(of_b, known, b)
  require every turtle in 0..known.turtle_count() { fits_alike(a, b, known.tags_of(turtle)) }
  claim ranks(of_a) == ranks(of_b)

  same_members_sorted(ranks(of_a), ranks(of_b), (x, y) => x < y)
}

proof fn separate_lists_show_each_once(
  shown: SeparateLists,
  known: Index,
  first: [Reading],
  second: [Reading],
) {
  require are_the_separate_lists(shown, known, first, second)
  claim (shown.first + shown.second).all_distinct(candidate => candidate.turtle)
  claim every turtle in 0..known.turtle_count() {
    lists(shown.first + shown.second, turtle)
      == (turtle_fits(first, known.tags_of(turtle)) or turtle_fits(second, known.tags_of(turtle)))
  }
}
