// The rules of a lookup, from a register's turtles to what's found in their index, and then the
// spec's words as the claims use them. None of this is built.
part of lookup

// Each turtle that fits is listed once, and no other is. She comes ahead of any that needs more
// confused characters.
pub proof fn the_list_is_right(turtles: List<Turtle>, readings: Readings) {
  require every turtle in turtles { alphabet.are_proper(turtle.tags) }

  spec known = index.open(index.build(turtles))
  claim if find(known, readings) returns found {
    listed = found.candidates
    listed.all_distinct(candidate => candidate.turtle)
      and (every number, turtle in turtles {
        lists(listed, number) == turtle_fits(readings, turtle.tags)
      })
      and every i, candidate in listed {
        turtle_needs(readings, turtles[candidate.turtle].tags, candidate.confusions)
          and every later in listed[i..] { candidate.confusions <= later.confusions }
      }
  }

  prove known.holds(turtles)
  prove every number, turtle in turtles {
    are_alike(readings, known.tags_of(number), turtle.tags)
  } by {
    order_of_tags_is_ignored(readings, known.tags_of(number), turtle.tags)
  }
}

// If some turtle fits both readings, just those that do are shown. Otherwise, just those that fit
// either are. No turtle is shown twice.
pub proof fn two_readings_show_the_right_turtles(
  turtles: List<Turtle>,
  first: Reading,
  second: Reading,
) {
  require every turtle in turtles { alphabet.are_proper(turtle.tags) }

  spec known = index.open(index.build(turtles))
  spec one_fits_both = any turtle in turtles { turtle_fits([first, second], turtle.tags) }
  claim if identify(known, [first, second]) returns verdict {
    verdict.shown().all_distinct(candidate => candidate.turtle)
      and every number, turtle in turtles {
        lists(verdict.shown(), number)
          == if one_fits_both {
            turtle_fits([first, second], turtle.tags)
          } else {
            turtle_fits([first], turtle.tags) or turtle_fits([second], turtle.tags)
          }
      }
  }

  prove known.holds(turtles)
  prove every number, turtle in turtles {
    are_alike([first, second], known.tags_of(number), turtle.tags)
      and are_alike([first], known.tags_of(number), turtle.tags)
      and are_alike([second], known.tags_of(number), turtle.tags)
  } by {
    order_of_tags_is_ignored([first, second], known.tags_of(number), turtle.tags)

    // The index may reorder her tags, which doesn't matter to either reading alone.
    order_of_tags_is_ignored([first], known.tags_of(number), turtle.tags)
    order_of_tags_is_ignored([second], known.tags_of(number), turtle.tags)
  }

  if identify(known, [first, second]) returns verdict and verdict is :apart(shown) {
    separate_lists_show_each_once(shown, known, [first], [second])
  }
}

// The turtles that a suggestion counts under an outcome are just those that fit once it's given as
// an answer.
pub proof fn an_answer_leaves_those_counted(
  before: Readings,
  after: Readings,
  look: Look,
  tags: List<Tag>,
) {
  require look.reading < after.size == before.size, every tag in tags { tag.size <= Size.largest() }
  require every which, answered in after {
    if which == look.reading {
      answered.adds_answer(before[which], look.place, look.outcome)
    } else {
      answered == before[which]
    }
  }

  claim turtle_fits(after, tags) == turtle_stays(before, tags, look)

  (was, now) = (before[look.reading], after[look.reading])
  prove every tag in tags { now.fits(tag) == was.can_show(tag, look.place, look.outcome) } by {
    reading.an_answer_keeps_what_can_show_it(was, now, tag, look.place, look.outcome)
  }
}

// Marking characters or gaps as worn away changes neither the list nor its order.
pub proof fn wear_never_changes_the_list(known: Index, plain: Readings, worn: Readings) {
  require known.is_sound(), differ_only_in_wear(plain, worn)
  claim if find(known, plain) returns before and find(known, worn) returns after {
    ranks(before.candidates) == ranks(after.candidates)
  }

  prove every turtle in 0..known.turtle_count() {
    fits_alike(plain, worn, known.tags_of(turtle))
  } by {
    wear_is_ignored(plain, worn, known.tags_of(turtle))
  }

  if find(known, plain) returns before and find(known, worn) returns after {
    there_is_one_list(known, plain, worn, before.candidates, after.candidates)
  }
}

spec fn differ_only_in_wear(a: [Reading], b: [Reading]) -> Bool {
  a.size == b.size and every which, one in a { one.is_same_but_for_wear(b[which]) }
}

// The fewest confusions come first, then the latest to nest, and then the lowest number.
spec fn Candidate.rank(self) -> (Int, Int, Int) { (@confusions, -@recency, @turtle) }

pub spec fn ranks(candidates: [Candidate]) -> [(Int, Int, Int)] {
  candidates.map(candidate => candidate.rank())
}

pub spec fn are_ranked(candidates: [Candidate]) -> Bool {
  every j in 0..candidates.size {
    every i in 0..j { candidates[i].rank() < candidates[j].rank() }
  }
}

// A turtle with these tags fits the readings. Two readings have to fit two different tags.
pub spec fn turtle_fits(readings: [Reading], tags: [Tag]) -> Bool {
  opaque
  match readings {
    [only] => any tag in tags { only.fits(tag) }
    [first, second] => any a in tags {
      any b in tags { a != b and first.fits(a) and second.fits(b) }
    }
    else => false
  }
}

// She fits with this many confused characters in all, and with no fewer.
pub spec fn turtle_needs(readings: [Reading], tags: [Tag], total: Int) -> Bool {
  opaque
  fits_with(readings, tags, total)
    and every fewer in 0..total { not fits_with(readings, tags, fewer) }
}

spec fn fits_with(readings: [Reading], tags: [Tag], total: Int) -> Bool {
  match readings {
    [only] => any tag in tags { only.needs(tag, total) }
    [first, second] => any a in tags {
      any b in tags {
        a != b
          and any share in 0..=total { first.needs(a, share) and second.needs(b, total - share) }
      }
    }
    else => false
  }
}

pub spec fn lists(candidates: [Candidate], turtle: Int) -> Bool {
  any candidate in candidates { candidate.turtle == turtle }
}

// Each turtle that fits is listed once, with her fewest confusions, and no other is.
pub spec fn is_the_list(listed: [Candidate], known: Index, readings: [Reading]) -> Bool {
  is_in_order(listed, known)
    and (every turtle in 0..known.turtle_count() {
      lists(listed, turtle) == turtle_fits(readings, known.tags_of(turtle))
    })
    and every candidate in listed {
      candidate.turtle < known.turtle_count()
        and turtle_needs(readings, known.tags_of(candidate.turtle), candidate.confusions)
    }
}

// No turtle is listed twice, and nothing but her confusions, her date and her number decides where
// she comes.
pub spec fn is_in_order(listed: [Candidate], known: Index) -> Bool {
  listed.all_distinct(candidate => candidate.turtle)
    and are_ranked(listed)
    and every candidate in listed { candidate.recency == known.recency_of(candidate.turtle) }
}

pub spec fn someone_fits(known: Index, readings: [Reading]) -> Bool {
  any turtle in 0..known.turtle_count() { turtle_fits(readings, known.tags_of(turtle)) }
}

pub spec fn Verdict.shown(self) -> [Candidate] {
  match self {
    :together(findings) => findings.candidates
    :apart(separate) => separate.first + separate.second
  }
}

// Each reading has the list that it gets alone, except that the second only counts those turtles
// that are in the first.
pub spec fn are_the_separate_lists(
  shown: SeparateLists,
  known: Index,
  first: [Reading],
  second: [Reading],
) -> Bool {
  is_the_list(shown.first, known, first) and any whole: List<Candidate> {
    is_the_list(whole, known, second)
      and shown.second == whole.filter(candidate => not lists(shown.first, candidate.turtle))
      and shown.second.size + shown.repeats == whole.size
  }
}

// A suggestion is an uncertain character that isn't passed over, and no other such character leaves
// fewer turtles at worst. If advice is needed, there's a suggestion whenever there's one to make.
pub spec fn is_the_advice(advice: Advice, known: Index, readings: [Reading]) -> Bool {
  match advice {
    :not_needed => true
    :all_certain => every look: Look { not is_uncertain(known, readings, look) }
    :all_passed_over => uncertain_are_all_passed_over(known, readings)
    :check(check) => check.outcomes.size >= 2
      and check.outcomes.all_distinct(remainder => remainder.outcome)
      and has_true_counts(check, known, readings)
      and not is_passed_over(known, readings, check.reading, check.place)
      and none_does_better(known, readings, check.worst_case())
  }
}

// She fits in some way that agrees with what the look showed.
pub spec fn turtle_stays(readings: [Reading], tags: [Tag], look: Look) -> Bool {
  opaque
  look.reading < readings.size <= 2 and any tag in tags {
    readings[look.reading].can_show(tag, look.place, look.outcome)
      and (readings.size == 1
        or any other in tags { other != tag and readings[1 - look.reading].fits(other) })
  }
}

pub spec fn left_after(known: Index, readings: [Reading], look: Look) -> Int {
  left_among(known, readings, look, known.turtle_count())
}

spec fn left_among(known: Index, readings: [Reading], look: Look, turtles: Int) -> Int {
  claim result >= 0

  if turtles <= 0 { return 0 }
  left_among(known, readings, look, turtles - 1)
    + Int(turtle_stays(readings, known.tags_of(turtles - 1), look))
}

// The check lists just the outcomes that would leave a turtle, each with how many it would leave.
pub spec fn has_true_counts(check: Check, known: Index, readings: [Reading]) -> Bool {
  (every remainder in check.outcomes {
    0 < remainder.turtles == left_after(known, readings, check.showing(remainder.outcome))
  })
    and every outcome: Outcome {
      if left_after(known, readings, check.showing(outcome)) > 0 {
        suggestion.has_outcome(check.outcomes, outcome)
      }
    }
}

// The reading may have been taken from this tag of hers. It fits, and leaves another tag for any
// second reading.
spec fn may_be_read(readings: [Reading], tags: [Tag], which: Int, tag: Tag) -> Bool {
  0 <= which < readings.size <= 2
    and readings[which].fits(tag)
    and (readings.size == 1
      or any other in tags { other != tag and readings[1 - which].fits(other) })
}

// In some way that she fits, what's marked as worn in this reading hides the place.
pub spec fn turtle_may_hide(readings: [Reading], tags: [Tag], which: Int, place: Place) -> Bool {
  opaque
  any tag in tags {
    may_be_read(readings, tags, which, tag) and readings[which].may_hide(tag, place)
  }
}

pub spec fn is_passed_over(known: Index, readings: [Reading], which: Int, place: Place) -> Bool {
  is_passed_over_among(known, readings, which, place, known.turtle_count())
}

spec fn is_passed_over_among(
  known: Index,
  readings: [Reading],
  which: Int,
  place: Place,
  turtles: Int,
) -> Bool {
  opaque
  any turtle in 0..turtles {
    turtle_may_hide(readings, known.tags_of(turtle), which, place)
  }
}

// Whichever character is checked, of those that aren't passed over, it may leave at least this many
// turtles.
pub spec fn none_does_better(known: Index, readings: [Reading], worst_case: Int) -> Bool {
  every look: Look {
    if look.is_on(readings) and not is_passed_over(known, readings, look.reading, look.place) {
      any outcome: Outcome {
        left_after(known, readings, look.showing(outcome)) >= worst_case
      }
    }
  }
}

// The character could turn out to be this, and could also be something else.
pub spec fn is_uncertain(known: Index, readings: [Reading], look: Look) -> Bool {
  left_after(known, readings, look) > 0 and any other: Outcome {
    other != look.outcome and left_after(known, readings, look.showing(other)) > 0
  }
}

// Some character is uncertain, but each such one is passed over.
pub spec fn uncertain_are_all_passed_over(known: Index, readings: [Reading]) -> Bool {
  (any look: Look { is_uncertain(known, readings, look) }) and every look: Look {
    if is_uncertain(known, readings, look) {
      is_passed_over(known, readings, look.reading, look.place)
    }
  }
}
