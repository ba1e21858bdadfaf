// The spec's words, as the claims about a lookup use them. None of this is built.
part of lookup

// A turtle with these tags fits the readings. Two readings have to fit two different tags.
pub spec fn turtle_fits(readings: [Reading], tags: [Tag]) -> Bool {
  opaque
  match readings {
    [only] => any tag in tags { only.fits(tag) }
    [first, second] => any a in tags {
      any b in tags { a != b and first.fits(a) and second.fits(b) }
    }
    else => false
  }
}

// She fits with this many confused characters in all, and with no fewer.
pub spec fn turtle_needs(readings: [Reading], tags: [Tag], total: Int) -> Bool {
  opaque
  fits_with(readings, tags, total)
    and every fewer in 0..total { not fits_with(readings, tags, fewer) }
}

spec fn fits_with(readings: [Reading], tags: [Tag], total: Int) -> Bool {
  match readings {
    [only] => any tag in tags { only.needs(tag, total) }
    [first, second] => any a in tags {
      any b in tags {
        a != b
          and any share in 0..=total { first.needs(a, share) and second.needs(b, total - share) }
      }
    }
    else => false
  }
}

pub spec fn lists(candidates: [Candidate], turtle: Int) -> Bool {
  any candidate in candidates { candidate.turtle == turtle }
}

// She fits in some way that agrees with what the look showed.
pub spec fn turtle_stays(readings: [Reading], tags: [Tag], look: Look) -> Bool {
  opaque
  look.reading < readings.size <= 2 and any tag in tags {
    readings[look.reading].can_show(tag, look.place, look.outcome)
      and (readings.size == 1
        or any other in tags { other != tag and readings[1 - look.reading].fits(other) })
  }
}

pub spec fn left_after(known: Index, readings: [Reading], look: Look) -> Int {
  left_among(known, readings, look, known.turtle_count())
}

spec fn left_among(known: Index, readings: [Reading], look: Look, turtles: Int) -> Int {
  claim result >= 0

  if turtles <= 0 { return 0 }
  left_among(known, readings, look, turtles - 1)
    + Int(turtle_stays(readings, known.tags_of(turtles - 1), look))
}

// The check lists just the outcomes that would leave a turtle, each with how many it would leave.
pub spec fn has_true_counts(check: Check, known: Index, readings: [Reading]) -> Bool {
  (every remainder in check.outcomes {
    0 < remainder.turtles == left_after(known, readings, check.showing(remainder.outcome))
  })
    and every outcome: Outcome {
      if left_after(known, readings, check.showing(outcome)) > 0 {
        suggestion.has_outcome(check.outcomes, outcome)
      }
    }
}

// Whichever character is checked, it may leave at least this many turtles.
pub spec fn none_does_better(known: Index, readings: [Reading], worst_case: Int) -> Bool {
  every look: Look {
    if look.is_on(readings) {
      any outcome: Outcome {
        left_after(known, readings, look.showing(outcome)) >= worst_case
      }
    }
  }
}

// No character could turn out in two ways.
pub spec fn all_is_certain(known: Index, readings: [Reading]) -> Bool {
  every look: Look {
    every other: Outcome {
      if left_after(known, readings, look) > 0
          and left_after(known, readings, look.showing(other)) > 0 {
        other == look.outcome
      }
    }
  }
}
