// The rule for two readings: they were taken from two flippers, so they fit two different tags.

// A reading fits the tag at this position among one turtle's tags.
pub data Fit { tag: Size, confusions: Size }

// For each reading, the tags of one turtle that it could have been taken from.
pub type FitsByReading = List<List<Fit>>

// Returns the fewest confusions with which the two readings fit different tags, or none if they
// can't.
pub fn fewest_confusions(first: [Fit], second: [Fit]) -> Int? {
  claim if result is some(total) {
    any a in first {
      any b in second { a.tag != b.tag and total == a.confusions + b.confusions }
    }
  }

  claim every a in first {
    every b in second {
      if a.tag != b.tag {
        result is some(total) and total <= a.confusions + b.confusions
      }
    }
  }

  // One of the two can always keep its best tag, since at worst the other takes its next best.
  if_first_keeps = with_best_of(first, second)
  if_second_keeps = with_best_of(second, first)
  if if_first_keeps is some(x) and if_second_keeps is some(y) {
    min(x, y)
  } else {
    if_first_keeps else if_second_keeps
  }
}

fn with_best_of(fits: [Fit], others: [Fit]) -> Int? {
  best = try fits.min_by(fit => fit.confusions)
  partners = others.filter(other => other.tag != best.tag)
  partner = try partners.min_by(fit => fit.confusions)
  best.confusions + partner.confusions
}

// Keeps the fits that leave some tag for the other reading.
pub fn with_partner(fits: [Fit], others: [Fit]) -> List<Fit> {
  claim every fit: Fit {
    result.has(fit) == (fits.has(fit) and any other in others { other.tag != fit.tag })
  }

  fits.filter(fit => others.any(other => other.tag != fit.tag))
}

test "one tag can't serve both readings" {
  exact = Fit { tag: 0, confusions: 0 }
  confused = Fit { tag: 1, confusions: 2 }
  expect fewest_confusions([exact], [exact]) is none
  expect fewest_confusions([exact, confused], [exact]) == 2
  expect with_partner([exact, confused], [exact]) == [confused]
}
