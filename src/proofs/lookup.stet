// What the steps of a lookup know about each other's results.
part of lookup

// These are just the fits of the reading to the first `count` tags.
spec fn lists_fits(fits: [Fit], reading: Reading, tags: [Tag], count: Int) -> Bool {
  count <= tags.size
    and (every fit in fits {
      fit.tag < count
        and reading.fits(tags[fit.tag])
        and reading.needs(tags[fit.tag], fit.confusions)
    })
    and every position in 0..count {
      if reading.fits(tags[position]) {
        any fit in fits { fit.tag == position }
      }
    }
}

spec fn leads_to_every_fit(known: Index, readings: [Reading], found: [Rows]) -> Bool {
  every turtle in 0..known.turtle_count() {
    if known.is_sound() and turtle_fits(readings, known.tags_of(turtle)) {
      known.leads_to(found, turtle)
    }
  }
}

spec fn is_right(candidate: Candidate, known: Index, readings: [Reading]) -> Bool {
  tags = known.tags_of(candidate.turtle)
  candidate.turtle < known.turtle_count()
    and if known.is_sound() {
      turtle_fits(readings, tags) and turtle_needs(readings, tags, candidate.confusions)
    }
}

proof fn prefix_finds_every_fit(
  known: Index,
  readings: Readings,
  one: Reading,
  prefix: prefixes.Prefix,
) {
  require readings.has(one), prefixes.finds_all(prefix, one)
  claim every turtle in 0..known.turtle_count() {
    if known.is_sound() and turtle_fits(readings, known.tags_of(turtle)) {
      any tag in known.tags_of(turtle) { permuterm.has_prefix(tag, prefix) }
    }
  } by {
    prove any tag in known.tags_of(turtle) { one.fits(tag) }
    prove every tag in known.tags_of(turtle) {
      not tag.has(alphabet.separator) and tag.size <= 1 << 48
    }
  }
}
