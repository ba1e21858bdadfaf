// What the steps of a lookup know about each other's results.
part of lookup

// These are just the fits of the reading to the first `count` tags.
spec fn lists_fits(fits: [Fit], reading: Reading, tags: [Tag], count: Int) -> Bool {
  count <= tags.size
    and (every fit in fits {
      fit.tag < count
        and reading.fits(tags[fit.tag])
        and reading.needs(tags[fit.tag], fit.confusions)
    })
    and every position in 0..count {
      if reading.fits(tags[position]) {
        any fit in fits { fit.tag == position }
      }
    }
}
