// Why trying each pair of placements finds just the places that some fit hides.
part of wear

spec fn is_hidden(from_piece: [Hidden], place: Place) -> Bool {
  place.piece < from_piece.size and from_piece[place.piece].has(place.offset)
}

// The place is counted from one of the two pieces, and hidden by the wear in or beside the other.
spec fn either_hides(
  reading: Reading,
  tag: [Symbol],
  a: Placement,
  b: Placement,
  place: Place,
) -> Bool {
  (place.piece == a.piece and reading.pair_hides(tag, a, b, place.offset))
    or (place.piece == b.piece and reading.pair_hides(tag, b, a, place.offset))
}

spec fn hides_from(reading: Reading, tag: [Symbol], first: Placement, place: Place) -> Bool {
  opaque
  any later: Placement {
    later.piece >= first.piece
      and reading.fits_with_both(tag, first, later)
      and either_hides(reading, tag, first, later, place)
  }
}

proof fn placements_cover(target: Reading, tag: [Symbol], placements: [Placement]) {
  require tag.size <= Size.largest()
  require every other: Placement { placements.has(other) == target.fits_with(tag, other) }
  claim every place: Place {
    target.may_hide(tag, place)
      == any i in 0..placements.size { hides_from(target, tag, placements[i], place) }
  }

  prove every place: Place {
    if target.may_hide(tag, place) {
      any first: Placement {
        target.fits_with(tag, first) and hides_from(target, tag, first, place)
      }
    }
  } by {
    reading.some_pair_hides(target, tag, place)
  }
}
