// Why pairs of placements are enough to tell what wear hides.
part of reading

// The wear in or beside the piece that's at `other` hides this offset from the piece at `origin`.
pub spec fn Reading.pair_hides(
  self,
  tag: [Symbol],
  origin: Placement,
  other: Placement,
  offset: Int,
) -> Bool {
  position = origin.start + offset
  @pieces.get(other.piece) is some(piece)
    and ((0 <= position < tag.size and piece.worn.has(position - other.start))
      or (other.piece <= origin.piece
        and other.piece > 0
        and piece.follows_worn_gap
        and position < other.start)
      or (other.piece >= origin.piece
        and other.piece + 1 < @pieces.size
        and @pieces[other.piece + 1].follows_worn_gap
        and position >= other.start + piece.marks.size))
}

spec fn has_hiding_pair(reading: Reading, tag: [Symbol], place: Place) -> Bool {
  any origin: Placement {
    any other: Placement {
      origin.piece == place.piece
        and reading.fits_with_both(tag, origin, other)
        and reading.pair_hides(tag, origin, other, place.offset)
    }
  }
}

spec fn Layout.placement(self, piece: Size, tag: [Symbol]) -> Placement {
  Placement { piece, start: @start_of(piece, tag) }
}

proof fn layout_hides_by_a_pair(reading: Reading, tag: [Symbol], layout: Layout, place: Place) {
  require reading.fits_as(tag, layout),
    reading.hides_as(tag, layout, place),
    tag.size <= Size.largest()
  claim has_hiding_pair(reading, tag, place)

  origin = layout.placement(place.piece, tag)
  prove every i in 0..reading.pieces.size {
    reading.fits_with_both(tag, origin, layout.placement(i, tag))
  }
}

pub proof fn some_pair_hides(reading: Reading, tag: [Symbol], place: Place) {
  require tag.size <= Size.largest()
  claim reading.may_hide(tag, place) == has_hiding_pair(reading, tag, place)

  prove every layout: Layout {
    if reading.fits_as(tag, layout) and reading.hides_as(tag, layout, place) {
      has_hiding_pair(reading, tag, place)
    }
  } by {
    layout_hides_by_a_pair(reading, tag, layout, place)
  }
}

pub proof fn only_wear_hides(reading: Reading, tag: [Symbol], place: Place) {
  about reading.may_hide(tag, place)
  claim if reading.may_hide(tag, place) { reading.has_wear() and reading.fits(tag) }
}

pub proof fn wear_changes_no_fit(a: Reading, b: Reading, tag: [Symbol]) {
  require a.is_same_but_for_wear(b)
  claim a.fits(tag) == b.fits(tag)
  claim every count: Int { a.needs(tag, count) == b.needs(tag, count) }

  prove every layout: Layout { a.fits_as(tag, layout) == b.fits_as(tag, layout) }
}
