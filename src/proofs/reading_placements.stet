// Why one pass from each end finds everywhere that a piece can be.
part of reading

// After the last piece, this is the tag's end.
spec fn Layout.start_of(self, piece: Int, tag: [Symbol]) -> Int { @starts.get(piece) else tag.size }

spec fn Layout.moved(self, piece: Int, start: Int) -> Layout {
  if 0 <= piece < @starts.size {
    Layout { starts: @starts.with_item_at(piece, start) }
  } else {
    self
  }
}

// The first pieces fit at these positions, and no fit of the reading has any of them sooner.
spec fn are_earliest(reading: Reading, tag: [Symbol], starts: [Int]) -> Bool {
  reading.begins_as(tag, starts) and every layout: Layout {
    if reading.fits_as(tag, layout) {
      every i, start in starts { start <= layout.start_of(i, tag) }
    }
  }
}

// A fit that has the pieces before `split` as early as they can be, and that one as late.
spec fn is_spread(
  reading: Reading,
  tag: [Symbol],
  spread: Layout,
  earliest: [Int],
  split: Int,
  free_to: Int,
) -> Bool {
  reading.fits_as(tag, spread)
    and split <= earliest.size
    and spread.start_of(split, tag) == free_to
    and (every i in 0..split { spread.start_of(i, tag) == earliest[i] })
    and every layout: Layout {
      if reading.fits_as(tag, layout) { layout.start_of(split, tag) <= free_to }
    }
}

spec fn is_between(
  reading: Reading,
  tag: [Symbol],
  piece: Int,
  start: Int,
  from: Int,
  to: Int,
) -> Bool {
  reading.may_place(tag, piece, start)
    and from <= start
    and start + reading.pieces[piece].marks.size <= to
}

proof fn can_move(
  reading: Reading,
  tag: [Symbol],
  spread: Layout,
  earliest: [Int],
  piece: Size,
  free_to: Int,
  start: Int,
) {
  require piece < reading.pieces.size, is_spread(reading, tag, spread, earliest, piece + 1, free_to)
  claim if is_between(reading, tag, piece, start, earliest[piece], free_to) {
    reading.fits_as(tag, spread.moved(piece, start))
  }
}

proof fn fits_between(
  reading: Reading,
  tag: [Symbol],
  spread: Layout,
  earliest: [Int],
  piece: Size,
  free_to: Int,
) {
  require piece < reading.pieces.size, is_spread(reading, tag, spread, earliest, piece + 1, free_to)
  require are_earliest(reading, tag, earliest)
  claim is_between(reading, tag, piece, earliest[piece], earliest[piece], free_to)
  claim every placement: Placement {
    if placement.piece == piece {
      reading.fits_with(tag, placement)
        == is_between(reading, tag, piece, placement.start, earliest[piece], free_to)
    }
  }

  prove every placement: Placement {
    if placement.piece == piece
        and is_between(reading, tag, piece, placement.start, earliest[piece], free_to) {
      reading.fits_with(tag, placement)
    }
  } by {
    can_move(reading, tag, spread, earliest, piece, free_to, placement.start)
  }
}

spec fn is_latest_before(
  reading: Reading,
  tag: [Symbol],
  piece: Size,
  start: Size,
  end: Int,
) -> Bool {
  start < end and reading.fits_with(tag, Placement { piece, start }) and every other: Placement {
    if other.piece == piece and start < other.start < end { not reading.fits_with(tag, other) }
  }
}

proof fn one_more_is_spread(
  reading: Reading,
  tag: [Symbol],
  spread: Layout,
  earliest: [Int],
  piece: Size,
  free_to: Size,
  latest: Size,
  end: Int,
) {
  require piece < reading.pieces.size, is_spread(reading, tag, spread, earliest, piece + 1, free_to)
  require are_earliest(reading, tag, earliest), is_latest_before(reading, tag, piece, latest, end)
  require every other: Placement {
    if other.piece == piece and reading.fits_with(tag, other) { other.start < end }
  }

  claim is_spread(reading, tag, spread.moved(piece, latest), earliest, piece, latest)

  prove every layout: Layout {
    if reading.fits_as(tag, layout) { layout.start_of(piece, tag) <= latest }
  } by {
    prove reading.fits_with(tag, Placement { piece, start: layout.start_of(piece, tag) })
  }
}

pub proof fn only_a_fit_shows(reading: Reading, tag: [Symbol], place: Place, outcome: Outcome) {
  about reading.can_show(tag, place, outcome)
  claim if reading.can_show(tag, place, outcome) { reading.fits(tag) }
}

pub proof fn a_fit_shows_something(reading: Reading, tag: [Symbol], place: Place) {
  require reading.fits(tag), place.piece < reading.pieces.size, tag.size <= Size.largest()
  claim any outcome: Outcome { reading.can_show(tag, place, outcome) }

  prove every layout: Layout {
    if reading.fits_as(tag, layout) {
      reading.can_show(tag, place, tag.get(layout.start_of(place.piece, tag) + place.offset))
    }
  } by {
    layout_shows(reading, tag, layout, place)
  }
}

proof fn layout_shows(reading: Reading, tag: [Symbol], layout: Layout, place: Place) {
  require reading.fits_as(tag, layout),
    place.piece < reading.pieces.size,
    tag.size <= Size.largest()

  spec start = layout.start_of(place.piece, tag)
  claim reading.can_show(tag, place, tag.get(start + place.offset))

  prove reading.fits_with(tag, Placement { piece: place.piece, start })
}

pub proof fn an_answer_keeps_what_can_show_it(
  before: Reading,
  after: Reading,
  tag: [Symbol],
  place: Place,
  outcome: Outcome,
) {
  require after.adds_answer(before, place, outcome), tag.size <= Size.largest()
  claim after.fits(tag) == before.can_show(tag, place, outcome)

  prove every layout: Layout {
    after.fits_as(tag, layout)
      == (before.fits_as(tag, layout)
        and tag.get(layout.start_of(place.piece, tag) + place.offset) == outcome)
  }

  prove every layout: Layout {
    if after.fits_as(tag, layout) { before.can_show(tag, place, outcome) }
  } by {
    layout_shows(before, tag, layout, place)
  }
}
