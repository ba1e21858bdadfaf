// Why a pass to the right finds the placements that share a fit with a given one.
part of reading

// No fit that has `first` puts this piece sooner, and one puts it just there.
spec fn is_earliest_with(
  reading: Reading,
  tag: [Symbol],
  first: Placement,
  piece: Size,
  start: Int,
) -> Bool {
  reading.fits_with_both(tag, first, Placement { piece, start }) and every other: Placement {
    if other.piece == piece and reading.fits_with_both(tag, first, other) { start <= other.start }
  }
}

// Takes the pieces before `split` from one layout, and the rest from another.
spec fn spliced(left: Layout, right: Layout, split: Int) -> Layout {
  if 0 <= split <= min(left.starts.size, right.starts.size) {
    Layout { starts: left.starts[..split] + right.starts[split..] }
  } else {
    left
  }
}

proof fn fits_can_be_spliced(
  reading: Reading,
  tag: [Symbol],
  left: Layout,
  right: Layout,
  first: Placement,
  next: Placement,
) {
  require reading.fits_as(tag, left), reading.fits_as(tag, right)
  require first.piece < next.piece < reading.pieces.size
  require left.starts.get(first.piece) == first.start, right.starts.get(next.piece) == next.start
  require left.start_of(next.piece - 1, tag) + reading.pieces[next.piece - 1].marks.size
    <= next.start
  claim reading.fits_with_both(tag, first, next)

  prove reading.fits_as(tag, spliced(left, right, next.piece))
}

proof fn next_piece_goes_after(
  reading: Reading,
  tag: [Symbol],
  first: Placement,
  piece: Size,
  earliest: Int,
) {
  require first.piece <= piece < reading.pieces.size - 1
  require is_earliest_with(reading, tag, first, piece, earliest)

  spec free_from = earliest + reading.pieces[piece].marks.size
  claim every next: Placement {
    if next.piece == piece + 1 {
      reading.fits_with_both(tag, first, next)
        == (reading.fits_with(tag, next) and next.start >= free_from)
    }
  }

  prove every next: Placement {
    every left: Layout {
      every right: Layout {
        if next.piece == piece + 1
            and next.start >= free_from
            and reading.fits_as(tag, left)
            and left.starts.get(first.piece) == first.start
            and left.starts.get(piece) == earliest
            and reading.fits_as(tag, right)
            and right.starts.get(next.piece) == next.start {
          reading.fits_with_both(tag, first, next)
        }
      }
    }
  } by {
    fits_can_be_spliced(reading, tag, left, right, first, next)
  }

  prove every layout: Layout {
    if reading.fits_as(tag, layout) and layout.starts.get(first.piece) == first.start {
      layout.start_of(piece + 1, tag) >= free_from
    }
  } by {
    prove reading.fits_with_both(tag, first, Placement {
      piece,
      start: layout.start_of(piece, tag),
    })
  }
}

pub proof fn sharing_is_mutual(reading: Reading, tag: [Symbol], a: Placement, b: Placement) {
  about reading.fits_with_both(tag, a, b)
  claim if reading.fits_with_both(tag, a, b) {
    reading.fits_with_both(tag, b, a) and reading.fits_with(tag, a)
  }
}
