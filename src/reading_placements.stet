// Where on a tag each piece of a reading can be, and so what a close look could show.
part of reading

// A piece, and a position of a tag for it to begin at.
pub data Placement { piece: Size, start: Int }

pub spec fn Reading.fits_with(self, tag: [Symbol], placement: Placement) -> Bool {
  opaque
  any layout: Layout {
    @fits_as(tag, layout) and layout.starts.get(placement.piece) == placement.start
  }
}

// In some way that the tag fits, a close look at the place would show this.
pub spec fn Reading.can_show(self, tag: [Symbol], place: Place, outcome: Outcome) -> Bool {
  opaque
  any placement: Placement {
    @fits_with(tag, placement) and placement.shows(tag, place, outcome)
  }
}

pub spec fn Placement.shows(self, tag: [Symbol], place: Place, outcome: Outcome) -> Bool {
  @piece == place.piece and tag.get(@start + place.offset) == outcome
}

// Returns every position at which each piece begins in some fit of the whole reading.
pub fn Reading.placements(self, tag: [Symbol]) -> List<Placement> {
  claim every placement: Placement { result.has(placement) == @fits_with(tag, placement) }

  // A piece can be wherever it fits between the earliest end of the pieces before it and the latest
  // start of those after it.
  earliest = @earliest_starts(tag) else return []
  var found = List<Placement>(), free_to = tag.size
  spec var spread = Layout { starts: earliest }
  for index, piece in reverse @pieces {
    // `spread` is the fit that leaves the next piece the most room.
    invariant is_spread(self, tag, spread, earliest, index, free_to)
    invariant every placement: Placement {
      found.has(placement) == (placement.piece >= index and @fits_with(tag, placement))
    }

    spec limit = free_to
    proof fits_between(self, tag, spread, earliest, index, limit)
    last = min(@starts(index, tag.size).1, free_to - piece.marks.size)
    for start in earliest[index]..last + 1 {
      invariant every placement: Placement {
        found.has(placement)
          == (@fits_with(tag, placement)
            and (placement.piece > index or (placement.piece == index and placement.start < start)))
      }

      invariant start == earliest[index] or is_latest_before(self, tag, index, free_to, start)

      if piece.confusions_at(tag, start) is none { continue }
      found.push(Placement { piece: index, start })
      free_to = start
    }

    proof one_more_is_spread(self, tag, spread, earliest, index, limit, free_to, last + 1)
    spec spread = spread.moved(index, free_to)
  }

  found
}

// Puts each piece as early as it can go, or returns none if the tag doesn't fit.
inline fn Reading.earliest_starts(self, tag: [Symbol]) -> List<Int>? {
  claim if result is some(starts) {
    starts.size == @pieces.size and are_earliest(self, tag, starts)
  } else {
    not @fits(tag)
  }

  var earliest = List<Int>(), free_from = 0
  for index, piece in @pieces {
    invariant earliest.size == index and are_earliest(self, tag, earliest)
    invariant free_from
      == if index == 0 { 0 } else { earliest[index - 1] + @pieces[index - 1].marks.size }

    (first, last) = @starts(index, tag.size)
    var start = max(first, free_from)
    while start <= last and piece.confusions_at(tag, start) is none { start += 1 }

    if start > last { return none }
    earliest.push(start)
    free_from = start + piece.marks.size
  }

  earliest
}

// In one and the same way that the tag fits, both pieces begin at these positions.
pub spec fn Reading.fits_with_both(self, tag: [Symbol], a: Placement, b: Placement) -> Bool {
  opaque
  any layout: Layout {
    @fits_as(tag, layout)
      and layout.starts.get(a.piece) == a.start
      and layout.starts.get(b.piece) == b.start
  }
}

// Returns `first`, and each placement of a later piece that shares a fit with it. Two placements
// may each be in some fit, and yet overlap or leave no room for the pieces between them.
pub fn Reading.placements_from(
  self,
  tag: [Symbol],
  placements: [Placement],
  first: Placement,
) -> List<Placement> {
  proved require @fits_with(tag, first)
  proved require every other: Placement { placements.has(other) == @fits_with(tag, other) }
  claim every other: Placement {
    result.has(other) == (other.piece >= first.piece and @fits_with_both(tag, first, other))
  }

  var found: List<Placement> = [first], earliest = first.start
  for piece in first.piece + 1..@pieces.size {
    // The piece before is as early as it can be, which leaves this one the most room.
    invariant is_earliest_with(self, tag, first, piece - 1, earliest)
    invariant every other: Placement {
      found.has(other)
        == (first.piece <= other.piece < piece and @fits_with_both(tag, first, other))
    }

    proof next_piece_goes_after(self, tag, first, piece - 1, earliest)
    free_from = earliest + @pieces[piece - 1].marks.size
    here = placements.filter(other => other.piece == piece and other.start >= free_from)
    earliest = here.min_by(other => other.start)?.start else panic("a fit places every piece")
    found.extend(here)
  }

  found
}
