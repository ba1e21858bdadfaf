// Finds the places that the advice has to pass over, because of what's marked as worn away.
//
// Wear *hides* a place in one way that one tag fits, as reading_wear.stet defines. A place is
// *passed over* if it's hidden in any way that any listed turtle fits.
//
// Wear is counted from one piece, and a place may be counted from another. How far apart those two
// are depends on the tag and on how it fits, so each pair of placements that share a fit is tried.
part proofs/wear

import ./alphabet { Symbol, Tag }
import ./pairing { Fit, FitsByReading }
import ./reading { Place, Placement, Reading }

// The offsets from one piece that are hidden in any of the fits that have been added.
data Hidden {
  worn: Set<Int> = Set(),
  reach_from: Int? = none,  // Any lower offset is in or across a worn gap before the piece.
  reach_to: Int? = none,    // This offset and any higher one is in or across a worn gap after it.
}

fn Hidden.has(self, offset: Int) -> Bool {
  @worn.has(offset)
    or (@reach_from is some(from) and offset < from)
    or (@reach_to is some(to) and offset >= to)
}

// Adds the wear in and beside the piece that's at `other`, when this one is at `origin`.
fn Hidden.add(edit self, reading: Reading, tag: [Symbol], origin: Placement, other: Placement) {
  claim every offset: Int {
    @has(offset) == ((old self).has(offset) or reading.pair_hides(tag, origin, other, offset))
  }

  piece = reading.pieces[other.piece]
  distance = other.start - origin.start
  for i, offset in piece.worn {
    invariant every any_offset: Int {
      @worn.has(any_offset)
        == ((old self).worn.has(any_offset)
          or (0 <= origin.start + any_offset < tag.size
            and piece.worn[..i].has(any_offset - distance)))
    }

    if 0 <= other.start + offset < tag.size { @worn.add(distance + offset) }
  }

  if 0 < other.piece <= origin.piece and piece.follows_worn_gap {
    @reach_from = max(@reach_from else distance, distance)
  }

  if other.piece >= origin.piece and reading.has_worn_gap_after(other.piece) {
    edge = distance + piece.marks.size
    @reach_to = min(@reach_to else edge, edge)
  }
}

// Adds the wear by each of the two pieces to what's counted from the other.
fn add_pair(
  edit from_piece: [Hidden],
  reading: Reading,
  tag: [Symbol],
  a: Placement,
  b: Placement,
) {
  claim from_piece.size == old from_piece.size and every place: Place {
    is_hidden(from_piece, place)
      == (is_hidden(old from_piece, place) or either_hides(reading, tag, a, b, place))
  }

  from_piece[a.piece].add(reading, tag, a, b)
  from_piece[b.piece].add(reading, tag, b, a)
}

fn add_tag(edit from_piece: [Hidden], reading: Reading, tag: [Symbol]) {
  claim from_piece.size == old from_piece.size and every place: Place {
    is_hidden(from_piece, place)
      == (is_hidden(old from_piece, place) or reading.may_hide(tag, place))
  }

  placements = reading.placements(tag)
  for i, first in placements {
    invariant every place: Place {
      is_hidden(from_piece, place)
        == (is_hidden(old from_piece, place)
          or any done in 0..i { hides_from(reading, tag, placements[done], place) })
    }

    spec before = from_piece
    partners = reading.placements_from(tag, placements, first)
    for j, later in partners {
      invariant every place: Place {
        is_hidden(from_piece, place)
          == (is_hidden(before, place)
            or any done in 0..j { either_hides(reading, tag, first, partners[done], place) })
      }

      add_pair(edit from_piece, reading, tag, first, later)
    }
  }

  proof placements_cover(reading, tag, placements)
}

// Adds each tag that the reading could have been taken from.
fn add_fits(edit from_piece: [Hidden], reading: Reading, tags: [Tag], fits: [Fit]) {
  claim every place: Place {
    is_hidden(from_piece, place)
      == (is_hidden(old from_piece, place) or fit_may_hide(reading, tags, fits, place))
  }

  if not reading.has_wear() { return }

  for fit in fits { add_tag(edit from_piece, reading, tags[fit.tag]) }
}

pub spec fn fit_may_hide(reading: Reading, tags: [Tag], fits: [Fit], place: Place) -> Bool {
  any fit in fits {
    tags.get(fit.tag) is some(tag) and reading.may_hide(tag, place)
  }
}

// Collects the places as turtles are found, so that their tags needn't be kept.
pub type PassedOver {
  pub readonly readings: [Reading],
  hidden: List<List<Hidden>>,  // One for each piece of each reading.
}

pub spec fn PassedOver.includes(self, which: Size, place: Place) -> Bool {
  opaque
  @hidden.get(which) is some(from_piece) and is_hidden(from_piece, place)
}

pub fn PassedOver.new(readings: [Reading]) -> PassedOver {
  claim result.readings == readings and every which: Size {
    every place: Place { not result.includes(which, place) }
  }

  hidden = readings.map(reading => List.filled(reading.pieces.size, Hidden {}))
  PassedOver { readings, hidden }
}

pub fn PassedOver.has(self, which: Size, place: Place) -> Bool {
  claim result == @includes(which, place)

  @hidden[which][place.piece].has(place.offset)
}

pub spec fn fits_may_hide(
  readings: [Reading],
  tags: [Tag],
  fits: FitsByReading,
  which: Size,
  place: Place,
) -> Bool {
  which < min(readings.size, fits.size) and fit_may_hide(readings[which], tags, fits[which], place)
}

pub fn PassedOver.add_turtle(edit self, tags: [Tag], fits: FitsByReading) {
  claim @readings == old @readings and every which: Size {
    every place: Place {
      @includes(which, place)
        == ((old self).includes(which, place) or fits_may_hide(@readings, tags, fits, which, place))
    }
  }

  for which, reading in @readings { add_fits(edit @hidden[which], reading, tags, fits[which]) }
}
