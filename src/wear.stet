// Finds the places that the advice has to pass over, because of what's marked as worn away.
//
// Wear is counted from one piece, and a place may be counted from another. How far apart those two
// are depends on the tag and on how it fits, so each pair of placements that share a fit is tried.
import ./alphabet { Symbol, Tag }
import ./pairing { Fit }
import ./reading { Place, Placement, Reading }

// The offsets from one piece that can't be asked about.
data Obstacles {
  worn: Set<Int> = Set(),
  reach_from: Int? = none,  // Any lower offset is in or across a worn gap before the piece.
  reach_to: Int? = none,    // This offset and any higher one is in or across a worn gap after it.
}

fn Obstacles.bars(self, offset: Int) -> Bool {
  @worn.has(offset)
    or (@reach_from is some(from) and offset < from)
    or (@reach_to is some(to) and offset >= to)
}

// Adds the wear in and beside the piece that's at `other`, when this one is at `origin`.
fn Obstacles.add(edit self, reading: Reading, tag: [Symbol], origin: Placement, other: Placement) {
  piece = reading.pieces[other.piece]
  distance = other.start - origin.start
  for offset in piece.worn {
    if 0 <= other.start + offset < tag.size { @worn.add(distance + offset) }
  }

  if other.piece <= origin.piece and piece.follows_worn_gap {
    @reach_from = max(@reach_from else distance, distance)
  }

  if other.piece >= origin.piece and reading.has_worn_gap_after(other.piece) {
    edge = distance + piece.marks.size
    @reach_to = min(@reach_to else edge, edge)
  }
}

fn add_tag(edit from_piece: [Obstacles], reading: Reading, tag: [Symbol]) {
  placements = reading.placements(tag)
  for first in placements {
    for later in reading.placements_from(placements, first) {
      from_piece[first.piece].add(reading, tag, first, later)
      from_piece[later.piece].add(reading, tag, later, first)
    }
  }
}

// Collects the places as turtles are found, so that their tags needn't be kept.
pub type Barred {
  pub readonly readings: [Reading],
  obstacles: List<List<Obstacles>>,  // One for each piece of each reading.
}

pub fn Barred.new(readings: [Reading]) -> Barred {
  obstacles = readings.map(reading => List.filled(reading.pieces.size, Obstacles {}))
  Barred { readings, obstacles }
}

pub fn Barred.has(self, which: Size, place: Place) -> Bool {
  @obstacles[which][place.piece].bars(place.offset)
}

// `fits` has, for each reading, the tags that it could have been taken from.
pub fn Barred.add_turtle(edit self, tags: [Tag], fits: [List<Fit>]) {
  for which, reading in @readings {
    if not reading.has_wear() { continue }
    for fit in fits[which] { add_tag(edit @obstacles[which], reading, tags[fit.tag]) }
  }
}
