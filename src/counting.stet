// How a patrol counts to a place on the tag. A place's code and its words both come from this.
import ./reading { Place, Reading }

// What a place is counted from: the start of the tag, its end, or a part between two gaps.
pub type Origin = start | end | part(after_gap: Size)

// Step 1 is the first character of the tag or the part. Step -1 is the last character of the tag,
// or the one before the part. There's no step 0.
pub data Count { origin: Origin, steps: Int }

// The one piece of a reading with no gap is counted from the start.
pub fn count_to(reading: Reading, place: Place) -> Count {
  Place { piece, offset } = place
  if piece == 0 { return Count { origin: :start, steps: offset + 1 } }
  if piece == reading.pieces.size - 1 {
    return Count { origin: :end, steps: offset - reading.pieces[piece].marks.size }
  }

  Count { origin: :part(piece), steps: if offset >= 0 { offset + 1 } else { offset } }
}

// Returns none if the reading has no such part.
pub fn place_at(reading: Reading, count: Count) -> Place? {
  steps = count.steps
  last = reading.pieces.size - 1
  match count.origin {
    :start => Place { piece: 0, offset: steps - 1 }
    :end => Place { piece: last, offset: reading.pieces[last].marks.size + steps }
    :part(gap) if 0 < gap < last => Place {
      piece: gap,
      offset: if steps > 0 { steps - 1 } else { steps },
    }
    :part(_) => none
  }
}
