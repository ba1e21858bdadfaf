// What's marked as worn away in a reading, and which places that hides. It's kept apart from the
// marks and the answers, since it has no say in whether a tag fits. It only limits the advice.
part of reading

pub fn Reading.has_wear(self) -> Bool {
  @pieces.any(piece => piece.follows_worn_gap or not piece.worn.is_empty())
}

pub fn Reading.has_worn_gap_after(self, piece: Size) -> Bool {
  piece + 1 < @pieces.size and @pieces[piece + 1].follows_worn_gap
}

pub fn Reading.mark_worn(edit self, place: Place) {
  claim @is_same_but_for_wear(old self)

  @pieces[place.piece].worn.push(place.offset)
}

// The two readings differ at most in what's marked as worn away.
pub spec fn Reading.is_same_but_for_wear(self, other: Reading) -> Bool {
  @pieces.size == other.pieces.size and every i, piece in @pieces {
    piece.marks == other.pieces[i].marks and piece.answers == other.pieces[i].answers
  }
}

// When the reading lies over the tag in this way, the place falls on a worn character, or lies past
// the near edge of a worn gap.
spec fn Reading.hides_as(self, tag: [Symbol], layout: Layout, place: Place) -> Bool {
  position = layout.start_of(place.piece, tag) + place.offset
  is_worn = 0 <= position < tag.size
    and any i, piece in @pieces { piece.worn.has(position - layout.start_of(i, tag)) }
  is_out_of_reach = any gap in 1..@pieces.size {
    @pieces[gap].follows_worn_gap
      and if place.piece < gap {
        position >= layout.start_of(gap - 1, tag) + @pieces[gap - 1].marks.size
      } else {
        position < layout.start_of(gap, tag)
      }
  }

  place.piece < @pieces.size and (is_worn or is_out_of_reach)
}

// In some way that the tag fits, wear hides the place.
pub spec fn Reading.may_hide(self, tag: [Symbol], place: Place) -> Bool {
  opaque
  any layout: Layout { @fits_as(tag, layout) and @hides_as(tag, layout, place) }
}
