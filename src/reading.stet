// What a patrol could read of one tag, and whether a known tag fits it.
//
// A reading such as KA?1*88 is a series of pieces with gaps between them. The first piece is at the
// start of the tag and the last is at its end, so *88 begins with an empty piece, and a reading
// with no gap is one piece that covers the whole tag.
//
// What a close look showed follows after commas, as in KA*88,3=7,-3=B. Such an answer is kept with
// the piece that it's counted from. It can't be written among the marks, because the 4th character
// of a short tag may be one of its last two.
//
// What's marked as worn away, as in KA[?]*88,-3=?, is kept apart from the marks and the answers,
// since it has no say in whether a tag fits. It only limits the advice.
part proofs/reading, proofs/reading_pairs, proofs/reading_placements

import ./alphabet { Symbol, SymbolSet }

// One position in a piece: a character that couldn't be made out, what it looked like, or what a
// close look showed it to be.
pub type Mark = blank | seen(Symbol) | certain(Symbol)

// The characters that a tag may have at this mark.
pub fn Mark.allowed(self) -> SymbolSet {
  match self {
    :blank => alphabet.any_character
    :seen(symbol) => alphabet.look_alikes(symbol)
    :certain(symbol) => alphabet.only(symbol)
  }
}

pub spec fn Mark.could_be(self, real: Symbol) -> Bool {
  match self {
    :blank => true
    :seen(symbol) => symbol == real or alphabet.has(alphabet.look_alikes(symbol), real)
    :certain(symbol) => symbol == real
  }
}

// What a close look at one character shows, which is none if the tag doesn't reach that far.
pub type Outcome = Symbol?

// The offset counts from the piece's first mark, and may lie outside the piece on either side.
pub data Answer { offset: Int, outcome: Outcome }

pub data Piece {
  marks: List<Mark> = [],
  answers: List<Answer> = [],
  worn: List<Int> = [],  // The offsets of characters that are worn away, counted as an answer's is.
  follows_worn_gap: Bool = false,
}

// The piece could have been read from this position of the tag on, and its answers are true there.
pub spec fn Piece.fits_at(self, tag: [Symbol], start: Int) -> Bool {
  0 <= start <= tag.size - @marks.size
    and (every i in 0..@marks.size { @marks[i].could_be(tag[start + i]) })
    and every answer in @answers { tag.get(start + answer.offset) == answer.outcome }
}

// How many of the characters that were read aren't the tag's.
spec fn Piece.misread_count(self, tag: [Symbol], start: Int) -> Int {
  claim result >= 0

  range_list(0, @marks.size).count(i => @is_misread(tag, start, i))
}

spec fn Piece.is_misread(self, tag: [Symbol], start: Int, i: Int) -> Bool {
  @marks.get(i) is some(:seen(symbol)) and tag.get(start + i) != symbol
}

// Returns how many characters must have been confused for the piece to begin at `start` in the tag,
// or none if it can't begin there.
fn Piece.confusions_at(self, tag: [Symbol], start: Int) -> Size? {
  require 0 <= start <= tag.size - @marks.size

  // A piece that was read correctly is an exact fit, unless an answer rules it out, and no other
  // is.
  claim (result == 0) == (@is_read_correctly(tag, start) and not @contradicts_an_answer(tag, start))
  claim (result is not none) == @fits_at(tag, start)
  claim if result is some(count) { count == @misread_count(tag, start) }

  if @contradicts_an_answer(tag, start) { return none }

  var confusions: Size = 0
  for i, mark in @marks {
    real = tag[start + i]
    if mark == :blank or mark == :seen(real) or mark == :certain(real) { continue }
    if not alphabet.has(mark.allowed(), real) { return none }
    confusions += 1
  }

  confusions
}

fn Piece.contradicts_an_answer(self, tag: [Symbol], start: Int) -> Bool {
  @answers.any(answer => tag.get(start + answer.offset) != answer.outcome)
}

spec fn Piece.is_read_correctly(self, tag: [Symbol], start: Int) -> Bool {
  every i in 0..@marks.size {
    match @marks[i] {
      :blank => true
      :seen(symbol) | :certain(symbol) => tag.get(start + i) == symbol
    }
  }
}

pub data Reading { pieces: List<Piece> } where pieces.size > 0

pub fn Reading.has_wear(self) -> Bool {
  @pieces.any(piece => piece.follows_worn_gap or not piece.worn.is_empty())
}

pub fn Reading.has_worn_gap_after(self, piece: Size) -> Bool {
  piece + 1 < @pieces.size and @pieces[piece + 1].follows_worn_gap
}

// One way to lay a reading over a tag: the position at which each piece begins.
pub spec data Layout { starts: List<Int> }

pub spec fn Reading.fits(self, tag: [Symbol]) -> Bool {
  any layout: Layout { @fits_as(tag, layout) }
}

// The tag fits with this many confused characters, and with no fewer.
pub spec fn Reading.needs(self, tag: [Symbol], confusions: Int) -> Bool {
  opaque
  (any layout: Layout {
    @fits_as(tag, layout) and @misread_count(tag, layout) == confusions
  })
    and every layout: Layout {
      if @fits_as(tag, layout) { confusions <= @misread_count(tag, layout) }
    }
}

pub spec fn Reading.fits_as(self, tag: [Symbol], layout: Layout) -> Bool {
  opaque
  layout.starts.size == @pieces.size and @begins_as(tag, layout.starts)
}

// The first pieces fit at these positions, in order, and share no character.
spec fn Reading.begins_as(self, tag: [Symbol], starts: [Int]) -> Bool {
  starts.size <= @pieces.size
    and (every i in 0..starts.size { @may_place(tag, i, starts[i]) })
    and every i in 1..starts.size { starts[i - 1] + @pieces[i - 1].marks.size <= starts[i] }
}

spec fn Reading.may_place(self, tag: [Symbol], piece: Int, start: Int) -> Bool {
  0 <= piece < @pieces.size
    and @pieces[piece].fits_at(tag, start)
    and (piece > 0 or start == 0)
    and (piece < @pieces.size - 1 or start + @pieces[piece].marks.size == tag.size)
}

spec fn Reading.misread_count(self, tag: [Symbol], layout: Layout) -> Int {
  @misread_in_first(tag, layout.starts, @pieces.size)
}

spec fn Reading.misread_in_first(self, tag: [Symbol], starts: [Int], count: Int) -> Int {
  if not 0 < count <= min(starts.size, @pieces.size) { return 0 }
  @misread_in_first(tag, starts, count - 1)
    + @pieces[count - 1].misread_count(tag, starts[count - 1])
}

// A character of the tag, found by its offset from the first mark of a piece.
pub data Place { piece: Size, offset: Int }

pub fn Reading.add_answer(edit self, place: Place, outcome: Outcome) {
  claim @adds_answer(old self, place, outcome)

  @pieces[place.piece].answers.push(Answer { offset: place.offset, outcome })
}

pub fn Reading.mark_worn(edit self, place: Place) {
  claim @is_same_but_for_wear(old self)

  @pieces[place.piece].worn.push(place.offset)
}

// Returns the first and last positions at which a piece could begin, going by sizes alone. If there
// are none, the first is above the last.
fn Reading.starts(self, piece: Int, tag_size: Size) -> (Int, Int) {
  flush_with_end = tag_size - @pieces[piece].marks.size
  first = if piece == @pieces.size - 1 { max(flush_with_end, 0) } else { 0 }
  last = if piece == 0 { min(flush_with_end, 0) } else { flush_with_end }
  (first, last)
}

// Returns the fewest confused characters with which the tag fits, or none if it doesn't fit.
pub fn Reading.confusions(self, tag: [Symbol]) -> Size? {
  claim (result is not none) == @fits(tag)
  claim if result is some(count) { @needs(tag, count) }

  // fewest[n] is the best way to put the pieces so far within the tag's first n characters.
  var fewest = List<Size?>.filled(tag.size + 1, 0)
  for index in 0..@pieces.size { fewest = @with_piece(tag, index, fewest) }

  proof fewest_is_right(self, tag)
  fewest[tag.size]
}

inline fn Reading.with_piece(self, tag: [Symbol], index: Size, fewest: [Size?]) -> List<Size?> {
  proved require index < @pieces.size and is_fewest_table(self, tag, index, fewest)
  claim is_fewest_table(self, tag, index + 1, result)

  piece = @pieces[index]
  var next = List<Size?>.filled(tag.size + 1, none)
  (first, last) = @starts(index, tag.size)
  for start in first..last + 1 {
    invariant every end in 0..next.size {
      next[end]
        == if end < start + piece.marks.size {
          fewest_ending_at(self, tag, index, end)
        } else {
          none
        }
    }

    before = fewest[start] else continue
    here = piece.confusions_at(tag, start) else continue
    next[start + piece.marks.size] = before + here
  }

  for end in 1..tag.size + 1 {
    invariant every n in 0..end { next[n] == fewest_within(self, tag, index + 1, n) }
    invariant every n in end..next.size { next[n] == fewest_ending_at(self, tag, index, n) }

    next[end] = lesser(next[end - 1], next[end])
  }

  next
}

fn lesser(a: Size?, b: Size?) -> Size? {
  if a is some(x) and b is some(y) { min(x, y) } else { a else b }
}

// A piece, and a position of a tag for it to begin at.
pub data Placement { piece: Size, start: Int }

pub spec fn Reading.fits_with(self, tag: [Symbol], placement: Placement) -> Bool {
  opaque
  any layout: Layout {
    @fits_as(tag, layout) and layout.starts.get(placement.piece) == placement.start
  }
}

// In some way that the tag fits, a close look at the place would show this.
pub spec fn Reading.can_show(self, tag: [Symbol], place: Place, outcome: Outcome) -> Bool {
  opaque
  any placement: Placement {
    @fits_with(tag, placement) and placement.shows(tag, place, outcome)
  }
}

// When the reading lies over the tag in this way, the place falls on a worn character, or lies past
// the near edge of a worn gap. Gap n is the one before piece n.
spec fn Reading.hides_as(self, tag: [Symbol], layout: Layout, place: Place) -> Bool {
  position = layout.start_of(place.piece, tag) + place.offset
  is_worn = 0 <= position < tag.size
    and any i, piece in @pieces { piece.worn.has(position - layout.start_of(i, tag)) }
  is_out_of_reach = any gap in 1..@pieces.size {
    @pieces[gap].follows_worn_gap
      and if place.piece < gap {
        position >= layout.start_of(gap - 1, tag) + @pieces[gap - 1].marks.size
      } else {
        position < layout.start_of(gap, tag)
      }
  }

  place.piece < @pieces.size and (is_worn or is_out_of_reach)
}

// In some way that the tag fits, wear gets in the way of a look at the place.
pub spec fn Reading.may_hide(self, tag: [Symbol], place: Place) -> Bool {
  opaque
  any layout: Layout { @fits_as(tag, layout) and @hides_as(tag, layout, place) }
}

// This is the other reading with one more answer.
pub spec fn Reading.adds_answer(self, before: Reading, place: Place, outcome: Outcome) -> Bool {
  answer = Answer { offset: place.offset, outcome }
  place.piece < @pieces.size == before.pieces.size and every i, piece in @pieces {
    piece.marks == before.pieces[i].marks
      and piece.answers == before.pieces[i].answers + if i == place.piece { [answer] } else { [] }
  }
}

// The two readings differ at most in what's marked as worn away.
pub spec fn Reading.is_same_but_for_wear(self, other: Reading) -> Bool {
  @pieces.size == other.pieces.size and every i, piece in @pieces {
    piece.marks == other.pieces[i].marks and piece.answers == other.pieces[i].answers
  }
}

pub spec fn Placement.shows(self, tag: [Symbol], place: Place, outcome: Outcome) -> Bool {
  @piece == place.piece and tag.get(@start + place.offset) == outcome
}

// Returns every position at which each piece begins in some fit of the whole reading.
pub fn Reading.placements(self, tag: [Symbol]) -> List<Placement> {
  claim every placement: Placement { result.has(placement) == @fits_with(tag, placement) }

  // A piece can be wherever it fits between the earliest end of the pieces before it and the latest
  // start of those after it.
  earliest = @earliest_starts(tag) else return []
  var found = List<Placement>(), free_to = tag.size
  spec var spread = Layout { starts: earliest }
  for index, piece in reverse @pieces {
    // `spread` is the fit that leaves the next piece the most room.
    invariant is_spread(self, tag, spread, earliest, index, free_to)
    invariant every placement: Placement {
      found.has(placement) == (placement.piece >= index and @fits_with(tag, placement))
    }

    spec limit = free_to
    proof fits_between(self, tag, spread, earliest, index, limit)
    last = min(@starts(index, tag.size).1, free_to - piece.marks.size)
    for start in earliest[index]..last + 1 {
      invariant every placement: Placement {
        found.has(placement)
          == (@fits_with(tag, placement)
            and (placement.piece > index or (placement.piece == index and placement.start < start)))
      }

      invariant start == earliest[index] or is_latest_before(self, tag, index, free_to, start)

      if piece.confusions_at(tag, start) is none { continue }
      found.push(Placement { piece: index, start })
      free_to = start
    }

    proof one_more_is_spread(self, tag, spread, earliest, index, limit, free_to, last + 1)
    spec spread = spread.moved(index, free_to)
  }

  found
}

// Puts each piece as early as it can go, or returns none if the tag doesn't fit.
inline fn Reading.earliest_starts(self, tag: [Symbol]) -> List<Int>? {
  claim if result is some(starts) {
    starts.size == @pieces.size and are_earliest(self, tag, starts)
  } else {
    not @fits(tag)
  }

  var earliest = List<Int>(), free_from = 0
  for index, piece in @pieces {
    invariant earliest.size == index and are_earliest(self, tag, earliest)
    invariant free_from
      == if index == 0 { 0 } else { earliest[index - 1] + @pieces[index - 1].marks.size }

    (first, last) = @starts(index, tag.size)
    var start = max(first, free_from)
    while start <= last and piece.confusions_at(tag, start) is none { start += 1 }

    if start > last { return none }
    earliest.push(start)
    free_from = start + piece.marks.size
  }

  earliest
}

// In one and the same way that the tag fits, both pieces begin at these positions.
pub spec fn Reading.fits_with_both(self, tag: [Symbol], a: Placement, b: Placement) -> Bool {
  opaque
  any layout: Layout {
    @fits_as(tag, layout)
      and layout.starts.get(a.piece) == a.start
      and layout.starts.get(b.piece) == b.start
  }
}

// Returns `first`, and each placement of a later piece that shares a fit with it. Two placements
// may each be in some fit, and yet overlap or leave no room for the pieces between them.
pub fn Reading.placements_from(
  self,
  tag: [Symbol],
  placements: [Placement],
  first: Placement,
) -> List<Placement> {
  proved require @fits_with(tag, first)
  proved require every other: Placement { placements.has(other) == @fits_with(tag, other) }
  claim every other: Placement {
    result.has(other) == (other.piece >= first.piece and @fits_with_both(tag, first, other))
  }

  var found: List<Placement> = [first], earliest = first.start
  for piece in first.piece + 1..@pieces.size {
    // The piece before is as early as it can be, which leaves this one the most room.
    invariant is_earliest_with(self, tag, first, piece - 1, earliest)
    invariant every other: Placement {
      found.has(other)
        == (first.piece <= other.piece < piece and @fits_with_both(tag, first, other))
    }

    proof next_piece_goes_after(self, tag, first, piece - 1, earliest)
    free_from = earliest + @pieces[piece - 1].marks.size
    here = placements.filter(other => other.piece == piece and other.start >= free_from)
    earliest = here.min_by(other => other.start)?.start else panic("a fit places every piece")
    found.extend(here)
  }

  found
}
