// What a patrol could read of one tag, and whether a known tag fits it.
//
// A reading such as KA?1*88 is a series of pieces with gaps between them. The first piece is at the
// start of the tag and the last is at its end, so *88 begins with an empty piece, and a reading
// with no gap is one piece that covers the whole tag. A piece with a gap on each side is what
// README.md and the advice's code call a part. Gap n is the one before piece n.
//
// What a close look showed follows after commas, as in KA*88,3=7,-3=B. Such an answer is kept with
// the piece that it's counted from. It can't be written among the marks, because the 4th character
// of a short tag may be one of its last two.
//
// notation.stet reads what's typed. reading_placements.stet finds everywhere that a piece can be,
// and reading_wear.stet says what's hidden by wear, as in KA[?]*88,-3=?.
part reading_placements, reading_wear
part proofs/reading, proofs/reading_pairs, proofs/reading_placements, proofs/reading_wear

import ./alphabet { Symbol, SymbolSet }

// One position in a piece: a character that couldn't be made out, what it looked like, or what a
// close look showed it to be.
pub type Mark = blank | seen(Symbol) | certain(Symbol)

// The characters that a tag may have at this mark.
pub fn Mark.allowed(self) -> SymbolSet {
  match self {
    :blank => alphabet.any_character
    :seen(symbol) => alphabet.look_alikes(symbol)
    :certain(symbol) => alphabet.only(symbol)
  }
}

pub spec fn Mark.could_be(self, real: Symbol) -> Bool {
  match self {
    :blank => true
    :seen(symbol) => symbol == real or alphabet.has(alphabet.look_alikes(symbol), real)
    :certain(symbol) => symbol == real
  }
}

// What a close look at one character shows, which is none if the tag doesn't reach that far.
pub type Outcome = Symbol?

// The offset counts from the piece's first mark, and may lie outside the piece on either side.
pub data Answer { offset: Int, outcome: Outcome }

pub data Piece {
  marks: List<Mark> = [],
  answers: List<Answer> = [],
  worn: List<Int> = [],  // The offsets of characters that are worn away, counted as an answer's is.
  follows_worn_gap: Bool = false,
}

// The piece could have been read from this position of the tag on, and its answers are true there.
pub spec fn Piece.fits_at(self, tag: [Symbol], start: Int) -> Bool {
  0 <= start <= tag.size - @marks.size
    and (every i in 0..@marks.size { @marks[i].could_be(tag[start + i]) })
    and every answer in @answers { tag.get(start + answer.offset) == answer.outcome }
}

// How many of the characters that were read aren't the tag's.
spec fn Piece.misread_count(self, tag: [Symbol], start: Int) -> Int {
  claim result >= 0

  range_list(0, @marks.size).count(i => @is_misread(tag, start, i))
}

spec fn Piece.is_misread(self, tag: [Symbol], start: Int, i: Int) -> Bool {
  @marks.get(i) is some(:seen(symbol)) and tag.get(start + i) != symbol
}

// Returns how many characters must have been confused for the piece to begin at `start` in the tag,
// or none if it can't begin there.
fn Piece.confusions_at(self, tag: [Symbol], start: Int) -> Size? {
  require 0 <= start <= tag.size - @marks.size

  claim (result is not none) == @fits_at(tag, start)
  claim if result is some(count) { count == @misread_count(tag, start) }

  if @contradicts_an_answer(tag, start) { return none }

  var confusions: Size = 0
  for i, mark in @marks {
    real = tag[start + i]
    if mark == :blank or mark == :seen(real) or mark == :certain(real) { continue }
    if not alphabet.has(mark.allowed(), real) { return none }
    confusions += 1
  }

  confusions
}

fn Piece.contradicts_an_answer(self, tag: [Symbol], start: Int) -> Bool {
  @answers.any(answer => tag.get(start + answer.offset) != answer.outcome)
}

pub data Reading { pieces: List<Piece> } where pieces.size > 0

// A character of the tag, found by its offset from the first mark of a piece.
pub data Place { piece: Size, offset: Int }

pub fn Reading.add_answer(edit self, place: Place, outcome: Outcome) {
  claim @adds_answer(old self, place, outcome)

  @pieces[place.piece].answers.push(Answer { offset: place.offset, outcome })
}

// This is the other reading with one more answer.
pub spec fn Reading.adds_answer(self, before: Reading, place: Place, outcome: Outcome) -> Bool {
  answer = Answer { offset: place.offset, outcome }
  place.piece < @pieces.size == before.pieces.size and every i, piece in @pieces {
    piece.marks == before.pieces[i].marks
      and piece.answers == before.pieces[i].answers + if i == place.piece { [answer] } else { [] }
  }
}

// One way to lay a reading over a tag: the position at which each piece begins.
pub spec data Layout { starts: List<Int> }

pub spec fn Reading.fits(self, tag: [Symbol]) -> Bool {
  any layout: Layout { @fits_as(tag, layout) }
}

// The tag fits with this many confused characters, and with no fewer.
pub spec fn Reading.needs(self, tag: [Symbol], confusions: Int) -> Bool {
  opaque
  (any layout: Layout {
    @fits_as(tag, layout) and @misread_count(tag, layout) == confusions
  })
    and every layout: Layout {
      if @fits_as(tag, layout) { confusions <= @misread_count(tag, layout) }
    }
}

pub spec fn Reading.fits_as(self, tag: [Symbol], layout: Layout) -> Bool {
  opaque
  layout.starts.size == @pieces.size and @begins_as(tag, layout.starts)
}

// The first pieces fit at these positions, in order, and share no character.
spec fn Reading.begins_as(self, tag: [Symbol], starts: [Int]) -> Bool {
  starts.size <= @pieces.size
    and (every i in 0..starts.size { @may_place(tag, i, starts[i]) })
    and every i in 1..starts.size { starts[i - 1] + @pieces[i - 1].marks.size <= starts[i] }
}

spec fn Reading.may_place(self, tag: [Symbol], piece: Int, start: Int) -> Bool {
  0 <= piece < @pieces.size
    and @pieces[piece].fits_at(tag, start)
    and (piece > 0 or start == 0)
    and (piece < @pieces.size - 1 or start + @pieces[piece].marks.size == tag.size)
}

spec fn Reading.misread_count(self, tag: [Symbol], layout: Layout) -> Int {
  @misread_in_first(tag, layout.starts, @pieces.size)
}

spec fn Reading.misread_in_first(self, tag: [Symbol], starts: [Int], count: Int) -> Int {
  if not 0 < count <= min(starts.size, @pieces.size) { return 0 }
  @misread_in_first(tag, starts, count - 1)
    + @pieces[count - 1].misread_count(tag, starts[count - 1])
}

// Returns the first and last positions at which a piece could begin, going by sizes alone. If there
// are none, the first is above the last.
fn Reading.starts(self, piece: Int, tag_size: Size) -> (Int, Int) {
  flush_with_end = tag_size - @pieces[piece].marks.size
  first = if piece == @pieces.size - 1 { max(flush_with_end, 0) } else { 0 }
  last = if piece == 0 { min(flush_with_end, 0) } else { flush_with_end }
  (first, last)
}

// Returns the fewest confused characters with which the tag fits, or none if it doesn't fit.
pub fn Reading.confusions(self, tag: [Symbol]) -> Size? {
  claim (result is not none) == @fits(tag)
  claim if result is some(count) { @needs(tag, count) }

  // fewest[n] is the best way to put the pieces so far within the tag's first n characters.
  var fewest = List<Size?>.filled(tag.size + 1, 0)
  for index in 0..@pieces.size { fewest = @with_piece(tag, index, fewest) }

  proof fewest_is_right(self, tag)
  fewest[tag.size]
}

inline fn Reading.with_piece(self, tag: [Symbol], index: Size, fewest: [Size?]) -> List<Size?> {
  proved require index < @pieces.size and is_fewest_table(self, tag, index, fewest)
  claim is_fewest_table(self, tag, index + 1, result)

  piece = @pieces[index]
  var next = List<Size?>.filled(tag.size + 1, none)
  (first, last) = @starts(index, tag.size)
  for start in first..last + 1 {
    invariant every end in 0..next.size {
      next[end]
        == if end < start + piece.marks.size {
          fewest_ending_at(self, tag, index, end)
        } else {
          none
        }
    }

    before = fewest[start] else continue
    here = piece.confusions_at(tag, start) else continue
    next[start + piece.marks.size] = before + here
  }

  for end in 1..tag.size + 1 {
    invariant every n in 0..end { next[n] == fewest_within(self, tag, index + 1, n) }
    invariant every n in end..next.size { next[n] == fewest_ending_at(self, tag, index, n) }

    next[end] = lesser(next[end - 1], next[end])
  }

  next
}

fn lesser(a: Size?, b: Size?) -> Size? {
  if a is some(x) and b is some(y) { min(x, y) } else { a else b }
}
