// What a patrol could read of one tag, and whether a known tag fits it.
//
// A reading such as KA?1*88 is a series of pieces with gaps between them. The first piece is at the
// start of the tag and the last is at its end, so *88 begins with an empty piece, and a reading
// with no gap is one piece that covers the whole tag.
import ./alphabet { Symbol, SymbolSet }

// One position in a piece: a character that couldn't be made out, or what it looked like.
pub type Mark = blank | seen(Symbol)

// The characters that a tag may have at this mark.
pub fn Mark.allowed(self) -> SymbolSet {
  match self {
    :blank => alphabet.any_character
    :seen(symbol) => alphabet.look_alikes(symbol)
  }
}

pub data Piece { marks: List<Mark> = [] }

// Returns how many characters must have been confused for the piece to begin at `start` in the tag,
// or none if it can't begin there.
fn Piece.confusions_at(self, tag: [Symbol], start: Int) -> Size? {
  require 0 <= start <= tag.size - @marks.size

  var confusions: Size = 0
  for i, mark in @marks {
    :seen(symbol) = mark else continue
    if not alphabet.has(mark.allowed(), tag[start + i]) { return none }
    if symbol != tag[start + i] { confusions += 1 }
  }

  confusions
}

pub data Reading { pieces: List<Piece> } where pieces.size > 0

pub table Problem | message: Str {
  empty           | "it's empty"
  bad_character   | "use only letters, digits, ? for one unreadable character and * for a gap"
}

pub fn parse(text: Str) -> Reading {
  if text.is_empty() { fail Problem.empty }

  var pieces = List<Piece>(), marks = List<Mark>()
  for byte in text.bytes {
    match byte {
      '?' => marks.push(:blank)
      '*' if marks.is_empty() and pieces.size > 0 => {}  // Two gaps in a row are one gap.
      '*' => pieces.push(Piece { marks: replace(edit marks, []) })
      else => marks.push(:seen(alphabet.symbol_of(byte) else fail Problem.bad_character))
    }
  }

  pieces.push(Piece { marks })
  Reading { pieces }
}

// Returns the first and last positions at which a piece could begin, going by sizes alone. If there
// are none, the first is above the last.
fn Reading.starts(self, piece: Int, tag_size: Size) -> (Int, Int) {
  flush_with_end = tag_size - @pieces[piece].marks.size
  first = if piece == @pieces.size - 1 { max(flush_with_end, 0) } else { 0 }
  last = if piece == 0 { min(flush_with_end, 0) } else { flush_with_end }
  (first, last)
}

// Returns the fewest confused characters with which the tag fits, or none if it doesn't fit.
pub fn Reading.confusions(self, tag: [Symbol]) -> Size? {
  // fewest[n] is the best way to put the pieces so far within the tag's first n characters.
  var fewest = List<Size?>.filled(tag.size + 1, 0)
  for index, piece in @pieces {
    var next = List<Size?>.filled(tag.size + 1, none)
    (first, last) = @starts(index, tag.size)
    for start in first..=last {
      before = fewest[start] else continue
      here = piece.confusions_at(tag, start) else continue
      next[start + piece.marks.size] = before + here
    }

    for end in 1..=tag.size { next[end] = lesser(next[end - 1], next[end]) }
    fewest = next
  }

  fewest[tag.size]
}

fn lesser(a: Size?, b: Size?) -> Size? {
  if a is some(x) and b is some(y) { min(x, y) } else { a else b }
}
