// What a search may rely on about a tag that fits a reading.
part of prefixes

spec fn has_marks_at(tag: [Symbol], start: Int, marks: [Mark]) -> Bool {
  0 <= start <= tag.size - marks.size
    and every i, mark in marks { alphabet.has(mark.allowed(), tag[start + i]) }
}

spec fn has_marks(tag: [Symbol], marks: [Mark]) -> Bool {
  any start in 0..=tag.size { has_marks_at(tag, start, marks) }
}

spec fn has_just(tag: [Symbol], marks: [Mark]) -> Bool {
  tag.size == marks.size and has_marks_at(tag, 0, marks)
}

spec fn has_ends(tag: [Symbol], start: [Mark], end: [Mark]) -> Bool {
  has_marks_at(tag, 0, start) and has_marks_at(tag, tag.size - end.size, end)
}

spec fn has_all_marks(tag: [Symbol], reading: Reading) -> Bool {
  pieces = reading.pieces
  has_ends(tag, pieces[0].marks, pieces[pieces.size - 1].marks)
    and (pieces.size > 1 or has_just(tag, pieces[0].marks))
    and every piece in pieces { has_marks(tag, piece.marks) }
}

proof fn layout_has_the_marks(target: Reading, tag: [Symbol], layout: reading.Layout) {
  require target.fits_as(tag, layout), not tag.has(alphabet.separator)
  claim has_all_marks(tag, target)

  prove every mark: Mark {
    every real: Symbol {
      if mark.could_be(real) and real != alphabet.separator { alphabet.has(mark.allowed(), real) }
    }
  }

  prove every i, piece in target.pieces { has_marks_at(tag, layout.starts[i], piece.marks) }
}

proof fn fits_have_the_marks(target: Reading) {
  claim every tag: Tag {
    if target.fits(tag) and not tag.has(alphabet.separator) { has_all_marks(tag, target) }
  }

  prove every tag: Tag {
    every layout: reading.Layout {
      if target.fits_as(tag, layout) and not tag.has(alphabet.separator) {
        has_all_marks(tag, target)
      }
    }
  } by {
    layout_has_the_marks(target, tag, layout)
  }
}
