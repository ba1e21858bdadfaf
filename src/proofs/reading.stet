// Why the table in `Reading.confusions` finds the best of all layouts.
part of reading

// The fewest confusions of the first `count` pieces, within the tag's first `end` characters.
spec fn fewest_within(reading: Reading, tag: [Symbol], count: Int, end: Int) -> Int? {
  decreases (2 * count, end + 1)

  if count <= 0 { return 0 }
  if end < 0 { return none }
  sooner = fewest_within(reading, tag, count, end - 1)
  here = fewest_ending_at(reading, tag, count - 1, end)
  if sooner is some(a) and here is some(b) { min(a, b) } else { sooner else here }
}

// The same for the pieces up to and including this one, if it ends just at `end`.
spec fn fewest_ending_at(reading: Reading, tag: [Symbol], index: Int, end: Int) -> Int? {
  decreases (2 * index + 1, 0)

  piece = try reading.pieces.get(index)
  start = end - piece.marks.size
  if not reading.may_place(tag, index, start) { return none }
  (try fewest_within(reading, tag, index, start)) + piece.misread_count(tag, start)
}

spec fn is_fewest_table(reading: Reading, tag: [Symbol], count: Int, fewest: [Size?]) -> Bool {
  fewest.size == tag.size + 1
    and every end in 0..fewest.size { fewest[end] == fewest_within(reading, tag, count, end) }
}

proof fn no_layout_has_fewer(reading: Reading, tag: [Symbol], starts: [Int], count: Int, end: Int) {
  require reading.begins_as(tag, starts), 0 <= count <= starts.size, end >= 0
  require count == 0 or starts[count - 1] + reading.pieces[count - 1].marks.size <= end
  decreases (count, end)
  claim fewest_within(reading, tag, count, end) is some(fewest)
    and fewest <= reading.misread_in_first(tag, starts, count)

  if count > 0 {
    if starts[count - 1] + reading.pieces[count - 1].marks.size < end {
      no_layout_has_fewer(reading, tag, starts, count, end - 1)
    } else {
      no_layout_has_fewer(reading, tag, starts, count - 1, starts[count - 1])
    }
  }
}

// Follows the table back, to where the pieces begin in its best layout.
spec fn best_starts(reading: Reading, tag: [Symbol], count: Int, end: Int) -> List<Int> {
  decreases (count, end + 1)

  if not 0 < count <= reading.pieces.size or end < 0 { return [] }
  if fewest_within(reading, tag, count, end) != fewest_ending_at(reading, tag, count - 1, end) {
    return best_starts(reading, tag, count, end - 1)
  }

  start = end - reading.pieces[count - 1].marks.size
  best_starts(reading, tag, count - 1, start) + [start]
}

proof fn later_starts_are_ignored(
  reading: Reading,
  tag: [Symbol],
  starts: [Int],
  next: Int,
  count: Int,
) {
  require count <= starts.size
  claim reading.misread_in_first(tag, starts + [next], count)
    == reading.misread_in_first(tag, starts, count)
}

proof fn some_layout_has_as_few(reading: Reading, tag: [Symbol], count: Int, end: Int) {
  require 0 <= count <= reading.pieces.size, fewest_within(reading, tag, count, end) is not none
  decreases (count, end + 1)

  spec starts = best_starts(reading, tag, count, end)
  claim starts.size == count
    and reading.begins_as(tag, starts)
    and (count == 0 or starts[count - 1] + reading.pieces[count - 1].marks.size <= end)
  claim fewest_within(reading, tag, count, end) == reading.misread_in_first(tag, starts, count)

  if count > 0 {
    if fewest_within(reading, tag, count, end) != fewest_ending_at(reading, tag, count - 1, end) {
      some_layout_has_as_few(reading, tag, count, end - 1)
    } else {
      start = end - reading.pieces[count - 1].marks.size
      some_layout_has_as_few(reading, tag, count - 1, start)
      later_starts_are_ignored(
        reading,
        tag,
        best_starts(reading, tag, count - 1, start),
        start,
        count - 1,
      )
    }
  }
}

proof fn fewest_is_right(reading: Reading, tag: [Symbol]) {
  spec fewest = fewest_within(reading, tag, reading.pieces.size, tag.size)
  claim (fewest is not none) == reading.fits(tag)
  claim if fewest is some(count) { reading.needs(tag, count) }

  prove every layout: Layout {
    if reading.fits_as(tag, layout) {
      fewest is some(count) and count <= reading.misread_count(tag, layout)
    }
  } by {
    no_layout_has_fewer(reading, tag, layout.starts, reading.pieces.size, tag.size)
  }

  if fewest is not none {
    some_layout_has_as_few(reading, tag, reading.pieces.size, tag.size)
  }
}

pub proof fn needs_one_count(reading: Reading, tag: [Symbol], a: Int, b: Int) {
  about reading.needs(tag, a), reading.needs(tag, b)
  claim if reading.needs(tag, a) and reading.needs(tag, b) { a == b and reading.fits(tag) }
}
