// Why a search misses no tag, and why walking from a row finds its tag's number and symbols.
part of permuterm

// The row that begins at this position of `twice_round` of a tag.
spec fn row_from(index: Permuterm, number: Int, from: Int) -> Int {
  size = index.tag(number).size
  cut = if from <= size { from } else if from <= 2 * size + 1 { from - size - 1 } else { 0 }
  index.rotated(number, size - cut)
}

proof fn rows_follow_the_tag(index: Permuterm, number: Int, from: Int) {
  spec tag = index.tag(number)

  require index.goes_round(number, tag), 0 <= from < twice_round(tag).size

  claim index.last_symbol(row_from(index, number, from + 1)) == twice_round(tag)[from]
  claim index.rotated(row_from(index, number, from + 1), 1) == row_from(index, number, from)
}

spec fn has_every_match(index: Permuterm, prefix: [SymbolSet], found: [Rows]) -> Bool {
  every number in 0..index.tag_count() {
    tag = index.tag(number)
    every from in 0..=twice_round(tag).size {
      if index.goes_round(number, tag) and matches_at(twice_round(tag), from, prefix) {
        has_row(found, row_from(index, number, from))
      }
    }
  }
}

spec fn has_rotated_rows(
  index: Permuterm,
  wanted: SymbolSet,
  before: [Rows],
  found: [Rows],
) -> Bool {
  every rows in before {
    every row in rows.start..rows.end {
      if alphabet.has(wanted, index.last_symbol(row)) { has_row(found, index.rotated(row, 1)) }
    }
  }
}

proof fn one_more_is_matched(index: Permuterm, prefix: [SymbolSet], before: [Rows], found: [Rows]) {
  require prefix.size > 0,
    has_every_match(index, prefix[1..], before),
    has_rotated_rows(index, prefix[0], before, found)
  claim has_every_match(index, prefix, found)

  prove every number in 0..index.tag_count() {
    every from in 0..=twice_round(index.tag(number)).size {
      if index.goes_round(number, index.tag(number))
          and matches_at(twice_round(index.tag(number)), from, prefix) {
        has_row(found, row_from(index, number, from))
      }
    }
  } by {
    rows_follow_the_tag(index, number, from)
  }
}

proof fn matches_lead_to_tags(index: Permuterm, prefix: [SymbolSet], found: [Rows]) {
  require has_every_match(index, prefix, found)
  claim every number in 0..index.tag_count() {
    if index.is_whole() and has_prefix(index.tag(number), prefix) { index.leads_to(found, number) }
  }
}

spec fn are_rotated(index: Permuterm, before: [Walk], walks: [Walk]) -> Bool {
  walks.size == before.size and every i, walk in walks {
    walk.lane == before[i].lane
      and walk.row == index.rotated(before[i].row, 1)
      and walk.symbol == index.last_symbol(before[i].row)
  }
}

proof fn first_rows_are_numbers(index: Permuterm) {
  claim every row in 0..index.tag_count() {
    every number: Size {
      if index.is_rotation(row, number) { row == number }
    }
  }
}

spec fn is_on_same_tag(index: Permuterm, first: Int, row: Int) -> Bool {
  every number: Size {
    if index.is_rotation(first, number) { index.is_rotation(row, number) }
  }
}

spec fn stay_on_their_tags(index: Permuterm, rows: [Size], walks: [Walk]) -> Bool {
  every walk in walks {
    walk.lane < rows.size and is_on_same_tag(index, rows[walk.lane], walk.row)
  }
}

spec fn are_numbers_so_far(index: Permuterm, rows: [Size], numbers: [Size]) -> Bool {
  numbers.size == rows.size
    and every lane, row in rows { is_on_same_tag(index, row, numbers[lane]) }
}

proof fn next_is_a_rotation(index: Permuterm, row: Int, number: Int) {
  require index.is_rotation(row, number)
  claim index.is_rotation(index.rotated(row, 1), number)

  prove every times in 0..=index.tag(number).size {
    if row == index.rotated(number, times) { index.is_rotation(index.rotated(row, 1), number) }
  } by {
    prove index.rotated(row, 1) == index.rotated(number, times + 1)
  }
}

proof fn rotating_stays_on_a_tag(index: Permuterm, rows: [Size], before: [Walk], walks: [Walk]) {
  require stay_on_their_tags(index, rows, before), are_rotated(index, before, walks)
  claim stay_on_their_tags(index, rows, walks)

  prove every i, walk in before {
    every number: Size {
      if index.is_rotation(walk.row, number) { index.is_rotation(walks[i].row, number) }
    }
  } by {
    next_is_a_rotation(index, walk.row, number)
  }
}

// Each tag has its last symbols, last first, and has a walk to find the next unless that's all.
spec fn are_being_spelled(index: Permuterm, numbers: [Size], tags: [Tag], walks: [Walk]) -> Bool {
  tags.size == numbers.size
    and walks.all_distinct(walk => walk.lane)
    and (every walk in walks {
      walk.lane < tags.size and walk.row == index.rotated(numbers[walk.lane], tags[walk.lane].size)
    })
    and (every lane, tag in tags { index.ends_with(numbers[lane], tag) })
    and every lane, tag in tags {
      index.last_symbol(index.rotated(numbers[lane], tag.size)) == separator
        or any walk in walks { walk.lane == lane }
    }
}

spec fn have_grown(before: [Tag], tags: [Tag], walks: [Walk]) -> Bool {
  tags.size == before.size
    and (every walk in walks {
      walk.lane < tags.size and tags[walk.lane] == before[walk.lane] + [walk.symbol]
    })
    and every lane, tag in tags {
      tag == before[lane] or any walk in walks { walk.lane == lane }
    }
}

proof fn one_more_is_spelled(
  index: Permuterm,
  numbers: [Size],
  tags_before: [Tag],
  tags: [Tag],
  before: [Walk],
  rotated: [Walk],
  walks: [Walk],
) {
  require are_being_spelled(index, numbers, tags_before, before),
    are_rotated(index, before, rotated)
  require walks == rotated.filter(walk => walk.symbol != separator),
    have_grown(tags_before, tags, walks)
  claim are_being_spelled(index, numbers, tags, walks)

  prove every walk in walks {
    size = tags_before[walk.lane].size
    walk.symbol != separator
      and walk.symbol == index.last_symbol(index.rotated(numbers[walk.lane], size))
      and walk.row == index.rotated(numbers[walk.lane], size + 1)
  }
}

proof fn spells_the_rest(index: Permuterm, row: Int, tag: [Symbol], skipped: Int, limit: Int) {
  require index.ends_with(row, tag.reversed()),
    index.last_symbol(index.rotated(row, tag.size)) == separator
  require 0 <= skipped <= tag.size <= limit
  decreases tag.size - skipped
  claim index.spelled(row, skipped, limit) == tag[..tag.size - skipped]

  if skipped < tag.size { spells_the_rest(index, row, tag, skipped + 1, limit) }
}

proof fn is_the_tag(index: Permuterm, number: Int, tag: [Symbol]) {
  require index.ends_with(number, tag.reversed()),
    index.last_symbol(index.rotated(number, tag.size)) == separator
  require tag.size <= longest_list
  claim index.tag(number) == tag

  spells_the_rest(index, number, tag, 0, longest_list)
}
