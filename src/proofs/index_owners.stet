// Why the rows of a search lead to each of their turtles once, with all of her tags.
part of index

spec fn are_turtles(known: Index, turtles: BitSet) -> Bool {
  every turtle: Size {
    if turtles.has(turtle) { turtle < known.turtle_count() }
  }
}

spec fn has_owner(known: Index, turtles: BitSet, row: Int) -> Bool {
  every number in 0..known.owners.size {
    if known.tags.is_rotation(row, number) { turtles.has(known.owners.number(number)) }
  }
}

// Each of these rows has been followed to its turtle, or is waiting in the batch.
spec fn are_taken(known: Index, turtles: BitSet, batch: [Size], start: Size, end: Size) -> Bool {
  every row in start..end { batch.has(row) or has_owner(known, turtles, row) }
}

spec fn Ownership.is_in(self, known: Index) -> Bool {
  @tag_number < known.owners.size and known.owners.number(@tag_number) == @turtle
}

spec fn has_tag(owned: [Ownership], number: Int) -> Bool {
  any ownership in owned { ownership.tag_number == number }
}

spec fn has_turtle(owned: [Ownership], turtle: Int) -> Bool {
  any ownership in owned { ownership.turtle == turtle }
}

// Of the first `count` tags, these are just the ones that the turtles own.
spec fn are_owned_by(known: Index, owned: [Ownership], turtles: BitSet, count: Int) -> Bool {
  (every ownership in owned {
    ownership.is_in(known) and ownership.tag_number < count and turtles.has(ownership.turtle)
  })
    and every number in 0..count {
      if turtles.has(known.owners.number(number)) { has_tag(owned, number) }
    }
}

spec fn is_by_tag(owned: [Ownership]) -> Bool {
  every j in 0..owned.size {
    every i in 0..j { owned[i].tag_number < owned[j].tag_number }
  }
}

spec fn is_by_turtle(owned: [Ownership]) -> Bool {
  every j in 0..owned.size {
    every i in 0..j {
      (owned[i].turtle, owned[i].tag_number) < (owned[j].turtle, owned[j].tag_number)
    }
  }
}

// Any turtle that's here has all of her tags here, side by side.
spec fn has_whole_turtles(known: Index, owned: [Ownership]) -> Bool {
  is_by_turtle(owned) and every ownership in owned {
    ownership.is_in(known) and every number in 0..known.owners.size {
      if known.owners.number(number) == ownership.turtle { has_tag(owned, number) }
    }
  }
}

spec fn are_next_tags(known: Index, owned: [Ownership], last_first: [Tag]) -> Bool {
  last_first.size <= owned.size and every i, tag in last_first {
    tag == known.tags.tag(owned[last_first.size - 1 - i].tag_number)
  }
}

proof fn first_run_is_hers(known: Index, owned: [Ownership], count: Int, tags: [Tag]) {
  require has_whole_turtles(known, owned), 0 < count <= owned.size

  spec turtle = owned[0].turtle

  require owned[count - 1].turtle == turtle, count == owned.size or owned[count].turtle != turtle
  require tags.size == count, every i, tag in tags { tag == known.tags.tag(owned[i].tag_number) }

  claim tags == known.tags_of(turtle) and has_whole_turtles(known, owned[count..])
  claim every i, ownership in owned {
    if i < count { ownership.turtle == turtle } else { ownership.turtle > turtle }
  }

  prove every i, ownership in owned {
    if i < count { ownership.turtle == turtle } else { ownership.turtle > turtle }
  }

  numbers = owned[..count].map(ownership => Int(ownership.tag_number))
  prove every ownership in owned[..count] { ownership.is_in(known) and ownership.turtle == turtle }
  prove every number in numbers {
    0 <= number < known.owners.size and known.owners.number(number) == turtle
  }

  prove every number in known.tag_numbers_of(turtle) { has_tag(owned, number) }
  prove every i, ownership in owned {
    if ownership.turtle == turtle { i < count and numbers[i] == ownership.tag_number }
  }

  prove every number in numbers { known.tag_numbers_of(turtle).has(number) }
  prove every number in known.tag_numbers_of(turtle) { numbers.has(number) }
  same_members_sorted(numbers, known.tag_numbers_of(turtle), (a, b) => a < b)
}
