// Why an index that `build` made opens as the same turtles.
part of index

// What each part of the file has, and its bytes.
data Saved {
  tags: List<Tag>,
  owners: List<packed.Number>,
  names: List<Text>,
  first_day: time.DayNumber,
  date_codes: List<packed.Number>,
  tag_bytes: List<u8>,
  owner_bytes: List<u8>,
  name_bytes: List<u8>,
  date_bytes: List<u8>,
}

spec fn Saved.encoding(self) -> List<u8> { @tag_bytes + @after_tags() }

spec fn Saved.after_tags(self) -> List<u8> { @owner_bytes + @after_owners() }

spec fn Saved.after_owners(self) -> List<u8> { @name_bytes + @after_names() }

spec fn Saved.after_names(self) -> List<u8> {
  leb128.encoding(Int(leb128.zigzag(@first_day))) + @date_bytes
}

spec fn Saved.is_in(self, body: [u8]) -> Bool { @has_its_bytes() and body == @encoding() }

spec fn Saved.has_its_bytes(self) -> Bool {
  permuterm.is_saved(@tag_bytes, @tags)
    and packed.is_saved(@owner_bytes, @owners)
    and names.is_saved(@name_bytes, @names)
    and packed.is_saved(@date_bytes, @date_codes)
}

spec fn is_sealed(file: [u8], body: [u8]) -> Bool {
  end = file.size - 4
  end >= 0
    and file[..end] == signature + [version] + body
    and file.load_le32(end) == crc.crc32(0, file[..end])
}

spec fn Saved.is_of(self, turtles: [Turtle]) -> Bool {
  @has_its_bytes()
    and @tags.size == @owners.size
    and are_tags_of(turtles, @tags, @owners)
    and @names == turtles.map(turtle => turtle.name)
    and @date_codes.size == turtles.size
    and every number, turtle in turtles {
      stands_for(@date_codes[number], @first_day, turtle.last_nested)
    }
}

// Each tag of each turtle is there once, beside her number, and nothing else is.
spec fn are_tags_of(turtles: [Turtle], tags: [Tag], owners: [packed.Number]) -> Bool {
  opaque
  tags.size == owners.size
    and permuterm.have_no_separator(tags)
    and (every i, owner in owners { owner < turtles.size and turtles[owner].tags.has(tags[i]) })
    and (every owner, turtle in turtles {
      every tag in turtle.tags {
        any i in 0..tags.size { tags[i] == tag and owners[i] == owner }
      }
    })
    and every j in 0..tags.size {
      every i in 0..j { tags[i] != tags[j] or owners[i] != owners[j] }
    }
}

// These are the tags of the turtles before this one, and hers before this position, each once.
spec fn has_tags_before(
  tags: [([Symbol], packed.Number)],
  turtles: [Turtle],
  next: Int,
  position: Int,
) -> Bool {
  tags.all_distinct(pair => pair)
    and (every pair in tags {
      pair.1 < turtles.size and any i, tag in turtles[pair.1].tags {
        tag == pair.0 and (pair.1 < next or (pair.1 == next and i < position))
      }
    })
    and every owner, turtle in turtles {
      every i, tag in turtle.tags {
        if owner < next or (owner == next and i < position) {
          any pair in tags { pair.0 == tag and pair.1 == owner }
        }
      }
    }
}

spec fn Index.is_read_from(self, saved: Saved) -> Bool {
  @tags.holds(saved.tags)
    and @owners.holds(saved.owners)
    and @names.holds(saved.names)
    and @first_day == saved.first_day
    and @date_codes.holds(saved.date_codes)
}

proof fn her_tags_read_back(known: Index, saved: Saved, turtles: [Turtle], turtle: Int) {
  require saved.is_of(turtles), known.is_read_from(saved), 0 <= turtle < turtles.size
  claim alphabet.are_proper(known.tags_of(turtle))
    and alphabet.are_same(known.tags_of(turtle), turtles[turtle].tags)

  unfold are_tags_of(turtles, saved.tags, saved.owners)
  (numbers, hers) = (known.tag_numbers_of(turtle), known.tags_of(turtle))
  prove hers.size == numbers.size and every i, number in numbers {
    0 <= number < saved.tags.size
      and saved.owners[number] == turtle
      and hers[i] == saved.tags[number]
  }

  prove every j in 0..numbers.size {
    every i in 0..j { numbers[i] < numbers[j] }
  }
}

proof fn reads_back(known: Index, saved: Saved, turtles: [Turtle]) {
  require saved.is_of(turtles), known.is_read_from(saved)
  claim known.holds(turtles)

  prove every number in 0..turtles.size {
    alphabet.are_proper(known.tags_of(number))
      and alphabet.are_same(known.tags_of(number), turtles[number].tags)
  } by {
    her_tags_read_back(known, saved, turtles, number)
  }
}
