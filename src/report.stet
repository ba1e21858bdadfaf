// Words the result of a lookup.
import ./index { Index }
import ./lookup { Candidate }

// Passes the list to `add` a line at a time, since it may be long.
pub fn write_candidates<E>(known: Index, candidates: [Candidate], add: fn([u8]) fails E) {
  if candidates.is_empty() {
    add("No known turtle fits.\n")
    return
  }

  for group in candidates.chunks_by(candidate => candidate.confusions) {
    add("{heading(group[0].confusions)}:\n")
    for candidate in group {
      add("  {known.name(candidate.turtle)}, {nesting(known, candidate)}: {candidate.tags}\n")
    }
  }

  add("{candidates.size.with_noun("turtle fits", "turtles fit")}.\n")
}

fn heading(confusions: Int) -> Text {
  if confusions == 0 { return "Exact" }
  "With {confusions.with_noun("confused character", "confused characters")}"
}

fn nesting(known: Index, candidate: Candidate) -> Text {
  date = known.last_nested(candidate.turtle) else return "no nesting on record"
  "last nested {date}"
}
