import ./helpers { symbols }
import ./model
import ./notation

pub fn fit(reading: Str, tag: Str) -> Int? { notation.parse(reading).confusions(symbols(tag)) }

test "either end or the middle may be missing" {
  for reading in [
    "KA2418", "ka2418", "KA*", "*418", "KA*18", "*24*", "K*4*8", "K??41?", "*", "K**8",
  ] {
    expect fit(reading, "KA2418") == 0
  }
}

test "a blank is exactly one character, and a gap may be none" {
  expect fit("KA?18", "KA2418") is none
  expect fit("KA2418?", "KA2418") is none
  expect fit("KA24*18", "KA2418") == 0
}

test "the start and the end can't share a character" {
  expect fit("KA24*418", "KA2418") is none
  expect fit("K*K", "K") is none
}

test "confusions are counted where they're fewest" {
  expect fit("KAZ4IB", "KA2418") == 3
  expect fit("*88*", "B8K88K") == 0
}

test "only the listed pairs are confused, in both directions" {
  for seen in model.all_texts("0123456789ABCDEFGHIJKLMNOPQRSTUVWXYZ", 1) {
    for real in model.all_texts("0123456789ABCDEFGHIJKLMNOPQRSTUVWXYZ", 1) {
      expect fit(seen, real) == model.confusions(seen, real)
    }
  }
}

test "a character in brackets fits only itself, in either case" {
  for seen in model.all_texts("0123456789ABCDEFGHIJKLMNOPQRSTUVWXYZ", 1) {
    for real in model.all_texts("0123456789ABCDEFGHIJKLMNOPQRSTUVWXYZ", 1) {
      for typed in [seen, seen.lower_ascii()] {
        expect fit("[{typed}]", real) == if seen == real { 0 } else { none }
      }
    }
  }

  expect fit("[KA]Z4[1]B", "KA2418") == 2 and fit("[KA]Z4[1B]", "KA2418") is none
}

test "every short reading with brackets fits every short tag as the model says" {
  tags = model.all_texts("38B", 3)
  for reading in model.all_texts("38?*", 3).flat_map(text => model.bracketings(text)) {
    for tag in tags { expect fit(reading, tag) == model.confusions(reading, tag) }
  }
}

test "every short reading fits every short tag as the model says" {
  tags = model.all_texts("38B", 4)
  for reading in model.all_texts("38?*", 4) {
    for tag in tags { expect fit(reading, tag) == model.confusions(reading, tag) }
  }
}

test "longer readings fit as the model says" (
  tokens: model.SmallReading,
  characters: model.SmallTag,
) {
  reading = model.reading_text(tokens)
  tag = model.tag_text(characters)
  expect fit(reading, tag) == model.confusions(reading, tag)
}

test "a checked character is certain, and may overlap what was read" {
  expect fit("KA*18,-1=8", "KA2418") == 0 and fit("KA*18,-1=8", "KA241B") is none
  expect fit("KA*18,-1=b", "KA241B") == 1
  expect fit("KA*18,3=1,5=none", "KA18") == 0 and fit("KA*18,5=NONE", "KA2418") is none
  expect fit("*2?1*,1:2=4,1:-1=A,1:5=none", "KA2418") == 0
}

test "a worn character doesn't say how long the tag is, and cancels no other answer" {
  expect fit("KA*18,9=?,-9=?", "KA2418") == 0
  for answers in ["3=2,3=?", "3=?,3=2"] {
    expect fit("KA*18,{answers}", "KA2418") == 0 and fit("KA*18,{answers}", "KA3718") is none
  }
}

test "every answer narrows a short reading as the model says" {
  tags = model.all_texts("38", 3) + ["B8K3"]
  for pattern in model.all_texts("8?*", 4) + ["*8*3*"] {
    for place in model.places(pattern, 3) {
      for outcome in model.outcomes {
        reading = "{pattern},{place}={outcome}"
        for tag in tags { expect fit(reading, tag) == model.confusions(reading, tag) }
      }
    }
  }
}

test "one wrong answer among many rules a tag out" {
  var answers: List<Text> = ["1=K", "2=A", "3=2", "4=4", "-1=8", "-2=1", "1:1=4", "1:-1=2"]
  expect fit("*4*,{answers.join(",")}", "KA2418") == 0

  wrong = each(0..answers.size)
  answers[wrong] = "{answers[wrong].cut('=').0}=X"
  expect fit("*4*,{answers.join(",")}", "KA2418") is none
}

test "two placements go together just when one of the model's fits has both" {
  pattern = each("*8*8*", "*8*3*8*", "*?*[8]?*?*", "?*[3]*?*?", "*?*?*[3]*,2:2=8")
  target = notation.parse(pattern)
  middles = model.middle_starts(pattern.cut(',').0.replace("[", "").replace("]", ""))
  for text in model.all_texts("38K", 6) {
    tag = symbols(text)
    fits = model.ways_to_fit(pattern, text).map(way => {
      last_start = text.size - target.pieces[middles.size + 1].marks.size
      [0] + middles.map(at => way.positions[at]) + [last_start]
    })

    placements = target.placements(tag)
    for first in placements {
      expected = fits
        .filter(starts => starts[first.piece] == first.start)
        .flat_map(starts => List.filled_by(starts.size, piece => (piece, starts[piece])))
        .filter(((piece, _)) => piece >= first.piece)
      found = target.placements_from(tag, placements, first).map(one => (Int(one.piece), one.start))
      expect Set.of(found) == Set.of(expected)
    }
  }
}
