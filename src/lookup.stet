// Finds the turtles that fit the readings, puts them in order, and picks a character to check. If
// no turtle fits two readings together, `identify` gives each of them a separate list instead.
//
// The index only proposes turtles. Whether each one fits is decided from her tags, spelled out.
// lookup_rules.stet defines the words that the claims of `find` and `identify` use.
part lookup_rules, proofs/lookup

import bitset { BitSet }
import ./alphabet { Tag }
import ./index { Index }
import ./pairing { Fit, FitsByReading }
import ./permuterm { Rows }
import ./prefixes
import ./reading { Outcome, Place, Reading }
import ./register { Turtle }
import ./suggestion { Advice, Check, Look, Tally }
import ./wear { PassedOver }

pub type Readings = List<Reading> where 1 <= it.size <= 2

data Match { confusions: Int, fits: FitsByReading }

fn match_turtle(readings: Readings, tags: [Tag]) -> Match? {
  spec are_different = alphabet.all_differ(tags)
  claim if are_different { (result is not none) == turtle_fits(readings, tags) }
  claim if are_different and result is some(found) {
    turtle_needs(readings, tags, found.confusions)
  }

  claim if are_different and result is some(found) {
    shows_as_she_stays(readings, tags, found.fits) and hides_as_she_does(readings, tags, found.fits)
  }

  first = fits_of(readings[0], tags)
  best = try first.min_by(fit => fit.confusions)
  if readings.size == 1 { return Match { confusions: best.confusions, fits: [first] } }

  second = fits_of(readings[1], tags)
  confusions = try pairing.fewest_confusions(first, second)
  fits: FitsByReading = [pairing.with_partner(first, second), pairing.with_partner(second, first)]
  proof if are_different {
    partnered_fits_show(readings, tags, 0, first, second, fits[0])
    partnered_fits_show(readings, tags, 1, second, first, fits[1])
  }

  Match { confusions, fits }
}

fn fits_of(reading: Reading, tags: [Tag]) -> List<Fit> {
  claim lists_fits(result, reading, tags, tags.size)

  var fits = List<Fit>()
  for position, tag in tags {
    if reading.confusions(tag) is some(confusions) { fits.push(Fit { tag: position, confusions }) }
  }

  fits
}

// Every turtle that fits is found by each prefix of each reading, so only the one with the fewest
// rows has to be followed. Counting rows is far cheaper than following them.
fn narrowest_search(known: Index, readings: Readings) -> List<Rows> {
  claim leads_to_every_fit(known, readings, result)

  var searches = List<List<Rows>>()
  for reading in readings {
    invariant every found in searches { leads_to_every_fit(known, readings, found) }

    for prefix in prefixes.of(reading) {
      proof prefix_finds_every_fit(known, readings, reading, prefix)
      searches.push(known.search(prefix))
    }
  }

  searches.min_by(found => found.sum(rows => rows.end - rows.start))
    else panic("every reading has a prefix")
}

pub data Candidate {
  turtle: Size,
  confusions: Int,
  recency: Size,  // Higher for a later nesting.
  tags: Text,
}

// Lists the tags that may have been read, and then her others, as in "KA18 (also WB07)".
fn describe_tags(tags: [Tag], found: Match) -> Text {
  var was_read = List.filled(tags.size, false)
  for fits in found.fits {
    for fit in fits { was_read[fit.tag] = true }
  }

  var text = "", others = ""
  for position, tag in tags {
    edit list = if was_read[position] { text } else { others }
    if not list.is_empty() { list.push(' ') }
    list.add(alphabet.spell(tag))
  }

  if not others.is_empty() { text.add(" (also {others})") }
  text
}

// The sort is stable, so turtles that tie stay in order of name.
fn rank(edit candidates: List<Candidate>) {
  claim is_permutation(candidates, old candidates)
  claim every i in 0..candidates.size {
    every j in i..candidates.size { candidates[i].confusions <= candidates[j].confusions }
  }

  claim if are_in_number_order(old candidates) { are_ranked(candidates) }

  candidates.sort_by_int(candidate => -candidate.recency)
  candidates.sort_by_int(candidate => candidate.confusions)
}

pub data Findings { candidates: List<Candidate>, advice: Advice }

pub fn find(known: Index, readings: Readings) -> Findings {
  claim if succeeds and known.is_sound() { is_the_list(result.candidates, known, readings) }
  claim if succeeds and known.is_sound() { is_the_advice(result.advice, known, readings) }

  // These hold even for a forged index.
  claim if succeeds { is_in_order(result.candidates, known) }
  claim if succeeds {
    (result.advice is :not_needed) == (result.candidates.size < 2)
  }

  var candidates = List<Candidate>(), tally = Tally(readings), passed_over = PassedOver(readings)
  var owners = known.owners_of(narrowest_search(known, readings))
  spec var done = 0
  while owners.next() is some(index.Owner { turtle, tags }) {
    invariant comes_next(owners, known, readings, done)
    invariant is_listed_to(candidates, known, readings, done)
    invariant is_counted_to(tally, passed_over, known, readings, done)
      and tally.turtles == candidates.size

    proof if known.is_sound() {
      skipped_turtles_count_for_nothing(known, readings, done, turtle)
    }

    proof only_fits_stay(readings, tags)
    spec done = turtle + 1

    found = match_turtle(readings, tags) else continue
    tally.add_turtle(tags, found.fits)
    passed_over.add_turtle(tags, found.fits)
    candidates.push(Candidate {
      turtle,
      confusions: found.confusions,
      recency: known.recency(turtle),
      tags: describe_tags(tags, found),
    })
  }

  rank(edit candidates)
  advice = tally.advise(passed_over)
  proof if known.is_sound() {
    the_advice_is_right(advice, tally, passed_over, known, readings, done)
  }

  Findings { candidates, advice }
}

// The turtles that fit each of two readings alone. If both readings fit the same tag, its turtle
// mustn't be listed twice, so she's in `first` and not in `second`. `repeats` counts such turtles.
pub data SeparateLists { first: List<Candidate>, second: List<Candidate>, repeats: Size }

pub type Verdict = together(Findings) | apart(SeparateLists)

// One of her tags may not be in the register, so two readings that fit nobody are tried one by one.
pub fn identify(known: Index, readings: Readings) -> Verdict {
  // The readings are listed apart just when no turtle fits both, and some turtle fits one.
  claim if succeeds and known.is_sound() {
    (result is :apart(_))
      == (readings.size == 2
        and not someone_fits(known, readings)
        and (someone_fits(known, [readings[0]]) or someone_fits(known, [readings[1]])))
  }

  claim if succeeds and result is :together(shown) {
    find(known, readings) returns found and shown == found
  }

  claim if succeeds and known.is_sound() and result is :apart(shown) {
    readings.size == 2 and are_the_separate_lists(shown, known, [readings[0]], [readings[1]])
  }

  findings = find(known, readings)
  if readings.size == 1 or not findings.candidates.is_empty() { return :together(findings) }

  first = find(known, [readings[0]]).candidates
  second = find(known, [readings[1]]).candidates
  if first.is_empty() and second.is_empty() { return :together(findings) }
  :apart(without_repeats(first, second))
}

fn without_repeats(take first: List<Candidate>, take second: List<Candidate>) -> SeparateLists {
  claim result.first == old first
  claim result.second == (old second).filter(candidate => not lists(old first, candidate.turtle))
  claim result.second.size + result.repeats == old second.size

  var in_first = BitSet.new()
  for i, candidate in first {
    invariant every turtle: Size { in_first.has(turtle) == lists(first[..i], turtle) }

    in_first.add(candidate.turtle)
  }

  fit_second = second.size
  second.retain(candidate => not in_first.has(candidate.turtle))
  repeats = fit_second - second.size
  SeparateLists { first, second, repeats }
}
