# Reviews

## 2027-01-07, at 809f4db
Two small bugs, both in `index`. None was found in the lists or the advice.

### What was tried
- About 120,000 lookups on random registers, against a brute-force model written for this review:
  one and two readings, separate lists, brackets, wear, ties and following the advice. All agreed.
- About 60 odd registers: byte-order marks, line ends, quotes, ditto marks, invisible characters,
  one register after another, one cut short, and the limits on dates and tags. Bad readings, too.
- An index cut at every byte, links, pipes, a full output, a kill while indexing, and two rebuilds
  at once during lookups.
- A million turtles, 300,000 tags on one turtle, one tag on 300,000 turtles, and 32-character tags.
  No run took over 5 s.

### Bugs, worst first
**1. A zero-width space between the words of a name splits a turtle in two, and hides her latest
date.** The second row has U+200B after its ordinary space, as pasted text can.

    printf 'turtle,tag,last_nested\nBig Mama,KA2418,2019-06-01\nBig \342\200\213Mama,WB0551,2026-07-14\n' > z.csv
    flipper index z.csv z.idx
    flipper find z.idx KA2418
    flipper find z.idx KA2418 WB0551

- Right: one turtle, last nested 2026-07-14, who fits both readings. NOTES.md counts "one with no
  width" as a space, and goes on, "Within a name, any run of spaces is one space".
- Seen: "Indexed 2 tags of 2 turtles". The first lookup gives "Big Mama, last nested 2019-06-01",
  against rule 6. The second says "No known turtle fits both readings.", shows a Big Mama under each
  heading, and exits with 1.

**2. Indexing to a redirected standard output succeeds, but leaves a damaged index.**

    flipper index example/turtles.csv /dev/stdout > out.idx
    flipper find out.idx KA5018

- Right: an index that lists Drift, or else a refusal with exit code 2, as when standard output is a
  pipe. An `index` that succeeds should leave an index that opens.
- Seen: `index` exits with 0 and no warning. out.idx has 203 bytes, not 161, and ends with the line
  "Indexed 8 tags…". `find` says that it "is damaged", and exits with 2.

### For the owner to decide
Each of these was seen. README.md or NOTES.md allows it, but it could hurt a user.

1. **A ditto mark that a spreadsheet saved becomes a turtle.** A cell that holds just `"` is saved
   as `""""`, which is accepted, as is a curly `”`. With the rows below, `KA2419 WB0551` exactly fits
   a turtle called `"`, though those tags are on two animals, and Luna's date stays at 2019. Should
   such a name be refused?

       Luna,KA2418,2019-06-01
       """",KA2419,2026-07-14
       Coral,KA3718,
       """",WB0551,

2. **The second separate list can hide an exact fit.** This is the open question in NOTES.md, and
   departs from the ticket, which asks for each reading's whole list. On the example register,
   `KA2418 '[KA241B]'` lists Luna as exact and Pebble as confused, and then says only "1 turtle fits
   (1 already listed above)." A patrol would guess Luna, but it's Pebble who fits, and exactly.
3. **A swallowed row can still be lost without a message,** as README.md warns, though rule 8 has no
   such exception. Under `turtle,tag,last_nested,note`, the rows `Luna,KA2418,,"` and
   `Coral,KA3718,"` are indexed as Luna alone, and `KA3718` fits nobody. A quote that opens in the
   header can lose a row too.
4. **Two tags in one cell become one.** After `Luna,KA2418 KA2419,`, the reading `KA2418` fits nobody.
5. **Other invisible characters split a turtle too.** `Luna` with a soft hyphen (U+00AD) after it is
   a second Luna.
6. **A register that's cut short may replace a good index.** One with only its header leaves an index
   of 0 turtles, with exit code 0. Only the count in the summary shows it.
7. **Some advice misleads.** On the example register, `KA[*]?[*]1[8]` gets "Check the 1st character
   of ? on the tag", though nothing says which character that is. Two turtles that share both of the
   tags that were read get "They have the same tags.", even if each has a different third tag.

## 2027-01-07, a second review, at ee39ef7
One more small bug, in `index`, which loses nothing. The code hasn't changed since the review above,
so its findings stand and aren't repeated.

### What was tried
- 12,000 patrols that follow the advice's printed words on a known tag, with one reading or two, and
  tags of up to 32 characters. None lost its turtle, met an unlisted answer or got a question twice.
- 8,000 registers built from a known answer, with shuffled columns, padding, blank rows, mixed line
  ends and notes of several lines. Half had a bad row. Every list, date and line number was right.
- Every way to put ditto marks in three rows of five columns, in three orders of the columns. All
  were refused. 60,000 registers with stray quotes lost no row, beyond what README.md warns of.
- Unicode's spaces, dashes, controls and format characters in a name and in a tag, and each
  character that can be decomposed, in both forms.
- Odd arguments and file names, huge places in answers, closed streams, a write that fails partway,
  and time zones.
- 15-digit tags, very skewed characters, 16,384 columns, 3 million sightings, 10 KB names and
  readings of 100,000 characters. The slowest took 7 s, for 2,000 gaps on 100,000 turtles.

### Bugs
**1. A no-break space or an en dash within a tag stops the indexing, and the message says that
spaces and dashes are allowed.** Pasted text can have either.

    printf 'turtle,tag,last_nested\nLuna,KA\302\2402418,\n' > n.csv
    flipper index n.csv n.idx

- Right: Luna is indexed with KA2418. README.md says that a tag's "spaces and dashes are dropped",
  and the same U+00A0 counts as a space at either end of a tag, and within a name.
- Seen: exit code 2, and "line 2: a tag may have only letters, digits, spaces and dashes". The row
  looks like `Luna,KA 2418,`, so the user can see nothing to correct. `KA–2418`, with U+2013, gets
  the same.

### For the owner to decide
Each of these was seen. README.md or NOTES.md allows it, but it could hurt a user.

1. **The advice may not say which of two like characters to count from, and the wrong one names
   another turtle as exact.** Index Luna KA2944, Coral KA4244, Drift KA2249 and Sandy KA2294. A patrol
   reads Luna's last 4 as `'*4*'`, is asked for the character before it, and finds another 4. Then
   `'*4*,1:-1=4'` says "Check the 2nd character before 4 on the tag. It should be 2 or 9". Counting
   from the 4 that was just found gives 2, and `'*4*,1:-1=4,1:-2=2'` lists only Coral. "(after gap 1)"
   is added only if both 4s come before the comma. Should an answer count as "read elsewhere" too?
2. **A second flipper on which nothing can be read drops every turtle with one known tag.** On the
   example register, `'KA241[?]'` lists Pebble and Luna, and says to try the other flipper. If that's
   worn smooth, `'KA241[?]' '[*]'` lists only Luna, as exact. Even `KA241B '[*]'`, which is Pebble's
   whole tag, lists only Luna, with exit code 0. Rule 13 asks for this, but Pebble may be just the
   ticket's turtle, with a tag that isn't in the register yet.
3. **A close look can't correct a misread character, unless the two are listed as confused.** On the
   example register, `'KA2?18,3=3'` gets "No known turtle fits.", though `'KA3?18'` is Coral. NOTES.md
   says that a close look "settles" even a character that was read. Two answers that disagree, as in
   `'KA*18,3=2,3=3'`, get the same. No tag could fit either, so should they be bad readings? As it
   is, she could be recorded as a new animal.
4. **A date-only row with a misspelled name can never be found.** After `Luna,KA2418,2019-06-01` and
   `luna,,2026-07-14`, Luna's date stays at 2019, and not even `'*'` shows luna. Only the count in
   the summary gives it away. Should `index` name the turtles that have no tag?
