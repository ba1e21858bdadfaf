# Reviews

## 2027-01-07, at 809f4db
Two small bugs, both in `index`. None was found in the lists or the advice.

### What was tried
- About 120,000 lookups on random registers, against a brute-force model written for this review:
  one and two readings, separate lists, brackets, wear, ties and following the advice. All agreed.
- About 60 odd registers: byte-order marks, line ends, quotes, ditto marks, invisible characters,
  one register after another, one cut short, and the limits on dates and tags. Bad readings, too.
- An index cut at every byte, links, pipes, a full output, a kill while indexing, and two rebuilds
  at once during lookups.
- A million turtles, 300,000 tags on one turtle, one tag on 300,000 turtles, and 32-character tags.
  No run took over 5 s.

### Bugs, worst first
**1. A zero-width space between the words of a name splits a turtle in two, and hides her latest
date.** The second row has U+200B after its ordinary space, as pasted text can.

    printf 'turtle,tag,last_nested\nBig Mama,KA2418,2019-06-01\nBig \342\200\213Mama,WB0551,2026-07-14\n' > z.csv
    flipper index z.csv z.idx
    flipper find z.idx KA2418
    flipper find z.idx KA2418 WB0551

- Right: one turtle, last nested 2026-07-14, who fits both readings. NOTES.md counts "one with no
  width" as a space, and goes on, "Within a name, any run of spaces is one space".
- Seen: "Indexed 2 tags of 2 turtles". The first lookup gives "Big Mama, last nested 2019-06-01",
  against rule 6. The second says "No known turtle fits both readings.", shows a Big Mama under each
  heading, and exits with 1.

**2. Indexing to a redirected standard output succeeds, but leaves a damaged index.**

    flipper index example/turtles.csv /dev/stdout > out.idx
    flipper find out.idx KA5018

- Right: an index that lists Drift, or else a refusal with exit code 2, as when standard output is a
  pipe. An `index` that succeeds should leave an index that opens.
- Seen: `index` exits with 0 and no warning. out.idx has 203 bytes, not 161, and ends with the line
  "Indexed 8 tags…". `find` says that it "is damaged", and exits with 2.

### For the owner to decide
Each of these was seen. README.md or NOTES.md allows it, but it could hurt a user.

1. **A ditto mark that a spreadsheet saved becomes a turtle.** A cell that holds just `"` is saved
   as `""""`, which is accepted, as is a curly `”`. With the rows below, `KA2419 WB0551` exactly fits
   a turtle called `"`, though those tags are on two animals, and Luna's date stays at 2019. Should
   such a name be refused?

       Luna,KA2418,2019-06-01
       """",KA2419,2026-07-14
       Coral,KA3718,
       """",WB0551,

2. **The second separate list can hide an exact fit.** This is the open question in NOTES.md, and
   departs from the ticket, which asks for each reading's whole list. On the example register,
   `KA2418 '[KA241B]'` lists Luna as exact and Pebble as confused, and then says only "1 turtle fits
   (1 already listed above)." A patrol would guess Luna, but it's Pebble who fits, and exactly.
3. **A swallowed row can still be lost without a message,** as README.md warns, though rule 8 has no
   such exception. Under `turtle,tag,last_nested,note`, the rows `Luna,KA2418,,"` and
   `Coral,KA3718,"` are indexed as Luna alone, and `KA3718` fits nobody. A quote that opens in the
   header can lose a row too.
4. **Two tags in one cell become one.** After `Luna,KA2418 KA2419,`, the reading `KA2418` fits nobody.
5. **Other invisible characters split a turtle too.** `Luna` with a soft hyphen (U+00AD) after it is
   a second Luna.
6. **A register that's cut short may replace a good index.** One with only its header leaves an index
   of 0 turtles, with exit code 0. Only the count in the summary shows it.
7. **Some advice misleads.** On the example register, `KA[*]?[*]1[8]` gets "Check the 1st character
   of ? on the tag", though nothing says which character that is. Two turtles that share both of the
   tags that were read get "They have the same tags.", even if each has a different third tag.
