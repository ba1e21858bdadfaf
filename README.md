# flipper
On a dark beach, a patrol can often read only some of a turtle's worn metal flipper tag. `flipper`
lists the known turtles that fit what was read, whichever end or middle is missing, and says which
character to check next.

## From a register to a turtle
Build the program from this folder with `stet build -o flipper`.

The *register* is your list of known turtles. It's a CSV file with a row for each tag or sighting,
which gives the turtle's name, her tag and the date on which she last nested, if you know it.

    $ cat example/turtles.csv
    turtle,tag,last_nested
    Luna,KA2418,2026-07-14
    Luna,KA2419,2024-06-30
    Coral,KA3718,2025-08-02
    Coral,WB0551,
    Pebble,KA241B,2026-08-20
    Drift,KA5018,
    Marina,QQA-730,2023-07-09
    Marina,QQA-731,2023-07-09

Index the register, and do so again whenever it changes. The handheld needs only the index.

    $ ./flipper index example/turtles.csv turtles.idx
    Indexed 8 tags of 5 turtles in 161 bytes.

On the beach, you can read KA at the start of a tag and 18 at its end. Look up that *reading*, with
`*` for the gap. Put it in quotes, or the shell will take `*` and `?` for itself. Exact fits come
first, and Pebble is listed too because a worn B can look like an 8.

    $ ./flipper find turtles.idx 'KA*18'
    Exact:
      Luna, last nested 2026-07-14: KA2418 (also KA2419)
      Coral, last nested 2025-08-02: KA3718 (also WB0551)
      Drift, no nesting on record: KA5018
    With 1 confused character:
      Pebble, last nested 2026-08-20: KA241B
    4 turtles fit.

    Check the 3rd character from the start of the tag.
    It should be 2, 3 or 5, and leaves at most 2 turtles.
    If it's 2, look up 'KA*18,3=2'
    If you can't tell, look up 'KA*18,3=?'

Follow the advice, and look closely at the 3rd character. It's a 2, so add that *answer*.

    $ ./flipper find turtles.idx 'KA*18,3=2'
    Exact:
      Luna, last nested 2026-07-14: KA2418 (also KA2419)
    With 1 confused character:
      Pebble, last nested 2026-08-20: KA241B
    2 turtles fit.

    Check the 1st character from the end of the tag.
    It should be 8 or B, and leaves at most 1 turtle.
    If it's 8, look up 'KA*18,3=2,-1=8'
    If you can't tell, look up 'KA*18,3=2,-1=?'

The last character really is an 8, so she's Luna.

    $ ./flipper find turtles.idx 'KA*18,3=2,-1=8'
    Exact:
      Luna, last nested 2026-07-14: KA2418 (also KA2419)
    1 turtle fits.

## Writing a reading
| Write | For |
|-|-|
| A letter or a digit | That character, or one that's easily confused with it |
| `?` | One character that can't be read |
| `*` | A gap of any length, even none. Without one, the reading is the whole tag |
| `,3=B` after it | A close look showed that the 3rd character is certainly B, even if it's in a gap or was already read |
| `,-2=7` | The same for the 2nd from the end |
| `,1:3=B` and `,1:-1=B` | The 3rd from where the part after gap 1 begins, and the 1st before it. A *part* is what was read between two gaps |
| `,8=none` | The tag doesn't reach that far |
| `,3=?`, `,-2=?` or `,1:-1=?` | That character is worn away. This doesn't say whether the tag reaches that far, and cancels no other answer |
| `[KA]` | Characters that you've looked at closely, so each fits only itself, in either case |
| `[?]` | One character that's worn away |
| `[*]` | A gap that's worn away, so you can neither read it nor count across it |

Square brackets may go around any stretches before the first comma, as in `[KA]*1[?]` or `[KA*18]`.
They have to be in pairs, and can't be empty or nested. They don't split a part or change how gaps
are numbered. Stars in a row are one gap, which is worn if any of them is in brackets.

Just these characters are confused, both ways: 0/D/O/Q, 1/7, 1/I, 2/Z, 3/8, 5/S, 6/G, 8/B, C/G, E/F,
P/R and U/V.

An answer can't correct a misread character, unless the two are easily confused. So retype the
reading: `KA3?18` finds Coral, but `KA2?18,3=3` finds nobody.

When the advice counts from a part, count from the one that you first read. If an answer in that
reading gives a letter or digit that the part has too, as in `*4*,1:-1=4`, the advice reminds you:

    Check the 2nd character before 4 on the tag.
    That means the 4 in your original reading, not one that you've found since.

The advice can count from a part that is only `?`. So `KA[*]?[*]1[8]` gets "Check the 1st character
of ? on the tag.", though nothing says which character that is.

## Reading both flippers
A second reading is of the other flipper, so it has to fit another tag on the same animal. Either
reading may fit any of her tags.

    $ ./flipper find turtles.idx 'KA*18' '*O55?'
    With 1 confused character:
      Coral, last nested 2025-08-02: KA3718 WB0551
    1 turtle fits.

One of her tags may not be in the register yet. So if no turtle fits both readings, but some turtle
fits one, each reading gets the list that it would get alone. No advice follows.

    $ ./flipper find turtles.idx 'KA5018' 'WE9001'
    No known turtle fits both readings.

    The first reading alone:
    Exact:
      Drift, no nesting on record: KA5018
    1 turtle fits.

    The second reading alone:
    No known turtle fits.

No turtle is listed twice. If both readings fit the same one of her tags, she's listed under the
first, and only counted under the second. To see the second's whole list, look it up by itself.

    $ ./flipper find turtles.idx 'KA50*' '[KA*18]'
    No known turtle fits both readings.

    The first reading alone:
    Exact:
      Drift, no nesting on record: KA5018
    1 turtle fits.

    The second reading alone:
    Exact:
      Luna, last nested 2026-07-14: KA2418 (also KA2419)
      Coral, last nested 2025-08-02: KA3718 (also WB0551)
    3 turtles fit (1 already listed above).

A turtle with only one tag on record never fits two readings, even if one is just `[*]`. So leave
out a flipper on which you can read nothing.

If neither reading fits anybody, the whole output is "No known turtle fits."

The advice "They have the same tags." means the tags that were read. Those turtles may have other
tags that differ.

## A worn tag, from first reading to last
A patrol is sure that a tag begins with KA, and thinks that it ends with 18. Each `...` stands for
the four turtles that `KA*18` listed above.

    $ ./flipper find turtles.idx '[KA]*18'
    ...
    Check the 3rd character from the start of the tag.
    It should be 2, 3 or 5, and leaves at most 2 turtles.
    If it's 2, look up '[KA]*18,3=2'
    If you can't tell, look up '[KA]*18,3=?'

The 3rd is corroded. Saying so leaves the list as it was, and gets other advice. That won't be the
4th from the end, which on these tags is the same character.

    $ ./flipper find turtles.idx '[KA]*18,3=?'
    ...
    Check the 3rd character from the end of the tag.
    It should be 0, 4 or 7, and leaves at most 2 turtles.
    If it's 0, look up '[KA]*18,3=?,-3=0'
    If you can't tell, look up '[KA]*18,3=?,-3=?'

It's a 4.

    $ ./flipper find turtles.idx '[KA]*18,3=?,-3=4'
    Exact:
      Luna, last nested 2026-07-14: KA2418 (also KA2419)
    With 1 confused character:
      Pebble, last nested 2026-08-20: KA241B
    2 turtles fit.

    Check the 1st character from the end of the tag.
    It should be 8 or B, and leaves at most 1 turtle.
    If it's 8, look up '[KA]*18,3=?,-3=4,-1=8'
    If you can't tell, look up '[KA]*18,3=?,-3=4,-1=?'

It really is an 8, so she's Luna.

    $ ./flipper find turtles.idx '[KA]*18,3=?,-3=4,-1=8'
    Exact:
      Luna, last nested 2026-07-14: KA2418 (also KA2419)
    1 turtle fits.

Had that one been worn away too, the advice would have been:

    Nothing that can still be read tells them apart, so try the other flipper.

The advice passes over a place if, in any way that any listed turtle fits, it falls on a worn
character, or lies past the near edge of a worn gap, going out from the start, end or part that it's
counted from. That holds even if the gap is empty or the tag ends first. Counting across a single
worn character is fine, and what's marked in one reading hides nothing in the other.

## Keeping a register
The register needs the columns `turtle`, `tag` and `last_nested`, and any others are ignored. Write
a date as 2026-07-14, or leave it empty. A turtle's latest date is kept, and a row with no tag gives
only a date. A tag is letters and digits, and its case, spaces and dashes are dropped.

These mistakes get no message, so take care:

- **A name is one animal,** even "unknown". So give each unnamed turtle a name or number of her own,
  and spell it the same way on every row.
- **Two tags in one cell become one,** so `KA2418 KA2419` is indexed as KA2418KA2419.
- **A name with no tag on any row is never listed,** so a misspelled name on a row with only a date
  hides that date.
- **A register that was cut short can replace a good index.** One with only its header leaves an
  index of 0 turtles, so check the counts that `index` prints.

A bad row stops the indexing and leaves the old index, and the message gives its line. These are the
rules for what a row may hold.

- **Names.** A name needs a letter or a digit, in any script. So `17` and `海` are names, but `"`,
  `”`, `''` and `-` aren't. Write the name out.
- **Invisible characters.** Four that come with pasted text are dropped from anywhere in a name or a
  tag, before anything else: the zero-width space (U+200B), word joiner (U+2060), byte-order mark
  (U+FEFF) and soft hyphen (U+00AD). Others, such as a zero-width joiner (U+200D), can still make
  two turtles of names that look the same, and are refused within a tag.
- **Quotes.** Don't use `"` as a ditto mark, since it swallows the rows up to the next one. To catch
  that, no cell, even in the header, may have both a line break and as many commas as there are
  between the header's cells, or more. With four columns, that's three. Cells in a row that both
  begin and end with a comma or a line break, as those between ditto marks do, also count as one. To
  get a real note accepted, put it on one line, or change its commas to semicolons.
- **Notes with line breaks** are otherwise allowed, so a swallowed row can still pass for one, and
  be lost without a message. That can happen if the row has too few cells, if the quote opens in the
  header, or if there are several stray quotes in its row and they aren't all alone in their cells.
- **Dates.** No date may be later than tomorrow, going by the computer's clock in UTC. The message
  gives today's date, in case that clock is wrong.
- **Tags.** A tag may have at most 32 characters, once its spaces and dashes are dropped. Those are
  all of Unicode's space separators, such as a no-break space, and `-`, the dashes U+2010 to U+2015
  and the minus sign U+2212. A tab or a line break within a tag is refused.

## Exit codes and output
`find` exits with 0 if a turtle fits all of the readings, and with 1 if none does. Both commands
exit with 2 for a bad reading, register or index. If output can't be written, `find` exits with 2,
and `index` with 101, after saving the index.

Give `index` the name of the file to write. It refuses a stream, such as /dev/stdout or /dev/fd/3,
even if that's redirected to a file.

## How it works
The tag KA2418 has the rotation `18$KA24`, so `KA*18` is a search for the prefix `18$KA`. The index
keeps only the last column of the sorted rotations (src/permuterm.stet), in a Huffman-shaped wavelet
tree (src/wavelet.stet), and is searched without being unpacked. src/index.stet describes the file.

These were measured on one core of a server, with two tags for each turtle.

| Turtles | Register | Index | Indexing | A lookup that lists a few thousand | Listing them all |
|-|-|-|-|-|-|
| 100,000 | 6 MB | 1.8 MB | 0.4 s, 56 MB | 12 ms | 0.2 s, 15 MB |
| 1,000,000 | 60 MB | 20 MB | 6 s, 490 MB | 50 ms, 22 MB | 4 s, 117 MB |

Marking wear adds about a quarter to a long lookup's time, and more if the reading has several
parts. Listing them all by `[*?*?*?*]` takes about three times as long as by `*?*?*?*`.
Two readings that fit no turtle together also take the time of looking each one up alone.

## What's proved
The proofs begin once the register's rows and your readings have been read in, and end before
anything is printed. They cover an index as `index` wrote it, and a command that gets as far as an
answer. Reading and printing are only tested.

- **The list.** Every turtle whose tags fit is listed once, and no other. To fit two readings
  together, she needs a different tag for each.
- **Two readings.** If some turtle fits both, just those that do are listed. If none does, but some
  turtle fits one, each reading gets the list that it would get alone, with one exception: a turtle
  in the first list is only counted in the second.
- **The order.** Each list goes from the fewest confused characters to the most, so exact fits come
  first. A turtle's count is the fewest of any way that she fits.
- **The suggestion.** No other character on the flippers that you read would leave fewer turtles at
  worst, apart from those that are passed over for wear. The suggestion names every answer that
  would leave a turtle, and no other, and is right about how many could be left. It may still rule
  nobody out.
- **When there's advice.** There's advice just when two or more turtles fit all of your readings. It
  suggests a character that could turn out in more than one way, if there's one that isn't passed
  over. It says that nothing can be read only if there are such characters, and all are passed over.
- **Wear.** In no way that a listed turtle fits does the suggestion fall on a worn character, or
  make you count into or across a worn gap. Marking something as worn never changes a list or its
  order.
- **The register.** Each name is one turtle, with just the tags of her rows and the latest of their
  dates. Deciding which rows have the same name is only tested, and two names that look the same
  can differ by an invisible character. No tag that's saved has more than 32 characters.
- **The index.** It opens, and has each turtle's tags, name and date as they were indexed.
- **Saving.** The program saves nothing but a register's index, and only after checking that the
  file may be replaced. That check, and getting the index safely onto the disk, are only tested.
- **The clock.** No date in an index that's saved is later than tomorrow, by the clock in UTC as
  `index` read it. `find` doesn't read the clock.

src/lookup_rules.stet, and `find` and `identify` in src/lookup.stet, state the first six.
src/reading.stet says what it is for a tag to fit, and src/reading_wear.stet for wear to hide a
place. The lemmas are in src/proofs/.

## What's only tested
- **Reading the register.** Tests check that no row is lost, that each name, tag and date is read
  correctly, and which names are the same. They try ditto marks in every cell of two rows. They
  check that a good row isn't refused, such as one dated tomorrow, and the line that's given for a
  bad one.
- **Names and tags.** Tests check that a name needs a letter or a digit, and which characters are
  dropped from names and tags. They try each character of Unicode's first plane in both.
- **Reading what's typed.** Tests check how it becomes marks, answers and wear, which includes the
  brackets, and that those and the index file are passed to the lookup.
- **Confused characters.** The proofs use the program's own list, and a test tries every pair
  against the one above.
- **What's printed.** Tests check the lists, their headings and counts, and each turtle's name, date
  and tags in them. They check the advice's words and codes, its reminder of which part to count
  from, that no advice follows separate lists, and the exit code.
- **Ties.** Tests check that ties in a list go by date and then by name, and how they're broken
  among suggestions.
- **Finishing.** Tests check that a command ends, and doesn't crash or call a good index damaged
  partway through a lookup.
- **The index file.** Tests check which files may be replaced, and that the file holds just the new
  index when `index` exits with 0, wherever its output is sent. They check that a bad register, a
  kill, a power loss or a failing disk during `index` leaves the old index or the new one. On a FAT
  or exFAT card, a power loss can lose both, so keep the register.

Lists and suggestions are also compared with a slow model's, which shares no code with the program
or its claims, for every short reading on a crowded register and for generated ones. Lists are
compared with awk's on 250,000 turtles.

## What's checked at run time
An index's checksum and sizes are checked whenever it's opened, and a test flips each bit of one.
The checksum only catches accidents. A file that was altered and then given a right checksum may
pass those checks, and give wrong answers.
