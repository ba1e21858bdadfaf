# flipper
Identifies a turtle from a partly readable flipper tag, whichever end or middle is missing, and says
which character to check next. Build it with `stet build -o flipper`.

    $ ./flipper index example/turtles.csv turtles.idx
    Indexed 8 tags of 5 turtles in 161 bytes.

    $ ./flipper find turtles.idx 'KA*18'
    Exact:
      Luna, last nested 2026-07-14: KA2418 (also KA2419)
      Coral, last nested 2025-08-02: KA3718 (also WB0551)
      Drift, no nesting on record: KA5018
    With 1 confused character:
      Pebble, last nested 2026-08-20: KA241B
    4 turtles fit.

    Check the 3rd character from the start of the tag.
    It should be 2, 3 or 5, and leaves at most 2 turtles.
    If it's 2, look up 'KA*18,3=2'

A second reading is of the other flipper, so it has to fit another tag on the same animal.

    $ ./flipper find turtles.idx 'KA*18' '*O55?'
    With 1 confused character:
      Coral, last nested 2025-08-02: KA3718 WB0551
    1 turtle fits.

The exit code is 0 if a turtle fits, 1 if none does, and 2 for a bad reading, register or index.

**The register** is a CSV file with the columns `turtle`, `tag` and `last_nested` (2026-07-14, or
empty). Other columns are ignored. Give a turtle a row for each tag or sighting, and her latest date
is kept. Tags are letters and digits, and case, spaces and dashes are dropped. The handheld needs
only the index.

## Readings
Put a reading in quotes, or the shell will take `*` and `?` for itself.

| Write | For |
|-|-|
| A letter or a digit | That character, or one that's easily confused with it |
| `?` | One character that can't be read |
| `*` | A gap of any length, even none. Without one, the reading is the whole tag |
| `,3=B` after it | A close look showed that the 3rd character is certainly B |
| `,-2=7` | The same for the 2nd from the end |
| `,1:3=B` and `,1:-1=B` | The 3rd from where the part after gap 1 begins, and the 1st before it, if a gap follows that part too |
| `,8=none` | The tag doesn't reach that far |

These are confused, both ways: 0/D/O/Q, 1/7, 1/I, 2/Z, 3/8, 5/S, 6/G, 8/B, C/G, E/F, P/R and U/V.

## How it works
The tag KA2418 has the rotation `18$KA24`, so `KA*18` is a search for the prefix `18$KA`. The index
keeps only the last column of the sorted rotations (src/permuterm.stet), in a Huffman-shaped wavelet
tree (src/wavelet.stet), and is searched without being unpacked. src/index.stet describes the file.

Measured on a server's core, with two tags for each turtle:

| Turtles | Register | Index | Indexing | A lookup that lists a few thousand | Listing them all |
|-|-|-|-|-|-|
| 100,000 | 6 MB | 1.8 MB | 0.4 s, 56 MB | 12 ms | 0.2 s, 15 MB |
| 1,000,000 | 60 MB | 20 MB | 6 s, 490 MB | 50 ms, 22 MB | 4 s, 117 MB |

## What's proved
- A lookup's list is in order of confused characters, so exact fits come first, and sorting it
  neither loses nor repeats a turtle. Counting a whole reading's confusions, and printing the list,
  are only tested.
- A stretch of a reading with no gap counts as exact at a place on a tag just when every character
  that was read there is right, and no answer rules it out. Which answers do is only tested.
- Given the tags that each of two readings fits, the pairing rule accepts them just when they can be
  two different tags, and gives the fewest confusions of any such pair. Finding those tags, and
  listing the turtle, are only tested.
- Of the characters that were tallied, the one that's suggested has the smallest worst case. The
  tally is only tested.
- `index` saves only after its check that the file may be replaced has passed. That check is only
  tested.

## What's tested
- That every turtle that fits is listed once, and no other, with her latest date. Lists are compared
  with a slow model's, for every short reading on a crowded register and for generated ones, and with
  awk's on 250,000 turtles.
- That no character beats the suggestion, by trying every answer at every place in the model, and
  that following the suggestions never loses the real turtle.
- That a kill, a power loss or a failing disk during `index` leaves the old index or the new one.

An index's checksum and sizes are checked at run time, whenever it's opened.
