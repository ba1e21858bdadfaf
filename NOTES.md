# Notes

## Open questions about the spec
None.

## Rules that must always hold
1. Every turtle whose tags fit my readings is listed, just once, and none is listed under readings
   that she doesn't fit. If some turtle fits both of two readings, I'm shown only those that do. If
   none does, no turtle that fits one of them is left out.
2. Two readings never count as fitting one and the same tag, or tags on two animals.
3. In each list, a turtle that fits exactly comes before any that needs a confused character.
4. The date beside a turtle is the latest on which she's known to have nested.
5. Of the characters that aren't passed over, none would leave me fewer turtles, at worst, than the
   one that I'm told to check. I'm told that nothing can be read only when none of them is uncertain.
6. I'm never asked for a character that could be one I've marked as worn away, or to count into or
   across a worn gap. Marking wear never changes the list or its order.
7. When an answer repeats a character of the part that I'm to count from, I'm told which one is
   meant.
8. Every row that I wrote is in the index, or the register is refused and I'm told the line. The
   exception is a row that a stray quote swallows and that passes for a note with line breaks, in
   the cases that README.md gives.
9. The characters that are dropped from names and tags never change which turtles, tags or dates
   are indexed.
10. No register is indexed with a date later than tomorrow.
11. When `index` exits with 0, the index that it leaves opens. A failed rebuild or a refused
    register leaves me the old one, and a damaged index is refused.

## Other rules
### Readings and lists
- A space or a dash in a reading is refused, since it might have been meant as a blank.
- A turtle's confusions are added over both readings. An answer rules turtles out, but doesn't turn
  a confused character into an exact one.
- Among turtles with equally many confusions, the latest to nest comes first, and those with no date
  come last.

### The advice
- Among characters that are equally good at worst, the suggestion is the one that splits the turtles
  most evenly, and then the one nearest to something that was read.
- The suggestion is always on a flipper that was read. If it may rule nobody out, the advice says
  so, and its "any other character" means any that isn't passed over.
- `,8=?` hides nothing on a tag that has no 8th character.
- Every suggestion ends with what to look up if I can't tell. It repeats my readings as typed, but
  names a part without its brackets.
- If the part that the advice counts from was also read elsewhere on the tag, it says which gap that
  part follows.
- The reminder of which part is meant is given even for an answer about the part itself, but not for
  a character that's only easily confused with one of the part's. It names the whole part, with no
  gap.

### The register
- One number may be on two turtles, and both are listed. On one turtle it's one tag.
- A name's letter or digit is whatever Unicode classes as a letter or a number. So `Ⅳ` and `①` are
  names, as is the modifier letter `ʺ`, though it looks like a ditto mark. An empty name gets the
  same message as `-`.
- Cells are trimmed of every kind of space, even one with no width. Within a name, any run of spaces
  is one space, and it doesn't matter how an accent is encoded. Apart from the four invisible
  characters that README.md lists, any other difference counts, so Luna and luna are two turtles.
- An empty row is skipped, even if its name or tag has some of those four. A dash of any kind isn't
  empty, so a row with only a dash for its tag is refused for having no name.
- A register is refused if `turtle`, `tag` or `last_nested` heads two columns.
- A lone CR in a quoted cell counts as a line break, since it could end a swallowed row.
- If a quote runs on and breaks the CSV on a later line, the message gives the line on which its row
  begins, and then that one.
- A register that isn't UTF-8 is refused with the line of its first bad byte, before any row is read.

### The index
- `index` replaces only an index or an empty file, and never a pipe or a device. It refuses any path
  in /sys, or in /dev but not /dev/shm, even one that leads to a plain file.
