# Notes

## Open questions about the spec
- **Is it right to count some cells' commas together?** The rule for one cell would lose Pebble here,
  against rule 8, since the marks share her row's five commas out among three cells:

      turtle,tag,last_nested,beach,observer,notes
      Coral,KA3718,2025-08-02,",","
      Pebble,KA5518,2026-08-20,",","

  So in a row, cells that both begin and end with a comma or a line break also count as one.
- **Should every cell with a line break be refused?** Only that would keep rule 8 for any register. A
  swallowed row can still pass for a note if it has too few cells, or if the quote opens in the
  header, or if there are several stray quotes in its row and they aren't all alone in their cells.

## Rules that must always hold
1. No turtle whose tags fit my readings is left out, and none that doesn't fit is listed.
2. No turtle is listed twice.
3. A turtle that fits exactly comes before any that needs a confused character.
4. Two readings never count as fitting one and the same tag, or tags on two animals.
5. No other character would leave me fewer turtles, at worst, than the one that I'm told to check.
6. The date beside a turtle is the latest on which she's known to have nested.
7. A damaged index is refused, and a failed rebuild or a refused register leaves me the old one.
8. Every row that I wrote is in the index, or the register is refused and I'm told the line.
9. No register is indexed with a date later than tomorrow.

## Other rules
- The characters that are easily confused are just those that README.md lists.
- A close look settles a character, even one in a gap or one that was already read, or else shows
  that the tag doesn't reach that far. There's no answer for "worn away".
- Either reading may fit any of a turtle's tags. Two readings list only turtles that fit both, so not
  one whose other tag isn't in the register.
- The suggestion is always on a flipper that was read.
- One number may be on two turtles, and both are listed. On one turtle it's one tag.
- A name is one animal, even "unknown".
- An index has no signature. Its checksum only catches accidents.
- Among turtles with equally many confusions, the latest to nest comes first, those with no date
  come last, and ties are in order of name.
- A turtle's confusions are the fewest of any way that she fits, added over both readings. An answer
  rules turtles out, but doesn't turn a confused character into an exact one.
- Among characters that are equally good at worst, the suggestion is the one that splits the turtles
  most evenly, and then the one nearest to something that was read.
- A character that's already certain is never suggested. One that may rule nobody out is suggested
  only if all are like that, and the advice says so.
- If the part that the advice counts from was also read elsewhere on the tag, it says which gap that
  part follows. Stars in a row are one gap.
- A space or a dash in a reading is refused, since it might have been meant as a blank.
- Cells are trimmed of every kind of space, even one with no width. Within a name, any run of spaces
  is one space, and it doesn't matter how an accent is encoded. Any other difference counts, so Luna
  and luna are two turtles.
- A register is refused if `turtle`, `tag` or `last_nested` heads two columns.
- A register's row with no tag only gives a date, and one with nothing in it is skipped. Any bad row
  stops the indexing, and its line is reported.
- A lone CR in a quoted cell counts as a line break, since it could end a swallowed row.
- If a quote runs on and breaks the CSV on a later line, the message gives the line on which its row
  begins, and then that one.
- A register that isn't UTF-8 is refused with the line of its first bad byte, before any row is read.
- `index` replaces only an index or an empty file, and never a pipe or a device.
