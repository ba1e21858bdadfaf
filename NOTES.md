# Notes

## Open questions about the spec
None.

## Rules that must always hold
1. No turtle whose tags fit my readings is left out, and none is listed under readings that she
   doesn't fit.
2. No turtle is listed twice.
3. In each list, a turtle that fits exactly comes before any that needs a confused character.
4. Two readings never count as fitting one and the same tag, or tags on two animals.
5. Of the characters that I may be asked for, none would leave me fewer turtles, at worst, than the
   one that I'm told to check. I'm told that nothing can be read only when none of them is uncertain.
6. The date beside a turtle is the latest on which she's known to have nested.
7. A damaged index is refused, and a failed rebuild or a refused register leaves me the old one.
8. Every row that I wrote is in the index, or the register is refused and I'm told the line. The
   exception is a row that a stray quote swallows and that passes for a note with line breaks, in
   the cases that README.md gives.
9. No register is indexed with a date later than tomorrow.
10. I'm never asked for a character that could be one I've marked as worn away, or to count into or
    across a worn gap.
11. Marking a character or a gap as worn away never changes the list or its order.
12. When no turtle fits both readings, no turtle that fits one of them is left out.
13. When some turtle fits both readings, I'm shown only those that do.
14. When an answer repeats a character of the part that I'm to count from, I'm told which one is
    meant.
15. The characters that are dropped from names and tags never change which turtles, tags or dates
    are indexed.
16. When `index` exits with 0, the index that it leaves opens.

## Other rules
- The characters that are easily confused are just those that README.md lists.
- A close look settles a character, even one in a gap or one that was already read, or else shows
  that the tag doesn't reach that far. The answer `?` marks the character as worn away. It doesn't
  say whether the tag reaches that far, and cancels no other answer.
- In square brackets, a letter or digit fits only itself, `?` is a worn character and `*` is a worn
  gap. Brackets don't split a part or change how gaps are numbered. Those that are unmatched, nested,
  empty or after a comma make a bad reading.
- The advice passes over a place if, in any way that any listed turtle fits, it falls on a worn
  character, or lies past the near edge of a worn gap, going out from where it's counted from. That
  holds even if the gap is empty or the tag ends first. Counting across a worn character is fine.
- `,8=?` bars nothing by way of a tag that has no 8th character.
- What's marked as worn in one reading bars nothing in the other.
- Every suggestion ends with what to look up if I can't tell. It repeats my readings as typed, but
  names a part without its brackets.
- If every uncertain place is passed over, the advice says that nothing that can still be read tells
  the turtles apart. If no place is uncertain, it says that they have the same tags.
- Either reading may fit any of a turtle's tags.
- If no turtle fits two readings together, but some turtle fits one, each reading gets the list that
  it would get alone, with its own groups, order and count. The second list counts a turtle that the
  first has shown, but doesn't show her again. No advice follows, and the exit code is 1.
- The suggestion is always on a flipper that was read.
- One number may be on two turtles, and both are listed. On one turtle it's one tag.
- A name is one animal, even "unknown".
- A name's letter or digit is whatever Unicode classes as a letter or a number. So `Ⅳ` and `①` are
  names, as is the modifier letter `ʺ`, though it looks like a ditto mark. An empty name gets the
  same message as `-`.
- An index has no signature. Its checksum only catches accidents.
- Among turtles with equally many confusions, the latest to nest comes first, those with no date
  come last, and ties are in order of name.
- A turtle's confusions are the fewest of any way that she fits, added over both readings. An answer
  rules turtles out, but doesn't turn a confused character into an exact one.
- Among characters that are equally good at worst, the suggestion is the one that splits the turtles
  most evenly, and then the one nearest to something that was read.
- A character that's already certain is never suggested. One that may rule nobody out is suggested
  only if all are like that, and the advice says so. Its "any other character" means any that isn't
  passed over.
- If the part that the advice counts from was also read elsewhere on the tag, it says which gap that
  part follows. Stars in a row are one gap, which is worn if any of them is in brackets.
- The line "That means the 4 in your original reading…" is given for any answer in that reading that
  repeats one of the part's letters or digits, even an answer about the part itself. A character
  that's only easily confused with one of them doesn't count. It names the whole part, with no gap.
- A space or a dash in a reading is refused, since it might have been meant as a blank.
- Cells are trimmed of every kind of space, even one with no width. Within a name, any run of spaces
  is one space, and it doesn't matter how an accent is encoded. Apart from the four invisible
  characters that README.md lists, any other difference counts, so Luna and luna are two turtles.
- Those four in a name or a tag don't stop a row from being empty. A dash of any kind does, so a row
  with only a dash for its tag is refused for having no name.
- A register is refused if `turtle`, `tag` or `last_nested` heads two columns.
- A register's row with no tag only gives a date, and one with nothing in it is skipped. Any bad row
  stops the indexing, and its line is reported.
- A note may have line breaks. The commas between several ditto marks in a row count together.
- A lone CR in a quoted cell counts as a line break, since it could end a swallowed row.
- If a quote runs on and breaks the CSV on a later line, the message gives the line on which its row
  begins, and then that one.
- A register that isn't UTF-8 is refused with the line of its first bad byte, before any row is read.
- `index` replaces only an index or an empty file, and never a pipe or a device. It refuses any path
  in /sys, or in /dev but not /dev/shm, even one that leads to a plain file.
