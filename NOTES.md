# Notes

## Open questions about the spec
- **Which characters are easily confused?** The spec has no list. Ours is in README.md and
  src/alphabet.stet. It's a guess from the shapes of stamped characters, so a patrol should check it.
- **What does checking a character give?** We take it that a close look settles the character, even
  one in a gap or one that was already read, or else shows that the tag doesn't reach that far.
- **Which flipper has which tag?** The spec doesn't say that this is known, so either reading may
  fit any of a turtle's tags.
- **Can one number be on two tags?** On two turtles, yes, and both are listed. On one turtle it
  counts as one tag, since a register repeats a tag at each sighting.

## Rules that must always hold
1. No turtle whose tags fit my readings is left out, and none that doesn't fit is listed.
2. No turtle is listed twice.
3. A turtle that fits exactly comes before any that needs a confused character.
4. Two readings never count as fitting one and the same tag, or tags on two animals.
5. No other character would leave me fewer turtles, at worst, than the one that I'm told to check.
6. The date beside a turtle is the latest on which she's known to have nested.
7. A damaged index is refused, and a failed rebuild leaves me the old one.
