# Notes

## Open questions
- May `--thicken` enlarge the `viewBox`? The ticket doesn't name the box, and wants no layout to shift.
  But ink would be cut off wherever a point is within half the pen's width of the edge, against rule 11.
  So the box grows there, and only there. Letters keep their coordinates, but a page that fits the
  picture into a fixed frame will show such a picture slightly smaller.

## Rules that must always hold
1. Every outline comes back with its exact points, its starting point and its direction.
2. Unpacking one letter never needs more than the set number of other letters, counting those that
   it only needs through others.
3. A run is shared only when that saves more than it costs to refer to it.
4. Sharing never makes my font file larger.
5. A letter that's unpacked alone is the same as when the whole font is unpacked.
6. A mistake in my outlines, or a damaged font file, is reported and never turns into wrong letters.
7. No font file, however it was made, unpacks to more than `--max-size` allows.
8. No font file, however it was made, unpacks or lists if it has more letters than `--max-letters`
   allows.
9. Whatever a whole font unpacks to is text that `pack` accepts.
10. Widths, characters and `quadratic` come back exactly. The rules above cover them, and `draw` too.
11. A picture has each letter's exact points, in its own direction, and its edge never cuts off a
    flourish. That includes the ink that `--thicken` adds.
12. Drawing unpacks no outlines but those of the letters used and the ones they need.
13. A thickened picture has the same paths, in the same places, as the plain one.

## Other rules
- A name is one word of UTF-8 with no ASCII control characters, and no two letters have the same one.
- Letters and contours keep their order. Comments, spacing and spellings such as +07 aren't kept.
- A width may be spelled as a coordinate may. A code begins with a capital `U+`, its digits may be in
  either case, and it can't be a surrogate or be above U+10FFFF.
- Outlines with no `quadratic`, `width` or `chars` line pack to the bytes that they always did. In a
  real font, a width and a character add about 4 bytes a letter at most, and double no command's time.
- Widths and characters don't count against `--max-size`, or toward the sizes that `list` shows.
- A font in which two letters have the same characters is damaged, whatever is asked of it.
- A letter only takes runs from letters before it, so a plain form is best put before its alternates.
- A run is two or more steps between points, repeated exactly. Mirrored, turned or scaled ones aren't shared.
- A font file that has a run of no steps is damaged. The packer never writes one.
- Runs are found by a heuristic, which may miss some, such as the last 64th of a long, regular stroke.
- A run's saving and cost are counted in fractions of a bit, at the odds stored in the file. Each
  letter is then rounded to whole bytes.
- A letter that `unpack` is asked for twice is printed twice, and counts twice against `--max-size`.
- A bad checksum is reported first, and then too many letters, ahead of `--max-size` and of an unknown
  letter.
- A listing's length has no limit.
- `draw` never goes back on a match, even if a shorter one would let the rest of the line be drawn.
- In a line, a name ends at the first `}`, and any other `}` is a character. So `{NAME}` can't pick a
  name that has a `}` or begins with `{`. A line that isn't UTF-8 gives exit code 1.
- `--thicken` may be spelled as `--line-height` may. A picture whose `viewBox` only fits 64 bits without
  the pen's ink is refused when it's thickened.
- A letter that's only needed by those drawn doesn't have to have a width, or be drawable.
- One checksum covers the file. It's checked even for one letter, so damage anywhere refuses them all.
- An output file is replaced whole or not at all. It can't be the input, whether that's named or
  comes by `< FILE`. A file that another program pipes in can't be recognized.
