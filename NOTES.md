# Notes

## Open questions
- Should the length of a listing be limited? Each line spells out the names that its letter needs, so
  a forged file of 500 KB, within both limits, lists as 1.3 TB. Today it's all printed.

## Rules that must always hold
1. Every outline comes back with its exact points, its starting point and its direction.
2. Unpacking one letter never needs more than the set number of other letters, counting those that
   it only needs through others.
3. A run is shared only when that saves more than it costs to refer to it.
4. Sharing never makes my font file larger.
5. A letter that's unpacked alone is the same as when the whole font is unpacked.
6. A mistake in my outlines, or a damaged font file, is reported and never turns into wrong letters.
7. No font file, however it was made, unpacks to more than `--max-size` allows.
8. No font file, however it was made, unpacks or lists if it has more letters than `--max-letters`
   allows.
9. Whatever a whole font unpacks to is text that `pack` accepts.

## Other rules
- A name is one word of UTF-8 with no ASCII control characters, and no two letters have the same one.
- Letters and contours keep their order. Comments, spacing and spellings such as +07 aren't kept.
- A letter only takes runs from letters before it, so a plain form is best put before its alternates.
- A run is two or more steps between points, repeated exactly. Mirrored, turned or scaled ones aren't shared.
- A font file that has a run of no steps is damaged. The packer never writes one.
- Runs are found by a heuristic, which may miss some, such as the last 64th of a long, regular stroke.
- A run's saving and cost are counted in fractions of a bit, at the odds stored in the file. Each
  letter is then rounded to whole bytes.
- A letter that's asked for twice is printed twice, and counts twice against `--max-size`.
- A bad checksum is reported first, and then too many letters, ahead of `--max-size` and of an unknown
  letter.
- One checksum covers the file. It's checked even for one letter, so damage anywhere refuses them all.
- An output file is replaced whole or not at all. It can't be the input, whether that's named or
  comes by `< FILE`. A file that another program pipes in can't be recognized.
