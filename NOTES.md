# Notes

## Open questions
- SPEC.md names no input format. The command reads the plain text that README.md describes, and not
  TrueType or OpenType. Advance widths, kerning and hints aren't outlines, so they aren't stored.
- SPEC.md doesn't say what the "set number" of other letters is. It's chosen when packing, by
  `--max-needs`, and is 8 by default.

## Rules that must always hold
1. Every outline comes back with its exact points, its starting point and its direction.
2. Unpacking one letter never needs more than the set number of other letters, counting those that
   it only needs through others.
3. A run is shared only when that saves more than it costs to refer to it.
4. Sharing never makes my font file larger.
5. A letter that's unpacked alone is the same as when the whole font is unpacked.
6. A mistake in my outlines, or a damaged font file, is reported and never turns into wrong letters.
