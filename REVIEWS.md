# Reviews

## 2027-01-08, second review, of 30936cd

One new bug, in speed. No outline came back changed. The code hasn't changed since the review below,
so its two bugs are still open.

### Bugs

**1. A font of rough-edged letters takes up to minutes to pack.** Pack what this prints, with no
options. It's 52 letters in 13 versions each, made of short, uneven steps like a traced brush's edge.

    import random
    n, step = 2000, 7
    rng = random.Random(1)
    for letter in range(676):
        x, y, points = 0, 0, []
        for _ in range(n):
            x, y = x + rng.randint(-step, step), y + rng.randint(-step, step)
            points.append(f"{x},{y}")
        print("letter", letter)
        print(*points)

It should take a second or two. README.md gives about 5 s for 7.7 million points, and these
coordinates are small enough for the fast path. It took:

| n | Points | As above | With `--max-needs 0`, for a file of the same size |
|-:|-:|-:|-:|
| 500 | 338,000 | 0.9 s | 0.05 s |
| 1,000 | 676,000 | 7 s | 0.1 s |
| 2,000 | 1,352,000 | 40 s | 0.2 s |
| 4,000 | 2,704,000 | 109 s | 0.5 s |

At n = 2,000 it took 0.5 s with `step` at 70, and over a minute with `--max-needs 32`. The files were
right. Unlike the zigzags below, this needs no long or regular stroke: 20 contours of 100 points a
letter took 29 s. Thirteen roughened versions of A to Z and a to z from DejaVu Serif Italic, with a
point every 4 units, each moved by up to 4, took 19 s.

### For the owner to decide

These are documented as they are, but could hurt a user.

- **Pictures from two fonts show each other's letters when they're pasted into one document.** Both
  have ids such as `g68`. With "Anna and Ben" in DejaVu Serif Italic and then "Dinner at seven" in
  DejaVu Sans Bold inside one SVG, librsvg drew the second line's a, e and n in the italic. Ids are
  shared throughout a web page too, though no browser was tried. Should they differ between fonts?
- **A line that begins with `-o` can vanish without warning.** `draw font.cop Beef -or- Fish -o card.svg`
  draws just Beef and Fish, with exit code 0. Without `-o card.svg`, that picture goes to a file named
  `r-`. README.md says to put `--` first. Should a second `-o` be refused?
- **In a rough-edged font, even an exact copy of a letter may not be shared.** Take `n, step = 500, 4`
  above, and add a copy of the first letter at the end. It takes 428 bytes and needs nothing, where it
  takes under 10 right after its original. Fifty such copies were all missed. NOTES.md allows for
  missed runs, but doesn't suggest whole letters.

### Tried, with no finding

- All 22 DejaVu fonts, with their widths and characters, at five settings of `--max-needs`, and again
  at eight times the size for the plain code. Each came back exactly, kept to its limit on needs, and
  was smaller with sharing. At their own size, every letter was also unpacked by name and drawn.
- Two pictures rendered by librsvg and looked at: one centered, and one thickened with a combining accent.
- On both paths, with `--max-needs` up to 255: a family of 65,534 letters, a font twice over and with
  its reverse, a letter that holds the whole font, letters that are whole words, stippling, stepped
  edges, and 5,000 alternates that each change the one before. None took over 9 s.
- Pipes and sockets that don't block, text that trickles in, closed standard streams, 40 packs into one
  file at once, a limit on file size, UTF-16, and file names that are very long, aren't UTF-8 or go
  through a linked folder. Under valgrind's processor, DejaVu Sans packed to the same bytes.

## 2027-01-08, of 205b3f0

Two bugs, both on input that's allowed but unusual. No outline came back changed.

### Bugs

**1. Alternates of a very long zigzag take minutes to pack.** Pack what this prints, with no options.
It's a zigzag and two copies, with every third or every sixth point moved by one unit.

    n = 200_000
    for name, k in ("a", 0), ("b", 3), ("c", 6):
        print("letter", name)
        print(*(f"{20 * i + (k > 0 and i % k == 0)},{50 * (i % 2)}" for i in range(n)))

It should take seconds at most, as it does with 7 in place of 6. README.md gives about 5 s for 7.7
million points, and two to five times that for coordinates as large as these. It took:

| n | As above | With 7 in place of 6 |
|-:|-:|-:|
| 100,000 | 19 s | 0.1 s |
| 200,000, as in test/large.sh | 45 s | 0.2 s |
| 1,000,000 | 278 s | 1.1 s |

The files were right. The fast path is affected too: some regular strokes of 40,000 points with small
coordinates took 3 to 6 s. Letters of ordinary size aren't, as n = 2,000 takes 0.04 s.

**2. `unpack` can't find a letter whose name has a character from U+10FE80 to U+10FEFF.**

    name=$(printf '\364\217\272\200')    # U+10FE80, for private use
    printf 'letter %s\nwidth 5\n1,2\n' "$name" | tmp/main pack - -o font.cop
    tmp/main unpack font.cop "$name"

It should print the letter. NOTES.md allows that name, README.md says that any one letter can be
unpacked, and `list`, `draw "{$name}"` and unpacking the whole font all have it. It said `the font has
no letter "\x{f4}\x{8f}\x{ba}\x{80}"`, with exit code 1. If the font also has a letter named U+10FEF4
U+10FE8F U+10FEBA U+10FE80, it prints that one instead, with exit code 0.

### For the owner to decide

These are documented or tested as they are, but could hurt a user.

- **A failed pipe empties a font.** `unpack font.cop a typo | pack - -o font.cop` reports the unknown
  letter, and then `pack` replaces the font with one of no letters and exits with 0. Repacking a font
  of 65,536 letters that way empties it too. Should `pack` refuse outlines that have no letters?
- **A font that's piped in can be overwritten.** `cat font.cop | draw - a -o font.cop` leaves the SVG
  in its place, with exit code 0. `unpack - a -o font.cop <> font.cop` leaves one letter's text.
- **Outlines that were cut short can pack without warning.** `0,0 120,350`, cut off before its last
  digit, packs as `0,0 120,35`. Should the last line have to end in a newline?
- **`--thicken` enlarges the `viewBox` of an ordinary line,** since the highest point is on the edge
  already. The letter `50,0 450,0 250,500`, of width 500, goes from `0 -500 500 500` to
  `0 -506 500 512` with `--thicken 12`. So the open question in NOTES.md is about the usual case, and an
  approved layout in a frame of fixed height does shrink a little.
- **A stranger's font can keep `draw` busy for 2 s a letter.** A forged file of 142 KB, whose 26
  one-point letters all need one of nearly 20 million points, took 53 s to draw them.
- **`{NAME}` can draw other letters if the name has a `}`.** In a font that has letters named `a}` and
  `a`, and one for the character `}`, the line `{a}}` draws the last two, with exit code 0.

### Tried, with no finding

- About 20,000 generated fonts, with odd names, coordinates at the edges of 14 to 64 bits, shifted and
  reversed strokes, CR LF, tabs and a byte-order mark. Each was unpacked whole and by name, listed,
  cut short, and tried at the edge of `--max-size`.
- A picture from each, compared byte for byte with a new model of `draw`, with cubic and quadratic
  curves, ligatures, braces, all alignments and `--thicken`. No picture was rendered.
- About 59,000 files with a flipped bit and a mended checksum, through `unpack`, `list` and `draw`.
  None panicked, printed before a refusal, or gave a letter alone that differed from the whole font's.
- 65,535 letters, all named or drawn in one command, and 100,000 lines. Fourteen other kinds of
  repetitive outline, of 400,000 points or so, each packed in under 9 s, even with `--max-needs 255`.
- Links, named pipes, a full disk, signals while writing, a font rewritten while it's read, a file
  joined to itself, odd option values, and lines that look like options or paths.
