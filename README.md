# outlinepack

Packs letter outlines into a small font file without changing a point. A stroke that recurs in other
letters, shifted or traced backward, is stored once and referred to. The remaining points are
predicted from the direction of the curve before them, and range-coded. Any one letter can be
unpacked without unpacking the rest, and lines of text can be drawn from the font as SVG.

## Using it

    stet build -o tmp/outlinepack

    tmp/outlinepack pack samples/swashes.txt -o tmp/swashes.cop
    tmp/outlinepack unpack tmp/swashes.cop c.swash           # prints one letter, or several
    tmp/outlinepack unpack tmp/swashes.cop -o tmp/all.txt    # writes them all
    tmp/outlinepack list tmp/swashes.cop
    tmp/outlinepack draw script.cop 'Anna & {B.swash}en' 'June 5' --align center -o card.svg
    tmp/outlinepack draw script.cop 'Regrets only' --thicken 12 -o foil.svg

`list` shows what each letter takes, and which others have to be unpacked for it:

    l: 47 bytes
    l.swash: 32 bytes, needs l
    c: 54 bytes
    c.swash: 9 bytes, needs l l.swash c

`pack --max-needs N` sets the most that any letter may need, from 0 to 255. It's 8 by default, and 0
shares nothing.

A file of under 1 KB can stand for more points than any machine holds. So `unpack` refuses to give
over 20 million points in all, or a letter that has that many together with those it needs. It and
`list` also refuse to hold over 20 million bytes of names. `--max-size N` sets another limit for both.

`draw` has that limit too, and counts a repeated letter once. All three refuse a font of over 65,535
letters, even if only one is asked for. `--max-letters N` sets another limit. `pack` has neither
limit, so it may write a font that takes an option to unpack.

A font in which two letters have one name is damaged. It can't be listed or unpacked whole, and a
command that asks for that name gives nothing. Its other letters are still given if you ask for just
those, which keeps one letter quick.

`-` stands for standard input or output. The exit code is 1 for a mistake in the outlines, a damaged
or too large font, an unknown letter or a line that can't be drawn, and 2 for a wrong command line or
a file that can't be read or written.

## Outlines

    # A comment has a line to itself.
    letter f_i
    width 61
    chars U+0066 U+0069
    0,0 (40,0) (80,30) 80,90 10,70
    60,130 (80,150) 60,170 (40,150)
    letter space

Each line below a letter is one closed contour, from its starting point. Control points are in
parentheses, and the curves may be cubic or quadratic. Coordinates are signed 64-bit whole numbers.
Lines end in LF or CR LF.

Three kinds of line are optional. `unpack` prints them back, even for one letter.
- `quadratic`, once, before the first letter, marks TrueType curves.
- `width N`, from 0 to 65,535, is how far a letter moves the pen.
- `chars` gives the one to eight characters that a letter stands for, each in four to six hex digits.
  No two letters have the same sequence.

A letter has `width` and `chars` at most once each, in either order, before its contours. A font with
any of these lines can't be opened by a build from before `draw`. The packed format is described in
src/font_file.stet, src/record.stet and src/metrics_table.stet.

## Drawing

`draw FONT LINE...` prints an SVG picture of the lines. It unpacks only the letters that they use, and
those that these need. Put `--` before a line that begins with a dash.

- From left to right, it takes the letter with the longest matching `chars`. `{NAME}` picks a letter
  by name, and no match reaches into it. `{{` is the character `{`.
- Each letter moves the pen right by its width. `--align left` (the default), `center` or `right`
  starts a line at x = 0, at minus half its width (that half rounded down), or at minus its width.
- The first baseline is y = 0, and each next one is `--line-height N` lower: 0 to 65,535, and 1,200 by
  default. A line may be empty.
- A letter that has contours gets one `path`, whose id has its place in the font, and a `use` wherever
  it occurs. A contour begins at its first on-curve point. Between on-curve points, no control makes a
  straight line, one a quadratic curve and two a cubic one.
- A `quadratic` font implies an on-curve point halfway between neighboring controls. There, a contour
  of only controls begins halfway from its last to its first.
- `--thicken N` traces every contour with a round pen that's N font units wide, so hairlines come out N
  units thicker: 0 to 65,535, and 0 by default. The paths and their places stay the same, so thick
  letters may touch their neighbors.
- The `viewBox` is the smallest box that holds every point, controls included, and every baseline.
  With `--thicken`, it also holds half the pen's width, rounded up, on each side of every point. So it
  only grows if a point is nearer than that to its edge.

It prints nothing, and leaves any output file alone, for a character that no letter matches, an unknown
name, an unclosed `{`, a letter with no width, a contour that those rules can't draw, or a `viewBox`
that doesn't fit signed 64 bits.

## Size and speed

| Font | Letters | Points | Packed | To pack | To unpack all | To unpack one |
|-|-:|-:|-:|-:|-:|-:|
| A made-up script font (test/script_font.py) | 2,600 | 306,761 | 80 KB | 46 ms | 8 ms | 0.6 ms |
| A made-up text font (test/text_font.py) | 6,000 | 196,871 | 186 KB | 99 ms | 11 ms | 0.8 ms |
| DejaVu Sans, with its composites flattened | 6,253 | 205,976 | 193 KB | 67 ms | 11 ms | 1.0 ms |

The times are for the whole command. Each of these packs in under 7 MB of memory, unpacks whole in
3 MB, and gives one letter in about 1.5 MB. DejaVu Sans takes 383 KB with nothing shared, and 317 KB
as text under `xz -9e`. A made-up font of 65,533 letters and 7.7 million points packs in about 5 s
and 145 MB, and one of its letters unpacks in 3 ms. `python3 bench/load.py PROGRAM...` times builds
on a library of twenty fonts, and checks that they write the same bytes.

A width and a character for every letter add 2.2 bytes a letter to DejaVu Sans, or under 4 to the
made-up fonts with their characters in no order. At these sizes they add under a fifth to the time of
unpacking, and at 45,000 letters two fifths for one letter. A line of DejaVu Sans is drawn in 2.5 ms.

That speed comes from a fast path, in src/fast. The plain code in src gives the same files and
letters, and takes over when the fast path can't do the job, chiefly for a coordinate outside -8,192
to 8,191, a name of over 255 bytes or a damaged file. It takes two to five times as long. `list`
and `draw` always use it.

## A stranger's font

The most that a forged file could be made to take, within the default limits, is 21 s and 3 GB to
unpack whole, 4.4 GB to unpack two letters, and 11 minutes to list. `python3 bench/worst.py PROGRAM`
makes these files, of about 65,535 letters and under 1 MB each. They're the worst known, and no bound.

| The file has | Command | Time | Memory |
|-|-|-:|-:|
| Letters with 255 sources each, and three of 20 million one-point contours | `unpack`, whole | 21 s | 3.0 GB |
| | `unpack`, one letter | 8 s | 2.9 GB |
| | `unpack`, two letters | 14 s | 4.4 GB |
| | `list` | 4 s | 76 MB |
| Letters that all need the same 255, whose names add up to 20 MB | `list` | 11 min | 164 MB |

Those runs of `unpack` end in a refusal. Their memory goes to points, so a lower `--max-size` cuts it
in proportion. Each further letter that you name can add seconds, and a file may be held whole, so
its own size adds to the memory. The slow listing prints 1.3 TB, and was timed with that thrown away.
A listing can be up to `--max-size` times `--max-letters` bytes long, and a little more.
`draw` unpacks letters as `unpack` does named ones, and then holds their paths as text. A letter of 20
million points is drawn in under 10 s and 2 GB.

## How sure it is

The proofs are of the code that the command calls, on the fast path and in the plain code, unless a
line says otherwise. They don't show that a run never panics.

**Proved**
- **Reading outlines.** Text that's accepted gives just the letters, points, widths, characters and
  `quadratic` that it spells, however it arrives in pieces. That good text is accepted, that repeated
  names, characters or `quadratic` and codes of the wrong length are refused, and the wording of
  mistakes are only tested.
- **Printing outlines.** The printers produce exactly their letters' names, widths, characters and
  points, in order. That the plain code prints `quadratic` first is only tested.
- **The prediction loses nothing.** A point can be recovered exactly from how it differs from the
  prediction. That includes the vector code, which divides with floats.
- **The range coder** reads back whatever symbols and bits it wrote, given the same odds. The fast
  reader's shortcuts for the directory are only tested, and so is how the plain code turns symbols
  and bits into the coder's shares of a range, and back.
- **Unpacking one letter** decodes that letter and at most the set number of others, whatever the
  file holds. If the fast path gives up, the plain code starts again, within the same limit.
- **A letter that's unpacked alone** is one that the whole font has by that name, whatever the file
  holds, if both are unpacked by the fast path or both by the plain code. That a good font's letters all
  do unpack alone is only tested.
- **No letter is given or listed under a name that two have,** however the file spells them. That
  such a font is reported as damaged, and that `pack` accepts a whole font's text, is only tested.
- **No two letters of a whole font have the same characters,** whatever the file holds.
- **A run is only written if it pays,** at the odds that it's written with. Each run saves more than
  its link costs, and each source letter more than it costs to name. Those prices are what the code
  that writes a point or a link spends at those odds. That a record's price is the sum of those parts
  and its list of sources, and that it takes that many bytes, give or take four, is only tested.
  Of the plain code, it's only proved that every run passes that code's own comparison of prices.
  That its prices and comparison are right is only tested.
- **Sharing never makes a file larger** than the one that the same packer writes with no runs.
- **A file with one byte changed is refused,** as is any file without its checksum. A file that
  another program rewrites while it's being read is only tested.
- **The limit on size.** No file unpacks to more points than `--max-size`, whichever letters are
  asked for, and no whole font to more bytes of names. That the run stops in time is only tested:
  the two crafted fonts in samples/ are refused within 100 MB and 400 MB of memory.
- **The limit on work.** No more than `--max-size` runs, and one, are read from any one record. For a
  whole font, the plain code reads at most twice as many lists of sources as there are letters, and
  a listing reads at most `--max-letters` of them. The time that takes is only tested.
- **The limit on letters.** No font with more letters than `--max-letters` is opened, for any of its
  letters or for a listing. That a font of just that many passes, and that the refusal comes before
  the names are read, is only tested.
- **A picture's edge cuts nothing off.** Its `viewBox` holds every point of each placed letter, as the
  whole font has that letter, with the whole tip of the pen around it, and both ends of each baseline.
  That it's the smallest such box, where letters and baselines are placed, and how the SVG is written
  are only tested.
- **Thickening changes no path and moves no letter.** That the SVG names the pen that was asked for,
  and that what's refused without it is still refused, are only tested.
- **A contour's path is given each of its points once,** in order, from its first on-curve point. The
  commands between them, their spelling and the implied points are only tested.
- **Drawing keeps to the limits** on size and letters, and prints nothing until the picture is made.
  It decodes each of the letters on its list, and at most the set number of others for each. That the
  list has just the letters of the lines, once each, is only tested.

**Checked on every run**
- The round trip between the parser and the printer isn't proved: the records, the directory, the
  table of widths and characters, and the stored odds. So before `pack` writes a file, it unpacks it,
  compares `quadratic` and every name, width, character and point in order, and checks each letter's
  needs against the limit. It stops with a panic if they differ.

**Only tested**
- The fast path agrees with the plain code, on generated fonts, mistyped text and forged files. That
  the two packers write the same file is a `tested claim`, and no proof rests on it.
- Finding the runs. Their choice is a heuristic, and may not be the best.
- Other damage is refused, and nonsense with a forged checksum doesn't cause a panic.
- Choosing a line's letters, and the picture as a whole. test/draw.py compares it with a slow model.
- The command line, `list`, and that an output file is replaced whole or not at all.
