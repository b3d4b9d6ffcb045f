# outlinepack

Packs letter outlines into a small font file without changing a point. A stroke that recurs in other
letters, shifted or traced backward, is stored once and referred to. The remaining points are
predicted from the direction of the curve before them, and range-coded. Any one letter can be
unpacked without unpacking the rest, and lines of text can be drawn from the font as SVG.

## Using it

    stet build -o tmp/outlinepack

    tmp/outlinepack pack samples/swashes.txt -o tmp/swashes.cop
    tmp/outlinepack unpack tmp/swashes.cop c.swash           # prints one letter, or several
    tmp/outlinepack unpack tmp/swashes.cop -o tmp/all.txt    # writes them all
    tmp/outlinepack list tmp/swashes.cop
    tmp/outlinepack draw script.cop 'Anna & {B.swash}en' 'June 5' --align center -o card.svg
    tmp/outlinepack draw script.cop 'Regrets only' --thicken 12 -o foil.svg

`list` shows what each letter takes, and which others have to be unpacked for it:

    l: 47 bytes
    l.swash: 32 bytes, needs l
    c: 54 bytes
    c.swash: 9 bytes, needs l l.swash c

`pack --max-needs N` sets the most that any letter may need, from 0 to 255. It's 8 by default, and 0
shares nothing.

A file of under 1 KB can stand for more points than any machine holds. So `unpack` refuses to give
over 20 million points in all, or a letter that has that many together with those it needs. It and
`list` also refuse to hold over 20 million bytes of names. `--max-size N` sets another limit for both.

`draw` has that limit too, and counts a repeated letter once. All three refuse a font of over 65,535
letters, even if only one is asked for. `--max-letters N` sets another limit. `pack` has neither
limit, so it may write a font that takes an option to unpack.

A font in which two letters have one name is damaged. It can't be listed or unpacked whole, and a
command that asks for that name gives nothing. Its other letters are still given if you ask for just
those, which keeps one letter quick.

`-` stands for standard input or output. The exit code is 1 for a mistake in the outlines, a damaged
or too large font, an unknown letter or a line that can't be drawn, and 2 for a wrong command line or
a file that can't be read or written.

## Outlines

    # A comment has a line to itself.
    letter f_i
    width 61
    chars U+0066 U+0069
    0,0 (40,0) (80,30) 80,90 10,70
    60,130 (80,150) 60,170 (40,150)
    letter space

Each line below a letter is one closed contour, from its starting point. Control points are in
parentheses, and the curves may be cubic or quadratic. Coordinates are signed 64-bit whole numbers.
Lines end in LF or CR LF.

Three kinds of line are optional. `unpack` prints them back, even for one letter.
- `quadratic`, once, before the first letter, marks TrueType curves.
- `width N`, from 0 to 65,535, is how far a letter moves the pen.
- `chars` gives the one to eight characters that a letter stands for, each in four to six hex digits.
  No two letters have the same sequence.

A letter has `width` and `chars` at most once each, in either order, before its contours. A font with
any of these lines can't be opened by a build from before `draw`. The packed format is described in
src/font_file.stet, src/record.stet and src/metrics_table.stet.

## Drawing

`draw FONT LINE...` prints an SVG picture of the lines. It unpacks only the letters that they use, and
those that these need. Put `--` before a line that begins with a dash.

- From left to right, it takes the letter with the longest matching `chars`. `{NAME}` picks a letter
  by name, and no match reaches into it. `{{` is the character `{`.
- Each letter moves the pen right by its width. `--align left` (the default), `center` or `right`
  starts a line at x = 0, at minus half its width (that half rounded down), or at minus its width.
- The first baseline is y = 0, and each next one is `--line-height N` lower: 0 to 65,535, and 1,200 by
  default. A line may be empty.
- A letter that has contours gets one `path`, whose id has its place in the font, and a `use` wherever
  it occurs. A contour begins at its first on-curve point. Between on-curve points, no control makes a
  straight line, one a quadratic curve and two a cubic one.
- A `quadratic` font implies an on-curve point halfway between neighboring controls. There, a contour
  of only controls begins halfway from its last to its first.
- `--thicken N` traces every contour with a round pen that's N font units wide, so hairlines come out N
  units thicker: 0 to 65,535, and 0 by default. The paths and their places stay the same, so thick
  letters may touch their neighbors.
- The `viewBox` is the smallest box that holds every point, controls included, and every baseline.
  With `--thicken`, it also holds half the pen's width, rounded up, on each side of every point. So it
  usually grows, as the highest point is on its edge already.

It prints nothing, and leaves any output file alone, for a character that no letter matches, an unknown
name, an unclosed `{`, a letter with no width, a contour that those rules can't draw, or a `viewBox`
that doesn't fit signed 64 bits.

## Size and speed

| Font | Letters | Points | Packed | To pack | To unpack all | To unpack one |
|-|-:|-:|-:|-:|-:|-:|
| A made-up script font (test/script_font.py) | 2,600 | 306,761 | 80 KB | 46 ms | 8 ms | 0.6 ms |
| A made-up text font (test/text_font.py) | 6,000 | 196,871 | 186 KB | 99 ms | 11 ms | 0.8 ms |
| DejaVu Sans, with its composites flattened | 6,253 | 205,976 | 193 KB | 67 ms | 11 ms | 1.0 ms |

The times are for the whole command. Each of these packs in under 7 MB of memory, unpacks whole in
3 MB, and gives one letter in about 1.5 MB. DejaVu Sans takes 383 KB with nothing shared, and 317 KB
as text under `xz -9e`. A made-up font of 65,533 letters and 7.7 million points packs in about 5 s
and 145 MB, and one of its letters unpacks in 3 ms. `python3 bench/load.py PROGRAM...` times builds
on a library of twenty fonts, and checks that they write the same bytes.

A width and a character for every letter add 2.2 bytes a letter to DejaVu Sans, or under 4 to the
made-up fonts with their characters in no order. At these sizes they add under a fifth to the time of
unpacking, and at 45,000 letters two fifths for one letter. A line of DejaVu Sans is drawn in 2.5 ms.

That speed comes from a fast path, in src/fast. The plain code in src gives the same files and
letters, and takes over when the fast path can't do the job, chiefly for a coordinate outside -8,192
to 8,191, a name of over 255 bytes or a damaged file. It takes two to five times as long. `list`
and `draw` always use it.

## A stranger's font

The most that a forged file could be made to take, within the default limits, is 21 s and 3 GB to
unpack whole, 4.4 GB to unpack two letters, and 11 minutes to list. `python3 bench/worst.py PROGRAM`
makes these files, of about 65,535 letters and under 1 MB each. They're the worst known, and no bound.

| The file has | Command | Time | Memory |
|-|-|-:|-:|
| Letters with 255 sources each, and three of 20 million one-point contours | `unpack`, whole | 21 s | 3.0 GB |
| | `unpack`, one letter | 8 s | 2.9 GB |
| | `unpack`, two letters | 14 s | 4.4 GB |
| | `list` | 4 s | 76 MB |
| Letters that all need the same 255, whose names add up to 20 MB | `list` | 11 min | 164 MB |

Those runs of `unpack` end in a refusal. Their memory goes to points, so a lower `--max-size` cuts it
in proportion. Each further letter that you name can add seconds, and a file may be held whole, so
its own size adds to the memory. The slow listing prints 1.3 TB, and was timed with that thrown away.
A listing can be up to `--max-size` times `--max-letters` bytes long, and a little more.
`draw` unpacks letters as `unpack` does named ones, and then holds their paths as text. A letter of 20
million points is drawn in under 10 s and 2 GB.

## How sure it is

**Checked every time you pack**
- **Your outlines come back exactly.** Only parts of that are proved. So before `pack` writes a file, it
  unpacks it, compares `quadratic` and every name, width, character and point in order, and checks each
  letter's needs against `--max-needs`. It stops with a panic if they differ.

**Proved**

The proofs cover both the fast path and the plain code, unless a line says otherwise. They don't show
that good input is accepted, or that a command is quick or never panics. Handing your options and
letter names to the proved code, and writing out its answers, are only tested.

Outlines
- **Reading.** Text that's accepted gives just the letters, points, widths, characters and `quadratic`
  that it spells. Refusing repeated names, characters or `quadratic`, and codes of the wrong length, is
  only tested.
- **Printing.** A letter's text has exactly its name, width, characters and points, in order. That the
  plain code prints `quadratic` first is only tested.

Packing
- **Predicting a point loses nothing.** It can be recovered exactly from how it differs from the
  prediction.
- **The range coder reads back what it wrote,** given the same odds. That covers its arithmetic.
  Turning names and numbers into what it codes, and back, is left to the check above.
- **A run of points is shared only if it pays.** Each run saves more than it costs to refer to, and
  each letter that's borrowed from saves more than it costs to name, by the packer's prices. On the
  fast path, the price of a point or a reference is proved to be what writing it spends. That those
  prices add up to a letter's bytes, give or take four, is only tested. So are the plain code's prices,
  and how it compares them.
- **Sharing never makes a file larger** than the same packer would with nothing shared.

Unpacking, whatever the file holds
- **One letter takes at most the set number of others to decode.** That's the `--max-needs` stored in
  the file, so in a stranger's font it may be 255. If the fast path gives up, the plain code starts
  again. That `unpack` decodes nothing more than this for each name is only tested.
- **A letter that's unpacked alone is the same as in the whole font,** if both come from the fast path
  or both from the plain code.
- **`unpack` and `list` give no letter under a name that two have.** That `draw` doesn't either, and
  that `pack` accepts a whole font's text, are only tested.
- **No two letters of a whole font have the same characters.**
- **A file with one byte changed is refused,** as is any file whose checksum is wrong. A file that
  another program rewrites while it's being read is only tested.
- **No file unpacks to more points than `--max-size`,** whichever letters are asked for, and no whole
  font to more bytes of names. That it stops before memory runs out is only tested: the two crafted
  fonts in samples/ are refused within 100 MB and 400 MB.
- **No font with more letters than `--max-letters` is unpacked or listed.** That it's refused before
  its names are read is only tested.
- **Two kinds of work are limited.** Decoding a letter reads at most one more run than `--max-size`.
  Each letter has a list of those that it borrows from. The plain code reads at most two such lists per
  letter to unpack a whole font, and `list` reads at most `--max-letters` of them.

Drawing
- **A picture's edge cuts nothing off.** Its `viewBox` holds every point of each placed letter, with
  the whole tip of the pen around it, and both ends of each baseline.
- **Thickening changes no path and no letter's coordinates.** It can change the `viewBox`.
- **A contour is drawn with each of its points once,** in order, from its first on-curve point.
- **Drawing keeps to `--max-size` and `--max-letters`,** and prints nothing until the picture is made.
  It decodes only the letters that were chosen for the lines, and at most the set number of others
  for each.

Those four are about the picture before it's spelled as SVG. The rest of drawing is only tested, chiefly
against a slow model in test/draw.py:
- choosing and placing the letters, and that the `viewBox` is the smallest that will do
- that each letter gets its own path, with all its contours
- the SVG's text: its numbers, curve commands and implied points, and the pen's width
- that what's refused without `--thicken` is refused with it.

**Only tested**
- The fast path agrees with the plain code, on generated fonts, mistyped text and forged files. `draw`
  relies on that, since it uses the plain code and `pack` usually checks by the fast path. That the two
  packers write the same file is a `tested claim`, and no proof rests on it.
- Finding the runs. Their choice is a heuristic, and may not be the best.
- Other damage is refused, and nonsense with a forged checksum doesn't cause a panic.
- The command line, the messages, what `list` prints, and that an output file is replaced whole or not
  at all.

REVIEWS.md has the known bugs.
