# outlinepack

Packs letter outlines into a small font file without changing a point. A stroke that recurs in other
letters, shifted or traced backward, is stored once and referred to. The remaining points are
predicted from the direction of the curve before them, and range-coded. Any one letter can be
unpacked without unpacking the rest.

## Using it

    stet build -o tmp/outlinepack

    tmp/outlinepack pack samples/swashes.txt -o tmp/swashes.cop
    tmp/outlinepack unpack tmp/swashes.cop c.swash           # prints one letter, or several
    tmp/outlinepack unpack tmp/swashes.cop -o tmp/all.txt    # writes them all
    tmp/outlinepack list tmp/swashes.cop

`list` shows what each letter takes, and which others have to be unpacked for it:

    l: 47 bytes
    l.swash: 32 bytes, needs l
    c: 54 bytes
    c.swash: 9 bytes, needs l l.swash c

`pack --max-needs N` sets the most that any letter may need, from 0 to 255. It's 8 by default, and 0
shares nothing.

A file of under 1 KB can stand for more points than any machine holds. So `unpack` refuses to give
over 20 million points in all, or a letter that has that many together with those it needs. It and
`list` also refuse to hold over 20 million bytes of names. `--max-size N` sets another limit for both.

Both also refuse a font of over 65,535 letters, even if only one is asked for. `--max-letters N` sets
another limit. `pack` has neither limit, so it may write a font that takes an option to unpack.

A font in which two letters have one name is damaged. It can't be listed or unpacked whole, and a
command that asks for that name gives nothing. Its other letters are still given if you ask for just
those, which keeps one letter quick.

`-` stands for standard input or output. The exit code is 1 for a mistake in the outlines, a damaged
or too large font or an unknown letter, and 2 for a wrong command line or a file that can't be read
or written.

## Outlines

    # A comment has a line to itself.
    letter i.swash
    0,0 (40,0) (80,30) 80,90 10,70
    60,130 (80,150) 60,170 (40,150)
    letter space

Each line below a letter is one closed contour, from its starting point. Control points are in
parentheses, and the curves may be cubic or quadratic. Coordinates are signed 64-bit whole numbers.
Lines end in LF or CR LF.
The packed format is described in src/font_file.stet and src/record.stet.

## Size and speed

| Font | Letters | Points | Packed | To pack | To unpack all | To unpack one |
|-|-:|-:|-:|-:|-:|-:|
| A made-up script font (test/script_font.py) | 2,600 | 306,761 | 80 KB | 46 ms | 8 ms | 0.6 ms |
| A made-up text font (test/text_font.py) | 6,000 | 196,871 | 186 KB | 99 ms | 11 ms | 0.8 ms |
| DejaVu Sans, with its composites flattened | 6,253 | 205,976 | 193 KB | 67 ms | 11 ms | 1.0 ms |

The times are for the whole command. Each of these packs in under 7 MB of memory, unpacks whole in
3 MB, and gives one letter in about 1.5 MB. DejaVu Sans takes 383 KB with nothing shared, and 317 KB
as text under `xz -9e`. A made-up font of 65,533 letters and 7.7 million points packs in about 5 s
and 145 MB, and one of its letters unpacks in 3 ms. `python3 bench/load.py PROGRAM...` times builds
on a library of twenty fonts, and checks that they write the same bytes.

That speed comes from a fast path, in src/fast. The plain code in src gives the same files and
letters, and takes over when the fast path can't do the job, chiefly for a coordinate outside -8,192
to 8,191, a name of over 255 bytes or a damaged file. It takes two to five times as long. `list`
always uses it.

## A stranger's font

The most that a forged file could be made to take, within the default limits, is 21 s and 3 GB to
unpack whole, 4.4 GB to unpack two letters, and 11 minutes to list. `python3 bench/worst.py PROGRAM`
makes these files, of about 65,535 letters and under 1 MB each. They're the worst known, and no bound.

| The file has | Command | Time | Memory |
|-|-|-:|-:|
| Letters with 255 sources each, and three of 20 million one-point contours | `unpack`, whole | 21 s | 3.0 GB |
| | `unpack`, one letter | 8 s | 2.9 GB |
| | `unpack`, two letters | 14 s | 4.4 GB |
| | `list` | 4 s | 76 MB |
| Letters that all need the same 255, whose names add up to 20 MB | `list` | 11 min | 164 MB |

Those runs of `unpack` end in a refusal. Their memory goes to points, so a lower `--max-size` cuts it
in proportion. Each further letter that you name can add seconds, and a file may be held whole, so
its own size adds to the memory. The slow listing prints 1.3 TB, and was timed with that thrown away.
A listing can be up to `--max-size` times `--max-letters` bytes long, and a little more.

## How sure it is

The proofs are of the code that the command calls, on the fast path and in the plain code, unless a
line says otherwise. They don't show that a run never panics.

**Proved**
- **Reading outlines.** Text that's accepted gives just the letters and points that it spells,
  however it arrives in pieces. That good text is accepted, that a repeated name is refused, and the
  wording of mistakes are only tested.
- **Printing outlines.** The printers produce exactly their letters' names and points, in order.
- **The prediction loses nothing.** A point can be recovered exactly from how it differs from the
  prediction. That includes the vector code, which divides with floats.
- **The range coder** reads back whatever symbols and bits it wrote, given the same odds. The fast
  reader's shortcuts for the directory are only tested, and so is how the plain code turns symbols
  and bits into the coder's shares of a range, and back.
- **Unpacking one letter** decodes that letter and at most the set number of others, whatever the
  file holds. If the fast path gives up, the plain code starts again, within the same limit.
- **A letter that's unpacked alone** is one that the whole font has by that name, whatever the file
  holds, if both are unpacked by the fast path or both by the plain code. That a good font's letters all
  do unpack alone is only tested.
- **No letter is given or listed under a name that two have,** however the file spells them. That
  such a font is reported as damaged, and that `pack` accepts a whole font's text, is only tested.
- **A run is only written if it pays,** at the odds that it's written with. Each run saves more than
  its link costs, and each source letter more than it costs to name. Those prices are what the code
  that writes a point or a link spends at those odds. That a record's price is the sum of those parts
  and its list of sources, and that it takes that many bytes, give or take four, is only tested.
  Of the plain code, it's only proved that every run passes that code's own comparison of prices.
  That its prices and comparison are right is only tested.
- **Sharing never makes a file larger** than the one that the same packer writes with no runs.
- **A file with one byte changed is refused,** as is any file without its checksum. A file that
  another program rewrites while it's being read is only tested.
- **The limit on size.** No file unpacks to more points than `--max-size`, whichever letters are
  asked for, and no whole font to more bytes of names. That the run stops in time is only tested:
  the two crafted fonts in samples/ are refused within 100 MB and 400 MB of memory.
- **The limit on work.** No more than `--max-size` runs, and one, are read from any one record. For a
  whole font, the plain code reads at most twice as many lists of sources as there are letters, and
  a listing reads at most `--max-letters` of them. The time that takes is only tested.
- **The limit on letters.** No font with more letters than `--max-letters` is opened, for any of its
  letters or for a listing. That a font of just that many passes, and that the refusal comes before
  the names are read, is only tested.

**Checked on every run**
- The round trip between the parser and the printer isn't proved: the records, the directory and
  the stored odds. So before `pack` writes a file, it unpacks it, compares every name and point in
  order, and checks each letter's needs against the limit. It stops with a panic if they differ.

**Only tested**
- The fast path agrees with the plain code, on generated fonts, mistyped text and forged files. That
  the two packers write the same file is a `tested claim`, and no proof rests on it.
- Finding the runs. Their choice is a heuristic, and may not be the best.
- Other damage is refused, and nonsense with a forged checksum doesn't cause a panic.
- The command line, `list`, and that an output file is replaced whole or not at all.
