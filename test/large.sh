#!/bin/sh
set -e
# Packs full-size fonts, and outlines that would make a careless search take quadratic time.
here=$(dirname "$0")

# round_trip MAX_NEEDS SUM packs the file `outlines` into `font`. SUM is the cksum of the file that
# the untuned program wrote.
round_trip() {
  "$PROGRAM" pack outlines -o font --max-needs "$1"
  test "$(cksum < font | cut -d ' ' -f 1)" = "$2"
  "$PROGRAM" unpack font | cmp - outlines
  "$PROGRAM" list font > listing
  awk -v limit="$1" 'NF > 4 + limit { print "too many needs: " $0; exit 1 }' listing
}

# letters_alone STEP unpacks every STEPth letter of `font`, one to a run and then all in one run.
letters_alone() {
  awk -v step="$1" '$1 == "letter" { is_wanted = ++count % step == 0 } is_wanted' outlines > wanted
  names=$(sed -n 's/^letter //p' wanted)
  for name in $names; do "$PROGRAM" unpack font "$name"; done | cmp - wanted
  "$PROGRAM" unpack font $names | cmp - wanted
}

# 52 letters with a dozen alternates each. Sharing should save over three quarters.
python3 "$here/script_font.py" 52 > outlines
round_trip 0 4251639736
unshared_size=$(wc -c < font)
round_trip 2 2777175669
round_trip 8 1179932334
test $(($(wc -c < font) * 4)) -lt "$unshared_size"

python3 "$here/script_font.py" 500 > outlines
round_trip 255 1275389595
"$PROGRAM" unpack font letter499.swash12 > last
tail -n 2 outlines | cmp - last
letters_alone 41

python3 "$here/text_font.py" 6000 > outlines
round_trip 3 659213255
round_trip 8 3277328392
letters_alone 37

python3 - > outlines <<'PYTHON'
import random

rng = random.Random(1)
scribble = [(rng.randrange(999), rng.randrange(999)) for _ in range(200_000)]
nudged = [(x + (index % 6 == 0), y) for index, (x, y) in enumerate(scribble)]
zigzag = [(5 * index, 9 * (index % 2)) for index in range(200_000)]
extremes = [(-2**63, 2**63 - 1), (2**63 - 1, 0), (0, -2**63)] * 100
for number, points in enumerate([scribble, nudged, zigzag, zigzag, extremes, extremes[::-1]]):
    print("letter", number)
    print(" ".join(f"{x},{y}" for x, y in points))
PYTHON
round_trip 8 3504035213
letters_alone 1

# The scribbles and zigzags again, within a real font's coordinates.
head -n 4 outlines > small
python3 - >> small <<'PYTHON'
for name in "ab":
    print("letter", name)
    print(" ".join(f"{5 * (index % 1000)},{9 * (index % 2)}" for index in range(200_000)))
PYTHON
mv small outlines
round_trip 8 3457012769
letters_alone 1

# A zigzag that's traced backward takes a second or so, and is still shared.
python3 - > outlines <<'PYTHON'
zigzag = [f"{5 * index},{9 * (index % 2)}" for index in range(200_000)]
print("letter a", " ".join(zigzag), "letter b", " ".join(reversed(zigzag)), sep="\n")
PYTHON
timeout 30 "$PROGRAM" pack outlines -o font
"$PROGRAM" unpack font | cmp - outlines
"$PROGRAM" list font | tr -d , | awk 'NR == 1 { first = $2 } NR == 2 { exit !($2 * 20 < first) }'
