#!/bin/sh
set -e
# A command must never replace the file that it reads, however each of the two is reached.

printf '# My only copy\nletter a\n0,0 (40,5) (80,30) 80,90\nletter b\n1,2\n' > outlines
"$PROGRAM" pack outlines -o font
touch input
ln -s input soft
ln input hard

# try ORIGINAL COMMAND [LETTER] runs the command on a copy of that file.
try() {
  for from in input ./input soft hard /dev/stdin -; do
    for to in input ./input soft hard; do
      cp "$1" input
      code=0
      "$PROGRAM" "$2" "$from" $3 -o "$to" < input 2> error || code=$?
      if ! { test "$code" = 2 && cmp "$1" "$to" && grep -q "would overwrite the input" error; }; then
        echo "not refused: $2 $from $3 -o $to < input"
        exit 1
      fi
    done

    # Another file is still replaced, even one with the same contents.
    cp "$1" other
    "$PROGRAM" "$2" "$from" $3 -o other < input
    "$PROGRAM" "$2" input $3 -o - | cmp - other
  done
}

try outlines pack
try font unpack
try font unpack a
