#!/bin/sh
set -e
# Tries the built program, $PROGRAM, with real files and pipes.

printf 'letter a\n0,0 (40,5) (80,30) 80,90\nletter space\n' > outlines
"$PROGRAM" pack outlines -o font
"$PROGRAM" unpack font -o unpacked
cmp outlines unpacked
test "$("$PROGRAM" unpack font space)" = "letter space"
"$PROGRAM" pack - -o - < outlines | "$PROGRAM" unpack - | cmp - outlines

code=0
"$PROGRAM" unpack outlines 2> error || code=$?
test "$code" = 1
grep -q "isn't a packed font file" error
