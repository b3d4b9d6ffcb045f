#!/bin/sh
set -e
# A command must never replace the file that it reads.

printf '# My only copy\nletter a\n0,0 (40,5) (80,30) 80,90\nletter b\n1,2\n' > outlines
"$PROGRAM" pack outlines -o font

cp font input
code=0
"$PROGRAM" unpack - a -o input < input 2> error || code=$?
cmp font input
test "$code" = 2
