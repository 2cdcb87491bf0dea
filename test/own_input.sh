#!/bin/sh
# No command writes to the file that it's reading.
set -e

"$PROGRAM" invent 8 -o arms.txt
cp arms.txt mine
code=0
"$PROGRAM" compress - -o mine < mine 2> err || code=$?
cmp mine arms.txt
[ "$code" = 2 ]
