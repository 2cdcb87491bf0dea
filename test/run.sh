#!/bin/sh
# Runs the built program, $PROGRAM, on real files and pipes. It starts in an empty folder.
set -e

"$PROGRAM" invent 8 -o arms.ppm
"$PROGRAM" compress arms.ppm -o arms.coa
"$PROGRAM" paint arms.coa -o again.ppm
cmp arms.ppm again.ppm
[ "$(wc -c < arms.coa)" -le 40 ]

"$PROGRAM" invent 8 | "$PROGRAM" compress - -o - | "$PROGRAM" proclaim - > speech
grep -q 'chevron Argent' speech

# Its first two layers are like roundels, and nothing else changes.
"$PROGRAM" proclaim --brief - < arms.coa > brief
sed -n 3p brief | grep -q '^  Item, two roundels Argent, each five paces broad: the first '
[ "$(sed 3d brief)" = "$(sed 3,4d speech)" ]

head -c 20 arms.coa > torn.coa
code=0
"$PROGRAM" paint torn.coa > out 2> err || code=$?
[ "$code" = 1 ]
[ ! -s out ]
grep -q damaged err

# A proclamation that can't be printed doesn't pass for a whole one.
if [ -w /dev/full ]; then
  for command in proclaim 'proclaim --brief'; do
    code=0
    "$PROGRAM" $command arms.coa > /dev/full 2> err || code=$?
    [ "$code" = 3 ]
  done
fi
