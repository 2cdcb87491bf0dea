#!/bin/sh
# With --bespoke, no picture takes over ten seconds, and a hundred small shields take seconds. This
# needs an optimized build and a quiet machine: PROGRAM=tmp/herald slow/bespoke_times.sh
set -e
scratch=$(mktemp -d)
trap 'rm -r "$scratch"' EXIT

# Times a picture in a border and a backdrop, so that every plan is tried. Its pixel at x and y is
# the letter at that place in "gaobvptmce". block(SIDE) is a random number for each block: check PLACE
check() {
  awk 'function block(side,  key) {
    key = int(x / side) " " int(y / side)
    if (!(key in blocks)) blocks[key] = int(rand() * 1000)
    return blocks[key]
  }
  BEGIN {
    srand(1)
    for (y = 0; y < 256; y++) {
      row = ""
      edge = 1 + int(y / 100)
      for (x = 0; x < 256; x++) {
        margin = x < 128 ? x : 255 - x
        letter = substr("gaobvptmce", 1 + ('"$1"'), 1)
        row = row (margin < edge ? "." : margin == edge ? "s" : letter)
      }
      print row
    }
  }' > "$scratch/arms.txt"
  timeout 10 "$PROGRAM" compress --bespoke "$scratch/arms.txt" -o "$scratch/arms.coa"
  "$PROGRAM" paint "$scratch/arms.coa" | cmp - "$scratch/arms.txt"
}

check 'int(sqrt((x - 128) * (x - 128) + (y - 128) * (y - 128)) / 2) % 10'
check 'block(1) % 2'
check 'block(4) % 7'
check 'block(9) % 10'
check '(x + y) % 2'

start=$(date +%s)
for seed in $(seq 100); do
  "$PROGRAM" invent "$seed" | "$PROGRAM" compress --bespoke - -o "$scratch/small.coa"
done
[ $(($(date +%s) - start)) -le 10 ]
