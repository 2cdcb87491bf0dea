#!/bin/sh
# Large pictures get the stacks that the plain search finds. That search (src/plain) is too slow to
# run on them in a test, so these are the checksums of the files that it wrote.
set -e

# Prints outlined ovals and a wave on a shield, which the catalogue only fits roughly. Every
# SPACING pixels there's a speck: drawing WIDTH HEIGHT SPACING
drawing() {
  awk -v width="$1" -v height="$2" -v spacing="$3" 'BEGIN {
    for (y = 0; y < height; y++) {
      row = ""
      for (x = 0; x < width; x++) {
        u = int(1000 * x / width)
        v = int(1000 * y / height)
        wave = v - int((u % 400 - 200) * (u % 400 - 200) / 400)
        letter = (300 < wave && wave < 450) ? "b" : (3 * u < 2 * v ? "g" : "o")
        for (i = 1; i <= 3; i++) {
          reach = 2 * (u - 240 * i) * (u - 240 * i) + (v - 190 * i) * (v - 190 * i)
          if (reach < 30000) letter = reach < 25000 ? substr("avg", i, 1) : "s"
        }
        if (v > 500 && (u - 500) * (u - 500) > 500 * (1000 - v)) letter = "."
        if ((y * width + x + 1) % spacing == 0) letter = "a"
        row = row letter
      }
      print row
    }
  }'
}

# check WIDTH HEIGHT SPACING CHECKSUM
check() {
  found=$(drawing "$1" "$2" "$3" | "$PROGRAM" compress - -o - | cksum)
  [ "$found" = "$4" ] || { echo "$1 by $2: expected $4, and found $found"; exit 1; }
}

# There's a frame for each step of the grid.
check 40 40 97 '1795154953 217'
check 64 72 9999 '4270309483 368'
check 120 101 53 '1054223902 864'
check 128 144 99999 '1437632290 917'
check 199 200 1009 '1830958465 1295'
check 240 225 211 '3430592744 1651'
check 256 256 99999 '729674142 1606'
