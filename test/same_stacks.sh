#!/bin/sh
# Large pictures get the stacks that the plain search finds. That search (src/plain) is too slow to
# run on them in a test, so these are the checksums of the files that it wrote.
set -e

# Prints outlined ovals and a wave on a shield, which the catalogue only fits roughly. Every
# SPACING pixels there's a speck: drawing WIDTH HEIGHT SPACING
drawing() {
  awk -v width="$1" -v height="$2" -v spacing="$3" 'BEGIN {
    for (y = 0; y < height; y++) {
      row = ""
      for (x = 0; x < width; x++) {
        u = int(1000 * x / width)
        v = int(1000 * y / height)
        wave = v - int((u % 400 - 200) * (u % 400 - 200) / 400)
        letter = (300 < wave && wave < 450) ? "b" : (3 * u < 2 * v ? "g" : "o")
        for (i = 1; i <= 3; i++) {
          reach = 2 * (u - 240 * i) * (u - 240 * i) + (v - 190 * i) * (v - 190 * i)
          if (reach < 30000) letter = reach < 25000 ? substr("avg", i, 1) : "s"
        }
        if (v > 500 && (u - 500) * (u - 500) > 500 * (1000 - v)) letter = "."
        if ((y * width + x + 1) % spacing == 0) letter = "a"
        row = row letter
      }
      print row
    }
  }'
}

# Prints a picture whose pixel at x and y is the letter at that place in "osgbavptmce.". The place
# may use a random number r, which is the same in every awk: pattern WIDTH HEIGHT PLACE
pattern() {
  awk -v width="$1" -v height="$2" 'BEGIN {
    state = 1
    for (y = 0; y < height; y++) {
      row = ""
      for (x = 0; x < width; x++) {
        state = state * 16807 % 2147483647
        r = int(state / 1024)
        row = row substr("osgbavptmce.", 1 + ('"$3"'), 1)
      }
      print row
    }
  }'
}

# check CHECKSUM COMMAND...
check() {
  expected=$1
  shift
  found=$("$@" | "$PROGRAM" compress - -o - | cksum)
  [ "$found" = "$expected" ] || { echo "$*: expected $expected, and found $found"; exit 1; }
}

# There's a frame for each step of the grid.
check '1795154953 217' drawing 40 40 97
check '4270309483 368' drawing 64 72 9999
check '1054223902 864' drawing 120 101 53
check '1437632290 917' drawing 128 144 99999
check '1830958465 1295' drawing 199 200 1009
check '3430592744 1651' drawing 240 225 211
check '729674142 1606' drawing 256 256 99999

# These have the highest counts, or the most peels.
check '2255703855 729' pattern 256 256 '(x + y) % 2'
check '2862752513 398' pattern 256 256 'x % 2'
check '2228990240 507' pattern 256 256 'y % 3'
check '3236955359 16539' pattern 256 256 'r % 2'
check '1003601488 4777' pattern 256 256 'r % 10 == 0'
check '3006632991 1774' pattern 255 256 '(int(x / 9) * 7 + int(y / 11) * int(x / 9)) % 12'
check '3630658456 4891' pattern 256 255 'int(((x - 128) * (x - 128) + (y - 128) * (y - 128)) / 2000) % 3'
check '73568837 724' pattern 40 40 'r % 2'
