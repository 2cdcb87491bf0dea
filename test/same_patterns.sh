#!/bin/sh
# The pictures with the highest counts, or the most peels, get the stacks that the plain search
# finds. These are the checksums of the files that it wrote.
set -e

# Prints a picture whose pixel at x and y is the letter at that place in "osgbavptmce.". The place
# may use a random number r, which is the same in every awk: pattern WIDTH HEIGHT PLACE
pattern() {
  awk -v width="$1" -v height="$2" 'BEGIN {
    state = 1
    for (y = 0; y < height; y++) {
      row = ""
      for (x = 0; x < width; x++) {
        state = state * 16807 % 2147483647
        r = int(state / 1024)
        row = row substr("osgbavptmce.", 1 + ('"$3"'), 1)
      }
      print row
    }
  }'
}

# check WIDTH HEIGHT PLACE CHECKSUM
check() {
  found=$(pattern "$1" "$2" "$3" | "$PROGRAM" compress - -o - | cksum)
  [ "$found" = "$4" ] || { echo "$1 by $2, $3: expected $4, and found $found"; exit 1; }
}

check 256 256 '(x + y) % 2' '2255703855 729'
check 256 256 'x % 2' '2862752513 398'
check 256 256 'y % 3' '2228990240 507'
check 256 256 'r % 2' '3236955359 16539'
check 256 256 'r % 10 == 0' '1003601488 4777'
check 255 256 '(int(x / 9) * 7 + int(y / 11) * int(x / 9)) % 12' '3006632991 1774'
check 256 255 'int(((x - 128) * (x - 128) + (y - 128) * (y - 128)) / 2000) % 3' '3630658456 4891'
check 40 40 'r % 2' '73568837 724'
