#!/bin/sh
# Large shields in a drawn outline take a few bespoke coats.
set -e

# Prints a shield with a border, whose pixel at x and y is the letter at that place in "gaobvptmce":
# shield WIDTH HEIGHT PLACE
shield() {
  awk -v width="$1" -v height="$2" 'BEGIN {
    for (y = 0; y < height; y++) {
      row = ""
      fall = 2 * y > height ? (2 * y - height) / height : 0
      edge = 5 + int(fall * fall * fall * width / 2)
      for (x = 0; x < width; x++) {
        margin = x < width - 1 - x ? x : width - 1 - x
        letter = substr("gaobvptmce", 1 + ('"$3"'), 1)
        if (y < 7 || margin < edge + 3) letter = "s"
        if (y < 4 || margin < edge) letter = "."
        row = row letter
      }
      print row
    }
  }'
}

# check WIDTH HEIGHT PLACE MOST_COATS
check() {
  shield "$1" "$2" "$3" > arms.txt
  "$PROGRAM" compress --bespoke arms.txt -o arms.coa
  "$PROGRAM" paint arms.coa | cmp - arms.txt
  found=$("$PROGRAM" proclaim arms.coa | grep -c -e Imprimis -e Item)
  [ "$found" -le "$4" ] || { echo "$3: $found coats, and not $4"; exit 1; }
}

check 224 252 'y >= 84 && y < 147' 4
check 256 256 '(x + y) % 2' 4
check 224 252 '(x >= 93 && x < 132) || (y >= 80 && y < 119)' 4
check 224 252 '(x >= 93 && x < 132 && y >= 30 && y < 180) || (y >= 80 && y < 119 && x >= 40 && x < 185)' 5
check 224 252 '(y >= 81 && y < 150) ? 1 + (int(x / 23) + int((y - 81) / 23)) % 2 : 0' 6
