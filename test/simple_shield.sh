#!/bin/sh
# The largest simple shield, with as many shapes as one can have, takes under a second.
set -e

# Three lozenges in a pointed bordure that's 19 broad, with its shoulder at 187.
awk 'function abs(n) { return n < 0 ? -n : n }
function in_lozenge(left, top, side) {
  return abs(2 * (x - left) + 1 - side) + abs(2 * (y - top) + 1 - side) <= side
}
BEGIN {
  for (y = 0; y < 256; y++) {
    row = ""
    opening = y < 187 ? 218 : int(218 * (100 - 2 * (y - 187) - 1) / 100)
    edge = (y < 19 || y >= 237) ? 256 : 19 + int((218 - opening) / 2)
    for (x = 0; x < 256; x++) {
      is_charged = in_lozenge(20, 20, 118) || in_lozenge(139, 53, 95) || in_lozenge(101, 170, 6)
      row = row ((x < edge || x >= 256 - edge) ? "g" : is_charged ? "o" : "b")
    }
    print row
  }
}' > arms.txt

# This limits the processor's time and not the clock's, since other scripts run alongside.
(ulimit -t 1; exec "$PROGRAM" compress arms.txt -o arms.coa)
"$PROGRAM" paint arms.coa | cmp - arms.txt
"$PROGRAM" proclaim arms.coa | grep -q 'in five coats of paint'
