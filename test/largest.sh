#!/bin/sh
# The largest pictures come back exactly, including the kinds that keep the search busiest.
set -e

# Prints a picture of random square blocks: blocks WIDTH HEIGHT BLOCK_SIDE LETTERS
blocks() {
  awk -v width="$1" -v height="$2" -v side="$3" -v letters="$4" 'BEGIN {
    srand(1)
    for (y = 0; y < height; y++) {
      if (y % side == 0) {
        row = ""
        for (x = 0; x < width; x++) {
          if (x % side == 0) letter = substr(letters, 1 + int(rand() * length(letters)), 1)
          row = row letter
        }
      }
      print row
    }
  }'
}

# round_trip FILE MOST_BYTES
round_trip() {
  "$PROGRAM" compress "$1" -o "$1.coa"
  "$PROGRAM" paint "$1.coa" -o "again-$1"
  cmp "$1" "again-$1"
  [ "$(wc -c < "$1.coa")" -le "$2" ]
  "$PROGRAM" proclaim "$1.coa" > "$1.speech"
  tail -n 1 "$1.speech" | grep -q 'God save the King'
}

# This is the slowest, so it runs beside the others.
blocks 256 256 1 os > noise.txt
round_trip noise.txt 20000 &
noise=$!
trap wait EXIT

blocks 256 256 5 oagbvpstmce. > mosaic.txt
round_trip mosaic.txt 25000
blocks 256 1 1 ogb > row.txt
round_trip row.txt 400
blocks 1 256 1 ogb > column.txt
round_trip column.txt 400

# Nearly every pixel has a colour of its own.
awk 'BEGIN {
  srand(1)
  printf "P6\n256 256\n255\n"
  for (i = 0; i < 3 * 256 * 256; i++) printf "%c", 1 + int(rand() * 127)
}' > rainbow.ppm
round_trip rainbow.ppm 400000

# Here every pixel has, so the herald recites the most coats that a picture can need, in order.
awk 'BEGIN {
  print "P3 256 256 255"
  for (i = 0; i < 256 * 256; i++) print 1, int(i / 256), i % 256
}' | "$PROGRAM" compress - -o - | "$PROGRAM" proclaim - > longest.speech
awk 'BEGIN { for (i = 0; i < 256 * 256; i++) printf "#01%04x\n", i }' > dyes
grep -o '#[0-9a-f]*' longest.speech | cmp - dyes
[ "$(wc -l < longest.speech)" -eq 65538 ]

wait "$noise"
