#!/bin/sh
# The most like charges that fit in 4 MiB are counted in one line, which has every place.
set -e
export LC_ALL=C
count=6710856

# This forges a stack of one pixel, with that many roundels of no size. Each takes five bits.
{
  printf 'CoA1\000\000\104\000\000\006\146\144\220'
  awk -v count=$count 'BEGIN { for (i = 0; i < count; i += 8) printf "\143\030\306\061\214" }'
  printf '\200'
} > unsealed

# A gzip file ends with a CRC-32 and a size.
{ cat unsealed; gzip -c unsealed | tail -c 8 | head -c 4; } > longest.coa
"$PROGRAM" proclaim --brief longest.coa | cksum > heard

awk -v count=$count 'BEGIN {
  number = "six thousand seven hundred and ten thousand eight hundred and fifty"
  place = "hard by the dexter edge and hard by the top"
  printf "Oyez! Oyez! Oyez! Behold these arms, one pace broad and one pace tall, "
  print "lawfully borne in " number "-seven coats of paint!"
  print "  Imprimis, a field Gules, in token of valour, and a short temper."
  printf "  Item, %s-six roundels Gules, each no paces broad: the first %s", number, place
  for (i = 1; i < count; i++) printf "; the next %s", place
  print "."
  print "So it is blazoned. God save the King, and somebody fetch the herald a drink."
}' | cksum | cmp - heard
