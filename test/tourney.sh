#!/bin/sh
# A hundred made-up shields take seconds at most, and nearly all come back as short as they were made.
set -e

timeout 20 "$PROGRAM" tourney 100 > report
cat report
figure() { sed -n "s/^$1: \([0-9]*\).*/\1/p" report; }

[ "$(figure 'shields')" = 100 ]
[ "$(figure 'shapes weighed for each peel')" -ge 10000 ]
[ "$(figure 'found as short as made, or shorter')" -ge 95 ]
[ "$(figure 'mean bytes in a file')" -le 35 ]

# They average at most 7.01 coats.
[ "$(sed -n 's/^mean coats as found: //p' report | tr -d .)" -le 701 ]
