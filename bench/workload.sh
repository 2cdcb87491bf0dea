#!/bin/sh
# Runs every command on a sample of a roll that make_roll.py drew, for `stet build --profile` to
# count. Work that's left out here can get slower: workload.sh HERALD FOLDER
set -e
herald=$1
roll=$2
scratch=$(mktemp -d)
trap 'rm -r "$scratch"' EXIT

# run PICTURE [OPTION]
run() {
  "$herald" compress "$@" -o "$scratch/arms.coa"
  "$herald" paint "$scratch/arms.coa" -o "$scratch/again.${1##*.}"
  "$herald" proclaim "$scratch/arms.coa" > /dev/null
  "$herald" proclaim --brief "$scratch/arms.coa" > /dev/null
}

for picture in "$roll"/small_*-0[0-2]?.* "$roll"/large_*-0?[05].* "$roll"/noise-00[0125].*; do
  run "$picture"
done

for picture in "$roll"/small_*-00[0-4].* "$roll"/large_*-001.* "$roll"/noise-000.*; do
  run "$picture" --bespoke
done

"$herald" invent 7 > /dev/null
"$herald" tourney 100 > /dev/null
