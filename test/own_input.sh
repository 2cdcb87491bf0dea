#!/bin/sh
# No command writes to the file that it's reading, however the two are named. This is a script
# because a simulated machine's streams can't be redirected to its files.
set -e

"$PROGRAM" invent 8 -o arms.txt
"$PROGRAM" compress arms.txt -o arms.coa
failures=0

# Runs a command line on a copy of FILE called mine, which has to stay as it was:
# check FILE EXIT_CODE ARGUMENTS
check() {
  rm -f mine soft hard other
  cp "$1" mine
  cp "$1" other
  ln -s mine soft
  ln mine hard
  code=0
  eval "\"\$PROGRAM\" $3" 2> err || code=$?
  if [ "$code" != "$2" ] || ! cmp -s mine "$1"; then
    echo "herald $3: exited with $code, and left $(wc -c < mine) bytes of $(wc -c < "$1")"
    failures=$((failures + 1))
  fi
}

for input in mine soft hard '- < mine' '- <> mine' '/dev/stdin < mine'; do
  for output in mine ./mine soft hard '- >> mine' '- 1<> mine' '/dev/stdout >> mine'; do
    check arms.txt 2 "compress $input -o $output"
    check arms.coa 2 "paint $input -o $output"
  done

  for output in other new '- > other' '- >> other' /dev/null; do
    check arms.txt 0 "compress $input -o $output"
    check arms.coa 0 "paint $input -o $output"
  done

  for command in paint proclaim 'proclaim --brief'; do
    check arms.coa 2 "$command $input >> mine"
    check arms.coa 0 "$command $input >> other"
  done
done

# One device may be both, as a terminal is. So this is read, and is refused only for being empty.
check arms.txt 1 'compress - -o - < /dev/null > /dev/null'

[ "$failures" = 0 ]
