#!/bin/sh
# No command reads far past 4 MiB or waits for the end of a longer input, however that's given. The
# inputs here all stop, so that a build with no limit fails without eating the machine's memory.
set -e

limit=4194304
"$PROGRAM" invent 8 -o arms.txt
"$PROGRAM" compress arms.txt -o arms.coa
mkfifo pipe

# Prints the picture, and then blank lines up to that many bytes: padded SIZE
padded() { { cat arms.txt; yes ''; } | head -c "$1"; }

# Runs a command line, which has to be refused for its input's size: refused ARGUMENT...
refused() {
  echo mine > kept
  code=0
  timeout 20 "$PROGRAM" "$@" > out 2> err || code=$?
  if [ "$code" != 1 ] || ! grep -q '4 MiB' err || [ -s out ] || [ -e new ] \
      || [ "$(cat kept)" != mine ]; then
    echo "herald $*: exited with $code, and said: $(cat err)"
    exit 1
  fi
}

# Fills the pipe to a byte past the limit, and holds it open while a command runs: stalled COMMAND...
stalled() {
  { cat over; exec sleep 60; } > pipe &
  trap 'kill $!' EXIT
  "$@"
  trap - EXIT
  kill $!
  wait $! 2> /dev/null || true
}

refused_from_pipe() { refused "$@" < pipe; }

padded $((limit + 1)) > over
for command in 'compress -o kept' 'compress -o new' 'compress -o -' 'paint -o kept' paint proclaim \
    'proclaim --brief'; do
  refused $command over
  refused $command - < over
  stalled refused $command pipe
  stalled refused_from_pipe $command -

  # What the command didn't read is still in the pipe.
  unread=$(head -c $((2 * limit)) /dev/zero | { refused $command - >&2; wc -c; })
  [ "$unread" -ge $((limit - 65536)) ]
done

padded $limit > full
"$PROGRAM" compress full -o - | cmp - arms.coa
padded $limit | "$PROGRAM" compress - -o - | cmp - arms.coa
