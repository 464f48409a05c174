#!/bin/sh
# Tests the output and exit codes of the built program, $PROGRAM. It runs in an empty folder.
set -eu

# Runs a command, saves what it prints in the files out and err, and checks its exit code.
expect_exit() {
  expected_code=$1
  shift
  code=0
  "$@" > out 2> err || code=$?
  if [ "$code" != "$expected_code" ]; then
    echo "$*: expected exit code $expected_code, but got $code: $(cat err)"
    exit 1
  fi
}

expect_text() {
  grep -qF -- "$2" "$1" || { echo "expected '$2' in $1, but got: $(cat "$1")"; exit 1; }
}

label='12,101-150;DEAD,25;7,1-25'

expect_exit 0 "$PROGRAM" find --size 100 "$label" 12,117
expect_text out '12,117 is on pair 17: bundle 1 (White/Blue), wires Yellow/Orange'

expect_exit 1 "$PROGRAM" find --size 100 "$label" 12,151
expect_exit 2 "$PROGRAM" show --size 100 --colors missing "$label"
expect_text err 'no such file or folder'

expect_exit 0 "$PROGRAM" --help
expect_text out usage

# Finding a pair doesn't take time or memory for each pair in the cable.
largest=9223372036854775807
expect_exit 0 "$PROGRAM" find --size $largest "7,1-$largest" "7,$largest"
expect_text out "is on pair $largest:"

to_full_disk() { "$@" > /dev/full; }
to_closed_stream() { "$@" >&-; }

# Runs the program with nowhere to write its output. Some systems lack /dev/full.
expect_lost_output() {
  for way in to_full_disk to_closed_stream; do
    if [ $way = to_full_disk ] && [ ! -c /dev/full ]; then continue; fi
    expect_exit 3 $way "$PROGRAM" "$@"
    expect_text err 'the output is incomplete'
  done
}

# Every command line that prints has to report it if that was lost.
expect_lost_output find --size 100 "$label" 12,117
expect_lost_output show --size 100 "$label"
expect_lost_output splice --size 100 "$label" 'cut 1'
for command in '' find show splice; do
  expect_lost_output $command --help
  expect_lost_output $command --size 100 -h
  expect_lost_output help $command
done
