#!/bin/sh
# Tests that the built program, $PROGRAM, answers in seconds where it can't find a lasting rate.
set -eu
. "$(dirname "$0")/helpers"

# Prints a program that moves $1 rows at a time, through a queue that holds $2.
batched() {
  printf 'cores 4\nroutine read 900\nroutine write 1000\nqueue rows %s\n' "$2"
  printf 'thread reader\nrun read\n'
  yes 'push rows' | head -n "$1"
  printf 'thread writer\n'
  yes 'pop rows' | head -n "$1"
  printf 'run write\ndone\n'
}

# Each of these commands takes a few seconds. The limit is on processor time, in seconds, so that
# it's the same however busy the machine is.
ulimit -t 120

batched 500 1000000000 > batches
expect_exit 1 "$PROGRAM" plan batches 10
echo "Inconclusive: queue rows hadn't settled." | diff - out

expect_exit 0 "$PROGRAM" profile batches
expect_text out "Inconclusive: queue rows hadn't settled."

# Here, even one round with enough jobs would take too long.
batched 100000 1000000000000 > huge
expect_exit 0 "$PROGRAM" profile huge
expect_text out "Inconclusive: queue rows hadn't settled."

batched 500 1000000 > bounded
expect_exit 0 "$PROGRAM" profile bounded
expect_text out 'Optimize write'
expect_text out 'write    52.6%       +11.1%       +11.1%       +11.1%'

expect_exit 0 "$PROGRAM" plan bounded 5 write 10 --limit 0
expect_text out 'Planned: 1,111 jobs per million cycles, +11.1% ±0.1'
