#!/bin/sh
# Tests the built program, $PROGRAM, on files around the limit of 10,000,000 bytes.
set -eu
. "$(dirname "$0")/helpers"

# Prints a valid program of the given size, which is mostly a comment.
padded() {
  { printf 'cores 1\nroutine a 10\nthread t\nrun a\ndone\n'; tr '\0' '#' < /dev/zero; } | head -c "$1"
}

padded 10000000 > full
expect_exit 0 "$PROGRAM" run full
expect_text out '100,000 jobs per million cycles'
cat full | expect_exit 0 "$PROGRAM" run /dev/stdin
expect_text out '100,000 jobs per million cycles'

# The most threads, with about as many of the longest sleeps as a file can hold.
printf 'cores 4096\nroutine a 1\nthread t 4096\nrun a\ndone\n' > sleeps
yes 'sleep 1000000000' | head -n 588000 >> sleeps
expect_exit 0 "$PROGRAM" run sleeps
expect_text out '0 jobs in 1,000,000,000,000 cycles: inconclusive'

padded 10000001 > over
for command in 'profile over' 'run over' 'experiment over a 50' 'check over a 50' 'plan over 20'; do
  expect_exit 2 "$PROGRAM" $command
  expect_text err 'whatif: over: '
  expect_text err 'too large'
done

cat over | expect_exit 2 "$PROGRAM" run /dev/stdin
expect_text err 'too large'

# It has to stop reading, or an endless stream would use up the memory. This one ends, in case.
{ padded 100000000 && touch finished; } | expect_exit 2 "$PROGRAM" run /dev/stdin
expect_text err 'whatif: /dev/stdin: '
expect_text err 'too large'
[ ! -e finished ]
