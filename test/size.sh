#!/bin/sh
# Tests the built program, $PROGRAM, on files around the limit of 10,000,000 bytes.
set -eu
. "$(dirname "$0")/helpers"

cat > small <<END
cores 1
routine a 10
thread t
  run a
  done
END

# Prints that program, with a comment that brings it to the given size.
padded() {
  { cat small; tr '\0' '#' < /dev/zero; } | head -c "$1"
}

padded 10000000 > full
expect_exit 0 "$PROGRAM" run full
expect_text out '100,000 jobs per million cycles'
cat full | expect_exit 0 "$PROGRAM" run /dev/stdin
expect_text out '100,000 jobs per million cycles'

# The most threads, with about as many of the longest sleeps as a file can hold.
cat > sleeps <<END
cores 4096
routine a 1
thread t 4096
  run a
  done
END
repeated 588000 'sleep 1000000000' >> sleeps
expect_exit 0 "$PROGRAM" run sleeps
expect_text out '0 jobs in 1,000,000,000,000 cycles: inconclusive'

padded 10000001 > over
for command in 'profile over' 'run over' 'experiment over a 50' 'check over a 50' 'plan over 20'; do
  expect_exit 2 "$PROGRAM" $command
  expect_text err 'whatif: over: '
  expect_text err 'too large'
done

cat over | expect_exit 2 "$PROGRAM" run /dev/stdin
expect_text err 'too large'

# It has to stop reading, or an endless stream would use up the memory. This one ends, in case.
{ padded 100000000 && touch finished; } | expect_exit 2 "$PROGRAM" run /dev/stdin
expect_text err 'whatif: /dev/stdin: '
expect_text err 'too large'
[ ! -e finished ]
