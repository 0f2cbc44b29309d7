#!/bin/sh
# Tests the built program, $PROGRAM, on large pools of threads that work in batches.
set -eu
. "$(dirname "$0")/helpers"

# Each worker pops four rows, and then works on them.
write_pool() {
  workers=$1 cycles=$2
  cat > pool <<END
cores 4
routine read 800..1200
routine work $cycles
queue rows 16
thread reader
  run read
  push rows
thread worker $workers
  pop rows
  pop rows
  pop rows
  pop rows
  run work
  done
END
}

# Checks that the rate that was printed is within 2% of the given one.
expect_rate() {
  rate=$(sed -n 's/.*: \([0-9.]*\) jobs per million cycles$/\1/p' out)
  awk "BEGIN { exit !(0.98 * $1 <= ${rate:-0} && ${rate:-0} <= 1.02 * $1) }" ||
    { echo "expected a rate of $1, but got: $(cat out)"; exit 1; }
}

# The one reader can't feed more than 250 jobs per million cycles.
write_pool 256 6400..9600
expect_exit 0 "$PROGRAM" run pool
expect_rate 246.2
expect_exit 0 "$PROGRAM" experiment pool work 50
expect_rate 250
expect_exit 1 "$PROGRAM" plan pool 10 read 0
expect_text out 'No plan found'

write_pool 256 12000..18000
expect_exit 0 "$PROGRAM" profile pool
expect_text out 'Optimize work'
expect_rate 186.3

# This pool would take 100 million calls to spread out.
write_pool 2000 6400..9600
reason="the batches of thread worker hadn't had time to spread out"
for command in 'run pool' 'experiment pool work 50'; do
  expect_exit 0 "$PROGRAM" $command
  expect_text out "inconclusive ($reason)"
done

expect_exit 0 "$PROGRAM" profile pool
expect_text out "Inconclusive: $reason. Try more --cycles."

for command in 'check pool work 50' 'plan pool 10'; do
  expect_exit 1 "$PROGRAM" $command
  expect_text out "Inconclusive: $reason. Try more --cycles."
done

# With --cycles it's only a warning, which goes once there are enough of them.
write_pool 256 6400..9600
expect_exit 0 "$PROGRAM" run pool --cycles 100000000
expect_text out '20,479 jobs in 100,000,000 cycles: 204.8 jobs per million cycles'
expect_warning "$reason"

expect_exit 0 "$PROGRAM" run pool --cycles 10000000000
expect_rate 246.2
diff /dev/null err
