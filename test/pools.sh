#!/bin/sh
# Tests the built program, $PROGRAM, on large pools of threads that work in batches.
set -eu
. "$(dirname "$0")/helpers"

# Writes a program with $1 workers, which each pop four rows and then work for $2 cycles.
write_pool() {
  printf 'cores 4\nroutine read 800..1200\nroutine work %s\nqueue rows 16\n' "$2" > pool
  printf 'thread reader\nrun read\npush rows\nthread worker %s\n' "$1" >> pool
  printf 'pop rows\npop rows\npop rows\npop rows\nrun work\ndone\n' >> pool
}

# Checks that the rate that was printed is within 2% of the given one.
expect_rate() {
  rate=$(sed -n 's/.*: \([0-9.]*\) jobs per million cycles$/\1/p' out)
  awk "BEGIN { exit !(0.98 * $1 <= ${rate:-0} && ${rate:-0} <= 1.02 * $1) }" ||
    { echo "expected a rate of $1, but got: $(cat out)"; exit 1; }
}

# The one reader can't feed more than 250 jobs per million cycles.
write_pool 256 6400..9600
expect_exit 0 "$PROGRAM" run pool
expect_rate 246.2
expect_exit 0 "$PROGRAM" experiment pool work 50
expect_rate 250
expect_exit 1 "$PROGRAM" plan pool 10 read 0
expect_text out 'No plan found'

write_pool 256 12000..18000
expect_exit 0 "$PROGRAM" profile pool
expect_text out 'Optimize work'
expect_rate 186.3

# This pool would take 100 million calls to spread out.
write_pool 2000 6400..9600
reason="the batches of thread worker hadn't had time to spread out"
for command in 'run pool' 'experiment pool work 50'; do
  expect_exit 0 "$PROGRAM" $command
  expect_text out "inconclusive ($reason)"
done

expect_exit 0 "$PROGRAM" profile pool
expect_text out "Inconclusive: $reason. Try more --cycles."

for command in 'check pool work 50' 'plan pool 10'; do
  expect_exit 1 "$PROGRAM" $command
  expect_text out "Inconclusive: $reason. Try more --cycles."
done

# With --cycles it's only a warning, which goes once there are enough of them.
write_pool 256 6400..9600
expect_exit 0 "$PROGRAM" run pool --cycles 100000000
expect_text out '20,479 jobs in 100,000,000 cycles: 204.8 jobs per million cycles'
echo "whatif: warning: $reason, so these rates may not last" | diff - err

expect_exit 0 "$PROGRAM" run pool --cycles 10000000000
expect_rate 246.2
diff /dev/null err
