#!/bin/sh
# Tests that the built program, $PROGRAM, answers in seconds where it can't find a lasting rate.
set -eu
. "$(dirname "$0")/helpers"

# Prints a program that moves $1 rows at a time, through a queue that holds $2.
batched() {
  printf 'cores 4\nroutine read 900\nroutine write 1000\nqueue rows %s\n' "$2"
  printf 'thread reader\nrun read\n'
  yes 'push rows' | head -n "$1"
  printf 'thread writer\n'
  yes 'pop rows' | head -n "$1"
  printf 'run write\ndone\n'
}

# Each of these commands takes a few seconds. The limit is on processor time, in seconds, so that
# it's the same however busy the machine is.
ulimit -t 120

batched 500 1000000000 > batches
expect_exit 1 "$PROGRAM" plan batches 10
echo "Inconclusive: queue rows hadn't settled." | diff - out

expect_exit 0 "$PROGRAM" profile batches
expect_text out "Inconclusive: queue rows hadn't settled."

# Here, even one round with enough jobs would take too long.
batched 100000 1000000000000 > huge
expect_exit 0 "$PROGRAM" profile huge
expect_text out "Inconclusive: queue rows hadn't settled."

batched 500 1000000 > bounded
expect_exit 0 "$PROGRAM" profile bounded
expect_text out 'Optimize write'
expect_text out 'write    52.6%       +11.1%       +11.1%       +11.1%'

expect_exit 0 "$PROGRAM" plan bounded 5 write 10 --limit 0
expect_text out 'Planned: 1,111 jobs per million cycles, +11.1% ±0.1'

# Prints a program whose backup sleeps with a lock. $1 is a step to go before that, and $2 after.
backed_up() {
  printf 'cores 32\nroutine handle 400..600\nroutine commit 10\nroutine snapshot 1000\nlock db\n'
  printf 'thread backup\n%s\nacquire db\nrun snapshot\nsleep 800000000\nrelease db\n%s\n' "$1" "$2"
  printf 'thread worker 31\nrun handle\nacquire db\nrun commit\nrelease db\ndone\n'
}

backed_up '' 'sleep 1000000000' > backup
for command in 'check backup handle 30' 'plan backup 20'; do
  expect_exit 1 "$PROGRAM" $command
  expect_text out 'Inconclusive: too few jobs were completed.'
done

expect_exit 0 "$PROGRAM" profile backup
expect_text out 'Inconclusive: 60 experiments completed fewer than 100 jobs.'

backed_up 'sleep 1000000000' '' > later
expect_exit 1 "$PROGRAM" check later handle 30
expect_text out 'Inconclusive: thread backup went through its steps fewer than 10 times.'
