#!/bin/sh
# Tests that the built program, $PROGRAM, answers in seconds on programs that are costly to simulate.
# A test belongs here if it's the time that matters, since only this script limits that.
set -eu
. "$(dirname "$0")/helpers"

# Its rows go through the queue a batch at a time.
write_batches() {
  batch=$1 capacity=$2
  cat > batches <<END
cores 4
routine read 900
routine write 1000
queue rows $capacity
thread reader
  run read
  $(repeated $batch 'push rows')
thread writer
  $(repeated $batch 'pop rows')
  run write
  done
END
}

# Each of these commands takes a few seconds. The limit is on processor time, in seconds, so that
# it's the same however busy the machine is.
ulimit -t 120

write_batches 500 1000000000
expect_exit 1 "$PROGRAM" plan batches 10
echo "Inconclusive: queue rows hadn't settled." | diff - out

expect_exit 0 "$PROGRAM" profile batches
expect_text out "Inconclusive: queue rows hadn't settled."

# Here, even one round with enough jobs would take too long.
write_batches 100000 1000000000000
expect_exit 0 "$PROGRAM" profile batches
expect_text out "Inconclusive: queue rows hadn't settled."

# This queue gets full within the limit, so there is an answer.
write_batches 500 1000000
expect_exit 0 "$PROGRAM" profile batches
expect_text out 'Optimize write'
expect_text out 'write    52.6%       +11.1%       +11.1%       +11.1%'

expect_exit 0 "$PROGRAM" plan batches 5 write 10 --limit 0
expect_text out 'Planned: 1,111 jobs per million cycles, +11.1% ±0.1'

# Its backup sleeps with a lock, and can have one more step before or after that.
write_backup() {
  first_step=$1 last_step=$2
  cat > backup <<END
cores 32
routine handle 400..600
routine commit 10
routine snapshot 1000
lock db
thread backup
  $first_step
  acquire db
  run snapshot
  sleep 800000000
  release db
  $last_step
thread worker 31
  run handle
  acquire db
  run commit
  release db
  done
END
}

write_backup '' 'sleep 1000000000'
for command in 'check backup handle 30' 'plan backup 20'; do
  expect_exit 1 "$PROGRAM" $command
  expect_text out 'Inconclusive: too few jobs were completed.'
done

expect_exit 0 "$PROGRAM" profile backup
expect_text out 'Inconclusive: 60 experiments completed fewer than 100 jobs.'

write_backup 'sleep 1000000000' ''
expect_exit 1 "$PROGRAM" check backup handle 30
expect_text out 'Inconclusive: thread backup went through its steps fewer than 10 times.'
