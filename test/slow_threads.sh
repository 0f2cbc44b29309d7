#!/bin/sh
# Tests the built program, $PROGRAM, on threads that are too slow for any affordable experiment.
set -eu
. "$(dirname "$0")/helpers"

# The compactor holds the lock for three quarters of the time, so the program sustains 2,500 jobs per
# million cycles. But until its first scan ends, the program does 10,000.
cat > compactor <<END
cores 4
routine parse 30..50
routine insert 50..70
routine scan 300000000
routine compact 900000000
lock db
thread worker
  run parse
  acquire db
  run insert
  release db
  done
thread compactor
  run scan
  acquire db
  run compact
  release db
END
reason='thread compactor went through its steps fewer than 10 times'

expect_exit 0 "$PROGRAM" run compactor
expect_text out "inconclusive ($reason)"

expect_exit 0 "$PROGRAM" experiment compactor compact 50
expect_text out "inconclusive ($reason)"

expect_exit 0 "$PROGRAM" profile compactor
expect_text out "Inconclusive: $reason. Try more --cycles."

expect_exit 1 "$PROGRAM" check compactor compact 50
expect_text out "Inconclusive: $reason. Try more --cycles."

expect_exit 0 "$PROGRAM" run compactor --cycles 12000000000
expect_text out '2,500 jobs per million cycles'

# These threads are as slow, but they share nothing with the worker, not even a core.
cat > backups <<END
cores 4
routine handle 100
routine backup 1000000000
thread worker
  run handle
  done
thread archiver 3
  run backup
END
expect_exit 0 "$PROGRAM" run backups
expect_text out '10,000 jobs per million cycles'
