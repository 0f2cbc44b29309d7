#!/bin/sh
# Tests the built program, $PROGRAM, on threads that are too slow for any affordable experiment.
set -eu
. "$(dirname "$0")/helpers"

# The janitor holds the lock for three quarters of the time, so the program sustains 2,500 jobs per
# million cycles. But until the janitor first wakes, it does 10,000.
printf 'cores 4\nroutine parse 30..50\nroutine insert 50..70\n' > janitor
printf 'routine sleep 300000000\nroutine compact 900000000\nlock db\n' >> janitor
printf 'thread worker\nrun parse\nacquire db\nrun insert\nrelease db\ndone\n' >> janitor
printf 'thread janitor\nrun sleep\nacquire db\nrun compact\nrelease db\n' >> janitor
reason='thread janitor went through its steps fewer than 10 times'

expect_exit 0 "$PROGRAM" run janitor
expect_text out "inconclusive ($reason)"

expect_exit 0 "$PROGRAM" experiment janitor compact 50
expect_text out "inconclusive ($reason)"

expect_exit 0 "$PROGRAM" profile janitor
expect_text out "Inconclusive: $reason. Try more --cycles."

expect_exit 1 "$PROGRAM" check janitor compact 50
expect_text out "Inconclusive: $reason. Try more --cycles."

expect_exit 0 "$PROGRAM" run janitor --cycles 12000000000
expect_text out '2,500 jobs per million cycles'

# These threads are as slow, but they share nothing with the worker, not even a core.
printf 'cores 4\nroutine handle 100\nroutine backup 1000000000\n' > backups
printf 'thread worker\nrun handle\ndone\nthread archiver 3\nrun backup\n' >> backups
expect_exit 0 "$PROGRAM" run backups
expect_text out '10,000 jobs per million cycles'
