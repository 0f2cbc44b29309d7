#!/bin/sh
# Tests the built program, $PROGRAM, on queues that take a long time to fill.
set -eu
. "$(dirname "$0")/helpers"

# Writes a program with a queue of the given capacity. Its workers could do 1,000 jobs per million
# cycles, but its logger can only keep up with 800.
write_logger() {
  printf 'cores 8\nroutine handle 4000\nroutine write_log 1250\nqueue lines %s\n' "$1" > logger
  printf 'thread worker 4\nrun handle\npush lines\ndone\n' >> logger
  printf 'thread logger\npop lines\nrun write_log\n' >> logger
}

for capacity in 1024 2048 4096 8192; do
  write_logger $capacity
  expect_exit 0 "$PROGRAM" profile logger
  expect_text out 'Optimize write_log, even though handle is the busiest routine.'
  expect_text out 'Baseline: 800.0 jobs per million cycles'
  expect_text out 'write_log  23.8%       +25.0%       +25.0%       +25.0%'
  expect_text out 'handle     76.2%         0.0%         0.0%         0.0%'
done

expect_exit 0 "$PROGRAM" check logger handle 10
expect_text out 'predicted  0.0%'

expect_exit 0 "$PROGRAM" check logger write_log 10
expect_text out 'predicted  +11.1%'

expect_exit 0 "$PROGRAM" run logger --cycles 1000000000
diff - out <<END
800,000 jobs in 1,000,000,000 cycles: 800.0 jobs per million cycles

routine      calls         cycles   busy
handle     800,000  3,200,000,000  76.2%
write_log  800,000  1,000,000,000  23.8%
END

# Until the queue is full, the producers take more than their share of the cores.
printf 'cores 2\nroutine produce 90..110\nroutine consume 290..310\nqueue q 10000\n' > shared
printf 'thread producer 2\nrun produce\npush q\n' >> shared
printf 'thread consumer 2\npop q\nrun consume\ndone\n' >> shared
expect_exit 0 "$PROGRAM" profile shared
expect_text out 'Baseline: 5,000 jobs per million cycles'

expect_exit 0 "$PROGRAM" check shared consume 90
expect_text out 'predicted  +207.7%'

# This queue would take years to fill. The exit codes are those for too few jobs.
write_logger 9223372036854775807
expect_exit 0 "$PROGRAM" profile logger
expect_text out "Inconclusive: queue lines hadn't settled."

expect_exit 1 "$PROGRAM" check logger handle 10
expect_text out "Inconclusive: queue lines hadn't settled."

expect_exit 0 "$PROGRAM" run logger
expect_text out "inconclusive (queue lines hadn't settled)"

# One queue fills and halves the rate, so this length no longer sees 4,000 jobs. But the other never
# settles, so the search for a length gives up.
printf 'cores 3\nroutine a 10\nroutine b 20\nroutine c 40\nqueue q 9000\nqueue r 1000000000\n' > two
printf 'thread first\nrun a\npush q\ndone\nthread second\npop q\nrun b\npush r\n' >> two
printf 'thread third\npop r\nrun c\n' >> two
expect_exit 0 "$PROGRAM" run two
expect_text out "2,500 jobs in 50,000 cycles: inconclusive (queue r hadn't settled)"

# This one gets full just within the limit, after 4,950,000 calls.
write_logger 550000
expect_exit 0 "$PROGRAM" run logger
expect_text out '800.0 jobs per million cycles'

# With the highest costs, it's the cycles that run out, and no clock may overflow on the way.
printf 'cores 1\nroutine a 1000000000\nqueue q 1000000000\n' > costly
printf 'thread producer 2\nrun a\npush q\ndone\nthread consumer\npop q\nrun a\n' >> costly
expect_exit 1 "$PROGRAM" check costly a 1
expect_text out "Inconclusive: queue q hadn't settled."

# Tasks come in twice as fast as they're finished, and a poller keeps putting them back.
write_poller() {
  printf 'cores 4\nroutine accept 100000\nroutine poll 100\nroutine finish 200000\n' > poller
  printf 'queue tasks %s\nthread acceptor\nrun accept\npush tasks\ndone\n' "$1" >> poller
  printf 'thread poller\npop tasks\nrun poll\npush tasks\n' >> poller
  printf 'thread finisher\npop tasks\nrun finish\n' >> poller
}

write_poller 2000
expect_exit 0 "$PROGRAM" run poller
expect_text out '5.000 jobs per million cycles'
expect_exit 0 "$PROGRAM" experiment poller accept 30
expect_text out '5.000 jobs per million cycles'
expect_exit 0 "$PROGRAM" experiment poller finish 30
expect_text out '7.143 jobs per million cycles'

# This queue would take 20 million calls to fill.
write_poller 10000
expect_exit 1 "$PROGRAM" plan poller 40 accept 30 --limit 0
echo "Inconclusive: queue tasks hadn't settled." | diff - out
