#!/bin/sh
# Tests the built program, $PROGRAM, on queues that take a long time to fill.
set -eu
. "$(dirname "$0")/helpers"

for capacity in 1024 2048 4096 8192; do
  write_logger $capacity
  expect_exit 0 "$PROGRAM" profile logger
  expect_text out 'Optimize write_log, even though handle is the busiest routine.'
  expect_text out 'Baseline: 800.0 jobs per million cycles'
  expect_text out 'write_log  23.8%       +25.0%       +25.0%       +25.0%'
  expect_text out 'handle     76.2%         0.0%         0.0%         0.0%'
done

expect_exit 0 "$PROGRAM" check logger handle 10
expect_text out 'predicted  0.0%'

expect_exit 0 "$PROGRAM" check logger write_log 10
expect_text out 'predicted  +11.1%'

expect_exit 0 "$PROGRAM" run logger --cycles 1000000000
diff - out <<END
800,000 jobs in 1,000,000,000 cycles: 800.0 jobs per million cycles

routine      calls         cycles   busy
handle     800,000  3,200,000,000  76.2%
write_log  800,000  1,000,000,000  23.8%
END

# Until the queue is full, the producers take more than their share of the cores.
cat > shared <<END
cores 2
routine produce 90..110
routine consume 290..310
queue q 10000
thread producer 2
  run produce
  push q
thread consumer 2
  pop q
  run consume
  done
END
expect_exit 0 "$PROGRAM" profile shared
expect_text out 'Baseline: 5,000 jobs per million cycles'

expect_exit 0 "$PROGRAM" check shared consume 90
expect_text out 'predicted  +207.7%'

# This queue would take years to fill. The exit codes are those for too few jobs.
write_logger 9223372036854775807
expect_exit 0 "$PROGRAM" profile logger
expect_text out "Inconclusive: queue lines hadn't settled."

expect_exit 1 "$PROGRAM" check logger handle 10
expect_text out "Inconclusive: queue lines hadn't settled."

expect_exit 0 "$PROGRAM" run logger
expect_text out "inconclusive (queue lines hadn't settled)"

# One queue fills and halves the rate, so this length no longer sees 4,000 jobs. But the other never
# settles, so the search for a length gives up.
cat > two <<END
cores 3
routine a 10
routine b 20
routine c 40
queue q 9000
queue r 1000000000
thread first
  run a
  push q
  done
thread second
  pop q
  run b
  push r
thread third
  pop r
  run c
END
expect_exit 0 "$PROGRAM" run two
expect_text out "2,500 jobs in 50,000 cycles: inconclusive (queue r hadn't settled)"

# This one gets full just within the limit, after 4,950,000 calls.
write_logger 550000
expect_exit 0 "$PROGRAM" run logger
expect_text out '800.0 jobs per million cycles'

# With the highest costs, it's the cycles that run out, and no clock may overflow on the way.
cat > costly <<END
cores 1
routine a 1000000000
queue q 1000000000
thread producer 2
  run a
  push q
  done
thread consumer
  pop q
  run a
END
expect_exit 1 "$PROGRAM" check costly a 1
expect_text out "Inconclusive: queue q hadn't settled."

# Tasks come in twice as fast as they're finished, and a poller keeps putting them back.
write_poller() {
  capacity=$1
  cat > poller <<END
cores 4
routine accept 100000
routine poll 100
routine finish 200000
queue tasks $capacity
thread acceptor
  run accept
  push tasks
  done
thread poller
  pop tasks
  run poll
  push tasks
thread finisher
  pop tasks
  run finish
END
}

write_poller 2000
expect_exit 0 "$PROGRAM" run poller
expect_text out '5.000 jobs per million cycles'
expect_exit 0 "$PROGRAM" experiment poller accept 30
expect_text out '5.000 jobs per million cycles'
expect_exit 0 "$PROGRAM" experiment poller finish 30
expect_text out '7.143 jobs per million cycles'

# This queue would take 20 million calls to fill.
write_poller 10000
expect_exit 1 "$PROGRAM" plan poller 40 accept 30 --limit 0
echo "Inconclusive: queue tasks hadn't settled." | diff - out
