#!/bin/sh
# Tests that the built program, $PROGRAM, warns when --cycles shows a rate that may not last.
set -eu
. "$(dirname "$0")/helpers"

write_logger 8192
expect_exit 0 "$PROGRAM" run logger --cycles 2000000
expect_warning "queue lines hadn't settled"
diff - out <<END
2,000 jobs in 2,000,000 cycles: 1,000 jobs per million cycles

routine    calls     cycles   busy
handle     2,000  8,000,000  80.0%
write_log  1,600  2,000,000  20.0%
END

expect_exit 0 "$PROGRAM" profile logger --cycles 500000
expect_warning "queue lines hadn't settled"
expect_text out 'Optimize handle, which is also the busiest routine.'

expect_exit 0 "$PROGRAM" check logger handle 10 --cycles 500000
expect_warning "queue lines hadn't settled"
diff - out <<END
Throughput with handle sped up by 10%

predicted  +11.1% ±0.6  24 runs of 500,000 cycles, delaying the other threads
real       +11.1% ±0.1  8 runs of 5,000,000 cycles, with its costs lowered

Confirmed: they agree, within their margins of error.
END

# This queue only fills with the speedup.
cat > roomy <<END
cores 8
routine h 4000
routine w 500
queue q 1000000000
thread front 4
  run h
  push q
thread back
  pop q
  run w
  done
END
expect_exit 0 "$PROGRAM" experiment roomy h 60 --cycles 5000000
expect_warning "queue q hadn't settled"
diff - out <<END
Experiment: h sped up by 60%

cycles on the clock   35,000,000
less inserted delays  30,000,000
effective cycles       5,000,000

10,000 jobs in 5,000,000 cycles: 2,000 jobs per million cycles

thread    inserted  paused for  sat through blocked
front 1  7,500,000  22,500,000                    0
front 2  7,500,000  22,500,000                    0
front 3  7,500,000  22,500,000                    0
front 4  7,500,000  22,500,000                    0
back             0  30,000,000                    0
END

# The collector holds the lock for three quarters of the time, once its first call of mark has ended.
cat > collector <<END
cores 2
routine work 1000
routine mark 300000000
routine sweep 900000000
lock heap
thread worker
  acquire heap
  run work
  release heap
  done
thread collector
  run mark
  acquire heap
  run sweep
  release heap
END

expect_exit 1 "$PROGRAM" check collector work 50
diff /dev/null err
diff - out <<END
Throughput with work sped up by 50%

predicted  inconclusive  24 runs of 5,000,000,000 cycles, delaying the other threads
real       +100.0% ±0.1  8 runs of 50,000,000,000 cycles, with its costs lowered

Inconclusive: thread collector went through its steps fewer than 10 times. Try more --cycles.
END

expect_exit 0 "$PROGRAM" run collector --cycles 10000000
expect_warning 'thread collector went through its steps fewer than 10 times'
diff - out <<END
10,000 jobs in 10,000,000 cycles: 1,000 jobs per million cycles

routine   calls      cycles   busy
work     10,000  10,000,000  50.0%
mark          0  10,000,000  50.0%
sweep         0           0   0.0%
END

expect_exit 0 "$PROGRAM" run collector --cycles 24000000000
diff /dev/null err
diff - out <<END
6,000,000 jobs in 24,000,000,000 cycles: 250.0 jobs per million cycles

routine      calls          cycles   busy
sweep           20  18,000,000,000  60.0%
work     6,000,000   6,000,000,000  20.0%
mark            20   5,999,980,000  20.0%
END

# This adds a slow thread to the logger.
cat logger - > both <<END
routine tick 1000000000
thread reporter
  run tick
  push lines
END
expect_exit 0 "$PROGRAM" run both --cycles 2000000
expect_warning "queue lines hadn't settled, and thread reporter went through its steps fewer than 10 times"
diff - out <<END
2,000 jobs in 2,000,000 cycles: 1,000 jobs per million cycles

routine    calls     cycles   busy
handle     2,000  8,000,000  66.7%
write_log  1,600  2,000,000  16.7%
tick           0  2,000,000  16.7%
END

# The warning follows the report, and losing it doesn't change the exit code.
cat out err > expected
"$PROGRAM" run both --cycles 2000000 2>&1 | diff expected -
if [ -w /dev/full ]; then
  expect_exit 0 sh -c '"$0" run both --cycles 2000000 2> /dev/full' "$PROGRAM"

  expect_exit 4 sh -c '"$0" run both --cycles 2000000 > /dev/full' "$PROGRAM"
  if grep warning err; then exit 1; fi
fi

# However long the line gets, it names every queue.
cat > many <<END
cores 2
routine a 10
$(seq -f 'queue q%g 9999' 5000)
thread t
  run a
  done
  $(seq -f 'push q%g' 5000)
thread u
  run a
  run a
  $(seq -f 'pop q%g' 5000)
END
expect_exit 0 "$PROGRAM" run many --cycles 1000
expect_warning "queues q$(seq -s ', q' 5000) hadn't settled"
