#!/bin/sh
# Tests the plans of the built program, $PROGRAM.
set -eu
. "$(dirname "$0")/helpers"

# This is the example in README.md.
video=$(dirname "$0")/../examples/video.txt
expect_exit 0 "$PROGRAM" profile "$video"
expect_text out 'No routine, sped up alone,'

expect_exit 0 "$PROGRAM" plan "$video" 40
diff - out <<END
To gain 40%, speed up 3 routines.

routine  speedup  gain without it
decode       30%             0.0%
filter       30%             0.0%
encode       30%             0.0%

Baseline: 1,000 jobs per million cycles
Planned: 1,429 jobs per million cycles, +42.9% ±0.1
Pairs for check: decode 30 filter 30 encode 30
END

expect_exit 0 "$PROGRAM" check "$video" decode 30 filter 30 encode 30
expect_text out 'predicted  +42.9% ±0.1'

expect_exit 1 "$PROGRAM" plan "$video" 40 decode 20 --limit 50
echo 'No plan found: with every routine at its limit, the gain is +25.0% ±0.1.' | diff - out

# The queue only fills once the search has lowered `use`, and it never gets full.
cat > roomy <<END
cores 2
routine make 20
routine use 20
queue q 1000000000
thread producer
  run make
  push q
  done
thread consumer
  pop q
  run use
END
expect_exit 1 "$PROGRAM" plan roomy 20
echo "Inconclusive: queue q hadn't settled." | diff - out
diff /dev/null err

# The most threads and the highest costs, with every routine inserting delays at once.
cat > largest <<END
cores 4096
routine a 1000000000
routine b 1000000000
thread t 4096
  run a
  run b
  done
END
expect_exit 0 "$PROGRAM" experiment largest a 99 b 99 --cycles 100000000000
expect_text out '20,480,000 jobs in 100,000,000,000 cycles'
expect_exit 0 "$PROGRAM" plan largest 899 --cycles 2000000000
expect_text out 'Pairs for check: a 90 b 90'
