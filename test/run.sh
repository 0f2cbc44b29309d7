#!/bin/sh
# Tests the output and exit codes of the built program, $PROGRAM. It runs in an empty folder.
set -eu
. "$(dirname "$0")/helpers"

examples=$(dirname "$0")/../examples

expect_exit 0 "$PROGRAM" run "$examples/thumbnails.txt"
expect_text out 'jobs per million cycles'

expect_exit 0 "$PROGRAM" profile "$examples/weather.txt"
expect_text out 'Optimize simulate_ocean, even though simulate_air is the busiest routine.'

# This is the first example in README.md.
expect_exit 0 "$PROGRAM" profile "$examples/thumbnails.txt"
expect_text out 'Optimize update_index, even though resize is the busiest routine.'
expect_text out 'update_index  14.6%       +28.8%       +44.1%       +56.6%          216'

# Experiments run on several real threads, and that mustn't show in the report.
mv out first
expect_exit 0 "$PROGRAM" profile "$examples/thumbnails.txt"
diff first out

expect_exit 0 "$PROGRAM" check "$examples/thumbnails.txt" update_index 30
expect_text out Confirmed

# The most threads, the highest cost and the largest speedup, for a tenth of the longest length.
cat > largest <<END
cores 4096
routine a 1000000000
thread t 4096
  run a
  done
END
expect_exit 0 "$PROGRAM" experiment largest a 99 --cycles 100000000000
expect_text out '40,960,000 jobs in 100,000,000,000 cycles'

# The most threads and the longest sleep, for the longest length.
cat > sleepiest <<END
cores 4096
routine a 1000000000
thread t 4096
  run a
  sleep 1000000000
  done
END
expect_exit 0 "$PROGRAM" experiment sleepiest a 75 --cycles 1000000000000
expect_text out '3,276,800 jobs in 1,000,000,000,000 cycles'

# Enough jobs would take hours to simulate, so the search for a length has to give up.
cat > rare <<END
cores 2
routine spin 1
routine job 1000000000
thread a
  run spin
thread b
  run job
  done
END
expect_exit 0 "$PROGRAM" profile rare
expect_text out 'Inconclusive: 48 experiments completed fewer than 100 jobs.'

# Whatever is printed, losing it is reported in the same way.
expect_lost() {
  expect_exit 4 sh -c '"$@" > /dev/full' sh "$PROGRAM" "$@"
  echo 'whatif: the output is incomplete: "standard output": the disk is full' | diff - err
}

if [ -w /dev/full ]; then
  for command in profile run; do expect_lost $command "$examples/weather.txt"; done
  for command in experiment check; do expect_lost $command "$examples/weather.txt" draw_map 50; done
  for gain in 5 900; do expect_lost plan "$examples/weather.txt" $gain --cycles 2000000; done
  for command in '' profile run experiment check plan; do
    expect_lost $command --help
    expect_lost $command -h
    expect_lost help $command
  done
fi

expect_exit 2 "$PROGRAM" run missing
expect_text err 'no such file or folder'

expect_exit 0 "$PROGRAM" --help
expect_text out usage
expect_text out 'check FILE ROUTINE PERCENT [ROUTINE PERCENT...]'
expect_text out 'plan FILE GAIN [ROUTINE LIMIT...]'
expect_text out '--limit N'
