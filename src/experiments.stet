// An experiment starts a fresh machine, lets it warm up, and counts the jobs that it then
// completes.
import random
import ./agenda { Time }
import ./delays { Account }
import ./machine { Machine, Reading, Speedup, Usage }
import ./workloads { Workload }

// Like the limits on a workload, this keeps every clock within 64 bits, even in a check's longer
// runs.
pub const length_limit = 1_000_000_000_000

// What all of a command's experiments share.
pub data Bench {
  workload: Workload,
  length: Int,  // how many effective cycles to measure
  seed: Int = 1,
  min_jobs: Int = 100,  // an experiment that completes fewer is inconclusive
} where length >= 1, min_jobs >= 1

// What happened after the warm-up.
pub data Measurement {
  jobs: Int,
  elapsed: Int,   // cycles on the clock
  inserted: Int,  // how many of those were delays
}

pub data Details { measurement: Measurement, usage: List<Usage>, accounts: List<Account> }

pub data Deadlock { message: Text }

pub fn Measurement.effective(self) -> Int { @elapsed - @inserted }

// Returns jobs per million effective cycles, or none if the experiment is inconclusive.
pub fn Measurement.throughput(self, min_jobs: Int) -> F64? {
  claim (result is none) == (@jobs < min_jobs)
  claim if result is some(rate) {
    identical(rate, 1e6 * F64(@jobs) / F64(@elapsed - @inserted))
  }

  if @jobs < min_jobs { none } else { 1e6 * F64(@jobs) / F64(@effective()) }
}

// Experiments with the same trial number draw the same random numbers, so they differ only by their
// speedups.
pub fn Bench.observe(self, trial: Int, speedup: Speedup?) -> Details {
  // However much delay is inserted, just the length that was asked for is left after subtracting
  // it.
  claim if succeeds {
    result.measurement.elapsed - result.measurement.inserted == @length
  }

  seed = (i128(@seed) << 32) + trial
  var machine = Machine.new(@workload, seed, speedup)
  warm_up = warm_up_length(@length, seed)
  machine.run_until(Time(warm_up))
  start = machine.reading()
  machine.run_until(Time(warm_up + @length))
  if machine.deadlock() is some(places) {
    cause = if speedup is some(tried) { " with {@describe(tried)}" } else { "" }
    fail Deadlock { message: "deadlock{cause}: {places}" }
  }

  difference(start, machine.reading())
}

pub fn Bench.measure(self, trial: Int, speedup: Speedup?) -> Measurement {
  @observe(trial, speedup).measurement
}

pub fn Bench.describe(self, speedup: Speedup) -> Text {
  "{@workload.routines[speedup.routine].name} sped up by {speedup.percent}%"
}

fn difference(start: Reading, end: Reading) -> Details {
  Details {
    measurement: Measurement {
      jobs: end.jobs - start.jobs,
      elapsed: end.clock - start.clock,
      inserted: end.inserted - start.inserted,
    },
    usage: List.filled_by(end.usage.size, i => Usage {
      calls: end.usage[i].calls - start.usage[i].calls,
      cycles: end.usage[i].cycles - start.usage[i].cycles,
    }),
    accounts: List.filled_by(end.accounts.size, i => Account {
      ..end.accounts[i],
      own: end.accounts[i].own - start.accounts[i].own,
      paused: end.accounts[i].paused - start.accounts[i].paused,
      sat_through: end.accounts[i].sat_through - start.accounts[i].sat_through,
    }),
  }
}

// It varies from trial to trial. Otherwise a program with fixed costs would have the same jobs cut
// off at the ends of each trial, and that error would never average out.
fn warm_up_length(length: Int, seed: i128) -> Int {
  var rng = random.stream(seed, workloads.thread_limit)  // No thread has this stream.
  rng.between(length / 4, length / 2)
}

const ample_jobs = 4000
const ample_jobs_per_thread = 40
const ample_calls_per_routine = 100
const affordable_calls = 1_000_000

// Tries 1, 2, 5, 10, 20 cycles and so on, until an experiment sees plenty of jobs and plenty of
// calls of even the rarest routine, or until a longer one would take too long to simulate.
pub fn choose_length(workload: Workload, seed: Int, min_jobs: Int) -> Int {
  wanted_jobs = max(ample_jobs, ample_jobs_per_thread * workload.thread_count())
  called = workload.called_routines()
  var bench = Bench { workload, length: 1, seed }
  for exponent in 0..length_limit.ilog10() {
    for digit in [1, 2, 5] {
      bench.length = digit * 10.pow(exponent)
      pilot = bench.observe(0, none)
      is_ample = pilot.measurement.jobs >= wanted_jobs
        and pilot.measurement.jobs / 2 >= min_jobs
        and called.all(routine => pilot.usage[Int(routine)].calls >= ample_calls_per_routine)
      if is_ample or pilot.usage.sum(usage => usage.calls) >= affordable_calls {
        return bench.length
      }
    }
  }

  length_limit
}
