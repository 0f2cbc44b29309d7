// An experiment starts a fresh machine, lets it warm up, and counts the jobs that it then
// completes.
import random
import ./agenda { Time }
import ./machine { Machine, Usage }
import ./workloads { Workload }

// Like the limits on a workload, this keeps every clock within 64 bits.
pub const length_limit = 1_000_000_000_000

// What all of a command's experiments share.
pub data Bench {
  workload: Workload,
  length: Int,  // how many cycles to measure
  seed: Int,
} where length >= 1

// What happened after the warm-up.
pub data Measurement { jobs: Int, cycles: Int, usage: List<Usage> }

pub data Deadlock { message: Text }

// Experiments with the same trial number draw the same random numbers.
pub fn Bench.measure(self, trial: Int) -> Measurement {
  seed = (i128(@seed) << 32) + trial
  var machine = Machine.new(@workload, seed)
  warm_up = warm_up_length(@length, seed)
  machine.run_until(Time(warm_up))
  start = machine.reading()
  machine.run_until(Time(warm_up + @length))
  if machine.deadlock() is some(places) { fail Deadlock { message: "deadlock: {places}" } }

  end = machine.reading()
  Measurement {
    jobs: end.jobs - start.jobs,
    cycles: end.clock - start.clock,
    usage: List.filled_by(end.usage.size, i => Usage {
      calls: end.usage[i].calls - start.usage[i].calls,
      cycles: end.usage[i].cycles - start.usage[i].cycles,
    }),
  }
}

// It varies from trial to trial. Otherwise a program with fixed costs would have the same jobs cut
// off at the ends of each trial, and that error would never average out.
fn warm_up_length(length: Int, seed: i128) -> Int {
  var rng = random.stream(seed, workloads.thread_limit)  // No thread has this stream.
  rng.between(length / 4, length / 2)
}

// Returns jobs per million cycles.
pub fn Measurement.throughput(self) -> F64 { 1e6 * F64(@jobs) / F64(@cycles) }

const ample_jobs = 4000
const ample_jobs_per_thread = 40
const ample_calls_per_routine = 100
const affordable_calls = 1_000_000

// Tries 1, 2, 5, 10, 20 cycles and so on, until an experiment sees plenty of jobs and plenty of
// calls of even the rarest routine, or until a longer one would take too long to simulate.
pub fn choose_length(workload: Workload, seed: Int) -> Int {
  wanted_jobs = max(ample_jobs, ample_jobs_per_thread * workload.thread_count())
  called = workload.called_routines()
  var bench = Bench { workload, length: 1, seed }
  for exponent in 0..length_limit.ilog10() {
    for digit in [1, 2, 5] {
      bench.length = digit * 10.pow(exponent)
      pilot = bench.measure(0)
      is_ample = pilot.jobs >= wanted_jobs
        and called.all(routine => pilot.usage[Int(routine)].calls >= ample_calls_per_routine)
      if is_ample or pilot.usage.sum(usage => usage.calls) >= affordable_calls {
        return bench.length
      }
    }
  }

  length_limit
}
