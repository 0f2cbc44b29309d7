// An experiment starts a fresh machine, lets it warm up, and counts the jobs that it then
// completes. If a queue was still filling or draining, or a pool of threads had yet to spread out,
// it can warm up further and count again.
import random
import ./agenda { Time }
import ./delays { Account }
import ./judging { Doubt, Judgment, Round }
import ./machine { Machine, Reading, Speedups, Usage }
import ./settling { Traffic }
import ./workloads { Workload }

// Like the limits on a workload, this keeps every clock within 64 bits, even in a check's longer
// runs.
pub const length_limit = 1_000_000_000_000

// Unless the user sets the length, an experiment waits for queues that settle within this much
// effort, as Machine.effort counts it, and this many cycles. Its last round can end four times as
// late, and that has to fit in a Time.
pub const settling_effort = 5_000_000
const settling_cycles = 100_000_000_000_000

// What an experiment does about a round whose rate may not last.
pub type OnDoubt =
  | warn                     // it reports that round, with warnings. This is for --cycles.
  | wait(effort_limit: Int)  // it may run more rounds, and is inconclusive if a doubt remains

// What all of a command's experiments share.
pub data Bench {
  workload: Workload,
  length: Int,  // how many effective cycles to measure
  seed: Int = 1,
  min_jobs: Int = 100,  // an experiment that completes fewer is inconclusive
  on_doubt: OnDoubt = :warn,
} where length >= 1, min_jobs >= 1

// What happened after the warm-up.
pub data Measurement {
  jobs: Int,
  elapsed: Int,                // cycles on the clock
  inserted: Int,               // how many of those were delays
  doubts: List<Doubt> = [],    // any of these makes the experiment inconclusive
  warnings: List<Doubt> = [],  // these don't
}

pub data Details {
  measurement: Measurement,
  usage: List<Usage>,       // for each routine
  accounts: List<Account>,  // for each thread
  laps: List<Int>,          // how often each thread got through its steps
  effort: Int,              // as Machine.effort counts it
}

pub data Deadlock { message: Text }

pub fn Measurement.effective(self) -> Int { @elapsed - @inserted }

pub fn doubts_in(measurements: [Measurement]) -> List<Doubt> {
  judging.once_each(measurements.flat_map(each => each.doubts))
}

pub fn warnings_in(measurements: [Measurement]) -> List<Doubt> {
  // None is lost, and none is made up.
  claim every doubt: Doubt {
    result.has(doubt) == measurements.any(each => each.warnings.has(doubt))
  }

  judging.once_each(measurements.flat_map(each => each.warnings))
}

// Returns jobs per million effective cycles, or none if the experiment is inconclusive.
pub fn Measurement.throughput(self, min_jobs: Int) -> F64? {
  claim (result is none) == (@jobs < min_jobs or @doubts.size > 0)
  claim if result is some(rate) {
    identical(rate, 1e6 * F64(@jobs) / F64(@elapsed - @inserted))
  }

  if @jobs < min_jobs or not @doubts.is_empty() { return none }
  1e6 * F64(@jobs) / F64(@effective())
}

// Returns none if any experiment is inconclusive.
pub fn mean_throughput(measurements: [Measurement], min_jobs: Int) -> F64? {
  var total = 0.0
  for measurement in measurements { total += try measurement.throughput(min_jobs) }
  total / F64(measurements.size)
}

// Experiments with the same trial number draw the same random numbers, so they differ only by their
// speedups.
pub fn Bench.observe(self, trial: Int, speedups: Speedups?) -> Details {
  // However much delay is inserted, just the length that was asked for is left after subtracting
  // it. That the clock got there through each thread's work and pauses is Timeline's claim.
  claim if succeeds {
    result.measurement.elapsed - result.measurement.inserted == @length
  }

  // With --cycles, nothing that's found makes it inconclusive. Without, nothing is only a warning.
  claim if succeeds {
    if @on_doubt == :warn {
      result.measurement.doubts.size == 0
    } else {
      result.measurement.warnings.size == 0
    }
  }

  seed = @seed_for(trial)
  var machine = Machine.new(@workload, seed, speedups)
  var warm_up = warm_up_length(@length, seed)
  loop {
    is_last_round = @has_waited_enough(machine.reading())
    round = run_round(edit machine, warm_up, @length)
    if machine.deadlock() is some(places) { fail @deadlock(speedups, places) }

    judgment = judging.judge(@workload, machine, round, @min_jobs)
    if is_last_round or not @should_wait(round, judgment) {
      return @details(round.measured, judgment.doubts())
    }

    // Over ever longer rounds, a steady drift stands out from chance.
    warm_up = machine.effective_time()
  }
}

pub fn Bench.seed_for(self, trial: Int) -> i128 { (i128(@seed) << 32) + trial }

fn Bench.has_waited_enough(self, so_far: Reading) -> Bool {
  :wait(effort_limit) = @on_doubt else return true
  so_far.effort >= effort_limit or so_far.clock - so_far.inserted >= settling_cycles
}

fn Bench.should_wait(self, round: Round, judgment: Judgment) -> Bool {
  @on_doubt is :wait(effort_limit) and judgment.is_worth_waiting(round.measured, effort_limit)
}

fn run_round(edit machine: Machine, warm_up: Int, length: Int) -> Round {
  proved require machine.is_sound()
  claim machine.is_sound() and result.measured.clock - result.measured.inserted == length

  warming = run_halves(edit machine, warm_up)
  start = machine.reading()
  machine.forget_lines()
  measuring = run_halves(edit machine, length)
  measured = machine.reading().since(start)
  Round { earlier_laps: start.laps, measured, stretches: warming + measuring }
}

fn run_halves(edit machine: Machine, cycles: Int) -> List<List<Traffic>> {
  proved require machine.is_sound()
  claim machine.is_sound() and machine.now() == (old machine).now() + cycles

  start = machine.effective_time()
  machine.run_until(Time(start + cycles / 2))
  first = machine.take_traffic()
  machine.run_until(Time(start + cycles))
  [first, machine.take_traffic()]
}

fn Bench.details(self, take measured: Reading, take doubts: List<Doubt>) -> Details {
  Reading { clock, inserted, jobs, effort, usage, accounts, laps } = take measured
  var measurement = Measurement { jobs, elapsed: clock, inserted }
  match @on_doubt {
    :warn => measurement.warnings = doubts
    :wait(_) => measurement.doubts = doubts
  }

  Details { measurement, usage, accounts, laps, effort }
}

fn Bench.deadlock(self, speedups: Speedups?, places: Str) -> Deadlock {
  cause = if speedups is some(tried) { " with {@describe(tried)}" } else { "" }
  Deadlock { message: "deadlock{cause}: {places}" }
}

pub fn Bench.measure(self, trial: Int, speedups: Speedups?) -> Measurement {
  @observe(trial, speedups).measurement
}

pub fn Bench.describe(self, speedups: Speedups) -> Text {
  var parts = List<Text>()
  for routine, percent in speedups.percents {
    if percent > 0 {
      parts.push("{@workload.routines[routine].name} sped up by {percent}%")
    }
  }

  parts.join(", ")
}

// It varies from trial to trial. Otherwise a program with fixed costs would have the same jobs cut
// off at the ends of each trial, and that error would never average out.
fn warm_up_length(length: Int, seed: i128) -> Int {
  var rng = random.stream(seed, workloads.thread_limit)  // No thread has this stream.
  rng.between(length / 4, length / 2)
}
