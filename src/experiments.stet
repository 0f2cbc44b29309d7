// An experiment starts a fresh machine, lets it warm up, and counts the jobs that it then
// completes. If a queue was still filling or draining, or a pool of threads had yet to spread out,
// it can warm up further and count again.
import random
import ./agenda { Time }
import ./circuits { Circuit }
import ./delays { Account }
import ./machine { Machine, Reading, Speedups, Usage }
import ./pools { Pool }
import ./settling { Traffic }
import ./workloads { GroupId, QueueId, Workload }

// Like the limits on a workload, this keeps every clock within 64 bits, even in a check's longer
// runs.
pub const length_limit = 1_000_000_000_000

// Unless the user sets the length, an experiment waits for queues that settle within this much
// effort, as Machine.effort counts it, and this many cycles. Its last round can end four times as
// late, and that has to fit in a Time.
pub const settling_effort = 5_000_000
const settling_cycles = 100_000_000_000_000

// With fewer laps of a thread, the trials all see much the same part of what it does, so they can
// agree on a wrong rate. With 10, each can start anywhere in a lap.
pub const min_laps = 10

// What an experiment does about a round whose rate may not last.
pub type OnDoubt =
  | warn                     // it reports that round, with warnings. This is for --cycles.
  | wait(effort_limit: Int)  // it may run more rounds, and is inconclusive if a doubt remains

// What all of a command's experiments share.
pub data Bench {
  workload: Workload,
  length: Int,  // how many effective cycles to measure
  seed: Int = 1,
  min_jobs: Int = 100,  // an experiment that completes fewer is inconclusive
  on_doubt: OnDoubt = :warn,
} where length >= 1, min_jobs >= 1

// A reason why a rate may not be one that the program sustains.
pub type Doubt =
  | unsettled(QueueId)     // it was still filling or draining in the experiment's last round
  | too_few_laps(GroupId)  // one of its threads was too slow for the experiment's length
  | bunched(GroupId)       // its threads work in batches, and had had too few laps to spread out

// What happened after the warm-up.
pub data Measurement {
  jobs: Int,
  elapsed: Int,                // cycles on the clock
  inserted: Int,               // how many of those were delays
  doubts: List<Doubt> = [],    // any of these makes the experiment inconclusive
  warnings: List<Doubt> = [],  // these don't
}

pub data Details {
  measurement: Measurement,
  usage: List<Usage>,       // for each routine
  accounts: List<Account>,  // for each thread
  laps: List<Int>,          // how often each thread got through its steps
  effort: Int,              // as Machine.effort counts it
}

pub data Deadlock { message: Text }

pub fn Measurement.effective(self) -> Int { @elapsed - @inserted }

pub fn doubts_in(measurements: [Measurement]) -> List<Doubt> {
  once_each(measurements.flat_map(each => each.doubts))
}

pub fn warnings_in(measurements: [Measurement]) -> List<Doubt> {
  // None is lost, and none is made up.
  claim every doubt: Doubt {
    result.has(doubt) == measurements.any(each => each.warnings.has(doubt))
  }

  once_each(measurements.flat_map(each => each.warnings))
}

// Lists queues and then threads, in the file's order.
pub fn once_each(doubts: [Doubt]) -> List<Doubt> {
  Set.of(doubts).keys().sorted_by(doubt => match doubt {
    :unsettled(queue) => (0, Int(queue))
    :too_few_laps(group) => (1, Int(group))
    :bunched(group) => (2, Int(group))
  })
}

// Returns jobs per million effective cycles, or none if the experiment is inconclusive.
pub fn Measurement.throughput(self, min_jobs: Int) -> F64? {
  claim (result is none) == (@jobs < min_jobs or @doubts.size > 0)
  claim if result is some(rate) {
    identical(rate, 1e6 * F64(@jobs) / F64(@elapsed - @inserted))
  }

  if @jobs < min_jobs or not @doubts.is_empty() { return none }
  1e6 * F64(@jobs) / F64(@effective())
}

// Returns none if any experiment is inconclusive.
pub fn mean_throughput(measurements: [Measurement], min_jobs: Int) -> F64? {
  var total = 0.0
  for measurement in measurements { total += try measurement.throughput(min_jobs) }
  total / F64(measurements.size)
}

// Experiments with the same trial number draw the same random numbers, so they differ only by their
// speedups.
pub fn Bench.observe(self, trial: Int, speedups: Speedups?) -> Details {
  // However much delay is inserted, just the length that was asked for is left after subtracting
  // it. That the clock got there through each thread's work and pauses is Timeline's claim.
  claim if succeeds {
    result.measurement.elapsed - result.measurement.inserted == @length
  }

  // With --cycles, nothing that's found makes it inconclusive. Without, nothing is only a warning.
  claim if succeeds {
    if @on_doubt == :warn {
      result.measurement.doubts.size == 0
    } else {
      result.measurement.warnings.size == 0
    }
  }

  seed = @seed_for(trial)
  var machine = Machine.new(@workload, seed, speedups)
  var warm_up = warm_up_length(@length, seed)
  loop {
    is_last_round = @has_waited_enough(machine.reading())
    warming = run_halves(edit machine, warm_up)
    start = machine.reading()
    machine.forget_lines()
    measuring = run_halves(edit machine, @length)
    if machine.deadlock() is some(places) {
      cause = if speedups is some(tried) { " with {@describe(tried)}" } else { "" }
      fail Deadlock { message: "deadlock{cause}: {places}" }
    }

    unsettled = @unsettled_queues(machine.circuits.all, warming + measuring)
    var details = difference(start, machine.reading())
    bunches = @bunches(machine, start, details)
    if is_last_round or (unsettled.is_empty() and not @is_worth_waiting(bunches, details)) {
      bunched = bunches.flat_map(bunch => bunch.pool.members.map(each => Doubt.bunched(each.group)))
      found = unsettled + @slow_threads(details) + once_each(bunched)
      if @on_doubt == :warn {
        details.measurement.warnings = found
      } else {
        details.measurement.doubts = found
      }

      return details
    }

    // Over ever longer rounds, a steady drift stands out from chance.
    warm_up = machine.effective_time()
  }
}

pub fn Bench.seed_for(self, trial: Int) -> i128 { (i128(@seed) << 32) + trial }

fn Bench.has_waited_enough(self, so_far: Reading) -> Bool {
  :wait(effort_limit) = @on_doubt else return true
  so_far.effort >= effort_limit or so_far.clock - so_far.inserted >= settling_cycles
}

fn run_halves(edit machine: Machine, cycles: Int) -> List<List<Traffic>> {
  proved require machine.is_sound()
  claim machine.is_sound() and machine.now() == (old machine).now() + cycles

  start = machine.effective_time()
  machine.run_until(Time(start + cycles / 2))
  first = machine.take_traffic()
  machine.run_until(Time(start + cycles))
  [first, machine.take_traffic()]
}

// The stretches have to include the warm-up's, or a queue that got full partway through the
// measurement would pass, and so would another queue that this had only just set moving.
fn Bench.unsettled_queues(self, circuits: [Circuit], stretches: [List<Traffic>]) -> List<Doubt> {
  var unsettled = Set<QueueId>()
  for i in 0..@workload.queues.size {
    if not settling.has_settled(stretches.map(stretch => stretch[i])) {
      unsettled.add(QueueId.at(@workload.queues, i))
    }
  }

  for i, circuit in circuits {
    // Where one queue is plainly the cause, the others aren't named.
    if circuit.queues.any(queue => unsettled.has(queue)) { continue }
    if not settling.has_settled(stretches.map(stretch => stretch[@workload.queues.size + i])) {
      unsettled.extend(circuit.queues)
    }
  }

  once_each(unsettled.map(queue => Doubt.unsettled(queue)))
}

// Too few jobs are reason enough, and are left to speak for themselves.
fn Bench.slow_threads(self, details: Details) -> List<Doubt> {
  if details.measurement.jobs < @min_jobs { return [] }
  @groups_short_of(min_laps, details).map(group => Doubt.too_few_laps(group))
}

// A pool that hadn't spread out by the start of a measurement.
data Bunch { pool: Pool, needed_laps: Int }

fn Bench.bunches(self, machine: Machine, start: Reading, details: Details) -> List<Bunch> {
  if details.measurement.jobs < @min_jobs { return [] }
  pools.find(@workload)
    .map(pool => Bunch { pool, needed_laps: pool.laps_to_spread(machine.longest_line(pool.step)) })
    .filter(bunch => bunch.pool.laps_among(start.laps) < bunch.needed_laps)
}

// The measurement shows what a lap costs, so there's no need to wait until the limit to find out.
fn Bench.is_worth_waiting(self, bunches: [Bunch], details: Details) -> Bool {
  :wait(effort_limit) = @on_doubt else return false
  not bunches.is_empty() and bunches.all(bunch => {
    i128(bunch.needed_laps) * details.effort
      <= i128(effort_limit) * bunch.pool.laps_among(details.laps)
  })
}

// Returns the groups that could affect the throughput, and have a thread with fewer laps than this.
pub fn Bench.groups_short_of(self, laps: Int, details: Details) -> List<GroupId> {
  influential = @workload.influential_groups()
  var short = Set<GroupId>()
  for thread, group in @workload.thread_groups() {
    if details.laps[thread] < laps and influential.has(group) { short.add(group) }
  }

  short.keys()
}

pub fn Bench.measure(self, trial: Int, speedups: Speedups?) -> Measurement {
  @observe(trial, speedups).measurement
}

pub fn Bench.describe(self, speedups: Speedups) -> Text {
  var parts = List<Text>()
  for routine, percent in speedups.percents {
    if percent > 0 {
      parts.push("{@workload.routines[routine].name} sped up by {percent}%")
    }
  }

  parts.join(", ")
}

fn difference(start: Reading, end: Reading) -> Details {
  claim result.measurement.elapsed == end.clock - start.clock
  claim result.measurement.inserted == end.inserted - start.inserted

  Details {
    measurement: Measurement {
      jobs: end.jobs - start.jobs,
      elapsed: end.clock - start.clock,
      inserted: end.inserted - start.inserted,
    },
    usage: List.filled_by(end.usage.size, i => Usage {
      calls: end.usage[i].calls - start.usage[i].calls,
      cycles: end.usage[i].cycles - start.usage[i].cycles,
    }),
    accounts: List.filled_by(end.accounts.size, i => Account {
      ..end.accounts[i],
      own: end.accounts[i].own - start.accounts[i].own,
      paused: end.accounts[i].paused - start.accounts[i].paused,
      sat_through: end.accounts[i].sat_through - start.accounts[i].sat_through,
    }),
    laps: List.filled_by(end.laps.size, i => end.laps[i] - start.laps[i]),
    effort: end.effort - start.effort,
  }
}

// It varies from trial to trial. Otherwise a program with fixed costs would have the same jobs cut
// off at the ends of each trial, and that error would never average out.
fn warm_up_length(length: Int, seed: i128) -> Int {
  var rng = random.stream(seed, workloads.thread_limit)  // No thread has this stream.
  rng.between(length / 4, length / 2)
}
