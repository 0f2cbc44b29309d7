// Chooses how long a program's experiments are, when there's no --cycles to say.
import ./agenda { Time }
import ./checks
import ./experiments { Bench, Details, length_limit, settling_effort }
import ./judging { groups_short_of, min_laps }
import ./machine { Machine }
import ./workloads { Workload }

const ample_jobs = 4000
const ample_jobs_per_thread = 40
const ample_laps = 40
const ample_calls_per_routine = 100

// How much one experiment can afford to simulate.
pub data Budget {
  calls: Int = 1_000_000,  // the search gives up at this many
  // As Machine.effort counts it. From here on, the search looks for a queue that doesn't settle,
  // and a burst is cut down to this.
  effort: Int = affordable_effort,
}

const affordable_effort = 1_000_000

// Why the search stops at a length. A pilot is an experiment of that length, with just one round.
type Stop =
  | ample(pilot: Details)
  | gave_up(pilot: Details)
  | burst(affordable_length: Int)
  | at_limit

// Tries 1, 2, 5, 10, 20 cycles and so on, until there's a reason to stop.
pub fn choose(workload: Workload, seed: Int, min_jobs: Int, budget: Budget = Budget {}) -> Int {
  var bench = Bench { workload, length: 1, seed, min_jobs, on_doubt: :warn }
  loop {
    if reason_to_stop(bench, budget) is some(stop) { return final_length(bench, stop, budget) }
    bench.length = round_length(bench.length + 1)
  }
}

fn reason_to_stop(bench: Bench, budget: Budget) -> Stop? {
  if bench.length >= length_limit { return :at_limit }
  if length_for_burst(bench, 1, budget) is some(shorter) { return :burst(shorter) }

  // Jobs may come far more slowly once the queues have settled. Waiting for that is costly, so it's
  // only done for a length that looks ample without it, or is costly anyway.
  pilot = bench.observe(0, none)
  if not is_ample(bench, pilot) and not is_costly(pilot, budget) { return none }

  waited = Bench { ..bench, on_doubt: :wait(settling_effort) }.observe(0, none)
  if is_ample(bench, waited) { return :ample(pilot) }
  if should_give_up(waited, budget) { return :gave_up(pilot) }
  none
}

fn final_length(bench: Bench, stop: Stop, budget: Budget) -> Int {
  match stop {
    :burst(shorter) => shorter
    :ample(pilot) | :gave_up(pilot) if pilot.laps.all(laps => laps >= min_laps) => bench.length
    // A thread that has barely been seen may yet set off a burst in a check's longer runs.
    :ample(_) | :gave_up(_) | :at_limit =>
      length_for_burst(bench, checks.length_factor, budget) else bench.length
  }
}

// It saw plenty of jobs, of laps of even the slowest thread and of calls of even the rarest
// routine.
fn is_ample(bench: Bench, details: Details) -> Bool {
  workload = bench.workload
  wanted_jobs = max(ample_jobs, ample_jobs_per_thread * workload.thread_count())
  called = workload.called_routines()
  details.measurement.jobs >= wanted_jobs
    and details.measurement.jobs / 2 >= bench.min_jobs
    and groups_short_of(ample_laps, details.laps, workload, workload.influential_groups())
      .is_empty()
    and called.all(routine => details.usage[Int(routine)].calls >= ample_calls_per_routine)
}

fn is_costly(details: Details, budget: Budget) -> Bool {
  calls_in(details) >= budget.calls or details.effort >= budget.effort
}

// A longer experiment would take too long to simulate, or to settle.
fn should_give_up(waited: Details, budget: Budget) -> Bool {
  calls_in(waited) >= budget.calls or waited.measurement.doubts.any(doubt => doubt is :unsettled(_))
}

fn calls_in(details: Details) -> Int { details.usage.sum(usage => usage.calls) }

// Rounds up to one of 1, 2, 5, 10, 20 and so on.
fn round_length(cycles: Int) -> Int {
  var scale = 1
  loop {
    for digit in [1, 2, 5] {
      if digit * scale >= cycles { return digit * scale }
    }

    scale *= 10
  }
}

// A length is at most 2.5 times one that was affordable, so a steady program stays below this many
// times what's affordable in each. A queue that fills while an experiment would wait can put it
// ahead of that pace, but by less than the head start.
const steady_pace = 3
const head_start = 2 * settling_effort / affordable_effort

// A program that starts out quiet can make any number of calls in the first length that finds it
// busy. This looks for such a burst, in a run of this many lengths and its warm-up, and stops as
// soon as it finds one. It returns the length that's affordable in the burst's busiest part.
fn length_for_burst(bench: Bench, lengths: Int, budget: Budget) -> Int? {
  var machine = Machine.new(bench.workload, bench.seed_for(0))
  end = Time(lengths * bench.length * 3 / 2)
  var briefest = bench.length
  loop {
    start = machine.effective_time()
    if machine.run_within(end, machine.effort() + budget.effort) { return none }

    now = machine.effective_time()
    briefest = min(briefest, now - start)
    if machine.effort() / budget.effort > head_start + steady_pace * now / bench.length {
      return round_length(briefest)
    }
  }
}
