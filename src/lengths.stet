// Chooses how long a program's experiments are, when there's no --cycles to say.
import ./agenda { Time }
import ./checks
import ./experiments { Bench, Details, length_limit, min_laps, settling_effort }
import ./machine { Machine }
import ./workloads { Workload }

const ample_jobs = 4000
const ample_jobs_per_thread = 40
const ample_laps = 40
const ample_calls_per_routine = 100
const affordable_calls = 1_000_000

// Tries 1, 2, 5, 10, 20 cycles and so on, until an experiment sees plenty of jobs, of laps of even
// the slowest thread and of calls of even the rarest routine, or until a longer one would take too
// long to simulate or to settle.
pub fn choose(
  workload: Workload,
  seed: Int,
  min_jobs: Int,
  affordable: Int = affordable_calls,
) -> Int {
  var bench = Bench { workload, length: 1, seed, min_jobs }
  while bench.length < length_limit {
    if length_for_burst(bench, 1, affordable) is some(shorter) { return shorter }

    // Jobs may come far more slowly once the queues have settled. Waiting for that is costly, so
    // it's only done for a length that looks long enough without it, or is costly anyway.
    pilot = bench.observe(0, none)
    patient = Bench { ..bench, on_doubt: :wait(settling_effort) }
    if is_long_enough(bench, pilot, affordable)
        and is_long_enough(patient, patient.observe(0, none), affordable) {
      if pilot.laps.all(laps => laps >= min_laps) { return bench.length }
      break
    }

    bench.length = round_length(bench.length + 1)
  }

  // A thread that has barely been seen may yet set off a burst, which a check's longer runs reach.
  length_for_burst(bench, checks.length_factor, affordable) else bench.length
}

// Rounds up to one of 1, 2, 5, 10, 20 and so on.
fn round_length(cycles: Int) -> Int {
  var scale = 1
  loop {
    for digit in [1, 2, 5] {
      if digit * scale >= cycles { return digit * scale }
    }

    scale *= 10
  }
}

// A length is at most 2.5 times one that was affordable, so a steady program stays below this many
// times what's affordable in each. A queue that fills while an experiment would wait can put it
// ahead of that pace, but by less than the head start.
const steady_pace = 3
const head_start = 2 * settling_effort / affordable_calls

// A program that starts out quiet can make any number of calls in the first length that finds it
// busy. This looks for such a burst, in a run of this many lengths and its warm-up, and stops as
// soon as it finds one. It returns the length that's affordable in the burst's busiest part.
fn length_for_burst(bench: Bench, lengths: Int, affordable: Int) -> Int? {
  var machine = Machine.new(bench.workload, bench.seed_for(0))
  end = Time(lengths * bench.length * 3 / 2)
  var briefest = bench.length
  loop {
    start = machine.effective_time()
    if machine.run_within(end, machine.effort() + affordable) { return none }

    now = machine.effective_time()
    briefest = min(briefest, now - start)
    if machine.effort() / affordable > head_start + steady_pace * now / bench.length {
      return round_length(briefest)
    }
  }
}

fn is_long_enough(bench: Bench, pilot: Details, affordable: Int) -> Bool {
  wanted_jobs = max(ample_jobs, ample_jobs_per_thread * bench.workload.thread_count())
  called = bench.workload.called_routines()
  is_ample = pilot.measurement.jobs >= wanted_jobs
    and pilot.measurement.jobs / 2 >= bench.min_jobs
    and bench.groups_short_of(ample_laps, pilot).is_empty()
    and called.all(routine => pilot.usage[Int(routine)].calls >= ample_calls_per_routine)

  // Many steps only end the search if waiting then shows that a queue doesn't settle.
  is_ample
    or pilot.usage.sum(usage => usage.calls) >= affordable
    or (bench.on_doubt == :warn and pilot.effort >= affordable)
    or pilot.measurement.doubts.any(doubt => doubt is :unsettled(_))
}
