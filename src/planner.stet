// Searches for speedups that together reach a wanted gain, by the steps that README.md gives.
part plan_rules

import parallel
import ./checks
import ./estimates { Estimate, Trial }
import ./experiments { Bench, Measurement }
import ./judging { Doubt }
import ./machine { PercentOrZero, Speedups }

// Limits and planned speedups are multiples of this.
const step = 10

pub type Limit = Int
  where 0 <= it <= 90 and it % step == 0, "has to be a multiple of 10 from 0 to 90"

// In percent.
pub type Gain = Int where 1 <= it <= 900

pub data Plan {
  percents: List<PercentOrZero>,  // for each routine
  estimate: Estimate,
  without: List<Estimate?>,  // for each routine, if it's in the plan: the gain with it left out
  baseline: F64,             // the throughput with no speedup
}

// With no doubts, it had too few jobs.
pub data Inconclusive { doubts: List<Doubt> }

pub type Outcome =
  | found(Plan)
  | out_of_reach(Estimate)  // the gain with every routine at its limit
  | inconclusive(Inconclusive)

pub data Search { outcome: Outcome, warnings: List<Doubt> }

// Makes the predictions that a check would. They all have the same baselines, which it runs once.
type Predictor { bench: Bench, baselines: List<Measurement> }

// There's a limit for each routine.
pub fn search(bench: Bench, wanted: Gain, limits: [PercentOrZero]) -> Search {
  claim if succeeds and result.outcome is :found(plan) {
    Predictor.new(bench).approves(plan, wanted, limits)
  }

  predictor = Predictor.new(bench)
  var warnings = List<Doubt>()
  outcome = predictor.follow_steps(wanted, limits, edit warnings) catch Inconclusive(why) {
    Outcome.inconclusive(why)
  }

  Search { outcome, warnings }
}

fn Predictor.new(bench: Bench) -> Predictor {
  claim if succeeds { result.bench == bench }
  claim if succeeds {
    every trial, baseline in result.baselines { bench.measure(trial, none) returns baseline }
  }

  baselines = parallel.filled_by(checks.predicted_trials, trial => bench.measure(trial, none))
  Predictor { bench, baselines }
}

fn Predictor.follow_steps(
  self,
  wanted: Gain,
  limits: [PercentOrZero],
  edit warnings: List<Doubt>,
) -> Outcome {
  claim if succeeds and result is :found(plan) { @approves(plan, wanted, limits) }

  var percents = List.filled(limits.size, PercentOrZero(0))
  for routine in @bench.workload.called_routines() { percents[Int(routine)] = limits[Int(routine)] }

  at_limits = @predict(percents, edit warnings)
  if not reaches(at_limits, wanted) { return :out_of_reach(at_limits) }

  lowered = @lower_all(percents, wanted, edit warnings)
  :found(@plan_of(lowered, edit warnings))
}

// Lowering one routine can let an earlier one go lower, so this repeats until nothing changes.
fn Predictor.lower_all(
  self,
  start: [PercentOrZero],
  wanted: Gain,
  edit warnings: List<Doubt>,
) -> List<PercentOrZero> {
  proved require @is_enough(start, wanted)
  claim if succeeds {
    @is_enough(result, wanted) and is_within(result, start) and @wastes_nothing(result, wanted)
  }

  usage = @bench.observe(0, none).usage
  least_busy_first = List.filled_by(start.size, i => i).sorted_by(i => usage[i].cycles)
  var percents = copy start
  loop {
    invariant @is_enough(percents, wanted) and is_within(percents, start)

    before = copy percents
    for at, routine in least_busy_first {
      invariant @is_enough(percents, wanted) and is_within(percents, before)
      invariant if percents == before {
        every done in least_busy_first[..at] { @needs_all_of(before, done, wanted) }
      }

      percents[routine] = @least_needed(percents, routine, wanted, edit warnings)
    }

    if percents == before { return percents }
  }
}

// A larger speedup can gain less, so this tries each in turn and doesn't bisect.
fn Predictor.least_needed(
  self,
  percents: [PercentOrZero],
  routine: Int,
  wanted: Gain,
  edit warnings: List<Doubt>,
) -> PercentOrZero {
  claim if succeeds {
    if result == percents[routine] {
      @needs_all_of(percents, routine, wanted)
    } else {
      result < percents[routine] and @is_enough(changed(percents, routine, result), wanted)
    }
  }

  for percent in 0..percents[routine] by step {
    invariant every lower: PercentOrZero {
      if lower < percent and lower % 10 == 0 {
        @falls_short(changed(percents, routine, lower), wanted)
      }
    }

    estimate = @predict(changed(percents, routine, percent), edit warnings)
    if reaches(estimate, wanted) { return percent }
  }

  percents[routine]
}

// The search has already tried each of these sets, so they can't bring up anything new.
fn Predictor.plan_of(self, percents: [PercentOrZero], edit warnings: List<Doubt>) -> Plan {
  claim if succeeds {
    result.percents == percents
      and @prediction(percents) is some(found)
      and identical(found, result.estimate)
  }

  estimate = @predict(percents, edit warnings)
  var without: List<Estimate?> = List.filled(percents.size, none)
  for routine, percent in percents {
    if percent > 0 {
      without[routine] = @predict(changed(percents, routine, 0), edit warnings)
    }
  }

  baseline = experiments.mean_throughput(@baselines, @bench.min_jobs)
    else panic("a prediction's baselines are conclusive")
  Plan { percents, estimate, without, baseline }
}

// An inconclusive prediction fails, which ends the search.
fn Predictor.predict(self, percents: [PercentOrZero], edit warnings: List<Doubt>) -> Estimate {
  claim if succeeds {
    @prediction(percents) is some(found) and identical(found, result)
  }

  trials = @trials(percents)
  measurements = trials.flat_map(trial => [trial.baseline, trial.sped_up])
  warnings = judging.once_each(warnings + experiments.warnings_in(measurements))
  estimates.estimate(trials, @bench.min_jobs)
    else fail Inconclusive { doubts: experiments.doubts_in(measurements) }
}

fn Predictor.trials(self, percents: [PercentOrZero]) -> List<Trial> {
  claim if succeeds { result.size == 24 }
  claim if succeeds {
    every i, trial in result {
      trial.baseline == @baselines[i]
        and @bench.measure(i, Speedups { percents, method: :virtual }) returns trial.sped_up
    }
  }

  speedups = Speedups { percents, method: :virtual }
  parallel.filled_by(checks.predicted_trials, trial => Trial {
    baseline: @baselines[trial],
    sped_up: @bench.measure(trial, speedups),
  })
}

fn reaches(estimate: Estimate, wanted: Gain) -> Bool { estimate.low() >= F64(wanted) / 100.0 }

fn changed(percents: [PercentOrZero], routine: Int, percent: PercentOrZero) -> List<PercentOrZero> {
  claim result.size == percents.size
  claim every i, each in result {
    each == if i == routine { percent } else { percents[i] }
  }

  var others = copy percents
  others[routine] = percent
  others
}
