// Checks a prediction, by really lowering the routine's cycle costs.
import parallel
import ./estimates { Estimate, Trial }
import ./experiments { Bench }
import ./machine { Percent, Speedup }
import ./workloads { QueueId, RoutineId }

// With the same random numbers and length, a real speedup gives exactly what a virtual one does,
// and would check nothing. So the real runs have their own, and are longer.
pub const predicted_trials = 24
pub const real_trials = 8
pub const length_factor = 10

// A gain is none if it's inconclusive.
pub data Check { predicted: Estimate?, real: Estimate?, unsettled: List<QueueId> = [] }

pub type Verdict = confirmed | refuted | inconclusive

pub fn check(bench: Bench, routine: RoutineId, percent: Percent) -> Check {
  longer = Bench { ..bench, length: bench.length * length_factor }
  predicted = run_trials(bench, Speedup { routine, percent, method: :virtual }, 0, predicted_trials)
  real =
    run_trials(longer, Speedup { routine, percent, method: :real }, predicted_trials, real_trials)
  measurements = (predicted + real).flat_map(trial => [trial.baseline, trial.sped_up])
  Check {
    predicted: estimates.estimate(predicted, bench.min_jobs),
    real: estimates.estimate(real, bench.min_jobs),
    unsettled: experiments.unsettled_in(measurements),
  }
}

fn run_trials(bench: Bench, speedup: Speedup, first_trial: Int, count: Size) -> List<Trial> {
  parallel.filled_by(count, i => Trial {
    baseline: bench.measure(first_trial + i, none),
    sped_up: bench.measure(first_trial + i, speedup),
  })
}

// A prediction is confirmed if the two margins of error overlap.
pub fn Check.verdict(self) -> Verdict {
  claim (result == :inconclusive) == (@predicted is none or @real is none)

  (some(predicted), some(real)) = (@predicted, @real) else return :inconclusive
  if predicted.low() <= real.high() and real.low() <= predicted.high() {
    :confirmed
  } else {
    :refuted
  }
}
