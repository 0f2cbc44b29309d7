// Checks a prediction, by really lowering the routines' cycle costs.
import parallel
import ./estimates { Estimate, Trial }
import ./experiments { Bench }
import ./judging { Doubt }
import ./machine { PercentOrZero, Speedups }

// With the same random numbers and length, a real speedup gives exactly what a virtual one does,
// and would check nothing. So the real runs have their own, and are longer.
pub const predicted_trials = 24
pub const real_trials = 8
pub const length_factor = 10

// A gain is none if it's inconclusive.
pub data Check {
  predicted: Estimate?,
  real: Estimate?,
  doubts: List<Doubt> = [],
  warnings: List<Doubt> = [],
}

pub type Verdict = confirmed | refuted | inconclusive

pub fn check(bench: Bench, percents: [PercentOrZero]) -> Check {
  (predicted, real) = run_both_ways(bench, percents)
  measurements = (predicted + real).flat_map(trial => [trial.baseline, trial.sped_up])
  Check {
    predicted: estimates.estimate(predicted, bench.min_jobs),
    real: estimates.estimate(real, bench.min_jobs),
    doubts: experiments.doubts_in(measurements),
    warnings: experiments.warnings_in(measurements),
  }
}

// Returns the trials that predict the gain, and those that really have it.
fn run_both_ways(bench: Bench, percents: [PercentOrZero]) -> (List<Trial>, List<Trial>) {
  // The first come from delaying the other threads, and the second from lowering the costs.
  claim if succeeds {
    any run_trials(_, speedups, _, _) returned trials {
      speedups == Speedups { percents, method: :virtual } and trials == result.0
    }
  }

  claim if succeeds {
    any run_trials(_, speedups, _, _) returned trials {
      speedups == Speedups { percents, method: :real } and trials == result.1
    }
  }

  longer = Bench { ..bench, length: bench.length * length_factor }
  predicted = run_trials(bench, Speedups { percents, method: :virtual }, 0, predicted_trials)
  real = run_trials(longer, Speedups { percents, method: :real }, predicted_trials, real_trials)
  (predicted, real)
}

fn run_trials(bench: Bench, speedups: Speedups, first_trial: Int, count: Size) -> List<Trial> {
  claim if succeeds { result.size == count }
  claim if succeeds {
    every i, trial in result {
      bench.measure(first_trial + i, speedups) returns trial.sped_up
    }
  }

  parallel.filled_by(count, i => Trial {
    baseline: bench.measure(first_trial + i, none),
    sped_up: bench.measure(first_trial + i, speedups),
  })
}

// A prediction is confirmed if the two margins of error overlap.
pub fn Check.verdict(self) -> Verdict {
  claim (result == :inconclusive) == (@predicted is none or @real is none)

  (some(predicted), some(real)) = (@predicted, @real) else return :inconclusive
  if predicted.low() <= real.high() and real.low() <= predicted.high() {
    :confirmed
  } else {
    :refuted
  }
}
