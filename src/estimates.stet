// Pools repeated experiments into a gain in throughput, with a margin of error.
import ./experiments { Measurement }

// Two experiments that drew the same random numbers, so that much of their noise cancels.
pub data Trial { baseline: Measurement, sped_up: Measurement }

// A gain of 0.25 is a quarter more throughput. The margin is for 95% confidence.
pub data Estimate { gain: F64, margin: F64 }

pub fn Estimate.low(self) -> F64 { @gain - @margin }
pub fn Estimate.high(self) -> F64 { @gain + @margin }

// Returns none if any experiment is inconclusive. Leaving out just those would keep the lucky ones,
// and bias the answer.
pub fn estimate(trials: [Trial], min_jobs: Int) -> Estimate? {
  require trials.size >= 2
  claim (result is none) == trials.any(
    trial => trial.baseline.jobs < min_jobs
      or trial.sped_up.jobs < min_jobs
      or trial.baseline.doubts.size > 0
      or trial.sped_up.doubts.size > 0
  )

  var rates = List<(F64, F64)>()
  for trial in trials {
    rates.push((try trial.baseline.throughput(min_jobs), try trial.sped_up.throughput(min_jobs)))
  }

  ratio_of_means(rates, trials.sum(trial => F64(trial.baseline.jobs)))
}

fn ratio_of_means(rates: [(F64, F64)], baseline_jobs: F64) -> Estimate {
  count = F64(rates.size)
  baseline = rates.sum(((before, _)) => before) / count
  ratio = rates.sum(((_, after)) => after) / count / baseline
  variance = rates.sum(((before, after)) => (after - ratio * before).powi(2)) / (count - 1.0)
  standard_error = (variance / count).sqrt() / baseline

  // Even if the trials all agree, each count may be a job away from the true rate.
  rounding = (1.0 + ratio) * count / baseline_jobs
  Estimate { gain: ratio - 1.0, margin: student_t(rates.size - 1) * standard_error + rounding }
}

// Two-sided, for 95%. A range has the value of its lowest member, which errs on the wide side.
table student_t(degrees_of_freedom: Int) -> F64 {
  1      => 12.706
  2      => 4.303
  3..=6  => 3.182
  7..=22 => 2.365
  else   => 2.069
}
