import math { pi }
import random

fn trials_of(jobs: [(Int, Int)]) -> List<Trial> {
  jobs.map(((before, after)) => Trial {
    baseline: Measurement { jobs: before, elapsed: 1000, inserted: 0 },
    sped_up: Measurement { jobs: after, elapsed: 1700, inserted: 700 },
  })
}

fn summary(jobs: [(Int, Int)]) -> Text {
  found = estimate(trials_of(jobs), 100) else return "inconclusive"
  "{found.gain.to_fixed(4)} {found.margin.to_fixed(4)}"
}

test "noise that a trial's two experiments share leaves only the margin for rounding" {
  expect summary([(800, 1200), (1200, 1800)]) == "0.5000 0.0025"
}

test "other noise widens the margin" {
  // The standard error is 0.05774, and 3.182 of those plus 0.002 is 0.1857.
  expect summary([(1000, 900), (1000, 1100), (1000, 900), (1000, 1100)]) == "0.0000 0.1857"
}

test "one experiment with too few jobs makes the estimate inconclusive" {
  expect summary([(100, 100), (100, 100)]) == "0.0000 0.0200"
  expect summary([(500, 500), each((99, 500), (500, 99), (0, 0))]) == "inconclusive"
}

// The chance that Student's t is within `limit` of zero, worked out from its density and not from a
// table. With t = √freedom × tan(angle), that density is a multiple of cos(angle)^(freedom - 1).
fn confidence(freedom: Int, limit: F64) -> F64 {
  area(freedom, (limit / F64(freedom).sqrt()).atan()) / area(freedom, pi / 2.0)
}

fn area(freedom: Int, angle: F64) -> F64 {
  width = angle / 1000.0
  List.filled_by(1000, i => (width * (F64(i) + 0.5)).cos().powi(freedom - 1) * width).sum()
}

test "no number of trials has a margin for less than 95%" {
  freedom = each(1..100)

  // The table is rounded to three places.
  expect confidence(freedom, student_t(freedom) + 0.0005) >= 0.95
}

test "the 4, 8 and 24 trials that the commands use have a margin for just 95%" {
  freedom = each(4, 8, 24) - 1
  expect (confidence(freedom, student_t(freedom)) - 0.95).abs() < 0.0001
}

// It's close to a normal distribution, with a mean of 0 and a deviation of 1,000.
fn noise(edit rng: random.Rng) -> Int {
  var sum = 0
  for _ in 0..12 { sum += rng.between(-500, 500) }
  sum
}

test "the true gain is within the margin 95 times in 100" {
  count = each(4, 8, 24)
  var rng = random.new(count), covered = 0
  for _ in 0..4000 {
    var jobs = List<(Int, Int)>()
    for _ in 0..count {
      // The true gain is a half. Some of the noise is shared, as it is in a real trial.
      shared_noise = noise(edit rng)
      jobs.push((1_000_000 + 2 * shared_noise, 1_500_000 + 3 * shared_noise + 10 * noise(edit rng)))
    }

    if estimate(trials_of(jobs), 100) is some(found) and found.low() <= 0.5 <= found.high() {
      covered += 1
    }
  }

  // That's 3,800, give or take three standard deviations.
  expect 3759 <= covered <= 3841
}
