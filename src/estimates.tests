fn trials_of(jobs: [(Int, Int)]) -> List<Trial> {
  jobs.map(((before, after)) => Trial {
    baseline: Measurement { jobs: before, elapsed: 1000, inserted: 0 },
    sped_up: Measurement { jobs: after, elapsed: 1700, inserted: 700 },
  })
}

fn summary(jobs: [(Int, Int)]) -> Text {
  found = estimate(trials_of(jobs), 100) else return "inconclusive"
  "{found.gain.to_fixed(4)} {found.margin.to_fixed(4)}"
}

test "noise that a trial's two experiments share leaves only the margin for rounding" {
  expect summary([(800, 1200), (1200, 1800)]) == "0.5000 0.0025"
}

test "other noise widens the margin" {
  // The standard error is 0.05774, and 3.182 of those plus 0.002 is 0.1857.
  expect summary([(1000, 900), (1000, 1100), (1000, 900), (1000, 1100)]) == "0.0000 0.1857"
}

test "one experiment with too few jobs makes the estimate inconclusive" {
  expect summary([(100, 100), (100, 100)]) == "0.0000 0.0200"
  expect summary([(500, 500), each((99, 500), (500, 99), (0, 0))]) == "inconclusive"
}
