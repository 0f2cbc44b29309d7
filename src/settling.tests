// Each stretch has 1,000 pushes, so four of them allow a level to move by 8.
fn settles(levels: [(Int, Int)]) -> Bool {
  has_settled(levels.map(((lowest, highest)) => Traffic { lowest, highest, pushes: 1000 }))
}

test "a queue that keeps coming back to empty, to full or to a level in between has settled" {
  expect settles([(0, 5), (0, 90), (0, 20), (0, 300)])
  expect settles([(0, 64), (60, 64), (12, 64), (63, 64)])
  expect settles([(40, 50), (44, 70), (48, 90), (42, 55)])
}

test "a queue that fills or drains in any stretch hasn't settled" {
  expect not settles([(0, 100), (3, 103), (6, 106), (9, 109)])
  expect not settles([(90, 120), (60, 90), (30, 60), (0, 30)])
  expect not settles([(0, 40), (40, 64), (64, 64), (64, 64)])
  expect not settles([(0, 1), (0, 50), (50, 100), (0, 50)])
}
