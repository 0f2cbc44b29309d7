// The terms for the planner's claims.
part of planner

// The plan reaches the gain by the estimate that it shows, is within the limits, and wastes
// nothing.
spec fn Predictor.approves(self, plan: Plan, wanted: Gain, limits: [PercentOrZero]) -> Bool {
  @is_enough(plan.percents, wanted)
    and @prediction(plan.percents) is some(found)
    and identical(found, plan.estimate)
    and is_within(plan.percents, limits)
    and @wastes_nothing(plan.percents, wanted)
}

// It's none if any of its experiments is inconclusive, or deadlocks. Such a set neither is enough
// nor falls short, so no plan can rest on it.
fn Predictor.prediction(self, percents: [PercentOrZero]) -> Estimate? {
  trials = @trials(percents) catch _ { return none }
  estimates.estimate(trials, @bench.min_jobs)
}

spec fn Predictor.is_enough(self, percents: [PercentOrZero], wanted: Gain) -> Bool {
  @prediction(percents) is some(found) and found.gain - found.margin >= F64(wanted) / 100.0
}

spec fn Predictor.falls_short(self, percents: [PercentOrZero], wanted: Gain) -> Bool {
  @prediction(percents) is not none and not @is_enough(percents, wanted)
}

spec fn is_within(percents: [PercentOrZero], limits: [PercentOrZero]) -> Bool {
  percents.size == limits.size and every routine, percent in percents { percent <= limits[routine] }
}

spec fn Predictor.wastes_nothing(self, percents: [PercentOrZero], wanted: Gain) -> Bool {
  every routine in 0..percents.size { @needs_all_of(percents, routine, wanted) }
}

// Lowering this routine's speedup to any smaller multiple of 10, or to nothing, would miss.
spec fn Predictor.needs_all_of(
  self,
  percents: [PercentOrZero],
  routine: Int,
  wanted: Gain,
) -> Bool {
  0 <= routine < percents.size and every lower: PercentOrZero {
    if lower < percents[routine] and lower % 10 == 0 {
      @falls_short(changed(percents, routine, lower), wanted)
    }
  }
}
