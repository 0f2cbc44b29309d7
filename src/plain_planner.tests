// The steps for a plan, word for word, to test the planner against. Each prediction is a check's.
import ./checks
import ./estimates { Estimate }
import ./experiments { Bench, Measurement }
import ./machine { PercentOrZero, Speedups }
import ./planner { Inconclusive, Outcome, Plan, Search }

type PlainPlanner { bench: Bench, wanted: Int, along_the_way: List<Measurement> = [] }

pub fn search(bench: Bench, wanted: Int, limits: [PercentOrZero]) -> Search {
  var plain = PlainPlanner { bench, wanted }
  outcome = plain.take_steps(limits) catch Inconclusive(why) { Outcome.inconclusive(why) }
  Search { outcome, warnings: experiments.warnings_in(plain.along_the_way) }
}

fn PlainPlanner.take_steps(edit self, limits: [PercentOrZero]) -> Outcome {
  steps = @bench.workload.groups.flat_map(group => group.steps)
  var set = copy limits
  for i in 0..set.size {
    if not steps.any(step => step is :run(routine) and Int(routine) == i) { set[i] = 0 }
  }

  if not @reaches(set) { return :out_of_reach(@predict(set)) }

  usage = @bench.observe(0, none).usage
  var has_changed = true
  while has_changed {
    has_changed = false
    for (_, i) in List.filled_by(set.size, i => (usage[i].cycles, i)).sorted() {
      was = set[i]
      set[i] = 0
      while not @reaches(set) { set[i] += 10 }
      if set[i] != was { has_changed = true }
    }
  }

  var without = List<Estimate?>()
  for i in 0..set.size {
    var rest = copy set
    rest[i] = 0
    without.push(if set[i] == 0 { none } else { @predict(rest) })
  }

  rates = List.filled_by(24, i => 1e6 * F64(@bench.measure(i, none).jobs) / F64(@bench.length))
  :found(Plan { percents: set, estimate: @predict(set), without, baseline: rates.sum() / 24.0 })
}

fn PlainPlanner.reaches(edit self, set: [PercentOrZero]) -> Bool {
  predicted = @predict(set)
  predicted.gain - predicted.margin >= F64(@wanted) / 100.0
}

fn PlainPlanner.predict(edit self, set: [PercentOrZero]) -> Estimate {
  var measured = List<Measurement>()
  for trial in 0..24 {
    measured.push(@bench.measure(trial, none))
    measured.push(@bench.measure(trial, Speedups { percents: set, method: :virtual }))
  }

  @along_the_way += measured
  checks.check(@bench, set).predicted
    else fail Inconclusive { doubts: experiments.doubts_in(measured) }
}
