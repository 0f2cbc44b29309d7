// Chooses which experiments to run. Every routine gets a few, and each later round only takes the
// routines that might still be among the best.
import parallel
import ./estimates { Estimate, Trial }
import ./experiments { Bench, Details, Measurement }
import ./judging { Doubt }
import ./machine { Percent, Speedups, Usage }
import ./workloads { RoutineId }

// A round tries each multiple of `step` percent, until it has `trials` for each. To take part, a
// routine needs a chance of gaining `share_of_best` of what the best one surely does.
table Round | step: Int | trials: Int | share_of_best: F64? {
  screen    | 30        | 4           | none
  chart     | 10        | 8           | 0.1
  refine    | 10        | 24          | 0.5
}

const top_percent = 90

// A routine that gains less than this, on average, isn't worth optimizing.
pub const worthwhile_gain = 0.01

// The estimate is none if it's inconclusive.
pub data Point { percent: Percent, estimate: Estimate? }

pub data Curve { routine: RoutineId, points: List<Point>, experiments: Int }

pub data Profile {
  baseline: F64?,       // the throughput with no speedup, or none if that's inconclusive
  usage: List<Usage>,   // in a run with no speedup
  curves: List<Curve>,  // the best first
  experiments: Int,
  inconclusive: Int,    // how many of the experiments were
  doubts: List<Doubt>,  // what made any of them so, besides too few jobs
  warnings: List<Doubt> = [],
}

pub type Advice = optimize(Curve) | nothing_helps | inconclusive

type Study {
  baselines: List<Measurement>,                    // for each trial. All routines share them.
  results: List<Map<Percent, List<Measurement>>>,  // for each routine, speedup and trial
}

pub fn profile(bench: Bench) -> Profile {
  claim never uses machine.Machine.new except [observe_virtually]

  routines =
    List.filled_by(bench.workload.routines.size, i => RoutineId.at(bench.workload.routines, i))
  var study = Study {
    baselines: parallel.filled_by(
      Round.refine.trials,
      trial => observe_virtually(bench, trial, none).measurement,
    ),
    results: routines.map(_ => Map()),
  }

  var contenders = routines
  for round in Round.all {
    if round.share_of_best is some(share) {
      contenders = promising(contenders.map(routine => study.curve(bench, routine)), share)
    }

    study.run_round(bench, round, contenders)
  }

  measurements = study.baselines + study.results.flat_map(results => results.values().join([]))
  Profile {
    baseline: study.baseline(bench),
    usage: observe_virtually(bench, 0, none).usage,
    curves: routines
      .map(routine => study.curve(bench, routine))
      .sorted_by(curve => curve.rank_key()),
    experiments: measurements.size,
    inconclusive: measurements.count(each => each.throughput(bench.min_jobs) is none),
    doubts: experiments.doubts_in(measurements),
    warnings: experiments.warnings_in(measurements),
  }
}

// A profile never lowers a cost. The gains would be the same, so no report would show it.
fn observe_virtually(bench: Bench, trial: Int, speedups: Speedups?) -> Details {
  proved require if speedups is some(tried) { tried.method == :virtual }

  bench.observe(trial, speedups)
}

fn Study.run_round(edit self, bench: Bench, round: Round, routines: [RoutineId]) {
  var plan = List<(RoutineId, Percent, Int)>()
  for routine in routines {
    for percent in round.step..=top_percent by round.step {
      done = @results[Int(routine)].get_or_insert(Percent(percent), []).size
      for trial in done..round.trials { plan.push((routine, Percent(percent), trial)) }
    }
  }

  measured = parallel.map(plan, ((routine, percent, trial)) => {
    speedups = Speedups.only(bench.workload, routine, percent, :virtual)
    observe_virtually(bench, trial, speedups).measurement
  })

  for i, (routine, percent, _) in plan {
    @results[Int(routine)].get_or_insert(percent, []).push(measured[i])
  }
}

fn Study.baseline(self, bench: Bench) -> F64? {
  experiments.mean_throughput(@baselines, bench.min_jobs)
}

fn Study.curve(self, bench: Bench, routine: RoutineId) -> Curve {
  // Each predicted throughput is a multiple of the baseline, so it rests on all of those trials.
  has_baseline = @baseline(bench) is not none
  results = @results[Int(routine)]
  points = results.map((percent, measured) => {
    trials =
      List.filled_by(measured.size, i => Trial { baseline: @baselines[i], sped_up: measured[i] })
    Point {
      percent,
      estimate: if has_baseline { estimates.estimate(trials, bench.min_jobs) } else { none },
    }
  })

  Curve {
    routine,
    points: points.sorted_by(point => point.percent),
    experiments: results.values().sum(measured => measured.size),
  }
}

// Returns the points at the speedups that every routine is tried at.
pub fn Curve.common_points(self) -> List<Point> {
  @points.filter(point => point.percent % Round.screen.step == 0)
}

// Routines are compared by this, which favors one that pays off early over one that only matches it
// at the end. It's none if any of its points is inconclusive.
fn Curve.average(self) -> Estimate? {
  points = @common_points()
  var gain = 0.0, margin = 0.0
  for point in points {
    estimate = try point.estimate
    gain += estimate.gain
    margin += estimate.margin
  }

  Estimate { gain: gain / F64(points.size), margin: margin / F64(points.size) }
}

fn Curve.rank_key(self) -> F64 {
  claim if @average() is some(average) { identical(result, -average.gain) }

  if @average() is some(average) { -average.gain } else { F64.infinity() }
}

fn promising(curves: [Curve], share_of_best: F64) -> List<RoutineId> {
  // A routine that still has a chance is never dropped.
  claim every curve in curves {
    if has_a_chance(curve, curves, share_of_best) { result.has(curve.routine) }
  }

  var bar = worthwhile_gain
  for curve in curves {
    invariant every other in curves {
      if has_a_chance(other, curves, share_of_best) {
        other.average() is some(hope) and hope.gain + hope.margin >= bar
      }
    }

    if curve.average() is some(average) { bar = max(bar, share_of_best * average.low()) }
  }

  curves
    .filter(curve => curve.average() is some(average) and average.high() >= bar)
    .map(curve => curve.routine)
}

// At the top of its margin, it gains 1% or more, and its share of what each rival does at the
// bottom.
spec fn has_a_chance(curve: Curve, rivals: [Curve], share: F64) -> Bool {
  hope = curve.average() else return false
  hope.gain + hope.margin >= 0.01 and every rival in rivals {
    if rival.average() is some(sure) {
      hope.gain + hope.margin >= share * (sure.gain - sure.margin)
    }
  }
}

// It gains 1% or more, even at the bottom of its margin.
spec fn clearly_helps(curve: Curve) -> Bool {
  curve.average() is some(average) and average.gain - average.margin >= 0.01
}

pub fn Profile.advice(self) -> Advice {
  // The routine whose experiment fell short could be the best one.
  claim (result is :inconclusive) == (@inconclusive > 0)

  // No routine is recommended on noise, and none that clearly helps is passed over for a lower one.
  claim if result is :optimize(chosen) {
    any rank, curve in @curves {
      identical(curve, chosen)
        and clearly_helps(curve)
        and every higher in @curves[..rank] { not clearly_helps(higher) }
    }
  }

  claim if result is :nothing_helps {
    every curve in @curves { not clearly_helps(curve) }
  }

  if @inconclusive > 0 { return :inconclusive }
  best = @curves.first_where(
    curve => curve.average() is some(average) and average.low() >= worthwhile_gain
  )
  if best is some(curve) { :optimize(curve) } else { :nothing_helps }
}
