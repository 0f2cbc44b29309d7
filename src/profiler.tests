import ./samples

// Four workers share the busiest routine, and the saver holds them back.
const pipeline = """
  cores 6; routine crunch 400; routine save 170; routine log 30; routine unused 1; queue q 1
  thread worker 4; run crunch; push q
  thread saver; pop q; run save; run log; done
  """

fn profile_of(lines: Str, length: Int, min_jobs: Int = 100) -> Profile {
  profile(Bench { workload: samples.parse(lines), length, min_jobs })
}

test "the routine that limits the output comes first, and gets the most experiments" {
  found = profile_of(pipeline, 60_000)
  expect found.baseline == 5000.0
  expect found.curves.map(curve => (Int(curve.routine), curve.points.size, curve.experiments))
    == [(1, 9, 216), (2, 9, 72), (0, 3, 12), (3, 3, 12)]
  expect (found.experiments, found.inconclusive) == (24 + 216 + 72 + 12 + 12, 0)
  expect found.advice() == :optimize(found.curves[0])

  // The saver sets the pace until it's down to the workers' 100 cycles for each job.
  for point in found.curves[0].points {
    exact = 200.0 / max(100.0, 200.0 - 1.7 * F64(point.percent)) - 1.0
    expect point.estimate is some(estimate) and estimate.low() <= exact <= estimate.high()
  }
}

test "a profile's experiments insert a delay for each cycle that the speedup would save" {
  workload = samples.parse("cores 2; routine a 100; thread t 2; run a; done")
  var study = Study { baselines: [], results: [Map()] }
  round = each(Round.all)

  // Whatever the speedup, this is a whole number of calls.
  length = 25_200
  study.run_round(Bench { workload, length }, round, [RoutineId.at(workload.routines, 0)])
  expect study.results[0].size == 90 / round.step
  for percent, measured in study.results[0] {
    jobs = 2 * length / (100 - percent)
    inserted = jobs * percent
    expect measured
      == List.filled(round.trials, Measurement { jobs, elapsed: length + inserted, inserted })
  }
}

test "each point pools its trials, and pairs each with the baseline that has its random numbers" {
  workload = samples.parse("""
    cores 2; routine a 1..99; routine b 1..20; routine c 1..30; queue q 2
    thread first; run a; run b; push q
    thread second; pop q; run c; done
    """)
  bench = Bench { workload, length: 20_000 }
  found = profile(bench)

  baselines = List.filled_by(24, trial => bench.measure(trial, none))
  mean = 1e6 * F64(baselines.sum(each => each.jobs)) / (24.0 * 20_000.0)
  expect found.baseline is some(rate) and (rate - mean).abs() < 1e-6

  counts = [24, 8, 4]
  expect found.curves.map(curve => curve.experiments / curve.points.size) == counts
  for rank, curve in found.curves {
    for point in curve.points {
      speedup = Speedups.only(bench.workload, curve.routine, point.percent, :real)
      trials = List.filled_by(counts[rank], trial => Trial {
        baseline: baselines[trial],
        sped_up: bench.measure(trial, speedup),
      })

      expect point.estimate == estimates.estimate(trials, 100)
    }
  }
}

test "two equal bottlenecks leave no routine worth optimizing alone" {
  found = profile_of(
    """
      cores 2; routine a 10; routine b 10; queue q 1
      thread first; run a; push q
      thread second; pop q; run b; done
      """,
    5000,
  )
  expect found.advice() == :nothing_helps and found.curves.all(curve => curve.experiments == 12)
}

test "two equally good routines are both followed to the end" {
  found = profile_of("cores 1; routine a 10; routine b 10; thread t; run a; run b; done", 4000)
  expect found.curves.all(curve => curve.experiments == 216)
}

test "a speedup that crowds out the jobs is a loss, or inconclusive if too few are left" {
  nap = profile_of(samples.lock_poller, 5000, min_jobs: 50).curves[2]
  expect Int(nap.routine) == 1
    and nap.points.all(point => point.estimate is some(e) and e.high() < 0.0)

  found = profile_of(samples.lock_poller, 5000, min_jobs: 200)
  expect found.curves[2].points.map(point => point.estimate is none) == [false, false, true]
  expect found.inconclusive == 4 and found.advice() == :inconclusive
}

test "a queue that only fails to settle under a speedup still rules out any advice" {
  workload = samples.parse(samples.producer_and_consumer(20, 10, 1_000_000))
  found = profile(Bench { workload, length: 4000, on_doubt: :wait(1000) })
  expect found.baseline == 50_000.0
  expect found.curves[1].points.map(point => point.estimate is none) == [false, true, true]
  expect found.inconclusive == 8 and found.doubts.size == 1 and found.advice() == :inconclusive
}

type Length = Int where 1 <= it <= 600

test "every routine has a curve, and nothing is predicted from too few jobs" (
  seed: u32,
  length: Length,
) {
  bench = Bench { workload: samples.generate(seed, false), length, seed, min_jobs: 10 }
  found = profile(bench)
  expect found.curves.map(curve => Int(curve.routine)).sorted() == [0, 1, 2]

  short_baselines = 24.any_below(trial => bench.measure(trial, none).jobs < 10)
  var is_any_short = short_baselines
  for curve in found.curves {
    for point in curve.points {
      speedup = Speedups.only(bench.workload, curve.routine, point.percent, :real)
      trials = curve.experiments / curve.points.size
      is_short = trials.any_below(trial => bench.measure(trial, speedup).jobs < 10)
      expect (point.estimate is none) == (short_baselines or is_short)
      if is_short { is_any_short = true }
    }
  }

  expect (found.advice() == :inconclusive) == is_any_short
}

// Makes a curve from a gain and a margin at each of 30%, 60% and 90%, in percent.
fn curve_of(number: Int, gains: [F64; 3], margins: [F64; 3]) -> Curve {
  points = List.filled_by(3, i => Point {
    percent: Percent(30 * (i + 1)),
    estimate: Estimate { gain: gains[i] / 100.0, margin: margins[i] / 100.0 },
  })

  routine = RoutineId.at(samples.parse(pipeline).routines, number)
  Curve { routine, points, experiments: 12 }
}

// Each routine has the same gain and margin at every speedup.
fn flat_curves(estimates: [(F64, F64)]) -> List<Curve> {
  List.filled_by(estimates.size, i => curve_of(i, [estimates[i].0; 3], [estimates[i].1; 3]))
}

test "a curve's average is of its gains and margins at 30%, 60% and 90% alone" {
  var curve = curve_of(0, [25.0, 50.0, 150.0], [6.25, 25.0, 6.25])
  curve.points.insert(0, Point { percent: 10, estimate: Estimate { gain: 9.0, margin: 9.0 } })
  curve.points.insert(1, Point { percent: 20, estimate: none })
  expect curve.average() == Estimate { gain: 0.75, margin: 0.125 }

  curve.points[each(2, 3, 4)].estimate = none
  expect curve.average() is none
}

test "a routine that pays off early outranks one that's better at 90%" {
  // The two lines each do a job in 120 cycles. Speeding up `early` gains 21%, 50% and 50%, as the
  // feeder comes to set its pace. Speeding up `late` gains 10%, 26% and 54%.
  found = profile_of(
    """
      cores 3; routine late 69; routine early 120; routine feed 60; routine rest 51; queue q 1
      thread feeder; run feed; push q
      thread first; pop q; run early; done
      thread second; run late; run rest; done
      """,
    60_000,
  )
  expect found.curves.map(curve => Int(curve.routine)) == [1, 0, 3, 2]
  expect found.advice() == :optimize(found.curves[0])

  at_90 = found.curves.filter_map(curve => curve.points.last()?.estimate?.gain)
  expect at_90[0] < at_90[1]
}

fn advice_for(estimates: [(F64, F64)]) -> Text {
  curves = flat_curves(estimates)
  found = Profile { baseline: 1.0, usage: [], curves, experiments: 0, inconclusive: 0, doubts: [] }

  match found.advice() {
    :optimize(curve) => "optimize {Int(curve.routine)}"
    :nothing_helps => "nothing helps"
    :inconclusive => "inconclusive"
  }
}

test "a routine is only recommended if its gain, less its margin, is 1% or more" {
  expect advice_for([(5.0, 3.99)]) == "optimize 0"
  expect advice_for([(5.0, 4.01)]) == "nothing helps"
  expect advice_for([(-5.0, 0.1)]) == "nothing helps"
  expect advice_for([]) == "nothing helps"
}

test "the advice is the highest ranked routine that clearly helps" {
  expect advice_for([(30.0, 40.0), (20.0, 18.0), (10.0, 0.1)]) == "optimize 1"
  expect advice_for([(20.0, 1.0), (20.0, 1.0)]) == "optimize 0"
}

fn contenders_for(round: Round, estimates: [(F64, F64)]) -> List<Int> {
  share = round.share_of_best else panic("it isn't the first round")
  promising(flat_curves(estimates), share).map(routine => Int(routine))
}

test "a routine stays in for as long as its margin leaves it a chance" {
  // The best one surely gains 40%, so the others need a chance of 4%, and then of 20%.
  expect contenders_for(:chart, [(2.0, 2.1), (50.0, 10.0), (2.0, 1.9)]) == [0, 1]
  expect contenders_for(:refine, [(10.0, 10.1), (50.0, 10.0), (10.0, 9.9)]) == [0, 1]

  // With no clear gain anywhere, they need a chance of 1%.
  expect contenders_for(each(:chart, :refine), [(0.5, 0.49), (-3.0, 4.01)]) == [1]
}
