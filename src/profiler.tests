import ./samples

// Four workers share the busiest routine, and the saver holds them back.
const pipeline = """
  cores 6; routine crunch 400; routine save 170; routine log 30; routine unused 1; queue q 1
  thread worker 4; run crunch; push q
  thread saver; pop q; run save; run log; done
  """

fn profile_of(lines: Str, length: Int, min_jobs: Int = 100) -> Profile {
  profile(Bench { workload: samples.parse(lines), length, min_jobs })
}

test "the routine that limits the output comes first, and gets the most experiments" {
  found = profile_of(pipeline, 60_000)
  expect found.baseline == 5000.0
  expect found.curves.map(curve => (Int(curve.routine), curve.points.size, curve.experiments))
    == [(1, 9, 216), (2, 9, 72), (0, 3, 12), (3, 3, 12)]
  expect (found.experiments, found.inconclusive) == (24 + 216 + 72 + 12 + 12, 0)
  expect found.advice() == :optimize(found.curves[0])

  // The saver sets the pace until it's down to the workers' 100 cycles for each job.
  for point in found.curves[0].points {
    exact = 200.0 / max(100.0, 200.0 - 1.7 * F64(point.percent)) - 1.0
    expect point.estimate is some(estimate) and estimate.low() <= exact <= estimate.high()
  }
}

test "two equal bottlenecks leave no routine worth optimizing alone" {
  found = profile_of(
    """
      cores 2; routine a 10; routine b 10; queue q 1
      thread first; run a; push q
      thread second; pop q; run b; done
      """,
    5000,
  )
  expect found.advice() == :nothing_helps and found.curves.all(curve => curve.experiments == 12)
}

test "two equally good routines are both followed to the end" {
  found = profile_of("cores 1; routine a 10; routine b 10; thread t; run a; run b; done", 4000)
  expect found.curves.all(curve => curve.experiments == 216)
}

test "a speedup that crowds out the jobs is a loss, or inconclusive if too few are left" {
  lines = """
    cores 2; routine work 10; routine nap 400; routine poll 100; lock l
    thread worker; acquire l; run work; release l; done
    thread poller; run nap; acquire l; run poll; release l
    """
  nap = profile_of(lines, 5000, min_jobs: 50).curves[2]
  expect Int(nap.routine) == 1
    and nap.points.all(point => point.estimate is some(e) and e.high() < 0.0)

  found = profile_of(lines, 5000, min_jobs: 200)
  expect found.curves[2].points.map(point => point.estimate is none) == [false, false, true]
  expect found.inconclusive == 4 and found.advice() == :inconclusive
}

test "a queue that only fails to settle under a speedup still rules out any advice" {
  workload = samples.parse("""
    cores 2; routine make 20; routine use 10; queue q 1000000
    thread producer; run make; push q; done
    thread consumer; pop q; run use
    """)
  found = profile(Bench { workload, length: 4000, patience: 1000 })
  expect found.baseline == 50_000.0
  expect found.curves[1].points.map(point => point.estimate is none) == [false, true, true]
  expect found.inconclusive == 8 and found.unsettled.size == 1 and found.advice() == :inconclusive
}

type Length = Int where 1 <= it <= 600

test "every routine has a curve, and nothing is predicted from too few jobs" (
  seed: u32,
  length: Length,
) {
  bench = Bench { workload: samples.generate(seed, false), length, seed, min_jobs: 10 }
  found = profile(bench)
  expect found.curves.map(curve => Int(curve.routine)).sorted() == [0, 1, 2]

  short_baselines = 24.any_below(trial => bench.measure(trial, none).jobs < 10)
  var is_any_short = short_baselines
  for curve in found.curves {
    for point in curve.points {
      speedup = Speedup { routine: curve.routine, percent: point.percent, method: :real }
      trials = curve.experiments / curve.points.size
      is_short = trials.any_below(trial => bench.measure(trial, speedup).jobs < 10)
      expect (point.estimate is none) == (short_baselines or is_short)
      if is_short { is_any_short = true }
    }
  }

  expect (found.advice() == :inconclusive) == is_any_short
}
