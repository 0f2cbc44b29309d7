import ./samples { backlog, one_worker, producing, two_workers }
import ./workloads { RoutineId }

fn verdict_for(real_gain: F64) -> Verdict {
  predicted = Estimate { gain: 0.5, margin: 0.125 }
  Check { predicted, real: Estimate { gain: real_gain, margin: 0.0625 } }.verdict()
}

test verdict_for {
  0.3125 => :confirmed
  0.6875 => :confirmed
  0.31   => :refuted
  0.69   => :refuted
}

// Checks a speedup of the first routine by half.
fn check_of(lines: Str, length: Int) -> Check {
  workload = samples.parse(lines)
  halved = Speedups.only(workload, RoutineId.at(workload.routines, 0), 50, :virtual)
  check(Bench { workload, length }, halved.percents)
}

test "halving a third of a thread's work gains a fifth, as Amdahl's law says" {
  checked = check_of("cores 1; routine a 5..15; routine b 20; thread t; run a; run b; done", 9000)
  expect checked.verdict() == :confirmed
  for found in [checked.predicted, checked.real] {
    expect found is some(gain) and gain.low() <= 0.2 <= gain.high() and gain.margin < 0.02
  }
}

// Both ways complete the same jobs, so only their delays and cycles tell them apart.
test "the predicted runs insert delays, and the real ones lower the cost and insert none" {
  workload = samples.parse(two_workers)
  (predicted, real) = run_both_ways(Bench { workload, length: 1000 }, [50])

  expect predicted == List.filled(24, Trial {
    baseline: experiments.Measurement { jobs: 200, elapsed: 1000, inserted: 0 },
    sped_up: experiments.Measurement { jobs: 400, elapsed: 3000, inserted: 2000 },
  })

  expect real == List.filled(8, Trial {
    baseline: experiments.Measurement { jobs: 2000, elapsed: 10_000, inserted: 0 },
    sped_up: experiments.Measurement { jobs: 4000, elapsed: 10_000, inserted: 0 },
  })
}

test "each trial has its own random numbers, which its two experiments share" {
  // Nothing calls the routine that's sped up, so only random numbers can make two runs differ.
  workload = samples.parse("cores 1; routine unused 1; routine a 1..99; thread t; run a; done")
  bench = Bench { workload, length: 5000 }
  (predicted, real) = run_both_ways(bench, [50, 0])
  for i, trial in predicted + real {
    expected = Bench { ..bench, length: if i < 24 { 5000 } else { 50_000 } }.measure(i, none)
    expect trial == Trial { baseline: expected, sped_up: expected }
  }
}

test "a prediction is refuted if its experiments ended before a queue could fill" {
  checked = check_of(backlog(500), 2000)
  expect checked.predicted?.gain == 1.0 and checked.verdict() == :refuted
}

test "a prediction from too few jobs is inconclusive, even if the real runs have enough" {
  checked = check_of(one_worker, 990)
  expect checked.real?.gain == 1.0 and checked.verdict() == :inconclusive
}

test "the real runs need enough jobs too" {
  expect check_of(one_worker, 99).real is none
  expect check_of(one_worker, 100).real?.gain == 1.0
}

// Checks a speedup by half, in a program whose queue never gets full.
fn check_with_queue(make: Int, use: Int, routine: Str) -> Check {
  workload = samples.parse(producing(make, use))
  bench = Bench { workload, length: 2000, min_jobs: 10, on_doubt: :wait(0) }
  check(
    bench,
    workload.routines.map(each => PercentOrZero(if each.name == routine { 50 } else { 0 })),
  )
}

test "a check is inconclusive, and names the queue, whichever of its runs it filled in" {
  with_speedup = check_with_queue(30, 20, "make")
  without_speedup = check_with_queue(20, 30, "use")
  in_longer_runs = check_with_queue(100, 102, "unused")
  expect in_longer_runs.predicted is not none
  for checked in [with_speedup, without_speedup, in_longer_runs] {
    expect checked.verdict() == :inconclusive and checked.doubts.size == 1
  }
}
