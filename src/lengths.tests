import random
import ./machine { Speedups }
import ./samples { backlog, two_workers }

fn length_for(lines: Str, min_jobs: Int = 100) -> Int { choose(samples.parse(lines), 1, min_jobs) }

test "the length suits the program's costs and its rarest routine" {
  expect length_for(two_workers) == 20_000
  expect length_for(two_workers, min_jobs: 4000) == 50_000
  expect length_for("cores 1; routine a 1000000; routine unused 1; thread t; run a; done")
    == 5_000_000_000
  expect length_for("cores 1; routine a 1000000000; thread t; run a; done") == length_limit
  expect length_for("{two_workers}; routine rare 900; thread u; run rare") == 100_000
}

test "the length sees 4,000 jobs, 40 for each thread, and twice the minimum" {
  // One core does a job in 10 cycles, however many threads share it.
  expect length_for("cores 1; routine a 10; thread t 125; run a; done") == 50_000
  expect length_for("cores 1; routine a 10; thread t 126; run a; done") == 100_000
  expect length_for("cores 1; routine a 10; thread t 4096; run a; done") == 2_000_000

  // In 2,000,000 cycles, these do 4,000 jobs and about 3,992.
  expect length_for("cores 1; routine a 500; thread t; run a; done") == 2_000_000
  expect length_for("cores 1; routine a 501; thread t; run a; done") == 5_000_000

  expect length_for(two_workers, min_jobs: 2000) == 20_000
  expect length_for(two_workers, min_jobs: 2001) == 50_000
}

test "the length sees 40 laps of each thread, however many calls they make between them" {
  busy = "cores 201; routine a 10; thread t; run a; done"
  expect length_for("{busy}; routine nap 2500; thread u 200; run nap; done") == 100_000
  expect length_for("{busy}; routine nap 2600; thread u 200; run nap; done") == 200_000

  // These can't affect the jobs, so they don't hold up the search.
  expect length_for("{busy}; routine nap 2600; thread u 200; run nap") == 100_000
}

test "the search for a length draws the random numbers that the experiments will" {
  // On average, 2,000,000 cycles are just enough for 4,000 jobs.
  workload = samples.parse("cores 1; routine a 1..999; thread t; run a; done")
  seed = each(1..=6)
  jobs = Bench { workload, length: 2_000_000, seed }.measure(0, none).jobs
  expect choose(workload, seed, 100) == if jobs >= 4000 { 2_000_000 } else { 5_000_000 }
}

fn length_with_rare_routine(cost: Int) -> Int {
  length_for(
    "cores 2; routine a 10; routine rare {cost}; thread t; run a; done; thread u; run rare"
  )
}

test "the length sees 100 calls of each routine, unless that would take a million calls" {
  expect length_with_rare_routine(500) == 50_000
  expect length_with_rare_routine(506) == 100_000
  expect length_with_rare_routine(1_000_000_000) == 10_000_000
}

test "however late a program gets busy, even a check's longer runs are affordable" (seed: u32) {
  var rng = random.new(seed)
  pause = rng.between(1, 9) * 10.pow(rng.between(3, 5))
  hold = ["sleep {pause}; run work", "run long"][rng.below(2)]
  ticker = ["", "thread ticker; run tick; done"][rng.below(2)]
  workload = samples.parse("""
    cores 12; routine work 10; routine long {pause}; routine tick {rng.between(20, 500)}; lock l
    thread holder; acquire l; {hold}; release l; sleep {pause * rng.between(1, 9)}
    thread worker {rng.between(1, 10)}; run work; acquire l; release l; done
    {ticker}
    """)
  length = choose(workload, seed, 100, Budget { calls: 1000, effort: 1000 })

  // With its warm-up, such a run has up to 15 lengths. At a steady pace, that's up to 37,500 calls.
  var machine = Machine.new(workload, seed)
  machine.run_until(Time(15 * length))
  expect machine.reading().usage.sum(usage => usage.calls) <= 60_000
}

test "the length suits the rate that lasts once the queues have settled" {
  expect length_for(backlog(0)) == 100_000
  expect length_for(backlog(20_000)) == 100_000
}

test "the chosen length shows the true rate, however the work is bunched" (
  seed: u32,
  percent: machine.Percent?,
) {
  var rng = random.new(seed)
  threads = rng.between(1, 120)
  cores = [1, threads][rng.below(2)]
  cost = 100 * rng.between(1, 30)
  calls = rng.between(1, 3)
  jobs = [1, 8, 40][rng.below(3)]
  var steps: List<Text> = [
    "run a;".repeat(calls),
    "done;".repeat(jobs),
    "wait b;".repeat(rng.below(2)),
  ]
  rng.shuffle(edit steps)
  workload = samples.parse(
    "cores {cores}; routine a {cost}; barrier b; thread t {threads}; {steps.join("")}"
  )

  length = choose(workload, seed, 100)
  bench = Bench { workload, length, seed, on_doubt: :wait(settling_effort) }
  routine = workloads.RoutineId.at(workload.routines, 0)
  speedup = percent.map(saved => Speedups.only(workload, routine, saved, :virtual))

  // No core is ever idle. The ends of an experiment may cut off one of its 40 or so laps.
  exact = 1e8 * F64(cores * jobs) / F64(calls * cost * (100 - (percent else 0)))
  expect bench.measure(1, speedup).throughput(100) is some(rate)
    and (rate / exact - 1.0).abs() <= 1.0 / 39.0
}
