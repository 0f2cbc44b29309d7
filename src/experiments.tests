import ./samples

const steady = "cores 2; routine a 10; thread t 2; run a; done"

test "the warm-up isn't measured" (trial: u8) {
  details = Bench { workload: samples.parse(steady), length: 1000 }.observe(trial, none)
  expect details.measurement == Measurement { jobs: 200, elapsed: 1000, inserted: 0 }
  expect details.usage == [Usage { calls: 200, cycles: 2000 }]
}

test "delays are subtracted from the time, and too few jobs are inconclusive" {
  measurement = Measurement { jobs: 200, elapsed: 3000, inserted: 2000 }
  expect measurement.throughput(200) == 200_000.0
  expect measurement.throughput(201) is none
}

test "an experiment measures what a real speedup does, and each thread accounts for every delay" (
  seed: u32,
  percent: machine.Percent,
) {
  bench = Bench { workload: samples.generate(seed, false), length: 2000, seed }
  routine = workloads.RoutineId.at(bench.workload.routines, Int(seed) % 3)
  paused = bench.observe(0, Speedup { routine, percent, method: :virtual })
  lowered = bench.observe(0, Speedup { routine, percent, method: :real })
  inserted = paused.measurement.inserted
  expect paused.measurement
    == Measurement { ..lowered.measurement, elapsed: 2000 + inserted, inserted }
  expect paused.accounts.all(account => account.counter() == inserted)
  expect paused.accounts.sum(account => account.own) == inserted
}

test "a trial can be repeated, and other trials and seeds differ" {
  workload = samples.parse("cores 1; routine a 1..99; thread t; run a; done")
  bench = Bench { workload, length: 50_000, seed: each(Int.min_value(), 1, Int.max_value()) }
  expect bench.observe(0, none) == bench.observe(0, none)
  expect bench.observe(0, none) != bench.observe(1, none)
  expect bench.observe(0, none) != Bench { ..bench, seed: 2 }.observe(0, none)
}

test "a deadlocked program has no measurement" {
  workload = samples.parse("cores 1; routine a 1; queue q 5; thread t; run a; push q; done")
  expect Bench { workload, length: 100, seed: 1 }.observe(0, none) fails Deadlock { .. }
}

fn length_for(lines: Str, min_jobs: Int = 100) -> Int {
  choose_length(samples.parse(lines), 1, min_jobs)
}

test "the length suits the program's costs and its rarest routine" {
  expect length_for(steady) == 20_000
  expect length_for(steady, min_jobs: 4000) == 50_000
  expect length_for("cores 1; routine a 1000000; routine unused 1; thread t; run a; done")
    == 5_000_000_000
  expect length_for("cores 1; routine a 1000000000; thread t; run a; done") == length_limit
  expect length_for("{steady}; routine rare 900; thread u; run rare") == 100_000
}
