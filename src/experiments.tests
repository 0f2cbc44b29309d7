import ./samples

const steady = "cores 2; routine a 10; thread t 2; run a; done"

test "the warm-up isn't measured" (trial: u8) {
  measured = Bench { workload: samples.parse(steady), length: 1000, seed: 1 }.measure(trial)
  expect (measured.jobs, measured.cycles) == (200, 1000)
  expect measured.usage == [Usage { calls: 200, cycles: 2000 }]
  expect measured.throughput() == 200_000.0
}

test "a trial can be repeated, and other trials and seeds differ" {
  workload = samples.parse("cores 1; routine a 1..99; thread t; run a; done")
  bench = Bench { workload, length: 50_000, seed: each(Int.min_value(), 1, Int.max_value()) }
  expect bench.measure(0) == bench.measure(0)
  expect bench.measure(0) != bench.measure(1)
  expect bench.measure(0) != Bench { ..bench, seed: 2 }.measure(0)
}

test "a deadlocked program has no measurement" {
  workload = samples.parse("cores 1; routine a 1; queue q 5; thread t; run a; push q; done")
  expect Bench { workload, length: 100, seed: 1 }.measure(0) fails Deadlock { .. }
}

fn length_for(lines: Str) -> Int { choose_length(samples.parse(lines), 1) }

test "the length suits the program's costs and its rarest routine" {
  expect length_for(steady) == 20_000
  expect length_for("cores 1; routine a 1000000; routine unused 1; thread t; run a; done")
    == 5_000_000_000
  expect length_for("cores 1; routine a 1000000000; thread t; run a; done") == length_limit
  expect length_for("{steady}; routine rare 900; thread u; run rare") == 100_000
}
