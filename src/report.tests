import ./samples
import ./workloads { GroupId, QueueId, RoutineId }

test rate {
  0.0       => "0"
  0.001     => "0.001000"
  12.345678 => "12.35"
  999.4     => "999.4"
  999.96    => "1,000"
  1234567.8 => "1,234,568"
}

test signed_percent {
  0.256   => "+25.6%"
  -0.03   => "-3.0%"
  -0.0004 => "0.0%"
}

test "every report names the queues that hadn't settled" {
  workload = samples.parse("""
    cores 3; routine make 10; routine use 20; routine store 40; queue q 1000000; queue r 1000000
    thread producer; run make; push q; done
    thread consumer; pop q; run use; push r
    thread saver; pop r; run store
    """)
  bench = Bench { workload, length: 2000, on_doubt: :wait(0) }
  routine = RoutineId.at(workload.routines, 0)
  speedup = Speedups.only(workload, routine, 50, :virtual)

  expect busy_profile(bench, bench.observe(0, none))
    .starts_with("200 jobs in 2,000 cycles: inconclusive (queues q, r hadn't settled)\n")
  expect experiment(bench, speedup, bench.observe(0, speedup))
    .contains("400 jobs in 2,000 cycles: inconclusive (queues q, r hadn't settled)\n")
  expect causal_profile(bench, profiler.profile(bench))
    .starts_with("Inconclusive: queues q, r hadn't settled.\n\nBaseline: inconclusive\n")
  expect check(bench, speedup, checks.check(bench, speedup.percents)) == """
    Throughput with make sped up by 50%

    predicted  inconclusive  24 runs of 2,000 cycles, delaying the other threads
    real       inconclusive  8 runs of 20,000 cycles, with its costs lowered

    Inconclusive: queues q, r hadn't settled.

    """
}

test "a report names the threads that made too few laps, after any queues" {
  workload = samples.parse("""
    cores 4; routine make 10; routine use 500; queue q 1000000
    thread producer; run make; push q; done
    thread consumer 2; pop q; run use
    thread janitor; run use; push q
    """)
  bench = Bench { workload, length: 2000, on_doubt: :wait(0) }
  expect jobs_and_rate(bench, bench.measure(0, none)).ends_with(
    "(queue q hadn't settled, and threads consumer, janitor went through their steps fewer than 10 times)"
  )
}

test "an inconclusive profile, check or plan suggests more cycles, unless it names a queue" {
  workload = samples.parse("""
    cores 2; routine a 10; queue q 1; queue r 1
    thread t; run a; push q; push r; done
    thread u; run a; pop q; pop r
    """)
  bench = Bench { workload, length: 1 }
  queues = List.filled_by(each(0..=2), i => Doubt.unsettled(QueueId.at(workload.queues, i)))
  threads = List.filled_by(each(0..=2), i => Doubt.too_few_laps(GroupId.at(workload.groups, i)))
  doubts = queues + threads

  speedup = Speedups.only(workload, RoutineId.at(workload.routines, 0), 50, :virtual)
  for text in [
    causal_profile(bench, Profile { ..profiler.profile(bench), doubts }),
    check(bench, speedup, Check { predicted: none, real: none, doubts }),
    plan(bench, 20, :inconclusive(planner.Inconclusive { doubts })),
  ] {
    expect text.lines().first_where(line => line.starts_with("Inconclusive: ")) is some(line)
      and line.ends_with(". Try more --cycles.") == queues.is_empty()
  }
}

const three_routines = """
  cores 1; routine a 10; routine b 40; routine c 40
  thread t; run a; run a; run b; run c; done
  """

test "the busiest routine has the most cycles, and not the most calls" {
  bench = Bench { workload: samples.parse(three_routines), length: 10_000 }
  expect busy_profile(bench, bench.observe(0, none)).ends_with("""
    routine  calls  cycles   busy
    b          100   4,000  40.0%
    c          100   4,000  40.0%
    a          200   2,000  20.0%

    """)
}

// Each routine has one point, at 30%. They're ranked in the order a, c, b.
fn report_of(estimates: [Estimate?; 3]) -> Text {
  bench = Bench { workload: samples.parse(three_routines), length: 10_000 }
  curves = List.filled_by(3, rank => Curve {
    routine: RoutineId.at(bench.workload.routines, [0, 2, 1][rank]),
    points: [profiler.Point { percent: 30, estimate: estimates[rank] }],
    experiments: 4,
  })

  causal_profile(bench, Profile {
    baseline: 10_000.0,
    usage: bench.observe(0, none).usage,
    curves,
    experiments: 36,
    inconclusive: estimates.count(estimate => estimate is none),
    doubts: [],
  })
}

test "the advice names the routine that clearly helps, even if a noisier one ranks higher" {
  noisy = Estimate { gain: 0.5, margin: 0.5 }
  clear = Estimate { gain: 0.2, margin: 0.01 }
  expect report_of([noisy, clear, clear]).starts_with("Optimize c, which is also the busiest")
  expect report_of([noisy, noisy, clear]).starts_with("Optimize b, which is also the busiest")
}

test "every routine is ranked and charted, and an inconclusive point shows no number" {
  loss = Estimate { gain: -0.25, margin: 0.01 }
  expect report_of([loss, loss, none]) == """
    Inconclusive: 1 experiment completed fewer than 100 jobs. Try more --cycles.

    Baseline: 10,000 jobs per million cycles
    36 experiments of 10,000 cycles each

    routine   busy   gain at 30%  experiments
    a        20.0%        -25.0%            4
    c        40.0%        -25.0%            4
    b        40.0%  inconclusive            4

    a
    speedup  throughput    gain
         0%      10,000                ░░░░░░░░░░░░░░░░░░░░░░░░░░░░░░░░░░░░░░░░
        30%       7,500  -25.0%  ±1.0  ░░░░░░░░░░░░░░░░░░░░░░░░░░░░░░··········

    c
    speedup  throughput    gain
         0%      10,000                ░░░░░░░░░░░░░░░░░░░░░░░░░░░░░░░░░░░░░░░░
        30%       7,500  -25.0%  ±1.0  ░░░░░░░░░░░░░░░░░░░░░░░░░░░░░░··········

    b
    speedup    throughput  gain
         0%        10,000          ░░░░░░░░░░░░░░░░░░░░░░░░░░░░░░░░░░░░░░░░
        30%  inconclusive

    """
}

// With a top gain of 9, the baseline takes four cells.
test bar {
  0.0, 9.0    => "░░░░"
  0.5, 9.0    => "░░░░██"
  0.625, 9.0  => "░░░░██▌"
  -0.25, 9.0  => "░░░·"
  -0.999, 9.0 => "····"
  9.0, 9.0    => "░░░░████████████████████████████████████"
}
