import ./samples
import ./workloads

test rate {
  0.0       => "0"
  0.001     => "0.001000"
  12.345678 => "12.35"
  999.4     => "999.4"
  999.96    => "1,000"
  1234567.8 => "1,234,568"
}

test signed_percent {
  0.256   => "+25.6%"
  -0.03   => "-3.0%"
  -0.0004 => "0.0%"
}

test "every report names the queues that hadn't settled" {
  workload = samples.parse("""
    cores 3; routine make 10; routine use 20; routine store 40; queue q 1000000; queue r 1000000
    thread producer; run make; push q; done
    thread consumer; pop q; run use; push r
    thread saver; pop r; run store
    """)
  bench = Bench { workload, length: 2000, patience: 0 }
  routine = workloads.RoutineId.at(workload.routines, 0)
  speedup = Speedup { routine, percent: 50, method: :virtual }

  expect busy_profile(bench, bench.observe(0, none))
    .starts_with("200 jobs in 2,000 cycles: inconclusive (queues q, r hadn't settled)\n")
  expect experiment(bench, speedup, bench.observe(0, speedup))
    .contains("400 jobs in 2,000 cycles: inconclusive (queues q, r hadn't settled)\n")
  expect causal_profile(bench, profiler.profile(bench))
    .starts_with("Inconclusive: queues q, r hadn't settled.\n\nBaseline: inconclusive\n")
  expect check(bench, speedup, checks.check(bench, routine, 50)) == """
    Throughput with make sped up by 50%

    predicted  inconclusive  24 runs of 2,000 cycles, delaying the other threads
    real       inconclusive  8 runs of 20,000 cycles, with its costs lowered

    Inconclusive: queues q, r hadn't settled.

    """
}

// With a top gain of 9, the baseline takes four cells.
test bar {
  0.0, 9.0    => "░░░░"
  0.5, 9.0    => "░░░░██"
  0.625, 9.0  => "░░░░██▌"
  -0.25, 9.0  => "░░░·"
  -0.999, 9.0 => "····"
  9.0, 9.0    => "░░░░████████████████████████████████████"
}
