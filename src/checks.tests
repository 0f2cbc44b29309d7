import ./samples

fn verdict_for(real_gain: F64) -> Verdict {
  predicted = Estimate { gain: 0.5, margin: 0.125 }
  Check { predicted, real: Estimate { gain: real_gain, margin: 0.0625 } }.verdict()
}

test verdict_for {
  0.3125 => :confirmed
  0.6875 => :confirmed
  0.31   => :refuted
  0.69   => :refuted
}

// Checks a speedup of the first routine by half.
fn check_of(lines: Str, length: Int) -> Check {
  workload = samples.parse(lines)
  check(Bench { workload, length }, RoutineId.at(workload.routines, 0), 50)
}

test "halving a third of a thread's work gains a fifth, as Amdahl's law says" {
  checked = check_of("cores 1; routine a 5..15; routine b 20; thread t; run a; run b; done", 9000)
  expect checked.verdict() == :confirmed
  for found in [checked.predicted, checked.real] {
    expect found is some(gain) and gain.low() <= 0.2 <= gain.high() and gain.margin < 0.02
  }
}

test "a prediction is refuted if its experiments ended before a queue could fill" {
  checked = check_of(
    """
      cores 2; routine make 10; routine use 20; queue q 500
      thread producer; run make; push q; done
      thread consumer; pop q; run use
      """,
    2000,
  )
  expect checked.predicted?.gain == 1.0 and checked.verdict() == :refuted
}

test "a prediction from too few jobs is inconclusive, even if the real runs have enough" {
  checked = check_of("cores 1; routine a 10; thread t; run a; done", 990)
  expect checked.real?.gain == 1.0 and checked.verdict() == :inconclusive
}
