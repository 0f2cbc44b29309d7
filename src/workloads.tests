import random
import ./machine { Machine, Speedups }
import ./samples

// Each text has the steps of one more thread, beside a worker that uses the lock l.
fn influential_among(others: [Str], cores: Int = 9) -> List<Int> {
  var lines = """
    cores {cores}; routine a 1; lock l; lock m; queue q 1; barrier b
    thread worker; acquire l; run a; release l; done
    """
  for i, steps in others { lines += "; thread t{i}; run a; {steps}" }
  samples.parse(lines).influential_groups().map(group => Int(group)).sorted()
}

test "a thread can affect the jobs through a chain of others, or through the cores" {
  expect influential_among(["wait b", "pop q; wait b", "acquire l; push q; release l", ""])
    == [0, 1, 2, 3]
  expect influential_among(["wait b", "pop q; wait b", "acquire m; push q; release m", "done"])
    == [0, 4]
  expect influential_among(["", ""], cores: 3) == [0]
  expect influential_among(["", ""], cores: 2) == [0, 1, 2]
}

fn jobs_done(workload: Workload, speedups: Speedups?) -> Int {
  var machine = Machine.new(workload, 1, speedups)
  machine.run_until(1000)
  machine.reading().jobs
}

test "the speed of a thread that isn't influential never changes the jobs" (seed: u32) {
  var rng = random.new(seed)
  var lines = "cores {rng.between(4, 7)}; lock l; lock m; queue q 1; queue r 1; barrier b"
  for i in 0..5 {
    lines += "; routine r{i} {rng.between(5, 30)}; thread t{i}; "
    lines += [
      "acquire l; run r{i}; release l",
      "acquire m; run r{i}; release m",
      "run r{i}",
    ][rng.below(3)]
    lines += ["; push q", "; pop q", "; push r", "; pop r", "; wait b", "", ""][rng.below(7)]
  }

  workload = samples.parse("{lines}; done")
  influential = workload.influential_groups()
  for i in 0..5 {
    if influential.has(GroupId.at(workload.groups, i)) { continue }
    speedups = Speedups.only(workload, RoutineId.at(workload.routines, i), 80, :real)
    expect jobs_done(workload, speedups) == jobs_done(workload, none)
  }
}
