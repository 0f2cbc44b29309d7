import ./plain_machine { PlainMachine }
import ./samples

// A job that's due in cycle 1,000 is counted, so the answers are easy to work out by hand.
fn jobs_in_1000_cycles(lines: Str) -> Int {
  var machine = Machine.new(samples.parse(lines), 1)
  machine.run_until(1001)
  machine.jobs
}

test "threads run side by side, as far as the cores allow" {
  expect jobs_in_1000_cycles("cores 1; routine a 10; thread t; run a; done") == 100
  expect jobs_in_1000_cycles("cores 8; routine a 10; thread t 3; run a; done") == 300
  expect jobs_in_1000_cycles("cores 2; routine a 10; thread t 3; run a; done") == 200
}

test "threads take turns on a core" {
  lines = "cores 1; routine a 10; routine b 40; thread hog; run b; thread t; run a; done"
  expect jobs_in_1000_cycles(lines) == 20
}

test "a lock lets one thread in at a time" {
  lines = "cores 4; routine a 10; lock l; thread t 4; acquire l; run a; release l; done"
  expect jobs_in_1000_cycles(lines) == 100
}

test "a full queue holds its producer back" {
  capacity = each(0, 1, 7)
  expect jobs_in_1000_cycles("""
    cores 2; routine fast 1; routine slow 100; queue q {capacity}
    thread producer; run fast; push q; done
    thread consumer; pop q; run slow
    """)
    == 10 + capacity
}

test "an empty queue holds its consumers back" {
  expect jobs_in_1000_cycles("""
    cores 4; routine fast 1; routine slow 100; queue q 5
    thread producer; run slow; push q
    thread consumer 2; pop q; done; run fast
    """)
    == 10
}

test "a barrier makes its members wait for the slowest" {
  expect jobs_in_1000_cycles("""
    cores 4; routine fast 1; routine slow 50; barrier b
    thread hare 3; run fast; wait b; wait b; done
    thread tortoise; run slow; wait b; wait b
    """)
    == 60
}

test "costs are drawn from the whole range" {
  var machine = Machine.new(samples.parse("cores 1; routine a 1..3; thread t; run a; done"), 1)
  machine.run_until(20_000)
  expect 9_900 <= machine.usage[0].calls <= 10_100
  expect 20_000 <= machine.usage[0].cycles <= 20_002
}

test "the machine agrees with one that goes cycle by cycle" (seed: u32, is_tangled: Bool) {
  workload = samples.generate(seed, is_tangled)
  var machine = Machine.new(workload, seed), plain = PlainMachine.new(workload, seed)
  for deadline in 0..400 by 37 {
    machine.run_until(deadline)
    plain.run_until(deadline)
    expect (machine.clock, machine.jobs) == (plain.clock, plain.jobs)
    expect machine.usage.map(usage => usage.cycles) == plain.routine_cycles
  }
}

fn deadlock_after_1000_cycles(lines: Str) -> Text? {
  var machine = Machine.new(samples.parse("cores 4; routine a 10; {lines}"), 1)
  machine.run_until(1000)
  machine.deadlock()
}

test "locks that are taken in opposite orders deadlock, even if another thread carries on" {
  bystander = each("", "thread bystander; run a; done")
  expect deadlock_after_1000_cycles("""
    lock x; lock y; {bystander}
    thread one; acquire x; run a; acquire y; release y; release x; done
    thread two; acquire y; run a; acquire x; release x; release y
    """)
    == "one is stuck at `acquire y`; two is stuck at `acquire x`"
}

test deadlock_after_1000_cycles {
  "queue q 3; thread t 2; run a; push q; done" => "t is stuck at `push q`"
  "queue q 3; thread t; pop q; run a; done"    => "t is stuck at `pop q`"
  "barrier b; queue q 0; thread t; run a; wait b; done; thread u; pop q; run a; wait b" => "t is stuck at `wait b`; u is stuck at `pop q`"
  "routine long 9999; barrier b; thread t; run a; wait b; done; thread u; run long; wait b" => none
}

fn Thread.progress(self) -> (Int, Int) { (@next_step, @busy_until) }

test "a deadlock is found when no thread can act, and only names threads that never act again" (
  seed: u32,
  is_tangled: Bool,
) {
  var machine = Machine.new(samples.generate(seed, is_tangled), seed)
  var stuck = List<Int>()
  for deadline in 0..1000 by 7 {
    before = stuck.map(thread => machine.threads[thread].progress())
    machine.run_until(deadline)
    expect stuck.map(thread => machine.threads[thread].progress()) == before

    stuck = machine.stuck_threads()
    if not is_tangled { expect stuck.is_empty() }
    if machine.idle_cores == machine.workload.cores { expect stuck.size == machine.threads.size }
  }
}
