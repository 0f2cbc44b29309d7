import random
import ./plain_machine { PlainMachine }
import ./samples

// A job that's due in cycle 1,000 is counted, so the answers are easy to work out by hand.
fn jobs_in_1000_cycles(lines: Str) -> Int {
  var machine = Machine.new(samples.parse(lines), 1)
  machine.run_until(1001)
  machine.jobs
}

test "threads run side by side, as far as the cores allow" {
  expect jobs_in_1000_cycles("cores 1; routine a 10; thread t; run a; done") == 100
  expect jobs_in_1000_cycles("cores 8; routine a 10; thread t 3; run a; done") == 300
  expect jobs_in_1000_cycles("cores 2; routine a 10; thread t 3; run a; done") == 200
}

test "threads take turns on a core" {
  lines = "cores 1; routine a 10; routine b 40; thread hog; run b; thread t; run a; done"
  expect jobs_in_1000_cycles(lines) == 20
}

test "a lock lets one thread in at a time" {
  lines = "cores 4; routine a 10; lock l; thread t 4; acquire l; run a; release l; done"
  expect jobs_in_1000_cycles(lines) == 100
}

test "a full queue holds its producer back" {
  capacity = each(0, 1, 7)
  expect jobs_in_1000_cycles("""
    cores 2; routine fast 1; routine slow 100; queue q {capacity}
    thread producer; run fast; push q; done
    thread consumer; pop q; run slow
    """)
    == 10 + capacity
}

test "an empty queue holds its consumers back" {
  expect jobs_in_1000_cycles("""
    cores 4; routine fast 1; routine slow 100; queue q 5
    thread producer; run slow; push q
    thread consumer 2; pop q; done; run fast
    """)
    == 10
}

test "a queue's traffic has the levels that it reached between the ends of a stretch" {
  workload = samples.parse("""
    cores 1; routine a 10; queue q 9
    thread t; push q; push q; run a; push q; push q; run a; pop q; pop q; pop q; push q; run a; done
    """)
  var machine = Machine.new(workload, 1)
  machine.run_until(5)
  expect machine.take_traffic()[..workload.queues.size]
    == [Traffic { lowest: 0, highest: 2, pushes: 2 }]

  // It starts and ends this stretch with two items.
  machine.run_until(25)
  expect machine.take_traffic()[..workload.queues.size]
    == [Traffic { lowest: 1, highest: 4, pushes: 3 }]
  expect machine.take_traffic()[..workload.queues.size]
    == [Traffic { lowest: 2, highest: 2, pushes: 0 }]
}

test "a circuit's traffic leaves out the items that are put back" {
  workload = samples.parse("""
    cores 3; routine poll 1; routine make 10; routine use 25; queue q 99
    thread maker; run make; push q; done
    thread poller; pop q; run poll; push q
    thread user; run use; pop q
    """)
  var machine = Machine.new(workload, 1)
  machine.run_until(45)
  expect machine.take_traffic()[workload.queues.size..]
    == [Traffic { lowest: 0, highest: 3, pushes: 4 }]
  machine.run_until(79)
  expect machine.take_traffic()[workload.queues.size..]
    == [Traffic { lowest: 3, highest: 5, pushes: 3 }]
}

test "the longest line is remembered until it's forgotten, and then starts from those still in it" {
  (steps, server) = each(
    ("pop q", "run a; push q"),
    ("push q", "run a; pop q"),
    ("acquire l; run a; release l", "acquire l; run a; release l; run long"),
  )
  workload = samples.parse("""
    cores 6; routine a 10; routine long 999; queue q 0; lock l
    thread server; {server}
    thread t 5; {steps}; run long; done
    """)
  step = workload.groups[1].steps[0]
  var machine = Machine.new(workload, 1)
  machine.run_until(25)
  expect machine.longest_line(step) == 5
  machine.forget_lines()
  expect machine.longest_line(step) == 3
}

test "a barrier makes its members wait for the slowest" {
  expect jobs_in_1000_cycles("""
    cores 4; routine fast 1; routine slow 50; barrier b
    thread hare 3; run fast; wait b; wait b; done
    thread tortoise; run slow; wait b; wait b
    """)
    == 60
}

test "costs are drawn from the whole range" {
  var machine = Machine.new(samples.parse("cores 1; routine a 1..3; thread t; run a; done"), 1)
  machine.run_until(20_000)
  expect 9_900 <= machine.usage[0].calls <= 10_100
  expect 20_000 <= machine.usage[0].cycles <= 20_002
}

test "a sleeping thread gives up its core, and keeps its locks" {
  threads = "cores 1; routine a 10; lock l; thread t 4"
  expect jobs_in_1000_cycles("{threads}; run a; done; sleep 30") == 100
  expect jobs_in_1000_cycles("{threads}; acquire l; run a; sleep 30; release l; done") == 25
}

test "workers that sleep are held back by their cores or their laps, whichever step is first" (
  seed: u32,
) {
  var rng = random.new(seed)
  cores = rng.between(1, 4)
  workers = rng.between(1, 12)
  cost = rng.between(1, 10)
  sleep = rng.between(1, 30)
  steps = each("sleep {sleep}; run a; done", "run a; sleep {sleep}; done")
  jobs = jobs_in_1000_cycles("cores {cores}; routine a {cost}; thread t {workers}; {steps}")

  // Each worker may start up to a lap late, and end partway through one.
  exact = min(1000 * cores / cost, 1000 * workers / (cost + sleep))
  expect exact - 2 * workers <= jobs <= exact
}

test "a thread wakes in its own turn, by the file's order" {
  // The sleep ends in cycle 1,000, just as the hog does a lap and gives way to any that's waiting.
  start = "cores 1; routine a 500"
  hog = "thread hog; run a"
  expect jobs_in_1000_cycles("{start}; thread t; sleep 1000; done; run a; {hog}") == 1
  expect jobs_in_1000_cycles("{start}; {hog}; thread t; sleep 500; done; run a") == 0
}

test "with a core for every thread, a sleep takes just as long as a routine with its range" (
  seed: u32,
) {
  start = "cores 2; routine a 1..9; routine disk 3..8; routine net 4; thread t 2; run a"
  var sleeping = Machine.new(samples.parse("{start}; sleep 3..8; sleep 4; done"), seed)
  var running = Machine.new(samples.parse("{start}; run disk; run net; done"), seed)
  for deadline in 0..300 {
    sleeping.run_until(deadline)
    running.run_until(deadline)
    expect sleeping.jobs == running.jobs
  }
}

// Drawing optionals leaves routines alone far more often than drawing zeros would.
fn speedups_of(percents: [Percent?; 3], method: Method) -> Speedups {
  Speedups { percents: percents.map(percent => PercentOrZero(percent else 0)), method }
}

test "the machine agrees with one that goes cycle by cycle, and has no delay counters" (
  seed: u32,
  is_tangled: Bool,
  change: ([Percent?; 3], Method)?,
) {
  workload = samples.generate(seed, is_tangled)
  speedups = change.map(((percents, method)) => speedups_of(percents, method))

  var machine = Machine.new(workload, seed, speedups)
  var plain = PlainMachine.new(workload, seed, speedups)
  for deadline in 0..400 by 37 {
    machine.run_until(deadline)
    plain.run_until(deadline)
    expect (machine.timeline.clock, machine.timeline.ledger.total, machine.jobs)
      == (plain.clock, plain.inserted, plain.jobs)
    expect machine.reading().usage.map(usage => usage.cycles) == plain.routine_cycles
    expect machine.reading().laps == plain.laps()
    expect (machine.calls, machine.steps) == (plain.calls, plain.steps)
    expect machine.take_traffic()[..workload.queues.size] == plain.take_traffic()
  }
}

test "virtual speedups complete each job in the same effective cycle as real ones" (
  seed: u32,
  is_tangled: Bool,
  percents: [Percent?; 3],
) {
  workload = samples.generate(seed, is_tangled)
  var paused = Machine.new(workload, seed, speedups_of(percents, :virtual))
  var lowered = Machine.new(workload, seed, speedups_of(percents, :real))
  for deadline in 0..1000 {
    paused.run_until(deadline)
    lowered.run_until(deadline)
    expect paused.jobs == lowered.jobs
  }

  // What was inserted is just what the real speedups saved, and those insert nothing.
  saved = paused.usage.sum(usage => usage.cycles) - lowered.usage.sum(usage => usage.cycles)
  expect paused.timeline.ledger.total == saved
    and paused.timeline.clock - saved == lowered.timeline.clock
  expect lowered.timeline.ledger.total == 0
}

test "a sleeping thread has no core, isn't busy or stuck, and wakes within its range" (
  seed: u32,
  is_tangled: Bool,
  percents: [Percent?; 3],
  method: Method,
) {
  var machine = Machine.new(samples.generate(seed, is_tangled), seed, speedups_of(percents, method))
  var slept = Map<(Int, Int, Int), Int>()  // cycles, for each thread, lap and step
  for deadline in 1..300 {
    machine.run_until(deadline)
    accounts = machine.reading().accounts
    expect machine.idle_cores + accounts.count(account => not account.is_blocked)
      == machine.workload.cores

    for id, thread in machine.threads {
      if not accounts[id].is_blocked or machine.runnable.any(other => other == id) { continue }
      :sleep(_, high) = machine.latest_step(id) else continue
      expect machine.timeline.busy_until[id] <= machine.timeline.clock
      expect not machine.stuck_threads().has(id)

      edit cycles = slept.get_or_insert((id, thread.laps, thread.next_step), 0)
      cycles += 1
      expect cycles <= high
    }
  }
}

fn sped_up(lines: Str, name: Str, percent: Percent, method: Method) -> Machine {
  workload = samples.parse(lines)
  routine = workload.find_routine(name) else panic("it's declared")
  Machine.new(workload, 1, Speedups.only(workload, routine, percent, method))
}

test "a thread pauses for a delay if it's running, and not if it's blocked" {
  lines = """
    cores 3; routine slow 100; routine fast 10; queue q 0
    thread consumer; pop q; run fast; done
    thread producer; run slow; push q
    thread bystander; run fast
    """
  var machine = sped_up(lines, "slow", 40, :virtual)

  // The first call of slow ends at 100 on the clock, and its delay of 40 puts that at 60. The
  // consumer waited for it, so it only pauses for the second call, which starts as it wakes.
  machine.run_until(71)
  expect (machine.timeline.clock, machine.jobs) == (71 + 80, 1)
  expect machine.timeline.ledger.accounts == [
    Account { sat_through: 40, paused: 40, is_blocked: true },
    Account { own: 80, is_blocked: false },
    Account { paused: 80, is_blocked: false },
  ]
}

test "a thread sits through the delays in its sleep, which ends in the same effective cycle" {
  lines = """
    cores 2; routine a 100; routine b 10
    thread napper; sleep 130; done; run b
    thread worker; run a
    """
  var machine = sped_up(lines, "a", 40, :virtual)
  machine.run_until(130)
  expect machine.jobs == 0

  machine.run_until(131)
  expect (machine.timeline.clock, machine.jobs) == (131 + 120, 1)
  expect machine.reading().accounts[0] == Account { sat_through: 120, is_blocked: false }
}

test "a routine of one cycle can be sped up" {
  var machine = sped_up("cores 1; routine a 1; thread t; run a; done", "a", 75, each(Method.all))
  machine.run_until(100)
  expect machine.jobs == 396
}

test "speedups complete the same jobs as editing the costs in the file does" (
  seed: u32,
  is_tangled: Bool,
  percents: [Percent?; 3],
  method: Method,
) {
  var workload = samples.generate(seed, is_tangled), edited = samples.generate(seed, is_tangled)
  for i, percent in percents {
    routine = copy workload.routines[i]
    full = workloads.Cost(100 * routine.min_cost)
    lowered = workloads.Cost((100 - (percent else 0)) * routine.min_cost)
    workload.routines[i] = workloads.Routine { ..routine, min_cost: full, max_cost: full }
    edited.routines[i] = workloads.Routine { ..routine, min_cost: lowered, max_cost: lowered }
  }

  var machine = Machine.new(workload, seed, speedups_of(percents, method))
  var by_hand = Machine.new(edited, seed)
  for deadline in 0..20_000 by 41 {
    machine.run_until(deadline)
    by_hand.run_until(deadline)
    expect machine.jobs == by_hand.jobs
  }
}

test "each thread carries each routine's fraction of a cycle separately" {
  // Every call saves half a cycle, so shared halves would add up during the first lap.
  workload = samples.parse("cores 2; routine a 1; routine b 1; thread t 2; run a; run b; done")
  var machine = Machine.new(workload, 1, Speedups { percents: [50, 50], method: :virtual })
  machine.run_until(2)
  expect machine.reading().inserted == 0
  machine.run_until(3)
  expect machine.reading().inserted == 4
}

fn deadlock_after_1000_cycles(lines: Str) -> Text? {
  var machine = Machine.new(samples.parse("cores 4; routine a 10; {lines}"), 1)
  machine.run_until(1000)
  machine.deadlock()
}

test "locks that are taken in opposite orders deadlock, even if another thread carries on" {
  bystander = each("", "thread bystander; run a; done")
  expect deadlock_after_1000_cycles("""
    lock x; lock y; {bystander}
    thread one; acquire x; run a; acquire y; release y; release x; done
    thread two; acquire y; run a; acquire x; release x; release y
    """)
    == "one is stuck at `acquire y`; two is stuck at `acquire x`"
}

test "a thread that's still running can't free those that wait for a stuck one" {
  stuck = "routine long 9999; queue q 0; lock l; barrier b; thread one; run a; done"
  expect deadlock_after_1000_cycles("""
    {stuck}; acquire l; pop q; release l
    thread two; run a; acquire l; release l
    thread late; run long; acquire l; release l
    """)
    == "one is stuck at `pop q`; two is stuck at `acquire l`"
  expect deadlock_after_1000_cycles("""
    {stuck}; pop q; wait b
    thread two; run a; wait b
    thread late; run long; wait b
    """)
    == "one is stuck at `pop q`; two is stuck at `wait b`"
}

test deadlock_after_1000_cycles {
  "queue q 3; thread t 2; run a; push q; done" => "t is stuck at `push q`"
  "queue q 3; thread t; pop q; run a; done"    => "t is stuck at `pop q`"
  "barrier b; queue q 0; thread t; run a; wait b; done; thread u; pop q; run a; wait b" => "t is stuck at `wait b`; u is stuck at `pop q`"
  "routine long 9999; barrier b; thread t; run a; wait b; done; thread u; run long; wait b" => none
}

test "neither a sleeping thread nor one that waits for it is deadlocked" {
  (sleeper, waiter) = each(
    ("sleep 9999", "sleep 9999"),
    ("acquire l; sleep 9999; release l", "acquire l; release l"),
    ("sleep 9999; push q", "pop q"),
    ("sleep 9999; pop q", "push q"),
    ("sleep 9999; wait b", "wait b"),
  )
  expect deadlock_after_1000_cycles(
    "lock l; queue q 0; barrier b; thread t; {sleeper}; run a; thread u; run a; {waiter}; done"
  ) is none
}

test "a sleeping thread doesn't hide a deadlock of others" {
  expect deadlock_after_1000_cycles(
    "queue q 0; thread t; run a; sleep 9999; done; thread u; sleep 5; pop q; run a"
  ) == "u is stuck at `pop q`"
}

fn Machine.progress(self, thread: Int) -> (Int, Int) {
  (@threads[thread].next_step, @timeline.busy_until[thread])
}

test "a deadlock is found when no thread can act, and only names threads that never act again" (
  seed: u32,
  is_tangled: Bool,
) {
  var machine = Machine.new(samples.generate(seed, is_tangled), seed)
  var stuck = List<Int>()
  for deadline in 0..1000 by 7 {
    before = stuck.map(thread => machine.progress(thread))
    machine.run_until(deadline)
    expect stuck.map(thread => machine.progress(thread)) == before

    stuck = machine.stuck_threads()
    if not is_tangled { expect stuck.is_empty() }

    // Idle cores aren't enough, since a thread may be asleep. No sleep or call lasts 100 cycles.
    var ahead = copy machine.timeline
    if ahead.next_turn(deadline + 100) is none { expect stuck.size == machine.threads.size }
  }
}
