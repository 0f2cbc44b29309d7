import ./plain_machine { PlainMachine }
import ./samples { backlog, two_workers }
import ./workloads { GroupId, QueueId }

test "the warm-up isn't measured" (trial: u8) {
  details = Bench { workload: samples.parse(two_workers), length: 1000 }.observe(trial, none)
  expect details.measurement == Measurement { jobs: 200, elapsed: 1000, inserted: 0 }
  expect details.usage == [Usage { calls: 200, cycles: 2000 }]
}

test "the first warm-up is from a quarter to a half of the length, and varies with the trial" {
  lengths = Set.of(List.filled_by(200, trial => warm_up_length(20, trial)))
  expect lengths.keys().sorted() == [5, 6, 7, 8, 9, 10]
}

test "delays are subtracted from the time, and too few jobs are inconclusive" {
  measurement = Measurement { jobs: 200, elapsed: 3000, inserted: 2000 }
  expect measurement.throughput(200) == 200_000.0
  expect measurement.throughput(201) is none
}

test "an experiment measures what a real speedup does, and each thread accounts for every delay" (
  seed: u32,
  percents: [machine.PercentOrZero; 3],
) {
  on_doubt = each(OnDoubt.warn, OnDoubt.wait(2000))
  bench = Bench { workload: samples.generate(seed, false), length: 2000, seed, on_doubt }
  paused = bench.observe(0, Speedups { percents, method: :virtual })
  lowered = bench.observe(0, Speedups { percents, method: :real })
  inserted = paused.measurement.inserted
  expect paused.measurement
    == Measurement { ..lowered.measurement, elapsed: 2000 + inserted, inserted }
  expect paused.accounts.all(account => account.counter() == inserted)
  expect paused.accounts.sum(account => account.own) == inserted
}

test "delays are still subtracted exactly after waiting for a queue" (percent: machine.Percent) {
  bench = Bench { workload: samples.parse(backlog(1000)), length: 4000, on_doubt: :wait(9000) }
  routine = workloads.RoutineId.at(bench.workload.routines, each(0, 1))
  paused = bench.observe(0, Speedups.only(bench.workload, routine, percent, :virtual))
  lowered = bench.measure(0, Speedups.only(bench.workload, routine, percent, :real))
  inserted = paused.measurement.inserted
  expect paused.measurement == Measurement { ..lowered, elapsed: 4000 + inserted, inserted }
  expect paused.accounts.all(account => account.counter() == inserted)
}

test "a trial can be repeated, and other trials and seeds differ" {
  workload = samples.parse("cores 1; routine a 1..99; thread t; run a; done")
  bench = Bench { workload, length: 50_000, seed: each(Int.min_value(), 1, Int.max_value()) }
  expect bench.observe(0, none) == bench.observe(0, none)
  expect bench.observe(0, none) != bench.observe(1, none)
  expect bench.observe(0, none) != Bench { ..bench, seed: 2 }.observe(0, none)
}

test "a deadlocked program has no measurement" {
  workload = samples.parse("cores 1; routine a 1; queue q 5; thread t; run a; push q; done")
  expect Bench { workload, length: 100, seed: 1 }.observe(0, none) fails Deadlock { .. }
}

pub fn measure_patiently(lines: Str, trial: Int, effort_limit: Int = 9000) -> Measurement {
  Bench { workload: samples.parse(lines), length: 4000, on_doubt: :wait(effort_limit) }.measure(
    trial, none,
  )
}

pub fn label(doubt: Doubt) -> Text {
  match doubt {
    :unsettled(queue) => "queue {Int(queue)}"
    :too_few_laps(group) => "thread {Int(group)}"
    :bunched(group) => "pool {Int(group)}"
  }
}

type Capacity = Int where 0 <= it <= 3000

test "a queue that fills within the limit is waited for, whenever in a round it gets full" (
  capacity: Capacity,
  trial: u8,
) {
  expect measure_patiently(backlog(capacity), trial)
    == Measurement { jobs: 200, elapsed: 4000, inserted: 0 }
}

test "past the limit, an experiment names each queue that's still filling, and has no throughput" {
  found = measure_patiently(
    """
      cores 3; routine make 10; routine use 20; routine store 40
      queue idle 5; queue first 1000000; queue second {Int.max_value()}
      thread producer; run make; push first; done
      thread consumer; pop first; run use; push second
      thread saver; pop second; run store
      """,
    0,
    effort_limit: each(0, 9000),
  )
  expect found.doubts.map(doubt => label(doubt)) == ["queue 1", "queue 2"]
  expect found.jobs == 400 and found.throughput(100) is none
}

// Returns 80 to 120 steps of any kind but a call. They can use the lock l and the queue spare.
fn padding(edit rng: random.Rng) -> Text {
  pairs = ["done; done;", "acquire l; release l;", "push spare; pop spare;", "sleep 1; sleep 1;"]
  pairs[rng.below(pairs.size)].repeat(rng.between(40, 60))
}

test "the wait for a queue is limited, whatever steps the threads spend it on" (seed: u32) {
  var rng = random.new(seed)

  // The queue gets full within 11,000 steps, or not within 90,000. Either is under 2,000 calls.
  (capacity, doubts) = each((30, 0), (450, 1))
  workload = samples.parse("""
    cores 2; routine make 10000; routine use 20000; lock l; queue q {capacity}; queue spare 1
    thread producer; run make; push q; done; {padding(edit rng)}
    thread consumer; pop q; run use; {padding(edit rng)}
    """)
  bench = Bench { workload, length: 250_000, seed, min_jobs: 10, on_doubt: :wait(2000) }
  expect bench.measure(0, none).doubts.size == doubts
}

fn gives_up_after(effort: Int, clock: Int, inserted: Int) -> Bool {
  bench = Bench {
    workload: samples.parse(two_workers),
    length: 1,
    on_doubt: :wait(settling_effort),
  }

  bench.has_waited_enough(Reading {
    clock,
    inserted,
    jobs: 0,
    effort,
    usage: [],
    accounts: [],
    laps: [],
  })
}

// The limits are 5 million calls and 10¹⁴ cycles, and delays don't use up the cycles.
test gives_up_after {
  4_999_999, 99_999_999_999_999, 0 => false
  5_000_000, 9, 0                  => true
  9, 100_000_000_000_000, 0        => true
  9, 100_000_000_000_000, 1        => false
}

test "doubts are listed once each, with queues first, in the file's order" {
  workload = samples.parse("{backlog(1)}; queue r 1; queue s 1")
  found = [2, 0, 2].map(i => Measurement {
    jobs: 0,
    elapsed: 1,
    inserted: 0,
    doubts: [
      :too_few_laps(GroupId.at(workload.groups, i / 2)),
      :unsettled(QueueId.at(workload.queues, i)),
    ],
  })

  expect doubts_in(found).map(doubt => label(doubt))
    == ["queue 0", "queue 2", "thread 0", "thread 1"]
}

test "a queue that only starts to fill once another is full is waited for too" (trial: u8) {
  lines = """
    cores 3; routine make 10; routine use 12; routine store 20; queue first 900; queue second 300
    thread producer; run make; push first; done
    thread consumer; pop first; run use; push second
    thread saver; pop second; run store
    """
  expect measure_patiently(lines, trial, effort_limit: 50_000).throughput(100) == 50_000.0
}

test "a queue that fills and then drains is waited for" (trial: u8) {
  // Once `logs` is full, the producer slows to the logger's pace. The consumer keeps up its own for
  // as long as its backlog lasts.
  lines = """
    cores 3; routine make 10; routine use 16; routine log 20; queue items 9999; queue logs 1000
    thread producer; run make; push items; push logs
    thread consumer; pop items; run use; done
    thread logger; pop logs; run log
    """
  expect measure_patiently(lines, trial, effort_limit: 50_000).throughput(100) == 50_000.0
}

test "bursts don't hide a queue that fills slowly" (trial: u8) {
  lines = """
    cores 51; routine make 970; routine use 20; queue q 200
    thread producer 50; run make; push q; done
    thread consumer; pop q; run use
    """
  bench = Bench { workload: samples.parse(lines), length: 40_000, on_doubt: :wait(50_000) }
  expect bench.measure(trial, none).jobs == 2000
}

test "however threads put items back, the rate is the one that lasts" (seed: u32) {
  var rng = random.new(seed)
  pollers = [
    "thread poller {rng.between(1, 3)}; pop q; run poll; push q",
    "thread poller 40; pop q; run poll; push q",  // The queue is empty until each holds an item.
    "thread poller; pop q; pop q; run poll; push q; push q",
    "thread poller; push q; run poll; pop q",
    "thread poller; pop q; run poll; push retry; thread retrier; pop retry; run poll; push q",
  ][rng.below(5)]
  finish = [500, 2000, 3000][rng.below(3)]
  workload = samples.parse("""
    cores 4; routine accept 1000; routine poll 3; routine finish {finish}
    queue q {rng.between(0, 60)}; queue retry {rng.between(0, 9)}
    thread acceptor; run accept; push q; done
    {pollers}
    thread finisher; pop q; run finish
    """)

  // In the long run, the slower of the acceptor and the finisher sets the pace.
  length = 12 * max(1000, finish)
  found = Bench { workload, length, seed, min_jobs: 10, on_doubt: :wait(settling_effort) }.observe(
    0,
    none,
  )
  expect 11 <= found.measurement.jobs <= 12

  // A poller that seldom gets an item is too slow for this length. There's no other doubt.
  var slow = List<Doubt>()
  for thread, group in workload.thread_groups() {
    if found.laps[thread] < 10 { slow.push_unique(:too_few_laps(group)) }
  }

  expect found.measurement.doubts == slow
}

test "a queue between evenly matched threads settles, though it never fills" (trial: u8) {
  lines = """
    cores 2; routine a 9..11; queue q 1000000000
    thread producer; run a; push q; done
    thread consumer; pop q; run a
    """
  expect measure_patiently(lines, trial, effort_limit: 200_000).doubts.is_empty()
}

test "waiting finds a deadlock that only comes once a queue is full" {
  lines = "cores 1; routine a 10; queue q 5000; thread t; run a; push q; done"
  expect measure_patiently(lines, 0) fails Deadlock { .. }
}

// Each of these takes one item, at the pace of a routine named feed that only one thread runs at
// once.
const ways_to_take: List<(Text, Text)> = [
  ("pop q;", "thread feeder; run feed; push q"),
  ("push q;", "thread feeder; pop q; run feed"),
  ("acquire l; run feed; release l;", ""),
]

test "a pool that works in batches gets the rate that a far longer run ends up at" (seed: u32) {
  set_time_limit(120s)
  var rng = random.new(seed)
  (item, feeder) = ways_to_take[rng.below(3)]
  batch = rng.between(3, 6)
  work = batch * rng.between(150, 300)
  groups = [1, 2, 48][rng.below(3)]
  var lines = """
    cores 4; routine feed 80..120; routine work {work * 4 / 5}..{work * 6 / 5}; queue q 4; lock l
    {feeder}
    """
  for i in 0..groups {
    lines += "; thread t{i} {48 / groups}; {item.repeat(batch)} run work; done"
  }

  // The length is about 60 laps.
  bench = Bench { workload: samples.parse(lines), length: batch * 300_000, seed }
  lasting = Bench { ..bench, length: 20 * bench.length }.measure(4, none).jobs

  // Chance alone moves one trial by over 1%, so this pools four, as a profile does.
  found = List.filled_by(
    4,
    trial => Bench { ..bench, on_doubt: :wait(settling_effort) }.measure(trial, none),
  )
  expect doubts_in(found).is_empty()
  expect (F64(5 * found.sum(each => each.jobs)) / F64(lasting) - 1.0).abs() <= 0.02
}

// Follows the rule in README.md, on the plain machine. It shares only the first warm-up's length.
fn measure_plainly(bench: Bench, speedup: Speedups?) -> Measurement {
  var machine = PlainMachine.new(bench.workload, bench.seed << 32, speedup)
  effort_limit = if bench.on_doubt is :wait(limit) { limit } else { 0 }
  var start = 0, warm_up = warm_up_length(bench.length, bench.seed << 32)
  loop {
    effort_before = max(machine.calls, machine.steps / 8)
    stretches = [warm_up / 2, warm_up, warm_up + bench.length / 2, warm_up + bench.length]
    var traffic = List<List<Traffic>>(), warm = (0, 0, 0), warm_laps = List<Int>()
    for i, end in stretches {
      machine.run_until(start + end)
      traffic.push(machine.take_traffic())
      if i == 1 {
        warm = (machine.jobs, machine.clock, machine.inserted)
        warm_laps = machine.laps()
      }
    }

    var doubts = List<Doubt>()
    for queue in 0..bench.workload.queues.size {
      pushes = traffic.sum(stretch => stretch[queue].pushes)
      lows = traffic.map(stretch => stretch[queue].lowest).sorted()
      highs = traffic.map(stretch => stretch[queue].highest).sorted()
      if 500 * min(lows[3] - lows[0], highs[3] - highs[0]) > pushes {
        doubts.push(:unsettled(QueueId.at(bench.workload.queues, queue)))
      }
    }

    if doubts.is_empty() or effort_before >= effort_limit {
      // Every thread of a generated program has a `done`, or uses a queue.
      var first = 0
      for i, group in bench.workload.groups {
        is_slow = group.count.any_below(n => machine.laps()[first + n] - warm_laps[first + n] < 10)
        if is_slow and machine.jobs - warm.0 >= bench.min_jobs {
          doubts.push(:too_few_laps(GroupId.at(bench.workload.groups, i)))
        }

        first += group.count
      }

      return Measurement {
        jobs: machine.jobs - warm.0,
        elapsed: machine.clock - warm.1,
        inserted: machine.inserted - warm.2,
        doubts: if bench.on_doubt == :warn { [] } else { doubts },
        warnings: if bench.on_doubt == :warn { doubts } else { [] },
      }
    }

    start += warm_up + bench.length
    warm_up = start
  }
}

test "an experiment reports the round that README.md says it does" (
  seed: u16,
  percent: machine.Percent?,
) {
  var rng = random.new(seed), workload = samples.generate(seed, false)
  for edit queue in workload.queues { queue.capacity = [1, 5, 30, 9999][rng.below(4)] }
  routine = workloads.RoutineId.at(workload.routines, rng.below(3))
  speedup = percent.map(saved => Speedups.only(workload, routine, saved, :virtual))

  on_doubt = OnDoubt.wait(rng.between(1, 150))
  bench = Bench { workload, length: rng.between(50, 300), seed, min_jobs: 5, on_doubt }
  expect bench.measure(0, speedup) == measure_plainly(bench, speedup)

  with_cycles = Bench { ..bench, on_doubt: :warn }
  expect with_cycles.measure(0, speedup) == measure_plainly(with_cycles, speedup)
}

test "whatever the length, a rate allows for a thread that holds the others up now and then" (
  seed: u32,
  percent: machine.Percent?,
) {
  var rng = random.new(seed)
  scale = 10.pow(rng.between(2, 6))
  scan = scale * rng.between(2, 9)
  hold = scale * rng.between(1, 9)
  workload = samples.parse("""
    cores 2; routine compact {hold}; routine scan {scan}; routine work 10; lock l
    thread worker; acquire l; run work; release l; done
    thread compactor; run scan; acquire l; run compact; release l
    """)
  bench = Bench {
    workload,
    length: rng.between(5000, 100_000),
    seed,
    on_doubt: :wait(settling_effort),
  }

  routine = workloads.RoutineId.at(workload.routines, 0)
  speedup = percent.map(saved => Speedups.only(workload, routine, saved, :virtual))

  // The worker only gets on while the compactor scans.
  period = scan + hold * (100 - (percent else 0)) / 100
  exact = 1e5 * F64(scan) / F64(period)
  match bench.measure(0, speedup).throughput(100) {
    some(rate) => expect (rate / exact - 1.0).abs() <= 1.0 / 9.0
    none => expect bench.length < 11 * period
  }
}
