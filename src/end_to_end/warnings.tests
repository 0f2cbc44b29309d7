// With --cycles, a command warns of any rate that may not last.
import random
import server/scenarios { CommandResult }
import ../experiments { Bench }
import ../judging { Doubt }
import ../machine { Percent, Speedups }
import ../main { output_for, reported_rate, result_for }
import ../samples { Stage, balanced, logger, pipeline_of, producing }
import ../workloads { GroupId, QueueId, RoutineId }

test "with --cycles, the rate is the one in those cycles, even if a queue is filling"
    with scenarios {
  expect result_for(logger(8192), "run program --cycles 5000000") == CommandResult {
    stdout: """
      5,000 jobs in 5,000,000 cycles: 1,000 jobs per million cycles

      routine    calls      cycles   busy
      handle     5,000  20,000,000  80.0%
      write_log  4,000   5,000,000  20.0%

      """,
    stderr: "whatif: warning: queue lines hadn't settled, so these rates may not last\n",
  }
}

test "with --cycles, a thread that puts items back doesn't hide a queue that's filling"
    with scenarios {
  program = "{producing(1000, 2000)}; routine poll 1; thread poller; pop q; run poll; push q"
  ran = result_for(program.replace("cores 2", "cores 3"), "run program --cycles 100000")
  expect ran.exit_code == 0 and reported_rate(ran.stdout) == 1000.0
  expect ran.stderr == "whatif: warning: queue q hadn't settled, so these rates may not last\n"
}

test "two queues that only fail to settle together are both named" with scenarios {
  program = """
    cores 4; routine accept 10000; routine poll 10; routine finish 20000
    queue tasks 10000; queue retry 4
    thread acceptor; run accept; push tasks; done
    thread poller; pop tasks; run poll; push retry
    thread retrier; pop retry; run poll; push tasks
    thread finisher; pop tasks; run finish
    """
  expect result_for(program, "run program --cycles 1000000") == CommandResult {
    stdout: """
      100 jobs in 1,000,000 cycles: 100.0 jobs per million cycles

      routine    calls     cycles   busy
      poll     200,000  2,000,000  50.0%
      accept       100  1,000,000  25.0%
      finish        50  1,000,000  25.0%

      """,
    stderr: "whatif: warning: queues tasks, retry hadn't settled, so these rates may not last\n",
  }
}

test "a warning names a queue, a slow thread and a pool, in that order" with scenarios {
  program = """
    cores 32; routine read 10; routine work 5; routine flush 9000; queue rows 16; queue lines 100000
    thread reader; run read; push rows
    thread worker 20; pop rows; pop rows; pop rows; pop rows; run work; push lines; done
    thread logger; pop lines; run flush
    """
  expect result_for(program, "run program --cycles 16000") == CommandResult {
    stdout: """
      400 jobs in 16,000 cycles: 25,000 jobs per million cycles

      routine  calls  cycles   busy
      read     1,600  16,000  47.1%
      flush        2  16,000  47.1%
      work       400   2,000   5.9%

      """,
    stderr: "whatif: warning: queue lines hadn't settled, and thread logger went through its steps fewer than 10 times, and the batches of thread worker hadn't had time to spread out, so these rates may not last\n",
  }
}

test "a check warns whichever of its runs the queue filled in" with scenarios {
  // It fills only with the speedup, only without it, and only noticeably in the longer runs.
  (make, use, routine) = each((30, 20, "make"), (20, 30, "use"), (100, 102, "unused"))
  expect result_for(producing(make, use), "check program {routine} 50 --cycles 2000").stderr
    == "whatif: warning: queue q hadn't settled, so these rates may not last\n"
}

test "a profile warns of a queue that only fills under a speedup" with scenarios {
  expect output_for(producing(20, 10), "run program --cycles 4000").starts_with("200 jobs")
  expect result_for(producing(20, 10), "profile program --cycles 4000").stderr
    == "whatif: warning: queue q hadn't settled, so these rates may not last\n"
}

test "a profile warns of a thread that's only too slow in the baselines" with scenarios {
  program = "cores 1; routine a 100; thread t; run a; done"
  expect result_for(program, "profile program --cycles 900 --min-jobs 1").stderr
    == "whatif: warning: thread t went through its steps fewer than 10 times, so these rates may not last\n"
  expect output_for(program, "profile program --cycles 1000 --min-jobs 1").starts_with("Optimize a")

  // An experiment with too few jobs has no rate, so its threads are let off.
  expect output_for(program, "profile program --cycles 900").starts_with("Inconclusive: ")
}

test "a warning follows each of plan's three reports" with scenarios {
  (arguments, exit_code, start) = each(
    ("20", 0, "To gain 20%"),
    ("900", 1, "No plan found"),
    ("20 --min-jobs 500", 1, "Inconclusive: too few jobs"),
  )
  ran = result_for(producing(20, 30), "plan program {arguments} --cycles 4000")
  expect ran.exit_code == exit_code and ran.stdout.starts_with(start)
  expect ran.stderr == "whatif: warning: queue q hadn't settled, so these rates may not last\n"
}

test "plan warns of a queue that only filled in sets that it passed over" with scenarios {
  program = balanced(1_000_000)
  expect output_for(program, "check program make 20 use 20 --cycles 4000").contains("Confirmed")
  expect result_for(program, "plan program 900 --cycles 4000").stderr == ""

  ran = result_for(program, "plan program 20 --cycles 4000")
  expect ran.exit_code == 0 and ran.stdout.ends_with("check: make 20 use 20\n")
  expect ran.stderr == "whatif: warning: queue items hadn't settled, so these rates may not last\n"
}

// Each of these lists the doubts that a command's experiments have on the given bench.
fn doubts_of_check(bench: Bench, virtual: Speedups) -> List<Doubt> {
  longer = Bench { ..bench, length: 10 * bench.length }
  real = Speedups { ..virtual, method: :real }
  var doubts = List<Doubt>()
  for trial in 0..24 {
    doubts += bench.measure(trial, none).doubts + bench.measure(trial, virtual).doubts
  }

  for trial in 24..32 {
    doubts += longer.measure(trial, none).doubts + longer.measure(trial, real).doubts
  }

  doubts
}

// Its ranking says how many experiments each routine got.
fn doubts_of_profile(bench: Bench, output: Str) -> List<Doubt> {
  var doubts = List<Doubt>()
  for trial in 0..24 { doubts += bench.measure(trial, none).doubts }
  for i, routine in bench.workload.routines {
    row = output.lines().first_where(line => line.starts_with("{routine.name} "))
    count = row?.words().last()?.to_int() else panic("every routine is ranked")
    points = if count == 12 { 3 } else { 9 }
    for point in 1..=points {
      id = RoutineId.at(bench.workload.routines, i)
      speedup = Speedups.only(bench.workload, id, Percent(90 * point / points), :virtual)
      for trial in 0..count / points { doubts += bench.measure(trial, speedup).doubts }
    }
  }

  doubts
}

fn expected_warning(workload: workloads.Workload, doubts: [Doubt]) -> Text {
  var queues = List<Text>(), threads = List<Text>(), parts = List<Text>()
  for i, queue in workload.queues {
    if doubts.has(:unsettled(QueueId.at(workload.queues, i))) { queues.push(queue.name) }
  }

  for i, group in workload.groups {
    if doubts.has(:too_few_laps(GroupId.at(workload.groups, i))) { threads.push(group.name) }
  }

  match queues {
    [] => {}
    [name] => parts.push("queue {name} hadn't settled")
    else => parts.push("queues {queues.join(", ")} hadn't settled")
  }

  match threads {
    [] => {}
    [name] => parts.push("thread {name} went through its steps fewer than 10 times")
    else => parts.push("threads {threads.join(", ")} went through their steps fewer than 10 times")
  }

  if parts.is_empty() { return "" }
  "whatif: warning: {parts.join(", and ")}, so these rates may not last\n"
}

test "with --cycles, any command warns of just what would make its experiments inconclusive" (
  seed: u32,
) with scenarios {
  var rng = random.new(seed)
  var stages = List<Stage>()
  for _ in 0..rng.between(1, 3) {
    stages.push(Stage { threads: rng.between(1, 2), cost: 20 * rng.between(1, 6) })
  }

  // The last thread makes about 10 laps, and may affect the jobs by doing some or by taking a core.
  length = rng.between(200, 2000)
  nap = length * rng.between(4, 12) / 100
  program = pipeline_of(stages, [2, 12][rng.below(2)], edit rng)
    + "routine nap {nap / 2}..{nap * 3 / 2}; thread napper; run nap; {"done".repeat(rng.below(2))}"

  // With a limit of 0, an experiment has the same one round, and is inconclusive if that fails.
  workload = samples.parse(program)
  bench = Bench { workload, length, seed, min_jobs: rng.between(1, 20), on_doubt: :wait(0) }
  routine = RoutineId.at(workload.routines, rng.below(workload.routines.size))
  speedup = Speedups.only(workload, routine, Percent(rng.between(1, 90)), :virtual)

  command = ["run", "experiment", "check", "profile"][rng.below(4)]
  var line = "{command} --cycles {length} --seed {seed} --min-jobs {bench.min_jobs} program"
  if command is "experiment" | "check" {
    line += " {workload.routines[routine].name} {speedup.percents[Int(routine)]}"
  }

  ran = result_for(program, line)
  expect ran.stderr == expected_warning(workload, match command {
    "run" => bench.measure(0, none).doubts
    "experiment" => bench.measure(0, speedup).doubts
    "check" => doubts_of_check(bench, speedup)
    else => doubts_of_profile(bench, ran.stdout)
  })

  // The report and the exit code take no notice.
  expect not ran.stdout.contains("settled") and not ran.stdout.contains("went through")
  expect ran.exit_code
    == if command == "check" and not ran.stdout.contains("Confirmed") { 1 } else { 0 }
}
