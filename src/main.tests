// These tests run the real main, with its files simulated.
import random
import server/scenarios { CommandResult, run_command, start_command }
import ./experiments { Doubt }
import ./samples { backlog, one_worker, producing, serial }
import ./workloads { GroupId, QueueId, RoutineId }

// The workers could do a job every 100 cycles, but the saver takes 200.
const pipeline = """
  cores 5; routine crunch 400; routine save 200; queue results 1
  thread worker 4; run crunch; push results
  thread saver; pop results; run save; done
  """

// Whenever one runner has the baton, the other is blocked.
const relay = """
  cores 3; routine carry 100; routine cheer 50; lock baton
  thread runner 2; acquire baton; run carry; run cheer; release baton; done
  thread bystander; run cheer
  """

// Each thread needs 10 cycles for a job.
fn balanced(capacity: Int) -> Text {
  """
    cores 2; routine make 10; routine use 10; queue items {capacity}
    thread producer; run make; push items
    thread consumer; pop items; run use; done
    """
}

// The workers could do 1,000 jobs per million cycles, but the logger can only keep up with 800.
fn logger(capacity: Int) -> Text {
  """
    cores 8; routine handle 4000; routine write_log 1250; queue lines {capacity}
    thread worker 4; run handle; push lines; done
    thread logger; pop lines; run write_log
    """
}

// The program's file is named `program`, unless another name is given.
fn with_program(program: Str, file_name: Str = "program", scene: fn()) {
  text = samples.file_text(program)
  files: List<(Str, [u8])> = [(file_name, text)]
  scenarios.run(main, autostart: false, files: files, scene)
}

fn result_for(program: Str, command: Str, file_name: Str = "program") -> CommandResult {
  var ran = CommandResult {}
  with_program(program, file_name, () => { ran = run_command(command) })
  ran
}

fn output_for(program: Str, command: Str) -> Text {
  ran = result_for(program, command)
  expect ran.exit_code == 0 and ran.stderr == ""
  ran.stdout
}

fn refusal(exit_code: Int, message: Str) -> CommandResult {
  CommandResult { exit_code, stderr: "whatif: {message}\n" }
}

test "profile ranks the routines and charts each one" with scenarios {
  expect output_for(pipeline, "profile program --cycles 168000") == """
    Optimize save, even though crunch is the busiest routine.

    Baseline: 5,000 jobs per million cycles
    252 experiments of 168,000 cycles each

    routine   busy  gain at 30%  gain at 60%  gain at 90%  experiments
    save     33.3%       +42.9%      +100.0%      +100.0%          216
    crunch   66.7%         0.0%         0.0%         0.0%           12

    save
    speedup  throughput     gain
         0%       5,000                 ░░░░░░░░░░░░░░░░░░░░
        10%       5,556   +11.1%  ±0.3  ░░░░░░░░░░░░░░░░░░░░██
        20%       6,250   +25.0%  ±0.3  ░░░░░░░░░░░░░░░░░░░░█████
        30%       7,143   +42.9%  ±0.3  ░░░░░░░░░░░░░░░░░░░░████████▌
        40%       8,333   +66.7%  ±0.4  ░░░░░░░░░░░░░░░░░░░░█████████████▌
        50%      10,000  +100.0%  ±0.4  ░░░░░░░░░░░░░░░░░░░░████████████████████
        60%      10,000  +100.0%  ±0.4  ░░░░░░░░░░░░░░░░░░░░████████████████████
        70%      10,000  +100.0%  ±0.4  ░░░░░░░░░░░░░░░░░░░░████████████████████
        80%      10,000  +100.0%  ±0.4  ░░░░░░░░░░░░░░░░░░░░████████████████████
        90%      10,000  +100.0%  ±0.4  ░░░░░░░░░░░░░░░░░░░░████████████████████

    crunch
    speedup  throughput  gain
         0%       5,000              ░░░░░░░░░░░░░░░░░░░░
        30%       5,000  0.0%  ±0.3  ░░░░░░░░░░░░░░░░░░░░
        60%       5,000  0.0%  ±0.3  ░░░░░░░░░░░░░░░░░░░░
        90%       5,000  0.0%  ±0.3  ░░░░░░░░░░░░░░░░░░░░

    """
}

test "profile gives no advice and no numbers if jobs are too few" with scenarios {
  output = output_for(pipeline, "profile program --cycles 19800")
  expect output.starts_with("Inconclusive: 36 experiments completed fewer than 100 jobs.")
  expect output.count("%  inconclusive\n") == 8 and not output.contains("±")
}

test "profile says if the busiest routine is the best, or if none helps" with scenarios {
  expect output_for(relay, "profile program --cycles 30000")
    .starts_with("Optimize carry, even though cheer is the busiest routine.")
  expect output_for(one_worker, "profile program --cycles 2000")
    .starts_with("Optimize a, which is also the busiest routine.")
  expect output_for(balanced(1), "profile program --cycles 5000")
    .starts_with("No routine, sped up alone, clearly averages a gain of +1.0% or more.")
}

test "run shows the throughput and the busiest routines" with scenarios {
  expect output_for(pipeline, "run program --cycles 40000") == """
    200 jobs in 40,000 cycles: 5,000 jobs per million cycles

    routine  calls  cycles   busy
    crunch     200  80,000  66.7%
    save       200  40,000  33.3%

    """

  expect output_for(pipeline, "run program").starts_with("5,000 jobs in 1,000,000 cycles")
}

// The shaders use the most cycles, but every frame waits for the physics.
const frames = """
  cores 5; routine shade 400; routine physics 1000; barrier frame
  thread shader 4; run shade; wait frame
  thread world; run physics; wait frame; done
  """

test "at a barrier, a speedup only helps until another thread is the slowest" with scenarios {
  expect output_for(frames, "profile program --cycles 504000") == """
    Optimize physics, even though shade is the busiest routine.

    Baseline: 1,000 jobs per million cycles
    252 experiments of 504,000 cycles each

    routine   busy  gain at 30%  gain at 60%  gain at 90%  experiments
    physics  38.5%       +42.9%      +150.0%      +150.0%          216
    shade    61.5%         0.0%         0.0%         0.0%           12

    physics
    speedup  throughput     gain
         0%       1,000                 ░░░░░░░░░░░░░░░░
        10%       1,111   +11.1%  ±0.5  ░░░░░░░░░░░░░░░░██
        20%       1,250   +25.0%  ±0.5  ░░░░░░░░░░░░░░░░████
        30%       1,429   +42.9%  ±0.5  ░░░░░░░░░░░░░░░░███████
        40%       1,667   +66.7%  ±0.6  ░░░░░░░░░░░░░░░░██████████▌
        50%       2,000  +100.0%  ±0.6  ░░░░░░░░░░░░░░░░████████████████
        60%       2,500  +150.0%  ±0.7  ░░░░░░░░░░░░░░░░████████████████████████
        70%       2,500  +150.0%  ±0.7  ░░░░░░░░░░░░░░░░████████████████████████
        80%       2,500  +150.0%  ±0.7  ░░░░░░░░░░░░░░░░████████████████████████
        90%       2,500  +150.0%  ±0.7  ░░░░░░░░░░░░░░░░████████████████████████

    shade
    speedup  throughput  gain
         0%       1,000              ░░░░░░░░░░░░░░░░
        30%       1,000  0.0%  ±0.4  ░░░░░░░░░░░░░░░░
        60%       1,000  0.0%  ±0.4  ░░░░░░░░░░░░░░░░
        90%       1,000  0.0%  ±0.4  ░░░░░░░░░░░░░░░░

    """
}

test "at a barrier, the threads that a speedup has overtaken pause for every delay" with scenarios {
  expect output_for(frames, "experiment program physics 70 --cycles 200000") == """
    Experiment: physics sped up by 70%

    cycles on the clock   550,000
    less inserted delays  350,000
    effective cycles      200,000

    500 jobs in 200,000 cycles: 2,500 jobs per million cycles

    thread    inserted  paused for  sat through blocked
    shader 1         0     350,000                    0
    shader 2         0     350,000                    0
    shader 3         0     350,000                    0
    shader 4         0     350,000                    0
    world      350,000           0                    0

    """
}

test "a run with too few jobs still shows the busiest routines" with scenarios {
  expect output_for(frames, "run program --cycles 20700 --min-jobs 22 --seed 3") == """
    21 jobs in 20,700 cycles: inconclusive (fewer than 22 jobs)

    routine  calls  cycles   busy
    shade       84  32,400  61.0%
    physics     21  20,700  39.0%

    """
}

// Three threads back up all the time, in calls that last longer than an experiment.
const backups = """
  cores 4
  routine handle 100
  routine backup 1000000
  thread worker
    run handle
    done
  thread archiver 3
    run backup
  """

test "a call that outlasts an experiment is only busy for the cycles that were measured"
    with scenarios {
  expect output_for(backups, "run program --cycles 900000").ends_with("""
    routine  calls     cycles   busy
    backup       3  2,700,000  75.0%
    handle   9,000    900,000  25.0%

    """)
  expect output_for(backups, "profile program --cycles 20000")
    .starts_with("Optimize handle, even though backup is the busiest routine.")
}

test "experiment shows the subtraction, and each thread's delays" with scenarios {
  expect output_for(relay, "experiment program carry 50 --cycles 20000") == """
    Experiment: carry sped up by 50%

    cycles on the clock   30,000
    less inserted delays  10,000
    effective cycles      20,000

    200 jobs in 20,000 cycles: 10,000 jobs per million cycles

    thread     inserted  paused for  sat through blocked
    runner 1      5,000           0                5,000
    runner 2      5,000           0                5,000
    bystander         0      10,000                    0

    """
}

test "an experiment with one job too few is labeled inconclusive" with scenarios {
  command = each("run program", "experiment program crunch 50")
  expect output_for(pipeline, "{command} --cycles 20000")
    .contains("100 jobs in 20,000 cycles: 5,000 jobs")
  expect output_for(pipeline, "{command} --cycles 19800")
    .contains("99 jobs in 19,800 cycles: inconclusive (fewer than 100 jobs)")
  expect output_for(pipeline, "{command} --cycles 200 --min-jobs 1")
    .contains("0 jobs in 200 cycles: inconclusive (fewer than 1 job)")
  expect result_for(pipeline, "{command} --cycles 4000 --min-jobs 20").stdout
    .contains("20 jobs in 4,000 cycles: 5,000 jobs")
}

test "check compares a prediction with the real thing" with scenarios {
  expect output_for(pipeline, "check program save 20 --cycles 40000") == """
    Throughput with save sped up by 20%

    predicted  +25.0% ±1.2  24 runs of 40,000 cycles, delaying the other threads
    real       +25.0% ±0.2  8 runs of 400,000 cycles, with its costs lowered

    Confirmed: they agree, within their margins of error.

    """

  wrong = result_for(backlog(500), "check program make 50 --cycles 2000")
  expect wrong.exit_code == 1 and wrong.stdout.contains("Refuted: they differ")

  short = result_for(pipeline, "check program save 20 --cycles 4000")
  expect short.exit_code == 1 and short.stdout.contains("predicted  inconclusive (fewer than 100")
  expect short.stdout.contains("Inconclusive: too few jobs were completed.")
}

test "experiment applies several speedups, and lists them in the file's order" with scenarios {
  cheap = """
    cores 2; routine a 3; routine b 7; routine c 2; lock l
    thread t 2; run a; acquire l; run b; release l; done
    thread u; acquire l; run c; release l; run a
    """
  expect output_for(cheap, "experiment program b 30 a 50 --cycles 2000") == """
    Experiment: a sped up by 50%, b sped up by 30%

    cycles on the clock   3,471
    less inserted delays  1,471
    effective cycles      2,000

    339 jobs in 2,000 cycles: 169,500 jobs per million cycles

    thread  inserted  paused for  sat through blocked
    t 1          608         608                  255
    t 2          610         253                  608
    u            253         610                  608

    """
}

// Each of the first three stages can do a job every 1,000 cycles.
const tuned = """
  cores 8; routine decode 1000; routine filter 3000; routine encode 2000; routine save 100
  routine unused 50; queue a 4; queue b 4; queue c 4
  thread decoder; run decode; push a
  thread filterer 3; pop a; run filter; push b
  thread encoder 2; pop b; run encode; push c
  thread saver; pop c; run save; done
  """

test "check lowers the costs of several routines together" with scenarios {
  expect output_for(tuned, "check program decode 20 filter 20 encode 50") == """
    Throughput with decode sped up by 20%, filter sped up by 20%, encode sped up by 50%

    predicted  +25.0% ±0.1  24 runs of 5,000,000 cycles, delaying the other threads
    real       +25.0% ±0.1  8 runs of 50,000,000 cycles, with their costs lowered

    Confirmed: they agree, within their margins of error.

    """
}

test "a bad pair is refused, with the reason" with scenarios {
  command = "{each("experiment", "check")} program decode 20"
  expect result_for(tuned, "{command} flter 20")
    == refusal(2, "the program has no routine named flter")
  expect result_for(tuned, "{command} filter 20 decode 20") == refusal(2, "decode is named twice")
  for number in ["", "0", "100", "-5", "2.5", "20%", "encode 20", "99999999999999999999"] {
    expect result_for(tuned, "{command} filter {number}")
      == refusal(2, "filter has to be followed by its speedup, a whole percent from 1 to 99")
  }
}

test "a deadlock lists every speedup, but a bad pair is refused first" with scenarios {
  program = "cores 1; routine a 1; routine b 1; queue q 1; thread t; run a; pop q; done"
  expect result_for(program, "experiment program b 99 a 1 --cycles 9")
    == refusal(3, "deadlock with a sped up by 1%, b sped up by 99%: t is stuck at `pop q`")
  expect result_for(program, "check program a 5 a 5") == refusal(2, "a is named twice")
}

test "check reports a deadlock that only comes with the speedup, unless a routine is unknown"
    with scenarios {
  program = """
    cores 2; routine a 100; routine b 400; routine c 10; lock x; lock y; barrier end
    thread one; run a; acquire x; run c; acquire y; release y; release x; wait end; done
    thread two; run b; acquire y; run c; acquire x; release x; release y; wait end
    """
  expect result_for(program, "check program b 75") == refusal(
    3,
    "deadlock with b sped up by 75%: one is stuck at `acquire y`; two is stuck at `acquire x`",
  )
  expect result_for(program, "check program b 75 d 10")
    == refusal(2, "the program has no routine named d")
}

test "plan speeds up the stages that only help together, and no others" with scenarios {
  expect output_for(tuned, "plan program 20 {each("", "unused 50")}") == """
    To gain 20%, speed up 3 routines.

    routine  speedup  gain without it
    decode       20%             0.0%
    filter       20%             0.0%
    encode       20%             0.0%

    Baseline: 1,000 jobs per million cycles
    Planned: 1,250 jobs per million cycles, +25.0% ±0.1
    Pairs for check: decode 20 filter 20 encode 20

    """
}

test "plan leaves out a routine that it can do without" with scenarios {
  expect output_for(serial(500, 500), "plan program 20") == """
    To gain 20%, speed up 1 routine.

    routine  speedup  gain without it
    b            40%             0.0%

    Baseline: 1,000 jobs per million cycles
    Planned: 1,250 jobs per million cycles, +25.0% ±0.1
    Pairs for check: b 40

    """
}

test "a pair sets one routine's limit, and --limit the others', which is 90 by default"
    with scenarios {
  expect output_for(serial(500, 500), "plan program 60 b 20 --limit 70") == """
    To gain 60%, speed up 2 routines.

    routine  speedup  gain without it
    a            60%           +11.1%
    b            20%           +42.9%

    Baseline: 1,000 jobs per million cycles
    Planned: 1,667 jobs per million cycles, +66.7% ±0.1
    Pairs for check: a 60 b 20

    """
  expect output_for(serial(500, 500), "--limit 0 plan program 20 a 90").ends_with("check: a 40\n")
  expect output_for(serial(500, 500), "plan program 800 --cycles 100000")
    .ends_with("check: a 90 b 90\n")
}

test "there's no plan if the gain at the limits, less its margin, falls short" with scenarios {
  expect result_for(serial(500, 500), "plan program 25 a 0 --limit 40") == CommandResult {
    exit_code: 1,
    stdout: "No plan found: with every routine at its limit, the gain is +25.0% ±0.1.\n",
  }
}

test "plan is inconclusive if its baselines have too few jobs" with scenarios {
  expect result_for(serial(500, 500), "plan program 20 --cycles 50000") == CommandResult {
    exit_code: 1,
    stdout: "Inconclusive: too few jobs were completed. Try more --cycles.\n",
  }
}

test "plan is inconclusive if a pool would take too long to spread out" with scenarios {
  program = """
    cores 4; routine read 1000; routine work 500; queue rows 16
    thread reader; run read; push rows
    thread worker 1000; pop rows; pop rows; run work; done
    """
  expect result_for(program, "plan program 10") == CommandResult {
    exit_code: 1,
    stdout: "Inconclusive: the batches of thread worker hadn't had time to spread out. Try more --cycles.\n",
  }
}

test "without --cycles, plan waits for the queues to settle" with scenarios {
  expect output_for(logger(8192), "plan program 20") == """
    To gain 20%, speed up 1 routine.

    routine    speedup  gain without it
    write_log      20%             0.0%

    Baseline: 800.0 jobs per million cycles
    Planned: 1,000 jobs per million cycles, +25.0% ±0.1
    Pairs for check: write_log 20

    """
}

test "a bad gain or limit is refused, with the reason" with scenarios {
  no_limit = "a has to be followed by its limit, a multiple of 10 from 0 to 90"
  bad_option = "--limit: has to be a multiple of 10 from 0 to 90 (see --help)"
  (arguments, reason) = each(
    ("0", "GAIN must be 1 to 900 (see --help)"),
    ("901", "GAIN must be 1 to 900 (see --help)"),
    ("2.5", "GAIN has to be an integer (see --help)"),
    ("20 c 10", "the program has no routine named c"),
    ("20 a 0 a 0", "a is named twice"),
    ("20 a", no_limit),
    ("20 a b 10", no_limit),
    ("20 a 15", no_limit),
    ("20 a 100", no_limit),
    ("20 a -10", no_limit),
    ("20 --limit 15", bad_option),
    ("20 --limit 100", bad_option),
    ("20 --limit -10", bad_option),
  )
  expect result_for(serial(500, 500), "plan program {arguments}") == refusal(2, reason)
}

test "no other command takes --limit" with scenarios {
  command = each("run program", "profile program", "experiment program a 5", "check program a 5")
  expect result_for(serial(500, 500), "{command} --limit 90")
    == refusal(2, "--limit only goes with plan (see --help)")
}

test "without --cycles, the rate is the one that lasts once the queue is full" with scenarios {
  program = logger(each(1024, 2048, 4096, 8192))
  expect output_for(program, each("run program", "experiment program handle 30"))
    .contains("4,000 jobs in 5,000,000 cycles: 800.0 jobs per million cycles")
}

data Stage { threads: Int, cost: Int }

// Each stage takes its items from the one before, through a queue that can be slow to fill.
fn pipeline_of(stages: [Stage], cores: Int, edit rng: random.Rng) -> Text {
  counting = rng.below(stages.size)
  var text = "cores {cores};"
  for i, stage in stages {
    text += "routine r{i} {stage.cost}; queue q{i} {[0, 40, 700, 3000][rng.below(4)]};"
    text += "thread t{i} {stage.threads};"
    if i > 0 { text += "pop q{i - 1};" }
    text += "run r{i};"
    if i < stages.size - 1 { text += "push q{i};" }
    if i == counting { text += "done;" }
  }

  text
}

// In the long run every stage handles each job once, whatever the queues hold and whichever stage
// counts the jobs. So one core has to do all of a job's work, and with cores to spare the slowest
// stage sets the pace.
fn sustained_rate(stages: [Stage], has_one_core: Bool) -> F64 {
  if has_one_core { return 1e6 / F64(stages.sum(stage => stage.cost)) }
  stages.map(stage => 1e6 * F64(stage.threads) / F64(stage.cost)).min() else panic("it has stages")
}

fn reported_rate(output: Str) -> F64? {
  (before, _) = output.cut_text(" jobs per million cycles")
  (try before.words().last()).replace(",", "").to_float()
}

test "without --cycles, any pipeline's rate is the one that it can sustain" (
  seed: u32,
  has_one_core: Bool,
  is_sped_up: Bool,
) with scenarios {
  var rng = random.new(seed)
  var stages = List<Stage>()
  for _ in 0..rng.between(2, 4) {
    stages.push(Stage { threads: rng.between(1, 3), cost: 20 * rng.between(1, 6) })
  }

  program = pipeline_of(stages, if has_one_core { 1 } else { 12 }, edit rng)
  var command: Text = "run program"
  if is_sped_up {
    faster = rng.below(stages.size)
    percent = 25 * rng.between(1, 3)
    command = "experiment program r{faster} {percent}"
    stages[faster].cost -= stages[faster].cost * percent / 100
  }

  // Jobs that are cut off at the ends of an experiment account for the tolerance.
  expect reported_rate(output_for(program, command)) is some(rate)
    and (rate / sustained_rate(stages, has_one_core) - 1.0).abs() <= 0.005
}

test "without --cycles, a speedup shows in threads that complete many jobs at once" with scenarios {
  // With 64 jobs at a time, one call by each thread makes plenty.
  jobs = "done;".repeat(64)
  program = "cores 100; routine a 1000; thread t 100; {each("run a; {jobs}", "{jobs} run a")}"
  expect reported_rate(output_for(program, "run program")) == 6_400_000.0
  expect reported_rate(output_for(program, "experiment program a 20")) is some(rate)
    and (rate / 8_000_000.0 - 1.0).abs() <= 0.025
}

test "with --cycles, the rate is the one in those cycles, even if a queue is filling"
    with scenarios {
  expect result_for(logger(8192), "run program --cycles 5000000") == CommandResult {
    stdout: """
      5,000 jobs in 5,000,000 cycles: 1,000 jobs per million cycles

      routine    calls      cycles   busy
      handle     5,000  20,000,000  80.0%
      write_log  4,000   5,000,000  20.0%

      """,
    stderr: "whatif: warning: queue lines hadn't settled, so these rates may not last\n",
  }
}

// Each of these lists the doubts that a command's experiments have on the given bench.
fn doubts_of_check(bench: Bench, virtual: Speedups) -> List<Doubt> {
  longer = Bench { ..bench, length: 10 * bench.length }
  real = Speedups { ..virtual, method: :real }
  var doubts = List<Doubt>()
  for trial in 0..24 {
    doubts += bench.measure(trial, none).doubts + bench.measure(trial, virtual).doubts
  }

  for trial in 24..32 {
    doubts += longer.measure(trial, none).doubts + longer.measure(trial, real).doubts
  }

  doubts
}

// Its ranking says how many experiments each routine got.
fn doubts_of_profile(bench: Bench, output: Str) -> List<Doubt> {
  var doubts = List<Doubt>()
  for trial in 0..24 { doubts += bench.measure(trial, none).doubts }
  for i, routine in bench.workload.routines {
    row = output.lines().first_where(line => line.starts_with("{routine.name} "))
    count = row?.words().last()?.to_int() else panic("every routine is ranked")
    points = if count == 12 { 3 } else { 9 }
    for point in 1..=points {
      id = RoutineId.at(bench.workload.routines, i)
      speedup = Speedups.only(bench.workload, id, Percent(90 * point / points), :virtual)
      for trial in 0..count / points { doubts += bench.measure(trial, speedup).doubts }
    }
  }

  doubts
}

fn expected_warning(workload: workloads.Workload, doubts: [Doubt]) -> Text {
  var queues = List<Text>(), threads = List<Text>(), parts = List<Text>()
  for i, queue in workload.queues {
    if doubts.has(:unsettled(QueueId.at(workload.queues, i))) { queues.push(queue.name) }
  }

  for i, group in workload.groups {
    if doubts.has(:too_few_laps(GroupId.at(workload.groups, i))) { threads.push(group.name) }
  }

  match queues {
    [] => {}
    [name] => parts.push("queue {name} hadn't settled")
    else => parts.push("queues {queues.join(", ")} hadn't settled")
  }

  match threads {
    [] => {}
    [name] => parts.push("thread {name} went through its steps fewer than 10 times")
    else => parts.push("threads {threads.join(", ")} went through their steps fewer than 10 times")
  }

  if parts.is_empty() { return "" }
  "whatif: warning: {parts.join(", and ")}, so these rates may not last\n"
}

test "with --cycles, any command warns of just what would make its experiments inconclusive" (
  seed: u32,
) with scenarios {
  var rng = random.new(seed)
  var stages = List<Stage>()
  for _ in 0..rng.between(1, 3) {
    stages.push(Stage { threads: rng.between(1, 2), cost: 20 * rng.between(1, 6) })
  }

  // The last thread makes about 10 laps, and may affect the jobs by doing some or by taking a core.
  length = rng.between(200, 2000)
  nap = length * rng.between(4, 12) / 100
  program = pipeline_of(stages, [2, 12][rng.below(2)], edit rng)
    + "routine nap {nap / 2}..{nap * 3 / 2}; thread napper; run nap; {"done".repeat(rng.below(2))}"

  // With no patience, an experiment has the same one round, and is inconclusive if that fails.
  workload = samples.parse(program)
  bench = Bench { workload, length, seed, min_jobs: rng.between(1, 20), patience: 0 }
  routine = RoutineId.at(workload.routines, rng.below(workload.routines.size))
  speedup = Speedups.only(workload, routine, Percent(rng.between(1, 90)), :virtual)

  command = ["run", "experiment", "check", "profile"][rng.below(4)]
  var line = "{command} --cycles {length} --seed {seed} --min-jobs {bench.min_jobs} program"
  if command is "experiment" | "check" {
    line += " {workload.routines[routine].name} {speedup.percents[Int(routine)]}"
  }

  ran = result_for(program, line)
  expect ran.stderr == expected_warning(workload, match command {
    "run" => bench.measure(0, none).doubts
    "experiment" => bench.measure(0, speedup).doubts
    "check" => doubts_of_check(bench, speedup)
    else => doubts_of_profile(bench, ran.stdout)
  })

  // The report and the exit code take no notice.
  expect not ran.stdout.contains("settled") and not ran.stdout.contains("went through")
  expect ran.exit_code
    == if command == "check" and not ran.stdout.contains("Confirmed") { 1 } else { 0 }
}

test "with --cycles, a thread that puts items back doesn't hide a queue that's filling"
    with scenarios {
  program = "{producing(1000, 2000)}; routine poll 1; thread poller; pop q; run poll; push q"
  ran = result_for(program.replace("cores 2", "cores 3"), "run program --cycles 100000")
  expect ran.exit_code == 0 and reported_rate(ran.stdout) == 1000.0
  expect ran.stderr == "whatif: warning: queue q hadn't settled, so these rates may not last\n"
}

test "two queues that only fail to settle together are both named" with scenarios {
  program = """
    cores 4; routine accept 10000; routine poll 10; routine finish 20000
    queue tasks 10000; queue retry 4
    thread acceptor; run accept; push tasks; done
    thread poller; pop tasks; run poll; push retry
    thread retrier; pop retry; run poll; push tasks
    thread finisher; pop tasks; run finish
    """
  expect result_for(program, "run program --cycles 1000000") == CommandResult {
    stdout: """
      100 jobs in 1,000,000 cycles: 100.0 jobs per million cycles

      routine    calls     cycles   busy
      poll     200,000  2,000,000  50.0%
      accept       100  1,000,000  25.0%
      finish        50  1,000,000  25.0%

      """,
    stderr: "whatif: warning: queues tasks, retry hadn't settled, so these rates may not last\n",
  }
}

test "a warning names a queue, a slow thread and a pool, in that order" with scenarios {
  program = """
    cores 32; routine read 10; routine work 5; routine flush 9000; queue rows 16; queue lines 100000
    thread reader; run read; push rows
    thread worker 20; pop rows; pop rows; pop rows; pop rows; run work; push lines; done
    thread logger; pop lines; run flush
    """
  expect result_for(program, "run program --cycles 16000") == CommandResult {
    stdout: """
      400 jobs in 16,000 cycles: 25,000 jobs per million cycles

      routine  calls  cycles   busy
      read     1,600  16,000  47.1%
      flush        2  16,000  47.1%
      work       400   2,000   5.9%

      """,
    stderr: "whatif: warning: queue lines hadn't settled, and thread logger went through its steps fewer than 10 times, and the batches of thread worker hadn't had time to spread out, so these rates may not last\n",
  }
}

test "a check warns whichever of its runs the queue filled in" with scenarios {
  // It fills only with the speedup, only without it, and only noticeably in the longer runs.
  (make, use, routine) = each((30, 20, "make"), (20, 30, "use"), (100, 102, "unused"))
  expect result_for(producing(make, use), "check program {routine} 50 --cycles 2000").stderr
    == "whatif: warning: queue q hadn't settled, so these rates may not last\n"
}

test "a profile warns of a queue that only fills under a speedup" with scenarios {
  expect output_for(producing(20, 10), "run program --cycles 4000").starts_with("200 jobs")
  expect result_for(producing(20, 10), "profile program --cycles 4000").stderr
    == "whatif: warning: queue q hadn't settled, so these rates may not last\n"
}

test "a profile warns of a thread that's only too slow in the baselines" with scenarios {
  program = "cores 1; routine a 100; thread t; run a; done"
  expect result_for(program, "profile program --cycles 900 --min-jobs 1").stderr
    == "whatif: warning: thread t went through its steps fewer than 10 times, so these rates may not last\n"
  expect output_for(program, "profile program --cycles 1000 --min-jobs 1").starts_with("Optimize a")

  // An experiment with too few jobs has no rate, so its threads are let off.
  expect output_for(program, "profile program --cycles 900").starts_with("Inconclusive: ")
}

test "a warning follows each of plan's three reports" with scenarios {
  (arguments, exit_code, start) = each(
    ("20", 0, "To gain 20%"),
    ("900", 1, "No plan found"),
    ("20 --min-jobs 500", 1, "Inconclusive: too few jobs"),
  )
  ran = result_for(producing(20, 30), "plan program {arguments} --cycles 4000")
  expect ran.exit_code == exit_code and ran.stdout.starts_with(start)
  expect ran.stderr == "whatif: warning: queue q hadn't settled, so these rates may not last\n"
}

test "plan warns of a queue that only filled in sets that it passed over" with scenarios {
  program = balanced(1_000_000)
  expect output_for(program, "check program make 20 use 20 --cycles 4000").contains("Confirmed")
  expect result_for(program, "plan program 900 --cycles 4000").stderr == ""

  ran = result_for(program, "plan program 20 --cycles 4000")
  expect ran.exit_code == 0 and ran.stdout.ends_with("check: make 20 use 20\n")
  expect ran.stderr == "whatif: warning: queue items hadn't settled, so these rates may not last\n"
}

test "a deadlock in any set that plan tries ends it, with no report or warning" with scenarios {
  // The threads only reach their locks together if b is sped up by half.
  program = """
    cores 2; routine a 100; routine b 200; routine c 10; lock x; lock y; barrier end
    thread one; run a; acquire x; run c; acquire y; release y; release x; wait end; done
    thread two; run b; acquire y; run c; acquire x; release x; release y; wait end
    """
  options = "b 90 --limit 0 --cycles 2000 --min-jobs 1"
  stopped_short = result_for(program, "plan program 10 {options}")
  expect stopped_short.exit_code == 0 and stopped_short.stderr.contains("warning: threads one, two")
  expect result_for(program, "plan program 50 {options}") == refusal(
    3,
    "deadlock with b sped up by 50%: one is stuck at `acquire y`; two is stuck at `acquire x`",
  )
}

test "a program with no queue has nothing to wait for" with scenarios {
  expect output_for(one_worker, "run program") == """
    5,000 jobs in 50,000 cycles: 100,000 jobs per million cycles

    routine  calls  cycles    busy
    a        5,000  50,000  100.0%

    """
}

const napping = "cores 1; routine work 400; thread t; run work; sleep 600; done"

test "a sleep takes time, but has no row and adds no busy cycles" with scenarios {
  expect output_for(napping, "run program") == """
    5,000 jobs in 5,000,000 cycles: 1,000 jobs per million cycles

    routine  calls     cycles    busy
    work     5,000  2,000,000  100.0%

    """
}

test "workers that sleep leave their cores to the others" with scenarios {
  program = "cores 2; routine handle 1000; thread worker 6; run handle; sleep 3000; done"
  expect output_for(program, "run program --cycles 4000000") == """
    6,000 jobs in 4,000,000 cycles: 1,500 jobs per million cycles

    routine  calls     cycles    busy
    handle   6,000  6,000,000  100.0%

    """
}

test "workers do as many jobs with their sleep written first" with scenarios {
  server = "cores 2; routine work 1000; thread worker 6; sleep 3000; run work; done"
  expect output_for(server, "run program --cycles 4000000") == """
    6,000 jobs in 4,000,000 cycles: 1,500 jobs per million cycles

    routine  calls     cycles    busy
    work     6,000  6,000,000  100.0%

    """

  // The exact gain is 17.647%.
  expect result_for(server, "plan program 40 work 60").stdout
    == "No plan found: with every routine at its limit, the gain is +17.7% ±0.1.\n"
}

test "workers that begin with two sleeps get no plan that would miss its gain" with scenarios {
  program = """
    cores 2; routine work 1000
    thread worker 6; sleep 3000..3600; sleep 1500; run work; done
    """
  expect reported_rate(output_for(program, "run program")) is some(rate) and 997.0 <= rate <= 1002.0
  expect result_for(program, "plan program 25 --limit 30") == CommandResult {
    exit_code: 1,
    stdout: "No plan found: with every routine at its limit, the gain is +8.6% ±0.1.\n",
  }
}

test "a thread whose sleep isn't its very first step still gives way" with scenarios {
  program = """
    cores 1; routine a 100; routine b 200; routine c 300; lock disk
    thread first; sleep 150; run a; done
    thread second; acquire disk; sleep 150; release disk; run b; done
    thread third; run c
    """
  expect output_for(program, "run program --cycles 1200000") == """
    3,600 jobs in 1,200,000 cycles: 3,000 jobs per million cycles

    routine  calls   cycles   busy
    c        2,400  720,000  60.0%
    a        2,400  240,000  20.0%
    b        1,200  240,000  20.0%

    """
}

test "a thread that sleeps with a lock holds the others up" with scenarios {
  program = """
    cores 4; routine prepare 300; routine write 100; lock log
    thread writer 3; run prepare; acquire log; run write; sleep 1900; release log; done
    """
  expect output_for(program, "run program") == """
    5,000 jobs in 10,000,000 cycles: 500.0 jobs per million cycles

    routine  calls     cycles   busy
    prepare  5,000  1,500,000  75.0%
    write    5,000    500,000  25.0%

    """
}

test "threads that wake as another acts go in the file's order" with scenarios {
  program = """
    cores 1; routine a 100; routine b 200; routine c 300
    thread first; run a; sleep 200; run a; done
    thread middle; run b
    thread last; run c; sleep 200; run c; done
    """
  expect output_for(program, "run program --cycles 1000000") == """
    1,668 jobs in 1,000,000 cycles: 1,668 jobs per million cycles

    routine  calls   cycles   busy
    c        1,666  499,976  50.0%
    b        1,667  333,324  33.3%
    a        1,667  166,700  16.7%

    """
}

test "a sleep can have a range, beside a routine that's named sleep" with scenarios {
  program = """
    cores 2; routine sleep 100; routine eat 1000; queue q 0
    thread maker; run sleep; push q; sleep 300..800
    thread eater; pop q; run eat; done
    """
  expect output_for(program, "run program --cycles 1000000") == """
    1,000 jobs in 1,000,000 cycles: 1,000 jobs per million cycles

    routine  calls     cycles   busy
    eat      1,000  1,000,000  90.9%
    sleep    1,000    100,000   9.1%

    """
}

test "no command speeds up a sleep, or charts one" with scenarios {
  expect output_for(napping, "check program work 50") == """
    Throughput with work sped up by 50%

    predicted  +25.0% ±0.1  24 runs of 5,000,000 cycles, delaying the other threads
    real       +25.0% ±0.1  8 runs of 50,000,000 cycles, with its costs lowered

    Confirmed: they agree, within their margins of error.

    """
  expect reported_rate(output_for(napping, "experiment program work 50")) == 1250.0
  expect output_for(napping, "plan program 20").ends_with("check: work 50\n")

  profile = output_for(napping, "profile program")
  expect profile.starts_with("Optimize work") and not profile.contains("sleep")
  expect result_for(napping, "check program sleep 50")
    == refusal(2, "the program has no routine named sleep")
}

test "a bad sleep is reported, and so is a deadlock beside a good one" with scenarios {
  bad = "cores 1; routine work 400; thread t; run work; sleep 1..1000000000; sleep 0; done"
  expect result_for(bad, "run program")
    == refusal(2, "program:6: a sleep's length has to be a whole number from 1 to 1,000,000,000")

  stuck = """
    cores 4; routine work 100; queue q 1
    thread napper; run work; sleep 900; done
    thread starved; pop q; run work
    """
  expect result_for(stuck, "run program") == refusal(3, "deadlock: starved is stuck at `pop q`")
}

test "a report depends on --seed, which is 1 unless it's given" with scenarios {
  program = "cores 1; routine a 1..99; thread t; run a; done"
  command = each("run program", "experiment program a 9", "profile program")
  usual = output_for(program, "{command} --cycles 9000")
  expect output_for(program, "{command} --cycles 9000 --seed 1") == usual
  expect output_for(program, "{command} --cycles 9000 --seed 2") != usual
}

test "without --cycles, a higher --min-jobs makes experiments longer" with scenarios {
  expect output_for(one_worker, "run program --min-jobs 6000")
    .starts_with("20,000 jobs in 200,000 cycles: 100,000 jobs")
}

test "a bad file, a bad option and a deadlock are reported" with scenarios {
  expect result_for(pipeline, "run missing") == refusal(2, "missing: no such file or folder")
  expect result_for("cores 1; rutine a 1", "run typo", file_name: "typo")
    == refusal(2, "typo:2: `rutine` isn't a declaration or a step")
  expect result_for("", "run empty", file_name: "empty")
    == refusal(2, "empty: say how many cores there are, as in `cores 4`")
  expect result_for(pipeline, "run program --cycles 0").exit_code == 2
  expect result_for(pipeline, "experiment program save {each(0, 100)}").exit_code == 2
  expect result_for(pipeline, "experiment program sav 5 --cycles 9")
    == refusal(2, "the program has no routine named sav")

  stuck = "cores 1; routine a 1; queue q 1; thread t; run a; pop q; done"
  expect result_for(stuck, "experiment program a 5 --cycles 9")
    == refusal(3, "deadlock with a sped up by 5%: t is stuck at `pop q`")
  expect result_for(stuck, "run program") == refusal(3, "deadlock: t is stuck at `pop q`")
}

test "a reader that goes away ends the tool with 141" with scenarios {
  with_program(pipeline, () => {
    process = start_command(each("run program --cycles 1000", "--help"))
    process.close_output()
    expect process.wait_for_exit(1m) == 141
  })
}
