// Without --cycles, a command reports the rate that the program sustains.
import random
import server/scenarios
import ../main { output_for, reported_rate }
import ../samples { Stage, logger, one_worker, pipeline_of }

test "a program with no queue has nothing to wait for" with scenarios {
  expect output_for(one_worker, "run program") == """
    5,000 jobs in 50,000 cycles: 100,000 jobs per million cycles

    routine  calls  cycles    busy
    a        5,000  50,000  100.0%

    """
}

test "without --cycles, the rate is the one that lasts once the queue is full" with scenarios {
  program = logger(each(1024, 2048, 4096, 8192))
  expect output_for(program, each("run program", "experiment program handle 30"))
    .contains("4,000 jobs in 5,000,000 cycles: 800.0 jobs per million cycles")
}

// In the long run every stage handles each job once, whatever the queues hold and whichever stage
// counts the jobs. So one core has to do all of a job's work, and with cores to spare the slowest
// stage sets the pace.
fn sustained_rate(stages: [Stage], has_one_core: Bool) -> F64 {
  if has_one_core { return 1e6 / F64(stages.sum(stage => stage.cost)) }
  stages.map(stage => 1e6 * F64(stage.threads) / F64(stage.cost)).min() else panic("it has stages")
}

test "without --cycles, any pipeline's rate is the one that it can sustain" (
  seed: u32,
  has_one_core: Bool,
  is_sped_up: Bool,
) with scenarios {
  var rng = random.new(seed)
  var stages = List<Stage>()
  for _ in 0..rng.between(2, 4) {
    stages.push(Stage { threads: rng.between(1, 3), cost: 20 * rng.between(1, 6) })
  }

  program = pipeline_of(stages, if has_one_core { 1 } else { 12 }, edit rng)
  var command: Text = "run program"
  if is_sped_up {
    faster = rng.below(stages.size)
    percent = 25 * rng.between(1, 3)
    command = "experiment program r{faster} {percent}"
    stages[faster].cost -= stages[faster].cost * percent / 100
  }

  // Jobs that are cut off at the ends of an experiment account for the tolerance.
  expect reported_rate(output_for(program, command)) is some(rate)
    and (rate / sustained_rate(stages, has_one_core) - 1.0).abs() <= 0.005
}

test "without --cycles, a speedup shows in threads that complete many jobs at once" with scenarios {
  // With 64 jobs at a time, one call by each thread makes plenty.
  jobs = "done;".repeat(64)
  program = "cores 100; routine a 1000; thread t 100; {each("run a; {jobs}", "{jobs} run a")}"
  expect reported_rate(output_for(program, "run program")) == 6_400_000.0
  expect reported_rate(output_for(program, "experiment program a 20")) is some(rate)
    and (rate / 8_000_000.0 - 1.0).abs() <= 0.025
}
