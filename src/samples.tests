// Workloads for tests.
import random
import ./parser
import ./workloads { Cost, Workload }

// Tests write a program with semicolons for line breaks. This returns what its file would hold.
pub fn file_text(lines: Str) -> Text { lines.replace(";", "\n") }

pub fn parse(lines: Str) -> Workload {
  parser.parse(file_text(lines)) catch e { panic("line {e.line else 0}: {e.message}") }
}

// In these two, each thread has a core, and does a job in 10 cycles.
pub const one_worker = "cores 1; routine a 10; thread t; run a; done"
pub const two_workers = "cores 2; routine a 10; thread t 2; run a; done"

// One thread, whose jobs each take a call of two routines with these costs.
pub fn serial(a: Int, b: Int) -> Text {
  "cores 1; routine a {a}; routine b {b}; thread t; run a; run b; done"
}

// The producer does the jobs. Its queue fills if making an item is quicker than using one.
pub fn producer_and_consumer(make: Int, use: Int, capacity: Int) -> Text {
  """
    cores 2; routine make {make}; routine use {use}; queue q {capacity}
    thread producer; run make; push q; done
    thread consumer; pop q; run use
    """
}

// The producer does a job in 10 cycles until the queue is full, and then in 20. That takes three
// calls for each item that the queue holds.
pub fn backlog(capacity: Int) -> Text { producer_and_consumer(10, 20, capacity) }

// Its queue never gets full, and it has a third routine that no thread runs.
pub fn producing(make: Int, use: Int) -> Text {
  "{producer_and_consumer(make, use, 1_000_000)}; routine unused 1"
}

// The less the poller naps, the more it keeps the worker from the lock.
pub const lock_poller = """
  cores 2; routine work 10; routine nap 400; routine poll 100; lock l
  thread worker; acquire l; run work; release l; done
  thread poller; run nap; acquire l; run poll; release l
  """

// The workers could do a job every 100 cycles, but the saver takes 200.
pub const slow_saver = """
  cores 5; routine crunch 400; routine save 200; queue results 1
  thread worker 4; run crunch; push results
  thread saver; pop results; run save; done
  """

// Each of the first three stages can do a job every 1,000 cycles.
pub const tuned = """
  cores 8; routine decode 1000; routine filter 3000; routine encode 2000; routine save 100
  routine unused 50; queue a 4; queue b 4; queue c 4
  thread decoder; run decode; push a
  thread filterer 3; pop a; run filter; push b
  thread encoder 2; pop b; run encode; push c
  thread saver; pop c; run save; done
  """

// Each thread needs 10 cycles for a job.
pub fn balanced(capacity: Int) -> Text {
  """
    cores 2; routine make 10; routine use 10; queue items {capacity}
    thread producer; run make; push items
    thread consumer; pop items; run use; done
    """
}

// The workers could do 1,000 jobs per million cycles, but the logger can only keep up with 800.
pub fn logger(capacity: Int) -> Text {
  """
    cores 8; routine handle 4000; routine write_log 1250; queue lines {capacity}
    thread worker 4; run handle; push lines; done
    thread logger; pop lines; run write_log
    """
}

pub data Stage { threads: Int, cost: Int }

// Each stage takes its items from the one before, through a queue that can be slow to fill.
pub fn pipeline_of(stages: [Stage], cores: Int, edit rng: random.Rng) -> Text {
  counting = rng.below(stages.size)
  var text = "cores {cores};"
  for i, stage in stages {
    text += "routine r{i} {stage.cost}; queue q{i} {[0, 40, 700, 3000][rng.below(4)]};"
    text += "thread t{i} {stage.threads};"
    if i > 0 { text += "pop q{i - 1};" }
    text += "run r{i};"
    if i < stages.size - 1 { text += "push q{i};" }
    if i == counting { text += "done;" }
  }

  text
}

// Makes up a pipeline of up to three stages, with routines a, b and c. Costs are small, so that
// threads often act in the same cycle. Only a tangled one can deadlock: it also takes locks in
// either order, and has stray steps that use a queue or a barrier. In half of them, threads may
// sleep anywhere.
pub fn generate(seed: Int, is_tangled: Bool) -> Workload {
  var rng = random.new(seed)
  var text = "cores {rng.between(1, 6)}; lock l0; lock l1;"
  for name in routine_names {
    low = rng.between(1, 12)
    text += "routine {name} {low}..{low + rng.below(2) * rng.below(12)};"
  }

  for i in 0..3 { text += "queue q{i} {rng.below(4)}; barrier b{i};" }

  stages = rng.between(1, 3)
  for stage in 0..stages {
    text += "thread t{stage} {rng.between(1, 3)};"
    if stage > 0 { text += "pop q{stage - 1};" }
    for _ in 0..rng.between(1, 3) {
      text += generate_call(edit rng, is_tangled)
      if is_tangled and rng.chance(0.3) {
        text += "{["push q", "pop q", "wait b"][rng.below(3)]}{rng.below(3)};"
      }
    }

    if rng.chance(0.3) { text += "wait b{stage};" }
    text += if stage == stages - 1 { "done;" } else { "push q{stage};" }
  }

  var workload = parse(text)
  if rng.chance(0.5) { add_sleeps(edit workload, edit rng) }
  workload
}

fn add_sleeps(edit workload: Workload, edit rng: random.Rng) {
  for edit group in workload.groups {
    for _ in 0..rng.below(4) {
      low = rng.between(1, 12)
      high = low + rng.below(2) * rng.below(12)
      group.steps.insert(rng.between(0, group.steps.size), :sleep(Cost(low), Cost(high)))
    }
  }
}

pub const routine_names: List<Text> = ["a", "b", "c"]

fn generate_call(edit rng: random.Rng, is_tangled: Bool) -> Text {
  call = "run {routine_names[rng.below(3)]};"
  match rng.below(if is_tangled { 6 } else { 5 }) {
    0 => "acquire l0; {call} release l0;"
    1 => "acquire l1; {call} release l1;"
    2 => "acquire l0; {call} acquire l1; release l0; {call} release l1;"
    5 => "acquire l1; {call} acquire l0; release l1; release l0;"
    else => call
  }
}
