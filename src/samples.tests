// Workloads for tests.
import random
import ./parser
import ./workloads { Cost, Workload }

// Semicolons stand for line breaks.
pub fn parse(lines: Str) -> Workload {
  parser.parse(lines.replace(";", "\n")) catch e { panic("line {e.line else 0}: {e.message}") }
}

// Makes up a pipeline of up to three stages, with routines a, b and c. Costs are small, so that
// threads often act in the same cycle. Only a tangled one can deadlock: it also takes locks in
// either order, and has stray steps that use a queue or a barrier. In half of them, threads may
// sleep anywhere.
pub fn generate(seed: Int, is_tangled: Bool) -> Workload {
  var rng = random.new(seed)
  var text = "cores {rng.between(1, 6)}; lock l0; lock l1;"
  for name in routine_names {
    low = rng.between(1, 12)
    text += "routine {name} {low}..{low + rng.below(2) * rng.below(12)};"
  }

  for i in 0..3 { text += "queue q{i} {rng.below(4)}; barrier b{i};" }

  stages = rng.between(1, 3)
  for stage in 0..stages {
    text += "thread t{stage} {rng.between(1, 3)};"
    if stage > 0 { text += "pop q{stage - 1};" }
    for _ in 0..rng.between(1, 3) {
      text += generate_call(edit rng, is_tangled)
      if is_tangled and rng.chance(0.3) {
        text += "{["push q", "pop q", "wait b"][rng.below(3)]}{rng.below(3)};"
      }
    }

    if rng.chance(0.3) { text += "wait b{stage};" }
    text += if stage == stages - 1 { "done;" } else { "push q{stage};" }
  }

  var workload = parse(text)
  if rng.chance(0.5) { add_sleeps(edit workload, edit rng) }
  workload
}

fn add_sleeps(edit workload: Workload, edit rng: random.Rng) {
  for edit group in workload.groups {
    for _ in 0..rng.below(4) {
      low = rng.between(1, 12)
      high = low + rng.below(2) * rng.below(12)
      group.steps.insert(rng.between(0, group.steps.size), :sleep(Cost(low), Cost(high)))
    }
  }
}

pub const routine_names: List<Text> = ["a", "b", "c"]

fn generate_call(edit rng: random.Rng, is_tangled: Bool) -> Text {
  call = "run {routine_names[rng.below(3)]};"
  match rng.below(if is_tangled { 6 } else { 5 }) {
    0 => "acquire l0; {call} release l0;"
    1 => "acquire l1; {call} release l1;"
    2 => "acquire l0; {call} acquire l1; release l0; {call} release l1;"
    5 => "acquire l1; {call} acquire l0; release l1; release l0;"
    else => call
  }
}
