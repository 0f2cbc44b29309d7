// Words the reasons why a report is inconclusive, or comes with a warning.
part of report

// What a report says in each place where it has no answer.
data InconclusiveWording {
  for_experiment: Text,  // in place of a single experiment's rate
  for_figure: Text,      // in place of a baseline or a gain that pools many experiments
  conclusion: Text,      // in place of the advice, the verdict or the plan
}

// A profile also says how many of its experiments were inconclusive.
fn inconclusive_wording(
  bench: Bench,
  doubts: [Doubt],
  experiment_count: Int? = none,
) -> InconclusiveWording {
  // An experiment with no doubts can only be inconclusive for too few jobs.
  if doubts.is_empty() {
    wording_for_too_few_jobs(bench.min_jobs, experiment_count)
  } else {
    wording_for_doubts(bench, doubts)
  }
}

fn wording_for_too_few_jobs(min_jobs: Int, experiment_count: Int?) -> InconclusiveWording {
  too_few = "fewer than {counted(min_jobs, "job")}"
  reason: Text = match experiment_count {
    some(count) => "{counted(count, "experiment")} completed {too_few}"
    none => "too few jobs were completed"
  }

  InconclusiveWording {
    for_experiment: "inconclusive ({too_few})",
    for_figure: "inconclusive ({too_few})",
    conclusion: "Inconclusive: {reason}. Try more --cycles.",
  }
}

fn wording_for_doubts(bench: Bench, doubts: [Doubt]) -> InconclusiveWording {
  reason = describe_doubts(bench, doubts)

  // Longer experiments answer for a slow thread or a pool, but a queue has already been waited for.
  hint = if doubts.any(doubt => doubt is :unsettled(_)) { "" } else { " Try more --cycles." }
  InconclusiveWording {
    for_experiment: "inconclusive ({reason})",
    // The doubts are the whole report's, and may not be why this figure is missing.
    for_figure: "inconclusive",
    conclusion: "Inconclusive: {reason}.{hint}",
  }
}

// It's kept apart from the report. There's none if there's nothing to warn of.
pub fn warning(bench: Bench, warnings: [Doubt]) -> Text? {
  claim (result is none) == (warnings.size == 0)

  if warnings.is_empty() { return none }
  "warning: {describe_doubts(bench, warnings)}, so these rates may not last"
}

fn describe_doubts(bench: Bench, doubts: [Doubt]) -> Text {
  var queues = List<Text>(), threads = List<Text>(), bunched = List<Text>()
  for doubt in doubts {
    match doubt {
      :unsettled(queue) => queues.push(bench.workload.queues[queue].name)
      :too_few_laps(group) => threads.push(bench.workload.groups[group].name)
      :bunched(group) => bunched.push(bench.workload.groups[group].name)
    }
  }

  var parts = List<Text>()
  if not queues.is_empty() { parts.push("{listed("queue", queues)} hadn't settled") }
  if not threads.is_empty() {
    steps = if threads.size == 1 { "its steps" } else { "their steps" }
    parts.push(
      "{listed("thread", threads)} went through {steps} fewer than {judging.min_laps} times"
    )
  }

  if not bunched.is_empty() {
    parts.push("the batches of {listed("thread", bunched)} hadn't had time to spread out")
  }

  parts.join(", and ")
}

fn listed(noun: Str, names: [Text]) -> Text {
  "{noun}{if names.size == 1 { "" } else { "s" }} {names.join(", ")}"
}
