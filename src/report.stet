// Words and lays out what each command prints.
part chart

import unicode
import ./checks { Check }
import ./estimates { Estimate }
import ./experiments { Bench, Details, Measurement }
import ./judging { Doubt }
import ./machine { Speedups, Usage }
import ./planner { Gain, Outcome, Plan }
import ./profiler { Curve, Profile }

// An ordinary profile, with the busiest routine first.
pub fn busy_profile(bench: Bench, details: Details) -> Text {
  var rows: List<List<Text>> = [["routine", "calls", "cycles", "busy"]]
  order = List.filled_by(details.usage.size, i => i).sorted_by(i => -details.usage[i].cycles)
  for routine in order {
    usage = details.usage[routine]
    rows.push([
      bench.workload.routines[routine].name,
      usage.calls.with_commas(),
      usage.cycles.with_commas(),
      busy_share(details.usage, routine),
    ])
  }

  "{outcome(bench, details.measurement)}\n\n{named_numbers(rows)}"
}

// One experiment's arithmetic, and what became of its delays in each thread.
pub fn experiment(bench: Bench, speedups: Speedups, details: Details) -> Text {
  measurement = details.measurement
  subtraction = named_numbers([
    ["cycles on the clock", measurement.elapsed.with_commas()],
    ["less inserted delays", measurement.inserted.with_commas()],
    ["effective cycles", measurement.effective().with_commas()],
  ])

  var rows: List<List<Text>> = [["thread", "inserted", "paused for", "sat through blocked"]]
  for thread, name in bench.workload.thread_names() {
    account = details.accounts[thread]
    rows.push([
      name,
      account.own.with_commas(),
      account.paused.with_commas(),
      account.sat_through.with_commas(),
    ])
  }

  """
    Experiment: {bench.describe(speedups)}

    {subtraction}
    {outcome(bench, measurement)}

    {named_numbers(rows)}
    """
}

pub fn check(bench: Bench, speedups: Speedups, checked: Check) -> Text {
  real_length = bench.length * checks.length_factor
  whose = if speedups.percents.count(percent => percent > 0) == 1 { "its" } else { "their" }
  rows: List<List<Text>> = [
    [
      "predicted",
      gain_or_label(bench, checked.predicted, checked.doubts),
      "{checks.predicted_trials} runs of {counted(bench.length, "cycle")}, delaying the other threads",
    ],
    [
      "real",
      gain_or_label(bench, checked.real, checked.doubts),
      "{checks.real_trials} runs of {counted(real_length, "cycle")}, with {whose} costs lowered",
    ],
  ]

  conclusion = match checked.verdict() {
    :confirmed => "Confirmed: they agree, within their margins of error."
    :refuted => "Refuted: they differ by more than their margins of error. Try more --cycles."
    :inconclusive => why_inconclusive(bench, checked.doubts)
  }

  """
    Throughput with {bench.describe(speedups)}

    {unicode.format_table(rows, [:left, :right])}
    {conclusion}

    """
}

// A plan, or one line that says why there's none.
pub fn plan(bench: Bench, wanted: Gain, searched: Outcome) -> Text {
  match searched {
    :found(found) => found_plan(bench, wanted, found)
    :out_of_reach(estimate) =>
      "No plan found: with every routine at its limit, the gain is {gain_and_margin(estimate)}.\n"
    :inconclusive(why) => "{why_inconclusive(bench, why.doubts)}\n"
  }
}

fn found_plan(bench: Bench, wanted: Gain, found: Plan) -> Text {
  var rows: List<List<Text>> = [["routine", "speedup", "gain without it"]]
  var pairs = List<Text>()
  for routine, percent in found.percents {
    if percent == 0 { continue }
    name = bench.workload.routines[routine].name
    without = found.without[routine] else panic("the routine is in the plan")
    rows.push([name, "{percent}%", signed_percent(without.gain)])
    pairs.push("{name} {percent}")
  }

  planned = found.baseline * (1.0 + found.estimate.gain)
  """
    To gain {wanted}%, speed up {counted(pairs.size, "routine")}.

    {named_numbers(rows)}
    Baseline: {rate(found.baseline)} {rate_unit}
    Planned: {rate(planned)} {rate_unit}, {gain_and_margin(found.estimate)}
    Pairs for check: {pairs.join(" ")}

    """
}

// It's kept apart from the report. There's none if there's nothing to warn of.
pub fn warning(bench: Bench, warnings: [Doubt]) -> Text? {
  claim (result is none) == (warnings.size == 0)

  if warnings.is_empty() { return none }
  "warning: {reasons(bench, warnings)}, so these rates may not last"
}

fn outcome(bench: Bench, measurement: Measurement) -> Text {
  conclusion = match measurement.throughput(bench.min_jobs) {
    some(throughput) => "{rate(throughput)} {rate_unit}"
    none if measurement.doubts.is_empty() => "inconclusive ({too_few(bench)})"
    none => "inconclusive ({reasons(bench, measurement.doubts)})"
  }

  "{counted(measurement.jobs, "job")} in {counted(measurement.effective(), "cycle")}: {conclusion}"
}

// Labels one figure in a report of many experiments. If any of them had a doubt, that
// may or may not be why, so the reason is left to the report's conclusion.
fn inconclusive(bench: Bench, doubts: [Doubt]) -> Text {
  if doubts.is_empty() { "inconclusive ({too_few(bench)})" } else { "inconclusive" }
}

fn why_inconclusive(bench: Bench, doubts: [Doubt]) -> Text {
  if doubts.is_empty() {
    return "Inconclusive: too few jobs were completed. Try more --cycles."
  }

  doubtful_conclusion(bench, doubts)
}

// Longer experiments answer for a slow thread or a pool, but a queue has already been waited for.
fn doubtful_conclusion(bench: Bench, doubts: [Doubt]) -> Text {
  hint = if doubts.any(doubt => doubt is :unsettled(_)) { "" } else { " Try more --cycles." }
  "Inconclusive: {reasons(bench, doubts)}.{hint}"
}

fn reasons(bench: Bench, doubts: [Doubt]) -> Text {
  var queues = List<Text>(), threads = List<Text>(), bunched = List<Text>()
  for doubt in doubts {
    match doubt {
      :unsettled(queue) => queues.push(bench.workload.queues[queue].name)
      :too_few_laps(group) => threads.push(bench.workload.groups[group].name)
      :bunched(group) => bunched.push(bench.workload.groups[group].name)
    }
  }

  var parts = List<Text>()
  if not queues.is_empty() { parts.push("{listed("queue", queues)} hadn't settled") }
  if not threads.is_empty() {
    steps = if threads.size == 1 { "its steps" } else { "their steps" }
    parts.push(
      "{listed("thread", threads)} went through {steps} fewer than {judging.min_laps} times"
    )
  }

  if not bunched.is_empty() {
    parts.push("the batches of {listed("thread", bunched)} hadn't had time to spread out")
  }

  parts.join(", and ")
}

fn listed(noun: Str, names: [Text]) -> Text {
  "{noun}{if names.size == 1 { "" } else { "s" }} {names.join(", ")}"
}

fn too_few(bench: Bench) -> Text { "fewer than {counted(bench.min_jobs, "job")}" }

fn gain_or_label(bench: Bench, estimate: Estimate?, doubts: [Doubt]) -> Text {
  found = estimate else return inconclusive(bench, doubts)
  gain_and_margin(found)
}

fn gain_and_margin(estimate: Estimate) -> Text {
  "{signed_percent(estimate.gain)} {margin(estimate)}"
}

fn signed_percent(gain: F64) -> Text {
  digits = (100.0 * gain.abs()).to_fixed(1)
  if digits == "0.0" { "0.0%" } else if gain < 0.0 { "-{digits}%" } else { "+{digits}%" }
}

// It's rounded up, so that it never reads as exact.
fn margin(estimate: Estimate) -> Text {
  "±{((1000.0 * estimate.margin).ceil() / 10.0).to_fixed(1)}"
}

// Returns the routine's share of the cycles that all routines used.
fn busy_share(usage: [Usage], routine: Int) -> Text {
  total = usage.sum(each => each.cycles)
  if total == 0 { return "-" }
  "{(100.0 * F64(usage[routine].cycles) / F64(total)).to_fixed(1)}%"
}

// Lays out rows that each have a name and then numbers.
fn named_numbers(rows: [List<Text>]) -> Text {
  unicode.format_table(rows, List.filled_by(rows[0].size, i => if i == 0 {
    unicode.Align.left
  } else {
    :right
  }))
}

const rate_unit = "jobs per million cycles"

// Shows at least four significant digits.
fn rate(throughput: F64) -> Text {
  if throughput == 0.0 { return "0" }
  var places = 0
  while throughput * 10.0.powi(places) < 999.5 { places += 1 }
  if places > 0 { return throughput.to_fixed(places) }
  (throughput.round().to_int() else panic("a throughput is finite")).with_commas()
}

fn counted(count: Int, noun: Str) -> Text {
  "{count.with_commas()} {noun}{if count == 1 { "" } else { "s" }}"
}
