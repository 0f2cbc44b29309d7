// Words and lays out what each command prints.
part chart, reasons

import unicode
import ./checks { Check }
import ./estimates { Estimate }
import ./experiments { Bench, Details, Measurement }
import ./judging { Doubt }
import ./machine { Speedups, Usage }
import ./planner { Gain, Outcome, Plan }
import ./profiler { Curve, Profile }

// An ordinary profile, with the busiest routine first.
pub fn busy_profile(bench: Bench, details: Details) -> Text {
  var rows: List<List<Text>> = [["routine", "calls", "cycles", "busy"]]
  order = List.filled_by(details.usage.size, i => i).sorted_by(i => -details.usage[i].cycles)
  for routine in order {
    usage = details.usage[routine]
    rows.push([
      bench.workload.routines[routine].name,
      usage.calls.with_commas(),
      usage.cycles.with_commas(),
      busy_share(details.usage, routine),
    ])
  }

  "{jobs_and_rate(bench, details.measurement)}\n\n{named_numbers(rows)}"
}

// One experiment's arithmetic, and what became of its delays in each thread.
pub fn experiment(bench: Bench, speedups: Speedups, details: Details) -> Text {
  measurement = details.measurement
  subtraction = named_numbers([
    ["cycles on the clock", measurement.elapsed.with_commas()],
    ["less inserted delays", measurement.inserted.with_commas()],
    ["effective cycles", measurement.effective().with_commas()],
  ])

  var rows: List<List<Text>> = [["thread", "inserted", "paused for", "sat through blocked"]]
  for thread, name in bench.workload.thread_names() {
    account = details.accounts[thread]
    rows.push([
      name,
      account.own.with_commas(),
      account.paused.with_commas(),
      account.sat_through.with_commas(),
    ])
  }

  """
    Experiment: {bench.describe(speedups)}

    {subtraction}
    {jobs_and_rate(bench, measurement)}

    {named_numbers(rows)}
    """
}

pub fn check(bench: Bench, speedups: Speedups, checked: Check) -> Text {
  real_length = bench.length * checks.length_factor
  whose = if speedups.percents.count(percent => percent > 0) == 1 { "its" } else { "their" }
  wording = inconclusive_wording(bench, checked.doubts)
  rows: List<List<Text>> = [
    [
      "predicted",
      gain_or_label(checked.predicted, wording),
      "{checks.predicted_trials} runs of {counted(bench.length, "cycle")}, delaying the other threads",
    ],
    [
      "real",
      gain_or_label(checked.real, wording),
      "{checks.real_trials} runs of {counted(real_length, "cycle")}, with {whose} costs lowered",
    ],
  ]

  conclusion = match checked.verdict() {
    :confirmed => "Confirmed: they agree, within their margins of error."
    :refuted => "Refuted: they differ by more than their margins of error. Try more --cycles."
    :inconclusive => wording.conclusion
  }

  """
    Throughput with {bench.describe(speedups)}

    {unicode.format_table(rows, [:left, :right])}
    {conclusion}

    """
}

// A plan, or one line that says why there's none.
pub fn plan(bench: Bench, wanted: Gain, searched: Outcome) -> Text {
  match searched {
    :found(found) => found_plan(bench, wanted, found)
    :out_of_reach(estimate) =>
      "No plan found: with every routine at its limit, the gain is {gain_and_margin(estimate)}.\n"
    :inconclusive(why) => "{inconclusive_wording(bench, why.doubts).conclusion}\n"
  }
}

fn found_plan(bench: Bench, wanted: Gain, found: Plan) -> Text {
  var rows: List<List<Text>> = [["routine", "speedup", "gain without it"]]
  var pairs = List<Text>()
  for routine, percent in found.percents {
    if percent == 0 { continue }
    name = bench.workload.routines[routine].name
    without = found.without[routine] else panic("the routine is in the plan")
    rows.push([name, "{percent}%", signed_percent(without.gain)])
    pairs.push("{name} {percent}")
  }

  planned = found.baseline * (1.0 + found.estimate.gain)
  """
    To gain {wanted}%, speed up {counted(pairs.size, "routine")}.

    {named_numbers(rows)}
    Baseline: {rate(found.baseline)} {rate_unit}
    Planned: {rate(planned)} {rate_unit}, {gain_and_margin(found.estimate)}
    Pairs for check: {pairs.join(" ")}

    """
}

fn jobs_and_rate(bench: Bench, measurement: Measurement) -> Text {
  figure = match measurement.throughput(bench.min_jobs) {
    some(throughput) => "{rate(throughput)} {rate_unit}"
    none => inconclusive_wording(bench, measurement.doubts).for_experiment
  }

  "{counted(measurement.jobs, "job")} in {counted(measurement.effective(), "cycle")}: {figure}"
}

fn gain_or_label(estimate: Estimate?, wording: InconclusiveWording) -> Text {
  found = estimate else return wording.for_figure
  gain_and_margin(found)
}

fn gain_and_margin(estimate: Estimate) -> Text {
  "{signed_percent(estimate.gain)} {margin(estimate)}"
}

fn signed_percent(gain: F64) -> Text {
  digits = (100.0 * gain.abs()).to_fixed(1)
  if digits == "0.0" { "0.0%" } else if gain < 0.0 { "-{digits}%" } else { "+{digits}%" }
}

// It's rounded up, so that it never reads as exact.
fn margin(estimate: Estimate) -> Text {
  "±{((1000.0 * estimate.margin).ceil() / 10.0).to_fixed(1)}"
}

// Returns the routine's share of the cycles that all routines used.
fn busy_share(usage: [Usage], routine: Int) -> Text {
  total = usage.sum(each => each.cycles)
  if total == 0 { return "-" }
  "{(100.0 * F64(usage[routine].cycles) / F64(total)).to_fixed(1)}%"
}

// Lays out rows that each have a name and then numbers.
fn named_numbers(rows: [List<Text>]) -> Text {
  unicode.format_table(rows, List.filled_by(rows[0].size, i => if i == 0 {
    unicode.Align.left
  } else {
    :right
  }))
}

const rate_unit = "jobs per million cycles"

// Shows at least four significant digits.
fn rate(throughput: F64) -> Text {
  if throughput == 0.0 { return "0" }
  var places = 0
  while throughput * 10.0.powi(places) < 999.5 { places += 1 }
  if places > 0 { return throughput.to_fixed(places) }
  (throughput.round().to_int() else panic("a throughput is finite")).with_commas()
}

fn counted(count: Int, noun: Str) -> Text {
  "{count.with_commas()} {noun}{if count == 1 { "" } else { "s" }}"
}
