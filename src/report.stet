// Words and lays out what each command prints.
import unicode
import ./experiments { Bench, Details, Measurement }
import ./machine { Speedup, Usage }

// An ordinary profile, with the busiest routine first.
pub fn busy_profile(bench: Bench, details: Details) -> Text {
  var rows: List<List<Text>> = [["routine", "calls", "cycles", "busy"]]
  order = List.filled_by(details.usage.size, i => i).sorted_by(i => -details.usage[i].cycles)
  for routine in order {
    usage = details.usage[routine]
    rows.push([
      bench.workload.routines[routine].name,
      usage.calls.with_commas(),
      usage.cycles.with_commas(),
      busy_share(details.usage, routine),
    ])
  }

  "{outcome(bench, details.measurement)}\n\n{named_numbers(rows)}"
}

// One experiment's arithmetic, and what became of its delays in each thread.
pub fn experiment(bench: Bench, speedup: Speedup, details: Details) -> Text {
  measurement = details.measurement
  subtraction = named_numbers([
    ["cycles on the clock", measurement.elapsed.with_commas()],
    ["less inserted delays", measurement.inserted.with_commas()],
    ["effective cycles", measurement.effective().with_commas()],
  ])

  var rows: List<List<Text>> = [["thread", "inserted", "paused for", "sat through blocked"]]
  for thread, name in bench.workload.thread_names() {
    account = details.accounts[thread]
    rows.push([
      name,
      account.own.with_commas(),
      account.paused.with_commas(),
      account.sat_through.with_commas(),
    ])
  }

  """
    Experiment: {bench.describe(speedup)}

    {subtraction}
    {outcome(bench, measurement)}

    {named_numbers(rows)}
    """
}

fn outcome(bench: Bench, measurement: Measurement) -> Text {
  conclusion = match measurement.throughput(bench.min_jobs) {
    some(throughput) => "{rate(throughput)} {rate_unit}"
    none => "inconclusive ({too_few(bench)})"
  }

  "{counted(measurement.jobs, "job")} in {counted(measurement.effective(), "cycle")}: {conclusion}"
}

fn too_few(bench: Bench) -> Text { "fewer than {counted(bench.min_jobs, "job")}" }

// Returns the routine's share of the cycles that all routines used.
fn busy_share(usage: [Usage], routine: Int) -> Text {
  total = usage.sum(each => each.cycles)
  if total == 0 { return "-" }
  "{(100.0 * F64(usage[routine].cycles) / F64(total)).to_fixed(1)}%"
}

// Lays out rows that each have a name and then numbers.
fn named_numbers(rows: [List<Text>]) -> Text {
  unicode.format_table(rows, List.filled_by(rows[0].size, i => if i == 0 {
    unicode.Align.left
  } else {
    :right
  }))
}

const rate_unit = "jobs per million cycles"

// Shows at least four significant digits.
fn rate(throughput: F64) -> Text {
  if throughput == 0.0 { return "0" }
  var places = 0
  while throughput * 10.0.powi(places) < 999.5 { places += 1 }
  if places > 0 { return throughput.to_fixed(places) }
  (throughput.round().to_int() else panic("a throughput is finite")).with_commas()
}

fn counted(count: Int, noun: Str) -> Text {
  "{count.with_commas()} {noun}{if count == 1 { "" } else { "s" }}"
}
