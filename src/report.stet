// Words and lays out what each command prints.
import unicode
import ./experiments { Measurement }
import ./workloads { Workload }

// An ordinary profile, with the busiest routine first.
pub fn busy_profile(workload: Workload, measured: Measurement) -> Text {
  var rows: List<List<Text>> = [["routine", "calls", "cycles", "busy"]]
  order = List.filled_by(measured.usage.size, i => i).sorted_by(i => -measured.usage[i].cycles)
  for routine in order {
    usage = measured.usage[routine]
    rows.push([
      workload.routines[routine].name,
      usage.calls.with_commas(),
      usage.cycles.with_commas(),
      busy_share(measured, routine),
    ])
  }

  """
    {counted(measured.jobs, "job")} in {counted(measured.cycles, "cycle")}: {rate(measured.throughput())} {rate_unit}

    {unicode.format_table(rows, [:left, :right, :right, :right])}
    """
}

// Returns the routine's share of the cycles that all routines used.
fn busy_share(measured: Measurement, routine: Int) -> Text {
  total = measured.usage.sum(usage => usage.cycles)
  if total == 0 { return "-" }
  "{(100.0 * F64(measured.usage[routine].cycles) / F64(total)).to_fixed(1)}%"
}

const rate_unit = "jobs per million cycles"

// Shows at least four significant digits.
fn rate(throughput: F64) -> Text {
  if throughput == 0.0 { return "0" }
  var places = 0
  while throughput * 10.0.powi(places) < 999.5 { places += 1 }
  if places > 0 { return throughput.to_fixed(places) }
  (throughput.round().to_int() else panic("a throughput is finite")).with_commas()
}

fn counted(count: Int, noun: Str) -> Text {
  "{count.with_commas()} {noun}{if count == 1 { "" } else { "s" }}"
}
