// The causal profile: some advice, a ranking, and a chart for each routine.
part of report

const bar_width = 40

pub fn causal_profile(bench: Bench, profile: Profile) -> Text {
  wording = inconclusive_wording(bench, profile.doubts, experiment_count: profile.inconclusive)
  baseline = if profile.baseline is some(throughput) {
    "{rate(throughput)} {rate_unit}"
  } else {
    wording.for_figure
  }

  var text = """
    {headline(bench, profile, wording)}

    Baseline: {baseline}
    {counted(profile.experiments, "experiment")} of {counted(bench.length, "cycle")} each

    {ranking(bench, profile)}
    """

  // The charts share a scale, so that they can be compared.
  gains = profile.curves.flat_map(curve => curve.points.filter_map(point => point.estimate?.gain))
  top_gain = max(gains.max() else 0.0, 0.0)
  for curve in profile.curves { text += "\n{chart(bench, profile, curve, top_gain)}" }
  text
}

fn headline(bench: Bench, profile: Profile, wording: InconclusiveWording) -> Text {
  match profile.advice() {
    :optimize(curve) => {
      name = bench.workload.routines[curve.routine].name
      busiest = profile.usage.find_max_by(usage => usage.cycles) else panic("there's a routine")
      if profile.usage[busiest].cycles == profile.usage[Int(curve.routine)].cycles {
        "Optimize {name}, which is also the busiest routine."
      } else {
        "Optimize {name}, even though {bench.workload.routines[busiest].name} is the busiest routine."
      }
    }
    :nothing_helps => "No routine, sped up alone, clearly averages a gain of {signed_percent(profiler.worthwhile_gain)} or more."
    :inconclusive => wording.conclusion
  }
}

fn ranking(bench: Bench, profile: Profile) -> Text {
  speedups = profile.curves[0].common_points().map(point => "gain at {point.percent}%")
  var rows: List<List<Text>> = [["routine", "busy"] + speedups + ["experiments"]]
  for curve in profile.curves {
    var row: List<Text> = [
      bench.workload.routines[curve.routine].name,
      busy_share(profile.usage, Int(curve.routine)),
    ]
    for point in curve.common_points() {
      row.push(
        if point.estimate is some(estimate) {
          signed_percent(estimate.gain)
        } else {
          "inconclusive"
        }
      )
    }

    rows.push(row + [curve.experiments.with_commas()])
  }

  named_numbers(rows)
}

fn chart(bench: Bench, profile: Profile, curve: Curve, top_gain: F64) -> Text {
  var rows: List<List<Text>> = [["speedup", "throughput", "gain"]]
  rows.push(
    if profile.baseline is some(baseline) {
      ["0%", rate(baseline), "", "", bar(0.0, top_gain)]
    } else {
      ["0%", "inconclusive"]
    }
  )
  for point in curve.points {
    rows.push(match (profile.baseline, point.estimate) {
      (some(baseline), some(estimate)) => [
        "{point.percent}%",
        rate(baseline * (1.0 + estimate.gain)),
        signed_percent(estimate.gain),
        margin(estimate),
        bar(estimate.gain, top_gain),
      ]
      else => ["{point.percent}%", "inconclusive"]
    })
  }

  "{bench.workload.routines[curve.routine].name}\n{unicode.format_table(rows, [:right, :right, :right])}"
}

// Its length is the throughput. The baseline is shaded, a gain is solid, and a loss is dotted.
fn bar(gain: F64, top_gain: F64) -> Text {
  cells_per_baseline = F64(bar_width) / (1.0 + top_gain)
  baseline = cells(cells_per_baseline)
  if gain < 0.0 {
    lost = cells(-gain * cells_per_baseline)
    return "░".repeat(baseline - lost) + "·".repeat(lost)
  }

  halves = cells(2.0 * gain * cells_per_baseline)
  "░".repeat(baseline) + "█".repeat(halves / 2) + "▌".repeat(halves % 2)
}

fn cells(length: F64) -> Int {
  length.round().to_int() else panic("a bar's length is finite")
}
