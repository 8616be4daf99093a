// The report that compares the settings.
import unicode
import ./comparison { Comparison, Score }
import ./runtime { Machine }
import ./units { position_text, size_text, tenths, time_text }
import ./workload { Workload }

pub fn report(workload: Workload, machine: Machine, comparison: Comparison) -> Text {
  var sections: List<Text> = [inputs(workload, machine, comparison)]
  match comparison.verdict {
    :scored(scores) => {
      sections.push(score_table(scores))
      if scores.size > 1 { sections.push(winners(scores)) }
    }
    :no_tuning_helps(step) => sections.push(no_tuning_helps(machine, comparison.peak_live, step))
  }

  sections.join("\n")
}

fn inputs(workload: Workload, machine: Machine, comparison: Comparison) -> Text {
  "Trace    {position_text(workload.steps)} of work, {size_text(workload.bytes)} allocated, "
    + "at most {size_text(comparison.peak_live)} live\n"
    + "Machine  {size_text(machine.ceiling)} ceiling, scans {size_text(machine.scan_speed)}/s, "
    + "pauses {time_text(machine.pause_micros)} for each collection\n"
}

// The sizes are exact here, since two that differ could round to the same text.
fn no_tuning_helps(machine: Machine, peak_live: Size, first_excess: Size) -> Text {
  "No tuning can help: live data alone exceeds the ceiling at {position_text(first_excess)}.\n"
    + "It peaks at {peak_live.with_commas()} bytes, "
    + "and the ceiling is {machine.ceiling.with_commas()}.\n"
    + "Raise the ceiling, or have the program keep less.\n"
}

fn score_table(scores: [Score]) -> Text {
  var rows: List<List<Text>> = [
    ["Setting", "Peak memory", "Lost time", "Stalled", "Longest pause", "Late"],
  ]

  for score in scores {
    runtime = score.runtime
    lost = runtime.lost.total()
    rows.push([
      runtime.pacer.setting.name,
      size_text(runtime.peak),
      "{time_text(lost)} ({tenths(lost * 100, runtime.clock)}%)",
      time_text(runtime.lost.stalled),
      time_text(score.tally.longest_pause),
      "{score.late_collections()} of {runtime.ledger.collections_started}",
    ])
  }

  unicode.format_table(rows, [:left, :right, :right, :right, :right, :right])
}

fn winners(scores: [Score]) -> Text {
  rows: List<List<Text>> = [
    ["Least memory", lowest(scores, score => score.runtime.peak)],
    ["Least lost time", lowest(scores, score => score.runtime.lost.total())],
  ]

  unicode.format_table(rows, [])
}

// Names every setting that ties for the lowest measure.
fn lowest(scores: [Score], measure: fn(Score) -> i128) -> Text {
  least = scores.map(measure).min() else panic("there are settings to compare")
  best = scores.filter(score => measure(score) == least)
  if best.size == scores.size { return "all alike" }
  best.map(score => score.runtime.pacer.setting.name).join(" and ")
}
