// The report that compares the settings.
import unicode
import ./advice { Advice, Findings }
import ./bursts { Burst }
import ./chart { Scale }
import ./comparison { Comparison, Recoveries, Scenario, Score }
import ./runtime { Machine }
import ./units { position_text, size_text, tenths, time_text }

pub fn report(scenario: Scenario, findings: Findings) -> Text {
  comparison = findings.comparison
  scale = Scale {
    born: comparison.peak_born,
    memory: max(scenario.machine.ceiling, comparison.peak_live),
  }

  var sections: List<Text> = [inputs(scenario, comparison.peak_live) + caution(comparison)]
  match comparison.verdict {
    :scored(scores) => {
      sections.push(score_table(scores))
      if scores.size > 1 { sections.push(winners(scores, scenario.bursts)) }
      if findings.advice is some(advice) { sections += [budget_table(advice), choice_text(advice)] }
      sections.push(comparison.chart.draw(scale, scores.map(score => score.name())))
    }
    :no_tuning_helps(step) => {
      sections.push(no_tuning_helps(scenario.machine, comparison.peak_live, step))
      sections.push(comparison.chart.draw(scale, []))
    }
  }

  sections.join("\n")
}

fn inputs(scenario: Scenario, peak_live: Size) -> Text {
  workload = scenario.workload
  machine = scenario.machine
  timer = machine.timer.map(period => "Timer    every {position_text(period)}\n") else ""
  "Trace    {position_text(workload.steps)} of work, {size_text(workload.bytes)} allocated, "
    + "at most {size_text(peak_live)} live\n"
    + "Machine  {size_text(machine.ceiling)} ceiling, scans {size_text(machine.scan_speed)}/s, "
    + "pauses {time_text(machine.pause_micros)} for each collection\n"
    + timer
    + "Bursts   {burst_list(scenario.bursts)}\n"
}

// A step's objects count as live for all of it, and yet a collection that starts in it doesn't scan
// them. That matters if they're much of the live data.
fn caution(comparison: Comparison) -> Text {
  if comparison.peak_born * 10 <= comparison.peak_live { return "" }
  "Caution  one step allocates up to {size_text(comparison.peak_born)}, "
    + "so live data and scans may be off by that much\n"
}

const most_bursts_listed = 3

fn burst_list(bursts: [Burst]) -> Text {
  if bursts.is_empty() { return "none" }
  listed = bursts.first_items(most_bursts_listed).map(burst => "{burst}").join(", ")
  unlisted = bursts.size - most_bursts_listed
  if unlisted > 0 { "{listed} and {unlisted} more" } else { listed }
}

// The sizes are exact here, since two that differ could round to the same text.
fn no_tuning_helps(machine: Machine, peak_live: Size, first_excess: Size) -> Text {
  "No tuning can help: live data alone exceeds the ceiling at {position_text(first_excess)}.\n"
    + "It peaks at {peak_live.with_commas()} bytes, "
    + "and the ceiling is {machine.ceiling.with_commas()}.\n"
    + "Raise the ceiling, or have the program keep less.\n"
}

fn score_table(scores: [Score]) -> Text {
  var rows: List<List<Text>> = [
    ["Setting", "Peak memory", "Lost time", "Stalled", "Longest pause", "Late", "Recovery"],
  ]

  for score in scores {
    runtime = score.runtime
    lost = runtime.lost.total()
    rows.push([
      score.name(),
      size_text(runtime.peak),
      "{time_text(lost)} ({tenths(lost * 100, runtime.clock)}%)",
      time_text(runtime.lost.stalled),
      time_text(score.tally.longest_pause),
      "{runtime.late_collections()} of {runtime.ledger.collections_started}",
      recovery_text(score.recoveries()),
    ])
  }

  unicode.format_table(rows, [:left, :right, :right, :right, :right, :right, :right])
}

// Gives the slowest recovery, or else from how many of the bursts there was one.
fn recovery_text(recoveries: Recoveries) -> Text {
  match (recoveries.count, recoveries.missed) {
    (0, 0) => "-"
    (0, _) => "never"
    (_, 0) => time_text(recoveries.slowest)
    (count, missed) => "only {count} of {count + missed}"
  }
}

fn winners(scores: [Score], bursts: [Burst]) -> Text {
  var rows: List<List<Text>> = [
    ["Least memory", lowest(scores, score => score.runtime.peak)],
    ["Least lost time", lowest(scores, score => score.runtime.lost.total())],
  ]

  if not bursts.is_empty() { rows.push(["Fastest recovery", fastest_recovery(scores)]) }

  unicode.format_table(rows, [])
}

// Recovering from more bursts comes before recovering quickly.
fn fastest_recovery(scores: [Score]) -> Text {
  most =
    scores.map(score => score.recoveries().count).max() else panic("there are settings to compare")
  if most == 0 { return "none recovered before the trace ended" }
  lowest(scores, score => {
    recoveries = score.recoveries()
    if recoveries.count == most { recoveries.slowest } else { none }
  })
}

// Names every setting that ties for the lowest measure. One with no measure is out of the running.
fn lowest(scores: [Score], measure: fn(Score) -> i128?) -> Text {
  least = scores.filter_map(measure).min() else panic("some setting has a measure")
  best = scores.filter(score => measure(score) == least)
  if best.size == scores.size { return "all alike" }
  best.map(score => score.name()).join(" and ")
}

fn budget_table(advice: Advice) -> Text {
  var rows: List<List<Text>> = [
    ["Setting", "Delay in {advice.budget.window} ms", "Scanning", "Misses"],
  ]
  for trial in advice.shown {
    misses = advice.budget.misses(trial)
    rows.push([
      trial.setting.name,
      time_text(trial.delay),
      "{tenths(trial.scanning.time * 100, trial.scanning.whole)}%",
      if misses.is_empty() { "-" } else { misses.map(limit => limit.name).join(", ") },
    ])
  }

  unicode.format_table(rows, [:left, :right, :right, :left])
}

fn choice_text(advice: Advice) -> Text {
  if advice.choice is some(setting) { return "Choose {setting.name}\n" }
  "No setting tried meets the budget.\n" + match advice.other_ceiling {
    :not_tried => ""
    :none_helps => "No other ceiling tried helps.\n"
    :helps(ceiling, setting) =>
      "With --ceiling {ceiling} ({size_text(ceiling)}), choose {setting.name}\n"
  }
}
