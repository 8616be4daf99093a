// What each view should print, worked out from the slow model. Only the writing of a size or a time
// is shared with the program, and that has its own tests.
import unicode
import ./cases { Case, Knobs, Limits }
import ./model { Cycle, Outcome, Step }
import ./model_budget
import ./units { position_text, size_text, tenths, time_text }

pub fn steps(case: Case) -> Text {
  var text = "setting,step,clock_us,allocated,live,unreclaimed,freed,heap,trigger,goal,collecting,"
    + "paused_us,assisted_us,stalled_us\n"
  for knobs in case.settings {
    name = knobs.preset else "\"{knobs.name()}\""
    for at, step in model.play(case, knobs).steps {
      text += "{name},{at},{step.clock},{step.allocated},{step.live},{step.unreclaimed},"
        + "{step.freed},{step.heap},{step.trigger},{step.goal},{if step.is_collecting { 1 } else { 0 }},"
        + "{step.paused},{step.assisted},{step.stalled}\n"
    }
  }

  text
}

pub fn collections(case: Case) -> Text {
  case.settings
    .map(knobs => {
      outcome = model.play(case, knobs)
      "{knobs.name()}: {knobs.in_full()}\n\n{listing(outcome)}\n{totals(outcome)}{recoveries(case, outcome)}"
    })
    .join("\n")
}

fn listing(outcome: Outcome) -> Text {
  if outcome.cycles.is_empty() { return "No collection was needed.\n" }
  var rows: List<List<Text>> = [
    ["Start", "Live", "Heap", "Goal", "Runway", "Needed", "Assisted", "Stalled", "Freed", "Timing"],
  ]

  for cycle in outcome.cycles {
    rows.push([
      position_text(cycle.start_step),
      size_text(cycle.live),
      size_text(cycle.heap),
      size_text(cycle.goal),
      size_text(cycle.runway()),
      size_text(cycle.needed()),
      time_text(cycle.assisted),
      time_text(cycle.stalled),
      size_text(cycle.freed),
      if cycle.is_timed { "{timing(cycle)} (timer)" } else { timing(cycle) },
    ])
  }

  unicode.format_table(rows, List.filled(9, unicode.Align.right))
}

fn timing(cycle: Cycle) -> Text {
  word = if cycle.is_on_time() {
    "on time"
  } else if cycle.stalled > 0 {
    "LATE, STALLED"
  } else {
    "late"
  }

  if cycle.ended is none { "{word} so far" } else { word }
}

fn totals(outcome: Outcome) -> Text {
  steps = outcome.steps
  last = steps[steps.size - 1]
  "Time   {time_text(last.clock - steps.size * 1000)} lost: "
    + "{time_text(steps.sum(step => step.paused))} paused, "
    + "{time_text(steps.sum(step => step.assisted))} assisting, "
    + "{time_text(steps.sum(step => step.stalled))} stalled\n"
    + "Bytes  {last.allocated.with_commas()} allocated = {last.live.with_commas()} live + "
    + "{last.unreclaimed.with_commas()} unreclaimed + {last.freed.with_commas()} freed\n"
}

fn span(burst: (Int, Int)) -> Text { "{position_text(burst.0)} to {position_text(burst.1)}" }

fn recoveries(case: Case, outcome: Outcome) -> Text {
  lines = model.bursts(case).map(burst => if outcome.recovery(burst.1) is some(time) {
    delay: Text = if time > 0 { "{time_text(time)} later" } else { "at once" }
    "Burst  {span(burst)}: recovered {delay}\n"
  } else {
    "Burst  {span(burst)}: not recovered when the trace ended\n"
  })

  lines.join("")
}

pub fn summary(case: Case) -> Text {
  live = model.live_by_step(case)
  if live.find_where(bytes => bytes > case.ceiling) is some(step) {
    return "{inputs(case)}\n"
      + "No tuning can help: live data alone exceeds the ceiling at {position_text(step)}.\n"
      + "It peaks at {most(live).with_commas()} bytes, and the ceiling is {case.ceiling.with_commas()}.\n"
      + "Raise the ceiling, or have the program keep less.\n\n{chart(case, [])}"
  }

  runs = case.settings.map(knobs => run_of(case, knobs))
  burst_count = model.bursts(case).size
  ranking: Text = if runs.size > 1 { "{winners(runs, burst_count)}\n" } else { "" }
  advice: Text = if case.limits is some(limits) {
    "{misses(case, limits)}\n{choice(case, limits)}\n"
  } else {
    ""
  }

  "{inputs(case)}\n{scores(runs, burst_count)}\n{ranking}{advice}{chart(case, runs)}"
}

pub fn exit_code(case: Case) -> u8 {
  if not model.fits(case) { return 1 }
  if case.limits is some(limits) and model_budget.choice(case, limits) is none { 4 } else { 0 }
}

fn misses(case: Case, limits: Limits) -> Text {
  var rows: List<List<Text>> = [["Setting", "Delay in {limits.window} ms", "Scanning", "Misses"]]
  for knobs in case.settings {
    run = model_budget.figures(case, knobs, limits.window)
    names = run.misses(limits).join(", ")
    rows.push([
      knobs.name(),
      time_text(run.delay),
      "{tenths(run.scanning * 100, run.work)}%",
      if names == "" { "-" } else { names },
    ])
  }

  unicode.format_table(rows, [:left, :right, :right, :left])
}

fn choice(case: Case, limits: Limits) -> Text {
  if model_budget.choice(case, limits) is some(at) { return "Choose {case.settings[at].name()}\n" }
  unmet = "No setting tried meets the budget.\n"
  if not case.searches { return unmet }
  (ceiling, knobs) =
    model_budget.other_ceiling(case, limits) else return "{unmet}No other ceiling tried helps.\n"
  "{unmet}With --ceiling {ceiling} ({size_text(ceiling)}), choose {knobs.name()}\n"
}

fn most(numbers: [Int]) -> Int { numbers.max() else 0 }

fn inputs(case: Case) -> Text {
  live = model.live_by_step(case)
  bursts: Text = match model.bursts(case).map(span) {
    [] => "none"
    [a, b, c, _, ..] => "{a}, {b}, {c} and {model.bursts(case).size - 3} more"
    else => model.bursts(case).map(span).join(", ")
  }

  timer: Text = if case.timer is some(period) {
    "Timer    every {position_text(period)}\n"
  } else {
    ""
  }

  step = most(model.born_by_step(case))
  caution: Text = if step > most(live) / 10 {
    "Caution  one step allocates up to {size_text(step)}, so live data and scans may be off by that much\n"
  } else {
    ""
  }

  "Trace    {position_text(live.size)} of work, {size_text(case.rows.sum(row => row.bytes))} allocated, "
    + "at most {size_text(most(live))} live\n"
    + "Machine  {size_text(case.ceiling)} ceiling, scans {size_text(case.scan_speed)}/s, "
    + "pauses {time_text(case.pause)} for each collection\n{timer}Bursts   {bursts}\n{caution}"
}

data Run { name: Text, outcome: Outcome, peak: Int, lost: Int, recoveries: List<Int> }

fn run_of(case: Case, knobs: Knobs) -> Run {
  outcome = model.play(case, knobs)
  Run {
    name: knobs.name(),
    outcome,
    peak: most(outcome.steps.map(step => step.heap)),
    lost: outcome.steps.sum(step => step.lost()),
    recoveries: model.bursts(case).filter_map(burst => outcome.recovery(burst.1)),
  }
}

fn scores(runs: [Run], burst_count: Int) -> Text {
  var rows: List<List<Text>> = [
    ["Setting", "Peak memory", "Lost time", "Stalled", "Longest pause", "Late", "Recovery"],
  ]

  for run in runs {
    Outcome { steps, cycles } = run.outcome
    recovery: Text = match run.recoveries.size {
      0 => if burst_count == 0 { "-" } else { "never" }
      count if count < burst_count => "only {count} of {burst_count}"
      else => time_text(most(run.recoveries))
    }

    rows.push([
      run.name,
      size_text(run.peak),
      "{time_text(run.lost)} ({tenths(run.lost * 100, run.lost + steps.size * 1000)}%)",
      time_text(steps.sum(step => step.stalled)),
      time_text(most(steps.map(step => step.lost()))),
      "{cycles.count(cycle => not cycle.is_on_time())} of {cycles.size}",
      recovery,
    ])
  }

  unicode.format_table(rows, [:left, :right, :right, :right, :right, :right, :right])
}

fn winners(runs: [Run], burst_count: Int) -> Text {
  var rows: List<List<Text>> = [
    ["Least memory", unbeaten(runs, run => (run.peak, 0))],
    ["Least lost time", unbeaten(runs, run => (run.lost, 0))],
  ]

  if runs.any(run => not run.recoveries.is_empty()) {
    rows.push([
      "Fastest recovery",
      unbeaten(runs, run => (-run.recoveries.size, most(run.recoveries))),
    ])
  } else if burst_count > 0 {
    rows.push(["Fastest recovery", "none recovered before the trace ended"])
  }

  unicode.format_table(rows, [])
}

fn unbeaten(runs: [Run], cost: fn(Run) -> (Int, Int)) -> Text {
  best = runs.filter(run => not runs.any(other => cost(other) < cost(run)))
  if best.size == runs.size { "all alike" } else { best.map(run => run.name).join(" and ") }
}

fn chart(case: Case, runs: [Run]) -> Text {
  born = model.born_by_step(case)
  live = model.live_by_step(case)
  top = max(most(live), case.ceiling)
  var rows: List<List<Text>> = [
    ["", "0 " + position_text(live.size).pad_start(max(min(live.size, 64) - 2, 0))],
    ["allocation", bars(born, most(born))],
    ["live data", bars(live, top)],
  ]

  var legend =
    "A full bar is {size_text(top)}, or an allocation rate of {size_text(most(born) * 1000)}/s.\n"
  for run in runs {
    rows.push([run.name, bars(run.outcome.steps.map(step => step.heap), top)])
    rows.push(["", strip(run.outcome.steps.map(severity), " .+!")])
  }

  if not runs.is_empty() {
    legend += "Under each heap:  . collecting   + the program assists   ! the program is stalled\n"
  }

  "{unicode.format_table(rows, [])}\n{legend}"
}

fn severity(step: Step) -> Int {
  if step.stalled > 0 { return 3 }
  if step.assisted > 0 { return 2 }
  if step.has_collected { 1 } else { 0 }
}

// A bar's height is the number of eighths of the top that its amount reaches into.
fn bars(amounts: [Int], top: Int) -> Text {
  strip(
    amounts.map(amount => [0, 1, 2, 3, 4, 5, 6, 7].count(eighths => amount * 8 > eighths * top)),
    " ▁▂▃▄▅▆▇█",
  )
}

// Draws a level for each step, with the highest of those that share a column.
fn strip(levels: [Int], marks: Str) -> Text {
  var columns = List.filled(min(levels.size, 64), 0)
  for step, level in levels {
    at = step * columns.size / levels.size
    columns[at] = max(columns[at], level)
  }

  columns.map(level => "{marks.char_list()[level]}").join("").trim_end()
}
