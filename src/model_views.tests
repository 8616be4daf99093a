// What each view should print, worked out from the slow model. Only the writing of a size or a time
// is shared with the program, and that has its own tests.
import unicode
import ./cases { Case, Knobs }
import ./model { Cycle, Outcome }
import ./units { position_text, size_text, time_text }

pub fn steps(case: Case) -> Text {
  var text = "setting,step,clock_us,allocated,live,unreclaimed,freed,heap,trigger,goal,collecting,"
    + "paused_us,assisted_us,stalled_us\n"
  for knobs in case.settings {
    for at, step in model.play(case, knobs).steps {
      text += "\"{knobs.name()}\",{at},{step.clock},{step.allocated},{step.live},{step.unreclaimed},"
        + "{step.freed},{step.heap},{step.trigger},{step.goal},{if step.is_collecting { 1 } else { 0 }},"
        + "{step.paused},{step.assisted},{step.stalled}\n"
    }
  }

  text
}

pub fn collections(case: Case) -> Text {
  case.settings
    .map(knobs => {
      outcome = model.play(case, knobs)
      "{knobs.name()}: {knobs.name()}\n\n{listing(outcome)}\n{totals(outcome)}{recoveries(case, outcome)}"
    })
    .join("\n")
}

fn listing(outcome: Outcome) -> Text {
  if outcome.cycles.is_empty() { return "No collection was needed.\n" }
  var rows: List<List<Text>> = [
    ["Start", "Live", "Heap", "Goal", "Runway", "Needed", "Assisted", "Stalled", "Freed", "Timing"],
  ]

  for cycle in outcome.cycles {
    rows.push([
      position_text(cycle.start_step),
      size_text(cycle.live),
      size_text(cycle.heap),
      size_text(cycle.goal),
      size_text(cycle.runway()),
      size_text(cycle.needed()),
      time_text(cycle.assisted),
      time_text(cycle.stalled),
      size_text(cycle.freed),
      timing(cycle),
    ])
  }

  unicode.format_table(rows, List.filled(9, unicode.Align.right))
}

fn timing(cycle: Cycle) -> Text {
  word = if cycle.is_on_time() {
    "on time"
  } else if cycle.stalled > 0 {
    "LATE, STALLED"
  } else {
    "late"
  }

  if cycle.ended is none { "{word} so far" } else { word }
}

fn totals(outcome: Outcome) -> Text {
  steps = outcome.steps
  last = steps[steps.size - 1]
  "Time   {time_text(last.clock - steps.size * 1000)} lost: "
    + "{time_text(steps.sum(step => step.paused))} paused, "
    + "{time_text(steps.sum(step => step.assisted))} assisting, "
    + "{time_text(steps.sum(step => step.stalled))} stalled\n"
    + "Bytes  {last.allocated.with_commas()} allocated = {last.live.with_commas()} live + "
    + "{last.unreclaimed.with_commas()} unreclaimed + {last.freed.with_commas()} freed\n"
}

fn span(burst: (Int, Int)) -> Text { "{position_text(burst.0)} to {position_text(burst.1)}" }

fn recoveries(case: Case, outcome: Outcome) -> Text {
  lines = model.bursts(case).map(burst => if outcome.recovery(burst.1) is some(time) {
    "Burst  {span(burst)}: recovered {time_text(time)} later\n"
  } else {
    "Burst  {span(burst)}: not recovered when the trace ended\n"
  })

  lines.join("")
}
