// The views that look inside a run. Each plays the trace again, so that the comparison needn't keep
// every collection and step in memory.
import csv
import unicode
import ./comparison { Scenario, Score }
import ./runtime { Collection, Runtime }
import ./simulation { Run }
import ./units { position_text, size_text, time_text }

// Prints a report for each setting. Aging the objects can be most of the work, so settings are
// played together, as long as they have at most `most_kept` collections to keep until they're
// printed.
pub fn collections<E>(
  scenario: Scenario,
  scores: [Score],
  print: fn([u8]) fails E,
  most_kept: Size = 1_000_000,
) {
  var done = 0
  while done < scores.size {
    together = next_played_together(scores[done..], most_kept)
    for finished in take finished_collections(scenario, together) {
      if done > 0 { print("\n") }
      print(report(scenario, scores[done], finished))
      done += 1
    }
  }
}

// Returns as many of the scores as have at most so many collections in all, but at least one.
fn next_played_together(scores: [Score], most_kept: Size) -> [Score] {
  var kept = 0
  for at, score in scores {
    kept += score.runtime.ledger.collections_finished
    if at > 0 and kept > most_kept { return scores[..at] }
  }

  scores
}

fn finished_collections(scenario: Scenario, scores: [Score]) -> List<List<Collection>> {
  settings = scores.map(score => score.runtime.pacer.setting)
  var finished = List.filled(settings.size, List<Collection>())
  _ = simulation.simulate(scenario.workload, scenario.machine, settings, now => {
    for at, run in now.runs { finished[at].extend(run.tick.finished) }
  })

  finished
}

// Lists one setting's collections, and says where its time and its bytes went.
fn report(scenario: Scenario, score: Score, take finished: List<Collection>) -> Text {
  setting = score.runtime.pacer.setting
  var rows: List<List<Text>> = [
    ["Start", "Live", "Heap", "Goal", "Runway", "Needed", "Assisted", "Stalled", "Freed", "Timing"],
  ]

  for collection in take finished { rows.push(collection_row(collection, timing(collection))) }
  if score.runtime.unfinished() is some(collection) {
    rows.push(collection_row(collection, "{timing(collection)} so far"))
  }

  listing = if rows.size == 1 {
    "No collection was needed.\n"
  } else {
    unicode.format_table(rows, List.filled(rows[0].size - 1, unicode.Align.right))
  }

  "{setting.name}: {setting.knobs()}\n\n{listing}\n"
    + "{totals(score.runtime)}{recoveries(scenario, score)}"
}

fn timing(collection: Collection) -> Str {
  if collection.stalled > 0 { return "LATE, STALLED" }
  if collection.is_late() { "late" } else { "on time" }
}

fn collection_row(collection: Collection, note: Str) -> List<Text> {
  cause = if collection.is_timed { " (timer)" } else { "" }
  [
    position_text(collection.start_step),
    size_text(collection.live),
    size_text(collection.start_heap),
    size_text(collection.goal),
    size_text(collection.runway()),
    size_text(collection.runway_needed()),
    time_text(collection.assisted),
    time_text(collection.stalled),
    size_text(collection.freed),
    "{note}{cause}",
  ]
}

fn totals(runtime: Runtime) -> Text {
  lost = runtime.lost
  ledger = runtime.ledger
  "Time   {time_text(lost.total())} lost: {time_text(lost.paused)} paused, "
    + "{time_text(lost.assisted)} assisting, {time_text(lost.stalled)} stalled\n"
    + "Bytes  {ledger.allocated.with_commas()} allocated = {ledger.live.with_commas()} live "
    + "+ {ledger.unreclaimed.with_commas()} unreclaimed + {ledger.freed.with_commas()} freed\n"
}

fn recoveries(scenario: Scenario, score: Score) -> Text {
  var text = ""
  for at, burst in scenario.bursts {
    text += match score.recovery(at) {
      some(0) => "Burst  {burst}: recovered at once\n"
      some(time) => "Burst  {burst}: recovered {time_text(time)} later\n"
      none => "Burst  {burst}: not recovered when the trace ended\n"
    }
  }

  text
}

const step_header = "setting,step,clock_us,allocated,live,unreclaimed,freed,heap,trigger,goal,"
  + "collecting,paused_us,assisted_us,stalled_us\n"

// Prints a CSV row for each step of each setting.
pub fn steps<E>(scenario: Scenario, scores: [Score], print: fn([u8]) fails E) {
  print(step_header)
  var out = csv.Writer.for_programs(',', line_ending: :lf)
  for score in scores {
    setting = score.runtime.pacer.setting
    _ = simulation.simulate(scenario.workload, scenario.machine, [setting], now => {
      out.write_cell(setting.name)
      for number in step_row(now.runs[0]) { out.write_cell("{number}") }
      print(out.take_text())
    })
  }
}

fn step_row(run: Run) -> List<i128> {
  runtime = run.runtime
  [
    runtime.steps - 1,
    runtime.clock,
    runtime.ledger.allocated,
    runtime.ledger.live,
    runtime.ledger.unreclaimed,
    runtime.ledger.freed,
    run.tick.heap,
    runtime.pacer.trigger,
    runtime.pacer.goal,
    if runtime.is_collecting() { 1 } else { 0 },
    run.tick.lost.paused,
    run.tick.lost.assisted,
    run.tick.lost.stalled,
  ]
}
