import ./cases { Case, Knobs }
import ./fixtures { scenario_of }
import ./runtime { Collection }

// What followed a burst that ended before the trace did.
data Aftermath {
  burst_end: Micros,
  collections: List<Collection>,  // those that ended in a later step
  is_running_late: Bool,
  recovery: Micros?,
}

fn aftermaths(case: Case, knobs: Knobs) -> List<Aftermath> {
  scenario = scenario_of(case)
  found = scenario.bursts
  settings = [setting.parse(knobs.name())]
  compared = compare(scenario, settings)
  :scored([score]) = compared.verdict else return []

  var steps = List<Run>()
  _ = simulation.simulate(
    scenario.workload,
    scenario.machine,
    settings,
    now => steps.push(now.runs[0]),
  )
  List.filled_by(found.count(burst => burst.end < steps.size), at => Aftermath {
    burst_end: steps[found[at].end - 1].runtime.clock,
    collections: steps[found[at].end..].flat_map(run => run.tick.finished),
    is_running_late: score.runtime.unfinished() is some(running) and running.is_late(),
    recovery: score.recovery(at),
  })
}

fn drawn_aftermaths(seed: u32) -> List<Aftermath> {
  case = cases.draw(seed)
  case.settings.flat_map(knobs => aftermaths(case, knobs))
}

test "a collector that is never late after a burst has a recovery of 0" (seed: u32) {
  for after in drawn_aftermaths(seed) {
    if not after.is_running_late and not after.collections.any(each => each.is_late()) {
      expect after.recovery == 0
    }
  }
}

test "a recovery above 0 ends with a late collection, and the next is on time" (seed: u32) {
  for after in drawn_aftermaths(seed) {
    if after.recovery is some(time) and time != 0 {
      at = after.collections.find_last_where(each => {
        each.is_late() and each.ended == after.burst_end + time
      })

      expect at is some(late)
        and after.collections.get(late + 1) is some(next)
        and not next.is_late()
    }
  }
}

test "a collector that has recovered isn't late again until it has kept up twice running" (
  seed: u32,
) {
  for after in drawn_aftermaths(seed) {
    time = after.recovery else continue
    timings = after.collections.map(each => if each.is_late() { "!" } else { "." }).join("")
    if after.is_running_late { expect timings.contains("..") }
    for at, collection in after.collections {
      if collection.is_late() and collection.ended > after.burst_end + time {
        expect timings[..at].contains("..")
      }
    }
  }
}

test "delay is the longest pause in a window of one step, and all the lost time in a long one" (
  seed: u32,
) {
  scenario = scenario_of(cases.draw(seed))
  if compare(scenario, setting.presets, 1).verdict is :scored(scores) {
    expect scores.all(score => score.delay == score.tally.longest_pause)
  }

  if compare(scenario, setting.presets, scenario.workload.steps).verdict is :scored(scores) {
    expect scores.all(score => score.delay == score.runtime.lost.total())
  }
}
