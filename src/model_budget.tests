// A slow model of a budget, its choice and the search, as README.md gives them. It shares no code
// with the program.
import random
import ./cases { Case, Knobs, Limits }
import ./model

pub data Figures {
  peak: Int,
  lost: Int,
  work: Int,
  delay: Int,
  scanning: Int,
  recoveries: List<Int?>,
}

pub fn figures(case: Case, knobs: Knobs, window: Int) -> Figures {
  outcome = model.play(case, knobs)
  losses = outcome.steps.map(step => step.lost())
  length = min(window, losses.size)
  windows = List.filled_by(losses.size - length + 1, start => losses[start..start + length].sum())
  Figures {
    peak: outcome.steps.map(step => step.heap).max() else panic("a trace has a step"),
    lost: losses.sum(),
    work: losses.size * 1000,
    delay: windows.max() else panic("a trace has a window"),
    scanning: outcome.cycles.sum(cycle => cycle.scan_time),
    recoveries: model.bursts(case).map(((_, end)) => outcome.recovery(end)),
  }
}

pub fn Figures.misses(self, limits: Limits) -> List<Text> {
  var names = List<Text>()
  if limits.memory is some(most) and @peak > most { names.push("memory") }
  if limits.lost is some(most) and @lost * 1_000_000 > most * (@work + @lost) { names.push("lost") }
  if limits.delay is some(most) and @delay > most { names.push("delay") }
  if limits.scanning is some(most) and @scanning * 1_000_000 > most * @work {
    names.push("scanning")
  }

  if limits.recovery is some(most) and @recoveries.any(time => (time else most + 1) > most) {
    names.push("recovery")
  }

  names
}

// Returns the position of the choice among the case's settings.
pub fn choice(case: Case, limits: Limits) -> Int? {
  var ranks = List<(Int, Int, Int)>()
  for at, knobs in case.settings {
    run = figures(case, knobs, limits.window)
    if run.misses(limits).is_empty() { ranks.push((run.peak, run.lost, at)) }
  }

  ranks.sorted().first().map(rank => rank.2)
}

pub fn grid() -> List<Knobs> {
  List.filled_by(120, at => Knobs {
    growth: [25, 50, 100, 150, 200, 400][at / 20],
    trigger: 70,
    gain: 50,
    margin: [20, 100, 300, 1000][at / 5 % 4],
    assist: [0, 10, 25, 50, 90][at % 5],
    is_searched: true,
  })
}

pub fn presets() -> List<Knobs> {
  usual = Knobs { growth: 100, trigger: 70, gain: 50, margin: 20, assist: 50, is_searched: true }
  [
    Knobs { ..usual, preset: "default" },
    Knobs { ..usual, preset: "fixed", trigger: 90, gain: 0 },
    Knobs { ..usual, preset: "eager", trigger: 30, margin: 300 },
    Knobs { ..usual, preset: "lean", growth: 30 },
    Knobs { ..usual, preset: "roomy", growth: 300 },
    Knobs { ..usual, preset: "unaided", assist: 0 },
  ]
}

// Returns the choice among the case's settings and the search's, at this ceiling.
fn search(case: Case, limits: Limits, ceiling: Int) -> Knobs? {
  settings = case.settings + grid() + presets()
  choice(Case { ..case, ceiling, settings }, limits).map(at => settings[at])
}

// Returns the case with the settings that its views show.
pub fn shown(case: Case) -> Case {
  if case.searches
      and model.fits(case)
      and case.limits is some(limits)
      and search(case, limits, case.ceiling) is some(knobs)
      and knobs.is_searched {
    return Case { ..case, settings: case.settings + [knobs] }
  }

  case
}

pub fn other_ceiling(case: Case, limits: Limits) -> (Int, Knobs)? {
  if limits.memory is some(ceiling)
      and ceiling < case.ceiling
      and model.fits(Case { ..case, ceiling })
      and search(case, limits, ceiling) is some(knobs) {
    return (ceiling, knobs)
  }

  for quarters in [5, 6, 8, 12, 16] {
    ceiling = case.ceiling * quarters / 4
    if search(case, limits, ceiling) is some(knobs) { return (ceiling, knobs) }
  }

  none
}

fn near(edit rng: random.Rng, figure: Int) -> Int {
  max(figure + [-1, 0, 0, 0, 1][rng.below(5)], 0)
}

// Draws limits that are at a setting's own figures or just beside them, where a slip would show.
pub fn draw_limits(case: Case, knobs: Knobs, seed: u32) -> Limits {
  var rng = random.new(seed)
  window = [1, 2, 7, 100, 60_000][rng.below(5)]
  if not model.fits(case) { return Limits { window, lost: 500_000 } }

  run = figures(case, knobs, window)
  var limits = Limits { window }
  while limits == Limits { window } {
    if rng.chance(0.4) { limits.memory = near(edit rng, run.peak) }
    if rng.chance(0.4) {
      limits.lost = near(edit rng, (run.lost * 1_000_000).ceil_div(run.work + run.lost))
    }

    if rng.chance(0.4) { limits.delay = near(edit rng, run.delay) }
    if rng.chance(0.4) {
      limits.scanning = near(edit rng, (run.scanning * 1_000_000).ceil_div(run.work))
    }

    if rng.chance(0.4) {
      limits.recovery = near(edit rng, run.recoveries.filter_map(time => time).max() else 0)
    }
  }

  limits
}

// Draws a case with a budget.
pub fn draw(seed: u32) -> Case {
  case = cases.draw(seed)
  Case { ..case, limits: draw_limits(case, case.settings[seed % case.settings.size], seed) }
}

// Draws a case with a search. The model may have to play it 903 times, so its trace is short. Its
// limits suit one of the search's settings, at this ceiling, a higher one or a lower one.
pub fn draw_search(seed: u32) -> Case {
  drawn = cases.draw(seed)
  case = Case { ..drawn, rows: drawn.rows.first_items(3), searches: true }
  knobs = if seed % 5 < 2 { presets()[seed / 5 % 6] } else { grid()[seed / 5 % 120] }
  if seed % 4 < 3 {
    roomier = Case { ..case, ceiling: case.ceiling * [1, 2, 4][seed % 4] }
    return Case { ..case, limits: draw_limits(roomier, knobs, seed) }
  }

  // The memory limit is at the live data, just beside it, or well above it.
  live = model.live_by_step(case).max() else panic("a trace has a step")
  ceiling = max(live + [0, 0, -1, 1, live / 4][seed / 4 % 5], 0)
  Case {
    ..case,
    limits: Limits { ..draw_limits(Case { ..case, ceiling }, knobs, seed), memory: ceiling },
  }
}

test "the drawn searches end in each way" {
  set_time_limit(120s)
  var endings = Set<Text>()
  for case in List.filled_by(60, seed => draw_search(u32(seed))).filter(model.fits) {
    limits = case.limits else panic("it has a budget")
    endings.add(match search(case, limits, case.ceiling) {
      some(knobs) if knobs.preset is not none => "preset"
      some(knobs) => if knobs.is_searched { "searched" } else { "compared" }
      none => match other_ceiling(case, limits) {
        some((ceiling, _)) => if ceiling < case.ceiling {
          "lower ceiling"
        } else {
          "higher ceiling"
        }
        none => "nothing"
      }
    })
  }

  expect endings.size == 6
}

test "the drawn budgets miss each limit, and end with each kind of choice" {
  var missed = Set<Text>(), choices = List<Int?>()
  for case in List.filled_by(60, seed => draw(u32(seed))).filter(model.fits) {
    limits = case.limits else panic("it has a budget")
    choices.push(choice(case, limits))
    for knobs in case.settings {
      missed.extend(figures(case, knobs, limits.window).misses(limits))
    }
  }

  expect missed.size == 5
  expect choices.has(none) and choices.has(0) and choices.has(1)
}
