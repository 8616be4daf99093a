// Compares the settings, and says which of them to choose for a budget.
import ./budget { Budget, Ratio, Trial }
import ./comparison { Comparison, Scenario, Score }
import ./population { StepCount }
import ./setting { Setting }
import ./units { Micros, step_micros }

pub type HigherCeiling = not_tried | none_helps | helps(ceiling: Size, choice: Setting)

pub data Advice {
  budget: Budget,
  trials: List<Trial>,  // one for each setting that's shown
  choice: Setting?,
  higher: HigherCeiling = :not_tried,
}

// There's advice if there's a budget, unless no tuning can help.
pub data Findings { comparison: Comparison, advice: Advice? = none }

// How far to look beyond the settings that were given.
pub type Search = off | grid | grid_and_ceilings

pub fn study(scenario: Scenario, settings: [Setting], wanted: Budget?, search: Search) -> Findings {
  compared = comparison.compare(scenario, settings, wanted?.window)
  budget = wanted else return Findings { comparison: compared }
  :scored(scores) = compared.verdict else return Findings { comparison: compared }

  trials = scores.map(score => trial_of(score, scenario.bursts.size))
  tried = if search is :off {
    trials
  } else {
    trials + try_each(scenario, setting.grid, budget.window)
  }

  at = budget.choose(tried) else {
    higher: HigherCeiling = if search is :grid_and_ceilings {
      raise_ceiling(scenario, settings + setting.grid, budget)
    } else {
      :not_tried
    }

    return Findings {
      comparison: compared,
      advice: Advice { budget, trials, choice: none, higher },
    }
  }

  choice = tried[at].setting
  if at < settings.size {
    return Findings { comparison: compared, advice: Advice { budget, trials, choice } }
  }

  // The search's choice joins the compared settings.
  Findings {
    comparison: comparison.compare(scenario, settings + [choice], budget.window),
    advice: Advice { budget, trials: trials + [tried[at]], choice },
  }
}

const ceiling_percents = [125, 150, 200, 300, 400]

// Finds the first of the higher ceilings at which there's a choice.
fn raise_ceiling(scenario: Scenario, settings: [Setting], budget: Budget) -> HigherCeiling {
  var raised = copy scenario
  for percent in ceiling_percents {
    // It's above 64 PiB.
    raised.machine.ceiling = Size.of(i128(scenario.machine.ceiling) * percent / 100) else continue
    trials = try_each(raised, settings, budget.window)
    if budget.choose(trials) is some(at) {
      return :helps(raised.machine.ceiling, trials[at].setting)
    }
  }

  :none_helps
}

// Each setting that's being played keeps a window of steps, and a time for every burst. So they're
// played a few at a time, though each batch has to age the objects again.
const batch_size = 20

fn try_each(scenario: Scenario, settings: [Setting], window: StepCount) -> List<Trial> {
  var trials = List<Trial>()
  for batch in settings.chunks(batch_size) {
    :scored(scores) =
      comparison.compare(scenario, batch, window).verdict else panic("the live data fits")
    trials += scores.map(score => trial_of(score, scenario.bursts.size))
  }

  trials
}

fn trial_of(score: Score, burst_count: Size) -> Trial {
  runtime = score.runtime
  Trial {
    setting: runtime.pacer.setting,
    memory: runtime.peak,
    lost: Ratio { time: runtime.lost.total(), whole: runtime.clock },
    delay: score.delay else panic("the comparison was given a window"),
    scanning: Ratio { time: runtime.scan_time, whole: Micros(runtime.steps) * step_micros },
    recovery: slowest_recovery(score, burst_count),
  }
}

fn slowest_recovery(score: Score, burst_count: Size) -> Micros? {
  var slowest: Micros = 0
  for at in 0..burst_count { slowest = max(slowest, try score.recovery(at)) }
  slowest
}
