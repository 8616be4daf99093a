// Compares the settings, and says which of them to choose for a budget.
import ./budget { Budget, Ratio, Trial }
import ./comparison { Comparison, Scenario, Score }
import ./demand
import ./population { StepCount }
import ./runtime { Machine }
import ./setting { Setting }
import ./units { Micros, step_micros }

pub type OtherCeiling = not_tried | none_helps | helps(ceiling: Size, choice: Setting)

pub data Advice {
  budget: Budget,
  shown: List<Trial>,  // those of the given settings, and then the choice if it's the search's
  choice: Setting?,
  other_ceiling: OtherCeiling,
  all_trials: ProofOnly<List<Trial>>,  // at the given ceiling, as the claims remember them
}

// There's advice if there's a budget, unless no tuning can help.
pub data Findings { comparison: Comparison, advice: Advice? = none }

// How far to look beyond the settings that were given.
pub type Search = off | settings | settings_and_ceilings

// Compares the settings, and advises on any budget.
pub fn study(scenario: Scenario, settings: [Setting], wanted: Budget?, search: Search) -> Findings {
  // The verdict is the trace's own, whatever the budget.
  claim result.comparison.peak_live == scenario.most_live()
  claim result.comparison.peak_born == scenario.most_born()
  claim (result.comparison.verdict is :scored(_)) == scenario.fits()
  claim if result.comparison.verdict is :no_tuning_helps(step) {
    demand.is_first_excess(scenario.workload.phases, step, scenario.machine.ceiling)
  }

  // The given settings are shown in order, and then the choice, if it's one of the search's.
  claim if result.comparison.verdict is :scored(scores) {
    scores.size >= settings.size and every at, score in scores {
      scenario.was_played_by(score.runtime)
        and if at < settings.size {
          score.runtime.pacer.setting == settings[at]
        } else {
          at == settings.size
            and search is not :off
            and result.advice?.choice == score.runtime.pacer.setting
        }
    }
  }

  claim if result.advice?.choice is some(choice) and result.comparison.verdict is :scored(scores) {
    any score in scores { score.runtime.pacer.setting == choice }
  }

  // The settings that were tried are the given ones, and then the search's.
  claim (result.advice is not none) == (wanted is not none and scenario.fits())
  claim if result.advice is some(advice) {
    advice.budget == wanted
      and are_trials_of(
        advice.all_trials,
        if search is :off { settings } else { settings + setting.searched },
      )
  }

  // The choice is the best of them that meets the budget, and there's none only if none does.
  claim if result.advice is some(advice) {
    if advice.choice is some(choice) {
      is_chosen(choice, advice.budget, advice.all_trials) and advice.other_ceiling is :not_tried
    } else {
      advice.budget.is_met_by_none(advice.all_trials)
        and (advice.other_ceiling is :not_tried) == (search is not :settings_and_ceilings)
    }
  }

  // A search never gives up on a budget without having found that every preset misses it.
  claim if search is not :off and result.advice is some(advice) and advice.choice is none {
    every preset in setting.presets {
      any trial in advice.all_trials {
        trial.setting == preset and not advice.budget.is_met_by(trial)
      }
    }
  }

  // Unless there has turned out to be no choice, all that's played is the scenario that was given.
  claim before comparison.compare(played, _, window) {
    Budget.choose returned none or (identical(played, scenario) and window == wanted?.window)
  }

  claim before find_ceiling(given, _, candidates, limits) {
    identical(given, scenario) and candidates == settings + setting.searched and limits == wanted
  }

  compared = comparison.compare(scenario, settings, wanted?.window)
  budget = wanted else return Findings { comparison: compared }
  :scored(scores) = compared.verdict else return Findings { comparison: compared }

  advice = advise(scenario, settings, scores, compared.peak_live, budget, search)
  if advice.choice is some(choice) and advice.shown.size > settings.size {
    // A search keeps only each setting's figures, so its choice is played again for the report.
    with_choice = comparison.compare(scenario, settings + [choice], budget.window)
    return Findings { comparison: with_choice, advice }
  }

  Findings { comparison: compared, advice }
}

// Chooses among the settings that have been scored and any search's, or else looks for a ceiling.
fn advise(
  scenario: Scenario,
  settings: [Setting],
  scores: [Score],
  peak_live: Size,
  budget: Budget,
  search: Search,
) -> Advice {
  proved require peak_live == scenario.most_live() and scenario.fits()
  proved require scores.map(score => score.runtime.pacer.setting) == settings

  var shown = scores.map(trial_of)
  all_trials = if search is :off {
    shown
  } else {
    shown + try_each(scenario, setting.searched, budget.window)
  }

  if search is not :off {
    proof search_tries_presets(all_trials, settings)
  }

  var choice: Setting? = none, other_ceiling = OtherCeiling.not_tried
  if budget.choose(all_trials) is some(at) {
    choice = all_trials[at].setting
    if at >= shown.size { shown.push(all_trials[at]) }
  } else if search is :settings_and_ceilings {
    other_ceiling = find_ceiling(scenario, peak_live, settings + setting.searched, budget)
  }

  Advice { budget, shown, choice, other_ceiling, all_trials: proof_only(all_trials) }
}

spec fn are_trials_of(trials: [Trial], settings: [Setting]) -> Bool {
  trials.size == settings.size and every at in 0..trials.size { trials[at].setting == settings[at] }
}

// For study's claim that a search never gives up without trying every preset. The prover has to be
// told where they are, which is at the end.
proof fn search_tries_presets(trials: [Trial], given: [Setting]) {
  require are_trials_of(trials, given + setting.searched)

  claim every index, preset in setting.presets {
    trials[trials.size - setting.presets.size + index].setting == preset
  }
}

spec fn is_chosen(choice: Setting, budget: Budget, trials: [Trial]) -> Bool {
  any at in 0..trials.size {
    trials[at].setting == choice and budget.is_choice(trials, at)
  }
}

const ceiling_percents = [125, 150, 200, 300, 400]

// The ceilings to try if there's no choice at the given one, in order. A lower ceiling holds the
// heap to the budget's memory, at the cost of time.
fn other_ceilings(given: Size, peak_live: Size, budget: Budget) -> List<Size> {
  // Nothing above 64 PiB is a Size.
  higher = ceiling_percents.filter_map(percent => Size.of(i128(given) * percent / 100))
  if budget.memory is some(limit) and peak_live <= limit < given {
    [limit] + higher
  } else {
    higher
  }
}

// Finds the first of the other ceilings at which there's a choice.
fn find_ceiling(
  scenario: Scenario,
  peak_live: Size,
  settings: [Setting],
  budget: Budget,
) -> OtherCeiling {
  proved require peak_live == scenario.most_live() and scenario.fits()

  claim result is not :not_tried

  // Nothing changes but the ceiling.
  claim before try_each(changed, candidates, window) {
    identical(changed, Scenario {
      ..scenario,
      machine: Machine { ..scenario.machine, ceiling: changed.machine.ceiling },
    })
      and candidates == settings
      and window == budget.window
  }

  // The setting that's named is the choice at the ceiling that's named, and no other ceiling that
  // was tried has one.
  claim if result is :helps(ceiling, choice) {
    any try_each(changed, _, _) returned trials {
      changed.machine.ceiling == ceiling and is_chosen(choice, budget, trials)
    }
  }

  claim every try_each(changed, _, _) returned trials {
    budget.is_met_by_none(trials)
      or (result is :helps(ceiling, _) and ceiling == changed.machine.ceiling)
  }

  // If the live data fits in a lower limit on memory, that's always tried. So it's named if it
  // helps.
  claim if budget.memory is some(limit)
      and scenario.most_live() <= limit < scenario.machine.ceiling {
    any try_each(changed, _, _) returned _ { changed.machine.ceiling == limit }
  }

  var changed = copy scenario
  for ceiling in other_ceilings(scenario.machine.ceiling, peak_live, budget) {
    changed.machine.ceiling = ceiling
    trials = try_each(changed, settings, budget.window)
    if budget.choose(trials) is some(at) { return :helps(ceiling, trials[at].setting) }
  }

  :none_helps
}

// Each setting that's being played keeps a window of steps, and a time for every burst. So they're
// played a few at a time, though each playing of the trace has to age the objects again. The
// search's own settings take just six playings.
const most_played_together = 21

fn try_each(scenario: Scenario, settings: [Setting], window: StepCount) -> List<Trial> {
  proved require scenario.fits()

  claim are_trials_of(result, settings)
  claim before comparison.compare(played, _, steps) {
    identical(played, scenario) and steps == window
  }

  var trials = List<Trial>()
  while trials.size < settings.size {
    together = settings[trials.size..].first_items(most_played_together)
    :scored(scores) =
      comparison.compare(scenario, together, window).verdict else panic("the live data fits")
    trials += scores.map(trial_of)
  }

  trials
}

fn trial_of(score: Score) -> Trial {
  // A budget judges the slowest recovery, and there's no such figure if any burst has none.
  claim if result.recovery is some(slowest) {
    (every at in 0..score.burst_count { score.recovery(at) is some(time) and time <= slowest })
      and (slowest == 0 or any at in 0..score.burst_count { score.recovery(at) == slowest })
  } else {
    any at in 0..score.burst_count { score.recovery(at) is none }
  }

  runtime = score.runtime
  recoveries = score.recoveries()
  Trial {
    setting: runtime.pacer.setting,
    memory: runtime.peak,
    lost: Ratio { time: runtime.lost.total(), whole: runtime.clock },
    delay: score.delay else panic("the comparison was given a window"),
    scanning: Ratio { time: runtime.scan_time, whole: Micros(runtime.steps) * step_micros },
    recovery: if recoveries.missed == 0 { recoveries.slowest } else { none },
  }
}
