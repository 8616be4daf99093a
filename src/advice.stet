// Compares the settings, and says which of them to choose for a budget.
import ./budget { Budget, Ratio, Trial }
import ./comparison { Comparison, Scenario, Score }
import ./setting { Setting }
import ./units { Micros, step_micros }

pub data Advice {
  budget: Budget,
  trials: List<Trial>,  // one for each setting that's shown
  choice: Setting?,
}

// There's advice if there's a budget, unless no tuning can help.
pub data Findings { comparison: Comparison, advice: Advice? = none }

pub fn study(scenario: Scenario, settings: [Setting], wanted: Budget?) -> Findings {
  compared = comparison.compare(scenario, settings, wanted?.window)
  budget = wanted else return Findings { comparison: compared }
  :scored(scores) = compared.verdict else return Findings { comparison: compared }

  trials = scores.map(score => trial_of(score, scenario.bursts.size))
  choice = budget.choose(trials).map(at => trials[at].setting)
  Findings { comparison: compared, advice: Advice { budget, trials, choice } }
}

fn trial_of(score: Score, burst_count: Size) -> Trial {
  runtime = score.runtime
  Trial {
    setting: runtime.pacer.setting,
    memory: runtime.peak,
    lost: Ratio { time: runtime.lost.total(), whole: runtime.clock },
    delay: score.tally.delay?.worst else panic("the comparison was given a window"),
    scanning: Ratio { time: runtime.scan_time, whole: Micros(runtime.steps) * step_micros },
    recovery: slowest_recovery(score, burst_count),
  }
}

fn slowest_recovery(score: Score, burst_count: Size) -> Micros? {
  var slowest: Micros = 0
  for at in 0..burst_count { slowest = max(slowest, try score.recovery(at)) }
  slowest
}
