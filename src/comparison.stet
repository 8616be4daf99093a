// Scores each setting on one trace.
import ./bursts { Burst, Recovery }
import ./chart { Chart }
import ./runtime { Machine, Runtime }
import ./setting { Setting }
import ./simulation { Run }
import ./units { Micros }
import ./workload { Workload }

// All that is the same for every setting.
pub data Scenario { workload: Workload, machine: Machine, bursts: List<Burst> }

// What is measured step by step, beyond the runtime's own totals.
pub data Tally {
  longest_pause: Micros = 0,  // the most time that one step lost
  recovery: Recovery = Recovery.new(),
}

pub data Score { runtime: Runtime, tally: Tally }

pub fn Score.name(self) -> Text { @runtime.pacer.setting.name }

pub type Verdict =
  | scored(List<Score>)
  | no_tuning_helps(first_excess: Size)  // the step on which live data passed the ceiling

pub data Comparison { peak_live: Size, verdict: Verdict, chart: Chart }

pub fn compare(scenario: Scenario, settings: [Setting]) -> Comparison {
  claim (result.verdict is :no_tuning_helps(_)) == (result.peak_live > scenario.machine.ceiling)

  var tallies = List.filled(settings.size, Tally {})
  var chart = Chart.new(scenario.workload.steps, settings.size)
  played = simulation.simulate(scenario.workload, scenario.machine, settings, now => {
    chart.record(now)
    if now.first_excess is not none { return }
    for at, run in now.runs { tallies[at].record(run, scenario.bursts) }
  })

  peak_live = played.population.peak
  if played.first_excess is some(step) {
    return Comparison { peak_live, verdict: :no_tuning_helps(step), chart }
  }

  scores = List.filled_by(settings.size, at => {
    Score { runtime: played.runs[at].runtime, tally: tallies[at] }
  })

  Comparison { peak_live, verdict: :scored(scores), chart }
}

fn Tally.record(edit self, run: Run, bursts: [Burst]) {
  @longest_pause = max(@longest_pause, run.tick.lost.total())
  @recovery.record(bursts, run.runtime.steps, run.runtime.clock, run.tick.finished)
}
