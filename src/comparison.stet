// Scores each setting on one trace.
import ./bursts { Burst, Recovery }
import ./chart { Chart }
import ./delay { Delay }
import ./demand
import ./population { StepCount }
import ./runtime { Machine, Runtime }
import ./setting { Setting }
import ./simulation { Run }
import ./units { Micros }
import ./workload { Workload }

// All that is the same for every setting.
pub data Scenario { workload: Workload, machine: Machine, bursts: List<Burst> }

// What is measured step by step, beyond the runtime's own totals.
pub data Tally {
  longest_pause: Micros = 0,  // the most time that one step lost
  recovery: Recovery = Recovery.new(),
}

pub data Score {
  runtime: Runtime,
  tally: Tally,
  burst_count: Size,
  delay: Micros? = none,  // the most time lost in a window, if the comparison was given one
}

pub fn Score.name(self) -> Text { @runtime.pacer.setting.name }

// Returns the time to recover from the burst at this index, or none if the trace ended first.
pub fn Score.recovery(self, at: Size) -> Micros? { @tally.recovery.time(at, @runtime.unfinished()) }

// How a setting recovered from all the bursts. The table, the winners and a budget all go by this.
pub data Recoveries {
  count: Size = 0,      // the bursts that it recovered from
  missed: Size = 0,     // and those that it didn't
  slowest: Micros = 0,  // of those that it did, or 0 if there are none
}

pub fn Score.recoveries(self) -> Recoveries {
  claim result.count + result.missed == @burst_count
  claim result.missed == range_list(0, @burst_count).count(at => @recovery(at) is none)
  claim (result.missed == 0) == every at in 0..@burst_count { @recovery(at) is not none }

  claim every at in 0..@burst_count {
    if @recovery(at) is some(time) { time <= result.slowest }
  }

  claim result.slowest == 0 or any at in 0..@burst_count { @recovery(at) == result.slowest }

  var found = Recoveries {}
  for at in 0..@burst_count {
    if @recovery(at) is some(time) {
      found.count += 1
      found.slowest = max(found.slowest, time)
    } else {
      found.missed += 1
    }
  }

  found
}

// The most that the trace ever has live, whatever the collector does.
pub spec fn Scenario.most_live(self) -> Int { demand.most_live(@workload.phases, @workload.steps) }

pub spec fn Scenario.most_born(self) -> Int { demand.most_born(@workload.phases, @workload.steps) }

pub spec fn Scenario.fits(self) -> Bool { @most_live() <= @machine.ceiling }

// The runtime has been through the whole trace on this machine, and had room for its live data.
pub spec fn Scenario.was_played_by(self, runtime: Runtime) -> Bool {
  runtime.machine == @machine
    and runtime.steps == @workload.steps
    and runtime.ledger.allocated == @workload.bytes
    and runtime.ledger.live == demand.live_at(@workload.phases, @workload.steps)
    and @most_live() <= runtime.peak <= @machine.ceiling
}

pub type Verdict =
  | scored(List<Score>)
  | no_tuning_helps(first_excess: Size)  // the step on which live data passed the ceiling

pub data Comparison {
  peak_live: Size,
  peak_born: Size,  // the most that one step allocates
  verdict: Verdict,
  chart: Chart,
}

// Delay takes time and memory to measure, so that's done only if there's a window.
pub fn compare(scenario: Scenario, settings: [Setting], window: StepCount? = none) -> Comparison {
  claim result.peak_born == scenario.most_born()

  // No tuning can help just when the trace's live data exceeds the ceiling.
  claim result.peak_live == scenario.most_live()
  claim (result.verdict is :no_tuning_helps(_)) == (result.peak_live > scenario.machine.ceiling)
  claim if result.verdict is :no_tuning_helps(step) {
    demand.is_first_excess(scenario.workload.phases, step, scenario.machine.ceiling)
  }

  // Otherwise each setting gets a score, in order, for the whole trace.
  claim if result.verdict is :scored(scores) {
    scores.size == settings.size and every at, score in scores {
      score.runtime.pacer.setting == settings[at]
        and scenario.was_played_by(score.runtime)
        and score.burst_count == scenario.bursts.size
    }
  }

  var tallies = List.filled(settings.size, Tally {})
  var delays: List<Delay> = if window is some(steps) {
    List.filled(settings.size, Delay.new(steps))
  } else {
    []
  }

  var chart = Chart.new(scenario.workload.steps, settings.size)
  played = simulation.simulate(scenario.workload, scenario.machine, settings, now => {
    chart.record(now)
    if now.first_excess is not none { return }
    for at, run in now.runs { tallies[at].record(run, scenario.bursts) }
    for at, edit measured in delays { measured.record(now.runs[at].tick.lost.total()) }
  })

  peak_live = played.population.peak
  peak_born = played.peak_born
  if played.first_excess is some(step) {
    return Comparison { peak_live, peak_born, verdict: :no_tuning_helps(step), chart }
  }

  scores = List.filled_by(settings.size, at => {
    Score {
      runtime: played.runs[at].runtime,
      tally: tallies[at],
      burst_count: scenario.bursts.size,
      delay: delays.get(at).map(measured => measured.worst),
    }
  })

  Comparison { peak_live, peak_born, verdict: :scored(scores), chart }
}

fn Tally.record(edit self, run: Run, bursts: [Burst]) {
  @longest_pause = max(@longest_pause, run.tick.lost.total())
  @recovery.record(bursts, run.runtime.steps, run.runtime.clock, run.tick.finished)
}
