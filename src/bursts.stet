// Finds the bursts in a trace, and times the recovery from each.
import ./population { StepCount }
import ./runtime { Collection }
import ./units { Micros, position_text }
import ./workload { Phase, Workload }

// An exact rate of allocation.
pub data Rate { bytes: Int, steps: StepCount }

pub fn per_second(bytes: Size) -> Rate { Rate { bytes, steps: 1000 } }

fn Rate.is_below(self, other: Rate) -> Bool {
  i128(@bytes) * other.steps < i128(other.bytes) * @steps
}

fn rate_of(phase: Phase) -> Rate { Rate { bytes: phase.bytes(), steps: phase.steps } }

// Returns twice the median rate: the least that the program stays within for half of its time.
pub fn usual_threshold(workload: Workload) -> Rate {
  var rates = workload.phases.map(rate_of), steps = 0
  rates.sort_with((a, b) => a.is_below(b))
  for rate in rates {
    steps += rate.steps
    if steps * 2 >= workload.steps { return Rate { ..rate, bytes: rate.bytes * 2 } }
  }

  panic("a trace has at least one row")
}

// The steps from `start` up to, but not including, `end`.
pub data Burst { start: Size, end: Size }

pub Burst is Shown {
  fn text(self) -> Text { "{position_text(@start)} to {position_text(@end)}" }
}

// Returns each unbroken stretch of the trace that allocates faster than the threshold.
pub fn find(workload: Workload, threshold: Rate) -> List<Burst> {
  var bursts = List<Burst>(), start = 0
  for phase in workload.phases {
    end = start + phase.steps
    if threshold.is_below(rate_of(phase)) {
      if edit bursts.last() is some(last) and last.end == start {
        last.end = end
      } else {
        bursts.push(Burst { start, end })
      }
    }

    start = end
  }

  bursts
}

// A program has recovered from a burst when a collection that started after it has ended on time.
// By then the collector is keeping up again, though objects of the burst may still be live.
pub type Recovery {
  burst_ends: List<Micros> = [],
  pub readonly times: List<Micros> = [],  // for the first bursts, as far as it has recovered
}

pub fn Recovery.new() -> Recovery { Recovery {} }

// Takes in one step: the count of steps and the clock after it, and the collections that it ended.
pub fn Recovery.record(
  edit self,
  bursts: [Burst],
  steps: Size,
  clock: Micros,
  finished: [Collection],
) {
  for collection in finished {
    if collection.is_late() { continue }
    while bursts.get(@times.size) is some(burst) and burst.end <= collection.start_step {
      @times.push(collection.ended - @burst_ends[@times.size])
    }
  }

  if bursts.get(@burst_ends.size) is some(burst) and burst.end == steps { @burst_ends.push(clock) }
}
