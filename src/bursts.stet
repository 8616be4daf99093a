// Finds the bursts in a trace, and times the recovery from each.
import ./lateness
import ./population { StepCount }
import ./runtime { Collection }
import ./units { Micros, position_text }
import ./workload { Phase, Workload }

// An exact rate of allocation.
pub data Rate { bytes: Int, steps: StepCount }

pub fn per_second(bytes: Size) -> Rate { Rate { bytes, steps: 1000 } }

fn Rate.is_below(self, other: Rate) -> Bool {
  i128(@bytes) * other.steps < i128(other.bytes) * @steps
}

fn rate_of(phase: Phase) -> Rate { Rate { bytes: phase.bytes(), steps: phase.steps } }

// Returns twice the median rate: the least that the program stays within for half of its time.
pub fn usual_threshold(workload: Workload) -> Rate {
  var rates = workload.phases.map(rate_of), steps = 0
  rates.sort_with((a, b) => a.is_below(b))
  for rate in rates {
    steps += rate.steps
    if steps * 2 >= workload.steps { return Rate { ..rate, bytes: rate.bytes * 2 } }
  }

  panic("a trace has at least one row")
}

// The steps from `start` up to, but not including, `end`.
pub data Burst { start: Size, end: Size }

pub Burst is Shown {
  fn text(self) -> Text { "{position_text(@start)} to {position_text(@end)}" }
}

// Returns each unbroken stretch of the trace that allocates faster than the threshold.
pub fn find(workload: Workload, threshold: Rate) -> List<Burst> {
  var bursts = List<Burst>(), start = 0
  for phase in workload.phases {
    end = start + phase.steps
    if threshold.is_below(rate_of(phase)) {
      if edit bursts.last() is some(last) and last.end == start {
        last.end = end
      } else {
        bursts.push(Burst { start, end })
      }
    }

    start = end
  }

  bursts
}

// Times how long the collector goes on being late after each burst: to the end of the last late
// collection before two in a row are on time. Objects of the burst may still be live by then.
//
// A collection counts for every burst that ended in an earlier step. Those are always the first
// bursts, so their number stands for them, and a collection's cost doesn't grow with it.
pub type Recovery {
  clock: Micros = 0,              // after the latest step
  burst_ends: List<Micros> = [],  // for the bursts that some step has followed
  settled: List<Micros> = [],     // the times for those that have had two in a row on time
  late_for: Size = 0,             // how many bursts the latest late collection counts for
  late_until: Micros = 0,         // when that one ended
  on_time_for: Size = 0,          // how many the latest collection counts for, or 0 if it was late

  // The collections that count for each burst, as the claims remember them.
  after: ProofOnly<List<List<Collection>>> = proof_only([]),
}
  claim @after.size == @burst_ends.size
  claim max(@settled.size, max(@late_for, @on_time_for)) <= @burst_ends.size
  claim every at in 0..@after.size { @sums_up(at) }

// The fields say all that matters about the collections that are taken for this burst.
spec fn Recovery.sums_up(self, at: Int) -> Bool {
  require 0 <= at < @after.size == @burst_ends.size

  taken = lateness.taken(@after[at])
  time = lateness.time_late(@burst_ends[at], taken)
  if at < @settled.size {
    return lateness.ends_twice_on_time(taken) and time == @settled[at]
  }

  not lateness.ends_twice_on_time(taken)
    and lateness.ends_on_time(taken) == (at < @on_time_for)
    and lateness.ends_late(taken) == (@on_time_for <= at < @late_for)
    and time == if at < @late_for { @late_until - @burst_ends[at] } else { 0 }
}

pub fn Recovery.new() -> Recovery { Recovery {} }

// Takes in one step: the count of steps and the clock after it, and the collections that it ended.
pub fn Recovery.record(
  edit self,
  bursts: [Burst],
  steps: Size,
  clock: Micros,
  finished: [Collection],
) {
  // The step after a burst's last begins its recovery, which is timed from the clock before it.
  spec follows_burst = bursts.get(old @burst_ends.size) is some(next) and next.end < steps
  claim @burst_ends == if follows_burst { old @burst_ends + [old @clock] } else { old @burst_ends }
  claim @clock == clock

  // The step's collections count for that burst and every earlier one.
  claim every at, before in old @after { @after[at] == before + finished }
  claim if follows_burst { @after[old @after.size] == finished }

  if bursts.get(@burst_ends.size) is some(burst) and burst.end < steps {
    @burst_ends.push(@clock)
    @after = proof_only(@after + [[]])
  }

  for collection in finished { @add(collection) }
  @clock = clock
}

fn Recovery.add(edit self, collection: Collection) {
  claim @burst_ends == old @burst_ends
  claim every at in 0..@after.size { @after[at] == (old @after)[at] + [collection] }

  if collection.is_late() {
    @late_for = @burst_ends.size
    @late_until = collection.ended
    @on_time_for = 0
  } else {
    first = @settled.size
    @settled += List.filled_by(max(@on_time_for - first, 0), at => @time_late(first + at))
    @on_time_for = @burst_ends.size
  }

  @after = proof_only(@after.map(earlier => earlier + [collection]))
}

fn Recovery.time_late(self, at: Size) -> Micros {
  if at < @late_for { @late_until - @burst_ends[at] } else { 0 }
}

// Returns the recovery from the burst at this index, or none if there wasn't one, for a trace that
// ends here with this collection still running.
pub fn Recovery.time(self, at: Size, unfinished: Collection?) -> Micros? {
  claim if at < @after.size {
    lateness.is_recovery(result, @burst_ends[at], @after[at], unfinished)
  } else {
    result is none
  }

  // A collector that wasn't late after the burst has nothing to recover from.
  spec is_running_late = unfinished is some(last) and last.is_late()
  claim if at < @after.size and not is_running_late and not @after[at].any(each => each.is_late()) {
    result == 0
  }

  // Any other recovery ends just where a late collection does, and the next one is on time.
  claim if result is some(time) and time != 0 {
    any next in 1..@after[at].size {
      @after[at][next - 1].ended == @burst_ends[at] + time
        and @after[at][next - 1].is_late()
        and not @after[at][next].is_late()
    }
  }

  if at >= @burst_ends.size { return none }  // The burst lasted to the trace's end.
  if at < @settled.size { return @settled[at] }

  is_still_late =
    @on_time_for <= at < @late_for or (unfinished is some(running) and running.is_late())
  if is_still_late { none } else { @time_late(at) }
}
