// What a trace asks of the heap, step by step, for claims to measure the simulation against.
//
// This is worked out from the trace alone. None of it is built, and it calls none of the code that
// it judges. Time is the number of steps that have begun, so step 0 is at time 1.
import ./lifetimes { Batch }
import ./population { Birth }
import ./workload { Phase }

// The whole bytes that a batch has allocated, at an even rate, after some of its phase's steps.
pub spec fn given_after(batch: Batch, steps: Int, done: Int) -> Int {
  require steps >= 1

  batch.bytes * done / steps
}

// What a batch allocates in one of its phase's steps.
pub spec fn part_of(batch: Batch, steps: Int, offset: Int) -> Int {
  require steps >= 1

  given_after(batch, steps, offset + 1) - given_after(batch, steps, offset)
}

// Any stretch of a phase gets its share of a batch, to within less than a byte. So rounding can't
// bunch allocations up, and make more or less seem live than an even rate gives.
pub proof fn parts_are_even(batch: Batch, steps: Int, from: Int, to: Int) {
  require steps >= 1 and 0 <= from <= to <= steps

  spec given = range_list(from, to).sum(offset => part_of(batch, steps, offset))
  claim -steps < given * steps - batch.bytes * (to - from) < steps
  claim given == given_after(batch, steps, to) - given_after(batch, steps, from)

  if from < to { parts_are_even(batch, steps, from, to - 1) }
}

// The bytes that a phase has allocated after some of its steps.
pub spec fn allocated_after(phase: Phase, done: Int) -> Int {
  phase.batches.sum(batch => given_after(batch, phase.steps, done))
}

// A phase's allocations in one of its steps. Each keeps the lifetime of its batch.
pub spec fn births_in(phase: Phase, offset: Int, time: Int) -> [Birth] {
  phase.batches.map(batch => Birth {
    at: time,
    bytes: part_of(batch, phase.steps, offset),
    lifetime: batch.lifetime,
  })
}

// The allocations that are made at this time, by the phase that it falls in.
pub spec fn births_at(phases: [Phase], time: Int) -> [Birth] {
  last = phases.last() else return []
  earlier = phases[..phases.size - 1]
  offset = time - 1 - earlier.sum(phase => phase.steps)
  if offset < 0 { births_at(earlier, time) } else { births_in(last, offset, time) }
}

pub spec fn births_until(phases: [Phase], time: Int) -> [Birth] {
  if time <= 0 { [] } else { births_until(phases, time - 1) + births_at(phases, time) }
}

// The bytes that have been allocated by this time, and whose lifetime isn't over.
pub spec fn live_at(phases: [Phase], time: Int) -> Int {
  births_until(phases, time).sum(birth => birth.live_bytes(time))
}

// The most that is live at any time up to this one.
pub spec fn most_live(phases: [Phase], until: Int) -> Int {
  claim every time in 1..=until { live_at(phases, time) <= result }
  claim result == 0 or any time in 1..=until { live_at(phases, time) == result }

  if until <= 0 { 0 } else { max(most_live(phases, until - 1), live_at(phases, until)) }
}

// The most that any one step allocates, up to this time.
pub spec fn most_born(phases: [Phase], until: Int) -> Int {
  if until <= 0 { return 0 }
  max(most_born(phases, until - 1), births_at(phases, until).sum(birth => birth.bytes))
}

// This step is the first whose live data doesn't fit.
pub spec fn is_first_excess(phases: [Phase], step: Int, ceiling: Int) -> Bool {
  most_live(phases, step) <= ceiling < live_at(phases, step + 1)
}

// This phase gives the allocations of the steps that come after this time.
pub spec fn comes_next(phases: [Phase], time: Int, phase: Phase) -> Bool {
  every offset in 0..phase.steps {
    births_at(phases, time + offset + 1) == births_in(phase, offset, time + offset + 1)
  }
}

// Each phase begins where the earlier ones end.
pub proof fn phases_follow_on(phases: [Phase], at: Int) {
  require 0 <= at < phases.size
  claim comes_next(phases, phases[..at].sum(phase => phase.steps), phases[at])

  if at < phases.size - 1 { phases_follow_on(phases[..phases.size - 1], at) }
}
