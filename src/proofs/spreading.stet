// Why dividing what's left of a batch by the steps that are left gives each step its even part.
part of simulation

// What is still to be allocated of a batch, after some of its phase's steps.
spec fn bytes_left(batch: Batch, steps: Int, done: Int) -> Int {
  require steps >= 1

  batch.bytes / steps * (steps - done) + min(batch.bytes % steps, steps - done)
}

spec fn is_left_after(pending: [Batch], phase: Phase, done: Int) -> Bool {
  pending.size == phase.batches.size and every at in 0..pending.size {
    pending[at].lifetime == phase.batches[at].lifetime
      and pending[at].bytes == bytes_left(phase.batches[at], phase.steps, done)
  }
}

// What one step allocates of the pending batches.
spec fn next_births(pending: [Batch], steps_left: StepCount, time: Int) -> [Birth] {
  pending.map(batch => Birth {
    at: time,
    bytes: batch.bytes / steps_left,
    lifetime: batch.lifetime,
  })
}

// What that step leaves pending.
spec fn is_rest_of(rest: [Batch], pending: [Batch], steps_left: StepCount) -> Bool {
  rest.size == pending.size and every at in 0..rest.size {
    rest[at].lifetime == pending[at].lifetime
      and rest[at].bytes == pending[at].bytes - pending[at].bytes / steps_left
  }
}

proof fn spreads_evenly(pending: [Batch], phase: Phase, done: Int, time: Int) {
  require 0 <= done < phase.steps and is_left_after(pending, phase, done)

  spec steps_left = phase.steps - done
  claim next_births(pending, steps_left, time) == demand.births_in(phase, done, time)
  claim every at in 0..pending.size {
    pending[at].bytes - pending[at].bytes / steps_left
      == bytes_left(phase.batches[at], phase.steps, done + 1)
  }

  prove every at in 0..pending.size {
    pending[at].bytes / steps_left == demand.part_of(phase.batches[at], phase.steps, done)
      and pending[at].bytes - pending[at].bytes / steps_left
        == bytes_left(phase.batches[at], phase.steps, done + 1)
  }
}
