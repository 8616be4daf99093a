// Spreads a batch evenly over its phase's steps. This runs for every lifetime in every step, so it
// carries a remainder along in place of dividing.
import ./demand
import ./lifetimes { Batch }
import ./population { Lifetime, StepCount }

pub type Flow {
  pub readonly lifetime: Lifetime,
  even: Size,         // the bytes that every step gets
  odd: Size,          // the rest, which go one at a time
  carried: Size = 0,  // the part of a byte that's due, out of the phase's steps
}

pub fn Flow.new(batch: Batch, steps: StepCount) -> Flow {
  claim result.has_reached(batch, steps, 0)

  Flow { lifetime: batch.lifetime, even: batch.bytes / steps, odd: batch.bytes % steps }
}

// It's this batch's flow, after some of the steps.
pub spec fn Flow.has_reached(self, batch: Batch, steps: Int, done: Int) -> Bool {
  steps >= 1
    and @lifetime == batch.lifetime
    and @even * steps + @odd == batch.bytes
    and @odd < steps
    and @carried == batch.bytes * done % steps
}

// Returns the bytes of the next step.
pub fn Flow.next(edit self, steps: StepCount) -> Size {
  claim every batch: Batch, done: Size {
    if (old self).has_reached(batch, steps, done) {
      @has_reached(batch, steps, done + 1) and result == demand.part_of(batch, steps, done)
    }
  }

  due = @carried + @odd
  extra = if due >= steps { 1 } else { 0 }
  @carried = due - extra * steps
  @even + extra
}
