// Finds the most time that's lost in any window of consecutive steps.
import ./population { StepCount }
import ./units { Micros }

// A remembered list may be of any length, but a bare ProofOnly<Int> has only 64 bits. The Int in a
// spec record has no limit, so it can hold any position in `losses`.
spec data Position { step: Int }

pub type Delay {
  pub readonly window: StepCount,
  pub readonly worst: Micros = 0,
  recent: Deque<Micros> = Deque(),  // what each step of the latest window lost
  recent_total: Micros = 0,

  // What each step has lost, and where the worst window ended, as the claims remember them.
  pub readonly losses: ProofOnly<List<Micros>> = proof_only([]),
  worst_end: ProofOnly<Position> = proof_only(Position { step: 0 }),
}
  // No window lost more than the worst, and some window lost just that.
  claim every end in 0..=@losses.size { lost_before(@losses, end, @window) <= @worst }
  claim 0 <= @worst_end.step <= @losses.size
    and lost_before(@losses, @worst_end.step, @window) == @worst

  claim @recent.size == min(@window, @losses.size)
  claim every at in 0..@recent.size { @recent[at] == @losses[@losses.size - @recent.size + at] }
  claim @recent_total == lost_before(@losses, @losses.size, @window)

// The time lost in the window that ends before this step, or since the start if that's shorter.
spec fn lost_before(losses: [Micros], end: Int, window: Int) -> Int {
  require 0 <= end <= losses.size and window >= 0

  losses[max(end - window, 0)..end].sum()
}

pub fn Delay.new(window: StepCount) -> Delay { Delay { window } }

// Takes in the time that one step lost.
pub fn Delay.record(edit self, lost: Micros) {
  claim @losses == old @losses + [lost] and @window == old @window

  if @recent.size == @window {
    @recent_total -= @recent.pop_front() else panic("a window has a step")
  }

  @recent.push_back(lost)
  @recent_total += lost
  @losses = proof_only(@losses + [lost])
  if @recent_total > @worst {
    @worst = @recent_total
    @worst_end = proof_only(Position { step: @losses.size })
  }
}
