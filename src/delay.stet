// Finds the most time that's lost in any window of consecutive steps.
import ./population { StepCount }
import ./units { Micros }

pub type Delay {
  pub readonly window: StepCount,
  pub readonly worst: Micros = 0,
  recent: Deque<Micros> = Deque(),  // what each step of the latest window lost
  recent_total: Micros = 0,
}

pub fn Delay.new(window: StepCount) -> Delay { Delay { window } }

// Takes in the time that one step lost.
pub fn Delay.record(edit self, lost: Micros) {
  if @recent.size == @window {
    @recent_total -= @recent.pop_front() else panic("a window has a step")
  }

  @recent.push_back(lost)
  @recent_total += lost
  @worst = max(@worst, @recent_total)
}
