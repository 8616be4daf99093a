// The rules that Runtime.step claims to keep, each under its own name. None of this is built.
part of runtime

// One call of Runtime.step. In each rule below, `self` is the runtime after that call.
spec data Step { before: Runtime, died: Int, born: Int, tick: Tick }

// The runtime is one step further on and ready for the next, with the same machine and setting.
spec fn Runtime.follows_on(self, step: Step) -> Bool {
  @is_between_steps()
    and @steps == step.before.steps + 1
    and @machine == step.before.machine
    and @pacer.setting == step.before.pacer.setting
}

// The collector has no effect on what is live.
spec fn Runtime.accounts_for_bytes(self, step: Step) -> Bool {
  @ledger.live == step.before.ledger.live - step.died + step.born
    and @ledger.allocated == step.before.ledger.allocated + step.born
}

// The tick's heap is what was there and what was allocated, less what was freed before the step's
// work began. So it holds all the live data, and the heap hasn't grown since.
spec fn Runtime.reports_its_heap(self, step: Step) -> Bool {
  work_began = step.before.clock + step.tick.lost.paused + step.tick.lost.stalled
  freed_first =
    step.tick.finished.sum(each => if each.ended <= work_began { each.freed } else { 0 })
  step.tick.heap == step.before.ledger.used() + step.born - freed_first
    and @ledger.used() <= step.tick.heap <= @peak
    and @heaps == step.before.heaps + [step.tick.heap]
}

// If no collection is running, one starts just when the trigger is passed or the step is one of the
// timer's. If one is running, the timer is skipped, and another starts only if that one can't make
// room.
spec fn Runtime.starts_collection_when_due(self, step: Step) -> Bool {
  has_started = @ledger.collections_started > step.before.ledger.collections_started
  (if step.before.running is none {
    has_started == (step.is_past_trigger() or step.is_multiple_of_timer())
  })
    and if step.before.ledger.condemned is some(garbage) {
      has_started == (step.before.ledger.used() - garbage + step.born > @machine.ceiling)
    }
}

spec fn Step.is_past_trigger(self) -> Bool { @before.ledger.used() + @born > @before.pacer.trigger }

spec fn Step.is_multiple_of_timer(self) -> Bool {
  @before.machine.timer is some(period) and @before.steps >= period and @before.steps % period == 0
}

// A collection that starts in this step has to scan all that's still live. It finds the heap as it
// was, less what earlier ones have freed in this step.
spec fn Runtime.starts_collection_from_its_heap(self, step: Step) -> Bool {
  first = step.before.ledger.collections_started
  first <= @ledger.collections_started
    and (every collection in @collections()[first..] {
      collection.live == step.before.ledger.live - step.died
        and collection.start_step == step.before.steps
    })
    and every at in first..@ledger.collections_started {
      freed_first = @finished[step.before.finished.size..at].sum(earlier => earlier.freed)
      @collections()[at].start_heap == step.before.ledger.used() - freed_first
    }
}

// The goal and the trigger change only when a collection ends.
spec fn Runtime.plans_when_collection_ends(self, step: Step) -> Bool {
  if step.tick.finished.last() is some(last) {
    @pacer.is_planned_for(last.live)
  } else {
    @pacer == step.before.pacer
  }
}

// The tick lists just the collections that ended in this step.
spec fn Runtime.reports_its_collections(self, step: Step) -> Bool {
  @finished == step.before.finished + step.tick.finished
}

// A collection is timed just if the timer starts it and the trigger isn't passed. It stays what it
// was when it started.
spec fn Runtime.marks_timed_collections(self, step: Step) -> Bool {
  first = step.before.ledger.collections_started
  is_timed =
    step.before.running is none and step.is_multiple_of_timer() and not step.is_past_trigger()
  first <= @ledger.collections_started
    and (every collection in @collections()[first..] { collection.is_timed == is_timed })
    and if step.before.running is some(running) {
      @collections()[step.before.finished.size].is_timed == running.collection.is_timed
    }
}

// Only the end of a collection that isn't timed moves the trigger's position.
spec fn Runtime.learns_nothing_from_timer(self, step: Step) -> Bool {
  if step.tick.finished.all(collection => collection.is_timed) {
    @pacer.position == step.before.pacer.position
  }
}

// The program stalls only when its allocation doesn't fit. Then it does stall, unless there's
// nothing to scan.
spec fn Runtime.stalls_when_out_of_room(self, step: Step) -> Bool {
  if step.before.ledger.used() + step.born <= @machine.ceiling {
    return step.tick.lost.stalled == 0
  }

  if step.before.running is not none or step.died < step.before.ledger.live {
    step.tick.lost.stalled > 0
  }
}

// It waits for a second collection only if the first one didn't make room.
spec fn Runtime.stalls_again_only_for_room(self, step: Step) -> Bool {
  every at, collection in step.tick.finished {
    if collection.stalled > 0 {
      freed_first = step.tick.finished[..at].sum(earlier => earlier.freed)
      step.before.ledger.used() - freed_first + step.born > @machine.ceiling
    }
  }
}

// A stall lasts for just the rest of the scans that it waits for.
spec fn Runtime.stalls_for_rest_of_scan(self, step: Step) -> Bool {
  step.tick.lost.stalled == step.tick.finished.sum(collection => collection.stalled)
    and every collection in step.tick.finished { collection.took_its_time(@machine) }
}

// The program gives no more of its time to assists than the setting allows, and none if it
// allocates nothing.
spec fn Runtime.assists_within_limit(self, step: Step) -> Bool {
  assisted = step.tick.lost.assisted
  assisted * 100 <= @pacer.setting.assist * (assisted + step_micros)
    and if step.born == 0 { assisted == 0 }
}

// The tick reports all the time that was lost, and none is ever given back.
spec fn Runtime.reports_its_lost_time(self, step: Step) -> Bool {
  lost = step.tick.lost
  lost.paused >= 0
    and lost.assisted >= 0
    and lost.stalled >= 0
    and @lost.paused == step.before.lost.paused + lost.paused
    and @lost.assisted == step.before.lost.assisted + lost.assisted
    and @lost.stalled == step.before.lost.stalled + lost.stalled
}
