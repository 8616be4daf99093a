// A slow model of the heap, the collector and its controller, as README.md and NOTES.md give them.
// It follows each object where the program keeps totals, and it shares no code with the program.
import ./cases { Case, Knobs }

data Object { bytes: Int, born: Int, lifetime: Int? }

fn Object.is_live(self, step: Int) -> Bool {
  if @lifetime is some(steps) { @born <= step < @born + steps } else { @born <= step }
}

// Returns the objects that each step allocates.
fn objects_by_step(case: Case) -> List<List<Object>> {
  var by_step = List<List<Object>>()
  for row in case.rows {
    for offset in 0..row.steps {
      objects = case.kinds[row.kind].map(share => {
        total = row.bytes * share.percent / 100
        carried = total * offset % row.steps
        Object {
          bytes: (carried + total) / row.steps,
          born: by_step.size,
          lifetime: share.lifetime,
        }
      })

      by_step.push(objects)
    }
  }

  by_step
}

fn bytes_of(objects: [Object]) -> Int { objects.sum(object => object.bytes) }

pub fn born_by_step(case: Case) -> List<Int> {
  objects_by_step(case).map(objects => bytes_of(objects))
}

pub fn live_by_step(case: Case) -> List<Int> {
  by_step = objects_by_step(case)
  objects = by_step.flat_map(objects => objects)
  List.filled_by(by_step.size, step => bytes_of(objects.filter(object => object.is_live(step))))
}

pub fn fits(case: Case) -> Bool { live_by_step(case).all(live => live <= case.ceiling) }

// One collection.
pub data Cycle {
  start_step: Int,
  live: Int,
  heap: Int,
  goal: Int,
  scan_time: Int,
  scanned: Int = 0,
  births: List<Int>,  // what the program asked for in each step that it overlapped
  assisted: Int = 0,
  stalled: Int = 0,
  has_overrun: Bool,
  freed: Int = 0,
  ended: Int? = none,
  is_timed: Bool,
}

pub fn Cycle.runway(self) -> Int { max(@goal - @heap, 0) }

pub fn Cycle.needed(self) -> Int {
  @births.sum() * max(@scan_time.ceil_div(1000), 1) / @births.size
}

pub fn Cycle.is_on_time(self) -> Bool { @assisted == 0 and @stalled == 0 and not @has_overrun }

// The state at the end of a step, and what happened in it.
pub data Step {
  clock: Int = 0,
  allocated: Int = 0,
  live: Int = 0,
  unreclaimed: Int = 0,
  freed: Int = 0,
  heap: Int = 0,
  trigger: Int = 0,
  goal: Int = 0,
  is_collecting: Bool = false,
  has_collected: Bool = false,  // for any of the step
  paused: Int = 0,
  assisted: Int = 0,
  stalled: Int = 0,
}

pub fn Step.lost(self) -> Int { @paused + @assisted + @stalled }

pub data Outcome { steps: List<Step> = [], cycles: List<Cycle> = [] }

data World {
  case: Case,
  knobs: Knobs,
  position: Int,  // the trigger's, in millionths
  alarm: Int?,    // the timer's next step
  objects: List<Object> = [],
  running: Cycle? = none,
  now: Step = Step {},
  outcome: Outcome = Outcome {},
}

pub fn play(case: Case, knobs: Knobs) -> Outcome {
  var world = World { case, knobs, position: knobs.trigger * 10_000, alarm: case.timer }
  world.plan(0)
  for objects in objects_by_step(case) { world.step(objects) }
  if world.running is some(cycle) { world.outcome.cycles.push(cycle) }
  world.outcome
}

fn World.heap(self) -> Int { bytes_of(@objects) }

fn World.live(self) -> Int {
  bytes_of(@objects.filter(object => object.is_live(@outcome.steps.size)))
}

fn World.step(edit self, objects: [Object]) {
  born = bytes_of(objects)
  @now = Step { ..@now, paused: 0, assisted: 0, stalled: 0, has_collected: @running is not none }
  if edit @running is some(cycle) { cycle.births.push(born) }
  rings = @alarm == @outcome.steps.size
  if rings {
    @alarm = @case.timer.map(period => @outcome.steps.size + period)
  }

  if @running is none and (rings or @heap() + born > @now.trigger) { @start(born) }

  while @heap() + born > @case.ceiling {
    if @running is none { @start(born) }
    edit cycle = @running else panic("one has started")
    cycle.stalled = cycle.scan_time - cycle.scanned
    @now.stalled += cycle.stalled
    @now.clock += cycle.stalled
    @finish()
  }

  @objects.extend(objects)
  @now.allocated += born
  @now.heap = @heap()
  @now.clock += 1000
  if edit @running is some(cycle) {
    cycle.has_overrun = @now.heap > cycle.goal
    cycle.scanned += 1000
    @now.assisted = assist(cycle, @knobs, @now.heap, born)
    @now.clock += @now.assisted
    cycle.assisted += @now.assisted
    cycle.scanned += 2 * @now.assisted
    if cycle.scanned >= cycle.scan_time { @finish() }
  }

  @now.live = @live()
  @now.unreclaimed = @heap() - @live()
  @now.is_collecting = @running is not none
  @outcome.steps.push(@now)
}

fn assist(cycle: Cycle, knobs: Knobs, heap: Int, born: Int) -> Int {
  room = max(cycle.goal - heap, 0)
  paced = cycle.runway() - cycle.runway() / 4
  if born == 0 or room >= max(paced, born) { return 0 }
  due = if room < born {
    cycle.scan_time
  } else {
    (cycle.scan_time * (paced - room)).ceil_div(paced)
  }

  wanted = max(due - cycle.scanned, 0).ceil_div(2)
  if knobs.assist == 100 { wanted } else { min(wanted, 1000 * knobs.assist / (100 - knobs.assist)) }
}

fn World.start(edit self, born: Int) {
  @running = Cycle {
    start_step: @outcome.steps.size,
    live: @live(),
    heap: @heap(),
    goal: @now.goal,
    scan_time: (@live() * 1_000_000).ceil_div(@case.scan_speed),
    births: [born],
    has_overrun: @heap() > @now.goal,
    is_timed: @heap() + born <= @now.trigger,
  }

  @now.has_collected = true
  @now.paused += @case.pause
  @now.clock += @case.pause
}

fn World.finish(edit self) {
  cycle = @running.take() else panic("one is running")
  before = @heap()
  @objects.retain(object => object.born >= cycle.start_step or object.is_live(cycle.start_step))
  freed = before - @heap()
  @now.freed += freed
  @outcome.cycles.push(Cycle { ..cycle, freed, ended: @now.clock })

  headroom = @goal_for(cycle.live) - cycle.live
  spare = headroom - cycle.needed() * (100 + @knobs.margin) / 100
  ideal = if spare > 0 { spare * 1_000_000 / headroom } else { 0 }
  if not cycle.is_timed { @position += (ideal - @position) * @knobs.gain / 100 }
  @plan(cycle.live)
}

fn World.goal_for(self, live: Int) -> Int {
  min(max(live * (100 + @knobs.growth) / 100, 4 * 1024 * 1024), @case.ceiling)
}

fn World.plan(edit self, live: Int) {
  @now.goal = @goal_for(live)
  @now.trigger = live + (@now.goal - live) * @position / 1_000_000
}

// Returns each burst's first step, and the step after its last.
pub fn bursts(case: Case) -> List<(Int, Int)> {
  // The row of each step. A rate is its bytes over its steps.
  rows = case.rows.flat_map(row => List.filled(row.steps, row))
  by_rate = rows.sorted_by(row => F64(row.bytes) / F64(row.steps))
  median = by_rate[(rows.size - 1) / 2]
  is_fast = rows.map(row => if case.burst is some(rate) {
    row.bytes * 1000 > rate * row.steps
  } else {
    row.bytes * median.steps > 2 * median.bytes * row.steps
  })

  var found = List<(Int, Int)>(), start = 0
  for at, fast in is_fast {
    if not fast { start = at + 1 }
    if fast and is_fast.get(at + 1) != true { found.push((start, at + 1)) }
  }

  found
}

// Returns the collections that decide the recovery from a burst that ends before this step.
fn Outcome.taken_after(self, end: Int) -> List<Cycle> {
  var taken = List<Cycle>()
  for cycle in @cycles {
    last_step = cycle.start_step + cycle.births.size - 1
    if last_step < end or (cycle.ended is none and cycle.is_on_time()) { continue }
    taken.push(cycle)
    if taken.last_items(2).count(each => each.is_on_time()) == 2 { break }
  }

  taken
}

// Returns the time to recover from a burst that ends before this step.
pub fn Outcome.recovery(self, end: Int) -> Int? {
  if end == @steps.size { return none }
  taken = @taken_after(end)
  last_late = taken.find_last_where(cycle => not cycle.is_on_time()) else return 0
  if last_late == taken.size - 1 { return none }
  ended = taken[last_late].ended else panic("another collection followed it")
  ended - @steps[end - 1].clock
}

// Without this, a change to the drawing could leave the comparisons with little to compare.
test "the drawn cases reach each kind of step and collection" {
  fitting = List.filled_by(60, seed => cases.draw(u32(seed))).filter(fits)
  expect 30 <= fitting.size < 60

  outcomes = fitting.flat_map(case => case.settings.map(knobs => play(case, knobs)))
  steps = outcomes.flat_map(outcome => outcome.steps)
  cycles = outcomes.flat_map(outcome => outcome.cycles)
  expect steps.any(step => step.assisted > 0 and step.is_collecting)
  expect steps.any(step => step.goal > 4 << 20 and step.heap > step.goal)
  expect cycles.any(cycle => cycle.assisted > 0 and cycle.stalled > 0)
  expect cycles.any(cycle => cycle.assisted + cycle.stalled == 0 and cycle.has_overrun)
  expect cycles.any(cycle => cycle.assisted + cycle.stalled == 0 and not cycle.has_overrun)
  expect cycles.any(cycle => cycle.ended is none)

  // Some run recovers from two bursts.
  expect fitting.any(case => {
    outcome = play(case, case.settings[0])
    bursts(case).count(((_, end)) => outcome.recovery(end) is not none) >= 2
  })

  // Some recovery is 0, and some is longer.
  recoveries = fitting.flat_map(case => case.settings.map(knobs => {
    outcome = play(case, knobs)
    bursts(case).map(((_, end)) => outcome.recovery(end))
  }))

  expect recoveries.any(times => times.has(0))
  expect recoveries.any(times => times.any(each => each is some(time) and time > 0))

  // Some step waits for two collections.
  expect outcomes.any(outcome => {
    outcome.cycles.count(cycle => cycle.stalled > 0) > outcome.steps.count(step => step.stalled > 0)
  })
}

test "the drawn cases reach each way that the timer meets the collector" {
  var seen = Set<Text>()
  for case in List.filled_by(60, seed => cases.draw(u32(seed))).filter(fits) {
    period = case.timer else continue
    for knobs in case.settings {
      Outcome { steps, cycles } = play(case, knobs)
      if steps.size % period == 0 { seen.add("at the trace's end") }
      for cycle in cycles {
        if cycle.start_step % period + cycle.births.size > period { seen.add("skipped") }
        if cycle.is_timed {
          seen.add(if cycle.is_on_time() { "on time" } else { "late" })
          if cycle.stalled > 0 { seen.add("stalled") }
          if cycle.ended is none { seen.add("unfinished") }
        } else if cycle.start_step > 0 and cycle.start_step % period == 0 {
          seen.add("past the trigger")
        }
      }
    }
  }

  expect seen.size == 7
}
