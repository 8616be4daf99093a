// In these tests the collector scans 100 bytes in a step. The ceiling is under the least goal, so
// it is the goal too.
const small = Machine { scan_speed: 100_000, ceiling: 1000, pause_micros: 50 }

// Returns a runtime with 400 live bytes, and 300 that are dead, which hasn't started to collect.
fn warmed_up(knobs: Str) -> Runtime {
  var runtime = Runtime.new(small, setting.parse(knobs))
  _ = runtime.step(0, 700)
  _ = runtime.step(300, 0)
  expect runtime.ledger.collections_started == 0
  runtime
}

test "a collection that starts in time costs only its pause" {
  var runtime = warmed_up("trigger=70")
  expect runtime.step(0, 10) == Tick { heap: 710, lost: Lost { paused: 50 } }
  expect runtime.step(10, 10) == Tick { heap: 720 }
  expect runtime.step(10, 10) == Tick { heap: 730 }

  [collection] = runtime.step(10, 10).finished else panic("400 bytes take four steps")
  expect not collection.is_late()
  expect (collection.started, collection.ended) == (2000, 6050)
  expect (collection.runway(), collection.runway_needed()) == (300, 40)
  expect (collection.freed, runtime.ledger.unreclaimed, runtime.peak) == (300, 30, 740)
}

test "a collection's whole scan time counts as soon as it starts" {
  var runtime = warmed_up("trigger=70")
  expect runtime.scan_time == 0
  _ = runtime.step(0, 10)
  expect runtime.is_collecting() and runtime.scan_time == 4000

  // The second finds the same 400 bytes live, since the latest step's 10 have just died.
  while runtime.ledger.collections_started < 2 { _ = runtime.step(10, 10) }
  expect runtime.scan_time == 8000
}

test "assists finish a late collection within its goal" {
  // The runway lasts two steps, and the scan would take four. After the first, 150 of the 225
  // paced bytes are left, so 2666 us of the scan may be.
  var runtime = warmed_up("trigger=70")
  expect runtime.step(0, 150).lost == Lost { paused: 50, assisted: 167 }

  tick = runtime.step(150, 150)
  expect tick.lost == Lost { assisted: 833 } and tick.heap == 1000
  [collection] = tick.finished else panic("it ends with the runway")
  expect collection.is_late()
  expect (collection.runway(), collection.runway_needed()) == (300, 600)
}

test "an early spike needs no assist if the runway is long enough" {
  var runtime = warmed_up("trigger=70")
  for born in [100, 10, 10, 10] { _ = runtime.step(0, born) }
  expect runtime.ledger.collections_finished == 1 and runtime.lost == Lost { paused: 50 }
}

test "without assists, the program stalls at the ceiling for the rest of the scan" {
  var runtime = warmed_up("trigger=70,assist=0")
  expect runtime.step(0, 150).lost == Lost { paused: 50 }
  expect runtime.step(150, 150).lost == Lost {}

  tick = runtime.step(150, 150)
  expect tick.lost == Lost { stalled: 2000 } and tick.heap == 850
  expect runtime.clock == 5000 + 50 + 2000
}

test "objects that died during a collection can take a second one to free" {
  var runtime = warmed_up("trigger=70,assist=0")
  _ = runtime.step(0, 100)

  tick = runtime.step(300, 800)
  [first, second] = tick.finished else panic("the step waits for both")
  expect (first.freed, first.stalled, second.freed, second.stalled) == (300, 3000, 300, 2000)
  expect first.ended == second.started
  expect tick.heap == 1000 and tick.lost == Lost { paused: 50, stalled: 5000 }
}

test "a full heap with nothing live costs just the pause, and one live byte costs its scan" {
  (live, stalled) = each((0, 0), (1, 10))
  var runtime = Runtime.new(small, setting.parse("trigger=100"))
  _ = runtime.step(0, 1000)
  expect runtime.step(1000 - live, 1).lost == Lost { paused: 50, stalled }
}

test "a collection that overruns its goal is late, even if it costs no time" {
  machine = Machine { scan_speed: 1 << 30, ceiling: 1 << 30, pause_micros: 0 }
  var runtime = Runtime.new(machine, Setting {})
  [collection] = runtime.step(0, 5 << 20).finished else panic("there is nothing to scan")
  expect collection.is_late() and runtime.lost.total() == 0
}

test "an idle program isn't collected again and again" {
  var runtime = warmed_up("trigger=70,gain=100,margin=100000")
  _ = runtime.step(0, 10)
  for _ in 0..100 { _ = runtime.step(0, 0) }
  expect runtime.ledger.collections_finished == 2 and runtime.ledger.condemned is none
}

// Plays steps of bytes that die and are born. Returns where each collection that ended had started,
// and whether it was timed.
fn starts(timer: StepCount, knobs: Str, steps: [(Size, Size)]) -> List<(Size, Bool)> {
  var runtime = Runtime.new(Machine { ..small, timer }, setting.parse(knobs))
  var finished = List<Collection>()
  for (died, born) in steps { finished.extend(runtime.step(died, born).finished) }
  finished.map(collection => (collection.start_step, collection.is_timed))
}

fn idle(steps: Size) -> List<(Size, Size)> { List.filled(steps, (0, 0)) }

test "the timer collects even an empty heap at each multiple, but not at either end" {
  expect starts(3, "default", idle(9)) == [(3, true), (6, true)]
  expect starts(1, "default", idle(3)) == [(1, true), (2, true)]
  expect starts(each(9, 10), "default", idle(9)) == []
}

test "a collection at a multiple is timed only if the trigger isn't passed" {
  expect starts(2, "trigger=70", [(0, 100), (0, 0), (0, 600)]) == [(2, true)]
  expect starts(2, "trigger=70", [(0, 100), (0, 0), (0, 601)]) == [(2, false)]
}

test "a collection just before a multiple doesn't put the timer back" {
  expect starts(3, "trigger=70", [(0, 700), (700, 0), (0, 1), (0, 0)]) == [(2, false), (3, true)]
}

test "the timer skips a multiple at which a collection is running" {
  // Each takes four steps, so the first ends in step 6, and the second in step 12.
  expect starts(3, "default", [(0, 400)] + idle(13)) == [(3, true), (9, true)]

  // The trigger's is running in step 4, and isn't timed for that.
  expect starts(4, "trigger=70", [(0, 700), (300, 0), (0, 10)] + idle(10))
    == [(2, false), (8, true)]
}

test "a collection that makes room after a timed one isn't timed, even at a multiple" {
  steps: List<(Size, Size)> = [(0, 400), (0, 0), (0, 0), (0, 0), (300, 800)]
  expect starts(2, "assist=0", steps) == [(2, true), (4, false)]
}

test "a timed collection frees what died in its step, and leaves the trigger's position" {
  var runtime = Runtime.new(Machine { ..small, timer: 1 }, setting.parse("trigger=50,gain=100"))
  _ = runtime.step(0, 400)

  tick = runtime.step(300, 20)
  [collection] = tick.finished else panic("100 bytes take one step")
  expect (collection.live, collection.freed, tick.lost) == (100, 300, Lost { paused: 50 })
  expect runtime.pacer.trigger == 550
}
