const mb = 1_000_000

// Returns a pacer whose last collection found 100 MB live, and needed this many MB of runway.
fn taught(knobs: Str, runway: Int, ceiling: Size = 1000 * mb) -> Pacer {
  var pacer = Pacer.new(setting.parse(knobs), ceiling)
  pacer.learn(100 * mb, runway * mb)
  pacer
}

test "the goal grows with the live data, between the least goal and the ceiling" {
  expect Pacer.new(Setting {}, 1000 * mb).goal == 4 << 20
  expect Pacer.new(Setting {}, 1000).goal == 1000
  expect taught("growth=50", 0).goal == 150 * mb
  expect taught("growth=50", 0, ceiling: 120 * mb).goal == 120 * mb
}

test "the gain says how far the trigger moves toward the runway that was needed" {
  expect taught("trigger=80,margin=0,gain=0", 60).trigger == 180 * mb
  expect taught("trigger=80,margin=0,gain=50", 60).trigger == 160 * mb
  expect taught("trigger=80,margin=0,gain=100", 60).trigger == 140 * mb
  expect taught("trigger=20,margin=0,gain=50", 60).trigger == 130 * mb
}

test "the margin adds runway, until a collection starts at once" {
  expect taught("gain=100,margin=50", 60).trigger == 110 * mb
  expect taught("gain=100,margin=100", 60).trigger == 100 * mb
  expect taught("gain=100,margin=0", 5000).trigger == 100 * mb
  expect taught("gain=100", 0, ceiling: 100 * mb).trigger == 100 * mb
}

test "the trigger settles where a steady program needs it" {
  var pacer = taught("trigger=100,gain=30,margin=0", 60)
  for _ in 0..40 { pacer.learn(100 * mb, 60 * mb) }
  expect (pacer.trigger - 140 * mb).abs() < 1000
}

test "a plan moves the goal, and the trigger stays as far along as it had learned to be" {
  var pacer = taught("trigger=80,margin=0,gain=100", 60)
  pacer.plan(10 * mb)
  expect (pacer.trigger, pacer.goal) == (14 * mb, 20 * mb)
  pacer.plan(100 * mb)
  expect pacer == taught("trigger=80,margin=0,gain=100", 60)
}

// A scan of 30 ms with a runway of 400 bytes, so that 100 us fall due with each of the last 300.
fn assist(knobs: Str, scan_left: Micros, runway_left: Size, allocating: Size = 10) -> Micros {
  progress = Progress { scan_time: 30_000, scan_left, runway: 400, runway_left }
  taught(knobs, 0).assist_time(progress, allocating)
}

test "the program makes up what the collector is behind by" {
  expect assist("assist=100", 30_000, 300) == 0
  expect assist("assist=100", 11_000, 100) == 0
  expect assist("assist=100", 11_600, 100) == 300
  expect assist("assist=100", 11_600, 100, allocating: 0) == 0
}

test "at the goal all that's left is due, as far as the setting allows" {
  expect assist("assist=100", 16_000, each(0, 9)) == 7500
  expect assist("assist=75", 16_000, 0) == 3000
  expect assist("assist=0", 16_000, 0) == 0
}

test "a collection is due only past the trigger, even when that's the goal" {
  pacer = taught("gain=0,trigger={each(0, 70, 100)}", 0)
  expect not pacer.is_collection_due(pacer.trigger, 0)
  expect not pacer.is_collection_due(pacer.trigger - 1, 1)
  expect pacer.is_collection_due(pacer.trigger, 1)
  expect pacer.is_collection_due(pacer.trigger + 1, 0)
}
