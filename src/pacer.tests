const mb = 1_000_000

// Returns a pacer whose last collection found 100 MB live, and needed this many MB of runway.
fn taught(knobs: Str, runway: Int, ceiling: Size = 1000 * mb) -> Pacer {
  var pacer = Pacer.new(setting.parse(knobs), ceiling)
  pacer.learn(100 * mb, runway * mb)
  pacer
}

test "the goal grows with the live data, between the least goal and the ceiling" {
  expect Pacer.new(Setting {}, 1000 * mb).goal == 4 << 20
  expect Pacer.new(Setting {}, 1000).goal == 1000
  expect taught("growth=50", 0).goal == 150 * mb
  expect taught("growth=50", 0, ceiling: 120 * mb).goal == 120 * mb
}

test "the gain says how far the trigger moves toward the runway that was needed" {
  expect taught("trigger=80,margin=0,gain=0", 60).trigger == 180 * mb
  expect taught("trigger=80,margin=0,gain=50", 60).trigger == 160 * mb
  expect taught("trigger=80,margin=0,gain=100", 60).trigger == 140 * mb
  expect taught("trigger=20,margin=0,gain=50", 60).trigger == 130 * mb
}

test "the margin adds runway, until a collection starts at once" {
  expect taught("gain=100,margin=50", 60).trigger == 110 * mb
  expect taught("gain=100,margin=100", 60).trigger == 100 * mb
  expect taught("gain=100,margin=0", 5000).trigger == 100 * mb
  expect taught("gain=100", 0, ceiling: 100 * mb).trigger == 100 * mb
}

test "the trigger settles where a steady program needs it" {
  var pacer = taught("trigger=100,gain=30,margin=0", 60)
  for _ in 0..40 { pacer.learn(100 * mb, 60 * mb) }
  expect (pacer.trigger - 140 * mb).abs() < 1000
}

test "the program makes up what the collector can't scan before the goal" {
  // At 1 MB a step, the goal of 200 MB is ten steps away.
  pacer = taught("assist=100", 0)
  expect pacer.assist_time(10_000, 190 * mb, mb) == 0
  expect pacer.assist_time(16_000, 190 * mb, mb) == 300
  expect pacer.assist_time(16_000, 190 * mb, 0) == 0

  // Past the goal, all that's left is due at once.
  expect pacer.assist_time(16_000, 210 * mb, mb) == 7500
  expect taught("assist=75", 0).assist_time(16_000, 210 * mb, mb) == 3000
  expect taught("assist=0", 0).assist_time(16_000, 210 * mb, mb) == 0
}
