import ./fixtures { mistake }

test "a setting changes the default, or the preset that it starts with" {
  expect parse("fixed") == Setting { name: "fixed", trigger: 90, gain: 0 }
  expect parse("lean,gain=100%") == Setting { name: "lean,gain=100%", growth: 30, gain: 100 }

  name = "growth=500,trigger=2,gain=3,margin=400,assist=5"
  expect parse(name) == Setting { name, growth: 500, trigger: 2, gain: 3, margin: 400, assist: 5 }
}

test "a mistake says what is allowed" {
  expect mistake(() => parse(each("", "fast", "gain=1,lean", "lean,")))
    .starts_with("expected KNOB=PERCENT")
  expect mistake(() => parse("speed=3")) == "the knobs are growth, trigger, gain, margin and assist"
  expect mistake(() => parse("growth={each("", "-1", "1.5")}"))
    == "growth must be a whole percentage, such as 50"
  expect mistake(() => parse("assist=101")) == "assist can't be over 100"
}

test "a setting's knobs read back as they are written" (setting: Setting) {
  expect parse(setting.knobs()) == Setting { ..setting, name: setting.knobs() }
}

test "the search has 120 settings in order and then the presets, and each can be run alone by its name" {
  expect grid.size == 120 and Set.of(grid.map(each => each.name)).size == 120
  expect grid.map(each => (each.growth, each.margin, each.assist)).is_sorted()
  expect searched[..120] == grid and searched[120..] == presets
  for tried in searched { expect parse(tried.name) == tried }
}
