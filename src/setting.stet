// The knobs of the collector's controller, and their written form, such as lean,gain=100.

pub type WholePercent = Int where 0 <= it <= 100

// Every knob is a percentage.
pub data Setting {
  name: Text = "default",
  growth: Size = 100,          // how far the goal is above the live data
  trigger: WholePercent = 70,  // where a collection starts at first, between live data and the goal
  gain: WholePercent = 50,     // how much of the trigger's error each collection corrects
  margin: Size = 20,           // the runway to leave beyond what the last collection needed
  assist: WholePercent = 50,   // the most of its time that the program gives to scanning
}

pub const presets: List<Setting> = [
  Setting {},
  Setting { name: "fixed", trigger: 90, gain: 0 },
  Setting { name: "eager", trigger: 30, margin: 300 },
  Setting { name: "lean", growth: 30 },
  Setting { name: "roomy", growth: 300 },
  Setting { name: "unaided", assist: 0 },
]

// What --search tries, in order. Each name reads back as its setting.
pub const searched: List<Setting> = grid + presets

const grid: List<Setting> = combinations()

fn combinations() -> List<Setting> {
  var settings = List<Setting>()
  for growth in [25, 50, 100, 150, 200, 400] {
    for margin in [20, 100, 300, 1000] {
      for assist in [0, 10, 25, 50, 90] {
        name = "growth={growth},margin={margin},assist={assist}"
        settings.push(Setting { name, growth, margin, assist })
      }
    }
  }

  settings
}

pub fn Setting.knobs(self) -> Text {
  "growth={@growth},trigger={@trigger},gain={@gain},margin={@margin},assist={@assist}"
}

pub data BadSetting { message: Text }

// Reads changes to knobs, separated by commas. The name of a preset may come first.
pub fn parse(text: Str) -> Setting {
  var setting = Setting {}
  for at, part in text.split(',').list() {
    if part.cut('=') is (knob, some(value)) {
      setting.turn(knob, value)
    } else if at == 0 and presets.first_where(preset => preset.name == part) is some(preset) {
      setting = preset
    } else {
      names = presets.map(preset => preset.name).join(", ")
      fail BadSetting { message: "expected KNOB=PERCENT, or first of all one of {names}" }
    }
  }

  Setting { ..setting, name: text }
}

fn Setting.turn(edit self, knob: Str, value: Str) {
  match knob {
    "growth" => @growth = parse_any_percent(knob, value)
    "trigger" => @trigger = parse_percent(knob, value)
    "gain" => @gain = parse_percent(knob, value)
    "margin" => @margin = parse_any_percent(knob, value)
    "assist" => @assist = parse_percent(knob, value)
    else => fail BadSetting { message: "the knobs are growth, trigger, gain, margin and assist" }
  }
}

fn parse_any_percent(knob: Str, value: Str) -> Size {
  if value.trim_suffix("%").to_int() is some(number) and Size.of(number) is some(percent) {
    return percent
  }

  fail BadSetting { message: "{knob} must be a whole percentage, such as 50" }
}

fn parse_percent(knob: Str, value: Str) -> WholePercent {
  WholePercent.of(parse_any_percent(knob, value))
    else fail BadSetting { message: "{knob} can't be over 100" }
}
