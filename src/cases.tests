// Draws whole inputs for the command, with sizes and speeds that keep the collector busy.
import random

pub data Share { percent: Int, lifetime: Int? }  // in steps, or none for forever
pub data Row { steps: Int, bytes: Int, kind: Int }

pub data Knobs {
  growth: Int,
  trigger: Int,
  gain: Int,
  margin: Int,
  assist: Int,
  is_searched: Bool = false,
  preset: Text? = none,
}

// Times are in microseconds, percents in millionths and the window in steps.
pub data Limits {
  window: Int,
  memory: Int? = none,
  lost: Int? = none,
  delay: Int? = none,
  scanning: Int? = none,
  recovery: Int? = none,
}

pub data Case {
  kinds: List<List<Share>>,
  rows: List<Row>,
  scan_speed: Int,
  ceiling: Int,
  pause: Int,
  burst: Int?,
  settings: List<Knobs>,
  timer: Int?,  // in steps
  limits: Limits? = none,
  searches: Bool = false,
}

fn one_of(edit rng: random.Rng, choices: [Int]) -> Int { choices[rng.below(choices.size)] }

fn draw_kind(edit rng: random.Rng) -> List<Share> {
  kept = one_of(edit rng, [0, 0, 1, 10])
  brief = rng.between(0, 100 - kept)
  var shares: List<Share> = [
    Share { percent: brief, lifetime: rng.between(1, 3) },
    Share { percent: 100 - kept - brief, lifetime: rng.between(1, 12) },
    Share { percent: kept, lifetime: none },
  ]

  rng.shuffle(edit shares)
  shares
}

fn draw_knobs(edit rng: random.Rng) -> Knobs {
  Knobs {
    growth: one_of(edit rng, [0, 30, 100, 300]),
    trigger: one_of(edit rng, [0, 30, 70, 100]),
    gain: one_of(edit rng, [0, 33, 50, 100]),
    margin: one_of(edit rng, [0, 20, 300]),
    assist: one_of(edit rng, [0, 10, 50, 100]),
  }
}

pub fn draw(seed: u32) -> Case {
  var rng = random.new(seed)

  // Every percent of a multiple of 100 is whole. With the small unit the goal is the ceiling and
  // ties are common, and with the large one the goal moves.
  unit = one_of(edit rng, [100, 700_100])
  kinds = List.filled_by(2, _ => draw_kind(edit rng))
  rows = List.filled_by(rng.between(1, 10), _ => {
    steps = rng.between(1, 20)
    units = steps * one_of(edit rng, [0, 1, 1, 1, 2, 5]) + one_of(edit rng, [0, 0, 1])
    Row { steps, bytes: units * unit, kind: rng.below(kinds.size) }
  })

  Case {
    kinds,
    rows,
    scan_speed: unit * one_of(edit rng, [300, 1000, 2500, 7001]),
    ceiling: unit * rng.between(8, 60),
    pause: one_of(edit rng, [0, 70, 1500]),
    burst: if rng.chance(0.3) { unit * one_of(edit rng, [1000, 2000]) } else { none },
    settings: List.filled_by(rng.between(1, 3), _ => draw_knobs(edit rng)),
    timer: if rng.chance(0.5) { one_of(edit rng, [1, 2, 5, 7, 20, 50]) } else { none },
  }
}

pub fn Knobs.name(self) -> Text {
  if @preset is some(name) { return name }
  if @is_searched { "growth={@growth},margin={@margin},assist={@assist}" } else { @in_full() }
}

pub fn Knobs.in_full(self) -> Text {
  "growth={@growth},trigger={@trigger},gain={@gain},margin={@margin},assist={@assist}"
}

pub fn Case.trace_csv(self) -> Text {
  "duration,bytes,kind\n" + @rows.map(row => "{row.steps}ms,{row.bytes},k{row.kind}\n").join("")
}

pub fn Case.lifetimes_csv(self) -> Text {
  var text = "kind,percent,lifetime\n"
  for kind, shares in @kinds {
    for share in shares {
      lifetime: Text = if share.lifetime is some(steps) { "{steps}ms" } else { "forever" }
      text += "k{kind},{share.percent},{lifetime}\n"
    }
  }

  text
}

pub fn Case.arguments(self) -> Text {
  var text = "trace lifetimes --scan {@scan_speed} --ceiling {@ceiling} --pause {@pause}us"
  if @burst is some(rate) { text += " --burst {rate}" }
  if @timer is some(period) { text += " --every {period}ms" }
  for knobs in @settings { text += " --try {knobs.name()}" }
  if @limits is some(limits) { text += limits.arguments() }
  if @searches { text += " --search" }
  text
}

fn percent_text(millionths: Int) -> Text {
  "{millionths / 10_000}.{(millionths % 10_000).zero_pad(4)}"
}

fn Limits.arguments(self) -> Text {
  var text = ""
  if @window != 100 { text += " --window {@window}ms" }
  if @memory is some(bytes) { text += " --budget memory={bytes}" }
  if @lost is some(part) { text += " --budget lost={percent_text(part)}%" }
  if @delay is some(time) { text += " --budget delay={time}us" }
  if @scanning is some(part) { text += " --budget scanning={percent_text(part)}" }
  if @recovery is some(time) { text += " --budget recovery={time}us" }
  text
}
