// What a user can afford, written as in lost=2%,delay=40ms, and which setting to choose for it.
import cli
import ./population { StepCount }
import ./setting { Setting }
import ./units { ByteSize, Micros, Percent, hundred_percent }

const size_form = "a size such as 4096, 500kB or 64MiB, up to 64PiB"
const percent_form = "a percentage from 0 up, with at most four decimal places, such as 2.5%"
const time_form = "a time from 0 up, in whole microseconds, such as 40ms"

// In the order that reports list them.
pub table Limit | form: Str {
  memory        | size_form
  lost          | percent_form
  delay         | time_form
  scanning      | percent_form
  recovery      | time_form
}

pub data Budget {
  memory: Size? = none,
  lost: Percent? = none,
  delay: Micros? = none,
  scanning: Percent? = none,
  recovery: Micros? = none,
  window: StepCount = 100,  // the steps that delay is measured over
}

// A time, as a part of a longer or shorter one.
pub data Ratio { time: Micros, whole: Micros } where time >= 0 and whole > 0

spec fn Ratio.is_within(self, limit: Percent) -> Bool {
  @time * hundred_percent.units <= limit.units * @whole
}

// A limit is a whole number of millionths, so rounding up to one doesn't change the answer. It
// keeps the product of a huge limit and a huge time from overflowing.
fn Ratio.exceeds(self, limit: Percent) -> Bool {
  claim result == not @is_within(limit)

  millionths =
    @time.mul_div(hundred_percent.units, @whole, :ceiling) else panic("a ratio's millionths fit")
  millionths > limit.units
}

// The exact figures that a setting is judged by.
pub data Trial {
  setting: Setting,
  memory: Size,
  lost: Ratio,  // of the elapsed time
  delay: Micros,
  scanning: Ratio,    // of the useful work
  recovery: Micros?,  // the slowest, which is 0 if there are no bursts, or none if any has none
}

// Every figure that has a limit is at most that.
pub spec fn Budget.is_met_by(self, trial: Trial) -> Bool {
  (if @memory is some(most) { trial.memory <= most })
    and (if @lost is some(most) { trial.lost.is_within(most) })
    and (if @delay is some(most) { trial.delay <= most })
    and (if @scanning is some(most) { trial.scanning.is_within(most) })
    and (if @recovery is some(most) { trial.recovery is some(time) and time <= most })
}

// The trial at this position meets the budget. Any other that does has more memory, or as much and
// more lost time, or as much of both and comes later.
pub spec fn Budget.is_choice(self, trials: [Trial], at: Int) -> Bool {
  0 <= at < trials.size and @is_met_by(trials[at]) and every other in 0..trials.size {
    if @is_met_by(trials[other]) {
      (trials[at].memory, trials[at].lost.time, at)
        <= (trials[other].memory, trials[other].lost.time, other)
    }
  }
}

pub spec fn Budget.is_met_by_none(self, trials: [Trial]) -> Bool {
  every trial in trials { not @is_met_by(trial) }
}

fn Budget.is_missed(self, limit: Limit, trial: Trial) -> Bool {
  match limit {
    :memory => @memory is some(most) and trial.memory > most
    :lost => @lost is some(most) and trial.lost.exceeds(most)
    :delay => @delay is some(most) and trial.delay > most
    :scanning => @scanning is some(most) and trial.scanning.exceeds(most)
    :recovery => @recovery is some(most) and not (trial.recovery is some(time) and time <= most)
  }
}

pub fn Budget.misses(self, trial: Trial) -> List<Limit> {
  claim result.is_empty() == @is_met_by(trial)

  Limit.all.filter(limit => @is_missed(limit, trial))
}

fn Trial.is_cheaper_than(self, other: Trial) -> Bool {
  @memory < other.memory or (@memory == other.memory and @lost.time < other.lost.time)
}

// Returns the position of the choice, or none if every trial misses a limit.
pub fn Budget.choose(self, trials: [Trial]) -> Size? {
  claim if result is some(at) { @is_choice(trials, at) } else { @is_met_by_none(trials) }

  var choice: Size? = none
  for at, trial in trials {
    if not @misses(trial).is_empty() { continue }
    if choice is some(best) and not trial.is_cheaper_than(trials[best]) { continue }
    choice = at
  }

  choice
}

pub data BadBudget { message: Text }

// Reads limits that are separated by commas, from each of the texts.
pub fn parse(texts: [Text]) -> Budget {
  var budget = Budget {}, given = List<Limit>()
  for text in texts {
    for part in text.split(',') {
      (name, some(value)) = part.cut('=')
        else fail BadBudget { message: "expected LIMIT=VALUE, as in lost=2%,delay=40ms" }
      limit = Limit.from_name(name)
        else fail BadBudget { message: "the limits are memory, lost, delay, scanning and recovery" }
      if given.has(limit) { fail BadBudget { message: "{name} is given twice" } }
      given.push(limit)
      budget = budget.with_limit(limit, value)
        else fail BadBudget { message: "{name} must be {limit.form}" }
    }
  }

  budget
}

fn Budget.with_limit(self, limit: Limit, value: Str) -> Budget? {
  match limit {
    :memory => Budget { ..self, memory: (try ByteSize.read(value)).bytes }
    :lost => Budget { ..self, lost: try parse_percent(value) }
    :delay => Budget { ..self, delay: try parse_time(value) }
    :scanning => Budget { ..self, scanning: try parse_percent(value) }
    :recovery => Budget { ..self, recovery: try parse_time(value) }
  }
}

fn parse_percent(text: Str) -> Percent? {
  percent = try Percent.read(text.trim_suffix("%"))
  if percent < 0 { none } else { percent }
}

data TimeOption { time: Duration }
TimeOption is cli.Cli

// A time is read as an option, so that it's written just as for --pause. time.parse_duration would
// also take a fraction of a microsecond.
fn parse_time(text: Str) -> Micros? {
  option = cli.parse<TimeOption>("gcpace", ["--time={text}"]) catch _ { return none }
  if option.time < 0s { none } else { option.time.micros() }
}
