// gcpace TRACE LIFETIMES --scan SIZE --ceiling SIZE
//
// Reads the command line and the two files, and prints a report. No other module uses a port.
import cli
import io
import system
import ./advice { Findings, Search }
import ./budget { Budget }
import ./bursts
import ./comparison { Scenario }
import ./demand
import ./details
import ./lifetimes
import ./population { StepCount }
import ./runtime { Machine }
import ./setting { Setting }
import ./summary
import ./units { ByteSize }
import ./workload { Workload }

type PositiveSize = ByteSize where it.bytes >= 1, "must be at least one byte"
type Pause = Duration where it >= 0s, "can't be negative"

type Window = Duration
  where 1ms <= it <= 60s and it.micros() % 1000 == 0, "must be whole milliseconds from 1ms to 60s"

type Period = Duration
  where it >= 1ms and it.micros() % 1000 == 0, "must be whole milliseconds, and at least 1ms"

pub type View = summary | collections | steps

// Compares settings of a concurrent garbage collector on a trace of allocations.
//
// A SETTING is a preset, changes to knobs in percent, or both, as in lean,gain=100.
// Presets: default, fixed, eager, lean, roomy and unaided. Without --try, all are compared.
// Knobs: growth, trigger, gain, margin and assist.
//
// LIMITS are any of memory=SIZE, lost=PERCENT, delay=TIME, scanning=PERCENT and recovery=TIME.
// Of the settings that meet them all, the one with the least peak memory is chosen.
// If none does, the exit code is 4. The summary of a search then tries other ceilings:
// the memory limit, if that's lower and the live data fits in it, and then higher ones.
data Options {
  trace: cli.File,  // CSV with the columns duration, bytes and kind
  lifetimes: cli.File,  // CSV with the columns kind, percent and lifetime
  scan: PositiveSize,  // how much the collector scans in a second, such as 500MiB
  ceiling: PositiveSize,  // the most memory that the heap may take
  pause: Pause = 100us,  // how long a collection's start stops the program, in whole microseconds
  period: Period?,  // also start a collection at each multiple of this, in whole milliseconds
  settings: List<Text>,  // a setting to compare, such as lean or growth=50,gain=100
  burst: ByteSize?,  // a burst allocates more than this in a second (twice the median by default)
  view: View = :summary,  // what to print
  limits: List<Text>,  // what you can afford, such as lost=2%,delay=40ms
  window: Window?,  // delay is the most time lost in this much work (100ms by default)
  search: Bool,  // also try 120 combinations of growth, margin and assist, and then the presets
}
  where window is none or not limits.is_empty(), "--window needs --budget",
    not search or not limits.is_empty(), "--search needs --budget"

Options is cli.Cli {
  trace as "TRACE",
  lifetimes as "LIFETIMES",
  scan as "--scan SIZE",
  ceiling as "--ceiling SIZE",
  pause as "--pause TIME",
  period as "--every TIME",
  settings as "--try SETTING",
  burst as "--burst SIZE",
  view as "--view",
  limits as "--budget LIMITS",
  window as "--window TIME"
}

// The ways that a run can fail. Each one holds the message for the user.
type Failure = bad_input(Text) | write_failed(Text)

fn read_settings(texts: [Text]) -> List<Setting> {
  claim if succeeds and not texts.is_empty() { result.map(each => each.name) == texts }

  if texts.is_empty() { return setting.presets }
  texts.map(text => {
    setting.parse(text) catch e { fail Failure.bad_input("--try {text}: {e.message}") }
  })
}

fn read_budget(options: Options) -> Budget? {
  if options.limits.is_empty() { return none }
  var given = budget.parse(options.limits) catch e {
    fail Failure.bad_input("--budget: {e.message}")
  }

  if options.window is some(length) { given.window = length.ms() }
  given
}

// Only the summary can say what another ceiling would do.
fn search_of(options: Options) -> Search {
  if not options.search { return :off }
  if options.view is :summary { :settings_and_ceilings } else { :settings }
}

fn read_text(file: cli.File) -> Text {
  io.read_text(file.path()) catch e { fail Failure.bad_input(e.unquoted()) }
}

fn read_workload(options: Options) -> Workload {
  trace_text = read_text(options.trace)
  lifetimes_text = read_text(options.lifetimes)
  mixes = lifetimes.read(lifetimes_text) catch e {
    fail Failure.bad_input("{options.lifetimes}: {e.message}")
  }

  workload.read(trace_text, mixes) catch e {
    fail Failure.bad_input("{options.trace}: {e.message}")
  }
}

fn read_scenario(options: Options) -> Scenario {
  workload = read_workload(options)
  machine = Machine {
    scan_speed: options.scan.bytes,
    ceiling: options.ceiling.bytes,
    pause_micros: options.pause.micros(),
    timer: options.period.map(period => StepCount(period.ms())),
  }

  threshold = if options.burst is some(size) {
    bursts.per_second(size.bytes)
  } else {
    bursts.usual_threshold(workload)
  }

  Scenario { bursts: bursts.find(workload, threshold), workload, machine }
}

// All of standard output goes through here, so that none is lost in silence.
fn with_output(fill: fn(fn([u8]) fails io.Error) fails io.Error) {
  io.with_stdout(fill) catch e {
    fail Failure.write_failed("the output is incomplete: {e.text()}")
  }
}

fn print_view(view: View, scenario: Scenario, findings: Findings, print: fn([u8]) fails io.Error) {
  // If no tuning can help, there are no runs to look into, and the summary says why.
  :scored(scores) =
    findings.comparison.verdict else return print(summary.report(scenario, findings))
  match view {
    :summary => print(summary.report(scenario, findings))
    :collections => details.collections(scenario, scores, print)
    :steps => details.steps(scenario, scores, print)
  }
}

// Returns the exit code.
fn run(options: Options) -> u8 {
  // It's 1 just when the live data of the trace that was read exceeds the ceiling that was given.
  claim if succeeds {
    any read_workload(_) returned workload {
      (result == 1) == (demand.most_live(workload.phases, workload.steps) > options.ceiling.bytes)
    }
  }

  // Otherwise it's 4 if there's a budget and no choice, and else 0.
  claim if succeeds and result != 1 {
    any advice.study(_, _, _, _) returned findings {
      result
        == if not options.limits.is_empty() and findings.advice?.choice is none { 4 } else { 0 }
    }
  }

  // What's compared is the trace, the machine, the settings and the budget that were given.
  claim before advice.study(scenario, settings, wanted, search) {
    read_workload(_) returned scenario.workload
      and read_settings(options.settings) returned settings
      and read_budget(_) returned wanted
      and (search is not :off) == options.search
      and scenario.machine.scan_speed == options.scan.bytes
      and scenario.machine.ceiling == options.ceiling.bytes
      and scenario.machine.pause_micros == options.pause.micros()
      and scenario.machine.timer == options.period.map(period => period.ms())
  }

  // The view that was asked for is given those findings.
  claim before print_view(view, scenario, findings, _) {
    view == options.view and advice.study(scenario, _, _, _) returned findings
  }

  settings = read_settings(options.settings)
  wanted = read_budget(options)
  scenario = read_scenario(options)
  findings = advice.study(scenario, settings, wanted, search_of(options))
  with_output(print => print_view(options.view, scenario, findings, print))

  if findings.comparison.verdict is :no_tuning_helps(_) { return 1 }
  if findings.advice is some(advised) and advised.choice is none { 4 } else { 0 }
}

// Returns the exit code.
fn run_command_line() -> u8 {
  options = cli.read<Options>("gcpace", prints_help: false) catch e {
    if e.reason is not :help { return cli.report(e) }
    with_output(print => for line in e.help { print("{line}\n") })
    return 0
  }

  run(options)
}

// Prints the message on standard error, with any control characters escaped, and returns the code.
fn report_error(exit_code: u8, message: Str) -> u8 {
  io.report(exit_code, "gcpace: {system.unquoted_line(message)}")
}

fn main() -> u8 {
  run_command_line() catch failure {
    match failure {
      :bad_input(message) => report_error(2, message)
      :write_failed(message) => report_error(3, message)
    }
  }
}
