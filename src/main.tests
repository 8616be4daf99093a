// Runs the real main on a simulated machine. The tests that use these helpers are in end_to_end/,
// with a file for each subject.
import server/scenarios { CommandResult, run_command, write_file }
import ./cases { Case }
import ./fixtures
import ./model
import ./model_budget
import ./model_views

// The collector scans 100 bytes a step, so the cache takes four steps. The first collection starts
// on the third step, two steps before the heap is full.
pub const trace_csv = "duration,bytes,kind\n1ms,400,cache\n1ms,300,scratch\n3ms,450,scratch\n"
pub const small = "trace lifetimes --scan 100kB --ceiling 1000 --pause 50us"

// Runs a scene on the small trace above, and the fixtures' lifetimes.
pub fn with_tool(scene: fn()) {
  files = [("trace", trace_csv.bytes), ("lifetimes", fixtures.lifetimes_csv.bytes)]
  scenarios.run(main, autostart: false, files: files, scene)
}

// Runs a scene on the two files of a drawn case.
pub fn with_case(case: Case, scene: fn()) {
  with_tool(() => {
    write_file("trace", case.trace_csv())
    write_file("lifetimes", case.lifetimes_csv())
    scene()
  })
}

// Runs the command on these rows of the two files, and compares all that it prints.
pub fn expect_report(
  trace_rows: Str,
  lifetime_rows: Str,
  options: Str,
  expected: Str,
  exit_code: u8 = 0,
) {
  with_tool(() => {
    write_file("trace", "duration,bytes,kind\n{trace_rows}")
    write_file("lifetimes", "kind,percent,lifetime\n{lifetime_rows}")
    expect run_command("trace lifetimes {options}") == CommandResult { exit_code, stdout: expected }
  })
}

// How the command ends if its input is bad.
pub fn refused_with(message: Str) -> CommandResult {
  CommandResult { exit_code: 2, stderr: "gcpace: {message}\n" }
}

// Returns the end of the first line that has this in its first column.
pub fn last_cell(report: Str, first_cell: Str) -> Text {
  line = report.lines().first_where(line => line.starts_with("{first_cell}  "))
    else panic("the report has no such line")
  cell = line.split_text("  ").last() else panic("a line has a cell")
  cell.trim()
}

test "a bad budget or window is refused, and so is a window or a search with no budget"
    with scenarios {
  bad_window = refused_with("--window: must be whole milliseconds from 1ms to 60s (see --help)")
  with_tool(() => {
    expect run_command("{small} --budget=")
      == refused_with("--budget: expected LIMIT=VALUE, as in lost=2%,delay=40ms")
    expect run_command("{small} --budget lost=1 --budget lost=1")
      == refused_with("--budget: lost is given twice")
    expect run_command("{small} --window 100ms")
      == refused_with("--window needs --budget (see --help)")
    expect run_command("{small} --search") == refused_with("--search needs --budget (see --help)")
    for window in ["0", "999us", "1.5ms", "60001ms"] {
      expect run_command("{small} --budget lost=1 --window {window}") == bad_window
    }

    for window in ["-1ms", "100", "1.0000001ms"] {
      expect run_command("{small} --budget lost=1 --window={window}") == refused_with(
        "--window has to be a length of time, such as 250ms, 30s or 1h30m (see --help)"
      )
    }
  })
}

test "a timer is refused unless it's whole milliseconds, and at least one" with scenarios {
  with_tool(() => {
    for period in ["0", "0s", "999us", "1500us", "1.5ms"] {
      expect run_command("{small} --every {period}")
        == refused_with("--every: must be whole milliseconds, and at least 1ms (see --help)")
    }

    for period in ["", "-1ms", "100", "1.0000001ms", "forever"] {
      expect run_command("{small} --every={period}") == refused_with(
        "--every has to be a length of time, such as 250ms, 30s or 1h30m (see --help)"
      )
    }
  })
}

test "the help names every preset" with scenarios {
  with_tool(() => {
    help = run_command("--help").stdout
    expect setting.presets.all(preset => help.contains(" {preset.name}"))
  })
}

test "the help names every limit, and describes the options for a budget" with scenarios {
  with_tool(() => {
    help = run_command("--help").stdout
    expect budget.Limit.all.all(limit => help.contains(" {limit.name}="))
    expect help.contains("the memory limit")
    for (option, word) in [
      ("--budget", "afford"),
      ("--window", "100ms"),
      ("--search", "120"),
      ("--search", "presets"),
    ] {
      expect help.lines().any(line => line.starts_with("  {option} ") and line.contains(word))
    }
  })
}

test "the help describes the timer" with scenarios {
  with_tool(() => {
    lines = run_command("--help").stdout.lines()
    expect lines.any(line => line.starts_with("  --every TIME ") and line.contains("each multiple"))
  })
}

// Runs the command on a drawn case, and compares all that it prints.
fn expect_view(case: Case, view: View, wanted: CommandResult) {
  with_case(case, () => {
    expect run_command("{case.arguments()} --view {view.name}") == wanted
  })
}

test "every step matches the slow model" (seed: u32) with scenarios {
  case = cases.draw(seed)
  if model.fits(case) {
    expect_view(case, :steps, CommandResult { stdout: model_views.steps(case) })
  }
}

test "the list of collections, and each recovery, match the slow model" (seed: u32) with scenarios {
  case = cases.draw(seed)
  if model.fits(case) {
    expect_view(case, :collections, CommandResult { stdout: model_views.collections(case) })
  }
}

test "the verdict, scores, winners and chart match the slow model" (seed: u32) with scenarios {
  case = cases.draw(seed)
  stdout = model_views.summary(case)
  if model.fits(case) {
    expect_view(case, :summary, CommandResult { stdout })
  } else {
    expect_view(case, View.all[seed % 3], CommandResult { exit_code: 1, stdout })
  }
}

// This doesn't use the rule for the caution. It looks at how much each collection left unscanned.
test "a summary warns if any scan misses over a tenth of the most live data" (seed: u32)
    with scenarios {
  case = cases.draw(seed)
  if not model.fits(case) { return }
  live = model.live_by_step(case)
  cycles = case.settings.flat_map(knobs => model.play(case, knobs).cycles)
  missed = cycles.map(cycle => live[cycle.start_step] - cycle.live).max() else 0
  with_case(case, () => {
    if live.all(bytes => missed * 10 > bytes) {
      expect run_command(case.arguments()).stdout.contains("\nCaution  ")
    }
  })
}

test "each setting's misses, and the choice, match the slow model" (seed: u32) with scenarios {
  case = model_budget.draw(seed)
  wanted = CommandResult {
    exit_code: model_views.exit_code(case),
    stdout: model_views.summary(case),
  }

  expect_view(case, :summary, wanted)
}

test "a budget changes no step or collection" (seed: u32) with scenarios {
  case = model_budget.draw(seed)
  if model.fits(case) {
    exit_code = model_views.exit_code(case)
    expect_view(case, :steps, CommandResult { exit_code, stdout: model_views.steps(case) })
    expect_view(case, :collections, CommandResult {
      exit_code,
      stdout: model_views.collections(case),
    })
  }
}

test "each view of a search matches the slow model" (seed: u32) with scenarios {
  set_time_limit(120s)
  case = model_budget.draw_search(seed)
  shown = model_budget.shown(case)
  exit_code = model_views.exit_code(shown)
  expect_view(case, :summary, CommandResult { exit_code, stdout: model_views.summary(shown) })
  if model.fits(case) {
    expect_view(case, :steps, CommandResult { exit_code, stdout: model_views.steps(shown) })
    expect_view(case, :collections, CommandResult {
      exit_code,
      stdout: model_views.collections(shown),
    })
  }
}

// Returns the ceiling and the setting that a summary advises.
fn advised(report: Str, ceiling: Int) -> (Int, Text)? {
  for line in report.lines() {
    match line.words().list() {
      ["Choose", name] => return (ceiling, name)
      ["With", "--ceiling", bytes, _, _, "choose", name] =>
        return (bytes.to_int() else panic("it's in bytes"), name)
      else => {}
    }
  }

  none
}

test "a setting that a search names meets the budget when it's run alone" (seed: u32)
    with scenarios {
  set_time_limit(120s)
  case = model_budget.draw_search(seed)
  with_case(case, () => {
    if advised(run_command(case.arguments()).stdout, case.ceiling) is some((ceiling, name)) {
      alone = Case { ..case, ceiling, settings: [], searches: false }
      result = run_command("{alone.arguments()} --try {name}")
      expect result.exit_code == 0 and result.stdout.contains("  -\n\nChoose {name}\n")
    }
  })
}

// This asks the command itself, and knows nothing of what a search tries.
test "a search never gives up on a budget that a preset meets, here or at the memory limit" (
  seed: u32,
) with scenarios {
  set_time_limit(120s)
  case = model_budget.draw_search(seed)
  presets = Case { ..case, settings: [], searches: false }
  with_case(case, () => {
    if run_command(presets.arguments()).exit_code == 0 {
      expect run_command("{case.arguments()} --view {View.all[seed % 3].name}").exit_code == 0
    }

    if case.limits?.memory is some(ceiling)
        and ceiling < case.ceiling
        and run_command(Case { ..presets, ceiling }.arguments()).exit_code == 0 {
      report = run_command(case.arguments()).stdout
      expect advised(report, case.ceiling) is some((named, _)) and named <= case.ceiling
    }
  })
}

// Sizes of every magnitude, up to the largest that is accepted.
type Power = Int where 0 <= it <= 56

test "each view prints for extreme sizes, speeds and settings" (
  kept: Power,
  scan: Power,
  ceiling: Power,
  pause_hours: u16,
  knobs: Setting,
  view: View,
  has_timer: Bool,
) with scenarios {
  // Half of the bytes stay, and a quarter come on each of two steps and die at once.
  half = (1 << kept) / 2
  quarter = half / 2
  command = "trace lifetimes --scan {1 << scan} --ceiling {1 << ceiling} --pause {pause_hours}h "
    + "--try {knobs.knobs()} --try default --view {view.name}"
    + if has_timer { " --every 1ms" } else { "" }
  with_tool(() => {
    write_file("trace", "duration,bytes,kind\n1ms,{half},cache\n2ms,{quarter * 2},scratch\n")
    result = run_command(command)
    is_hopeless = half + quarter > 1 << ceiling
    expect result.stderr == "" and result.exit_code == if is_hopeless { 1 } else { 0 }
    expect result.stdout.contains("No tuning can help") == is_hopeless
  })
}

test "a search ends, and says what it found, for extreme sizes, speeds and limits" (
  kept: Power,
  scan: Power,
  pause_hours: u16,
  limit: Power,
  has_timer: Bool,
) with scenarios {
  half = (1 << kept) / 2
  most = 1 << limit
  percent = "{most / 10_000}.{(most % 10_000).zero_pad(4)}"
  command = "trace lifetimes --scan {1 << scan} --ceiling {max(half + half / 2, 1)} --pause {pause_hours}h "
    + "--budget memory={most},lost={percent},delay={most}us,scanning={percent} --search"
    + if has_timer { " --every 1ms" } else { "" }
  with_tool(() => {
    write_file("trace", "duration,bytes,kind\n1ms,{half},cache\n2ms,{half / 2 * 2},scratch\n")
    result = run_command(command)
    is_unmet = result.stdout.contains("\nNo setting tried meets the budget.\n")
    expect result.stderr == "" and result.exit_code == if is_unmet { 4 } else { 0 }
    expect result.stdout.contains("\nChoose ") != is_unmet
  })
}

test "bad input is refused, with its place" with scenarios {
  with_tool(() => {
    expect run_command("x lifetimes --scan 1 --ceiling 1")
      == refused_with("x: no such file or folder")
    expect run_command("lifetimes trace --scan 1 --ceiling 1")
      == refused_with("trace: line 2: percent: there's no column with this name")
    expect run_command("{small} --try gain=101")
      == refused_with("--try gain=101: gain can't be over 100")

    write_file("trace", "duration,bytes,kind\n1s,1,other\n")
    expect run_command(small)
      == refused_with(`trace: line 2: kind: no lifetimes are given for "other"`)
  })
}

// Just past the limit that a message names, a time is refused, and up to it, it's read.
test "each time in the files may be as long as its refusal says" with scenarios {
  hours = 292 * 8766
  too_long = "{each(hours + 8766, hours * 1000, Int.max_value())}h"
  with_tool(() => {
    (duration, lifetime) = each((too_long, "1s"), ("1s", too_long))
    write_file("trace", "duration,bytes,kind\n{duration},1,a\n")
    write_file("lifetimes", "kind,percent,lifetime\na,100,{lifetime}\n")
    result = run_command(small)
    expect result.exit_code == 2 and result.stderr.contains(" 292 years")
  })

  mixes = lifetimes.read("kind,percent,lifetime\na,100,{hours}h\n")
  expect workload.read("duration,bytes,kind\n{hours}h,1,a\n", mixes).steps == hours * 3_600_000
}

test "a machine that can't run anything is refused" with scenarios {
  with_tool(() => {
    expect run_command("trace lifetimes --scan 0 --ceiling 1")
      == refused_with("--scan: must be at least one byte (see --help)")
    expect run_command("trace lifetimes --scan 1 --ceiling 0")
      == refused_with("--ceiling: must be at least one byte (see --help)")
    expect run_command("trace lifetimes --scan 1 --ceiling 1 --pause=-1s") == refused_with(
      "--pause has to be a length of time, such as 250ms, 30s or 1h30m (see --help)"
    )
  })
}
