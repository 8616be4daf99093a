// Runs the real main on a simulated machine. The tests that use these helpers are in end_to_end/,
// with a file for each subject.
import server/scenarios { CommandResult, run_command, start_command, write_file }
import ./cases { Case }
import ./fixtures
import ./model
import ./model_budget
import ./model_views
import ./end_to_end/inputs { calm_after_burst }

// The collector scans 100 bytes a step, so the cache takes four steps. The first collection starts
// on the third step, two steps before the heap is full.
pub const trace_csv = "duration,bytes,kind\n1ms,400,cache\n1ms,300,scratch\n3ms,450,scratch\n"
pub const small = "trace lifetimes --scan 100kB --ceiling 1000 --pause 50us"

// Runs a scene on the small trace above, and the fixtures' lifetimes.
pub fn with_tool(scene: fn()) {
  files = [("trace", trace_csv.bytes), ("lifetimes", fixtures.lifetimes_csv.bytes)]
  scenarios.run(main, autostart: false, files: files, scene)
}

// Runs a scene on the two files of a drawn case.
pub fn with_case(case: Case, scene: fn()) {
  with_tool(() => {
    write_file("trace", case.trace_csv())
    write_file("lifetimes", case.lifetimes_csv())
    scene()
  })
}

// Runs the command on these rows of the two files, and compares all that it prints.
pub fn expect_report(
  trace_rows: Str,
  lifetime_rows: Str,
  options: Str,
  expected: Str,
  exit_code: u8 = 0,
) {
  with_tool(() => {
    write_file("trace", "duration,bytes,kind\n{trace_rows}")
    write_file("lifetimes", "kind,percent,lifetime\n{lifetime_rows}")
    expect run_command("trace lifetimes {options}") == CommandResult { exit_code, stdout: expected }
  })
}

// How the command ends if its input is bad.
pub fn refused_with(message: Str) -> CommandResult {
  CommandResult { exit_code: 2, stderr: "gcpace: {message}\n" }
}

// Returns the end of the first line that has this in its first column.
pub fn last_cell(report: Str, first_cell: Str) -> Text {
  line = report.lines().first_where(line => line.starts_with("{first_cell}  "))
    else panic("the report has no such line")
  cell = line.split_text("  ").last() else panic("a line has a cell")
  cell.trim()
}

test "two settings are compared, with figures worked out by hand" with scenarios {
  expected = """
    Trace    0.005 s of work, 1.1 KiB allocated, at most 700 B live
    Machine  1000 B ceiling, scans 97.7 KiB/s, pauses 50 us for each collection
    Bursts   0.000 s to 0.001 s
    Caution  one step allocates up to 400 B, so live data and scans may be off by that much

    Setting  Peak memory       Lost time  Stalled  Longest pause    Late  Recovery
    default       1000 B  1.3 ms (20.2%)        0         833 us  2 of 2     never
    unaided       1000 B  2.1 ms (29.1%)   2.0 ms         2.0 ms  1 of 1     never

    Least memory      all alike
    Least lost time   default
    Fastest recovery  none recovered before the trace ended

                0 0.005 s
    allocation  █▆▃▃▃
    live data   ▄▆▅▅▅
    default     ▄▆▇█▇
                  +++
    unaided     ▄▆▇█▇
                  ..!

    A full bar is 1000 B, or an allocation rate of 390.6 KiB/s.
    Under each heap:  . collecting   + the program assists   ! the program is stalled

    """
  with_tool(() => {
    expect run_command("{small} --try default --try unaided") == CommandResult { stdout: expected }
  })
}

test "a bad budget or window is refused, and so is a window or a search with no budget"
    with scenarios {
  bad_window = refused_with("--window: must be whole milliseconds from 1ms to 60s (see --help)")
  with_tool(() => {
    expect run_command("{small} --budget=")
      == refused_with("--budget: expected LIMIT=VALUE, as in lost=2%,delay=40ms")
    expect run_command("{small} --budget lost=1 --budget lost=1")
      == refused_with("--budget: lost is given twice")
    expect run_command("{small} --window 100ms")
      == refused_with("--window needs --budget (see --help)")
    expect run_command("{small} --search") == refused_with("--search needs --budget (see --help)")
    for window in ["0", "999us", "1.5ms", "60001ms"] {
      expect run_command("{small} --budget lost=1 --window {window}") == bad_window
    }

    for window in ["-1ms", "100", "1.0000001ms"] {
      expect run_command("{small} --budget lost=1 --window={window}") == refused_with(
        "--window has to be a length of time, such as 250ms, 30s or 1h30m (see --help)"
      )
    }
  })
}

test "a budget that's met on scans of nothing comes with a caution" with scenarios {
  expected = """
    Trace    10.000 s of work, 9.3 GiB allocated, at most 976.6 KiB live
    Machine  61.0 MiB ceiling, scans 381.5 MiB/s, pauses 100 us for each collection
    Bursts   none
    Caution  one step allocates up to 976.6 KiB, so live data and scans may be off by that much

    Setting  Peak memory        Lost time  Stalled  Longest pause       Late  Recovery
    default      2.9 MiB  499.9 ms (4.8%)        0         100 us  0 of 4999         -

    Setting  Delay in 100 ms  Scanning  Misses
    default           5.0 ms      0.0%  -

    Choose default

                0                                                       10.000 s
    allocation  ████████████████████████████████████████████████████████████████
    live data   ▁▁▁▁▁▁▁▁▁▁▁▁▁▁▁▁▁▁▁▁▁▁▁▁▁▁▁▁▁▁▁▁▁▁▁▁▁▁▁▁▁▁▁▁▁▁▁▁▁▁▁▁▁▁▁▁▁▁▁▁▁▁▁▁
    default     ▁▁▁▁▁▁▁▁▁▁▁▁▁▁▁▁▁▁▁▁▁▁▁▁▁▁▁▁▁▁▁▁▁▁▁▁▁▁▁▁▁▁▁▁▁▁▁▁▁▁▁▁▁▁▁▁▁▁▁▁▁▁▁▁
                ................................................................

    A full bar is 61.0 MiB, or an allocation rate of 953.7 MiB/s.
    Under each heap:  . collecting   + the program assists   ! the program is stalled

    """
  expect_report(
    "10s,10GB,a\n",
    "a,100,1ms\n",
    "--scan 400MB --ceiling 64MB --try default --budget lost=5,scanning=10",
    expected,
  )
}

test "the caution is given even if no tuning can help" with scenarios {
  expected = """
    Trace    0.100 s of work, 95.4 MiB allocated, at most 8.6 MiB live
    Machine  8.1 MiB ceiling, scans 953.7 MiB/s, pauses 100 us for each collection
    Bursts   none
    Caution  one step allocates up to 976.6 KiB, so live data and scans may be off by that much

    No tuning can help: live data alone exceeds the ceiling at 0.008 s.
    It peaks at 9,000,000 bytes, and the ceiling is 8,500,000.
    Raise the ceiling, or have the program keep less.

                0                                                        0.100 s
    allocation  ████████████████████████████████████████████████████████████████
    live data   ▂▄▅▇████████████████████████████████████████████████████████████

    A full bar is 8.6 MiB, or an allocation rate of 953.7 MiB/s.

    """
  expect_report(
    "100ms,100MB,a\n",
    "a,100,9ms\n",
    "--scan 1GB --ceiling 8500kB",
    expected,
    exit_code: 1,
  )
}

test "a step that allocates exactly a tenth of the live data needs no caution" with scenarios {
  expected = """
    Trace    0.100 s of work, 95.4 MiB allocated, at most 9.5 MiB live
    Machine  61.0 MiB ceiling, scans 953.7 MiB/s, pauses 100 us for each collection
    Bursts   none

    Setting  Peak memory        Lost time  Stalled  Longest pause      Late  Recovery
    default     17.2 MiB  49.9 ms (33.3%)        0         1.1 ms  22 of 24         -

                0                                                        0.100 s
    allocation  ████████████████████████████████████████████████████████████████
    live data   ▁▁▁▁▁▂▂▂▂▂▂▂▂▂▂▂▂▂▂▂▂▂▂▂▂▂▂▂▂▂▂▂▂▂▂▂▂▂▂▂▂▂▂▂▂▂▂▂▂▂▂▂▂▂▂▂▂▂▂▂▂▂▂▂
    default     ▁▁▁▁▁▂▂▂▂▂▃▂▃▃▂▂▃▂▃▃▂▃▃▂▃▂▂▃▃▂▃▂▂▃▂▃▃▂▂▃▂▃▃▂▃▃▂▃▃▂▃▃▂▃▂▂▃▂▃▃▂▂▃▂
                 .+++.++.++.++.+++++.++++.+++++.++.++.+++++.++++++++++.++.++.++.

    A full bar is 61.0 MiB, or an allocation rate of 953.7 MiB/s.
    Under each heap:  . collecting   + the program assists   ! the program is stalled

    """
  expect_report(
    "100ms,100MB,a\n",
    "a,100,10ms\n",
    "--scan 1GB --ceiling 64MB --try default",
    expected,
  )
}

test "the caution goes by exact bytes, wherever the step is and whatever the verdict"
    with scenarios {
  (step, shortfall, ceiling) = (each(20, 1 << 20, 1 << 52), each(0, 1), each("1", "64PiB"))
  spike = "1ms,{step},cache\n"
  rest = "200ms,{step * 9 - shortfall},cache\n"
  with_tool(() => {
    write_file("trace", "duration,bytes,kind\n" + each(spike + rest, rest + spike))
    report = run_command("trace lifetimes --scan 1 --ceiling {ceiling}").stdout
    expect report.contains("\nCaution  one step allocates up to {units.size_text(step)}, ")
      == (shortfall > 0)
  })
}

test "a timer is refused unless it's whole milliseconds, and at least one" with scenarios {
  with_tool(() => {
    for period in ["0", "0s", "999us", "1500us", "1.5ms"] {
      expect run_command("{small} --every {period}")
        == refused_with("--every: must be whole milliseconds, and at least 1ms (see --help)")
    }

    for period in ["", "-1ms", "100", "1.0000001ms", "forever"] {
      expect run_command("{small} --every={period}") == refused_with(
        "--every has to be a length of time, such as 250ms, 30s or 1h30m (see --help)"
      )
    }
  })
}

test "a stall of one step shows in the chart of a long trace" with scenarios {
  with_tool(() => {
    write_file("trace", trace_csv + "6395ms,0,\n")
    report = run_command("{small} --try unaided").stdout
    expect report.contains("\nunaided     █{"▄".repeat(63)}\n            !\n")
  })
}

test "a trace that allocates nothing loses nothing" with scenarios {
  with_tool(() => {
    write_file("trace", "duration,bytes,kind\n1ms,0,\n")
    report = run_command(small).stdout
    expect last_cell(report, "Least lost time") == "all alike"
    expect report.contains("\nallocation\nlive data\ndefault\n")
  })
}

test "each collection is listed with the runway that it had and needed" with scenarios {
  expected = """
    default: growth=100,trigger=70,gain=50,margin=20,assist=50

      Start   Live   Heap    Goal  Runway  Needed  Assisted  Stalled  Freed  Timing
    0.002 s  400 B  700 B  1000 B   300 B   600 B    1.0 ms        0  300 B  late
    0.004 s  400 B  700 B  1000 B   300 B   600 B    167 us        0    0 B  late so far

    Time   1.3 ms lost: 100 us paused, 1.2 ms assisting, 0 stalled
    Bytes  1,150 allocated = 550 live + 300 unreclaimed + 300 freed
    Burst  0.000 s to 0.001 s: not recovered when the trace ended

    unaided: growth=100,trigger=70,gain=50,margin=20,assist=0

      Start   Live   Heap    Goal  Runway  Needed  Assisted  Stalled  Freed  Timing
    0.002 s  400 B  700 B  1000 B   300 B   600 B         0   2.0 ms  300 B  LATE, STALLED

    Time   2.1 ms lost: 50 us paused, 0 assisting, 2.0 ms stalled
    Bytes  1,150 allocated = 550 live + 300 unreclaimed + 300 freed
    Burst  0.000 s to 0.001 s: not recovered when the trace ended

    """
  with_tool(() => {
    expect run_command("{small} --try default --try unaided --view collections")
      == CommandResult { stdout: expected }

    write_file("trace", calm_after_burst)
    calm = run_command("{small} --try gain=0 --view collections").stdout
    expect calm.contains("  on time\n") and calm.ends_with(": recovered at once\n")

    roomy = run_command("trace lifetimes --scan 1 --ceiling 1GB --view collections").stdout
    expect roomy.contains("No collection was needed.")
  })
}

test "each step is printed as CSV" with scenarios {
  expected = """
    setting,step,clock_us,allocated,live,unreclaimed,freed,heap,trigger,goal,collecting,paused_us,assisted_us,stalled_us
    default,0,1000,400,400,0,0,400,700,1000,0,0,0,0
    default,1,2000,700,700,0,0,700,700,1000,0,0,0,0
    default,2,3217,850,550,300,0,850,700,1000,1,50,167,0
    default,3,5050,1000,550,150,300,1000,610,1000,0,0,833,0
    default,4,6267,1150,550,300,300,850,610,1000,1,50,167,0
    "gain=0,assist=0",0,1000,400,400,0,0,400,700,1000,0,0,0,0
    "gain=0,assist=0",1,2000,700,700,0,0,700,700,1000,0,0,0,0
    "gain=0,assist=0",2,3050,850,550,300,0,850,700,1000,1,50,0,0
    "gain=0,assist=0",3,4050,1000,550,450,0,1000,700,1000,1,0,0,0
    "gain=0,assist=0",4,7050,1150,550,300,300,850,820,1000,0,0,0,2000

    """
  with_tool(() => {
    expect run_command("{small} --try default --try gain=0,assist=0 --view steps")
      == CommandResult { stdout: expected }
  })
}

test "every preset is compared if no setting is named" with scenarios {
  with_tool(() => {
    report = run_command(small).stdout
    expect setting.presets.all(preset => report.contains("\n{preset.name} "))
  })
}

test "no tuning can help when live data alone exceeds the ceiling" with scenarios {
  expected = """
    Trace    0.005 s of work, 1.1 KiB allocated, at most 700 B live
    Machine  699 B ceiling, scans 97.7 KiB/s, pauses 100 us for each collection
    Bursts   0.000 s to 0.001 s
    Caution  one step allocates up to 400 B, so live data and scans may be off by that much

    No tuning can help: live data alone exceeds the ceiling at 0.001 s.
    It peaks at 700 bytes, and the ceiling is 699.
    Raise the ceiling, or have the program keep less.

                0 0.005 s
    allocation  █▆▃▃▃
    live data   ▅█▇▇▇

    A full bar is 700 B, or an allocation rate of 390.6 KiB/s.

    """
  with_tool(() => {
    view = each("", " --view collections", " --view steps")
    expect run_command("trace lifetimes --scan 100kB --ceiling 699{view}")
      == CommandResult { exit_code: 1, stdout: expected }

    fitting = run_command("trace lifetimes --scan 100kB --ceiling 700")
    expect fitting.exit_code == 0 and not fitting.stdout.contains("No tuning")
  })
}

test "a kind's percent may have an exponent" with scenarios {
  expected = """
    default: growth=100,trigger=70,gain=50,margin=20,assist=50

    No collection was needed.

    Time   0 lost: 0 paused, 0 assisting, 0 stalled
    Bytes  2,000,000 allocated = 75,000 live + 1,925,000 unreclaimed + 0 freed

    """
  expect_report(
    "1s,1000000,a\n1s,1000000,b\n",
    "a,2.5e0,forever\na,9.750000e+01,20ms\nb,1e2,50ms\n",
    "--scan 1MiB --ceiling 16MiB --try default --view collections",
    expected,
  )
}

test "a size's fraction of a byte is dropped, in the trace and in options" with scenarios {
  expected = """
    default: growth=100,trigger=70,gain=50,margin=20,assist=50

      Start  Live  Heap  Goal  Runway  Needed  Assisted  Stalled  Freed  Timing
    3.999 s   2 B   2 B   3 B     1 B     1 B         0        0    0 B  on time

    Time   100 us lost: 100 us paused, 0 assisting, 0 stalled
    Bytes  3 allocated = 3 live + 0 unreclaimed + 0 freed

    """
  expect_report(
    "1s,0.0009KiB,\n1s,1.5B,a\n1s,0.5B,a\n1s,2.999B,a\n",
    "a,100,forever\n",
    "--scan 1MiB --ceiling 3.9B --try default --burst 1000.5B --view collections",
    expected,
  )
}

test "a size that drops to 0 is treated like 0" with scenarios {
  option = each(
    "--scan 1 --ceiling ",
    "--ceiling 1000 --scan ",
    "--scan 1 --ceiling 1000 --burst ",
    "--scan 1 --ceiling 1000 --budget memory=",
  )
  with_tool(() => {
    expect run_command("trace lifetimes {option}{each("0.5B", "0.0009KiB")}")
      == run_command("trace lifetimes {option}0")
  })
}

test "a leak of less than a byte in each row still adds up" with scenarios {
  with_tool(() => {
    write_file("lifetimes", "kind,percent,lifetime\na,99,1ms\na,1,forever\n")
    write_file("trace", "duration,bytes,kind\n" + "1ms,48,a\n".repeat(1000))
    result = run_command("trace lifetimes --scan 1MB --ceiling 300")

    // The first 999 rows leak 479.52 bytes, and all of the last one is live.
    expect result.exit_code == 1 and result.stdout.contains("It peaks at 528 bytes")
  })
}

test "a row of less than a byte a step is still allocated evenly" with scenarios {
  with_tool(() => {
    write_file("lifetimes", "kind,percent,lifetime\nslow,100,500ms\nbig,100,1s\n")

    // At half a byte a step, 250 bytes are live at a time.
    write_file("trace", "duration,bytes,kind\n2s,1000,slow\n")
    fitting = run_command("trace lifetimes --scan 1MB --ceiling 300")
    expect fitting.exit_code == 0 and fitting.stdout.contains("at most 250 B live")

    // They're there before the big object has gone.
    write_file("trace", "duration,bytes,kind\n1ms,800,big\n2s,1000,slow\n")
    hopeless = run_command("trace lifetimes --scan 1MB --ceiling 1000")
    expect hopeless.exit_code == 1 and hopeless.stdout.contains("It peaks at 1,050 bytes")
  })
}

test "the help names every preset" with scenarios {
  with_tool(() => {
    help = run_command("--help").stdout
    expect setting.presets.all(preset => help.contains(" {preset.name}"))
  })
}

test "the help names every limit, and describes the options for a budget" with scenarios {
  with_tool(() => {
    help = run_command("--help").stdout
    expect budget.Limit.all.all(limit => help.contains(" {limit.name}="))
    expect help.contains("the memory limit")
    for (option, word) in [
      ("--budget", "afford"),
      ("--window", "100ms"),
      ("--search", "120"),
      ("--search", "presets"),
    ] {
      expect help.lines().any(line => line.starts_with("  {option} ") and line.contains(word))
    }
  })
}

test "the help describes the timer" with scenarios {
  with_tool(() => {
    lines = run_command("--help").stdout.lines()
    expect lines.any(line => line.starts_with("  --every TIME ") and line.contains("each multiple"))
  })
}

// Runs the command on a drawn case, and compares all that it prints.
fn expect_view(case: Case, view: View, wanted: CommandResult) {
  with_case(case, () => {
    expect run_command("{case.arguments()} --view {view.name}") == wanted
  })
}

test "every step matches the slow model" (seed: u32) with scenarios {
  case = cases.draw(seed)
  if model.fits(case) {
    expect_view(case, :steps, CommandResult { stdout: model_views.steps(case) })
  }
}

test "the list of collections, and each recovery, match the slow model" (seed: u32) with scenarios {
  case = cases.draw(seed)
  if model.fits(case) {
    expect_view(case, :collections, CommandResult { stdout: model_views.collections(case) })
  }
}

test "the verdict, scores, winners and chart match the slow model" (seed: u32) with scenarios {
  case = cases.draw(seed)
  stdout = model_views.summary(case)
  if model.fits(case) {
    expect_view(case, :summary, CommandResult { stdout })
  } else {
    expect_view(case, View.all[seed % 3], CommandResult { exit_code: 1, stdout })
  }
}

// This doesn't use the rule for the caution. It looks at how much each collection left unscanned.
test "a summary warns if any scan misses over a tenth of the most live data" (seed: u32)
    with scenarios {
  case = cases.draw(seed)
  if not model.fits(case) { return }
  live = model.live_by_step(case)
  cycles = case.settings.flat_map(knobs => model.play(case, knobs).cycles)
  missed = cycles.map(cycle => live[cycle.start_step] - cycle.live).max() else 0
  with_case(case, () => {
    if live.all(bytes => missed * 10 > bytes) {
      expect run_command(case.arguments()).stdout.contains("\nCaution  ")
    }
  })
}

test "each setting's misses, and the choice, match the slow model" (seed: u32) with scenarios {
  case = model_budget.draw(seed)
  wanted = CommandResult {
    exit_code: model_views.exit_code(case),
    stdout: model_views.summary(case),
  }

  expect_view(case, :summary, wanted)
}

test "a budget changes no step or collection" (seed: u32) with scenarios {
  case = model_budget.draw(seed)
  if model.fits(case) {
    exit_code = model_views.exit_code(case)
    expect_view(case, :steps, CommandResult { exit_code, stdout: model_views.steps(case) })
    expect_view(case, :collections, CommandResult {
      exit_code,
      stdout: model_views.collections(case),
    })
  }
}

test "each view of a search matches the slow model" (seed: u32) with scenarios {
  set_time_limit(120s)
  case = model_budget.draw_search(seed)
  shown = model_budget.shown(case)
  exit_code = model_views.exit_code(shown)
  expect_view(case, :summary, CommandResult { exit_code, stdout: model_views.summary(shown) })
  if model.fits(case) {
    expect_view(case, :steps, CommandResult { exit_code, stdout: model_views.steps(shown) })
    expect_view(case, :collections, CommandResult {
      exit_code,
      stdout: model_views.collections(shown),
    })
  }
}

// Returns the ceiling and the setting that a summary advises.
fn advised(report: Str, ceiling: Int) -> (Int, Text)? {
  for line in report.lines() {
    match line.words().list() {
      ["Choose", name] => return (ceiling, name)
      ["With", "--ceiling", bytes, _, _, "choose", name] =>
        return (bytes.to_int() else panic("it's in bytes"), name)
      else => {}
    }
  }

  none
}

test "a setting that a search names meets the budget when it's run alone" (seed: u32)
    with scenarios {
  set_time_limit(120s)
  case = model_budget.draw_search(seed)
  with_case(case, () => {
    if advised(run_command(case.arguments()).stdout, case.ceiling) is some((ceiling, name)) {
      alone = Case { ..case, ceiling, settings: [], searches: false }
      result = run_command("{alone.arguments()} --try {name}")
      expect result.exit_code == 0 and result.stdout.contains("  -\n\nChoose {name}\n")
    }
  })
}

// This asks the command itself, and knows nothing of what a search tries.
test "a search never gives up on a budget that a preset meets, here or at the memory limit" (
  seed: u32,
) with scenarios {
  set_time_limit(120s)
  case = model_budget.draw_search(seed)
  presets = Case { ..case, settings: [], searches: false }
  with_case(case, () => {
    if run_command(presets.arguments()).exit_code == 0 {
      expect run_command("{case.arguments()} --view {View.all[seed % 3].name}").exit_code == 0
    }

    if case.limits?.memory is some(ceiling)
        and ceiling < case.ceiling
        and run_command(Case { ..presets, ceiling }.arguments()).exit_code == 0 {
      report = run_command(case.arguments()).stdout
      expect advised(report, case.ceiling) is some((named, _)) and named <= case.ceiling
    }
  })
}

// Sizes of every magnitude, up to the largest that is accepted.
type Power = Int where 0 <= it <= 56

test "each view prints for extreme sizes, speeds and settings" (
  kept: Power,
  scan: Power,
  ceiling: Power,
  pause_hours: u16,
  knobs: Setting,
  view: View,
  has_timer: Bool,
) with scenarios {
  // Half of the bytes stay, and a quarter come on each of two steps and die at once.
  half = (1 << kept) / 2
  quarter = half / 2
  command = "trace lifetimes --scan {1 << scan} --ceiling {1 << ceiling} --pause {pause_hours}h "
    + "--try {knobs.knobs()} --try default --view {view.name}"
    + if has_timer { " --every 1ms" } else { "" }
  with_tool(() => {
    write_file("trace", "duration,bytes,kind\n1ms,{half},cache\n2ms,{quarter * 2},scratch\n")
    result = run_command(command)
    is_hopeless = half + quarter > 1 << ceiling
    expect result.stderr == "" and result.exit_code == if is_hopeless { 1 } else { 0 }
    expect result.stdout.contains("No tuning can help") == is_hopeless
  })
}

test "a search ends, and says what it found, for extreme sizes, speeds and limits" (
  kept: Power,
  scan: Power,
  pause_hours: u16,
  limit: Power,
  has_timer: Bool,
) with scenarios {
  half = (1 << kept) / 2
  most = 1 << limit
  percent = "{most / 10_000}.{(most % 10_000).zero_pad(4)}"
  command = "trace lifetimes --scan {1 << scan} --ceiling {max(half + half / 2, 1)} --pause {pause_hours}h "
    + "--budget memory={most},lost={percent},delay={most}us,scanning={percent} --search"
    + if has_timer { " --every 1ms" } else { "" }
  with_tool(() => {
    write_file("trace", "duration,bytes,kind\n1ms,{half},cache\n2ms,{half / 2 * 2},scratch\n")
    result = run_command(command)
    is_unmet = result.stdout.contains("\nNo setting tried meets the budget.\n")
    expect result.stderr == "" and result.exit_code == if is_unmet { 4 } else { 0 }
    expect result.stdout.contains("\nChoose ") != is_unmet
  })
}

test "bad input is refused, with its place" with scenarios {
  with_tool(() => {
    expect run_command("x lifetimes --scan 1 --ceiling 1")
      == refused_with("x: no such file or folder")
    expect run_command("lifetimes trace --scan 1 --ceiling 1")
      == refused_with("trace: line 2: percent: there's no column with this name")
    expect run_command("{small} --try gain=101")
      == refused_with("--try gain=101: gain can't be over 100")

    write_file("trace", "duration,bytes,kind\n1s,1,other\n")
    expect run_command(small)
      == refused_with(`trace: line 2: kind: no lifetimes are given for "other"`)
  })
}

// Just past the limit that a message names, a time is refused, and up to it, it's read.
test "each time in the files may be as long as its refusal says" with scenarios {
  hours = 292 * 8766
  too_long = "{each(hours + 8766, hours * 1000, Int.max_value())}h"
  with_tool(() => {
    (duration, lifetime) = each((too_long, "1s"), ("1s", too_long))
    write_file("trace", "duration,bytes,kind\n{duration},1,a\n")
    write_file("lifetimes", "kind,percent,lifetime\na,100,{lifetime}\n")
    result = run_command(small)
    expect result.exit_code == 2 and result.stderr.contains(" 292 years")
  })

  mixes = lifetimes.read("kind,percent,lifetime\na,100,{hours}h\n")
  expect workload.read("duration,bytes,kind\n{hours}h,1,a\n", mixes).steps == hours * 3_600_000
}

test "a machine that can't run anything is refused" with scenarios {
  with_tool(() => {
    expect run_command("trace lifetimes --scan 0 --ceiling 1")
      == refused_with("--scan: must be at least one byte (see --help)")
    expect run_command("trace lifetimes --scan 1 --ceiling 0")
      == refused_with("--ceiling: must be at least one byte (see --help)")
    expect run_command("trace lifetimes --scan 1 --ceiling 1 --pause=-1s") == refused_with(
      "--pause has to be a length of time, such as 250ms, 30s or 1h30m (see --help)"
    )
  })
}

test "a reader that goes away ends the tool with 141" with scenarios {
  with_tool(() => {
    process = start_command(small)
    process.close_output()
    expect process.wait_for_exit(1m) == 141
  })
}
