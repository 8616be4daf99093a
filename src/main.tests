// Runs the real main on a simulated machine. The tests that use these helpers are in end_to_end/,
// with a file for each subject.
import server/scenarios { CommandResult, run_command, start_command, write_file }
import ./cases { Case }
import ./fixtures
import ./model
import ./model_budget
import ./model_views
import ./end_to_end/inputs { calm_after_burst, server_lifetimes, server_trace }

// The collector scans 100 bytes a step, so the cache takes four steps. The first collection starts
// on the third step, two steps before the heap is full.
pub const trace_csv = "duration,bytes,kind\n1ms,400,cache\n1ms,300,scratch\n3ms,450,scratch\n"
pub const small = "trace lifetimes --scan 100kB --ceiling 1000 --pause 50us"

// Runs a scene on the small trace above, and the fixtures' lifetimes.
pub fn with_tool(scene: fn()) {
  files = [("trace", trace_csv.bytes), ("lifetimes", fixtures.lifetimes_csv.bytes)]
  scenarios.run(main, autostart: false, files: files, scene)
}

// Runs a scene on the two files of a drawn case.
pub fn with_case(case: Case, scene: fn()) {
  with_tool(() => {
    write_file("trace", case.trace_csv())
    write_file("lifetimes", case.lifetimes_csv())
    scene()
  })
}

// Runs the command on these rows of the two files, and compares all that it prints.
pub fn expect_report(
  trace_rows: Str,
  lifetime_rows: Str,
  options: Str,
  expected: Str,
  exit_code: u8 = 0,
) {
  with_tool(() => {
    write_file("trace", "duration,bytes,kind\n{trace_rows}")
    write_file("lifetimes", "kind,percent,lifetime\n{lifetime_rows}")
    expect run_command("trace lifetimes {options}") == CommandResult { exit_code, stdout: expected }
  })
}

// How the command ends if its input is bad.
pub fn refused_with(message: Str) -> CommandResult {
  CommandResult { exit_code: 2, stderr: "gcpace: {message}\n" }
}

// Returns the end of the first line that has this in its first column.
pub fn last_cell(report: Str, first_cell: Str) -> Text {
  line = report.lines().first_where(line => line.starts_with("{first_cell}  "))
    else panic("the report has no such line")
  cell = line.split_text("  ").last() else panic("a line has a cell")
  cell.trim()
}

test "two settings are compared, with figures worked out by hand" with scenarios {
  expected = """
    Trace    0.005 s of work, 1.1 KiB allocated, at most 700 B live
    Machine  1000 B ceiling, scans 97.7 KiB/s, pauses 50 us for each collection
    Bursts   0.000 s to 0.001 s
    Caution  one step allocates up to 400 B, so live data and scans may be off by that much

    Setting  Peak memory       Lost time  Stalled  Longest pause    Late  Recovery
    default       1000 B  1.3 ms (20.2%)        0         833 us  2 of 2     never
    unaided       1000 B  2.1 ms (29.1%)   2.0 ms         2.0 ms  1 of 1     never

    Least memory      all alike
    Least lost time   default
    Fastest recovery  none recovered before the trace ended

                0 0.005 s
    allocation  █▆▃▃▃
    live data   ▄▆▅▅▅
    default     ▄▆▇█▇
                  +++
    unaided     ▄▆▇█▇
                  ..!

    A full bar is 1000 B, or an allocation rate of 390.6 KiB/s.
    Under each heap:  . collecting   + the program assists   ! the program is stalled

    """
  with_tool(() => {
    expect run_command("{small} --try default --try unaided") == CommandResult { stdout: expected }
  })
}

test "a budget adds each setting's misses, and the choice" with scenarios {
  expected = """
    Trace    16.000 s of work, 2.5 GiB allocated, at most 181.6 MiB live
    Machine  400.0 MiB ceiling, scans 400.0 MiB/s, pauses 100 us for each collection
    Bursts   5.000 s to 5.600 s, 10.600 s to 11.000 s

    Setting  Peak memory          Lost time   Stalled  Longest pause        Late  Recovery
    default    390.9 MiB   1200.9 ms (7.0%)         0         1.1 ms    19 of 49  184.0 ms
    fixed      399.3 MiB  2043.2 ms (11.3%)    5.4 ms         5.4 ms    36 of 37     never
    eager      399.2 MiB   1096.4 ms (6.4%)  115.8 ms       115.8 ms   12 of 103  139.5 ms
    lean       399.4 MiB  5808.0 ms (26.6%)   27.9 ms        27.9 ms  167 of 172     never
    roomy      399.6 MiB    932.4 ms (5.5%)  263.8 ms       212.2 ms    11 of 22  206.4 ms
    unaided    400.0 MiB    916.2 ms (5.4%)  911.8 ms       318.9 ms    15 of 44  339.5 ms

    Least memory      default
    Least lost time   unaided
    Fastest recovery  eager

    Setting  Delay in 100 ms  Scanning  Misses
    default         100.1 ms     57.2%  -
    fixed           104.4 ms     43.2%  lost
    eager           214.8 ms    108.6%  delay
    lean            127.0 ms    172.6%  lost
    roomy           281.6 ms     29.5%  delay
    unaided         319.0 ms     48.6%  delay

    Choose default

                0                                                       16.000 s
    allocation  ▁▁▁▁▁▁▁▁▁▁▁▁▁▁▁▁▁▁▁▁▅▅▅▁▁▁▁▁▁▁▁▁▁▁▁▁▁▁▁▁▁▁██▁▁▁▁▁▁▁▁▁▁▁▁▁▁▁▁▁▁▁▁
    live data   ▁▁▁▂▂▂▂▂▂▂▂▂▂▂▂▂▂▂▂▂▃▄▄▃▂▂▂▂▂▂▂▂▂▂▂▂▂▂▂▂▂▂▂▃▃▃▂▂▂▂▂▂▂▂▂▂▂▂▂▂▂▂▂▂
    default     ▁▁▁▂▂▃▃▃▃▃▃▃▃▃▃▃▃▃▃▃▆██▆▆▅▃▃▃▃▃▃▃▃▃▃▃▃▃▃▃▃▅█▆▄▄▃▃▃▃▃▃▃▃▃▃▃▃▃▃▃▃▃
                ++++ + + . .........+++......... .........+++............ ......
    fixed       ▁▁▁▂▂▂▃▃▃▃▃▃▃▃▃▃▃▃▃▃▆██▆▆▇▇██▃▃▃▃▃▃▃▃▃▃▃▃▃▆█▇▆▆▃▄▃▃▃▃▃▃▃▃▃▃▃▃▃▃▂
                ++ + + + ++ + + ++ +++!    ..++ + + ++ + ++++++ + ++ + + .+ + +
    eager       ▁▁▁▂▂▂▂▂▂▂▂▂▂▂▂▂▂▂▂▂▅██▇▇▂▂▂▂▂▂▂▂▂▂▂▂▂▂▂▂▂▆█▇▅▄▂▂▂▂▂▂▂▂▂▂▂▂▂▂▂▂▂
                ....................++!...................+++...................
    lean        ▁▁▁▂▂▂▂▂▂▂▂▂▂▂▂▂▂▂▂▂▅▇█▅▄▂▂▂▂▂▂▂▂▂▂▂▂▂▂▂▂▂▅█▇▄▃▂▂▂▂▂▂▂▂▂▂▂▂▂▂▂▂▂
                ++++++++++++++++++++++!+++++++++++++++++++++++++++++++++++++++++
    roomy       ▁▁▁▂▂▃▃▃▃▃▄▄▅▅▆▃▃▄▄▅▇██▇▇▆▃▃▄▄▅▃▃▄▄▅▅▃▃▄▄▅▇██▅▄▄▅▅▆▆▆▃▄▄▅▅▃▃▄▄▅▅
                . +   ++     ..     +!!...   ..    ..     +!+.     ..    .     .
    unaided     ▁▁▁▂▂▃▃▃▃▃▃▃▃▃▃▃▃▃▃▃▆███▇▄▃▃▃▃▃▃▃▃▃▃▃▃▃▃▃▃▇███▅▄▃▃▃▃▃▃▃▃▃▃▃▃▃▃▃▃
                .... . . . ..........!.!.......... ........!.!.......... .......

    A full bar is 400.0 MiB, or an allocation rate of 1.5 GiB/s.
    Under each heap:  . collecting   + the program assists   ! the program is stalled

    """
  expect_report(
    server_trace,
    server_lifetimes,
    "--scan 400MiB --ceiling 400MiB --budget lost=7%,delay=150ms",
    expected,
  )
}

test "a figure at its limit meets it, and the first of two that tie is chosen" with scenarios {
  expected = """
    Trace    0.049 s of work, 6.0 MiB allocated, at most 125.4 KiB live
    Machine  16.0 MiB ceiling, scans 1000.0 MiB/s, pauses 1.0 ms for each collection
    Bursts   none
    Caution  one step allocates up to 125.4 KiB, so live data and scans may be off by that much

    Setting  Peak memory      Lost time  Stalled  Longest pause    Late  Recovery
    unaided      3.3 MiB  1.0 ms (2.0%)        0         1.0 ms  0 of 1         -
    default      3.3 MiB  1.0 ms (2.0%)        0         1.0 ms  0 of 1         -

    Least memory     all alike
    Least lost time  all alike

    Setting  Delay in 60000 ms  Scanning  Misses
    unaided             1.0 ms      0.0%  -
    default             1.0 ms      0.0%  -

    Choose unaided

                0                                         0.049 s
    allocation  █████████████████████████████████████████████████
    live data   ▁▁▁▁▁▁▁▁▁▁▁▁▁▁▁▁▁▁▁▁▁▁▁▁▁▁▁▁▁▁▁▁▁▁▁▁▁▁▁▁▁▁▁▁▁▁▁▁▁
    unaided     ▁▁▁▁▁▁▁▁▁▁▁▁▁▁▁▁▂▂▂▂▂▂▂▁▁▁▁▁▁▁▁▁▁▁▁▁▁▁▂▂▂▂▂▂▂▂▂▂▂
                                      .
    default     ▁▁▁▁▁▁▁▁▁▁▁▁▁▁▁▁▂▂▂▂▂▂▂▁▁▁▁▁▁▁▁▁▁▁▁▁▁▁▂▂▂▂▂▂▂▂▂▂▂
                                      .

    A full bar is 16.0 MiB, or an allocation rate of 122.4 MiB/s.
    Under each heap:  . collecting   + the program assists   ! the program is stalled

    """
  expect_report(
    "49ms,6MiB,request\n",
    "request,100,1ms\n",
    "--scan 1000MiB --ceiling 16MiB --pause 1000us --try unaided --try default "
      + "--budget lost=2%,delay=1ms,recovery=0 --window 60000ms",
    expected,
  )
}

test "with no choice every view exits with 4, and only the summary says more" with scenarios {
  with_tool(() => {
    command = "{small} --view {each("collections", "steps")}"
    stdout = run_command(command).stdout
    expect run_command("{command} --budget memory=1000") == CommandResult { stdout }
    expect run_command("{command} --budget memory=0") == CommandResult { exit_code: 4, stdout }

    result = run_command("{small} --budget memory=0")
    expect result.exit_code == 4
    expect result.stdout.contains("  memory\n\nNo setting tried meets the budget.\n\n")
  })
}

test "a bad budget or window is refused, and so is a window or a search with no budget"
    with scenarios {
  bad_window = refused_with("--window: must be whole milliseconds from 1ms to 60s (see --help)")
  with_tool(() => {
    expect run_command("{small} --budget=")
      == refused_with("--budget: expected LIMIT=VALUE, as in lost=2%,delay=40ms")
    expect run_command("{small} --budget lost=1 --budget lost=1")
      == refused_with("--budget: lost is given twice")
    expect run_command("{small} --window 100ms")
      == refused_with("--window needs --budget (see --help)")
    expect run_command("{small} --search") == refused_with("--search needs --budget (see --help)")
    for window in ["0", "999us", "1.5ms", "60001ms"] {
      expect run_command("{small} --budget lost=1 --window {window}") == bad_window
    }

    for window in ["-1ms", "100", "1.0000001ms"] {
      expect run_command("{small} --budget lost=1 --window={window}") == refused_with(
        "--window has to be a length of time, such as 250ms, 30s or 1h30m (see --help)"
      )
    }
  })
}

test "a budget that's met on scans of nothing comes with a caution" with scenarios {
  expected = """
    Trace    10.000 s of work, 9.3 GiB allocated, at most 976.6 KiB live
    Machine  61.0 MiB ceiling, scans 381.5 MiB/s, pauses 100 us for each collection
    Bursts   none
    Caution  one step allocates up to 976.6 KiB, so live data and scans may be off by that much

    Setting  Peak memory        Lost time  Stalled  Longest pause       Late  Recovery
    default      2.9 MiB  499.9 ms (4.8%)        0         100 us  0 of 4999         -

    Setting  Delay in 100 ms  Scanning  Misses
    default           5.0 ms      0.0%  -

    Choose default

                0                                                       10.000 s
    allocation  ████████████████████████████████████████████████████████████████
    live data   ▁▁▁▁▁▁▁▁▁▁▁▁▁▁▁▁▁▁▁▁▁▁▁▁▁▁▁▁▁▁▁▁▁▁▁▁▁▁▁▁▁▁▁▁▁▁▁▁▁▁▁▁▁▁▁▁▁▁▁▁▁▁▁▁
    default     ▁▁▁▁▁▁▁▁▁▁▁▁▁▁▁▁▁▁▁▁▁▁▁▁▁▁▁▁▁▁▁▁▁▁▁▁▁▁▁▁▁▁▁▁▁▁▁▁▁▁▁▁▁▁▁▁▁▁▁▁▁▁▁▁
                ................................................................

    A full bar is 61.0 MiB, or an allocation rate of 953.7 MiB/s.
    Under each heap:  . collecting   + the program assists   ! the program is stalled

    """
  expect_report(
    "10s,10GB,a\n",
    "a,100,1ms\n",
    "--scan 400MB --ceiling 64MB --try default --budget lost=5,scanning=10",
    expected,
  )
}

test "the caution is given even if no tuning can help" with scenarios {
  expected = """
    Trace    0.100 s of work, 95.4 MiB allocated, at most 8.6 MiB live
    Machine  8.1 MiB ceiling, scans 953.7 MiB/s, pauses 100 us for each collection
    Bursts   none
    Caution  one step allocates up to 976.6 KiB, so live data and scans may be off by that much

    No tuning can help: live data alone exceeds the ceiling at 0.008 s.
    It peaks at 9,000,000 bytes, and the ceiling is 8,500,000.
    Raise the ceiling, or have the program keep less.

                0                                                        0.100 s
    allocation  ████████████████████████████████████████████████████████████████
    live data   ▂▄▅▇████████████████████████████████████████████████████████████

    A full bar is 8.6 MiB, or an allocation rate of 953.7 MiB/s.

    """
  expect_report(
    "100ms,100MB,a\n",
    "a,100,9ms\n",
    "--scan 1GB --ceiling 8500kB",
    expected,
    exit_code: 1,
  )
}

test "a step that allocates exactly a tenth of the live data needs no caution" with scenarios {
  expected = """
    Trace    0.100 s of work, 95.4 MiB allocated, at most 9.5 MiB live
    Machine  61.0 MiB ceiling, scans 953.7 MiB/s, pauses 100 us for each collection
    Bursts   none

    Setting  Peak memory        Lost time  Stalled  Longest pause      Late  Recovery
    default     17.2 MiB  49.9 ms (33.3%)        0         1.1 ms  22 of 24         -

                0                                                        0.100 s
    allocation  ████████████████████████████████████████████████████████████████
    live data   ▁▁▁▁▁▂▂▂▂▂▂▂▂▂▂▂▂▂▂▂▂▂▂▂▂▂▂▂▂▂▂▂▂▂▂▂▂▂▂▂▂▂▂▂▂▂▂▂▂▂▂▂▂▂▂▂▂▂▂▂▂▂▂▂
    default     ▁▁▁▁▁▂▂▂▂▂▃▂▃▃▂▂▃▂▃▃▂▃▃▂▃▂▂▃▃▂▃▂▂▃▂▃▃▂▂▃▂▃▃▂▃▃▂▃▃▂▃▃▂▃▂▂▃▂▃▃▂▂▃▂
                 .+++.++.++.++.+++++.++++.+++++.++.++.+++++.++++++++++.++.++.++.

    A full bar is 61.0 MiB, or an allocation rate of 953.7 MiB/s.
    Under each heap:  . collecting   + the program assists   ! the program is stalled

    """
  expect_report(
    "100ms,100MB,a\n",
    "a,100,10ms\n",
    "--scan 1GB --ceiling 64MB --try default",
    expected,
  )
}

test "the caution goes by exact bytes, wherever the step is and whatever the verdict"
    with scenarios {
  (step, shortfall, ceiling) = (each(20, 1 << 20, 1 << 52), each(0, 1), each("1", "64PiB"))
  spike = "1ms,{step},cache\n"
  rest = "200ms,{step * 9 - shortfall},cache\n"
  with_tool(() => {
    write_file("trace", "duration,bytes,kind\n" + each(spike + rest, rest + spike))
    report = run_command("trace lifetimes --scan 1 --ceiling {ceiling}").stdout
    expect report.contains("\nCaution  one step allocates up to {units.size_text(step)}, ")
      == (shortfall > 0)
  })
}

test "the timer frees an idle program's garbage, so that it recovers" with scenarios {
  expected = """
    Trace    16.000 s of work, 1000.0 MiB allocated, at most 181.6 MiB live
    Machine  600.0 MiB ceiling, scans 400.0 MiB/s, pauses 100 us for each collection
    Timer    every 7.000 s
    Bursts   5.000 s to 5.600 s

    Setting  Peak memory        Lost time  Stalled  Longest pause      Late  Recovery
    default    390.9 MiB  627.4 ms (3.8%)        0         1.0 ms  13 of 23  256.0 ms
    fixed      401.1 MiB  859.8 ms (5.1%)        0         1.0 ms  17 of 19  337.0 ms
    roomy      482.4 MiB  265.1 ms (1.6%)        0         1.0 ms   5 of 11         0

    Least memory      default
    Least lost time   roomy
    Fastest recovery  roomy

                0                                                       16.000 s
    allocation  ▁▁▁▁▁▁▁▁▁▁▁▁▁▁▁▁▁▁▁▁███
    live data   ▁▁▁▁▁▁▁▁▁▁▁▁▁▁▁▁▁▁▁▁▂▃▃▂▁▁▁▁▁▁▁▁▁▁▁▁▁▁▁▁▁▁▁▁▁▁▁▁▁▁▁▁▁▁▁▁▁▁▁▁▁▁▁▁
    default     ▁▁▁▁▂▂▂▂▂▂▂▂▂▂▂▂▂▂▂▂▄▅▆▆▄▂▂▂▂▁▁▁▁▁▁▁▁▁▁▁▁▁▁▁▁▁▁▁▁▁▁▁▁▁▁▁▁▁▁▁▁▁▁▁
                ++++ + + . .........+++..   .                           .
    fixed       ▁▁▁▁▂▂▂▂▂▂▂▂▂▂▂▂▂▂▂▂▄▅▆▅▃▃▃▃▃▁▁▁▁▁▁▁▁▁▁▁▁▁▁▁▁▁▁▁▁▁▁▁▁▁▁▁▁▁▁▁▁▁▁▁
                ++ + + + ++ + + ++ ++++.    .                           .
    roomy       ▁▁▁▁▂▂▂▂▂▂▃▃▃▄▄▂▂▃▃▃▅▆▇▆▆▃▃▃▃▁▁▁▁▁▁▁▁▁▁▁▁▁▁▁▁▁▁▁▁▁▁▁▁▁▁▁▁▁▁▁▁▁▁▁
                . +   ++     ..     +++..   .                           .

    A full bar is 600.0 MiB, or an allocation rate of 900.0 MiB/s.
    Under each heap:  . collecting   + the program assists   ! the program is stalled

    """
  expect_report(
    "1s,60MiB,cache\n4s,400MiB,request\n600ms,540MiB,upload\n10400ms,0,\n",
    server_lifetimes,
    "--scan 400MiB --ceiling 600MiB --try default --try fixed --try roomy --burst 300MiB "
      + "--every 7s",
    expected,
  )
}

test "timed collections are marked, and the next busy spell has the runway that was learned"
    with scenarios {
  expected = """
    default,gain=100: growth=100,trigger=70,gain=100,margin=20,assist=50

      Start     Live      Heap      Goal     Runway     Needed  Assisted  Stalled    Freed  Timing
    0.046 s  2.8 MiB   2.8 MiB   4.0 MiB    1.2 MiB  368.6 KiB         0        0      0 B  on time
    0.084 s  5.0 MiB   5.0 MiB   5.5 MiB  491.5 KiB  675.8 KiB    1.0 ms        0      0 B  late
    0.132 s  6.1 MiB   9.2 MiB  10.1 MiB  901.1 KiB    1.3 MiB    1.9 ms        0  3.1 MiB  late
    0.177 s  6.1 MiB  10.6 MiB  12.2 MiB    1.6 MiB    1.3 MiB         0        0  4.5 MiB  on time
    0.222 s  6.1 MiB  10.6 MiB  12.2 MiB    1.6 MiB    1.3 MiB         0        0  4.5 MiB  on time
    0.267 s  6.1 MiB  10.6 MiB  12.2 MiB    1.6 MiB    1.3 MiB         0        0  4.5 MiB  on time
    0.500 s  6.0 MiB   9.4 MiB  12.2 MiB    2.8 MiB        0 B         0        0  3.4 MiB  on time (timer)
    1.000 s  6.0 MiB   6.0 MiB  12.0 MiB    6.0 MiB        0 B         0        0      0 B  on time (timer)
    1.500 s  6.0 MiB   6.0 MiB  12.0 MiB    6.0 MiB        0 B         0        0      0 B  on time (timer)
    1.644 s  6.1 MiB  10.4 MiB  12.0 MiB    1.6 MiB    1.3 MiB         0        0  4.3 MiB  on time
    1.689 s  6.1 MiB  10.6 MiB  12.2 MiB    1.6 MiB    1.3 MiB         0        0  4.5 MiB  on time
    1.734 s  6.1 MiB  10.6 MiB  12.2 MiB    1.6 MiB    1.3 MiB         0        0  4.5 MiB  on time
    1.779 s  6.1 MiB  10.6 MiB  12.2 MiB    1.6 MiB    1.3 MiB         0        0  4.5 MiB  on time
    2.000 s  6.0 MiB   8.2 MiB  12.2 MiB    4.0 MiB        0 B         0        0      0 B  on time so far (timer)

    Time   4.4 ms lost: 1.4 ms paused, 3.0 ms assisting, 0 stalled
    Bytes  48,234,496 allocated = 6,291,456 live + 2,306,868 unreclaimed + 39,636,172 freed

    """
  expect_report(
    "100ms,6MiB,cache\n200ms,20MiB,temp\n1300ms,0,\n200ms,20MiB,temp\n205ms,0,\n",
    "cache,100,forever\ntemp,100,2ms\n",
    "--scan 500MiB --ceiling 64MiB --try default,gain=100 --burst 500MiB --every 500ms "
      + "--view collections",
    expected,
  )
}

test "the steps view shows a timed collection's pause, and what it frees" with scenarios {
  expected = """
    setting,step,clock_us,allocated,live,unreclaimed,freed,heap,trigger,goal,collecting,paused_us,assisted_us,stalled_us
    default,0,1000,1048576,1048576,0,0,1048576,2936012,4194304,0,0,0,0
    default,1,2000,2097152,2097152,0,0,2097152,2936012,4194304,0,0,0,0
    default,2,3000,2621440,2621440,0,0,2621440,2936012,4194304,0,0,0,0
    default,3,4000,2621440,2621440,0,0,2621440,2936012,4194304,0,0,0,0
    default,4,5250,2621440,2097152,524288,0,2621440,2936012,4194304,1,250,0,0
    default,5,6250,2621440,2097152,0,524288,2621440,3565158,4194304,0,0,0,0
    default,6,7250,2621440,2097152,0,524288,2097152,3565158,4194304,0,0,0,0
    default,7,8250,2621440,2097152,0,524288,2097152,3565158,4194304,0,0,0,0
    default,8,9500,2621440,2097152,0,524288,2097152,3565158,4194304,1,250,0,0
    default,9,10500,2621440,2097152,0,524288,2097152,3565158,4194304,0,0,0,0
    default,10,11500,2621440,2097152,0,524288,2097152,3565158,4194304,0,0,0,0
    default,11,12500,2621440,2097152,0,524288,2097152,3565158,4194304,0,0,0,0

    """
  expect_report(
    "2ms,2MiB,cache\n1ms,524288,temp\n9ms,0,\n",
    "cache,100,forever\ntemp,100,2ms\n",
    "--scan 1000MiB --ceiling 16MiB --pause 250us --try default --every 4ms --view steps",
    expected,
  )
}

test "a timed collection can be late, and stall the program" with scenarios {
  expected = """
    unaided,trigger=100,gain=0: growth=100,trigger=100,gain=0,margin=20,assist=0

      Start     Live     Heap     Goal   Runway    Needed  Assisted  Stalled    Freed  Timing
    0.099 s  2.0 MiB  2.0 MiB  4.0 MiB  2.0 MiB   8.3 MiB         0   5.0 ms      0 B  LATE, STALLED (timer)
    0.104 s  3.0 MiB  6.0 MiB  4.0 MiB      0 B  15.0 MiB         0  15.0 ms  3.0 MiB  LATE, STALLED
    0.107 s  3.0 MiB  6.0 MiB  6.0 MiB      0 B  15.0 MiB         0  15.0 ms  3.0 MiB  LATE, STALLED
    0.198 s  2.0 MiB  6.0 MiB  6.0 MiB      0 B       0 B         0        0      0 B  on time so far (timer)

    Time   35.4 ms lost: 400 us paused, 0 assisting, 35.0 ms stalled
    Bytes  12,582,912 allocated = 2,097,152 live + 4,194,304 unreclaimed + 6,291,456 freed
    Burst  0.100 s to 0.110 s: recovered at once

    """
  expect_report(
    "10ms,2MiB,cache\n90ms,0,\n10ms,10MiB,temp\n90ms,0,\n",
    "cache,100,forever\ntemp,100,2ms\n",
    "--scan 200MiB --ceiling 6MiB --try unaided,trigger=100,gain=0 --burst 500MiB "
      + "--every 99ms --view collections",
    expected,
  )
}

test "the timer starts no collection at the trace's start or its end" with scenarios {
  expected = """
    default: growth=100,trigger=70,gain=50,margin=20,assist=50

    No collection was needed.

    Time   0 lost: 0 paused, 0 assisting, 0 stalled
    Bytes  1,048,576 allocated = 2,098 live + 1,046,478 unreclaimed + 0 freed

    """
  expect_report(
    "1s,1MiB,temp\n",
    "temp,100,2ms\n",
    "--scan 100MiB --ceiling 16MiB --try default --every 1s --view collections",
    expected,
  )
}

test "the timer applies to the settings of a search" with scenarios {
  expected = """
    Trace    2.900 s of work, 44.0 MiB allocated, at most 13.3 MiB live
    Machine  64.0 MiB ceiling, scans 500.0 MiB/s, pauses 100 us for each collection
    Timer    every 1.000 s
    Bursts   none

    Setting                        Peak memory       Lost time  Stalled  Longest pause    Late  Recovery
    default                           17.6 MiB  11.6 ms (0.4%)        0         1.0 ms  5 of 8         -
    growth=100,margin=20,assist=0     17.7 MiB   800 us (0.0%)        0         100 us  5 of 8         -

    Least memory     default
    Least lost time  growth=100,margin=20,assist=0

    Setting                        Delay in 100 ms  Scanning  Misses
    default                                 6.0 ms      4.6%  lost
    growth=100,margin=20,assist=0           300 us      4.6%  -

    Choose growth=100,margin=20,assist=0

                                   0                                                        2.900 s
    allocation                     ▆▆███                   ███                   ███
    live data                      ▁▁▂▂▂▂▂▂▂▂▂▂▂▂▁▁▁▁▁▁▁▁▁▁▂▂▂▂▂▂▂▂▂▂▂▂▁▁▁▁▁▁▁▁▁▁▂▂▂▂▂▂▂▂▂▂▂▂▁▁▁▁▁▁
    default                        ▁▁▂▃▃▃▃▃▃▃▃▃▃▃▃▃▃▃▃▃▃▃▃▁▂▂▃▃▃▃▃▃▃▃▃▃▃▃▃▃▃▃▃▃▃▁▂▂▃▃▃▃▃▃▃▃▃▃▃▃▃▃▃▃
                                   .+++                  .  +                  .  +
    growth=100,margin=20,assist=0  ▁▁▂▃▃▃▃▃▃▃▃▃▃▃▃▃▃▃▃▃▃▃▃▁▂▃▃▃▃▃▃▃▃▃▃▃▃▃▃▃▃▃▃▃▃▁▂▃▃▃▃▃▃▃▃▃▃▃▃▃▃▃▃▃
                                   ....                  .  .                  .  .

    A full bar is 64.0 MiB, or an allocation rate of 120.0 MiB/s.
    Under each heap:  . collecting   + the program assists   ! the program is stalled

    """
  expect_report(
    "100ms,8MiB,cache\n100ms,12MiB,upload\n900ms,0,\n100ms,12MiB,upload\n900ms,0,\n100ms,12MiB,upload\n700ms,0,\n",
    "cache,100,forever\nupload,70,20ms\nupload,30,400ms\n",
    "--scan 500MiB --ceiling 64MiB --try default --burst 500MiB --every 1s "
      + "--budget lost=0.1%,scanning=8% --search",
    expected,
  )
}

test "the summary names the timer even if no tuning can help" with scenarios {
  expected = """
    Trace    0.040 s of work, 10.0 MiB allocated, at most 10.0 MiB live
    Machine  8.0 MiB ceiling, scans 500.0 MiB/s, pauses 100 us for each collection
    Timer    every 2.500 s
    Bursts   none

    No tuning can help: live data alone exceeds the ceiling at 0.032 s.
    It peaks at 10,485,760 bytes, and the ceiling is 8,388,608.
    Raise the ceiling, or have the program keep less.

                0                                0.040 s
    allocation  ████████████████████████████████████████
    live data   ▁▁▁▁▁▂▂▂▂▂▃▃▃▃▃▄▄▄▄▄▅▅▅▅▅▆▆▆▆▆▇▇▇▇▇█████

    A full bar is 10.0 MiB, or an allocation rate of 250.0 MiB/s.

    """
  expect_report(
    "40ms,10MiB,cache\n",
    "cache,100,forever\n",
    "--scan 500MiB --ceiling 8MiB --every 2500ms",
    expected,
    exit_code: 1,
  )
}

test "a timer is refused unless it's whole milliseconds, and at least one" with scenarios {
  with_tool(() => {
    for period in ["0", "0s", "999us", "1500us", "1.5ms"] {
      expect run_command("{small} --every {period}")
        == refused_with("--every: must be whole milliseconds, and at least 1ms (see --help)")
    }

    for period in ["", "-1ms", "100", "1.0000001ms", "forever"] {
      expect run_command("{small} --every={period}") == refused_with(
        "--every has to be a length of time, such as 250ms, 30s or 1h30m (see --help)"
      )
    }
  })
}

test "a timer that's longer than the trace only adds its line" with scenarios {
  (period, shown) = each(("6000us", "0.006"), ("1h30m", "5400.000"), ("1000000h", "3600000000.000"))
  with_tool(() => {
    stdout = run_command(small).stdout.replace("\nBursts ", "\nTimer    every {shown} s\nBursts ")
    expect run_command("{small} --every {period}") == CommandResult { stdout }
  })
}

test "a stall of one step shows in the chart of a long trace" with scenarios {
  with_tool(() => {
    write_file("trace", trace_csv + "6395ms,0,\n")
    report = run_command("{small} --try unaided").stdout
    expect report.contains("\nunaided     █{"▄".repeat(63)}\n            !\n")
  })
}

test "a trace that allocates nothing loses nothing" with scenarios {
  with_tool(() => {
    write_file("trace", "duration,bytes,kind\n1ms,0,\n")
    report = run_command(small).stdout
    expect last_cell(report, "Least lost time") == "all alike"
    expect report.contains("\nallocation\nlive data\ndefault\n")
  })
}

test "each collection is listed with the runway that it had and needed" with scenarios {
  expected = """
    default: growth=100,trigger=70,gain=50,margin=20,assist=50

      Start   Live   Heap    Goal  Runway  Needed  Assisted  Stalled  Freed  Timing
    0.002 s  400 B  700 B  1000 B   300 B   600 B    1.0 ms        0  300 B  late
    0.004 s  400 B  700 B  1000 B   300 B   600 B    167 us        0    0 B  late so far

    Time   1.3 ms lost: 100 us paused, 1.2 ms assisting, 0 stalled
    Bytes  1,150 allocated = 550 live + 300 unreclaimed + 300 freed
    Burst  0.000 s to 0.001 s: not recovered when the trace ended

    unaided: growth=100,trigger=70,gain=50,margin=20,assist=0

      Start   Live   Heap    Goal  Runway  Needed  Assisted  Stalled  Freed  Timing
    0.002 s  400 B  700 B  1000 B   300 B   600 B         0   2.0 ms  300 B  LATE, STALLED

    Time   2.1 ms lost: 50 us paused, 0 assisting, 2.0 ms stalled
    Bytes  1,150 allocated = 550 live + 300 unreclaimed + 300 freed
    Burst  0.000 s to 0.001 s: not recovered when the trace ended

    """
  with_tool(() => {
    expect run_command("{small} --try default --try unaided --view collections")
      == CommandResult { stdout: expected }

    write_file("trace", calm_after_burst)
    calm = run_command("{small} --try gain=0 --view collections").stdout
    expect calm.contains("  on time\n") and calm.ends_with(": recovered at once\n")

    roomy = run_command("trace lifetimes --scan 1 --ceiling 1GB --view collections").stdout
    expect roomy.contains("No collection was needed.")
  })
}

test "each step is printed as CSV" with scenarios {
  expected = """
    setting,step,clock_us,allocated,live,unreclaimed,freed,heap,trigger,goal,collecting,paused_us,assisted_us,stalled_us
    default,0,1000,400,400,0,0,400,700,1000,0,0,0,0
    default,1,2000,700,700,0,0,700,700,1000,0,0,0,0
    default,2,3217,850,550,300,0,850,700,1000,1,50,167,0
    default,3,5050,1000,550,150,300,1000,610,1000,0,0,833,0
    default,4,6267,1150,550,300,300,850,610,1000,1,50,167,0
    "gain=0,assist=0",0,1000,400,400,0,0,400,700,1000,0,0,0,0
    "gain=0,assist=0",1,2000,700,700,0,0,700,700,1000,0,0,0,0
    "gain=0,assist=0",2,3050,850,550,300,0,850,700,1000,1,50,0,0
    "gain=0,assist=0",3,4050,1000,550,450,0,1000,700,1000,1,0,0,0
    "gain=0,assist=0",4,7050,1150,550,300,300,850,820,1000,0,0,0,2000

    """
  with_tool(() => {
    expect run_command("{small} --try default --try gain=0,assist=0 --view steps")
      == CommandResult { stdout: expected }
  })
}

test "every preset is compared if no setting is named" with scenarios {
  with_tool(() => {
    report = run_command(small).stdout
    expect setting.presets.all(preset => report.contains("\n{preset.name} "))
  })
}

test "no tuning can help when live data alone exceeds the ceiling" with scenarios {
  expected = """
    Trace    0.005 s of work, 1.1 KiB allocated, at most 700 B live
    Machine  699 B ceiling, scans 97.7 KiB/s, pauses 100 us for each collection
    Bursts   0.000 s to 0.001 s
    Caution  one step allocates up to 400 B, so live data and scans may be off by that much

    No tuning can help: live data alone exceeds the ceiling at 0.001 s.
    It peaks at 700 bytes, and the ceiling is 699.
    Raise the ceiling, or have the program keep less.

                0 0.005 s
    allocation  █▆▃▃▃
    live data   ▅█▇▇▇

    A full bar is 700 B, or an allocation rate of 390.6 KiB/s.

    """
  with_tool(() => {
    view = each("", " --view collections", " --view steps")
    expect run_command("trace lifetimes --scan 100kB --ceiling 699{view}")
      == CommandResult { exit_code: 1, stdout: expected }

    fitting = run_command("trace lifetimes --scan 100kB --ceiling 700")
    expect fitting.exit_code == 0 and not fitting.stdout.contains("No tuning")
  })
}

test "a kind's percent may have an exponent" with scenarios {
  expected = """
    default: growth=100,trigger=70,gain=50,margin=20,assist=50

    No collection was needed.

    Time   0 lost: 0 paused, 0 assisting, 0 stalled
    Bytes  2,000,000 allocated = 75,000 live + 1,925,000 unreclaimed + 0 freed

    """
  expect_report(
    "1s,1000000,a\n1s,1000000,b\n",
    "a,2.5e0,forever\na,9.750000e+01,20ms\nb,1e2,50ms\n",
    "--scan 1MiB --ceiling 16MiB --try default --view collections",
    expected,
  )
}

test "a size's fraction of a byte is dropped, in the trace and in options" with scenarios {
  expected = """
    default: growth=100,trigger=70,gain=50,margin=20,assist=50

      Start  Live  Heap  Goal  Runway  Needed  Assisted  Stalled  Freed  Timing
    3.999 s   2 B   2 B   3 B     1 B     1 B         0        0    0 B  on time

    Time   100 us lost: 100 us paused, 0 assisting, 0 stalled
    Bytes  3 allocated = 3 live + 0 unreclaimed + 0 freed

    """
  expect_report(
    "1s,0.0009KiB,\n1s,1.5B,a\n1s,0.5B,a\n1s,2.999B,a\n",
    "a,100,forever\n",
    "--scan 1MiB --ceiling 3.9B --try default --burst 1000.5B --view collections",
    expected,
  )
}

test "a size that drops to 0 is treated like 0" with scenarios {
  option = each(
    "--scan 1 --ceiling ",
    "--ceiling 1000 --scan ",
    "--scan 1 --ceiling 1000 --burst ",
    "--scan 1 --ceiling 1000 --budget memory=",
  )
  with_tool(() => {
    expect run_command("trace lifetimes {option}{each("0.5B", "0.0009KiB")}")
      == run_command("trace lifetimes {option}0")
  })
}

test "a leak of less than a byte in each row still adds up" with scenarios {
  with_tool(() => {
    write_file("lifetimes", "kind,percent,lifetime\na,99,1ms\na,1,forever\n")
    write_file("trace", "duration,bytes,kind\n" + "1ms,48,a\n".repeat(1000))
    result = run_command("trace lifetimes --scan 1MB --ceiling 300")

    // The first 999 rows leak 479.52 bytes, and all of the last one is live.
    expect result.exit_code == 1 and result.stdout.contains("It peaks at 528 bytes")
  })
}

test "a row of less than a byte a step is still allocated evenly" with scenarios {
  with_tool(() => {
    write_file("lifetimes", "kind,percent,lifetime\nslow,100,500ms\nbig,100,1s\n")

    // At half a byte a step, 250 bytes are live at a time.
    write_file("trace", "duration,bytes,kind\n2s,1000,slow\n")
    fitting = run_command("trace lifetimes --scan 1MB --ceiling 300")
    expect fitting.exit_code == 0 and fitting.stdout.contains("at most 250 B live")

    // They're there before the big object has gone.
    write_file("trace", "duration,bytes,kind\n1ms,800,big\n2s,1000,slow\n")
    hopeless = run_command("trace lifetimes --scan 1MB --ceiling 1000")
    expect hopeless.exit_code == 1 and hopeless.stdout.contains("It peaks at 1,050 bytes")
  })
}

test "the help names every preset" with scenarios {
  with_tool(() => {
    help = run_command("--help").stdout
    expect setting.presets.all(preset => help.contains(" {preset.name}"))
  })
}

test "the help names every limit, and describes the options for a budget" with scenarios {
  with_tool(() => {
    help = run_command("--help").stdout
    expect budget.Limit.all.all(limit => help.contains(" {limit.name}="))
    expect help.contains("the memory limit")
    for (option, word) in [
      ("--budget", "afford"),
      ("--window", "100ms"),
      ("--search", "120"),
      ("--search", "presets"),
    ] {
      expect help.lines().any(line => line.starts_with("  {option} ") and line.contains(word))
    }
  })
}

test "the help describes the timer" with scenarios {
  with_tool(() => {
    lines = run_command("--help").stdout.lines()
    expect lines.any(line => line.starts_with("  --every TIME ") and line.contains("each multiple"))
  })
}

// Runs the command on a drawn case, and compares all that it prints.
fn expect_view(case: Case, view: View, wanted: CommandResult) {
  with_case(case, () => {
    expect run_command("{case.arguments()} --view {view.name}") == wanted
  })
}

test "every step matches the slow model" (seed: u32) with scenarios {
  case = cases.draw(seed)
  if model.fits(case) {
    expect_view(case, :steps, CommandResult { stdout: model_views.steps(case) })
  }
}

test "the list of collections, and each recovery, match the slow model" (seed: u32) with scenarios {
  case = cases.draw(seed)
  if model.fits(case) {
    expect_view(case, :collections, CommandResult { stdout: model_views.collections(case) })
  }
}

test "the verdict, scores, winners and chart match the slow model" (seed: u32) with scenarios {
  case = cases.draw(seed)
  stdout = model_views.summary(case)
  if model.fits(case) {
    expect_view(case, :summary, CommandResult { stdout })
  } else {
    expect_view(case, View.all[seed % 3], CommandResult { exit_code: 1, stdout })
  }
}

// This doesn't use the rule for the caution. It looks at how much each collection left unscanned.
test "a summary warns if any scan misses over a tenth of the most live data" (seed: u32)
    with scenarios {
  case = cases.draw(seed)
  if not model.fits(case) { return }
  live = model.live_by_step(case)
  cycles = case.settings.flat_map(knobs => model.play(case, knobs).cycles)
  missed = cycles.map(cycle => live[cycle.start_step] - cycle.live).max() else 0
  with_case(case, () => {
    if live.all(bytes => missed * 10 > bytes) {
      expect run_command(case.arguments()).stdout.contains("\nCaution  ")
    }
  })
}

test "each setting's misses, and the choice, match the slow model" (seed: u32) with scenarios {
  case = model_budget.draw(seed)
  wanted = CommandResult {
    exit_code: model_views.exit_code(case),
    stdout: model_views.summary(case),
  }

  expect_view(case, :summary, wanted)
}

test "a budget changes no step or collection" (seed: u32) with scenarios {
  case = model_budget.draw(seed)
  if model.fits(case) {
    exit_code = model_views.exit_code(case)
    expect_view(case, :steps, CommandResult { exit_code, stdout: model_views.steps(case) })
    expect_view(case, :collections, CommandResult {
      exit_code,
      stdout: model_views.collections(case),
    })
  }
}

test "each view of a search matches the slow model" (seed: u32) with scenarios {
  set_time_limit(120s)
  case = model_budget.draw_search(seed)
  shown = model_budget.shown(case)
  exit_code = model_views.exit_code(shown)
  expect_view(case, :summary, CommandResult { exit_code, stdout: model_views.summary(shown) })
  if model.fits(case) {
    expect_view(case, :steps, CommandResult { exit_code, stdout: model_views.steps(shown) })
    expect_view(case, :collections, CommandResult {
      exit_code,
      stdout: model_views.collections(shown),
    })
  }
}

// Returns the ceiling and the setting that a summary advises.
fn advised(report: Str, ceiling: Int) -> (Int, Text)? {
  for line in report.lines() {
    match line.words().list() {
      ["Choose", name] => return (ceiling, name)
      ["With", "--ceiling", bytes, _, _, "choose", name] =>
        return (bytes.to_int() else panic("it's in bytes"), name)
      else => {}
    }
  }

  none
}

test "a setting that a search names meets the budget when it's run alone" (seed: u32)
    with scenarios {
  set_time_limit(120s)
  case = model_budget.draw_search(seed)
  with_case(case, () => {
    if advised(run_command(case.arguments()).stdout, case.ceiling) is some((ceiling, name)) {
      alone = Case { ..case, ceiling, settings: [], searches: false }
      result = run_command("{alone.arguments()} --try {name}")
      expect result.exit_code == 0 and result.stdout.contains("  -\n\nChoose {name}\n")
    }
  })
}

// This asks the command itself, and knows nothing of what a search tries.
test "a search never gives up on a budget that a preset meets, here or at the memory limit" (
  seed: u32,
) with scenarios {
  set_time_limit(120s)
  case = model_budget.draw_search(seed)
  presets = Case { ..case, settings: [], searches: false }
  with_case(case, () => {
    if run_command(presets.arguments()).exit_code == 0 {
      expect run_command("{case.arguments()} --view {View.all[seed % 3].name}").exit_code == 0
    }

    if case.limits?.memory is some(ceiling)
        and ceiling < case.ceiling
        and run_command(Case { ..presets, ceiling }.arguments()).exit_code == 0 {
      report = run_command(case.arguments()).stdout
      expect advised(report, case.ceiling) is some((named, _)) and named <= case.ceiling
    }
  })
}

// Sizes of every magnitude, up to the largest that is accepted.
type Power = Int where 0 <= it <= 56

test "each view prints for extreme sizes, speeds and settings" (
  kept: Power,
  scan: Power,
  ceiling: Power,
  pause_hours: u16,
  knobs: Setting,
  view: View,
  has_timer: Bool,
) with scenarios {
  // Half of the bytes stay, and a quarter come on each of two steps and die at once.
  half = (1 << kept) / 2
  quarter = half / 2
  command = "trace lifetimes --scan {1 << scan} --ceiling {1 << ceiling} --pause {pause_hours}h "
    + "--try {knobs.knobs()} --try default --view {view.name}"
    + if has_timer { " --every 1ms" } else { "" }
  with_tool(() => {
    write_file("trace", "duration,bytes,kind\n1ms,{half},cache\n2ms,{quarter * 2},scratch\n")
    result = run_command(command)
    is_hopeless = half + quarter > 1 << ceiling
    expect result.stderr == "" and result.exit_code == if is_hopeless { 1 } else { 0 }
    expect result.stdout.contains("No tuning can help") == is_hopeless
  })
}

test "a search ends, and says what it found, for extreme sizes, speeds and limits" (
  kept: Power,
  scan: Power,
  pause_hours: u16,
  limit: Power,
  has_timer: Bool,
) with scenarios {
  half = (1 << kept) / 2
  most = 1 << limit
  percent = "{most / 10_000}.{(most % 10_000).zero_pad(4)}"
  command = "trace lifetimes --scan {1 << scan} --ceiling {max(half + half / 2, 1)} --pause {pause_hours}h "
    + "--budget memory={most},lost={percent},delay={most}us,scanning={percent} --search"
    + if has_timer { " --every 1ms" } else { "" }
  with_tool(() => {
    write_file("trace", "duration,bytes,kind\n1ms,{half},cache\n2ms,{half / 2 * 2},scratch\n")
    result = run_command(command)
    is_unmet = result.stdout.contains("\nNo setting tried meets the budget.\n")
    expect result.stderr == "" and result.exit_code == if is_unmet { 4 } else { 0 }
    expect result.stdout.contains("\nChoose ") != is_unmet
  })
}

test "bad input is refused, with its place" with scenarios {
  with_tool(() => {
    expect run_command("x lifetimes --scan 1 --ceiling 1")
      == refused_with("x: no such file or folder")
    expect run_command("lifetimes trace --scan 1 --ceiling 1")
      == refused_with("trace: line 2: percent: there's no column with this name")
    expect run_command("{small} --try gain=101")
      == refused_with("--try gain=101: gain can't be over 100")

    write_file("trace", "duration,bytes,kind\n1s,1,other\n")
    expect run_command(small)
      == refused_with(`trace: line 2: kind: no lifetimes are given for "other"`)
  })
}

// Just past the limit that a message names, a time is refused, and up to it, it's read.
test "each time in the files may be as long as its refusal says" with scenarios {
  hours = 292 * 8766
  too_long = "{each(hours + 8766, hours * 1000, Int.max_value())}h"
  with_tool(() => {
    (duration, lifetime) = each((too_long, "1s"), ("1s", too_long))
    write_file("trace", "duration,bytes,kind\n{duration},1,a\n")
    write_file("lifetimes", "kind,percent,lifetime\na,100,{lifetime}\n")
    result = run_command(small)
    expect result.exit_code == 2 and result.stderr.contains(" 292 years")
  })

  mixes = lifetimes.read("kind,percent,lifetime\na,100,{hours}h\n")
  expect workload.read("duration,bytes,kind\n{hours}h,1,a\n", mixes).steps == hours * 3_600_000
}

test "a machine that can't run anything is refused" with scenarios {
  with_tool(() => {
    expect run_command("trace lifetimes --scan 0 --ceiling 1")
      == refused_with("--scan: must be at least one byte (see --help)")
    expect run_command("trace lifetimes --scan 1 --ceiling 0")
      == refused_with("--ceiling: must be at least one byte (see --help)")
    expect run_command("trace lifetimes --scan 1 --ceiling 1 --pause=-1s") == refused_with(
      "--pause has to be a length of time, such as 250ms, 30s or 1h30m (see --help)"
    )
  })
}

test "a reader that goes away ends the tool with 141" with scenarios {
  with_tool(() => {
    process = start_command(small)
    process.close_output()
    expect process.wait_for_exit(1m) == 141
  })
}
