// What each view prints, and what they all print if no tuning can help.
import server/scenarios { CommandResult, run_command, start_command, write_file }
import ../main { expect_report, last_cell, small, trace_csv, with_tool }
import ../setting
import ./inputs { calm_after_burst }

test "two settings are compared, with figures worked out by hand" with scenarios {
  expected = """
    Trace    0.005 s of work, 1.1 KiB allocated, at most 700 B live
    Machine  1000 B ceiling, scans 97.7 KiB/s, pauses 50 us for each collection
    Bursts   0.000 s to 0.001 s
    Caution  one step allocates up to 400 B, so live data and scans may be off by that much

    Setting  Peak memory       Lost time  Stalled  Longest pause    Late  Recovery
    default       1000 B  1.3 ms (20.2%)        0         833 us  2 of 2     never
    unaided       1000 B  2.1 ms (29.1%)   2.0 ms         2.0 ms  1 of 1     never

    Least memory      all alike
    Least lost time   default
    Fastest recovery  none recovered before the trace ended

                0 0.005 s
    allocation  █▆▃▃▃
    live data   ▄▆▅▅▅
    default     ▄▆▇█▇
                  +++
    unaided     ▄▆▇█▇
                  ..!

    A full bar is 1000 B, or an allocation rate of 390.6 KiB/s.
    Under each heap:  . collecting   + the program assists   ! the program is stalled

    """
  with_tool(() => {
    expect run_command("{small} --try default --try unaided") == CommandResult { stdout: expected }
  })
}

test "every preset is compared if no setting is named" with scenarios {
  with_tool(() => {
    report = run_command(small).stdout
    expect setting.presets.all(preset => report.contains("\n{preset.name} "))
  })
}

test "a stall of one step shows in the chart of a long trace" with scenarios {
  with_tool(() => {
    write_file("trace", trace_csv + "6395ms,0,\n")
    report = run_command("{small} --try unaided").stdout
    expect report.contains("\nunaided     █{"▄".repeat(63)}\n            !\n")
  })
}

test "a trace that allocates nothing loses nothing" with scenarios {
  with_tool(() => {
    write_file("trace", "duration,bytes,kind\n1ms,0,\n")
    report = run_command(small).stdout
    expect last_cell(report, "Least lost time") == "all alike"
    expect report.contains("\nallocation\nlive data\ndefault\n")
  })
}

test "each collection is listed with the runway that it had and needed" with scenarios {
  expected = """
    default: growth=100,trigger=70,gain=50,margin=20,assist=50

      Start   Live   Heap    Goal  Runway  Needed  Assisted  Stalled  Freed  Timing
    0.002 s  400 B  700 B  1000 B   300 B   600 B    1.0 ms        0  300 B  late
    0.004 s  400 B  700 B  1000 B   300 B   600 B    167 us        0    0 B  late so far

    Time   1.3 ms lost: 100 us paused, 1.2 ms assisting, 0 stalled
    Bytes  1,150 allocated = 550 live + 300 unreclaimed + 300 freed
    Burst  0.000 s to 0.001 s: not recovered when the trace ended

    unaided: growth=100,trigger=70,gain=50,margin=20,assist=0

      Start   Live   Heap    Goal  Runway  Needed  Assisted  Stalled  Freed  Timing
    0.002 s  400 B  700 B  1000 B   300 B   600 B         0   2.0 ms  300 B  LATE, STALLED

    Time   2.1 ms lost: 50 us paused, 0 assisting, 2.0 ms stalled
    Bytes  1,150 allocated = 550 live + 300 unreclaimed + 300 freed
    Burst  0.000 s to 0.001 s: not recovered when the trace ended

    """
  with_tool(() => {
    expect run_command("{small} --try default --try unaided --view collections")
      == CommandResult { stdout: expected }

    write_file("trace", calm_after_burst)
    calm = run_command("{small} --try gain=0 --view collections").stdout
    expect calm.contains("  on time\n") and calm.ends_with(": recovered at once\n")

    roomy = run_command("trace lifetimes --scan 1 --ceiling 1GB --view collections").stdout
    expect roomy.contains("No collection was needed.")
  })
}

test "each step is printed as CSV" with scenarios {
  expected = """
    setting,step,clock_us,allocated,live,unreclaimed,freed,heap,trigger,goal,collecting,paused_us,assisted_us,stalled_us
    default,0,1000,400,400,0,0,400,700,1000,0,0,0,0
    default,1,2000,700,700,0,0,700,700,1000,0,0,0,0
    default,2,3217,850,550,300,0,850,700,1000,1,50,167,0
    default,3,5050,1000,550,150,300,1000,610,1000,0,0,833,0
    default,4,6267,1150,550,300,300,850,610,1000,1,50,167,0
    "gain=0,assist=0",0,1000,400,400,0,0,400,700,1000,0,0,0,0
    "gain=0,assist=0",1,2000,700,700,0,0,700,700,1000,0,0,0,0
    "gain=0,assist=0",2,3050,850,550,300,0,850,700,1000,1,50,0,0
    "gain=0,assist=0",3,4050,1000,550,450,0,1000,700,1000,1,0,0,0
    "gain=0,assist=0",4,7050,1150,550,300,300,850,820,1000,0,0,0,2000

    """
  with_tool(() => {
    expect run_command("{small} --try default --try gain=0,assist=0 --view steps")
      == CommandResult { stdout: expected }
  })
}

test "no tuning can help when live data alone exceeds the ceiling" with scenarios {
  expected = """
    Trace    0.005 s of work, 1.1 KiB allocated, at most 700 B live
    Machine  699 B ceiling, scans 97.7 KiB/s, pauses 100 us for each collection
    Bursts   0.000 s to 0.001 s
    Caution  one step allocates up to 400 B, so live data and scans may be off by that much

    No tuning can help: live data alone exceeds the ceiling at 0.001 s.
    It peaks at 700 bytes, and the ceiling is 699.
    Raise the ceiling, or have the program keep less.

                0 0.005 s
    allocation  █▆▃▃▃
    live data   ▅█▇▇▇

    A full bar is 700 B, or an allocation rate of 390.6 KiB/s.

    """
  with_tool(() => {
    view = each("", " --view collections", " --view steps")
    expect run_command("trace lifetimes --scan 100kB --ceiling 699{view}")
      == CommandResult { exit_code: 1, stdout: expected }

    fitting = run_command("trace lifetimes --scan 100kB --ceiling 700")
    expect fitting.exit_code == 0 and not fitting.stdout.contains("No tuning")
  })
}

test "a reader that goes away ends the tool with 141" with scenarios {
  with_tool(() => {
    process = start_command(small)
    process.close_output()
    expect process.wait_for_exit(1m) == 141
  })
}

test "a step that stalls for two collections is one row, even if the budget is missed"
    with scenarios {
  expected = """
    setting,step,clock_us,allocated,live,unreclaimed,freed,heap,trigger,goal,collecting,paused_us,assisted_us,stalled_us
    "unaided,gain=0",0,1000,400,400,0,0,400,700,1000,0,0,0,0
    "unaided,gain=0",1,2000,700,700,0,0,700,700,1000,0,0,0,0
    "unaided,gain=0",2,3050,800,500,300,0,800,700,1000,1,50,0,0
    "unaided,gain=0",3,11100,1400,1000,0,400,1000,820,1000,0,50,0,7000
    "unaided,gain=0",4,12150,1400,400,600,400,1000,820,1000,1,50,0,0

    """
  expect_report(
    "1ms,400,cache\n1ms,300,brief\n1ms,100,brief\n1ms,600,brief\n1ms,0,\n",
    "cache,100,forever\nbrief,100,1ms\n",
    "--scan 100kB --ceiling 1000 --pause 50us --try unaided,gain=0 --budget lost=1 --view steps",
    expected,
    exit_code: 4,
  )
}

test "the steps view prints the summary if the live data is one byte over the ceiling"
    with scenarios {
  expected = """
    Trace    0.460 s of work, 54.0 MiB allocated, at most 5.0 MiB live
    Machine  5.0 MiB ceiling, scans 500.0 MiB/s, pauses 100 us for each collection
    Bursts   0.140 s to 0.160 s

    No tuning can help: live data alone exceeds the ceiling at 0.141 s.
    It peaks at 5,242,880 bytes, and the ceiling is 5,242,879.
    Raise the ceiling, or have the program keep less.

                0                                                        0.460 s
    allocation  ▂▂▂▂▂▂▂▂▂▂▂▂▂▂▂▂▂▂▂████▂▂▂▂▂▂▂▂▂▂▂▂▂▂▂▂▂▂▂▂▂▂▂▂▂▂▂▂▂▂▂▂▂▂▂▂▂▂▂▂▂
    live data   ▂▃▄▅▆▇▇▇▇▇▇▇▇▇▇▇▇▇▇████▇▇▇▇▇▇▇▇▇▇▇▇▇▇▇▇▇▇▇▇▇▇▇▇▇▇▇▇▇▇▇▇▇▇▇▇▇▇▇▇▇

    A full bar is 5.0 MiB, or an allocation rate of 500.0 MiB/s.

    """
  expect_report(
    "40ms,4MiB,cache\n100ms,10MiB,temp\n20ms,10MiB,temp\n300ms,30MiB,temp\n",
    "cache,100,forever\ntemp,100,2ms\n",
    "--scan 500MiB --ceiling 5242879 --view steps",
    expected,
    exit_code: 1,
  )
}
