// The Caution line, which says that a step is too coarse for the trace.
import server/scenarios { run_command, write_file }
import ../main { expect_report, with_tool }
import ../units

test "a budget that's met on scans of nothing comes with a caution" with scenarios {
  expected = """
    Trace    10.000 s of work, 9.3 GiB allocated, at most 976.6 KiB live
    Machine  61.0 MiB ceiling, scans 381.5 MiB/s, pauses 100 us for each collection
    Bursts   none
    Caution  one step allocates up to 976.6 KiB, so live data and scans may be off by that much

    Setting  Peak memory        Lost time  Stalled  Longest pause       Late  Recovery
    default      2.9 MiB  499.9 ms (4.8%)        0         100 us  0 of 4999         -

    Setting  Delay in 100 ms  Scanning  Misses
    default           5.0 ms      0.0%  -

    Choose default

                0                                                       10.000 s
    allocation  ████████████████████████████████████████████████████████████████
    live data   ▁▁▁▁▁▁▁▁▁▁▁▁▁▁▁▁▁▁▁▁▁▁▁▁▁▁▁▁▁▁▁▁▁▁▁▁▁▁▁▁▁▁▁▁▁▁▁▁▁▁▁▁▁▁▁▁▁▁▁▁▁▁▁▁
    default     ▁▁▁▁▁▁▁▁▁▁▁▁▁▁▁▁▁▁▁▁▁▁▁▁▁▁▁▁▁▁▁▁▁▁▁▁▁▁▁▁▁▁▁▁▁▁▁▁▁▁▁▁▁▁▁▁▁▁▁▁▁▁▁▁
                ................................................................

    A full bar is 61.0 MiB, or an allocation rate of 953.7 MiB/s.
    Under each heap:  . collecting   + the program assists   ! the program is stalled

    """
  expect_report(
    "10s,10GB,a\n",
    "a,100,1ms\n",
    "--scan 400MB --ceiling 64MB --try default --budget lost=5,scanning=10",
    expected,
  )
}

test "the caution is given even if no tuning can help" with scenarios {
  expected = """
    Trace    0.100 s of work, 95.4 MiB allocated, at most 8.6 MiB live
    Machine  8.1 MiB ceiling, scans 953.7 MiB/s, pauses 100 us for each collection
    Bursts   none
    Caution  one step allocates up to 976.6 KiB, so live data and scans may be off by that much

    No tuning can help: live data alone exceeds the ceiling at 0.008 s.
    It peaks at 9,000,000 bytes, and the ceiling is 8,500,000.
    Raise the ceiling, or have the program keep less.

                0                                                        0.100 s
    allocation  ████████████████████████████████████████████████████████████████
    live data   ▂▄▅▇████████████████████████████████████████████████████████████

    A full bar is 8.6 MiB, or an allocation rate of 953.7 MiB/s.

    """
  expect_report(
    "100ms,100MB,a\n",
    "a,100,9ms\n",
    "--scan 1GB --ceiling 8500kB",
    expected,
    exit_code: 1,
  )
}

test "a step that allocates exactly a tenth of the live data needs no caution" with scenarios {
  expected = """
    Trace    0.100 s of work, 95.4 MiB allocated, at most 9.5 MiB live
    Machine  61.0 MiB ceiling, scans 953.7 MiB/s, pauses 100 us for each collection
    Bursts   none

    Setting  Peak memory        Lost time  Stalled  Longest pause      Late  Recovery
    default     17.2 MiB  49.9 ms (33.3%)        0         1.1 ms  22 of 24         -

                0                                                        0.100 s
    allocation  ████████████████████████████████████████████████████████████████
    live data   ▁▁▁▁▁▂▂▂▂▂▂▂▂▂▂▂▂▂▂▂▂▂▂▂▂▂▂▂▂▂▂▂▂▂▂▂▂▂▂▂▂▂▂▂▂▂▂▂▂▂▂▂▂▂▂▂▂▂▂▂▂▂▂▂
    default     ▁▁▁▁▁▂▂▂▂▂▃▂▃▃▂▂▃▂▃▃▂▃▃▂▃▂▂▃▃▂▃▂▂▃▂▃▃▂▂▃▂▃▃▂▃▃▂▃▃▂▃▃▂▃▂▂▃▂▃▃▂▂▃▂
                 .+++.++.++.++.+++++.++++.+++++.++.++.+++++.++++++++++.++.++.++.

    A full bar is 61.0 MiB, or an allocation rate of 953.7 MiB/s.
    Under each heap:  . collecting   + the program assists   ! the program is stalled

    """
  expect_report(
    "100ms,100MB,a\n",
    "a,100,10ms\n",
    "--scan 1GB --ceiling 64MB --try default",
    expected,
  )
}

test "the caution goes by exact bytes, wherever the step is and whatever the verdict"
    with scenarios {
  (step, shortfall, ceiling) = (each(20, 1 << 20, 1 << 52), each(0, 1), each("1", "64PiB"))
  spike = "1ms,{step},cache\n"
  rest = "200ms,{step * 9 - shortfall},cache\n"
  with_tool(() => {
    write_file("trace", "duration,bytes,kind\n" + each(spike + rest, rest + spike))
    report = run_command("trace lifetimes --scan 1 --ceiling {ceiling}").stdout
    expect report.contains("\nCaution  one step allocates up to {units.size_text(step)}, ")
      == (shortfall > 0)
  })
}
