// --budget: which limits each setting misses, and the choice.
import server/scenarios { CommandResult, run_command }
import ../main { expect_report, small, with_tool }
import ./inputs { server_lifetimes, server_trace }

test "a budget adds each setting's misses, and the choice" with scenarios {
  expected = """
    Trace    16.000 s of work, 2.5 GiB allocated, at most 181.6 MiB live
    Machine  400.0 MiB ceiling, scans 400.0 MiB/s, pauses 100 us for each collection
    Bursts   5.000 s to 5.600 s, 10.600 s to 11.000 s

    Setting  Peak memory          Lost time   Stalled  Longest pause        Late  Recovery
    default    390.9 MiB   1200.9 ms (7.0%)         0         1.1 ms    19 of 49  184.0 ms
    fixed      399.3 MiB  2043.2 ms (11.3%)    5.4 ms         5.4 ms    36 of 37     never
    eager      399.2 MiB   1096.4 ms (6.4%)  115.8 ms       115.8 ms   12 of 103  139.5 ms
    lean       399.4 MiB  5808.0 ms (26.6%)   27.9 ms        27.9 ms  167 of 172     never
    roomy      399.6 MiB    932.4 ms (5.5%)  263.8 ms       212.2 ms    11 of 22  206.4 ms
    unaided    400.0 MiB    916.2 ms (5.4%)  911.8 ms       318.9 ms    15 of 44  339.5 ms

    Least memory      default
    Least lost time   unaided
    Fastest recovery  eager

    Setting  Delay in 100 ms  Scanning  Misses
    default         100.1 ms     57.2%  -
    fixed           104.4 ms     43.2%  lost
    eager           214.8 ms    108.6%  delay
    lean            127.0 ms    172.6%  lost
    roomy           281.6 ms     29.5%  delay
    unaided         319.0 ms     48.6%  delay

    Choose default

                0                                                       16.000 s
    allocation  ▁▁▁▁▁▁▁▁▁▁▁▁▁▁▁▁▁▁▁▁▅▅▅▁▁▁▁▁▁▁▁▁▁▁▁▁▁▁▁▁▁▁██▁▁▁▁▁▁▁▁▁▁▁▁▁▁▁▁▁▁▁▁
    live data   ▁▁▁▂▂▂▂▂▂▂▂▂▂▂▂▂▂▂▂▂▃▄▄▃▂▂▂▂▂▂▂▂▂▂▂▂▂▂▂▂▂▂▂▃▃▃▂▂▂▂▂▂▂▂▂▂▂▂▂▂▂▂▂▂
    default     ▁▁▁▂▂▃▃▃▃▃▃▃▃▃▃▃▃▃▃▃▆██▆▆▅▃▃▃▃▃▃▃▃▃▃▃▃▃▃▃▃▅█▆▄▄▃▃▃▃▃▃▃▃▃▃▃▃▃▃▃▃▃
                ++++ + + . .........+++......... .........+++............ ......
    fixed       ▁▁▁▂▂▂▃▃▃▃▃▃▃▃▃▃▃▃▃▃▆██▆▆▇▇██▃▃▃▃▃▃▃▃▃▃▃▃▃▆█▇▆▆▃▄▃▃▃▃▃▃▃▃▃▃▃▃▃▃▂
                ++ + + + ++ + + ++ +++!    ..++ + + ++ + ++++++ + ++ + + .+ + +
    eager       ▁▁▁▂▂▂▂▂▂▂▂▂▂▂▂▂▂▂▂▂▅██▇▇▂▂▂▂▂▂▂▂▂▂▂▂▂▂▂▂▂▆█▇▅▄▂▂▂▂▂▂▂▂▂▂▂▂▂▂▂▂▂
                ....................++!...................+++...................
    lean        ▁▁▁▂▂▂▂▂▂▂▂▂▂▂▂▂▂▂▂▂▅▇█▅▄▂▂▂▂▂▂▂▂▂▂▂▂▂▂▂▂▂▅█▇▄▃▂▂▂▂▂▂▂▂▂▂▂▂▂▂▂▂▂
                ++++++++++++++++++++++!+++++++++++++++++++++++++++++++++++++++++
    roomy       ▁▁▁▂▂▃▃▃▃▃▄▄▅▅▆▃▃▄▄▅▇██▇▇▆▃▃▄▄▅▃▃▄▄▅▅▃▃▄▄▅▇██▅▄▄▅▅▆▆▆▃▄▄▅▅▃▃▄▄▅▅
                . +   ++     ..     +!!...   ..    ..     +!+.     ..    .     .
    unaided     ▁▁▁▂▂▃▃▃▃▃▃▃▃▃▃▃▃▃▃▃▆███▇▄▃▃▃▃▃▃▃▃▃▃▃▃▃▃▃▃▇███▅▄▃▃▃▃▃▃▃▃▃▃▃▃▃▃▃▃
                .... . . . ..........!.!.......... ........!.!.......... .......

    A full bar is 400.0 MiB, or an allocation rate of 1.5 GiB/s.
    Under each heap:  . collecting   + the program assists   ! the program is stalled

    """
  expect_report(
    server_trace,
    server_lifetimes,
    "--scan 400MiB --ceiling 400MiB --budget lost=7%,delay=150ms",
    expected,
  )
}

test "a figure at its limit meets it, and the first of two that tie is chosen" with scenarios {
  expected = """
    Trace    0.049 s of work, 6.0 MiB allocated, at most 125.4 KiB live
    Machine  16.0 MiB ceiling, scans 1000.0 MiB/s, pauses 1.0 ms for each collection
    Bursts   none
    Caution  one step allocates up to 125.4 KiB, so live data and scans may be off by that much

    Setting  Peak memory      Lost time  Stalled  Longest pause    Late  Recovery
    unaided      3.3 MiB  1.0 ms (2.0%)        0         1.0 ms  0 of 1         -
    default      3.3 MiB  1.0 ms (2.0%)        0         1.0 ms  0 of 1         -

    Least memory     all alike
    Least lost time  all alike

    Setting  Delay in 60000 ms  Scanning  Misses
    unaided             1.0 ms      0.0%  -
    default             1.0 ms      0.0%  -

    Choose unaided

                0                                         0.049 s
    allocation  █████████████████████████████████████████████████
    live data   ▁▁▁▁▁▁▁▁▁▁▁▁▁▁▁▁▁▁▁▁▁▁▁▁▁▁▁▁▁▁▁▁▁▁▁▁▁▁▁▁▁▁▁▁▁▁▁▁▁
    unaided     ▁▁▁▁▁▁▁▁▁▁▁▁▁▁▁▁▂▂▂▂▂▂▂▁▁▁▁▁▁▁▁▁▁▁▁▁▁▁▂▂▂▂▂▂▂▂▂▂▂
                                      .
    default     ▁▁▁▁▁▁▁▁▁▁▁▁▁▁▁▁▂▂▂▂▂▂▂▁▁▁▁▁▁▁▁▁▁▁▁▁▁▁▂▂▂▂▂▂▂▂▂▂▂
                                      .

    A full bar is 16.0 MiB, or an allocation rate of 122.4 MiB/s.
    Under each heap:  . collecting   + the program assists   ! the program is stalled

    """
  expect_report(
    "49ms,6MiB,request\n",
    "request,100,1ms\n",
    "--scan 1000MiB --ceiling 16MiB --pause 1000us --try unaided --try default "
      + "--budget lost=2%,delay=1ms,recovery=0 --window 60000ms",
    expected,
  )
}

test "with no choice every view exits with 4, and only the summary says more" with scenarios {
  with_tool(() => {
    command = "{small} --view {each("collections", "steps")}"
    stdout = run_command(command).stdout
    expect run_command("{command} --budget memory=1000") == CommandResult { stdout }
    expect run_command("{command} --budget memory=0") == CommandResult { exit_code: 4, stdout }

    result = run_command("{small} --budget memory=0")
    expect result.exit_code == 4
    expect result.stdout.contains("  memory\n\nNo setting tried meets the budget.\n\n")
  })
}
