// --search: the settings that it tries, and the other ceilings.
import server/scenarios { run_command, write_file }
import ../main { expect_report, small, with_tool }
import ../units
import ./inputs { server_lifetimes, server_trace, short_lifetimes, short_trace }

test "the search's choice joins the compared settings" with scenarios {
  expected = """
    Trace    16.000 s of work, 2.5 GiB allocated, at most 181.6 MiB live
    Machine  600.0 MiB ceiling, scans 400.0 MiB/s, pauses 100 us for each collection
    Bursts   5.000 s to 5.600 s, 10.600 s to 11.000 s

    Setting                         Peak memory          Lost time  Stalled  Longest pause        Late  Recovery
    default                           390.9 MiB   1200.9 ms (7.0%)        0         1.1 ms    19 of 49  184.0 ms
    fixed                             401.1 MiB  2039.5 ms (11.3%)        0         1.1 ms    36 of 37     never
    eager                             405.5 MiB   1011.0 ms (5.9%)        0         1.1 ms   12 of 103  123.7 ms
    lean                              408.4 MiB  5763.1 ms (26.5%)        0         1.1 ms  168 of 171     never
    roomy                             482.4 MiB    497.5 ms (3.0%)        0         1.0 ms     8 of 19         0
    unaided                           599.2 MiB    100.3 ms (0.6%)  96.1 ms        96.1 ms    13 of 42  345.0 ms
    growth=400,margin=20,assist=25    527.7 MiB    231.6 ms (1.4%)        0         333 us     6 of 14  227.3 ms

    Least memory      default
    Least lost time   unaided
    Fastest recovery  roomy

    Setting                         Delay in 100 ms  Scanning  Misses
    default                                100.1 ms     57.2%  lost, delay
    fixed                                  100.1 ms     43.2%  lost, delay
    eager                                  100.1 ms    108.2%  lost, delay
    lean                                   100.1 ms    171.2%  lost, delay
    roomy                                   86.6 ms     24.3%  lost, delay
    unaided                                 96.2 ms     43.9%  delay
    growth=400,margin=20,assist=25          33.3 ms     17.6%  -

    Choose growth=400,margin=20,assist=25

                                    0                                                       16.000 s
    allocation                      ▁▁▁▁▁▁▁▁▁▁▁▁▁▁▁▁▁▁▁▁▅▅▅▁▁▁▁▁▁▁▁▁▁▁▁▁▁▁▁▁▁▁██▁▁▁▁▁▁▁▁▁▁▁▁▁▁▁▁▁▁▁▁
    live data                       ▁▁▁▁▁▁▁▁▁▁▁▁▁▁▁▁▁▁▁▁▂▃▃▂▁▁▁▁▁▁▁▁▁▁▁▁▁▁▁▁▁▁▂▂▂▂▁▁▁▁▁▁▁▁▁▁▁▁▁▁▁▁▁▁
    default                         ▁▁▁▁▂▂▂▂▂▂▂▂▂▂▂▂▂▂▂▂▄▅▆▄▄▃▂▂▂▂▂▂▂▂▂▂▂▂▂▂▂▂▄▆▄▃▃▂▂▂▂▂▂▂▂▂▂▂▂▂▂▂▂▂
                                    ++++ + + . .........+++......... .........+++............ ......
    fixed                           ▁▁▁▁▂▂▂▂▂▂▂▂▂▂▂▂▂▂▂▂▄▅▆▄▄▅▅▅▅▂▂▂▂▂▂▂▂▂▂▂▂▂▄▅▅▄▄▂▃▂▂▂▂▂▂▂▂▂▂▂▂▂▂▂
                                    ++ + + + ++ + + ++ ++++    ..++ + + ++ + ++++++ + ++ + + .+ + +
    eager                           ▁▁▁▁▂▂▂▂▂▂▂▂▂▂▂▂▂▂▂▂▄▅▆▅▅▂▂▂▂▂▂▂▂▂▂▂▂▂▂▂▂▂▄▅▅▄▃▂▂▂▂▂▂▂▂▂▂▂▂▂▂▂▂▂
                                    ....................+++...................+++...................
    lean                            ▁▁▁▁▂▂▂▂▂▂▂▂▂▂▂▂▂▂▂▂▄▅▆▄▃▂▂▂▂▂▂▂▂▂▂▂▂▂▂▂▂▂▄▆▅▃▂▂▂▂▂▂▂▂▂▂▂▂▂▂▂▂▂▂
                                    ++++++++++++++++++++++++++++++++++++++++++++++++++++++++++++++++
    roomy                           ▁▁▁▁▂▂▂▂▂▂▃▃▃▄▄▂▂▃▃▃▅▆▇▇▇▄▅▅▅▆▆▂▃▃▃▃▂▂▃▃▃▄▅▆▅▅▃▄▄▄▅▅▅▂▂▃▃▃▃▂▃▃▃▄
                                    . +   ++     ..     +++..    ..   ..     .++..     ..    ..    .
    unaided                         ▁▁▁▁▂▂▂▂▂▂▂▂▂▂▂▂▂▂▂▂▄▇▇█▅▂▂▂▂▂▂▂▂▂▂▂▂▂▂▂▂▂▅█▆▆▄▃▂▂▂▂▂▂▂▂▂▂▂▂▂▂▂▂
                                    .... . . . .................. ........ ....!............ .......
    growth=400,margin=20,assist=25  ▁▁▁▁▂▂▂▃▃▃▄▄▄▂▂▃▃▃▄▄▆▇█▇▅▅▅▆▆▆▂▂▃▃▃▄▄▄▂▃▃▃▆█▇▄▄▅▅▅▂▂▃▃▃▄▄▂▂▃▃▃▄▄
                                    .  ++      ..       +++.    ..      ..    +++   ..      .

    A full bar is 600.0 MiB, or an allocation rate of 1.5 GiB/s.
    Under each heap:  . collecting   + the program assists   ! the program is stalled

    """
  expect_report(
    server_trace,
    server_lifetimes,
    "--scan 400MiB --ceiling 600MiB --budget lost=2%,delay=40ms --search",
    expected,
  )
}

test "the search's choice has its collections listed" with scenarios {
  expected = """
    default: growth=100,trigger=70,gain=50,margin=20,assist=50

      Start     Live     Heap      Goal     Runway     Needed  Assisted  Stalled      Freed  Timing
    0.028 s  2.8 MiB  2.8 MiB   4.0 MiB    1.2 MiB  614.4 KiB         0        0        0 B  on time
    0.048 s  4.1 MiB  4.8 MiB   5.6 MiB  819.2 KiB  921.6 KiB    600 us        0  716.8 KiB  late
    0.077 s  4.1 MiB  7.0 MiB   8.2 MiB    1.2 MiB  921.6 KiB         0        0    2.9 MiB  on time
    0.107 s  4.1 MiB  7.1 MiB   8.2 MiB    1.1 MiB  921.6 KiB         0        0    3.0 MiB  on time
    0.137 s  4.1 MiB  7.1 MiB   8.2 MiB    1.1 MiB    4.1 MiB    1.6 ms        0    3.0 MiB  late
    0.142 s  5.0 MiB  6.4 MiB   8.2 MiB    1.8 MiB   10.0 MiB    3.0 ms        0    1.4 MiB  late
    0.146 s  5.0 MiB  9.0 MiB  10.0 MiB    1.0 MiB   10.0 MiB    3.0 ms        0    4.0 MiB  late
    0.150 s  5.0 MiB  9.0 MiB  10.0 MiB    1.0 MiB   10.0 MiB    3.0 ms        0    4.0 MiB  late
    0.154 s  5.0 MiB  9.0 MiB  10.0 MiB    1.0 MiB   10.0 MiB    3.0 ms        0    4.0 MiB  late
    0.158 s  5.0 MiB  9.0 MiB  10.0 MiB    1.0 MiB    5.5 MiB    3.0 ms        0    4.0 MiB  late
    0.162 s  4.1 MiB  7.2 MiB  10.0 MiB    2.8 MiB  921.6 KiB         0        0    3.1 MiB  on time
    0.177 s  4.1 MiB  5.6 MiB   8.2 MiB    2.6 MiB  921.6 KiB         0        0    1.5 MiB  on time
    0.199 s  4.1 MiB  6.3 MiB   8.2 MiB    1.9 MiB  921.6 KiB         0        0    2.2 MiB  on time
    0.225 s  4.1 MiB  6.7 MiB   8.2 MiB    1.5 MiB  921.6 KiB         0        0    2.6 MiB  on time
    0.253 s  4.1 MiB  6.9 MiB   8.2 MiB    1.3 MiB  921.6 KiB         0        0    2.8 MiB  on time
    0.282 s  4.1 MiB  7.0 MiB   8.2 MiB    1.2 MiB  921.6 KiB         0        0    2.9 MiB  on time
    0.311 s  4.1 MiB  7.0 MiB   8.2 MiB    1.2 MiB  921.6 KiB         0        0    2.9 MiB  on time
    0.340 s  4.1 MiB  7.0 MiB   8.2 MiB    1.2 MiB  921.6 KiB         0        0    2.9 MiB  on time
    0.370 s  4.1 MiB  7.1 MiB   8.2 MiB    1.1 MiB  921.6 KiB         0        0    3.0 MiB  on time
    0.400 s  4.1 MiB  7.1 MiB   8.2 MiB    1.1 MiB  921.6 KiB         0        0    3.0 MiB  on time
    0.430 s  4.1 MiB  7.1 MiB   8.2 MiB    1.1 MiB  921.6 KiB         0        0    3.0 MiB  on time

    Time   19.3 ms lost: 2.1 ms paused, 17.2 ms assisting, 0 stalled
    Bytes  67,108,864 allocated = 4,404,020 live + 3,040,870 unreclaimed + 59,663,974 freed
    Burst  0.140 s to 0.160 s: recovered 3.0 ms later

    growth=400,margin=300,assist=90: growth=400,trigger=70,gain=50,margin=300,assist=90

      Start     Live      Heap      Goal    Runway     Needed  Assisted  Stalled     Freed  Timing
    0.028 s  2.8 MiB   2.8 MiB   4.0 MiB   1.2 MiB  614.4 KiB         0        0       0 B  on time
    0.111 s  4.1 MiB  11.1 MiB  14.0 MiB   2.9 MiB  921.6 KiB         0        0   7.0 MiB  on time
    0.149 s  5.0 MiB  16.0 MiB  20.5 MiB   4.5 MiB   10.0 MiB    3.0 ms        0  11.0 MiB  late
    0.156 s  5.0 MiB  12.0 MiB  24.0 MiB  12.0 MiB    4.6 MiB         0        0   7.0 MiB  on time
    0.166 s  4.1 MiB   9.6 MiB  24.0 MiB  14.4 MiB  921.6 KiB         0        0   5.5 MiB  on time
    0.246 s  4.1 MiB  12.1 MiB  20.5 MiB   8.4 MiB  921.6 KiB         0        0   8.0 MiB  on time
    0.350 s  4.1 MiB  14.5 MiB  20.5 MiB   6.0 MiB  921.6 KiB         0        0  10.4 MiB  on time

    Time   3.7 ms lost: 700 us paused, 3.0 ms assisting, 0 stalled
    Bytes  67,108,864 allocated = 4,404,020 live + 11,429,478 unreclaimed + 51,275,366 freed
    Burst  0.140 s to 0.160 s: recovered at once

    """
  expect_report(
    short_trace,
    short_lifetimes,
    "--scan 500MiB --ceiling 24MiB --try default "
      + "--budget lost=1.5%,recovery=0 --search --view collections",
    expected,
  )
}

test "a search finds a preset that meets the budget" with scenarios {
  expected = """
    Trace    16.000 s of work, 2.5 GiB allocated, at most 181.6 MiB live
    Machine  600.0 MiB ceiling, scans 400.0 MiB/s, pauses 100 us for each collection
    Bursts   5.000 s to 5.600 s, 10.600 s to 11.000 s

    Setting  Peak memory         Lost time  Stalled  Longest pause       Late  Recovery
    default    390.9 MiB  1200.9 ms (7.0%)        0         1.1 ms   19 of 49  184.0 ms
    eager      405.5 MiB  1011.0 ms (5.9%)        0         1.1 ms  12 of 103  123.7 ms

    Least memory      default
    Least lost time   eager
    Fastest recovery  eager

    Setting  Delay in 100 ms  Scanning  Misses
    default         100.1 ms     57.2%  lost
    eager           100.1 ms    108.2%  -

    Choose eager

                0                                                       16.000 s
    allocation  ▁▁▁▁▁▁▁▁▁▁▁▁▁▁▁▁▁▁▁▁▅▅▅▁▁▁▁▁▁▁▁▁▁▁▁▁▁▁▁▁▁▁██▁▁▁▁▁▁▁▁▁▁▁▁▁▁▁▁▁▁▁▁
    live data   ▁▁▁▁▁▁▁▁▁▁▁▁▁▁▁▁▁▁▁▁▂▃▃▂▁▁▁▁▁▁▁▁▁▁▁▁▁▁▁▁▁▁▂▂▂▂▁▁▁▁▁▁▁▁▁▁▁▁▁▁▁▁▁▁
    default     ▁▁▁▁▂▂▂▂▂▂▂▂▂▂▂▂▂▂▂▂▄▅▆▄▄▃▂▂▂▂▂▂▂▂▂▂▂▂▂▂▂▂▄▆▄▃▃▂▂▂▂▂▂▂▂▂▂▂▂▂▂▂▂▂
                ++++ + + . .........+++......... .........+++............ ......
    eager       ▁▁▁▁▂▂▂▂▂▂▂▂▂▂▂▂▂▂▂▂▄▅▆▅▅▂▂▂▂▂▂▂▂▂▂▂▂▂▂▂▂▂▄▅▅▄▃▂▂▂▂▂▂▂▂▂▂▂▂▂▂▂▂▂
                ....................+++...................+++...................

    A full bar is 600.0 MiB, or an allocation rate of 1.5 GiB/s.
    Under each heap:  . collecting   + the program assists   ! the program is stalled

    """
  expect_report(
    server_trace,
    server_lifetimes,
    "--scan 400MiB --ceiling 600MiB --try default --budget lost=6,memory=410MiB --search",
    expected,
  )
}

test "if no tuning can help, a budget and a search change nothing" with scenarios {
  expected = """
    Trace    0.460 s of work, 64.0 MiB allocated, at most 6.0 MiB live
    Machine  5.0 MiB ceiling, scans 500.0 MiB/s, pauses 100 us for each collection
    Bursts   0.140 s to 0.160 s
    Caution  one step allocates up to 1.0 MiB, so live data and scans may be off by that much

    No tuning can help: live data alone exceeds the ceiling at 0.140 s.
    It peaks at 6,291,456 bytes, and the ceiling is 5,242,880.
    Raise the ceiling, or have the program keep less.

                0                                                        0.460 s
    allocation  ▁▁▁▁▁▁▁▁▁▁▁▁▁▁▁▁▁▁▁████▁▁▁▁▁▁▁▁▁▁▁▁▁▁▁▁▁▁▁▁▁▁▁▁▁▁▁▁▁▁▁▁▁▁▁▁▁▁▁▁▁
    live data   ▂▂▃▄▅▆▆▆▆▆▆▆▆▆▆▆▆▆▆████▆▆▆▆▆▆▆▆▆▆▆▆▆▆▆▆▆▆▆▆▆▆▆▆▆▆▆▆▆▆▆▆▆▆▆▆▆▆▆▆▆

    A full bar is 6.0 MiB, or an allocation rate of 1000.0 MiB/s.

    """
  expect_report(
    short_trace,
    short_lifetimes,
    "--scan 500MiB --ceiling 5MiB --budget lost=50% --search",
    expected,
    exit_code: 1,
  )
}

test "if nothing meets the budget, the search names a higher ceiling that helps" with scenarios {
  expected = """
    Trace    16.000 s of work, 2.5 GiB allocated, at most 181.6 MiB live
    Machine  400.0 MiB ceiling, scans 400.0 MiB/s, pauses 100 us for each collection
    Bursts   5.000 s to 5.600 s, 10.600 s to 11.000 s

    Setting  Peak memory         Lost time   Stalled  Longest pause      Late  Recovery
    default    390.9 MiB  1200.9 ms (7.0%)         0         1.1 ms  19 of 49  184.0 ms
    roomy      399.6 MiB   932.4 ms (5.5%)  263.8 ms       212.2 ms  11 of 22  206.4 ms

    Least memory      default
    Least lost time   roomy
    Fastest recovery  default

    Setting  Delay in 100 ms  Scanning  Misses
    default         100.1 ms     57.2%  lost
    roomy           281.6 ms     29.5%  delay

    No setting tried meets the budget.
    With --ceiling 524288000 (500.0 MiB), choose growth=150,margin=100,assist=50

                0                                                       16.000 s
    allocation  ▁▁▁▁▁▁▁▁▁▁▁▁▁▁▁▁▁▁▁▁▅▅▅▁▁▁▁▁▁▁▁▁▁▁▁▁▁▁▁▁▁▁██▁▁▁▁▁▁▁▁▁▁▁▁▁▁▁▁▁▁▁▁
    live data   ▁▁▁▂▂▂▂▂▂▂▂▂▂▂▂▂▂▂▂▂▃▄▄▃▂▂▂▂▂▂▂▂▂▂▂▂▂▂▂▂▂▂▂▃▃▃▂▂▂▂▂▂▂▂▂▂▂▂▂▂▂▂▂▂
    default     ▁▁▁▂▂▃▃▃▃▃▃▃▃▃▃▃▃▃▃▃▆██▆▆▅▃▃▃▃▃▃▃▃▃▃▃▃▃▃▃▃▅█▆▄▄▃▃▃▃▃▃▃▃▃▃▃▃▃▃▃▃▃
                ++++ + + . .........+++......... .........+++............ ......
    roomy       ▁▁▁▂▂▃▃▃▃▃▄▄▅▅▆▃▃▄▄▅▇██▇▇▆▃▃▄▄▅▃▃▄▄▅▅▃▃▄▄▅▇██▅▄▄▅▅▆▆▆▃▄▄▅▅▃▃▄▄▅▅
                . +   ++     ..     +!!...   ..    ..     +!+.     ..    .     .

    A full bar is 400.0 MiB, or an allocation rate of 1.5 GiB/s.
    Under each heap:  . collecting   + the program assists   ! the program is stalled

    """
  expect_report(
    server_trace,
    server_lifetimes,
    "--scan 400MiB --ceiling 400MiB --try default --try roomy "
      + "--budget scanning=60%,delay=120ms --budget lost=6 --search",
    expected,
    exit_code: 4,
  )
}

test "the search says if no other ceiling helps, when the live data exceeds the memory limit"
    with scenarios {
  expected = """
    Trace    0.460 s of work, 64.0 MiB allocated, at most 6.0 MiB live
    Machine  24.0 MiB ceiling, scans 500.0 MiB/s, pauses 100 us for each collection
    Bursts   0.140 s to 0.160 s
    Caution  one step allocates up to 1.0 MiB, so live data and scans may be off by that much

    Setting  Peak memory       Lost time  Stalled  Longest pause     Late  Recovery
    default     13.0 MiB  19.3 ms (4.0%)        0         1.1 ms  7 of 21    3.0 ms

    Setting  Delay in 1 ms  Scanning  Misses
    default         1.1 ms     38.8%  memory, recovery

    No setting tried meets the budget.
    No other ceiling tried helps.

                0                                                        0.460 s
    allocation  ▁▁▁▁▁▁▁▁▁▁▁▁▁▁▁▁▁▁▁████▁▁▁▁▁▁▁▁▁▁▁▁▁▁▁▁▁▁▁▁▁▁▁▁▁▁▁▁▁▁▁▁▁▁▁▁▁▁▁▁▁
    live data   ▁▁▁▁▂▂▂▂▂▂▂▂▂▂▂▂▂▂▂▂▂▂▂▂▂▂▂▂▂▂▂▂▂▂▂▂▂▂▂▂▂▂▂▂▂▂▂▂▂▂▂▂▂▂▂▂▂▂▂▂▂▂▂▂
    default     ▁▁▁▁▂▂▂▂▂▃▃▃▂▃▃▃▃▃▃▄▅▅▄▃▂▃▂▃▃▂▃▃▃▃▃▃▃▃▃▃▃▃▃▃▃▃▃▃▃▃▃▃▃▂▃▃▃▂▃▃▃▂▃▃
                   .. .+  ..  ...  ++++... ..  ..  ..  ..  ..  ..  ..  ..  ..

    A full bar is 24.0 MiB, or an allocation rate of 1000.0 MiB/s.
    Under each heap:  . collecting   + the program assists   ! the program is stalled

    """
  expect_report(
    short_trace,
    short_lifetimes,
    "--scan 500MiB --ceiling 24MiB --try default "
      + "--budget memory=5MiB,recovery=1ms --window 1ms --search",
    expected,
    exit_code: 4,
  )
}

test "a search tries the budget's memory limit as a ceiling" with scenarios {
  expected = """
    Trace    16.000 s of work, 2.5 GiB allocated, at most 181.6 MiB live
    Machine  600.0 MiB ceiling, scans 400.0 MiB/s, pauses 100 us for each collection
    Bursts   5.000 s to 5.600 s, 10.600 s to 11.000 s

    Setting  Peak memory         Lost time  Stalled  Longest pause      Late  Recovery
    default    390.9 MiB  1200.9 ms (7.0%)        0         1.1 ms  19 of 49  184.0 ms

    Setting  Delay in 100 ms  Scanning  Misses
    default         100.1 ms     57.2%  memory

    No setting tried meets the budget.
    With --ceiling 314572800 (300.0 MiB), choose growth=100,margin=20,assist=90

                0                                                       16.000 s
    allocation  ▁▁▁▁▁▁▁▁▁▁▁▁▁▁▁▁▁▁▁▁▅▅▅▁▁▁▁▁▁▁▁▁▁▁▁▁▁▁▁▁▁▁██▁▁▁▁▁▁▁▁▁▁▁▁▁▁▁▁▁▁▁▁
    live data   ▁▁▁▁▁▁▁▁▁▁▁▁▁▁▁▁▁▁▁▁▂▃▃▂▁▁▁▁▁▁▁▁▁▁▁▁▁▁▁▁▁▁▂▂▂▂▁▁▁▁▁▁▁▁▁▁▁▁▁▁▁▁▁▁
    default     ▁▁▁▁▂▂▂▂▂▂▂▂▂▂▂▂▂▂▂▂▄▅▆▄▄▃▂▂▂▂▂▂▂▂▂▂▂▂▂▂▂▂▄▆▄▃▃▂▂▂▂▂▂▂▂▂▂▂▂▂▂▂▂▂
                ++++ + + . .........+++......... .........+++............ ......

    A full bar is 600.0 MiB, or an allocation rate of 1.5 GiB/s.
    Under each heap:  . collecting   + the program assists   ! the program is stalled

    """
  expect_report(
    server_trace,
    server_lifetimes,
    "--scan 400MiB --ceiling 600MiB --try default --budget memory=300MiB,lost=15 --search",
    expected,
    exit_code: 4,
  )
}

test "the search says if neither the memory limit nor a higher ceiling helps" with scenarios {
  expected = """
    Trace    0.460 s of work, 54.0 MiB allocated, at most 5.0 MiB live
    Machine  24.0 MiB ceiling, scans 500.0 MiB/s, pauses 100 us for each collection
    Bursts   0.140 s to 0.160 s

    Setting  Peak memory       Lost time  Stalled  Longest pause     Late  Recovery
    default      9.0 MiB  12.2 ms (2.6%)        0         1.0 ms  6 of 20    3.0 ms

    Setting  Delay in 100 ms  Scanning  Misses
    default          10.5 ms     35.8%  memory, lost

    No setting tried meets the budget.
    No other ceiling tried helps.

                0                                                        0.460 s
    allocation  ▂▂▂▂▂▂▂▂▂▂▂▂▂▂▂▂▂▂▂████▂▂▂▂▂▂▂▂▂▂▂▂▂▂▂▂▂▂▂▂▂▂▂▂▂▂▂▂▂▂▂▂▂▂▂▂▂▂▂▂▂
    live data   ▁▁▁▁▂▂▂▂▂▂▂▂▂▂▂▂▂▂▂▂▂▂▂▂▂▂▂▂▂▂▂▂▂▂▂▂▂▂▂▂▂▂▂▂▂▂▂▂▂▂▂▂▂▂▂▂▂▂▂▂▂▂▂▂
    default     ▁▁▁▁▂▂▂▂▂▃▃▃▂▃▃▃▃▃▃▃▃▃▃▃▂▃▃▃▃▃▂▃▃▃▃▃▃▃▃▃▃▃▃▃▃▃▃▃▃▃▂▃▃▃▂▃▃▃▂▃▃▃▃▃
                   .. .+  ..  ...  ++++. .. ..  ..  ..  ..  ..  ..  ..  ..  ...

    A full bar is 24.0 MiB, or an allocation rate of 500.0 MiB/s.
    Under each heap:  . collecting   + the program assists   ! the program is stalled

    """
  expect_report(
    "40ms,4MiB,cache\n100ms,10MiB,request\n20ms,10MiB,request\n300ms,30MiB,request\n",
    short_lifetimes,
    "--scan 500MiB --ceiling 24MiB --try default --budget memory=5MiB,lost=1 --search",
    expected,
    exit_code: 4,
  )
}

// No scan can end in time here, so the program loses no time only if the ceiling holds all its
// bytes.
fn advice_on_ceiling(bytes: Int, ceiling: Int) -> Text {
  write_file("trace", "duration,bytes,kind\n1ms,1,cache\n8ms,{bytes - 1},scratch\n")
  result = run_command(
    "trace lifetimes --scan 1 --ceiling {ceiling} --pause 0 --try unaided --budget lost=0 --search"
  )
  expect result.exit_code == 4
  (_, some(rest)) =
    result.stdout.cut_text("No setting tried meets the budget.\n") else panic("there's no choice")
  rest.lines()[0]
}

test "the first higher ceiling that helps is named, rounded down to a byte" with scenarios {
  with_tool(() => {
    var last = 1003
    for ceiling in [1253, 1504, 2006, 3009, 4012] {
      for bytes in [last + 1, ceiling] {
        expect advice_on_ceiling(bytes, 1003)
          == "With --ceiling {ceiling} ({units.size_text(ceiling)}), choose unaided"
      }

      last = ceiling
    }

    expect advice_on_ceiling(last + 1, 1003) == "No other ceiling tried helps."
  })
}

test "the memory limit is tried as a ceiling just if the live data fits in it" with scenarios {
  with_tool(() => {
    // At most 700 bytes are live, and the heap fills whatever ceiling it has. So the memory ties,
    // and the first setting that assists the most has the shortest stalls.
    write_file("trace", "duration,bytes,kind\n1ms,400,cache\n9ms,2700,scratch\n")
    search = "trace lifetimes --scan 1 --ceiling 1000 --try unaided --search --budget"
    fitting = run_command("{search} memory=700")
    expect fitting.exit_code == 4
    expect fitting.stdout.contains(
      "\nWith --ceiling 700 (700 B), choose growth=25,margin=20,assist=90\n"
    )

    too_low = run_command("{search} memory={each(699, 0)}")
    expect too_low.exit_code == 4 and too_low.stdout.contains("\nNo other ceiling tried helps.\n")
  })
}

// Nothing is live, so that fits in a limit of 0, but --ceiling would refuse it.
test "a ceiling of 0 is never named" with scenarios {
  with_tool(() => {
    write_file("trace", "duration,bytes,kind\n9ms,0,\n")
    result = run_command("{small} --every 2ms --budget memory=0,lost=0 --search")
    expect result.exit_code == 4 and result.stdout.contains("\nNo other ceiling tried helps.\n")
  })
}

test "a ceiling of 64 PiB is tried, and none above it" with scenarios {
  most = 1 << 56
  with_tool(() => {
    expect advice_on_ceiling(most, most / 2) == "With --ceiling {most} (64.0 PiB), choose unaided"
    expect advice_on_ceiling(most, most / 2 + 1) == "No other ceiling tried helps."
    expect advice_on_ceiling(most, most - 1) == "No other ceiling tried helps."
  })
}

test "a preset can be the choice at a memory limit that the live data just fits in" with scenarios {
  expected = """
    Trace    0.460 s of work, 54.0 MiB allocated, at most 5.0 MiB live
    Machine  24.0 MiB ceiling, scans 500.0 MiB/s, pauses 100 us for each collection
    Bursts   0.140 s to 0.160 s

    Setting  Peak memory       Lost time  Stalled  Longest pause     Late  Recovery
    default      9.0 MiB  12.2 ms (2.6%)        0         1.0 ms  6 of 20    3.0 ms

    Setting  Delay in 100 ms  Scanning  Misses
    default          10.5 ms     35.8%  memory

    No setting tried meets the budget.
    With --ceiling 5242880 (5.0 MiB), choose eager

                0                                                        0.460 s
    allocation  ▂▂▂▂▂▂▂▂▂▂▂▂▂▂▂▂▂▂▂████▂▂▂▂▂▂▂▂▂▂▂▂▂▂▂▂▂▂▂▂▂▂▂▂▂▂▂▂▂▂▂▂▂▂▂▂▂▂▂▂▂
    live data   ▁▁▁▁▂▂▂▂▂▂▂▂▂▂▂▂▂▂▂▂▂▂▂▂▂▂▂▂▂▂▂▂▂▂▂▂▂▂▂▂▂▂▂▂▂▂▂▂▂▂▂▂▂▂▂▂▂▂▂▂▂▂▂▂
    default     ▁▁▁▁▂▂▂▂▂▃▃▃▂▃▃▃▃▃▃▃▃▃▃▃▂▃▃▃▃▃▂▃▃▃▃▃▃▃▃▃▃▃▃▃▃▃▃▃▃▃▂▃▃▃▂▃▃▃▂▃▃▃▃▃
                   .. .+  ..  ...  ++++. .. ..  ..  ..  ..  ..  ..  ..  ..  ...

    A full bar is 24.0 MiB, or an allocation rate of 500.0 MiB/s.
    Under each heap:  . collecting   + the program assists   ! the program is stalled

    """
  expect_report(
    "40ms,4MiB,cache\n100ms,10MiB,temp\n20ms,10MiB,temp\n300ms,30MiB,temp\n",
    "cache,100,forever\ntemp,100,2ms\n",
    "--scan 500MiB --ceiling 24MiB --try default --budget memory=5MiB --search",
    expected,
    exit_code: 4,
  )
}
