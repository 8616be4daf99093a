// --every: collections that a timer starts.
import server/scenarios { CommandResult, run_command }
import ../main { expect_report, small, with_tool }
import ./inputs { server_lifetimes }

test "the timer frees an idle program's garbage, so that it recovers" with scenarios {
  expected = """
    Trace    16.000 s of work, 1000.0 MiB allocated, at most 181.6 MiB live
    Machine  600.0 MiB ceiling, scans 400.0 MiB/s, pauses 100 us for each collection
    Timer    every 7.000 s
    Bursts   5.000 s to 5.600 s

    Setting  Peak memory        Lost time  Stalled  Longest pause      Late  Recovery
    default    390.9 MiB  627.4 ms (3.8%)        0         1.0 ms  13 of 23  256.0 ms
    fixed      401.1 MiB  859.8 ms (5.1%)        0         1.0 ms  17 of 19  337.0 ms
    roomy      482.4 MiB  265.1 ms (1.6%)        0         1.0 ms   5 of 11         0

    Least memory      default
    Least lost time   roomy
    Fastest recovery  roomy

                0                                                       16.000 s
    allocation  ▁▁▁▁▁▁▁▁▁▁▁▁▁▁▁▁▁▁▁▁███
    live data   ▁▁▁▁▁▁▁▁▁▁▁▁▁▁▁▁▁▁▁▁▂▃▃▂▁▁▁▁▁▁▁▁▁▁▁▁▁▁▁▁▁▁▁▁▁▁▁▁▁▁▁▁▁▁▁▁▁▁▁▁▁▁▁▁
    default     ▁▁▁▁▂▂▂▂▂▂▂▂▂▂▂▂▂▂▂▂▄▅▆▆▄▂▂▂▂▁▁▁▁▁▁▁▁▁▁▁▁▁▁▁▁▁▁▁▁▁▁▁▁▁▁▁▁▁▁▁▁▁▁▁
                ++++ + + . .........+++..   .                           .
    fixed       ▁▁▁▁▂▂▂▂▂▂▂▂▂▂▂▂▂▂▂▂▄▅▆▅▃▃▃▃▃▁▁▁▁▁▁▁▁▁▁▁▁▁▁▁▁▁▁▁▁▁▁▁▁▁▁▁▁▁▁▁▁▁▁▁
                ++ + + + ++ + + ++ ++++.    .                           .
    roomy       ▁▁▁▁▂▂▂▂▂▂▃▃▃▄▄▂▂▃▃▃▅▆▇▆▆▃▃▃▃▁▁▁▁▁▁▁▁▁▁▁▁▁▁▁▁▁▁▁▁▁▁▁▁▁▁▁▁▁▁▁▁▁▁▁
                . +   ++     ..     +++..   .                           .

    A full bar is 600.0 MiB, or an allocation rate of 900.0 MiB/s.
    Under each heap:  . collecting   + the program assists   ! the program is stalled

    """
  expect_report(
    "1s,60MiB,cache\n4s,400MiB,request\n600ms,540MiB,upload\n10400ms,0,\n",
    server_lifetimes,
    "--scan 400MiB --ceiling 600MiB --try default --try fixed --try roomy --burst 300MiB "
      + "--every 7s",
    expected,
  )
}

test "timed collections are marked, and the next busy spell has the runway that was learned"
    with scenarios {
  expected = """
    default,gain=100: growth=100,trigger=70,gain=100,margin=20,assist=50

      Start     Live      Heap      Goal     Runway     Needed  Assisted  Stalled    Freed  Timing
    0.046 s  2.8 MiB   2.8 MiB   4.0 MiB    1.2 MiB  368.6 KiB         0        0      0 B  on time
    0.084 s  5.0 MiB   5.0 MiB   5.5 MiB  491.5 KiB  675.8 KiB    1.0 ms        0      0 B  late
    0.132 s  6.1 MiB   9.2 MiB  10.1 MiB  901.1 KiB    1.3 MiB    1.9 ms        0  3.1 MiB  late
    0.177 s  6.1 MiB  10.6 MiB  12.2 MiB    1.6 MiB    1.3 MiB         0        0  4.5 MiB  on time
    0.222 s  6.1 MiB  10.6 MiB  12.2 MiB    1.6 MiB    1.3 MiB         0        0  4.5 MiB  on time
    0.267 s  6.1 MiB  10.6 MiB  12.2 MiB    1.6 MiB    1.3 MiB         0        0  4.5 MiB  on time
    0.500 s  6.0 MiB   9.4 MiB  12.2 MiB    2.8 MiB        0 B         0        0  3.4 MiB  on time (timer)
    1.000 s  6.0 MiB   6.0 MiB  12.0 MiB    6.0 MiB        0 B         0        0      0 B  on time (timer)
    1.500 s  6.0 MiB   6.0 MiB  12.0 MiB    6.0 MiB        0 B         0        0      0 B  on time (timer)
    1.644 s  6.1 MiB  10.4 MiB  12.0 MiB    1.6 MiB    1.3 MiB         0        0  4.3 MiB  on time
    1.689 s  6.1 MiB  10.6 MiB  12.2 MiB    1.6 MiB    1.3 MiB         0        0  4.5 MiB  on time
    1.734 s  6.1 MiB  10.6 MiB  12.2 MiB    1.6 MiB    1.3 MiB         0        0  4.5 MiB  on time
    1.779 s  6.1 MiB  10.6 MiB  12.2 MiB    1.6 MiB    1.3 MiB         0        0  4.5 MiB  on time
    2.000 s  6.0 MiB   8.2 MiB  12.2 MiB    4.0 MiB        0 B         0        0      0 B  on time so far (timer)

    Time   4.4 ms lost: 1.4 ms paused, 3.0 ms assisting, 0 stalled
    Bytes  48,234,496 allocated = 6,291,456 live + 2,306,868 unreclaimed + 39,636,172 freed

    """
  expect_report(
    "100ms,6MiB,cache\n200ms,20MiB,temp\n1300ms,0,\n200ms,20MiB,temp\n205ms,0,\n",
    "cache,100,forever\ntemp,100,2ms\n",
    "--scan 500MiB --ceiling 64MiB --try default,gain=100 --burst 500MiB --every 500ms "
      + "--view collections",
    expected,
  )
}

test "the steps view shows a timed collection's pause, and what it frees" with scenarios {
  expected = """
    setting,step,clock_us,allocated,live,unreclaimed,freed,heap,trigger,goal,collecting,paused_us,assisted_us,stalled_us
    default,0,1000,1048576,1048576,0,0,1048576,2936012,4194304,0,0,0,0
    default,1,2000,2097152,2097152,0,0,2097152,2936012,4194304,0,0,0,0
    default,2,3000,2621440,2621440,0,0,2621440,2936012,4194304,0,0,0,0
    default,3,4000,2621440,2621440,0,0,2621440,2936012,4194304,0,0,0,0
    default,4,5250,2621440,2097152,524288,0,2621440,2936012,4194304,1,250,0,0
    default,5,6250,2621440,2097152,0,524288,2621440,3565158,4194304,0,0,0,0
    default,6,7250,2621440,2097152,0,524288,2097152,3565158,4194304,0,0,0,0
    default,7,8250,2621440,2097152,0,524288,2097152,3565158,4194304,0,0,0,0
    default,8,9500,2621440,2097152,0,524288,2097152,3565158,4194304,1,250,0,0
    default,9,10500,2621440,2097152,0,524288,2097152,3565158,4194304,0,0,0,0
    default,10,11500,2621440,2097152,0,524288,2097152,3565158,4194304,0,0,0,0
    default,11,12500,2621440,2097152,0,524288,2097152,3565158,4194304,0,0,0,0

    """
  expect_report(
    "2ms,2MiB,cache\n1ms,524288,temp\n9ms,0,\n",
    "cache,100,forever\ntemp,100,2ms\n",
    "--scan 1000MiB --ceiling 16MiB --pause 250us --try default --every 4ms --view steps",
    expected,
  )
}

test "a timed collection can be late, and stall the program" with scenarios {
  expected = """
    unaided,trigger=100,gain=0: growth=100,trigger=100,gain=0,margin=20,assist=0

      Start     Live     Heap     Goal   Runway    Needed  Assisted  Stalled    Freed  Timing
    0.099 s  2.0 MiB  2.0 MiB  4.0 MiB  2.0 MiB   8.3 MiB         0   5.0 ms      0 B  LATE, STALLED (timer)
    0.104 s  3.0 MiB  6.0 MiB  4.0 MiB      0 B  15.0 MiB         0  15.0 ms  3.0 MiB  LATE, STALLED
    0.107 s  3.0 MiB  6.0 MiB  6.0 MiB      0 B  15.0 MiB         0  15.0 ms  3.0 MiB  LATE, STALLED
    0.198 s  2.0 MiB  6.0 MiB  6.0 MiB      0 B       0 B         0        0      0 B  on time so far (timer)

    Time   35.4 ms lost: 400 us paused, 0 assisting, 35.0 ms stalled
    Bytes  12,582,912 allocated = 2,097,152 live + 4,194,304 unreclaimed + 6,291,456 freed
    Burst  0.100 s to 0.110 s: recovered at once

    """
  expect_report(
    "10ms,2MiB,cache\n90ms,0,\n10ms,10MiB,temp\n90ms,0,\n",
    "cache,100,forever\ntemp,100,2ms\n",
    "--scan 200MiB --ceiling 6MiB --try unaided,trigger=100,gain=0 --burst 500MiB "
      + "--every 99ms --view collections",
    expected,
  )
}

test "the timer starts no collection at the trace's start or its end" with scenarios {
  expected = """
    default: growth=100,trigger=70,gain=50,margin=20,assist=50

    No collection was needed.

    Time   0 lost: 0 paused, 0 assisting, 0 stalled
    Bytes  1,048,576 allocated = 2,098 live + 1,046,478 unreclaimed + 0 freed

    """
  expect_report(
    "1s,1MiB,temp\n",
    "temp,100,2ms\n",
    "--scan 100MiB --ceiling 16MiB --try default --every 1s --view collections",
    expected,
  )
}

test "the timer applies to the settings of a search" with scenarios {
  expected = """
    Trace    2.900 s of work, 44.0 MiB allocated, at most 13.3 MiB live
    Machine  64.0 MiB ceiling, scans 500.0 MiB/s, pauses 100 us for each collection
    Timer    every 1.000 s
    Bursts   none

    Setting                        Peak memory       Lost time  Stalled  Longest pause    Late  Recovery
    default                           17.6 MiB  11.6 ms (0.4%)        0         1.0 ms  5 of 8         -
    growth=100,margin=20,assist=0     17.7 MiB   800 us (0.0%)        0         100 us  5 of 8         -

    Least memory     default
    Least lost time  growth=100,margin=20,assist=0

    Setting                        Delay in 100 ms  Scanning  Misses
    default                                 6.0 ms      4.6%  lost
    growth=100,margin=20,assist=0           300 us      4.6%  -

    Choose growth=100,margin=20,assist=0

                                   0                                                        2.900 s
    allocation                     ▆▆███                   ███                   ███
    live data                      ▁▁▂▂▂▂▂▂▂▂▂▂▂▂▁▁▁▁▁▁▁▁▁▁▂▂▂▂▂▂▂▂▂▂▂▂▁▁▁▁▁▁▁▁▁▁▂▂▂▂▂▂▂▂▂▂▂▂▁▁▁▁▁▁
    default                        ▁▁▂▃▃▃▃▃▃▃▃▃▃▃▃▃▃▃▃▃▃▃▃▁▂▂▃▃▃▃▃▃▃▃▃▃▃▃▃▃▃▃▃▃▃▁▂▂▃▃▃▃▃▃▃▃▃▃▃▃▃▃▃▃
                                   .+++                  .  +                  .  +
    growth=100,margin=20,assist=0  ▁▁▂▃▃▃▃▃▃▃▃▃▃▃▃▃▃▃▃▃▃▃▃▁▂▃▃▃▃▃▃▃▃▃▃▃▃▃▃▃▃▃▃▃▃▁▂▃▃▃▃▃▃▃▃▃▃▃▃▃▃▃▃▃
                                   ....                  .  .                  .  .

    A full bar is 64.0 MiB, or an allocation rate of 120.0 MiB/s.
    Under each heap:  . collecting   + the program assists   ! the program is stalled

    """
  expect_report(
    "100ms,8MiB,cache\n100ms,12MiB,upload\n900ms,0,\n100ms,12MiB,upload\n900ms,0,\n100ms,12MiB,upload\n700ms,0,\n",
    "cache,100,forever\nupload,70,20ms\nupload,30,400ms\n",
    "--scan 500MiB --ceiling 64MiB --try default --burst 500MiB --every 1s "
      + "--budget lost=0.1%,scanning=8% --search",
    expected,
  )
}

test "the summary names the timer even if no tuning can help" with scenarios {
  expected = """
    Trace    0.040 s of work, 10.0 MiB allocated, at most 10.0 MiB live
    Machine  8.0 MiB ceiling, scans 500.0 MiB/s, pauses 100 us for each collection
    Timer    every 2.500 s
    Bursts   none

    No tuning can help: live data alone exceeds the ceiling at 0.032 s.
    It peaks at 10,485,760 bytes, and the ceiling is 8,388,608.
    Raise the ceiling, or have the program keep less.

                0                                0.040 s
    allocation  ████████████████████████████████████████
    live data   ▁▁▁▁▁▂▂▂▂▂▃▃▃▃▃▄▄▄▄▄▅▅▅▅▅▆▆▆▆▆▇▇▇▇▇█████

    A full bar is 10.0 MiB, or an allocation rate of 250.0 MiB/s.

    """
  expect_report(
    "40ms,10MiB,cache\n",
    "cache,100,forever\n",
    "--scan 500MiB --ceiling 8MiB --every 2500ms",
    expected,
    exit_code: 1,
  )
}

test "a timer that's longer than the trace only adds its line" with scenarios {
  (period, shown) = each(("6000us", "0.006"), ("1h30m", "5400.000"), ("1000000h", "3600000000.000"))
  with_tool(() => {
    stdout = run_command(small).stdout.replace("\nBursts ", "\nTimer    every {shown} s\nBursts ")
    expect run_command("{small} --every {period}") == CommandResult { stdout }
  })
}

test "a multiple of the timer is skipped while a collection runs, and not put off" with scenarios {
  expected = """
    default: growth=100,trigger=70,gain=50,margin=20,assist=50

      Start     Live     Heap     Goal   Runway  Needed  Assisted  Stalled  Freed  Timing
    0.020 s  2.0 MiB  2.0 MiB  4.0 MiB  2.0 MiB     0 B         0        0    0 B  on time (timer)
    0.060 s  2.0 MiB  2.0 MiB  4.0 MiB  2.0 MiB     0 B         0        0    0 B  on time (timer)

    Time   200 us lost: 200 us paused, 0 assisting, 0 stalled
    Bytes  2,097,152 allocated = 2,097,152 live + 0 unreclaimed + 0 freed

    """
  expect_report(
    "10ms,2MiB,cache\n90ms,0,\n",
    "cache,100,forever\ntemp,100,2ms\n",
    "--scan 80MiB --ceiling 16MiB --try default --burst 500MiB --every 20ms --view collections",
    expected,
  )
}
