// Bursts, and how long each setting takes to recover from them.
import server/scenarios { run_command, write_file }
import ../main { expect_report, last_cell, small, with_tool }
import ./inputs { calm_after_burst, server_lifetimes, server_trace, until_second_burst }

test "--burst sets the rate that a burst exceeds" with scenarios {
  with_tool(() => {
    expect last_cell(run_command("{small} --burst 150kB").stdout, "Bursts") == "0.000 s to 0.002 s"

    report = run_command("{small} --burst 400kB").stdout
    expect last_cell(report, "Bursts") == "none" and last_cell(report, "default") == "-"
    expect not report.contains("Fastest recovery")
  })
}

const four_triggers =
  "--try gain=0,trigger=90 --try gain=0 --try gain=0,trigger=100 --try gain=0,trigger=0"

test "settings are compared by their recovery after a burst" with scenarios {
  with_tool(() => {
    write_file("trace", calm_after_burst)
    report = run_command("{small} {four_triggers}").stdout
    expect report.contains("\nBursts   0.000 s to 0.002 s\n")
    expect last_cell(report, "gain=0,trigger=90") == "0"
    expect last_cell(report, "gain=0") == "0"
    expect last_cell(report, "gain=0,trigger=100") == "never"
    expect last_cell(report, "gain=0,trigger=0") == "3.0 ms"
    expect last_cell(report, "Fastest recovery") == "gain=0,trigger=90 and gain=0"
  })
}

test "a quick recovery from only some of the bursts doesn't win" with scenarios {
  with_tool(() => {
    // The first setting's only collection is late, and ends before the second burst.
    write_file("trace", calm_after_burst + "1ms,30,scratch\n8ms,80,scratch\n")
    report = run_command("{small} --try gain=0,trigger=100 --try gain=0,trigger=0").stdout
    expect last_cell(report, "gain=0,trigger=100") == "only 1 of 2"
    expect last_cell(report, "gain=0,trigger=0") == "3.0 ms"
    expect last_cell(report, "Fastest recovery") == "gain=0,trigger=0"
  })
}

test "one on-time collection among late ones doesn't end a recovery" with scenarios {
  expected = """
    Trace    51.000 s of work, 5.5 GiB allocated, at most 605.9 MiB live
    Machine  680.0 MiB ceiling, scans 1.0 GiB/s, pauses 100 us for each collection
    Bursts   20.000 s to 21.000 s

    Setting  Peak memory         Lost time    Stalled  Longest pause        Late  Recovery
    default    680.0 MiB  2931.7 ms (5.4%)     6.6 ms         2.4 ms   38 of 844    11.9 s
    lean       680.0 MiB  4695.7 ms (8.4%)  1343.9 ms       125.6 ms  52 of 4059    13.1 s

    Least memory      all alike
    Least lost time   default
    Fastest recovery  default

                0                                                       51.000 s
    allocation  ▂▂▂▂▂▂▂▂▂▂▂▂▂▂▂▂▂▂▂▂▂▂▂▂▂██▂▂▂▂▂▂▂▂▂▂▂▂▂▂▂▂▂▂▂▂▂▂▂▂▂▂▂▂▂▂▂▂▂▂▂▂▂
    live data   ▁▁▁▁▁▁▁▁▁▁▁▁▁▁▁▁▁▁▁▁▁▁▁▁▁▆████████████▆▁▁▁▁▁▁▁▁▁▁▁▁▁▁▁▁▁▁▁▁▁▁▁▁▁
    default     ▁▁▁▁▁▁▁▁▁▁▁▁▁▁▁▁▁▁▁▁▁▁▁▁▁▆█████████████▇▁▁▁▁▁▁▁▁▁▁▁▁▁▁▁▁▁▁▁▁▁▁▁▁
                +........................++!+++++++++!..........................
    lean        ▁▁▁▁▁▁▁▁▁▁▁▁▁▁▁▁▁▁▁▁▁▁▁▁▁▆█████████████▁▁▁▁▁▁▁▁▁▁▁▁▁▁▁▁▁▁▁▁▁▁▁▁▁
                +........................++!!!!!!!!!!!!.........................

    A full bar is 680.0 MiB, or an allocation rate of 600.0 MiB/s.
    Under each heap:  . collecting   + the program assists   ! the program is stalled

    """
  expect_report(
    "20s,2000MiB,request\n1s,600MiB,session\n30s,3000MiB,request\n",
    "request,90,10ms\nrequest,10,500ms\nsession,100,10s\n",
    "--scan 1024MiB --ceiling 680MiB --try default --try lean",
    expected,
  )
}

test "a setting that is never late has a recovery of 0, and wins" with scenarios {
  expected = """
    Trace    16.000 s of work, 2.5 GiB allocated, at most 181.6 MiB live
    Machine  16.0 GiB ceiling, scans 4.0 GiB/s, pauses 100 us for each collection
    Bursts   5.000 s to 5.600 s, 10.600 s to 11.000 s

    Setting                        Peak memory        Lost time  Stalled  Longest pause       Late  Recovery
    lean                             234.5 MiB  419.9 ms (2.6%)        0         1.1 ms  66 of 156   10.0 ms
    growth=1000,trigger=30,gain=0    540.4 MiB    1.4 ms (0.0%)        0         100 us    0 of 14         0

    Least memory      lean
    Least lost time   growth=1000,trigger=30,gain=0
    Fastest recovery  growth=1000,trigger=30,gain=0

                                   0                                                       16.000 s
    allocation                     ▁▁▁▁▁▁▁▁▁▁▁▁▁▁▁▁▁▁▁▁▅▅▅▁▁▁▁▁▁▁▁▁▁▁▁▁▁▁▁▁▁▁██▁▁▁▁▁▁▁▁▁▁▁▁▁▁▁▁▁▁▁▁
    live data                      ▁▁▁▁▁▁▁▁▁▁▁▁▁▁▁▁▁▁▁▁▁▁▁▁▁▁▁▁▁▁▁▁▁▁▁▁▁▁▁▁▁▁▁▁▁▁▁▁▁▁▁▁▁▁▁▁▁▁▁▁▁▁▁▁
    lean                           ▁▁▁▁▁▁▁▁▁▁▁▁▁▁▁▁▁▁▁▁▁▁▁▁▁▁▁▁▁▁▁▁▁▁▁▁▁▁▁▁▁▁▁▁▁▁▁▁▁▁▁▁▁▁▁▁▁▁▁▁▁▁▁▁
                                   .++.++..............+++...................+++...................
    growth=1000,trigger=30,gain=0  ▁▁▁▁▁▁▁▁▁▁▁▁▁▁▁▁▁▁▁▁▁▁▁▁▁▁▁▁▁▁▁▁▁▁▁▁▁▁▁▁▁▁▁▁▁▁▁▁▁▁▁▁▁▁▁▁▁▁▁▁▁▁▁▁
                                   ..  .       .       ..  ..      .       . ..       .       .

    A full bar is 16.0 GiB, or an allocation rate of 1.5 GiB/s.
    Under each heap:  . collecting   + the program assists   ! the program is stalled

    """
  expect_report(
    server_trace,
    server_lifetimes,
    "--scan 4096MiB --ceiling 16384MiB --try lean --try growth=1000,trigger=30,gain=0",
    expected,
  )
}

test "late collections that end within a burst leave nothing to recover from" with scenarios {
  expected = """
    roomy: growth=300,trigger=70,gain=50,margin=20,assist=50

       Start       Live       Heap       Goal    Runway     Needed  Assisted  Stalled      Freed  Timing
     0.046 s    2.8 MiB    2.8 MiB    4.0 MiB   1.2 MiB   61.4 KiB         0        0        0 B  on time
     0.162 s    9.7 MiB    9.7 MiB   11.0 MiB   1.3 MiB  184.3 KiB         0        0        0 B  on time
     0.608 s   36.5 MiB   36.5 MiB   38.9 MiB   2.4 MiB  553.0 KiB         0        0        0 B  on time
     1.811 s   65.8 MiB  141.1 MiB  145.9 MiB   4.8 MiB    1.7 MiB         0        0   75.3 MiB  on time
     3.731 s   65.8 MiB  257.8 MiB  263.2 MiB   5.4 MiB    1.7 MiB         0        0  192.0 MiB  on time
     5.074 s   96.2 MiB  259.3 MiB  263.2 MiB   3.9 MiB   21.6 MiB    7.2 ms        0  163.1 MiB  late
     5.377 s  175.0 MiB  368.9 MiB  384.8 MiB  15.9 MiB   38.7 MiB   11.9 ms        0  193.9 MiB  late
     8.467 s   65.8 MiB  662.4 MiB  699.9 MiB  37.5 MiB    1.7 MiB         0        0  596.6 MiB  on time
    10.360 s   65.8 MiB  255.1 MiB  263.2 MiB   8.1 MiB    1.7 MiB         0        0  189.3 MiB  on time
    10.712 s   92.8 MiB  257.8 MiB  263.2 MiB   5.4 MiB   34.5 MiB    7.0 ms        0  165.0 MiB  late
    10.881 s  116.5 MiB  346.3 MiB  371.3 MiB  25.0 MiB   43.5 MiB    5.9 ms        0  229.8 MiB  late
    12.296 s   65.8 MiB  424.6 MiB  465.9 MiB  41.3 MiB    1.7 MiB         0        0  358.8 MiB  on time
    14.143 s   65.8 MiB  250.5 MiB  263.2 MiB  12.7 MiB    1.7 MiB         0        0  184.7 MiB  on time

    Time   33.3 ms lost: 1.3 ms paused, 32.0 ms assisting, 0 stalled
    Bytes  2,726,297,600 allocated = 69,101,159 live + 194,615,706 unreclaimed + 2,462,580,735 freed
    Burst  5.000 s to 5.600 s: recovered at once
    Burst  10.600 s to 11.000 s: recovered at once

    """
  expect_report(
    server_trace,
    server_lifetimes,
    "--scan 4096MiB --ceiling 16384MiB --try roomy --view collections",
    expected,
  )
}

test "even a setting that is never late doesn't recover from a burst that ends the trace"
    with scenarios {
  expected = """
    Trace    11.000 s of work, 2.1 GiB allocated, at most 181.6 MiB live
    Machine  16.0 GiB ceiling, scans 4.0 GiB/s, pauses 100 us for each collection
    Bursts   5.000 s to 5.600 s, 10.600 s to 11.000 s

    Setting                        Peak memory      Lost time  Stalled  Longest pause     Late     Recovery
    growth=1000,trigger=30,gain=0    540.4 MiB  1.2 ms (0.0%)        0         100 us  0 of 12  only 1 of 2

                                   0                                                       11.000 s
    allocation                     ▁▁▁▁▁▁▁▁▁▁▁▁▁▁▁▁▁▁▁▁▁▁▁▁▁▁▁▁▁▅▅▅▅▁▁▁▁▁▁▁▁▁▁▁▁▁▁▁▁▁▁▁▁▁▁▁▁▁▁▁▁███
    live data                      ▁▁▁▁▁▁▁▁▁▁▁▁▁▁▁▁▁▁▁▁▁▁▁▁▁▁▁▁▁▁▁▁▁▁▁▁▁▁▁▁▁▁▁▁▁▁▁▁▁▁▁▁▁▁▁▁▁▁▁▁▁▁▁▁
    growth=1000,trigger=30,gain=0  ▁▁▁▁▁▁▁▁▁▁▁▁▁▁▁▁▁▁▁▁▁▁▁▁▁▁▁▁▁▁▁▁▁▁▁▁▁▁▁▁▁▁▁▁▁▁▁▁▁▁▁▁▁▁▁▁▁▁▁▁▁▁▁▁
                                   ..    .          .           ..     .          .           .  ..

    A full bar is 16.0 GiB, or an allocation rate of 1.5 GiB/s.
    Under each heap:  . collecting   + the program assists   ! the program is stalled

    """
  expect_report(
    until_second_burst,
    server_lifetimes,
    "--scan 4096MiB --ceiling 16384MiB --try growth=1000,trigger=30,gain=0",
    expected,
  )
}

test "a late collection that outlasts its burst is timed to its end" with scenarios {
  expected = """
    roomy: growth=300,trigger=70,gain=50,margin=20,assist=50

      Start     Live      Heap      Goal    Runway     Needed  Assisted  Stalled     Freed  Timing
    0.014 s  2.8 MiB   2.8 MiB   4.0 MiB   1.2 MiB  614.4 KiB         0        0       0 B  on time
    0.022 s  9.0 MiB   9.0 MiB  11.2 MiB   2.2 MiB   15.9 MiB    3.0 ms        0       0 B  late
    0.044 s  4.3 MiB  20.0 MiB  32.0 MiB  12.0 MiB    1.5 MiB         0        0  15.7 MiB  on time
    0.073 s  4.3 MiB  13.0 MiB  17.2 MiB   4.2 MiB    1.5 MiB         0        0       0 B  on time so far

    Time   3.4 ms lost: 400 us paused, 3.0 ms assisting, 0 stalled
    Bytes  30,408,704 allocated = 4,823,450 live + 9,122,611 unreclaimed + 16,462,643 freed
    Burst  0.020 s to 0.024 s: recovered 2.0 ms later

    """
  expect_report(
    "20ms,4MiB,cache\n4ms,10MiB,upload\n50ms,15MiB,request\n",
    "cache,100,forever\nrequest,100,2ms\nupload,100,10ms\n",
    "--scan 1000MiB --ceiling 32MiB --try roomy --burst 500MiB --view collections",
    expected,
  )
}

test "a collection that's only on time so far doesn't end a recovery" with scenarios {
  expected = """
    roomy: growth=300,trigger=70,gain=50,margin=20,assist=50

      Start      Live      Heap      Goal   Runway    Needed  Assisted  Stalled  Freed  Timing
    0.014 s   2.8 MiB   2.8 MiB   4.0 MiB  1.2 MiB   1.2 MiB         0        0    0 B  on time
    0.025 s   9.0 MiB   9.0 MiB  11.2 MiB  2.2 MiB  15.3 MiB    6.0 ms        0    0 B  late
    0.031 s  12.1 MiB  14.1 MiB  20.0 MiB  5.9 MiB   2.5 MiB         0        0    0 B  on time so far

    Time   6.3 ms lost: 300 us paused, 6.0 ms assisting, 0 stalled
    Bytes  15,728,640 allocated = 4,404,020 live + 11,324,620 unreclaimed + 0 freed
    Burst  0.020 s to 0.030 s: not recovered when the trace ended

    """
  expect_report(
    "20ms,4MiB,cache\n10ms,10MiB,upload\n10ms,1MiB,request\n",
    "cache,100,forever\nrequest,100,2ms\nupload,100,10ms\n",
    "--scan 500MiB --ceiling 20MiB --try roomy --burst 500MiB --view collections",
    expected,
  )
}

test "a late collection that ends in its burst's last step doesn't count" with scenarios {
  expected = """
    roomy: growth=300,trigger=70,gain=50,margin=20,assist=50

      Start     Live     Heap      Goal   Runway     Needed  Assisted  Stalled  Freed  Timing
    0.014 s  2.8 MiB  2.8 MiB   4.0 MiB  1.2 MiB  409.6 KiB         0        0    0 B  on time
    0.022 s  8.0 MiB  8.0 MiB  11.2 MiB  3.2 MiB    8.0 MiB    1.0 ms        0    0 B  late

    Time   1.2 ms lost: 200 us paused, 1.0 ms assisting, 0 stalled
    Bytes  12,582,912 allocated = 4,194,304 live + 8,388,608 unreclaimed + 0 freed
    Burst  0.020 s to 0.024 s: recovered at once

    """
  expect_report(
    "20ms,4MiB,cache\n4ms,8MiB,upload\n50ms,0,\n",
    "cache,100,forever\nupload,100,10ms\n",
    "--scan 2000MiB --ceiling 32MiB --try roomy --burst 500MiB --view collections",
    expected,
  )
}

test "a program can recover from a later burst and not from an earlier one" with scenarios {
  with_tool(() => {
    // The only collection that ends stalls the program in the second burst.
    write_file(
      "trace",
      "duration,bytes,kind\n1ms,400,cache\n4ms,600,scratch\n1ms,250,scratch\n1ms,0,\n",
    )
    command = "{small} --burst 200kB --try unaided"
    expect last_cell(run_command(command).stdout, "unaided") == "only 1 of 2"
    expect run_command("{command} --view collections").stdout.ends_with(
      "Burst  0.000 s to 0.001 s: not recovered when the trace ended\n"
        + "Burst  0.005 s to 0.006 s: recovered at once\n"
    )
  })
}

test "settings that recover from the most bursts win, and yet miss a limit on recovery"
    with scenarios {
  expected = """
    Trace    0.390 s of work, 59.0 MiB allocated, at most 5.0 MiB live
    Machine  24.0 MiB ceiling, scans 500.0 MiB/s, pauses 100 us for each collection
    Bursts   0.100 s to 0.110 s, 0.170 s to 0.180 s, 0.240 s to 0.250 s and 2 more

    Setting          Peak memory       Lost time  Stalled  Longest pause      Late     Recovery
    default              9.0 MiB  20.9 ms (5.1%)        0         1.0 ms  13 of 25  only 4 of 5
    fixed                9.1 MiB  39.7 ms (9.2%)        0         1.1 ms  16 of 16        never
    default,gain=50      9.0 MiB  20.9 ms (5.1%)        0         1.0 ms  13 of 25  only 4 of 5

    Least memory      default and default,gain=50
    Least lost time   default and default,gain=50
    Fastest recovery  default and default,gain=50

    Setting          Delay in 100 ms  Scanning  Misses
    default                   9.1 ms     54.2%  recovery
    fixed                    13.3 ms     34.4%  recovery
    default,gain=50           9.1 ms     54.2%  recovery

    No setting tried meets the budget.

                     0                                                        0.390 s
    allocation       ▂▂▂▂▂▂▂▂▂▂▂▂▂▂▂▂██▂▂▂▂▂▂▂▂▂███▂▂▂▂▂▂▂▂▂██▂▂▂▂▂▂▂▂▂███▂▂▂▂▂▂▂▂▂██
    live data        ▁▁▁▁▂▂▂▂▂▂▂▂▂▂▂▂▂▂▂▂▂▂▂▂▂▂▂▂▂▂▂▂▂▂▂▂▂▂▂▂▂▂▂▂▂▂▂▂▂▂▂▂▂▂▂▂▂▂▂▂▂▂▂▂
    default          ▁▁▁▁▂▂▂▂▂▂▃▃▃▃▂▃▃▃▃▃▃▃▃▂▃▃▃▃▃▃▃▃▂▃▃▂▃▃▃▃▃▃▃▃▃▃▃▂▃▃▃▃▃▃▃▂▃▃▃▂▃▃▃▃
                         .. .+   ..  ++.. ..  .. ++.. ..  ..++... ..  .+++.. ...  .++
    fixed            ▁▁▁▁▂▂▂▂▂▃▃▃▂▂▃▃▃▄▃▃▃▃▃▂▂▃▃▃▄▄▃▃▃▃▃▂▃▃▃▄▄▃▃▃▃▃▂▂▃▃▃▄▄▃▃▃▃▃▂▃▃▃▄▄
                          .+    +    ++    +    +++   ++    ++    +    +++   ++    ++
    default,gain=50  ▁▁▁▁▂▂▂▂▂▂▃▃▃▃▂▃▃▃▃▃▃▃▃▂▃▃▃▃▃▃▃▃▂▃▃▂▃▃▃▃▃▃▃▃▃▃▃▂▃▃▃▃▃▃▃▂▃▃▃▂▃▃▃▃
                         .. .+   ..  ++.. ..  .. ++.. ..  ..++... ..  .+++.. ...  .++

    A full bar is 24.0 MiB, or an allocation rate of 500.0 MiB/s.
    Under each heap:  . collecting   + the program assists   ! the program is stalled

    """
  expect_report(
    "40ms,4MiB,cache\n" + "60ms,6MiB,temp\n10ms,5MiB,temp\n".repeat(5),
    "cache,100,forever\ntemp,100,2ms\n",
    "--scan 500MiB --ceiling 24MiB --try default --try fixed --try default,gain=50 "
      + "--budget recovery=1s",
    expected,
    exit_code: 4,
  )
}

test "a later burst's late collection is charged to an earlier one, across an idle spell"
    with scenarios {
  expected = """
    default: growth=100,trigger=70,gain=50,margin=20,assist=50

      Start     Live     Heap     Goal   Runway     Needed  Assisted  Stalled    Freed  Timing
    0.028 s  2.8 MiB  2.8 MiB  4.0 MiB  1.2 MiB  614.4 KiB         0        0      0 B  on time
    0.041 s  4.5 MiB  4.5 MiB  5.6 MiB  1.1 MiB    4.5 MiB    2.7 ms        0      0 B  late
    0.045 s  4.5 MiB  6.5 MiB  9.0 MiB  2.5 MiB    4.5 MiB    2.0 ms        0  2.0 MiB  late
    0.050 s  4.5 MiB  7.0 MiB  9.0 MiB  2.0 MiB        0 B         0        0  2.5 MiB  on time
    2.055 s  4.5 MiB  7.0 MiB  9.0 MiB  2.0 MiB    4.5 MiB    2.5 ms        0  2.5 MiB  late
    2.059 s  4.5 MiB  6.5 MiB  9.0 MiB  2.5 MiB    1.3 MiB         0        0  2.0 MiB  on time
    2.076 s  4.1 MiB  6.6 MiB  9.0 MiB  2.4 MiB  921.6 KiB         0        0  2.5 MiB  on time
    2.100 s  4.1 MiB  6.5 MiB  8.2 MiB  1.7 MiB  921.6 KiB         0        0  2.4 MiB  on time
    2.127 s  4.1 MiB  6.8 MiB  8.2 MiB  1.4 MiB  921.6 KiB         0        0  2.7 MiB  on time
    2.155 s  4.1 MiB  6.9 MiB  8.2 MiB  1.3 MiB  921.6 KiB         0        0      0 B  on time so far

    Time   8.2 ms lost: 1.0 ms paused, 7.2 ms assisting, 0 stalled
    Bytes  25,165,824 allocated = 4,404,020 live + 3,355,443 unreclaimed + 17,406,361 freed
    Burst  0.040 s to 0.050 s: recovered 2011.7 ms later
    Burst  2.050 s to 2.060 s: recovered at once

    """
  expect_report(
    "40ms,4MiB,cache\n10ms,5MiB,temp\n2s,0,\n10ms,5MiB,temp\n100ms,10MiB,temp\n",
    "cache,100,forever\ntemp,100,2ms\n",
    "--scan 500MiB --ceiling 24MiB --try default --burst 300MiB --view collections",
    expected,
  )
}
