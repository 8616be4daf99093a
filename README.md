# gcpace

gcpace is a command that helps you tune a concurrent garbage collector. You tell it what your program
allocates, how long its objects live, how fast the collector scans and how much memory there is. It
plays the program a millisecond at a time, and shows when the collector starts too late and holds up
useful work. It compares the collector's settings by peak memory, lost running time and recovery after
a burst of allocation, or says that no tuning can help. Given a budget, it finds a setting that meets it.

The model's main rules are proved, such as that every byte is accounted for and live bytes are never
freed. Reading the input and printing the report are only tested.
[The details](#whats-proved-and-whats-tested) are near the end.

## Comparing settings
Build the command with `stet release -o out/gcpace`. Then give it a trace, a file of lifetimes, the
bytes that the collector scans in a second and the most memory that the heap may take. This compares
three settings on the sample files:

```
$ out/gcpace examples/trace.csv examples/lifetimes.csv --scan 400MiB --ceiling 400MiB \
    --try default --try fixed --try roomy,gain=100
Trace    16.000 s of work, 2.5 GiB allocated, at most 181.6 MiB live
Machine  400.0 MiB ceiling, scans 400.0 MiB/s, pauses 100 us for each collection
Bursts   5.000 s to 5.600 s, 10.600 s to 11.000 s

Setting         Peak memory          Lost time   Stalled  Longest pause      Late  Recovery
default           390.9 MiB   1200.9 ms (7.0%)         0         1.1 ms  19 of 49  184.0 ms
fixed             399.3 MiB  2043.2 ms (11.3%)    5.4 ms         5.4 ms  36 of 37     never
roomy,gain=100    399.5 MiB    869.0 ms (5.2%)  199.8 ms       188.4 ms  11 of 19   90.0 ms

Least memory      default
Least lost time   roomy,gain=100
Fastest recovery  roomy,gain=100

                0                                                       16.000 s
allocation      ▁▁▁▁▁▁▁▁▁▁▁▁▁▁▁▁▁▁▁▁▅▅▅▁▁▁▁▁▁▁▁▁▁▁▁▁▁▁▁▁▁▁██▁▁▁▁▁▁▁▁▁▁▁▁▁▁▁▁▁▁▁▁
live data       ▁▁▁▂▂▂▂▂▂▂▂▂▂▂▂▂▂▂▂▂▃▄▄▃▂▂▂▂▂▂▂▂▂▂▂▂▂▂▂▂▂▂▂▃▃▃▂▂▂▂▂▂▂▂▂▂▂▂▂▂▂▂▂▂
default         ▁▁▁▂▂▃▃▃▃▃▃▃▃▃▃▃▃▃▃▃▆██▆▆▅▃▃▃▃▃▃▃▃▃▃▃▃▃▃▃▃▅█▆▄▄▃▃▃▃▃▃▃▃▃▃▃▃▃▃▃▃▃
                ++++ + + . .........+++......... .........+++............ ......
fixed           ▁▁▁▂▂▂▃▃▃▃▃▃▃▃▃▃▃▃▃▃▆██▆▆▇▇██▃▃▃▃▃▃▃▃▃▃▃▃▃▆█▇▆▆▃▄▃▃▃▃▃▃▃▃▃▃▃▃▃▃▂
                ++ + + + ++ + + ++ +++!    ..++ + + ++ + ++++++ + ++ + + .+ + +
roomy,gain=100  ▁▁▁▂▂▃▃▄▄▃▃▄▄▅▅▆▃▃▄▄▇████▅▆▆▇▇██▃▃▄▄▅▅▆▃▃▄███▆▄▅▅▆▆▇▇██▃▃▄▄▅▅▆▃▃
                + +    ++     ..    +!+..     ..     ..   +!+.       ..     ..

A full bar is 400.0 MiB, or an allocation rate of 1.5 GiB/s.
Under each heap:  . collecting   + the program assists   ! the program is stalled
```

## The two files
Both files are CSV. Each row of the trace is a stretch of the program's running time, in whole
milliseconds, over which it allocates one kind of object evenly. An idle row has 0 bytes, and needs no
kind. `MB` is 1000², and `MiB` is 1024². A size with a unit loses any fraction of a byte, here or in an
option, so `1.5B` is 1 and `0.5B` is 0.

```
duration,bytes,kind
1s,60MiB,cache
4s,400MiB,request
```

The lifetimes say how long each kind's bytes stay live. A kind's percents add up to 100. Each has up
to four decimal places and no `%` sign, and may be written as `2.5` or `9.75e+01`.

```
kind,percent,lifetime
cache,100,forever
request,90,10ms
request,10,500ms
```

## The collector and its settings
A collection runs on a core of its own. It scans what was live when it started, at `--scan` bytes a
second, and then frees what was dead at that time. It should end before the heap reaches a **goal**.
It starts at a **trigger**, and the room left between the heap and the goal is its **runway**. If it
falls behind, the program **assists** with the scan. If an allocation would pass the ceiling, the
program **stalls** until there's room. After each collection, the controller moves the trigger
toward the place that would have left enough runway.

| Knob, in percent | Default | What it sets |
|-|-|-|
| `growth` | 100 | how far the goal is above the live data |
| `trigger` | 70 | the first trigger, from the live data (0) to the goal (100) |
| `gain` | 50 | how much of the trigger's error each collection corrects |
| `margin` | 20 | the runway to leave beyond what the last collection needed |
| `assist` | 50 | the most of its time that the program gives to scanning |

Each `--try` gives a setting, which is a preset, changes to knobs, or both, as in `roomy,gain=100`.
Without `--try`, all the presets are compared: `default`, `fixed` (trigger=90,gain=0), `eager`
(trigger=30,margin=300), `lean` (growth=30), `roomy` (growth=300) and `unaided` (assist=0).

## Reading the report
The first lines sum up the trace and the machine, and list the bursts. A **burst** is an unbroken
stretch of the trace that allocates at more than twice its median rate. **A noisy trace, or one that's
idle for half its time, needs `--burst`** to set that rate, or else its ordinary allocation counts as
bursts. The table then has a row for each setting:

- **Peak memory** is the largest that the heap got.
- **Lost time** is pauses, assists and stalls, and its percentage is of all the elapsed time.
- **Stalled** is the part of that in which the program waited for room.
- **Longest pause** is the most time lost around one millisecond of useful work.
- **Late** counts the collections that needed an assist, caused a stall or overran their goal.
- **Recovery** is how long the collector went on being late after a burst. The table has the slowest.
  `never` and `only 1 of 2` mean that the trace ended first, and `-` that there were no bursts. Read
  [its limits](#recovery) before you rely on it.

The best settings by each measure come next. Last is a chart of the trace from left to right, with the
program's allocation, its live data and each setting's heap. Each column shows the worst of its steps.

## Other options, and exit codes
- `--burst 300MiB` makes a burst whatever allocates more than that in a second.
- `--pause 100us` is how long the program stops when a collection starts, and that's the default.
- `--view collections` lists each collection, with the runway that it had and the runway that it
  needed, and then where the time and the bytes went.
- `--view steps` prints every millisecond as CSV, for plotting.
- `--budget`, `--window`, `--search` and `--every` are described in the next two sections.

The command exits with 0 after a comparison, 1 if no tuning can help, 2 for bad input, 3 if output was
lost, 4 if no setting tried meets the budget, and 141 if its reader closed the pipe. **The two detailed
views, `collections` and `steps`, show a missed budget only by the exit code.**

## Finding a setting for a budget
`--budget` says what you can afford, and `--search` looks for a setting that meets it:

```
$ out/gcpace examples/trace.csv examples/lifetimes.csv --scan 400MiB --ceiling 600MiB \
    --try default --try unaided --budget lost=2%,delay=40ms --search
Trace    16.000 s of work, 2.5 GiB allocated, at most 181.6 MiB live
Machine  600.0 MiB ceiling, scans 400.0 MiB/s, pauses 100 us for each collection
Bursts   5.000 s to 5.600 s, 10.600 s to 11.000 s

Setting                         Peak memory         Lost time  Stalled  Longest pause      Late  Recovery
default                           390.9 MiB  1200.9 ms (7.0%)        0         1.1 ms  19 of 49  184.0 ms
unaided                           599.2 MiB   100.3 ms (0.6%)  96.1 ms        96.1 ms  13 of 42  345.0 ms
growth=400,margin=20,assist=25    527.7 MiB   231.6 ms (1.4%)        0         333 us   6 of 14  227.3 ms

Least memory      default
Least lost time   unaided
Fastest recovery  default

Setting                         Delay in 100 ms  Scanning  Misses
default                                100.1 ms     57.2%  lost, delay
unaided                                 96.2 ms     43.9%  delay
growth=400,margin=20,assist=25          33.3 ms     17.6%  -

Choose growth=400,margin=20,assist=25

                                0                                                       16.000 s
allocation                      ▁▁▁▁▁▁▁▁▁▁▁▁▁▁▁▁▁▁▁▁▅▅▅▁▁▁▁▁▁▁▁▁▁▁▁▁▁▁▁▁▁▁██▁▁▁▁▁▁▁▁▁▁▁▁▁▁▁▁▁▁▁▁
live data                       ▁▁▁▁▁▁▁▁▁▁▁▁▁▁▁▁▁▁▁▁▂▃▃▂▁▁▁▁▁▁▁▁▁▁▁▁▁▁▁▁▁▁▂▂▂▂▁▁▁▁▁▁▁▁▁▁▁▁▁▁▁▁▁▁
default                         ▁▁▁▁▂▂▂▂▂▂▂▂▂▂▂▂▂▂▂▂▄▅▆▄▄▃▂▂▂▂▂▂▂▂▂▂▂▂▂▂▂▂▄▆▄▃▃▂▂▂▂▂▂▂▂▂▂▂▂▂▂▂▂▂
                                ++++ + + . .........+++......... .........+++............ ......
unaided                         ▁▁▁▁▂▂▂▂▂▂▂▂▂▂▂▂▂▂▂▂▄▇▇█▅▂▂▂▂▂▂▂▂▂▂▂▂▂▂▂▂▂▅█▆▆▄▃▂▂▂▂▂▂▂▂▂▂▂▂▂▂▂▂
                                .... . . . .................. ........ ....!............ .......
growth=400,margin=20,assist=25  ▁▁▁▁▂▂▂▃▃▃▄▄▄▂▂▃▃▃▄▄▆▇█▇▅▅▅▆▆▆▂▂▃▃▃▄▄▄▂▃▃▃▆█▇▄▄▅▅▅▂▂▃▃▃▄▄▂▂▃▃▃▄▄
                                .  ++      ..       +++.    ..      ..    +++   ..      .

A full bar is 600.0 MiB, or an allocation rate of 1.5 GiB/s.
Under each heap:  . collecting   + the program assists   ! the program is stalled
```

| Limit | The figure that may be at most that |
|-|-|
| `memory=SIZE` | peak memory |
| `lost=PERCENT` | lost time, as a percentage of elapsed time |
| `delay=TIME` | the most time lost in any window of consecutive steps, or in the whole trace if that's shorter |
| `scanning=PERCENT` | the scan times of all the collections that started, each counted whole, as a percentage of the useful work |
| `recovery=TIME` | the slowest recovery. It's missed if any burst has none, and met if there are no bursts |

`--budget` may be repeated, and all its limits apply, to the exact figures. Percents have up to four
decimal places, and `%` is optional. `--window 100ms` is the window's length, in whole milliseconds
from 1ms to 60s. At 1ms, delay is the longest pause. A scan time is the collection's live data at the
scan speed, rounded up to a microsecond.

Of the settings that meet every limit, the choice has the least peak memory, then the least lost time,
and then comes first. Without `--search`, it's one of the compared settings. With it, every view
tries these 120 combinations after them, and then the six presets. One is shown only if it's the choice.

- `growth` 25, 50, 100, 150, 200 or 400
- `margin` 20, 100, 300 or 1000
- `assist` 0, 10, 25, 50 or 90

If there's still no choice, the summary tries them all again at other ceilings. The first is the
budget's `memory` limit, if that's below the ceiling and the live data fits in it. Then come 125, 150,
200, 300 and 400 percent of the ceiling, up to 64 PiB. It names the first that helps, or says "No other
ceiling tried helps", and the exit code is 4 either way. With `--ceiling 400MiB`, the search above says:

```
No setting tried meets the budget.
With --ceiling 629145600 (600.0 MiB), choose growth=400,margin=20,assist=25
```

**The search isn't exhaustive.** A setting between or beyond these, or with another `trigger` or
`gain`, may do better, or meet a budget that none of these does. A ceiling between two that were tried
may be enough. **The choice fits only the given trace,** and may miss the budget on any other.

## Collecting on a timer
Only allocation starts a collection, so a program that goes idle keeps its garbage. In
examples/idle.csv, `fixed` holds 156.6 MiB of it for ten seconds, and its recovery is `never`.
`--every TIME` also starts one at each multiple of TIME, however small the heap is:

```
$ out/gcpace examples/idle.csv examples/lifetimes.csv --scan 400MiB --ceiling 600MiB \
    --try fixed --burst 300MiB --every 2s
Trace    16.000 s of work, 1000.0 MiB allocated, at most 181.6 MiB live
Machine  600.0 MiB ceiling, scans 400.0 MiB/s, pauses 100 us for each collection
Timer    every 2.000 s
Bursts   5.000 s to 5.600 s

Setting  Peak memory        Lost time  Stalled  Longest pause      Late  Recovery
fixed      402.6 MiB  844.0 ms (5.0%)        0         1.0 ms  16 of 23  155.0 ms

            0                                                       16.000 s
allocation  ▁▁▁▁▁▁▁▁▁▁▁▁▁▁▁▁▁▁▁▁███
live data   ▁▁▁▁▁▁▁▁▁▁▁▁▁▁▁▁▁▁▁▁▂▃▃▂▁▁▁▁▁▁▁▁▁▁▁▁▁▁▁▁▁▁▁▁▁▁▁▁▁▁▁▁▁▁▁▁▁▁▁▁▁▁▁▁
fixed       ▁▁▁▁▂▂▂▂▂▂▂▂▂▂▂▂▂▂▂▂▄▅▆▆▄▁▁▁▁▁▁▁▁▁▁▁▁▁▁▁▁▁▁▁▁▁▁▁▁▁▁▁▁▁▁▁▁▁▁▁▁▁▁▁
            ++ + + +. + ++ +. + +++..       .       .       .       .

A full bar is 600.0 MiB, or an allocation rate of 900.0 MiB/s.
Under each heap:  . collecting   + the program assists   ! the program is stalled
```

TIME is a whole number of milliseconds, at least 1ms, and goes by the trace's time. There's no
collection for it at 0 or at the trace's very end. The timer applies to every setting, including those
of a search, at every ceiling. **A multiple is skipped if a collection is still running,** since only
one runs at a time.

A collection is **timed** if the timer starts it in a step where the trigger isn't passed, and
`--view collections` marks it `(timer)`. It counts in every figure like any other, and the goal is set
from its live data. But the trigger keeps its position between the live data and the goal, whatever
the gain, since a quiet moment says nothing about the runway that a busy one needs.

## What the figures can miss
### Recovery
Recovery measures the collector keeping up, and not memory. Each burst is judged by itself, so a
setting can recover from a later one and not from an earlier.

For each burst, take in order the collections that end in a step after the burst's last, including one
that was under way when the burst ended. One that's still running when the trace ends is taken only if
it's late so far. Go on through later bursts, and stop at the first two in a row that are on time, or
when there are no more. The first of these that fits is the answer:

1. No setting recovers from a burst that lasts to the trace's end.
2. If none of those taken is late, or there are none, recovery is 0, or "at once".
3. If the last one taken is late, the program has not recovered.
4. Recovery is the elapsed time from the burst's end to the end of the last late one taken.

The figure has these limits:

- Two on-time collections don't promise that no late one follows.
- A program that never collects again after a late collection that outlasted the burst shows as not
  recovered.
- A recovery can be nearly all idle time, when late collections of a later burst are charged to an
  earlier one.
- One on-time collection at the trace's end can count as recovering. So can timed ones in an idle spell.
- A dip of one millisecond splits a burst, and the first part's recovery then includes the rest.
- A trace that ends in a burst meets no recovery budget, so it needs to be longer.

### The step, and the Caution line
The model goes in steps of one millisecond, which can put it off by about a step's allocation in
either direction:

- **Live data may be too high,** since a lifetime is rounded up to whole steps. At 1 GB/s, objects
  that live for 10 us count as 1 MB and not 10 kB. This can decide "no tuning can help".
- **Scans may be too small,** since a collection starts after a step's deaths and before its
  allocation. At 1 GB/s, objects that live for 1 ms keep 1 MB live, and none of it is ever scanned. So
  scanning and lost time may read too low, and a budget may be met that the real program would miss.

If the most that any one step allocates is more than a tenth of the most live data, in exact bytes,
the summary says so after `Bursts`. That changes no figure, choice or exit code.

```
Caution  one step allocates up to 976.6 KiB, so live data and scans may be off by that much
```

**A trace without the line may still have a stretch that's as far off,** because the line goes by the
most live data in the whole trace, and far less may be live elsewhere. The two detailed views don't
print it.

## Time and memory
Large input is neither refused nor stepped more coarsely, so a year's trace takes hours at the least.
Time grows with the trace's length, and with the lifetimes, since each of them is aged in every step.

Let **A** be the number of lifetimes that a row's kind has, divided by 50. If kinds differ, take the
average over the trace's time. Let **S** be the number of settings, which is 6 without `--try`. To
within a factor of two, each hour of the trace takes this many seconds on one core of a recent server:

| Run | Seconds for each hour | Settings | 2 lifetimes | 100 | 1,000 |
|-|-|-:|-:|-:|-:|
| the summary | A + 0.15 + 0.07 S | 1 | 0.3 | 2.2 | 20 |
| | | 6 | 0.6 | 2.6 | 21 |
| `--view collections` | 2 A + 0.25 + 0.15 S | 1 | 0.5 | 4.4 | 40 |
| | | 6 | 1.2 | 5.2 | 41 |
| `--view steps` | (S + 1) A + 1.5 S | 1 | 1.6 | 5.5 | 42 |
| | | 6 | 9.3 | 23 | 149 |
| `--search` adds, for each ceiling | 7 A + 12 | any | 12 | 26 | 152 |

A search tries one ceiling if it has a choice there, or the view isn't the summary. Otherwise it tries
up to seven. If no tuning can help, no view or search takes longer than the summary. Some inputs need
an adjustment:

- Double A if a lifetime of over five minutes ends within the trace. Halve it if most lifetimes outlast
  the trace, or get well under a byte in a step.
- Each million rows add 0.3 + A seconds in all, to read them.
- Collecting every step or two, as with `--every 1ms`, adds 0.1 S to the summary, and doubles a
  search's 12.
- `--view collections` adds about a second for each million collections, which the summary's Late
  column counts. Each million after the first also adds A for each hour, up to S - 1 times.

Memory is about 80 bytes for each row, and 16 more for each lifetime of its kind. Add up to about 120 MB
for each hour of the longest lifetime that ends within the trace. `--view collections` needs about 600
bytes for each collection of the setting that has the most, and up to 200 MB more. So with `--every 1ms`
it can take 2 GB for each hour. A search plays 21 settings at a time, and each needs up to 1 MB for a
60s window and about 60 bytes for each burst.

## What's proved, and what's tested
The proofs hold for every trace, machine, timer and setting. They cover the model, and not reading
the input or printing the report. In all of them, lifetimes are rounded up to whole milliseconds.
src/demand.stet defines a trace's live data, src/lateness.stet defines recovery, and
src/step_rules.stet has the rules of a step.

These are proved:

- **Lifetimes.** A row's bytes get the lifetimes of its kind. Any stretch of a row gets its even share
  of each lifetime's bytes, to within a byte. However the trace is split into rows, each lifetime gets
  its percent of the kind's bytes so far, to within half a byte for each lifetime that the kind has.
- **Bytes.** Bytes allocated equal live, unreclaimed and freed bytes exactly, and add up to the
  trace's. Live bytes are never freed: an object stays live for just its lifetime.
- **The verdict** is that no tuning can help, with exit code 1, exactly when live data exceeds the
  ceiling. The most live data, the most that one step allocates, and the first step that doesn't fit,
  are exact. If the live data fits, each setting that you gave is run, in order, on the whole trace
  and the machine that you gave.
- **Memory.** A step's heap is what was there, plus what it allocated, less what was freed first.
  The peak is the largest heap of any step, and never exceeds the ceiling.
- **Collections** never overlap, and each is counted once. Each frees just what was dead when it
  started. After its pause, it lasts as long as scanning the live data takes with any assists, or at
  most a step longer. When it ends, the goal is set from its live data. If the program ever assisted
  or stalled, at least one collection counts as late.
- **The timer.** If no collection is running, one starts exactly when the heap and the step's
  allocation pass the trigger, or at a multiple of the timer other than 0. It's timed if, and only if,
  the trigger isn't passed. The timer starts none while another is running. A timed collection never
  changes the trigger's position between the live data and the goal. The timer never changes live data
  or the verdict.
- **Time.** Elapsed time is useful work plus pauses, assists and stalls, and none is negative. Each
  collection costs one pause. The program stalls only if its allocation doesn't fit, and then for
  just the rest of the scan. It assists no more than its setting allows.
- **Recovery** follows rules 2 to 4 above, given when the burst ended, which collections followed it
  and which of them were late. It's 0 if none was late. One above 0 ends exactly where a late
  collection ends, and the next collection is on time. Given each burst's recovery, the slowest of
  them and the number of bursts that have none are exact.
- **A budget's figures.** The total scan time includes every collection that started. Given what
  each step lost, the delay is that of the worst window. Given each burst's recovery, the figure is the
  slowest, and there's no figure if any burst has no recovery.
- **The choice,** given each setting's figures. The settings tried are yours, and then any search's.
  The choice meets every limit, and no setting tried is a better choice. If the live data fits, the
  exit code is 4 exactly when no setting tried meets the budget. A search ends with no choice only if
  every preset misses the budget.
- **Other ceilings,** given the figures likewise. The same settings are tried at each, and the live data
  fits in each. The `memory` limit is always one, if it's below the ceiling and the live data fits in
  it. A setting that the search finds at another ceiling is the choice there, and no other ceiling
  that was tried had one. If it finds nothing, no setting met the budget at any ceiling that it tried.

These are only tested:

- Reading the files, the options, a setting's knobs and a budget. That includes taking every row once
  and in order, and matching each kind's name with its lifetimes.
- The controller's tuning: the first goal and trigger, the runway that a collection needed, how far
  one that isn't timed moves the trigger's position, and when an assist is due.
- Which collections are late, and so the Late column and what recovery is worked out from.
- Finding the bursts, when each ended and which collections followed it, and that there's no recovery
  from one that lasts to the trace's end.
- The longest pause, and the winners.
- That the figures a budget judges are those of the setting's run, and which limits it's said to miss.
  So it's also only tested that the choice meets the budget when it's run alone.
- That a budget changes no figure.
- That the search tries the 120 combinations and the higher ceilings listed above, in order, and that
  what it finds at another ceiling is what the report names.
- All that's printed, including when the Caution line appears, the chart and the rows of the two
  detailed views.

For those, all three views are compared in full with a slow model (src/model.tests), on random traces
of up to 200 steps, or 60 for a search. That model has the same rules, so it can't show that a real
collector keeps them. Live data is also compared with what exact, even rates would give, and each
recovery with the collections of its run.

Overflow, indexes and a few of the code's own assumptions are checked at run time, such as that
rounding never makes a lifetime's share of a row negative. A failed check would stop the command, and no
proof rules that out. They're tested with the largest sizes that are accepted.

slow/time.sh checks the table of times, with short and long lifetimes, on the machine that runs it. The
other adjustments, and the figures for memory, were measured by hand.
