# Reviews

## 2027-01-09, at b3f15bf
I found no wrong figure, verdict or choice, and no panic. I found four smaller bugs, in what README.md
says a run costs and in which numbers are accepted.

### What was tried
- 3,000 random traces, with sizes from a byte to petabytes, extreme knobs, pauses and scan speeds, and
  most with a timer. From the printed steps: bytes and time add up, the ceiling holds, the timer
  changes no live data, and collections start when they should. A ceiling one byte under the live data
  exits with 1. `memory`, `lost` and `delay` are met at the exact figure, and missed one unit under it.
  Whatever a search names meets the budget alone, also at a higher ceiling.
- Odd files: a BOM, CRLF, UTF-16, spaces, moved, extra or repeated columns, a file cut short, doubled,
  linked, piped or swapped with the other, and the program's own output. Odd sizes, times, percents,
  settings, budgets and timers. A full disk, and a closed standard output.
- Time and memory of the release build, on traces of an hour or two.

### Bugs, worst first
The owner lets large input through because "README.md's figures for time and memory are the warning"
(NOTES.md). In the first two, those figures are far too low. Both use `--scan 400MiB --ceiling 400MiB`.

1. **A histogram of lifetimes takes minutes where README.md promises seconds.** The trace is the one row
   `1h,360GB,a`. The lifetimes are `a,0.1,1ms`, `a,0.1,2ms` and so on to `a,0.1,1000ms`. README.md gives
   about a second for each hour, and 15 to 20 s for a search, with no word that the number of lifetimes
   or the view adds to that. With 2, 100 and 1,000 equal shares, spread up to 1000ms, it took:

   | Lifetimes | Summary | `--view collections` | `--budget lost=50 --search` |
   |-|-|-|-|
   | 2 | 0.4 s | 1.7 s | 12 s |
   | 100 | 3.3 s | 23 s | 36 s |
   | 1,000 | 30 s | 228 s | 267 s |

2. **A trace with many rows takes three to six times the memory that README.md gives.** The trace is an
   hour in 3,600,000 rows of `1ms,N,a`, with N random up to 200,000 (45 MB), and the lifetimes are
   `a,100,10ms`. "About 16 bytes for each row and each lifetime of its kind" makes 58 MB, or 115 MB if
   the row counts too. It took 332 MB. At that rate, a day's trace would take 8 GB.

3. **Some fractions of a byte are refused.** NOTES.md has the owner's rule that a fraction of a byte in
   a size with a unit "is dropped before any other rule applies". So the row `1s,0.0009KiB,a` should
   allocate 0 bytes, and `1s,1.5B,a` 1 byte. Each exits with 2, and "must be a size such as 4096".
   `0.001KiB` and `0.000MiB` are accepted.

4. **A kind's percent isn't read like a budget's,** though NOTES.md says that they're read alike.
   `--budget lost=1e2` and `lost=2.5e0` are accepted. In the lifetimes, `1e2`, `2.5e0` and `1.000000e+02`
   exit with 2, and "must be a number with at most 4 decimal places", which they are. `25e-1` is
   accepted in both places.

### Known gaps that could hurt a user, for the owner to decide
These do what README.md or NOTES.md says. All but the last use examples/lifetimes.csv and
`--scan 400MiB --ceiling 600MiB`.

- **Timed collections in an idle spell can make a setting that can't keep up look recovered.** Take
  examples/idle.csv with its last row replaced by `3s,0,` and `20s,2000MiB,request`, and
  `--try fixed --budget recovery=200ms`. It doesn't recover, and exits with 4. With `--every 2s` it
  recovers in 155.0 ms and exits with 0, though 29 of the 40 collections after the idle spell are late.
  Should a timed collection count toward the two on time?
- **A skipped multiple keeps the garbage for a whole further period** (NOTES.md's open question). With
  examples/idle.csv and `--try fixed --every 5700ms`, a collection is running at 5.700 s and ends at
  5.936 s. The 156.6 MiB stays until the one at 11.400 s, and no view says that a multiple was skipped.
- **A trace that ends in a burst can meet no recovery budget.** Take examples/idle.csv without its last
  row, and `--budget recovery=10s --search`. Every setting reads `never`, the search tries every
  ceiling, and the report says "No higher ceiling tried helps". It doesn't say that the trace needs to
  be longer.
- **In a trace that's idle for half its time, any allocation is a burst,** since the median rate is 0.
  Without `--burst`, examples/idle.csv has one burst from 0.000 s to 5.600 s, and not from 5.000 s.
- **"No tuning can help" can come from the step alone.** `1s,1GB,a` with `a,100,10us` and
  `--scan 1GB --ceiling 512kB` says that live data peaks at 1,000,000 bytes, where 10,000 would be live.
  README.md warns of it, and the report doesn't.

## 2027-01-09, at 399552e
I looked where the review above didn't, and found no new bug. The code hasn't changed since, so its
four bugs are still open. I found six more gaps for the owner.

### What was tried
- 2,000 random traces of up to 25 rows and three kinds, against a script written apart from the
  program. It took live data and bursts from the files. From the printed steps and the collections'
  starts it worked out lateness, stalls, each recovery, both tables, the winners, the choice and each
  setting's strips in the chart. All agreed. It didn't check how far the trigger moves, or when an
  assist is due.
- About 150 more odd inputs: spellings of sizes and times, the noise of floating point, thousands
  separators, stray quotes, a lone CR, short rows, Latin-1, and repeated options.
- README.md's other costs: 360,000 bursts, `--every 1ms`, a search that finds nothing with a 60s window,
  and lifetimes of 18 to 80 minutes. They hold, the last only roughly: 70 minutes took 171 MB, where
  README.md makes it 140 MB. 200,000 kinds, and a million rows that fall and rise in rate, take under 1 s.
- Without `--every`, 27 reports are the same as before the timer (9d6aa9f), and a three-hour trace takes
  the same time.

### Known gaps that could hurt a user, for the owner to decide
Worst first. These do what README.md or NOTES.md says. All but the first use examples/lifetimes.csv and
`--scan 400MiB --ceiling 600MiB`. "The start" is the first three rows of examples/trace.csv.

1. **Short-lived objects are scanned too cheaply, and README.md warns only of the opposite error.** A
   collection starts after a step's deaths and before its allocation, so it scans a millisecond's
   allocation less than is live. Take `10s,10GB,a` with `a,100,1ms`, and
   `--scan 400MB --ceiling 64MB --try default --budget lost=5,scanning=10`. The steps view has 1,000,000
   bytes live in every step, yet scanning is 0.0%, none of 4,999 collections is late, and it exits
   with 0. It does so even with `--scan 1`. Slow it all down 100 times (`1000s`, `100ms`,
   `--scan 4MB --pause 10ms`), which changes only how fine the step is. Then scanning is 154.7%, 6,248
   of 6,249 are late, 25.1% is lost, and it exits with 4. With a 10ms lifetime the two nearly agree. A
   case in examples.jsonl expects such a 0.0%. Should README.md warn of it?
2. **A recovery can be almost all idle time.** After the start, put `10m,0,`, `600ms,540MiB,upload` and
   `5s,500MiB,request`, and use `--burst 300MiB --try default`. Recovery is 601.2 s, though the collector
   is on time from 5.856 s until the next burst. Only one collection ran before the program went idle,
   so the second burst's late ones are charged to the first. The other presets give about 601 s or `never`.
3. **One on-time collection at the trace's end counts as a recovery.** After the start, put
   `1500ms,150MiB,request`, and use `--try fixed --budget recovery=250ms`. It recovers in 225.0 ms and is
   chosen, with 17 of 18 collections late. With `2s,200MiB,request`, which is the same load for longer,
   it reads `never` and exits with 4.
4. **A dip of one millisecond splits a burst, and recovery then includes the rest of that burst.** After
   the start, put `5s,500MiB,request`, and use `--try default --budget recovery=200ms`. Recovery is
   171.0 ms. Write the upload as `300ms,270MiB,upload`, `1ms,0,` and `299ms,270MiB,upload`, and it's
   750.7 ms and exits with 4, though lost time changes by only 0.1 ms. A finely sampled trace may have
   many such dips.
5. **A search can find nothing where a preset or a lower ceiling would do.** On examples/trace.csv,
   `--try default --budget lost=6,memory=410MiB --search` says "No higher ceiling tried helps", and
   `--try eager` meets that budget. `--budget memory=200MiB --search` says the same, and `default` meets
   it with `--ceiling 200MiB`. README.md says that the search isn't exhaustive, but not that a lower
   ceiling can help.
6. **The two detailed views don't say that a budget was missed.** On examples/trace.csv, with
   `--try default` and `--view collections` or `--view steps`, `--budget lost=2` prints just what
   `lost=50` does, and nothing on standard error. Only the exit code, 4 or 0, differs.
