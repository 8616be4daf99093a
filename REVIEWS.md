# Reviews

## 2027-01-09, at b3f15bf
I found no wrong figure, verdict or choice, and no panic. I found four smaller bugs, in what README.md
says a run costs and in which numbers are accepted.

### What was tried
- 3,000 random traces, with sizes from a byte to petabytes, extreme knobs, pauses and scan speeds, and
  most with a timer. From the printed steps: bytes and time add up, the ceiling holds, the timer
  changes no live data, and collections start when they should. A ceiling one byte under the live data
  exits with 1. `memory`, `lost` and `delay` are met at the exact figure, and missed one unit under it.
  Whatever a search names meets the budget alone, also at a higher ceiling.
- Odd files: a BOM, CRLF, UTF-16, spaces, moved, extra or repeated columns, a file cut short, doubled,
  linked, piped or swapped with the other, and the program's own output. Odd sizes, times, percents,
  settings, budgets and timers. A full disk, and a closed standard output.
- Time and memory of the release build, on traces of an hour or two.

### Bugs, worst first
The owner lets large input through because "README.md's figures for time and memory are the warning"
(NOTES.md). In the first two, those figures are far too low. Both use `--scan 400MiB --ceiling 400MiB`.

1. **A histogram of lifetimes takes minutes where README.md promises seconds.** The trace is the one row
   `1h,360GB,a`. The lifetimes are `a,0.1,1ms`, `a,0.1,2ms` and so on to `a,0.1,1000ms`. README.md gives
   about a second for each hour, and 15 to 20 s for a search, with no word that the number of lifetimes
   or the view adds to that. With 2, 100 and 1,000 equal shares, spread up to 1000ms, it took:

   | Lifetimes | Summary | `--view collections` | `--budget lost=50 --search` |
   |-|-|-|-|
   | 2 | 0.4 s | 1.7 s | 12 s |
   | 100 | 3.3 s | 23 s | 36 s |
   | 1,000 | 30 s | 228 s | 267 s |

2. **A trace with many rows takes three to six times the memory that README.md gives.** The trace is an
   hour in 3,600,000 rows of `1ms,N,a`, with N random up to 200,000 (45 MB), and the lifetimes are
   `a,100,10ms`. "About 16 bytes for each row and each lifetime of its kind" makes 58 MB, or 115 MB if
   the row counts too. It took 332 MB. At that rate, a day's trace would take 8 GB.

3. **Some fractions of a byte are refused.** NOTES.md has the owner's rule that a fraction of a byte in
   a size with a unit "is dropped before any other rule applies". So the row `1s,0.0009KiB,a` should
   allocate 0 bytes, and `1s,1.5B,a` 1 byte. Each exits with 2, and "must be a size such as 4096".
   `0.001KiB` and `0.000MiB` are accepted.

4. **A kind's percent isn't read like a budget's,** though NOTES.md says that they're read alike.
   `--budget lost=1e2` and `lost=2.5e0` are accepted. In the lifetimes, `1e2`, `2.5e0` and `1.000000e+02`
   exit with 2, and "must be a number with at most 4 decimal places", which they are. `25e-1` is
   accepted in both places.

### Known gaps that could hurt a user, for the owner to decide
These do what README.md or NOTES.md says. All but the last use examples/lifetimes.csv and
`--scan 400MiB --ceiling 600MiB`.

- **Timed collections in an idle spell can make a setting that can't keep up look recovered.** Take
  examples/idle.csv with its last row replaced by `3s,0,` and `20s,2000MiB,request`, and
  `--try fixed --budget recovery=200ms`. It doesn't recover, and exits with 4. With `--every 2s` it
  recovers in 155.0 ms and exits with 0, though 29 of the 40 collections after the idle spell are late.
  Should a timed collection count toward the two on time?
- **A skipped multiple keeps the garbage for a whole further period** (NOTES.md's open question). With
  examples/idle.csv and `--try fixed --every 5700ms`, a collection is running at 5.700 s and ends at
  5.936 s. The 156.6 MiB stays until the one at 11.400 s, and no view says that a multiple was skipped.
- **A trace that ends in a burst can meet no recovery budget.** Take examples/idle.csv without its last
  row, and `--budget recovery=10s --search`. Every setting reads `never`, the search tries every
  ceiling, and the report says "No higher ceiling tried helps". It doesn't say that the trace needs to
  be longer.
- **In a trace that's idle for half its time, any allocation is a burst,** since the median rate is 0.
  Without `--burst`, examples/idle.csv has one burst from 0.000 s to 5.600 s, and not from 5.000 s.
- **"No tuning can help" can come from the step alone.** `1s,1GB,a` with `a,100,10us` and
  `--scan 1GB --ceiling 512kB` says that live data peaks at 1,000,000 bytes, where 10,000 would be live.
  README.md warns of it, and the report doesn't.
