# Notes

## Open questions
None.

## Rules that must always hold
1. Every byte allocated is live, unreclaimed or freed, exactly, and the bytes allocated are the
   trace's.
2. Live bytes are never freed: an object stays until its lifetime is over.
3. Live data is the same under every setting and timer, since objects don't age during a stall.
4. Only one collection runs at a time, and each is listed and counted once.
5. The report says that no tuning can help when live data alone exceeds the ceiling, and only then.
   Live data that is exactly at the ceiling fits.
6. If the live data fits, every setting gets through the whole trace, and the heap never exceeds the
   ceiling. The peak that's reported is the largest heap of any step.
7. The program stalls only when its next allocation doesn't fit, and then for the rest of the scan.
   It assists no more than its setting allows.
8. No time goes missing: elapsed time is useful work plus pauses, assists and stalls, and none of
   those is negative.
9. A setting with no late collection has a recovery of 0 from every burst that ends before the trace
   does.
10. A recovery above 0 ends exactly where a late collection ends, and the next collection is on time.
11. A setting that's named as the choice meets every limit of the budget when it's run alone, at the
    ceiling it was named for. No setting tried at that ceiling is a better choice.
12. "No setting tried meets the budget" appears only when that's true. A search never says it when a
    preset meets the budget.
13. A budget never changes a setting's figures.
14. A timed collection never changes the trigger's position.
15. The summary has a Caution line just when some step allocates more than a tenth of the most live
    data, whatever the verdict. It changes no figure, choice or exit code.

## Other rules
These are the rules that neither SPEC.md nor README.md gives.

### Input
- A size with a unit loses its fraction of a byte before any other rule applies, and a time in the
  files loses its fraction of a nanosecond likewise. A bare 1.5 and any negative size are refused. The
  files take no days. The owner decided these.
- A size, and a trace's total, may be up to 64 PiB. A duration or a lifetime may be up to 292 years.
- A budget's percent may be over 100, as scanning can be. Its number is read like a kind's percent, so
  `2.50000` and `25e-1` are both 2.5.
- A budget's time is refused if it has a fraction of a microsecond, as `--pause` is.
- A limit that's given twice is refused even with the same value, and even in another `--budget`.
- A bad budget is refused before the files are read, so also when no tuning could help.

### The model
- A lifetime is at least one step.
- A row's bytes are divided among its kind's lifetimes first, by rounding the kind's total so far. Each
  part is then spread over the row's steps, and a byte is allocated in the step that completes it.
- A step goes in this order: objects die, a collection starts if the allocation would pass the
  trigger or the timer is due, the program stalls if it must, allocates, works and assists, and a
  finished scan frees.
- Freeing takes no time. An assisting program scans as fast as the collector, and a stalled one
  only waits.
- The goal is at least 4 MiB, unless the ceiling is lower, and is never above the ceiling.
- No scanning is due in the first quarter of the runway, and then it falls due evenly as the runway
  is used. All of it is due once another step like the latest would pass the goal. A step that
  allocates nothing never assists.
- The timer skips a multiple if a collection is running as that step begins, even one that ends in
  it. The owner decided that it isn't put off, and no collection moves the later multiples either.

### Reports
- Winners go by exact figures, and every setting that ties is named.
- Recovering from more bursts ranks above recovering quickly. A recovery of 0 counts as one, for the
  winner and in the table.
- Places in a report are in the trace's time, which is the same under every setting. Lost time,
  recovery and `clock_us` are elapsed time.
- A collection that's still running when the trace ends is counted, and is late if it's late so far.
- In the steps view, `heap` is taken just after the step's allocation, and the other columns at the
  step's end.
- If no tuning can help, every view prints the summary that says so.
