# Notes

## Open questions
None.

## Rules that must always hold
1. Every byte allocated is live, unreclaimed or freed, exactly, and the bytes allocated are the
   trace's.
2. Live bytes are never freed: an object stays until its lifetime is over.
3. Only one collection runs at a time, and each is listed and counted once.
4. The report says that no tuning can help when live data alone exceeds the ceiling, and only then.
5. Otherwise every setting gets through the whole trace, and the heap never exceeds the ceiling. The
   peak that's reported is the largest heap of any step.
6. The program stalls only when its next allocation doesn't fit, and then for the rest of the scan.
   It assists no more than its setting allows.
7. No time goes missing: elapsed time is useful work plus pauses, assists and stalls, and none of
   those is negative.
8. A setting with no late collection has a recovery of 0 from every burst that ends before the trace
   does.
9. A recovery above 0 ends exactly where a late collection ends, and the next collection is on time.
10. A setting that's named as the choice meets every limit of the budget when it's run alone, at the
    ceiling it was named for.
11. No setting tried at that ceiling is a better choice, and "No setting tried meets the budget"
    appears only when that's true. A search never says it when a preset meets the budget.
12. A budget never changes a setting's figures.
13. A timed collection never changes the trigger's position.
14. The timer never changes live data, or whether tuning can help.
15. The summary has a Caution line just when some step allocates more than a tenth of the most live
    data, whatever the verdict. It changes no figure, choice or exit code.

## Other rules
The owner has decided these:
- The step is one millisecond.
- Large input is neither refused nor stepped more coarsely. README.md's figures for time and memory
  are the warning.
- A fraction of a byte in a size with a unit (1.1KiB or 1.5B), in the trace or an option, is dropped
  before any other rule applies. So is a fraction of a nanosecond in a time in the files. A bare 1.5
  and any negative size are refused. The files take no days.
- Objects don't age during a stall, so live data is the same under every setting.
- The collector has a core of its own. The program loses time only to pauses, assists and stalls.
- The ceiling is hard: the program stalls rather than cross it.
- A multiple of the timer that falls during a collection is skipped, and not put off.

And these were chosen here:
- Live data that is exactly at the ceiling fits.
- A lifetime is rounded up to whole milliseconds, and is at least one.
- A kind's percents have up to four decimal places. A row's bytes are divided among them first, and
  each part is then spread over the row's steps. A byte is allocated in the step that completes it.
- What's rounded to whole bytes is a kind's total so far, so a small share adds up over many rows.
- A step goes in this order: objects die, a collection starts if the allocation would pass the
  trigger or the timer is due, the program stalls if it must, allocates, works and assists, and a
  finished scan frees.
- Freeing takes no time. An assisting program scans as fast as the collector, and a stalled one
  only waits.
- The goal is at least 4 MiB, unless the ceiling is lower, and is never above the ceiling.
- No scanning is due in the first quarter of the runway, and then it falls due evenly as the runway
  is used. All of it is due once another step like the latest would pass the goal. A step that
  allocates nothing never assists.
- Without `--every`, only allocation past the trigger, or a heap that's already past it, starts a
  collection. So a program that goes idle after a burst may never recover.
- The timer skips a multiple if a collection is running as that step begins, even one that ends in it.
- A collection that starts just before a multiple doesn't put the timer back.
- Fast rows are one burst only if they're adjacent.
- Each burst is judged by itself, so a setting can recover from a later one and not from an earlier.
- A recovery of 0 counts as a recovery, in the table and for the winner.
- Recovering from more bursts ranks above recovering quickly. Winners go by exact figures, and every
  setting that ties is named.
- Places in a report are in the trace's time, which is the same under every setting. Lost time,
  recovery and `clock_us` are elapsed time.
- A collection that's still running when the trace ends is counted, and is late if it's late so far.
- A column of the chart shows the worst of its steps.
- In the steps view, `heap` is taken just after the step's allocation, and the other columns at the
  step's end.
- If no tuning can help, every view prints the summary that says so.
- A size, and a trace's total, may be up to 64 PiB. A duration or a lifetime may be up to 292 years.
- A budget's percent may be over 100, as scanning can be. Its number is read like a kind's percent, so
  `2.50000` and `25e-1` are both 2.5.
- A budget's time is refused if it has a fraction of a microsecond, as `--pause` is.
- A limit that's given twice is refused even with the same value, and even in another `--budget`.
- A bad budget is refused before the files are read, so also when no tuning could help.
- A compared setting wins a tie with one of the search's, so the search never shows a copy of it.
  One of the 120 combinations wins a tie with a preset that wasn't compared.
- Only the summary tries other ceilings, since no other view could show what they find.
