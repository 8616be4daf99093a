# Notes

## Open questions
SPEC.md is a short brief, so these were decided here. Each changes the numbers in a report.

- **Do objects age while the program is stalled?** No. Lifetimes count the program's own running
  time, since a stopped program lets go of nothing. So live data is the same under every setting,
  which is what makes "no tuning can help" true.
- **Does the collector take processor time from the program?** No, it has a core of its own. The
  program loses time only to a short pause at each start, to assists and to stalls.
- **What is a burst, and when has a program recovered?** A burst allocates at more than twice the
  trace's median rate. Recovery ends with the first on-time collection that began after the burst.
- **Is the ceiling hard?** Yes. The program stalls rather than cross it. Live data that is exactly
  at the ceiling fits.

## Rules that must always hold
1. Every byte allocated is live, unreclaimed or freed, exactly, and the bytes allocated are the
   trace's.
2. Live bytes are never freed: an object stays until its lifetime is over.
3. Only one collection runs at a time.
4. The report says that no tuning can help when live data alone exceeds the ceiling, and only then.
5. Otherwise every setting gets through the whole trace, and the heap never exceeds the ceiling.
6. The program stalls only when its next allocation doesn't fit, and assists no more than its
   setting allows.
7. No time goes missing: elapsed time is useful work plus pauses, assists and stalls.
