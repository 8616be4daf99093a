#!/bin/sh
# Runs a long, noisy trace through each view of the built program, $PROGRAM.
set -eu

lifetimes=$(dirname "$0")/../examples/lifetimes.csv

# Ten minutes in rows of 2 ms, with a burst at the start of each minute.
awk 'BEGIN {
  print "duration,bytes,kind"
  print "1s,60MiB,cache"
  for (row = 0; row < 300000; row++) {
    bytes = 100000 + (row * 7919) % 200000
    if (row % 30000 < 250) print "2ms," bytes * 10 ",upload"
    else print "2ms," bytes ",request"
  }
}' > trace.csv
total=$(awk -F, 'NR > 2 { sum += $2 } END { printf "%.0f", sum + 60 * 1048576 }' trace.csv)

gcpace() { "$PROGRAM" trace.csv "$lifetimes" --scan 400MB --ceiling 400MB "$@"; }

gcpace > summary
grep -q '^Bursts .* and 7 more$' summary

gcpace --try unaided --view collections > collections
grep -q 'LATE, STALLED' collections

# Checks the rules on every step, from the printed numbers alone.
check_steps() {
  awk -F, -v total="$total" '
    function fail(rule) { print "line " NR ": " rule; failed = 1; exit 1 }
    NR == 1 { next }
    $4 != $5 + $6 + $7 { fail("bytes are missing") }
    $8 > 400000000 { fail("the heap is over the ceiling") }
    $3 != clock + 1000 + $12 + $13 + $14 { fail("time is missing") }
    { clock = $3; allocated = $4 }
    END { if (!failed && (NR != 601001 || allocated != total)) fail("the trace was cut short") }
  ' "$1"
}

gcpace --try unaided --view steps > steps.csv
check_steps steps.csv

# The shortest timer is due in every step, mostly while a collection runs. Live data stays the same.
gcpace --try unaided --view steps --every 1ms > timed.csv
check_steps timed.csv
[ "$(cut -d, -f5 timed.csv | cksum)" = "$(cut -d, -f5 steps.csv | cksum)" ]

# The longest window slides over the whole trace, for each of the search's settings.
gcpace --budget lost=50%,delay=60s --window 60s --search > summary
grep -q '^Choose ' summary

# A burst in every other step. Each step collects a heap that's over its goal, so all the recoveries
# stay open to the end. That would be very slow if each step or collection went through them.
awk 'BEGIN {
  print "duration,bytes,kind"
  for (burst = 0; burst < 150000; burst++) print "1ms,8MB,scratch\n1ms,0,"
}' > trace.csv
printf 'kind,percent,lifetime\nscratch,100,1ms\n' > scratch.csv
lifetimes=scratch.csv

gcpace --try growth=0 > summary
grep -q '^growth=0 .* 300000 of 300000  *never$' summary

# With nothing to scan, the shortest timer collects in every step but the first.
printf 'duration,bytes,kind\n10m,0,\n' > trace.csv
gcpace --try default --every 1ms > summary
grep -q '^default .* 0 of 599999 ' summary
