#!/bin/sh
# Runs a histogram of 1,000 lifetimes through the built program, $PROGRAM. Nearly all the time goes
# to aging the objects, so it shows how often a view does that.
set -eu

printf 'duration,bytes,kind\n2m,12GB,a\n' > trace.csv
awk 'BEGIN {
  print "kind,percent,lifetime"
  for (ms = 1; ms <= 1000; ms++) print "a,0.1," ms "ms"
}' > lifetimes.csv

# Prints the processor's time in milliseconds, which other work on the machine hardly changes.
time_of() {
  ("$PROGRAM" trace.csv lifetimes.csv --scan 400MiB --ceiling 400MiB --view "$1" > "$1"; times) > times
  awk -F '[ms]' 'NR == 2 { printf "%d", ($1 * 60 + $2) * 1000 }' times
}

summary=$(time_of summary)
collections=$(time_of collections)
[ "$(grep -c '^Bytes  12,000,000,000 allocated' collections)" = 6 ]

# It should be about twice the summary's. Aging them again for each setting would make it seven times.
if [ "$collections" -gt $((summary * 4)) ]; then
  echo "the summary took $summary ms, and the collections $collections ms"
  exit 1
fi
