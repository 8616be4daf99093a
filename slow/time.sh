#!/bin/sh
# Checks that runs take the time that README.md gives, to within a factor of two. Those figures are
# one machine's, and this takes minutes, so the gate doesn't run it.
#
#   stet build && PROGRAM=tmp/main slow/time.sh
set -eu

folder=$(mktemp -d)
trap 'rm -r "$folder"' EXIT
failed=0

# README.md's table, in awk.
estimate='
  aging = lifetimes / 50 * (longest > 5 * 60000 ? 2 : 1)
  if (view == "summary") per_hour = aging + 0.15 + 0.07 * settings
  if (view == "collections") per_hour = 2 * aging + 0.25 + 0.15 * settings
  if (view == "steps") per_hour = (settings + 1) * aging + 1.5 * settings
  promised = minutes / 60 * (per_hour + ceilings * (7 * aging + 12))
'

# Takes the trace's minutes, the number of lifetimes and the longest in milliseconds, the view, the
# number of settings, and how many ceilings a search will try. Any options for the search follow.
check() {
  minutes=$1 lifetimes=$2 longest=$3 view=$4 settings=$5 ceilings=$6
  shift 6
  printf 'duration,bytes,kind\n%dm,%dGB,a\n' "$minutes" $((minutes * 6)) > "$folder/trace.csv"
  awk -v count="$lifetimes" -v longest="$longest" 'BEGIN {
    print "kind,percent,lifetime"
    for (at = 1; at <= count; at++) print "a," 100 / count "," at * longest / count "ms"
  }' > "$folder/lifetimes.csv"

  tries=$(printf -- '--try %s\n' default fixed eager lean roomy unaided | head -n "$settings")
  (
    "$PROGRAM" "$folder/trace.csv" "$folder/lifetimes.csv" --scan 400MiB --view "$view" $tries \
      --ceiling $((longest * 400))KiB "$@" > /dev/null || [ $? = 4 ]
    times
  ) > "$folder/times"

  awk -F '[ms ]' -v minutes="$minutes" -v lifetimes="$lifetimes" -v longest="$longest" \
    -v view="$view" -v settings="$settings" -v ceilings="$ceilings" 'NR == 2 {
    took = $1 * 60 + $2 + $4 * 60 + $5
    '"$estimate"'
    is_off = took > promised * 2 || took < promised / 2
    printf "%s %d min, %d lifetimes up to %d ms, %s, %d settings, %d ceilings: %.2f s for %.2f s\n",
      is_off ? "OFF" : "ok ", minutes, lifetimes, longest, view, settings, ceilings, took, promised
    exit is_off
  }' "$folder/times" || failed=1
}

for count in 1 2 10 100 1000; do
  length=$((count < 100 ? 60 : 6))
  for shown in summary collections steps; do
    check "$length" "$count" 1000 "$shown" 1 0
    check "$length" "$count" 1000 "$shown" 6 0
  done

  # A search that has a choice at once, and one that has none at any ceiling.
  check 6 "$count" 1000 summary 6 1 --budget lost=50 --search
  check 6 "$count" 1000 collections 1 1 --budget lost=50 --search
  check 2 "$count" 1000 summary 1 7 --budget lost=0,memory=200MiB --search
done

# Long lifetimes keep more groups of objects than the processor's caches hold.
for most in 10000 100000 1000000 3000000; do
  check 120 10 "$most" summary 6 0
  check 120 100 "$most" summary 6 0
done

exit "$failed"
