#!/bin/sh
# Tests the output and exit codes of the built program, $PROGRAM. It runs in an empty folder.
set -eu

# Runs a command, saves what it prints in the files out and err, and checks its exit code.
expect_exit() {
  expected_code=$1
  shift
  code=0
  "$@" > out 2> err || code=$?
  if [ "$code" != "$expected_code" ]; then
    echo "$*: expected exit code $expected_code, but got $code: $(cat err)"
    exit 1
  fi
}

expect_text() {
  grep -qF -- "$2" "$1" || { echo "expected '$2' in $1, but got: $(cat "$1")"; exit 1; }
}

examples=$(dirname "$0")/../examples
compare() { "$PROGRAM" "$examples/trace.csv" "$examples/lifetimes.csv" --scan 400MiB "$@"; }

expect_exit 0 compare --ceiling 400MiB
expect_text out 'Least lost time'

# The reports in README.md are the ones that their commands print.
expect_exit 0 compare --ceiling 400MiB --try default --try fixed --try roomy,gain=100
mv out reports
search() { compare --try default --try unaided --budget lost=2%,delay=40ms --search "$@"; }
expect_exit 0 search --ceiling 600MiB
cat out >> reports
"$PROGRAM" "$examples/idle.csv" "$examples/lifetimes.csv" --scan 400MiB --ceiling 600MiB \
  --try fixed --burst 300MiB --every 2s >> reports
sed -n '/^Trace  /,/^Under each heap/p' "$examples/../README.md" | diff - reports

expect_exit 4 search --ceiling 400MiB
expect_text "$examples/../README.md" "$(grep '^With --ceiling' out || echo 'no other ceiling')"

expect_exit 1 compare --ceiling 150MiB
expect_text out 'No tuning can help'

expect_exit 2 "$PROGRAM" missing missing --scan 1 --ceiling 1
expect_text err 'no such file or folder'

expect_exit 0 "$PROGRAM" --help
expect_text out usage

# Whatever a command was going to print, and to exit with, it says so if that's lost.
to_full_disk() { "$@" > /dev/full; }
to_read_only_file() { "$@" 1< "$examples/trace.csv"; }
expect_loss_reported() {
  for lose in to_full_disk to_read_only_file; do
    if [ "$lose" = to_full_disk ] && [ ! -c /dev/full ]; then continue; fi
    expect_exit 3 "$lose" "$@"
    expect_text err 'gcpace: the output is incomplete'
  done
}

for ceiling in 400MiB 150MiB; do
  for option in --view=summary --view=collections --view=steps --help -h; do
    expect_loss_reported compare --ceiling "$ceiling" "$option"
  done
done

for view in summary collections steps; do
  expect_exit 4 compare --ceiling 400MiB --budget lost=0 --view "$view"
  expect_loss_reported compare --ceiling 400MiB --budget lost=0 --view "$view"
done

expect_loss_reported "$PROGRAM" --help
expect_loss_reported "$PROGRAM" -h
