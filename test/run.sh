#!/bin/sh
# Tests the output and exit codes of the built program, $PROGRAM. It runs in an empty folder.
set -eu

# Runs a command, saves what it prints in the files out and err, and checks its exit code.
expect_exit() {
  expected_code=$1
  shift
  code=0
  "$@" > out 2> err || code=$?
  if [ "$code" != "$expected_code" ]; then
    echo "$*: expected exit code $expected_code, but got $code: $(cat err)"
    exit 1
  fi
}

expect_text() {
  grep -qF -- "$2" "$1" || { echo "expected '$2' in $1, but got: $(cat "$1")"; exit 1; }
}

examples=$(dirname "$0")/../examples
compare() { "$PROGRAM" "$examples/trace.csv" "$examples/lifetimes.csv" --scan 400MiB "$@"; }

expect_exit 0 compare --ceiling 400MiB
expect_text out 'Least lost time'

# The report in README.md is the one that its command prints.
expect_exit 0 compare --ceiling 400MiB --try default --try fixed --try roomy,gain=100
sed -n '/^Trace  /,/^Under each heap/p' "$examples/../README.md" | diff - out

expect_exit 1 compare --ceiling 150MiB
expect_text out 'No tuning can help'

expect_exit 2 "$PROGRAM" missing missing --scan 1 --ceiling 1
expect_text err 'no such file or folder'

to_full_disk() { compare "$@" > /dev/full; }
if [ -c /dev/full ]; then
  for view in summary collections steps; do
    expect_exit 3 to_full_disk --ceiling 400MiB --view "$view"
    expect_text err 'the output is incomplete'
  done
fi

expect_exit 0 "$PROGRAM" --help
expect_text out usage

help_to_full_disk() { "$PROGRAM" "$1" > /dev/full; }
if [ -c /dev/full ]; then
  for flag in --help -h; do
    expect_exit 3 help_to_full_disk "$flag"
    expect_text err 'the output is incomplete'
  done
fi
