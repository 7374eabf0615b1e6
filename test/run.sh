#!/bin/sh
# Tests the output and exit codes of the built program, $PROGRAM. It runs in an empty folder.
set -eu

# Runs a command, saves what it prints in the files out and err, and checks its exit code.
expect_exit() {
  expected_code=$1
  shift
  code=0
  "$@" > out 2> err || code=$?
  if [ "$code" != "$expected_code" ]; then
    echo "$*: expected exit code $expected_code, but got $code: $(cat err)"
    exit 1
  fi
}

expect_text() {
  grep -qF -- "$2" "$1" || { echo "expected '$2' in $1, but got: $(cat "$1")"; exit 1; }
}

printf 'benchmark,build,boot,run,iteration,seconds\nfork,a,1,1,1,2\n' > in.csv
expect_exit 0 "$PROGRAM" in.csv in.csv
expect_text out 'Only one boot on each side'

{ cat in.csv; echo fork,a,2,1,1,2; } > quick.csv
sed 's/,2$/,3/' quick.csv > slow.csv
expect_exit 0 "$PROGRAM" slow.csv quick.csv --gate
expect_exit 1 "$PROGRAM" quick.csv slow.csv --gate
expect_exit 4 "$PROGRAM" quick.csv in.csv --gate

expect_exit 2 "$PROGRAM" in.csv missing
expect_text err 'no such file or folder'

expect_exit 0 "$PROGRAM" --help
expect_text out usage

# A report that can't be written isn't passed off as a success.
if [ -c /dev/full ]; then
  expect_exit 3 sh -c '"$PROGRAM" in.csv in.csv > /dev/full'
  expect_text err 'the output is incomplete'
  for after in quick.csv slow.csv in.csv; do
    expect_exit 3 sh -c '"$PROGRAM" quick.csv "$1" --gate > /dev/full' sh "$after"
  done
fi
