#!/bin/sh
# Tests the output and exit codes of the built program, $PROGRAM. It runs in an empty folder.
set -eu

# Runs a command, saves what it prints in the files out and err, and checks its exit code.
expect_exit() {
  expected_code=$1
  shift
  code=0
  "$@" > out 2> err || code=$?
  if [ "$code" != "$expected_code" ]; then
    echo "$*: expected exit code $expected_code, but got $code: $(cat err)"
    exit 1
  fi
}

expect_text() {
  grep -qF -- "$2" "$1" || { echo "expected '$2' in $1, but got: $(cat "$1")"; exit 1; }
}

example=$(dirname "$0")/../example
expect_exit 0 "$PROGRAM" "$example/grants.csv" "$example/expenses.csv"
diff "$example/report.txt" out
echo 'penny-planner: category names were not checked; list them with --categories FILE' | diff - err

expect_exit 0 "$PROGRAM" "$example/grants.csv" "$example/expenses.csv" --categories "$example/categories.csv"
diff "$example/report.txt" out
diff /dev/null err

expect_exit 0 "$PROGRAM" "$example/grants.csv" "$example/expenses.csv" --fallback Donations
expect_text out 'Donations     925.00     92.50  forbidden on NASA (fallback)'
expect_text out 'Of $45,350.56 in expenses, $45,350.56 is funded and $0.00 is unfunded.'
expect_text out 'Donations took $925.00 as the fallback.'

expect_exit 2 "$PROGRAM" "$example/grants.csv" missing
expect_text err 'no such file or folder'

# A report that was cut short mustn't look like a finished one. Not every system has /dev/full.
if [ -w /dev/full ]; then
  expect_exit 3 sh -c '"$@" > /dev/full' sh "$PROGRAM" "$example/grants.csv" "$example/expenses.csv"
  expect_text err 'the report is incomplete'
  if grep 'not checked' err; then echo 'the warning is only for a printed report'; exit 1; fi
fi

expect_exit 0 "$PROGRAM" --help
expect_text out usage
