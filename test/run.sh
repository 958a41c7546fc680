#!/bin/sh
# Tests the output and exit codes of the built program, $PROGRAM. It runs in an empty folder.
set -eu
sample=$(dirname "$0")/../sample

# Runs a command, saves what it prints in the files out and err, and checks its exit code.
expect_exit() {
  expected_code=$1
  shift
  code=0
  "$@" > out 2> err || code=$?
  if [ "$code" != "$expected_code" ]; then
    echo "$*: expected exit code $expected_code, but got $code: $(cat err)"
    exit 1
  fi
}

expect_text() {
  grep -qF -- "$2" "$1" || { echo "expected '$2' in $1, but got: $(cat "$1")"; exit 1; }
}

printf 'churn,upsell\n1.5,0.125\n-0.625,0.75\n0,0.125\n0.75,0.75\n' > expected
expect_exit 0 "$PROGRAM" score "$sample/model.txt" "$sample/rows.csv"
diff expected out

sed 's/3 3 4 left/3 3 5 left/' "$sample/model.txt" > bad.txt
expect_exit 1 "$PROGRAM" score bad.txt "$sample/rows.csv"
expect_text err 'bad.txt: line 7: child 5 is outside the tree'

expect_exit 2 "$PROGRAM" score missing "$sample/rows.csv"
expect_text err 'no such file or folder'

if [ -w /dev/full ]; then
  expect_exit 3 sh -c '"$@" > /dev/full' sh "$PROGRAM" score "$sample/model.txt" "$sample/rows.csv"
  expect_text err 'the output is incomplete'
fi

expect_exit 0 "$PROGRAM" --help
expect_text out usage
