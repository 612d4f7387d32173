#!/bin/sh
# Tests the built program, $PROGRAM, on real files and streams. It runs in an empty folder.
set -eu

# Runs a command, saves what it prints in the files out and err, and checks its exit code.
expect_exit() {
  expected_code=$1
  shift
  code=0
  "$@" > out 2> err || code=$?
  if [ "$code" != "$expected_code" ]; then
    echo "$*: expected exit code $expected_code, but got $code: $(cat err)"
    exit 1
  fi
}

expect_text() {
  grep -qF -- "$2" "$1" || { echo "expected '$2' in $1, but got: $(tail "$1")"; exit 1; }
}

cp "$(dirname "$0")"/../examples/* .

expect_exit 3 "$PROGRAM" bicycle.csv rules.txt
expect_text out 'Needed: the origin of Gears (line 8)'

sed 's/Gears,8714.99,/&JP/' bicycle.csv > japanese.csv
expect_exit 1 "$PROGRAM" japanese.csv rules.txt

sed 's/Gears,8714.99,/&FR/; s/Bell,/&8306.10/' bicycle.csv > french.csv
expect_exit 0 "$PROGRAM" french.csv rules.txt

expect_exit 2 "$PROGRAM" absent.csv rules.txt
expect_text err 'no such file or folder'

# A report that's lost mustn't pass for a verdict.
if [ -w /dev/full ]; then
  expect_exit 2 sh -c '"$PROGRAM" french.csv rules.txt > /dev/full'
  expect_text err 'the output is incomplete'
fi
