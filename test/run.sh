#!/bin/sh
# Tests the output and exit codes of the built program, $PROGRAM. It runs in an empty folder.
set -eu

# Runs a command, saves what it prints in the files out and err, and checks its exit code.
expect_exit() {
  expected_code=$1
  shift
  code=0
  "$@" > out 2> err || code=$?
  if [ "$code" != "$expected_code" ]; then
    echo "$*: expected exit code $expected_code, but got $code: $(cat err)"
    exit 1
  fi
}

expect_text() {
  grep -qF -- "$2" "$1" || { echo "expected '$2' in $1, but got: $(cat "$1")"; exit 1; }
}

cat > log <<'END'
limit 3.0
team A
team B
player A 1 3.0
player A 2 3.5
player B 1 3.0
start A 1 none none none
start B 1 none none none
P1 4:00 goal A 1
END
expect_exit 0 "$PROGRAM" log
expect_text out 'A 1, B 0'

if [ -w /dev/full ]; then
  expect_exit 3 sh -c '"$PROGRAM" log > /dev/full'
  expect_text err 'the record is incomplete'
  expect_exit 3 sh -c '"$PROGRAM" --circuit log > /dev/full'
fi

echo 'P1 4:00 sub A off 1 on 2' >> log
expect_exit 1 "$PROGRAM" < log
expect_text out OVER
expect_exit 1 "$PROGRAM" --circuit log
expect_text out 'log  A  1  B  0  Unfinished at P1 4:00  OVER'
expect_exit 2 "$PROGRAM" --circuit - - < log

echo 'P1 3:00 goal A 1' >> log
expect_exit 2 "$PROGRAM" log
expect_text err "line 11: 1 isn't on court"

expect_exit 2 "$PROGRAM" missing
expect_text err 'no such file or folder'

expect_exit 2 "$PROGRAM" --no-such-option
expect_exit 0 "$PROGRAM" --help
expect_text out usage
