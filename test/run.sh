#!/bin/sh
# Tests the output and exit codes of the built program, $PROGRAM. It runs in an empty folder.
set -eu

# Runs a command, saves what it prints in the files out and err, and checks its exit code.
expect_exit() {
  expected_code=$1
  shift
  code=0
  "$@" > out 2> err || code=$?
  if [ "$code" != "$expected_code" ]; then
    echo "$*: expected exit code $expected_code, but got $code: $(cat err)"
    exit 1
  fi
}

expect_text() {
  grep -qF -- "$2" "$1" || { echo "expected '$2' in $1, but got: $(cat "$1")"; exit 1; }
}

echo 'Use [coat=a: epoxy][coat=b: zinc].' > master
echo 'coat = b' > decisions
echo 'Use zinc.' > expected
expect_exit 0 "$PROGRAM" master decisions
diff expected out

# Output that couldn't be written mustn't look like a success.
if [ -w /dev/full ]; then
  expect_exit 3 sh -c '"$PROGRAM" master decisions > /dev/full'
  expect_text err 'the output is incomplete'
  expect_exit 3 sh -c '"$PROGRAM" --questions master > /dev/full'
  expect_exit 3 sh -c '"$PROGRAM" master 2> /dev/full'
fi

expect_exit 2 "$PROGRAM" missing
expect_text err 'no such file or folder'

expect_exit 0 "$PROGRAM" --help
expect_text out usage
