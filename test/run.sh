#!/bin/sh
# Tests the output and exit codes of the built program, $PROGRAM. It runs in an empty folder.
set -eu

# Runs a command, saves what it prints in the files out and err, and checks its exit code.
expect_exit() {
  expected_code=$1
  shift
  code=0
  "$@" > out 2> err || code=$?
  if [ "$code" != "$expected_code" ]; then
    echo "$*: expected exit code $expected_code, but got $code: $(cat err)"
    exit 1
  fi
}

expect_text() {
  grep -qF -- "$2" "$1" || { echo "expected '$2' in $1, but got: $(cat "$1")"; exit 1; }
}

printf 'slow 9 1 2\nquick 0.25 1 2\nboot 3 required\n' > in
printf 'boot\t3\trequired\n' > expected
printf 'quick\t0.25\tpick 1 added 2; only it reaches checkpoint 1 and 1 more\n' >> expected
expect_exit 0 "$PROGRAM" in
diff expected out
expect_text err 'kept 2 of 3 tests, 3.25 of 12.25 seconds'

cat in | "$PROGRAM" > out 2> err
diff expected out

"$PROGRAM" < in > out 2> err
diff expected out

printf 'broken\n' >> in
expect_exit 1 "$PROGRAM" in
expect_text err 'line 4: the name has no duration'
test ! -s out

if [ -w /dev/full ]; then
  expect_exit 3 sh -c 'echo "a 1 1" | "$PROGRAM" > /dev/full'
  expect_text err 'the list is incomplete'
  expect_exit 3 sh -c 'echo "a 1 1" | "$PROGRAM" --machines 2 > /dev/full'
  expect_text err 'the timetable is incomplete'

  # A run that fails says nothing of the tests over the limit.
  for options in '' '--machines 2'; do
    expect_exit 3 sh -c "echo 'a 2 1' | \"\$PROGRAM\" --max-seconds 1 $options > /dev/full"
    test "$(wc -l < err)" -eq 1
  done
fi

expect_exit 2 "$PROGRAM" missing
expect_text err 'no such file or folder'

expect_exit 0 "$PROGRAM" --help
expect_text out usage
