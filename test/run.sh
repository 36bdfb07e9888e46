#!/bin/sh
# Runs the built program, $PROGRAM, on the examples.
set -eu

examples=$(dirname "$0")/../examples

# Checks surveys against the sample limits, saves the report in out, and tests the exit code.
expect_exit() {
  expected=$1
  shift
  code=0
  "$PROGRAM" --limits "$examples/county.limits" "$@" > out 2>&1 || code=$?
  [ "$code" = "$expected" ] || { echo "$*: exited with $code, not $expected: $(cat out)"; exit 1; }
}

expect_text() {
  grep -qF -- "$1" out || { echo "expected '$1', but got: $(cat out)"; exit 1; }
}

expect_exit 0 "$examples/library.survey"
expect_text 'PASS Maple Street Library'

expect_exit 1 "$examples/library.survey" "$examples/grange.survey"
expect_text '4 barriers:'
expect_text '1 passed, 1 failed'

# A missing measurement on the only usable route makes the site fail.
sed 's/rise=450  run=5400/rise=450/' "$examples/library.survey" > unmeasured.survey
expect_exit 1 unmeasured.survey

printf 'site \377\n' > binary.survey
expect_exit 2 binary.survey
expect_text "0 passed, 0 failed, 1 couldn't be checked"
