# How the scripts run and check the built program, $PROGRAM. This has no #! line, so it isn't run as
# a script itself.
set -eu

examples=$(dirname "$0")/../examples
time_limit=120

# Checks surveys against the sample limits, and saves what's printed in the files out and errors.
run() {
  command=$* code=0
  timeout "$time_limit" "$PROGRAM" --limits "$examples/county.limits" "$@" > out 2> errors || code=$?
}

# The rest are about the latest run.
fail() {
  printf '%.200s: %s\n' "$command" "$1"
  head -n 40 out errors
  exit 1
}

expect_exit() {
  [ "$code" = "$1" ] || fail "exited with $code, not $1"
}

expect_text() {
  grep -qF -- "$1" out || fail "expected '$1'"
}

expect_error() {
  grep -qF -- "$1" errors || fail "expected the error '$1'"
}
