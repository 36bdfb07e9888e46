#!/bin/sh
# Runs the built program on a very large county, and on sites far larger than any real one.
set -eu

examples=$(dirname "$0")/../examples

# Prints a square mesh of paths that all have the given measurements.
mesh() {
  awk -v n="$1" -v measurements="$2" 'BEGIN {
    print "site Mesh\narrive p1_1\ncheck_in hall\nvote hall"
    print "room hall width=2000 length=2000 slope=0:1"
    print "door main p" n "_" n " hall width=900 threshold=0 voting_day=unlocked"
    for (x = 1; x <= n; x++) for (y = 1; y <= n; y++) {
      here = x "_" y
      print "junction p" here
      if (x < n) print "path east" here, "p" here, "p" (x + 1) "_" y, measurements
      if (y < n) print "path north" here, "p" here, "p" x "_" (y + 1), measurements
    }
  }'
}

expect_report() {
  expected_code=$1 expected_text=$2
  shift 2
  code=0
  timeout 120 "$PROGRAM" --limits "$examples/county.limits" \
    --remedies "$examples/county.remedies" "$@" > out || code=$?
  [ "$code" = "$expected_code" ] || { echo "$1: exited with $code, not $expected_code"; exit 1; }
  grep -qF -- "$expected_text" out || { echo "$1: expected '$expected_text'"; exit 1; }
}

awk '{ survey = survey $0 "\n" } END {
  for (n = 0; n < 5000; n++) { file = "county-" n; printf "%s", survey > file; close(file) }
}' "$examples/grange.survey"
expect_report 1 '0 passed, 5000 failed' county-*

mesh 100 'width=1000 rise=10 run=1000 cross_slope=0:1' > good
expect_report 0 'PASS Mesh' good

# The search then has to show that none of the mesh leads to the booth.
sed 's/unlocked/locked/' good > locked
expect_report 1 '1 barrier:' locked

# The same mesh, as a garden of landings beside two ramps that need one between them.
sed -e 's/^junction \(p.*_[0-9]*0\)$/landing \1 width=2000 length=2000 slope=0:1/' \
  -e 's/^arrive .*/arrive lot/' -e '/^door /d' good > garden
cat >> garden <<END
junction lot
ramp lower lot p1_1 width=1000 rise=700 run=8400 cross_slope=0:1
ramp upper p1_1 hall width=1000 rise=700 run=8400 cross_slope=0:1
END
expect_report 1 '1. junction "p1_1": needs a landing' garden

# If the ramps meet it at different places, a way through it is a good route.
sed 's/upper p1_1/upper p2_1/' garden > on-the-way
expect_report 0 'PASS Mesh' on-the-way

# With no measurements, each path is four barriers, and very many routes tie.
mesh 100 '' > blank
expect_report 1 '792 barriers:' blank
expect_report 1 'too many routes to try them all' blank

mesh 6 '' > small
expect_report 1 'Route with the fewest barriers' small --exhaustive
