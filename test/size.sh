#!/bin/sh
# Runs the built program on a very large county, and on sites far larger than any real one.
. "$(dirname "$0")/helpers.sh"

# Prints a square mesh of paths that all have the given measurements.
mesh() {
  awk -v n="$1" -v measurements="$2" 'BEGIN {
    print "site Mesh\narrive p1_1\ncheck_in hall\nvote hall"
    print "room hall width=2000 length=2000 slope=0:1"
    print "door main p" n "_" n " hall width=900 threshold=0 voting_day=unlocked"
    for (x = 1; x <= n; x++) for (y = 1; y <= n; y++) {
      here = x "_" y
      print "junction p" here
      if (x < n) print "path east" here, "p" here, "p" (x + 1) "_" y, measurements
      if (y < n) print "path north" here, "p" here, "p" x "_" (y + 1), measurements
    }
  }'
}

# Takes an exit code, some text to expect, and then the arguments. It adds the sample remedies.
expect_report() {
  expected_code=$1 expected_text=$2
  shift 2
  run "$@" --remedies "$examples/county.remedies"
  expect_exit "$expected_code"
  expect_text "$expected_text"
}

# Saves 5,000 copies of the survey on standard input, as county-0 and so on.
county() {
  awk '{ survey = survey $0 "\n" } END {
    for (n = 0; n < 5000; n++) { file = "county-" n; printf "%s", survey > file; close(file) }
  }'
}

county < "$examples/grange.survey"
expect_report 1 '0 passed, 5000 failed' county-*

sed 's/threshold=?/threshold=20/' "$examples/grange.survey" | county
expect_report 1 '  5000 x Threshold ramp' county-* --plan

mesh 100 'width=1000 rise=10 run=1000 cross_slope=0:1' > good
expect_report 0 'PASS Mesh' good

mesh 100 'width=1000 slope=1.25% run=999 cross_slope=0.5%' > leveled
expect_report 0 'PASS Mesh' leveled

# The search then has to show that none of the mesh leads to the booth.
sed 's/unlocked/locked/' good > locked
expect_report 1 '1 barrier:' locked
expect_report 1 'Plan, 1 item:' locked --plan

# The same mesh, as a garden of landings beside two ramps that need one between them.
sed -e 's/^junction \(p.*_[0-9]*0\)$/landing \1 width=2000 length=2000 slope=0:1/' \
  -e 's/^arrive .*/arrive lot/' -e '/^door /d' good > garden
cat >> garden <<END
junction lot
ramp lower lot p1_1 width=1000 rise=700 run=8400 cross_slope=0:1
ramp upper p1_1 hall width=1000 rise=700 run=8400 cross_slope=0:1
END
expect_report 1 '1. junction "p1_1": needs a landing' garden
expect_report 1 'No plan:' garden --plan

# A garden of steps beside a route that needs three items leaves no doubt of the best plan.
sed -e 's/^path \(.*\) width=.*/steps \1 width=1000 rise=100/' -e '/^ramp /d' garden > stepped
cat >> stepped <<END
steps curb lot p1_1 width=1000 rise=100
door main p1_1 hall width=900 threshold=20 voting_day=locked
END
expect_report 1 'Plan, 3 items:' stepped --plan

# If the ramps meet it at different places, a way through it is a good route.
sed 's/upper p1_1/upper p2_1/' garden > on-the-way
expect_report 0 'PASS Mesh' on-the-way

# With no measurements, each path is four barriers, and very many routes tie.
mesh 100 '' > blank
expect_report 1 '792 barriers:' blank
expect_report 1 'too many routes to try them all' blank

mesh 6 '' > small
expect_report 1 'Route with the fewest barriers' small --exhaustive

# In a mesh of steps, very many plans are cheaper than the best one but rise too far.
mesh 100 'width=1000 rise=100' | sed 's/^path /steps /' > steps
expect_report 1 'Plan, 198 items (a better one may exist):' steps --plan

# So they are in a row of steps, of which any ten need the longer ramp.
mesh 1 '' | sed 's/^arrive .*/arrive p18_1/' > row
awk 'BEGIN { for (n = 2; n <= 18; n++) {
  print "junction p" n "_1\nsteps s" n, "p" n "_1", "p" (n - 1) "_1 width=1000 rise=100"
} }' >> row
expect_report 1 'Plan, 17 items (a better one may exist):' row --plan
expect_report 1 'Plan, 17 items:' row --plan --exhaustive
expect_report 1 '  10 x 12 ft portable ramp' row --plan --exhaustive

# These two take a second or so, and the limit on effort mustn't change their answers. A second try
# would take the longer way at each of this row's 500 choices.
mesh 1 '' | sed 's/^arrive .*/arrive p501_1/' > choices
awk 'BEGIN { for (n = 2; n <= 501; n++) {
  here = "p" n "_1"; next_place = "p" (n - 1) "_1"; level = "width=915 rise=0 run=9 cross_slope=0%"
  print "junction " here "\njunction bend" n
  print "ramp r" n, here, next_place, "width=915 rise=1 run=12 cross_slope=0%"
  print "path out" n, here, "bend" n, level "\npath in" n, "bend" n, next_place, level
} }' >> choices
expect_report 0 'PASS Mesh' choices
! grep -q bend out || fail 'expected the shortest route'

mesh 1 '' | sed 's/unlocked/locked/' > arrivals
awk 'BEGIN { for (n = 0; n < 1200; n++) {
  print "junction a" n "\narrive a" n
  print "path w" n, "a" n, "p1_1 width=915 rise=0 run=9 cross_slope=0%"
} }' >> arrivals
expect_report 1 '1 barrier:' arrivals
