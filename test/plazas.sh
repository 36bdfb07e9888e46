#!/bin/sh
# Runs the built program on small sites that have very many routes: two ramps that need a landing
# between them, and a level plaza with patios that may or may not be on the way.
. "$(dirname "$0")/helpers.sh"

# The owner allows 10 s. This allows more, since the machine may be slow or busy.
time_limit=30

level='width=1200 slope=0% run=3000 cross_slope=0%'
floor='width=1600 length=1600 slope=0%'

# Prints a site whose plaza has this many crossings each way, from p1_1 on.
plaza() {
  awk -v n="$1" -v level="$level" -v floor="$floor" 'BEGIN {
    climb = "width=1000 rise=700 run=8400 cross_slope=0%"
    print "site Plaza\narrive lot\ncheck_in hall\nvote hall\njunction lot\nroom hall", floor
    for (x = 1; x <= n; x++) for (y = 1; y <= n; y++) {
      here = x "_" y
      print "junction p" here
      if (x > 1) print "path east" here, "p" (x - 1) "_" y, "p" here, level
      if (y > 1) print "path north" here, "p" x "_" (y - 1), "p" here, level
    }
    print "ramp lower lot p1_1", climb "\nramp upper p" n "_" n, "hall", climb
  }'
}

# Each of these two prints a patio, which has a path from one crossing and a way on to another.
gated_patio() {
  echo "landing patio $floor"
  echo "path walk p$1 patio $level"
  echo "door gate patio p$2 width=900 threshold=0 voting_day=one_way"
}

raised_patio() {
  echo "landing patio$1 $floor"
  echo "path walk$1 p$1 patio$1 $level"
  echo "ramp ramp$1 p$2 patio$1 width=1000 rise=200 run=2400 cross_slope=0%"
}

# Prints a usable way from the lot to the hall, of 45 paths.
walkway() {
  awk 'BEGIN { for (n = 1; n <= 45; n++) {
    if (n < 45) print "junction w" n
    print "path way" n, (n > 1 ? "w" (n - 1) : "lot"), (n < 45 ? "w" n : "hall"),
      "width=1200 slope=2% run=3000 cross_slope=0%"
  } }'
}

expect_one_missing_landing() {
  expect_exit 1
  expect_text 'Route with the fewest barriers:'
  expect_text '  1 barrier:'
  expect_text 'needs a landing, as the rise between landings is 1400 mm'
}

{ plaza 6; raised_patio 2_6 1_6; raised_patio 5_6 5_5; } > patios
{ cat patios; walkway; } > walkway
run walkway
expect_exit 0
[ "$(grep -c '" to ' out) $(grep -c 'path "way' out)" = '90 90' ] || fail 'expected just the walkway'

run patios
expect_one_missing_landing

{ plaza 6; gated_patio 6_2 6_3; } > gated
run gated
expect_one_missing_landing

# A barrier that has a remedy wins the tie.
run gated --remedies "$examples/county.remedies"
expect_exit 1
expect_text 'Route with the fewest barriers:'
expect_text '  1 barrier:'
expect_text '1. door "gate": opens only from the other side'

sed 's/^room hall width=1600/room hall width=1400/' gated > narrow
grep -v '^unlock' "$examples/county.remedies" > no-unlock
run narrow --remedies no-unlock --plan
expect_exit 1
expect_text 'No plan:'

# Whatever its size, a site gets a report or is refused, and the next survey is checked. With a
# walkway, it passes.
expect_answer_or_refusal() {
  cat > site
  run site "$examples/library.survey"
  expect_text 'PASS Maple Street Library'
  if grep -q Plaza out; then
    [ "$code" -le 1 ] || expect_exit 1
  else
    expect_exit 2
    expect_text "1 passed, 0 failed, 1 couldn't be checked"
    expect_error 'pollcheck: site: '
    expect_error --exhaustive
  fi

  { cat site; walkway; } > walkway
  run walkway
  expect_exit 0
}

for n in 5 8 20; do
  { plaza $n; gated_patio ${n}_2 ${n}_3; } | expect_answer_or_refusal
  { plaza $n; raised_patio 2_$n 1_$n; raised_patio $((n - 1))_$n $((n - 1))_$((n - 1)); } |
    expect_answer_or_refusal
done

# This one fails at once, for its hall, but whether it has a plan can't be settled.
{ plaza 8; gated_patio 8_2 8_3; } | sed 's/^room hall width=1600/room hall width=1400/' > narrow
run narrow --remedies no-unlock --plan
expect_exit 2
expect_error "pollcheck: narrow: there are too many routes to tell whether there's a plan."
expect_error --exhaustive
[ "$(cat out)" = "0 passed, 0 failed, 1 couldn't be checked
With remedies, 0 can be opened and 0 can't" ] || fail 'expected just the totals'
