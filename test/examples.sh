#!/bin/sh
# Runs the built program on the examples.
. "$(dirname "$0")/helpers.sh"

run "$examples/library.survey"
expect_exit 0
expect_text 'PASS Maple Street Library'

run "$examples/library.survey" "$examples/grange.survey"
expect_exit 1
expect_text '4 barriers:'
expect_text '1 passed, 1 failed'

# A missing measurement on the only usable route makes the site fail.
sed 's/rise=450  run=5400/rise=450/' "$examples/library.survey" > unmeasured.survey
run unmeasured.survey
expect_exit 1

printf 'site \377\n' > binary.survey
run binary.survey
expect_exit 2
expect_text "0 passed, 0 failed, 1 couldn't be checked"

# Each block in README.md that begins with "$ " has a command, and then just what that prints.
cp -R "$examples" examples
awk '/^```/ { shown = "" }
  shown { print > shown }
  /^\$ / { print substr($0, 3) > ("typed-" ++n); shown = "shown-" n }' "$examples/../README.md"
for typed in typed-*; do
  command=$(cat "$typed")
  sed 's|^out/pollcheck|"$PROGRAM"|' "$typed" | sh > out 2> errors || true
  diff "shown-${typed#typed-}" out || fail 'expected what README.md shows'
done
