#!/bin/sh
# Runs the built program on the examples.
. "$(dirname "$0")/helpers.sh"

run "$examples/library.survey"
expect_exit 0
expect_text 'PASS Maple Street Library'

run "$examples/library.survey" "$examples/grange.survey"
expect_exit 1
expect_text '4 barriers:'
expect_text '1 passed, 1 failed'

# A missing measurement on the only usable route makes the site fail.
sed 's/rise=450  run=5400/rise=450/' "$examples/library.survey" > unmeasured.survey
run unmeasured.survey
expect_exit 1

printf 'site \377\n' > binary.survey
run binary.survey
expect_exit 2
expect_text "0 passed, 0 failed, 1 couldn't be checked"
