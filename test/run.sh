#!/bin/sh
# Runs the built program, $PROGRAM, on the course in README.md. It starts in an empty folder.
set -eu

sed -n '/^```json$/,/^```$/p' "$(dirname "$0")/../README.md" | grep -v '^```' > course.json
"$PROGRAM" course.json race.svg --seconds 20 > results
grep -q '^The routed boat wins by' results
grep -q "dur='24s'" race.svg
