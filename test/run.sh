#!/bin/sh
# Runs the built program, $PROGRAM, on the example course. It starts in an empty folder.
set -eu

"$PROGRAM" "$(dirname "$0")/../examples/gull-harbor.json" race.svg > results
grep -q '^The routed boat wins by' results
grep -q '</svg>' race.svg
