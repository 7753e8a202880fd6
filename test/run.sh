#!/bin/sh
# Runs the built program, $PROGRAM, on the example course. It starts in an empty folder.
set -eu

"$PROGRAM" "$(dirname "$0")/../examples/gull-harbor.json" > results
grep -Eq '^Finish +[0-9]+:[0-9][0-9]' results
