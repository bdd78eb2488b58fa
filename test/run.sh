#!/bin/sh
# Runs the built program, $PROGRAM, in an empty folder.
set -eu

"$PROGRAM" --help | grep -q usage
"$PROGRAM" sample > sample.csv
test "$(wc -l < sample.csv)" -eq 21916
