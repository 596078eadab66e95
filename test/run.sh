#!/bin/sh
# Runs the built program, $PROGRAM, on the examples. It starts in an empty folder.
set -eu
examples=$(dirname "$0")/../examples

"$PROGRAM" "$examples/washer" --out scheme > out
grep -qF 'motor 1.4 -> 2.0' out
test "$(wc -c < scheme)" -eq 92
