#!/bin/sh
# Runs the built program, $PROGRAM.
set -e

"$PROGRAM" --seed 1 > out
grep -q 'Levy' out
"$PROGRAM" --help | grep -q -- --seed
