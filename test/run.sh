#!/bin/sh
# Runs the built program, $PROGRAM.
set -e

yes pass | head -12 | "$PROGRAM" --seed 1 > out
grep -q "wins job 12" out
"$PROGRAM" --help | grep -q -- --seed
