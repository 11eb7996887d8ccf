#!/bin/sh
# Runs the built program on a busy year. The answer was recorded before any tuning, when
# every count was made in full.
set -eu
examples=$(dirname "$0")/../examples

"$PROGRAM" - --trials 2000000 < "$examples/year.plan" | diff "$examples/year.out" -
