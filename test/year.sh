#!/bin/sh
# Runs the built program on a busy year. The expected report came from counting every future in
# full, with no shortcuts, so don't replace it with what the program prints.
set -eu
examples=$(dirname "$0")/../examples

"$PROGRAM" - --trials 2000000 < "$examples/year.plan" | diff "$examples/year.out" -
