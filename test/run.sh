#!/bin/sh
# Tests the built program, $PROGRAM, whose vector code the other tests only run a lane at a time.
set -eu
examples=$(dirname "$0")/../examples

# The same answer is expected of the unoptimized build, in src/main.tests.
"$PROGRAM" - < "$examples/spring.plan" > out
diff "$examples/spring.out" out

code=0
"$PROGRAM" missing 2> err || code=$?
[ "$code" = 2 ]
grep -q 'no such file or folder' err
