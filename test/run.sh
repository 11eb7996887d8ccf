#!/bin/sh
# Tests the built program, $PROGRAM, whose vector code the other tests only run a lane at a time.
set -eu
examples=$(dirname "$0")/../examples

# The same answer is expected of the unoptimized build, in src/main.tests.
"$PROGRAM" - < "$examples/spring.plan" > out
diff "$examples/spring.out" out

code=0
"$PROGRAM" missing 2> err || code=$?
[ "$code" = 2 ]
grep -q 'no such file or folder' err

# An answer that was lost mustn't look like a yes or a no.
if [ -w /dev/full ]; then
  code=0
  "$PROGRAM" - < "$examples/spring.plan" > /dev/full 2> err || code=$?
  [ "$code" = 3 ]
fi
