#!/bin/sh
# Runs the built program at a large size, on plans whose answers can be worked out by hand.
set -eu

# Ten proposals of an hour each, won on the toss of a coin, come before a client who has seven hours
# to spare, or five with the new job. So the client is late if over 7 or over 5 are won, whose
# chances are 56/1024 = 5.47% and 386/1024 = 37.70%.
{
  printf 'from 2027-01-04\nconfidence 90%%\nhours mon..fri 2\npast 1 1\n'
  for i in $(seq 10); do printf 'proposal P%s\nchance 50%%\ndue 2027-01-11\nwork 1\n' "$i"; done
  printf 'client Last\ndue 2027-01-12\nwork 7\njob New\nwork 2\n'
} > coins

code=0
"$PROGRAM" coins --trials 4000000 --date 2027-01-04 > out || code=$?
[ "$code" = 1 ]
grep -Eq '^Last .* 5\.4[0-9]% +37\.(6|7)[0-9]%  PUT AT RISK$' out || { cat out; exit 1; }

# Two hundred clients fill every hour up to their deadlines, so the new job has to wait for them all.
# Nobody is due on the first day, so it could go first, which would make each of them late.
{
  printf 'from 2026-12-31\nconfidence 90%%\nhours mon..sun 6\npast 2 3\n'
  day=0
  for month in 01:31 02:28 03:31 04:30 05:31 06:30 07:19; do
    for i in $(seq "${month#*:}"); do
      day=$((day + 1))
      printf 'client C%s\ndue 2027-%s-%02d\nwork 4\n' "$day" "${month%:*}" "$i"
      if [ "$day" = 1 ]; then echo 'work 4'; fi
    done
  done
  printf 'job New\nwork 0.25\n'
} > full

"$PROGRAM" full > out
[ "$(head -n 1 out)" = "Offer New delivery on Tue 2027-07-20." ] || { head out; exit 1; }
[ "$(grep -c 'PUT AT RISK' out)" = 200 ]
