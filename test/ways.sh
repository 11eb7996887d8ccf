#!/bin/sh
# Asks the built program for ways in a busy year, writes each into the plan, and asks again.
set -eu
plan=$(dirname "$0")/../examples/year.plan
date=2027-05-28

code=0
"$PROGRAM" - --date $date --ways < "$plan" > out || code=$?
[ "$code" = 1 ]

grep '^- ' out > ways
diff - ways <<END
- Work 0.25 h more each workday through Fri 2027-03-12, 10 h in all.
- Cut the job to 91%, which is 45.5 + 22.75 + 13.75 h.
- Move Client 12 to Mon 2027-06-14.
- Move Client 13 to Mon 2027-06-14.
- Move Client 14 to Mon 2027-06-14.
- Move Proposal 15 to Mon 2027-06-14.
- Withdraw Proposal 5.
- Withdraw Proposal 6.
- Withdraw Proposal 15.
END

is_safe() { "$PROGRAM" - --date $date > verdict || { head -n 1 verdict; exit 1; }; }

{
  cat "$plan"
  echo 'hours 2027-01-11..2027-03-12 7.25'
  for friday in 01-15 01-22 01-29 02-05 02-12 02-26 03-05 03-12; do echo "hours 2027-$friday 5.25"; done
} | is_safe

sed '/^job /,$ { s/work 50/work 45.5/; s/work 25/work 22.75/; s/work 15/work 13.75/; }' "$plan" | is_safe

for name in 'Client 12' 'Client 13' 'Client 14' 'Proposal 15'; do
  sed "/ $name\$/,/^\$/ s/due .*/due 2027-06-14/" "$plan" | is_safe
done

for name in 'Proposal 5' 'Proposal 6' 'Proposal 15'; do
  sed "/ $name\$/,/^\$/ d" "$plan" | is_safe
done
