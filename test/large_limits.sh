#!/bin/sh
# Plans the museums of large.sh with handling limits. Long displays that are short of light are the
# slowest to rule out.
set -eu
. "$(dirname "$0")/large_museum.sh"

write_museum 150000 28,84,90
"$PROGRAM" . --from 2027-01-04 --to 2036-12-28 > out
grep -q '^145,880 of 145,880 case-days are filled, with 0 gaps' out
awk '/^C[0-9]/ && ($5 < 28 || $5 > 84) { print "breaks a limit: " $0; exit 1 }' out

write_museum 60000 180,,30
"$PROGRAM" . --from 2027-01-04 --to 2036-12-28 > out
grep -q 'not enough light for its shortest display of 180 days' out

# Displays of a year leave gaps that send each changeover back through the whole plan.
write_museum 150000 365,,
plan_within_a_minute "displays of a year"
grep -q 'no room for its shortest display of 365 days' out
awk '/^C[0-9]/ && !/GAP/ && $5 < 365 { print "breaks a limit: " $0; exit 1 }' out
