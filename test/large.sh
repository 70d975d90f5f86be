#!/bin/sh
# Plans ten years for 500 objects and 40 cases with the built program, $PROGRAM: once with light to
# spare, and once with too little, which makes the planner search hardest.
set -eu
. "$(dirname "$0")/large_museum.sh"

write_museum 150000 ,,
"$PROGRAM" . --from 2027-01-04 --to 2036-12-28 > out
grep -q '^145,880 of 145,880 case-days are filled, with 0 gaps' out

write_museum 60000 ,,
"$PROGRAM" . --from 2027-01-04 --to 2036-12-28 > out
grep -q '^Gap in ' out
grep -q 'not enough light left' out
