#!/bin/sh
# Plans the museums of large.sh where every case has a highlight: C0 has O0, and so on.
set -eu
. "$(dirname "$0")/large_museum.sh"

plan_with_highlights() {
  write_museum "$1" "$2"
  awk '{ print $0 "," (NR == 1 ? "highlight" : "O" NR - 2) }' cases.csv > highlighted.csv
  mv highlighted.csv cases.csv
  "$PROGRAM" . --from 2027-01-04 --to 2036-12-28 > out
}

# With light to spare, a highlight is only out for the steps of its loan, which are 56 days at most.
plan_with_highlights 3000000 ,,
grep -q '^145,880 of 145,880 case-days are filled, with 0 gaps' out
awk '/^C[0-9]/ && substr($1, 2) != substr($7, 2) { gsub(",", "", $5); out[$1] += $5 }
  END { for (c in out) if (out[c] > 56) { print c " lacks its highlight"; exit 1 } }' out

# With too little, each of them still opens the plan.
plan_with_highlights 60000 28,84,30
grep -q '^Gap in ' out
[ "$(awk '$2 == "2027-01-04" && $1 == "C" substr($7, 2)' out | wc -l)" -eq 40 ]
