#!/bin/sh
# Plans ten years for 500 objects that are short of light over spans of 3 or 5 years, and 40 cases
# that suit them all. Thousands of trades look possible there, and nearly all of them fail.
set -eu
. "$(dirname "$0")/large_museum.sh"

# $3 is the most case-days that a slower search has filled, and the plan has to reach 99% of that.
check_plan() {
  write_open_museum "$1" "$2"
  remove_records
  plan_within_a_minute "spans of $2 years"
  filled=$(awk 'NR == 2 { gsub(",", "", $1); print $1 }' out)
  [ $((filled * 100)) -ge $(($3 * 99)) ] || { echo "spans of $2 years: only $filled filled"; exit 1; }
}

check_plan 20000 3 134862
check_plan 30000 5 121338
