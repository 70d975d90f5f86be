#!/bin/sh
# However its spans, dark days and records fall, a museum of 500 objects and 40 cases that is short
# of light is planned within a minute. This takes several minutes in all, so run it by hand:
#
#     stet build && PROGRAM=$PWD/tmp/main slow/short_of_light.sh
set -eu
. "$(dirname "$0")/../test/large_museum.sh"

folder=$(mktemp -d)
trap 'rm -r "$folder"' EXIT
cd "$folder"

for years in 1 2 3 5 10; do
  # A step's first day is dark, or its last, or none.
  for hours in '0 8 8 8 8 10 6' '8 8 8 8 10 6 0' 7; do
    write_open_museum $((6500 * years)) "$years"
    sed -i "s/0 8 8 8 8 10 6/$hours/" cases.csv
    sed -i "s/,50,8\$/,$((8 * years)),8/" displays.csv loans.csv  # so that they're within budget
    plan_within_a_minute "spans of $years years, hours $hours, with records"
    grep -q '^Gap in ' out

    remove_records
    plan_within_a_minute "spans of $years years, hours $hours"
    grep -q '^Gap in ' out
  done
done
