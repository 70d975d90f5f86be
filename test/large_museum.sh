# Writes a museum whose budgets are from $1 to twice that, over ten years. $2 is every object's
# min_days, max_days and rest_days.
write_museum() {
  awk -v budget="$1" -v limits="$2" 'BEGIN {
    print "object,group,budget,span_years,min_days,max_days,rest_days" > "objects.csv"
    print "case,lux,hours,suits" > "cases.csv"
    print "object,case,first_day,last_day,lux,hours" > "displays.csv"
    print "object,borrower,first_day,last_day,lux,hours" > "loans.csv"
    for (i = 0; i < 500; i++) {
      printf "O%d,g%d,%d,10,%s\n", i, i % 10, budget + budget * (i * 37 % 100) / 100, limits \
        > "objects.csv"
      printf "O%d,,%d-03-01,%d-04-15,50,8\n", i, 1990 + i % 37, 1990 + i % 37 > "displays.csv"
      printf "O%d,Lyon,%d-06-01,%d-07-15,50,8\n", i, 2027 + i % 13, 2027 + i % 13 > "loans.csv"
    }
    for (i = 0; i < 40; i++) {
      printf "C%d,%d,0 8 8 8 8 10 6,g%d;g%d\n", i, 30 + i * 7 % 50, i % 10, i / 4 > "cases.csv"
    }
  }'
}

# Writes the same museum, but with spans of $2 years and no limits, where every case suits every
# object.
write_open_museum() {
  write_museum "$1" ,,
  sed -i "s/,g[0-9],\([0-9]*\),10,/,all,\1,$2,/" objects.csv
  sed -i 's/,g.*/,all/' cases.csv
}

remove_records() { sed -i '2,$d' displays.csv loans.csv; }

# Plans ten years, into the file out. It counts processor time, so that a busy machine doesn't fail.
plan_within_a_minute() {
  (ulimit -t 60; "$PROGRAM" . --from 2027-01-04 --to 2036-12-28 > out) ||
    { echo "$1: it failed, or took over a minute"; exit 1; }
}
