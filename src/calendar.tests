import ./samples { day, period }

test "a span is whole calendar years, from any day" {
  expect span_from(day("2027-01-01"), 1) == period("2027-01-01", "2027-12-31")
  expect span_from(day("2027-03-01"), 1) == period("2027-03-01", "2028-02-29")
  expect span_from(day("2027-06-15"), 10) == period("2027-06-15", "2037-06-14")
}

test "a span from a leap day isn't cut short" {
  expect span_from(day("2028-02-29"), 1) == period("2028-02-29", "2029-02-28")
  expect span_from(day("2028-02-29"), 4) == period("2028-02-29", "2032-02-28")
}

test "spans stop at the ends of the calendar" {
  expect span_from(day("2027-01-01"), 10_000) == period("2027-01-01", "9999-12-31")
  expect span_from(last_day_ever, 1) == period("9999-12-31", "9999-12-31")
  expect earliest_span_start(day("2027-01-01"), 10_000) == day("0000-01-01")
}

test "the earliest span reaches the day, and the one before it doesn't" {
  years = each(1, 3, 4, 100)
  for target in day("2095-01-01")..day("2105-01-01") {
    start = earliest_span_start(target, years)
    expect span_from(start, years).has(target) and not span_from(start - 1, years).has(target)
  }
}

test "weekdays agree with the calendar" (sample: Day) {
  expect weekday(sample) + 1 == date(sample).weekday()
}

test "periods that share only their last and first day overlap" {
  january = period("2027-01-01", "2027-01-31")
  expect january.overlap(period("2027-01-31", "2027-02-05")) == period("2027-01-31", "2027-01-31")
  expect january.overlap(period("2027-02-01", "2027-02-05")) is none
  expect january.day_count() == 31 and "{january}" == "2027-01-01 to 2027-01-31"
}
