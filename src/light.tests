import ./samples { every_day, period }

test "a stay's light is lux times the hours of each weekday" {
  closed_on_monday = Lighting { lux: 50, hours: [0, 8, 8, 8, 8, 10, 6.5] }
  stay = Stay { days: period("2027-01-04", "2027-01-19"), lighting: closed_on_monday }
  expect stay.light() == 5250
  expect stay.light_in(period("2026-01-01", "2027-01-04")) == 0
  expect stay.light_in(period("2027-01-09", "2027-01-10")) == 825
  expect stay.light_in(period("2027-01-20", "2028-01-01")) == 0
}

test "the brightest and longest stay doesn't overflow" {
  stay = Stay { days: period("0000-01-01", "9999-12-31"), lighting: every_day(1_000_000_000, 24) }
  expect amount_text(stay.light()) == "87,658,200,000,000,000"
}

test "amounts show only the decimal places that they need" {
  expect amount_text(0) == "0" and amount_text(12_500) == "12,500"
  expect amount_text(1337.5) == "1,337.5"
}
