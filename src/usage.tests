import ./input
import ./samples { every_day, files, period }

const horizon = period("2027-01-01", "2027-12-31")

// It may have 1,000 lux-hours in any year.
fn fragile(displays: Str, loans: Str = "") -> Object {
  input.read(files("A,1000,1", "", displays, loans), horizon).objects[0]
}

fn overrun_totals(displays: Str, loans: Str = "") -> List<LuxHours> {
  overruns(fragile(displays, loans), horizon).map(overrun => overrun.total)
}

test "the fullest span counts records and planned displays together" {
  object = fragile("A,,2026-06-01,2026-06-04,10,10")
  planned = Stay { days: period("2027-05-30", "2027-06-01"), lighting: every_day(10, 10) }
  expect fullest(object, [planned], horizon)
    == SpanLight { span: period("2026-06-01", "2027-05-31"), total: 600 }
  expect fullest(fragile(""), [], horizon) is none
}

test "a budget that is exactly used up isn't an overrun" {
  expect overrun_totals("A,,2026-06-01,2026-06-10,10,10").is_empty()
  expect overrun_totals("A,,2026-06-01,2026-06-11,10,10") == [LuxHours(1100)]
}

test "an overrun only counts while its span reaches the horizon" {
  expect overrun_totals("A,,2026-01-01,2026-01-11,10,10").is_empty()
  expect overrun_totals("A,,2026-01-02,2026-01-12,10,10") == [LuxHours(1100)]
}

test "loans that are over budget are found, however far off" {
  loans = "A,Lyon,2040-01-01,2040-01-20,10,10 / A,Oslo,2050-01-01,2050-01-15,10,10"
  expect overrun_totals("", loans) == [LuxHours(2000), 1500]
}

test "a loan isn't hidden behind an earlier and worse span" {
  expect overrun_totals("A,,2026-06-01,2026-07-30,10,10", "A,Lyon,2027-07-01,2027-07-01,10,10")
    == [LuxHours(6000), 3000]
}

test "a loan isn't hidden behind a later and worse span" {
  displays = "A,,2027-06-01,2027-06-05,10,10 / A,,2028-01-01,2028-01-20,10,10"
  expect overrun_totals(displays, "A,Lyon,2027-01-04,2027-01-09,10,10") == [LuxHours(1400), 2500]
}
