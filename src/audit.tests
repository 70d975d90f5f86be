import ./holdings { Place, Record }
import ./samples { every_day, period }

// Each day of it gives 100 lux-hours.
fn stay(first: Str, last: Str) -> Stay {
  Stay { days: period(first, last), lighting: every_day(10, 10) }
}

// It may have ten such days in any year.
fn fragile(place: Place, on_file: Stay) -> Object {
  Object { name: "T1", budget: 1000, years: 1, records: [Record { place, stay: on_file }] }
}

test "a budget may be used up, but not exceeded" {
  object = fragile(:other_display, stay("2026-12-01", "2026-12-04"))
  expect check_budget(object, [])
  expect check_budget(object, [stay("2027-01-01", "2027-01-03"), stay("2027-06-01", "2027-06-03")])
  expect not check_budget(object, [
    stay("2027-01-01", "2027-01-03"),
    stay("2027-06-01", "2027-06-04"),
  ])
}

test "past light stops counting a day at a time, as the span rolls on" {
  object = fragile(:other_display, stay("2026-03-01", "2026-03-10"))
  expect check_budget(object, [stay("2027-03-01", "2027-03-10")])
  expect not check_budget(object, [stay("2027-02-28", "2027-02-28")])
}

test "light that is promised to a later loan can't be used" {
  object = fragile(:loan("Lyon"), stay("2028-01-01", "2028-01-10"))
  expect check_budget(object, [stay("2027-01-01", "2027-01-10")])
  expect not check_budget(object, [stay("2027-01-11", "2027-01-11")])
}

test "a span that is already over budget gets no more light, and doesn't block later ones" {
  object = fragile(:other_display, stay("2026-01-01", "2026-01-31"))
  expect not check_budget(object, [stay("2027-01-21", "2027-01-21")])
  expect check_budget(object, [stay("2027-01-22", "2027-01-22")])
}
