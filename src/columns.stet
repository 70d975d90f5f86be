// What a row's cells mean: an object's budget, span and limits, and the days and light of a stay.
import time
import ./calendar { Day, Period, Years }
import ./figures { parse_lux, parse_week }
import ./holdings { Limits }
import ./light { Budget, Lighting, LuxHours, Stay }
import ./sheet { Row }

pub fn read_budget(row: Row, column: Str) -> Budget {
  if LuxHours.read(row.cell(column)) is some(amount) and amount >= 0 { return amount }
  fail row.wrong(column, "a number such as 50000, with no commas and at most two decimal places")
}

pub fn read_years(row: Row, column: Str) -> Years {
  if row.cell(column).to_int() is some(number) and Years.of(number) is some(years) { return years }
  fail row.wrong(column, "a whole number from 1 to 10000")
}

// Reads the optional columns min_days, max_days and rest_days.
pub fn read_limits(row: Row) -> Limits {
  claim if succeeds { gives_limits(row, result) }

  min_days = read_day_count(row, "min_days", 1) else 1
  max_days = read_day_count(row, "max_days", 1)
  rest_days = read_day_count(row, "rest_days", 0) else 0
  if max_days is some(most) and min_days > most {
    fail row.problem("min_days ({min_days}) is above max_days ({most})")
  }

  Limits { min_days, max_days, rest_days }
}

// Returns none for a blank cell.
fn read_day_count(row: Row, column: Str, least: Int) -> Int? {
  if row.cell(column).is_empty() { return none }
  if row.cell(column).to_int() is some(number) and number >= least { return number }
  fail row.wrong(column, "a whole number from {least}, or blank")
}

// Each limit is the number in its cell, and a blank cell rules nothing out.
pub spec fn gives_limits(row: Row, limits: Limits) -> Bool {
  gives_number(row, "min_days", limits.min_days, 1)
    and gives_number(row, "max_days", limits.max_days, none)
    and gives_number(row, "rest_days", limits.rest_days, 0)
}

spec fn gives_number(row: Row, column: Str, number: Int?, if_blank: Int?) -> Bool {
  if row.cell(column).is_empty() {
    number == if_blank
  } else {
    number is not none and number == row.cell(column).to_int()
  }
}

// The stay has this row's dates, lux and hours.
pub spec fn gives_stay(row: Row, stay: Stay) -> Bool {
  gives_day(row, "first_day", stay.days.first)
    and gives_day(row, "last_day", stay.days.last)
    and gives_lighting(row, stay.lighting)
}

pub spec fn gives_lighting(row: Row, lighting: Lighting) -> Bool {
  row.cell("lux").to_int() == lighting.lux and parse_week(row.cell("hours")) == lighting.hours
}

spec fn gives_day(row: Row, column: Str, day: Day) -> Bool {
  time.Date.parse(row.cell(column)) is some(date) and date.day_number() == day
}

pub fn read_stay(row: Row) -> Stay {
  claim if succeeds { gives_stay(row, result) }

  Stay { days: read_period(row), lighting: read_lighting(row) }
}

// Reads the columns first_day and last_day.
pub fn read_period(row: Row) -> Period {
  first = read_day(row, "first_day")
  last = read_day(row, "last_day")
  if last < first { fail row.problem("last_day is before first_day") }
  Period { first, last }
}

fn read_day(row: Row, column: Str) -> Day {
  date = time.Date.parse(row.cell(column)) else fail row.wrong(column, "a date such as 2027-03-31")
  date.day_number()
}

// Reads the columns lux and hours.
pub fn read_lighting(row: Row) -> Lighting {
  lux = parse_lux(row.cell("lux")) else fail row.wrong("lux", "a whole number from 0 to 1000000000")
  hours = parse_week(row.cell("hours")) else fail row.wrong(
    "hours",
    "one number, or seven from Monday to Sunday, each from 0 to 24 with at most two decimal places",
  )

  Lighting { lux, hours }
}
