import ./samples { every_day, period }
import ./sheet { Problem }

fn only_row(text: Str) -> Row { sheet.rows("a.csv", text, [])[0] }

fn lighting_of(cells: Str) -> Lighting { read_lighting(only_row("lux,hours\n{cells}")) }

test "hours are the same every day, or given for each weekday" {
  expect lighting_of("50,7.5") == every_day(50, 7.5)
  expect lighting_of("50,0 8 8 8 8 24 6.25")
    == Lighting { lux: 50, hours: [0, 8, 8, 8, 8, 24, 6.25] }
}

test "lighting that isn't exact or possible is refused" {
  cells =
    each("50,", ",8", "-1,8", "50.5,8", "1000000001,8", "50,24.01", "50,-1", "50,7.333", "50,8 8")
  expect lighting_of(cells) fails Problem { file: "a.csv", line: 2, .. }
}

test "a budget can't be negative, and a span is at least a year" {
  row = only_row("good,negative,commas,zero\n5,-5,\"5,000\",0")
  expect read_budget(row, "good") == 5
    and read_budget(row, "zero") == 0
    and read_years(row, "good") == 5
  expect read_budget(row, "negative") fails Problem { .. }
  expect read_budget(row, "commas") fails Problem { .. }
  expect read_years(row, "zero") fails Problem { .. }
}

test "a period is two real dates, in order" {
  expect read_period(only_row("first_day,last_day\n2027-03-01,2027-03-01"))
    == period("2027-03-01", "2027-03-01")
  cells =
    each("2027-03-02,2027-03-01", "2027-02-29,2027-03-01", "1/3/2027,2027-03-01", "2027-03-01,")
  expect read_period(only_row("first_day,last_day\n{cells}")) fails Problem { line: 2, .. }
}

test "a budget with an exponent, as a spreadsheet may save it, has its exact value" {
  expect read_budget(only_row("budget\n1.5E+05"), "budget") == 150_000
}
