import ./input { Files }
import ./samples { entries_from_letters, period }
import ./steps { cut }

// A is North's highlight, and has this budget and these limits. North gives 100 lux-hours a day,
// but is dark on Mondays. South gives 100 every day.
fn given(budget: Int, limits: Str = ",,", displays: Str = "", loans: Str = "") -> Files {
  cases = "North,10,0 10 10 10 10 10 10,A;B,A / South,10,10,A;B,"
  samples.files("A,{budget},1,{limits} / B,9000,1,,,", cases, displays, loans)
}

// Checks a schedule by the day, from a Tuesday, given in letters.
fn accepts(files: Files, north: Str, south: Str = "........") -> Bool {
  horizon = period("2027-01-05", "2027-01-12")
  museum = input.read(files, horizon)
  entries = entries_from_letters(museum, horizon, [north, south])
  check(museum, Schedule { horizon, steps: cut(museum, horizon, 1), entries })
}

test "a highlight doesn't leave to give another object a turn, or to fill another case" {
  expect accepts(given(9000), "AAAAAAAA")
  expect not accepts(given(9000), "AAAAAAAB")
  expect not accepts(given(9000), "BAAAAAAA", "A.......")
  expect not accepts(given(9000), "BBBBBBBB")
}

test "nor does it leave for a day when its case is dark" {
  expect not accepts(given(9000), "AAAAAA.A", "......A.")
  expect accepts(given(600), "AAAAAAAB")
  expect not accepts(given(600), "AAAAAABB")
}

test "a highlight may be out for its budget, a loan or its limits, but for no longer" {
  expect accepts(given(300), "AAABBBBB") and not accepts(given(300), "AABBBBBB")

  loan = given(9000, loans: "A,Lyon,2027-01-07,2027-01-08,0,0")
  expect accepts(loan, "AABBAAAA") and not accepts(loan, "AABBBAAA")

  limits = given(9000, ",3,2")
  expect accepts(limits, "AAABBAAA") and not accepts(limits, "AAABBBAA")
}

test "a highlight's days in another case can't cost it the light or the rest for its own" {
  display = "B,North,2027-01-06,2027-01-08,0,0"
  expect accepts(given(500, ",,", display), "AbbbAAAA", ".A......")
  expect not accepts(given(500, ",,", display), "AbbbAAAB", ".AA.....")
  expect not accepts(given(500, ",,", display), "BbbbAAAA", ".AA.....")
  expect accepts(given(9000, ",,1", display), "AbbbAAAA", "..A.....")
  expect not accepts(given(9000, ",,1", display), "AbbbBAAA", "..AA....")
}

test "a highlight needn't go in where displays on file leave no room for its shortest display" {
  display = given(9000, "3,,", "B,North,2027-01-07,2027-01-08,0,0")
  expect accepts(display, "..bbAAAA") and not accepts(display, "..bb....")
}
