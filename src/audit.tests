import ./holdings { Place, Record }
import ./input
import ./samples { entries_from_letters, files, period, stay }
import ./schedule { Content }

// It may have ten such days in any year.
fn fragile(place: Place, on_file: Stay) -> Object {
  Object { name: "T1", budget: 1000, years: 1, records: [Record { place, stay: on_file }] }
}

test "a budget may be used up, but not exceeded" {
  object = fragile(:other_display, stay("2026-12-01", "2026-12-04"))
  expect check_budget(object, [])
  expect check_budget(object, [stay("2027-01-01", "2027-01-03"), stay("2027-06-01", "2027-06-03")])
  expect not check_budget(object, [
    stay("2027-01-01", "2027-01-03"),
    stay("2027-06-01", "2027-06-04"),
  ])
}

test "past light stops counting a day at a time, as the span rolls on" {
  object = fragile(:other_display, stay("2026-03-01", "2026-03-10"))
  expect check_budget(object, [stay("2027-03-01", "2027-03-10")])
  expect not check_budget(object, [stay("2027-02-28", "2027-02-28")])
}

test "light that is promised to a later loan can't be used" {
  object = fragile(:loan("Lyon"), stay("2028-01-01", "2028-01-10"))
  expect check_budget(object, [stay("2027-01-01", "2027-01-10")])
  expect not check_budget(object, [stay("2027-01-11", "2027-01-11")])
}

test "a span that is already over budget gets no more light, and doesn't block later ones" {
  object = fragile(:other_display, stay("2026-01-01", "2026-01-31"))
  expect not check_budget(object, [stay("2027-01-21", "2027-01-21")])
  expect check_budget(object, [stay("2027-01-22", "2027-01-22")])
}

// Checks a schedule for January. An entry is a case's position, its first and last day of the
// month, and the position of the object that is planned for it, or none for a gap.
fn accepts(entries: [(Int, Int, Int, Int?)], displays: Str = "", loans: Str = "") -> Bool {
  horizon = period("2027-01-01", "2027-01-31")
  given = files("A,3100,1 / B,1000,1", "North,10,10,A;B / South,10,10,A", displays, loans)
  museum = input.read(given, horizon)
  var schedule = Schedule { horizon, steps: [horizon], entries: [] }
  for (case, first, last, object) in entries {
    content: Content = if object is some(at) {
      :planned(ObjectId.at(museum.objects, at))
    } else {
      :gap(Map())
    }

    days = Period { first: horizon.first + first - 1, last: horizon.first + last - 1 }
    schedule.entries.push(Entry { case: CaseId.at(museum.cases, case), days, content })
  }

  check(museum, schedule)
}

test "a schedule keeps to budgets and to suitable cases" {
  expect accepts([(0, 1, 10, 1), (0, 11, 31, none), (1, 1, 31, 0)])
  expect not accepts([(0, 1, 11, 1), (0, 12, 31, none), (1, 1, 31, 0)])
  expect not accepts([(0, 1, 31, 0), (1, 1, 10, 1), (1, 11, 31, none)])
}

test "an object isn't in two cases, or in a case while it's on loan" {
  expect accepts([(0, 1, 10, 0), (0, 11, 31, none), (1, 1, 10, none), (1, 11, 31, 0)])
  expect not accepts([
    (0, 1, 10, 0),
    (0, 11, 31, none),
    (1, 1, 9, none),
    (1, 10, 30, 0),
    (1, 31, 31, none),
  ])
  expect not accepts([(0, 1, 31, 0), (1, 1, 31, none)], loans: "A,Lyon,2027-01-31,2027-02-01,0,0")
}

test "nothing is planned for a case that a display on file has" {
  expect not accepts([(0, 1, 31, 0), (1, 1, 31, none)], "B,North,2026-12-31,2027-01-01,1,1")
}

test "a planned display has a day that is open for its own case" {
  (cases, is_open) = each(
    ("North,10,0 0 8 8 8 8 8,A", false),
    ("North,10,0 8 0 0 0 0 0,A", true),
    ("North,10,0 0 8 8 8 8 8,A / South,0,8,", false),
    ("North,10,0 0 8 8 8 8 8,A / South,10,8,", false),
    ("North,0,8,A / South,10,0 0 8 8 8 8 8,", false),
    ("North,0,8,A / South,10,0 8 8 8 8 8 8,", true),
    ("North,0,8,A", true),
  )
  days = period("2027-01-04", "2027-01-05")  // Monday and Tuesday
  museum = input.read(files("A,1000,1", cases), days)
  var schedule = Schedule { horizon: days, steps: [days], entries: [] }
  for case: CaseId, details in museum.cases {
    content: Content = if details.suits.first() is some(object) {
      :planned(object)
    } else {
      :gap(Map())
    }

    schedule.entries.push(Entry { case, days, content })
  }

  expect check(museum, schedule) == is_open
}

test "each day of each case has one entry" {
  expect not accepts([(0, 1, 31, none)])
  expect not accepts([(0, 1, 31, none), (1, 1, 30, 0)])
  expect not accepts([(0, 1, 10, 1), (0, 10, 31, none), (1, 1, 31, 0)])
  expect not accepts([(0, 1, 10, 1), (0, 12, 31, none), (1, 1, 31, 0)])
}

// Checks a schedule for the first six days of January, given in letters. The limits are A's.
fn accepts_days(north: Str, displays: Str, south: Str = "......", limits: Str = ",,") -> Bool {
  horizon = period("2027-01-01", "2027-01-06")
  given = files("A,900,1,{limits} / B,900,1,,,", "North,1,1,A;B / South,1,1,A", displays)
  museum = input.read(given, horizon)
  entries = entries_from_letters(museum, horizon, [north, south])
  check(museum, Schedule { horizon, steps: [horizon], entries })
}

test "a display on file is shown with its own object, on just its own days" {
  display = "A,North,2027-01-02,2027-01-04,1,1"
  expect accepts_days(".aaa..", display) and accepts_days("BaaaAA", display)

  wrong = each("......", ".bbb..", ".AAA..", ".BBB..", "..aa..", ".aa...", "aaaa..", ".aaaa.")
  expect not accepts_days(wrong, display)
}

test "displays on file share an entry only if no day lies between them" {
  first = "A,North,2026-12-01,2027-01-02,1,1"
  expect accepts_days("aaaaaa", "{first} / A,North,2027-01-03,2027-02-01,1,1")
  expect not accepts_days("aaaaaa", "{first} / A,North,2027-01-04,2027-02-01,1,1")
}

test "a display on file isn't shown in another case" {
  expect accepts_days("......", "B,South,2027-01-01,2027-01-03,1,1", south: "bbb...")
  expect not accepts_days("bbb...", "B,South,2027-01-01,2027-01-03,1,1", south: "bbb...")
  expect not accepts_days("bbb...", "B,,2027-01-01,2027-01-03,1,1")
}

test "a wholly planned display is long enough, even at the end of the plan" {
  expect accepts_days(each("AAA...", "B..AAA"), "", limits: "3,,")
  expect not accepts_days(each("AA....", "BBBBAA", "AAA.AA"), "", limits: "3,,")
  expect not accepts_days("AA....", "", south: "..AAA.", limits: "3,,")
  expect accepts_days(".....A", "A,North,2027-01-07,2027-01-07,1,1", limits: "3,,")
}

test "a display with a planned day isn't too long, counting its days outside the plan" {
  before = "A,North,2026-12-29,2026-12-30,1,1 / A,North,2026-12-31,2027-01-01,1,1"
  expect accepts_days("aA.AAA", before, limits: ",5,")
  expect not accepts_days("aAA...", before, limits: ",5,")
  expect accepts_days("a.A...", before, limits: ",1,")
}

test "an object rests beside each planned end of a display" {
  expect accepts_days("A..A..", "", limits: ",,2")
  expect not accepts_days("A.A...", "", limits: ",,2")
  expect not accepts_days("AA....", "", south: "..AA..", limits: ",,1")

  later = "A,,2027-01-08,2027-01-09,0,0"
  expect accepts_days("AAAAA.", later, limits: ",,2")
  expect not accepts_days("AAAAAA", later, limits: ",,2")
}
