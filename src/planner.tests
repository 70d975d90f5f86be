import ./calendar
import ./input { Files }
import ./samples { files, period }

// Plans eight weeks, with turns of two. Each case's row has a letter for each week: its object on
// the Sunday, in lower case if that's on file, or a dot for a gap.
fn weeks(given: Files) -> List<Text> {
  horizon = period("2027-01-04", "2027-02-28")
  museum = input.read(given, horizon)
  var rows = List.filled(museum.cases.size, Text(""))
  for entry in plan(museum, Settings { horizon, step: 7, rotation: 14 }).entries {
    letter: Text = match entry.content {
      :planned(object) => museum.objects[object].name
      :on_file(object) => museum.objects[object].name.lower_ascii()
      :gap(_) => "."
    }

    for day in entry.days.first..=entry.days.last {
      if calendar.weekday(day) == 6 { rows[Int(entry.case)].add(letter) }
    }
  }

  rows
}

// In these tests, a week at 10 lux for 10 hours a day is 700 lux-hours.

test "objects take turns, and the one with most of its budget left goes next" {
  expect weeks(files("A,9000,1 / B,9000,1 / C,20000,1", "North,10,10,A;B;C")) == ["AABBCCAA"]
}

test "an object stays past its turn if nothing else is available, until its light runs out" {
  expect weeks(files("A,3500,1", "North,10,10,A")) == ["AAAAA..."]
}

test "an object that can last a whole turn goes before one that can't" {
  expect weeks(files("A,700,1 / B,1400,1", "North,10,10,A;B")) == ["BBA....."]
}

test "past displays count, until the span rolls past them" {
  past = "A,,2026-01-25,2026-02-07,10,10"
  expect weeks(files("A,1400,1", "North,10,10,A", past)) == ["...AA..."]
}

test "a loan takes an object away, and keeps its light from earlier displays" {
  expect weeks(files("A,9000,1", "North,10,10,A", loans: "A,Lyon,2027-01-17,2027-01-18,0,0"))
    == ["A..AAAAA"]
  expect weeks(files("A,2100,5", "North,10,10,A", loans: "A,Lyon,2031-01-01,2031-01-14,10,10"))
    == ["A......."]
}

test "a display on file keeps its case, and its object then rests" {
  current = "A,North,2026-12-01,2027-01-19,1,1"
  expect weeks(files("A,9000,1 / B,9000,1", "North,10,10,A;B / South,10,10,A", current))
    == ["aaBBBBBB", "..AAAAAA"]
}

test "an object that suits two cases goes to the one that has nothing else" {
  expect weeks(files("A,9000,1 / B,9000,1", "North,10,10,A;B / South,10,10,A"))
    == ["BBBBBBBB", "AAAAAAAA"]
}

test "an object saves its light for the time when nothing else is available" {
  loan = "B,Lyon,2027-02-15,2027-02-28,0,0"
  expect weeks(files("A,1400,1 / B,9000,1", "North,10,10,A;B", loans: loan)) == ["BBBBBBAA"]
}

test "a fragile object ends up in the dimmer case" {
  cases = "Bright,40,10,A;B / Dim,10,10,A;B"
  expect weeks(files("A,5600,1 / B,90000,1", cases)) == ["BBBBBBBB", "AAAAAAAA"]
}

test "an object is relieved by one from another case, which has a stand-in" {
  cases = "North,10,10,A;B / South,10,10,B;C"
  loan = "B,Lyon,2027-02-15,2027-02-28,0,0"
  expect weeks(files("A,1400,1 / B,9000,1 / C,9000,1", cases, loans: loan))
    == ["BBBBBBAA", "CCCCCCCC"]
}

test "a trade that frees too little light is undone" {
  cases = "North,10,10,A;B / South,40,10,A"
  loan = "A,Lyon,2027-01-18,2027-01-24,0,0"
  expect weeks(files("A,1400,1 / B,9000,1", cases, loans: loan)) == ["AABBBBBB", "........"]
}

test "a museum may have no objects, or no cases" {
  expect weeks(files("", "North,10,10,")) == ["........"]
  expect weeks(files("A,1,1", "")).is_empty()
}
