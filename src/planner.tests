import ./calendar
import ./input { Files }
import ./samples { files, period }

// Plans by the week, with turns of two. Each case's row has a letter for each day that `is_shown`:
// its object, in lower case if that's on file, or a dot for a gap.
fn letters(given: Files, horizon: Period, is_shown: fn(Int) -> Bool) -> List<Text> {
  museum = input.read(given, horizon)
  var rows = List.filled(museum.cases.size, Text(""))
  for entry in plan(museum, Settings { horizon, step: 7, rotation: 14 }).entries {
    letter: Text = match entry.content {
      :planned(object) => museum.objects[object].name
      :on_file(object) => museum.objects[object].name.lower_ascii()
      :gap(_) => "."
    }

    for day in entry.days.first..=entry.days.last {
      if is_shown(day) { rows[Int(entry.case)].add(letter) }
    }
  }

  rows
}

// Plans eight weeks, and shows their Sundays.
fn weeks(given: Files) -> List<Text> {
  letters(given, period("2027-01-04", "2027-02-28"), day => calendar.weekday(day) == 6)
}

// Plans two weeks from a Monday, and shows every day.
fn fortnight(given: Files) -> List<Text> {
  letters(given, period("2027-01-04", "2027-01-17"), _ => true)
}

// In these tests, a week at 10 lux for 10 hours a day is 700 lux-hours.

test "objects take turns, and the one with most of its budget left goes next" {
  expect weeks(files("A,9000,1 / B,9000,1 / C,20000,1", "North,10,10,A;B;C")) == ["AABBCCAA"]
}

test "twelve objects that are alike take turns for ten years, in a lit case or a drawer" {
  names = "ABCDEFGHIJKL".char_list().map(letter => Text("{letter}"))
  objects = names.map(name => Text("{name},50000,1")).join(" / ")
  horizon = period("2027-01-04", "2036-12-28")
  museum = input.read(files(objects, "Hall,{each(50, 0)},8,{names.join(";")}"), horizon)
  entries = plan(museum, Settings { horizon, step: 7, rotation: 90 }).entries
  expect entries.size == 41
  for turn, entry in entries {
    expect entry.content == :planned(ObjectId.at(museum.objects, turn % 12))
  }
}

test "an object stays past its turn if nothing else is available, until its light runs out" {
  expect weeks(files("A,3500,1", "North,10,10,A")) == ["AAAAA..."]
}

test "an object that can last a whole turn goes before one that can't" {
  expect weeks(files("A,700,1 / B,1400,1", "North,10,10,A;B")) == ["BBA....."]
}

test "past displays count, until the span rolls past them" {
  past = "A,,2026-01-25,2026-02-07,10,10"
  expect weeks(files("A,1400,1", "North,10,10,A", past)) == ["...AA..."]
}

test "a loan takes an object away, and keeps its light from earlier displays" {
  expect weeks(files("A,9000,1", "North,10,10,A", loans: "A,Lyon,2027-01-17,2027-01-18,0,0"))
    == ["A..AAAAA"]
  expect weeks(files("A,2100,5", "North,10,10,A", loans: "A,Lyon,2031-01-01,2031-01-14,10,10"))
    == ["A......."]
}

test "a display on file keeps its case, and its object then rests" {
  current = "A,North,2026-12-01,2027-01-19,1,1"
  expect weeks(files("A,9000,1 / B,9000,1", "North,10,10,A;B / South,10,10,A", current))
    == ["aaBBBBBB", "..AAAAAA"]
}

test "an object that suits two cases goes to the one that has nothing else" {
  expect weeks(files("A,9000,1 / B,9000,1", "North,10,10,A;B / South,10,10,A"))
    == ["BBBBBBBB", "AAAAAAAA"]
}

test "an object saves its light for the time when nothing else is available" {
  loan = "B,Lyon,2027-02-15,2027-02-28,0,0"
  expect weeks(files("A,1400,1 / B,9000,1", "North,10,10,A;B", loans: loan)) == ["BBBBBBAA"]
}

test "a fragile object ends up in the dimmer case" {
  cases = "Bright,40,10,A;B / Dim,10,10,A;B"
  expect weeks(files("A,5600,1 / B,90000,1", cases)) == ["BBBBBBBB", "AAAAAAAA"]
}

test "an object is relieved by one from another case, which has a stand-in" {
  cases = "North,10,10,A;B / South,10,10,B;C"
  loan = "B,Lyon,2027-02-15,2027-02-28,0,0"
  expect weeks(files("A,1400,1 / B,9000,1 / C,9000,1", cases, loans: loan))
    == ["BBBBBBAA", "CCCCCCCC"]
}

test "the stand-in that has waited longest relieves an object" {
  loans = "B,Lyon,2027-02-15,2027-02-28,0,0 / C,Lyon,2027-02-15,2027-02-28,0,0"
  displays = "B,,2020-01-01,2020-01-02,0,0 / C,,2020-01-01,2020-01-01,0,0 / Z,North,2027-01-18,2027-02-14,0,0"
  expect weeks(
    files("A,1400,1 / B,9000,1 / C,9000,1 / Z,0,1", "North,10,10,A;B;C", displays, loans)
  ) == ["CCzzzzAA"]
}

test "a trade that frees too little light is undone" {
  cases = "North,10,10,A;B / South,40,10,A"
  loan = "A,Lyon,2027-01-18,2027-01-24,0,0"
  expect weeks(files("A,1400,1 / B,9000,1", cases, loans: loan)) == ["AABBBBBB", "........"]
}

test "a museum may have no objects, or no cases" {
  expect weeks(files("", "North,10,10,")) == ["........"]
  expect weeks(files("A,1,1", "")).is_empty()
}

test "limits outrank turns" {
  expect weeks(files("A,9000,1,21,, / B,9000,1,,7,", "North,10,10,A;B")) == ["AAABAAAB"]
  expect weeks(files("A,9000,1,,,28 / B,9000,1,,,28", "North,10,10,A;B")) == ["AABBBBAA"]
}

test "an object isn't moved to another case in the middle of its shortest display" {
  cases = "North,10,10,A;B / South,10,10,A"
  display = "Z,South,2027-01-04,2027-01-10,0,0"
  expect weeks(files("A,9000,1,21,, / B,9000,1,,, / Z,0,1,,,", cases, display))
    == ["AAABBBBB", "z..AAAAA"]
}

test "an object hands over its steps for light only as its limits allow" {
  loan = "B,Lyon,2027-02-22,2027-02-28,0,0"
  expect weeks(files("A,1400,1,,,7 / B,9000,1,,,", "North,10,10,A;B", loans: loan)) == ["ABBBBBBA"]
  expect weeks(files("A,1400,1,,,49 / B,9000,1,,,", "North,10,10,A;B", loans: loan)) == ["AABBBBB."]
}

test "a changeover moves back, and so do earlier ones if a display would be too short" {
  // Each object is on loan until the one before it could have lasted long enough.
  loans = "B,Lyon,2027-01-04,2027-01-17,0,0 / C,Lyon,2027-01-04,2027-02-07,0,0"
  objects = "A,2800,1,14,, / B,2100,1,21,, / C,9000,1,21,,"
  away = "B,Oslo,2027-02-22,2027-02-28,0,0"
  expect weeks(files(objects, "North,10,10,A;B;C", loans: "{loans} / {away}")) == ["AABBBCCC"]
}

test "a changeover moves back far enough to leave out a display that can't be cut short" {
  objects = "A,1400,1,14,, / B,2800,1,28,, / C,2800,1,28,,"
  loan = "C,Lyon,2027-01-04,2027-01-31,0,0"
  expect weeks(files(objects, "North,10,10,A;B", loans: loan)) == ["AABBBB.."]
  expect weeks(files(objects, "North,10,10,A;B;C", loans: loan)) == ["BBBBCCCC"]
}

test "a changeover moves back for the object that has waited longest" {
  objects = "A,1400,1,14,, / B,2800,1,28,, / C,2800,1,28,, / D,2800,1,28,,"
  loans = "C,Lyon,2027-01-04,2027-01-31,0,0 / D,Lyon,2027-01-04,2027-01-30,0,0"
  expect weeks(files(objects, "North,10,10,A;B;C;D", loans: loans)) == ["BBBBDDDD"]
}

test "a changeover stays if the earlier display can't be any shorter" {
  loan = "B,Lyon,2027-01-04,2027-01-31,0,0"
  expect weeks(files("A,4200,1,35,, / B,9000,1,28,,", "North,10,10,A;B", loans: loan))
    == ["AAAAAA.."]
}

test "a display that can't last longer begins later, if another can have its first steps" {
  loan = "B,Lyon,2027-02-08,2027-02-28,0,0"
  expect weeks(files("B,9000,1,,, / A,9000,1,21,21,", "North,10,10,B;A", loans: loan))
    == ["BBBBBAAA"]

  // A runs out of light, and B only has room before its loan.
  early = "B,Lyon,2027-01-25,2027-02-28,0,0"
  expect weeks(files("A,4200,1,,, / B,9000,1,21,,", "North,10,10,A;B", loans: early))
    == ["BBBAAAAA"]
}

test "a highlight gives way to its budget, a loan and its limits, and is back as soon as it can be" {
  north = "North,10,10,A;B,A"
  expect weeks(files("A,2100,1,,, / B,9000,1,,,", north)) == ["AAABBBBB"]
  expect weeks(files("A,9000,1,,21, / B,9000,1,,,", north)) == ["AAABAAAB"]
  expect weeks(files("A,9000,1,,21,14 / B,9000,1,,,", north)) == ["AAABBAAA"]

  loan = "A,Lyon,2027-01-20,2027-01-21,0,0"
  expect weeks(files("A,9000,1,,, / B,9000,1,,,", north, loans: loan)) == ["AABAAAAA"]
  expect weeks(files("A,9000,1,21,, / B,9000,1,,,", north, loans: loan)) == ["BBBAAAAA"]
}

test "a highlight's return doesn't wait for another object's shortest display" {
  loan = "A,Lyon,2027-01-18,2027-01-24,0,0"
  expect weeks(files("A,9000,1,,, / B,9000,1,14,,", "North,10,10,A;B,A", loans: loan))
    == ["AA.AAAAA"]
}

test "a highlight isn't traded away for light" {
  loan = "B,Lyon,2027-02-15,2027-02-28,0,0"
  expect weeks(files("A,1400,1,,, / B,9000,1,,,", "North,10,10,A;B,A", loans: loan)) == ["AABBBB.."]
  expect weeks(files("A,5600,1,,, / B,90000,1,,,", "Bright,40,10,A;B,A / Dim,10,10,A;B,"))
    == ["AABBBBBB", "BB......"]
  expect weeks(
    files(
      "A,1400,1,,, / B,9000,1,,, / C,9000,1,,,",
      "North,10,10,A;B, / South,10,10,B;C,B",
      loans: loan,
    )
  ) == ["AA......", "BBBBBBCC"]
}

test "a highlight's display isn't cut short to move a changeover" {
  expect weeks(files("A,4200,1,,, / B,9000,1,21,,", "North,10,10,A;B,A")) == ["AAAAAA.."]
  objects = "A,2100,1,,, / B,2100,1,21,, / C,2100,1,21,,"
  expect weeks(files(objects, "North,10,10,A;B;C,A")) == ["AAABBB.."]
}

test "a highlight only fills another case with the light and the rest that its own can spare" {
  cases = "South,10,10,A, / North,10,10,A,A"
  display = "Z,North,2027-01-11,2027-01-31,0,0"
  expect weeks(files("A,9000,1,,, / Z,0,1,,,", cases, display)) == [".AAA....", "AzzzAAAA"]
  expect weeks(files("A,4200,1,,, / Z,0,1,,,", cases, display)) == [".A......", "AzzzAAAA"]
  expect weeks(files("A,3500,1,,, / Z,0,1,,,", cases, display)) == ["........", "AzzzAAAA"]
  expect weeks(files("A,9000,1,,,7 / Z,0,1,,,", cases, display)) == ["..A.....", "AzzzAAAA"]
}

test "a highlight that lacks the light for its own case fills a dimmer one" {
  expect weeks(files("A,7000,1,,,", "Dim,10,10,A, / Bright,40,10,A,A")) == ["..AA....", "AA......"]
}

test "an object that can last a whole turn goes before a highlight that is due back" {
  cases = "South,10,10,A;B, / North,10,10,A,A"
  display = "Z,North,2027-01-04,2027-01-10,0,0"
  past = "B,,2026-12-01,2026-12-28,10,10"
  expect weeks(files("A,90000,1,,, / B,9000,1,,, / Z,0,1,,,", cases, "{display} / {past}"))
    == ["BBBBBBBB", "zAAAAAAA"]
}

// In the rest, displays of Z cut closed days off from their weeks.

test "a display runs through several closed steps, as far as its object is free" {
  objects = "A,500,1 / Z,9000,1"
  cases = "North,10,0 0 10 10 10 10 10,A / Annex,0,0,"
  displays = "Z,Annex,2027-01-12,2027-01-12,0,0"
  expect fortnight(files(objects, cases, displays))[0] == "AAAAAAAAA....."
  expect fortnight(files(objects, cases, displays, "A,Lyon,2027-01-12,2027-01-12,0,0"))[0]
    == "AAAAAAAA......"
  expect fortnight(files(objects, cases, displays, "A,Lyon,2027-01-11,2027-01-11,0,0"))[0]
    == "AAAAAAA......."
  expect fortnight(files(objects, cases, displays, "A,Lyon,2027-01-04,2027-01-10,0,0"))[0]
    == ".......AAAAAAA"
}

test "an object that changes cases spends a closed day in the one that has nothing else" {
  cases = "North,10,0 10 10 10 10 10 10,A;B / South,10,0 10 10 10 10 10 10,A / Annex,0,0,"
  displays = "Z,South,2027-01-04,2027-01-10,0,0 / Z,Annex,2027-01-12,2027-01-17,0,0"
  expect fortnight(files("A,9000,1 / B,9000,1 / Z,9000,1", cases, displays))[..2]
    == ["AAAAAAABBBBBBB", "zzzzzzzAAAAAAA"]
}

test "a display isn't cut short to make room for an object that can only fill a closed day" {
  cases = "North,10,0 10 10 10 10 10 10,A;B / South,10,0 10 10 10 10 10 10,A / Annex,0,0,"
  given = files("A,9000,1 / B,0,1 / Z,9000,1", cases, "Z,Annex,2027-01-12,2027-01-17,0,0")
  expect fortnight(given)[..2] == ["AAAAAAAAAAAAAA", ".............."]
}

test "an object that would only have a dark day in one case fills another that is lit" {
  // A takes the Nook on Monday, but has to leave it to B on Tuesday, when East is free.
  cases = "Nook,10,0 10 10 10 10 10 10,A;B / Lobby,10,10,A / East,10,10,A"
  displays = "Z,East,2027-01-04,2027-01-04,0,0 / Z,Lobby,2027-01-05,2027-01-17,0,0"
  loan = "B,Lyon,2027-01-04,2027-01-04,0,0"
  expect fortnight(files("A,9000,1 / B,9000,1 / Z,9000,1", cases, displays, loan))
    == [".BBBBBBBBBBBBB", "Azzzzzzzzzzzzz", "zAAAAAAAAAAAAA"]
}

test "a spent object runs through a day only if its own case is dark" {
  cases = "Nook,10,0 10 10 10 10 10 10,A / Lobby,10,10,B / Annex,0,0,"
  given = files("A,600,1 / B,700,1 / Z,9000,1", cases, "Z,Annex,2027-01-12,2027-01-17,0,0")
  expect fortnight(given)[..2] == ["AAAAAAAA......", "BBBBBBB......."]
}

test "a highlight keeps its case on a dark day, but isn't mounted just for one" {
  cases = "Lobby,10,10,A, / Nook,10,0 10 10 10 10 10 10,A,A / Annex,0,0,,"
  beside = files("A,9000,1 / Z,9000,1", cases, "Z,Nook,2027-01-12,2027-01-17,0,0")
  expect fortnight(beside)[..2] == ["........AAAAAA", "AAAAAAAAzzzzzz"]

  alone = files("A,9000,1 / Z,9000,1", cases, "Z,Nook,2027-01-05,2027-01-10,0,0")
  expect fortnight(alone)[..2] == ["AAAAAAA.......", ".zzzzzzAAAAAAA"]
}

test "a highlight stays through closed steps to join its display on file, and so needs no rest" {
  displays = "Z,Annex,2027-01-12,2027-01-12,0,0 / A,North,2027-01-13,2027-01-17,0,0"
  cases = "North,10,0 0 10 10 10 10 10,A,A / Annex,0,0,,"
  expect fortnight(files("A,9000,1,,,2 / Z,9000,1,,,", cases, displays))[0] == "AAAAAAAAAaaaaa"
}
