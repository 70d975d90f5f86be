import ./samples { every_day, period }

const good = Files {
  objects: """
    object,title,group,budget,span_years
    T1,Silk banner,textile,50000,5
    T2,,Textile,20000.5,10
    D1,Study of hands,,30000,3
    """,
  cases: """
    case,lux,hours,suits
    North,50,8,d1; TEXTILE; T1;
    South,30,7,
    """,
  displays: """
    object,case,first_day,last_day,lux,hours
    T1,north,2026-11-01,2027-01-31,50,8
    T1,Old hall,2019-01-01,2019-03-31,80,6
    """,
  loans: """
    object,borrower,first_day,last_day,lux,hours
    t1,Lyon,2027-02-01,2027-04-30,40,9
    """,
}

const horizon = period("2027-01-01", "2027-12-31")

fn problem(files: Files) -> Text {
  _ = read(files, horizon) catch e { return "{e}" }
  "none"
}

test "a case suits the objects and groups that it names, in any case, and each only once" {
  museum = read(good, horizon)
  expect museum.objects[1] == Object { name: "T2", group: "Textile", budget: 20000.5, years: 10 }
  expect museum.cases[0].lighting == every_day(50, 8)
  expect museum.cases[0].suits.map(id => museum.objects[id].name) == ["D1", "T1", "T2"]
  expect museum.cases[1].suits.is_empty()
}

test "names are unique and not blank" {
  expect problem(Files { ..good, objects: good.objects + "\nt1,,,1,1" })
    == `objects.csv, line 5: object "t1" is already on line 2`
  expect problem(Files { ..good, cases: good.cases + "\nsouth,1,1," })
    == `cases.csv, line 4: case "south" is already on line 3`
  expect problem(Files { ..good, objects: good.objects + "\n,,,1,1" })
    == "objects.csv, line 5: object is blank"
}

test "a case can't suit something unknown or ambiguous" {
  expect problem(Files { ..good, cases: good.cases + "\nEast,1,1,textiles" })
    == `cases.csv, line 4: objects.csv has no object or group "textiles"`
  expect problem(Files { ..good, objects: good.objects + "\nD2,,D1,1,1" })
    == `cases.csv, line 2: "d1" is both an object and a group`
}

fn problem_with_display(line: Str) -> Text {
  problem(Files { ..good, displays: "{good.displays}\n{line}" })
}

test "an object has its displays and loans, in order of time" {
  museum = read(good, horizon)
  records = museum.objects[0].records
  expect records.map(record => record.place)
    == [Place.other_display, :case(CaseId.at(museum.cases, 0)), :loan("Lyon")]
  expect records[2].stay
    == Stay { days: period("2027-02-01", "2027-04-30"), lighting: every_day(40, 9) }
}

test "light on an unknown object isn't dropped" {
  expect problem_with_display("T9,,2020-01-01,2020-01-02,50,8")
    == `displays.csv, line 4: objects.csv has no object "T9"`
}

test "a display during the plan is in a known case, or names none" {
  expect problem_with_display("T2,Nroth,2026-01-01,2027-01-01,50,8").contains(`no case "Nroth"`)
  expect problem_with_display("T2,,2026-01-01,2027-01-01,50,8") == "none"
}

test "an object that is in two places, even for a day, is refused" {
  expect problem_with_display("T1,,2027-04-30,2027-05-09,50,8")
    == `displays.csv, line 4: "T1" is in two places from 2027-04-30 to 2027-04-30 (see loans.csv, line 2)`
}

test "a case holds one object during the plan, but may have held more before" {
  expect problem_with_display("T2,North,2027-01-31,2027-02-09,50,8")
    == `displays.csv, line 4: "North" holds two objects from 2027-01-31 to 2027-01-31 (see displays.csv, line 2)`
  expect problem_with_display("T2,North,2026-11-01,2026-12-31,50,8") == "none"
}
