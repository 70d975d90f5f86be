import ./samples { every_day }

const good = Files {
  objects: """
    object,title,group,budget,span_years
    T1,Silk banner,textile,50000,5
    T2,,Textile,20000.5,10
    D1,Study of hands,,30000,3
    """,
  cases: """
    case,lux,hours,suits
    North,50,8,d1; TEXTILE; T1;
    South,30,7,
    """,
}

fn problem(files: Files) -> Text {
  _ = read(files) catch e { return "{e}" }
  "none"
}

test "a case suits the objects and groups that it names, in any case, and each only once" {
  museum = read(good)
  expect museum.objects[1] == Object { name: "T2", group: "Textile", budget: 20000.5, years: 10 }
  expect museum.cases[0].lighting == every_day(50, 8)
  expect museum.cases[0].suits.map(id => museum.objects[id].name) == ["D1", "T1", "T2"]
  expect museum.cases[1].suits.is_empty()
}

test "names are unique and not blank" {
  expect problem(Files { ..good, objects: good.objects + "\nt1,,,1,1" })
    == `objects.csv, line 5: object "t1" is already on line 2`
  expect problem(Files { ..good, cases: good.cases + "\nsouth,1,1," })
    == `cases.csv, line 4: case "south" is already on line 3`
  expect problem(Files { ..good, objects: good.objects + "\n,,,1,1" })
    == "objects.csv, line 5: object is blank"
}

test "a case can't suit something unknown or ambiguous" {
  expect problem(Files { ..good, cases: good.cases + "\nEast,1,1,textiles" })
    == `cases.csv, line 4: objects.csv has no object or group "textiles"`
  expect problem(Files { ..good, objects: good.objects + "\nD2,,D1,1,1" })
    == `cases.csv, line 2: "d1" is both an object and a group`
}
