import random
import ./exports
import ./holdings { Limits }
import ./light { Hours, Lighting, LuxHours, Stay }
import ./museums
import ./samples { every_day, open_quote, period }

const good = Files {
  objects: """
    object,title,group,budget,span_years
    T1,Silk banner,textile,50000,5
    T2,,Textile,20000.5,10
    D1,Study of hands,,30000,3
    """,
  cases: """
    case,lux,hours,suits
    North,50,8,d1; TEXTILE; T1;
    South,30,7,
    """,
  displays: """
    object,case,first_day,last_day,lux,hours
    T1,north,2026-11-01,2027-01-31,50,8
    T1,Old hall,2019-01-01,2019-03-31,80,6
    """,
  loans: """
    object,borrower,first_day,last_day,lux,hours
    t1,Lyon,2027-02-01,2027-04-30,40,9
    """,
}

const horizon = period("2027-01-01", "2027-12-31")

fn problem(files: Files, planned: Period = horizon) -> Text {
  _ = read(files, planned) catch e { return "{e}" }
  "none"
}

test "a case suits the objects and groups that it names, in any case, and each only once" {
  museum = read(good, horizon)
  expect museum.objects[1] == Object { name: "T2", group: "Textile", budget: 20000.5, years: 10 }
  expect museum.cases[0].lighting == every_day(50, 8)
  expect museum.cases[0].suits.map(id => museum.objects[id].name) == ["D1", "T1", "T2"]
  expect museum.cases[1].suits.is_empty()
}

test "names are unique and not blank" {
  expect problem(Files { ..good, objects: good.objects + "\nt1,,,1,1" })
    == `objects.csv, line 5: object "t1" is already on line 2`
  expect problem(Files { ..good, cases: good.cases + "\nsouth,1,1," })
    == `cases.csv, line 4: case "south" is already on line 3`
  expect problem(Files { ..good, objects: good.objects + "\n,,,1,1" })
    == "objects.csv, line 5: object is blank"
}

test "names, unlike headings, differ by their spaces, hyphens and underscores" {
  objects = good.objects + "\nT-1,,,1,1\nT 1,,,1,1\nT_1,,,1,1"
  expect problem(Files { ..good, objects, cases: good.cases + "\nSo-uth,1,1," }) == "none"
  expect problem(Files { ..good, cases: good.cases + "\nEast,1,1,tex tile" })
    == `cases.csv, line 4: objects.csv has no object or group "tex tile"`
}

test "a case can't suit something unknown or ambiguous" {
  expect problem(Files { ..good, cases: good.cases + "\nEast,1,1,textiles" })
    == `cases.csv, line 4: objects.csv has no object or group "textiles"`
  expect problem(Files { ..good, objects: good.objects + "\nD2,,D1,1,1" })
    == `cases.csv, line 2: "d1" is both an object and a group`
}

fn problem_with_display(line: Str) -> Text {
  problem(Files { ..good, displays: "{good.displays}\n{line}" })
}

test "an object has its displays and loans, in order of time" {
  museum = read(good, horizon)
  records = museum.objects[0].records
  expect records.map(record => record.place)
    == [Place.other_display, :case(CaseId.at(museum.cases, 0)), :loan("Lyon")]
  expect records[2].stay
    == Stay { days: period("2027-02-01", "2027-04-30"), lighting: every_day(40, 9) }
}

test "light on an unknown object isn't dropped" {
  expect problem_with_display("T9,,2020-01-01,2020-01-02,50,8")
    == `displays.csv, line 4: objects.csv has no object "T9"`
}

test "a display during the plan is in a known case, or names none" {
  expect problem_with_display("T2,Nroth,2026-01-01,2027-01-01,50,8").contains(`no case "Nroth"`)
  expect problem_with_display("T2,,2026-01-01,2027-01-01,50,8") == "none"
}

test "an object that is in two places, even for a day, is refused" {
  expect problem_with_display("T1,,2027-04-30,2027-05-09,50,8")
    == `displays.csv, line 4: "T1" is in two places from 2027-04-30 to 2027-04-30 (see loans.csv, line 2)`
}

test "a case holds one object during the plan, but may have held more before" {
  expect problem_with_display("T2,North,2027-01-31,2027-02-09,50,8")
    == `displays.csv, line 4: "North" holds two objects from 2027-01-31 to 2027-01-31 (see displays.csv, line 2)`
  expect problem_with_display("T2,North,2026-11-01,2026-12-31,50,8") == "none"
}

fn with_limits(cells: Str) -> Files { samples.files("A,1,1,{cells}", "") }

fn limits_of(cells: Str) -> Limits { read(with_limits(cells), horizon).objects[0].limits }

test "a blank or missing limit rules nothing out" {
  expect read(good, horizon).objects.all(object => not object.has_limits())
  expect limits_of(", ,") == Limits {} and limits_of("1,,0") == Limits {}
  expect limits_of("28,56,21") == Limits { min_days: 28, max_days: 56, rest_days: 21 }
  expect limits_of("28,28,") == Limits { min_days: 28, max_days: 28 }
  expect limits_of(",1,") == Limits { max_days: 1 }
}

test "a bad limit is refused, with its line and its columns" {
  expect problem(with_limits("0,,"))
    == `objects.csv, line 2: min_days must be a whole number from 1, or blank, but is "0"`
  expect problem(with_limits(",,-1"))
    == `objects.csv, line 2: rest_days must be a whole number from 0, or blank, but is "-1"`
  expect problem(with_limits("29,28,"))
    == "objects.csv, line 2: min_days (29) is above max_days (28)"
}

fn with_cases(cases: Str) -> Files { Files { ..good, cases: samples.cases_csv(cases) } }

fn highlights(files: Files) -> List<Text> {
  museum = read(files, horizon)
  museum.cases.map(case => case.highlight.map(id => museum.objects[id].name) else "")
}

test "a highlight names an object, in any case, and a blank or missing one names none" {
  expect highlights(good) == ["", ""]
  expect highlights(with_cases("North,1,1,textile, t2 / South,1,1,T2, / East,1,1,D1,D1"))
    == ["T2", "", "D1"]
}

test "a highlight that is both an object and a group is the object" {
  given = with_cases("North,1,1,textile,T1")
  expect highlights(Files { ..given, objects: good.objects + "\nD2,,T1,1,1" }) == ["T1"]
}

test "a bad highlight is refused, with its line and its column" {
  expect problem(with_cases("North,1,1,textile,textile"))
    == `cases.csv, line 2: highlight "textile" isn't an object in objects.csv`
  expect problem(with_cases("North,1,1,textile,D1"))
    == `cases.csv, line 2: highlight "D1" doesn't suit this case`
  expect problem(with_cases("North,1,1,textile,T1 / South,1,1,D1, / East,1,1,T1,t1"))
    == `cases.csv, line 4: highlight "t1" is already the highlight of "North"`
}

test "a loan doesn't vanish between two stray quotes" {
  (first, second) = each(
    (`,,"Spring show`, `,,crate 24"`),
    (`,"as above,`, `,",`),
    (",,\"\t", `,,"`),
    (`",","`, `",","`),
  )
  loans = """
    object,borrower,first_day,last_day,lux,hours,courier,insurer,notes
    T2,Lyon,2027-03-01,2027-03-01,50,8,{first}
    T2,Oslo,2027-06-01,2027-06-28,50,8,{second}
    """
  expect problem(Files { ..good, loans }) == "loans.csv, line 2: {open_quote}"
}

test "a loan doesn't vanish into the header" {
  row = each(`T2,Oslo,2027-06-01,2027-06-28,50,8,crate 24"`, `T2,Oslo",2027-06-01,2027-06-28,50,8,`)
  loans = """
    object,borrower,first_day,last_day,lux,hours,"notes
    {row}
    """
  expect problem(Files { ..good, loans }) == "loans.csv, line 1: {open_quote}"
}

// Any that the files allow, and often the same on every day.
fn any_lighting(edit rng: random.Rng) -> Lighting {
  lux = [rng.below(100), rng.below(1_000_000_001), 1_000_000_000][rng.below(3)]
  var lighting = every_day(lux, Hours.units(rng.below(2401)))
  for _ in 0..[0, 1, 12][rng.below(3)] {
    lighting.hours[rng.below(7)] = Hours.units([0, rng.below(2401), 2400][rng.below(3)])
  }

  lighting
}

test "every row reaches its object, with its own place, dates, lux and hours" {
  for seed in 0..600 {
    var rng = random.new(u64(seed)), job = museums.of_basic_kind(u64(seed))
    for edit case in job.museum.cases { case.lighting = any_lighting(edit rng) }
    for edit object in job.museum.objects {
      object.budget = LuxHours.units(rng.below(10.pow(1 + rng.below(18))))
      object.limits = museums.random_limits(edit rng, 2000)
      for edit record in object.records { record.stay.lighting = any_lighting(edit rng) }
    }

    museums.add_highlights(edit job.museum, edit rng)
    var museum = read(exports.files(exports.sheets(job, edit rng), edit rng), job.settings.horizon)
    for edit case in museum.cases { case.suits.sort_by(id => Int(id)) }
    expect museum == job.museum
  }
}

fn has_every_row(found: Museum, given: Museum) -> Bool {
  found.cases.size == given.cases.size
    and found.objects.map(object => object.stays()) == given.objects.map(object => object.stays())
}

// Mistypes some cells of free text, in a few lines that follow each other.
fn add_stray_quotes(edit given: exports.Sheet, edit rng: random.Rng) {
  mark = exports.stray_quote
  slips: List<Text> = [
    mark,
    mark,
    "{mark}\t",
    "{mark}Spring show",
    "{mark}Oslo, Norway",
    "24{mark}",
  ]
  header = copy given.rows[0]
  first = rng.below(given.rows.size)
  for row in first..min(first + 2 + rng.below(2), given.rows.size) {
    for column, name in header {
      is_free_text = name.starts_with("note") or name is "title" | "borrower"
      if is_free_text and rng.below(3) > 0 {
        given.rows[row][column] = slips[rng.below(slips.size)]
      }
    }
  }
}

test "wherever stray quotes fall, either the run stops or no row is lost" {
  set_time_limit(120s)
  for seed in 0..10_000 {
    var rng = random.new(u64(seed))
    job = museums.with_short_spans(u64(seed))
    var sheets = exports.sheets(job, edit rng).map(given => exports.with_notes(given, edit rng))
    add_stray_quotes(edit sheets[seed % 4], edit rng)
    museum = read(exports.typed_files(sheets), job.settings.horizon) catch sheet.Problem(_) {
      continue
    }

    expect has_every_row(museum, job.museum)
  }
}

// The file ends with the row that is joined on, since any after it would have too few cells.
test "a row that is joined to the line before it stops the run, in any file and order of columns" {
  set_time_limit(120s)
  for seed in 0..4000 {
    var rng = random.new(u64(seed))
    job = museums.with_short_spans(u64(seed))
    var sheets = exports.sheets(job, edit rng).map(given => exports.with_notes(given, edit rng))
    edit spoiled = sheets[seed % 4]
    if spoiled.rows.size == 1 { continue }
    line = [1, 1 + rng.below(spoiled.rows.size - 1)][rng.below(2)]
    row = copy spoiled.rows[line]
    spoiled.rows.truncate(line)
    edit joined = spoiled.rows[line - 1]
    joined[joined.size - 1] += row[0]
    joined.extend(row[1..])
    found = problem(exports.typed_files(sheets), job.settings.horizon)
    expect found.starts_with("{sheets[seed % 4].file}, line {line}: ")
  }
}

test "a note of several lines is refused in any column of any file, and accepted on one line" {
  set_time_limit(120s)
  note = each(
    "torn, faded, foxed\nsee file",
    "Condition:\ntorn, faded, foxed, creased, stained, frayed, split, worn, mended",
    "Shown in Rome 1990, Lyon 1995, Oslo 2001, Bern 2005, Riga 2010, York, 2024\nsee file",
    "Print Room\n12, Rue Haute, Lyon\n2027-03-01\n50",
  )
  for seed in 0..100 {
    var rng = random.new(u64(seed))
    job = museums.with_short_spans(u64(seed))
    var sheets = exports.sheets(job, edit rng).map(given => exports.with_notes(given, edit rng))
    columns = sheets.map(given => given.rows[0].find("note 0") else panic("it has notes"))
    for at, edit given in sheets {
      for row in 1..given.rows.size { given.rows[row][columns[at]] = note.replace("\n", " ") }
    }

    expect has_every_row(read(exports.typed_files(sheets), job.settings.horizon), job.museum)

    spoiled = seed % 4
    row = rng.below(sheets[spoiled].rows.size)
    sheets[spoiled].rows[row][columns[spoiled]] = note
    expect problem(exports.typed_files(sheets), job.settings.horizon)
      == "{sheets[spoiled].file}, line {row + 1}: {open_quote}"
  }
}

// Returns cells that can't be understood in this column.
fn nonsense_for(column: Str) -> List<Text> {
  match column {
    "object" => ["", " "]
    "borrower" => [""]
    "suits" => ["Item 9", "Item 0,Item 1", "Group"]
    "highlight" => ["Item 9", "Item 0;Item 1", "Group 0", "yes"]
    "budget" => ["", "-1", "50,000", "50 000", "1.005", "50k", "1e-3"]
    "span_years" => ["", "0", "2.5", "10001", "5 years"]
    "min_days" | "max_days" => ["0", "-7", "7.5", "1,000", "4 weeks", "none"]
    "rest_days" => ["-1", "7.5", "1,000", "4 weeks", "none"]
    "lux" => ["", "-50", "50.5", "1,000", "50 lux", "50-80", "1000000001"]
    "hours" => ["", "-8", "7,5", "7:30", "24.01", "8 8 8 8 8 8", "8 8 8 8 8 8 8 8", "8 8 8 8 8 8 x"]
    "first_day" | "last_day" => ["", "2027-02-29", "2027-3-1", "01/03/2027", "2027-03-01?", "tbc"]
    else => []
  }
}

test "one cell that can't be understood stops the run, whichever row has it" {
  set_time_limit(120s)
  for seed in 0..12 {
    var rng = random.new(u64(seed))
    job = museums.with_short_spans(u64(seed))
    sheets = exports.sheets(job, edit rng)
    for at, given in sheets {
      for row in 1..given.rows.size {
        for column, name in given.rows[0] {
          for nonsense in nonsense_for(name) {
            var spoiled = copy sheets
            spoiled[at].rows[row][column] = nonsense
            expect read(
              exports.files(spoiled, edit rng),
              job.settings.horizon,
            ) fails sheet.Problem { file: given.file, line: row + 1, .. }
          }
        }
      }
    }
  }
}

// The rows crowd three objects into the days around the start of the plan.
test "rows are refused just when an object is in two places, or a case has two during the plan" {
  set_time_limit(120s)
  var rng = random.new(1)
  for _ in 0..3000 {
    var displays = List<Text>(), loans = List<Text>(), taken = Set<(Text, Int)>(), clashes = false
    for _ in 0..2 + rng.below(3) {
      object = ["A", "B", "C"][rng.below(3)]
      place = ["North", "North", "South", "", "Lyon"][rng.below(5)]
      first = horizon.first - 4 + rng.below(8)
      last = first + rng.below(4)
      row = "{object},{place},{calendar.date(first)},{calendar.date(last)},1,1"
      if place == "Lyon" { loans.push(row) } else { displays.push(row) }
      for day in first..=last {
        if not taken.add((object, day)) { clashes = true }
        is_in_case = place is "North" | "South" and day >= horizon.first
        if is_in_case and not taken.add((place, day)) { clashes = true }
      }
    }

    given = samples.files(
      "A,1,1 / B,1,1 / C,1,1",
      "North,1,1, / South,1,1,",
      displays.join(" / "),
      loans.join(" / "),
    )
    expect (problem(given) != "none") == clashes
  }
}
