// Runs the command on bad input, which stops it with exit code 2, and on odd input that doesn't.
import server/scenarios { CommandResult, run_command, write_file }
import ./input { Files }
import ./main { february, january, one_case, small, with_files }
import ./planner { Settings }
import ./report
import ./samples { files, open_quote, period }
import ./sheet

type Damaged = objects | cases | displays | loans

// Changes one byte, or cuts the text there.
fn damage(text: Str, position: u16, new_byte: u8?) -> Text {
  var bytes = copy text.bytes
  at = Int(position) % bytes.size
  if new_byte is some(byte) { bytes[at] = byte } else { bytes.truncate(at) }
  bytes.utf8_lossy()
}

test "a bad command line prints no schedule" with scenarios {
  arguments = each(
    "in",
    "in --from 2027-02-02 --to 2027-02-01",
    "{february} --step 0",
    "{february} --rotate -1",
  )
  with_files(small, () => {
    result = run_command(arguments)
    expect result.exit_code == 2
      and result.stdout == ""
      and result.stderr.starts_with("lightplan: ")
  })
}

test "a missing file isn't taken for an empty one" with scenarios {
  missing = each("objects", "cases", "displays", "loans")
  with_files(small, () => {
    if missing != "objects" { write_file("part/objects.csv", small.objects) }
    if missing != "cases" { write_file("part/cases.csv", small.cases) }
    if missing != "displays" { write_file("part/displays.csv", small.displays) }
    if missing != "loans" { write_file("part/loans.csv", small.loans) }
    expect run_command("part --from 2027-02-01 --to 2027-02-28") == CommandResult {
      exit_code: 2,
      stderr: "lightplan: \"part/{missing}.csv\": no such file or folder\n",
    }
  })
}

test "a file that is empty or isn't UTF-8 isn't taken for one with no rows" with scenarios {
  file = each("displays", "loans")
  contents = each(List<u8>(), [0xff, 0xfe, 'o', 0])
  with_files(small, () => {
    write_file("in/{file}.csv", contents)
    result = run_command(february)
    expect result.exit_code == 2 and result.stdout == "" and result.stderr.contains("{file}.csv")
  })
}

test "a bad row is named" with scenarios {
  with_files(Files { ..small, loans: "{small.loans}\nC,Oslo,2028-01-01,2028-01-02,1,1" }, () => {
    expect run_command(february) == CommandResult {
      exit_code: 2,
      stderr: "lightplan: loans.csv, line 3: objects.csv has no object \"C\"\n",
    }
  })
}

test "an object that is on display and on loan on one day is bad input" with scenarios {
  given = files(
    "A,50000,1",
    "Hall,50,8,A",
    "A,Hall,2027-01-04,2027-01-17,50,8",
    "a,Lyon,2027-01-17,2027-01-31,50,8",
  )
  problem = `loans.csv, line 2: "a" is in two places from 2027-01-17 to 2027-01-17 (see displays.csv, line 2)`
  with_files(given, () => {
    expect run_command(january) == CommandResult { exit_code: 2, stderr: "lightplan: {problem}\n" }
  })
}

test "a shortest display above the longest is bad input" with scenarios {
  with_files(files("A,100000,1,29,28,", "Hall,50,8,A"), () => {
    expect run_command(january) == CommandResult {
      exit_code: 2,
      stderr: "lightplan: objects.csv, line 2: min_days (29) is above max_days (28)\n",
    }
  })
}

test "a highlight that is a group, unsuited or already taken is bad input" with scenarios {
  (cases, problem) = each(
    ("Hall,50,8,textile,textile", `line 2: highlight "textile" isn't an object in objects.csv`),
    ("Hall,50,8,A,B", `line 2: highlight "B" doesn't suit this case`),
    (
      "Hall,50,8,textile,A / Alcove,30,8,textile,a",
      `line 3: highlight "a" is already the highlight of "Hall"`,
    ),
  )
  with_files(files("A,textile,200000,1 / B,textile,200000,1", cases), () => {
    expect run_command(january)
      == CommandResult { exit_code: 2, stderr: "lightplan: cases.csv, {problem}\n" }
  })
}

test "stray quotes don't hide a loan after a short row or a lone CR" with scenarios {
  (contact_heading, line_end, contact) = each((",contact", "\n", ",Ann"), ("", "\r", ""))
  loans = """
    object,borrower,first_day,last_day,lux,hours,notes{contact_heading}
    B,Oslo,2027-06-01,2027-06-30,50,8,"Spring show{line_end}A,Lyon,2027-06-01,2027-06-30,50,8,crate 24"{contact}

    """
  with_files(Files { ..one_case, loans }, () => {
    expect run_command(january)
      == CommandResult { exit_code: 2, stderr: "lightplan: loans.csv, line 2: {open_quote}\n" }
  })
}

test "a line break in a title or a borrower is bad input" with scenarios {
  lent =
    files("A,50000,1", "Hall,50,8,A", loans: "A,\"Print Room\r\nLyon\",2027-01-11,2027-01-17,50,8")
  objects = "object,budget,span_years,title\nA,50000,1,\"Study of hands\n(verso)\"\n"
  (given, file) = each((Files { ..lent, objects }, "objects.csv"), (lent, "loans.csv"))
  with_files(given, () => {
    expect run_command("in --from 2027-01-04 --to 2027-01-17")
      == CommandResult { exit_code: 2, stderr: "lightplan: {file}, line 2: {open_quote}\n" }
  })
}

test "a loan on the header's line isn't taken for more headings" with scenarios {
  loans =
    "object,borrower,first_day,last_day,lux,hours,notesA,Lyon,2027-06-01,2027-06-30,50,8,crate\n"
  problem = `the heading "2027-06-01" looks like part of a row (put each row on its own line, or rename the column)`
  with_files(Files { ..one_case, loans }, () => {
    expect run_command(january)
      == CommandResult { exit_code: 2, stderr: "lightplan: loans.csv, line 1: {problem}\n" }
  })
}

test "two headings that match are bad input" with scenarios {
  objects = "object,budget,span_years,max_days,Max Days\nA,100000,1,28,14\n"
  with_files(Files { ..one_case, objects }, () => {
    expect run_command(january) == CommandResult {
      exit_code: 2,
      stderr: "lightplan: objects.csv, line 1: two columns have the same name\n",
    }
  })
}

test "a header needs no final line break, and a heading may have a number in it" with scenarios {
  given = Files {
    ..one_case,
    loans: "object,borrower,first_day,last_day,lux,hours,notes",
    objects: "#,object,budget,span_years,title,2026 survey\r\n1,A,50000,1,\"Panel, 24\"\" wide\",good\r\n",
  }

  with_files(given, () => {
    expect run_command(january) == CommandResult {
      stdout: """
        Rotation schedule for 2027-01-04 to 2027-01-31
        28 of 28 case-days are filled, with 0 gaps.

        CASE  DATES                     DAYS  LUX-HOURS  OBJECT
        Hall  2027-01-04 to 2027-01-31    28     11,200  A (Panel, 24" wide)

        OBJECT  BUDGET  YEARS  PLANNED    PEAK  IN THE SPAN
        A       50,000      1   11,200  11,200  2027-01-04 to 2028-01-03

        """,
    }
  })
}

test "a damaged file is refused or planned, and never causes a crash" (
  file: Damaged,
  position: u16,
  new_byte: u8?,
) {
  given = match file {
    :objects => Files { ..small, objects: damage(small.objects, position, new_byte) }
    :cases => Files { ..small, cases: damage(small.cases, position, new_byte) }
    :displays => Files { ..small, displays: damage(small.displays, position, new_byte) }
    :loans => Files { ..small, loans: damage(small.loans, position, new_byte) }
  }

  horizon = period("2027-02-01", "2027-02-28")
  museum = input.read(given, horizon) catch sheet.Problem(_) { return }
  schedule = planner.plan(museum, Settings { horizon, step: 7, rotation: 14 })
  expect report.render(museum, schedule).starts_with("Rotation schedule")
}
