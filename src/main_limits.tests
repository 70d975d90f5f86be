// Runs the command on objects that have a shortest display, a longest display or a rest.
import server/scenarios { CommandResult, run_command }
import ./input { Files }
import ./main { february, january, one_case, with_files }
import ./samples { files }

// The report for an object with a longest display of 28 days, and 21 days of rest.
const two_displays_and_a_rest = """
  Rotation schedule for 2027-01-04 to 2027-03-21
  56 of 77 case-days are filled, with 1 gap.

  CASE  DATES                     DAYS  LUX-HOURS  OBJECT
  Hall  2027-01-04 to 2027-01-31    28     11,200  A
  Hall  2027-02-01 to 2027-02-21    21             ** GAP **
  Hall  2027-02-22 to 2027-03-21    28     11,200  A

  OBJECT   BUDGET  YEARS  PLANNED    PEAK  IN THE SPAN
  A       100,000      1   22,400  22,400  2027-01-04 to 2028-01-03

  Gap in Hall, 2027-02-01 to 2027-02-21
    A
      2027-02-01 to 2027-02-07: needs 21 days of rest before 2027-02-22
      2027-02-08 to 2027-02-21: needs 21 days of rest after 2027-01-31

  """

test "an object leaves after its longest display, and rests before the next" with scenarios {
  given = files("A,100000,1,,28,21", "Hall,50,8,A")
  with_files(given, () => {
    expect run_command("in --from 2027-01-04 --to 2027-03-21")
      == CommandResult { stdout: two_displays_and_a_rest }
  })
}

test "a limit holds whatever the capitals, spaces, hyphens and underscores of its heading"
    with scenarios {
  objects = "Object,Budget,Span Years,MinDays,Max Days,rest-days\nA,100000,1,,28,21\n"
  with_files(Files { ..one_case, objects }, () => {
    expect run_command("in --from 2027-01-04 --to 2027-03-21")
      == CommandResult { stdout: two_displays_and_a_rest }
  })
}

test "the longest display counts the days on file that it joins" with scenarios {
  given = files(
    "A,100000,1,28,56,30",
    "Hall,50,8,A",
    "A,Hall,2026-12-07,2027-01-17,50,8",
    "A,Lyon,2026-12-01,2026-12-06,50,8",
  )
  with_files(given, () => {
    expect run_command("in --from 2027-01-04 --to 2027-02-21") == CommandResult {
      stdout: """
        Rotation schedule for 2027-01-04 to 2027-02-21
        28 of 49 case-days are filled, with 1 gap.

        CASE  DATES                     DAYS  LUX-HOURS  OBJECT
        Hall  2027-01-04 to 2027-01-17    14    on file  A
        Hall  2027-01-18 to 2027-01-31    14      5,600  A
        Hall  2027-02-01 to 2027-02-21    21             ** GAP **

        OBJECT   BUDGET  YEARS  PLANNED    PEAK  IN THE SPAN
        A       100,000      1    5,600  24,800  2026-12-01 to 2027-11-30

        Gap in Hall, 2027-02-01 to 2027-02-21
          A
            2027-02-01 to 2027-02-07: would exceed its longest display of 56 days
            2027-02-08 to 2027-02-21: needs 30 days of rest after 2027-01-31

        """,
    }
  })
}

test "a display doesn't run through a dark day that would make it too long" with scenarios {
  given = files("A,100000,1,,6, / B,100000,1,,,", "Nook,50,0 8 8 8 8 8 6,A / Lobby,50,8,B")
  with_files(given, () => {
    expect run_command("in --from 2027-01-05 --to 2027-01-11 --step 1") == CommandResult {
      stdout: """
        Rotation schedule for 2027-01-05 to 2027-01-11
        13 of 14 case-days are filled, with 1 gap.

        CASE   DATES                     DAYS  LUX-HOURS  OBJECT
        Nook   2027-01-05 to 2027-01-10     6      2,300  A
        Nook   2027-01-11 to 2027-01-11     1             ** GAP **

        Lobby  2027-01-05 to 2027-01-11     7      2,800  B

        OBJECT   BUDGET  YEARS  PLANNED   PEAK  IN THE SPAN
        A       100,000      1    2,300  2,300  2027-01-05 to 2028-01-04
        B       100,000      1    2,800  2,800  2027-01-05 to 2028-01-04

        Gap in Nook, 2027-01-11 to 2027-01-11
          This case is dark on these days.

        """,
    }
  })
}

test "an object rests after a display elsewhere, and before a loan in the dark" with scenarios {
  given = files(
    "A,100000,1,,,10",
    "Hall,50,8,A",
    "A,,2026-12-01,2026-12-31,50,8",
    "A,Lyon,2027-02-10,2027-02-12,0,8",
  )
  with_files(given, () => {
    expect run_command(january) == CommandResult {
      stdout: """
        Rotation schedule for 2027-01-04 to 2027-01-31
        14 of 28 case-days are filled, with 2 gaps.

        CASE  DATES                     DAYS  LUX-HOURS  OBJECT
        Hall  2027-01-04 to 2027-01-10     7             ** GAP **
        Hall  2027-01-11 to 2027-01-24    14      5,600  A
        Hall  2027-01-25 to 2027-01-31     7             ** GAP **

        OBJECT   BUDGET  YEARS  PLANNED    PEAK  IN THE SPAN
        A       100,000      1    5,600  18,000  2026-12-01 to 2027-11-30

        Gap in Hall, 2027-01-04 to 2027-01-10
          A
            2027-01-04 to 2027-01-10: needs 10 days of rest after 2026-12-31

        Gap in Hall, 2027-01-25 to 2027-01-31
          A
            2027-01-25 to 2027-01-31: needs 10 days of rest before 2027-02-10

        """,
    }
  })
}

test "an object rests between two cases, and a display on file may be too long" with scenarios {
  given = files("A,100000,1,,14,1", "Nook,50,8,A / Hall,50,8,", "A,Hall,2026-12-14,2027-01-10,50,8")
  with_files(given, () => {
    expect run_command(january) == CommandResult {
      stdout: """
        Rotation schedule for 2027-01-04 to 2027-01-31
        21 of 56 case-days are filled, with 2 gaps.

        CASE  DATES                     DAYS  LUX-HOURS  OBJECT
        Nook  2027-01-04 to 2027-01-17    14             ** GAP **
        Nook  2027-01-18 to 2027-01-31    14      5,600  A

        Hall  2027-01-04 to 2027-01-10     7    on file  A
        Hall  2027-01-11 to 2027-01-31    21             ** GAP **

        OBJECT   BUDGET  YEARS  PLANNED    PEAK  IN THE SPAN
        A       100,000      1    5,600  16,800  2026-12-14 to 2027-12-13

        Gap in Nook, 2027-01-04 to 2027-01-17
          A
            2027-01-04 to 2027-01-10: on display in Hall, 2026-12-14 to 2027-01-10
            2027-01-11 to 2027-01-17: needs 1 day of rest after 2027-01-10

        Gap in Hall, 2027-01-11 to 2027-01-31
          No object suits this case.

        """,
    }
  })
}

test "a shortest display may lack light, or lack room" with scenarios {
  given = files(
    "A,11199,1,28,, / B,100000,1,28,,",
    "Hall,50,8,A;B",
    loans: "B,Lyon,2027-01-25,2027-01-31,50,8",
  )
  with_files(given, () => {
    expect run_command("in --from 2027-01-04 --to 2027-02-14") == CommandResult {
      stdout: """
        Rotation schedule for 2027-01-04 to 2027-02-14
        0 of 42 case-days are filled, with 1 gap.

        CASE  DATES                     DAYS  LUX-HOURS  OBJECT
        Hall  2027-01-04 to 2027-02-14    42             ** GAP **

        OBJECT   BUDGET  YEARS  PLANNED   PEAK  IN THE SPAN
        A        11,199      1        0      0
        B       100,000      1        0  2,800  2027-01-25 to 2028-01-24

        Gap in Hall, 2027-01-04 to 2027-02-14
          A
            2027-01-04 to 2027-02-14: not enough light for its shortest display of 28 days
          B
            2027-01-04 to 2027-01-24: no room for its shortest display of 28 days
            2027-01-25 to 2027-01-31: on loan to Lyon, 2027-01-25 to 2027-01-31
            2027-02-01 to 2027-02-14: no room for its shortest display of 28 days

        """,
    }
  })
}

test "a display ends sooner, so that the next can last long enough" with scenarios {
  given = files(
    "A,16800,1,28,, / B,100000,1,28,,0",
    "Hall,50,8,A;B",
    loans: "B,Lyon,2027-01-04,2027-01-31,50,8",
  )
  with_files(given, () => {
    expect run_command("in --from 2027-01-04 --to 2027-02-28") == CommandResult {
      stdout: """
        Rotation schedule for 2027-01-04 to 2027-02-28
        56 of 56 case-days are filled, with 0 gaps.

        CASE  DATES                     DAYS  LUX-HOURS  OBJECT
        Hall  2027-01-04 to 2027-01-31    28     11,200  A
        Hall  2027-02-01 to 2027-02-28    28     11,200  B

        OBJECT   BUDGET  YEARS  PLANNED    PEAK  IN THE SPAN
        A        16,800      1   11,200  11,200  2027-01-04 to 2028-01-03
        B       100,000      1   11,200  22,400  2027-01-04 to 2028-01-03

        """,
    }
  })
}

test "a display of a fixed length begins later, to cover a loan" with scenarios {
  given = files(
    "B,100000,1,,, / A,8400,1,21,21,",
    "Hall,50,8,B;A",
    loans: "B,Lyon,2027-02-08,2027-02-28,0,0",
  )
  with_files(given, () => {
    expect run_command("in --from 2027-01-04 --to 2027-02-28 --rotate 14") == CommandResult {
      stdout: """
        Rotation schedule for 2027-01-04 to 2027-02-28
        56 of 56 case-days are filled, with 0 gaps.

        CASE  DATES                     DAYS  LUX-HOURS  OBJECT
        Hall  2027-01-04 to 2027-02-07    35     14,000  B
        Hall  2027-02-08 to 2027-02-28    21      8,400  A

        OBJECT   BUDGET  YEARS  PLANNED    PEAK  IN THE SPAN
        B       100,000      1   14,000  14,000  2027-01-04 to 2028-01-03
        A         8,400      1    8,400   8,400  2027-02-08 to 2028-02-07

        """,
    }
  })
}

test "a limit's days have commas" with scenarios {
  given =
    files("A,9000,1,1000,, / B,9000,1,,,1000", "North,1,1,A;B", "B,,2026-01-01,2026-01-01,0,0")
  with_files(given, () => {
    output = run_command(february).stdout
    expect output.contains("no room for its shortest display of 1,000 days")
    expect output.contains("needs 1,000 days of rest after 2026-01-01")
  })
}

test "limits of any size hold at either end of the calendar" with scenarios {
  dates = each("--from 0000-01-01 --to 0000-01-09", "--from 9999-12-23 --to 9999-12-31")
  most = Int.max_value()
  objects = "A,700,10000,7,{most},{most} / B,700,1,{most},,"
  with_files(files(objects, "North,10,10,A;B"), () => {
    result = run_command("in {dates}")
    expect result.exit_code == 0 and result.stdout.contains("7 of 9 case-days are filled")
    expect result.stdout.contains("no room for its shortest display of {most.with_commas()} days")
  })
}
