// These tests run the real main on a simulated machine.
import random
import server/scenarios { CommandResult, run_command, start_command, write_file }
import ./diaries { diary_on_file }
import ./exports
import ./museums
import ./samples { files, open_quote, period }

// Runs a test's commands on a machine that has these files in the folder `in`.
fn with_files(given: Files, scene: fn()) {
  scenarios.run(main, autostart: false, scene: () => {
    write_file("in/objects.csv", given.objects)
    write_file("in/cases.csv", given.cases)
    write_file("in/displays.csv", given.displays)
    write_file("in/loans.csv", given.loans)
    scene()
  })
}

const february = "in --from 2027-02-01 --to 2027-02-28"

const overrun_message =
  "lightplan: the displays and loans on file exceed a budget (see the warnings)\n"

const small = files(
  "A,2100,1 / B,5000,3",
  "North,10,10,A;B / South,20,7.5,A",
  "B,North,2027-01-20,2027-02-07,10,10",
  "A,Lyon,2027-06-01,2027-06-07,10,10",
)

test "the whole report" with scenarios {
  with_files(small, () => {
    expect run_command(february) == CommandResult {
      stdout: """
        Rotation schedule for 2027-02-01 to 2027-02-28
        35 of 56 case-days are filled, with 1 gap.

        CASE   DATES                     DAYS  LUX-HOURS  OBJECT
        North  2027-02-01 to 2027-02-07     7    on file  B
        North  2027-02-08 to 2027-02-28    21      2,100  B

        South  2027-02-01 to 2027-02-07     7      1,050  A
        South  2027-02-08 to 2027-02-28    21             ** GAP **

        OBJECT  BUDGET  YEARS  PLANNED   PEAK  IN THE SPAN
        A        2,100      1    1,050  1,750  2027-02-01 to 2028-01-31
        B        5,000      3    2,100  4,000  2027-01-20 to 2030-01-19

        Gap in South, 2027-02-08 to 2027-02-28
          A
            2027-02-08 to 2027-02-28: not enough light left
              It needs 1,050 lux-hours for 2027-02-08 to 2027-02-14, and has only 350.
              The span 2027-02-01 to 2028-01-31 has 1,750 of a budget of 2,100.
              - 700 on loan to Lyon, 2027-06-01 to 2027-06-07
              - 1,050 planned in this schedule

        """,
    }
  })
}

test "a gap says what keeps each suitable object out, and when" with scenarios {
  given = files(
    "A,9000,1 / B,100,1",
    "North,10,10,A / South,10,10,A;B / Annex,10,10,",
    "A,,2027-02-22,2027-03-31,0,0",
    "A,Lyon,2027-01-01,2027-02-02,0,0",
  )
  with_files(given, () => {
    expect run_command(february).stdout.contains("""
      Gap in South, 2027-02-01 to 2027-02-28
        A
          2027-02-01 to 2027-02-07: on loan to Lyon, 2027-01-01 to 2027-02-02
          2027-02-08 to 2027-02-21: planned for North
          2027-02-22 to 2027-02-28: on display, 2027-02-22 to 2027-03-31
        B
          2027-02-01 to 2027-02-28: not enough light left
            It needs 700 lux-hours for 2027-02-01 to 2027-02-07, and has only 100.
            The span 2027-02-01 to 2028-01-31 has 0 of a budget of 100.

      Gap in Annex, 2027-02-01 to 2027-02-28
        No object suits this case.
      """)
  })
}

test "a closed day before another case's display doesn't break a gap" with scenarios {
  given = files(
    "A,2300,1 / B,50000,1",
    "Nook,50,0 8 8 8 8 8 6,A / Hall,50,0 8 8 8 8 8 6,B",
    "B,Hall,2027-01-19,2027-01-31,50,0 8 8 8 8 8 6",
  )
  with_files(given, () => {
    expect run_command("in --from 2027-01-04 --to 2027-01-31") == CommandResult {
      stdout: """
        Rotation schedule for 2027-01-04 to 2027-01-31
        35 of 56 case-days are filled, with 1 gap.

        CASE  DATES                     DAYS  LUX-HOURS  OBJECT
        Nook  2027-01-04 to 2027-01-10     7      2,300  A
        Nook  2027-01-11 to 2027-01-31    21             ** GAP **

        Hall  2027-01-04 to 2027-01-18    15      4,600  B
        Hall  2027-01-19 to 2027-01-31    13    on file  B

        OBJECT  BUDGET  YEARS  PLANNED   PEAK  IN THE SPAN
        A        2,300      1    2,300  2,300  2027-01-04 to 2028-01-03
        B       50,000      1    4,600  9,200  2027-01-04 to 2028-01-03

        Gap in Nook, 2027-01-11 to 2027-01-31
          A
            2027-01-11 to 2027-01-31: not enough light left
              It needs 2,300 lux-hours for 2027-01-11 to 2027-01-17, and has none.
              The span 2027-01-05 to 2028-01-04 has 2,300 of a budget of 2,300.
              - 2,300 planned in this schedule

        """,
    }
  })
}

test "a closed day at the end of the plan joins the gap before it" with scenarios {
  given = files("A,2300,1", "Nook,50,0 8 8 8 8 8 6,A")
  with_files(given, () => {
    expect run_command("in --from 2027-01-04 --to 2027-02-01") == CommandResult {
      stdout: """
        Rotation schedule for 2027-01-04 to 2027-02-01
        7 of 29 case-days are filled, with 1 gap.

        CASE  DATES                     DAYS  LUX-HOURS  OBJECT
        Nook  2027-01-04 to 2027-01-10     7      2,300  A
        Nook  2027-01-11 to 2027-02-01    22             ** GAP **

        OBJECT  BUDGET  YEARS  PLANNED   PEAK  IN THE SPAN
        A        2,300      1    2,300  2,300  2027-01-04 to 2028-01-03

        Gap in Nook, 2027-01-11 to 2027-02-01
          A
            2027-01-11 to 2027-02-01: not enough light left
              It needs 2,300 lux-hours for 2027-01-11 to 2027-01-17, and has none.
              The span 2027-01-05 to 2028-01-04 has 2,300 of a budget of 2,300.
              - 2,300 planned in this schedule

        """,
    }
  })
}

test "a closed day between two displays on file stays empty" with scenarios {
  given = files(
    "A,50000,1 / B,50000,1 / C,50000,1",
    "Hall,50,0 8 8 8 8 8 6,A;B;C",
    "A,Hall,2027-01-04,2027-01-17,50,0 8 8 8 8 8 6 / B,Hall,2027-01-19,2027-01-31,50,0 8 8 8 8 8 6",
  )
  with_files(given, () => {
    expect run_command("in --from 2027-01-04 --to 2027-01-31") == CommandResult {
      stdout: """
        Rotation schedule for 2027-01-04 to 2027-01-31
        27 of 28 case-days are filled, with 1 gap.

        CASE  DATES                     DAYS  LUX-HOURS  OBJECT
        Hall  2027-01-04 to 2027-01-17    14    on file  A
        Hall  2027-01-18 to 2027-01-18     1             ** GAP **
        Hall  2027-01-19 to 2027-01-31    13    on file  B

        OBJECT  BUDGET  YEARS  PLANNED   PEAK  IN THE SPAN
        A       50,000      1        0  4,600  2027-01-04 to 2028-01-03
        B       50,000      1        0  4,600  2027-01-19 to 2028-01-18
        C       50,000      1        0      0

        Gap in Hall, 2027-01-18 to 2027-01-18
          The museum is closed on these days.

        """,
    }
  })
}

test "a planned display runs through the closed days beside it" with scenarios {
  given = files(
    "A,50000,1 / B,50000,1",
    "Hall,50,0 8 8 8 8 8 6,A",
    "B,Hall,2027-01-05,2027-01-17,50,0 8 8 8 8 8 6",
  )
  with_files(given, () => {
    expect run_command("in --from 2027-01-04 --to 2027-02-01 --step 1") == CommandResult {
      stdout: """
        Rotation schedule for 2027-01-04 to 2027-02-01
        28 of 29 case-days are filled, with 1 gap.

        CASE  DATES                     DAYS  LUX-HOURS  OBJECT
        Hall  2027-01-04 to 2027-01-04     1             ** GAP **
        Hall  2027-01-05 to 2027-01-17    13    on file  B
        Hall  2027-01-18 to 2027-02-01    15      4,600  A

        OBJECT  BUDGET  YEARS  PLANNED   PEAK  IN THE SPAN
        A       50,000      1    4,600  4,600  2027-01-18 to 2028-01-17
        B       50,000      1        0  4,600  2027-01-05 to 2028-01-04

        Gap in Hall, 2027-01-04 to 2027-01-04
          The museum is closed on these days.

        """,
    }
  })
}

test "an object that is back on a closed day fills the next open one" with scenarios {
  away = "2027-01-01,2027-01-11,0,0"
  given = each(
    files("A,50000,1", "Hall,50,0 8 8 8 8 8 6,A", loans: "A,Lyon,{away}"),
    files("A,50000,1", "Hall,50,0 8 8 8 8 8 6,A", displays: "A,,{away}"),
  )
  with_files(given, () => {
    expect run_command("in --from 2027-01-04 --to 2027-01-31 --step 1").stdout.contains("""
      Hall  2027-01-04 to 2027-01-11     8             ** GAP **
      Hall  2027-01-12 to 2027-01-31    20      6,900  A
      """)
  })
}

test "a gap of closed days says only that, even if no object suits the case" with scenarios {
  with_files(files("", "Annex,50,0 8 8 8 8 8 6,"), () => {
    expect run_command("in --from 2027-02-01 --to 2027-02-01").stdout
      .ends_with("Gap in Annex, 2027-02-01 to 2027-02-01\n  The museum is closed on these days.\n")
  })
}

test "a spent object isn't mounted for a day when only another case is lit" with scenarios {
  given = files(
    "A,2300,1 / B,50000,1",
    "Nook,50,0 8 8 8 8 8 6,A / Lobby,50,8,B",
    "B,Lobby,2027-01-19,2027-01-31,50,8",
  )
  with_files(given, () => {
    expect run_command("in --from 2027-01-04 --to 2027-01-31") == CommandResult {
      stdout: """
        Rotation schedule for 2027-01-04 to 2027-01-31
        35 of 56 case-days are filled, with 1 gap.

        CASE   DATES                     DAYS  LUX-HOURS  OBJECT
        Nook   2027-01-04 to 2027-01-10     7      2,300  A
        Nook   2027-01-11 to 2027-01-31    21             ** GAP **

        Lobby  2027-01-04 to 2027-01-18    15      6,000  B
        Lobby  2027-01-19 to 2027-01-31    13    on file  B

        OBJECT  BUDGET  YEARS  PLANNED    PEAK  IN THE SPAN
        A        2,300      1    2,300   2,300  2027-01-04 to 2028-01-03
        B       50,000      1    6,000  11,200  2027-01-04 to 2028-01-03

        Gap in Nook, 2027-01-11 to 2027-01-31
          A
            2027-01-11 to 2027-01-31: not enough light left
              It needs 2,300 lux-hours for 2027-01-11 to 2027-01-17, and has none.
              The span 2027-01-05 to 2028-01-04 has 2,300 of a budget of 2,300.
              - 2,300 planned in this schedule

        """,
    }
  })
}

test "a display runs through its case's dark day, and later ones join the gap" with scenarios {
  given = files("A,2300,1 / B,50000,1", "Nook,50,0 8 8 8 8 8 6,A / Lobby,50,8,B")
  with_files(given, () => {
    expect run_command("in --from 2027-01-04 --to 2027-01-31 --step 1") == CommandResult {
      stdout: """
        Rotation schedule for 2027-01-04 to 2027-01-31
        36 of 56 case-days are filled, with 1 gap.

        CASE   DATES                     DAYS  LUX-HOURS  OBJECT
        Nook   2027-01-04 to 2027-01-11     8      2,300  A
        Nook   2027-01-12 to 2027-01-31    20             ** GAP **

        Lobby  2027-01-04 to 2027-01-31    28     11,200  B

        OBJECT  BUDGET  YEARS  PLANNED    PEAK  IN THE SPAN
        A        2,300      1    2,300   2,300  2027-01-04 to 2028-01-03
        B       50,000      1   11,200  11,200  2027-01-04 to 2028-01-03

        Gap in Nook, 2027-01-12 to 2027-01-31
          A
            2027-01-12 to 2027-01-31: not enough light left
              It needs 400 lux-hours for 2027-01-12 to 2027-01-12, and has none.
              The span 2027-01-05 to 2028-01-04 has 2,300 of a budget of 2,300.
              - 2,300 planned in this schedule

        """,
    }
  })
}

test "a case's dark day between two displays on file stays empty" with scenarios {
  given = files(
    "A,50000,1 / B,50000,1 / C,50000,1 / D,50000,1",
    "Nook,50,0 8 8 8 8 8 6,A;B;C / Lobby,50,8,D",
    "A,Nook,2027-01-04,2027-01-17,50,0 8 8 8 8 8 6 / B,Nook,2027-01-19,2027-01-31,50,0 8 8 8 8 8 6",
  )
  with_files(given, () => {
    expect run_command("in --from 2027-01-04 --to 2027-01-31") == CommandResult {
      stdout: """
        Rotation schedule for 2027-01-04 to 2027-01-31
        55 of 56 case-days are filled, with 1 gap.

        CASE   DATES                     DAYS  LUX-HOURS  OBJECT
        Nook   2027-01-04 to 2027-01-17    14    on file  A
        Nook   2027-01-18 to 2027-01-18     1             ** GAP **
        Nook   2027-01-19 to 2027-01-31    13    on file  B

        Lobby  2027-01-04 to 2027-01-31    28     11,200  D

        OBJECT  BUDGET  YEARS  PLANNED    PEAK  IN THE SPAN
        A       50,000      1        0   4,600  2027-01-04 to 2028-01-03
        B       50,000      1        0   4,600  2027-01-19 to 2028-01-18
        C       50,000      1        0       0
        D       50,000      1   11,200  11,200  2027-01-04 to 2028-01-03

        Gap in Nook, 2027-01-18 to 2027-01-18
          This case is dark on these days.

        """,
    }
  })
}

test "a gap says whether its case or the museum is closed, and a drawer is filled" with scenarios {
  given = files(
    "A,50000,1 / B,50000,1 / C,0,1 / D,0,1",
    "Nook,50,0 0 8 8 8 8 6,A / Hall,50,0 8 8 8 8 8 6,B / Drawer,0,0,D",
    """
      A,Nook,2027-01-06,2027-01-17,50,0 0 8 8 8 8 6
      B,Hall,2027-01-05,2027-01-17,50,0 8 8 8 8 8 6
      C,Drawer,2027-01-06,2027-01-17,0,0
      """,
  )
  with_files(given, () => {
    expect run_command("in --from 2027-01-04 --to 2027-01-17") == CommandResult {
      stdout: """
        Rotation schedule for 2027-01-04 to 2027-01-17
        39 of 42 case-days are filled, with 2 gaps.

        CASE    DATES                     DAYS  LUX-HOURS  OBJECT
        Nook    2027-01-04 to 2027-01-05     2             ** GAP **
        Nook    2027-01-06 to 2027-01-17    12    on file  A

        Hall    2027-01-04 to 2027-01-04     1             ** GAP **
        Hall    2027-01-05 to 2027-01-17    13    on file  B

        Drawer  2027-01-04 to 2027-01-05     2          0  D
        Drawer  2027-01-06 to 2027-01-17    12    on file  C

        OBJECT  BUDGET  YEARS  PLANNED   PEAK  IN THE SPAN
        A       50,000      1        0  3,800  2027-01-06 to 2028-01-05
        B       50,000      1        0  4,600  2027-01-05 to 2028-01-04
        C            0      1        0      0
        D            0      1        0      0

        Gap in Nook, 2027-01-04 to 2027-01-05
          This case is dark on these days.

        Gap in Hall, 2027-01-04 to 2027-01-04
          The museum is closed on these days.

        """,
    }
  })
}

test "the light needed is dated up to where its span ends" with scenarios {
  given = files("A,24000,1", "Hall,50,8,A", "A,Hall,2026-01-12,2026-02-08,100,8")
  with_files(given, () => {
    expect run_command("in --from 2027-01-04 --to 2027-01-31 --step 28") == CommandResult {
      stdout: """
        Rotation schedule for 2027-01-04 to 2027-01-31
        0 of 28 case-days are filled, with 1 gap.

        CASE  DATES                     DAYS  LUX-HOURS  OBJECT
        Hall  2027-01-04 to 2027-01-31    28             ** GAP **

        OBJECT  BUDGET  YEARS  PLANNED    PEAK  IN THE SPAN
        A       24,000      1        0  22,400  2026-01-12 to 2027-01-11

        Gap in Hall, 2027-01-04 to 2027-01-31
          A
            2027-01-04 to 2027-01-31: not enough light left
              It needs 3,200 lux-hours for 2027-01-04 to 2027-01-11, and has only 1,600.
              The span 2026-01-12 to 2027-01-11 has 22,400 of a budget of 24,000.
              - 22,400 on display in Hall, 2026-01-12 to 2026-02-08

        """,
    }
  })
}

test "the light needed is dated from where its span begins" with scenarios {
  given = files("A,24000,1", "Hall,50,8,A", loans: "A,Lyon,2027-12-24,2028-01-20,100,8")
  with_files(given, () => {
    expect run_command("in --from 2027-01-04 --to 2027-01-31 --step 28") == CommandResult {
      stdout: """
        Rotation schedule for 2027-01-04 to 2027-01-31
        0 of 28 case-days are filled, with 1 gap.

        CASE  DATES                     DAYS  LUX-HOURS  OBJECT
        Hall  2027-01-04 to 2027-01-31    28             ** GAP **

        OBJECT  BUDGET  YEARS  PLANNED    PEAK  IN THE SPAN
        A       24,000      1        0  22,400  2027-12-24 to 2028-12-23

        Gap in Hall, 2027-01-04 to 2027-01-31
          A
            2027-01-04 to 2027-01-31: not enough light left
              It needs 4,400 lux-hours for 2027-01-21 to 2027-01-31, and has only 1,600.
              The span 2027-01-21 to 2028-01-20 has 22,400 of a budget of 24,000.
              - 22,400 on loan to Lyon, 2027-12-24 to 2028-01-20

        """,
    }
  })
}

test "a gap says which days of a loan its span counts" with scenarios {
  given = files(
    "A,26000,1",
    "Hall,50,8,A",
    "A,Hall,2026-06-01,2026-06-28,100,8",
    "A,Lyon,2027-05-25,2027-06-21,50,8",
  )
  with_files(given, () => {
    expect run_command("in --from 2027-01-04 --to 2027-01-10") == CommandResult {
      stdout: """
        Rotation schedule for 2027-01-04 to 2027-01-10
        0 of 7 case-days are filled, with 1 gap.

        CASE  DATES                     DAYS  LUX-HOURS  OBJECT
        Hall  2027-01-04 to 2027-01-10     7             ** GAP **

        OBJECT  BUDGET  YEARS  PLANNED    PEAK  IN THE SPAN
        A       26,000      1        0  25,200  2026-06-01 to 2027-05-31

        Gap in Hall, 2027-01-04 to 2027-01-10
          A
            2027-01-04 to 2027-01-10: not enough light left
              It needs 2,800 lux-hours for 2027-01-04 to 2027-01-10, and has only 800.
              The span 2026-06-01 to 2027-05-31 has 25,200 of a budget of 26,000.
              - 22,400 on display in Hall, 2026-06-01 to 2026-06-28
              - 2,800 on loan to Lyon, 2027-05-25 to 2027-06-21 (counting 2027-05-25 to 2027-05-31)

        """,
    }
  })
}

test "a warning says which days of a display its span counts" with scenarios {
  given = files(
    "A,24000,1 / B,50000,1",
    "Hall,50,8,B",
    "A,Hall,2026-06-01,2026-06-28,50,8",
    "A,Lyon,2027-05-25,2027-06-21,100,8",
  )
  with_files(given, () => {
    expect run_command("in --from 2027-01-04 --to 2027-01-10") == CommandResult {
      exit_code: 1,
      stderr: overrun_message,
      stdout: """
        Rotation schedule for 2027-01-04 to 2027-01-10
        7 of 7 case-days are filled, with 0 gaps.

        WARNING: A is 1,200 lux-hours over budget before anything is planned.
          The span 2026-06-22 to 2027-06-21 has 25,200 of a budget of 24,000.
          - 2,800 on display in Hall, 2026-06-01 to 2026-06-28 (counting 2026-06-22 to 2026-06-28)
          - 22,400 on loan to Lyon, 2027-05-25 to 2027-06-21

        CASE  DATES                     DAYS  LUX-HOURS  OBJECT
        Hall  2027-01-04 to 2027-01-10     7      2,800  B

        OBJECT  BUDGET  YEARS  PLANNED    PEAK  IN THE SPAN
        A       24,000      1        0  25,200  2026-06-22 to 2027-06-21
        B       50,000      1    2,800   2,800  2027-01-04 to 2028-01-03

        """,
    }
  })
}

test "the least amounts of light are accounted for" with scenarios {
  given = files("A,0.02,1", "North,1,0.01,A", loans: "A,Lyon,2027-06-01,2027-06-01,1,0.01")
  with_files(given, () => {
    expect run_command("{february} --step 1").stdout.contains("""
          2027-02-02 to 2027-02-28: not enough light left
            It needs 0.01 lux-hours for 2027-02-02 to 2027-02-02, and has none.
            The span 2027-02-01 to 2028-01-31 has 0.02 of a budget of 0.02.
            - 0.01 on loan to Lyon, 2027-06-01 to 2027-06-01
            - 0.01 planned in this schedule
      """)
  })
}

test "a long gap names each loan that is to blame in its turn" with scenarios {
  loans = "A,Lyon,2026-12-01,2026-12-07,10,10 / A,Oslo,2028-10-01,2028-10-07,10,10"
  with_files(files("A,700,1", "North,10,10,A", loans: loans), () => {
    output = run_command("in --from 2027-02-01 --to 2028-02-27").stdout
    expect output.contains("Gap in North, 2027-02-01 to 2028-02-27")
    expect output.count("not enough light left") == 2
    expect output.contains("- 700 on loan to Lyon") and output.contains("- 700 on loan to Oslo")
  })
}

test "a loan that is over budget gets a warning, and the rest is still planned" with scenarios {
  given =
    files("A,500,1 / B,9000,1", "North,10,10,A;B", loans: "A,Lyon,2027-06-01,2027-06-07,10,10")
  with_files(given, () => {
    result = run_command(february)
    expect result.exit_code == 1 and result.stderr.contains("exceed a budget")
    expect result.stdout.contains("North  2027-02-01 to 2027-02-28    28      2,800  B")
    expect result.stdout.contains("""
      WARNING: A is 200 lux-hours over budget before anything is planned.
        The span 2027-06-01 to 2028-05-31 has 700 of a budget of 500.
        - 700 on loan to Lyon, 2027-06-01 to 2027-06-07
      """)
  })
}

test "any museum's plan is printed whole, with exit code 1 just for an overrun" with scenarios {
  set_time_limit(120s)
  seed = u64(each(0..60))
  var rng = random.new(seed)
  job = museums.of_basic_kind(seed)
  Settings { horizon, step, rotation } = job.settings
  given = exports.files(exports.sheets(job, edit rng), edit rng)
  museum = input.read(given, horizon)
  is_over = job.museum.objects.any(object => {
    diary_on_file(object, horizon).peak(object.years, horizon) > object.budget.units
  })

  with_files(given, () => {
    dates = "--from {calendar.date(horizon.first)} --to {calendar.date(horizon.last)}"
    expect run_command("in {dates} --step {step} --rotate {rotation}") == CommandResult {
      exit_code: if is_over { 1 } else { 0 },
      stdout: report.render(museum, planner.plan(museum, job.settings)),
      stderr: if is_over { overrun_message } else { "" },
    }
  })
}

test "a name can't send escape codes to the terminal" with scenarios {
  with_files(files("\u{1b}A,0,1", "\u{1b}North,1,1,\u{1b}A"), () => {
    output = run_command(february).stdout
    expect output.contains("Gap in") and not output.contains("\u{1b}")
  })
}

test "an object leaves after its longest display, and rests before the next" with scenarios {
  given = files("A,100000,1,,28,21", "Hall,50,8,A")
  with_files(given, () => {
    expect run_command("in --from 2027-01-04 --to 2027-03-21") == CommandResult {
      stdout: """
        Rotation schedule for 2027-01-04 to 2027-03-21
        56 of 77 case-days are filled, with 1 gap.

        CASE  DATES                     DAYS  LUX-HOURS  OBJECT
        Hall  2027-01-04 to 2027-01-31    28     11,200  A
        Hall  2027-02-01 to 2027-02-21    21             ** GAP **
        Hall  2027-02-22 to 2027-03-21    28     11,200  A

        OBJECT   BUDGET  YEARS  PLANNED    PEAK  IN THE SPAN
        A       100,000      1   22,400  22,400  2027-01-04 to 2028-01-03

        Gap in Hall, 2027-02-01 to 2027-02-21
          A
            2027-02-01 to 2027-02-07: needs 21 days of rest before 2027-02-22
            2027-02-08 to 2027-02-21: needs 21 days of rest after 2027-01-31

        """,
    }
  })
}

test "the longest display counts the days on file that it joins" with scenarios {
  given = files(
    "A,100000,1,28,56,30",
    "Hall,50,8,A",
    "A,Hall,2026-12-07,2027-01-17,50,8",
    "A,Lyon,2026-12-01,2026-12-06,50,8",
  )
  with_files(given, () => {
    expect run_command("in --from 2027-01-04 --to 2027-02-21") == CommandResult {
      stdout: """
        Rotation schedule for 2027-01-04 to 2027-02-21
        28 of 49 case-days are filled, with 1 gap.

        CASE  DATES                     DAYS  LUX-HOURS  OBJECT
        Hall  2027-01-04 to 2027-01-17    14    on file  A
        Hall  2027-01-18 to 2027-01-31    14      5,600  A
        Hall  2027-02-01 to 2027-02-21    21             ** GAP **

        OBJECT   BUDGET  YEARS  PLANNED    PEAK  IN THE SPAN
        A       100,000      1    5,600  24,800  2026-12-01 to 2027-11-30

        Gap in Hall, 2027-02-01 to 2027-02-21
          A
            2027-02-01 to 2027-02-07: would exceed its longest display of 56 days
            2027-02-08 to 2027-02-21: needs 30 days of rest after 2027-01-31

        """,
    }
  })
}

test "an object rests after a display elsewhere, and before a loan in the dark" with scenarios {
  given = files(
    "A,100000,1,,,10",
    "Hall,50,8,A",
    "A,,2026-12-01,2026-12-31,50,8",
    "A,Lyon,2027-02-10,2027-02-12,0,8",
  )
  with_files(given, () => {
    expect run_command("in --from 2027-01-04 --to 2027-01-31") == CommandResult {
      stdout: """
        Rotation schedule for 2027-01-04 to 2027-01-31
        14 of 28 case-days are filled, with 2 gaps.

        CASE  DATES                     DAYS  LUX-HOURS  OBJECT
        Hall  2027-01-04 to 2027-01-10     7             ** GAP **
        Hall  2027-01-11 to 2027-01-24    14      5,600  A
        Hall  2027-01-25 to 2027-01-31     7             ** GAP **

        OBJECT   BUDGET  YEARS  PLANNED    PEAK  IN THE SPAN
        A       100,000      1    5,600  18,000  2026-12-01 to 2027-11-30

        Gap in Hall, 2027-01-04 to 2027-01-10
          A
            2027-01-04 to 2027-01-10: needs 10 days of rest after 2026-12-31

        Gap in Hall, 2027-01-25 to 2027-01-31
          A
            2027-01-25 to 2027-01-31: needs 10 days of rest before 2027-02-10

        """,
    }
  })
}

test "a shortest display may lack light, or lack room" with scenarios {
  given = files(
    "A,11199,1,28,, / B,100000,1,28,,",
    "Hall,50,8,A;B",
    loans: "B,Lyon,2027-01-25,2027-01-31,50,8",
  )
  with_files(given, () => {
    expect run_command("in --from 2027-01-04 --to 2027-02-14") == CommandResult {
      stdout: """
        Rotation schedule for 2027-01-04 to 2027-02-14
        0 of 42 case-days are filled, with 1 gap.

        CASE  DATES                     DAYS  LUX-HOURS  OBJECT
        Hall  2027-01-04 to 2027-02-14    42             ** GAP **

        OBJECT   BUDGET  YEARS  PLANNED   PEAK  IN THE SPAN
        A        11,199      1        0      0
        B       100,000      1        0  2,800  2027-01-25 to 2028-01-24

        Gap in Hall, 2027-01-04 to 2027-02-14
          A
            2027-01-04 to 2027-02-14: not enough light for its shortest display of 28 days
          B
            2027-01-04 to 2027-01-24: no room for its shortest display of 28 days
            2027-01-25 to 2027-01-31: on loan to Lyon, 2027-01-25 to 2027-01-31
            2027-02-01 to 2027-02-14: no room for its shortest display of 28 days

        """,
    }
  })
}

test "a display ends sooner, so that the next can last long enough" with scenarios {
  given = files(
    "A,16800,1,28,, / B,100000,1,28,,0",
    "Hall,50,8,A;B",
    loans: "B,Lyon,2027-01-04,2027-01-31,50,8",
  )
  with_files(given, () => {
    expect run_command("in --from 2027-01-04 --to 2027-02-28") == CommandResult {
      stdout: """
        Rotation schedule for 2027-01-04 to 2027-02-28
        56 of 56 case-days are filled, with 0 gaps.

        CASE  DATES                     DAYS  LUX-HOURS  OBJECT
        Hall  2027-01-04 to 2027-01-31    28     11,200  A
        Hall  2027-02-01 to 2027-02-28    28     11,200  B

        OBJECT   BUDGET  YEARS  PLANNED    PEAK  IN THE SPAN
        A        16,800      1   11,200  11,200  2027-01-04 to 2028-01-03
        B       100,000      1   11,200  22,400  2027-01-04 to 2028-01-03

        """,
    }
  })
}

test "a display doesn't run through a dark day that would make it too long" with scenarios {
  given = files("A,100000,1,,6, / B,100000,1,,,", "Nook,50,0 8 8 8 8 8 6,A / Lobby,50,8,B")
  with_files(given, () => {
    expect run_command("in --from 2027-01-05 --to 2027-01-11 --step 1") == CommandResult {
      stdout: """
        Rotation schedule for 2027-01-05 to 2027-01-11
        13 of 14 case-days are filled, with 1 gap.

        CASE   DATES                     DAYS  LUX-HOURS  OBJECT
        Nook   2027-01-05 to 2027-01-10     6      2,300  A
        Nook   2027-01-11 to 2027-01-11     1             ** GAP **

        Lobby  2027-01-05 to 2027-01-11     7      2,800  B

        OBJECT   BUDGET  YEARS  PLANNED   PEAK  IN THE SPAN
        A       100,000      1    2,300  2,300  2027-01-05 to 2028-01-04
        B       100,000      1    2,800  2,800  2027-01-05 to 2028-01-04

        Gap in Nook, 2027-01-11 to 2027-01-11
          This case is dark on these days.

        """,
    }
  })
}

test "an object rests between two cases, and a display on file may be too long" with scenarios {
  given = files("A,100000,1,,14,1", "Nook,50,8,A / Hall,50,8,", "A,Hall,2026-12-14,2027-01-10,50,8")
  with_files(given, () => {
    expect run_command("in --from 2027-01-04 --to 2027-01-31") == CommandResult {
      stdout: """
        Rotation schedule for 2027-01-04 to 2027-01-31
        21 of 56 case-days are filled, with 2 gaps.

        CASE  DATES                     DAYS  LUX-HOURS  OBJECT
        Nook  2027-01-04 to 2027-01-17    14             ** GAP **
        Nook  2027-01-18 to 2027-01-31    14      5,600  A

        Hall  2027-01-04 to 2027-01-10     7    on file  A
        Hall  2027-01-11 to 2027-01-31    21             ** GAP **

        OBJECT   BUDGET  YEARS  PLANNED    PEAK  IN THE SPAN
        A       100,000      1    5,600  16,800  2026-12-14 to 2027-12-13

        Gap in Nook, 2027-01-04 to 2027-01-17
          A
            2027-01-04 to 2027-01-10: on display in Hall, 2026-12-14 to 2027-01-10
            2027-01-11 to 2027-01-17: needs 1 day of rest after 2027-01-10

        Gap in Hall, 2027-01-11 to 2027-01-31
          No object suits this case.

        """,
    }
  })
}

test "a limit's days have commas" with scenarios {
  given =
    files("A,9000,1,1000,, / B,9000,1,,,1000", "North,1,1,A;B", "B,,2026-01-01,2026-01-01,0,0")
  with_files(given, () => {
    output = run_command(february).stdout
    expect output.contains("no room for its shortest display of 1,000 days")
    expect output.contains("needs 1,000 days of rest after 2026-01-01")
  })
}

test "a shortest display above the longest is bad input" with scenarios {
  with_files(files("A,100000,1,29,28,", "Hall,50,8,A"), () => {
    expect run_command("in --from 2027-01-04 --to 2027-01-31") == CommandResult {
      exit_code: 2,
      stderr: "lightplan: objects.csv, line 2: min_days (29) is above max_days (28)\n",
    }
  })
}

// Two textiles with light to spare, and these cases, whose rows end with their highlights.
fn textiles(cases: Str, displays: Str = "") -> Files {
  files("A,textile,200000,1 / B,textile,200000,1", cases, displays)
}

test "a highlight stays for the whole plan" with scenarios {
  given = textiles("Hall,50,8,textile,B")
  with_files(given, () => {
    expect run_command("in --from 2027-01-04 --to 2027-07-04") == CommandResult {
      stdout: """
        Rotation schedule for 2027-01-04 to 2027-07-04
        182 of 182 case-days are filled, with 0 gaps.

        CASE  DATES                     DAYS  LUX-HOURS  OBJECT
        Hall  2027-01-04 to 2027-07-04   182     72,800  B

        OBJECT   BUDGET  YEARS  PLANNED    PEAK  IN THE SPAN
        A       200,000      1        0       0
        B       200,000      1   72,800  72,800  2027-01-04 to 2028-01-03

        """,
    }
  })
}

test "an earlier case doesn't get a later one's highlight" with scenarios {
  given = textiles("Hall,50,8,textile, / Alcove,30,0 8 8 8 8 8 6,textile, a ")
  with_files(given, () => {
    expect run_command("in --from 2027-01-04 --to 2027-02-28 --rotate 14") == CommandResult {
      stdout: """
        Rotation schedule for 2027-01-04 to 2027-02-28
        112 of 112 case-days are filled, with 0 gaps.

        CASE    DATES                     DAYS  LUX-HOURS  OBJECT
        Hall    2027-01-04 to 2027-02-28    56     22,400  B

        Alcove  2027-01-04 to 2027-02-28    56     11,040  A

        OBJECT   BUDGET  YEARS  PLANNED    PEAK  IN THE SPAN
        A       200,000      1   11,040  11,040  2027-01-04 to 2028-01-03
        B       200,000      1   22,400  22,400  2027-01-04 to 2028-01-03

        """,
    }
  })
}

test "a highlight isn't moved out to fill another case" with scenarios {
  given = textiles("Hall,50,8,textile,A / Alcove,30,8,A,")
  with_files(given, () => {
    expect run_command("in --from 2027-01-04 --to 2027-01-31") == CommandResult {
      stdout: """
        Rotation schedule for 2027-01-04 to 2027-01-31
        28 of 56 case-days are filled, with 1 gap.

        CASE    DATES                     DAYS  LUX-HOURS  OBJECT
        Hall    2027-01-04 to 2027-01-31    28     11,200  A

        Alcove  2027-01-04 to 2027-01-31    28             ** GAP **

        OBJECT   BUDGET  YEARS  PLANNED    PEAK  IN THE SPAN
        A       200,000      1   11,200  11,200  2027-01-04 to 2028-01-03
        B       200,000      1        0       0

        Gap in Alcove, 2027-01-04 to 2027-01-31
          A
            2027-01-04 to 2027-01-31: planned for Hall

        """,
    }
  })
}

test "a highlight fills another case while a display on file has its own" with scenarios {
  given = textiles("Hall,50,8,textile,A / Alcove,30,8,A,", "B,Hall,2027-01-18,2027-01-31,50,8")
  with_files(given, () => {
    expect run_command("in --from 2027-01-04 --to 2027-02-14") == CommandResult {
      stdout: """
        Rotation schedule for 2027-01-04 to 2027-02-14
        56 of 84 case-days are filled, with 2 gaps.

        CASE    DATES                     DAYS  LUX-HOURS  OBJECT
        Hall    2027-01-04 to 2027-01-17    14      5,600  A
        Hall    2027-01-18 to 2027-01-31    14    on file  B
        Hall    2027-02-01 to 2027-02-14    14      5,600  A

        Alcove  2027-01-04 to 2027-01-17    14             ** GAP **
        Alcove  2027-01-18 to 2027-01-31    14      3,360  A
        Alcove  2027-02-01 to 2027-02-14    14             ** GAP **

        OBJECT   BUDGET  YEARS  PLANNED    PEAK  IN THE SPAN
        A       200,000      1   14,560  14,560  2027-01-04 to 2028-01-03
        B       200,000      1        0   5,600  2027-01-18 to 2028-01-17

        Gap in Alcove, 2027-01-04 to 2027-01-17
          A
            2027-01-04 to 2027-01-17: planned for Hall

        Gap in Alcove, 2027-02-01 to 2027-02-14
          A
            2027-02-01 to 2027-02-14: planned for Hall

        """,
    }
  })
}

test "a blank highlight leaves a case to rotate" with scenarios {
  given = textiles("Hall,50,8,textile,")
  with_files(given, () => {
    expect run_command("in --from 2027-01-04 --to 2027-02-28 --rotate 28") == CommandResult {
      stdout: """
        Rotation schedule for 2027-01-04 to 2027-02-28
        56 of 56 case-days are filled, with 0 gaps.

        CASE  DATES                     DAYS  LUX-HOURS  OBJECT
        Hall  2027-01-04 to 2027-01-31    28     11,200  A
        Hall  2027-02-01 to 2027-02-28    28     11,200  B

        OBJECT   BUDGET  YEARS  PLANNED    PEAK  IN THE SPAN
        A       200,000      1   11,200  11,200  2027-01-04 to 2028-01-03
        B       200,000      1   11,200  11,200  2027-02-01 to 2028-01-31

        """,
    }
  })
}

test "a highlight that is a group, unsuited or already taken is bad input" with scenarios {
  (cases, problem) = each(
    ("Hall,50,8,textile,textile", `line 2: highlight "textile" isn't an object in objects.csv`),
    ("Hall,50,8,A,B", `line 2: highlight "B" doesn't suit this case`),
    (
      "Hall,50,8,textile,A / Alcove,30,8,textile,a",
      `line 3: highlight "a" is already the highlight of "Hall"`,
    ),
  )
  with_files(textiles(cases), () => {
    expect run_command("in --from 2027-01-04 --to 2027-01-31")
      == CommandResult { exit_code: 2, stderr: "lightplan: cases.csv, {problem}\n" }
  })
}

// Objects that are alike, one for each letter, and a case that suits them all.
fn alike(letters: Str, displays: Str = "", loans: Str = "") -> Files {
  rows = letters.char_list().map(letter => Text("{letter},textile,50000,1"))
  files(rows.join(" / "), "Hall,50,8,textile", displays, loans)
}

test "each object has a turn before any has a second" with scenarios {
  with_files(alike("ABCDEFGH"), () => {
    expect run_command("in --from 2027-01-04 --to 2028-12-31") == CommandResult {
      stdout: """
        Rotation schedule for 2027-01-04 to 2028-12-31
        728 of 728 case-days are filled, with 0 gaps.

        CASE  DATES                     DAYS  LUX-HOURS  OBJECT
        Hall  2027-01-04 to 2027-04-04    91     36,400  A
        Hall  2027-04-05 to 2027-07-04    91     36,400  B
        Hall  2027-07-05 to 2027-10-03    91     36,400  C
        Hall  2027-10-04 to 2028-01-02    91     36,400  D
        Hall  2028-01-03 to 2028-04-02    91     36,400  E
        Hall  2028-04-03 to 2028-07-02    91     36,400  F
        Hall  2028-07-03 to 2028-10-01    91     36,400  G
        Hall  2028-10-02 to 2028-12-31    91     36,400  H

        OBJECT  BUDGET  YEARS  PLANNED    PEAK  IN THE SPAN
        A       50,000      1   36,400  36,400  2027-01-04 to 2028-01-03
        B       50,000      1   36,400  36,400  2027-04-05 to 2028-04-04
        C       50,000      1   36,400  36,400  2027-07-05 to 2028-07-04
        D       50,000      1   36,400  36,400  2027-10-04 to 2028-10-03
        E       50,000      1   36,400  36,400  2028-01-03 to 2029-01-02
        F       50,000      1   36,400  36,400  2028-04-03 to 2029-04-02
        G       50,000      1   36,400  36,400  2028-07-03 to 2029-07-02
        H       50,000      1   36,400  36,400  2028-10-02 to 2029-10-01

        """,
    }
  })
}

test "an object waits from its latest display or loan, lit or not" with scenarios {
  given = alike(
    "ABCD",
    "A,Hall,2020-03-01,2020-03-28,50,8 / A,Hall,2024-06-03,2024-06-30,50,8 / C,,2021-06-01,2023-06-30,0,0",
    "B,Lyon,2022-06-03,2022-06-30,50,8 / D,Oslo,2030-06-03,2030-06-09,50,8",
  )
  with_files(given, () => {
    expect run_command("in --from 2027-01-04 --to 2027-04-25 --rotate 28") == CommandResult {
      stdout: """
        Rotation schedule for 2027-01-04 to 2027-04-25
        112 of 112 case-days are filled, with 0 gaps.

        CASE  DATES                     DAYS  LUX-HOURS  OBJECT
        Hall  2027-01-04 to 2027-01-31    28     11,200  D
        Hall  2027-02-01 to 2027-02-28    28     11,200  B
        Hall  2027-03-01 to 2027-03-28    28     11,200  C
        Hall  2027-03-29 to 2027-04-25    28     11,200  A

        OBJECT  BUDGET  YEARS  PLANNED    PEAK  IN THE SPAN
        A       50,000      1   11,200  11,200  2026-04-26 to 2027-04-25
        B       50,000      1   11,200  11,200  2026-03-01 to 2027-02-28
        C       50,000      1   11,200  11,200  2026-03-29 to 2027-03-28
        D       50,000      1   11,200  11,200  2027-01-04 to 2028-01-03

        """,
    }
  })
}

test "an object saves its light for the weeks when the other is on loan" with scenarios {
  given = files("A,5600,1 / B,100000,1", "Hall,50,8,A;B", loans: "B,Lyon,2027-02-15,2027-02-28,0,0")
  with_files(given, () => {
    expect run_command("in --from 2027-01-04 --to 2027-02-28 --rotate 14") == CommandResult {
      stdout: """
        Rotation schedule for 2027-01-04 to 2027-02-28
        56 of 56 case-days are filled, with 0 gaps.

        CASE  DATES                     DAYS  LUX-HOURS  OBJECT
        Hall  2027-01-04 to 2027-02-14    42     16,800  B
        Hall  2027-02-15 to 2027-02-28    14      5,600  A

        OBJECT   BUDGET  YEARS  PLANNED    PEAK  IN THE SPAN
        A         5,600      1    5,600   5,600  2027-02-15 to 2028-02-14
        B       100,000      1   16,800  16,800  2027-01-04 to 2028-01-03

        """,
    }
  })
}

test "a fragile object has the dimmer case throughout" with scenarios {
  given = files("A,22400,1 / B,200000,1", "Bright,200,8,A;B / Dim,50,8,A;B")
  with_files(given, () => {
    expect run_command("in --from 2027-01-04 --to 2027-02-28 --rotate 14") == CommandResult {
      stdout: """
        Rotation schedule for 2027-01-04 to 2027-02-28
        112 of 112 case-days are filled, with 0 gaps.

        CASE    DATES                     DAYS  LUX-HOURS  OBJECT
        Bright  2027-01-04 to 2027-02-28    56     89,600  B

        Dim     2027-01-04 to 2027-02-28    56     22,400  A

        OBJECT   BUDGET  YEARS  PLANNED    PEAK  IN THE SPAN
        A        22,400      1   22,400  22,400  2027-01-04 to 2028-01-03
        B       200,000      1   89,600  89,600  2027-01-04 to 2028-01-03

        """,
    }
  })
}

test "a highlight is out for the step of its loan, and again when its light is spent"
    with scenarios {
  given =
    files("A,14000,1 / B,100000,1", "Hall,50,8,A;B,A", loans: "A,Lyon,2027-01-20,2027-01-21,0,0")
  with_files(given, () => {
    expect run_command("in --from 2027-01-04 --to 2027-02-28") == CommandResult {
      stdout: """
        Rotation schedule for 2027-01-04 to 2027-02-28
        56 of 56 case-days are filled, with 0 gaps.

        CASE  DATES                     DAYS  LUX-HOURS  OBJECT
        Hall  2027-01-04 to 2027-01-17    14      5,600  A
        Hall  2027-01-18 to 2027-01-24     7      2,800  B
        Hall  2027-01-25 to 2027-02-14    21      8,400  A
        Hall  2027-02-15 to 2027-02-28    14      5,600  B

        OBJECT   BUDGET  YEARS  PLANNED    PEAK  IN THE SPAN
        A        14,000      1   14,000  14,000  2027-01-04 to 2028-01-03
        B       100,000      1    8,400   8,400  2027-01-18 to 2028-01-17

        """,
    }
  })
}

test "a display of a fixed length begins later, to cover a loan" with scenarios {
  given = files(
    "B,100000,1,,, / A,8400,1,21,21,",
    "Hall,50,8,B;A",
    loans: "B,Lyon,2027-02-08,2027-02-28,0,0",
  )
  with_files(given, () => {
    expect run_command("in --from 2027-01-04 --to 2027-02-28 --rotate 14") == CommandResult {
      stdout: """
        Rotation schedule for 2027-01-04 to 2027-02-28
        56 of 56 case-days are filled, with 0 gaps.

        CASE  DATES                     DAYS  LUX-HOURS  OBJECT
        Hall  2027-01-04 to 2027-02-07    35     14,000  B
        Hall  2027-02-08 to 2027-02-28    21      8,400  A

        OBJECT   BUDGET  YEARS  PLANNED    PEAK  IN THE SPAN
        B       100,000      1   14,000  14,000  2027-01-04 to 2028-01-03
        A         8,400      1    8,400   8,400  2027-02-08 to 2028-02-07

        """,
    }
  })
}

test "an object leaves a case's dark day empty to fill a lit case" with scenarios {
  given = files(
    "A,50000,1 / B,50000,1 / Z,0,1",
    "Nook,50,0 8 8 8 8 8 6,A;B / Lobby,50,8,A / East,50,8,A",
    "Z,East,2027-01-04,2027-01-04,0,0 / Z,Lobby,2027-01-05,2027-01-17,0,0",
    "B,Lyon,2027-01-04,2027-01-04,0,0",
  )
  with_files(given, () => {
    expect run_command("in --from 2027-01-04 --to 2027-01-17") == CommandResult {
      stdout: """
        Rotation schedule for 2027-01-04 to 2027-01-17
        41 of 42 case-days are filled, with 1 gap.

        CASE   DATES                     DAYS  LUX-HOURS  OBJECT
        Nook   2027-01-04 to 2027-01-04     1             ** GAP **
        Nook   2027-01-05 to 2027-01-17    13      4,600  B

        Lobby  2027-01-04 to 2027-01-04     1        400  A
        Lobby  2027-01-05 to 2027-01-17    13    on file  Z

        East   2027-01-04 to 2027-01-04     1    on file  Z
        East   2027-01-05 to 2027-01-17    13      5,200  A

        OBJECT  BUDGET  YEARS  PLANNED   PEAK  IN THE SPAN
        A       50,000      1    5,600  5,600  2027-01-04 to 2028-01-03
        B       50,000      1    4,600  4,600  2027-01-04 to 2028-01-03
        Z            0      1        0      0

        Gap in Nook, 2027-01-04 to 2027-01-04
          This case is dark on these days.

        """,
    }
  })
}

test "a span that begins on February 29 is over budget, and the day before it is still planned"
    with scenarios {
  given = files(
    "A,3700,1",
    "Hall,30,7.5,A",
    "A,,2029-02-28,2029-02-28,45,7.5",
    "A,Lyon,2028-02-29,2028-03-09,45,7.5",
  )
  with_files(given, () => {
    expect run_command("in --from 2028-02-28 --to 2028-02-28") == CommandResult {
      exit_code: 1,
      stderr: overrun_message,
      stdout: """
        Rotation schedule for 2028-02-28 to 2028-02-28
        1 of 1 case-days are filled, with 0 gaps.

        WARNING: A is 12.5 lux-hours over budget before anything is planned.
          The span 2028-02-29 to 2029-02-28 has 3,712.5 of a budget of 3,700.
          - 3,375 on loan to Lyon, 2028-02-29 to 2028-03-09
          - 337.5 on display, 2029-02-28 to 2029-02-28

        CASE  DATES                     DAYS  LUX-HOURS  OBJECT
        Hall  2028-02-28 to 2028-02-28     1        225  A

        OBJECT  BUDGET  YEARS  PLANNED     PEAK  IN THE SPAN
        A        3,700      1      225  3,712.5  2028-02-29 to 2029-02-28

        """,
    }
  })
}

test "an object that is on display and on loan on one day is bad input" with scenarios {
  given = files(
    "A,50000,1",
    "Hall,50,8,A",
    "A,Hall,2027-01-04,2027-01-17,50,8",
    "a,Lyon,2027-01-17,2027-01-31,50,8",
  )
  problem = `loans.csv, line 2: "a" is in two places from 2027-01-17 to 2027-01-17 (see displays.csv, line 2)`
  with_files(given, () => {
    expect run_command("in --from 2027-01-04 --to 2027-01-31")
      == CommandResult { exit_code: 2, stderr: "lightplan: {problem}\n" }
  })
}

test "--step and --rotate set how often the cases change" with scenarios {
  with_files(files("A,9000,1 / B,9000,1", "North,10,10,A;B"), () => {
    expect run_command(february).stdout.contains("2027-02-01 to 2027-02-28    28")
    expect run_command("{february} --step 5 --rotate 9").stdout.contains("2027-02-11 to 2027-02-20")
  })
}

test "a bad command line prints no schedule" with scenarios {
  arguments = each(
    "in",
    "in --from 2027-02-02 --to 2027-02-01",
    "{february} --step 0",
    "{february} --rotate -1",
  )
  with_files(small, () => {
    result = run_command(arguments)
    expect result.exit_code == 2
      and result.stdout == ""
      and result.stderr.starts_with("lightplan: ")
  })
}

test "a bad row is named" with scenarios {
  with_files(Files { ..small, loans: "{small.loans}\nC,Oslo,2028-01-01,2028-01-02,1,1" }, () => {
    expect run_command(february) == CommandResult {
      exit_code: 2,
      stderr: "lightplan: loans.csv, line 3: objects.csv has no object \"C\"\n",
    }
  })
}

const january = "in --from 2027-01-04 --to 2027-01-31"

// A has the light for January or for a loan in June, but not for both.
const tight = files("A,12000,1 / B,12000,1", "Hall,50,8,A")

test "stray quotes don't hide a loan after a short row or a lone CR" with scenarios {
  (contact_heading, line_end, contact) = each((",contact", "\n", ",Ann"), ("", "\r", ""))
  loans = """
    object,borrower,first_day,last_day,lux,hours,notes{contact_heading}
    B,Oslo,2027-06-01,2027-06-30,50,8,"Spring show{line_end}A,Lyon,2027-06-01,2027-06-30,50,8,crate 24"{contact}

    """
  with_files(Files { ..tight, loans }, () => {
    expect run_command(january)
      == CommandResult { exit_code: 2, stderr: "lightplan: loans.csv, line 2: {open_quote}\n" }
  })
}

test "a line break in a title or a borrower is bad input" with scenarios {
  lent =
    files("A,50000,1", "Hall,50,8,A", loans: "A,\"Print Room\r\nLyon\",2027-01-11,2027-01-17,50,8")
  objects = "object,budget,span_years,title\nA,50000,1,\"Study of hands\n(verso)\"\n"
  (given, file) = each((Files { ..lent, objects }, "objects.csv"), (lent, "loans.csv"))
  with_files(given, () => {
    expect run_command("in --from 2027-01-04 --to 2027-01-17")
      == CommandResult { exit_code: 2, stderr: "lightplan: {file}, line 2: {open_quote}\n" }
  })
}

test "a loan on the header's line isn't taken for more headings" with scenarios {
  loans =
    "object,borrower,first_day,last_day,lux,hours,notesA,Lyon,2027-06-01,2027-06-30,50,8,crate\n"
  problem = `the heading "2027-06-01" looks like part of a row (put each row on its own line, or rename the column)`
  with_files(Files { ..tight, loans }, () => {
    expect run_command(january)
      == CommandResult { exit_code: 2, stderr: "lightplan: loans.csv, line 1: {problem}\n" }
  })
}

test "a header needs no final line break, and a heading may have a number in it" with scenarios {
  given = Files {
    ..tight,
    loans: "object,borrower,first_day,last_day,lux,hours,notes",
    objects: "#,object,budget,span_years,title,2026 survey\r\n1,A,50000,1,\"Panel, 24\"\" wide\",good\r\n",
  }

  with_files(given, () => {
    expect run_command(january) == CommandResult {
      stdout: """
        Rotation schedule for 2027-01-04 to 2027-01-31
        28 of 28 case-days are filled, with 0 gaps.

        CASE  DATES                     DAYS  LUX-HOURS  OBJECT
        Hall  2027-01-04 to 2027-01-31    28     11,200  A (Panel, 24" wide)

        OBJECT  BUDGET  YEARS  PLANNED    PEAK  IN THE SPAN
        A       50,000      1   11,200  11,200  2027-01-04 to 2028-01-03

        """,
    }
  })
}

test "a limit holds whatever the capitals, spaces, hyphens and underscores of its heading"
    with scenarios {
  objects = "Object,Budget,Span Years,MinDays,Max Days,rest-days\nA,100000,1,,28,21\n"
  with_files(Files { ..tight, objects }, () => {
    expect run_command("in --from 2027-01-04 --to 2027-03-21") == CommandResult {
      stdout: """
        Rotation schedule for 2027-01-04 to 2027-03-21
        56 of 77 case-days are filled, with 1 gap.

        CASE  DATES                     DAYS  LUX-HOURS  OBJECT
        Hall  2027-01-04 to 2027-01-31    28     11,200  A
        Hall  2027-02-01 to 2027-02-21    21             ** GAP **
        Hall  2027-02-22 to 2027-03-21    28     11,200  A

        OBJECT   BUDGET  YEARS  PLANNED    PEAK  IN THE SPAN
        A       100,000      1   22,400  22,400  2027-01-04 to 2028-01-03

        Gap in Hall, 2027-02-01 to 2027-02-21
          A
            2027-02-01 to 2027-02-07: needs 21 days of rest before 2027-02-22
            2027-02-08 to 2027-02-21: needs 21 days of rest after 2027-01-31

        """,
    }
  })
}

test "two headings that match are bad input" with scenarios {
  objects = "object,budget,span_years,max_days,Max Days\nA,100000,1,28,14\n"
  with_files(Files { ..tight, objects }, () => {
    expect run_command(january) == CommandResult {
      exit_code: 2,
      stderr: "lightplan: objects.csv, line 1: two columns have the same name\n",
    }
  })
}

test "a missing file isn't taken for an empty one" with scenarios {
  missing = each("objects", "cases", "displays", "loans")
  with_files(small, () => {
    if missing != "objects" { write_file("part/objects.csv", small.objects) }
    if missing != "cases" { write_file("part/cases.csv", small.cases) }
    if missing != "displays" { write_file("part/displays.csv", small.displays) }
    if missing != "loans" { write_file("part/loans.csv", small.loans) }
    expect run_command("part --from 2027-02-01 --to 2027-02-28") == CommandResult {
      exit_code: 2,
      stderr: "lightplan: \"part/{missing}.csv\": no such file or folder\n",
    }
  })
}

test "a file that is empty or isn't UTF-8 isn't taken for one with no rows" with scenarios {
  file = each("displays", "loans")
  contents = each(List<u8>(), [0xff, 0xfe, 'o', 0])
  with_files(small, () => {
    write_file("in/{file}.csv", contents)
    result = run_command(february)
    expect result.exit_code == 2 and result.stdout == "" and result.stderr.contains("{file}.csv")
  })
}

test "a plan may touch either end of the calendar" with scenarios {
  dates = each("--from 0000-01-01 --to 0000-01-09", "--from 9999-12-23 --to 9999-12-31")
  with_files(files("A,700,10000", "North,10,10,A"), () => {
    result = run_command("in {dates} --rotate 9223372036854775807")
    expect result.exit_code == 0 and result.stdout.contains("7 of 9 case-days are filled")
  })
}

test "limits of any size hold at either end of the calendar" with scenarios {
  dates = each("--from 0000-01-01 --to 0000-01-09", "--from 9999-12-23 --to 9999-12-31")
  most = Int.max_value()
  objects = "A,700,10000,7,{most},{most} / B,700,1,{most},,"
  with_files(files(objects, "North,10,10,A;B"), () => {
    result = run_command("in {dates}")
    expect result.exit_code == 0 and result.stdout.contains("7 of 9 case-days are filled")
    expect result.stdout.contains("no room for its shortest display of {most.with_commas()} days")
  })
}

// Changes one byte, or cuts the text there.
fn damage(text: Str, position: u16, new_byte: u8?) -> Text {
  var bytes = copy text.bytes
  at = Int(position) % bytes.size
  if new_byte is some(byte) { bytes[at] = byte } else { bytes.truncate(at) }
  bytes.utf8_lossy()
}

type Damaged = objects | cases | displays | loans

test "a damaged file is refused or planned, and never causes a crash" (
  file: Damaged,
  position: u16,
  new_byte: u8?,
) {
  given = match file {
    :objects => Files { ..small, objects: damage(small.objects, position, new_byte) }
    :cases => Files { ..small, cases: damage(small.cases, position, new_byte) }
    :displays => Files { ..small, displays: damage(small.displays, position, new_byte) }
    :loans => Files { ..small, loans: damage(small.loans, position, new_byte) }
  }

  horizon = period("2027-02-01", "2027-02-28")
  museum = input.read(given, horizon) catch sheet.Problem(_) { return }
  schedule = planner.plan(museum, Settings { horizon, step: 7, rotation: 14 })
  expect report.render(museum, schedule).starts_with("Rotation schedule")
}

test "a reader that goes away ends the tool with 141" with scenarios {
  with_files(small, () => {
    process = start_command(february)
    process.close_output()
    expect process.wait_for_exit(1m) == 141
  })
}
