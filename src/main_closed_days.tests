// Runs the command on museums that close on some weekdays, and on cases that are dark on some.
import server/scenarios { CommandResult, run_command }
import ./main { january, with_files }
import ./samples { files }

test "a closed day before another case's display doesn't break a gap" with scenarios {
  given = files(
    "A,2300,1 / B,50000,1",
    "Nook,50,0 8 8 8 8 8 6,A / Hall,50,0 8 8 8 8 8 6,B",
    "B,Hall,2027-01-19,2027-01-31,50,0 8 8 8 8 8 6",
  )
  with_files(given, () => {
    expect run_command(january) == CommandResult {
      stdout: """
        Rotation schedule for 2027-01-04 to 2027-01-31
        35 of 56 case-days are filled, with 1 gap.

        CASE  DATES                     DAYS  LUX-HOURS  OBJECT
        Nook  2027-01-04 to 2027-01-10     7      2,300  A
        Nook  2027-01-11 to 2027-01-31    21             ** GAP **

        Hall  2027-01-04 to 2027-01-18    15      4,600  B
        Hall  2027-01-19 to 2027-01-31    13    on file  B

        OBJECT  BUDGET  YEARS  PLANNED   PEAK  IN THE SPAN
        A        2,300      1    2,300  2,300  2027-01-04 to 2028-01-03
        B       50,000      1    4,600  9,200  2027-01-04 to 2028-01-03

        Gap in Nook, 2027-01-11 to 2027-01-31
          A
            2027-01-11 to 2027-01-31: not enough light left
              It needs 2,300 lux-hours for 2027-01-11 to 2027-01-17, and has none.
              The span 2027-01-05 to 2028-01-04 has 2,300 of a budget of 2,300.
              - 2,300 planned in this schedule

        """,
    }
  })
}

test "a closed day at the end of the plan joins the gap before it" with scenarios {
  given = files("A,2300,1", "Nook,50,0 8 8 8 8 8 6,A")
  with_files(given, () => {
    expect run_command("in --from 2027-01-04 --to 2027-02-01") == CommandResult {
      stdout: """
        Rotation schedule for 2027-01-04 to 2027-02-01
        7 of 29 case-days are filled, with 1 gap.

        CASE  DATES                     DAYS  LUX-HOURS  OBJECT
        Nook  2027-01-04 to 2027-01-10     7      2,300  A
        Nook  2027-01-11 to 2027-02-01    22             ** GAP **

        OBJECT  BUDGET  YEARS  PLANNED   PEAK  IN THE SPAN
        A        2,300      1    2,300  2,300  2027-01-04 to 2028-01-03

        Gap in Nook, 2027-01-11 to 2027-02-01
          A
            2027-01-11 to 2027-02-01: not enough light left
              It needs 2,300 lux-hours for 2027-01-11 to 2027-01-17, and has none.
              The span 2027-01-05 to 2028-01-04 has 2,300 of a budget of 2,300.
              - 2,300 planned in this schedule

        """,
    }
  })
}

test "a closed day between two displays on file stays empty" with scenarios {
  given = files(
    "A,50000,1 / B,50000,1 / C,50000,1",
    "Hall,50,0 8 8 8 8 8 6,A;B;C",
    "A,Hall,2027-01-04,2027-01-17,50,0 8 8 8 8 8 6 / B,Hall,2027-01-19,2027-01-31,50,0 8 8 8 8 8 6",
  )
  with_files(given, () => {
    expect run_command(january) == CommandResult {
      stdout: """
        Rotation schedule for 2027-01-04 to 2027-01-31
        27 of 28 case-days are filled, with 1 gap.

        CASE  DATES                     DAYS  LUX-HOURS  OBJECT
        Hall  2027-01-04 to 2027-01-17    14    on file  A
        Hall  2027-01-18 to 2027-01-18     1             ** GAP **
        Hall  2027-01-19 to 2027-01-31    13    on file  B

        OBJECT  BUDGET  YEARS  PLANNED   PEAK  IN THE SPAN
        A       50,000      1        0  4,600  2027-01-04 to 2028-01-03
        B       50,000      1        0  4,600  2027-01-19 to 2028-01-18
        C       50,000      1        0      0

        Gap in Hall, 2027-01-18 to 2027-01-18
          The museum is closed on these days.

        """,
    }
  })
}

test "a planned display runs through the closed days beside it" with scenarios {
  given = files(
    "A,50000,1 / B,50000,1",
    "Hall,50,0 8 8 8 8 8 6,A",
    "B,Hall,2027-01-05,2027-01-17,50,0 8 8 8 8 8 6",
  )
  with_files(given, () => {
    expect run_command("in --from 2027-01-04 --to 2027-02-01 --step 1") == CommandResult {
      stdout: """
        Rotation schedule for 2027-01-04 to 2027-02-01
        28 of 29 case-days are filled, with 1 gap.

        CASE  DATES                     DAYS  LUX-HOURS  OBJECT
        Hall  2027-01-04 to 2027-01-04     1             ** GAP **
        Hall  2027-01-05 to 2027-01-17    13    on file  B
        Hall  2027-01-18 to 2027-02-01    15      4,600  A

        OBJECT  BUDGET  YEARS  PLANNED   PEAK  IN THE SPAN
        A       50,000      1    4,600  4,600  2027-01-18 to 2028-01-17
        B       50,000      1        0  4,600  2027-01-05 to 2028-01-04

        Gap in Hall, 2027-01-04 to 2027-01-04
          The museum is closed on these days.

        """,
    }
  })
}

test "an object that is back on a closed day fills the next open one" with scenarios {
  away = "2027-01-01,2027-01-11,0,0"
  given = each(
    files("A,50000,1", "Hall,50,0 8 8 8 8 8 6,A", loans: "A,Lyon,{away}"),
    files("A,50000,1", "Hall,50,0 8 8 8 8 8 6,A", displays: "A,,{away}"),
  )
  with_files(given, () => {
    expect run_command("{january} --step 1").stdout.contains("""
      Hall  2027-01-04 to 2027-01-11     8             ** GAP **
      Hall  2027-01-12 to 2027-01-31    20      6,900  A
      """)
  })
}

test "a gap of closed days says only that, even if no object suits the case" with scenarios {
  with_files(files("", "Annex,50,0 8 8 8 8 8 6,"), () => {
    expect run_command("in --from 2027-02-01 --to 2027-02-01").stdout
      .ends_with("Gap in Annex, 2027-02-01 to 2027-02-01\n  The museum is closed on these days.\n")
  })
}

test "a spent object isn't mounted for a day when only another case is lit" with scenarios {
  given = files(
    "A,2300,1 / B,50000,1",
    "Nook,50,0 8 8 8 8 8 6,A / Lobby,50,8,B",
    "B,Lobby,2027-01-19,2027-01-31,50,8",
  )
  with_files(given, () => {
    expect run_command(january) == CommandResult {
      stdout: """
        Rotation schedule for 2027-01-04 to 2027-01-31
        35 of 56 case-days are filled, with 1 gap.

        CASE   DATES                     DAYS  LUX-HOURS  OBJECT
        Nook   2027-01-04 to 2027-01-10     7      2,300  A
        Nook   2027-01-11 to 2027-01-31    21             ** GAP **

        Lobby  2027-01-04 to 2027-01-18    15      6,000  B
        Lobby  2027-01-19 to 2027-01-31    13    on file  B

        OBJECT  BUDGET  YEARS  PLANNED    PEAK  IN THE SPAN
        A        2,300      1    2,300   2,300  2027-01-04 to 2028-01-03
        B       50,000      1    6,000  11,200  2027-01-04 to 2028-01-03

        Gap in Nook, 2027-01-11 to 2027-01-31
          A
            2027-01-11 to 2027-01-31: not enough light left
              It needs 2,300 lux-hours for 2027-01-11 to 2027-01-17, and has none.
              The span 2027-01-05 to 2028-01-04 has 2,300 of a budget of 2,300.
              - 2,300 planned in this schedule

        """,
    }
  })
}

test "a display runs through its case's dark day, and later ones join the gap" with scenarios {
  given = files("A,2300,1 / B,50000,1", "Nook,50,0 8 8 8 8 8 6,A / Lobby,50,8,B")
  with_files(given, () => {
    expect run_command("{january} --step 1") == CommandResult {
      stdout: """
        Rotation schedule for 2027-01-04 to 2027-01-31
        36 of 56 case-days are filled, with 1 gap.

        CASE   DATES                     DAYS  LUX-HOURS  OBJECT
        Nook   2027-01-04 to 2027-01-11     8      2,300  A
        Nook   2027-01-12 to 2027-01-31    20             ** GAP **

        Lobby  2027-01-04 to 2027-01-31    28     11,200  B

        OBJECT  BUDGET  YEARS  PLANNED    PEAK  IN THE SPAN
        A        2,300      1    2,300   2,300  2027-01-04 to 2028-01-03
        B       50,000      1   11,200  11,200  2027-01-04 to 2028-01-03

        Gap in Nook, 2027-01-12 to 2027-01-31
          A
            2027-01-12 to 2027-01-31: not enough light left
              It needs 400 lux-hours for 2027-01-12 to 2027-01-12, and has none.
              The span 2027-01-05 to 2028-01-04 has 2,300 of a budget of 2,300.
              - 2,300 planned in this schedule

        """,
    }
  })
}

test "a case's dark day between two displays on file stays empty" with scenarios {
  given = files(
    "A,50000,1 / B,50000,1 / C,50000,1 / D,50000,1",
    "Nook,50,0 8 8 8 8 8 6,A;B;C / Lobby,50,8,D",
    "A,Nook,2027-01-04,2027-01-17,50,0 8 8 8 8 8 6 / B,Nook,2027-01-19,2027-01-31,50,0 8 8 8 8 8 6",
  )
  with_files(given, () => {
    expect run_command(january) == CommandResult {
      stdout: """
        Rotation schedule for 2027-01-04 to 2027-01-31
        55 of 56 case-days are filled, with 1 gap.

        CASE   DATES                     DAYS  LUX-HOURS  OBJECT
        Nook   2027-01-04 to 2027-01-17    14    on file  A
        Nook   2027-01-18 to 2027-01-18     1             ** GAP **
        Nook   2027-01-19 to 2027-01-31    13    on file  B

        Lobby  2027-01-04 to 2027-01-31    28     11,200  D

        OBJECT  BUDGET  YEARS  PLANNED    PEAK  IN THE SPAN
        A       50,000      1        0   4,600  2027-01-04 to 2028-01-03
        B       50,000      1        0   4,600  2027-01-19 to 2028-01-18
        C       50,000      1        0       0
        D       50,000      1   11,200  11,200  2027-01-04 to 2028-01-03

        Gap in Nook, 2027-01-18 to 2027-01-18
          This case is dark on these days.

        """,
    }
  })
}

test "a gap says whether its case or the museum is closed, and a drawer is filled" with scenarios {
  given = files(
    "A,50000,1 / B,50000,1 / C,0,1 / D,0,1",
    "Nook,50,0 0 8 8 8 8 6,A / Hall,50,0 8 8 8 8 8 6,B / Drawer,0,0,D",
    """
      A,Nook,2027-01-06,2027-01-17,50,0 0 8 8 8 8 6
      B,Hall,2027-01-05,2027-01-17,50,0 8 8 8 8 8 6
      C,Drawer,2027-01-06,2027-01-17,0,0
      """,
  )
  with_files(given, () => {
    expect run_command("in --from 2027-01-04 --to 2027-01-17") == CommandResult {
      stdout: """
        Rotation schedule for 2027-01-04 to 2027-01-17
        39 of 42 case-days are filled, with 2 gaps.

        CASE    DATES                     DAYS  LUX-HOURS  OBJECT
        Nook    2027-01-04 to 2027-01-05     2             ** GAP **
        Nook    2027-01-06 to 2027-01-17    12    on file  A

        Hall    2027-01-04 to 2027-01-04     1             ** GAP **
        Hall    2027-01-05 to 2027-01-17    13    on file  B

        Drawer  2027-01-04 to 2027-01-05     2          0  D
        Drawer  2027-01-06 to 2027-01-17    12    on file  C

        OBJECT  BUDGET  YEARS  PLANNED   PEAK  IN THE SPAN
        A       50,000      1        0  3,800  2027-01-06 to 2028-01-05
        B       50,000      1        0  4,600  2027-01-05 to 2028-01-04
        C            0      1        0      0
        D            0      1        0      0

        Gap in Nook, 2027-01-04 to 2027-01-05
          This case is dark on these days.

        Gap in Hall, 2027-01-04 to 2027-01-04
          The museum is closed on these days.

        """,
    }
  })
}

test "an object leaves a case's dark day empty to fill a lit case" with scenarios {
  given = files(
    "A,50000,1 / B,50000,1 / Z,0,1",
    "Nook,50,0 8 8 8 8 8 6,A;B / Lobby,50,8,A / East,50,8,A",
    "Z,East,2027-01-04,2027-01-04,0,0 / Z,Lobby,2027-01-05,2027-01-17,0,0",
    "B,Lyon,2027-01-04,2027-01-04,0,0",
  )
  with_files(given, () => {
    expect run_command("in --from 2027-01-04 --to 2027-01-17") == CommandResult {
      stdout: """
        Rotation schedule for 2027-01-04 to 2027-01-17
        41 of 42 case-days are filled, with 1 gap.

        CASE   DATES                     DAYS  LUX-HOURS  OBJECT
        Nook   2027-01-04 to 2027-01-04     1             ** GAP **
        Nook   2027-01-05 to 2027-01-17    13      4,600  B

        Lobby  2027-01-04 to 2027-01-04     1        400  A
        Lobby  2027-01-05 to 2027-01-17    13    on file  Z

        East   2027-01-04 to 2027-01-04     1    on file  Z
        East   2027-01-05 to 2027-01-17    13      5,200  A

        OBJECT  BUDGET  YEARS  PLANNED   PEAK  IN THE SPAN
        A       50,000      1    5,600  5,600  2027-01-04 to 2028-01-03
        B       50,000      1    4,600  4,600  2027-01-04 to 2028-01-03
        Z            0      1        0      0

        Gap in Nook, 2027-01-04 to 2027-01-04
          This case is dark on these days.

        """,
    }
  })
}
