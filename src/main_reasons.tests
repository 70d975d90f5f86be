// Runs the command to see how it explains gaps, and warns of budgets that are already exceeded.
import server/scenarios { CommandResult, run_command }
import ./main { february, january, overrun_message, with_files }
import ./samples { files }

test "a gap says what keeps each suitable object out, and when" with scenarios {
  given = files(
    "A,9000,1 / B,100,1",
    "North,10,10,A / South,10,10,A;B / Annex,10,10,",
    "A,,2027-02-22,2027-03-31,0,0",
    "A,Lyon,2027-01-01,2027-02-02,0,0",
  )
  with_files(given, () => {
    expect run_command(february).stdout.contains("""
      Gap in South, 2027-02-01 to 2027-02-28
        A
          2027-02-01 to 2027-02-07: on loan to Lyon, 2027-01-01 to 2027-02-02
          2027-02-08 to 2027-02-21: planned for North
          2027-02-22 to 2027-02-28: on display, 2027-02-22 to 2027-03-31
        B
          2027-02-01 to 2027-02-28: not enough light left
            It needs 700 lux-hours for 2027-02-01 to 2027-02-07, and has only 100.
            The span 2027-02-01 to 2028-01-31 has 0 of a budget of 100.

      Gap in Annex, 2027-02-01 to 2027-02-28
        No object suits this case.
      """)
  })
}

test "the light needed is dated up to where its span ends" with scenarios {
  given = files("A,24000,1", "Hall,50,8,A", "A,Hall,2026-01-12,2026-02-08,100,8")
  with_files(given, () => {
    expect run_command("{january} --step 28") == CommandResult {
      stdout: """
        Rotation schedule for 2027-01-04 to 2027-01-31
        0 of 28 case-days are filled, with 1 gap.

        CASE  DATES                     DAYS  LUX-HOURS  OBJECT
        Hall  2027-01-04 to 2027-01-31    28             ** GAP **

        OBJECT  BUDGET  YEARS  PLANNED    PEAK  IN THE SPAN
        A       24,000      1        0  22,400  2026-01-12 to 2027-01-11

        Gap in Hall, 2027-01-04 to 2027-01-31
          A
            2027-01-04 to 2027-01-31: not enough light left
              It needs 3,200 lux-hours for 2027-01-04 to 2027-01-11, and has only 1,600.
              The span 2026-01-12 to 2027-01-11 has 22,400 of a budget of 24,000.
              - 22,400 on display in Hall, 2026-01-12 to 2026-02-08

        """,
    }
  })
}

test "the light needed is dated from where its span begins" with scenarios {
  given = files("A,24000,1", "Hall,50,8,A", loans: "A,Lyon,2027-12-24,2028-01-20,100,8")
  with_files(given, () => {
    expect run_command("{january} --step 28") == CommandResult {
      stdout: """
        Rotation schedule for 2027-01-04 to 2027-01-31
        0 of 28 case-days are filled, with 1 gap.

        CASE  DATES                     DAYS  LUX-HOURS  OBJECT
        Hall  2027-01-04 to 2027-01-31    28             ** GAP **

        OBJECT  BUDGET  YEARS  PLANNED    PEAK  IN THE SPAN
        A       24,000      1        0  22,400  2027-12-24 to 2028-12-23

        Gap in Hall, 2027-01-04 to 2027-01-31
          A
            2027-01-04 to 2027-01-31: not enough light left
              It needs 4,400 lux-hours for 2027-01-21 to 2027-01-31, and has only 1,600.
              The span 2027-01-21 to 2028-01-20 has 22,400 of a budget of 24,000.
              - 22,400 on loan to Lyon, 2027-12-24 to 2028-01-20

        """,
    }
  })
}

test "a gap says which days of a loan its span counts" with scenarios {
  given = files(
    "A,26000,1",
    "Hall,50,8,A",
    "A,Hall,2026-06-01,2026-06-28,100,8",
    "A,Lyon,2027-05-25,2027-06-21,50,8",
  )
  with_files(given, () => {
    expect run_command("in --from 2027-01-04 --to 2027-01-10") == CommandResult {
      stdout: """
        Rotation schedule for 2027-01-04 to 2027-01-10
        0 of 7 case-days are filled, with 1 gap.

        CASE  DATES                     DAYS  LUX-HOURS  OBJECT
        Hall  2027-01-04 to 2027-01-10     7             ** GAP **

        OBJECT  BUDGET  YEARS  PLANNED    PEAK  IN THE SPAN
        A       26,000      1        0  25,200  2026-06-01 to 2027-05-31

        Gap in Hall, 2027-01-04 to 2027-01-10
          A
            2027-01-04 to 2027-01-10: not enough light left
              It needs 2,800 lux-hours for 2027-01-04 to 2027-01-10, and has only 800.
              The span 2026-06-01 to 2027-05-31 has 25,200 of a budget of 26,000.
              - 22,400 on display in Hall, 2026-06-01 to 2026-06-28
              - 2,800 on loan to Lyon, 2027-05-25 to 2027-06-21 (counting 2027-05-25 to 2027-05-31)

        """,
    }
  })
}

test "the least amounts of light are accounted for" with scenarios {
  given = files("A,0.02,1", "North,1,0.01,A", loans: "A,Lyon,2027-06-01,2027-06-01,1,0.01")
  with_files(given, () => {
    expect run_command("{february} --step 1").stdout.contains("""
          2027-02-02 to 2027-02-28: not enough light left
            It needs 0.01 lux-hours for 2027-02-02 to 2027-02-02, and has none.
            The span 2027-02-01 to 2028-01-31 has 0.02 of a budget of 0.02.
            - 0.01 on loan to Lyon, 2027-06-01 to 2027-06-01
            - 0.01 planned in this schedule
      """)
  })
}

test "a long gap names each loan that is to blame in its turn" with scenarios {
  loans = "A,Lyon,2026-12-01,2026-12-07,10,10 / A,Oslo,2028-10-01,2028-10-07,10,10"
  with_files(files("A,700,1", "North,10,10,A", loans: loans), () => {
    output = run_command("in --from 2027-02-01 --to 2028-02-27").stdout
    expect output.contains("Gap in North, 2027-02-01 to 2028-02-27")
    expect output.count("not enough light left") == 2
    expect output.contains("- 700 on loan to Lyon") and output.contains("- 700 on loan to Oslo")
  })
}

test "a loan that is over budget gets a warning, and the rest is still planned" with scenarios {
  given =
    files("A,500,1 / B,9000,1", "North,10,10,A;B", loans: "A,Lyon,2027-06-01,2027-06-07,10,10")
  with_files(given, () => {
    result = run_command(february)
    expect result.exit_code == 1 and result.stderr.contains("exceed a budget")
    expect result.stdout.contains("North  2027-02-01 to 2027-02-28    28      2,800  B")
    expect result.stdout.contains("""
      WARNING: A is 200 lux-hours over budget before anything is planned.
        The span 2027-06-01 to 2028-05-31 has 700 of a budget of 500.
        - 700 on loan to Lyon, 2027-06-01 to 2027-06-07
      """)
  })
}

test "a warning says which days of a display its span counts" with scenarios {
  given = files(
    "A,24000,1 / B,50000,1",
    "Hall,50,8,B",
    "A,Hall,2026-06-01,2026-06-28,50,8",
    "A,Lyon,2027-05-25,2027-06-21,100,8",
  )
  with_files(given, () => {
    expect run_command("in --from 2027-01-04 --to 2027-01-10") == CommandResult {
      exit_code: 1,
      stderr: overrun_message,
      stdout: """
        Rotation schedule for 2027-01-04 to 2027-01-10
        7 of 7 case-days are filled, with 0 gaps.

        WARNING: A is 1,200 lux-hours over budget before anything is planned.
          The span 2026-06-22 to 2027-06-21 has 25,200 of a budget of 24,000.
          - 2,800 on display in Hall, 2026-06-01 to 2026-06-28 (counting 2026-06-22 to 2026-06-28)
          - 22,400 on loan to Lyon, 2027-05-25 to 2027-06-21

        CASE  DATES                     DAYS  LUX-HOURS  OBJECT
        Hall  2027-01-04 to 2027-01-10     7      2,800  B

        OBJECT  BUDGET  YEARS  PLANNED    PEAK  IN THE SPAN
        A       24,000      1        0  25,200  2026-06-22 to 2027-06-21
        B       50,000      1    2,800   2,800  2027-01-04 to 2028-01-03

        """,
    }
  })
}

test "a span that begins on February 29 is over budget, and the day before it is still planned"
    with scenarios {
  given = files(
    "A,3700,1",
    "Hall,30,7.5,A",
    "A,,2029-02-28,2029-02-28,45,7.5",
    "A,Lyon,2028-02-29,2028-03-09,45,7.5",
  )
  with_files(given, () => {
    expect run_command("in --from 2028-02-28 --to 2028-02-28") == CommandResult {
      exit_code: 1,
      stderr: overrun_message,
      stdout: """
        Rotation schedule for 2028-02-28 to 2028-02-28
        1 of 1 case-days are filled, with 0 gaps.

        WARNING: A is 12.5 lux-hours over budget before anything is planned.
          The span 2028-02-29 to 2029-02-28 has 3,712.5 of a budget of 3,700.
          - 3,375 on loan to Lyon, 2028-02-29 to 2028-03-09
          - 337.5 on display, 2029-02-28 to 2029-02-28

        CASE  DATES                     DAYS  LUX-HOURS  OBJECT
        Hall  2028-02-28 to 2028-02-28     1        225  A

        OBJECT  BUDGET  YEARS  PLANNED     PEAK  IN THE SPAN
        A        3,700      1      225  3,712.5  2028-02-29 to 2029-02-28

        """,
    }
  })
}
