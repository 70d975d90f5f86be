// Runs the command on cases that have highlights.
import server/scenarios { CommandResult, run_command }
import ./input { Files }
import ./main { january, with_files }
import ./samples { files }

// Two textiles with light to spare, and these cases, whose rows end with their highlights.
fn textiles(cases: Str, displays: Str = "") -> Files {
  files("A,textile,200000,1 / B,textile,200000,1", cases, displays)
}

test "a highlight stays for the whole plan" with scenarios {
  given = textiles("Hall,50,8,textile,B")
  with_files(given, () => {
    expect run_command("in --from 2027-01-04 --to 2027-07-04") == CommandResult {
      stdout: """
        Rotation schedule for 2027-01-04 to 2027-07-04
        182 of 182 case-days are filled, with 0 gaps.

        CASE  DATES                     DAYS  LUX-HOURS  OBJECT
        Hall  2027-01-04 to 2027-07-04   182     72,800  B

        OBJECT   BUDGET  YEARS  PLANNED    PEAK  IN THE SPAN
        A       200,000      1        0       0
        B       200,000      1   72,800  72,800  2027-01-04 to 2028-01-03

        """,
    }
  })
}

test "an earlier case doesn't get a later one's highlight" with scenarios {
  given = textiles("Hall,50,8,textile, / Alcove,30,0 8 8 8 8 8 6,textile, a ")
  with_files(given, () => {
    expect run_command("in --from 2027-01-04 --to 2027-02-28 --rotate 14") == CommandResult {
      stdout: """
        Rotation schedule for 2027-01-04 to 2027-02-28
        112 of 112 case-days are filled, with 0 gaps.

        CASE    DATES                     DAYS  LUX-HOURS  OBJECT
        Hall    2027-01-04 to 2027-02-28    56     22,400  B

        Alcove  2027-01-04 to 2027-02-28    56     11,040  A

        OBJECT   BUDGET  YEARS  PLANNED    PEAK  IN THE SPAN
        A       200,000      1   11,040  11,040  2027-01-04 to 2028-01-03
        B       200,000      1   22,400  22,400  2027-01-04 to 2028-01-03

        """,
    }
  })
}

test "a highlight isn't moved out to fill another case" with scenarios {
  given = textiles("Hall,50,8,textile,A / Alcove,30,8,A,")
  with_files(given, () => {
    expect run_command(january) == CommandResult {
      stdout: """
        Rotation schedule for 2027-01-04 to 2027-01-31
        28 of 56 case-days are filled, with 1 gap.

        CASE    DATES                     DAYS  LUX-HOURS  OBJECT
        Hall    2027-01-04 to 2027-01-31    28     11,200  A

        Alcove  2027-01-04 to 2027-01-31    28             ** GAP **

        OBJECT   BUDGET  YEARS  PLANNED    PEAK  IN THE SPAN
        A       200,000      1   11,200  11,200  2027-01-04 to 2028-01-03
        B       200,000      1        0       0

        Gap in Alcove, 2027-01-04 to 2027-01-31
          A
            2027-01-04 to 2027-01-31: planned for Hall

        """,
    }
  })
}

test "a highlight fills another case while a display on file has its own" with scenarios {
  given = textiles("Hall,50,8,textile,A / Alcove,30,8,A,", "B,Hall,2027-01-18,2027-01-31,50,8")
  with_files(given, () => {
    expect run_command("in --from 2027-01-04 --to 2027-02-14") == CommandResult {
      stdout: """
        Rotation schedule for 2027-01-04 to 2027-02-14
        56 of 84 case-days are filled, with 2 gaps.

        CASE    DATES                     DAYS  LUX-HOURS  OBJECT
        Hall    2027-01-04 to 2027-01-17    14      5,600  A
        Hall    2027-01-18 to 2027-01-31    14    on file  B
        Hall    2027-02-01 to 2027-02-14    14      5,600  A

        Alcove  2027-01-04 to 2027-01-17    14             ** GAP **
        Alcove  2027-01-18 to 2027-01-31    14      3,360  A
        Alcove  2027-02-01 to 2027-02-14    14             ** GAP **

        OBJECT   BUDGET  YEARS  PLANNED    PEAK  IN THE SPAN
        A       200,000      1   14,560  14,560  2027-01-04 to 2028-01-03
        B       200,000      1        0   5,600  2027-01-18 to 2028-01-17

        Gap in Alcove, 2027-01-04 to 2027-01-17
          A
            2027-01-04 to 2027-01-17: planned for Hall

        Gap in Alcove, 2027-02-01 to 2027-02-14
          A
            2027-02-01 to 2027-02-14: planned for Hall

        """,
    }
  })
}

test "a highlight is out for the step of its loan, and again when its light is spent"
    with scenarios {
  given =
    files("A,14000,1 / B,100000,1", "Hall,50,8,A;B,A", loans: "A,Lyon,2027-01-20,2027-01-21,0,0")
  with_files(given, () => {
    expect run_command("in --from 2027-01-04 --to 2027-02-28") == CommandResult {
      stdout: """
        Rotation schedule for 2027-01-04 to 2027-02-28
        56 of 56 case-days are filled, with 0 gaps.

        CASE  DATES                     DAYS  LUX-HOURS  OBJECT
        Hall  2027-01-04 to 2027-01-17    14      5,600  A
        Hall  2027-01-18 to 2027-01-24     7      2,800  B
        Hall  2027-01-25 to 2027-02-14    21      8,400  A
        Hall  2027-02-15 to 2027-02-28    14      5,600  B

        OBJECT   BUDGET  YEARS  PLANNED    PEAK  IN THE SPAN
        A        14,000      1   14,000  14,000  2027-01-04 to 2028-01-03
        B       100,000      1    8,400   8,400  2027-01-18 to 2028-01-17

        """,
    }
  })
}

test "a blank highlight leaves a case to rotate" with scenarios {
  given = textiles("Hall,50,8,textile,")
  with_files(given, () => {
    expect run_command("in --from 2027-01-04 --to 2027-02-28 --rotate 28") == CommandResult {
      stdout: """
        Rotation schedule for 2027-01-04 to 2027-02-28
        56 of 56 case-days are filled, with 0 gaps.

        CASE  DATES                     DAYS  LUX-HOURS  OBJECT
        Hall  2027-01-04 to 2027-01-31    28     11,200  A
        Hall  2027-02-01 to 2027-02-28    28     11,200  B

        OBJECT   BUDGET  YEARS  PLANNED    PEAK  IN THE SPAN
        A       200,000      1   11,200  11,200  2027-01-04 to 2028-01-03
        B       200,000      1   11,200  11,200  2027-02-01 to 2028-01-31

        """,
    }
  })
}
