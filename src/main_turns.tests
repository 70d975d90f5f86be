// Runs the command to see which object it chooses for each case, and for how long.
import server/scenarios { CommandResult, run_command }
import ./input { Files }
import ./main { with_files }
import ./samples { files }

// Objects that are alike, one for each letter, and a case that suits them all.
fn alike(letters: Str, displays: Str = "", loans: Str = "") -> Files {
  rows = letters.char_list().map(letter => Text("{letter},textile,50000,1"))
  files(rows.join(" / "), "Hall,50,8,textile", displays, loans)
}

test "each object has a turn before any has a second" with scenarios {
  with_files(alike("ABCDEFGH"), () => {
    expect run_command("in --from 2027-01-04 --to 2028-12-31") == CommandResult {
      stdout: """
        Rotation schedule for 2027-01-04 to 2028-12-31
        728 of 728 case-days are filled, with 0 gaps.

        CASE  DATES                     DAYS  LUX-HOURS  OBJECT
        Hall  2027-01-04 to 2027-04-04    91     36,400  A
        Hall  2027-04-05 to 2027-07-04    91     36,400  B
        Hall  2027-07-05 to 2027-10-03    91     36,400  C
        Hall  2027-10-04 to 2028-01-02    91     36,400  D
        Hall  2028-01-03 to 2028-04-02    91     36,400  E
        Hall  2028-04-03 to 2028-07-02    91     36,400  F
        Hall  2028-07-03 to 2028-10-01    91     36,400  G
        Hall  2028-10-02 to 2028-12-31    91     36,400  H

        OBJECT  BUDGET  YEARS  PLANNED    PEAK  IN THE SPAN
        A       50,000      1   36,400  36,400  2027-01-04 to 2028-01-03
        B       50,000      1   36,400  36,400  2027-04-05 to 2028-04-04
        C       50,000      1   36,400  36,400  2027-07-05 to 2028-07-04
        D       50,000      1   36,400  36,400  2027-10-04 to 2028-10-03
        E       50,000      1   36,400  36,400  2028-01-03 to 2029-01-02
        F       50,000      1   36,400  36,400  2028-04-03 to 2029-04-02
        G       50,000      1   36,400  36,400  2028-07-03 to 2029-07-02
        H       50,000      1   36,400  36,400  2028-10-02 to 2029-10-01

        """,
    }
  })
}

test "an object waits from its latest display or loan, lit or not" with scenarios {
  given = alike(
    "ABCD",
    "A,Hall,2020-03-01,2020-03-28,50,8 / A,Hall,2024-06-03,2024-06-30,50,8 / C,,2021-06-01,2023-06-30,0,0",
    "B,Lyon,2022-06-03,2022-06-30,50,8 / D,Oslo,2030-06-03,2030-06-09,50,8",
  )
  with_files(given, () => {
    expect run_command("in --from 2027-01-04 --to 2027-04-25 --rotate 28") == CommandResult {
      stdout: """
        Rotation schedule for 2027-01-04 to 2027-04-25
        112 of 112 case-days are filled, with 0 gaps.

        CASE  DATES                     DAYS  LUX-HOURS  OBJECT
        Hall  2027-01-04 to 2027-01-31    28     11,200  D
        Hall  2027-02-01 to 2027-02-28    28     11,200  B
        Hall  2027-03-01 to 2027-03-28    28     11,200  C
        Hall  2027-03-29 to 2027-04-25    28     11,200  A

        OBJECT  BUDGET  YEARS  PLANNED    PEAK  IN THE SPAN
        A       50,000      1   11,200  11,200  2026-04-26 to 2027-04-25
        B       50,000      1   11,200  11,200  2026-03-01 to 2027-02-28
        C       50,000      1   11,200  11,200  2026-03-29 to 2027-03-28
        D       50,000      1   11,200  11,200  2027-01-04 to 2028-01-03

        """,
    }
  })
}

test "an object saves its light for the weeks when the other is on loan" with scenarios {
  given = files("A,5600,1 / B,100000,1", "Hall,50,8,A;B", loans: "B,Lyon,2027-02-15,2027-02-28,0,0")
  with_files(given, () => {
    expect run_command("in --from 2027-01-04 --to 2027-02-28 --rotate 14") == CommandResult {
      stdout: """
        Rotation schedule for 2027-01-04 to 2027-02-28
        56 of 56 case-days are filled, with 0 gaps.

        CASE  DATES                     DAYS  LUX-HOURS  OBJECT
        Hall  2027-01-04 to 2027-02-14    42     16,800  B
        Hall  2027-02-15 to 2027-02-28    14      5,600  A

        OBJECT   BUDGET  YEARS  PLANNED    PEAK  IN THE SPAN
        A         5,600      1    5,600   5,600  2027-02-15 to 2028-02-14
        B       100,000      1   16,800  16,800  2027-01-04 to 2028-01-03

        """,
    }
  })
}

test "a fragile object has the dimmer case throughout" with scenarios {
  given = files("A,22400,1 / B,200000,1", "Bright,200,8,A;B / Dim,50,8,A;B")
  with_files(given, () => {
    expect run_command("in --from 2027-01-04 --to 2027-02-28 --rotate 14") == CommandResult {
      stdout: """
        Rotation schedule for 2027-01-04 to 2027-02-28
        112 of 112 case-days are filled, with 0 gaps.

        CASE    DATES                     DAYS  LUX-HOURS  OBJECT
        Bright  2027-01-04 to 2027-02-28    56     89,600  B

        Dim     2027-01-04 to 2027-02-28    56     22,400  A

        OBJECT   BUDGET  YEARS  PLANNED    PEAK  IN THE SPAN
        A        22,400      1   22,400  22,400  2027-01-04 to 2028-01-03
        B       200,000      1   89,600  89,600  2027-01-04 to 2028-01-03

        """,
    }
  })
}
