// These tests run the real main on a simulated machine. Those on one topic are in main_*.tests,
// which share the helpers here.
import random
import server/scenarios { CommandResult, run_command, start_command, write_file }
import ./diaries { diary_on_file }
import ./exports
import ./museums
import ./samples { files }

// Runs a test's commands on a machine that has these files in the folder `in`.
pub fn with_files(given: Files, scene: fn()) {
  scenarios.run(main, autostart: false, scene: () => {
    write_file("in/objects.csv", given.objects)
    write_file("in/cases.csv", given.cases)
    write_file("in/displays.csv", given.displays)
    write_file("in/loans.csv", given.loans)
    scene()
  })
}

pub const january = "in --from 2027-01-04 --to 2027-01-31"

pub const february = "in --from 2027-02-01 --to 2027-02-28"

pub const overrun_message =
  "lightplan: the displays and loans on file exceed a budget (see the warnings)\n"

pub const small = files(
  "A,2100,1 / B,5000,3",
  "North,10,10,A;B / South,20,7.5,A",
  "B,North,2027-01-20,2027-02-07,10,10",
  "A,Lyon,2027-06-01,2027-06-07,10,10",
)

// The case suits A, which has the light for January or for a loan in June, but not for both.
pub const one_case = files("A,12000,1 / B,12000,1", "Hall,50,8,A")

test "the whole report" with scenarios {
  with_files(small, () => {
    expect run_command(february) == CommandResult {
      stdout: """
        Rotation schedule for 2027-02-01 to 2027-02-28
        35 of 56 case-days are filled, with 1 gap.

        CASE   DATES                     DAYS  LUX-HOURS  OBJECT
        North  2027-02-01 to 2027-02-07     7    on file  B
        North  2027-02-08 to 2027-02-28    21      2,100  B

        South  2027-02-01 to 2027-02-07     7      1,050  A
        South  2027-02-08 to 2027-02-28    21             ** GAP **

        OBJECT  BUDGET  YEARS  PLANNED   PEAK  IN THE SPAN
        A        2,100      1    1,050  1,750  2027-02-01 to 2028-01-31
        B        5,000      3    2,100  4,000  2027-01-20 to 2030-01-19

        Gap in South, 2027-02-08 to 2027-02-28
          A
            2027-02-08 to 2027-02-28: not enough light left
              It needs 1,050 lux-hours for 2027-02-08 to 2027-02-14, and has only 350.
              The span 2027-02-01 to 2028-01-31 has 1,750 of a budget of 2,100.
              - 700 on loan to Lyon, 2027-06-01 to 2027-06-07
              - 1,050 planned in this schedule

        """,
    }
  })
}

test "--step and --rotate set how often the cases change" with scenarios {
  with_files(files("A,9000,1 / B,9000,1", "North,10,10,A;B"), () => {
    expect run_command(february).stdout.contains("2027-02-01 to 2027-02-28    28")
    expect run_command("{february} --step 5 --rotate 9").stdout.contains("2027-02-11 to 2027-02-20")
  })
}

test "any museum's plan is printed whole, with exit code 1 just for an overrun" with scenarios {
  set_time_limit(120s)
  seed = u64(each(0..60))
  var rng = random.new(seed)
  job = museums.of_basic_kind(seed)
  Settings { horizon, step, rotation } = job.settings
  given = exports.files(exports.sheets(job, edit rng), edit rng)
  museum = input.read(given, horizon)
  is_over = job.museum.objects.any(object => {
    diary_on_file(object, horizon).peak(object.years, horizon) > object.budget.units
  })

  with_files(given, () => {
    dates = "--from {calendar.date(horizon.first)} --to {calendar.date(horizon.last)}"
    expect run_command("in {dates} --step {step} --rotate {rotation}") == CommandResult {
      exit_code: if is_over { 1 } else { 0 },
      stdout: report.render(museum, planner.plan(museum, job.settings)),
      stderr: if is_over { overrun_message } else { "" },
    }
  })
}

test "a name can't send escape codes to the terminal" with scenarios {
  with_files(files("\u{1b}A,0,1", "\u{1b}North,1,1,\u{1b}A"), () => {
    output = run_command(february).stdout
    expect output.contains("Gap in") and not output.contains("\u{1b}")
  })
}

test "a plan may touch either end of the calendar" with scenarios {
  dates = each("--from 0000-01-01 --to 0000-01-09", "--from 9999-12-23 --to 9999-12-31")
  with_files(files("A,700,10000", "North,10,10,A"), () => {
    result = run_command("in {dates} --rotate 9223372036854775807")
    expect result.exit_code == 0 and result.stdout.contains("7 of 9 case-days are filled")
  })
}

test "a reader that goes away ends the tool with 141" with scenarios {
  with_files(small, () => {
    process = start_command(february)
    process.close_output()
    expect process.wait_for_exit(1m) == 141
  })
}
