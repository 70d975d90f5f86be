// The command itself, and the only module that reads files or prints.
import cli
import io
import system
import time { Date }
import ./audit
import ./calendar { Days, Period }
import ./gap_audit
import ./highlight_audit
import ./input { Files }
import ./planner { Settings }
import ./report
import ./sheet
import ./steps
import ./usage

// No schedule is reported unless it keeps the rules, and its gaps are truly explained.
claim before report.render(museum, schedule) {
  audit.is_safe(museum, schedule) and gap_audit.explains_gaps(museum, schedule)
}

// Each highlight has as much of its case as it can.
claim before report.render(museum, schedule) { highlight_audit.keeps_highlights(museum, schedule) }

// It's for the days and the step that were asked for.
claim before report.render(museum, schedule) {
  any cli.read<Options>(_, _, _, _, _) returned options {
    schedule.horizon.first == options.from.day_number()
      and schedule.horizon.last == options.to.day_number()
      and steps.are_right(schedule.steps, museum, schedule.horizon, options.step)
  }
}

// It's for the museum just as it was read from the files.
claim before report.render(museum, _) {
  any input.read(files, _) returned found {
    found == museum and any read_files(_) returned given { given == files }
  }
}

// Plans which object goes in each display case, and keeps every object within its light budget.
data Options {
  folder: cli.File,   // has objects.csv, cases.csv, displays.csv and loans.csv
  from: Date,         // the first day to plan, such as 2027-01-04
  to: Date,           // the last day to plan
  step: Days = 7,     // how often a case can be changed
  rotate: Days = 90,  // how long an object stays before another gets a turn
} where from <= to, "--to is before --from"

Options is cli.Cli {
  folder as "FOLDER",
  from as "--from DATE",
  to as "--to DATE",
  step as "--step DAYS",
  rotate as "--rotate DAYS"
}

const over_budget: u8 = 1
const bad_input: u8 = 2
const lost_output: u8 = 3

// All four are required, so that a misnamed file can't hide light that an object has had or will
// get.
fn read_files(folder: Path) -> Files {
  claim if succeeds { io.read_text never failed }
  claim if succeeds {
    was_read(result.objects)
      and was_read(result.cases)
      and was_read(result.displays)
      and was_read(result.loans)
  }

  Files {
    objects: io.read_text("{folder}/{input.objects_file}"),
    cases: io.read_text("{folder}/{input.cases_file}"),
    displays: io.read_text("{folder}/{input.displays_file}"),
    loans: io.read_text("{folder}/{input.loans_file}"),
  }
}

spec fn was_read(text: Str) -> Bool {
  any io.read_text(_, _) returned found { found == text }
}

fn report_error(exit_code: u8, message: Str) -> u8 {
  io.report(exit_code, "lightplan: {system.unquoted_line(message)}")
}

fn main() -> u8 {
  // Unless output is lost, the whole report is printed, and the exit code says whether the records
  // alone exceed a budget.
  claim every report.render(museum, schedule) returned text {
    is_over = any object in museum.objects { usage.is_over_budget(object, schedule.horizon) }
    result == 3 or (io.printed() == text.bytes and result == if is_over { 1 } else { 0 })
  }

  // Once the options are accepted, a run without a report exits with 2, and only lost output
  // gives 3.
  claim if cli.read<Options> returned _ and report.render never called { result == 2 }
  claim result != 3 or cli.read<Options> failed _ or io.with_stdout failed _

  options = cli.read<Options>("lightplan") catch e { return cli.report(e) }
  horizon = Period { first: options.from.day_number(), last: options.to.day_number() }
  museum = input.read(read_files(options.folder.path()), horizon) catch e {
    return match e {
      io.Error(error) => report_error(bad_input, "{error}")
      sheet.Problem(problem) => report_error(bad_input, "{problem}")
    }
  }

  schedule =
    planner.plan(museum, Settings { horizon, step: options.step, rotation: options.rotate })
  io.with_stdout(print => print(report.render(museum, schedule))) catch e {
    return report_error(lost_output, "the schedule is incomplete: {e}")
  }

  if museum.objects.any(object => not usage.overruns(object, horizon).is_empty()) {
    return report_error(
      over_budget,
      "the displays and loans on file exceed a budget (see the warnings)",
    )
  }

  0
}
