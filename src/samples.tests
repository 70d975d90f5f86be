// Short ways to write the values that tests need.
import time
import ./calendar { Day, Period }
import ./input { Files }
import ./light { DailyHours, Lighting, Lux }

pub fn day(text: Str) -> Day {
  (time.Date.parse(text) else panic("a test's dates are valid")).day_number()
}

pub fn period(first: Str, last: Str) -> Period { Period { first: day(first), last: day(last) } }

pub fn every_day(lux: Lux, hours: DailyHours) -> Lighting { Lighting { lux, hours: [hours; 7] } }

// Puts the headers above these rows, which are separated by " / ".
pub fn files(objects: Str, cases: Str, displays: Str = "", loans: Str = "") -> Files {
  Files {
    objects: lines("object,budget,span_years / {objects}"),
    cases: lines("case,lux,hours,suits / {cases}"),
    displays: lines("object,case,first_day,last_day,lux,hours / {displays}"),
    loans: lines("object,borrower,first_day,last_day,lux,hours / {loans}"),
  }
}

// The same, where each object's row ends with its min_days, max_days and rest_days.
pub fn limited_files(objects: Str, cases: Str, displays: Str = "", loans: Str = "") -> Files {
  Files {
    ..files("", cases, displays, loans),
    objects: lines("object,budget,span_years,min_days,max_days,rest_days / {objects}"),
  }
}

// The same as `given`, with these cases. Each row ends with its highlight.
pub fn with_highlights(given: Files, cases: Str) -> Files {
  Files { ..given, cases: lines("case,lux,hours,suits,highlight / {cases}") }
}

fn lines(rows: Str) -> Text { rows.replace(" / ", "\n") }
