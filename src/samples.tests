// Short ways to write the values that tests need.
import time
import ./calendar { Day, Period }
import ./input { Files }
import ./light { DailyHours, Lighting, Lux }

pub fn day(text: Str) -> Day {
  (time.Date.parse(text) else panic("a test's dates are valid")).day_number()
}

pub fn period(first: Str, last: Str) -> Period { Period { first: day(first), last: day(last) } }

pub fn every_day(lux: Lux, hours: DailyHours) -> Lighting { Lighting { lux, hours: [hours; 7] } }

// Puts a header above each file's rows, which are separated by " / ". A file has the optional
// columns that its first row has cells for.
pub fn files(objects: Str, cases: Str, displays: Str = "", loans: Str = "") -> Files {
  Files {
    objects: csv(header_for(objects, object_headers), objects),
    cases: cases_csv(cases),
    displays: csv("object,case,first_day,last_day,lux,hours", displays),
    loans: csv("object,borrower,first_day,last_day,lux,hours", loans),
  }
}

pub fn cases_csv(rows: Str) -> Text { csv(header_for(rows, case_headers), rows) }

const object_headers: List<Text> = [
  "object,budget,span_years",
  "object,group,budget,span_years",
  "object,budget,span_years,min_days,max_days,rest_days",
]

const case_headers: List<Text> = ["case,lux,hours,suits", "case,lux,hours,suits,highlight"]

fn header_for(rows: Str, headers: [Text]) -> Text {
  (first_row, _) = rows.cut_text(" / ")
  headers.first_where(header => rows.is_empty() or header.count(",") == first_row.count(","))
    else panic("a test's rows fit a header")
}

fn csv(header: Str, rows: Str) -> Text { "{header}\n{rows.replace(" / ", "\n")}" }
