// Short ways to write the values that tests need.
import time
import ./calendar { Day, Period }
import ./holdings { CaseId, Museum, ObjectId }
import ./input { Files }
import ./light { DailyHours, Lighting, Lux, Stay }
import ./schedule { Content, Entry }

pub const open_quote = "a quote is still open where this line ends (close or remove the quote, or put the text on one line)"

pub fn day(text: Str) -> Day {
  (time.Date.parse(text) else panic("a test's dates are valid")).day_number()
}

pub fn period(first: Str, last: Str) -> Period { Period { first: day(first), last: day(last) } }

// Reads the first "DATE to DATE" in a line.
pub fn printed_period(line: Str) -> Period {
  (before, some(after)) = line.cut_text(" to ") else panic("the line has no dates")
  period(before.last_bytes(10), after.first_bytes(10))
}

pub fn every_day(lux: Lux, hours: DailyHours) -> Lighting { Lighting { lux, hours: [hours; 7] } }

// Each day of it gives 100 lux-hours.
pub fn stay(first: Str, last: Str) -> Stay {
  Stay { days: period(first, last), lighting: every_day(10, 10) }
}

// There's a row for each case, with a letter for each day of the horizon. A is the first object and
// B the second, in lower case if that's on file. A dot is a gap.
pub fn entries_from_letters(museum: Museum, horizon: Period, rows: [Str]) -> List<Entry> {
  var entries = List<Entry>()
  for case: CaseId, _ in museum.cases {
    var first: Int = horizon.first
    for run in rows[Int(case)].bytes.chunks_by(letter => letter) {
      content: Content = match run[0] {
        'A' | 'B' => :planned(ObjectId.at(museum.objects, Int(run[0] - 'A')))
        'a' | 'b' => :on_file(ObjectId.at(museum.objects, Int(run[0] - 'a')))
        else => :gap(Map())
      }

      entries.push(Entry { case, days: Period { first, last: first + run.size - 1 }, content })
      first += run.size
    }
  }

  entries
}

// Puts a header above each file's rows, which are separated by " / ". A file has the optional
// columns that its first row has cells for.
pub fn files(objects: Str, cases: Str, displays: Str = "", loans: Str = "") -> Files {
  Files {
    objects: csv(header_for(objects, object_headers), objects),
    cases: cases_csv(cases),
    displays: csv("object,case,first_day,last_day,lux,hours", displays),
    loans: csv("object,borrower,first_day,last_day,lux,hours", loans),
  }
}

pub fn cases_csv(rows: Str) -> Text { csv(header_for(rows, case_headers), rows) }

const object_headers: List<Text> = [
  "object,budget,span_years",
  "object,group,budget,span_years",
  "object,budget,span_years,min_days,max_days,rest_days",
]

const case_headers: List<Text> = ["case,lux,hours,suits", "case,lux,hours,suits,highlight"]

fn header_for(rows: Str, headers: [Text]) -> Text {
  (first_row, _) = rows.cut_text(" / ")
  headers.first_where(header => rows.is_empty() or header.count(",") == first_row.count(","))
    else panic("a test's rows fit a header")
}

fn csv(header: Str, rows: Str) -> Text { "{header}\n{rows.replace(" / ", "\n")}" }
