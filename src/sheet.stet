// Reads a CSV file as rows of named cells, and says where a cell is wrong.
import csv
import time
import unicode
import ./calendar { Day, Period, Years }
import ./holdings { Limits }
import ./light { Budget, DailyHours, Hours, Lighting, Lux, LuxHours, Stay }

const open_quote = "a quote is still open where this line ends (close or remove the quote, or put the text on one line)"

pub data Problem { file: Text, line: Int, message: Text }

Problem is Shown {
  fn text(self) -> Text { "{@file}, line {@line}: {@message}" }
}

// `cells` has each cell by the `column_key` of its heading.
pub type Row { pub readonly file: Text, pub readonly line: Int, cells: Map<Text, Text> }

// The header has to name each of `columns`, in any order, and may name others too.
pub fn rows(file: Str, text: Str, columns: [Str]) -> List<Row> {
  // Each line after the header has a row of its own, unless there's nothing in it.
  claim if succeeds {
    every at, line in text.lines() {
      if text.lines()[..at].any(earlier => not earlier.is_empty()) {
        is_empty_row(line) or any row in result { row.line == at + 1 }
      }
    }
  }

  // CSV would let two stray quotes make one cell of the rows between them. So the lines are split
  // first, and each is read alone.
  lines = text.lines()
  header_at = lines.find_where(line => not line.is_empty()) else 0
  keys = column_keys(file, header_at + 1, lines.get(header_at) else "", columns)

  var found = List<Row>()
  for at in header_at + 1..lines.size {
    if read_row(file, at + 1, lines[at], keys) is some(row) { found.push(row) }
  }

  found
}

spec fn is_empty_row(line: Str) -> Bool {
  line.is_empty() or any split_cells(_, _, text) returned cells {
    text == line and every cell in cells { cell.is_blank() }
  }
}

fn column_keys(file: Str, line: Int, text: Str, required: [Str]) -> List<Text> {
  headings = split_cells(file, line, text).map(heading => Text(unicode.trim(heading)))
  if headings.first_where(heading => is_figure(heading)) is some(figure) {
    advice = "put each row on its own line, or rename the column"
    fail Problem {
      file,
      line,
      message: "the heading \"{figure}\" looks like part of a row ({advice})",
    }
  }

  keys = headings.map(heading => column_key(heading))
  named = keys.filter(key => not key.is_empty())
  if Set.of(named).size < named.size { fail csv_problem(file, line, :duplicate_column) }
  if required.first_where(column => not keys.has(column_key(column))) is some(missing) {
    fail Problem { file, line, message: "the header has no column called {missing}" }
  }

  keys
}

// Headings match regardless of capitals, spaces, hyphens and underscores.
fn column_key(heading: Str) -> Text {
  parts =
    unicode.split_where(heading, c => c.is_space() or c is '-' | '\u{2010}' | '\u{2011}' | '_')
  unicode.name_key(parts.join(""))
}

// A row of any file has at least two figures. If it's on the header's line, one may have run into
// the last heading, but the other stands alone. For a case, that may be its seven hours.
fn is_figure(text: Str) -> Bool {
  text.to_float() is not none or time.Date.parse(text) is not none or parse_week(text) is not none
}

// Returns none for an empty row, which a spreadsheet saves as a line of commas.
fn read_row(file: Str, line: Int, text: Str, keys: [Text]) -> Row? {
  if text.is_empty() { return none }
  given = split_cells(file, line, text)
  if given.size != keys.size { fail csv_problem(file, line, :wrong_cell_count) }
  if given.all(cell => cell.is_blank()) { return none }

  var cells = Map<Text, Text>()
  for at, key in keys { cells[key] = unicode.trim(given[at]) }
  Row { file, line, cells }
}

fn split_cells(file: Str, line: Int, text: Str) -> List<Text> {
  // A lone CR ends the line too, so no quote can hide it.
  (before_cr, after_cr) = text.cut('\r')
  var reader = csv.reader_with_blank_lines(before_cr, ',')
  _ = reader.next() catch csv.ParseError(e) { fail csv_problem(file, line, e.kind) }
  if after_cr is not none { fail csv_problem(file, line, :bare_cr) }
  reader.row
}

fn csv_problem(file: Str, line: Int, kind: csv.ErrorKind) -> Problem {
  Problem {
    file,
    line,
    message: if kind is :unclosed_quote { open_quote } else { "{kind.message()}" },
  }
}

pub fn Row.problem(self, message: Str) -> Problem { Problem { file: @file, line: @line, message } }

fn Row.wrong(self, column: Str, expected: Str) -> Problem {
  @problem("{column} must be {expected}, but is \"{@cell(column)}\"")
}

// An optional column that the file leaves out reads as blank.
pub fn Row.cell(self, column: Str) -> Str { @cells.get(column_key(column)) else "" }

pub fn Row.name(self, column: Str) -> Str {
  if @cell(column).is_empty() { fail @problem("{column} is blank") }
  @cell(column)
}

pub fn Row.lux_hours(self, column: Str) -> Budget {
  if LuxHours.read(@cell(column)) is some(amount) and amount >= 0 { return amount }
  fail @wrong(column, "a number such as 50000, with no commas and at most two decimal places")
}

pub fn Row.years(self, column: Str) -> Years {
  if @cell(column).to_int() is some(number) and Years.of(number) is some(years) { return years }
  fail @wrong(column, "a whole number from 1 to 10000")
}

// Reads the optional columns min_days, max_days and rest_days.
pub fn Row.limits(self) -> Limits {
  claim if succeeds { @has_limits(result) }

  min_days = @day_count("min_days", 1) else 1
  max_days = @day_count("max_days", 1)
  rest_days = @day_count("rest_days", 0) else 0
  if max_days is some(most) and min_days > most {
    fail @problem("min_days ({min_days}) is above max_days ({most})")
  }

  Limits { min_days, max_days, rest_days }
}

// Returns none for a blank cell.
fn Row.day_count(self, column: Str, least: Int) -> Int? {
  if @cell(column).is_empty() { return none }
  if @cell(column).to_int() is some(number) and number >= least { return number }
  fail @wrong(column, "a whole number from {least}, or blank")
}

// Each limit is the number in its cell, and a blank cell rules nothing out.
pub spec fn Row.has_limits(self, limits: Limits) -> Bool {
  @has_number("min_days", limits.min_days, 1)
    and @has_number("max_days", limits.max_days, none)
    and @has_number("rest_days", limits.rest_days, 0)
}

spec fn Row.has_number(self, column: Str, number: Int?, if_blank: Int?) -> Bool {
  if @cell(column).is_empty() {
    number == if_blank
  } else {
    number is not none and number == @cell(column).to_int()
  }
}

// The stay has this row's dates, lux and hours.
pub spec fn Row.gives(self, stay: Stay) -> Bool {
  @has_date("first_day", stay.days.first)
    and @has_date("last_day", stay.days.last)
    and @has_lighting(stay.lighting)
}

pub spec fn Row.has_lighting(self, lighting: Lighting) -> Bool {
  @cell("lux").to_int() == lighting.lux and parse_week(@cell("hours")) == lighting.hours
}

spec fn Row.has_date(self, column: Str, day: Day) -> Bool {
  time.Date.parse(@cell(column)) is some(date) and date.day_number() == day
}

pub fn Row.stay(self) -> Stay {
  claim if succeeds { @gives(result) }

  Stay { days: @period(), lighting: @lighting() }
}

// Reads the columns first_day and last_day.
pub fn Row.period(self) -> Period {
  first = @day("first_day")
  last = @day("last_day")
  if last < first { fail @problem("last_day is before first_day") }
  Period { first, last }
}

fn Row.day(self, column: Str) -> Day {
  date = time.Date.parse(@cell(column)) else fail @wrong(column, "a date such as 2027-03-31")
  date.day_number()
}

// Reads the columns lux and hours.
pub fn Row.lighting(self) -> Lighting {
  lux = parse_lux(@cell("lux")) else fail @wrong("lux", "a whole number from 0 to 1000000000")
  hours = parse_week(@cell("hours")) else fail @wrong(
    "hours",
    "one number, or seven from Monday to Sunday, each from 0 to 24 with at most two decimal places",
  )

  Lighting { lux, hours }
}

fn parse_lux(text: Str) -> Lux? { Lux.of(try text.to_int()) }

fn parse_week(text: Str) -> [DailyHours; 7]? {
  words = text.words().list()
  if words.size != 1 and words.size != 7 { return none }
  var week: [DailyHours; 7] = [0; 7]
  for weekday in 0..7 {
    word = if words.size == 1 { words[0] } else { words[weekday] }
    week[weekday] = try DailyHours.of(try Hours.read(word))
  }

  week
}
