// Reads a CSV file as rows of named cells, and says where a cell is wrong.
import csv
import time
import unicode
import ./calendar { Day, Period, Years }
import ./holdings { Limits }
import ./light { Budget, DailyHours, Hours, Lighting, Lux, LuxHours, Stay }

const cell_ends = ascii_set(",\n")
const joined_rows = "a quote joins this line to a later row (close it, or remove it)"

pub data Problem { file: Text, line: Int, message: Text }

Problem is Shown {
  fn text(self) -> Text { "{@file}, line {@line}: {@message}" }
}

pub type Row { pub readonly file: Text, pub readonly line: Int, cells: Map<Text, Text> }

// The header has to name each of `columns`, in any order or case, and may name others too.
pub fn rows(file: Str, text: Str, columns: [Str]) -> List<Row> {
  read_rows(file, text, columns) catch csv.ParseError(e) {
    fail Problem { file, line: e.line, message: "{e.kind.message()}" }
  }
}

fn read_rows(file: Str, text: Str, columns: [Str]) -> List<Row> {
  var reader = csv.named_reader(text, ',')
  header = reader.names.join(",")
  header_line = reader.line
  refuse_joined_rows(file, header_line, reader.names)
  reader.rename_columns(name => unicode.name_key(name))
  if columns.first_where(column => not reader.names.has(column)) is some(missing) {
    fail Problem { file, line: header_line, message: "the header has no column called {missing}" }
  }

  var found = List<Row>()
  while reader.next() {
    // Spreadsheets save an empty row as a line of commas.
    if reader.row.all(cell => cell.is_blank()) { continue }
    refuse_joined_rows(file, reader.line, reader.row)

    var cells = Map<Text, Text>()
    for at, name in reader.names { cells[name] = unicode.trim(reader.row[at]) }
    found.push(Row { file, line: reader.line, cells })
  }

  // A header may have any number of cells, so one that runs to the end needn't line up with a row.
  if found.is_empty() and header.cut('\n') is (_, some(rest)) and has_figures(rest) {
    fail Problem { file, line: header_line, message: joined_rows }
  }

  found
}

// Two stray quotes on different lines are valid CSV for one long cell, which hides the rows between
// them. These checks tell such a cell from a note of several lines.
fn refuse_joined_rows(file: Str, line: Int, cells: [Text]) {
  for at, cell in cells {
    if not cell.has('\n') { continue }
    if follows_ditto_mark(cell, cells.size) {
      message = "a lone quote joins this row to a later one (write the value, not a ditto mark)"
      fail Problem { file, line, message }
    }

    if full_line_count(cells, at) >= 2 and has_figures(cell) {
      fail Problem { file, line, message: joined_rows }
    }
  }
}

// The cell has a whole row's commas, and begins just where a ditto mark's cell would have ended.
fn follows_ditto_mark(cell: Str, column_count: Int) -> Bool {
  cell.count(",") >= column_count - 1 and cell.trim_chars(" ").get(0) is some(',' | '\r' | '\n')
}

// Counts the lines of the file that the cell at `at` lies on, and that have commas enough for a
// row.
fn full_line_count(cells: [Text], at: Size) -> Int {
  var commas = cells[at].split('\n').map(line => Int(line.count(",")))
  commas[0] += cells[..at].sum(cell => cell.count(",") + 1)
  commas[commas.size - 1] += cells[at + 1..].sum(cell => cell.count(",") + 1)
  commas.count(count => count >= cells.size - 1)
}

// A row of any file has at least two figures, each alone between commas or line breaks.
fn has_figures(text: Str) -> Bool {
  text.split_in(cell_ends).filter(part => is_figure(unicode.trim(part))).size >= 2
}

fn is_figure(text: Str) -> Bool {
  LuxHours.read(text) is not none
    or time.Date.parse(text) is not none
    or parse_week(text) is not none
}

pub fn Row.problem(self, message: Str) -> Problem { Problem { file: @file, line: @line, message } }

fn Row.wrong(self, column: Str, expected: Str) -> Problem {
  @problem("{column} must be {expected}, but is \"{@cell(column)}\"")
}

// An optional column that the file leaves out reads as blank.
pub fn Row.cell(self, column: Str) -> Str { @cells.get(column) else "" }

pub fn Row.name(self, column: Str) -> Str {
  if @cell(column).is_empty() { fail @problem("{column} is blank") }
  @cell(column)
}

pub fn Row.lux_hours(self, column: Str) -> Budget {
  if LuxHours.read(@cell(column)) is some(amount) and amount >= 0 { return amount }
  fail @wrong(column, "a number such as 50000, with no commas and at most two decimal places")
}

pub fn Row.years(self, column: Str) -> Years {
  if @cell(column).to_int() is some(number) and Years.of(number) is some(years) { return years }
  fail @wrong(column, "a whole number from 1 to 10000")
}

// Reads the optional columns min_days, max_days and rest_days.
pub fn Row.limits(self) -> Limits {
  claim if succeeds { @has_limits(result) }

  min_days = @day_count("min_days", 1) else 1
  max_days = @day_count("max_days", 1)
  rest_days = @day_count("rest_days", 0) else 0
  if max_days is some(most) and min_days > most {
    fail @problem("min_days ({min_days}) is above max_days ({most})")
  }

  Limits { min_days, max_days, rest_days }
}

// Returns none for a blank cell.
fn Row.day_count(self, column: Str, least: Int) -> Int? {
  if @cell(column).is_empty() { return none }
  if @cell(column).to_int() is some(number) and number >= least { return number }
  fail @wrong(column, "a whole number from {least}, or blank")
}

// Each limit is the number in its cell, and a blank cell rules nothing out.
pub spec fn Row.has_limits(self, limits: Limits) -> Bool {
  @has_number("min_days", limits.min_days, 1)
    and @has_number("max_days", limits.max_days, none)
    and @has_number("rest_days", limits.rest_days, 0)
}

spec fn Row.has_number(self, column: Str, number: Int?, if_blank: Int?) -> Bool {
  if @cell(column).is_empty() {
    number == if_blank
  } else {
    number is not none and number == @cell(column).to_int()
  }
}

// The stay has this row's dates, lux and hours.
pub spec fn Row.gives(self, stay: Stay) -> Bool {
  @has_date("first_day", stay.days.first)
    and @has_date("last_day", stay.days.last)
    and @has_lighting(stay.lighting)
}

pub spec fn Row.has_lighting(self, lighting: Lighting) -> Bool {
  @cell("lux").to_int() == lighting.lux and parse_week(@cell("hours")) == lighting.hours
}

spec fn Row.has_date(self, column: Str, day: Day) -> Bool {
  time.Date.parse(@cell(column)) is some(date) and date.day_number() == day
}

pub fn Row.stay(self) -> Stay {
  claim if succeeds { @gives(result) }

  Stay { days: @period(), lighting: @lighting() }
}

// Reads the columns first_day and last_day.
pub fn Row.period(self) -> Period {
  first = @day("first_day")
  last = @day("last_day")
  if last < first { fail @problem("last_day is before first_day") }
  Period { first, last }
}

fn Row.day(self, column: Str) -> Day {
  date = time.Date.parse(@cell(column)) else fail @wrong(column, "a date such as 2027-03-31")
  date.day_number()
}

// Reads the columns lux and hours.
pub fn Row.lighting(self) -> Lighting {
  lux = parse_lux(@cell("lux")) else fail @wrong("lux", "a whole number from 0 to 1000000000")
  hours = parse_week(@cell("hours")) else fail @wrong(
    "hours",
    "one number, or seven from Monday to Sunday, each from 0 to 24 with at most two decimal places",
  )

  Lighting { lux, hours }
}

fn parse_lux(text: Str) -> Lux? { Lux.of(try text.to_int()) }

fn parse_week(text: Str) -> [DailyHours; 7]? {
  words = text.words().list()
  if words.size != 1 and words.size != 7 { return none }
  var week: [DailyHours; 7] = [0; 7]
  for weekday in 0..7 {
    word = if words.size == 1 { words[0] } else { words[weekday] }
    week[weekday] = try DailyHours.of(try Hours.read(word))
  }

  week
}
