// Reads a CSV file as rows of named cells, and says where one is wrong. What a cell means is up to
// columns.stet.
import csv
import unicode
import ./figures { is_figure }

const open_quote = "a quote is still open where this line ends (close or remove the quote, or put the text on one line)"

pub data Problem { file: Text, line: Int, message: Text }

Problem is Shown {
  fn text(self) -> Text { "{@file}, line {@line}: {@message}" }
}

// `cells` has each cell by the `column_key` of its heading.
pub type Row { pub readonly file: Text, pub readonly line: Int, cells: Map<Text, Text> }

// The header has to name each of `columns`, in any order, and may name others too.
pub fn rows(file: Str, text: Str, columns: [Str]) -> List<Row> {
  // Each line after the header has a row of its own, unless there's nothing in it.
  claim if succeeds {
    every at, line in text.lines() {
      if text.lines()[..at].any(earlier => not earlier.is_empty()) {
        is_empty_row(line) or any row in result { row.line == at + 1 }
      }
    }
  }

  // CSV would let two stray quotes make one cell of the rows between them. So the lines are split
  // first, and each is read alone.
  lines = text.lines()
  header_at = lines.find_where(line => not line.is_empty()) else 0
  keys = column_keys(file, header_at + 1, lines.get(header_at) else "", columns)

  var found = List<Row>()
  for at in header_at + 1..lines.size {
    if read_row(file, at + 1, lines[at], keys) is some(row) { found.push(row) }
  }

  found
}

spec fn is_empty_row(line: Str) -> Bool {
  line.is_empty() or any split_cells(_, _, text) returned cells {
    text == line and every cell in cells { cell.is_blank() }
  }
}

fn column_keys(file: Str, line: Int, text: Str, required: [Str]) -> List<Text> {
  headings = split_cells(file, line, text).map(heading => Text(unicode.trim(heading)))

  // A row of any file has at least two figures. If it's on the header's line, one may have run into
  // the last heading, but the other stands alone.
  if headings.first_where(heading => is_figure(heading)) is some(figure) {
    advice = "put each row on its own line, or rename the column"
    fail Problem {
      file,
      line,
      message: "the heading \"{figure}\" looks like part of a row ({advice})",
    }
  }

  keys = headings.map(heading => column_key(heading))
  named = keys.filter(key => not key.is_empty())
  if Set.of(named).size < named.size { fail csv_problem(file, line, :duplicate_column) }
  if required.first_where(column => not keys.has(column_key(column))) is some(missing) {
    fail Problem { file, line, message: "the header has no column called {missing}" }
  }

  keys
}

// Headings match regardless of capitals, spaces, hyphens and underscores.
fn column_key(heading: Str) -> Text {
  parts =
    unicode.split_where(heading, c => c.is_space() or c is '-' | '\u{2010}' | '\u{2011}' | '_')
  unicode.name_key(parts.join(""))
}

// Returns none for an empty row, which a spreadsheet saves as a line of commas.
fn read_row(file: Str, line: Int, text: Str, keys: [Text]) -> Row? {
  if text.is_empty() { return none }
  given = split_cells(file, line, text)
  if given.size != keys.size { fail csv_problem(file, line, :wrong_cell_count) }
  if given.all(cell => cell.is_blank()) { return none }

  var cells = Map<Text, Text>()
  for at, key in keys { cells[key] = unicode.trim(given[at]) }
  Row { file, line, cells }
}

fn split_cells(file: Str, line: Int, text: Str) -> List<Text> {
  // A lone CR ends the line too, so no quote can hide it.
  (before_cr, after_cr) = text.cut('\r')
  var reader = csv.reader_with_blank_lines(before_cr, ',')
  _ = reader.next() catch csv.ParseError(e) { fail csv_problem(file, line, e.kind) }
  if after_cr is not none { fail csv_problem(file, line, :bare_cr) }
  reader.row
}

fn csv_problem(file: Str, line: Int, kind: csv.ErrorKind) -> Problem {
  Problem {
    file,
    line,
    message: if kind is :unclosed_quote { open_quote } else { "{kind.message()}" },
  }
}

pub fn Row.problem(self, message: Str) -> Problem { Problem { file: @file, line: @line, message } }

pub fn Row.wrong(self, column: Str, expected: Str) -> Problem {
  @problem("{column} must be {expected}, but is \"{@cell(column)}\"")
}

// An optional column that the file leaves out reads as blank.
pub fn Row.cell(self, column: Str) -> Str { @cells.get(column_key(column)) else "" }

pub fn Row.name(self, column: Str) -> Str {
  if @cell(column).is_empty() { fail @problem("{column} is blank") }
  @cell(column)
}
