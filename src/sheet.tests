import random
import ./samples { every_day, period }

fn only_row(text: Str) -> Row { rows("a.csv", text, [])[0] }

fn lighting_of(cells: Str) -> Lighting { only_row("lux,hours\n{cells}").lighting() }

test "a spreadsheet's byte-order mark, capitals, spaces and empty rows are accepted" {
  found = rows("a.csv", "\u{feff}Notes, ID \r\n,\r\n\"a, b\", T1 \r\n", ["id"])
  expect found.size == 1 and found[0].line == 3
  expect found[0].name("id") == "T1" and found[0].cell("title") == ""
}

test "a missing column or a short row is refused" {
  expect rows("a.csv", "", ["id"]) fails Problem { line: 1, .. }
  expect rows("a.csv", "name\n", ["id"]) fails Problem {
    message: "the header has no column called id",
    ..,
  }

  expect rows("a.csv", "id,lux\na,1\nb\n", ["id"]) fails Problem { line: 3, .. }
}

test "hours are the same every day, or given for each weekday" {
  expect lighting_of("50,7.5") == every_day(50, 7.5)
  expect lighting_of("50,0 8 8 8 8 24 6.25")
    == Lighting { lux: 50, hours: [0, 8, 8, 8, 8, 24, 6.25] }
}

test "lighting that isn't exact or possible is refused" {
  cells =
    each("50,", ",8", "-1,8", "50.5,8", "1000000001,8", "50,24.01", "50,-1", "50,7.333", "50,8 8")
  expect lighting_of(cells) fails Problem { file: "a.csv", line: 2, .. }
}

test "a budget can't be negative, and a span is at least a year" {
  row = only_row("good,negative,commas,zero\n5,-5,\"5,000\",0")
  expect row.lux_hours("good") == 5 and row.lux_hours("zero") == 0 and row.years("good") == 5
  expect row.lux_hours("negative") fails Problem { .. }
  expect row.lux_hours("commas") fails Problem { .. }
  expect row.years("zero") fails Problem { .. }
}

test "a period is two real dates, in order" {
  expect only_row("first_day,last_day\n2027-03-01,2027-03-01").period()
    == period("2027-03-01", "2027-03-01")
  cells =
    each("2027-03-02,2027-03-01", "2027-02-29,2027-03-01", "1/3/2027,2027-03-01", "2027-03-01,")
  expect only_row("first_day,last_day\n{cells}").period() fails Problem { line: 2, .. }
}

test "a budget with an exponent, as a spreadsheet may save it, has its exact value" {
  expect only_row("budget\n1.5E+05").lux_hours("budget") == 150_000
}

test "ditto marks are refused, and don't swallow the rows between them" {
  body =
    each("\",1,a\n\",2,b", "A,\",a\nB,\",b", "A,1,\"\nB,2,\"", "A,1,\" \r\nB,2,b\r\n\r\nC,3,\"\r\n")
  expect rows("a.csv", "id,lux,notes\nZ,9,z\n{body}", ["id"]) fails Problem { line: 3, .. }
}

test "a note may have commas and figures" {
  note = each("torn, faded, foxed", ", , ,", "Shown 1990, 1995, 2001")
  expect rows("a.csv", "id,lux,notes\nA,1,\"{note}\"\nB,2,b", ["id"]).size == 2
}

test "a line break in a cell or a heading is refused, on the line where its row begins" {
  cell =
    each("\"a", "\"", "\"1990, 1995") + each("\n", "\r", "\r\n") + each("b\"", "\"", "b\"c", "b")
  (text, line) = each(
    ("id,notes\n\nA,{cell}\nB,b", 3),
    ("id,notes\r\nA,a\r\n,{cell}", 3),
    ("id,notes\n{cell},a,b,c", 2),
    ("\nid,{cell}\nA,a", 2),
  )
  expect rows("a.csv", text, ["id"]) fails Problem { line, message: open_quote, .. }
}

test "a lone CR outside quotes is refused" {
  expect rows("a.csv", "id,notes\nA,a\rB,b", ["id"]) fails Problem {
    line: 2,
    message: "a CR isn't followed by an LF",
    ..,
  }
}

test "a heading that is just a figure is refused, on the header's own line" {
  figure =
    each("50", " 7.5 ", "-1", "1.005", "1.5E+05", "9".repeat(30), "2027-06-01", "0 8 8 8 8 8 6")
  expect rows("a.csv", "\nid,{figure}\nA,1", ["id"]) fails Problem { line: 2, .. }
}

test "a heading may have figures in it" {
  heading = each("#", "2026 survey", "2026-27", "1 2", "inf", "NaN", "E", ".", "")
  expect rows("a.csv", "id,{heading}\nA,1", ["id"]).size == 1
}

test "two headings can't match, unless they're blank" {
  expect rows("a.csv", "id,old notes,Old-Notes\nA,a,b", ["id"]) fails Problem { line: 1, .. }
  expect rows("a.csv", "id,,, ,-\nA,a,b,c,d", ["id"]).size == 1
}

test "a missing column is reported on the header's own line" {
  expect rows("a.csv", "\n\nname\n", ["id"]) fails Problem { line: 3, .. }
}

// Returns from one to four cells, which needn't be valid CSV. One of them is `id`.
fn scrawled_line(id: Str, id_column: Size, edit rng: random.Rng) -> Text {
  scraps: List<Text> = ["", " ", "a", "50", `"`, `""`, `"a`, `24"`, `"a, b"`, `"a""b"`]
  var cells = List.filled_by(id_column + 1 + rng.below(2), _ => scraps[rng.below(scraps.size)])
  cells[id_column] = id
  cells.join(",")
}

test "whatever its quotes, cells and line ends, each line is a row of its own or the file is refused" {
  var rng = random.new(1), accepted = 0
  for _ in 0..50_000 {
    id_column = rng.below(3)
    var text = scrawled_line("id", id_column, edit rng), written = List<Int>()
    for line in 2..3 + rng.below(3) {
      text.add(["\n", "\n", "\r\n", "\r"][rng.below(4)])
      text.add(scrawled_line("T{line}", id_column, edit rng))
      written.push(line)
    }

    found = rows("a.csv", text, ["id"]) catch Problem(_) { continue }
    expect found.map(row => row.line) == written
    accepted += 1
  }

  expect accepted > 500
}
