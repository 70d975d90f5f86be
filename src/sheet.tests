import random

test "a spreadsheet's byte-order mark, capitals, spaces and empty rows are accepted" {
  found = rows("a.csv", "\u{feff}Notes, ID \r\n,\r\n\"a, b\", T1 \r\n", ["id"])
  expect found.size == 1 and found[0].line == 3
  expect found[0].name("id") == "T1" and found[0].cell("title") == ""
}

test "a missing column or a short row is refused" {
  expect rows("a.csv", "", ["id"]) fails Problem { line: 1, .. }
  expect rows("a.csv", "name\n", ["id"]) fails Problem {
    message: "the header has no column called id",
    ..,
  }

  expect rows("a.csv", "id,lux\na,1\nb\n", ["id"]) fails Problem { line: 3, .. }
}

test "ditto marks are refused, and don't swallow the rows between them" {
  body =
    each("\",1,a\n\",2,b", "A,\",a\nB,\",b", "A,1,\"\nB,2,\"", "A,1,\" \r\nB,2,b\r\n\r\nC,3,\"\r\n")
  expect rows("a.csv", "id,lux,notes\nZ,9,z\n{body}", ["id"]) fails Problem { line: 3, .. }
}

test "a note may have commas and figures" {
  note = each("torn, faded, foxed", ", , ,", "Shown 1990, 1995, 2001")
  expect rows("a.csv", "id,lux,notes\nA,1,\"{note}\"\nB,2,b", ["id"]).size == 2
}

test "a line break in a cell or a heading is refused, on the line where its row begins" {
  cell =
    each("\"a", "\"", "\"1990, 1995") + each("\n", "\r", "\r\n") + each("b\"", "\"", "b\"c", "b")
  (text, line) = each(
    ("id,notes\n\nA,{cell}\nB,b", 3),
    ("id,notes\r\nA,a\r\n,{cell}", 3),
    ("id,notes\n{cell},a,b,c", 2),
    ("\nid,{cell}\nA,a", 2),
  )
  expect rows("a.csv", text, ["id"]) fails Problem { line, message: open_quote, .. }
}

test "a lone CR outside quotes is refused" {
  expect rows("a.csv", "id,notes\nA,a\rB,b", ["id"]) fails Problem {
    line: 2,
    message: "a CR isn't followed by an LF",
    ..,
  }
}

test "a heading that is just a figure is refused, on the header's own line" {
  figure =
    each("50", " 7.5 ", "-1", "1.005", "1.5E+05", "9".repeat(30), "2027-06-01", "0 8 8 8 8 8 6")
  expect rows("a.csv", "\nid,{figure}\nA,1", ["id"]) fails Problem { line: 2, .. }
}

test "a heading may have figures in it" {
  heading = each("#", "2026 survey", "2026-27", "1 2", "inf", "NaN", "E", ".", "")
  expect rows("a.csv", "id,{heading}\nA,1", ["id"]).size == 1
}

test "two headings can't match, unless they're blank" {
  expect rows("a.csv", "id,old notes,Old-Notes\nA,a,b", ["id"]) fails Problem { line: 1, .. }
  expect rows("a.csv", "id,,, ,-\nA,a,b,c,d", ["id"]).size == 1
}

test "a missing column is reported on the header's own line" {
  expect rows("a.csv", "\n\nname\n", ["id"]) fails Problem { line: 3, .. }
}

// Returns from one to four cells, which needn't be valid CSV. One of them is `id`.
fn scrawled_line(id: Str, id_column: Size, edit rng: random.Rng) -> Text {
  scraps: List<Text> = ["", " ", "a", "50", `"`, `""`, `"a`, `24"`, `"a, b"`, `"a""b"`]
  var cells = List.filled_by(id_column + 1 + rng.below(2), _ => scraps[rng.below(scraps.size)])
  cells[id_column] = id
  cells.join(",")
}

test "whatever its quotes, cells and line ends, each line is a row of its own or the file is refused" {
  var rng = random.new(1), accepted = 0
  for _ in 0..50_000 {
    id_column = rng.below(3)
    var text = scrawled_line("id", id_column, edit rng), written = List<Int>()
    for line in 2..3 + rng.below(3) {
      text.add(["\n", "\n", "\r\n", "\r"][rng.below(4)])
      text.add(scrawled_line("T{line}", id_column, edit rng))
      written.push(line)
    }

    found = rows("a.csv", text, ["id"]) catch Problem(_) { continue }
    expect found.map(row => row.line) == written
    accepted += 1
  }

  expect accepted > 500
}
