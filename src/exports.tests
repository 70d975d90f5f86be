// Writes a museum's files as a person or a spreadsheet might, by none of the program's own code.
import random
import time { Date }
import ./holdings { Case, Limits, Museum, Object, Record }
import ./input { Files }
import ./light { Lighting }
import ./museums { Job }

// The first of `rows` is the header.
pub data Sheet { file: Text, rows: List<List<Text>> }

// Returns objects.csv, cases.csv, displays.csv and loans.csv. The records are in no order.
pub fn sheets(job: Job, edit rng: random.Rng) -> List<Sheet> {
  museum = job.museum
  objects = museum.objects.map(object => {
    cells([object.name, object.title, object.group, "{object.budget}", "{object.years}"])
      + limit_cells(object.limits)
  })

  cases = museum.cases.map(case => {
    highlight: Text = if case.highlight is some(id) {
      retyped(museum.objects[id].name, edit rng)
    } else {
      ""
    }

    cells([case.name])
      + lighting_cells(case.lighting)
      + [suits_cell(museum, case, edit rng), highlight]
  })

  var displays = List<List<Text>>(), loans = List<List<Text>>()
  for object in museum.objects {
    for record in object.records {
      row = record_cells(job, object, record, edit rng)
      if record.place is :loan(_) { loans.push(row) } else { displays.push(row) }
    }
  }

  rng.shuffle(edit displays)
  rng.shuffle(edit loans)
  [
    sheet(
      "objects.csv",
      "object title group budget span_years min_days max_days rest_days",
      objects,
    ),
    sheet("cases.csv", "case lux hours suits highlight", cases),
    sheet("displays.csv", "object case first_day last_day lux hours", displays),
    sheet("loans.csv", "object borrower first_day last_day lux hours", loans),
  ]
}

fn cells(texts: [Text]) -> List<Text> { copy texts }

fn sheet(file: Str, header: Str, rows: [List<Text>]) -> Sheet {
  Sheet { file, rows: [header.words().map(word => Text(word))] + rows }
}

fn limit_cells(limits: Limits) -> List<Text> {
  [
    if limits.min_days == 1 { "" } else { "{limits.min_days}" },
    if limits.max_days is some(days) { "{days}" } else { "" },
    if limits.rest_days == 0 { "" } else { "{limits.rest_days}" },
  ]
}

fn lighting_cells(lighting: Lighting) -> List<Text> {
  is_even = lighting.hours.all(hours => hours == lighting.hours[0])
  week = lighting.hours.map(hours => hours.text().without_trailing_zeros())
  ["{lighting.lux}", if is_even { week[0] } else { week.join(" ") }]
}

// A group that suits as a whole may be named in place of its objects, or beside them.
fn suits_cell(museum: Museum, case: Case, edit rng: random.Rng) -> Text {
  suited = case.suits.map(id => museum.objects[id])
  var names = List<Text>()
  for object in suited {
    is_whole = museum.objects.all(other => other.group != object.group or suited.has(other))
    name = if is_whole and rng.below(2) == 0 { object.group } else { object.name }
    names.push(retyped(name, edit rng))
  }

  names.join(";")
}

fn record_cells(job: Job, object: Object, record: Record, edit rng: random.Rng) -> List<Text> {
  days = record.stay.days
  is_outside = days.last < job.settings.horizon.first or days.first > job.settings.horizon.last
  place: Text = match record.place {
    :case(case) => retyped(job.museum.cases[case].name, edit rng)
    :other_display => if is_outside and rng.below(2) == 0 { "Old wing" } else { "" }
    :loan(borrower) => borrower
  }

  dates = [days.first, days.last].map(day => Text("{Date.from_day_number(day)}"))
  cells([retyped(object.name, edit rng), place]) + dates + lighting_cells(record.stay.lighting)
}

fn retyped(name: Str, edit rng: random.Rng) -> Text {
  match rng.below(3) {
    0 => name
    1 => name.upper_ascii()
    else => " {name.lower_ascii()}"
  }
}

// A heading may have any capitals, and spaces, hyphens or underscores anywhere.
fn respelled(heading: Str, edit rng: random.Rng) -> Text {
  joints: List<Text> = ["", "", "_", " ", "-", " - ", "__", "\u{a0}", "\u{2011}"]
  var typed = joints[rng.below(joints.size)]
  for letter in heading.chars {
    if letter != '_' {
      typed.add(["{letter}", "{letter}".upper_ascii()][rng.below(2)])
    }

    if letter == '_' or rng.below(8) == 0 { typed.add(joints[rng.below(joints.size)]) }
  }

  typed
}

pub fn files(given: [Sheet], edit rng: random.Rng) -> Files {
  texts = given.map(each_sheet => csv_text(each_sheet, edit rng))
  Files { objects: texts[0], cases: texts[1], displays: texts[2], loans: texts[3] }
}

// Each row takes one line. The columns are in any order, and have some of notes among them.
fn csv_text(given: Sheet, edit rng: random.Rng) -> Text {
  noted = with_notes(given, edit rng, ["", "# see file", "12, or 14"])
  var lines = List<Text>()
  for number, row in noted.rows {
    written = row.map(cell => if number == 0 { respelled(cell, edit rng) } else { cell })
    lines.push(written.map(cell => csv_cell(cell, edit rng)).join(","))
  }

  ending = ["\n", "\r\n"][rng.below(2)]
  "{["", "\u{feff}"][rng.below(2)]}{lines.join(ending)}{["", ending][rng.below(2)]}"
}

fn csv_cell(text: Str, edit rng: random.Rng) -> Text {
  if needs_quotes(text) or rng.below(4) == 0 {
    quoted(text)
  } else if rng.below(4) == 0 {
    " {text} "
  } else {
    text
  }
}

// Adds one to three columns, from "note 0" on, with any of these notes in each cell. Then it puts
// all the columns in any order.
pub fn with_notes(given: Sheet, edit rng: random.Rng, notes: [Str] = ["see file"]) -> Sheet {
  headings = List.filled_by(1 + rng.below(3), at => Text("note {at}"))
  var order = List.filled_by(given.rows[0].size + headings.size, at => at)
  rng.shuffle(edit order)

  var rows: List<List<Text>> = [given.rows[0] + headings]
  for row in given.rows[1..] {
    rows.push(row + headings.map(_ => Text(notes[rng.below(notes.size)])))
  }

  Sheet { ..given, rows: rows.map(row => order.map(at => row[at])) }
}

// In a cell, this stands for a quote that was typed straight into the file.
pub const stray_quote = "§"

// Writes the files as in a text editor, where only a cell that needs quotes has them.
pub fn typed_files(given: [Sheet]) -> Files {
  texts = given.map(each_sheet => {
    lines = each_sheet.rows.map(row => row.map(cell => typed_cell(cell)).join(","))
    lines.join("\n").replace(stray_quote, "\"")
  })

  Files { objects: texts[0], cases: texts[1], displays: texts[2], loans: texts[3] }
}

fn typed_cell(text: Str) -> Text {
  if needs_quotes(text) { quoted(text) } else { text }
}

fn needs_quotes(text: Str) -> Bool { text.has(',') or text.has('"') or text.has('\n') }

fn quoted(text: Str) -> Text { "\"{text.replace("\"", "\"\"")}\"" }
