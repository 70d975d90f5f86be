// Turns the text of the user's files into a Museum, and refuses what is unclear or impossible.
import unicode
import ./calendar { Period }
import ./columns
import ./holdings { Case, CaseId, Museum, Object, ObjectId, Place, Record }
import ./light { LuxHours }
import ./sheet { Row }

pub const objects_file = "objects.csv"
pub const cases_file = "cases.csv"
pub const displays_file = "displays.csv"
pub const loans_file = "loans.csv"

// The text of each file.
pub data Files { objects: Text, cases: Text, displays: Text, loans: Text }

// A record, with the row that it came from.
type Listing { row: Row, object: ObjectId, record: Record }

// `horizon` is the period to be planned.
pub fn read(files: Files, horizon: Period) -> Museum {
  // Each object has its row's budget and limits, and each case its row's light and highlight.
  claim if succeeds {
    any sheet.rows(_, text, _) returned rows {
      text == files.objects and are_objects_listed(rows, result.objects)
    }
  }

  claim if succeeds {
    any sheet.rows(_, text, _) returned rows {
      text == files.cases and are_cases_listed(rows, result.cases, result.objects)
    }
  }

  // No row of displays or loans is dropped, misread or given to another object.
  claim if succeeds {
    any record_rows(_, text, _) returned rows {
      text == files.displays and are_counted(rows, result.objects)
    }
  }

  claim if succeeds {
    any record_rows(_, text, _) returned rows {
      text == files.loans and are_counted(rows, result.objects)
    }
  }

  object_rows = sheet.rows(objects_file, files.objects, ["object", "budget", "span_years"])
  case_rows = sheet.rows(cases_file, files.cases, ["case", "lux", "hours", "suits"])
  object_positions = positions_by_name(object_rows, "object")
  case_positions = positions_by_name(case_rows, "case")

  var museum = Museum { objects: read_objects(object_rows), cases: [] }
  museum.cases = read_cases(case_rows, museum, object_positions)

  displays = record_rows(displays_file, files.displays, "case")
  loans = record_rows(loans_file, files.loans, "borrower")
  listings = read_listings(displays, loans, museum, object_positions, case_positions, horizon)
  refuse_clashes(listings, horizon)
  add_records(edit museum, listings)
  museum
}

// There is one object for each row, with that row's name, budget, span and limits.
spec fn are_objects_listed(rows: [Row], objects: [Object]) -> Bool {
  objects.size == rows.size and every at, object in objects {
    object.name == rows[at].cell("object")
      and LuxHours.read(rows[at].cell("budget")) == object.budget
      and rows[at].cell("span_years").to_int() == object.years
      and columns.gives_limits(rows[at], object.limits)
  }
}

// There is one case for each row, with that row's name, lux, hours and highlight.
spec fn are_cases_listed(rows: [Row], cases: [Case], objects: [Object]) -> Bool {
  cases.size == rows.size and every at, case in cases {
    case.name == rows[at].cell("case")
      and columns.gives_lighting(rows[at], case.lighting)
      and names_highlight(rows[at], case.highlight, objects)
  }
}

spec fn names_highlight(row: Row, highlight: ObjectId?, objects: [Object]) -> Bool {
  match highlight {
    some(id) => Int(id) < objects.size
      and unicode.name_key(row.cell("highlight")) == unicode.name_key(objects[Int(id)].name)
    none => row.cell("highlight").is_empty()
  }
}

// The object that each row names has a record with that row's dates, lux and hours.
spec fn are_counted(rows: [Row], objects: [Object]) -> Bool {
  every row in rows {
    any object in objects {
      names(row, object) and any record in object.records { columns.gives_stay(row, record.stay) }
    }
  }
}

spec fn names(row: Row, object: Object) -> Bool {
  unicode.name_key(row.cell("object")) == unicode.name_key(object.name)
}

spec fn finds_by_name(positions: Map<Text, Size>, objects: [Object]) -> Bool {
  every key, at in positions {
    at < objects.size and unicode.name_key(objects[at].name) == key
  }
}

spec fn Listing.is_for(self, row: Row, objects: [Object]) -> Bool {
  Int(@object) < objects.size
    and names(row, objects[Int(@object)])
    and columns.gives_stay(row, @record.stay)
}

// Returns a listing for each row, in order of their first days.
fn read_listings(
  displays: [Row],
  loans: [Row],
  museum: Museum,
  object_positions: Map<Text, Size>,
  case_positions: Map<Text, Size>,
  horizon: Period,
) -> List<Listing> {
  proved require finds_by_name(object_positions, museum.objects)
  claim if succeeds {
    every row in displays + loans {
      any listing in result { listing.is_for(row, museum.objects) }
    }
  }

  var listings = List<Listing>()
  for at, row in displays {
    invariant listings.size == at

    // Each display that is done has its listing, at its own position.
    invariant every done in 0..at { listings[done].is_for(displays[done], museum.objects) }

    place = read_display_place(row, museum, case_positions, horizon)
    listings.push(read_listing(row, place, museum, object_positions))
  }

  for at, row in loans {
    // The loans' listings follow, one for each row.
    invariant listings.size == displays.size + at

    listings.push(read_listing(row, :loan(row.name("borrower")), museum, object_positions))
  }

  listings.sort_by(listing => listing.record.stay.days.first)
  listings
}

fn add_records(edit museum: Museum, listings: [Listing]) {
  claim museum.objects.size == (old museum.objects).size
  claim every at, object in museum.objects { object.name == (old museum.objects)[at].name }
  claim every listing in listings {
    Int(listing.object) < museum.objects.size
      and museum.objects[listing.object].records.has(listing.record)
  }

  for listing in listings { museum.objects[listing.object].records.push(listing.record) }
}

// Returns each row's position, by the `unicode.name_key` of its name, which has to be unique.
fn positions_by_name(rows: [Row], column: Str) -> Map<Text, Size> {
  claim if succeeds {
    every key, at in result {
      at < rows.size and unicode.name_key(rows[at].cell(column)) == key
    }
  }

  var positions = Map<Text, Size>()
  for at, row in rows {
    name = row.name(column)
    key = unicode.name_key(name)
    if positions.get(key) is some(earlier) {
      fail row.problem("{column} \"{name}\" is already on line {rows[earlier].line}")
    }

    positions[key] = at
  }

  positions
}

fn read_objects(rows: [Row]) -> List<Object> {
  claim if succeeds { are_objects_listed(rows, result) }

  var objects = List<Object>()
  for row in rows {
    objects.push(Object {
      name: row.name("object"),
      title: row.cell("title"),
      group: row.cell("group"),
      budget: columns.read_budget(row, "budget"),
      years: columns.read_years(row, "span_years"),
      limits: columns.read_limits(row),
    })
  }

  objects
}

// Only the museum's objects are used, since it has no cases yet.
fn read_cases(rows: [Row], museum: Museum, positions: Map<Text, Size>) -> List<Case> {
  proved require finds_by_name(positions, museum.objects)
  claim if succeeds { are_cases_listed(rows, result, museum.objects) }

  groups = members_by_group(museum)
  var cases = List<Case>()
  for at, row in rows {
    invariant are_cases_listed(rows[..at], cases, museum.objects)

    suits = read_suits(row, museum, positions, groups)
    highlight = read_highlight(row, suits, museum, positions, cases)
    cases.push(Case {
      name: row.name("case"),
      lighting: columns.read_lighting(row),
      suits,
      highlight,
    })
  }

  cases
}

fn members_by_group(museum: Museum) -> Map<Text, List<ObjectId>> {
  var groups = Map<Text, List<ObjectId>>()
  for id: ObjectId, object in museum.objects {
    groups.get_or_insert(unicode.name_key(object.group), []).push(id)
  }

  groups
}

// Reads a list of objects and groups, separated by semicolons.
fn read_suits(
  row: Row,
  museum: Museum,
  positions: Map<Text, Size>,
  groups: Map<Text, List<ObjectId>>,
) -> List<ObjectId> {
  var suits = Set<ObjectId>()
  for part in row.cell("suits").split(';') {
    name = unicode.trim(part)
    if name.is_empty() { continue }
    key = unicode.name_key(name)
    if positions.get(key) is some(at) {
      if groups.has(key) { fail row.problem("\"{name}\" is both an object and a group") }
      suits.add(ObjectId.at(museum.objects, at))
    } else {
      members =
        groups.get(key) else fail row.problem("{objects_file} has no object or group \"{name}\"")
      suits.extend(members)
    }
  }

  suits.keys()
}

fn read_highlight(
  row: Row,
  suits: [ObjectId],
  museum: Museum,
  positions: Map<Text, Size>,
  earlier_cases: [Case],
) -> ObjectId? {
  proved require finds_by_name(positions, museum.objects)
  claim if succeeds { names_highlight(row, result, museum.objects) }

  name = row.cell("highlight")
  if name.is_empty() { return none }
  at = positions.get(unicode.name_key(name))
    else fail row.problem("highlight \"{name}\" isn't an object in {objects_file}")
  object = ObjectId.at(museum.objects, at)
  if not suits.has(object) {
    fail row.problem("highlight \"{name}\" doesn't suit this case")
  }

  if earlier_cases.first_where(case => case.highlight == object) is some(earlier) {
    fail row.problem("highlight \"{name}\" is already the highlight of \"{earlier.name}\"")
  }

  object
}

fn record_rows(file: Str, text: Str, place_column: Str) -> List<Row> {
  sheet.rows(file, text, ["object", place_column, "first_day", "last_day", "lux", "hours"])
}

fn read_listing(row: Row, place: Place, museum: Museum, positions: Map<Text, Size>) -> Listing {
  proved require finds_by_name(positions, museum.objects)
  claim if succeeds { result.is_for(row, museum.objects) }

  name = row.name("object")
  at = positions.get(unicode.name_key(name))
    else fail row.problem("{objects_file} has no object \"{name}\"")
  record = Record { place, stay: columns.read_stay(row) }
  Listing { row, object: ObjectId.at(museum.objects, at), record }
}

// An old display may name a case that is long gone. But during the plan, an unknown name is likely
// to be a misspelling, which would leave the real case looking free.
fn read_display_place(
  row: Row,
  museum: Museum,
  positions: Map<Text, Size>,
  horizon: Period,
) -> Place {
  name = row.cell("case")
  if positions.get(unicode.name_key(name)) is some(at) { return :case(CaseId.at(museum.cases, at)) }
  if not name.is_empty() and columns.read_period(row).overlaps(horizon) {
    fail row.problem(
      "{cases_file} has no case \"{name}\" (leave it blank for a display that is somewhere else)"
    )
  }

  :other_display
}

// Refuses an object that is in two places, and a case that holds two objects during the plan. The
// listings are in order of their first days, so each only has to be compared with the latest.
fn refuse_clashes(listings: [Listing], horizon: Period) {
  var latest_of_object = Map<ObjectId, Size>(), latest_in_case = Map<CaseId, Size>()
  for at, listing in listings {
    if latest_of_object.get(listing.object) is some(earlier) {
      refuse_overlap(listings[earlier], listing, "object", "is in two places")
    }

    latest_of_object[listing.object] = at
    :case(case) = listing.record.place else continue
    if not listing.record.stay.days.overlaps(horizon) { continue }
    if latest_in_case.get(case) is some(earlier) {
      refuse_overlap(listings[earlier], listing, "case", "holds two objects")
    }

    latest_in_case[case] = at
  }
}

fn refuse_overlap(earlier: Listing, later: Listing, column: Str, fault: Str) {
  days = earlier.record.stay.days.overlap(later.record.stay.days) else return
  other = "{earlier.row.file}, line {earlier.row.line}"
  fail later.row.problem("\"{later.row.cell(column)}\" {fault} from {days} (see {other})")
}
