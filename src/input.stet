// Turns the text of the user's files into a Museum, and refuses what is unclear or impossible.
import unicode
import ./calendar { Period }
import ./holdings { Case, CaseId, Museum, Object, ObjectId, Place, Record }
import ./light { Stay }
import ./sheet { Row }

pub const objects_file = "objects.csv"
pub const cases_file = "cases.csv"
pub const displays_file = "displays.csv"
pub const loans_file = "loans.csv"

// The text of each file.
pub data Files { objects: Text, cases: Text, displays: Text, loans: Text }

// A record, with the row that it came from.
type Listing { row: Row, object: ObjectId, record: Record }

// `horizon` is the period to be planned.
pub fn read(files: Files, horizon: Period) -> Museum {
  object_rows = sheet.rows(objects_file, files.objects, ["object", "budget", "span_years"])
  case_rows = sheet.rows(cases_file, files.cases, ["case", "lux", "hours", "suits"])
  object_positions = positions_by_name(object_rows, "object")
  case_positions = positions_by_name(case_rows, "case")

  var museum = Museum { objects: object_rows.map(row => read_object(row)), cases: [] }
  groups = members_by_group(museum)
  for row in case_rows {
    suits = read_suits(row, museum, object_positions, groups)
    museum.cases.push(Case { name: row.name("case"), lighting: row.lighting(), suits })
  }

  var listings = List<Listing>()
  for row in record_rows(displays_file, files.displays, "case") {
    place = read_display_place(row, museum, case_positions, horizon)
    listings.push(read_listing(row, place, museum, object_positions))
  }

  for row in record_rows(loans_file, files.loans, "borrower") {
    listings.push(read_listing(row, :loan(row.name("borrower")), museum, object_positions))
  }

  listings.sort_by(listing => listing.record.stay.days.first)
  refuse_clashes(listings, horizon)
  for listing in listings { museum.objects[listing.object].records.push(listing.record) }

  museum
}

// Returns each row's position, by the `unicode.name_key` of its name, which has to be unique.
fn positions_by_name(rows: [Row], column: Str) -> Map<Text, Size> {
  var positions = Map<Text, Size>()
  for at, row in rows {
    name = row.name(column)
    key = unicode.name_key(name)
    if positions.get(key) is some(earlier) {
      fail row.problem("{column} \"{name}\" is already on line {rows[earlier].line}")
    }

    positions[key] = at
  }

  positions
}

fn read_object(row: Row) -> Object {
  Object {
    name: row.name("object"),
    title: row.cell("title"),
    group: row.cell("group"),
    budget: row.lux_hours("budget"),
    years: row.years("span_years"),
  }
}

fn members_by_group(museum: Museum) -> Map<Text, List<ObjectId>> {
  var groups = Map<Text, List<ObjectId>>()
  for id: ObjectId, object in museum.objects {
    groups.get_or_insert(unicode.name_key(object.group), []).push(id)
  }

  groups
}

// Reads a list of objects and groups, separated by semicolons.
fn read_suits(
  row: Row,
  museum: Museum,
  positions: Map<Text, Size>,
  groups: Map<Text, List<ObjectId>>,
) -> List<ObjectId> {
  var suits = Set<ObjectId>()
  for part in row.cell("suits").split(';') {
    name = unicode.trim(part)
    if name.is_empty() { continue }
    key = unicode.name_key(name)
    if positions.get(key) is some(at) {
      if groups.has(key) { fail row.problem("\"{name}\" is both an object and a group") }
      suits.add(ObjectId.at(museum.objects, at))
    } else {
      members =
        groups.get(key) else fail row.problem("{objects_file} has no object or group \"{name}\"")
      suits.extend(members)
    }
  }

  suits.keys()
}

fn record_rows(file: Str, text: Str, place_column: Str) -> List<Row> {
  sheet.rows(file, text, ["object", place_column, "first_day", "last_day", "lux", "hours"])
}

fn read_listing(row: Row, place: Place, museum: Museum, positions: Map<Text, Size>) -> Listing {
  name = row.name("object")
  at = positions.get(unicode.name_key(name))
    else fail row.problem("{objects_file} has no object \"{name}\"")
  stay = Stay { days: row.period(), lighting: row.lighting() }
  Listing { row, object: ObjectId.at(museum.objects, at), record: Record { place, stay } }
}

// An old display may name a case that is long gone. But during the plan, an unknown name is likely
// to be a misspelling, which would leave the real case looking free.
fn read_display_place(
  row: Row,
  museum: Museum,
  positions: Map<Text, Size>,
  horizon: Period,
) -> Place {
  name = row.cell("case")
  if positions.get(unicode.name_key(name)) is some(at) { return :case(CaseId.at(museum.cases, at)) }
  if not name.is_empty() and row.period().overlaps(horizon) {
    fail row.problem(
      "{cases_file} has no case \"{name}\" (leave it blank for a display that is somewhere else)"
    )
  }

  :other_display
}

// Refuses an object that is in two places, and a case that holds two objects during the plan. The
// listings are in order of their first days, so each only has to be compared with the latest.
fn refuse_clashes(listings: [Listing], horizon: Period) {
  var latest_of_object = Map<ObjectId, Size>(), latest_in_case = Map<CaseId, Size>()
  for at, listing in listings {
    if latest_of_object.get(listing.object) is some(earlier) {
      refuse_overlap(listings[earlier], listing, "object", "is in two places")
    }

    latest_of_object[listing.object] = at
    :case(case) = listing.record.place else continue
    if not listing.record.stay.days.overlaps(horizon) { continue }
    if latest_in_case.get(case) is some(earlier) {
      refuse_overlap(listings[earlier], listing, "case", "holds two objects")
    }

    latest_in_case[case] = at
  }
}

fn refuse_overlap(earlier: Listing, later: Listing, column: Str, fault: Str) {
  days = earlier.record.stay.days.overlap(later.record.stay.days) else return
  other = "{earlier.row.file}, line {earlier.row.line}"
  fail later.row.problem("\"{later.row.cell(column)}\" {fault} from {days} (see {other})")
}
