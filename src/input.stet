// Turns the text of the user's files into a Museum, and refuses what is unclear or impossible.
import unicode
import ./holdings { Case, Museum, Object, ObjectId }
import ./sheet { Row }

pub const objects_file = "objects.csv"
pub const cases_file = "cases.csv"

// The text of each file.
pub data Files { objects: Text, cases: Text }

pub fn read(files: Files) -> Museum {
  object_rows = sheet.rows(objects_file, files.objects, ["object", "budget", "span_years"])
  case_rows = sheet.rows(cases_file, files.cases, ["case", "lux", "hours", "suits"])
  object_positions = positions_by_name(object_rows, "object")
  _ = positions_by_name(case_rows, "case")

  var museum = Museum { objects: object_rows.map(row => read_object(row)), cases: [] }
  groups = members_by_group(museum)
  for row in case_rows {
    suits = read_suits(row, museum, object_positions, groups)
    museum.cases.push(Case { name: row.name("case"), lighting: row.lighting(), suits })
  }

  museum
}

// Returns each row's position, by the `unicode.name_key` of its name, which has to be unique.
fn positions_by_name(rows: [Row], column: Str) -> Map<Text, Size> {
  var positions = Map<Text, Size>()
  for at, row in rows {
    name = row.name(column)
    key = unicode.name_key(name)
    if positions.get(key) is some(earlier) {
      fail row.problem("{column} \"{name}\" is already on line {rows[earlier].line}")
    }

    positions[key] = at
  }

  positions
}

fn read_object(row: Row) -> Object {
  Object {
    name: row.name("object"),
    title: row.cell("title"),
    group: row.cell("group"),
    budget: row.lux_hours("budget"),
    years: row.years("span_years"),
  }
}

fn members_by_group(museum: Museum) -> Map<Text, List<ObjectId>> {
  var groups = Map<Text, List<ObjectId>>()
  for id: ObjectId, object in museum.objects {
    groups.get_or_insert(unicode.name_key(object.group), []).push(id)
  }

  groups
}

// Reads a list of objects and groups, separated by semicolons.
fn read_suits(
  row: Row,
  museum: Museum,
  positions: Map<Text, Size>,
  groups: Map<Text, List<ObjectId>>,
) -> List<ObjectId> {
  var suits = Set<ObjectId>()
  for part in row.cell("suits").split(';') {
    name = unicode.trim(part)
    if name.is_empty() { continue }
    key = unicode.name_key(name)
    match (positions.get(key), groups.get(key)) {
      (some(at), none) => _ = suits.add(ObjectId.at(museum.objects, at))
      (none, some(members)) => suits.extend(members)
      (some(_), some(_)) => fail row.problem("\"{name}\" is both an object and a group")
      (none, none) => fail row.problem("{objects_file} has no object or group \"{name}\"")
    }
  }

  suits.keys()
}
