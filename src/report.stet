// Words a schedule for a conservator.
import unicode
import ./holdings { CaseId, Museum, Object }
import ./light { Stay, amount_text }
import ./schedule { Entry, Schedule }

pub fn render(museum: Museum, schedule: Schedule) -> Text {
  [heading(museum, schedule), rotation(museum, schedule)].join("\n")
}

fn heading(museum: Museum, schedule: Schedule) -> Text {
  gaps = schedule.entries.filter(entry => entry.content is :gap)
  empty_days = gaps.sum(gap => gap.days.day_count())
  all_days = museum.cases.size * schedule.horizon.day_count()
  filled =
    "{(all_days - empty_days).with_commas()} of {all_days.with_commas()} case-days are filled"
  "Rotation schedule for {schedule.horizon}\n{filled}, with {gaps.size.with_noun("gap", "gaps")}.\n"
}

fn rotation(museum: Museum, schedule: Schedule) -> Text {
  var rows: List<List<Text>> = [["CASE", "DATES", "DAYS", "LUX-HOURS", "OBJECT"]]
  for case: CaseId, _ in museum.cases {
    if rows.size > 1 { rows.push([]) }
    for entry in schedule.entries_of(case) { rows.push(rotation_row(museum, entry)) }
  }

  unicode.format_table(rows, [:left, :left, :right, :right, :left])
}

fn rotation_row(museum: Museum, entry: Entry) -> List<Text> {
  case = museum.cases[entry.case]
  (light, holder) = match entry.content {
    :planned(object) => (
      amount_text(Stay { days: entry.days, lighting: case.lighting }.light()),
      label(museum.objects[object]),
    )
    :on_file(object) => (Text("on file"), label(museum.objects[object]))
    :gap => (Text(""), Text("** GAP **"))
  }

  [case.name, "{entry.days}", entry.days.day_count().with_commas(), light, holder]
}

fn label(object: Object) -> Text {
  if object.title.is_empty() { object.name } else { "{object.name} ({object.title})" }
}
