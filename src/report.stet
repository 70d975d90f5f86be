// Words a schedule for a conservator.
import unicode
import ./calendar { Period, date }
import ./handling { Breach }
import ./holdings { CaseId, Limits, Museum, Object, ObjectId, Record }
import ./light { LuxHours, Stay, amount_text }
import ./schedule { Entry, Obstacle, Obstacles, Schedule }
import ./usage { SpanLight }

pub fn render(museum: Museum, schedule: Schedule) -> Text {
  var sections: List<Text> = [heading(museum, schedule)]
  for object in museum.objects {
    for overrun in usage.overruns(object, schedule.horizon) {
      sections.push(warning(museum, object, overrun))
    }
  }

  sections.extend([rotation(museum, schedule), budgets(museum, schedule)])
  for entry in schedule.entries {
    if entry.content is :gap(obstacles) { sections.push(gap(museum, entry, obstacles)) }
  }

  sections.join("\n")
}

fn heading(museum: Museum, schedule: Schedule) -> Text {
  gaps = schedule.entries.filter(entry => entry.content is :gap(_))
  empty_days = gaps.sum(entry => entry.days.day_count())
  all_days = museum.cases.size * schedule.horizon.day_count()
  filled =
    "{(all_days - empty_days).with_commas()} of {all_days.with_commas()} case-days are filled"
  "Rotation schedule for {schedule.horizon}\n{filled}, with {gaps.size.with_noun("gap", "gaps")}.\n"
}

fn warning(museum: Museum, object: Object, overrun: SpanLight) -> Text {
  excess = amount_text(overrun.total - object.budget)
  lead = "WARNING: {label(object)} is {excess} lux-hours over budget before anything is planned."
  paragraph([lead] + span_account(museum, object, overrun.span, overrun.total, "  "))
}

fn rotation(museum: Museum, schedule: Schedule) -> Text {
  var rows: List<List<Text>> = [["CASE", "DATES", "DAYS", "LUX-HOURS", "OBJECT"]]
  for case: CaseId, _ in museum.cases {
    if rows.size > 1 { rows.push([]) }
    for entry in schedule.entries_of(case) { rows.push(rotation_row(museum, entry)) }
  }

  unicode.format_table(rows, [:left, :left, :right, :right, :left])
}

fn rotation_row(museum: Museum, entry: Entry) -> List<Text> {
  case = museum.cases[entry.case]
  (light, holder) = match entry.content {
    :planned(object) => (
      amount_text(Stay { days: entry.days, lighting: case.lighting }.light()),
      label(museum.objects[object]),
    )
    :on_file(object) => (Text("on file"), label(museum.objects[object]))
    :gap(_) => (Text(""), Text("** GAP **"))
  }

  [case.name, "{entry.days}", entry.days.day_count().with_commas(), light, holder]
}

fn budgets(museum: Museum, schedule: Schedule) -> Text {
  var rows: List<List<Text>> = [["OBJECT", "BUDGET", "YEARS", "PLANNED", "PEAK", "IN THE SPAN"]]
  for id: ObjectId, object in museum.objects {
    planned = schedule.planned_stays(museum, id)
    peak = usage.fullest(object, planned, schedule.horizon)
    rows.push([
      object.name,
      amount_text(object.budget),
      "{object.years}",
      amount_text(planned.sum(stay => stay.light())),
      amount_text(peak?.total else 0),
      peak.map(fullest => "{fullest.span}") else "",
    ])
  }

  unicode.format_table(rows, [:left, :right, :right, :right, :right, :left])
}

fn gap(museum: Museum, entry: Entry, obstacles: Obstacles) -> Text {
  case = museum.cases[entry.case]
  var lines: List<Text> = ["Gap in {case.name}, {entry.days}"]
  if museum.is_closed(entry.days) {
    lines.push("  The museum is closed on these days.")
  } else if museum.is_closed_for(case, entry.days) {
    lines.push("  This case is dark on these days.")
  } else if obstacles.is_empty() {
    lines.push("  No object suits this case.")
  }

  for id, of_object in obstacles {
    object = museum.objects[id]
    lines.push("  {label(object)}")
    for obstacle in of_object { lines.append(obstacle_lines(museum, object, obstacle)) }
  }

  paragraph(lines)
}

fn obstacle_lines(museum: Museum, object: Object, obstacle: Obstacle) -> List<Text> {
  lead = "    {obstacle.days}:"
  match obstacle.reason {
    :away(record) => ["{lead} {describe(museum, record)}"]
    :in_case(other) => ["{lead} planned for {museum.cases[other].name}"]
    :no_light(days, shortfall) => {
      left = if shortfall.left > 0 { "only {amount_text(shortfall.left)}" } else { "none" }
      var lines: List<Text> = [
        "{lead} not enough light left",
        "      It needs {amount_text(shortfall.needed)} lux-hours for {days}, and has {left}.",
      ]
      lines.append(
        span_account(museum, object, shortfall.span, object.budget - shortfall.left, "      ")
      )
      lines
    }
    :breaks(breach) => ["{lead} {describe_breach(object.limits, breach)}"]
    :no_light_for_shortest => [
      "{lead} not enough light for its shortest display of {days_text(object.limits.min_days)}",
    ]
  }
}

fn describe_breach(limits: Limits, breach: Breach) -> Text {
  match breach {
    :rest_after(day) => "needs {days_text(limits.rest_days)} of rest after {date(day)}"
    :rest_before(day) => "needs {days_text(limits.rest_days)} of rest before {date(day)}"
    :too_long => {
      most = limits.max_days else panic("only a limit can be broken")
      "would exceed its longest display of {days_text(most)}"
    }
    :too_short => "no room for its shortest display of {days_text(limits.min_days)}"
  }
}

fn days_text(count: Int) -> Text { count.with_noun("day") }

// Says where the `total` light of one of an object's spans goes.
fn span_account(
  museum: Museum,
  object: Object,
  span: Period,
  total: LuxHours,
  indent: Str,
) -> List<Text> {
  var lines: List<Text> = [
    "{indent}The span {span} has {amount_text(total)} of a budget of {amount_text(object.budget)}.",
  ]
  var planned = total
  for record in object.records {
    light = record.stay.light_in(span)
    if light == 0 { continue }
    counted = record.stay.days.overlap(span) else panic("the record adds light to the span")
    counting: Text = if counted == record.stay.days { "" } else { " (counting {counted})" }
    lines.push("{indent}- {amount_text(light)} {describe(museum, record)}{counting}")
    planned -= light
  }

  if planned > 0 {
    lines.push("{indent}- {amount_text(planned)} planned in this schedule")
  }

  lines
}

fn describe(museum: Museum, record: Record) -> Text {
  match record.place {
    :case(case) => "on display in {museum.cases[case].name}, {record.stay.days}"
    :other_display => "on display, {record.stay.days}"
    :loan(borrower) => "on loan to {borrower}, {record.stay.days}"
  }
}

// Names come from the user's files, and a table makes their control characters harmless, such as a
// terminal's escape codes. So this is a table of one column.
fn paragraph(lines: [Text]) -> Text { unicode.format_table(lines.map(line => [line]), []) }

fn label(object: Object) -> Text {
  if object.title.is_empty() { object.name } else { "{object.name} ({object.title})" }
}
