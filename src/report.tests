// Reads the reports of random museums line by line, and works each figure out again by the model.
import time { Date }
import ./diaries { diary_on_file, is_closed, is_closed_for, is_whole_span, light_of }
import ./holdings { Case }
import ./museums { Job }
import ./planner
import ./samples { period, printed_period }

// A report, and how many of its lines have been read.
type Page { lines: List<Text>, done: Size = 0 }

fn Page.peek(self, ahead: Size = 0) -> Text { @lines.get(@done + ahead) else "the end" }

fn Page.expect_line(edit self, expected: Str) {
  expect @peek() == expected
  @done += 1
}

// Reads a row of a table, where two or more spaces end a cell.
fn Page.expect_row(edit self, expected: [Text]) {
  line = @peek()
  cells = line.split_text("  ").map(cell => Text(cell.trim())).filter(cell => cell != "")
  expect cells == expected
  @done += 1
}

fn figure(hundredths: Int) -> Text {
  whole = (hundredths / 100).with_commas()
  if hundredths % 100 == 0 { return whole }
  "{whole}.{(hundredths % 100).zero_pad(2).trim_suffix("0")}"
}

fn day_count(days: Int) -> Text {
  if days == 1 { "1 day" } else { "{days.with_commas()} days" }
}

fn dates(days: Period) -> Text {
  "{Date.from_day_number(days.first)} to {Date.from_day_number(days.last)}"
}

// Reads the first "DATE to DATE" in a line, which has to be a span of the object's.
fn span_in(line: Str, object: Object) -> Period {
  span = printed_period(line)
  expect is_whole_span(span, object.years)
  span
}

fn last_dates_in(line: Str) -> Period {
  words = line.trim_suffix(")").words().list()
  period(words[words.size - 3], words[words.size - 1])
}

fn full_name(object: Object) -> Text {
  object.name + if object.title == "" { "" } else { " ({object.title})" }
}

fn whereabouts(museum: Museum, record: Record) -> Text {
  place: Text = match record.place {
    :case(case) => "on display in {museum.cases[case].name}"
    :other_display => "on display"
    :loan(borrower) => "on loan to {borrower}"
  }

  "{place}, {dates(record.stay.days)}"
}

fn light_on_file(object: Object, span: Period) -> Int {
  object.records.sum(record => light_of(record.stay.days, record.stay.lighting, span))
}

fn light_planned(museum: Museum, schedule: Schedule, id: ObjectId, span: Period) -> Int {
  schedule.entries
    .filter(entry => entry.content == :planned(id))
    .sum(entry => light_of(entry.days, museum.cases[entry.case].lighting, span))
}

fn is_lit_in_any(stay: Stay, spans: [Period]) -> Bool {
  spans.any(span => light_of(stay.days, stay.lighting, span) > 0)
}

fn Page.expect_heading(edit self, schedule: Schedule) {
  var all = 0, filled = 0, gaps = 0
  for entry in schedule.entries {
    days = entry.days.last + 1 - entry.days.first
    all += days
    if entry.content is :gap(_) { gaps += 1 } else { filled += days }
  }

  counted = "{filled.with_commas()} of {all.with_commas()} case-days are filled"
  @expect_line("Rotation schedule for {dates(schedule.horizon)}")
  @expect_line("{counted}, with {gaps} {if gaps == 1 { "gap" } else { "gaps" }}.")
}

// The lines that say where a span's light went.
fn Page.expect_account(
  edit self,
  indent: Str,
  museum: Museum,
  object: Object,
  span: Period,
  planned: Int,
) {
  total = figure(light_on_file(object, span) + planned)
  budget = figure(object.budget.units)
  @expect_line("{indent}The span {dates(span)} has {total} of a budget of {budget}.")
  for record in object.records {
    light = light_of(record.stay.days, record.stay.lighting, span)
    if light == 0 { continue }
    named = last_dates_in(@peek())
    expect light_of(named, record.stay.lighting) == light

    days = record.stay.days
    expect named.first == max(days.first, span.first) and named.last == min(days.last, span.last)
    counting: Text = if named == days { "" } else { " (counting {dates(named)})" }
    @expect_line("{indent}- {figure(light)} {whereabouts(museum, record)}{counting}")
  }

  if planned > 0 {
    @expect_line("{indent}- {figure(planned)} planned in this schedule")
  }
}

// Each warning is true. Between them they have the object's worst span, and every loan that adds
// light to a span that is over budget.
fn Page.expect_warnings(edit self, museum: Museum, object: Object, horizon: Period) {
  var worst = 0, warned = List<Period>()
  lead = "WARNING: {full_name(object)} is"
  while @peek(1).starts_with(lead) {
    span = span_in(@peek(2), object)
    excess = light_on_file(object, span) - object.budget.units
    expect excess > 0 and span.last >= horizon.first
    @expect_line("")
    @expect_line("{lead} {figure(excess)} lux-hours over budget before anything is planned.")
    @expect_account("  ", museum, object, span, 0)
    worst = max(worst, excess)
    warned.push(span)
  }

  diary = diary_on_file(object, horizon)
  expect worst == max(diary.peak(object.years, horizon) - object.budget.units, 0)

  over = diary.spans_over(object, horizon)
  for record in object.records {
    if record.place is :loan(_) and is_lit_in_any(record.stay, over) {
      expect is_lit_in_any(record.stay, warned)
    }
  }
}

fn Page.expect_rotation(edit self, museum: Museum, schedule: Schedule) {
  @expect_line("")
  @expect_row(["CASE", "DATES", "DAYS", "LUX-HOURS", "OBJECT"])
  for at, entry in schedule.entries {
    if at > 0 and schedule.entries[at - 1].case != entry.case { @expect_line("") }
    case = museum.cases[entry.case]
    days = (entry.days.last + 1 - entry.days.first).with_commas()
    content: List<Text> = match entry.content {
      :planned(id) => [figure(light_of(entry.days, case.lighting)), full_name(museum.objects[id])]
      :on_file(id) => ["on file", full_name(museum.objects[id])]
      :gap(_) => ["** GAP **"]
    }

    @expect_row([case.name, dates(entry.days), days] + content)
  }
}

// PEAK is the most light in any span, and the span beside it has that much.
fn Page.expect_budgets(edit self, museum: Museum, schedule: Schedule) {
  @expect_line("")
  @expect_row(["OBJECT", "BUDGET", "YEARS", "PLANNED", "PEAK", "IN THE SPAN"])
  for id: ObjectId, object in museum.objects {
    var diary = diary_on_file(object, schedule.horizon)
    for entry in schedule.entries {
      if entry.content == :planned(id) { diary.add(entry.days, museum.cases[entry.case].lighting) }
    }

    peak = diary.peak(object.years, schedule.horizon)
    planned = light_planned(museum, schedule, id, schedule.horizon)
    var row: List<Text> = [
      object.name,
      figure(object.budget.units),
      "{object.years}",
      figure(planned),
      figure(peak),
    ]
    if peak > 0 {
      span = span_in(@peek(), object)
      expect span.last >= schedule.horizon.first
      expect light_on_file(object, span) + light_planned(museum, schedule, id, span) == peak
      row.push(dates(span))
    }

    @expect_row(row)
  }
}

fn Page.expect_gap(edit self, museum: Museum, schedule: Schedule, gap: Entry) {
  :gap(obstacles) = gap.content else return
  case = museum.cases[gap.case]
  @expect_line("")
  @expect_line("Gap in {case.name}, {dates(gap.days)}")
  if is_closed(museum, gap.days) { return @expect_line("  The museum is closed on these days.") }
  if is_closed_for(museum, case, gap.days) {
    return @expect_line("  This case is dark on these days.")
  }

  if case.suits.is_empty() { @expect_line("  No object suits this case.") }
  for id in case.suits {
    @expect_line("  {full_name(museum.objects[id])}")
    for obstacle in obstacles.get(id) else panic("each has an obstacle") {
      @expect_obstacle(museum, schedule, case, id, obstacle)
    }
  }
}

fn Page.expect_obstacle(
  edit self,
  museum: Museum,
  schedule: Schedule,
  case: Case,
  id: ObjectId,
  obstacle: Obstacle,
) {
  lead = "    {dates(obstacle.days)}:"
  limits = museum.objects[id].limits
  rest = "needs {day_count(limits.rest_days)} of rest"
  shortest = "its shortest display of {day_count(limits.min_days)}"
  match obstacle.reason {
    :away(record) => @expect_line("{lead} {whereabouts(museum, record)}")
    :in_case(other) => @expect_line("{lead} planned for {museum.cases[other].name}")
    :no_light(days, _) => {
      object = museum.objects[id]
      span = span_in(@peek(2), object)
      planned = light_planned(museum, schedule, id, span)
      left = object.budget.units - light_on_file(object, span) - planned
      needed = light_of(days, case.lighting)
      expect needed > max(left, 0)

      has: Text = if left > 0 { "only {figure(left)}" } else { "none" }
      @expect_line("{lead} not enough light left")
      @expect_line("      It needs {figure(needed)} lux-hours for {dates(days)}, and has {has}.")
      @expect_account("      ", museum, object, span, planned)
    }
    :breaks(:rest_after(day)) => @expect_line("{lead} {rest} after {Date.from_day_number(day)}")
    :breaks(:rest_before(day)) => @expect_line("{lead} {rest} before {Date.from_day_number(day)}")
    :breaks(:too_long) => {
      most = limits.max_days else panic("it has a longest display")
      @expect_line("{lead} would exceed its longest display of {day_count(most)}")
    }
    :breaks(:too_short) => @expect_line("{lead} no room for {shortest}")
    :no_light_for_shortest => @expect_line("{lead} not enough light for {shortest}")
  }
}

fn check_report(job: Job) {
  museum = job.museum
  schedule = planner.plan(museum, job.settings)
  text = render(museum, schedule)
  var page = Page { lines: text.lines().map(line => Text(line)) }
  page.expect_heading(schedule)
  for object in museum.objects { page.expect_warnings(museum, object, schedule.horizon) }
  page.expect_rotation(museum, schedule)
  page.expect_budgets(museum, schedule)
  for entry in schedule.entries { page.expect_gap(museum, schedule, entry) }
  expect page.done == page.lines.size
}

test "every line of a report is true, and none is missing" {
  set_time_limit(120s)
  for seed in 0..900 { check_report(museums.of_basic_kind(u64(seed))) }
}

test "every line is true when cases are dark on different days" {
  set_time_limit(120s)
  for seed in 0..300 { check_report(museums.with_dark_cases(u64(seed))) }
}

test "every line is true when objects have limits" {
  set_time_limit(120s)
  for seed in 0..300 { check_report(museums.with_limits(u64(seed))) }
}

test "every line is true when cases have highlights" {
  set_time_limit(120s)
  for seed in 0..300 { check_report(museums.with_highlights(u64(seed))) }
}

// Returns the report for a job once every name and title has a second part, after `separator`.
fn report_with_names_split_by(job: Job, separator: Str) -> Text {
  var museum = copy job.museum
  rest = "{separator}verso"
  for edit case in museum.cases { case.name += rest }
  for edit object in museum.objects {
    object.name += rest
    object.title = "Study{rest}"
    for edit record in object.records {
      if record.place is :loan(_) { record.place = :loan("Lyon{rest}") }
    }
  }

  render(museum, planner.plan(museum, job.settings))
}

test "each control character in any name prints as U+FFFD" {
  set_time_limit(120s)
  for seed in 0..30 {
    job = museums.of_basic_kind(u64(seed))
    expect report_with_names_split_by(job, "\t\u{b}\u{1b}")
      == report_with_names_split_by(job, "\u{fffd}\u{fffd}\u{fffd}")
  }
}
