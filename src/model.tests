// Holds the schedules of random museums to the rules, by a slow model that works day by day. It has
// its own calendar and its own sums, and calls none of the program's.
import time { Date }
import ./calendar { Period }
import ./holdings { Case, CaseId, Museum, Object, ObjectId, Place, Record }
import ./light { Lighting, LuxHours, Stay }
import ./museums { Job, max_days, origin }
import ./planner { Settings }
import ./report
import ./samples { period }
import ./schedule { Entry, Obstacle, Schedule }
import ./usage

// An object's life, day by day: how many places it's in, and the light that it gets. It runs from
// `origin` through the horizon and the last of the object's records.
type Diary { places: List<Int>, light: List<Int> }

fn Diary.new(last: Int) -> Diary {
  Diary { places: List.filled(last + 1 - origin, 0), light: List.filled(last + 1 - origin, 0) }
}

fn Diary.add(edit self, days: Period, lighting: Lighting) {
  for day in days.first..=days.last {
    @places[day - origin] += 1
    @light[day - origin] += lighting.lux
      * lighting.hours[Date.from_day_number(day).weekday() - 1].units
  }
}

fn diary_on_file(object: Object, horizon: Period) -> Diary {
  ends = object.records.map(record => record.stay.days.last)
  var diary = Diary.new(max(horizon.last, ends.max() else origin))
  for record in object.records { diary.add(record.stay.days, record.stay.lighting) }
  diary
}

// Each span is a range of positions, which may run past the end of a diary.
fn all_spans(years: Int) -> List<(Int, Int)> {
  var spans = List<(Int, Int)>(), end = 0
  for start in 0..max_days {
    from = Date.from_day_number(origin + start)
    loop {
      date = Date.from_day_number(origin + end)
      if (date.year, date.month, date.day) >= (from.year + years, from.month, from.day) { break }
      end += 1
    }

    spans.push((start, end))
  }

  spans
}

const spans_by_years: List<List<(Int, Int)>> = List.filled_by(11, years => all_spans(years))

// Returns the light in the span that begins on each of the diary's days.
fn Diary.span_totals(self, years: Int) -> List<Int> {
  var totals: List<Int> = [0]
  for at, light in @light { totals.push(totals[at] + light) }
  spans_by_years[years][..@light.size].map(
    ((start, end)) => totals[min(end, @light.size)] - totals[start]
  )
}

// Says whether some span has more light than it had before, and more than the budget.
fn does_harm(object: Object, before: Diary, after: Diary) -> Bool {
  was = before.span_totals(object.years)
  for start, now in after.span_totals(object.years) {
    if now > max(was[start], object.budget.units) { return true }
  }

  false
}

// Returns the most light in any span that hasn't ended before the horizon.
fn Diary.peak(self, years: Int, horizon: Period) -> Int {
  var most = 0
  for start, total in @span_totals(years) {
    (_, end) = spans_by_years[years][start]
    if origin + end > horizon.first { most = max(most, total) }
  }

  most
}

fn check_object(museum: Museum, schedule: Schedule, id: ObjectId) -> Diary {
  object = museum.objects[id]
  on_file = diary_on_file(object, schedule.horizon)
  var diary = copy on_file
  for entry in schedule.entries {
    if entry.content != :planned(id) { continue }
    expect museum.cases[entry.case].suits.has(id)
    diary.add(entry.days, museum.cases[entry.case].lighting)
  }

  expect diary.places.all(places => places <= 1)
  expect not does_harm(object, on_file, diary)

  is_over = on_file.peak(object.years, schedule.horizon) > object.budget.units
  expect usage.overruns(object, schedule.horizon).is_empty() != is_over
  diary
}

fn booked_for(museum: Museum, case: CaseId, day: Int) -> ObjectId? {
  for id: ObjectId, object in museum.objects {
    if object.records.any(
      r => r.place == :case(case) and r.stay.days.first <= day <= r.stay.days.last
    ) {
      return id
    }
  }

  none
}

fn is_lit(museum: Museum, first: Int, last: Int) -> Bool {
  for day in first..=last {
    weekday = Date.from_day_number(day).weekday() - 1
    if museum.cases.any(case => case.lighting.lux > 0 and case.lighting.hours[weekday] > 0) {
      return true
    }
  }

  false
}

fn is_closed(museum: Museum, days: Period) -> Bool {
  is_lit(museum, origin, origin + 6) and not is_lit(museum, days.first, days.last)
}

// Splits a gap after each regular step that isn't all closed days, and wherever a display on file
// in a case begins or ends.
fn steps_of(museum: Museum, settings: Settings, gap: Period) -> List<Period> {
  var edges = Set<Int>()
  for object in museum.objects {
    for record in object.records {
      if record.place is :case(_) {
        edges.extend([record.stay.days.first, record.stay.days.last + 1])
      }
    }
  }

  var steps = List<Period>(), first = gap.first
  for last in gap.first..=gap.last {
    is_regular = (last + 1 - settings.horizon.first) % settings.step == 0
    regular = Period { first: last + 1 - settings.step, last }
    if last == gap.last or edges.has(last + 1) or (is_regular and not is_closed(museum, regular)) {
      steps.push(Period { first, last })
      first = last + 1
    }
  }

  steps
}

fn check_obstacle(
  museum: Museum,
  schedule: Schedule,
  obstacle: Obstacle,
  diary: Diary,
  step: Stay,
) {
  object = museum.objects[obstacle.object]
  match obstacle.reason {
    :away(record) => {
      expect object.records.has(record)
      expect record.stay.days.first <= step.days.last and step.days.first <= record.stay.days.last
    }
    :in_case(case) => expect schedule.entries.any(entry => {
      entry.case == case
        and entry.content == :planned(obstacle.object)
        and entry.days.first <= step.days.first
        and step.days.last <= entry.days.last
    })
    :no_light(_, shortfall) => {
      var with_step = copy diary
      with_step.add(step.days, step.lighting)
      expect does_harm(object, diary, with_step)

      start = max(shortfall.span.first - origin, 0)
      end = min(shortfall.span.last + 1 - origin, diary.light.size)
      expect shortfall.left.units == object.budget.units - diary.light[start..end].sum()
    }
  }
}

// In each open step of a gap, each suitable object has one obstacle, and it's true. Closed steps
// share the obstacle of the next open one, or else of the last.
fn check_gap(
  museum: Museum,
  schedule: Schedule,
  diaries: [Diary],
  case: Case,
  steps: [Period],
  obstacles: [Obstacle],
) {
  open_steps = steps.filter(days => not is_closed(museum, days))
  last_open = open_steps.last() else {
    expect obstacles.is_empty()
    return
  }

  for step in steps {
    days = open_steps.first_where(open => open.first >= step.first) else last_open
    for id in case.suits {
      found = obstacles.filter(
        o => o.object == id and o.days.first <= step.first and step.last <= o.days.last
      )
      expect found.size == 1
      expect found[0].days.first <= days.first and days.last <= found[0].days.last
      check_obstacle(museum, schedule, found[0], diaries[Int(id)], Stay {
        days,
        lighting: case.lighting,
      })
    }
  }
}

// A closed step is only empty if the objects that are planned on either side are elsewhere.
fn check_neighbors(entries: [Entry], diaries: [Diary], closed: Period) {
  for entry in entries {
    :planned(id) = entry.content else continue
    if entry.days.last + 1 == closed.first or closed.last + 1 == entry.days.first {
      expect diaries[Int(id)].places[closed.first - origin..closed.last + 1 - origin].has(1)
    }
  }
}

// Reads the first "DATE to DATE" in a line.
fn printed_period(line: Str) -> Period {
  (before, some(after)) = line.cut_text(" to ") else panic("the line has no dates")
  period(before.last_bytes(10), after.first_bytes(10))
}

// Checks the printed report as a conservator would. Each need is what the gap's case gives on the
// dates beside it, which are the days of the reason's first open step that lie in the span below.
fn check_printed_needs(museum: Museum, settings: Settings, schedule: Schedule) {
  text = report.render(museum, schedule)
  sections = text.split_text("\nGap in ").list()
  for at, gap in schedule.entries.filter(entry => entry.content is :gap(_)) {
    lines = sections[at + 1].lines()
    for number, line in lines {
      if not line.ends_with("not enough light left") { continue }
      need = lines[number + 1]
      days = printed_period(need)
      var diary = Diary.new(days.last)
      diary.add(days, museum.cases[gap.case].lighting)
      amount = LuxHours.units(diary.light.sum()).text().without_trailing_zeros().with_commas()
      expect need.contains("It needs {amount} lux-hours")

      span = printed_period(lines[number + 2])
      steps = steps_of(museum, settings, printed_period(line))
      step = steps.first_where(step => not is_closed(museum, step)) else panic("no open step")
      expect days.first == max(step.first, span.first) and days.last == min(step.last, span.last)
    }
  }
}

fn check_job(job: Job) {
  Job { museum, settings } = job
  horizon = settings.horizon
  schedule = planner.plan(museum, settings)

  var diaries = List<Diary>()
  for id: ObjectId, _ in museum.objects { diaries.push(check_object(museum, schedule, id)) }

  for case: CaseId, _ in museum.cases {
    for day in horizon.first..=horizon.last {
      found = schedule.entries.filter(e => e.case == case and e.days.first <= day <= e.days.last)
      expect found.size == 1
      on_file: ObjectId? = if found[0].content is :on_file(id) { id } else { none }
      expect on_file == booked_for(museum, case, day)
    }
  }

  for entry in schedule.entries {
    if entry.content is :planned(_) { expect not is_closed(museum, entry.days) }
    :gap(obstacles) = entry.content else continue
    steps = steps_of(museum, settings, entry.days)
    check_gap(museum, schedule, diaries, museum.cases[entry.case], steps, obstacles)
    for closed in steps.filter(days => is_closed(museum, days)) {
      check_neighbors(schedule.entries.filter(e => e.case == entry.case), diaries, closed)
    }
  }

  check_printed_needs(museum, settings, schedule)
}

test "schedules keep every rule, and their gaps are truly explained" {
  set_time_limit(120s)
  for seed in 0..300 { check_job(museums.with_short_spans(u64(seed))) }
}

test "the rules hold wherever closed days fall" {
  set_time_limit(120s)
  for seed in 0..1000 { check_job(museums.with_closed_days(u64(seed))) }
}

test "the rules hold over spans of 3 to 10 years" {
  set_time_limit(120s)
  for seed in 0..200 { check_job(museums.with_long_spans(u64(seed))) }
}
