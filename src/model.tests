// Holds the schedules of random museums to the rules, by a slow model that works day by day.
import ./calendar { Period }
import ./diaries { Diary, diary_on_file, does_harm, is_closed_for, steps_of }
import ./holdings { Case, CaseId, Limits, Museum, Object, ObjectId, Place, Record }
import ./light { Lighting, LuxHours, Stay }
import ./logbooks { Logbook }
import ./museums { Job, origin }
import ./planner { Settings }
import ./report
import ./samples { printed_period }
import ./schedule { Entry, Obstacle, Obstacles, Reason, Schedule }
import ./usage

fn check_object(museum: Museum, schedule: Schedule, id: ObjectId) -> Diary {
  object = museum.objects[id]
  on_file = diary_on_file(object, schedule.horizon)
  var diary = copy on_file
  for entry in schedule.entries {
    if entry.content != :planned(id) { continue }
    expect museum.cases[entry.case].suits.has(id)
    diary.add(entry.days, museum.cases[entry.case].lighting)
  }

  expect diary.places.all(places => places <= 1)
  expect not does_harm(object, on_file, diary)

  logbook = Logbook.new(museum, schedule, id)
  for entry in schedule.entries {
    if entry.content == :planned(id) { expect logbook.faults(entry.days.first) == [] }
  }

  is_over = on_file.peak(object.years, schedule.horizon) > object.budget.units
  expect usage.overruns(object, schedule.horizon).is_empty() != is_over
  diary
}

fn booked_for(museum: Museum, case: CaseId, day: Int) -> ObjectId? {
  for id: ObjectId, object in museum.objects {
    if object.records.any(
      r => r.place == :case(case) and r.stay.days.first <= day <= r.stay.days.last
    ) {
      return id
    }
  }

  none
}

fn check_obstacle(
  museum: Museum,
  schedule: Schedule,
  id: ObjectId,
  obstacle: Obstacle,
  diary: Diary,
  step: Stay,
) {
  object = museum.objects[id]
  match obstacle.reason {
    :away(record) => {
      expect object.records.has(record)
      expect record.stay.days.first <= step.days.last and step.days.first <= record.stay.days.last
    }
    :in_case(case) => expect schedule.entries.any(entry => {
      entry.case == case
        and entry.content == :planned(id)
        and entry.days.first <= step.days.first
        and step.days.last <= entry.days.last
    })
    :no_light(_, shortfall) => {
      var with_step = copy diary
      with_step.add(step.days, step.lighting)
      expect does_harm(object, diary, with_step)

      start = max(shortfall.span.first - origin, 0)
      end = min(shortfall.span.last + 1 - origin, diary.light.size)
      expect shortfall.left.units == object.budget.units - diary.light[start..end].sum()
    }
    // The other reasons come first. The limit itself is left to `check_limits`.
    :breaks(_) | :no_light_for_shortest => {
      expect diary.places[step.days.first - origin..step.days.last + 1 - origin].all(n => n == 0)
      expect can_afford(object, diary, step.days, step.lighting)
    }
  }
}

fn can_afford(object: Object, diary: Diary, days: Period, lighting: Lighting) -> Bool {
  var shown = copy diary
  shown.add(days, lighting)
  not does_harm(object, diary, shown)
}

// Tries every run of a gap's steps. None with an open day could be added, and wherever a limit is
// the reason, it's the right one.
fn check_limits(job: Job, schedule: Schedule, id: ObjectId, diary: Diary, gap: Entry) {
  museum = job.museum
  case = museum.cases[gap.case]
  steps = steps_of(museum, job.settings, gap.days)
  logbook = Logbook.new(museum, schedule, id)
  var allowed = List<Period>()
  for start, first in steps {
    for last in steps[start..] {
      run = Period { first: first.first, last: last.last }
      if is_closed_for(museum, case, run) or not logbook.allows(run, gap.case) { continue }
      expect not can_afford(museum.objects[id], diary, run, case.lighting)
      allowed.push(run)
    }
  }

  :gap(obstacles) = gap.content else panic("it's a gap")
  found = obstacles.get(id) else return
  for step in steps.filter(days => not is_closed_for(museum, case, days)) {
    obstacle = found.first_where(o => o.days.first <= step.first <= o.days.last)
      else panic("each step has an obstacle")
    if obstacle.reason is :away(_) | :in_case(_) | :no_light(_, _) { continue }
    has_room = allowed.any(run => run.first <= step.first and step.last <= run.last)
    expected: Reason = match logbook.faults_if_added(step, gap.case)[0] {
      :rest_after(day) => :breaks(:rest_after(day))
      :rest_before(day) => :breaks(:rest_before(day))
      :too_long => :breaks(:too_long)
      :too_short => if has_room { :no_light_for_shortest } else { :breaks(:too_short) }
    }

    expect obstacle.reason == expected
  }

  for at in 1..found.size {
    if found[at].reason is not :no_light(_, _) { expect found[at].reason != found[at - 1].reason }
  }
}

// In each open step of a gap, each suitable object has one obstacle, and it's true. Closed steps
// share the obstacle of the next open one, or else of the last.
fn check_gap(
  museum: Museum,
  schedule: Schedule,
  lives: [Diary],
  case: Case,
  steps: [Period],
  obstacles: Obstacles,
) {
  open_steps = steps.filter(days => not is_closed_for(museum, case, days))
  last_open = open_steps.last() else {
    expect obstacles.is_empty()
    return
  }

  for step in steps {
    days = open_steps.first_where(open => open.first >= step.first) else last_open
    for id in case.suits {
      of_object = obstacles.get(id) else panic("each suitable object has obstacles")
      found = of_object.filter(o => o.days.first <= step.first and step.last <= o.days.last)
      expect found.size == 1
      expect found[0].days.first <= days.first and days.last <= found[0].days.last
      check_obstacle(museum, schedule, id, found[0], lives[Int(id)], Stay {
        days,
        lighting: case.lighting,
      })
    }
  }
}

// However steps are joined, no open day is empty if a suitable object is free, and has the light,
// for as much of that day's regular step as the gap has. Objects with limits are judged by whole
// steps, in `check_limits`.
fn check_nothing_available(job: Job, lives: [Diary], case: Case, gap: Period) {
  Settings { horizon, step, .. } = job.settings
  for first in horizon.first..=gap.last by step {
    if first + step <= gap.first { continue }
    days = Period { first: max(first, gap.first), last: min(first + step - 1, gap.last) }
    if is_closed_for(job.museum, case, days) { continue }
    for id in case.suits {
      if job.museum.objects[id].limits != Limits {} { continue }
      diary = lives[Int(id)]
      if diary.places[days.first - origin..days.last + 1 - origin].has(1) { continue }
      var shown = copy diary
      shown.add(days, case.lighting)
      expect does_harm(job.museum.objects[id], diary, shown)
    }
  }
}

// A closed step is only empty if the objects that are planned on either side are elsewhere, or
// would break a limit.
fn check_neighbors(museum: Museum, schedule: Schedule, case: CaseId, closed: Period) {
  for entry in schedule.entries.filter(entry => entry.case == case) {
    :planned(id) = entry.content else continue
    if entry.days.last + 1 == closed.first or closed.last + 1 == entry.days.first {
      expect not Logbook.new(museum, schedule, id).allows(closed, case)
    }
  }
}

// No object could fill an open step of the gap by beginning sooner, with the planned display before
// the gap cut short but still within its limits. The case's highlight is never cut short.
fn check_changeover(job: Job, schedule: Schedule, lives: [Diary], earlier: Entry, gap: Entry) {
  :planned(holder) = earlier.content else return
  museum = job.museum
  case = museum.cases[gap.case]
  if case.highlight == holder { return }
  ends = steps_of(museum, job.settings, gap.days)
    .map(step => step.last)
    .filter(last => not is_closed_for(museum, case, Period { ..gap.days, last }))
  logbooks = case.suits.map(id => Logbook.new(museum, schedule, id))
  for step in steps_of(museum, job.settings, earlier.days) {
    var shortened = Logbook.new(museum, schedule, holder)
    shortened.mark(Period { ..earlier.days, first: step.first }, :stored)
    if step.first > earlier.days.first and shortened.faults(earlier.days.first) != [] { continue }
    for at, id in case.suits {
      for last in ends {
        run = Period { first: step.first, last }
        expect not logbooks[at].allows(run, gap.case)
          or not can_afford(museum.objects[id], lives[Int(id)], run, case.lighting)
      }
    }
  }
}

// Even with its planned days in other cases given back, a highlight couldn't have any more of its
// own: no run of steps with an open day, and no closed step beside one of its displays.
fn check_highlight(job: Job, schedule: Schedule, case: CaseId, id: ObjectId) {
  museum = job.museum
  details = museum.cases[case]
  own = schedule.entries.filter(entry => entry.case == case and entry.content == :planned(id))
  logbook = Logbook.new(museum, Schedule { ..schedule, entries: own }, id)
  var diary = diary_on_file(museum.objects[id], schedule.horizon)
  for entry in own { diary.add(entry.days, details.lighting) }

  steps = steps_of(museum, job.settings, schedule.horizon)
  for start, first in steps {
    for last in steps[start..] {
      run = Period { first: first.first, last: last.last }
      if booked_for(museum, case, last.first) is not none { break }
      if not logbook.is_free(run) { break }
      is_beside =
        own.any(entry => entry.days.last + 1 == run.first or run.last + 1 == entry.days.first)
      if is_closed_for(museum, details, run) and not is_beside { continue }
      if not can_afford(museum.objects[id], diary, run, details.lighting) { break }
      expect not logbook.allows(run, case)
    }
  }
}

// Checks the printed report as a conservator would. Each need is what the gap's case gives on the
// dates beside it, which are the days of the reason's first open step that lie in the span below.
fn check_printed_needs(museum: Museum, settings: Settings, schedule: Schedule) {
  text = report.render(museum, schedule)
  sections = text.split_text("\nGap in ").list()
  for at, gap in schedule.entries.filter(entry => entry.content is :gap(_)) {
    case = museum.cases[gap.case]
    lines = sections[at + 1].lines()
    for number, line in lines {
      if not line.ends_with("not enough light left") { continue }
      need = lines[number + 1]
      days = printed_period(need)
      var diary = Diary.new(days.last)
      diary.add(days, case.lighting)
      amount = LuxHours.units(diary.light.sum()).text().without_trailing_zeros().with_commas()
      expect need.contains("It needs {amount} lux-hours")

      span = printed_period(lines[number + 2])
      steps = steps_of(museum, settings, printed_period(line))
      step =
        steps.first_where(step => not is_closed_for(museum, case, step)) else panic("no open step")
      expect days.first == max(step.first, span.first) and days.last == min(step.last, span.last)
    }
  }
}

fn check_job(job: Job) {
  Job { museum, settings } = job
  horizon = settings.horizon
  schedule = planner.plan(museum, settings)

  var lives = List<Diary>()
  for id: ObjectId, _ in museum.objects { lives.push(check_object(museum, schedule, id)) }

  for case: CaseId, details in museum.cases {
    if details.highlight is some(id) { check_highlight(job, schedule, case, id) }
    for day in horizon.first..=horizon.last {
      found = schedule.entries.filter(e => e.case == case and e.days.first <= day <= e.days.last)
      expect found.size == 1
      on_file: ObjectId? = if found[0].content is :on_file(id) { id } else { none }
      expect on_file == booked_for(museum, case, day)
    }
  }

  for at, entry in schedule.entries {
    case = museum.cases[entry.case]
    if entry.content is :planned(_) { expect not is_closed_for(museum, case, entry.days) }
    :gap(obstacles) = entry.content else continue
    steps = steps_of(museum, settings, entry.days)
    check_gap(museum, schedule, lives, case, steps, obstacles)
    check_nothing_available(job, lives, case, entry.days)
    limited = case.suits.filter(id => museum.objects[id].limits != Limits {})
    for id in limited { check_limits(job, schedule, id, lives[Int(id)], entry) }
    if not limited.is_empty() and entry.days.first > horizon.first {
      check_changeover(job, schedule, lives, schedule.entries[at - 1], entry)
    }

    for closed in steps.filter(days => is_closed_for(museum, case, days)) {
      check_neighbors(museum, schedule, entry.case, closed)
    }
  }

  check_printed_needs(museum, settings, schedule)
}

test "schedules keep every rule, and their gaps are truly explained" {
  set_time_limit(120s)
  for seed in 0..300 { check_job(museums.with_short_spans(u64(seed))) }
}

test "the rules hold wherever closed days fall" {
  set_time_limit(120s)
  for seed in 0..1000 { check_job(museums.with_closed_days(u64(seed))) }
}

test "the rules hold when cases are dark on different days" {
  set_time_limit(120s)
  for seed in 0..1000 { check_job(museums.with_dark_cases(u64(seed))) }
}

test "the rules hold over spans of 3 to 10 years" {
  set_time_limit(120s)
  for seed in 0..200 { check_job(museums.with_long_spans(u64(seed))) }
}

test "schedules keep the handling limits, and leave no gap that a run of steps could fill" {
  set_time_limit(120s)
  for seed in 0..1500 { check_job(museums.with_limits(u64(seed))) }
}

test "the rules hold with highlights, which are only out of their cases when they have to be" {
  set_time_limit(120s)
  for seed in 0..2000 { check_job(museums.with_highlights(u64(seed))) }
}

fn days_in(job: Job, case: CaseId, id: ObjectId) -> List<Period> {
  planner.plan(job.museum, job.settings).entries
    .filter(entry => entry.case == case and entry.content == :planned(id))
    .map(entry => entry.days)
}

test "a highlight has the same days as if no other object or case wanted any, whatever --rotate is" {
  set_time_limit(120s)
  for seed in 0..1000 {
    job = museums.with_highlights(u64(seed))
    for case: CaseId, details in job.museum.cases {
      id = details.highlight else continue
      var alone = copy job
      for edit other in alone.museum.cases { other = Case { ..other, suits: [], highlight: none } }
      alone.museum.cases[case] = Case { ..details, suits: [id] }
      alone.settings.rotation = Int.max_value()
      expect days_in(job, case, id) == days_in(alone, case, id)
    }
  }
}
