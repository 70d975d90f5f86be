// The check that every schedule passes before it is printed. It shares none of the planner's
// bookkeeping, so the planner can be changed freely. Each check is proved to imply its rule.
import ./calendar { Day, Period }
import ./exposure { Exposure }
import ./handling { Outing, keeps_limits }
import ./holdings { CaseId, Museum, Object, ObjectId, has_open_day_for }
import ./light { Stay, light_over }
import ./schedule { Entry, Schedule }

pub spec fn is_safe(museum: Museum, schedule: Schedule) -> Bool {
  (every entry in schedule.entries { is_well_placed(museum, entry) })
    and (every entry in schedule.entries { matches_records(museum, entry) })
    and (every entry in schedule.entries { is_open_if_planned(museum, entry) })
    and (every case: CaseId {
      if Int(case) < museum.cases.size {
        covers_once(schedule.entries.filter(entry => entry.case == case), schedule.horizon)
      }
    })
    and (every id: ObjectId {
      if Int(id) < museum.objects.size {
        keeps_budget(museum.objects[id], planned_stays(museum, schedule, id))
          and is_in_one_place(museum.objects[id], planned_stays(museum, schedule, id))
          and is_handled_well(museum.objects[id], schedule, id)
      }
    })
}

pub fn check(museum: Museum, schedule: Schedule) -> Bool {
  claim if result { is_safe(museum, schedule) }

  if not schedule.entries.all(entry => check_placing(museum, entry)) { return false }
  if not schedule.entries.all(entry => check_records(museum, entry)) { return false }
  if not schedule.entries.all(entry => check_open(museum, entry)) { return false }

  for case: CaseId, _ in museum.cases {
    if not check_cover(schedule.entries_of(case), schedule.horizon) { return false }
  }

  for id: ObjectId, object in museum.objects {
    planned = schedule.planned_stays(museum, id)
    if not check_budget(object, planned) or not check_one_place(object, planned) { return false }
    if not check_handling(object, schedule, id) { return false }
  }

  true
}

// The displays that the schedule adds for an object, each lit as its case is.
pub spec fn planned_stays(museum: Museum, schedule: Schedule, id: ObjectId) -> [Stay] {
  require every entry in schedule.entries { Int(entry.case) < museum.cases.size }
  claim result.size <= schedule.entries.size

  schedule.entries
    .filter(entry => entry.content == :planned(id))
    .map(entry => Stay { days: entry.days, lighting: museum.cases[entry.case].lighting })
}

// The object's displays and loans on file, and the displays that the schedule adds for it.
pub spec fn outings(object: Object, schedule: Schedule, id: ObjectId) -> [Outing] {
  object.records.map(record => handling.outing_of(record))
    + schedule.entries
      .filter(entry => entry.content == :planned(id))
      .map(entry => Outing { days: entry.days, case: entry.case, is_planned: true })
}

// An object is only planned for a case that it suits.
spec fn is_well_placed(museum: Museum, entry: Entry) -> Bool {
  Int(entry.case) < museum.cases.size
    and if entry.content is :planned(id) {
      Int(id) < museum.objects.size and museum.cases[entry.case].suits.has(id)
    }
}

fn check_placing(museum: Museum, entry: Entry) -> Bool {
  claim result == is_well_placed(museum, entry)

  if Int(entry.case) >= museum.cases.size { return false }
  :planned(id) = entry.content else return true
  Int(id) < museum.objects.size and museum.cases[entry.case].suits.has(id)
}

// On each of its days, an entry shows an object as on file just when a record puts that object in
// its case. So such a day is never planned for, shown as a gap, or shown with another object.
spec fn matches_records(museum: Museum, entry: Entry) -> Bool {
  every day in entry.days.first..entry.days.last + 1 {
    every id: ObjectId {
      (entry.content == :on_file(id)) == is_booked(museum, id, entry.case, day)
    }
  }
}

spec fn is_booked(museum: Museum, id: ObjectId, case: CaseId, day: Int) -> Bool {
  Int(id) < museum.objects.size and any record in museum.objects[id].records {
    record.place == :case(case) and record.stay.days.first <= day <= record.stay.days.last
  }
}

fn check_records(museum: Museum, entry: Entry) -> Bool {
  claim if result { matches_records(museum, entry) }

  for id: ObjectId, object in museum.objects {
    if has_case(object, entry.case, entry.days) and entry.content != :on_file(id) { return false }
  }

  :on_file(id) = entry.content else return true
  if Int(id) >= museum.objects.size { return false }
  for day in entry.days.first..entry.days.last + 1 {
    if not has_case(museum.objects[id], entry.case, Period { first: day, last: day }) {
      return false
    }
  }

  true
}

// Says whether a display on file puts the object in this case on any of these days.
fn has_case(object: Object, case: CaseId, days: Period) -> Bool {
  object.records.any(record => record.stay.days.overlaps(days) and record.place == :case(case))
}

// No object is planned for a case only for days that are closed for it.
spec fn is_open_if_planned(museum: Museum, entry: Entry) -> Bool {
  require Int(entry.case) < museum.cases.size

  if entry.content is :planned(_) {
    has_open_day_for(museum, museum.cases[entry.case], entry.days)
  }
}

fn check_open(museum: Museum, entry: Entry) -> Bool {
  proved require Int(entry.case) < museum.cases.size
  claim result == is_open_if_planned(museum, entry)

  entry.content is not :planned(_) or not museum.is_closed_for(museum.cases[entry.case], entry.days)
}

// Each day of the horizon has exactly one entry, and no other day has any.
spec fn covers_once(entries: [Entry], horizon: Period) -> Bool {
  every day: Int {
    entries.count(entry => entry.days.has(day)) == if horizon.has(day) { 1 } else { 0 }
  }
}

fn check_cover(entries: [Entry], horizon: Period) -> Bool {
  claim if result { covers_once(entries, horizon) }

  var next: Int = horizon.first
  for at, entry in entries {
    invariant next >= horizon.first
    invariant every day: Int {
      entries[..at].count(done => done.days.has(day))
        == if horizon.first <= day < next { 1 } else { 0 }
    }

    if entry.days.first != next { return false }
    next = entry.days.last + 1
  }

  next == horizon.last + 1
}

spec fn are_apart(a: Period, b: Period) -> Bool { a.last < b.first or b.last < a.first }

// No planned display shares a day with another, or with a display or a loan on file.
spec fn is_in_one_place(object: Object, planned: [Stay]) -> Bool {
  every at in 0..planned.size {
    (every earlier in 0..at { are_apart(planned[earlier].days, planned[at].days) })
      and (every record in object.records { are_apart(record.stay.days, planned[at].days) })
  }
}

fn check_one_place(object: Object, planned: [Stay]) -> Bool {
  claim result == is_in_one_place(object, planned)

  for at, stay in planned {
    if planned[..at].any(earlier => earlier.days.overlaps(stay.days)) { return false }
    if object.records.any(record => record.stay.days.overlaps(stay.days)) { return false }
  }

  true
}

// Each display with a planned day keeps the object's shortest display, longest display and rest.
spec fn is_handled_well(object: Object, schedule: Schedule, id: ObjectId) -> Bool {
  every entry in schedule.entries {
    if entry.content == :planned(id) {
      keeps_limits(object.limits, outings(object, schedule, id), entry.case, entry.days)
    }
  }
}

fn check_handling(object: Object, schedule: Schedule, id: ObjectId) -> Bool {
  claim result == is_handled_well(object, schedule, id)

  itinerary = schedule.itinerary(object, id)
  schedule.entries.all(entry => {
    entry.content != :planned(id) or itinerary.breach(entry.case, entry.days) is none
  })
}

// The budget holds in every span, whatever day it begins.
spec fn keeps_budget(object: Object, planned: [Stay]) -> Bool {
  every first: Day { keeps_budget_from(object, planned, first) }
}

// The planned displays either leave the span's total within the budget, or add no light to it. The
// second is for a span that the records alone put over budget.
spec fn keeps_budget_from(object: Object, planned: [Stay], first: Day) -> Bool {
  last = calendar.span_from(first, object.years).last
  on_file = light_over(object.records.map(record => record.stay), first, last)
  added = light_over(planned, first, last)
  on_file + added <= object.budget.units or added == 0
}

fn check_budget(object: Object, planned: [Stay]) -> Bool {
  claim if result { keeps_budget(object, planned) }

  on_file = Exposure.of(object.stays())
  added = Exposure.of(planned)
  earliest = if on_file.stays.is_empty() {
    added.days.first
  } else {
    min(on_file.days.first, added.days.first)
  }

  for first in earliest..added.days.last + 1 {
    invariant every done in earliest..first { keeps_budget_from(object, planned, done) }

    span = calendar.span_from(first, object.years)
    extra = added.light_in(span)
    if extra > 0 and on_file.light_in(span) + extra > object.budget { return false }
  }

  // The spans that the loop left out begin before all of the light, or after all that is planned.
  prove every first: Day { keeps_budget_from(object, planned, first) } by {
    last = calendar.span_from(first, object.years).last
    if first < earliest {
      calendar.later_spans_end_later(first, earliest, object.years)
      covering_last = calendar.span_from(earliest, object.years).last
      light.earlier_span_has_less(on_file.stays, first, last, earliest, covering_last)
      light.earlier_span_has_less(planned, first, last, earliest, covering_last)
    } else if first > added.days.last {
      light.no_stay_no_light(planned, first, last)
    }
  }

  true
}
