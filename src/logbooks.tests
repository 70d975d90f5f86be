// The slow model of the handling limits. It works day by day, and calls none of the program's code.
import ./calendar { Period }
import ./holdings { CaseId, Limits, Museum, ObjectId }
import ./museums { origin }
import ./schedule { Schedule }

pub type Spot = stored | elsewhere | on_file(CaseId) | planned(CaseId)

fn Spot.case(self) -> CaseId? {
  match self {
    :on_file(case) | :planned(case) => case
    :stored | :elsewhere => none
  }
}

// Where an object is on each day, from `origin` through the horizon and the last of its records.
pub data Logbook { limits: Limits, spots: List<Spot> }

pub fn Logbook.new(museum: Museum, schedule: Schedule, id: ObjectId) -> Logbook {
  object = museum.objects[id]
  ends = object.records.map(record => record.stay.days.last)
  last = max(schedule.horizon.last, ends.max() else origin)
  var logbook = Logbook {
    limits: object.limits,
    spots: List.filled(last + 1 - origin, Spot.stored),
  }

  for record in object.records {
    logbook.mark(
      record.stay.days,
      if record.place is :case(case) { :on_file(case) } else { :elsewhere },
    )
  }

  for entry in schedule.entries {
    if entry.content == :planned(id) { logbook.mark(entry.days, :planned(entry.case)) }
  }

  logbook
}

pub fn Logbook.mark(edit self, days: Period, spot: Spot) {
  for day in days.first..=days.last { @spots[day - origin] = spot }
}

pub fn Logbook.is_free(self, days: Period) -> Bool {
  @spots[days.first - origin..days.last + 1 - origin].all(spot => spot is :stored)
}

// A side without enough rest has the day of the nearest display or loan there.
pub type Fault = rest_after(Int) | rest_before(Int) | too_long | too_short

// Returns what's wrong with the display that has this planned day, in the order in which a gap
// blames limits: rest on the earlier side, rest on the later side, and then length.
pub fn Logbook.faults(self, day: Int) -> List<Fault> {
  case = @spots[day - origin].case()
  var start = day - origin, end = start + 1, found = List<Fault>()
  while start > 0 and @spots[start - 1].case() == case { start -= 1 }
  while end < @spots.size and @spots[end].case() == case { end += 1 }

  display = @spots[start..end]
  if display[0] is :planned(_)
      and @spots[..start].find_last_where(spot => spot is not :stored) is some(at)
      and @spots[at + 1..start].size < @limits.rest_days {
    found.push(:rest_after(origin + at))
  }

  if display[display.size - 1] is :planned(_)
      and @spots[end..].find_where(spot => spot is not :stored) is some(between)
      and between < @limits.rest_days {
    found.push(:rest_before(origin + end + between))
  }

  if @limits.max_days is some(most) and display.size > most { found.push(:too_long) }
  if display.all(spot => spot is :planned(_)) and display.size < @limits.min_days {
    found.push(:too_short)
  }

  found
}

pub fn Logbook.faults_if_added(self, days: Period, case: CaseId) -> List<Fault> {
  var added = copy self
  added.mark(days, :planned(case))
  added.faults(days.first)
}

// The object is free on these days, and could be added for them within its limits.
pub fn Logbook.allows(self, days: Period, case: CaseId) -> Bool {
  @is_free(days) and @faults_if_added(days, case).is_empty()
}
