// Judges days in a case against an object's shortest display, longest display and rest.
import ./calendar { Day, Period, first_day_ever, last_day_ever }
import ./holdings { CaseId, Limits, Object, Record }
import ./steps { are_in_order, days_of }

// Days on which an object is out of storage. A loan, or a display elsewhere, has no case.
pub data Outing { days: Period, case: CaseId?, is_planned: Bool }

// An object's limits, and its outings in any order.
pub data Itinerary { limits: Limits, outings: List<Outing> }

pub type Breach =
  | rest_after(Day)   // the last day of the nearest earlier outing
  | rest_before(Day)  // the first day of the nearest later one
  | too_long
  | too_short

// Starts with the displays and loans that are on file.
pub fn Itinerary.of(object: Object) -> Itinerary {
  Itinerary { limits: object.limits, outings: object.records.map(record => outing_of(record)) }
}

pub fn outing_of(record: Record) -> Outing {
  claim result.days == record.stay.days and not result.is_planned
  claim every case: CaseId { (result.case == case) == (record.place == :case(case)) }

  case: CaseId? = if record.place is :case(id) { id } else { none }
  Outing { days: record.stay.days, case, is_planned: false }
}

// Plans the object for this case on these days, or else for none, in place of what was planned.
// Planned days that follow each other in a case stay one outing.
pub fn Itinerary.plan(edit self, days: Period, case: CaseId?) {
  var joined = days
  while @outings.find_where(outing => outing.is_changed_by(days, case)) is some(at) {
    was = @outings.swap_remove(at)
    if was.case == case {
      joined = Period {
        first: min(joined.first, was.days.first),
        last: max(joined.last, was.days.last),
      }

      continue
    }

    if was.days.first < days.first {
      @outings.push(Outing { ..was, days: Period { ..was.days, last: days.first - 1 } })
    }

    if was.days.last > days.last {
      @outings.push(Outing { ..was, days: Period { ..was.days, first: days.last + 1 } })
    }
  }

  if case is not none {
    @outings.push(Outing { days: joined, case, is_planned: true })
  }
}

fn Outing.is_changed_by(self, days: Period, case: CaseId?) -> Bool {
  @is_planned and (@days.overlaps(days) or (@case == case and @days.meets(days)))
}

// Says whether the planned outings on these days, and just beside them, keep the limits.
pub fn Itinerary.keeps_limits_at(self, days: Period) -> Bool {
  @outings.all(outing => {
    if not outing.is_planned or not outing.days.meets(days) { return true }
    @breach(outing.case else panic("a planned outing has a case"), outing.days) is none
  })
}

pub spec fn is_out(outings: [Outing], day: Int) -> Bool {
  any outing in outings { outing.days.first <= day <= outing.days.last }
}

spec fn is_in(outings: [Outing], case: CaseId, day: Int) -> Bool {
  any outing in outings {
    outing.case == case and outing.days.first <= day <= outing.days.last
  }
}

spec fn is_on_file(outings: [Outing], day: Int) -> Bool {
  any outing in outings {
    not outing.is_planned and outing.days.first <= day <= outing.days.last
  }
}

// A display is an unbroken run of days in one case. These are the ends of one that has `day`.
spec fn display_first(outings: [Outing], case: CaseId, day: Int) -> Int {
  decreases day - first_day_ever
  claim result <= day and not is_in(outings, case, result - 1)
  claim every earlier in result..day { is_in(outings, case, earlier) }

  if is_in(outings, case, day - 1) { display_first(outings, case, day - 1) } else { day }
}

spec fn display_last(outings: [Outing], case: CaseId, day: Int) -> Int {
  decreases last_day_ever - day
  claim result >= day and not is_in(outings, case, result + 1)
  claim every later in day + 1..result + 1 { is_in(outings, case, later) }

  if is_in(outings, case, day + 1) { display_last(outings, case, day + 1) } else { day }
}

// The display that has these planned days keeps the limits. It makes no difference whether they
// are among the outings already, or are only imagined.
pub spec fn keeps_limits(limits: Limits, outings: [Outing], case: CaseId, days: Period) -> Bool {
  is_rested_before(limits, outings, case, days.first)
    and is_rested_after(limits, outings, case, days.last)
    and not is_too_long(limits, outings, case, days)
    and not is_too_short(limits, outings, case, days)
}

spec fn is_rested_before(limits: Limits, outings: [Outing], case: CaseId, first: Int) -> Bool {
  is_in(outings, case, first - 1)
    or every day in first - limits.rest_days..first { not is_out(outings, day) }
}

spec fn is_rested_after(limits: Limits, outings: [Outing], case: CaseId, last: Int) -> Bool {
  is_in(outings, case, last + 1)
    or every day in last + 1..last + 1 + limits.rest_days { not is_out(outings, day) }
}

spec fn is_too_long(limits: Limits, outings: [Outing], case: CaseId, days: Period) -> Bool {
  limits.max_days is some(most)
    and display_last(outings, case, days.last) - display_first(outings, case, days.first) + 1 > most
}

spec fn is_too_short(limits: Limits, outings: [Outing], case: CaseId, days: Period) -> Bool {
  first = display_first(outings, case, days.first)
  last = display_last(outings, case, days.last)
  last - first + 1 < limits.min_days
    and every day in first..last + 1 { not is_on_file(outings, day) }
}

// Planning these days would break this limit, and none that comes before it.
pub spec fn is_first_breach(
  limits: Limits,
  outings: [Outing],
  case: CaseId,
  days: Period,
  breach: Breach,
) -> Bool {
  before = is_rested_before(limits, outings, case, days.first)
  after = is_rested_after(limits, outings, case, days.last)
  too_long = is_too_long(limits, outings, case, days)
  match breach {
    :rest_after(day) => not before and is_last_out_before(outings, days.first, day)
    :rest_before(day) => before and not after and is_first_out_from(outings, days.last + 1, day)
    :too_long => before and after and too_long
    :too_short => before and after and not too_long and is_too_short(limits, outings, case, days)
  }
}

spec fn is_last_out_before(outings: [Outing], end: Int, day: Int) -> Bool {
  day < end and is_out(outings, day) and every later in day + 1..end { not is_out(outings, later) }
}

spec fn is_first_out_from(outings: [Outing], start: Int, day: Int) -> Bool {
  day >= start
    and is_out(outings, day)
    and every earlier in start..day { not is_out(outings, earlier) }
}

// Returns the first limit that these days would break, joined to any display that they touch in the
// same case.
pub fn Itinerary.breach(self, case: CaseId, days: Period) -> Breach? {
  claim (result is none) == keeps_limits(@limits, @outings, case, days)
  claim if result is some(found) { is_first_breach(@limits, @outings, case, days, found) }

  Limits { min_days, max_days, rest_days } = @limits
  display = Period { first: @joined_first(case, days.first), last: @joined_last(case, days.last) }
  if display.first == days.first
      and @last_out_before(days.first) is some(day)
      and days.first - day - 1 < rest_days {
    return :rest_after(day)
  }

  if display.last == days.last
      and @first_out_from(days.last + 1) is some(day)
      and day - days.last - 1 < rest_days {
    return :rest_before(day)
  }

  if max_days is some(most) and display.day_count() > most { return :too_long }
  if display.day_count() < min_days and not @has_day_on_file(display) { return :too_short }
  none
}

fn Itinerary.joined_first(self, case: CaseId, day: Day) -> Day {
  claim result == display_first(@outings, case, day)
  claim (result < day) == is_in(@outings, case, day - 1)

  var first = day
  while @outings.first_where(outing => outing.is_in(case, first - 1)) is some(earlier) {
    first = earlier.days.first
  }

  first
}

fn Itinerary.joined_last(self, case: CaseId, day: Day) -> Day {
  claim result == display_last(@outings, case, day)
  claim (result > day) == is_in(@outings, case, day + 1)

  var last = day
  while @outings.first_where(outing => outing.is_in(case, last + 1)) is some(later) {
    last = later.days.last
  }

  last
}

fn Outing.is_in(self, case: CaseId, day: Int) -> Bool { @days.has(day) and @case == case }

// Returns the last day of the latest outing, counting only the days before `end`.
pub fn Itinerary.last_out_before(self, end: Day) -> Day? {
  claim match result {
    some(day) => is_last_out_before(@outings, end, day)
    none => every day: Int { day >= end or not is_out(@outings, day) }
  }

  var found: Day? = none
  for outing in @outings {
    if outing.days.first >= end { continue }
    day = min(outing.days.last, end - 1)
    found = max(found else day, day)
  }

  found
}

fn Itinerary.first_out_from(self, start: Int) -> Day? {
  claim match result {
    some(day) => is_first_out_from(@outings, start, day)
    none => every day: Int { day < start or not is_out(@outings, day) }
  }

  var found: Day? = none
  for outing in @outings {
    if outing.days.last < start { continue }
    day = max(outing.days.first, start)
    found = min(found else day, day)
  }

  found
}

fn Itinerary.has_day_on_file(self, days: Period) -> Bool {
  claim result == any day in days.first..days.last + 1 { is_on_file(@outings, day) }

  found = @outings.first_where(outing => not outing.is_planned and outing.days.overlaps(days))
    else return false
  prove is_on_file(@outings, max(found.days.first, days.first))
  true
}

// The object is free in the steps `start..end`, and its limits allow it to be added for them.
pub spec fn fits(
  limits: Limits,
  outings: [Outing],
  case: CaseId,
  steps: [Period],
  start: Int,
  end: Int,
) -> Bool {
  0 <= start < end <= steps.size
    and steps[start].first <= steps[end - 1].last
    and (every day in steps[start].first..steps[end - 1].last + 1 { not is_out(outings, day) })
    and keeps_limits(limits, outings, case, Period {
      first: steps[start].first,
      last: steps[end - 1].last,
    })
}

// Returns the end of the shortest run of steps that begins with `start`, includes `through`, and
// fits. Light isn't counted. A longer run may fit where a shorter one doesn't, by reaching the
// shortest display or by joining another.
pub fn Itinerary.shortest_run(
  self,
  case: CaseId,
  steps: [Period],
  start: Size,
  through: Size,
) -> Size? {
  require start <= through < steps.size
  claim if result is some(end) {
    end > through and fits(@limits, @outings, case, steps, start, end)
  }

  claim if are_in_order(steps) {
    every end in through + 1..(result else steps.size + 1) {
      not fits(@limits, @outings, case, steps, start, end)
    }
  }

  first = steps[start].first
  next = @first_out_from(first)
  if next is some(day) and day <= steps[through].last { return none }
  previous = @last_out_before(first)
  is_apart = previous != first - 1
  if is_apart and previous is some(day) and first - day - 1 < @limits.rest_days { return none }

  for end in through + 1..steps.size + 1 {
    invariant if are_in_order(steps) {
      every done in through + 1..end { not fits(@limits, @outings, case, steps, start, done) }
    }

    days = days_of(steps, start, end)
    if next is some(day) and day <= days.last { return none }
    if @limits.max_days is some(most) and days.day_count() > most { return none }

    // Most runs touch no outing, and are ruled out without another search of them.
    if next != days.last + 1 {
      prove not is_out(@outings, days.last + 1)
      if is_apart and days.day_count() < @limits.min_days {
        prove not is_out(@outings, first - 1)
        continue
      }

      if next is some(day) and day - days.last - 1 < @limits.rest_days { continue }
    }

    if @breach(case, days) is none { return end }
  }

  none
}

// Some run of the steps includes this one, and fits.
pub spec fn has_room(
  limits: Limits,
  outings: [Outing],
  case: CaseId,
  steps: [Period],
  step: Int,
) -> Bool {
  any start in 0..step + 1 {
    any end in step + 1..steps.size + 1 { fits(limits, outings, case, steps, start, end) }
  }
}

// Says whether there's room in each of the steps.
pub fn Itinerary.room(self, case: CaseId, steps: [Period]) -> List<Bool> {
  claim result.size == steps.size
  claim if are_in_order(steps) {
    every step in 0..steps.size {
      result[step] == has_room(@limits, @outings, case, steps, step)
    }
  }

  var room = List<Bool>(), start = 0
  for step in 0..steps.size {
    // A start that has no run through one step has none through a later one, so it never goes back.
    invariant if are_in_order(steps) { @has_no_earlier_run(case, steps, start, step) }

    while start <= step and @shortest_run(case, steps, start, step) is none {
      invariant if are_in_order(steps) { @has_no_earlier_run(case, steps, start, step) }

      start += 1
    }

    room.push(start <= step)
  }

  room
}

// No run that begins before `start` fits, if it goes as far as `step`.
spec fn Itinerary.has_no_earlier_run(
  self,
  case: CaseId,
  steps: [Period],
  start: Int,
  step: Int,
) -> Bool {
  every earlier in 0..start {
    every end in step + 1..steps.size + 1 { not fits(@limits, @outings, case, steps, earlier, end) }
  }
}
