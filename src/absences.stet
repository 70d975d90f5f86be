// What a finished schedule commits one object to, and the check that it could have no more steps.
// gap_audit.stet asks that of a gap's steps, and highlight_audit.stet of a highlight's own case.
import ./audit { planned_stays }
import ./calendar { Day, Period }
import ./exposure { Exposure }
import ./handling { Itinerary, Outing, fits }
import ./holdings { CaseId, Museum, Object, ObjectId, has_open_day_for }
import ./ledger { Ledger }
import ./light { Stay, light_over }
import ./schedule { Entry, Schedule }
import ./steps { are_in_order, days_of }

// All that could keep an object out of a case: its records, the displays that are planned for it,
// and the stays and outings of both kinds, which use its light and count for its limits.
pub spec data Commitments {
  object: Object,
  displays: List<Entry>,
  stays: List<Stay>,
  outings: List<Outing>,
}

pub spec fn commitments(museum: Museum, schedule: Schedule, id: ObjectId) -> Commitments {
  require every entry in schedule.entries { Int(entry.case) < museum.cases.size }
  require Int(id) < museum.objects.size

  object = museum.objects[id]
  Commitments {
    object,
    displays: schedule.entries.filter(entry => entry.content == :planned(id)),
    stays: object.records.map(record => record.stay) + planned_stays(museum, schedule, id),
    outings: audit.outings(object, schedule, id),
  }
}

// The check's own copy of those. Its ledger only suggests spans to look at.
pub type Subject {
  pub readonly object: read Object,
  pub readonly displays: List<Entry>,
  pub readonly light: Exposure,
  pub readonly itinerary: Itinerary,
  ledger: Ledger,
}
  claim @itinerary.limits == @object.limits

pub spec fn Subject.commitments(self) -> Commitments {
  Commitments {
    object: @object,
    displays: @displays,
    stays: @light.stays,
    outings: @itinerary.outings,
  }
}

pub fn Subject.new(museum: Museum, schedule: Schedule, id: ObjectId) -> Subject {
  proved require every entry in schedule.entries { Int(entry.case) < museum.cases.size }
  proved require Int(id) < museum.objects.size
  claim identical(result.commitments(), commitments(museum, schedule, id))

  object = museum.objects[id]
  planned = schedule.planned_stays(museum, id)
  var ledger = Ledger.new(object, schedule.horizon)
  for stay in planned { ledger.spend(stay) }

  Subject {
    object,
    displays: schedule.entries.filter(entry => entry.content == :planned(id)),
    light: Exposure.of(object.stays() + planned),
    itinerary: schedule.itinerary(object, id),
    ledger,
  }
}

// The stay would add light to the span that begins on `first`, and leave it over budget.
pub spec fn overspends(of: Commitments, stay: Stay, first: Day) -> Bool {
  last = calendar.span_from(first, of.object.years).last
  needed = light_over([stay], first, last)
  needed > 0 and light_over(of.stays, first, last) + needed > of.object.budget.units
}

// Returns the first day of a span that the stay would overspend, which is `suggested` if it can be.
pub fn Subject.find_overspent(self, stay: Stay, suggested: Day) -> Day? {
  claim if result is some(first) { overspends(@commitments(), stay, first) }

  if @check_overspends(stay, suggested) { return suggested }
  first = (try @ledger.shortfall(stay)).span.first
  if @check_overspends(stay, first) { first } else { none }
}

fn Subject.check_overspends(self, stay: Stay, first: Day) -> Bool {
  claim result == overspends(@commitments(), stay, first)

  span = calendar.span_from(first, @object.years)
  needed = stay.light_in(span)
  needed > 0 and needed > @object.budget - @light.light_in(span)
}

// Each run of a stretch of steps that has an open one, and that the object is free for and its
// limits allow, would take it over budget.
pub spec fn no_run_can_be_added(
  museum: Museum,
  of: Commitments,
  case: CaseId,
  stretch: [Period],
) -> Bool {
  opaque

  require Int(case) < museum.cases.size

  every start in 0..stretch.size { rules_out_runs_from(museum, of, case, stretch, start) }
}

spec fn rules_out_runs_from(
  museum: Museum,
  of: Commitments,
  case: CaseId,
  stretch: [Period],
  start: Int,
) -> Bool {
  require Int(case) < museum.cases.size and 0 <= start

  every end in start + 1..stretch.size + 1 {
    if fits(of.object.limits, of.outings, case, stretch, start, end)
        and (any step in start..end {
          has_open_day_for(museum, museum.cases[case], stretch[step])
        }) {
      days = Period { first: stretch[start].first, last: stretch[end - 1].last }
      any first: Day {
        overspends(of, Stay { days, lighting: museum.cases[case].lighting }, first)
      }
    }
  }
}

// From each step, this only tries the shortest run that reaches an open one, since a longer run
// needs at least as much light.
pub fn Subject.check_no_run_can_be_added(
  self,
  museum: Museum,
  case: CaseId,
  stretch: [Period],
) -> Bool {
  proved require Int(case) < museum.cases.size and are_in_order(stretch)
  claim if result { no_run_can_be_added(museum, @commitments(), case, stretch) }

  lighting = museum.cases[case].lighting
  var next_open: Size? = none, span_start: Day = 0
  for start in reverse 0..stretch.size {
    invariant every later in start..stretch.size {
      rules_out_runs_from(museum, @commitments(), case, stretch, later)
    }

    invariant every step in start..(next_open else stretch.size) {
      not has_open_day_for(museum, museum.cases[case], stretch[step])
    }

    if not museum.is_closed_for(museum.cases[case], stretch[start]) { next_open = start }
    open = next_open else continue
    end = @itinerary.shortest_run(case, stretch, start, open) else continue
    stay = Stay { days: days_of(stretch, start, end), lighting }
    span_start = @find_overspent(stay, span_start) else return false
    prove every longer in end..stretch.size + 1 {
      overspends(
        @commitments(),
        Stay {
          days: Period { first: stretch[start].first, last: stretch[longer - 1].last },
          lighting,
        },
        span_start,
      )
    } by {
      light.longer_stay_has_more(
        stay,
        Stay {
          days: Period { first: stretch[start].first, last: stretch[longer - 1].last },
          lighting,
        },
        span_start,
        calendar.span_from(span_start, @object.years).last,
      )
    }
  }

  true
}
