// The check that every schedule passes before it is printed. It shares none of the planner's
// bookkeeping, so the planner can be changed freely. Each check is proved to imply its rule.
import ./calendar { Day }
import ./exposure { Exposure, light_over }
import ./holdings { Object }
import ./light { Stay }

// The budget holds in every span, whatever day it begins.
pub spec fn keeps_budget(object: Object, planned: [Stay]) -> Bool {
  every first: Day { keeps_budget_from(object, planned, first) }
}

// The planned displays either leave the span's total within the budget, or add no light to it. The
// second is for a span that the records alone put over budget.
spec fn keeps_budget_from(object: Object, planned: [Stay], first: Day) -> Bool {
  last = calendar.span_from(first, object.years).last
  on_file = light_over(object.records.map(record => record.stay), first, last)
  added = light_over(planned, first, last)
  on_file + added <= object.budget.units or added == 0
}

fn check_budget(object: Object, planned: [Stay]) -> Bool {
  claim if result { keeps_budget(object, planned) }

  on_file = Exposure.of(object.stays())
  added = Exposure.of(planned)
  earliest = if on_file.stays.is_empty() {
    added.days.first
  } else {
    min(on_file.days.first, added.days.first)
  }

  for first in earliest..added.days.last + 1 {
    invariant every done in earliest..first { keeps_budget_from(object, planned, done) }

    span = calendar.span_from(first, object.years)
    extra = added.light_in(span)
    if extra > 0 and on_file.light_in(span) + extra > object.budget { return false }
  }

  // The spans that the loop left out begin before all of the light, or after all that is planned.
  prove every first: Day { keeps_budget_from(object, planned, first) } by {
    last = calendar.span_from(first, object.years).last
    if first < earliest {
      calendar.later_spans_end_later(first, earliest, object.years)
      covering_last = calendar.span_from(earliest, object.years).last
      earlier_span_has_less(on_file.stays, first, last, earliest, covering_last)
      earlier_span_has_less(planned, first, last, earliest, covering_last)
    } else if first > added.days.last {
      exposure.no_stay_no_light(planned, first, last)
    }
  }

  true
}

// A span that begins before any stay has no more light than one that begins with the stays.
proof fn earlier_span_has_less(stays: [Stay], first: Int, last: Int, start: Int, end: Int) {
  require first <= start and last <= end
  require every stay in stays { start <= stay.days.first }
  claim light_over(stays, first, last) <= light_over(stays, start, end)

  exposure.no_stay_no_light(stays, first, min(last, start - 1))
  if start <= last {
    exposure.light_splits(stays, first, start, last)
    exposure.light_splits(stays, start, last + 1, end)
  }
}
