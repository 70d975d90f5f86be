// How near its budget an object comes. Spans that end before the horizon are past helping, and are
// left out.
import ./calendar { Day, Period, Years }
import ./exposure { Exposure }
import ./holdings { Object }
import ./light { LuxHours, Stay, earlier_span_has_less, light_over, no_stay_no_light }

pub data SpanLight { span: Period, total: LuxHours }

// The light in the span that begins on `first`, or 0 if that span ends before the day `from`.
pub spec fn span_light(stays: [Stay], years: Years, first: Day, from: Day) -> Int {
  last = calendar.span_from(first, years).last
  if last >= from { light_over(stays, first, last) } else { 0 }
}

// It's a whole span that ends on the day `from` or later, and its total is the light of the stays.
spec fn is_true_span(found: SpanLight, stays: [Stay], years: Years, from: Day) -> Bool {
  found.span == calendar.span_from(found.span.first, years)
    and found.span.last >= from
    and found.total.units == light_over(stays, found.span.first, found.span.last)
}

// The displays and loans on file put some span over budget.
pub spec fn is_over_budget(object: Object, horizon: Period) -> Bool {
  any first: Day {
    span_light(object.records.map(record => record.stay), object.years, first, horizon.first)
      > object.budget.units
  }
}

// Returns the span with the most light, counting the planned displays, or none if all are dark.
pub fn fullest(object: Object, planned: [Stay], horizon: Period) -> SpanLight? {
  spec stays = object.records.map(record => record.stay) + planned
  claim if result is some(peak) { is_true_span(peak, stays, object.years, horizon.first) }
  claim every first: Day {
    span_light(stays, object.years, first, horizon.first) <= (result?.total else 0).units
  }

  spans = spans_from(object, object.stays() + planned, horizon.first)
  most = try spans.max_by(span => span.total)
  if most.total > 0 { most } else { none }
}

// Returns spans that the records alone put over budget. Neighboring spans are nearly the same, so
// only the worst of a run is kept. No loan that needs renegotiating is hidden behind a worse span:
// one that comes into the span starts a new run, and a span stays if it alone shows a loan.
pub fn overruns(object: Object, horizon: Period) -> List<SpanLight> {
  spec stays = object.records.map(record => record.stay)
  claim every overrun in result {
    is_true_span(overrun, stays, object.years, horizon.first) and overrun.total > object.budget
  }

  claim result.is_empty() != is_over_budget(object, horizon)

  spans = spans_from(object, object.stays(), horizon.first)
  var found = List<SpanLight>(), run_loans: Int? = none
  for at, next in spans {
    invariant found.is_empty() == every done in spans[..at] { done.total <= object.budget }

    if next.total <= object.budget {
      run_loans = none
      continue
    }

    loans =
      object.loans_lit_in(Period { first: calendar.first_day_ever, last: next.span.last }).size
    if run_loans != loans {
      found.push(next)
    } else if next.total > found[found.size - 1].total {
      lesser = found.remove(found.size - 1)
      found.push(next)
      if alone_shows_a_loan(object, lesser, found) { found.insert(found.size - 1, lesser) }
    }

    run_loans = loans
  }

  found
}

fn alone_shows_a_loan(object: Object, overrun: SpanLight, others: [SpanLight]) -> Bool {
  object.loans_lit_in(overrun.span)
    .any(loan => others.all(other => loan.stay.light_in(other.span) == 0))
}

// Returns the spans that end on `day` or later, and begin between the first and the last day of the
// stays. Any other that ends so late has no more light than one of these.
fn spans_from(object: Object, stays: [Stay], day: Day) -> List<SpanLight> {
  claim every found in result { is_true_span(found, stays, object.years, day) }
  claim every first: Day {
    total = span_light(stays, object.years, first, day)
    total == 0 or any found in result { total <= found.total.units }
  }

  light = Exposure.of(stays)
  earliest = max(calendar.earliest_span_start(day, object.years), light.days.first)
  var spans = List<SpanLight>()
  for first in earliest..light.days.last + 1 {
    invariant spans.size == first - earliest
    invariant every at, found in spans {
      found.span.first == earliest + at and is_true_span(found, stays, object.years, day)
    }

    span = calendar.span_from(first, object.years)
    spans.push(SpanLight { span, total: light.light_in(span) })
  }

  // The spans that the loop left out end too soon, or begin before or after all of the light.
  prove every first: Day {
    total = span_light(stays, object.years, first, day)
    total == 0 or any found in spans { total <= found.total.units }
  } by {
    last = calendar.span_from(first, object.years).last
    if first > light.days.last {
      no_stay_no_light(stays, first, last)
    } else if first >= earliest {
      prove spans[first - earliest].total.units == light_over(stays, first, last)
    } else if last >= day {
      calendar.later_spans_end_later(first, earliest, object.years)
      earlier_span_has_less(stays, first, last, earliest, spans[0].span.last)
    }
  }

  spans
}
