// How near its budget an object comes. Spans that end before the horizon are past helping, and are
// left out.
import ./calendar { Day, Period }
import ./exposure { Exposure }
import ./holdings { Object }
import ./light { LuxHours, Stay }

pub data SpanLight { span: Period, total: LuxHours }

// Returns the span with the most light, counting the planned displays, or none if all are dark.
pub fn fullest(object: Object, planned: [Stay], horizon: Period) -> SpanLight? {
  spans = spans_from(object, object.stays() + planned, horizon.first)
  most = try spans.max_by(span => span.total)
  if most.total > 0 { most } else { none }
}

// Returns spans that the records alone put over budget. Neighboring spans are nearly the same, so
// only the worst of a run is kept. No loan that needs renegotiating is hidden behind a worse span:
// one that comes into the span starts a new run, and a span stays if it alone shows a loan.
pub fn overruns(object: Object, horizon: Period) -> List<SpanLight> {
  var found = List<SpanLight>(), run_loans: Int? = none
  for next in spans_from(object, object.stays(), horizon.first) {
    if next.total <= object.budget {
      run_loans = none
      continue
    }

    loans =
      object.loans_lit_in(Period { first: calendar.first_day_ever, last: next.span.last }).size
    if run_loans != loans {
      found.push(next)
    } else if next.total > found[found.size - 1].total {
      lesser = found.remove(found.size - 1)
      found.push(next)
      if alone_shows_a_loan(object, lesser, found) { found.insert(found.size - 1, lesser) }
    }

    run_loans = loans
  }

  found
}

fn alone_shows_a_loan(object: Object, overrun: SpanLight, others: [SpanLight]) -> Bool {
  object.loans_lit_in(overrun.span)
    .any(loan => others.all(other => loan.stay.light_in(other.span) == 0))
}

// Returns the spans that end on `day` or later, and begin between the first and the last day of the
// stays. Any other that ends so late has no more light than one of these.
fn spans_from(object: Object, stays: [Stay], day: Day) -> List<SpanLight> {
  light = Exposure.of(stays)
  var spans = List<SpanLight>()
  for first in max(
    calendar.earliest_span_start(day, object.years),
    light.days.first,
  )..=light.days.last {
    span = calendar.span_from(first, object.years)
    spans.push(SpanLight { span, total: light.light_in(span) })
  }

  spans
}
