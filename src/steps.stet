// Cuts the horizon into steps, in each of which a case holds one object or none.
import ./calendar { Days, Period }
import ./holdings { Museum, has_open_day }

// The steps cover the horizon in order, and a new one begins on just the days that it should.
pub spec fn are_right(steps: [Period], museum: Museum, horizon: Period, step_days: Days) -> Bool {
  steps.size > 0
    and steps[0].first == horizon.first
    and steps[steps.size - 1].last == horizon.last
    and (every at in 1..steps.size { steps[at].first == steps[at - 1].last + 1 })
    and (every step in steps {
      every day in step.first..step.last + 1 {
        (day == step.first) == begins_step(museum, horizon, step_days, day)
      }
    })
}

pub spec fn are_in_order(steps: [Period]) -> Bool {
  every at in 0..steps.size {
    every earlier in 0..at { steps[earlier].last < steps[at].first }
  }
}

spec fn begins_step(museum: Museum, horizon: Period, step_days: Days, day: Int) -> Bool {
  day == horizon.first or ends_regular_step(museum, horizon, step_days, day) or is_edge(museum, day)
}

// A regular step ended the day before, and it has an open day or the last day of a record.
spec fn ends_regular_step(museum: Museum, horizon: Period, step_days: Days, day: Int) -> Bool {
  horizon.first < day <= horizon.last
    and (day - horizon.first) % step_days == 0
    and stands_alone(museum, Period { first: day - step_days, last: day - 1 })
}

spec fn stands_alone(museum: Museum, step: Period) -> Bool {
  has_open_day(museum, step) or any object in museum.objects {
    any record in object.records { step.first <= record.stay.days.last <= step.last }
  }
}

// A display on file in one of the cases begins on this day, or ended the day before.
spec fn is_edge(museum: Museum, day: Int) -> Bool {
  any object in museum.objects {
    any record in object.records {
      record.place is :case(_)
        and (day == record.stay.days.first or day == record.stay.days.last + 1)
    }
  }
}

// A step is also cut where a display on file begins or ends, so that a case is free for all of a
// step or for none of it.
pub fn cut(museum: Museum, horizon: Period, step_days: Days) -> List<Period> {
  claim are_right(result, museum, horizon, step_days) and are_in_order(result)

  edges = display_edges(museum)
  var steps = List<Period>(), first = horizon.first
  for day in horizon.first + 1..horizon.last + 1 {
    invariant horizon.first <= first < day and begins_step(museum, horizon, step_days, first)
    invariant every later in first + 1..day { not begins_step(museum, horizon, step_days, later) }
    invariant if steps.is_empty() {
      first == horizon.first
    } else {
      steps[0].first == horizon.first and steps[steps.size - 1].last == first - 1
    }

    invariant every step in steps {
      every done in step.first..step.last + 1 {
        (done == step.first) == begins_step(museum, horizon, step_days, done)
      }
    }

    is_regular_cut = (day - horizon.first) % step_days == 0
      and not joins_next(museum, Period { first: day - step_days, last: day - 1 })
    if is_regular_cut or edges.has(day) {
      steps.push(Period { first, last: day - 1 })
      first = day
    }
  }

  steps.push(Period { first, last: horizon.last })
  steps
}

// A regular step of closed days joins the next, unless a loan or a display ends in it. That would
// keep its object out of open days on which it's free.
fn joins_next(museum: Museum, step: Period) -> Bool {
  claim result == not stands_alone(museum, step)

  museum.is_closed(step) and not museum.objects.any(object => {
    object.records.any(record => step.has(record.stay.days.last))
  })
}

fn display_edges(museum: Museum) -> Set<Int> {
  claim every day: Int { result.has(day) == is_edge(museum, day) }

  var edges = Set<Int>()
  for object in museum.objects {
    for record in object.records {
      if record.place is not :case(_) { continue }
      edges.add(record.stay.days.first)
      edges.add(record.stay.days.last + 1)
    }
  }

  edges
}

// Returns the steps that have any of these days.
pub fn overlapping(steps: [Period], days: Period) -> [Period] {
  proved require are_in_order(steps)
  claim result == steps.filter(step => step.overlaps(days))

  start = steps.partition_point(step => step.last < days.first)
  end = steps.partition_point(step => step.first <= days.last)
  steps[start..end]
}

// Returns the days of the steps `start..end`.
pub fn days_of(steps: [Period], start: Size, end: Size) -> Period {
  Period { first: steps[start].first, last: steps[end - 1].last }
}
