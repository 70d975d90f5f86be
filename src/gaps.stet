// Finds why a case is empty.
import ./calendar { Period }
import ./draft { Draft, Run }
import ./holdings { CaseId, Object, ObjectId }
import ./schedule { Obstacle, Obstacles, Reason }

// Returns what keeps each suitable object out of the case, in each of the gap's open steps. The
// draft has to be finished, since it's a bug in the planner if nothing does.
pub fn explain(draft: Draft, case: CaseId, gap: Run) -> Obstacles {
  steps = days_by_open_step(draft, case, gap)
  if steps.is_empty() { return Map() }
  Map.of(
    draft.museum.cases[case].suits,
    object => (object, obstacles_for(draft, gap, steps, case, object)),
  )
}

fn obstacles_for(
  draft: Draft,
  gap: Run,
  steps: [(Size, Period)],
  case: CaseId,
  object: ObjectId,
) -> List<Obstacle> {
  var obstacles = List<Obstacle>(), room = List<Bool>()
  for (step, days) in steps {
    var reason = reason_for(draft, step, case, object) else panic("a gap could have been filled")
    if reason is :breaks(:too_short) {
      if room.is_empty() {
        room = draft.itineraries[object].room(case, draft.steps[gap.start..gap.end])
      }

      if room[step - gap.start] { reason = :no_light_for_shortest }
    }

    if edit obstacles.last() is some(latest)
        and is_same_cause(draft.museum.objects[object], latest.reason, reason) {
      latest.days = Period { first: latest.days.first, last: days.last }
    } else {
      obstacles.push(Obstacle { days, reason })
    }
  }

  obstacles
}

// Returns each open step, and the days that its reasons cover. Closed steps go with the next open
// one, or else with the last.
fn days_by_open_step(draft: Draft, case: CaseId, gap: Run) -> List<(Size, Period)> {
  var open = List<Size>()
  for step in gap.start..gap.end {
    if not draft.is_closed(step, case) { open.push(step) }
  }

  List.filled_by(open.size, at => {
    first = if at == 0 { gap.days.first } else { draft.steps[open[at - 1]].last + 1 }
    last = if at == open.size - 1 { gap.days.last } else { draft.steps[open[at]].last }
    (open[at], Period { first, last })
  })
}

fn reason_for(draft: Draft, step: Size, case: CaseId, object: ObjectId) -> Reason? {
  days = draft.steps[step]
  if draft.museum.objects[object].record_during(days) is some(record) { return :away(record) }
  if draft.showings[object].get(step) is some(other) { return :in_case(other) }
  shortfall = draft.ledgers[object].shortfall(draft.stay(step, case))
    else return :breaks(try draft.itineraries[object].breach(case, days))
  in_span = days.overlap(shortfall.span) else panic("the step adds light to the span")
  :no_light(days: in_span, shortfall: shortfall)
}

// The figures of a shortfall shift with every step, so it only counts as new if other loans are to
// blame, which is what a conservator might renegotiate.
fn is_same_cause(object: Object, a: Reason, b: Reason) -> Bool {
  if a is :no_light(_, first) and b is :no_light(_, second) {
    return object.loans_lit_in(first.span) == object.loans_lit_in(second.span)
  }

  a == b
}
