// The check that every gap passes before it is printed: each object that suits the case has a true
// reason to stay out, in each step that is open for the case, and no run of steps could be added
// either. The check is proved to imply that rule.
import ./absences { Commitments, Subject, commitments, no_run_can_be_added, overspends }
import ./audit
import ./calendar { Day, Period }
import ./handling { has_room, is_first_breach }
import ./holdings { Case, CaseId, Museum, ObjectId, has_open_day_for }
import ./ledger { Shortfall }
import ./light { Lighting, Stay, light_over }
import ./schedule { Entry, Obstacle, Schedule }
import ./steps { are_in_order }

pub spec fn explains_gaps(museum: Museum, schedule: Schedule) -> Bool {
  require audit.is_safe(museum, schedule)

  (every entry in schedule.entries { names_each_object(museum, entry) }) and every id: ObjectId {
    if Int(id) < museum.objects.size { explains_absences(museum, schedule, id) }
  }
}

pub fn check(museum: Museum, schedule: Schedule) -> Bool {
  proved require audit.is_safe(museum, schedule) and are_in_order(schedule.steps)
  claim if result { explains_gaps(museum, schedule) }

  if not schedule.entries.all(entry => check_names(museum, entry)) { return false }
  open_by_case = museum.cases.map(case => find_open_steps(museum, case, schedule.steps))
  for id: ObjectId, _ in museum.objects {
    if not check_absences(museum, schedule, open_by_case, id) { return false }
  }

  true
}

spec fn open_steps(museum: Museum, case: Case, all_steps: [Period]) -> List<Period> {
  all_steps.filter(step => has_open_day_for(museum, case, step))
}

fn find_open_steps(museum: Museum, case: Case, all_steps: [Period]) -> List<Period> {
  proved require are_in_order(all_steps)
  claim result == open_steps(museum, case, all_steps) and are_in_order(result)

  all_steps.filter(step => not museum.is_closed_for(case, step))
}

// A gap has obstacles for just the objects that suit its case, or none if all its days are closed.
spec fn names_each_object(museum: Museum, entry: Entry) -> Bool {
  Int(entry.case) < museum.cases.size
    and if entry.content is :gap(obstacles) {
      case = museum.cases[entry.case]
      obstacles.keys() == if has_open_day_for(museum, case, entry.days) { case.suits } else { [] }
    }
}

fn check_names(museum: Museum, entry: Entry) -> Bool {
  claim if result { names_each_object(museum, entry) }

  case = museum.cases[entry.case]
  :gap(obstacles) = entry.content else return true
  if museum.is_closed_for(case, entry.days) {
    obstacles.is_empty()
  } else {
    obstacles.keys() == case.suits
  }
}

spec fn explains_absences(museum: Museum, schedule: Schedule, id: ObjectId) -> Bool {
  require audit.is_safe(museum, schedule) and Int(id) < museum.objects.size

  every entry in schedule.entries {
    if entry.content is :gap(obstacles) and obstacles.get(id) is some(found) {
      case = museum.cases[entry.case]
      open = open_steps(museum, case, schedule.steps)
      of = commitments(museum, schedule, id)
      gap_steps = schedule.steps.filter(step => step.overlaps(entry.days))
      follow_on(found, entry.days)
        and (every obstacle in found {
          is_true_obstacle(of, obstacle, open, entry.case, case.lighting)
        })
        and if found.any(obstacle => obstacle.reason.is_limit()) {
          no_run_can_be_added(museum, of, entry.case, gap_steps)
            and says_why_too_short(museum, of, entry.case, gap_steps, found)
        }
    }
  }
}

fn check_absences(
  museum: Museum,
  schedule: Schedule,
  open_by_case: [List<Period>],
  id: ObjectId,
) -> Bool {
  proved require audit.is_safe(museum, schedule) and Int(id) < museum.objects.size
  proved require are_in_order(schedule.steps) and open_by_case.size == museum.cases.size
  proved require every at, open in open_by_case {
    open == open_steps(museum, museum.cases[at], schedule.steps) and are_in_order(open)
  }

  claim if result { explains_absences(museum, schedule, id) }

  if not schedule.entries.any(entry => entry.content is :gap(obstacles) and obstacles.has(id)) {
    return true
  }

  subject = Subject.new(museum, schedule, id)
  for entry in schedule.entries {
    :gap(obstacles) = entry.content else continue
    found = obstacles.get(id) else continue
    lighting = museum.cases[entry.case].lighting
    open = open_by_case[Int(entry.case)]
    if not check_follow_on(found, entry.days) { return false }
    if not found.all(obstacle => check_obstacle(subject, obstacle, open, entry.case, lighting)) {
      return false
    }

    // Any other reason rules out every run that has its step. A limit needn't.
    if not found.any(obstacle => obstacle.reason.is_limit()) { continue }
    gap_steps = steps.overlapping(schedule.steps, entry.days)
    if not subject.check_no_run_can_be_added(museum, entry.case, gap_steps) { return false }
    if not check_too_short(subject, museum, entry.case, gap_steps, found) { return false }
  }

  true
}

// The obstacles cover the gap's days in order, each once.
spec fn follow_on(obstacles: [Obstacle], gap: Period) -> Bool {
  obstacles.size > 0
    and obstacles[0].days.first == gap.first
    and obstacles[obstacles.size - 1].days.last == gap.last
    and every at in 1..obstacles.size {
      obstacles[at].days.first == obstacles[at - 1].days.last + 1
    }
}

fn check_follow_on(obstacles: [Obstacle], gap: Period) -> Bool {
  claim if result { follow_on(obstacles, gap) }

  if obstacles.is_empty() { return false }
  for at in 1..obstacles.size {
    if obstacles[at].days.first != obstacles[at - 1].days.last + 1 { return false }
  }

  obstacles[0].days.first == gap.first and obstacles[obstacles.size - 1].days.last == gap.last
}

// An obstacle covers one or more whole open steps, and its reason holds in each of them.
spec fn is_true_obstacle(
  of: Commitments,
  obstacle: Obstacle,
  open: [Period],
  case: CaseId,
  lighting: Lighting,
) -> Bool {
  opaque

  covered = open.filter(step => step.overlaps(obstacle.days))
  covered.size > 0 and every step in covered {
    lies_in(step, obstacle.days) and match obstacle.reason {
      :away(record) => of.object.records.has(record) and record.stay.days.overlaps(step)
      :in_case(other) => any display in of.displays {
        display.case == other and lies_in(step, display.days)
      }
      :no_light(days, shortfall) => has_true_figures(of, covered[0], lighting, days, shortfall)
        and any first: Day { overspends(of, Stay { days: step, lighting }, first) }
      :breaks(breach) => is_first_breach(of.object.limits, of.outings, case, step, breach)
      :no_light_for_shortest =>
        is_first_breach(of.object.limits, of.outings, case, step, :too_short)
    }
  }
}

spec fn lies_in(step: Period, days: Period) -> Bool {
  every day in step.first..step.last + 1 { days.first <= day <= days.last }
}

fn check_obstacle(
  subject: Subject,
  obstacle: Obstacle,
  open: [Period],
  case: CaseId,
  lighting: Lighting,
) -> Bool {
  proved require are_in_order(open)
  claim if result {
    is_true_obstacle(subject.commitments(), obstacle, open, case, lighting)
  }

  covered = steps.overlapping(open, obstacle.days)
  if covered.is_empty() or not covered.all(step => obstacle.days.covers(step)) { return false }
  match obstacle.reason {
    :away(record) =>
      subject.object.records.has(record) and covered.all(step => record.stay.days.overlaps(step))
    :in_case(other) => covered.all(step => {
      subject.displays.any(display => display.case == other and display.days.covers(step))
    })
    :no_light(days, shortfall) => check_figures(subject, covered[0], lighting, days, shortfall)
      and check_no_light(subject, covered, lighting, shortfall.span.first)
    :breaks(breach) => covered.all(step => subject.itinerary.breach(case, step) == breach)
    :no_light_for_shortest =>
      covered.all(step => subject.itinerary.breach(case, step) == :too_short)
  }
}

// `days` are those of the step that lie in a whole span. The light that is needed is what the case
// gives on them, and it's more than that span has left.
spec fn has_true_figures(
  of: Commitments,
  step: Period,
  lighting: Lighting,
  days: Period,
  shortfall: Shortfall,
) -> Bool {
  span = shortfall.span
  span == calendar.span_from(span.first, of.object.years)
    and days.first == max(step.first, span.first)
    and days.last == min(step.last, span.last)
    and shortfall.needed.units == light_over([Stay { days, lighting }], days.first, days.last)
    and shortfall.left.units == of.object.budget.units - light_over(of.stays, span.first, span.last)
    and shortfall.needed.units > max(shortfall.left.units, 0)
}

fn check_figures(
  subject: Subject,
  step: Period,
  lighting: Lighting,
  days: Period,
  shortfall: Shortfall,
) -> Bool {
  claim result == has_true_figures(subject.commitments(), step, lighting, days, shortfall)

  Shortfall { span, left, needed } = shortfall
  span == calendar.span_from(span.first, subject.object.years)
    and step.overlap(span) == days
    and needed == Stay { days, lighting }.light()
    and left == subject.object.budget - subject.light.light_in(span)
    and needed > max(left, 0)
}

// One span usually rules out many steps, so each is tried until it fails, starting with the one
// that begins on `suggested`.
fn check_no_light(subject: Subject, covered: [Period], lighting: Lighting, suggested: Day) -> Bool {
  claim if result {
    every step in covered {
      any first: Day {
        overspends(subject.commitments(), Stay { days: step, lighting }, first)
      }
    }
  }

  var start = suggested
  for step in covered {
    start = subject.find_overspent(Stay { days: step, lighting }, start) else return false
  }

  true
}

// Where the step alone is too short, light is blamed just when some run that includes it has room.
spec fn says_why_too_short(
  museum: Museum,
  of: Commitments,
  case: CaseId,
  gap: [Period],
  obstacles: [Obstacle],
) -> Bool {
  opaque

  require Int(case) < museum.cases.size

  every obstacle in obstacles {
    every at, step in gap {
      if obstacle.reason is :no_light_for_shortest | :breaks(:too_short)
          and step.overlaps(obstacle.days)
          and has_open_day_for(museum, museum.cases[case], step) {
        (obstacle.reason is :no_light_for_shortest)
          == has_room(of.object.limits, of.outings, case, gap, at)
      }
    }
  }
}

fn check_too_short(
  subject: Subject,
  museum: Museum,
  case: CaseId,
  gap: [Period],
  obstacles: [Obstacle],
) -> Bool {
  proved require Int(case) < museum.cases.size and are_in_order(gap)
  claim if result {
    says_why_too_short(museum, subject.commitments(), case, gap, obstacles)
  }

  room = subject.itinerary.room(case, gap)
  for obstacle in obstacles {
    if obstacle.reason is not :no_light_for_shortest | :breaks(:too_short) { continue }
    for at, step in gap {
      if step.overlaps(obstacle.days)
          and room[at] != (obstacle.reason is :no_light_for_shortest)
          and not museum.is_closed_for(museum.cases[case], step) {
        return false
      }
    }
  }

  true
}
