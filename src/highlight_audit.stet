// The check that every highlight passes before a schedule is printed: it couldn't have more of its
// case, even if every other object gave way and it had none of its planned displays elsewhere. The
// check is proved to imply that rule.
import ./absences { Subject, commitments, no_run_can_be_added }
import ./audit
import ./calendar { Period }
import ./handling { fits }
import ./holdings { CaseId, Museum, ObjectId, has_open_day_for }
import ./schedule { Entry, Schedule }
import ./steps { are_in_order }

pub spec fn keeps_highlights(museum: Museum, schedule: Schedule) -> Bool {
  every case: CaseId {
    if Int(case) < museum.cases.size and museum.cases[case].highlight is some(id) {
      own = Schedule { ..schedule, entries: schedule.entries.filter(entry => entry.case == case) }
      Int(id) < museum.objects.size
        and has_every_run(museum, own, case, id)
        and runs_through_closed_steps(museum, own, case, id)
    }
  }
}

pub fn check(museum: Museum, schedule: Schedule) -> Bool {
  proved require are_in_order(schedule.steps)
  claim if result { keeps_highlights(museum, schedule) }

  for case: CaseId, details in museum.cases {
    id = details.highlight else continue
    own = Schedule { ..schedule, steps: copy schedule.steps, entries: schedule.entries_of(case) }
    if Int(id) >= museum.objects.size or not check_every_run(museum, own, case, id) { return false }
    if not check_closed_steps(museum, own, case, id) { return false }
  }

  true
}

// In the rest, `own` is the schedule with only this case's entries.
spec fn is_only_for(museum: Museum, own: Schedule, case: CaseId, id: ObjectId) -> Bool {
  Int(case) < museum.cases.size
    and Int(id) < museum.objects.size
    and every entry in own.entries { entry.case == case }
}

// A display on file has the case in this step.
spec fn has_display_on_file(own: Schedule, step: Period) -> Bool {
  any entry in own.entries { entry.content is :on_file(_) and entry.days.overlaps(step) }
}

fn check_display_on_file(own: Schedule, step: Period) -> Bool {
  claim result == has_display_on_file(own, step)

  own.entries.any(entry => entry.content is :on_file(_) and entry.days.overlaps(step))
}

// The steps `start..end` are all those between two displays on file, or the ends of the plan.
spec fn is_stretch(own: Schedule, start: Int, end: Int) -> Bool {
  0 <= start <= end <= own.steps.size
    and (start == 0 or has_display_on_file(own, own.steps[start - 1]))
    and (end == own.steps.size or has_display_on_file(own, own.steps[end]))
    and every at in start..end { not has_display_on_file(own, own.steps[at]) }
}

// The highlight couldn't be added for any run of steps that no display on file has.
spec fn has_every_run(museum: Museum, own: Schedule, case: CaseId, id: ObjectId) -> Bool {
  require is_only_for(museum, own, case, id)

  every end in 0..own.steps.size + 1 {
    every start in 0..end + 1 {
      if is_stretch(own, start, end) {
        no_run_can_be_added(museum, commitments(museum, own, id), case, own.steps[start..end])
      }
    }
  }
}

fn check_every_run(museum: Museum, own: Schedule, case: CaseId, id: ObjectId) -> Bool {
  proved require is_only_for(museum, own, case, id) and are_in_order(own.steps)
  claim if result { has_every_run(museum, own, case, id) }

  subject = Subject.new(museum, own, id)
  var start = 0
  for end in 0..own.steps.size + 1 {
    invariant start == 0 or start > own.steps.size or has_display_on_file(own, own.steps[start - 1])
    invariant every at in start..end {
      at < own.steps.size and not has_display_on_file(own, own.steps[at])
    }

    invariant every done in 0..end {
      every first in 0..done + 1 {
        if is_stretch(own, first, done) {
          no_run_can_be_added(museum, commitments(museum, own, id), case, own.steps[first..done])
        }
      }
    }

    if end < own.steps.size and not check_display_on_file(own, own.steps[end]) { continue }
    if not subject.check_no_run_can_be_added(museum, case, own.steps[start..end]) { return false }
    start = end + 1
  }

  true
}

// Nor could one of its planned displays have a closed step beside it, which costs no light.
spec fn runs_through_closed_steps(
  museum: Museum,
  own: Schedule,
  case: CaseId,
  id: ObjectId,
) -> Bool {
  require is_only_for(museum, own, case, id)

  object = museum.objects[id]
  every at, step in own.steps {
    if not has_open_day_for(museum, museum.cases[case], step)
        and not has_display_on_file(own, step)
        and (any entry in own.entries {
          entry.content == :planned(id) and entry.days.meets(step)
        }) {
      not fits(object.limits, audit.outings(object, own, id), case, own.steps, at, at + 1)
    }
  }
}

fn check_closed_steps(museum: Museum, own: Schedule, case: CaseId, id: ObjectId) -> Bool {
  proved require is_only_for(museum, own, case, id) and are_in_order(own.steps)
  claim if result { runs_through_closed_steps(museum, own, case, id) }

  itinerary = own.itinerary(museum.objects[id], id)
  for at, step in own.steps {
    if museum.is_closed_for(museum.cases[case], step)
        and not check_display_on_file(own, step)
        and own.entries.any(entry => entry.content == :planned(id) and entry.days.meets(step))
        and itinerary.shortest_run(case, own.steps, at, at) == at + 1 {
      return false
    }
  }

  true
}
