// Which objects may fill an empty step of a case. The planner puts in what is offered here without
// judging it again, so these rules are what keep the draft within its budgets and limits.
// trades.stet and changeovers.stet rearrange steps that are filled, and judge their own moves.
import ./draft { Draft }
import ./holdings { CaseId, ObjectId }

// The planner goes over the steps in these passes, which differ in how they treat closed ones.
pub type Pass =
  | rotating   // A closed step may go to an object that is likely to have an open one beside it.
  | reusing    // Displays of only closed days have been dropped, and no new one may be made.
  | extending  // Only closed steps are filled, and only by the displays beside them.

// What an object needs, to be offered a step.
type Need =
  | step_alone     // It's free, and has the light.
  | step_and_open  // The same, and it might have an open step beside this one.
  | shortest_run   // It can be added for a run that begins here, and has an open step.
  | to_be_free     // It's already on show beside the step, which costs no light.
  | ruled_out

// An object with limits is offered whole runs, which may need a closed step to be long enough. It
// stays out of the last pass's matching, since moving it would shorten its display, which could
// then have grown at its other end to fill an open step.
table need(pass: Pass, is_closed: Bool, has_limits: Bool) -> Need {
  :rotating or :reusing | _     | true  => :shortest_run
  :rotating or :reusing | false | false => :step_alone
  :rotating             | true  | false => :step_and_open
  :reusing              | true  | false => :ruled_out
  :extending            | true  | false => :to_be_free
  :extending            | _     | _     => :ruled_out
}

// Returns the objects that may have this step, when the step's cases are matched with objects.
pub fn for_step(draft: Draft, pass: Pass, step: Size, case: CaseId) -> List<ObjectId> {
  if pass is :extending {
    return among(draft, pass, step, case, draft.neighbors(step, case))
  }

  among(draft, pass, step, case, draft.museum.cases[case].suits)
}

fn among(
  draft: Draft,
  pass: Pass,
  step: Size,
  case: CaseId,
  objects: [ObjectId],
) -> List<ObjectId> {
  is_closed = draft.is_closed(step, case)
  objects.filter(object => match need(pass, is_closed, draft.museum.objects[object].has_limits()) {
    :step_alone => draft.can_show(step, case, object)
    :step_and_open =>
      draft.can_show(step, case, object) and might_be_seen(draft, step, case, object)
    :shortest_run => draft.shortest_run(step, case, object) is not none
    :to_be_free => draft.is_free(step, object)
    :ruled_out => false
  })
}

// Returns the end of the steps that a candidate is added for, if it's chosen.
pub fn run_end(draft: Draft, pass: Pass, step: Size, case: CaseId, object: ObjectId) -> Size {
  has_limits = draft.museum.objects[object].has_limits()
  if need(pass, draft.is_closed(step, case), has_limits) is not :shortest_run { return step + 1 }
  draft.shortest_run(step, case, object) else panic("it's only a candidate if it has a run")
}

// Apart from the matching, a display that is planned beside the step may run on through it. That
// moves no object, so the rule is the same with limits or without, and for open or closed steps.
pub fn can_run_on(draft: Draft, step: Size, case: CaseId, neighbor: ObjectId) -> Bool {
  draft.can_show(step, case, neighbor)
}

// Says whether an object that gets this closed step could also have the case on an open day next to
// it. Any other would only seem to fill the case, and could push out one that really does.
fn might_be_seen(draft: Draft, step: Size, case: CaseId, object: ObjectId) -> Bool {
  if draft.neighbors(step, case).has(object) { return true }
  for later in step + 1..draft.steps.size {
    if draft.slot(later, case) is not :empty or not draft.can_show(later, case, object) { break }
    if not draft.is_closed(later, case) { return true }
  }

  false
}
