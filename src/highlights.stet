// Gives each case its highlight, before anything else is planned. So its own case has the first
// call on its days, its light and its limits, and it can only fill another with what is left.
import ./draft { Draft }
import ./holdings { CaseId, ObjectId }

// Each highlight goes in as early as it can, and stays as long as it can.
pub fn pin(edit draft: Draft) {
  museum = draft.museum
  for case: CaseId, details in museum.cases {
    object = details.highlight else continue
    for step in 0..draft.steps.size {
      if draft.slot(step, case) is not :empty { continue }
      end = next_run(draft, step, case, object) else continue
      for added in step..end { draft.pin(added, case, object) }
    }
  }
}

// Returns the end of the shortest run from this step that the highlight can be added for. One that
// is already on show may go on for closed steps alone.
fn next_run(draft: Draft, step: Size, case: CaseId, object: ObjectId) -> Size? {
  is_on_show = step > 0 and draft.slot(step - 1, case) is :pinned(_)
  if is_on_show { return draft.shortest_run_through(step, step, case, object) }
  draft.shortest_run(step, case, object)
}
