// Closes gaps that only come from where a changeover falls. An object that has no room for its
// shortest display in a gap may have enough if the display before the gap ends sooner. And a
// display that can't last any longer may reach the gap if it begins later.
import ./draft { Draft }
import ./holdings { CaseId, ObjectId }
import ./trial { Trial }

// The displays before a changeover couldn't make way. `remnant` is the fewest steps that any of
// them had been cut to.
type Blocked { remnant: Size }

// Every slot that was filled stays filled, and a change is only kept if it fills an open step.
pub fn close_gaps(edit draft: Draft) {
  museum = draft.museum
  for case: CaseId, _ in museum.cases {
    for step in 1..draft.steps.size {
      if draft.slot(step, case) is :empty and draft.slot(step - 1, case) is :planned(_) {
        close_gap(edit draft, step, case)
      }
    }
  }
}

fn close_gap(edit draft: Draft, gap_start: Size, case: CaseId) {
  open = draft.next_open_step(gap_start, case) else return
  if not draft.is_empty(gap_start, open + 1, case) { return }
  if not end_sooner(edit draft, gap_start, open, case) { begin_later(edit draft, gap_start, case) }
}

// Moves the changeover at `gap_start` back by as few steps as will let an object in for the gap's
// first `open` step. Returns false if it can't.
fn end_sooner(edit draft: Draft, gap_start: Size, open: Size, case: CaseId) -> Bool {
  museum = draft.museum

  // An object without limits could have had the open step alone, if it could have had any run.
  limited = museum.cases[case].suits.filter(object => {
    museum.objects[object].has_limits() and draft.is_free(open, object)
  })

  var newcomers = draft.longest_waiting_first(open, limited), start = gap_start - 1
  while not newcomers.is_empty() and start >= 0 and draft.slot(start, case) is :planned(_) {
    // An object that isn't free here, or lacks the light from here, can't begin sooner either.
    newcomers.retain(object => {
      draft.is_free(start, object) and draft.can_afford(start, open + 1, case, object)
    })

    (object, end) = first_to_fit(draft, newcomers, start, gap_start, open, case) else {
      start -= 1
      continue
    }

    blocked = take_over(edit draft, start, end, case, object) else return true

    // Beginning a little sooner would only cut the same displays shorter, whichever object came
    // next. So this skips to where the shortest of them is left out altogether.
    start -= blocked.remnant
  }

  false
}

// Returns the first object that has a run from `start` through the `open` step, within the gap and
// its budget, and the end of that run.
fn first_to_fit(
  draft: Draft,
  objects: [ObjectId],
  start: Size,
  gap_start: Size,
  open: Size,
  case: CaseId,
) -> (ObjectId, Size)? {
  for object in objects {
    end = draft.itineraries[object].shortest_run(case, draft.steps, start, open) else continue
    if draft.is_empty(gap_start, end, case) and draft.can_afford(start, end, case, object) {
      return (object, end)
    }
  }

  none
}

// Gives the steps `start..end` to the object. If that's blocked, it changes nothing.
fn take_over(
  edit draft: Draft,
  start: Size,
  end: Size,
  case: CaseId,
  object: ObjectId,
) -> Blocked? {
  var trial = Trial.new()
  for step in start..end { trial.give(edit draft, step, case, object) }

  // A display that is now too short has to begin sooner too, which may cut the one before it.
  var changeover = start, remnant = start
  while changeover > 0
      and draft.slot(changeover - 1, case) is :planned(earlier)
      and not draft.limits_allow(changeover - 1, case, earlier) {
    first = draft.run_start(changeover - 1, case)
    remnant = min(remnant, changeover - first)
    changeover = begin_sooner(edit draft, edit trial, first, case, earlier) else {
      trial.undo(edit draft)
      return Blocked { remnant }
    }
  }

  none
}

// Adds steps before the `first` of the object's display until it keeps its limits. Returns its new
// first step, or none if it can't.
fn begin_sooner(
  edit draft: Draft,
  edit trial: Trial,
  first: Size,
  case: CaseId,
  object: ObjectId,
) -> Size? {
  var start = first
  while draft.itineraries[object].breach(case, draft.steps[start]) is some(breach) {
    if breach is not :too_short or start == 0 { return none }
    start -= 1
    can_take = draft.slot(start, case) is :empty | :planned(_)
      and draft.is_free(start, object)
      and draft.can_afford(start, start + 1, case, object)
    if not can_take { return none }
    trial.give(edit draft, start, case, object)
  }

  start
}

// Gives the first steps of the display before the gap to a stand-in, as few as will let that
// display go on into the gap. Without limits on either object, that's left to the trades.
fn begin_later(edit draft: Draft, gap_start: Size, case: CaseId) {
  museum = draft.museum
  :planned(object) = draft.slot(gap_start - 1, case) else panic("the gap follows a display")
  first = draft.run_start(gap_start - 1, case)
  suited = museum.cases[case].suits.filter(other => {
    other != object and (museum.objects[object].has_limits() or museum.objects[other].has_limits())
  })

  stand_ins =
    draft.neighbors_first(first, case, suited.filter(other => draft.is_free(first, other)))
  if stand_ins.is_empty() { return }

  var trial = Trial.new()
  for start in first + 1..=gap_start {
    trial.give(edit draft, start - 1, case, none)
    if draft.itineraries[object].breach(case, draft.steps[start]) is some(:rest_after(_)) {
      continue
    }

    end = draft.shortest_run(gap_start, case, object) else continue
    stand_in = stand_ins.first_where(other => {
      draft.itineraries[other].shortest_run(case, draft.steps, first, start - 1) == start
        and draft.can_afford(first, start, case, other)
    }) else continue

    for step in first..start { draft.put(step, case, stand_in) }
    for step in gap_start..end { draft.put(step, case, object) }
    return
  }

  trial.undo(edit draft)
}
