// Chooses what goes in each case.
import ./audit
import ./calendar { Days, Period }
import ./changeovers
import ./draft { Draft }
import ./gap_audit
import ./gaps
import ./highlight_audit
import ./highlights
import ./holdings { CaseId, Museum, ObjectId }
import ./matching
import ./preference
import ./schedule { Content, Entry, Schedule }
import ./steps { are_right, cut }
import ./trades

pub data Settings {
  horizon: Period,
  step: Days,      // how often a case can be changed
  rotation: Days,  // how long an object stays before another gets a turn
}

pub fn plan(museum: Museum, settings: Settings) -> Schedule {
  claim audit.is_safe(museum, result) and result.horizon == settings.horizon
  claim gap_audit.explains_gaps(museum, result)
  claim highlight_audit.keeps_highlights(museum, result)
  claim are_right(result.steps, museum, settings.horizon, settings.step)

  horizon = settings.horizon
  steps = cut(museum, horizon, settings.step)
  schedule = Schedule { horizon, steps, entries: propose(museum, settings, steps) }
  if not audit.check(museum, schedule) { panic("the planner made an unsafe schedule") }
  if not gap_audit.check(museum, schedule) { panic("the planner left a gap without a true reason") }
  if not highlight_audit.check(museum, schedule) { panic("the planner left out a highlight") }
  schedule
}

fn propose(museum: Museum, settings: Settings, steps: [Period]) -> List<Entry> {
  var draft = Draft.new(museum, settings.horizon, steps)
  highlights.pin(edit draft)

  // Any change can free light for a step that was already passed. So this goes on until a whole
  // round fills nothing, which leaves no gap that an object could fill.
  loop {
    empty_before = draft.empty_count()
    for step in 0..draft.steps.size { fill_step(edit draft, step, settings.rotation) }
    trades.close_gaps(edit draft)
    changeovers.close_gaps(edit draft)
    if draft.empty_count() == empty_before { break }
  }

  reuse_unseen_objects(edit draft, settings.rotation)
  extend_through_closed_steps(edit draft)
  entries(draft)
}

// Fills as many of this step's cases as the other steps leave light for.
fn fill_step(edit draft: Draft, step: Size, rotation: Days) {
  museum = draft.museum
  for case: CaseId, _ in museum.cases {
    if draft.slot(step, case) is not :empty { continue }
    object = preference.stays_on(draft, step, case, rotation) else continue
    if draft.can_show(step, case, object) { draft.put(step, case, object) }
  }

  match_step(edit draft, step, (emptied, case) => preference.choices(emptied, step, case, rotation))
}

// Fills as many of the step's empty cases as `choices` allows, and leaves the others filled. An
// object with limits is added for its shortest run, so the draft keeps the limits throughout.
fn match_step(edit draft: Draft, step: Size, choices: fn(Draft, CaseId) -> List<ObjectId>) {
  museum = draft.museum
  if not draft.has_empty_case(step) { return }

  // The step's objects are taken out meanwhile, so that each is judged for any case by its light in
  // the other steps alone. One whose limits need this step stays where it is.
  var holders = List<ObjectId?>()
  for case: CaseId, _ in museum.cases {
    can_leave = draft.slot(step, case) is :planned(object)
      and draft.limits_allow_moves(object, [(step, none)])
    holders.push(if can_leave { draft.take_out(step, case) } else { none })
  }

  earlier_holders = copy holders
  matching.fill(edit holders, at => {
    case = CaseId.at(museum.cases, at)
    if draft.slot(step, case) is :empty { choices(draft, case) } else { [] }
  })

  for case: CaseId, _ in museum.cases {
    object = holders[Int(case)] else continue
    end = if earlier_holders[Int(case)] != object and museum.objects[object].has_limits() {
      draft.shortest_run(step, case, object) else panic("it's only a choice if it has a run")
    } else {
      step + 1
    }

    for added in step..end { draft.put(added, case, object) }
  }
}

// An object that is dropped from a closed case may be just what an open one lacks. Filling that can
// move others, which may free light or leave another display unseen, so this repeats too.
fn reuse_unseen_objects(edit draft: Draft, rotation: Days) {
  loop {
    drop_unseen_displays(edit draft)
    empty_before = draft.empty_count()
    for step in 0..draft.steps.size {
      match_step(edit draft, step, (emptied, case) => {
        if not emptied.is_closed(step, case) {
          return preference.choices(emptied, step, case, rotation)
        }

        // A run may need this closed step to be long enough, and always has an open one too.
        with_runs = emptied.museum.cases[case].suits.filter(object => {
          emptied.museum.objects[object].has_limits()
            and emptied.shortest_run(step, case, object) is not none
        })

        emptied.longest_waiting_first(step, with_runs)
      })
    }

    changeovers.close_gaps(edit draft)
    if draft.empty_count() == empty_before { break }
  }
}

// A display is left with only closed days if its open steps went to another object.
fn drop_unseen_displays(edit draft: Draft) {
  museum = draft.museum
  for case: CaseId, details in museum.cases {
    for run in draft.runs(case) {
      if run.slot is :planned(_) and museum.is_closed_for(details, run.days) {
        for step in run.start..run.end { _ = draft.take_out(step, case) }
      }
    }
  }
}

// Runs displays on through the empty closed steps beside them, which cost no light. There may be
// several in a row, so this repeats until none is gained.
fn extend_through_closed_steps(edit draft: Draft) {
  museum = draft.museum
  loop {
    empty_before = draft.empty_count()
    for step in 0..draft.steps.size {
      if not draft.has_empty_closed_case(step) { continue }
      match_step(edit draft, step, (emptied, case) => {
        if not emptied.is_closed(step, case) { return [] }
        emptied.neighbors(step, case).filter(object => {
          emptied.is_free(step, object) and not museum.objects[object].has_limits()
        })
      })

      // Objects with limits stay out of that matching. Moving one would shorten its display, which
      // could then have grown at its other end to fill an open step.
      for case: CaseId, _ in museum.cases {
        if draft.slot(step, case) is not :empty or not draft.is_closed(step, case) { continue }
        neighbors = draft.neighbors(step, case)
        object = neighbors.first_where(object => draft.can_show(step, case, object)) else continue
        draft.put(step, case, object)
      }
    }

    if draft.empty_count() == empty_before { break }
  }
}

fn entries(draft: Draft) -> List<Entry> {
  var found = List<Entry>()
  for case: CaseId, _ in draft.museum.cases {
    for run in draft.runs(case) {
      content: Content = match run.slot {
        :planned(object) | :pinned(object) => :planned(object)
        :on_file(object) => :on_file(object)
        :empty => :gap(gaps.explain(draft, case, run))
      }

      found.push(Entry { case, days: run.days, content })
    }
  }

  found
}
