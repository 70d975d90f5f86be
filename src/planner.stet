// Chooses what goes in each case.
import ./audit
import ./calendar { Days, Period }
import ./candidates { Pass }
import ./changeovers
import ./draft { Draft }
import ./gap_audit
import ./gaps
import ./highlight_audit
import ./highlights
import ./holdings { CaseId, Museum, ObjectId }
import ./matching
import ./preference
import ./schedule { Content, Entry, Schedule }
import ./steps { are_right, cut }
import ./trades

pub data Settings {
  horizon: Period,
  step: Days,      // how often a case can be changed
  rotation: Days,  // how long an object stays before another gets a turn
}

pub fn plan(museum: Museum, settings: Settings) -> Schedule {
  claim audit.is_safe(museum, result) and result.horizon == settings.horizon
  claim gap_audit.explains_gaps(museum, result)
  claim highlight_audit.keeps_highlights(museum, result)
  claim are_right(result.steps, museum, settings.horizon, settings.step)

  horizon = settings.horizon
  steps = cut(museum, horizon, settings.step)
  schedule = Schedule { horizon, steps, entries: propose(museum, settings, steps) }
  if not audit.check(museum, schedule) { panic("the planner made an unsafe schedule") }
  if not gap_audit.check(museum, schedule) { panic("the planner left a gap without a true reason") }
  if not highlight_audit.check(museum, schedule) { panic("the planner left out a highlight") }
  schedule
}

fn propose(museum: Museum, settings: Settings, steps: [Period]) -> List<Entry> {
  var draft = Draft.new(museum, settings.horizon, steps)
  highlights.pin(edit draft)

  // Any change can free light for a step that was already passed. So each pass is repeated until it
  // fills nothing, which leaves no gap that an object could fill.
  while run_pass(edit draft, :rotating, settings.rotation) {}

  // An object that is dropped from a closed case may be just what an open one lacks. Filling that
  // can move others, which may leave another display unseen.
  drop_unseen_displays(edit draft)
  while run_pass(edit draft, :reusing, settings.rotation) { drop_unseen_displays(edit draft) }

  // Displays run on through the empty closed steps beside them, of which there may be several.
  while run_pass(edit draft, :extending, settings.rotation) {}

  entries(draft)
}

// Goes over the steps once, and says whether that filled any.
fn run_pass(edit draft: Draft, pass: Pass, rotation: Days) -> Bool {
  empty_before = draft.empty_count()
  match pass {
    :rotating => {
      for step in 0..draft.steps.size {
        continue_turns(edit draft, step, rotation)
        match_step(edit draft, pass, step, rotation)
      }

      trades.close_gaps(edit draft)
      changeovers.close_gaps(edit draft)
    }
    :reusing => {
      for step in 0..draft.steps.size { match_step(edit draft, pass, step, rotation) }
      changeovers.close_gaps(edit draft)
    }
    :extending => for step in 0..draft.steps.size {
      if not draft.has_empty_closed_case(step) { continue }
      match_step(edit draft, pass, step, rotation)
      run_through_closed_step(edit draft, step)
    }
  }

  draft.empty_count() != empty_before
}

// Leaves each object that is in the middle of its turn in its case, if it can stay.
fn continue_turns(edit draft: Draft, step: Size, rotation: Days) {
  museum = draft.museum
  for case: CaseId, _ in museum.cases {
    if draft.slot(step, case) is not :empty { continue }
    object = preference.stays_on(draft, step, case, rotation) else continue
    if candidates.can_run_on(draft, step, case, object) { draft.put(step, case, object) }
  }
}

// Fills as many of the step's empty cases as their candidates allow, and leaves the others filled.
fn match_step(edit draft: Draft, pass: Pass, step: Size, rotation: Days) {
  museum = draft.museum
  if not draft.has_empty_case(step) { return }

  // The step's objects are taken out meanwhile, so that each is judged for any case by its light in
  // the other steps alone. One whose limits need this step stays where it is.
  var holders = List<ObjectId?>()
  for case: CaseId, _ in museum.cases {
    can_leave = draft.slot(step, case) is :planned(object)
      and draft.limits_allow_moves(object, [(step, none)])
    holders.push(if can_leave { draft.take_out(step, case) } else { none })
  }

  earlier_holders = copy holders
  matching.fill(edit holders, at => {
    case = CaseId.at(museum.cases, at)
    if draft.slot(step, case) is :empty { choices(draft, pass, step, case, rotation) } else { [] }
  })

  for case: CaseId, _ in museum.cases {
    object = holders[Int(case)] else continue
    is_put_back = earlier_holders[Int(case)] == object
    end = if is_put_back { step + 1 } else { candidates.run_end(draft, pass, step, case, object) }
    for added in step..end { draft.put(added, case, object) }
  }
}

// Returns the case's candidates for the step, best first.
fn choices(draft: Draft, pass: Pass, step: Size, case: CaseId, rotation: Days) -> List<ObjectId> {
  objects = candidates.for_step(draft, pass, step, case)
  match pass {
    :reusing if draft.is_closed(step, case) => draft.longest_waiting_first(step, objects)
    :rotating | :reusing => preference.best_first(draft, step, case, rotation, objects)
    :extending => objects  // The display before the step comes before the one after it.
  }
}

// Gives each case that is closed and still empty to a display beside it, which the matching leaves
// out if its object has limits.
fn run_through_closed_step(edit draft: Draft, step: Size) {
  museum = draft.museum
  for case: CaseId, _ in museum.cases {
    if draft.slot(step, case) is not :empty or not draft.is_closed(step, case) { continue }
    object = draft.neighbors(step, case)
        .first_where(neighbor => candidates.can_run_on(draft, step, case, neighbor))
      else continue
    draft.put(step, case, object)
  }
}

// A display is left with only closed days if its open steps went to another object.
fn drop_unseen_displays(edit draft: Draft) {
  museum = draft.museum
  for case: CaseId, details in museum.cases {
    for run in draft.runs(case) {
      if run.slot is :planned(_) and museum.is_closed_for(details, run.days) {
        for step in run.start..run.end { _ = draft.take_out(step, case) }
      }
    }
  }
}

fn entries(draft: Draft) -> List<Entry> {
  var found = List<Entry>()
  for case: CaseId, _ in draft.museum.cases {
    for run in draft.runs(case) {
      content: Content = match run.slot {
        :planned(object) | :pinned(object) => :planned(object)
        :on_file(object) => :on_file(object)
        :empty => :gap(gaps.explain(draft, case, run))
      }

      found.push(Entry { case, days: run.days, content })
    }
  }

  found
}
