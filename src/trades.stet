// Closes gaps that earlier choices caused. An object may have spent its light in steps where
// another would have done, so it hands those steps over until it can afford the gap.
import ./calendar { Period }
import ./draft { Draft, Move }
import ./holdings { CaseId, ObjectId }
import ./light { LuxHours }
import ./trial { Trial }

// What one pass has learned, so that a long gap doesn't repeat a failed search in each of its
// steps. It can go out of date during the pass, which may miss a trade but never allows a wrong
// one.
type Search {
  // The steps from which each object might still be relieved, in order.
  offers: SideTable<ObjectId, List<Size>>,
  dead_ends: Map<ObjectId, DeadEnd>,
  without_stand_in: Set<(Size, CaseId)>,
}

// An object handed over all that it could in this span, and still had only this much light left. A
// span may begin or end inside a step, so a step is judged by just the light that it adds there.
type DeadEnd { span: Period, left: LuxHours }

// New objects for some of the cases in one step, which leave the object in need with less light.
type Relief { step: Size, placings: List<(CaseId, ObjectId)> }

// Every slot that was filled stays filled, and a trade is only kept if it fills one more.
pub fn close_gaps(edit draft: Draft) {
  museum = draft.museum
  offers =
    SideTable<ObjectId, List<Size>>.filled_by(draft.showings.items, steps => steps.keys().sorted())
  var search = Search { offers, dead_ends: Map(), without_stand_in: Set() }
  for step in 0..draft.steps.size {
    for case: CaseId, details in museum.cases {
      if draft.slot(step, case) is not :empty { continue }
      if draft.is_closed(step, case) { continue }  // It isn't empty for lack of light.
      hopefuls = details.suits.filter(object => search.is_worth_trying(draft, step, case, object))
      for object in draft.neighbors_first(step, case, hopefuls) {
        if not search.free_light(edit draft, step, case, object) { continue }
        draft.put(step, case, object)
        search.offer(object, step)
        break
      }
    }
  }
}

fn Search.offer(edit self, object: ObjectId, step: Size) {
  edit steps = @offers[object]
  at = steps.partition_point(offered => offered < step)
  if steps.get(at) != step { steps.insert(at, step) }
}

fn Search.is_worth_trying(self, draft: Draft, step: Size, case: CaseId, object: ObjectId) -> Bool {
  if @offers[object].is_empty() or not draft.is_free(step, object) { return false }
  if @dead_ends.get(object) is some(end) and draft.stay(step, case).light_in(end.span) > end.left {
    return false
  }

  draft.limits_allow(step, case, object)
}

// Hands over the object's other steps until it can be shown in this one, or else changes nothing.
fn Search.free_light(
  edit self,
  edit draft: Draft,
  step: Size,
  case: CaseId,
  object: ObjectId,
) -> Bool {
  stay = draft.stay(step, case)
  var trial = Trial.new()
  while draft.ledgers[object].shortfall(stay) is some(shortfall) {
    relief = @find_relief(draft, object, shortfall.span, (step, case)) else {
      for handed_over in trial.changed_steps() { @offer(object, handed_over) }
      trial.undo(edit draft)
      @dead_ends[object] = DeadEnd { span: shortfall.span, left: max(shortfall.left, 0) }
      return false
    }

    // An object has to leave its case before it can go into another.
    for (changed, _) in relief.placings { trial.give(edit draft, relief.step, changed, none) }
    for (changed, other) in relief.placings { trial.give(edit draft, relief.step, changed, other) }
    if draft.showings[object].has(relief.step) { @offer(object, relief.step) }
  }

  true
}

// Finds a change that gives the object less light in `span`. It tries the latest step first, so
// that a display is shortened from its end and not broken up. Its limits have to hold once it has
// the `wanted` step too.
fn Search.find_relief(
  edit self,
  draft: Draft,
  object: ObjectId,
  span: Period,
  wanted: Move,
) -> Relief? {
  while @offers[object].find_last_where(step => draft.steps[step].overlaps(span)) is some(at) {
    step = @offers[object].remove(at)
    case = draft.showings[object].get(step) else panic("only a step that it has is offered")
    if draft.slot(step, case) is :pinned(_) { continue }
    if draft.stay(step, case).light_in(span) == 0 { continue }
    can_leave = draft.limits_allow_moves(object, [wanted, (step, none)])
    if can_leave and @stand_in(draft, step, case) is some(other) {
      return Relief { step, placings: [(case, other)] }
    }

    if @find_exchange(draft, step, case, object, wanted, can_leave) is some(relief) {
      return relief
    }
  }

  none
}

fn Search.stand_in(edit self, draft: Draft, step: Size, case: CaseId) -> ObjectId? {
  if @without_stand_in.has((step, case)) { return none }
  available = draft.museum.cases[case].suits.filter(other => draft.can_show(step, case, other))
  if draft.neighbors_first(step, case, available).first() is some(other) { return other }

  @without_stand_in.add((step, case))
  none
}

// Finds an object that can come over from another case, which then gets a stand-in, or gets
// `object` if it's dimmer.
fn Search.find_exchange(
  edit self,
  draft: Draft,
  step: Size,
  case: CaseId,
  object: ObjectId,
  wanted: Move,
  can_leave: Bool,
) -> Relief? {
  museum = draft.museum
  on_show = museum.cases[case].suits.filter(other => draft.showings[other].has(step))
  for other in draft.neighbors_first(step, case, on_show) {
    other_case = draft.showings[other].get(step) else panic("it's on show")
    if draft.slot(step, other_case) is :pinned(_) { continue }
    if other == object or not draft.limits_allow_moves(other, [(step, case)]) { continue }
    can_swap = is_dimmer(draft, step, other_case, case)
      and museum.cases[other_case].suits.has(object)
      and draft.limits_allow_moves(object, [wanted, (step, other_case)])
    stand_in = if can_leave { @stand_in(draft, step, other_case) } else { none }
    refill = stand_in else if can_swap { object } else { continue }
    if draft.ledgers[other].can_afford(
      draft.stay(step, case),
      instead_of: museum.cases[other_case].lighting,
    ) {
      return Relief { step, placings: [(case, other), (other_case, refill)] }
    }
  }

  none
}

// Says whether a case gives less light than another in this step, and no more on any of its days.
// Then moving to it can't put any span over budget, wherever the span ends.
fn is_dimmer(draft: Draft, step: Size, case: CaseId, than: CaseId) -> Bool {
  dim = draft.stay(step, case)
  bright = draft.stay(step, than)
  for day in dim.days.first..=min(dim.days.last, dim.days.first + 6) {
    if dim.lighting.on(day) > bright.lighting.on(day) { return false }
  }

  dim.light() < bright.light()
}
