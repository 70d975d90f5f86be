// Closes gaps that earlier choices caused. An object may have spent its light in steps where
// another would have done, so it hands those steps over until it can afford the gap.
import ./calendar { Period }
import ./draft { Draft }
import ./holdings { CaseId, ObjectId }

// Every slot that was filled stays filled, and a trade is only kept if it fills one more.
pub fn close_gaps(edit draft: Draft) {
  museum = draft.museum

  // The steps in which each object might be replaced, in order. Those that turn out to have no
  // stand-in are dropped, so that a long gap doesn't search them again for each of its steps.
  var offers = SideTable<ObjectId, List<Size>>.filled_by(
    draft.showings.items,
    showings => showings.keys().sorted(),
  )
  for step in 0..draft.steps.size {
    for case: CaseId, details in museum.cases {
      if draft.slot(step, case) is not :empty { continue }
      for object in neighbors_first(draft, step, case, details.suits) {
        if draft.is_free(step, object)
            and free_light(edit draft, step, case, object, edit offers[object]) {
          draft.put(step, case, object)
          break
        }
      }
    }
  }
}

// Hands over the object's other steps until it can afford this one, or else changes nothing.
fn free_light(
  edit draft: Draft,
  step: Size,
  case: CaseId,
  object: ObjectId,
  edit offers: List<Size>,
) -> Bool {
  if offers.is_empty() { return false }
  var handed_over = List<(Size, CaseId)>()
  while draft.ledgers[object].shortfall(draft.stay(step, case)) is some(shortfall) {
    if hand_over(edit draft, object, shortfall.span, edit offers) is some(slot) {
      handed_over.push(slot)
      continue
    }

    for (old_step, old_case) in handed_over {
      draft.swap_in(old_step, old_case, object)
      offers.push(old_step)
    }

    offers.sort()
    return false
  }

  true
}

// Gives one of the object's steps in `span` to a stand-in, and returns that step and its case. It
// takes the latest, so that a display is shortened from its end and not broken up.
fn hand_over(
  edit draft: Draft,
  object: ObjectId,
  span: Period,
  edit offers: List<Size>,
) -> (Size, CaseId)? {
  while offers.find_last_where(step => draft.steps[step].overlaps(span)) is some(at) {
    step = offers.remove(at)
    case = draft.showings[object].get(step) else panic("only a step that it has is offered")
    if draft.stay(step, case).light_in(span) == 0 { continue }
    suits = neighbors_first(draft, step, case, draft.museum.cases[case].suits)
    stand_in = suits.first_where(other => draft.can_show(step, case, other)) else continue
    draft.swap_in(step, case, stand_in)
    return (step, case)
  }

  none
}

// Puts first the objects that the case has just before or after the step, which save a changeover.
fn neighbors_first(draft: Draft, step: Size, case: CaseId, objects: [ObjectId]) -> List<ObjectId> {
  before = if step > 0 { draft.slot(step - 1, case) } else { :empty }
  after = if step + 1 < draft.steps.size { draft.slot(step + 1, case) } else { :empty }
  objects.sorted_by(object => before != :planned(object) and after != :planned(object))
}
