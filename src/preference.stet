// Which of its candidates a case would rather have. What is allowed is up to candidates.stet.
import ./calendar { Days, Period }
import ./draft { Draft }
import ./holdings { CaseId, ObjectId }

// Where an object was just before a step, best first for rotating the displays.
type Whereabouts = resting | in_this_case | out_elsewhere

// Ranks are compared field by field, and the least is the best.
type Rank {
  needs_changeover: Bool,  // It isn't the object that is in the middle of its turn.
  whereabouts: Int,        // the position of its Whereabouts
  minus_days: F64,         // how long it's likely to stay, negated
  minus_share_left: F64,   // the share of its budget that is left, negated
  place_in_queue: Size,    // 0 for the longest wait. No two have the same, so it settles every tie.
}

Rank is Ordered

// Returns the object that the case had in the step before, unless it has had its turn.
pub fn stays_on(draft: Draft, step: Size, case: CaseId, rotation: Days) -> ObjectId? {
  if step == 0 { return none }
  :planned(object) = draft.slot(step - 1, case) else return none
  for earlier in reverse 0..step {
    if draft.slot(earlier, case) != :planned(object) { break }
    if draft.steps[step].first - draft.steps[earlier].first >= rotation { return none }
  }

  object
}

// Sorts the objects that the case could show from this step by their Rank.
pub fn best_first(
  draft: Draft,
  step: Size,
  case: CaseId,
  rotation: Days,
  objects: [ObjectId],
) -> List<ObjectId> {
  first = draft.steps[step].first
  turn = Period { first, last: first + min(rotation - 1, draft.horizon.last - first) }
  staying = stays_on(draft, step, case, rotation)
  queue = draft.longest_waiting_first(step, objects)
  var ranks = List.filled_by(queue.size, place_in_queue => {
    object = queue[place_in_queue]
    left = F64(draft.ledgers[object].least_left(turn))
    budget = F64(draft.museum.objects[object].budget)
    share_left = if budget > 0 { left / budget } else { 0.0 }
    Rank {
      needs_changeover: staying != object,
      whereabouts: Int(whereabouts(draft, step, case, object)),
      minus_days: -likely_days(draft, step, case, object, turn, left),
      minus_share_left: -share_left,
      place_in_queue,
    }
  })

  ranks.sort()
  ranks.map(rank => queue[rank.place_in_queue])
}

fn whereabouts(draft: Draft, step: Size, case: CaseId, object: ObjectId) -> Whereabouts {
  if step > 0 and draft.showings[object].get(step - 1) is some(previous) {
    return if previous == case { :in_this_case } else { :out_elsewhere }
  }

  day_before = draft.steps[step].first - 1
  records = draft.museum.objects[object].records
  record = records.first_where(record => record.stay.days.has(day_before)) else return :resting
  if record.place == :case(case) { :in_this_case } else { :out_elsewhere }
}

// Estimates how much of a turn the object would last, before it has to leave or runs out of light.
fn likely_days(
  draft: Draft,
  step: Size,
  case: CaseId,
  object: ObjectId,
  turn: Period,
  left: F64,
) -> F64 {
  next_record = draft.museum.objects[object].record_during(turn)
  var free_days = if next_record is some(record) {
    record.stay.days.first - turn.first
  } else {
    turn.day_count()
  }

  if draft.due_back(step, object) is some(day) { free_days = min(free_days, day - turn.first) }

  weekly_light = F64(draft.museum.cases[case].lighting.weekly())
  if weekly_light == 0 { F64(free_days) } else { min(F64(free_days), left / weekly_light * 7) }
}
