// A plan in progress: what each case has in each step, and the light that each object has left.
import ./calendar { Day, Period }
import ./handling { Itinerary }
import ./holdings { CaseId, Museum, ObjectId }
import ./ledger { Ledger }
import ./light { Stay }
import ./steps { days_of }

pub type Slot =
  | empty
  | planned(ObjectId)
  | pinned(ObjectId)  // The case's highlight is planned for it, and can't be taken out.
  | on_file(ObjectId)

pub type Draft {
  pub readonly museum: read Museum,
  pub readonly horizon: Period,
  pub readonly steps: List<Period>,
  pub readonly ledgers: SideTable<ObjectId, Ledger>,
  pub readonly itineraries: SideTable<ObjectId, Itinerary>,
  // For each object, the case that it's planned for in each step where it has one.
  pub readonly showings: SideTable<ObjectId, Map<Size, CaseId>>,
  slots: SideTable<CaseId, List<Slot>>,
  // For each highlight, the steps in which it's pinned, in order.
  pins: Map<ObjectId, List<Size>> = Map(),
}

// Starts with only the displays that are on file. `steps` are the horizon's, from `steps.cut`.
pub fn Draft.new(museum: Museum, horizon: Period, take steps: List<Period>) -> Draft {
  var slots =
    SideTable<CaseId, List<Slot>>.filled(museum.cases, List.filled(steps.size, Slot.empty))
  for booking in bookings(museum, horizon) {
    for step, days in steps {
      if days.overlaps(booking.days) { slots[booking.case][step] = :on_file(booking.object) }
    }
  }

  Draft {
    museum,
    horizon,
    steps,
    ledgers: SideTable<ObjectId, Ledger>.filled_by(
      museum.objects,
      object => Ledger.new(object, horizon),
    ),
    itineraries: SideTable<ObjectId, Itinerary>.filled_by(
      museum.objects,
      object => Itinerary.of(object),
    ),
    showings: SideTable<ObjectId, Map<Size, CaseId>>.filled(museum.objects, Map()),
    slots,
  }
}

// The part of a display on file that takes up one of the cases during the horizon.
type Booking { case: CaseId, object: ObjectId, days: Period }

fn bookings(museum: Museum, horizon: Period) -> List<Booking> {
  var found = List<Booking>()
  for id: ObjectId, object in museum.objects {
    for record in object.records {
      if record.place is :case(case) and record.stay.days.overlap(horizon) is some(days) {
        found.push(Booking { case, object: id, days })
      }
    }
  }

  found
}

pub fn Draft.is_closed(self, step: Size, case: CaseId) -> Bool {
  @museum.is_closed_for(@museum.cases[case], @steps[step])
}

// Returns the first step from `start` on that is open for the case.
pub fn Draft.next_open_step(self, start: Size, case: CaseId) -> Size? {
  for step in start..@steps.size {
    if not @is_closed(step, case) { return step }
  }

  none
}

pub fn Draft.slot(self, step: Size, case: CaseId) -> Slot { @slots[case][step] }

// Returns the objects that are planned for the case just before and just after the step.
pub fn Draft.neighbors(self, step: Size, case: CaseId) -> List<ObjectId> {
  [step - 1, step + 1].filter_map(beside => {
    if @slots[case].get(beside) is some(:planned(object)) { object } else { none }
  })
}

// An object waits from the last day of its latest display or loan before the step, and one that has
// had none goes before all. Every choice among objects settles its ties by this order. The sort is
// stable, so those that have waited equally long keep the order that they were given in.
pub fn Draft.longest_waiting_first(self, step: Size, objects: [ObjectId]) -> List<ObjectId> {
  var waiting = objects.map(object => {
    (@itineraries[object].last_out_before(@steps[step].first) else Int.min_value(), object)
  })

  waiting.sort_by_int(((since, _)) => since)
  waiting.map(((_, object)) => object)
}

// Puts first the objects that the case has just before or after the step, which save a changeover.
// Among those, and among the rest, the longest wait goes first.
pub fn Draft.neighbors_first(
  self,
  step: Size,
  case: CaseId,
  objects: [ObjectId],
) -> List<ObjectId> {
  neighbors = @neighbors(step, case)
  queue = @longest_waiting_first(step, objects)
  queue.filter(object => neighbors.has(object)) + queue.filter(object => not neighbors.has(object))
}

// Returns the first step of the run that has this one.
pub fn Draft.run_start(self, step: Size, case: CaseId) -> Size {
  (@slots[case][..step].find_last_where(slot => slot != @slot(step, case)) else -1) + 1
}

// The steps `start..end`, in which a case doesn't change.
pub data Run { start: Size, end: Size, days: Period, slot: Slot }

pub fn Draft.runs(self, case: CaseId) -> List<Run> {
  var found = List<Run>(), start = 0
  for end in 1..=@steps.size {
    slot = @slot(start, case)
    if end < @steps.size and @slot(end, case) == slot { continue }
    found.push(Run { start, end, days: days_of(@steps, start, end), slot })
    start = end
  }

  found
}

pub fn Draft.has_empty_case(self, step: Size) -> Bool {
  @slots.items.any(row => row[step] is :empty)
}

pub fn Draft.has_empty_closed_case(self, step: Size) -> Bool {
  for case: CaseId, _ in @museum.cases {
    if @slot(step, case) is :empty and @is_closed(step, case) { return true }
  }

  false
}

pub fn Draft.empty_count(self) -> Int { @slots.items.sum(row => row.count(slot => slot is :empty)) }

// Returns the stay that an object would have in this case during this step.
pub fn Draft.stay(self, step: Size, case: CaseId) -> Stay {
  Stay { days: @steps[step], lighting: @museum.cases[case].lighting }
}

// Says whether the object has nowhere else to be during the step.
pub fn Draft.is_free(self, step: Size, object: ObjectId) -> Bool {
  not @showings[object].has(step) and @museum.objects[object].record_during(@steps[step]) is none
}

pub fn Draft.can_show(self, step: Size, case: CaseId, object: ObjectId) -> Bool {
  @is_free(step, object)
    and @limits_allow(step, case, object)
    and @ledgers[object].can_afford(@stay(step, case))
}

// Says whether the object's limits let it have this step, joined to any display that it touches.
pub fn Draft.limits_allow(self, step: Size, case: CaseId, object: ObjectId) -> Bool {
  not @museum.objects[object].has_limits()
    or @itineraries[object].breach(case, @steps[step]) is none
}

// An object is to spend this step in this case, or in none, and not where it is now.
pub type Move = (Size, CaseId?)

pub fn Draft.limits_allow_moves(self, object: ObjectId, moves: [Move]) -> Bool {
  if not @museum.objects[object].has_limits() { return true }
  var itinerary = copy @itineraries[object]
  for (step, case) in moves { itinerary.plan(@steps[step], case) }
  moves.all(((step, _)) => itinerary.keeps_limits_at(@steps[step]))
}

// Returns the end of the shortest run of empty steps that the object can be added for, which begins
// with `start` and has an open one.
pub fn Draft.shortest_run(self, start: Size, case: CaseId, object: ObjectId) -> Size? {
  @shortest_run_through(start, try @next_open_step(start, case), case, object)
}

// The same, for a run that has the step `through`, whether or not any is open.
pub fn Draft.shortest_run_through(
  self,
  start: Size,
  through: Size,
  case: CaseId,
  object: ObjectId,
) -> Size? {
  end = try @itineraries[object].shortest_run(case, @steps, start, through)
  if not @is_empty(start, end, case) or not @can_afford(start, end, case, object) { return none }
  end
}

pub fn Draft.is_empty(self, start: Size, end: Size, case: CaseId) -> Bool {
  @slots[case][start..end].all(slot => slot is :empty)
}

pub fn Draft.can_afford(self, start: Size, end: Size, case: CaseId, object: ObjectId) -> Bool {
  stay = Stay { days: days_of(@steps, start, end), lighting: @museum.cases[case].lighting }
  @ledgers[object].can_afford(stay)
}

pub fn Draft.put(edit self, step: Size, case: CaseId, object: ObjectId) {
  require @slot(step, case) is :empty and not @showings[object].has(step)

  stay = @stay(step, case)
  @ledgers[object].spend(stay)
  @itineraries[object].plan(stay.days, case)
  @showings[object][step] = case
  @slots[case][step] = :planned(object)
}

// A highlight's steps have to be pinned in order.
pub fn Draft.pin(edit self, step: Size, case: CaseId, object: ObjectId) {
  @put(step, case, object)
  @slots[case][step] = :pinned(object)
  @pins.get_or_insert(object, []).push(step)
}

// Returns the day when a highlight is next due in its own case, from this step on.
pub fn Draft.due_back(self, step: Size, object: ObjectId) -> Day? {
  pinned = try @pins.get(object)
  @steps[try pinned.get(pinned.partition_point(at => at < step))].first
}

// Empties a slot and returns its object, if one is planned for it and isn't pinned.
pub fn Draft.take_out(edit self, step: Size, case: CaseId) -> ObjectId? {
  :planned(object) = @slot(step, case) else return none
  stay = @stay(step, case)
  @ledgers[object].refund(stay)
  @itineraries[object].plan(stay.days, none)
  _ = @showings[object].swap_remove(step)
  @slots[case][step] = :empty
  object
}
