// What goes in each case, and when.
import ./calendar { Period }
import ./handling { Breach, Itinerary, Outing }
import ./holdings { CaseId, Museum, Object, ObjectId, Record }
import ./ledger { Shortfall }
import ./light { Stay }

// The entries of each case are in order of time.
pub data Schedule { horizon: Period, steps: List<Period>, entries: List<Entry> }

pub data Entry { case: CaseId, days: Period, content: Content }

pub type Content =
  | planned(ObjectId)
  | on_file(ObjectId)  // The user has already given the case to this object.
  | gap(Obstacles)

// What keeps out each object that suits an empty case, in order of time. A gap whose days are all
// closed for its case has none.
pub type Obstacles = Map<ObjectId, List<Obstacle>>

// What keeps a suitable object out of an empty case, on some of the gap's days.
pub data Obstacle { days: Period, reason: Reason }

pub type Reason =
  | away(Record)
  | in_case(CaseId)
  // These are the figures of the first open step, and its days that lie in the shortfall's span.
  | no_light(days: Period, shortfall: Shortfall)
  // Adding the step alone would break a limit. If it's too short, no longer run has room either.
  | breaks(Breach)
  // The step alone would be too short, and the longer runs that have room lack the light.
  | no_light_for_shortest

pub fn Reason.is_limit(self) -> Bool { self is :breaks(_) | :no_light_for_shortest }

// Returns the displays that the schedule adds for this object, each lit as its case is.
pub fn Schedule.planned_stays(self, museum: Museum, object: ObjectId) -> List<Stay> {
  @entries
    .filter(entry => entry.content == :planned(object))
    .map(entry => Stay { days: entry.days, lighting: museum.cases[entry.case].lighting })
}

// Returns the object's displays and loans on file, and the displays that the schedule adds.
pub fn Schedule.itinerary(self, object: Object, id: ObjectId) -> Itinerary {
  planned = @entries
    .filter(entry => entry.content == :planned(id))
    .map(entry => Outing { days: entry.days, case: entry.case, is_planned: true })
  Itinerary { limits: object.limits, outings: Itinerary.of(object).outings + planned }
}

pub fn Schedule.entries_of(self, case: CaseId) -> List<Entry> {
  @entries.filter(entry => entry.case == case)
}
