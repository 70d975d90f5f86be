// The objects and cases that a schedule is made for, with the displays and loans that are on file.
import ./calendar { Days, Period, Years }
import ./light { Budget, Lighting, Stay }

pub type ObjectId = index of Museum.objects
pub type CaseId = index of Museum.cases

pub data Museum { objects: List<Object>, cases: List<Case> }

pub data Object {
  name: Text,
  title: Text = "",
  group: Text = "",
  budget: Budget,  // the most light that any span may have
  years: Years,    // the length of a span
  records: List<Record> = [],
  limits: Limits = Limits {},
}

pub type RestDays = Int where it >= 0

// How an object may be handled. The defaults rule nothing out.
pub data Limits { min_days: Days = 1, max_days: Days? = none, rest_days: RestDays = 0 }

pub fn Object.has_limits(self) -> Bool { @limits != Limits {} }

pub data Case {
  name: Text,
  lighting: Lighting,
  suits: List<ObjectId>,
  highlight: ObjectId? = none,  // It suits this case, and is no other's highlight.
}

// A display or a loan that is on file. It may be over, under way or promised, and the planner never
// changes it.
pub data Record { place: Place, stay: Stay }

pub type Place = case(CaseId) | other_display | loan(borrower: Text)

// The museum is closed on a day that is dark in every case, though some case is lit on other
// weekdays.
pub spec fn has_open_day(museum: Museum, days: Period) -> Bool {
  (any day in days.first..days.last + 1 { is_lit(museum, day) })
    or (every day in 0..7 { not is_lit(museum, day) })
}

pub spec fn is_lit(museum: Museum, day: Int) -> Bool {
  any case in museum.cases { light.day_light(case.lighting, day) > 0 }
}

// Says whether the museum is closed on all of these days.
pub fn Museum.is_closed(self, days: Period) -> Bool {
  claim result == not has_open_day(self, days)

  @cases.all(case => Stay { days, lighting: case.lighting }.light() == 0)
    and @cases.any(case => case.lighting.weekly() > 0)
}

// A day is closed for a case if the museum is closed, or if the case is dark on it but lit on other
// weekdays.
pub spec fn has_open_day_for(museum: Museum, case: Case, days: Period) -> Bool {
  if (any day in 0..7 { light.day_light(case.lighting, day) > 0 }) {
    any day in days.first..days.last + 1 { light.day_light(case.lighting, day) > 0 }
  } else {
    has_open_day(museum, days)
  }
}

// Says whether all of these days are closed for the case.
pub fn Museum.is_closed_for(self, case: Case, days: Period) -> Bool {
  claim result == not has_open_day_for(self, case, days)

  if case.lighting.weekly() > 0 {
    Stay { days, lighting: case.lighting }.light() == 0
  } else {
    @is_closed(days)
  }
}

pub fn Object.stays(self) -> List<Stay> { @records.map(record => record.stay) }

// Returns a display or a loan that has the object on any of these days.
pub fn Object.record_during(self, days: Period) -> read Record? {
  @records.first_where(record => record.stay.days.overlaps(days))
}

pub fn Object.loans_lit_in(self, span: Period) -> List<Record> {
  @records.filter(record => record.place is :loan(_) and record.stay.light_in(span) > 0)
}
