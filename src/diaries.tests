// The slow model's calendar and sums. They work day by day, and call none of the program's.
import time { Date }
import ./calendar { Period }
import ./holdings { Case, Museum, Object }
import ./light { Lighting }
import ./museums { calendar_days, origin }
import ./planner { Settings }

// An object's life, day by day: how many places it's in, and the light that it gets. It runs from
// `origin` through the horizon and the last of the object's records.
pub data Diary { places: List<Int>, light: List<Int> }

pub fn Diary.new(last: Int) -> Diary {
  Diary { places: List.filled(last + 1 - origin, 0), light: List.filled(last + 1 - origin, 0) }
}

pub fn Diary.add(edit self, days: Period, lighting: Lighting) {
  for day in days.first..=days.last {
    @places[day - origin] += 1
    @light[day - origin] += lighting.lux
      * lighting.hours[Date.from_day_number(day).weekday() - 1].units
  }
}

pub fn diary_on_file(object: Object, horizon: Period) -> Diary {
  ends = object.records.map(record => record.stay.days.last)
  var diary = Diary.new(max(horizon.last, ends.max() else origin))
  for record in object.records { diary.add(record.stay.days, record.stay.lighting) }
  diary
}

// Each span is a range of positions, which may run past the end of a diary.
fn all_spans(years: Int) -> List<(Int, Int)> {
  var spans = List<(Int, Int)>(), end = 0
  for start in 0..calendar_days {
    from = Date.from_day_number(origin + start)
    loop {
      date = Date.from_day_number(origin + end)
      if (date.year, date.month, date.day) >= (from.year + years, from.month, from.day) { break }
      end += 1
    }

    spans.push((start, end))
  }

  spans
}

const spans_by_years: List<List<(Int, Int)>> = List.filled_by(11, years => all_spans(years))

// Returns the light in the span that begins on each of the diary's days.
fn Diary.span_totals(self, years: Int) -> List<Int> {
  var totals: List<Int> = [0]
  for at, light in @light { totals.push(totals[at] + light) }
  spans_by_years[years][..@light.size].map(
    ((start, end)) => totals[min(end, @light.size)] - totals[start]
  )
}

// Says whether some span has more light than it had before, and more than the budget.
pub fn does_harm(object: Object, before: Diary, after: Diary) -> Bool {
  was = before.span_totals(object.years)
  for start, now in after.span_totals(object.years) {
    if now > max(was[start], object.budget.units) { return true }
  }

  false
}

// Returns the most light in any span that hasn't ended before the horizon.
pub fn Diary.peak(self, years: Int, horizon: Period) -> Int {
  var most = 0
  for start, total in @span_totals(years) {
    (_, end) = spans_by_years[years][start]
    if origin + end > horizon.first { most = max(most, total) }
  }

  most
}

// Returns the spans that are over the object's budget, and haven't ended before the horizon.
pub fn Diary.spans_over(self, object: Object, horizon: Period) -> List<Period> {
  var over = List<Period>()
  for start, total in @span_totals(object.years) {
    (_, end) = spans_by_years[object.years][start]
    if origin + end > horizon.first and total > object.budget.units {
      over.push(Period { first: origin + start, last: origin + end - 1 })
    }
  }

  over
}

fn is_lit(museum: Museum, first: Int, last: Int) -> Bool {
  for day in first..=last {
    weekday = Date.from_day_number(day).weekday() - 1
    if museum.cases.any(case => case.lighting.lux > 0 and case.lighting.hours[weekday] > 0) {
      return true
    }
  }

  false
}

pub fn is_closed(museum: Museum, days: Period) -> Bool {
  is_lit(museum, origin, origin + 6) and not is_lit(museum, days.first, days.last)
}

// On each of the days, the museum is closed, or the case is dark though it's lit on other weekdays.
pub fn is_closed_for(museum: Museum, case: Case, days: Period) -> Bool {
  is_ever_lit = light_of(Period { first: origin, last: origin + 6 }, case.lighting) > 0
  for day in days.first..=days.last {
    today = Period { first: day, last: day }
    is_dark = is_ever_lit and light_of(today, case.lighting) == 0
    if not is_dark and not is_closed(museum, today) { return false }
  }

  true
}

// Splits a gap after each regular step that has an open day or a record's last day, and wherever a
// display on file in a case begins or ends.
pub fn steps_of(museum: Museum, settings: Settings, gap: Period) -> List<Period> {
  var edges = Set<Int>(), ends = List<Int>()
  for object in museum.objects {
    for record in object.records {
      ends.push(record.stay.days.last)
      if record.place is :case(_) {
        edges.extend([record.stay.days.first, record.stay.days.last + 1])
      }
    }
  }

  var steps = List<Period>(), first = gap.first
  for last in gap.first..=gap.last {
    is_regular = (last + 1 - settings.horizon.first) % settings.step == 0
    regular = Period { first: last + 1 - settings.step, last }
    is_cut = is_regular
      and (not is_closed(museum, regular) or ends.any(end => regular.first <= end <= last))
    if last == gap.last or edges.has(last + 1) or is_cut {
      steps.push(Period { first, last })
      first = last + 1
    }
  }

  steps
}

// Returns the light that these days give, or just those of them that are `within` a span.
pub fn light_of(days: Period, lighting: Lighting, within: Period? = none) -> Int {
  span = within else days
  var total = 0
  for day in max(days.first, span.first)..=min(days.last, span.last) {
    total += lighting.lux * lighting.hours[Date.from_day_number(day).weekday() - 1].units
  }

  total
}

pub fn is_whole_span(span: Period, years: Int) -> Bool {
  spans_by_years[years].get(span.first - origin) == (span.first - origin, span.last + 1 - origin)
}
