// Random museums for the tests. A seed always gives the same one.
import random
import ./calendar { Period }
import ./holdings { Case, CaseId, Limits, Museum, Object, ObjectId, Place, Record }
import ./light { Lighting, LuxHours, Stay }
import ./planner { Settings }

// Nothing happens before this day, or more than `calendar_days` after it.
pub const origin = 20_500
pub const calendar_days = 9000

// How long a museum's spans are, and for how many days it has records. Those include a leap day.
data Scale { fewest_years: Int, most_years: Int, day_count: Int }

const short_spans = Scale { fewest_years: 1, most_years: 2, day_count: 1600 }
const long_spans = Scale { fewest_years: 3, most_years: 10, day_count: calendar_days }

const titles: List<Text> = ["", "Silk banner", `Étude, "Hands"`]

// What one run is asked to plan.
pub data Job { museum: Museum, settings: Settings }

pub fn with_short_spans(seed: u64) -> Job {
  var rng = random.new(seed)
  museum = random_museum(edit rng, short_spans)
  first = origin + 300 + rng.below(400)
  horizon = Period { first, last: first + rng.below(600) }
  step = [1, 7, 7, 30, 400][rng.below(5)]
  Job { museum, settings: Settings { horizon, step, rotation: 1 + rng.below(100) } }
}

pub fn with_closed_days(seed: u64) -> Job {
  var rng = random.new(seed)
  var museum = random_museum(edit rng, short_spans)
  first = origin + 300 + rng.below(400)
  horizon = Period { first, last: first + rng.below(50) }
  add_closed_days(edit museum, horizon, edit rng)
  Job {
    museum,
    settings: Settings { horizon, step: 1 + rng.below(9), rotation: 1 + rng.below(30) },
  }
}

pub fn with_long_spans(seed: u64) -> Job {
  var rng = random.new(seed)
  var museum = random_museum(edit rng, long_spans)
  step = [1, 7, 30, 91, 400, 1200][rng.below(6)]
  first = origin + 300 + rng.below(4000)
  horizon = Period { first, last: first + rng.below(min(60 * step, 4500)) }
  if rng.below(3) == 0 { add_closed_days(edit museum, horizon, edit rng) }
  Job { museum, settings: Settings { horizon, step, rotation: 1 + rng.below(400) } }
}

// Takes the three kinds above in turn. None of them has limits or highlights.
pub fn of_basic_kind(seed: u64) -> Job {
  match seed % 3 {
    0 => with_short_spans(seed)
    1 => with_closed_days(seed)
    else => with_long_spans(seed)
  }
}

// Cases share their objects, and each is lit all week, on some weekdays or never. Steps are short,
// so that many are closed for one case and open for another.
pub fn with_dark_cases(seed: u64) -> Job {
  var rng = random.new(seed)
  var museum = random_museum(edit rng, short_spans)
  first = origin + 300 + rng.below(400)
  horizon = Period { first, last: first + rng.below(50) }
  for edit case in museum.cases {
    case.lighting.hours = [8; 7]
    for _ in 0..[0, 1, 3, 8][rng.below(4)] { case.lighting.hours[rng.below(7)] = 0 }
  }

  add_short_records(edit museum, horizon, edit rng)
  Job {
    museum,
    settings: Settings { horizon, step: [1, 1, 2, 7][rng.below(4)], rotation: 1 + rng.below(15) },
  }
}

// Most objects have limits of a few steps, and light for a few displays. Cases are dark on the same
// days, on different ones or on none, and records crowd the plan and the days around it.
pub fn with_limits(seed: u64) -> Job {
  var rng = random.new(seed)
  var museum = random_museum(edit rng, short_spans)
  step = [1, 1, 2, 3, 7, 7][rng.below(6)]
  first = origin + 300 + rng.below(400)
  horizon = Period { first, last: first + rng.below(30 * step) }
  closed_day = rng.below(14)
  for edit case in museum.cases {
    case.lighting.hours = [8; 7]
    for _ in 0..[0, 0, 1, 3][rng.below(4)] { case.lighting.hours[rng.below(7)] = 0 }
    if closed_day < 7 { case.lighting.hours[closed_day] = 0 }
  }

  for edit object in museum.objects {
    if rng.below(5) > 0 { object.limits = random_limits(edit rng, 6 * step) }
    if rng.below(3) > 0 {
      object.records.clear()
      object.budget = LuxHours(200 * rng.below(40 * step))
    }
  }

  if rng.below(3) > 0 {
    around = Period { first: horizon.first - 2 * step, last: horizon.last + 2 * step }
    add_short_records(edit museum, around, edit rng)
  }

  Job { museum, settings: Settings { horizon, step, rotation: 1 + rng.below(10 * step) } }
}

// Takes the kinds above in turn, with limits in half of them, and adds highlights. Many of those
// have light to spare.
pub fn with_highlights(seed: u64) -> Job {
  var rng = random.new(seed)
  var job = match seed % 4 {
    0 => of_basic_kind(seed)
    1 => with_dark_cases(seed)
    else => with_limits(seed)
  }

  add_highlights(edit job.museum, edit rng)
  for id in job.museum.cases.filter_map(case => case.highlight) {
    if rng.below(3) == 0 { job.museum.objects[id].budget = 10_000_000 }
  }

  job
}

// There are more objects than the cases need, with light to spare, and each suits every case. The
// plan outlasts their spans, and their records are only lit before it.
pub fn with_spare_objects(seed: u64) -> Job {
  var rng = random.new(seed), museum = Museum { objects: [], cases: [] }
  first = origin + 1000 + rng.below(400)
  for at in 0..8 + rng.below(12) {
    budget = LuxHours(1_000_000 * (1 + rng.below(2)))
    var object = Object { name: "Item {at}", budget, years: 1 }
    var start = origin + rng.below(3000)
    while start < first + 1000 {
      days = Period { first: start, last: start + rng.below(60) }
      lighting = if days.last < first { random_lighting(edit rng) } else { light.dark }
      place = [Place.other_display, :loan("Lyon")][rng.below(2)]
      object.records.push(Record { place, stay: Stay { days, lighting } })
      start = days.last + 1 + rng.below(1500)
    }

    museum.objects.push(object)
  }

  for at in 0..1 + rng.below(3) {
    var suits = List.filled_by(museum.objects.size, n => ObjectId.at(museum.objects, n))
    rng.shuffle(edit suits)
    lighting = Lighting { lux: 25 * rng.below(3), hours: [8; 7] }
    museum.cases.push(Case { name: "Case {at}", lighting, suits })
  }

  horizon = Period { first, last: first + rng.below(1500) }
  step = [1, 7, 30][rng.below(3)]
  Job { museum, settings: Settings { horizon, step, rotation: 20 + rng.below(100) } }
}

// Gives most cases a highlight, if a suitable object is left.
pub fn add_highlights(edit museum: Museum, edit rng: random.Rng) {
  var taken = List<ObjectId>()
  for edit case in museum.cases {
    left = case.suits.filter(id => not taken.has(id))
    if left.is_empty() or rng.below(3) == 0 { continue }
    highlight = left[rng.below(left.size)]
    case.highlight = highlight
    taken.push(highlight)
  }
}

// Each limit is set or not, and is up to about `days`.
pub fn random_limits(edit rng: random.Rng, days: Int) -> Limits {
  var limits = Limits {}
  if rng.below(3) > 0 { limits.min_days = 1 + rng.below(days) }
  if rng.below(2) > 0 { limits.max_days = limits.min_days + rng.below(days) }
  if rng.below(2) > 0 { limits.rest_days = rng.below(days) }
  limits
}

fn random_lighting(edit rng: random.Rng) -> Lighting {
  var lighting = Lighting { lux: 10 * rng.below(6), hours: [8; 7] }
  lighting.hours[rng.below(7)] = 0
  lighting.hours[rng.below(7)] = 10.25
  lighting
}

fn random_museum(edit rng: random.Rng, scale: Scale) -> Museum {
  var museum = Museum { objects: [], cases: [] }
  for at in 0..1 + rng.below(5) {
    budget = LuxHours(1000 * rng.below(30 * scale.most_years))
    years = scale.fewest_years + rng.below(scale.most_years - scale.fewest_years + 1)
    title = titles[at % titles.size]
    museum.objects.push(Object { name: "Item {at}", title, group: "Group {at % 2}", budget, years })
  }

  for at in 0..1 + rng.below(3) {
    var suits = List<ObjectId>()
    for id: ObjectId, _ in museum.objects {
      if rng.below(3) > 0 { suits.push(id) }
    }

    museum.cases.push(Case { name: "Case {at}", lighting: random_lighting(edit rng), suits })
  }

  for at in 0..museum.objects.size {
    var first = origin + rng.below(700)
    while first < origin + scale.day_count - 60 {
      days = Period { first, last: first + rng.below(60) }
      place: Place = match rng.below(3) {
        0 if at < museum.cases.size => :case(CaseId.at(museum.cases, at))
        1 => :other_display
        else => :loan("Lyon")
      }

      stay = Stay { days, lighting: random_lighting(edit rng) }
      museum.objects[at].records.push(Record { place, stay })
      first = days.last + 1 + rng.below(700)
    }
  }

  museum
}

// Closes the museum on some weekdays, and adds short displays and loans during the horizon, so that
// many steps begin or end beside closed days.
fn add_closed_days(edit museum: Museum, horizon: Period, edit rng: random.Rng) {
  for _ in 0..1 + rng.below(5) {
    weekday = rng.below(7)
    for edit case in museum.cases { case.lighting.hours[weekday] = 0 }
  }

  add_short_records(edit museum, horizon, edit rng)
}

fn add_short_records(edit museum: Museum, horizon: Period, edit rng: random.Rng) {
  for at in 0..museum.objects.size {
    for _ in 0..rng.below(8) {
      first = horizon.first + rng.below(horizon.day_count())
      days = Period { first, last: first + rng.below(4) }
      if museum.objects[at].record_during(days) is not none { continue }
      place: Place = if at < museum.cases.size {
        :case(CaseId.at(museum.cases, at))
      } else {
        :loan("Oslo")
      }

      stay = Stay { days, lighting: random_lighting(edit rng) }
      museum.objects[at].records.push(Record { place, stay })
    }

    museum.objects[at].records.sort_by(record => record.stay.days.first)
  }
}
