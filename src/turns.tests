// Holds random museums to the rule that, among equals, the object that has waited longest is next.
import random
import ./calendar { Period }
import ./diaries { diary_on_file, steps_of }
import ./holdings { CaseId, Museum, ObjectId, Record }
import ./light { Stay, dark }
import ./museums { Job, origin }
import ./planner
import ./schedule { Entry, Schedule }

// Every object that had all of its budget, and was free for the whole turn, has waited no longer
// than the one that got it. Returns how many there were.
fn check_turn(job: Job, schedule: Schedule, turn: Entry, chosen: ObjectId) -> Int {
  Job { museum, settings } = job
  start = turn.days.first - origin
  end = min(turn.days.first + max(settings.rotation, settings.step), settings.horizon.last + 1)
    - origin
  var waits = List<(Int, ObjectId)>(), rivals = 0
  for id in museum.cases[turn.case].suits {
    var diary = diary_on_file(museum.objects[id], settings.horizon)
    for entry in schedule.entries {
      if entry.content == :planned(id) and entry.days.first <= turn.days.first {
        diary.add(entry.days, museum.cases[entry.case].lighting)
      }
    }

    is_rival = not diary.places[start - 1..end].has(1) and diary.light[start - 366..].sum() == 0
    if is_rival { rivals += 1 }
    if is_rival or id == chosen {
      waits.push((diary.places[..start].find_last_where(n => n > 0) else -1, id))
    }
  }

  // Of those that tie here too, it's the first that the case lists.
  expect waits.min_by(wait => wait.0)?.1 == chosen
  rivals
}

test "no object gets a turn while one that is as good has waited longer" {
  set_time_limit(120s)
  var rivals = 0
  for seed in 0..150 {
    job = museums.with_spare_objects(u64(seed))
    schedule = planner.plan(job.museum, job.settings)
    for entry in schedule.entries {
      if entry.content is :planned(id) { rivals += check_turn(job, schedule, entry, id) }
    }
  }

  expect rivals > 5000
}

// Keeps the first case, which then suits every object, and gives each a loan before all the rest.
fn with_one_case(take job: Job, edit rng: random.Rng) -> Job {
  edit museum = job.museum
  museum.cases.truncate(1)
  museum.cases[0].suits = List.filled_by(museum.objects.size, at => ObjectId.at(museum.objects, at))
  for edit object in museum.objects {
    object.records.retain(record => not (record.place is :case(case) and Int(case) > 0))
    day = origin - 1 - rng.below(1000)
    stay = Stay { days: Period { first: day, last: day }, lighting: dark }
    object.records.insert(0, Record { place: :loan("Lyon"), stay })
  }

  job
}

// Two objects can only wait equally long if their stays can end on the same day.
fn could_tie(job: Job) -> Bool {
  records = job.museum.objects.flat_map(object => object.records)
  var ends = Set.of(steps_of(job.museum, job.settings, job.settings.horizon).map(step => step.last))
  for record in records {
    if record.place is :case(_) { ends.add(record.stay.days.last) }
  }

  for record in records {
    if record.place is not :case(_) and not ends.add(record.stay.days.last) { return true }
  }

  false
}

fn holders(job: Job) -> List<(Period, ObjectId)> {
  planner.plan(job.museum, job.settings).entries.filter_map(entry => {
    if entry.content is :planned(id) { (entry.days, id) } else { none }
  })
}

// Light is short and there are limits, so this covers stand-ins, trades and moved changeovers too.
test "the order in which objects are listed decides nothing, unless they've waited equally long" {
  set_time_limit(120s)
  var tried = 0
  for seed in 0..20_000 {
    var rng = random.new(u64(seed))
    var job = with_one_case(museums.with_limits(u64(seed)), edit rng)
    if could_tie(job) { continue }
    as_listed = holders(job)
    job.museum.cases[0].suits.reverse()
    expect holders(job) == as_listed
    tried += 1
  }

  expect tried > 5000
}
