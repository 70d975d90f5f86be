import ./holdings { CaseId }
import ./input
import ./light { LuxHours }
import ./planner { Settings }
import ./samples { day, files, period }
import ./schedule { Obstacles, Reason }

const february = period("2027-02-01", "2027-02-28")

// South stays empty. A is on loan in the first week, and then in North. B never has the light.
const given = files(
  "A,9000,1 / B,1000,1 / C,9000,1",
  "North,10,10,A / South,10,10,A;B",
  "B,,2026-06-01,2026-06-05,10,10",
  "A,Lyon,2027-01-01,2027-02-02,0,0",
)

// Says whether the check accepts the schedule once `spoil` has changed South's obstacles.
fn accepts(spoil: fn(edit Obstacles, Museum)) -> Bool {
  museum = input.read(given, february)
  var schedule = planner.plan(museum, Settings { horizon: february, step: 7, rotation: 90 })
  edit south = schedule.entries.last() else panic("South has an entry")
  :gap(found) = south.content else panic("South is empty")
  var obstacles = copy found
  spoil(edit obstacles, museum)
  south.content = :gap(obstacles)
  check(museum, schedule)
}

// The same, for a change to the obstacles of the object at this position.
fn accepts_for(object: Size, spoil: fn(edit List<Obstacle>, Museum)) -> Bool {
  accepts((edit obstacles, museum) => {
    edit found = obstacles.get(ObjectId.at(museum.objects, object)) else panic("it suits South")
    spoil(edit found, museum)
  })
}

test "a gap names each object that suits its case, and no other" {
  expect accepts((edit _, _) => {})
  expect not accepts((edit obstacles, _) => obstacles.clear())
  expect not accepts((edit obstacles, _) => obstacles.retain((id, _) => Int(id) == 0))
  expect not accepts((edit obstacles, museum) => {
    obstacles[ObjectId.at(museum.objects, 2)] = obstacles.values()[1]
  })
}

test "an object's obstacles cover each day of the gap once, by whole steps" {
  expect not accepts_for(0, (edit found, _) => found.clear())
  expect not accepts_for(0, (edit found, _) => found.truncate(1))
  expect not accepts_for(0, (edit found, _) => { _ = found.remove(0) })
  expect not accepts_for(0, (edit found, _) => found.insert(0, found[0]))
  expect not accepts_for(0, (edit found, _) => {
    found[0].days = period("2027-02-01", "2027-02-02")
    found[1].days = period("2027-02-03", "2027-02-28")
  })
}

test "an object is only said to be away, or in another case, in the steps when it is" {
  expect not accepts_for(0, (edit found, _) => found[1].reason = found[0].reason)
  expect not accepts_for(0, (edit found, _) => found[0].reason = found[1].reason)
  expect not accepts_for(0, (edit found, museum) => {
    found[1].reason = :in_case(CaseId.at(museum.cases, 1))
  })

  expect not accepts_for(1, (edit found, museum) => {
    found[0].reason = :away(museum.objects[0].records[0])
    found[0].days = period("2027-02-01", "2027-02-07")
    found.push(Obstacle { ..found[0], days: period("2027-02-08", "2027-02-28") })
  })
}

test "a lack of light has to last through every step, and not just the first" {
  // This light leaves the span just in time for the last week, or a day too late.
  (past, is_short) = each(("2026-02-22,2026-02-28", false), ("2026-02-23,2026-03-01", true))
  museum = input.read(files("A,700,1", "North,10,10,A", "A,,{past},10,10"), february)
  var schedule = planner.plan(museum, Settings { horizon: february, step: 7, rotation: 90 })
  :gap(found) = schedule.entries[0].content else panic("North starts empty")
  var obstacles = copy found
  for _, edit of_object in obstacles { of_object[0].days = february }
  schedule.entries = [Entry { ..schedule.entries[0], days: february, content: :gap(obstacles) }]
  expect check(museum, schedule) == is_short
}

// Says whether the check accepts these figures for B's first week. The span is given by its ends.
fn accepts_figures(days: Period, needed: LuxHours, first: Str, last: Str, left: LuxHours) -> Bool {
  shortfall = Shortfall { span: period(first, last), left, needed }
  accepts_for(1, (edit found, _) => found[0].reason = :no_light(days: days, shortfall: shortfall))
}

const first_week = period("2027-02-01", "2027-02-07")

test "the light needed is what the case gives on the step's days that lie in the span" {
  six_days = period("2027-02-01", "2027-02-06")
  expect accepts_figures(first_week, 700, "2026-06-01", "2027-05-31", 500)
  expect accepts_figures(six_days, 600, "2026-02-07", "2027-02-06", 500)

  expect not accepts_figures(first_week, 700.01, "2026-06-01", "2027-05-31", 500)
  expect not accepts_figures(six_days, 600, "2026-06-01", "2027-05-31", 500)
  expect not accepts_figures(first_week, 600, "2026-02-07", "2027-02-06", 500)
  expect not accepts_figures(first_week, 700, "2026-02-07", "2027-02-06", 500)
  expect not accepts_figures(february, 2800, "2026-06-01", "2027-05-31", 500)
}

test "the span is a whole one, and has just the light left that is said, which is too little" {
  expect not accepts_figures(first_week, 700, "2026-06-01", "2027-05-30", 500)
  expect not accepts_figures(first_week, 700, "2026-06-01", "2027-05-31", 499.99)
  expect accepts_figures(first_week, 700, "2026-06-02", "2027-06-01", 600)
  expect not accepts_figures(first_week, 700, "2026-06-03", "2027-06-02", 700)
}

// Says whether the check accepts this reason for a gap in the first three weeks of February, after
// which North has a display on file. `cells` are A's budget, span and limits.
fn accepts_limit(cells: Str, reason: Reason, loans: Str = "") -> Bool {
  display = "Z,North,2027-02-22,2027-02-28,0,0"
  museum = input.read(files("A,{cells} / Z,0,1,,,", "North,10,10,A", display, loans), february)
  var schedule = planner.plan(museum, Settings { horizon: february, step: 7, rotation: 90 })
  days = period("2027-02-01", "2027-02-21")
  obstacles = Map.of(museum.cases[0].suits, id => (id, List.filled(1, Obstacle { days, reason })))
  on_file = schedule.entries[schedule.entries.size - 1]
  schedule.entries = [Entry { ..on_file, days, content: :gap(obstacles) }, on_file]
  check(museum, schedule)
}

test "a limit is only blamed if it's the first that each step would break" {
  loans = "A,Oslo,2026-12-01,2026-12-01,0,0 / A,Lyon,2027-01-31,2027-01-31,0,0"
  rest_after: Reason = :breaks(:rest_after(day("2027-01-31")))
  expect accepts_limit("9000,1,,6,15", rest_after, loans)
  expect not accepts_limit("9000,1,,6,14", rest_after, loans)
  expect not accepts_limit("9000,1,,6,99", :breaks(:rest_after(day("2026-12-01"))), loans)
  expect not accepts_limit("9000,1,,6,15", :breaks(:too_long), loans)
  expect accepts_limit("9000,1,,6,0", :breaks(:too_long), loans)
  expect not accepts_limit("9000,1,,7,0", :breaks(:too_long), loans)
}

test "a gap is refused if a run of its steps could be added, though no step could alone" {
  expect accepts_limit("2099,1,21,,", :no_light_for_shortest)
  expect not accepts_limit("2100,1,21,,", :no_light_for_shortest)
  expect not accepts_limit("2100,1,21,,", :breaks(:too_short))
}

test "a shortest display lacks light just when some run has room for it" {
  expect not accepts_limit("2099,1,21,,", :breaks(:too_short))
  expect accepts_limit("2099,1,22,,", :breaks(:too_short))
  expect not accepts_limit("2099,1,22,,", :no_light_for_shortest)
}
