import ./input
import ./samples { files, period }
import ./steps { cut }

const horizon = period("2027-01-04", "2027-01-27")

test "steps are cut at the horizon's end, and around a display on file" {
  given = files("A,0,1", "North,10,10,", "A,North,2026-12-01,2027-01-12,10,10")
  museum = input.read(given, horizon)
  draft = Draft.new(museum, horizon, cut(museum, horizon, 7))
  expect draft.steps.map(step => step.day_count()) == [7, 2, 5, 7, 3]

  north = CaseId.at(museum.cases, 0)
  expect draft.slot(1, north) is :on_file(_) and draft.slot(2, north) is :empty
  expect cut(museum, horizon, Int.max_value()).size == 2
}

fn daily_steps(cases: Str) -> List<Int> {
  week = period("2027-01-04", "2027-01-10")
  cut(input.read(files("", cases), week), week, 1).map(step => step.day_count())
}

test "days when the museum is closed aren't a step of their own" {
  expect daily_steps("North,10,0 0 8 8 0 8 8,") == [3, 1, 2, 1]
  expect daily_steps("North,10,0 0 8 8 0 8 8, / South,10,0 8 8 8 8 8 8,") == [2, 1, 1, 1, 1, 1]
  expect daily_steps("North,0,8,").size == 7
}

test "an object can be shown if it's free for the whole step, and has the light" {
  given =
    files("A,1000,1", "North,10,10,A / South,0,0,A", loans: "A,Lyon,2027-01-24,2027-01-24,0,0")
  museum = input.read(given, horizon)
  object = ObjectId.at(museum.objects, 0)
  north = CaseId.at(museum.cases, 0)
  south = CaseId.at(museum.cases, 1)
  var draft = Draft.new(museum, horizon, cut(museum, horizon, 7))
  expect draft.can_show(1, north, object) and not draft.can_show(2, north, object)

  draft.put(0, north, object)
  expect not draft.can_show(0, south, object) and not draft.can_show(1, north, object)
  expect draft.can_show(1, south, object) and draft.can_show(3, north, object)

  expect draft.take_out(0, north) == object
  expect draft.can_show(0, south, object) and draft.can_show(1, north, object)
}

test "an object is only added, moved or taken out as its limits allow" {
  given = files("A,1500,1,14,,7", "North,10,10,A / South,0,0,A")
  museum = input.read(given, horizon)
  object = ObjectId.at(museum.objects, 0)
  north = CaseId.at(museum.cases, 0)
  south = CaseId.at(museum.cases, 1)
  var draft = Draft.new(museum, horizon, cut(museum, horizon, 7))
  expect not draft.limits_allow(0, north, object) and draft.shortest_run(0, north, object) == 2
  expect draft.shortest_run(2, north, object) is none

  for step in 0..2 { draft.put(step, north, object) }
  expect draft.limits_allow(2, north, object) and draft.shortest_run(2, north, object) is none
  expect not draft.limits_allow_moves(object, [(0, none)])
  expect draft.limits_allow_moves(object, [(0, none), (2, north)])
  expect draft.limits_allow_moves(object, [(0, south), (1, south)])
}
