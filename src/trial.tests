import ./input
import ./samples { files, period }
import ./steps { cut }

test "undoing a trial restores each slot, and each object's light" {
  horizon = period("2027-01-04", "2027-01-17")
  museum = input.read(files("A,9000,1 / B,9000,1", "North,10,10,A;B / South,20,10,A;B"), horizon)
  (a, b) = (ObjectId.at(museum.objects, 0), ObjectId.at(museum.objects, 1))
  (north, south) = (CaseId.at(museum.cases, 0), CaseId.at(museum.cases, 1))
  var draft = Draft.new(museum, horizon, cut(museum, horizon, 7))
  draft.put(0, north, a)
  draft.put(0, south, b)
  before = copy draft

  var trial = Trial.new()
  trial.give(edit draft, 0, south, none)
  trial.give(edit draft, 0, north, b)
  trial.give(edit draft, 0, south, a)
  trial.give(edit draft, 1, north, b)
  expect draft.runs(north).map(run => run.slot) == [:planned(b)]
  expect draft.slot(0, south) == :planned(a)

  trial.undo(edit draft)
  expect draft.runs(north) == before.runs(north) and draft.runs(south) == before.runs(south)
  expect draft.ledgers[a] == before.ledgers[a] and draft.ledgers[b] == before.ledgers[b]
}
