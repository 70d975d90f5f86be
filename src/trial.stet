// Changes to a draft that can be taken back, if they turn out not to close a gap.
import ./draft { Draft }
import ./holdings { CaseId, ObjectId }

pub type Trial { undos: List<Undo> }

// A slot, and the object that it had before it was changed.
type Undo { step: Size, case: CaseId, object: ObjectId? }

pub fn Trial.new() -> Trial { Trial { undos: [] } }

// Gives a slot to this object, or to none, in place of any that was planned for it.
pub fn Trial.give(edit self, edit draft: Draft, step: Size, case: CaseId, object: ObjectId?) {
  require draft.slot(step, case) is :empty | :planned(_)

  @undos.push(Undo { step, case, object: draft.take_out(step, case) })
  if object is some(id) { draft.put(step, case, id) }
}

// Puts back all that the trial changed. To keep the changes, just drop the trial.
pub fn Trial.undo(take self, edit draft: Draft) {
  for undo in reverse @undos {
    _ = draft.take_out(undo.step, undo.case)
    if undo.object is some(id) { draft.put(undo.step, undo.case, id) }
  }
}

pub fn Trial.changed_steps(self) -> List<Size> { @undos.map(undo => undo.step) }
