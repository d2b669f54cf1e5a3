// The plan that the potter is working on, which is saved, and its steps of Undo.
import storage
import extra/undo
import ./kept_steps
import ./presses
import ./rules/draught { draughts_of }
import ./rules/plan { Change, Plan, first_plan }
import ./rules/wood { Ledger }
import ./stand_in

live saved = storage.slot("plan", first_plan, on.outside_change: hear_other_tab())

var history = resumed(kept_steps.leading_to(@saved.found))

fn resumed(earlier: [Plan]) -> undo.History<Plan> {
  var steps = undo.History<Plan>.new(max_steps: 200)
  for before in earlier { steps.record(before) }
  steps
}

fn keep_steps() { kept_steps.save(copy @history, @plan) }

fn hear_other_tab() {
  stand_in.note_other_tab()
  @history.clear()
  keep_steps()
}

pub live plan = @saved.value
pub live draughts = draughts_of(@plan)
pub live ledger = Ledger(@plan.orders)
pub live can_undo = @history.can_undo()
pub live can_redo = @history.can_redo()

// Each change, Undo and Redo reads the plan first, since this tab may have missed another's save.
pub fn make(change: Change) {
  @saved.read_again()
  before = @plan
  @saved.change(it => it.apply(change))
  if @plan == before { return }
  stand_in.note_change()
  if not presses.stroke_has_changed_plan() { @history.record(before) }
  presses.note_change()
  keep_steps()
}

pub fn undo_change() {
  @saved.read_again()
  var earlier = copy @plan
  if @history.undo(edit earlier) { restore(earlier) }
}

pub fn redo_change() {
  @saved.read_again()
  var later = copy @plan
  if @history.redo(edit later) { restore(later) }
}

fn restore(restored: Plan) {
  @saved.set(restored)
  presses.end_stroke()
  keep_steps()
}

pub live is_stand_in = @saved.is_unreadable and not stand_in.has_moved_on

pub fn accept_stand_in() {
  @saved.read_again()
  if @is_stand_in { stand_in.accept(@plan) }
}
