// The plan that the potter is working on, which is saved, and its steps of Undo.
import storage
import extra/undo
import ./kept_steps
import ./rules/draught { draughts_of }
import ./rules/plan { Change, Plan, first_plan }
import ./rules/wood { Ledger, Stoker }
import ./stand_in

live saved = storage.slot("plan", first_plan, on.outside_change: hear_other_tab())

var history = resumed(kept_steps.leading_to(@saved.found))

fn resumed(earlier: [Plan]) -> undo.History<Plan> {
  var steps = undo.History<Plan>.new(max_steps: 200)
  for before in earlier { steps.record(before) }
  steps
}

fn keep_steps() { kept_steps.save(copy @history, @plan) }

fn hear_other_tab() {
  stand_in.note_other_tab()
  @history.clear()
  keep_steps()
}

pub live plan = @saved.value
pub live draughts = draughts_of(@plan)
pub live ledger = Ledger(@plan.orders)
pub live can_undo = @history.can_undo()
pub live can_redo = @history.can_redo()

// A drag belongs to one pointer, and to the part of the plan where it began. It makes many changes,
// which are undone together.
pub type Part = shelves | orders(Stoker)
data Stroke { part: Part, pointer: Int, is_recorded: Bool = false }

var stroke: Stroke? = none

pub fn begin_stroke(part: Part, event: PointerEvent) {
  @stroke = Stroke { part, pointer: event.id }
}

pub fn continues_stroke(part: Part, event: PointerEvent) -> Bool {
  @stroke?.part == part and @stroke?.pointer == event.id
}

pub fn end_stroke() { @stroke = none }

task end_strokes {
  loop {
    await Window.wait_for(["pointerup", "pointercancel", "blur"])
    end_stroke()
  }
}

// How many presses there have been anywhere, and which was the last that a part of the plan took.
var presses = 0
var last_taken = 0

task count_presses {
  loop {
    await Window.wait_for(["pointerdown"])
    @presses += 1
  }
}

// The shelves and the charts answer at a mousedown. A mouse sends that at once, but a finger or a
// pen only after a tap, and never if it's scrolling or stopping the page from gliding.
//
// They refuse the rest of a double click that began on something else, which has put them under the
// pointer. Stet drops just the click of such a press.
pub fn takes_press(event: PointerEvent) -> Bool {
  if event.button != 0 { return false }
  if event.click_count > 1 and @last_taken != @presses - 1 {
    end_stroke()
    return false
  }

  @last_taken = @presses
  true
}

// Each change, Undo and Redo reads the plan first, since this tab may have missed another's save.
pub fn make(change: Change) {
  @saved.read_again()
  before = @plan
  @saved.change(it => it.apply(change))
  if @plan == before { return }
  stand_in.note_change()
  if @stroke?.is_recorded != true { @history.record(before) }
  if edit @stroke is some(stroke) { stroke.is_recorded = true }
  keep_steps()
}

pub fn undo_change() {
  @saved.read_again()
  var earlier = copy @plan
  if @history.undo(edit earlier) { restore(earlier) }
}

pub fn redo_change() {
  @saved.read_again()
  var later = copy @plan
  if @history.redo(edit later) { restore(later) }
}

fn restore(restored: Plan) {
  @saved.set(restored)
  end_stroke()
  keep_steps()
}

pub live is_stand_in = @saved.is_unreadable and not stand_in.has_moved_on

pub fn accept_stand_in() {
  @saved.read_again()
  if @is_stand_in { stand_in.accept(@plan) }
}
