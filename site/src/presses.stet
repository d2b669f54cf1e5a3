// When a press or a drag on the shelves or an order chart counts.
import ./rules/wood { Stoker }

// The presses that have landed anywhere on the page since the last one that counted.
var presses_since_counted = 0

task watch_presses {
  loop {
    await Window.wait_for(["pointerdown"])
    @presses_since_counted += 1
  }
}

// A press counts at its mousedown. A mouse sends that at once, but a finger or a pen only after a
// tap, and never if it's scrolling or stopping the page from gliding.
//
// The second half of a double click counts only if the first did. Otherwise the first was on
// something else, which has put this under the pointer. Stet drops just the click of such a press.
pub fn takes_press(mousedown: PointerEvent) -> Bool {
  if mousedown.button != 0 { return false }
  follows_one_that_counted = @presses_since_counted == 1
  if mousedown.click_count > 1 and not follows_one_that_counted {
    end_stroke()
    return false
  }

  @presses_since_counted = 0
  true
}

// A stroke is a drag. It belongs to one pointer, and to the part of the plan where it began.
type Part = shelves | orders(Stoker)
data Stroke { part: Part, pointer: Int, has_changed_plan: Bool = false }

var stroke: Stroke? = none

fn begin_stroke(part: Part, event: PointerEvent) { @stroke = Stroke { part, pointer: event.id } }

fn continues_stroke(part: Part, event: PointerEvent) -> Bool {
  @stroke?.part == part and @stroke?.pointer == event.id
}

pub fn end_stroke() { @stroke = none }

task end_strokes {
  loop {
    await Window.wait_for(["pointerup", "pointercancel", "blur"])
    end_stroke()
  }
}

// A stroke makes many changes, which are undone together, so Undo needs to know of its first.
pub fn stroke_has_changed_plan() -> Bool { @stroke?.has_changed_plan == true }

pub fn note_change() {
  if edit @stroke is some(stroke) { stroke.has_changed_plan = true }
}

// A finger that drags over the shelves is scrolling the hill, so only its taps stack.
pub fn land_on_shelves(event: PointerEvent) {
  if not event.touch and event.button == 0 { begin_stroke(:shelves, event) }
}

pub fn is_dragging_on_shelves(event: PointerEvent) -> Bool { continues_stroke(:shelves, event) }

// A finger has to go this many pixels before it has set off in any direction.
const wobble = 10.0

// What the latest press on a chart has come to. One that has only landed has drawn nothing yet,
// since it may turn out to be a swipe. This outlasts the stroke, which ends before a tap counts.
type Pencil = unused | landed(at: PointerEvent) | drawing(last: PointerEvent)

// Where a pointer has gone since it last drew. The first line of a press has no length.
pub data Line { from: PointerEvent, to: PointerEvent }

// A stoker's chart, on which a pointer draws once its press counts or it sets off sideways.
pub view Pad(stoker: Stoker, children: view(), on.draw: Line, ...div) {
  var pencil = Pencil.unused

  fn land(event: PointerEvent) {
    if event.button != 0 { return }
    begin_stroke(:orders(stoker), event)
    @pencil = :landed(event)
  }

  fn draw_landing() {
    if copy @pencil is :landed(at) { draw_to(at) }
  }

  fn follow(event: PointerEvent) {
    if not continues_stroke(:orders(stoker), event) { return }
    if @pencil is :landed(at) {
      across = (event.client_x - at.client_x).abs()
      upright = (event.client_y - at.client_y).abs()
      if max(across, upright) < wobble { return }
      if upright >= across { return end_stroke() }
    }

    draw_landing()
    draw_to(event)
  }

  fn draw_to(to: PointerEvent) {
    on.draw(Line { from: if @pencil is :drawing(last) { last } else { to }, to })
    @pencil = :drawing(to)
  }

  <div
    on.pointerdown={land(event)}
    on.mousedown={if takes_press(event) { draw_landing() }}
    on.pointermove={follow(event)}
    // Once a finger is drawing, the browser mustn't take it for a swipe.
    on.touchmove={if @pencil is :drawing(_) { event.prevent_default() }}
    ...
  >
    children()
  </div>
}
