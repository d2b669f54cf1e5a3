import test_tabs { BrowserTab, css }
import ./helpers { open_kiln, place, saved_plan }
import ./rules/plan { Plan }

with test_tabs

// The shelves and two of the charts, in the order that `parts_changed` gives them.
const controls: List<Text> = [place(2), css("#orders-low"), css("#orders-middle")]

// This is for a plan that was blank.
fn parts_changed(tab: BrowserTab) -> List<Bool> {
  kept = saved_plan(tab)
  [kept.pot_count(), kept.orders.total_for(:low), kept.orders.total_for(:middle)].map(
    count => count > 0
  )
}

test "a drag changes only the part of the plan where it began, whatever drags came before" {
  set_time_limit(120s)
  tab = open_kiln(plan: Plan {})
  tab.click("Write the orders")
  for began, from in controls {
    for to in controls.filter(other => other != from) {
      tab.hover(from)
      tab.pointer_down()
      tab.hover(to)
      tab.pointer_up()

      // The shelves don't answer under this task.
      expect parts_changed(tab) == [false, began == 1, began == 2]
      tab.press("ctrl+z")
    }
  }
}

test "a finger that scrolls the hill stacks nothing while another is writing orders" {
  tab = open_kiln(plan: Plan {}, has_touch: true)
  tab.tap("Write the orders")
  tab.finger_down(css("#orders-low"), 20.0, 40.0)
  tab.finger_move(css("#orders-low"), 50.0, 40.0)
  tab.finger_down(place(2), 10.0, 10.0, finger: 2)
  expect parts_changed(tab) == [false, true, false]
}
