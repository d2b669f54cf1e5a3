import json
import test_tabs { BrowserTab, css }
import ./helpers { open_kiln, place, standing }

with test_tabs

// The shelves and two of the charts, in the order that `parts_changed` gives them.
const controls: List<Text> = [place(2), css("#orders-low"), css("#orders-middle")]

// This is for a plan that was blank.
fn parts_changed(tab: BrowserTab) -> List<Bool> {
  kept = json.decode<Plan>(tab.stored(:local, "plan") else panic("the plan is saved"))
  [kept.loading.pot_count(), kept.orders.total_for(:low), kept.orders.total_for(:middle)].map(
    count => count > 0
  )
}

test "a drag changes only the part of the plan where it began, whatever drags came before" {
  set_time_limit(120s)
  tab = open_kiln(plan: Plan {})
  tab.click("Write the orders")
  for began, from in controls {
    for to in controls.filter(other => other != from) {
      tab.hover(from)
      tab.pointer_down()
      tab.hover(to)
      tab.pointer_up()
      expect parts_changed(tab) == List.filled_by(3, part => part == began)
      tab.click("Undo")
    }
  }
}

test "a finger that scrolls the hill stacks nothing while another is writing orders" {
  tab = open_kiln(plan: Plan {}, has_touch: true)
  tab.tap("Write the orders")
  tab.finger_down(css("#orders-low"), 20.0, 40.0)
  tab.finger_down(place(2), 10.0, 10.0, finger: 2)
  expect parts_changed(tab) == [false, true, false]
}

test "a plan that Start over threw away can be brought back after a reload" {
  tab = open_kiln()
  tab.click(place(0))
  tab.click("Start over")
  tab.reload()
  expect standing(tab, 0) == "Celadon bowl"
  tab.click("Undo")
  expect standing(tab, 0) == "Celadon bottle"
  tab.click("Undo")
  expect standing(tab, 0) == "Celadon bowl" and tab.is_disabled("Undo")
}

fn ordered(tab: BrowserTab) -> Text { tab.texts(css(".tally strong")).join("") }

fn pots_stacked(tab: BrowserTab) -> Int {
  tab.count(css(`[aria-label="Shelves"] button:not([aria-label$="empty"])`))
}

test "emptied shelves and cleared orders come back one at a time, however many reloads there are" {
  tab = open_kiln()
  tab.click("Empty the shelves")
  tab.click("Write the orders")
  tab.click("Clear the orders")
  tab.reload()
  tab.reload()
  tab.click("Undo")
  expect ordered(tab) == "136 of 180 logs ordered" and pots_stacked(tab) == 0
  tab.reload()
  tab.click("Undo")
  expect pots_stacked(tab) == 55 and tab.is_disabled("Undo")
}
