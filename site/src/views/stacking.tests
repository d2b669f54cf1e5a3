import test_tabs { css, open_tab, wait }
import ../helpers { fire, fire_until, open_kiln, open_phone, open_saved, place, standing, ways_out }
import ../rules/plan { Plan }

with test_tabs

test "a click stacks the chosen pot, which is drawn there and kept after a reload" {
  tab = open_kiln(plan: Plan {})

  // This is the middle of the middle chamber's second shelf.
  expect tab.color_at(css("#scene"), 694.0, 350.0).b < 40
  tab.click("Jar")
  tab.click("Lapis")
  tab.click("Middle chamber, shelf 2, place 3: empty")
  expect standing(tab, 27) == "Lapis jar"
  painted = tab.color_at(css("#scene"), 694.0, 350.0)
  expect painted.b > 170 and painted.b > painted.r + 30
  tab.reload()
  expect standing(tab, 27) == "Lapis jar" and standing(tab, 26) == "empty"
}

test "the palette tells the potter what each glaze and shape can stand" {
  tab = open_kiln()
  expect tab.texts(css(".glaze small")) == [
    "1,020–1,210 °C",
    "1,080–1,260 °C",
    "1,120–1,290 °C",
    "1,150–1,320 °C",
    "1,200–1,340 °C",
    "+ 20 g ash",
    "1,170–1,400 °C",
  ]

  for (shape, rise, fall) in [
    ("Cup", 300, 400), ("Bowl", 260, 350), ("Bottle", 220, 300), ("Jar", 170, 250),
  ] {
    tab.click(shape)
    expect tab.has_text(css(".hint"), "cracks if it gains over {rise} °C in half an hour")
    expect tab.has_text(css(".hint"), "can lose only {fall} °C in half an hour, from 600 °C up")
  }
}

test "a drag stacks a row, stops when it's let go, and is undone in one step" {
  tab = open_kiln(plan: Plan {})
  tab.click("Firebrick")
  tab.hover(place(5))
  tab.pointer_down()
  tab.hover(place(6))
  tab.hover(place(7))
  tab.pointer_up()
  tab.hover(place(8))
  expect [5, 6, 7, 8].map(at => standing(tab, at))
    == ["Firebrick", "Firebrick", "Firebrick", "empty"]
  tab.click("Undo")
  expect [5, 6, 7].all(at => standing(tab, at) == "empty") and tab.is_disabled("Undo")
  tab.click("Redo")
  expect [5, 6, 7].all(at => standing(tab, at) == "Firebrick") and tab.is_disabled("Redo")
}

test "stacking the same pot twice is one change" {
  tab = open_kiln(plan: Plan {})
  tab.double_click(place(0))
  expect standing(tab, 0) == "Celadon bottle"
  tab.click("Undo")
  expect standing(tab, 0) == "empty" and tab.is_disabled("Undo")
}

test "a pot comes out by the hand, a right click or Delete" {
  tab = open_kiln()
  expect [0, 1, 2, 3].map(at => standing(tab, at))
    == ["Celadon bowl", "Shino bottle", "Lapis jar", "Oribe bowl"]
  tab.right_click(place(0))
  tab.press_in(place(1), "delete")
  tab.click("Take out")
  tab.click(place(2))
  expect [0, 1, 2, 3].map(at => standing(tab, at)) == ["empty", "empty", "empty", "Oribe bowl"]

  // Picking a glaze puts the hand down.
  tab.click("Amber")
  tab.click(place(2))
  expect standing(tab, 2) == "Amber bottle"
}

test "the shelves can be stacked from the keyboard" {
  tab = open_kiln(plan: Plan {})
  tab.press_in(place(4), "right")
  tab.press("up")
  tab.press("enter")
  expect standing(tab, 25) == "Celadon bottle"
}

test "emptying the shelves and starting over can both be undone" {
  tab = open_kiln()
  tab.click("Empty the shelves")
  expect standing(tab, 2) == "empty"
  tab.click("Start over")
  expect standing(tab, 2) == "Lapis jar"
  tab.click("Undo")
  expect standing(tab, 2) == "empty"
  tab.click("Undo")
  expect standing(tab, 2) == "Lapis jar"
}

test "two tabs share a plan, and Undo in one can't erase the other's work" {
  first = open_kiln(plan: Plan {})
  second = open_tab("/")
  first.click(place(0))
  second.click(place(1))
  expect standing(first, 1) == "Celadon bottle" and standing(second, 0) == "Celadon bottle"
  expect first.is_disabled("Undo")
}

test "a damaged save gives way to the first load" {
  tab = open_saved(`{"loading": {"items": ["brick"]}}`)
  expect standing(tab, 0) == "Celadon bowl"
}

test "the keys undo and redo, but not while the kiln burns" {
  tab = open_kiln(plan: Plan {})
  tab.click(place(0))
  tab.press("ctrl+z")
  expect standing(tab, 0) == "empty"
  tab.press("ctrl+shift+z")
  tab.click("Light the kiln")
  tab.press("ctrl+z")
  tab.click("Back to the plan")
  expect standing(tab, 0) == "Celadon bottle"
}

test "the last firing's peaks can be shown on the shelves while restacking" {
  tab = open_kiln()
  expect not tab.is_visible("Last firing's peaks")
  fire(tab)
  tab.click("Peak heat")
  at_dawn = tab.texts(css("#place-33 .figure"))
  tab.click("Plan the next firing")
  expect tab.count(css(".figure")) == 0
  tab.click("Last firing's peaks")
  expect tab.count(css(".figure")) == 60 and tab.texts(css("#place-33 .figure")) == at_dawn
}

test "before the kiln is lit, the page says that fast cooling cracks pots" {
  tab = open_kiln()
  expect tab.has_text(css(".hint"), "Fast cooling cracks pots")
  tab.click("Set the openings")
  expect tab.has_text(css(".hint"), "Fast cooling cracks pots")
}

test "under the other tasks, nothing that's done to a shelf changes it" {
  tab = open_kiln()
  for task in ["Set the openings", "Write the orders", "Commissions 0/5"] {
    tab.click(task)
    tab.click(place(9))
    tab.right_click(place(9))
    tab.drag(place(8), place(9))
    for key in ["enter", "delete"] { tab.press_in(place(9), key) }
    expect standing(tab, 9) == "Oribe bowl" and tab.is_disabled("Undo")
  }

  tab.click("Stack the shelves")
  tab.click(place(9))
  expect standing(tab, 9) == "Celadon bottle"
}

test "a double click that leaves a firing stacks nothing, and a click a second later does" {
  set_time_limit(120s)
  tab = open_kiln()
  tab.resize(each(480, 420, 580), 900)
  for way_out in ways_out {
    fire_until(tab, way_out)
    tab.double_click(way_out)
    expect tab.stored(:local, "plan") is none and tab.is_disabled("Undo")
  }

  wait(1s)
  tab.click(place(6))
  expect standing(tab, 6) == "Celadon bottle"
}

test "under every task the openings answer and the peaks show, but the shelves say when they won't" {
  set_time_limit(120s)
  tab = open_kiln()
  fire(tab)
  for step in ["Plan the next firing", "Last firing's peaks"] { tab.click(step) }
  for (task, gap, disabled) in [
    ("Set the openings", "open", 60),
    ("Write the orders", "half", 60),
    ("Commissions 0/5", "shut", 60),
    ("Stack the shelves", "open", 0),
  ] {
    tab.click(task)
    expect tab.count(css(`.hotspot[aria-disabled="true"]`)) == disabled
    expect tab.texts(css(".figure")).size == 60
    tab.click("Low chamber, low flue: {gap}")
  }

  expect tab.is_visible("Low chamber, low flue: half")
}

test "on a phone, a tap that just misses a flue leaves the pot beside it alone" {
  tab = open_phone()
  tab.tap("Set the openings")
  box = tab.bounding_box(place(9))
  tab.finger_down(place(9), box.width - 4.0, box.height / 2.0)
  tab.finger_up()
  expect standing(tab, 9) == "Oribe bowl" and tab.is_disabled("Undo")
}

test "a reload forgets the last firing's peaks, and the hour that was picked" {
  tab = open_kiln()
  fire(tab)
  tab.click("Plan the next firing")
  expect tab.is_visible("Last firing's peaks")
  for step in ["Set the openings", "3 am"] { tab.click(step) }
  expect tab.texts(css("#hour-shown")) == ["3 am"]
  tab.reload()
  expect tab.is_visible("Empty the shelves") and not tab.is_visible("Last firing's peaks")
  tab.click("Set the openings")
  expect tab.texts(css("#hour-shown")) == ["6 pm"]
}

test "under another task the arrow keys go over the shelves, but Backspace takes nothing out" {
  tab = open_kiln()
  tab.click("Write the orders")
  tab.press_in(place(4), "right")
  expect tab.is_focused("Middle chamber, shelf 1, place 1: Bare clay jar")
  tab.press("backspace")
  expect standing(tab, 20) == "Bare clay jar" and tab.is_disabled("Undo")
  tab.click("Stack the shelves")
  tab.press_in(place(20), "backspace")
  expect standing(tab, 20) == "empty"
}
