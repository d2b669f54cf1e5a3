import test_tabs { BrowserTab, css }
import ./helpers {
  fire, fire_until, harvest, open_kiln, open_phone, place, scroll_to_middle, scrolled, slide,
  standing, tally, ways_out,
}

with test_tabs

fn fits(tab: BrowserTab) -> Bool { not tab.overflows_horizontally(css("html")) }

test "README.md's first firing goes as it's told, and saves the lapis jar" {
  set_time_limit(120s)
  tab = open_kiln()
  fire(tab)
  expect harvest(tab) == "48 glossy · 5 raw · 2 cracked"
  tab.click("Low chamber, shelf 1, place 3: Lapis jar, cracked")
  expect tab.has_text(css("#verdict"), "It was hurried from 9:00 pm to 9:30 pm, while still damp.")
  for step in ["Plan the next firing", "Write the orders"] { tab.click(step) }
  expect tab.attribute("Hana at 9 pm", "aria-valuenow") == "9"

  // This is a log's height below the top of her nine.
  tab.point_at("Hana at 9 pm", 10.0, 32.0)
  tab.pointer_down()
  tab.pointer_up()
  expect tab.attribute("Hana at 9 pm", "aria-valuenow") == "8"
  fire(tab)
  expect standing(tab, 2) == "Lapis jar, glossy" and harvest(tab) == "49 glossy · 5 raw · 1 cracked"
}

test "every part of the page fits a phone, and a tap stacks a pot" {
  tab = open_kiln(has_touch: true)
  tab.resize(390, 800)
  tab.tap(place(0))
  expect standing(tab, 0) == "Celadon bottle" and fits(tab)
  for step in [
    "Set the openings",
    "Write the orders",
    "Commissions 0/5",
    "Light the kiln",
    "Skip to dawn",
    "All pieces",
  ] {
    tab.click(step)
    box = tab.bounding_box(css(".tally"))
    expect fits(tab) and box.x + box.width <= 390.0
  }
}

test "a change of plan in another tab leaves the night that's being watched alone" {
  tab = open_kiln()
  tab.click("Light the kiln")
  tab.click("Pause")
  tab.store(:local, "plan", "\{}")
  tab.click("Skip to dawn")
  expect tally(tab) == "123 logs burned, 57 left"
  expect standing(tab, 2) == "Lapis jar, cracked"
  tab.click("Plan the next firing")
  expect standing(tab, 2) == "empty"
}

test "nothing that's clicked at random breaks the page, at dusk or at dawn" {
  set_time_limit(120s)
  tab = open_kiln()
  tab.set_frame_rate(1)
  tab.run_random_steps(40)
  tab.reload()
  fire(tab)
  tab.run_random_steps(40)
}

// Each task, with every kind of thing that changes the plan under it.
const controls: List<(Text, List<Text>)> = [
  ("Stack the shelves", [place(6), "Firebox, low flue: open", "Start over"]),
  ("Set the openings", ["Shut: Firebox, low flue"]),
  ("Write the orders", ["Hana at 8 pm", "Mio at 2 am", "Rake the embers: Mio"]),
]

// These go up and down by turns: straight, leaning, after a wobble, and before turning aside.
const swipes: List<List<(F64, F64)>> = [
  [(0.0, -60.0)],
  [(40.0, 60.0)],
  [(6.0, 2.0), (6.0, -60.0)],
  [(0.0, 40.0), (40.0, 40.0)],
]

test "wherever a swipe up or down sets off, it scrolls, and leaves the plan, Undo and Redo alone" {
  set_time_limit(120s)
  tab = open_phone()
  for target in [place(0), place(1), "Undo"] { tab.tap(target) }
  kept = [tab.stored(:local, "plan"), tab.stored(:session, "undo")]
  (task, targets) = controls[each(0..controls.size)]
  tab.tap(task)
  for target in targets {
    scroll_to_middle(tab, target)
    for at, swipe in swipes {
      before = scrolled(tab)
      slide(tab, target, swipe)
      is_kept = [tab.stored(:local, "plan"), tab.stored(:session, "undo")] == kept
      expect is_kept and tab.is_enabled("Redo")
      expect if at % 2 == 0 { scrolled(tab) > before } else { scrolled(tab) < before }
    }
  }
}

const tasks: List<Text> = [
  "Stack the shelves", "Set the openings", "Write the orders", "Commissions 0/5",
]

fn is_untouched(tab: BrowserTab, task: Str) -> Bool {
  tab.stored(:local, "plan") is none
    and tab.is_disabled("Undo")
    and tab.attribute(task, "aria-selected") == "true"
}

// At these sizes the pointer ends up over a task, an opening, a shelf or another button.
test "whatever comes under the pointer, a double click that leaves a firing changes nothing" {
  set_time_limit(120s)
  tab = open_kiln()
  (width, height) = each((320, 600), (390, 800), (580, 900), (1280, 900))
  tab.resize(width, height)
  for task in tasks[..3] {
    tab.click(task)
    for way_out in ways_out {
      fire_until(tab, way_out)
      tab.double_click(way_out)
      expect is_untouched(tab, task)
    }
  }
}

// A shorter task lets the page slip down, which can bring a shelf under the pointer.
test "however far the page is scrolled, a double click on a task changes only the task" {
  set_time_limit(120s)
  tab = open_kiln()
  tab.resize(each(700, 1000), 600)
  for from in tasks {
    for to in tasks.filter(other => other != from) {
      tab.click(from)
      tab.scroll_by(from, 0.0, tab.bounding_box(from).y)
      tab.double_click(to)
      expect is_untouched(tab, to)
    }
  }
}
