import test_tabs { BrowserTab, css }
import ./helpers { open_kiln, place, standing }

with test_tabs

fn fits(tab: BrowserTab) -> Bool { not tab.overflows_horizontally(css("html")) }

test "every part of the page fits a phone, and a tap stacks a pot" {
  tab = open_kiln(has_touch: true)
  tab.resize(390, 800)
  tab.tap(place(0))
  expect standing(tab, 0) == "Celadon bottle" and fits(tab)
  for step in [
    "Set the openings",
    "Write the orders",
    "Commissions 0/5",
    "Light the kiln",
    "Skip to dawn",
    "All pieces",
  ] {
    tab.click(step)
    tally = tab.bounding_box(css(".tally"))
    expect fits(tab) and tally.x + tally.width <= 390.0
  }
}

test "a change of plan in another tab leaves the night that's being watched alone" {
  tab = open_kiln()
  tab.click("Light the kiln")
  tab.click("Pause")
  tab.store(:local, "plan", "\{}")
  tab.click("Skip to dawn")
  expect tab.texts(css(".tally strong")) == ["123 logs burned, 57 left"]
  expect standing(tab, 2) == "Lapis jar, cracked"
  tab.click("Plan the next firing")
  expect standing(tab, 2) == "empty"
}

test "nothing that's clicked at random breaks the page, at dusk or at dawn" {
  set_time_limit(120s)
  tab = open_kiln()
  tab.set_frame_rate(1)
  tab.run_random_steps(40)
  tab.reload()
  tab.click("Light the kiln")
  tab.click("Skip to dawn")
  tab.run_random_steps(40)
}
