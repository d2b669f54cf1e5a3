import test_tabs { BrowserTab, css, wait }
import ../helpers { open_kiln }
import ../rules/plan { Plan }

with test_tabs

// Whether any wisp of air crosses the top chamber, between its trench and its shelves.
fn has_wisps_in_top_chamber(tab: BrowserTab) -> Bool {
  for _ in 0..3 {
    wait(1s)
    for y in 170..370 by 5 {
      if tab.color_at(css("#air"), 880.0, F64(y)).a > 0 { return true }
    }
  }

  false
}

test "a click on an opening narrows it, shuts it and opens it again, as the picture shows" {
  tab = open_kiln()
  scene = css("#scene")
  halves = [(525.0, 285.0), (525.0, 307.0)]
  expect halves.map(((x, y)) => tab.color_at(scene, x, y).r > 100) == [false, false]
  tab.click("Low chamber, high flue: open")
  expect halves.map(((x, y)) => tab.color_at(scene, x, y).r > 100) == [true, false]
  tab.click("Low chamber, high flue: half")
  expect halves.map(((x, y)) => tab.color_at(scene, x, y).r > 100) == [true, true]
  tab.click("Set the openings")
  expect tab.attribute("Shut: Low chamber, high flue", "aria-pressed") == "true"
  tab.click("Low chamber, high flue: shut")
  expect tab.attribute("Open: Low chamber, high flue", "aria-pressed") == "true"
}

test "shutting a wall stops the draught, and a vent restores it below that wall" {
  tab = open_kiln(plan: Plan {})
  tab.click("Set the openings")
  expect tab.texts(css(".draught")) == List.filled(4, "draught 100%")
  expect has_wisps_in_top_chamber(tab)
  tab.click("Shut: Middle chamber, high flue")
  tab.click("Shut: Middle chamber, low flue")
  expect tab.texts(css(".draught")) == List.filled(4, "draught 0%")
  tab.click("Open: Middle chamber, roof vent")
  [firebox, low, middle, top] = tab.texts(css(".draught")) else panic("there are four stations")
  expect firebox != "draught 0%" and low == firebox and middle == firebox and top == "draught 0%"
  expect not has_wisps_in_top_chamber(tab)
}
