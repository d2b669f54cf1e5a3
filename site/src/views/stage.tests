// What the picture shows. Motion is turned off, so that every run sees the same frame.
import test_tabs { BrowserTab, TestColor, css, wait }
import ../art/layout
import ../helpers { open_kiln }
import ../rules/helpers as kilns { loaded, low_chamber_alone, shelved, with_openings }
import ../rules/kiln
import ../rules/notation { scheduled, stacked }
import ../rules/plan { Plan }
import ../rules/pots { Pot }
import ../rules/loading { Item }
import ../rules/night { Night }

with test_tabs

fn watched(plan: Plan, reading: Int) -> BrowserTab {
  tab = open_kiln(plan: plan)
  tab.set_reduced_motion(true)
  tab.click("Light the kiln")
  tab.click("Pause")
  look_at(tab, reading)
  tab
}

fn look_at(tab: BrowserTab, reading: Int) {
  tab.type("Time of night", "{reading}")
  wait(1s)
  expect tab.value("Time of night") == "{reading}"
}

fn air_at(tab: BrowserTab, x: F64, y: F64) -> TestColor { tab.color_at(css("#air"), x, y) }

// A hearth is known by its glow on the ground below it, where no tongue of flame goes.
fn burning_hearths(tab: BrowserTab) -> List<Bool> {
  [(161.0, 492.0), (254.0, 492.0), (556.0, 438.0), (858.0, 384.0)].map(
    ((x, y)) => air_at(tab, x, y).a > 0
  )
}

// These points are on the log that each stoker holds out.
fn throwing_stokers(tab: BrowserTab) -> List<Bool> {
  [(91.0, 470.0), (273.0, 200.0), (575.0, 146.0), (877.0, 92.0)].map(
    ((x, y)) => air_at(tab, x, y).a == 255
  )
}

// The pieces of flame that cross an upright line.
fn flames_across(tab: BrowserTab, x: F64, top: Int, bottom: Int) -> List<TestColor> {
  List
    .filled_by((bottom - top) / 4, at => air_at(tab, x, F64(top + 4 * at)))
    .filter(color => color.a > 0)
}

// This looks across the middle of each chamber's two upper shelves, which no hearth's glow reaches.
fn flames_by_chamber(tab: BrowserTab) -> List<List<TestColor>> {
  [
    flames_across(tab, 440.0, 270, 370),
    flames_across(tab, 742.0, 216, 316),
    flames_across(tab, 1044.0, 162, 262),
  ]
}

fn flaming_chambers(tab: BrowserTab) -> List<Bool> {
  flames_by_chamber(tab).map(flames => not flames.is_empty())
}

test "each stoker throws, and has a fire, in just the hours that were ordered" {
  tab = watched(Plan { orders: scheduled("3\n0 3\n0 0 3\n0 0 0 3") }, 0)
  for hour in 0..5 {
    at_work = List.filled_by(4, stoker => stoker == hour)
    for reading in [12 * hour, 12 * hour + 11] {
      look_at(tab, reading)
      expect burning_hearths(tab) == at_work and throwing_stokers(tab) == at_work
    }
  }
}

test "once the pile is empty, nobody throws and no hearth burns" {
  // Four hours take 176 logs, which leaves four of her eleven for Hana in the fifth.
  tab = watched(Plan { orders: scheduled("11 11 11 11 11 11\n".repeat(4).trim()) }, 47)
  expect burning_hearths(tab) == [true, true, true, true]
  expect throwing_stokers(tab) == [true, true, true, true]
  expect air_at(tab, 90.0, 520.0).a > 0
  look_at(tab, 48)
  expect burning_hearths(tab) == [true, false, false, false]
  expect throwing_stokers(tab) == [true, false, false, false]

  // Four logs light less of the ground than eleven did.
  expect air_at(tab, 90.0, 520.0).a == 0
  look_at(tab, 60)
  expect burning_hearths(tab) == [false, false, false, false]
  expect throwing_stokers(tab) == [false, false, false, false]
}

const three_each = scheduled("3 3\n3 3\n3 3\n3 3")

test "a hearth beyond a shut wall has no fire, though its stoker throws" {
  tab = watched(Plan.steady(low_chamber_alone, three_each), 18)
  expect burning_hearths(tab) == [true, true, false, false]
  expect throwing_stokers(tab) == [true, true, true, true]
}

test "with no draught, no hearth has a fire" {
  loading = loaded([:set(:top_high, :shut), :set(:top_low, :shut)])
  tab = watched(Plan.steady(loading, three_each), 18)
  expect burning_hearths(tab) == [false, false, false, false]
  expect flaming_chambers(tab) == [false, false, false]
}

test "flames start at the hearth that's burning, as soon as it's fed" {
  tab = watched(Plan { orders: scheduled("0\n0\n0 0 0 0 0 0 9\n0 9") }, 11)
  expect flaming_chambers(tab) == [false, false, false]
  look_at(tab, 12)
  expect flaming_chambers(tab) == [false, false, true]
  look_at(tab, 83)
  expect flaming_chambers(tab) == [false, true, true]
}

test "the firebox's flames reach further as the kiln warms, and redden as they climb" {
  tab = watched(Plan { orders: scheduled("12 12 12 12") }, 0)

  // At first the air is at about 650, 260 and 110 °C, and it shows as flame from 250.
  expect flaming_chambers(tab) == [true, true, false]
  look_at(tab, 47)
  expect flaming_chambers(tab) == [true, true, true]

  // A hot flame is yellow and a cool one is red, so its green tells its heat.
  [low, middle, top] = flames_by_chamber(tab)
      .map(flames => flames.sum(color => color.g) / flames.size)
    else panic("there are three chambers")
  expect low > middle + 15 and middle > top + 15
}

test "no flame is drawn in a shut flue or a firebrick, while it goes round them" {
  loading =
    loaded([:set(:low_high, :shut), :set(:middle_low, :shut)], from: shelved("..\n.. .. ##"))
  tab = watched(Plan.steady(loading, scheduled("12 12 12 12")), 47)
  flues = [(525.0, 277), (525.0, 385), (827.0, 223), (827.0, 331)]
  expect flues.map(((x, top)) => flames_across(tab, x, top, top + 36).size > 0)
    == [false, true, true, false]
  shelves = [326, 380]
  expect shelves.map(top => flames_across(tab, 392.0, top, top + 46).size > 0) == [false, true]
}

test "the flames keep to the kiln that was lit, when another tab changes the plan" {
  loading = loaded([:set(:low_high, :shut)])
  tab = watched(Plan.steady(loading, scheduled("12 12 12 12")), 46)
  tab.store(:local, "plan", "\{}")
  look_at(tab, 47)
  expect flames_across(tab, 525.0, 277, 313).is_empty()
  expect not flames_across(tab, 525.0, 385, 421).is_empty()
}

// Only the middle chamber and the top one are stoked. One jar is bricked in among hot ones.
const patchwork = Plan {
  items: stacked("""
    Jx .. .. .. ..   .. ## .. .. Jx   Jx .. .. .. Jx
    .. .. .. .. ..   ## Jx ## Jx ..   .. .. .. .. ..
    .. .. .. .. Jx   Jx ## Jx .. ..   Jx Jx Jx Jx Jx
    Jx .. .. .. ..   .. Jx .. .. Jx   .. .. .. .. ..
    """),
  orders: scheduled("0\n0\n12 12 12 12 12 12\n3 3 3 3 3 3"),
}

// The temperature of each place that holds this item, and the color in the middle of it.
fn heats_and_colors(tab: BrowserTab, reading: Int, item: Item) -> List<(Int, TestColor)> {
  spots = Night.fire(patchwork).history[reading]
  var found = List<(Int, TestColor)>()
  for place, standing in patchwork.items {
    if standing != item { continue }
    middle = layout.place(place).center()
    found.push(
      (
        spots[kiln.place_space(place)].degrees(),
        tab.color_at(css("#scene"), middle.x + 2.0, middle.y - 1.0),
      )
    )
  }

  found
}

test "each pot glows with the heat of its own place, at the time shown" {
  jar = Item.pot(Pot { shape: :jar, glaze: :bare })
  tab = watched(patchwork, 0)
  unfired = heats_and_colors(tab, 0, jar)[0].1
  for reading in [12, 72, 100] {
    look_at(tab, reading)
    jars = heats_and_colors(tab, reading, jar)
    expect jars.any(((heat, _)) => heat == 15) and jars.any(((heat, _)) => heat > 300)
    for (heat, color) in jars {
      if heat <= 150 { expect color == unfired }

      // Clay loses its blue as it turns red, and then gains green on its way to yellow.
      for (cooler, other) in jars.filter(((cooler, _)) => cooler < heat - 50) {
        if 200 < heat < 800 { expect color.b < other.b }
        if cooler > 800 { expect color.g > other.g }
      }
    }
  }
}

test "a pot that's bricked in beside a fierce fire is drawn as cold as it is" {
  plan = Plan {
    items: stacked("..\n..\n.. ##\n## Jx ##"),
    orders: scheduled("12 12 12 12\n12 12 12 12"),
  }

  jar = layout.place(1).center()
  tab = watched(plan, 0)
  unfired = tab.color_at(css("#scene"), jar.x, jar.y)
  look_at(tab, 47)
  expect tab.color_at(css("#scene"), jar.x, jar.y) == unfired
  expect air_at(tab, jar.x, jar.y).a == 0
}

const fierce = "12 12 12 12"

// Each has fire beside something that it doesn't reach: a bricked-in corner, a chamber beyond a
// shut wall, the chimney, and whatever is downhill.
const partly_cold: List<Plan> = [
  Plan.steady(
    loaded([:put(0, :brick), :put(6, :brick), :put(2, :brick), :set(:firebox_low, :shut)]),
    scheduled("{fierce}\n{fierce}"),
  ),
  Plan.steady(low_chamber_alone, scheduled("{fierce}\n{fierce}\n{fierce}")),
  Plan.steady(
    loaded([:set(:top_high, :shut), :set(:top_low, :shut), :set(:top_vent, :open)]),
    scheduled("0\n0\n{fierce}\n{fierce}"),
  ),
  Plan { orders: scheduled("0\n{fierce}") },
]

test "no flame or firelight shows in a shut opening, or anywhere that the fire hasn't reached" {
  set_time_limit(120s)
  plan = partly_cold[each(0..4)]
  spots = Night.fire(plan).history[48]
  spaces = List.filled_by(kiln.place_count, kiln.place_space) + [kiln.firebox, kiln.chimney]
  cold = spaces.filter(space => spots[space].degrees() == 15).map(layout.center_of)
  shut = kiln.Opening.all.filter(opening => plan.loading_in(0).gap(opening) == :shut)
  points = cold + shut.map(opening => layout.hole(opening).center())
  expect not cold.is_empty()

  tab = watched(plan, 0)
  unlit = points.map(point => tab.color_at(css("#scene"), point.x, point.y))
  look_at(tab, 47)
  expect points.map(point => tab.color_at(css("#scene"), point.x, point.y)) == unlit
  expect points.filter(point => air_at(tab, point.x, point.y).a > 0) == []
}

test "the wall behind each place glows with that place's heat" {
  tab = watched(patchwork, 72)
  walls = heats_and_colors(tab, 72, :nothing)
  expect walls.any(((heat, _)) => heat == 15) and walls.any(((heat, _)) => heat > 1200)
  for (heat, color) in walls {
    if heat == 15 { expect color.r < 60 }
    for (_, other) in walls.filter(((cooler, _)) => cooler < heat - 100) {
      expect color.r > other.r
    }
  }
}

// The shed has nine rows of twenty, and every other row is set half a log to the right.
fn logs_in_shed(tab: BrowserTab) -> Int {
  ends = List.filled_by(180, log => {
    (row, along) = (log / 20, log % 20)
    tab.color_at(
      css("#scene"),
      1041.5 + 10.6 * F64(along) + 5.3 * F64(row % 2),
      518.0 - 9.3 * F64(row),
    )
  })

  ends.count(color => color.r > 170)
}

test "the shed holds just the logs that are left, at dusk, in the night and at dawn" {
  tab = open_kiln()
  expect logs_in_shed(tab) == 180
  tab.click("Light the kiln")
  look_at(tab, 30)
  expect logs_in_shed(tab) == 180 - 2 - 4 - 6
  tab.click("Skip to dawn")
  expect logs_in_shed(tab) == 57
  tab.click("Plan the next firing")
  expect logs_in_shed(tab) == 180
}

// Firebrick is far paler than a cold wall.
fn pale_places(tab: BrowserTab) -> List<Int> {
  List.filled_by(kiln.place_count, place => place).filter(place => {
    middle = layout.place(place).center()
    tab.color_at(css("#scene"), middle.x, middle.y + 6.0).b > 140
  })
}

test "a firebrick is drawn wherever one blocks the way, from dusk to dawn" {
  tab = open_kiln(plan: Plan { items: stacked("##\n..\n.. .. .. .. ..  .. .. ##") })
  expect pale_places(tab) == [15, 27]
  for step in ["Light the kiln", "Skip to dawn"] {
    tab.click(step)
    expect pale_places(tab) == [15, 27]
  }
}

// A shut opening is plugged with firebrick, which is far paler than any wall.
fn plugged(tab: BrowserTab) -> List<Bool> {
  [kiln.Opening.low_vent, :low_high, :low_low].map(opening => {
    hole = layout.hole(opening)
    tab.color_at(css("#scene"), hole.right() - 4.0, hole.bottom() - 4.0).b > 140
  })
}

test "the openings, the flames and the hearths are those of the time shown" {
  set_time_limit(120s)

  // The glow of more logs than these would reach the next hearth.
  orders = scheduled("6 6 6 6 6\n0\n6 6 6 6 6")
  tab = watched(with_openings(Plan { orders }, low_chamber_alone, [3]), 0)
  for (reading, is_walled) in [(35, false), (36, true), (48, false), (47, true)] {
    look_at(tab, reading)
    expect plugged(tab) == [not is_walled, is_walled, is_walled]
    expect flaming_chambers(tab)[1..] == [not is_walled, not is_walled]
    expect flames_across(tab, 525.0, 277, 313).is_empty() == is_walled
    expect burning_hearths(tab) == [true, false, not is_walled, false]
  }
}
