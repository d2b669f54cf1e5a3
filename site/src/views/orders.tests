import json
import test_tabs { BoundingBox, BrowserTab, css }
import ../helpers {
  fire, open_kiln, open_phone, place, rakers, scroll_to_middle, scrolled, slide, standing, tally,
}
import ../rules/helpers as kilns { all_shut, low_chamber_alone, with_openings }
import ../rules/loading { Loading }
import ../rules/notation { scheduled, stacked }
import ../rules/plan { Plan, first_plan }

with test_tabs

const hanas_chart = css("#orders-firebox")

fn hanas_orders(tab: BrowserTab) -> Text {
  List.filled_by(12, hour => tab.count(css("#order-firebox-{hour} i"))).map(n => "{n}").join(" ")
}

// The point on a chart that stands for these logs in this hour.
fn spot(tab: BrowserTab, hour: Int, logs: Int) -> (F64, F64) {
  box = tab.bounding_box(hanas_chart)
  (box.width * (F64(hour) + 0.5) / 12.0, box.height * (1.0 - F64(logs) / 12.0))
}

fn point_at(tab: BrowserTab, hour: Int, logs: Int) {
  (x, y) = spot(tab, hour, logs)
  tab.point_at(hanas_chart, x, y)
}

test "the first orders are shown, and add up" {
  tab = open_kiln()
  tab.click("Write the orders")
  expect hanas_orders(tab) == "2 4 6 9 11 12 12 10 5 2 0 0"
  expect tab.texts(css(".share")) == ["73 logs", "13 logs", "25 logs", "12 logs"]
  expect tab.texts(css(".tally > *")) == ["123 of 180 logs ordered", "57 to spare"]
}

test "a drag writes every hour that it passes, stops when it's let go, and is one step to undo" {
  tab = open_kiln(plan: Plan {})
  tab.click("Write the orders")
  point_at(tab, 1, 5)
  tab.pointer_down()
  point_at(tab, 4, 5)
  tab.pointer_up()
  point_at(tab, 8, 9)
  expect hanas_orders(tab) == "0 5 5 5 5 0 0 0 0 0 0 0"
  expect tab.texts(css(".share")) == ["20 logs", "0 logs", "0 logs", "0 logs"]
  tab.click("Undo")
  expect hanas_orders(tab) == "0 0 0 0 0 0 0 0 0 0 0 0"
}

test "a drag is still one step to undo after a reload" {
  tab = open_kiln()
  tab.click("Write the orders")
  tab.click("Clear the orders")
  point_at(tab, 1, 5)
  tab.pointer_down()
  point_at(tab, 4, 5)
  tab.pointer_up()
  tab.reload()
  expect tally(tab) == "20 of 180 logs ordered"
  tab.click("Undo")
  expect tally(tab) == "0 of 180 logs ordered"
}

// Drags straight across the screen from 6 pm to 5 am, at the height of six logs where it begins.
fn drag_level(tab: BrowserTab, stoker: Stoker) {
  box = tab.bounding_box(css("#orders-{stoker.name}"))
  for hour in [0, 3, 7, 11] {
    x = box.x + box.width * (F64(hour) + 0.5) / 12.0
    tab.point_at(css("html"), x, box.y + box.height / 2.0)
    if hour == 0 { tab.pointer_down() }
  }

  tab.pointer_up()
}

test "on a phone, a level drag writes level orders, though its first logs take a warning away" {
  tab = open_kiln(plan: Plan { items: stacked("Cc") })
  tab.resize(390, 1400)
  tab.click("Write the orders")
  expect tab.is_visible("Nobody has orders to stoke.")
  drag_level(tab, :firebox)
  expect hanas_orders(tab) == "6 6 6 6 6 6 6 6 6 6 6 6"
}

// On the way, a warning goes, each stoker's total grows a digit, and the pile runs out.
test "at any width, whatever the orders make the page say, a level drag writes level orders" {
  set_time_limit(120s)
  tab = open_kiln(plan: Plan { items: stacked("Cc") })
  tab.resize(each(320, 700, 1000, 1280), 1800)
  tab.click("Write the orders")
  for stoker in Stoker.all { drag_level(tab, stoker) }
  expect tab.texts(css(".orders b")) == List.filled(48, "6")
}

test "a drag that leaves the chart stays within its limits" {
  tab = open_kiln(plan: Plan {})
  tab.click("Write the orders")
  point_at(tab, 11, 3)
  tab.pointer_down()
  point_at(tab, 15, 20)
  tab.pointer_up()
  expect tab.texts(css(".share")) == ["12 logs", "0 logs", "0 logs", "0 logs"]
}

test "a drag that's flicked off a chart and over the kiln leaves the pots alone" {
  tab = open_kiln()
  tab.click("Write the orders")
  point_at(tab, 5, 11)
  tab.pointer_down()
  tab.hover(place(2))
  tab.pointer_up()
  expect standing(tab, 2) == "Lapis jar"
}

test "a touch that's interrupted ends its stroke" {
  tab = open_kiln(plan: Plan {}, has_touch: true)
  tab.tap("Write the orders")
  (x, y) = spot(tab, 2, 6)
  tab.finger_down(hanas_chart, x - 6.0, y)
  tab.finger_move(hanas_chart, x + 6.0, y)
  tab.cancel_touch()
  tab.press_in("Hana at 6 pm", "up")
  tab.tap("Undo")
  expect hanas_orders(tab) == "0 0 6 0 0 0 0 0 0 0 0 0"
}

test "orders can be written from the keyboard, from none to twelve" {
  tab = open_kiln(plan: Plan {})
  tab.click("Write the orders")
  tab.press_in("Hana at 6 pm", "down")
  for key in ["left", "right", "up", "up", "right", "end", "up"] { tab.press(key) }
  expect hanas_orders(tab) == "0 2 12 0 0 0 0 0 0 0 0 0"
  tab.click("Clear the orders")
  expect tab.texts(css(".tally > *")) == ["0 of 180 logs ordered", "180 to spare"]
}

test "orders beyond the pile are marked as unfilled" {
  // Eight hours take 176 logs, so at 2 am Hana gets four of her twelve, and Kenji none.
  orders = scheduled("12 12 12 12 12 12 12 12 12\n10 10 10 10 10 10 10 10 3")
  tab = open_kiln(plan: Plan { orders })
  tab.click("Write the orders")
  expect tab.texts(css(".tally > *"))
    == ["191 of 180 logs ordered", "The pile runs out at 2 am, and 11 logs go unfilled."]
  expect tab.count(css("#order-firebox-8 .unfilled")) == 8 and tab.count(css(".unfilled")) == 11
  expect tab.attribute("Kenji at 2 am", "aria-valuetext") == "3 logs, 3 unfilled"
  expect tab.attribute("Kenji at 1 am", "aria-valuetext") == "10 logs"
}

test "the pile is said to run out in the hour that its last log is taken" {
  // Five hours take all 180 logs, and then nobody asks for one until 4 am.
  orders = scheduled("12 12 12 12 12\n".repeat(3) + "0 0 0 0 0 0 0 0 0 0 5")
  tab = open_kiln(plan: Plan { orders })
  expect tab.texts(css(".tally .short")) == ["The pile runs out at 10 pm, and 5 logs go unfilled."]
}

// The hours that each stoker's chart marks as having no draught.
fn airless_hours(tab: BrowserTab) -> List<List<Int>> {
  Stoker.all.map(
    stoker => List
      .filled_by(12, hour => hour)
      .filter(hour => tab.count(css("#order-{stoker.name}-{hour}.airless")) == 1)
  )
}

test "each chart marks the hours when its own hearth has no draught, with or without orders" {
  walled = with_openings(Plan { orders: scheduled("0\n0\n0 0 2") }, low_chamber_alone, [2])
  tab = open_orders(with_openings(walled, all_shut, [7]), 1280)
  expect airless_hours(tab) == [[7], [7], [2, 7], [2, 7]]
  expect tab.attribute("Mio at 8 pm", "aria-valuetext") == "2 logs, no draught"
  expect tab.attribute("Hana at 8 pm", "aria-valuetext") == "0 logs"
}

fn chart_boxes(tab: BrowserTab) -> List<BoundingBox> { tab.bounding_boxes(css(".orders")) }

// The window is tall enough that nothing has to be scrolled to.
fn open_orders(plan: Plan, width: Int) -> BrowserTab {
  tab = open_kiln(plan: plan)
  tab.resize(width, 1800)
  tab.click("Write the orders")
  tab
}

test "the charts stay put when the first log takes a warning away" {
  tab = open_orders(Plan { items: stacked("Cc") }, each(320, 390, 700, 1280))
  before = chart_boxes(tab)
  expect tab.is_visible("Nobody has orders to stoke.")
  tab.press_in("Hana at 6 pm", "up")
  expect not tab.is_visible("Nobody has orders to stoke.") and chart_boxes(tab) == before
}

test "logs that are ordered after the first plan's flues are shut get a warning, and no chart moves" {
  set_time_limit(120s)
  tab = open_orders(first_plan, each(320, 1280))
  before = chart_boxes(tab)
  expect tab.texts(css(".snag")).join("") == ""
  for _ in 0..4 { tab.press_in("Mio at 4 am", "up") }
  for _ in 0..2 { tab.press_in("Goro at 5 am", "up") }
  expect tab.texts(css(".snag"))
    == ["No air reaches Mio or Goro, first at 4 am, so 6 logs would heat nothing."]
  expect chart_boxes(tab) == before and airless_hours(tab) == List.filled(4, [10, 11])
  fire(tab)
  expect tally(tab) == "129 logs burned, 51 left"
}

test "the charts stay put when the 181st log is ordered" {
  orders = scheduled("12 12 12 12 12\n".repeat(3).trim())
  tab = open_orders(Plan { items: stacked("Cc"), orders }, each(320, 390, 700, 1280))
  before = chart_boxes(tab)
  tab.press_in("Hana at 5 am", "up")
  expect tab.is_visible("The pile runs out at 10 pm, and 1 log goes unfilled.")
  expect chart_boxes(tab) == before
}

// The shortest and the longest of all that orders can make the page say: each warning, totals of
// one to three digits, a pile that runs out at midnight, and four stokers with no air from then.
const wordy_orders: List<Text> = [
  "0",
  "1",
  "0\n0\n1",
  "12 12 12 12 12 12 12 12 12 12 12 12\n".repeat(4).trim(),
  "0\n0\n" + "12 12 12 12 12 12 12 12 12 12 12 12\n".repeat(2).trim(),
  "0 0 0 12 12 12 12 12 12 12 12 12\n".repeat(4).trim(),
  "0 0 0 0 0 0 12 12 12 12 12 12\n".repeat(4).trim(),
]

// These are on each side of where the layout changes, and where the charts are narrowest.
const widths: List<Int> = [
  320, 360, 390, 430, 485, 560, 640, 641, 730, 800, 880, 959, 960, 1000, 1060, 1120, 1280, 1920,
]

// The words are inside the window, aren't cut off, and lie over none of the controls.
fn is_readable(tab: BrowserTab, selector: Str, width: Int) -> Bool {
  if tab.texts(css(selector)).join("") == "" { return true }
  box = tab.bounding_box(css(selector))
  controls = tab.bounding_boxes(css(".bench button, .station"))
  0.0 <= box.x
    and box.x + box.width <= F64(width)
    and not tab.overflows_horizontally(css(selector))
    and not controls.any(control => control.overlaps(box))
}

// A page that changed its height would move the charts too, once it was scrolled to the end.
test "at any width, no orders move a chart or resize the page, and their words can be read" {
  set_time_limit(240s)
  walled = Plan.steady(Loading { ..low_chamber_alone, items: stacked("Cc") }, scheduled("0"))
  plan = with_openings(walled, all_shut, [6, 7, 8, 9, 10, 11])
  tab = open_orders(plan, 320)
  var first_seen = Map<Int, List<BoundingBox>>()
  for orders in wordy_orders {
    tab.store(:local, "plan", json.encode(Plan { ..plan, orders: scheduled(orders) }))
    for width in widths {
      tab.resize(width, 1800)
      boxes = tab.bounding_boxes(css(".orders, main"))
      expect (width, boxes) == (width, first_seen.get_or_insert(width, boxes))
      expect is_readable(tab, ".snag", width) and is_readable(tab, ".tally", width)
    }
  }
}

test "each stoker but Hana has a switch that starts off, and a line says what raking does" {
  tab = open_orders(first_plan, 1280)
  expect tab.texts(css(".station:has([role=switch]) h2")).map(title => title.cut(',').0)
    == ["Kenji", "Mio", "Goro"]
  expect tab.texts(css(".station label")) == List.filled(3, "Rake the embers")
  expect rakers(tab).is_empty()
  expect tab.texts(css("#raking-hint")) == [
    "Raking gives each pot in the chamber 1 g more ash for each log that its stoker burns, "
      + "unless the pot is bricked in.",
  ]
}

test "a switch works from the keyboard, and each turn is one step to undo" {
  tab = open_orders(first_plan, 1280)
  tab.focus("Kenji at 6 pm")
  for key in ["tab", "space", "tab", "tab", "space"] { tab.press(key) }
  expect rakers(tab) == ["Kenji", "Mio"]
  tab.press("space")
  expect rakers(tab) == ["Kenji"]
  tab.press("ctrl+z")
  expect rakers(tab) == ["Kenji", "Mio"]
  tab.press("ctrl+z")
  tab.press("ctrl+z")
  expect rakers(tab).is_empty() and tab.is_disabled("Undo")
  tab.press("ctrl+shift+z")
  expect rakers(tab) == ["Kenji"]
}

test "at any width, a tap on a switch's words turns it, and moves no chart" {
  set_time_limit(120s)
  tab = open_kiln(has_touch: true)
  tab.tap("Write the orders")
  for turn, width in [320, 390, 485, 730, 960, 1280] {
    tab.resize(width, 2000)
    before = tab.bounding_boxes(css(".orders, main"))
    for at in 2..=4 { tab.tap(css(".station:nth-child({at}) label")) }
    expect rakers(tab).size == if turn % 2 == 0 { 3 } else { 0 }
    expect tab.bounding_boxes(css(".orders, main")) == before
    expect not tab.overflows_horizontally(css(".station:first-child"))
      and not tab.overflows_horizontally(css("html"))
  }
}

test "in a large window, the four charts are level and the orders need no scrolling" {
  tab = open_orders(first_plan, 1920)
  (width, height) = each((1920, 950), (1280, 850))
  tab.resize(width, height)
  expect chart_boxes(tab).all(chart => chart.y == chart_boxes(tab)[0].y)
  expect tab.bounding_box(css("main")).height <= F64(height)
}

test "the switches are saved, and Start over turns them off" {
  tab = open_orders(first_plan, 1280)
  for name in ["Kenji", "Goro"] { tab.click("Rake the embers: {name}") }
  tab.reload()
  tab.click("Write the orders")
  expect rakers(tab) == ["Kenji", "Goro"]
  tab.click("Start over")
  expect rakers(tab).is_empty()
}

test "Clear the orders turns the switches off, and Undo brings them back after a reload" {
  tab = open_kiln()
  tab.click("Write the orders")
  for name in ["Mio", "Goro"] { tab.click("Rake the embers: {name}") }
  tab.click("Clear the orders")
  tab.reload()
  tab.click("Write the orders")
  expect rakers(tab).is_empty()
  tab.click("Undo")
  expect tally(tab) == "123 of 180 logs ordered"
  expect rakers(tab) == ["Mio", "Goro"]
  tab.click("Undo")
  expect rakers(tab) == ["Mio"]
  tab.click("Undo")
  expect tab.stored(:local, "plan") == json.encode(first_plan)
  expect rakers(tab).is_empty() and tab.is_disabled("Undo")
}

test "a swipe up from a chart scrolls a phone, while a tap or a sideways drag writes orders" {
  tab = open_phone()
  tab.tap("Write the orders")
  scroll_to_middle(tab, css("#orders-low"))
  before = scrolled(tab)
  slide(tab, "Kenji at 8 pm", [(0.0, -200.0)])
  expect tally(tab) == "123 of 180 logs ordered" and tab.is_disabled("Undo")
  expect scrolled(tab) > before + 150.0

  tab.finger_down("Kenji at 8 pm", 14.0, 1.0)
  tab.finger_up()
  expect tab.attribute("Kenji at 8 pm", "aria-valuenow") == "12"
  expect tally(tab) == "135 of 180 logs ordered"

  scroll_to_middle(tab, css("#orders-top"))
  slide(tab, "Goro at 6 pm", [(2.0 * tab.bounding_box("Goro at 6 pm").width, 0.0)])
  expect tab.texts(css("#orders-top b")) == ["6", "6", "6", "3", "4", "5"]
  tab.press("ctrl+z")
  expect tab.texts(css("#orders-top b")) == ["3", "4", "5"]
  expect tally(tab) == "135 of 180 logs ordered"
}

test "a finger that has set off sideways goes on drawing up or down, and scrolls nothing" {
  tab = open_phone(plan: Plan {})
  tab.tap("Write the orders")
  scroll_to_middle(tab, hanas_chart)
  before = scrolled(tab)
  across = each(12.0, -12.0)
  slide(tab, "Hana at 8 pm", [(across, 0.0), (across, -32.0), (5.0 * across, -32.0)])
  expect hanas_orders(tab)
    == if across > 0.0 { "0 0 10 10 10 0 0 0 0 0 0 0" } else { "10 10 10 0 0 0 0 0 0 0 0 0" }
  expect scrolled(tab) == before
  tab.press("ctrl+z")
  expect hanas_orders(tab) == "0 0 0 0 0 0 0 0 0 0 0 0" and tab.is_disabled("Undo")
}

test "a tap that wobbles sets just its own hour, and one that's interrupted sets nothing" {
  tab = open_phone(plan: Plan {})
  tab.tap("Write the orders")
  scroll_to_middle(tab, hanas_chart)
  tab.finger_down("Hana at 6 pm", 14.0, 48.0)
  tab.cancel_touch()
  slide(tab, "Hana at 8 pm", [(3.0, -7.0)])
  expect hanas_orders(tab) == "0 0 6 0 0 0 0 0 0 0 0 0"
  expect tab.has_text(css(".hint"), "Click, tap or drag sideways on a chart to set the logs.")
}

test "a mouse sets an hour as it's pressed, and can drag straight up" {
  tab = open_orders(Plan {}, 390)
  point_at(tab, 2, 3)
  tab.pointer_down()
  expect hanas_orders(tab) == "0 0 3 0 0 0 0 0 0 0 0 0"
  point_at(tab, 2, 9)
  tab.pointer_up()
  expect hanas_orders(tab) == "0 0 9 0 0 0 0 0 0 0 0 0"
}

test "a double click on an hour is one step to undo, and a right click is none" {
  tab = open_orders(first_plan, 1280)
  tab.double_click("Kenji at 8 pm")
  expect tab.attribute("Kenji at 8 pm", "aria-valuenow") == "6"
  expect tally(tab) == "129 of 180 logs ordered"
  tab.click("Undo")
  expect tally(tab) == "123 of 180 logs ordered" and tab.is_disabled("Undo")
  tab.right_click("Kenji at 8 pm")
  expect tally(tab) == "123 of 180 logs ordered" and tab.is_disabled("Undo")
}
