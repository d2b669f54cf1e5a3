import json
import test_tabs { BrowserTab, css, wait }
import ../helpers { fire, harvest, open_kiln, open_saved, saved_plan, unraked_save }
import ../rules/finish { Surface }
import ../rules/night { Night }
import ../rules/plan { Plan, first_plan }

with test_tabs

// Whether any wisp of air crosses the top chamber, between its trench and its shelves.
fn has_wisps_in_top_chamber(tab: BrowserTab) -> Bool {
  for _ in 0..3 {
    wait(1s)
    for y in 170..370 by 5 {
      if tab.color_at(css("#air"), 880.0, F64(y)).a > 0 { return true }
    }
  }

  false
}

test "a click on an opening narrows it, shuts it and opens it again, as the picture shows" {
  tab = open_kiln()
  scene = css("#scene")
  halves = [(525.0, 285.0), (525.0, 307.0)]
  expect halves.map(((x, y)) => tab.color_at(scene, x, y).r > 100) == [false, false]
  tab.click("Low chamber, high flue: open")
  expect halves.map(((x, y)) => tab.color_at(scene, x, y).r > 100) == [true, false]
  tab.click("Low chamber, high flue: half")
  expect halves.map(((x, y)) => tab.color_at(scene, x, y).r > 100) == [true, true]
  tab.click("Set the openings")
  expect tab.attribute("Shut: Low chamber, high flue", "aria-pressed") == "true"
  tab.click("Low chamber, high flue: shut")
  expect tab.attribute("Open: Low chamber, high flue", "aria-pressed") == "true"
}

test "shutting a wall stops the draught, and a vent restores it below that wall" {
  tab = open_kiln(plan: Plan {})
  tab.click("Set the openings")
  expect tab.texts(css(".draught")) == List.filled(4, "draught 100%")
  expect has_wisps_in_top_chamber(tab)
  tab.click("Shut: Middle chamber, high flue")
  tab.click("Shut: Middle chamber, low flue")
  expect tab.texts(css(".draught")) == List.filled(4, "draught 0%")
  tab.click("Open: Middle chamber, roof vent")
  [firebox, low, middle, top] = tab.texts(css(".draught")) else panic("there are four stations")
  expect firebox != "draught 0%" and low == firebox and middle == firebox and top == "draught 0%"
  expect not has_wisps_in_top_chamber(tab)
}

// An opening's row of the chart, with the first letter of each hour's setting. That's a capital
// where a matched change is marked.
fn chart_row(tab: BrowserTab, opening: Opening) -> Text {
  List
    .filled_by(12, hour => {
      cell = "#night-{opening.name} i:nth-child({hour + 1})"
      shown = Gap.all.filter(gap => tab.count(css("{cell}.gap-{gap.name}")) == 1)[0]
      (if tab.count(css("{cell}.matched")) == 1 { shown.label } else { shown.name }).first_bytes(1)
    })
    .join("")
}

test "the chart and the settings both give each room its own openings" {
  tab = open_kiln()
  tab.click("Set the openings")
  for at, room in ["Firebox", "Low chamber", "Middle chamber", "Top chamber"] {
    parts = ["roof vent", "high flue", "low flue"][if at == 0 { 1 } else { 0 }..]
    station = ".stations .station:nth-child({at + 1})"
    chart = ".room:nth-child({at + 2})"
    expect tab.has_text(css("{station} h2"), room)
    expect tab.count(css("{station} .setting")) == parts.size
    expect tab.count(css("{chart} .band")) == parts.size
    for part in parts {
      expect tab.count(css("{station} [aria-label='{room}, {part}']")) == 1
      expect tab.count(css("{chart} [aria-label^='{room}, {part}:']")) == 1
    }
  }
}

fn hour_shown(tab: BrowserTab) -> Text { tab.texts(css("#hour-shown")).join("") }

test "an hour is picked by its tab, its column or the keys, and that isn't a step of Undo" {
  tab = open_kiln()
  tab.click("Set the openings")
  expect hour_shown(tab) == "6 pm"
  tab.click("11 pm")
  for (key, hour) in [("right", "midnight"), ("end", "5 am"), ("left", "4 am"), ("home", "6 pm")] {
    tab.press(key)
    expect hour_shown(tab) == hour
  }

  tab.click(css("#night-top_low i:nth-child(4)"))
  expect hour_shown(tab) == "9 pm" and tab.attribute("9 pm", "aria-selected") == "true"
  expect tab.count(css(".band i.shown:nth-child(4)")) == 11 and tab.count(css(".shown")) == 11
  expect tab.is_disabled("Undo")
}

// The picture's plug, its label, the button and the wisps, for a wall that may be shut.
fn signs_of_a_shut_wall(tab: BrowserTab) -> List<Bool> {
  [
    tab.color_at(css("#scene"), 827.0, 253.0).r > 100,
    tab.is_visible("Middle chamber, high flue: shut"),
    not has_wisps_in_top_chamber(tab),
  ]
}

test "the picture, its wisps and the settings show the hour picked, and other tasks show 6 pm" {
  set_time_limit(120s)
  tab = open_kiln(plan: Plan {})
  tab.click("Set the openings")
  tab.click("10 pm")
  tab.click("Shut: Middle chamber, low flue")
  tab.click("Middle chamber, high flue: open")
  tab.click("Middle chamber, high flue: half")
  expect [chart_row(tab, :middle_high), chart_row(tab, :middle_low)]
    == List.filled(2, "oooossssssss")
  for (hour, is_shut) in [("9 pm", false), ("5 am", true)] {
    tab.click(hour)
    expect signs_of_a_shut_wall(tab) == List.filled(3, is_shut)
    expect tab.attribute("Shut: Middle chamber, high flue", "aria-pressed") == "{is_shut}"
    expect tab.texts(css(".draught")) == List.filled(4, "draught {if is_shut { 0 } else { 100 }}%")
  }

  for task in ["Stack the shelves", "Write the orders", "Commissions 0/5"] {
    tab.click(task)
    expect signs_of_a_shut_wall(tab) == List.filled(3, false)
  }

  tab.click("Middle chamber, high flue: open")
  tab.click("Set the openings")
  expect hour_shown(tab) == "5 am" and chart_row(tab, :middle_high) == "hhhhssssssss"
  expect tab.name_of(css("#night-middle_high"))
    == "Middle chamber, high flue: half until 10 pm, then shut"
  expect tab.name_of(css("#night-top_vent")) == "Top chamber, roof vent: shut all night"
}

test "at any width, the whole night of all eleven openings is in view at once" {
  set_time_limit(120s)
  tab = open_kiln(plan: Plan {})
  tab.click("Set the openings")
  for width in [320, 390, 640, 900, 999, 1000, 1120, 1264, 1280, 1920] {
    tab.resize(width, 900)
    chart = tab.bounding_box(css(".whole-night"))
    cells = tab.bounding_boxes(css(".band i"))
    expect cells.size == 132
      and chart.height < 300.0
      and not tab.overflows_horizontally(css("html"))
    expect cells.all(cell => cell.width >= 14.0 and cell.x + cell.width <= chart.x + chart.width)
    expect not tab.overflows_horizontally(css(".dampers .stations"))

    // Each hour's tab stands over its column.
    for hour, heading in tab.bounding_boxes(css(`.band [role="tab"]`)) {
      expect (heading.x - cells[hour].x).abs() < 1.0
    }
  }
}

fn draughts_at(tab: BrowserTab, hour: Str) -> Text {
  tab.click(hour)
  tab.texts(css(".draught")).join(" ").replace("draught ", "")
}

test "the first plan narrows the firebox and then shuts it, and only Start over puts that back" {
  set_time_limit(120s)
  tab = open_kiln()
  tab.click("Set the openings")
  expect ["2 am", "3 am", "4 am"].map(hour => draughts_at(tab, hour))
    == ["74% 74% 74% 74%", "55% 55% 55% 55%", "0% 0% 0% 0%"]
  tab.click("Open: Firebox, low flue")
  for step in ["Stack the shelves", "Empty the shelves", "Write the orders", "Clear the orders"] {
    tab.click(step)
  }

  tab.click("Set the openings")
  expect chart_row(tab, :firebox_high) == "ooooooooohss"
  expect chart_row(tab, :firebox_low) == "ooooooooohoo"
  tab.click("Start over")
  expect chart_row(tab, :firebox_low) == "ooooooooohss"
}

test "each setting holds until the next change, and is one step of Undo, even after a reload" {
  set_time_limit(120s)
  tab = open_kiln()
  tab.click("Set the openings")
  kept = "shut until midnight, open until 3 am, half until 4 am, then shut"
  for (hour, gap, night) in [
    ("8 pm", "Shut", "shut until 3 am, half until 4 am, then shut"),
    (
      "midnight",
      "Half",
      "shut until midnight, half until 4 am, then shut. The change to half at 3 am is matched for now",
    ),
    ("midnight", "Open", kept),
    ("1 am", "Open", kept),
  ] {
    tab.click(hour)
    tab.click("{gap}: Firebox, high flue")
    expect tab.name_of(css("#night-firebox_high")) == "Firebox, high flue: open until 8 pm, {night}"
  }

  tab.reload()
  tab.click("Set the openings")
  for night in ["oossssooohss", "oosssshhhHss", "oossssssshss"] {
    expect chart_row(tab, :firebox_high) == night
    tab.click("Undo")
  }

  expect tab.stored(:local, "plan") == json.encode(first_plan) and tab.is_disabled("Undo")
}

test "the low chamber can be fired by itself for the first two hours" {
  set_time_limit(120s)
  tab = open_kiln()
  tab.click("Set the openings")
  for (hour, vent, flues) in [("6 pm", "Open", "Shut"), ("8 pm", "Shut", "Open")] {
    tab.click(hour)
    tab.click("{vent}: Low chamber, roof vent")
    tab.click("{flues}: Low chamber, high flue")
    tab.click("{flues}: Low chamber, low flue")
  }

  expect ["7 pm", "8 pm"].map(hour => draughts_at(tab, hour))
    == ["43% 43% 0% 0%", "74% 74% 74% 74%"]
  expect tab.texts(css(".snag")).join("") == ""
  night = Night.fire(saved_plan(tab))
  for place in 20..60 {
    expect night.exposure_in(kiln.place_space(place)).degrees[..25] == List.filled(25, 15)
  }

  expect night.exposure_in(kiln.place_space(20)).degrees[25] == 71
  expect Surface.all.map(surface => night.count(surface)) == [40, 5, 10]
}

const firebox_flues: List<Text> = ["Firebox, high flue", "Firebox, low flue"]

// Both of the firebox's rows of the chart. The openings have to be showing.
fn firebox_rows(tab: BrowserTab) -> List<Text> {
  [chart_row(tab, :firebox_high), chart_row(tab, :firebox_low)]
}

fn set_firebox(tab: BrowserTab, hour: Str, gap: Str) {
  tab.click(hour)
  for flue in firebox_flues { tab.click("{gap}: {flue}") }
}

test "clicking each firebox flue round to open again keeps its later settings" {
  tab = open_kiln()
  for flue in firebox_flues {
    for gap in ["open", "half", "shut"] { tab.click("{flue}: {gap}") }
  }

  tab.click("Set the openings")
  expect firebox_rows(tab) == List.filled(2, "ooooooooohss")
  fire(tab)
  expect harvest(tab) == "48 glossy · 5 raw · 2 cracked"
}

test "Half and then Open at 6 pm keeps the change at 3 am" {
  tab = open_kiln()
  tab.click("Set the openings")
  set_firebox(tab, "6 pm", "Half")
  set_firebox(tab, "6 pm", "Open")
  expect firebox_rows(tab) == List.filled(2, "ooooooooohss")
}

test "a matched change is marked, read out and saved, and shows again once it differs" {
  set_time_limit(120s)
  tab = open_kiln()
  tab.click("Set the openings")
  set_firebox(tab, "6 pm", "Half")
  expect firebox_rows(tab) == List.filled(2, "hhhhhhhhhHss")
    and tab.count(css(".band .matched")) == 2
  expect tab.name_of(css("#night-firebox_low"))
    == "Firebox, low flue: half until 4 am, then shut. The change to half at 3 am is matched for now"
  fire(tab)
  expect harvest(tab) == "23 glossy · 31 raw · 1 cracked"
  tab.reload()
  tab.click("Set the openings")
  set_firebox(tab, "6 pm", "Open")
  expect firebox_rows(tab) == List.filled(2, "ooooooooohss")
}

test "a change goes when its own hour is set to what the hour before has" {
  set_time_limit(120s)
  tab = open_kiln()
  tab.click("Set the openings")
  set_firebox(tab, "3 am", "Open")
  set_firebox(tab, "6 pm", "Half")
  expect firebox_rows(tab) == List.filled(2, "hhhhhhhhhhss")
  set_firebox(tab, "6 pm", "Open")
  expect firebox_rows(tab) == List.filled(2, "ooooooooooss")
  fire(tab)
  expect harvest(tab) == "47 glossy · 5 raw · 3 cracked"
}

test "removing a matched change is a step of its own, which Undo and Redo keep across a reload" {
  set_time_limit(120s)
  tab = open_kiln()
  tab.click("Set the openings")
  tab.click("Half: Firebox, high flue")
  tab.click("3 am")
  tab.click("Half: Firebox, high flue")
  expect chart_row(tab, :firebox_high) == "hhhhhhhhhhss"
  tab.reload()
  tab.click("Set the openings")
  for (step, night) in [
    ("Undo", "hhhhhhhhhHss"),
    ("Undo", "ooooooooohss"),
    ("Redo", "hhhhhhhhhHss"),
    ("Redo", "hhhhhhhhhhss"),
  ] {
    tab.click(step)
    expect chart_row(tab, :firebox_high) == night
  }
}

test "in an older plan and its Undo steps, the changes are the hours that differ" {
  var halved = copy first_plan
  halved.apply(:set_gap(0, :firebox_high, :half))
  tab = open_saved(unraked_save(halved), earlier: [unraked_save(first_plan)])
  tab.click("Set the openings")
  tab.click("Open: Firebox, high flue")
  expect chart_row(tab, :firebox_high) == "ooooooooooss"
  for step in ["Undo", "Undo", "Shut: Firebox, high flue"] { tab.click(step) }
  expect chart_row(tab, :firebox_high) == "ssssssssshss"
}

test "a later change is matched, removed and outlasted as the hours before it are set" {
  set_time_limit(120s)
  tab = open_kiln()
  tab.click("Set the openings")
  for (hour, gap, night) in [
    ("6 pm", "Half", "hhhhhhhhhHss"),
    ("3 am", "Shut", "hhhhhhhhhsSs"),
    ("3 am", "Half", "hhhhhhhhhhss"),
    ("6 pm", "Open", "ooooooooooss"),
  ] {
    tab.click(hour)
    tab.click("{gap}: Firebox, high flue")
    expect chart_row(tab, :firebox_high) == night
  }

  fire(tab)
  expect harvest(tab) == "47 glossy · 5 raw · 3 cracked"
}
