import json
import random
import test_tabs { BrowserTab, css, open_tab }
import ./helpers {
  old_save, open_kiln, open_saved, place, pots_stacked, rakers, saved_plan, standing, tally,
  unraked_save, unread_notice,
}
import ./rules/helpers as kilns { loaded }
import ./rules/notation { scheduled }

with test_tabs

test "a plan that Start over threw away can be brought back after a reload" {
  tab = open_kiln()
  tab.click(place(0))
  tab.click("Start over")
  tab.reload()
  expect standing(tab, 0) == "Celadon bowl"
  tab.click("Undo")
  expect standing(tab, 0) == "Celadon bottle"
  tab.click("Undo")
  expect standing(tab, 0) == "Celadon bowl" and tab.is_disabled("Undo")
}

test "emptied shelves and cleared orders come back one at a time, however many reloads there are" {
  tab = open_kiln()
  tab.click("Empty the shelves")
  tab.click("Write the orders")
  tab.click("Clear the orders")
  tab.reload()
  tab.reload()
  tab.click("Undo")
  expect tally(tab) == "123 of 180 logs ordered" and pots_stacked(tab) == 0
  tab.reload()
  tab.click("Undo")
  expect pots_stacked(tab) == 55 and tab.is_disabled("Undo")
}

// Makes one change of any kind, which may leave the plan as it was.
fn change_something(tab: BrowserTab, kind: Int, at: Int) {
  match kind {
    0 => tab.click(place(at))
    1 => tab.drag(place(at), place(at + 1))
    2 => tab.click(css(`[aria-label^="Low chamber, high flue"]`))
    3 => tab.click("Empty the shelves")
    4 => tab.click("Start over")
    7 => {
      tab.click("Set the openings")
      tab.click(css("#night-low_high i:nth-child({at + 1})"))
      tab.click("Shut: Low chamber, high flue")
      tab.click("Stack the shelves")
    }
    8 => {
      tab.click("Write the orders")
      tab.click("Rake the embers: {["Kenji", "Mio", "Goro"][at % 3]}")
      tab.click("Stack the shelves")
    }
    else => {
      tab.click("Write the orders")
      if kind == 5 { tab.click("Clear the orders") } else { tab.click(css("#order-low-{at}")) }
      tab.click("Stack the shelves")
    }
  }
}

test "whatever is changed, undone or reloaded, Undo gives back the plan that came before" {
  set_time_limit(120s)
  var rng = random.new(each(1, 2, 3))
  tab = open_kiln(plan: first_plan)
  var earlier = List<Plan>(), later = List<Plan>()
  for _ in 0..50 {
    before = saved_plan(tab)
    match rng.below(20) {
      0..=8 => {
        change_something(tab, rng.below(9), rng.below(12))
        if saved_plan(tab) != before {
          earlier.push(before)
          later.clear()
        }
      }
      9..=13 => {
        tab.press("ctrl+z")
        if not earlier.is_empty() { later.push(before) }
        expect saved_plan(tab) == (earlier.pop() else before)
      }
      14 | 15 => {
        tab.press("ctrl+shift+z")
        if not later.is_empty() { earlier.push(before) }
        expect saved_plan(tab) == (later.pop() else before)
      }
      else => {
        tab.reload()
        later.clear()
        expect saved_plan(tab) == before
      }
    }

    expect tab.is_enabled("Undo") == not earlier.is_empty()
  }
}

test "the last 20 steps that are still to undo outlast a reload, however many came before" {
  set_time_limit(120s)
  tab = open_kiln(plan: Plan {})
  for at in 0..30 { tab.press_in(place(at), "enter") }
  for _ in 0..7 { tab.press("ctrl+z") }
  tab.reload()
  for left in reverse 3..23 {
    tab.press("ctrl+z")
    expect pots_stacked(tab) == left and standing(tab, left) == "empty"
  }
}

// A tab that's frozen, or is showing another site, doesn't hear of the change.
test "a change in another tab clears Undo, whether or not this tab hears of it or reloads" {
  (is_heard, reloads) = (each(true, false), each(true, false))
  tab = open_kiln(plan: Plan {})
  tab.click(place(0))
  tab.store(:local, "plan", json.encode(first_plan), is_heard: is_heard)
  if reloads { tab.reload() }
  tab.press("ctrl+z")
  expect saved_plan(tab) == first_plan and tab.is_disabled("Undo")
}

test "a change that follows another tab's unheard one is undone to that tab's plan" {
  tab = open_kiln(plan: Plan {})
  tab.click(place(0))
  tab.store(:local, "plan", json.encode(first_plan), is_heard: false)
  tab.click(place(1))
  tab.click("Undo")
  expect saved_plan(tab) == first_plan and tab.is_disabled("Undo")
}

test "a reload neither takes up another tab's steps nor brings back those that it cleared" {
  first = open_kiln(plan: Plan {})
  first.click(place(0))
  second = open_tab("/")
  expect second.is_disabled("Undo")
  second.click(place(1))
  second.click(place(2))
  second.reload()
  second.click("Undo")
  second.click("Undo")
  first.reload()
  expect pots_stacked(first) == 1 and first.is_disabled("Undo") and second.is_disabled("Undo")
}

test "if the kept steps can't be read, the plan opens with nothing to undo" {
  set_time_limit(120s)
  tab = open_kiln(plan: Plan {})
  tab.click(place(0))
  kept = tab.stored(:session, "undo") else panic("the steps are kept")
  damaged = each("", "[]", kept.first_bytes(kept.size - 1), kept.replace("[\"nothing\",", "["))
  expect damaged != kept
  tab.store(:session, "undo", damaged)
  tab.reload()
  expect standing(tab, 0) == "Celadon bottle" and tab.is_disabled("Undo")
  tab.click(place(1))
  tab.reload()
  tab.click("Undo")
  expect pots_stacked(tab) == 1 and tab.is_disabled("Undo")
}

test "when storage is full, Undo works until a reload, and doesn't skip a plan after one" {
  tab = open_kiln(plan: Plan {})
  tab.click(place(0))
  tab.set_storage_full(true)
  tab.click(place(1))
  tab.click(place(2))
  tab.click("Undo")
  expect pots_stacked(tab) == 2
  tab.reload()
  expect pots_stacked(tab) == 1 and tab.is_disabled("Undo")
}

test "a plan and its Undo steps from before openings had hours open with their settings all night" {
  orders = scheduled("1 2 3")
  loadings = [
    loaded([:put(3, :brick), :set(:low_vent, :half), :set(:top_low, :shut)]),
    loaded([:put(3, :brick), :set(:low_vent, :half)]),
    loaded([:put(3, :brick)]),
  ]

  saves = loadings.map(loading => old_save(loading, orders))
  tab = open_saved(saves[0], earlier: saves[1..])
  expect not tab.is_visible(unread_notice) and tab.is_visible("Top chamber, low flue: shut")
  for undone, loading in loadings {
    if undone > 0 { tab.click("Undo") }
    opened = saved_plan(tab)
    expect List.filled_by(12, hour => opened.loading_in(hour)) == List.filled(12, loading)
    expect opened.orders == orders and opened.raking == [false, false, false]
    tab.reload()
  }

  expect tab.is_disabled("Undo")
}

test "a plan and its Undo steps from before anyone could rake open whole, with nobody raking" {
  first = Plan { ..first_plan, orders: scheduled("1 2 3\n4") }
  var before = copy first
  before.apply(:set_gap(3, :low_vent, :half))
  var latest = copy before
  latest.apply(:put(3, :brick))

  tab = open_saved(unraked_save(latest), earlier: [before, first].map(unraked_save))
  expect not tab.is_visible(unread_notice) and standing(tab, 3) == "Firebrick"
  tab.click("Write the orders")
  for undone, expected in [latest, before, first] {
    if undone > 0 { tab.click("Undo") }
    expect saved_plan(tab) == expected and tally(tab) == "10 of 180 logs ordered"
    expect rakers(tab).is_empty()
  }

  expect tab.is_disabled("Undo")
}

test "Undo goes back 200 steps, and no further" {
  set_time_limit(240s)
  tab = open_kiln()
  tab.click("Write the orders")
  tab.focus("Kenji at 6 pm")
  for turn in 0..201 {
    tab.press(if turn % 2 == 0 { "up" } else { "down" })
  }

  for _ in 0..199 { tab.press("ctrl+z") }
  tab.click("Undo")
  expect tab.attribute("Kenji at 6 pm", "aria-valuenow") == "1"
  expect tally(tab) == "124 of 180 logs ordered" and tab.is_disabled("Undo")
}
