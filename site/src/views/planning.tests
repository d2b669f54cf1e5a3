import json
import test_tabs { css }
import ../helpers { open_kiln, place }
import ../rules/helpers as kilns {
  Tweak, Wall, all_shut, fired_steadily, loaded, low_chamber_alone, old_first_plan, with_openings,
}
import ../rules/night { dawn }
import ../rules/notation { scheduled }
import ../rules/plan { Plan, first_plan }
import ../rules/wood { Schedule }

with test_tabs

test "the potter is warned of a firing that can come to nothing" {
  tab = open_kiln(plan: Plan {})
  expect tab.texts(css(".snag")) == ["There are no pots on the shelves."]
  tab.click(place(0))
  expect tab.texts(css(".snag")) == ["Nobody has orders to stoke."]
  tab.click("Set the openings")
  tab.click("Shut: Firebox, high flue")
  tab.click("Shut: Firebox, low flue")
  expect tab.texts(css(".snag")) == ["No air can get through, so the fire won't draw."]
}

test "the potter is warned of logs that are ordered beyond a shut wall" {
  tab = open_kiln(plan: Plan.steady(low_chamber_alone, old_first_plan.orders))
  tab.click(place(0))
  expect tab.texts(css(".snag"))
    == ["No air reaches Mio or Goro, first at 11 pm, so 50 logs would heat nothing."]
}

fn shut_in(hours: [Hour], orders: Str) -> Plan {
  with_openings(Plan { items: first_plan.items, orders: scheduled(orders) }, all_shut, hours)
}

test "the warning counts just the logs that are thrown in an hour with no draught" {
  set_time_limit(120s)
  tab = open_kiln()
  greedy = "12 12 12 12 12 12 12\n".repeat(4).trim()
  all_but_last = List.filled_by(11, hour => Hour(hour))
  for (plan, warning) in [
    (shut_in([0, 5], "0 3 3 3 3"), ""),
    (shut_in([0, 2, 4], "0 3 1 3\n0\n5 0 0 0 2"), "Hana or Mio, first at 6 pm, so 8 logs"),
    (shut_in([0, 2, 4], "0 3 0 3\n0 0 0 0 1"), "Kenji, first at 10 pm, so 1 log"),
    // The pile runs out at 9 pm, before Goro's turn.
    (shut_in([3, 4], greedy), "Hana, Kenji or Mio, first at 9 pm, so 36 logs"),
    (shut_in([4, 5], greedy), ""),
    (shut_in(all_but_last, "2 2 0 0 0 0 0 0 0 0 0 9"), "Hana, first at 6 pm, so 4 logs"),
  ] {
    tab.store(:local, "plan", json.encode(plan))
    expect tab.texts(css(".snag")).join("")
      == if warning == "" { "" } else { "No air reaches {warning} would heat nothing." }
  }

  tab.store(:local, "plan", json.encode(shut_in(all_but_last + [11], "2 2")))
  expect tab.texts(css(".snag")) == ["No air can get through, so the fire won't draw."]
}

// The air stops nowhere, at the chimney, at a shut wall, or at firebricks before both flues. In the
// last kiln, a little goes up into the middle chamber and comes back.
const blockages: List<List<Tweak>> = [
  [],
  [:set(:top_high, :shut), :set(:top_low, :shut)],
  Wall.lower.shut(),
  [:set(:middle_vent, :half), :put(29, :brick), :put(39, :brick)],
  [:set(:low_vent, :open), :set(:middle_high, :shut), :set(:middle_low, :shut)],
]

test "whatever stops the air, there's a warning just if a stoker's logs would heat nothing" {
  set_time_limit(120s)
  tab = open_kiln()
  for tweaks in blockages {
    loading = loaded(tweaks + [:put(0, first_plan.items[0])])
    for stoker in Stoker.all {
      var orders = Schedule {}
      orders.set(11, stoker, 5)
      tab.store(:local, "plan", json.encode(Plan.steady(loading, orders)))
      is_wasted = fired_steadily(loading, orders).history[dawn].all(spot => spot.degrees() == 15)
      expect tab.has_text(css(".snag"), "No air") == is_wasted
    }
  }
}
