import test_tabs { css, wait }
import ../helpers { fire, harvest, open_at_dawn, open_kiln }
import ../rules/helpers as kilns { for_the_temple }
import ../rules/notation { scheduled, stacked }
import ../rules/plan { Plan, first_plan }

with test_tabs

// Four bare jars face the firebox, and catch a whole night's ash.
const for_the_collector = Plan {
  items: stacked("Jx\nJx\nJx\nJx"),
  orders: scheduled("2 3 4 6 8 10 12 12 12 12 12 12"),
}

const delight = "The collector is delighted. That's a commission met."

test "a commission is met at dawn, is announced once, and is remembered" {
  tab = open_at_dawn(for_the_collector)
  expect harvest(tab) == "4 glossy · 0 raw · 0 cracked" and tab.is_visible(delight)
  tab.click("Commissions 1/5")
  expect tab.texts(css(".tonight")) == [
    "0 of 20 from this firing",
    "3 of 3 from this firing",
    "0 of 10 from this firing",
    "0 of 40 from this firing",
    "4 of 60 from this firing",
  ]

  wait(10s)
  tab.click("Replay the night")
  tab.click("Skip to dawn")
  expect not tab.is_visible(delight)
  tab.reload()
  tab.click("Commissions 1/5")
  expect tab.count(css(".met")) == 1 and tab.has_text(css(".met"), "The collector")
}

test "each client asks in words for just what `is_met_by` is proved to require" {
  tab = open_kiln()
  tab.click("Commissions 0/5")
  expect tab.texts(css(".commissions p")) == [
    "Twenty glossy celadon bowls.",
    "Three glossy jars of bare clay, each with 80 g of ash or more.",
    "Ten glossy shino pieces, none with more than 8 g of ash.",
    "Forty glossy pieces, from 60 logs or fewer.",
    "A glossy piece from every place in the kiln.",
  ]
}

test "a firing that's abandoned before dawn meets nothing" {
  tab = open_kiln(plan: for_the_collector)
  tab.click("Light the kiln")
  tab.click("Back to the plan")
  expect tab.is_visible("Commissions 0/5")
}

fn complaints(plan: Plan) -> List<Text> {
  tab = open_at_dawn(plan)
  tab.click("Commissions 0/5")
  said = tab.texts(css(".commissions .short"))
  expect tab.texts(css(".commissions li:nth-child(4) .short")) == said
  tab.close()
  said
}

test "the woodcutter alone says when too many logs were burned, and how many" {
  expect complaints(first_plan) == ["123 logs were burned, which is more than 60."]
  expect complaints(Plan { ..first_plan, orders: scheduled("12 12 12 12") }).is_empty()
}

test "the woodcutter allows 60 logs and not 61, and doesn't count orders that went unfilled" {
  set_time_limit(120s)
  expect complaints(Plan { orders: scheduled("12 12 12 12 12") }).is_empty()
  expect complaints(Plan { orders: scheduled("12 12 12 12 12 1") })
    == ["61 logs were burned, which is more than 60."]
  expect complaints(Plan { orders: scheduled("12 12 12 12 12\n".repeat(4).trim()) })
    == ["180 logs were burned, which is more than 60."]
}

test "a commission that was met stays met, though its plan's pots are now chilled" {
  tab = open_kiln(plan: Plan { ..for_the_collector, orders: scheduled("2 3 4 6 8 10 12 12 12 12") })
  tab.store(:local, "commissions", `["collector"]`)
  tab.reload()
  fire(tab)
  expect harvest(tab) == "0 glossy · 0 raw · 4 cracked"
  tab.click("Commissions 1/5")
  expect tab.has_text(css(".met"), "The collector")
}

test "the temple's card counts raked ash against its cups" {
  set_time_limit(120s)
  (raking, suitable) =
    each(([false, false, false], 10), ([false, true, false], 10), ([false, false, true], 0))
  tab = open_at_dawn(Plan { ..for_the_temple, raking })
  tab.click(css("[role=tab]:last-child"))
  expect tab.texts(css(".tonight"))[2] == "{suitable} of 10 from this firing"
}
