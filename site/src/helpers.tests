import json
import test_tabs { BrowserTab, css, open_blank_tab }
import ./rules/loading { Loading }
import ./rules/plan { Plan }
import ./rules/wood { Schedule }

// Opens the page at a width where a unit of the picture is one pixel.
pub fn open_kiln(plan: Plan? = none, has_touch: Bool = false) -> BrowserTab {
  tab = open_blank_tab()
  tab.resize(1280, 900)
  tab.set_frame_rate(2)
  if has_touch { tab.add_touch_screen() }
  if plan is some(saved) { tab.store(:local, "plan", json.encode(saved)) }
  tab.visit("/")
  tab
}

pub fn open_phone(plan: Plan? = none) -> BrowserTab {
  tab = open_kiln(plan: plan, has_touch: true)
  tab.resize(390, 800)
  tab
}

// How far down the page has been scrolled.
pub fn scrolled(tab: BrowserTab) -> F64 { -tab.bounding_box(css("main")).y }

// This goes as far as it can, in a window that's 800 high.
pub fn scroll_to_middle(tab: BrowserTab, target: Str) {
  tab.hover(target)
  tab.scroll_by(target, 0.0, tab.bounding_box(target).y - 400.0)
}

// Puts a finger on the middle of the target, takes it to each of these offsets from there, and
// lifts it.
pub fn slide(tab: BrowserTab, target: Str, offsets: [(F64, F64)]) {
  box = tab.bounding_box(target)
  tab.finger_down(target, box.width / 2.0, box.height / 2.0)
  for (x, y) in offsets {
    tab.finger_move(target, box.width / 2.0 + x, box.height / 2.0 + y)
  }

  tab.finger_up()
}

pub fn place(number: Int) -> Text { css("#place-{number}") }

// What a screen reader is told stands in a place.
pub fn standing(tab: BrowserTab, number: Int) -> Text {
  tab.name_of(place(number)).cut_text(": ").1 else panic("a place's name says what's there")
}

pub fn pots_stacked(tab: BrowserTab) -> Int {
  tab.count(css(`[aria-label="Shelves"] button:not([aria-label$="empty"])`))
}

pub fn saved_plan(tab: BrowserTab) -> Plan {
  json.decode<Plan>(tab.stored(:local, "plan") else panic("the plan is saved"))
}

pub const unread_notice = "Your saved plan couldn't be read, so this is the first plan."

// Those whose switch for raking is on. The orders have to be showing.
pub fn rakers(tab: BrowserTab) -> List<Str> {
  ["Kenji", "Mio", "Goro"].filter(name => tab.is_checked("Rake the embers: {name}"))
}

// All that's said by the one element that a selector finds.
fn text_of(tab: BrowserTab, selector: Str) -> Text {
  [text] = tab.texts(css(selector)) else panic("just one element shows")
  text
}

// The count beside the woodpile, of the logs that are ordered or have been burned.
pub fn tally(tab: BrowserTab) -> Text { text_of(tab, ".tally strong") }

// The count at dawn of the glossy, raw and cracked pieces.
pub fn harvest(tab: BrowserTab) -> Text { text_of(tab, ".harvest") }

pub fn fire(tab: BrowserTab) {
  tab.click("Light the kiln")
  tab.click("Skip to dawn")
}

// The buttons that leave a firing, in the night and at dawn.
pub const ways_out: List<Text> = ["Back to the plan", "Plan the next firing"]

pub fn fire_until(tab: BrowserTab, way_out: Str) {
  if way_out == "Back to the plan" { tab.click("Light the kiln") } else { fire(tab) }
}

pub fn open_at_dawn(plan: Plan) -> BrowserTab {
  tab = open_kiln(plan: plan)
  fire(tab)
  tab
}

// Opens the page on this saved text, with these steps of Undo behind it, the latest first.
pub fn open_saved(plan: Str, earlier: [Text] = []) -> BrowserTab {
  tab = open_kiln()
  tab.store(:local, "plan", plan)
  if not earlier.is_empty() {
    tab.store(:session, "undo", `{"plan":` + plan + `,"earlier":[` + earlier.join(",") + "]\}")
  }

  tab.reload()
  tab
}

// A plan as the page saved it while an opening had one setting for the whole night.
pub fn old_save(loading: Loading, orders: Schedule) -> Text {
  json.fill(
    `{"loading": {"items": ?, "gaps": ?}, "orders": {"turns": ?}}`,
    loading.items,
    loading.gaps.map(gap => gap.name),
    orders.turns,
  )
}

// A plan as the page saved it before anyone could rake.
pub fn unraked_save(plan: Plan) -> Text {
  json.fill(
    `{"stet_version": 2, "items": ?, "dampers": {"hours": ?}, "orders": {"turns": ?}}`,
    plan.items,
    plan.dampers.hours.map(gaps => gaps.map(gap => gap.name)),
    plan.orders.turns,
  )
}
