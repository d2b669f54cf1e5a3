import test_tabs { css }
import ./helpers { open_kiln, open_saved, place, pots_stacked, saved_plan, standing, unread_notice }
import ./rules/plan { first_plan }

with test_tabs

const cut_short = `{"loading":`

test "a saved plan that can't be read is announced until a pot is stacked, and its text is kept" {
  tab = open_saved(cut_short)
  expect tab.is_visible(unread_notice) and pots_stacked(tab) == 55
  tab.click(place(0))
  expect not tab.is_visible(unread_notice)
  tab.reload()
  expect not tab.is_visible(unread_notice) and standing(tab, 0) == "Celadon bottle"
  expect tab.stored(:local, "plan.unread") == cut_short
}

test "the notice shows just when there's saved text that isn't a plan" {
  set_time_limit(120s)
  whole = json.encode(first_plan)
  tab = open_kiln()
  expect not tab.is_visible(unread_notice)
  for text in [
    whole,
    "",
    "[]",
    whole.first_bytes(whole.size - 1),
    whole.replace("celadon", "tenmoku"),
    whole.replace("12", "13"),
    whole.replace(`["half",`, "["),
    whole.replace("[false,", "["),
    `{"loading": {"items": ["brick"]}}`,
  ] {
    tab.store(:local, "plan", text)
    tab.reload()
    expect tab.is_visible(unread_notice) == (text != whole) and pots_stacked(tab) == 55
  }
}

test "the notice lasts until the plan is really changed or fired, and then goes for good" {
  set_time_limit(120s)
  tab = open_saved(cut_short)
  tab.click("Start over")
  tab.right_click(place(7))
  tab.press("ctrl+z")
  tab.reload()
  expect tab.is_visible(unread_notice)
  for step in each(["Empty the shelves", "Undo"], ["Light the kiln", "Back to the plan"]) {
    tab.click(step)
    expect not tab.is_visible(unread_notice)
  }

  tab.reload()
  expect not tab.is_visible(unread_notice) and saved_plan(tab) == first_plan
  expect tab.stored(:local, "plan.unread") == cut_short
}

test "when storage is full, the notice still goes, and the old text stays where it was" {
  tab = open_saved(cut_short)
  tab.set_storage_full(true)
  expect tab.is_visible(unread_notice)
  tab.click(each("Empty the shelves", "Light the kiln"))
  expect not tab.is_visible(unread_notice) and tab.stored(:local, "plan") == cut_short
}

test "no chart moves when an order takes the notice away, or can't be saved" {
  tab = open_saved(cut_short)
  tab.resize(each(320, 1280), 1800)
  tab.set_storage_full(true)
  tab.click("Write the orders")
  before = tab.bounding_boxes(css(".orders"))
  expect tab.is_visible(unread_notice)
  tab.press_in("Hana at 6 pm", "up")
  expect not tab.is_visible(unread_notice) and tab.bounding_boxes(css(".orders")) == before
}
