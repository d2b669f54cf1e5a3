import test_tabs { BrowserTab, css, wait }
import ../helpers { open_kiln, open_phone, place, scrolled, tally }
import ../rules/helpers as kilns { low_chamber_alone }
import ../rules/notation { scheduled }
import ../rules/plan { Plan, first_plan }

with test_tabs

fn clock(tab: BrowserTab) -> List<Text> { tab.texts(css(".clock")) }

test "the night passes by itself, can be paused, and ends at dawn" {
  tab = open_kiln()
  tab.click("Light the kiln")
  expect clock(tab) == ["6:00 pm"] and not tab.is_visible("Stack the shelves")
  wait(2s)
  tab.click("Pause")
  wait(2s)
  expect clock(tab) == ["7:00 pm"]
  tab.type("Time of night", "140")
  tab.click("Play")
  wait(2s)
  expect tab.is_visible("Plan the next firing") and tally(tab) == "123 logs burned, 57 left"
  tab.click("Replay the night")
  expect clock(tab) == ["6:00 pm"] and tally(tab) == "2 logs burned, 178 left"
}

test "the stokers' logs come off the pile hour by hour, until it's empty" {
  orders = scheduled("12 12 12 12 12 12 12 12 12\n10 10 10 10 10 10 10 10 3\n0")
  tab = open_kiln(plan: Plan { orders })
  tab.click("Light the kiln")
  tab.type("Time of night", "23")
  expect clock(tab) == ["7:55 pm"] and tally(tab) == "44 logs burned, 136 left"
  expect tab.texts(css(".doing")) == [
    "Hana throws 12 logs this hour.",
    "Kenji throws 10 logs this hour.",
    "Mio rests.",
    "Goro rests.",
  ]

  // The 136 logs fill six rows of twenty, and sixteen places of the seventh.
  expect tab.color_at(css("#scene"), 1200.5, 462.0).r > 170
  expect tab.color_at(css("#scene"), 1211.0, 462.0).r < 90
  tab.type("Time of night", "96")
  expect tally(tab) == "180 logs burned, 0 left"
  expect tab.texts(css(".doing"))[..2]
    == ["Hana gets only 4 of 12 logs.", "Kenji finds the pile empty."]
}

test "each thermometer reads its own chamber at the time shown" {
  night = Night.fire(first_plan)
  tab = open_kiln()
  tab.click("Light the kiln")
  expect tab.texts(css(".thermometer")) == List.filled(4, "15 °C")
  tab.type("Time of night", "30")
  expect tab.texts(css(".thermometer"))
    == Stoker.all.map(stoker => "{thermometer.readings(night, stoker)[30]} °C")
}

test "the chambers behind a shut wall stay dark, and no flame is drawn in them" {
  tab = open_kiln(plan: Plan.steady(low_chamber_alone, scheduled("9 9 9 9 9 9 9")))
  tab.click("Light the kiln")
  tab.type("Time of night", "72")
  wait(1s)
  heights = List.filled_by(30, at => 280.0 + 4.0 * F64(at))
  expect tab.color_at(css("#scene"), 350.0, 290.0).r > 180
  expect heights.any(y => tab.color_at(css("#air"), 270.0, y).a > 0)
  expect tab.color_at(css("#scene"), 740.0, 290.0).r < 50
  expect heights.all(y => tab.color_at(css("#air"), 556.0, y).a == 0)
}

test "going back partway leaves the plan as it was, and the next night starts at dusk" {
  tab = open_kiln()
  tab.click("Light the kiln")
  tab.type("Time of night", "80")
  expect tab.count(place(0)) == 0
  tab.click("Back to the plan")
  expect tally(tab) == "123 of 180 logs ordered" and tab.count(place(0)) == 1
  expect tab.color_at(css("#scene"), 350.0, 250.0).r < 50
  tab.click("Light the kiln")
  expect clock(tab) == ["6:00 pm"] and tab.is_visible("Pause")
}

test "a chamber's chart is drawn as far as the clock, and as high as its own heat" {
  tab = open_kiln(plan: Plan { orders: scheduled("0\n0\n0\n9 9 9 9 9 9 9 9 9 9 9 9") })
  tab.click("Light the kiln")
  tab.type("Time of night", "72")
  box = tab.bounding_box(css("#watch-top"))
  (earlier, later, warm) = (0.45 * box.width, 0.55 * box.width, 0.8 * box.height)
  expect tab.color_at(css("#watch-top"), earlier, warm).a > 0
  expect tab.color_at(css("#watch-top"), later, warm).a == 0
  expect tab.color_at(css("#watch-middle"), earlier, warm).a == 0
}

test "the first plan is drawn open until 3 am, and shut with no flame anywhere at 4:30 am" {
  set_time_limit(120s)
  tab = open_kiln()
  tab.set_reduced_motion(true)
  tab.click("Light the kiln")
  for (reading, time, is_shut) in [(107, "2:55 am", false), (126, "4:30 am", true)] {
    tab.type("Time of night", "{reading}")
    wait(1s)
    expect clock(tab) == [time]
    for y in [339.0, 359.0, 447.0, 467.0] {
      expect (tab.color_at(css("#scene"), 223.0, y).b > 140) == is_shut
    }

    // These cross the firebox, each chamber and the flues to the chimney.
    for (x, top) in [(190.0, 340), (400.0, 270), (700.0, 220), (1000.0, 170), (1125.0, 160)] {
      across = List.filled_by(30, at => tab.color_at(css("#air"), x, F64(top + 4 * at)).a)
      expect across.all(opacity => opacity == 0) == is_shut
    }
  }
}

fn shows_whole_picture(tab: BrowserTab, height: Int) -> Bool {
  picture = tab.bounding_box(css("#scene"))
  0.0 <= picture.y and picture.y + picture.height <= F64(height)
}

test "on a phone that's scrolled down, lighting the kiln or replaying the night shows the picture" {
  tab = open_phone()
  tab.scroll_by("Light the kiln", 0.0, 300.0)
  expect scrolled(tab) == 300.0
  tab.tap("Light the kiln")
  expect shows_whole_picture(tab, 800)
  tab.tap("Skip to dawn")
  tab.scroll_by("Replay the night", 0.0, 300.0)
  expect not shows_whole_picture(tab, 800)
  tab.tap("Replay the night")
  expect shows_whole_picture(tab, 800)
}

// The keyboard can press a button wherever the page is. The last two windows have room for the
// picture, and little else.
test "wherever the page is, a night begins with the whole picture in view, and scrolls only for that" {
  set_time_limit(120s)
  tab = open_kiln()
  (width, height) = each((390, 800), (1280, 900), (800, 390), (1280, 500))
  tab.resize(width, height)
  for offset in [0.0, 60.0, 300.0, 2000.0] {
    for (start, stop) in [
      ("Light the kiln", "Skip to dawn"), ("Replay the night", "Back to the plan"),
    ] {
      tab.focus(start)
      tab.scroll_by(start, 0.0, offset - scrolled(tab))
      (before, was_in_view) = (scrolled(tab), shows_whole_picture(tab, height))
      tab.press("enter")
      expect shows_whole_picture(tab, height) and tab.is_focused("Pause")
      if was_in_view { expect scrolled(tab) == before }
      tab.click(stop)
    }
  }
}

test "the potter can scroll away from the burning kiln, and isn't brought back" {
  tab = open_phone()
  tab.tap("Light the kiln")
  tab.scroll_by("Pause", 0.0, 320.0)
  for step in ["Pause", "Play"] {
    tab.tap(step)
    wait(1s)
    expect scrolled(tab) == 320.0
  }
}
