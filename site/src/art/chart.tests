import test_tabs { BrowserTab, TestColor, css }
import ../helpers { fire, harvest, old_save, open_at_dawn, open_saved, place, tally }
import ../rules/helpers as kilns { old_first_plan }
import ../rules/notation { scheduled, stacked }
import ../rules/plan { Plan, first_plan }
import ../rules/pots { Glaze }

with test_tabs

// The plot is 422 by 160 pixels, from (54, 8), and each pixel of its height is 10 °C.
fn color_at(tab: BrowserTab, x: Int, degrees: Int) -> TestColor {
  tab.color_at(css("#history"), F64(x) + 0.5, 168.5 - F64(degrees) / 10.0)
}

// Nothing else on the chart is a faint white. At an opacity of 1, any pale color rounds to white.
fn is_grid(color: TestColor) -> Bool { 1 < color.a < 40 and min(color.r, color.b) > 250 }

test "the line at 1,500 °C doesn't strike through a bare pot's limit" {
  tab = open_at_dawn(Plan { items: stacked("Cx") })
  expect is_grid(color_at(tab, 400, 1500))
  for x in 60..160 by 4 { expect not is_grid(color_at(tab, x, 1500)) }
}

// Where a label's ink ends, along the row through its middle.
fn end_of_label(tab: BrowserTab, degrees: Int) -> Int {
  for x in reverse 60..240 by 2 {
    if color_at(tab, x, degrees).a > 60 { return x }
  }

  panic("the label is drawn")
}

test "for every glaze, the grid lines stop short of both labels, and go on beyond them" {
  set_time_limit(120s)
  tab = open_at_dawn(Plan { items: stacked("Ca Co Cl Cs Cc\nCx") })
  for at, glaze in Glaze.all {
    tab.click(place([15, 16, 17, 18, 19, 10][at]))
    expect tab.texts(css("#piece-title")) == ["{glaze.label} cup"]
    for (middle, line) in [(glaze.cracks_above + 80, 1500), (glaze.melts_at - 90, 1000)] {
      expect is_grid(color_at(tab, 260, line))

      // The letters reach 6 pixels each way, and a line that touched them would look no better.
      if (middle - line).abs() > 70 { continue }
      for x in 60..=end_of_label(tab, middle) by 3 {
        expect (glaze, line, is_grid(color_at(tab, x, line))) == (glaze, line, false)
      }
    }
  }
}

// The five-minute steps of the night that are marked in some color, just above the axis.
fn marked_in(tab: BrowserTab, is_hue: fn(TestColor) -> Bool) -> List<Int> {
  List.filled_by(144, at => at).filter(at => {
    color = tab.color_at(css("#history"), 54.0 + 422.0 * (F64(at) + 0.5) / 144.0, 166.5)
    color.a > 140 and is_hue(color)
  })
}

fn marked(tab: BrowserTab) -> List<Int> { marked_in(tab, color => color.r > 190 and color.g < 100) }

fn marked_blue(tab: BrowserTab) -> List<Int> {
  marked_in(tab, color => color.b > 190 and color.r < 100)
}

test "a hurried pot names its half hour and marks it, and other pots have no mark" {
  set_time_limit(120s)
  tab = open_at_dawn(first_plan)
  expect harvest(tab) == "48 glossy · 5 raw · 2 cracked"
  expect tally(tab) == "123 logs burned, 57 left"
  tab.click("Low chamber, shelf 1, place 3: Lapis jar, cracked")
  expect tab.has_text(css("#verdict"), "It was hurried from 9:00 pm to 9:30 pm,")
  expect marked(tab) == [36, 37, 38, 39, 40, 41]
  tab.click("Middle chamber, shelf 4, place 5: Amber cup, cracked")
  expect tab.has_text(css("#verdict"), "It passed 1,210 °C") and marked(tab).is_empty()
  tab.click("Low chamber, shelf 1, place 1: Celadon bowl, glossy")
  expect marked(tab).is_empty()
}

test "a pot can be hurried in the night's first half hour" {
  tab = open_at_dawn(Plan { ..first_plan, orders: scheduled("12 12 12 12") })
  tab.click("Low chamber, shelf 1, place 3: Lapis jar, cracked")
  expect tab.has_text(css("#verdict"), "It was hurried from 6:00 pm to 6:30 pm,")
  expect marked(tab) == [0, 1, 2, 3, 4, 5]
}

fn fastest_cooling(tab: BrowserTab) -> Text { tab.texts(css(".figures dd"))[3] }

test "a chilled pot names its half hour and marks it in blue, unless another reason comes first" {
  set_time_limit(120s)
  tab = open_saved(old_save(old_first_plan.loading_in(0), old_first_plan.orders))
  tab.click("Set the openings")
  expect tally(tab) == "136 of 180 logs ordered"
  expect tab.count(css(`.band[aria-label$="flue: open all night"]`)) == 8
  fire(tab)
  expect harvest(tab) == "24 glossy · 5 raw · 26 cracked"
  tab.click("Low chamber, shelf 4, place 1: Shino cup, cracked")
  expect tab.has_text(
    css("#verdict"),
    "It was chilled from 4:00 am to 4:30 am, when it lost 544 °C.",
  )
  expect fastest_cooling(tab) == "544 °C / 30 min"
  expect marked_blue(tab) == [120, 121, 122, 123, 124, 125] and marked(tab).is_empty()
  for (piece, reason, lost) in [
    ("Low chamber, shelf 1, place 3: Lapis jar, cracked", "It was hurried", 260),
    ("Middle chamber, shelf 4, place 5: Amber cup, cracked", "It passed 1,210 °C", 432),
  ] {
    tab.click(piece)
    expect tab.has_text(css("#verdict"), reason) and fastest_cooling(tab) == "{lost} °C / 30 min"
    expect marked_blue(tab).is_empty()
  }
}

test "the first plan's shino cup cools gently, but is chilled if the flues are opened at 5 am" {
  set_time_limit(120s)
  tab = open_at_dawn(first_plan)
  tab.click("Low chamber, shelf 4, place 1: Shino cup, glossy")
  expect fastest_cooling(tab) == "173 °C / 30 min" and marked_blue(tab).is_empty()
  for step in ["Plan the next firing", "Set the openings", "5 am"] { tab.click(step) }
  for flue in ["high", "low"] { tab.click("Open: Firebox, {flue} flue") }
  fire(tab)
  expect harvest(tab) == "40 glossy · 5 raw · 10 cracked"
  tab.click("Low chamber, shelf 4, place 1: Shino cup, cracked")
  expect tab.has_text(
    css("#verdict"),
    "It was chilled from 5:00 am to 5:30 am, when it lost 471 °C.",
  )
  expect marked_blue(tab) == [132, 133, 134, 135, 136, 137]
}
