import test_tabs { BrowserTab, TestColor, css }
import ../helpers { fired, place }
import ../rules/notation { stacked }
import ../rules/plan { Plan }
import ../rules/pots { Glaze }

with test_tabs

// The plot is 422 by 160 pixels, from (54, 8), and each pixel of its height is 10 °C.
fn color_at(tab: BrowserTab, x: Int, degrees: Int) -> TestColor {
  tab.color_at(css("#history"), F64(x) + 0.5, 168.5 - F64(degrees) / 10.0)
}

// Nothing else on the chart is a faint white.
fn is_grid(color: TestColor) -> Bool { 0 < color.a < 40 and min(color.r, color.b) > 250 }

test "the line at 1,500 °C doesn't strike through a bare pot's limit" {
  tab = fired(Plan { loading: stacked("Cx") })
  expect is_grid(color_at(tab, 400, 1500))
  for x in 60..160 by 4 { expect not is_grid(color_at(tab, x, 1500)) }
}

// Where a label's ink ends, along the row through its middle.
fn end_of_label(tab: BrowserTab, degrees: Int) -> Int {
  for x in reverse 60..240 by 2 {
    if color_at(tab, x, degrees).a > 60 { return x }
  }

  panic("the label is drawn")
}

test "for every glaze, the grid lines stop short of both labels, and go on beyond them" {
  set_time_limit(120s)
  tab = fired(Plan { loading: stacked("Ca Co Cl Cs Cc\nCx") })
  for at, glaze in Glaze.all {
    tab.click(place([15, 16, 17, 18, 19, 10][at]))
    expect tab.texts(css("#piece-title")) == ["{glaze.label} cup"]
    for (middle, line) in [(glaze.cracks_above + 80, 1500), (glaze.melts_at - 90, 1000)] {
      expect is_grid(color_at(tab, 260, line))

      // The letters reach 6 pixels each way, and a line that touched them would look no better.
      if (middle - line).abs() > 70 { continue }
      for x in 60..=end_of_label(tab, middle) by 3 {
        expect (glaze, line, is_grid(color_at(tab, x, line))) == (glaze, line, false)
      }
    }
  }
}
