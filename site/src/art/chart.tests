import test_tabs { BrowserTab, TestColor, css }
import ../helpers { fired }
import ../rules/notation { stacked }
import ../rules/plan { Plan }

with test_tabs

// The plot is 422 by 160 pixels, from (54, 8), and each pixel of its height is 10 °C.
fn color_at(tab: BrowserTab, x: Int, degrees: Int) -> TestColor {
  tab.color_at(css("#history"), F64(x) + 0.5, 168.5 - F64(degrees) / 10.0)
}

// Nothing else on the chart is a faint white.
fn is_grid(color: TestColor) -> Bool { 0 < color.a < 40 and min(color.r, color.b) > 250 }

test "the line at 1,500 °C doesn't strike through a bare pot's limit" {
  tab = fired(Plan { loading: stacked("Cx") })
  expect is_grid(color_at(tab, 400, 1500))
  for x in 60..160 by 4 { expect not is_grid(color_at(tab, x, 1500)) }
}
