// A temperature through the night, as a line.
import browser
import ../rules/night { dawn }
import ./color { fire_colors, on_scale }
import ./layout { Point, Rect }
import ./pen { Pen, fill_disc, trace_line }

const hottest_shown = 1600.0

pub fn point_in(plot: Rect, reading: Int, degrees: Int) -> Point {
  Point {
    x: plot.x + plot.width * F64(reading) / F64(dawn),
    y: plot.bottom() - plot.height * F64(degrees) / hottest_shown,
  }
}

// `degrees` has a reading for as much of the night as has passed.
pub fn draw_history(pen: Pen, plot: Rect, degrees: [Int]) {
  points = List.filled_by(degrees.size, at => point_in(plot, at, degrees[at]))
  latest = points.last() else return
  heat = pen.create_linear_gradient(0, plot.bottom(), 0, plot.y)
  for step in 0..=8 {
    heat.add_color_stop(F64(step) / 8.0, on_scale(fire_colors, 500.0 + 125.0 * F64(step)).css(0.3))
  }

  trace_line(pen, points)
  pen.line_to(latest.x, plot.bottom())
  pen.line_to(plot.x, plot.bottom())
  pen.fill_style = heat
  pen.fill()

  trace_line(pen, points)
  pen.line_width = 2.5
  pen.line_join = :round
  pen.stroke_style = "#ffb85c"
  pen.stroke()
  if degrees.size <= dawn { fill_disc(pen, latest.x, latest.y, 3.5, "#fff3df") }
}
