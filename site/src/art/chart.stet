// A temperature through the night, as a line.
import browser
import ../rules/finish { chilled_from, half_hour, hurried_from }
import ../rules/night { Piece, dawn, readings_per_hour }
import ../rules/wood { night_hours }
import ../words
import ./color { fire_colors, on_scale }
import ./layout { Point, Rect }
import ./pen { Pen, fill_box, fill_disc, trace_line }

pub const width = 500.0
pub const height = 192.0

const label_color = "#b3a79c"
const hottest_shown = 1600.0

pub fn point_in(plot: Rect, reading: Int, degrees: Int) -> Point {
  Point {
    x: plot.x + plot.width * F64(reading) / F64(dawn),
    y: plot.bottom() - plot.height * F64(degrees) / hottest_shown,
  }
}

// `degrees` has a reading for as much of the night as has passed.
pub fn draw_history(pen: Pen, plot: Rect, degrees: [Int]) {
  points = List.filled_by(degrees.size, at => point_in(plot, at, degrees[at]))
  latest = points.last() else return
  heat = pen.create_linear_gradient(0, plot.bottom(), 0, plot.y)
  for step in 0..=8 {
    heat.add_color_stop(F64(step) / 8.0, on_scale(fire_colors, 500.0 + 125.0 * F64(step)).css(0.3))
  }

  trace_line(pen, points)
  pen.line_to(latest.x, plot.bottom())
  pen.line_to(plot.x, plot.bottom())
  pen.fill_style = heat
  pen.fill()

  trace_line(pen, points)
  pen.line_width = 2.5
  pen.line_join = :round
  pen.stroke_style = "#ffb85c"
  pen.stroke()
  if degrees.size <= dawn { fill_disc(pen, latest.x, latest.y, 3.5, "#fff3df") }
}

// A piece's whole night, against the band of heat in which its glaze melts without cracking.
pub fn draw_piece(pen: Pen, piece: Piece) {
  plot = Rect { x: 54.0, y: 8.0, width: 422.0, height: 160.0 }
  pen.font = "12px system-ui, sans-serif"
  pen.text_baseline = :middle
  draw_axes(pen, plot)

  glaze = piece.pot.glaze
  (low, high) = (point_in(plot, 0, glaze.melts_at).y, point_in(plot, 0, glaze.cracks_above).y)
  fill_box(pen, Rect { ..plot, y: high, height: low - high }, "#7fd6a838")
  draw_label(pen, plot, high - 8.0, "cracks above {words.degrees(glaze.cracks_above)}", "#ff9d8a")
  draw_label(pen, plot, low + 9.0, "melts at {words.degrees(glaze.melts_at)}", "#9fe0bd")
  draw_history(pen, plot, piece.exposure.degrees)
  if hurried_from(piece.pot, piece.exposure) is some(from) {
    mark_half_hour(pen, plot, piece.exposure.degrees, from, "#ff4d4d")
  }

  if chilled_from(piece.pot, piece.exposure) is some(from) {
    mark_half_hour(pen, plot, piece.exposure.degrees, from, "#4db8ff")
  }
}

// Thickens that stretch of the line, and fills in below it, down to its time of night.
fn mark_half_hour(pen: Pen, plot: Rect, degrees: [Int], from: Int, color: Str) {
  points = List.filled_by(half_hour + 1, step => point_in(plot, from + step, degrees[from + step]))
  trace_line(pen, points)
  pen.line_width = 5.0
  pen.stroke_style = color
  pen.stroke()
  pen.line_to(points[half_hour].x, plot.bottom())
  pen.line_to(points[0].x, plot.bottom())
  pen.fill_style = "{color}80"
  pen.fill()
}

// Rubs out any grid line that the words would lie on.
fn draw_label(pen: Pen, plot: Rect, y: F64, text: Str, color: Str) {
  pen.clear_rect(plot.x, y - 8.0, pen.measure_text(text).width + 12.0, 16.0)
  pen.text_align = :left
  pen.fill_style = color
  pen.fill_text(text, plot.x + 6.0, y)
}

fn draw_axes(pen: Pen, plot: Rect) {
  pen.text_align = :right
  for degrees in 0..=1500 by 500 {
    y = point_in(plot, 0, degrees).y
    fill_box(pen, Rect { ..plot, y, height: 1.0 }, "#ffffff1c")
    pen.fill_style = label_color
    pen.fill_text("{degrees.with_commas()}°", plot.x - 6.0, y)
  }

  pen.text_align = :center
  for hour in 0..=night_hours by 3 {
    pen.fill_text(
      words.hour(hour),
      point_in(plot, hour * readings_per_hour, 0).x,
      plot.bottom() + 13.0,
    )
  }
}
