// Small helpers over the browser's 2D canvas.
import browser
import math { tau }
import ./color
import ./layout { Point, Rect }

pub type Pen = CanvasRenderingContext2D

// Wipes a canvas, and returns a pen that draws in the given units at the screen's own sharpness.
pub fn fresh_pen(canvas: HTMLCanvasElement, width: F64, height: F64) -> Pen? {
  zoom = max(F64(Window.size().0) / layout.width, 1.0)
  sharpness = (window.device_pixel_ratio * zoom).clamp(1.0, 2.0)
  across = (width * sharpness).to_int_clamped(1, 4096)
  if canvas.width != across { canvas.width = across }
  down = (height * sharpness).to_int_clamped(1, 4096)
  if canvas.height != down { canvas.height = down }

  pen = try canvas.get_context("2d")
  pen.set_transform(F64(across) / width, 0, 0, F64(down) / height, 0, 0)
  pen.clear_rect(0, 0, width, height)
  pen
}

pub fn fill_box(pen: Pen, box: Rect, color: Str) {
  pen.fill_style = color
  pen.fill_rect(box.x, box.y, box.width, box.height)
}

pub fn fill_disc(pen: Pen, x: F64, y: F64, radius: F64, color: Str) {
  pen.fill_style = color
  pen.begin_path()
  pen.arc(x, y, radius, 0, tau)
  pen.fill()
}

pub fn trace_line(pen: Pen, points: [Point]) {
  pen.begin_path()
  for point in points { pen.line_to(point.x, point.y) }
}

// Continues the path through a smooth curve that begins and ends at the first and last points.
pub fn add_curve(pen: Pen, points: [Point]) {
  pen.line_to(points[0].x, points[0].y)
  for at in 1..points.size - 1 {
    end = if at + 2 == points.size { points[at + 1] } else { (points[at] + points[at + 1]) / 2.0 }
    pen.quadratic_curve_to(points[at].x, points[at].y, end.x, end.y)
  }
}

// A soft pool of light.
pub fn fill_glow(pen: Pen, at: Point, radius: F64, light: color.Color, opacity: F64) {
  glow = pen.create_radial_gradient(at.x, at.y, 0, at.x, at.y, radius)
  glow.add_color_stop(0, light.css(opacity))
  glow.add_color_stop(0.45, light.css(opacity * 0.35))
  glow.add_color_stop(1, light.css(0.0))
  pen.fill_style = glow
  pen.fill_rect(at.x - radius, at.y - radius, 2.0 * radius, 2.0 * radius)
}
