// What moves along the trails.
import browser
import ./color { noise }
import ./pen { Pen, trace_line }
import ./trails { Trail }

// Where the heads of things are that travel along a trail, `spacing` legs apart.
fn heads(trail: Trail, seed: Int, traveled: F64, spacing: F64) -> List<F64> {
  first = (traveled * (0.8 + 0.4 * noise(seed)) + spacing * noise(seed, salt: 1)).floor_mod(spacing)
  count = ((F64(trail.legs.size) + 1.0 - first) / spacing).ceil().to_int_clamped(0, 99)
  List.filled_by(count, at => first + F64(at) * spacing)
}

// Before the fire is lit, wisps of cold air show the way that the flame will go.
pub fn draw_wisps(pen: Pen, trails: [Trail], seconds: F64) {
  pen.line_cap = :round
  pen.line_width = 1.2
  pen.stroke_style = "#cfe3ff48"
  for seed, trail in trails {
    for head in heads(trail, seed, seconds * 1.6, 7.0) {
      trace_line(pen, List.filled_by(6, at => trail.point_at(head - 0.17 * F64(at))))
      pen.stroke()
    }
  }
}
