// All that moves: the air, the flames and the stokers.
import browser
import math { pi }
import ../rules/heat { Spots, dullest_flame }
import ../rules/night { Night, Reading, hour_at }
import ../rules/wood { Stoker }
import ./color { fire_colors, hex, noise, on_scale }
import ./layout { Point }
import ./masonry
import ./pen { Pen, fill_glow, trace_line }
import ./trails { Trail }
import ./yard

pub fn draw_dusk(pen: Pen, trails: [Trail], seconds: F64) {
  draw_wisps(pen, trails, seconds)
  for stoker in Stoker.all { yard.draw_stoker(pen, stoker, 0.0, false) }
}

pub fn draw_night(pen: Pen, night: Night, reading: Reading, trails: [Trail], seconds: F64) {
  // The flames that are burning now are those that the next reading will find.
  spots = night.history[reading + 1]
  hour = hour_at(reading)
  masonry.in_fires_reach(pen, night.plan.loading_in(hour), spots, () => {
    draw_flames(pen, trails, spots, seconds)
    for stoker in Stoker.all {
      logs = night.logs_at(reading, stoker)
      if logs > 0 and night.draughts[hour].reaches(stoker) {
        draw_hearth(pen, stoker, logs, seconds)
      }
    }
  })

  for stoker in Stoker.all {
    logs = night.logs_at(reading, stoker)
    stoop = if logs > 0 { 0.5 + 0.5 * (seconds * (2.0 + 0.6 * F64(logs))).sin() } else { 0.0 }
    yard.draw_stoker(pen, stoker, stoop, logs > 0)
  }
}

// Where the heads of things are that travel along a trail, `spacing` legs apart.
fn heads(trail: Trail, seed: Int, traveled: F64, spacing: F64) -> List<F64> {
  first = (traveled * (0.8 + 0.4 * noise(seed)) + spacing * noise(seed, salt: 1)).floor_mod(spacing)
  count = ((F64(trail.legs.size) + 1.0 - first) / spacing).ceil().to_int_clamped(0, 99)
  List.filled_by(count, at => first + F64(at) * spacing)
}

// Before the fire is lit, wisps of cold air show the way that the flame will go.
fn draw_wisps(pen: Pen, trails: [Trail], seconds: F64) {
  pen.line_cap = :round
  pen.line_width = 1.2
  pen.stroke_style = "#cfe3ff48"
  for seed, trail in trails {
    for head in heads(trail, seed, seconds * 1.6, 7.0) {
      trace_line(pen, List.filled_by(6, at => trail.point_at(head - 0.17 * F64(at))))
      pen.stroke()
    }
  }
}

fn draw_flames(pen: Pen, trails: [Trail], spots: Spots, seconds: F64) {
  for seed, trail in trails {
    for head in heads(trail, seed, seconds * 5.0, 5.0) {
      flame = spots[trail.leg_at(head - 0.5).space].flame
      if not flame.is_visible() { continue }
      degrees = F64(flame.degrees())
      strength = ((degrees - F64(dullest_flame)) / 1000.0).clamp(0.0, 1.0)
      spine = List.filled_by(8, at => {
        along = head - 0.26 * F64(at)
        flicker = (along * 3.1 + seconds * 7.0 + F64(seed)).sin()
        trail.point_at(along) + Point { x: 2.0 * flicker, y: 3.0 * flicker }
      })

      trace_tongue(pen, spine, 2.0 + 4.5 * strength * (0.4 + noise(seed, salt: 2)))
      pen.fill_style = on_scale(fire_colors, 720.0 + 0.5 * degrees).css(0.1 + 0.24 * strength)
      pen.fill()
    }
  }
}

// A leaf shape round a line, which comes to a point at both ends.
fn trace_tongue(pen: Pen, spine: [Point], girth: F64) {
  last = spine.size - 1
  sides = List.filled_by(spine.size, at => {
    ahead = spine[min(at + 1, last)] - spine[max(at - 1, 0)]
    reach = girth * (pi * F64(at) / F64(last)).sin() / max(ahead.x.hypot(ahead.y), 1.0)
    Point { x: -ahead.y * reach, y: ahead.x * reach }
  })

  pen.begin_path()
  for at, point in spine { pen.line_to(point.x + sides[at].x, point.y + sides[at].y) }
  for at, point in reverse spine { pen.line_to(point.x - sides[at].x, point.y - sides[at].y) }
}

// The logs burning on the floor of the firebox or a trench.
fn draw_hearth(pen: Pen, stoker: Stoker, logs: Int, seconds: F64) {
  floor = stoker.chamber.map(chamber => layout.cell(chamber, 0, 0)) else layout.firebox
  base = Point { x: floor.center().x, y: floor.bottom() }
  fill_glow(pen, base - Point { x: 0.0, y: 16.0 }, 40.0 + 8.0 * F64(logs), hex(0xffa030), 0.5)
  count = if stoker == :firebox { 14 } else { 6 }
  for tongue in 0..count {
    x = base.x + (floor.width - 20.0) * (noise(tongue, salt: 30) - 0.5)
    flicker = (seconds * (7.0 + 5.0 * noise(tongue, salt: 31)) + F64(tongue)).sin()
    tall = (22.0 + 6.0 * F64(logs)) * (0.55 + 0.3 * noise(tongue, salt: 32) + 0.15 * flicker)
    trace_tongue(
      pen,
      List.filled_by(7, at => Point {
        x: x + F64(at) * 0.9 * (seconds * 6.0 + F64(at + tongue)).sin(),
        y: base.y - tall * F64(at) / 6.0,
      }),
      8.0,
    )
    pen.fill_style = if tongue * 2 < count { "#ff8a24a0" } else { "#ffe9a0a0" }
    pen.fill()
  }
}
