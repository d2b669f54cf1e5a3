// The sky and the hill, at any hour from dusk (0) to dawn (12).
import browser
import math { pi }
import ../rules/kiln { Chamber }
import ./color { Color, hex, noise, on_scale }
import ./layout { Point, height, width }
import ./pen { Pen, add_curve, fill_disc, fill_glow, trace_line }

const zenith = [
  (0.0, 0x27305c), (1.5, 0x0b1030), (9.5, 0x070b22), (11.2, 0x27335f), (12.0, 0x35558e),
]

const horizon = [
  (0.0, 0xe08a5c), (1.5, 0x2a2850), (9.5, 0x161c3e), (11.2, 0xa8677a), (12.0, 0xf6c08e),
]

// How much the sky lights the land, from 0 to 1.
pub fn daylight(hour: F64) -> F64 {
  max(0.7 * (1.0 - hour / 1.5), (hour - 10.2) / 1.8).clamp(0.0, 1.0)
}

// How something of this color looks out of doors.
pub fn lit(code: Int, hour: F64) -> Color {
  hex(code).mixed(hex(0x090b1c), 0.66 * (1.0 - daylight(hour)))
}

pub fn draw_sky(pen: Pen, hour: F64) {
  sky = pen.create_linear_gradient(0, 0, 0, 300)
  sky.add_color_stop(0, on_scale(zenith, hour).css())
  sky.add_color_stop(1, on_scale(horizon, hour).css())
  pen.fill_style = sky
  pen.fill_rect(0, 0, width, height)

  darkness = 1.0 - daylight(hour)
  for star in 0..110 {
    shine = hex(0xfff6e0).css(darkness * (0.25 + 0.75 * noise(star, salt: 3)))
    fill_disc(
      pen,
      noise(star) * width,
      noise(star, salt: 1) * 260.0,
      0.5 + noise(star, salt: 2) * 0.7,
      shine,
    )
  }

  moon = Point { x: 470.0 + hour * 28.0, y: 96.0 - 62.0 * (hour / 12.0 * pi).sin() }
  fill_glow(pen, moon, 80.0, hex(0xdfe6ff), 0.3 * darkness)
  fill_disc(pen, moon.x, moon.y, 14.0, hex(0xfbf3dc).css(0.25 + darkness))
  draw_ridge(pen, 1, 286.0, on_scale(horizon, hour).mixed(lit(0x4a5480, hour), 0.5))
  draw_ridge(pen, 2, 350.0, on_scale(horizon, hour).mixed(lit(0x2f3c5a, hour), 0.78))
}

fn draw_ridge(pen: Pen, seed: Int, level: F64, color: Color) {
  pen.begin_path()
  add_curve(pen, List.filled_by(15, at => Point {
    x: F64(at) * width / 14.0,
    y: level - F64(at) * 12.0 - 80.0 * noise(at, salt: seed),
  }))

  pen.line_to(width, height)
  pen.line_to(0, height)
  pen.fill_style = color.css()
  pen.fill()
}

pub fn draw_hill(pen: Pen, hour: F64) {
  for (x, foot, tall) in [
    (14.0, 490.0, 190.0), (62.0, 490.0, 130.0), (1232.0, 345.0, 170.0), (1270.0, 335.0, 230.0),
  ] {
    draw_cedar(pen, Point { x, y: foot }, tall, lit(0x22382f, hour))
  }

  var slope: List<Point> = [
    Point { x: 0.0, y: height },
    Point { x: 0.0, y: layout.firebox.bottom() + 6.0 },
  ]
  for chamber in Chamber.all {
    room = layout.room(chamber)
    slope.push(Point { x: room.x - 10.0, y: room.bottom() + 6.0 })
    slope.push(Point { x: room.right() - 40.0, y: room.bottom() + 6.0 })
  }

  slope.extend([
    Point { x: 1130.0, y: 334.0 },
    Point { x: width, y: 318.0 },
    Point { x: width, y: height },
  ])
  earth = pen.create_linear_gradient(0, 320, 0, height)
  earth.add_color_stop(0, lit(0x5a4634, hour).css())
  earth.add_color_stop(1, lit(0x2b211b, hour).css())
  trace_line(pen, slope)
  pen.fill_style = earth
  pen.fill()

  pen.save()
  pen.clip()
  for pebble in 0..260 {
    tone = lit(0x8a7358, hour).css(0.1 + 0.2 * noise(pebble, salt: 7))
    fill_disc(
      pen,
      noise(pebble, salt: 4) * width,
      320.0 + noise(pebble, salt: 5) * 220.0,
      0.8 + 1.8 * noise(pebble, salt: 6),
      tone,
    )
  }

  pen.restore()
}

fn draw_cedar(pen: Pen, foot: Point, tall: F64, color: Color) {
  pen.fill_style = color.css()
  pen.fill_rect(foot.x - 3.0, foot.y - tall * 0.3, 6, tall * 0.3)
  for tier in 0..7 {
    top = foot.y - tall + F64(tier) * tall * 0.1
    reach = tall * (0.05 + 0.022 * F64(tier))
    base = top + tall * 0.24
    trace_line(pen, [
      Point { x: foot.x, y: top },
      Point { x: foot.x + reach, y: base },
      Point { x: foot.x - reach, y: base },
    ])
    pen.fill()
  }
}
