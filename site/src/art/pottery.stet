// The pots' shapes. Each is drawn standing on the origin, about 46 units tall at most.
import browser
import math { tau }
import ../rules/pots { Glaze, Pot, Shape }
import ./color { Color, hex }
import ./layout { Point }
import ./pen { Pen, add_curve }

// The right-hand side of a pot from its foot to its lip, as a radius and a height.
table profile(shape: Shape) -> List<(F64, F64)> {
  :cup    => [(7.0, 2.0), (11.0, 3.0), (11.5, 13.0), (10.5, 21.0), (11.5, 25.0)]
  :bowl   => [(7.0, 3.0), (13.0, 4.5), (19.0, 13.0), (20.5, 22.0)]
  :bottle => [(8.0, 1.0), (15.0, 7.0), (15.0, 21.0), (4.0, 29.0), (3.0, 38.0), (5.5, 43.0)]
  :jar    => [(11.0, 1.0), (17.0, 9.0), (23.0, 26.0), (19.0, 37.0), (9.0, 40.0), (11.5, 45.0)]
}

pub fn height(shape: Shape) -> F64 { lip(shape).1 }
pub fn radius(shape: Shape) -> F64 { profile(shape).map(point => point.0).max() else 0.0 }
fn lip(shape: Shape) -> (F64, F64) { profile(shape).last() else panic("a profile has points") }

pub fn trace_body(pen: Pen, shape: Shape) {
  side = profile(shape)
  pen.begin_path()
  pen.move_to(side[0].0, 0)
  add_curve(pen, side.map(((x, y)) => Point { x, y: -y }))
  add_curve(pen, side.reversed().map(((x, y)) => Point { x: -x, y: -y }))
  pen.line_to(-side[0].0, 0)
  pen.close_path()
}

// Covers the whole pot, for use while its body is the clip.
pub fn cover(pen: Pen) { pen.fill_rect(-24, -47, 48, 47) }

// The glaze stops short of the foot in a wavy line, where the pot was held to dip it.
pub fn draw_dipped(pen: Pen, pot: Pot, clay: Color, glaze: Color) {
  pen.fill_style = clay.css()
  cover(pen)
  line = -0.2 * height(pot.shape)
  pen.begin_path()
  pen.move_to(-24, -47)
  add_curve(pen, List.filled_by(9, at => Point {
    x: F64(at) * 6.0 - 24.0,
    y: line + 1.6 * (F64(at) * 2.1).sin(),
  }))

  pen.line_to(24, -47)
  pen.fill_style = glaze.css()
  pen.fill()
}

// Shades the sides so that the pot looks round, and adds the rings left by the potter's fingers.
pub fn draw_roundness(pen: Pen, shape: Shape) {
  reach = radius(shape)
  shade = pen.create_linear_gradient(-reach, 0, reach, 0)
  for (along, color) in [
    (0.0, "#1a0c0655"), (0.3, "#ffffff14"), (0.55, "#1a0c0600"), (1.0, "#1a0c0688"),
  ] {
    shade.add_color_stop(along, color)
  }

  pen.fill_style = shade
  cover(pen)
  pen.fill_style = "#1a0c060e"
  for ring in 1..12 { pen.fill_rect(-24, F64(ring) * -3.7, 48, 0.8) }
}

pub fn draw_mouth(pen: Pen, shape: Shape, color: Color) {
  (across, up) = lip(shape)
  pen.begin_path()
  pen.ellipse(0, -up, across - 0.4, 0.5 + across * 0.1, 0, 0, tau)
  pen.fill_style = color.mixed(hex(0x140a06), 0.55).css()
  pen.fill()
  pen.line_width = 0.9
  pen.stroke_style = color.mixed(hex(0xffffff), 0.15).css()
  pen.stroke()
}

pub const unfired_clay = 0xb9a58c

// Before firing, a glaze is a chalky wash with only a hint of its color.
pub table unfired_color(glaze: Glaze) -> Int {
  :amber   => 0xdcb877
  :oribe   => 0x8fae8b
  :lapis   => 0x94a0c8
  :shino   => 0xece0d6
  :celadon => 0xb5d2cb
  :bare    => unfired_clay
}

// `light` is the color of the fire round the pot, and `glow` is how far the pot has taken it on.
pub fn draw_unfired(pen: Pen, pot: Pot, light: Color = hex(0), glow: F64 = 0.0) {
  glaze = hex(unfired_color(pot.glaze)).mixed(light, glow)
  pen.save()
  trace_body(pen, pot.shape)
  pen.clip()
  draw_dipped(pen, pot, hex(unfired_clay).mixed(light, glow), glaze)
  draw_roundness(pen, pot.shape)
  pen.restore()
  draw_mouth(pen, pot.shape, glaze)
}
