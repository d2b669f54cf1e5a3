// A fired pot. Its color comes from its peak heat, and its ash lies on the side that met the flame.
import browser
import math { tau }
import ../rules/night { Piece }
import ../rules/pots { Glaze, Shape }
import ./color { Color, hex, noise, on_scale }
import ./layout { Point }
import ./pen { Pen, fill_disc, fill_glow, trace_line }
import ./pottery

// A glaze's color when it's baked but raw, just melted, well melted, and at its limit.
table shades(glaze: Glaze) -> (Int, Int, Int, Int) {
  :amber   => (0xcdb08a, 0xd9921f, 0xa85a12, 0x58280c)
  :oribe   => (0x9aa48c, 0x58a244, 0x1c7446, 0x0e4a48)
  :lapis   => (0x9a9db4, 0x4676d6, 0x2040a8, 0x141c66)
  :shino   => (0xd6cbc0, 0xfaf0de, 0xf2c496, 0xdc8044)
  :celadon => (0xb4bbb0, 0xa4d4a8, 0x6cc2ae, 0x449ca8)
  :bare    => (0xd09c78, 0xbc602c, 0x8a3820, 0x48241e)
}

fn fired_color(glaze: Glaze, peak: Int, has_melted: Bool) -> Color {
  (raw, young, ripe, spent) = shades(glaze)
  (low, high) = (F64(glaze.melts_at), F64(glaze.cracks_above))
  if has_melted {
    return on_scale([(low, young), ((low + high) / 2.0, ripe), (high, spent)], F64(peak))
  }

  baked = on_scale([(300.0, pottery.unfired_color(glaze)), (800.0, raw)], F64(peak))
  baked.mixed(hex(young), ((F64(peak) - low + 200.0) / 800.0).clamp(0.0, 0.4))
}

// `wind` is the direction that the flame blew in, and is one unit long.
pub fn draw_fired(pen: Pen, piece: Piece, wind: Point) {
  shape = piece.pot.shape
  peak = piece.exposure.peak()
  has_melted = piece.exposure.has_melted(piece.pot.glaze)
  clay = fired_color(:bare, peak, peak >= Glaze.bare.melts_at)
  glaze = if piece.pot.glaze == :bare {
    clay
  } else {
    fired_color(piece.pot.glaze, peak, has_melted)
  }

  pen.save()
  pottery.trace_body(pen, shape)
  pen.clip()
  pottery.draw_dipped(pen, piece.pot, clay, glaze)
  draw_ash(pen, piece, wind, has_melted)
  if has_melted { draw_runs(pen, piece, wind) }
  pottery.draw_roundness(pen, shape)
  if piece.finish.surface == :glossy { draw_shine(pen, shape) }
  if piece.finish.surface == :cracked { draw_cracks(pen, piece) }
  pen.restore()
  pottery.draw_mouth(pen, shape, glaze)
}

// The point on a pot's outline that faces into the wind.
fn cheek(shape: Shape, wind: Point) -> Point {
  tall = pottery.height(shape)
  Point { x: -wind.x * pottery.radius(shape), y: -0.62 * tall - wind.y * 0.38 * tall }
}

// Ash melts to a green-gold glass with a blush at its edge. Unmelted, it's a gray dust.
fn draw_ash(pen: Pen, piece: Piece, wind: Point, has_melted: Bool) {
  shape = piece.pot.shape
  thickness = min(F64(piece.exposure.ash) / 50.0, 1.0)
  facing = cheek(shape, wind)
  reach = max(pottery.radius(shape), 0.45 * pottery.height(shape)) * (1.1 + thickness)
  if has_melted {
    fill_glow(pen, facing, reach * 1.3, hex(0xe86a28), 0.7 * thickness)
  }

  fill_glow(pen, facing, reach, hex(if has_melted { 0xb5b84e } else { 0x77726c }), 1.15 * thickness)

  for speck in 0..min(piece.exposure.ash * 3, 200) {
    seed = piece.place * 200 + speck
    (angle, distance) = (tau * noise(seed), reach * noise(seed, salt: 1))
    tone = if not has_melted {
      "#4d484380"
    } else if speck % 3 == 0 {
      "#4a2c1490"
    } else {
      "#ecd478b0"
    }

    fill_disc(
      pen,
      facing.x + distance * angle.cos(),
      facing.y + distance * angle.sin(),
      0.12 + 0.33 * noise(seed, salt: 2),
      tone,
    )
  }
}

// Thick ash runs down the pot, and each run ends in a bead.
fn draw_runs(pen: Pen, piece: Piece, wind: Point) {
  shape = piece.pot.shape
  facing = cheek(shape, wind)
  pen.line_cap = :round
  for run in 0..((piece.exposure.ash - 24) / 5).clamp(0, 9) {
    seed = piece.place * 10 + run
    x = facing.x * 0.5 + (noise(seed, salt: 3) - 0.5) * 1.1 * pottery.radius(shape)
    top = -0.66 * pottery.height(shape)
    end = top * (0.2 + 0.45 * noise(seed, salt: 4))
    glass = pen.create_linear_gradient(0, top, 0, end)
    glass.add_color_stop(0, "#b5b84e00")
    glass.add_color_stop(1, "#7c9a48e0")
    pen.stroke_style = glass
    pen.line_width = 1.3
    trace_line(pen, [Point { x, y: top }, Point { x: x * 0.9, y: end }])
    pen.stroke()
    fill_disc(pen, x * 0.9, end, 0.95, "#4f8048")
    fill_disc(pen, x * 0.9 - 0.25, end - 0.3, 0.25, "#ffffffc0")
  }
}

fn draw_shine(pen: Pen, shape: Shape) {
  tall = pottery.height(shape)
  pen.save()
  pen.translate(-0.4 * pottery.radius(shape), -tall * if shape == :bottle { 0.42 } else { 0.64 })
  pen.rotate(if shape == :bowl { -0.3 } else if shape == :cup { 0.0 } else { 0.25 })
  pen.scale(0.42, 1)
  fill_glow(pen, Point { x: 0.0, y: 0.0 }, 11.0, hex(0xffffff), 0.75)
  fill_disc(pen, 0.0, -0.5, 2.4, "#ffffffd8")
  pen.restore()
}

// One split narrows as it runs down from the lip, and two finer ones branch off it.
fn draw_cracks(pen: Pen, piece: Piece) {
  tall = pottery.height(piece.pot.shape)
  split = List.filled_by(8, at => Point {
    x: (if at % 2 == 0 { 1.0 } else { -1.0 }) * (0.6 + 2.6 * noise(piece.place, salt: at))
      + 0.5 * F64(at),
    y: -tall * (1.0 - 0.13 * F64(at)),
  })

  pen.stroke_style = "#120806"
  pen.line_cap = :round
  for at in 1..split.size {
    pen.line_width = 1.8 - 0.22 * F64(at)
    trace_line(pen, split[at - 1..at + 1])
    pen.stroke()
  }

  pen.line_width = 0.4
  for (from, side) in [(split[3], -1.0), (split[4], 1.0)] {
    trace_line(
      pen,
      List.filled_by(
        5,
        at => from + Point { x: side * 3.2 * F64(at), y: F64(at) * 1.5 + 2.2 * F64(at % 2) },
      ),
    )
    pen.stroke()
  }
}
