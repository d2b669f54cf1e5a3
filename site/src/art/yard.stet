// The woodpile and the stokers.
import browser
import ../rules/wood { Stoker, Woodpile }
import ./color { hex, noise }
import ./landscape { lit }
import ./layout { Point, Rect }
import ./pen { Pen, fill_box, fill_disc, fill_glow, trace_line }

const logs_in_a_row = 20
const log_width = 10.6
const shed = Rect { x: 1030.0, y: 424.0, width: 226.0, height: 100.0 }

// Every log that's left is drawn, from the ground up.
pub fn draw_woodpile(pen: Pen, pile: Woodpile, hour: F64) {
  fill_box(pen, shed, "#120d0b99")
  fill_glow(pen, shed.center(), 170.0, hex(0xffb060), 0.12)
  for log in 0..pile.left {
    at = log_center(log)
    grain = hex(0xb98a52).mixed(hex(0xe3bd84), noise(log, salt: 20))
    fill_disc(pen, at.x, at.y, 5.3, "#3d2818")
    fill_disc(pen, at.x, at.y, 3.7 + 0.8 * noise(log, salt: 21), grain.css())
    fill_disc(pen, at.x, at.y, 0.9, "#7a5230")
  }

  timber = lit(0x8a6542, hour).css()
  fill_box(pen, Rect { ..shed, x: shed.x - 4.0, width: 5.0 }, timber)
  fill_box(pen, Rect { ..shed, x: shed.right() - 1.0, width: 5.0 }, timber)
  fill_box(
    pen,
    Rect { x: shed.x - 8.0, y: shed.bottom(), width: shed.width + 16.0, height: 4.0 },
    timber,
  )
  trace_line(pen, [
    Point { x: shed.x - 16.0, y: shed.y + 5.0 },
    Point { x: shed.x + 2.0, y: shed.y - 11.0 },
    Point { x: shed.right() - 2.0, y: shed.y - 11.0 },
    Point { x: shed.right() + 16.0, y: shed.y + 5.0 },
  ])
  pen.fill_style = lit(0x77808c, hour).css()
  pen.fill()
}

fn log_center(log: Int) -> Point {
  row = log / logs_in_a_row
  Point {
    x: shed.x + 9.5 + (F64(log % logs_in_a_row) + F64(row % 2) / 2.0) * log_width,
    y: shed.bottom() - 5.5 - F64(row) * 9.3,
  }
}

// Hana stands at the firebox's mouth, and the others on the roof above their trenches.
pub fn feet_of(stoker: Stoker) -> Point {
  chamber = stoker.chamber else return Point { x: 66.0, y: layout.firebox.bottom() + 7.0 }
  room = layout.room(chamber)
  Point { x: room.x + 12.0, y: room.y - 47.0 }
}

table jacket(stoker: Stoker) -> Str {
  :firebox => "#b5483a"
  :low     => "#3f5f9e"
  :middle  => "#c79a3e"
  :top     => "#4f8266"
}

// `stoop` is 0 for a stoker who stands at ease, and 1 for one who is bent over, feeding the fire.
pub fn draw_stoker(pen: Pen, stoker: Stoker, stoop: F64, has_log: Bool) {
  feet = feet_of(stoker)
  pen.save()
  pen.translate(feet.x, feet.y)
  pen.line_cap = :round
  draw_limb(
    pen,
    [Point { x: -5.0, y: 1.0 }, Point { x: 0.0, y: -19.0 }, Point { x: 5.0, y: -3.0 }],
    5.5,
    "#262a40",
  )

  pen.translate(0, -19)
  pen.rotate(0.08 + stoop * 0.75)
  hand = if has_log { Point { x: 14.0, y: -8.0 - 4.0 * stoop } } else { Point { x: 3.0, y: 0.0 } }
  draw_limb(pen, [Point { x: 0.0, y: -2.0 }, Point { x: 0.0, y: -13.0 }], 11.0, jacket(stoker))
  if has_log {
    draw_limb(
      pen,
      [hand + Point { x: -5.0, y: 3.0 }, hand + Point { x: 12.0, y: -5.0 }],
      4.5,
      "#c99a5e",
    )
  }

  draw_limb(pen, [Point { x: 1.0, y: -13.0 }, hand], 4.0, jacket(stoker))
  fill_disc(pen, hand.x, hand.y, 2.2, "#e6b48c")
  fill_disc(pen, 0.5, -23.5, 5.4, "#201612")
  fill_disc(pen, 1.8, -22.3, 4.3, "#e6b48c")
  draw_limb(pen, [Point { x: -4.5, y: -24.5 }, Point { x: 5.0, y: -26.0 }], 2.2, "#f4ecdc")
  pen.restore()
}

fn draw_limb(pen: Pen, joints: [Point], thickness: F64, color: Str) {
  pen.line_width = thickness
  pen.line_join = :round
  pen.stroke_style = color
  trace_line(pen, joints)
  pen.stroke()
}
