// A fired piece on a stand, as large as it will go.
import browser
import math { tau }
import ../rules/kiln
import ../rules/night { Night, Piece }
import ./color { hex }
import ./glazing
import ./layout { Point, Rect }
import ./pen { Pen, fill_box, fill_glow }
import ./pottery
import ./trails

pub const size = 200.0

const stand = 180.0

pub fn draw(pen: Pen, night: Night, piece: Piece) {
  fill_box(pen, Rect { x: 0.0, y: 0.0, width: size, height: size }, "#2c2622")
  fill_glow(pen, Point { x: 90.0, y: 90.0 }, 170.0, hex(0xd8c4a8), 0.5)
  fill_box(pen, Rect { x: 0.0, y: stand - 14.0, width: size, height: size }, "#3b2a1e")

  shape = piece.pot.shape
  scale = min(160.0 / pottery.height(shape), min(84.0 / pottery.radius(shape), 5.0))
  pen.translate(size / 2.0, stand)
  pen.scale(scale, scale)
  pen.begin_path()
  pen.ellipse(1.5, -0.2, 0.9 * pottery.radius(shape), 1.8, 0, 0, tau)
  pen.fill_style = "#00000060"
  pen.fill()
  glazing.draw_fired(pen, piece, trails.ash_wind(night, kiln.place_space(piece.place)))
}
