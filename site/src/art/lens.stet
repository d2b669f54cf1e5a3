// The ways of looking at the kiln at dawn, which show what the pots went through.
import browser
import ../rules/finish { Exposure }
import ../rules/kiln
import ../rules/night { Night }
import ./color { Color, hex, on_scale }
import ./pen { Pen }
import ./trails { trails_of }

pub table Lens | label: Str {
  pots         | "Pots"
  heat         | "Peak heat"
  ash          | "Ash"
  path         | "Flame's path"
}

// Most of this scale is spent where the glazes melt, so that a cold pocket shows plainly.
const heat_colors = [
  (15.0, 0x12141f), (900.0, 0x263a6b), (1080.0, 0x633b80), (1170.0, 0xb03f5c),
  (1250.0, 0xe8702c), (1350.0, 0xfbc55a), (1500.0, 0xfff6d8),
]

const ash_colors = [(0.0, 0x1b1c1a), (20.0, 0x48573a), (45.0, 0x93a055), (90.0, 0xe9e6a8)]

// The color of each space's back wall.
pub fn Lens.walls(self, night: Night) -> List<Color> {
  List.filled_by(kiln.space_count, space => match self {
    :pots => hex(0x463c37)
    :heat => on_scale(heat_colors, F64(night.exposure_in(space).peak()))
    :ash => on_scale(ash_colors, F64(night.exposure_in(space).ash))
    :path => hex(0x1d1715)
  })
}

// What's written beside a pot.
pub fn Lens.figure(self, exposure: Exposure) -> Text? {
  match self {
    :heat => "{exposure.peak()}°"
    :ash => "{exposure.ash} g"
    :pots | :path => none
  }
}

// A trail shows in each space where it ever carried flame.
pub fn draw_paths(pen: Pen, night: Night) {
  was_lit = List.filled_by(
    kiln.space_count,
    space => night.history.any(spots => spots[space].flame.is_visible()),
  )
  pen.line_width = 2
  pen.stroke_style = "#ffa04030"
  for trail in trails_of(night.draughts[0]) {
    pen.begin_path()
    for leg in trail.legs.filter(leg => was_lit[leg.space]) {
      pen.move_to(leg.from.x, leg.from.y)
      pen.quadratic_curve_to(leg.bend.x, leg.bend.y, leg.to.x, leg.to.y)
    }

    pen.stroke()
  }
}
