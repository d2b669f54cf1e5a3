// The ways of looking at the kiln at dawn, which show what the pots went through.
import browser
import ../rules/finish { Exposure }
import ../rules/kiln { Opening }
import ../rules/loading { Gap, Loading }
import ../rules/night { Night, dawn, hour_at, readings_per_hour }
import ./color { Color, hex, on_scale }
import ./pen { Pen }
import ./trails { Leg, trails_of }

pub table Lens | label: Str {
  pots         | "Pots"
  heat         | "Peak heat"
  ash          | "Ash"
  path         | "Flame's path"
}

// Most of this scale is spent where the glazes melt, so that a cold pocket shows plainly.
const heat_colors = [
  (15.0, 0x12141f), (900.0, 0x263a6b), (1080.0, 0x633b80), (1170.0, 0xb03f5c),
  (1250.0, 0xe8702c), (1350.0, 0xfbc55a), (1500.0, 0xfff6d8),
]

const ash_colors = [(0.0, 0x1b1c1a), (20.0, 0x48573a), (45.0, 0x93a055), (90.0, 0xe9e6a8)]

// The color of each space's back wall.
pub fn Lens.walls(self, night: Night) -> List<Color> {
  List.filled_by(kiln.space_count, space => match self {
    :pots => hex(0x463c37)
    :heat => on_scale(heat_colors, F64(night.exposure_in(space).peak()))
    :ash => on_scale(ash_colors, F64(night.exposure_in(space).ash))
    :path => hex(0x1d1715)
  })
}

// The openings are as the night left them. But the path is the whole night's, so with it each is
// at its widest, and no flame seems to pass a shut one.
pub fn Lens.loading(self, night: Night) -> Loading {
  if self != :path { return night.plan.loading_in(hour_at(dawn)) }
  Loading {
    items: night.plan.items,
    gaps: Opening.all.map(opening => night.plan.dampers.widest(opening)),
  }
}

// What's written beside a pot.
pub fn Lens.figure(self, exposure: Exposure) -> Text? {
  match self {
    :heat => "{exposure.peak()}°"
    :ash => "{exposure.ash} g"
    :pots | :path => none
  }
}

pub fn draw_paths(pen: Pen, night: Night) {
  pen.line_width = 2
  pen.stroke_style = "#ffa04030"
  for strand in lit_strands(night) {
    pen.begin_path()
    for leg in strand {
      pen.move_to(leg.from.x, leg.from.y)
      pen.quadratic_curve_to(leg.bend.x, leg.bend.y, leg.to.x, leg.to.y)
    }

    pen.stroke()
  }
}

// An hour's trail shows in each space that had flame in that hour. A strand joins one trail from
// every hour, so that a route is no brighter for having been taken all night.
fn lit_strands(night: Night) -> List<List<Leg>> {
  var strands = List<List<Leg>>()
  for hour, draught in night.draughts {
    readings = night.history[hour * readings_per_hour + 1..(hour + 1) * readings_per_hour + 1]
    was_lit = List.filled_by(
      kiln.space_count,
      space => readings.any(spots => spots[space].flame.is_visible()),
    )
    for at, trail in trails_of(draught) {
      if at == strands.size { strands.push([]) }
      strands[at].extend(trail.legs.filter(leg => was_lit[leg.space] and not strands[at].has(leg)))
    }
  }

  strands
}
