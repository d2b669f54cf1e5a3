// Puts the whole picture together.
import browser
import ../rules/kiln { Chamber, Opening, Place }
import ../rules/loading { Loading }
import ../rules/night { Night, Reading, dawn, hour_at, readings_per_hour }
import ../rules/wood { Hour, Stoker, Woodpile, night_hours }
import ./color { Color, fire_colors, hex, on_scale }
import ./glazing
import ./landscape
import ./layout
import ./lens { Lens, draw_paths }
import ./masonry
import ./pen { Pen, fill_glow }
import ./pottery
import ./trails
import ./yard

const soot = 0x241b18

// The sky tells the hour, but the kiln is lit as at dusk, so that its openings stay easy to see.
pub fn draw_plan(pen: Pen, loading: Loading, hour: Hour) {
  draw_hillside(pen, F64(hour))
  draw_kiln(pen, loading, 0.0, List.filled(kiln.space_count, hex(soot)))
  yard.draw_woodpile(pen, Woodpile.full(), 0.0)
  for place, item in loading.items {
    if item is :pot(pot) { at_place(pen, place, () => pottery.draw_unfired(pen, pot)) }
  }
}

// The walls are drawn duller than they really glow, and the pots brighter, so the pots stand out.
pub fn draw_night(pen: Pen, night: Night, reading: Reading) {
  hour = F64(reading) / F64(readings_per_hour)
  degrees = night.history[reading].map(spot => F64(spot.degrees()))
  loading = night.plan.loading_in(hour_at(reading))
  draw_hillside(pen, hour)
  draw_kiln(pen, loading, hour, degrees.map(heat => on_scale(fire_colors, heat - 220.0)))
  yard.draw_woodpile(pen, night.pile_at(reading), hour)
  for piece in night.pieces {
    heat = degrees[kiln.place_space(piece.place)]
    glow = ((heat - 150.0) / 700.0).clamp(0.0, 0.88)
    light = on_scale(fire_colors, heat + 110.0)
    at_place(pen, piece.place, () => pottery.draw_unfired(pen, piece.pot, light: light, glow: glow))
  }

  masonry.in_fires_reach(pen, loading, night.history[reading], () => {
    for chamber in Chamber.all {
      heat = degrees[kiln.space_at(chamber, 2, 3)]
      fill_glow(pen, layout.room(chamber).center(), 290.0, hex(0xff7a24), (heat - 400.0) / 3600.0)
    }
  })
}

pub fn draw_dawn(pen: Pen, night: Night, lens: Lens) {
  hour = F64(night_hours)
  draw_hillside(pen, hour)
  draw_kiln(pen, lens.loading(night), hour, lens.walls(night))
  if lens == :path { draw_paths(pen, night) }
  yard.draw_woodpile(pen, night.pile_at(dawn), hour)
  for stoker in Stoker.all { yard.draw_stoker(pen, stoker, 0.0, false) }
  for piece in night.pieces {
    wind = trails.ash_wind(night, kiln.place_space(piece.place))
    at_place(pen, piece.place, () => glazing.draw_fired(pen, piece, wind))
  }
}

fn draw_hillside(pen: Pen, hour: F64) {
  landscape.draw_sky(pen, hour)
  landscape.draw_hill(pen, hour)
}

// All of the kiln but its pots. `colors` has the color of each space's back wall.
fn draw_kiln(pen: Pen, loading: Loading, hour: F64, colors: [Color]) {
  masonry.draw_shell(pen, hour)
  masonry.draw_rooms(pen, colors)
  masonry.draw_shelves(pen, "#6b5141")
  for opening in Opening.all {
    inside = colors[opening.from].mixed(colors[opening.to], 0.5)
    masonry.draw_opening(pen, opening, loading.gap(opening), inside, hour)
  }

  for place, item in loading.items {
    if item == :brick { masonry.draw_firebrick(pen, layout.place(place)) }
  }
}

// Moves the origin to the middle of a place's board, for the length of `draw`.
fn at_place(pen: Pen, place: Place, draw: fn()) {
  box = layout.place(place)
  pen.save()
  pen.translate(box.center().x, box.bottom() - 4.0)
  draw()
  pen.restore()
}
