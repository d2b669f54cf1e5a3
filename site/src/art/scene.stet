// Puts the whole picture together.
import browser
import ../rules/kiln { Opening, Place }
import ../rules/loading { Loading }
import ../rules/wood { Woodpile }
import ./color { Color, hex }
import ./landscape
import ./layout
import ./masonry
import ./pen { Pen }
import ./pottery
import ./yard

const soot = 0x241b18

pub fn draw_dusk(pen: Pen, loading: Loading) {
  draw_kiln(pen, loading, 0.0, List.filled(kiln.space_count, hex(soot)))
  yard.draw_woodpile(pen, Woodpile.full(), 0.0)
  for place, item in loading.items {
    if item is :pot(pot) { at_place(pen, place, () => pottery.draw_unfired(pen, pot)) }
  }
}

// Everything but the pots. `colors` has the color of each space's back wall.
fn draw_kiln(pen: Pen, loading: Loading, hour: F64, colors: [Color]) {
  landscape.draw_sky(pen, hour)
  landscape.draw_hill(pen, hour)
  masonry.draw_shell(pen, hour)
  masonry.draw_rooms(pen, colors)
  masonry.draw_shelves(pen, "#7a6a5a")
  for opening in Opening.all {
    inside = colors[opening.from].mixed(colors[opening.to], 0.5)
    masonry.draw_opening(pen, opening, loading.gap(opening), inside, hour)
  }

  for place, item in loading.items {
    if item == :brick { masonry.draw_firebrick(pen, layout.place(place)) }
  }
}

// Moves the origin to the middle of a place's board, for the length of `draw`.
fn at_place(pen: Pen, place: Place, draw: fn()) {
  box = layout.place(place)
  pen.save()
  pen.translate(box.center().x, box.bottom() - 4.0)
  draw()
  pen.restore()
}
