// The kiln itself: its shell, its rooms, the shelves and the openings.
import browser
import math { pi }
import ../rules/heat { Spots }
import ../rules/kiln { Chamber, Opening, Space, shelf_count }
import ../rules/loading { Gap, Loading }
import ./color { Color, hex, noise }
import ./landscape { lit }
import ./layout { Rect, arch_rise, chimney, firebox, wall }
import ./pen { Pen, fill_box }

const roof = 22.0
const strips_per_row = 9

pub fn draw_shell(pen: Pen, hour: F64) {
  pen.save()
  pen.begin_path()
  add_firebox(pen, 20.0)
  pen.rect(chimney.x - wall, chimney.y, chimney.width + wall + 18.0, chimney.height + 26.0)
  for chamber in Chamber.all { add_vault(pen, chamber, wall, roof, 16.0) }
  pen.fill_style = lit(0x5b4033, hour).css()
  pen.fill()
  pen.clip()
  draw_courses(pen, hour)
  pen.restore()

  cap = Rect {
    x: chimney.x - wall - 5.0,
    y: chimney.y - 4.0,
    width: chimney.width + wall + 28.0,
    height: 9.0,
  }

  fill_box(pen, cap, lit(0x6e4a38, hour).css())
}

// Bricks over the whole picture, which the shell's outline then cuts to shape.
fn draw_courses(pen: Pen, hour: F64) {
  for tone in 0..4 {
    pen.fill_style = lit(0x8f5a3f, hour).mixed(lit(0xb88a63, hour), F64(tone) / 3.0).css()
    for course in 5..50 {
      for at in 4..56 {
        if (noise(course, salt: at) * 4.0).to_int_clamped(0, 3) != tone { continue }
        pen.fill_rect(F64(at) * 22.0 - F64(course % 2) * 11.0, F64(course) * 10.0 + 2.0, 20.6, 8.6)
      }
    }
  }
}

// A chamber's outline, grown by these margins.
fn add_vault(pen: Pen, chamber: Chamber, side: F64, above: F64, below: F64) {
  room = layout.room(chamber)
  pen.move_to(room.x - side, room.bottom() + below)
  pen.ellipse(room.center().x, room.y, room.width / 2.0 + side, arch_rise + above, 0, pi, 0)
  pen.line_to(room.right() + side, room.bottom() + below)
  pen.close_path()
}

fn add_firebox(pen: Pen, margin: F64) {
  pen.move_to(firebox.x - margin, firebox.bottom() + margin * 0.8)
  pen.ellipse(
    firebox.right(),
    firebox.y + 110.0,
    firebox.width + margin,
    110.0 + margin,
    0,
    pi,
    1.5 * pi,
  )
  pen.line_to(firebox.right(), firebox.bottom() + margin * 0.8)
  pen.close_path()
}

// Keeps what `draw` paints out of the shut openings, and out of wherever the fire hasn't reached.
pub fn in_fires_reach(pen: Pen, loading: Loading, spots: Spots, draw: fn()) {
  pen.save()
  pen.begin_path()
  pen.rect(0, 0, layout.width, layout.height)
  if spots[kiln.firebox].is_cold() { add_firebox(pen, 0.0) }
  if spots[kiln.chimney].is_cold() { add_box(pen, chimney) }
  for chamber in Chamber.all {
    cells = List.filled_by(kiln.cell_count, space => space).filter(space => chamber.holds(space))
    if cells.all(space => spots[space].is_cold()) {
      add_vault(pen, chamber, 0.0, 0.0, 0.0)
      continue
    }

    for space in cells.filter(space => spots[space].is_cold()) {
      add_box(pen, layout.place(kiln.place_in(space) else continue))
    }
  }

  for opening in Opening.all {
    if loading.gap(opening) == :shut { add_box(pen, layout.hole(opening)) }
  }

  // By this rule, each shape is a hole in the first.
  pen.clip(:evenodd)
  draw()
  pen.restore()
}

fn add_box(pen: Pen, box: Rect) { pen.rect(box.x, box.y, box.width, box.height) }

// `colors` has the color of each space's back wall.
pub fn draw_rooms(pen: Pen, colors: [Color]) {
  pen.begin_path()
  add_firebox(pen, 0.0)
  pen.rect(firebox.x - 20.0, firebox.bottom() - 46.0, 22, 36)
  pen.fill_style = colors[kiln.firebox].css()
  pen.fill()

  flue = pen.create_linear_gradient(0, chimney.bottom(), 0, chimney.y)
  flue.add_color_stop(0, colors[kiln.chimney].css())
  flue.add_color_stop(1, colors[kiln.chimney].mixed(hex(0x17110f), 0.7).css())
  pen.fill_style = flue
  pen.fill_rect(chimney.x, chimney.y - 4.0, chimney.width, chimney.height + 4.0)

  for chamber in Chamber.all { draw_room(pen, chamber, colors) }
}

fn draw_room(pen: Pen, chamber: Chamber, colors: [Color]) {
  pen.save()
  pen.begin_path()
  add_vault(pen, chamber, 0.0, 0.0, 0.0)
  pen.clip()
  for strip in 0..kiln.rows * strips_per_row { draw_strip(pen, chamber, strip, colors) }
  pen.restore()
}

// A gradient runs only one way, so a wall is painted in strips that blend each row into the next.
fn draw_strip(pen: Pen, chamber: Chamber, strip: Int, colors: [Color]) {
  room = layout.room(chamber)
  level = (F64(strip) + 0.5) / F64(strips_per_row) - 0.5
  row = level.floor().to_int_clamped(0, kiln.rows - 2)
  band = pen.create_linear_gradient(room.x, 0, room.right(), 0)
  for column in 0..kiln.columns {
    below = colors[kiln.space_at(chamber, row, column)]
    above = colors[kiln.space_at(chamber, row + 1, column)]
    along = (layout.cell(chamber, row, column).center().x - room.x) / room.width
    band.add_color_stop(along, below.mixed(above, level - F64(row)).css())
  }

  tall = layout.row_height / F64(strips_per_row)
  pen.fill_style = band
  pen.fill_rect(room.x, room.bottom() - F64(strip + 1) * tall - 1.0, room.width, tall + 1.0)
}

// Each place has its own board, with a gap beside it that a little flame can slip through.
pub fn draw_shelves(pen: Pen, color: Str) {
  for place in 0..kiln.place_count {
    box = layout.place(place)
    fill_box(
      pen,
      Rect { x: box.x + 1.5, y: box.bottom() - 4.0, width: box.width - 3.0, height: 4.0 },
      color,
    )
  }
}

pub fn draw_opening(pen: Pen, opening: Opening, gap: Gap, inside: Color, hour: F64) {
  hole = layout.hole(opening)
  lining = if opening.is_vent() {
    Rect { ..hole, x: hole.x - 4.0, width: hole.width + 8.0 }
  } else {
    Rect { ..hole, y: hole.y - 4.0, height: hole.height + 8.0 }
  }

  fill_box(pen, lining, lit(0x3a2820, hour).css())
  fill_box(pen, hole, inside.css())
  if gap == :open { return }

  share = if gap == :half { 0.5 } else { 1.0 }
  plug = if opening.is_vent() {
    Rect { ..hole, width: hole.width * share }
  } else {
    Rect { ..hole, height: hole.height * share }
  }

  draw_firebrick(pen, plug)
}

// Firebrick is pale, so that whatever blocks the flame stands out from the walls.
pub fn draw_firebrick(pen: Pen, box: Rect) {
  fill_box(pen, box, "#7d6f5c")
  courses = max(1.0, (box.height / 13.0).round())
  tall = box.height / courses
  for course in 0..courses.to_int_clamped(1, 9) {
    face = Rect {
      x: box.x + 1.0,
      y: box.y + F64(course) * tall + 1.0,
      width: box.width - 2.0,
      height: tall - 1.6,
    }

    fill_box(pen, face, if course % 2 == 0 { "#d9cbad" } else { "#c9b999" })
  }
}
