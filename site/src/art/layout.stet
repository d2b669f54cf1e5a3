// Where each part of the kiln is in the picture, which is a section through the hill.
import ../rules/kiln { Chamber, Column, Opening, Place, Row, Space, shelf_count }

pub const width = 1280.0
pub const height = 540.0

pub const row_height = 54.0
pub const place_width = 48.0
pub const trench_width = 36.0
pub const wall = 26.0
pub const arch_rise = 54.0

pub data Point { x: F64, y: F64 }
pub Point is vector

pub data Rect { x: F64, y: F64, width: F64, height: F64 }

pub fn Rect.right(self) -> F64 { @x + @width }
pub fn Rect.bottom(self) -> F64 { @y + @height }
pub fn Rect.center(self) -> Point { Point { x: @x + @width / 2.0, y: @y + @height / 2.0 } }

pub const firebox = Rect { x: 112.0, y: 318.0, width: 98.0, height: 166.0 }
pub const chimney = Rect { x: 1142.0, y: 58.0, width: 40.0, height: 264.0 }

// A chamber's inside, from its floor up to where the arch begins.
pub fn room(chamber: Chamber) -> Rect {
  step = F64(Int(chamber))
  inside = trench_width + F64(kiln.shelf_length) * place_width
  Rect {
    x: firebox.right() + wall + step * (inside + wall),
    y: firebox.bottom() - (F64(shelf_count) + step) * row_height,
    width: inside,
    height: F64(shelf_count) * row_height,
  }
}

// A cell in the crown is only as tall as the arch is above it.
pub fn cell(chamber: Chamber, row: Row, column: Column) -> Rect {
  inside = room(chamber)
  x = if column == 0 { inside.x } else { inside.x + trench_width + F64(column - 1) * place_width }
  across = if column == 0 { trench_width } else { place_width }
  if row < shelf_count {
    y = inside.bottom() - F64(row + 1) * row_height
    return Rect { x, y, width: across, height: row_height }
  }

  off_center = (x + across / 2.0 - inside.center().x) / (inside.width / 2.0)
  headroom = arch_rise * (1.0 - off_center * off_center).sqrt()
  Rect { x, y: inside.y - headroom, width: across, height: headroom }
}

pub fn place(at: Place) -> Rect {
  found = kiln.place_cell(at)
  cell(found.chamber, found.row, found.column)
}

pub fn center_of(space: Space) -> Point {
  if kiln.cell_of(space) is some(found) {
    return cell(found.chamber, found.row, found.column).center()
  }

  if space == kiln.firebox {
    return Point { x: firebox.center().x, y: firebox.bottom() - 44.0 }
  }

  if space == kiln.chimney { return Point { x: chimney.center().x, y: chimney.y + 110.0 } }
  chamber = Chamber.all[space - kiln.above_roof(:low)]
  center_of(kiln.space_at(chamber, shelf_count, 3)) - Point { x: 0.0, y: 90.0 }
}

// The hole that an opening makes in a wall or a roof.
pub fn hole(opening: Opening) -> Rect {
  if opening.is_vent() {
    below = center_of(opening.from)
    crown = room(cell_at(opening.from).chamber).y - arch_rise
    return Rect { x: below.x - 13.0, y: crown - 24.0, width: 26.0, height: 26.0 }
  }

  is_from_firebox = opening.from == kiln.firebox
  beside = cell_at(if is_from_firebox { opening.to } else { opening.from })
  inside = room(beside.chamber)
  Rect {
    x: if is_from_firebox { inside.x - wall } else { inside.right() },
    y: cell(beside.chamber, beside.row, beside.column).center().y - 18.0,
    width: wall,
    height: 36.0,
  }
}

fn cell_at(space: Space) -> kiln.Cell { kiln.cell_of(space) else panic("this end is in a chamber") }

test "each flue is level with the cells at both of its ends" {
  for opening in Opening.all.filter(opening => not opening.is_vent()) {
    for space in [opening.from, opening.to] {
      if kiln.cell_of(space) is not none { expect center_of(space).y == hole(opening).center().y }
    }
  }
}
