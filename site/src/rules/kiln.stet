// The kiln as it was built: its spaces, and the passages between them.
//
// Each chamber is a grid of spaces, and stands one row higher than the last.
//
//     row 4    . . . . . .       the crown, under the arch
//     row 3    . o o o o o  ->   the high opening, into the next chamber's row 2
//     row 2    . o o o o o
//     row 1    . o o o o o  ->   the low opening, into its row 0
//     row 0    . o o o o o
//              ^ the trench, where the chamber's own stoker throws wood

pub table Chamber | label: Str {
  low             | "Low chamber"
  middle          | "Middle chamber"
  top             | "Top chamber"
}

pub const shelf_count = 4
pub const shelf_length = 5
pub const rows = shelf_count + 1
pub const columns = shelf_length + 1
pub const cell_count = 3 * rows * columns
pub const place_count = 3 * shelf_count * shelf_length

// The chambers' cells come first, then the firebox, and then the four ways out to the open air.
pub const space_count = cell_count + 5
pub type Space = Int where 0 <= it < space_count

pub const firebox: Space = cell_count
pub const chimney: Space = cell_count + 1

pub fn above_roof(chamber: Chamber) -> Space { chimney + 1 + Int(chamber) }
pub fn is_outdoors(space: Space) -> Bool { space >= chimney }

pub type Row = Int where 0 <= it < rows
pub type Column = Int where 0 <= it < columns
pub data Cell { chamber: Chamber, row: Row, column: Column }

pub fn space_at(chamber: Chamber, row: Row, column: Column) -> Space {
  (Int(chamber) * rows + row) * columns + column
}

pub fn cell_of(space: Space) -> Cell? {
  if space >= cell_count { return none }
  Cell {
    chamber: Chamber.all[space / (rows * columns)],
    row: space / columns % rows,
    column: space % columns,
  }
}

pub fn Chamber.holds(self, space: Space) -> Bool { cell_of(space)?.chamber == self }

pub fn share_chamber(a: Space, b: Space) -> Bool {
  Chamber.all.any(chamber => chamber.holds(a) and chamber.holds(b))
}

// A cell that has a shelf under it, where a pot can stand.
pub type Place = Int where 0 <= it < place_count

pub fn place_cell(place: Place) -> Cell {
  Cell {
    chamber: Chamber.all[place / (shelf_count * shelf_length)],
    row: place / shelf_length % shelf_count,
    column: place % shelf_length + 1,
  }
}

pub fn place_space(place: Place) -> Space {
  claim place_in(result) == place

  cell = place_cell(place)
  space_at(cell.chamber, cell.row, cell.column)
}

pub fn place_in(space: Space) -> Place? {
  cell = try cell_of(space)
  if cell.row == shelf_count or cell.column == 0 { return none }
  (Int(cell.chamber) * shelf_count + cell.row) * shelf_length + cell.column - 1
}

// The holes in the brickwork, which can be narrowed or shut.
pub table Opening | room: Str        | part: Str   | from: Space             | to: Space {
  firebox_high    | "Firebox"        | "High flue" | firebox                 | space_at(:low, 2, 0)
  firebox_low     | "Firebox"        | "Low flue"  | firebox                 | space_at(:low, 0, 0)
  low_vent        | "Low chamber"    | "Roof vent" | space_at(:low, 4, 3)    | above_roof(:low)
  low_high        | "Low chamber"    | "High flue" | space_at(:low, 3, 5)    | space_at(:middle, 2, 0)
  low_low         | "Low chamber"    | "Low flue"  | space_at(:low, 1, 5)    | space_at(:middle, 0, 0)
  middle_vent     | "Middle chamber" | "Roof vent" | space_at(:middle, 4, 3) | above_roof(:middle)
  middle_high     | "Middle chamber" | "High flue" | space_at(:middle, 3, 5) | space_at(:top, 2, 0)
  middle_low      | "Middle chamber" | "Low flue"  | space_at(:middle, 1, 5) | space_at(:top, 0, 0)
  top_vent        | "Top chamber"    | "Roof vent" | space_at(:top, 4, 3)    | above_roof(:top)
  top_high        | "Top chamber"    | "High flue" | space_at(:top, 3, 5)    | chimney
  top_low         | "Top chamber"    | "Low flue"  | space_at(:top, 1, 5)    | chimney
}

pub fn Opening.is_vent(self) -> Bool { @to > chimney }
pub fn Opening.label(self) -> Text { "{@room}, {@part.lower_ascii()}" }

// `width` is how easily air passes while nothing is in the way.
pub data Passage { from: Space, to: Space, width: Int, opening: Opening? = none }

pub const passages: List<Passage> =
  Chamber.all.flat_map(passages_in) + Opening.all.map(passage_through)

// Whether two spaces are in one chamber, and are side by side or one above the other.
pub fn are_neighbors(a: Space, b: Space) -> Bool {
  here = cell_of(a) else return false
  there = cell_of(b) else return false
  here.chamber == there.chamber
    and (here.row - there.row).abs() + (here.column - there.column).abs() == 1
}

// The build works this out, so that proofs can rely on it. A passage is either an opening or a
// step to a neighbor.
pub const passages_fit_the_brickwork: Bool = passages.all(fits_the_brickwork)

pub fn fits_the_brickwork(passage: Passage) -> Bool {
  opening = passage.opening else return are_neighbors(passage.from, passage.to)
  passage.from == opening.from and passage.to == opening.to
}

fn passage_through(opening: Opening) -> Passage {
  Passage {
    from: opening.from,
    to: opening.to,
    width: if opening.is_vent() { 8 } else { 60 },
    opening,
  }
}

// Air runs freely along a shelf and up the trench, but has to squeeze between the shelves' boards.
fn passages_in(chamber: Chamber) -> List<Passage> {
  var found = List<Passage>()
  for row in 0..rows {
    for column in 0..columns {
      from = space_at(chamber, row, column)
      if column + 1 < columns {
        width = if row == shelf_count { 30 } else { 100 }
        found.push(Passage { from, to: space_at(chamber, row, column + 1), width })
      }

      if row + 1 < rows {
        width = if column == 0 { 200 } else if column == shelf_length { 100 } else { 14 }
        found.push(Passage { from, to: space_at(chamber, row + 1, column), width })
      }
    }
  }

  found
}
