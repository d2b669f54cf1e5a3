// The proofs take the kiln's numbering and its passages as they find them. There are few enough to
// try them all.

test "every cell has a space of its own, and the five other spaces are no cell" {
  for chamber in Chamber.all {
    for row in 0..5 {
      for column in 0..6 {
        expect cell_of(space_at(chamber, row, column)) == Cell { chamber, row, column }
      }
    }
  }

  others = [firebox, chimney, above_roof(:low), above_roof(:middle), above_roof(:top)]
  expect others == [90, 91, 92, 93, 94] and space_count == 95
  expect others.all(space => cell_of(space) is none and place_in(space) is none)
  expect List.filled_by(space_count, space => is_outdoors(space)).count(it => it) == 4
}

test "the places are the cells that aren't in a trench or a crown, counted from the fire" {
  var place = 0
  for chamber in Chamber.all {
    for row in 0..5 {
      for column in 0..6 {
        space = space_at(chamber, row, column)
        if row == 4 or column == 0 {
          expect place_in(space) is none
          continue
        }

        expect place_in(space) == place and place_space(place) == space
        expect place_cell(place) == Cell { chamber, row, column }
        place += 1
      }
    }
  }

  expect place == place_count
}

test "one passage joins each pair of neighbors and each opening's ends, and no other pair" {
  for a in 0..space_count {
    for b in a..space_count {
      found = passages.filter(passage => [passage.from, passage.to].sorted() == [a, b])
      opening = Opening.all.first_where(opening => [opening.from, opening.to].sorted() == [a, b])
      is_beside = b == a + 1 and b < 90 and b % 6 != 0
      is_above = b == a + 6 and b < 90 and b % 30 >= 6
      expect are_neighbors(a, b) == (is_beside or is_above)
      expect found.size == if is_beside or is_above or opening is not none { 1 } else { 0 }
      expect found.all(passage => passage.opening == opening and passage.width > 0)
    }
  }
}

fn described(space: Space) -> Text {
  if cell_of(space) is some(cell) { return "{cell.chamber.name} {cell.row} {cell.column}" }
  if space == firebox { return "firebox" }
  if space == chimney { return "chimney" }
  "above {Chamber.all.filter(chamber => above_roof(chamber) == space)[0].name}"
}

test "each opening is where its label says" {
  expect Opening.all.map(
    opening => "{opening.label()}: {described(opening.from)} to {described(opening.to)}"
  )
    == [
      "Firebox, high flue: firebox to low 2 0",
      "Firebox, low flue: firebox to low 0 0",
      "Low chamber, roof vent: low 4 3 to above low",
      "Low chamber, high flue: low 3 5 to middle 2 0",
      "Low chamber, low flue: low 1 5 to middle 0 0",
      "Middle chamber, roof vent: middle 4 3 to above middle",
      "Middle chamber, high flue: middle 3 5 to top 2 0",
      "Middle chamber, low flue: middle 1 5 to top 0 0",
      "Top chamber, roof vent: top 4 3 to above top",
      "Top chamber, high flue: top 3 5 to chimney",
      "Top chamber, low flue: top 1 5 to chimney",
    ]
}
