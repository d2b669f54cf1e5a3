// How the page puts things into words.
import ./rules/kiln { Place }
import ./rules/loading { Item }

pub fn degrees(count: Int) -> Text { "{count.with_commas()} °C" }

// Shelves are counted from the floor, and places from the fire.
pub fn address(place: Place) -> Text {
  cell = kiln.place_cell(place)
  "{cell.chamber.label}, shelf {cell.row + 1}, place {cell.column}"
}

pub fn item(thing: Item) -> Text {
  match thing {
    :nothing => "empty"
    :brick => "Firebrick"
    :pot(pot) => pot.title()
  }
}

expect address(0) == "Low chamber, shelf 1, place 1"
expect address(33) == "Middle chamber, shelf 3, place 4"
expect address(59) == "Top chamber, shelf 4, place 5"
