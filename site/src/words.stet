// How the page puts things into words.
import ./rules/kiln { Place }
import ./rules/loading { Item }

pub fn degrees(count: Int) -> Text { "{count.with_commas()} °C" }

// The time on the clock, this many hours after dusk.
pub fn hour(since_dusk: Int) -> Text {
  if since_dusk == 6 { return "midnight" }
  if since_dusk < 6 { "{since_dusk + 6} pm" } else { "{since_dusk - 6} am" }
}

pub fn order(ordered: Int, filled: Int) -> Text {
  logs = ordered.with_noun("log", "logs")
  if filled < ordered { "{logs}, {ordered - filled} unfilled" } else { logs }
}

// Shelves are counted from the floor, and places from the fire.
pub fn address(place: Place) -> Text {
  cell = kiln.place_cell(place)
  "{cell.chamber.label}, shelf {cell.row + 1}, place {cell.column}"
}

pub fn item(thing: Item) -> Text {
  match thing {
    :nothing => "empty"
    :brick => "Firebrick"
    :pot(pot) => pot.title()
  }
}

expect [0, 5, 6, 7, 12].map(hour) == ["6 pm", "11 pm", "midnight", "1 am", "6 am"]
expect address(0) == "Low chamber, shelf 1, place 1"
expect address(33) == "Middle chamber, shelf 3, place 4"
expect address(59) == "Top chamber, shelf 4, place 5"
