// How the page puts things into words.
import ./rules/kiln { Place }
import ./rules/loading { Item }
import ./rules/night { Reading, readings_per_hour }

pub fn degrees(count: Int) -> Text { "{count.with_commas()} °C" }

// The time on the clock, this many hours after dusk.
pub fn hour(since_dusk: Int) -> Text {
  if since_dusk == 6 { return "midnight" }
  if since_dusk < 6 { "{since_dusk + 6} pm" } else { "{since_dusk - 6} am" }
}

pub fn clock(reading: Reading) -> Text {
  since_dusk = reading / readings_per_hour
  minutes = reading % readings_per_hour * 60 / readings_per_hour
  "{(since_dusk + 5) % 12 + 1}:{minutes.zero_pad(2)} {if since_dusk < 6 { "pm" } else { "am" }}"
}

pub fn order(ordered: Int, filled: Int) -> Text {
  logs = ordered.with_noun("log", "logs")
  if filled < ordered { "{logs}, {ordered - filled} unfilled" } else { logs }
}

// Shelves are counted from the floor, and places from the fire.
pub fn address(place: Place) -> Text {
  cell = kiln.place_cell(place)
  "{cell.chamber.label}, shelf {cell.row + 1}, place {cell.column}"
}

pub fn item(thing: Item) -> Text {
  match thing {
    :nothing => "empty"
    :brick => "Firebrick"
    :pot(pot) => pot.title()
  }
}

expect [0, 5, 6, 7, 12].map(hour) == ["6 pm", "11 pm", "midnight", "1 am", "6 am"]
expect [1, 71, 72, 144].map(at => clock(at)) == ["6:05 pm", "11:55 pm", "12:00 am", "6:00 am"]
expect address(0) == "Low chamber, shelf 1, place 1"
expect address(33) == "Middle chamber, shelf 3, place 4"
expect address(59) == "Top chamber, shelf 4, place 5"
