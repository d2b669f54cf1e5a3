// How the page puts things into words.
import ./rules/dampers { Dampers }
import ./rules/finish { chilled_from, half_hour, hurried_from, soak_needed }
import ./rules/kiln { Opening, Place }
import ./rules/loading { Item }
import ./rules/night { Night, Piece, Reading, readings_per_hour }
import ./rules/wood { night_hours }

pub fn degrees(count: Int) -> Text { "{count.with_commas()} °C" }

// The time on the clock, this many hours after dusk.
pub fn hour(since_dusk: Int) -> Text {
  if since_dusk == 6 { return "midnight" }
  if since_dusk < 6 { "{since_dusk + 6} pm" } else { "{since_dusk - 6} am" }
}

pub fn on_the_dial(since_dusk: Int) -> Int { (since_dusk + 5) % 12 + 1 }

pub fn clock(reading: Reading) -> Text {
  since_dusk = reading / readings_per_hour
  minutes = reading % readings_per_hour * 60 / readings_per_hour
  "{on_the_dial(since_dusk)}:{minutes.zero_pad(2)} {if since_dusk < 6 { "pm" } else { "am" }}"
}

pub fn order(ordered: Int, filled: Int) -> Text {
  logs = ordered.with_noun("log", "logs")
  if filled < ordered { "{logs}, {ordered - filled} unfilled" } else { logs }
}

pub fn one_of(names: [Str]) -> Text {
  if names.size <= 2 { return names.join(" or ") }
  "{names[..names.size - 1].join(", ")} or {names[names.size - 1]}"
}

// An opening's whole night, as in "open until 3 am, half until 4 am, then shut", and then any
// changes that make no difference for now.
pub fn night_of(dampers: Dampers, opening: Opening) -> Text {
  var said = "", matched = ""
  for at in 1..night_hours {
    before = dampers.get(at - 1, opening)
    if dampers.get(at, opening) != before { said.add("{before.name} until {hour(at)}, ") }
    if dampers.is_matched(at, opening) {
      matched.add(". The change to {before.name} at {hour(at)} is matched for now")
    }
  }

  last = dampers.get(night_hours - 1, opening).name
  if said.is_empty() { "{last} all night{matched}" } else { "{said}then {last}{matched}" }
}

// Shelves are counted from the floor, and places from the fire.
pub fn address(place: Place) -> Text {
  cell = kiln.place_cell(place)
  "{cell.chamber.label}, shelf {cell.row + 1}, place {cell.column}"
}

pub fn item(thing: Item) -> Text {
  match thing {
    :nothing => "empty"
    :brick => "Firebrick"
    :pot(pot) => pot.title()
  }
}

pub fn found_at(night: Night, place: Place) -> Text {
  piece = night.piece_at(place) else return item(night.plan.items[place])
  "{piece.pot.title()}, {piece.finish.surface.name}"
}

// Why a piece came out as it did, and what to try next time.
pub fn verdict(piece: Piece) -> Text {
  (shape, glaze) = (piece.pot.shape, piece.pot.glaze)
  match piece.finish {
    :melted => "It had the heat to melt, and {ash_marks(piece.exposure.ash)}."
    :too_cool => "It needed {soak_needed} minutes at {degrees(glaze.melts_at)} or more. "
      + "Give it more wood, a clearer path or a glaze that melts sooner."
    :short_of_ash => "It was hot enough, but bare clay needs {glaze.ash_needed} g of ash to shine. "
      + "Stand it in the open, nearer a fire."
    :hurried => {
      from = hurried_from(piece.pot, piece.exposure) else panic("a hurried pot has its half hour")
      "It was hurried from {clock(from)} to {clock(from + half_hour)}, while still damp. "
        + "A {shape.name} can gain only {shape.warming_limit} °C in half an hour, "
        + "so build the fire more slowly."
    }
    :too_hot =>
      "It passed {degrees(glaze.cracks_above)}, which is more than {glaze.label.lower_ascii()} "
        + "can stand. Shelter it, or burn less."
    :chilled => {
      from = chilled_from(piece.pot, piece.exposure) else panic("a chilled pot has its half hour")
      "It was chilled from {clock(from)} to {clock(from + half_hour)}, "
        + "when it lost {degrees(piece.exposure.fastest_cooling())}. "
        + "A {shape.name} can lose only {shape.cooling_limit} °C in half an hour, "
        + "so narrow or shut the flues as the fire dies."
    }
  }
}

table ash_marks(grams: Int) -> Str {
  0..=11  => "stayed almost clear of ash"
  12..=28 => "ash has freckled the side that met the flame"
  else    => "so much ash fell on it that it ran"
}

expect [0, 5, 6, 7, 12].map(hour) == ["6 pm", "11 pm", "midnight", "1 am", "6 am"]
expect [1, 71, 72, 144].map(at => clock(at)) == ["6:05 pm", "11:55 pm", "12:00 am", "6:00 am"]
expect one_of(["Mio"]) == "Mio" and one_of(["Hana", "Mio", "Goro"]) == "Hana, Mio or Goro"
expect address(0) == "Low chamber, shelf 1, place 1"
expect address(33) == "Middle chamber, shelf 3, place 4"
expect address(59) == "Top chamber, shelf 4, place 5"
