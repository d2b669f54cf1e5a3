// What a stoker's thermometer reads through the night.
import ./heat { Spots }
import ./kiln { Chamber, Place, place_count }
import ./night { Night, Reading, dawn }
import ./wood { Stoker }

// In a chamber it reads the shelves' average, leaving out the firebricks, which take no heat. If
// they fill every place, it reads the crown.
pub fn readings(night: Night, stoker: Stoker) -> List<Int> {
  claim result.size == dawn + 1

  // It's never cooler or hotter than every place in the chamber that could hold a pot.
  claim if stoker.chamber is some(room) and any place: Place { is_shelf(night, room, place) } {
    every at: Reading, low: Int, high: Int {
      if every place: Place {
        if is_shelf(night, room, place) {
          low <= night.history[at][kiln.place_space(place)].degrees() <= high
        }
      } {
        low <= result[at] <= high
      }
    }
  }

  chamber = stoker.chamber else return night.exposure_in(kiln.firebox).degrees
  places: List<Place> = List.filled_by(place_count, place => place)
  shelves = places.filter(
    place => chamber.holds(kiln.place_space(place)) and night.plan.items[place] != :brick
  )
  if shelves.is_empty() {
    return night.exposure_in(kiln.space_at(chamber, kiln.shelf_count, 3)).degrees
  }

  night.history.map(spots => average_degrees(spots, shelves))
}

fn average_degrees(spots: Spots, places: [Place]) -> Int {
  require places.size > 0
  claim every low: Int, high: Int {
    if every place in places { low <= spots[kiln.place_space(place)].degrees() <= high } {
      low <= result <= high
    }
  }

  places.sum(place => spots[kiln.place_space(place)].degrees()) / places.size
}

spec fn is_shelf(night: Night, chamber: Chamber, place: Place) -> Bool {
  chamber.holds(kiln.place_space(place)) and night.plan.items[place] != :brick
}
