import ./kiln { Chamber, Opening, Place }
import ./loading { Gap, Item, Loading }
import ./night { Night }
import ./notation { scheduled, stacked }
import ./plan { Plan, first_plan }
import ./wood { Hour, Schedule }

// One thing that's done to a kiln, from which tests build loadings of every kind.
pub type Tweak = put(Place, Item) | set(Opening, Gap)

pub fn loaded(tweaks: [Tweak], from: Loading = Loading {}) -> Loading {
  var loading = copy from
  for tweak in tweaks {
    match tweak {
      :put(place, item) => loading.items[place] = item
      :set(opening, gap) => loading.gaps[Int(opening)] = gap
    }
  }

  loading
}

// These shelves, with the flues open and the vents shut.
pub fn shelved(shelves: Str) -> Loading { Loading { items: stacked(shelves) } }

// A wall between two chambers: its flues, the vent just below it, and the chamber beyond it.
pub table Wall | high: Opening | low: Opening | vent: Opening | beyond: Chamber {
  lower        | :low_high     | :low_low     | :low_vent     | :middle
  upper        | :middle_high  | :middle_low  | :middle_vent  | :top
}

// Shuts both flues, and opens the vent so that the chambers below still draw.
pub fn Wall.shut(self) -> List<Tweak> {
  [:set(@high, :shut), :set(@low, :shut), :set(@vent, :open)]
}

pub const low_chamber_alone = loaded(Wall.lower.shut())
pub const all_shut = Loading { gaps: List.filled(Opening.all.size, :shut) }

// A kiln with something chosen for every place and opening, which a few tweaks seldom give.
pub data Crowd { items: [Item; 60], gaps: [Gap; 11] }

pub fn Crowd.loading(self) -> Loading {
  Loading { items: @items.map(item => item), gaps: @gaps.map(gap => gap) }
}

// Orders for Hana alone, who builds the fire slowly and keeps it up until dawn.
pub const steady_firebox = "2 3 5 8 11 12 12 12 12 12 12 12"

// A night in which the openings never change.
pub fn fired_steadily(loading: Loading, orders: Schedule) -> Night {
  Night.fire(Plan.steady(loading, orders))
}

// Shuts both of the firebox's flues, so that no pot is chilled when the stoking ends.
pub fn clammed_up(take plan: Plan, from: Hour) -> Plan {
  for flue in [Opening.firebox_high, Opening.firebox_low] { plan.dampers.set(from, flue, :shut) }
  plan
}

// Sets every opening as a loading has it, for just these hours.
pub fn with_openings(take plan: Plan, loading: Loading, hours: [Hour]) -> Plan {
  for hour in hours { plan.dampers.hours[hour] = loading.gaps }
  plan
}

// Two chambers of bowls catch the ash before it reaches the temple's cups.
pub const for_the_temple = clammed_up(
  Plan {
    items: stacked("{"Bs ".repeat(10)}Cs Cs Cs Cs Cs\n".repeat(4).trim()),
    orders: scheduled("3 6 9 10 10\n0\n0 1 2 3 3\n0 1 2 4 4"),
  },
  5,
)

// The first plan as it was before an opening could change, with its flues open all night.
pub const old_first_plan = Plan {
  items: first_plan.items,
  orders: scheduled("""
    2 4 6 9 11 12 12 10 5 2 0 0
    0 0 0 0  0  0  1  2 6 4 0 0
    0 0 0 0  0  2  3  5 7 8 4 0
    0 0 0 0  0  0  0  3 4 5 7 2
    """),
}
