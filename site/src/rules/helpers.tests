import ./kiln { Opening, Place }
import ./loading { Gap, Item, Loading }
import ./night { Night }
import ./notation { scheduled }
import ./plan { Plan, first_plan }
import ./wood { Hour, Schedule }

// A change that a potter could make, from which tests build kilns of every kind.
pub type Change = put(Place, Item) | set(Opening, Gap)

pub fn loaded(changes: [Change]) -> Loading {
  var loading = Loading {}
  for change in changes {
    match change {
      :put(place, item) => loading.put(place, item)
      :set(opening, gap) => loading.set_gap(opening, gap)
    }
  }

  loading
}

// A kiln with something chosen for every place and opening, which a few changes seldom give.
pub data Crowd { items: [Item; 60], gaps: [Gap; 11] }

pub fn Crowd.loading(self) -> Loading {
  Loading { items: @items.map(item => item), gaps: @gaps.map(gap => gap) }
}

// Orders for Hana alone, who builds the fire slowly and keeps it up until dawn.
pub const steady_firebox = "2 3 5 8 11 12 12 12 12 12 12 12"

// A night in which the openings never change.
pub fn fired_steadily(loading: Loading, orders: Schedule) -> Night {
  Night.fire(Plan.steady(loading, orders))
}

// Shuts both of the firebox's flues, so that no pot is chilled when the stoking ends.
pub fn clammed_up(take plan: Plan, from: Hour) -> Plan {
  for flue in [Opening.firebox_high, Opening.firebox_low] { plan.dampers.set(from, flue, :shut) }
  plan
}

// The first plan as it was before an opening could change, with its flues open all night.
pub const old_first_plan = Plan {
  items: first_plan.items,
  orders: scheduled("""
    2 4 6 9 11 12 12 10 5 2 0 0
    0 0 0 0  0  0  1  2 6 4 0 0
    0 0 0 0  0  2  3  5 7 8 4 0
    0 0 0 0  0  0  0  3 4 5 7 2
    """),
}
