// All that the potter decides before the fire is lit.
import json { Json }
import ./dampers { Dampers }
import ./kiln { Chamber, Opening, Place, place_count }
import ./loading { Gap, Item, Loading }
import ./notation { scheduled, stacked }
import ./wood { Hour, Logs, Schedule, Stoker, night_hours }

pub data Plan {
  items: List<Item> = Loading {}.items,
  dampers: Dampers = Dampers {},
  orders: Schedule = Schedule {},
  // Whether each chamber's stoker rakes the embers. The firebox has no pots to rake for.
  raking: [Bool; 3] = [false; 3],
} where items.size == place_count

pub Plan is Json {
  is_saved = true
  version = 2
  fn upgrade(take old: PlanV1) -> Plan { Plan.steady(old.loading, old.orders) }
}

// A plan as it was saved while an opening had one setting for the whole night.
data PlanV1 { loading: Loading = Loading {}, orders: Schedule = Schedule {} }
pub PlanV1 is Json

// A plan whose openings never change.
pub fn Plan.steady(loading: Loading, orders: Schedule) -> Plan {
  claim every hour: Hour { result.loading_in(hour) == loading }
  claim result.orders == orders
  claim every chamber: Chamber { not result.is_raked(chamber) }

  Plan {
    items: loading.items,
    dampers: Dampers { hours: List.filled(night_hours, copy loading.gaps) },
    orders,
  }
}

pub fn Plan.loading_in(self, hour: Hour) -> Loading {
  claim result.items == @items
  claim every opening: Opening { result.gap(opening) == @dampers.get(hour, opening) }

  Loading { items: @items, gaps: @dampers.hours[hour] }
}

pub fn Plan.pot_count(self) -> Int { @items.count(item => item is :pot(_)) }

pub fn Plan.is_raked(self, chamber: Chamber) -> Bool { @raking[Int(chamber)] }

pub type Change =
  | put(Place, Item)
  | set_gap(Hour, Opening, Gap)
  | order(Hour, Stoker, Logs)
  | set_raking(Chamber, Bool)
  | empty_shelves
  | clear_orders
  | start_over

pub fn Plan.apply(edit self, change: Change) {
  // A change does what it says, and leaves the rest of the potter's work alone.
  claim every place: Place {
    @items[place] == match change {
      :put(chosen, item) if chosen == place => item
      :empty_shelves => Item.nothing
      :start_over => first_plan.items[place]
      else => (old @items)[place]
    }
  }

  claim every hour: Hour, opening: Opening {
    @dampers.get(hour, opening) == match change {
      :set_gap(from, chosen, gap)
        if chosen == opening and (old @dampers).is_held(opening, from, hour) => gap
      :start_over => first_plan.dampers.get(hour, opening)
      else => (old @dampers).get(hour, opening)
    }
  }

  claim every hour: Hour, opening: Opening {
    @dampers.changes_at(hour, opening) == match change {
      :set_gap(from, chosen, gap) if chosen == opening and from == hour =>
        hour > 0 and gap != (old @dampers).get(hour - 1, opening)
      :start_over => first_plan.dampers.changes_at(hour, opening)
      else => (old @dampers).changes_at(hour, opening)
    }
  }

  claim every hour: Hour, stoker: Stoker {
    @orders.get(hour, stoker) == match change {
      :order(when, who, logs) if when == hour and who == stoker => logs
      :clear_orders => 0
      :start_over => first_plan.orders.get(hour, stoker)
      else => (old @orders).get(hour, stoker)
    }
  }

  claim every chamber: Chamber {
    @is_raked(chamber) == match change {
      :set_raking(chosen, is_on) if chosen == chamber => is_on
      :clear_orders | :start_over => false
      else => old @is_raked(chamber)
    }
  }

  match change {
    :put(place, item) => @items[place] = item
    :set_gap(from, opening, gap) => @dampers.set(from, opening, gap)
    :order(hour, stoker, logs) => @orders.set(hour, stoker, logs)
    :set_raking(chamber, is_on) => @raking[Int(chamber)] = is_on
    :clear_orders => {
      @orders = Schedule {}
      @raking.fill(false)
    }
    :empty_shelves => @items = Loading {}.items
    :start_over => self = first_plan
  }
}

// Trying a setting costs nothing. Whatever is tried, the next setting in that hour gives the night
// that it would have given by itself, and setting it back leaves every hour as it was.
pub proof fn a_setting_can_be_taken_back(
  plan: Plan,
  from: Hour,
  opening: Opening,
  tried: Gap,
  next: Gap,
) {
  spec after = with_setting(with_setting(plan, from, opening, tried), from, opening, next).dampers
  claim every hour: Hour, other: Opening {
    after.get(hour, other) == with_setting(plan, from, opening, next).dampers.get(hour, other)
  }

  claim if next == plan.dampers.get(from, opening) {
    every hour: Hour, other: Opening { after.get(hour, other) == plan.dampers.get(hour, other) }
  }
}

pub spec fn with_setting(plan: Plan, from: Hour, opening: Opening, gap: Gap) -> Plan {
  var changed = plan
  changed.apply(:set_gap(from, opening, gap))
  changed
}

const first_shelves = """
  Cs Cl Bs Co Ca   Cc Cs Bl Co Ca   Bl Cs Co .. Ca
  Jx Tc Bc Bs Bl   Tx Bc Cs Cl Bo   Tc Bs Cl Co Bo
  Tx Cc .. Cs Bo   Js Jl Jo Ts Bl   Bx Cc .. Bo Ca
  Bc Ts Jl Bo Ba   Jx .. Bs Bo Ta   Jl Bl Ta .. Ba
  """

const first_orders = """
  2 4 6 9 11 12 12 10 5 2 0 0
  0 0 0 0  0  0  1  2 6 4 0 0
  0 0 0 0  0  2  3  5 7 8 0 0
  0 0 0 0  0  0  0  3 4 5 0 0
  """

// The firebox is narrowed for the last hour of stoking, and then clammed up.
fn first_dampers() -> Dampers {
  var dampers = Dampers {}
  for flue in [Opening.firebox_high, Opening.firebox_low] {
    dampers.set(9, flue, :half)
    dampers.set(10, flue, :shut)
  }

  dampers
}

// An apprentice's work, which fires well enough to be worth seeing and leaves room to do better.
pub const first_plan = Plan {
  items: stacked(first_shelves),
  dampers: first_dampers(),
  orders: scheduled(first_orders),
}
