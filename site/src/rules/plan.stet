// All that the potter decides before the fire is lit.
import json { Json }
import ./kiln { Opening, Place }
import ./loading { Gap, Item, Loading }
import ./notation { scheduled, stacked }
import ./wood { Hour, Logs, Schedule, Stoker }

pub data Plan { loading: Loading = Loading {}, orders: Schedule = Schedule {} }
pub Plan is Json

pub type Change =
  | put(Place, Item)
  | set_gap(Opening, Gap)
  | order(Hour, Stoker, Logs)
  | empty_shelves
  | clear_orders
  | start_over

pub fn Plan.apply(edit self, change: Change) {
  // A change does what it says, and leaves the rest of the potter's work alone.
  claim every place: Place {
    @loading.items[place] == match change {
      :put(chosen, item) if chosen == place => item
      :empty_shelves => Item.nothing
      :start_over => first_plan.loading.items[place]
      else => (old @loading).items[place]
    }
  }

  claim every opening: Opening {
    @loading.gap(opening) == match change {
      :set_gap(chosen, gap) if chosen == opening => gap
      :start_over => first_plan.loading.gap(opening)
      else => (old @loading).gap(opening)
    }
  }

  claim every hour: Hour, stoker: Stoker {
    @orders.get(hour, stoker) == match change {
      :order(when, who, logs) if when == hour and who == stoker => logs
      :clear_orders => 0
      :start_over => first_plan.orders.get(hour, stoker)
      else => (old @orders).get(hour, stoker)
    }
  }

  match change {
    :put(place, item) => @loading.put(place, item)
    :set_gap(opening, gap) => @loading.set_gap(opening, gap)
    :order(hour, stoker, logs) => @orders.set(hour, stoker, logs)
    :clear_orders => @orders = Schedule {}
    :empty_shelves => @loading = Loading { gaps: @loading.gaps }
    :start_over => self = first_plan
  }
}

const first_shelves = """
  Cs Cl Bs Co Ca   Cc Cs Bl Co Ca   Bl Cs Co .. Ca
  Jx Tc Bc Bs Bl   Tx Bc Cs Cl Bo   Tc Bs Cl Co Bo
  Tx Cc .. Cs Bo   Js Jl Jo Ts Bl   Bx Cc .. Bo Ca
  Bc Ts Jl Bo Ba   Jx .. Bs Bo Ta   Jl Bl Ta .. Ba
  """

const first_orders = """
  2 4 6 9 11 12 12 10 5 2 0 0
  0 0 0 0  0  0  1  2 6 4 0 0
  0 0 0 0  0  2  3  5 7 8 4 0
  0 0 0 0  0  0  0  3 4 5 7 2
  """

// An apprentice's work, which fires well enough to be worth seeing and leaves room to do better.
pub const first_plan = Plan { loading: stacked(first_shelves), orders: scheduled(first_orders) }
