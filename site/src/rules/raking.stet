// The ash that a stoker throws over a chamber's pots by raking the embers.
import ./draught { Draught, Draughts }
import ./kiln { Chamber, Space, space_count }
import ./loading {
  are_bricked_apart, is_bricked_off, is_clear_between, joined_spaces_are_clear, joins,
}
import ./plan { Plan }
import ./wood { Hour, Schedule, Stoker, night_hours }

pub const grams_per_log = 1

// Some grams of ash for each space.
pub type Grams = List<Int> where it.size == space_count

// A pot is due a gram for each log that its own chamber's stoker gets in an hour, if that stoker
// rakes, the hearth has a draught, and an open way leads from it to the pot without leaving the
// chamber. Nothing else is due any.
pub spec fn grams_due(
  space: Space,
  hour: Hour,
  plan: Plan,
  draught: Draught,
  filled: Schedule,
) -> Int {
  chamber = kiln.cell_of(space)?.chamber else return 0
  stoker: Stoker = match chamber {
    :low => :low
    :middle => :middle
    :top => :top
  }

  is_due = plan.is_raked(chamber)
    and plan.loading_in(hour).item_in(space) is :pot(_)
    and draught.reaches(stoker)
    and not are_bricked_apart(plan.loading_in(hour), kiln.space_at(chamber, 0, 0), space)
  if is_due { filled.get(hour, stoker) } else { 0 }
}

// Take any places on the shelves that have only firebricks and brickwork round them. No raked ash
// is due there, however the flues are set.
pub proof fn bricked_in_pots_are_due_nothing(
  pocket: Set<Space>,
  space: Space,
  hour: Hour,
  plan: Plan,
  draught: Draught,
  filled: Schedule,
) {
  require pocket.has(space) and every inside: Space, beside: Space {
    if pocket.has(inside) {
      kiln.place_in(inside) is not none
        and if kiln.are_neighbors(beside, inside) {
          pocket.has(beside) or plan.loading_in(hour).item_in(beside) == :brick
        }
    }
  }

  claim grams_due(space, hour, plan, draught, filled) == 0

  prove every from: Space, to: Space {
    if joins(plan.loading_in(hour), from, to) { is_clear_between(plan.loading_in(hour), from, to) }
  } by {
    joined_spaces_are_clear(plan.loading_in(hour), from, to)
  }

  prove is_bricked_off(pocket, plan.loading_in(hour))
}

// Whether the totals start from nothing, and each hour adds just what's due.
pub spec fn add_up(totals: [Grams], plan: Plan, draughts: Draughts, filled: Schedule) -> Bool {
  0 < totals.size <= night_hours + 1 and every space: Space {
    totals[0][space] == 0 and every hour in 0..totals.size - 1 {
      totals[hour + 1][space]
        == totals[hour][space] + grams_due(space, hour, plan, draughts[hour], filled)
    }
  }
}

// What has been raked by dusk, and then by the end of each hour.
pub fn running_totals(plan: Plan, draughts: Draughts, filled: Schedule) -> List<Grams> {
  claim result.size == night_hours + 1 and add_up(result, plan, draughts, filled)
  claim every grams in result {
    every space: Space { grams[space] >= 0 }
  }

  var totals: List<Grams> = [List.filled(space_count, 0)]
  for hour in 0..night_hours {
    fallen = raked_in(hour, plan, draughts[hour], filled)
    totals.push(List.filled_by(space_count, space => totals[hour][space] + fallen[space]))
  }

  totals
}

fn raked_in(hour: Hour, plan: Plan, draught: Draught, filled: Schedule) -> Grams {
  claim every space: Space {
    result[space] == grams_due(space, hour, plan, draught, filled)
  }

  loading = plan.loading_in(hour)
  var grams: Grams = List.filled(space_count, 0)
  for done, stoker in Stoker.all {
    // The firebox's stoker comes first, so a chamber's turn is one more than its number.
    invariant every space: Space {
      grams[space]
        == if kiln.cell_of(space) is some(cell) and Int(cell.chamber) + 1 < done {
          grams_due(space, hour, plan, draught, filled)
        } else {
          0
        }
    }

    chamber = stoker.chamber else continue
    logs = filled.get(hour, stoker)
    if not plan.is_raked(chamber) or logs == 0 or not draught.reaches(stoker) { continue }

    // No ash crosses a blocked passage, so a pot that's bricked in gets none.
    hearth = kiln.space_at(chamber, 0, 0)
    open = loading.open_within_chamber(hearth)
    grams = List.filled_by(space_count, space => {
      is_due = chamber.holds(space) and open.has(space) and loading.item_in(space) is :pot(_)
      if is_due { grams_per_log * logs } else { grams[space] }
    })
  }

  grams
}
