// The ash that a stoker throws over a chamber's pots by raking the embers.
import ./draught { Draught, Draughts }
import ./kiln { space_count }
import ./plan { Plan }
import ./wood { Hour, Schedule, Stoker, night_hours }

pub const grams_per_log = 1

// Some grams of ash for each space.
pub type Grams = List<Int> where it.size == space_count

// What has been raked by dusk, and then by the end of each hour.
pub fn running_totals(plan: Plan, draughts: Draughts, filled: Schedule) -> List<Grams> {
  var totals: List<Grams> = [List.filled(space_count, 0)]
  for hour in 0..night_hours {
    fallen = raked_in(hour, plan, draughts[hour], filled)
    totals.push(List.filled_by(space_count, space => totals[hour][space] + fallen[space]))
  }

  totals
}

fn raked_in(hour: Hour, plan: Plan, draught: Draught, filled: Schedule) -> Grams {
  loading = plan.loading_in(hour)
  var grams: Grams = List.filled(space_count, 0)
  for stoker in Stoker.all {
    chamber = stoker.chamber else continue
    logs = filled.get(hour, stoker)
    if not plan.is_raked(chamber) or logs == 0 or not draught.reaches(stoker) { continue }

    // No ash crosses a blocked passage, so a pot that's bricked in gets none.
    for space in loading.open_to(kiln.space_at(chamber, 0, 0)) {
      if chamber.holds(space) and loading.item_in(space) is :pot(_) {
        grams[space] = grams_per_log * logs
      }
    }
  }

  grams
}
