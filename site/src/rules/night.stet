// A whole firing, from dusk to dawn. What a Night's claims mean is spelled out in night_specs.stet,
// and night_proofs.stet compares one night with another.
import ./draught { Draught, Draughts, are_drawn_through, draughts_of }
import ./finish { Exposure, Finish, Surface, judge }
import ./heat { Spot, Spots, are_untouched }
import ./kiln { Chamber, Opening, Place, Space, place_count }
import ./loading { Gap, Item, is_walled_off }
import ./plan { Plan, with_setting }
import ./pots { Pot }
import ./raking { Grams }
import ./wood { Hour, Ledger, Schedule, Stoker, Woodpile }

part night_specs, night_proofs

pub const readings_per_hour = 60 / finish.minutes_per_reading
pub const dawn = wood.night_hours * readings_per_hour

// Reading 0 is taken at dusk, before the fire is lit.
pub type Reading = Int where 0 <= it <= dawn

// The hour that the clock shows at a reading. Dawn finds the kiln as the last hour left it.
pub fn hour_at(reading: Reading) -> Hour {
  claim 60 * result <= 5 * reading < 60 * (result + 1) or (reading == dawn and result == 11)

  min(reading / readings_per_hour, wood.night_hours - 1)
}

pub data Piece { place: Place, pot: Pot, exposure: Exposure, finish: Finish }

pub type Night {
  pub readonly plan: Plan,
  pub readonly draughts: Draughts,
  pub readonly ledger: Ledger,
  pub readonly history: List<Spots>,
  pub readonly pieces: List<Piece>,
  // The history's two parts: what the fire did, and what had been raked by the end of each hour.
  unraked: ProofOnly<List<Spots>>,
  raked: ProofOnly<List<Grams>>,
} where history.size == dawn + 1
  claim @ledger == Ledger(@plan.orders)
  claim every hour: Hour {
    identical(@draughts[hour], Draught.of(@plan.loading_in(hour)))
  }
  claim are_drawn_through(@draughts, @plan)
  claim heat_keeps_to_the_draught(@unraked, @plan, @draughts, @ledger.filled)
  claim goes_step_by_step(@unraked, @plan, @draughts, @ledger.filled)
  claim raking.add_up(@raked, @plan, @draughts, @ledger.filled)
  claim is_dusted(@history, @unraked, @raked)
  claim blocked_passages_carry_nothing(@history, @plan, @ledger.filled)
  claim are_judged_in_place(@pieces, @plan.items, @history)
  claim every spots in @history {
    every spot in spots {
      15 <= spot.degrees() <= 1565 and 15 <= spot.flame.degrees() <= 1565 and spot.ash >= 0
    }
  }

pub fn Night.fire(plan: Plan) -> Night {
  claim result.plan == plan and result.ledger.ordered == plan.orders

  draughts = draughts_of(plan)
  ledger = Ledger(plan.orders)
  unraked = burn(plan, draughts, ledger.filled)
  raked = raking.running_totals(plan, draughts, ledger.filled)
  history = dusted(unraked, raked)
  proof shelter_keeps_raked_ash_out(raked, plan, draughts, ledger.filled)

  Night {
    plan,
    draughts,
    ledger,
    history,
    pieces: unload(plan.items, history),
    unraked: proof_only(unraked),
    raked: proof_only(raked),
  }
}

fn burn(plan: Plan, draughts: Draughts, filled: Schedule) -> List<Spots> {
  proved require are_drawn_through(draughts, plan)
  claim result.size == dawn + 1
  claim heat_keeps_to_the_draught(result, plan, draughts, filled)
  claim goes_step_by_step(result, plan, draughts, filled)
  claim blocked_passages_carry_nothing(result, plan, filled)
  claim every spots in result { heat.are_in_range(spots) }

  var spots: Spots = heat.cold_kiln()
  var history: List<Spots> = [spots]
  for hour in 0..wood.night_hours {
    loading = plan.loading_in(hour)
    draught = draughts[hour]
    burning = heat.fires(draught, filled, hour)
    for step in 0..readings_per_hour {
      invariant history.size == 1 + hour * readings_per_hour + step and history.last() == spots

      // The rules hold of the night so far, and each step of the fire keeps them.
      invariant heat_keeps_to_the_draught(history, plan, draughts, filled)
      invariant goes_step_by_step(history, plan, draughts, filled)
      invariant blocked_passages_carry_nothing(history, plan, filled)

      spots = heat.advanced(spots, loading, draught, burning)
      history.push(spots)
    }
  }

  history
}

// The fire doesn't feel ash that has settled, so raked ash is laid over the fire's own readings. An
// hour's worth falls as that hour begins, and the next reading finds it.
fn dusted(unraked: [Spots], raked: [Grams]) -> List<Spots> {
  proved require unraked.size == dawn + 1 and raked.size == wood.night_hours + 1
  claim is_dusted(result, unraked, raked)

  List.filled_by(dawn + 1, at => {
    grams = raked[at.ceil_div(readings_per_hour)]
    List.filled_by(kiln.space_count, space => unraked[at][space].dusted(grams[space]))
  })
}

fn unload(items: [Item], history: [Spots]) -> List<Piece> {
  proved require items.size == place_count and history.size == dawn + 1
  claim are_judged_in_place(result, items, history)

  var pieces = List<Piece>()
  for place in 0..place_count {
    pot = items[place].as_pot() else continue
    exposure = exposure_in(kiln.place_space(place), history)
    pieces.push(Piece { place, pot, exposure, finish: judge(pot, exposure) })
  }

  pieces
}

fn exposure_in(space: Space, history: [Spots]) -> Exposure {
  Exposure {
    degrees: history.map(spots => spots[space].degrees()),
    ash: history[dawn][space].grams_of_ash(),
  }
}

pub fn Night.exposure_in(self, space: Space) -> Exposure { exposure_in(space, @history) }

pub fn Night.piece_at(self, place: Place) -> read Piece? {
  claim (result is none) == (@plan.items[place] is not :pot(_))
  claim if result is some(piece) {
    piece.place == place and is_judged_in_place(piece, @plan.items, @history)
  }

  @pieces.first_where(piece => piece.place == place)
}

// Where the piece stands that a potter would reach for first, which is glossy and rich with ash.
pub fn Night.showpiece(self) -> Place? {
  @pieces.max_by(piece => (piece.finish.surface == :glossy, piece.exposure.ash))?.place
}

pub fn Night.count(self, surface: Surface) -> Int {
  @pieces.count(piece => piece.finish.surface == surface)
}

// The logs that a stoker is throwing in the hour that a reading falls in.
pub fn Night.logs_at(self, reading: Reading, stoker: Stoker) -> Int {
  claim every hour: Hour {
    if 60 * hour <= 5 * reading < 60 * (hour + 1) { result == @ledger.filled.get(hour, stoker) }
  }

  claim if reading == dawn { result == 0 }

  if reading == dawn { 0 } else { @ledger.filled.get(reading / readings_per_hour, stoker) }
}

// The stokers fetch an hour's logs as it begins.
pub fn Night.pile_at(self, reading: Reading) -> Woodpile {
  claim every hour: Hour {
    if 60 * hour <= 5 * reading < 60 * (hour + 1) {
      result.burned == @ledger.pile_after(hour + 1).burned
    }
  }

  claim if reading == dawn { result.burned == min(@ledger.ordered.turns.sum(), 180) }

  @ledger.pile_after(min(reading / readings_per_hour + 1, wood.night_hours))
}
