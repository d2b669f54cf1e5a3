// A whole firing, from dusk to dawn.
import ./draught { Draught, Draughts, are_drawn_through, draughts_of }
import ./finish { Exposure, Finish, Surface, judge }
import ./heat { Spot, Spots, are_untouched }
import ./kiln { Chamber, Opening, Place, Space, place_count }
import ./loading { Gap, Item, is_walled_off }
import ./plan { Plan, with_setting }
import ./pots { Pot }
import ./raking { Grams }
import ./wood { Hour, Ledger, Schedule, Stoker, Woodpile }

pub const readings_per_hour = 60 / finish.minutes_per_reading
pub const dawn = wood.night_hours * readings_per_hour

// Reading 0 is taken at dusk, before the fire is lit.
pub type Reading = Int where 0 <= it <= dawn

// The hour that the clock shows at a reading. Dawn finds the kiln as the last hour left it.
pub fn hour_at(reading: Reading) -> Hour {
  claim 60 * result <= 5 * reading < 60 * (result + 1) or (reading == dawn and result == 11)

  min(reading / readings_per_hour, wood.night_hours - 1)
}

pub data Piece { place: Place, pot: Pot, exposure: Exposure, finish: Finish }

pub type Night {
  pub readonly plan: Plan,
  pub readonly draughts: Draughts,
  pub readonly ledger: Ledger,
  pub readonly history: List<Spots>,
  pub readonly pieces: List<Piece>,
  // The history's two parts: what the fire did, and what had been raked by the end of each hour.
  unraked: ProofOnly<List<Spots>>,
  raked: ProofOnly<List<Grams>>,
} where history.size == dawn + 1
  claim @ledger == Ledger(@plan.orders)
  claim every hour: Hour {
    identical(@draughts[hour], Draught.of(@plan.loading_in(hour)))
  }
  claim are_drawn_through(@draughts, @plan)
  claim heat_keeps_to_the_draught(@unraked, @plan, @draughts, @ledger.filled)
  claim goes_step_by_step(@unraked, @plan, @draughts, @ledger.filled)
  claim raking.add_up(@raked, @plan, @draughts, @ledger.filled)
  claim is_dusted(@history, @unraked, @raked)
  claim blocked_passages_carry_nothing(@history, @plan, @ledger.filled)
  claim are_judged_in_place(@pieces, @plan.items, @history)
  claim every spots in @history {
    every spot in spots {
      15 <= spot.degrees() <= 1565 and 15 <= spot.flame.degrees() <= 1565 and spot.ash >= 0
    }
  }

pub fn Night.fire(plan: Plan) -> Night {
  claim result.plan == plan and result.ledger.ordered == plan.orders

  draughts = draughts_of(plan)
  ledger = Ledger(plan.orders)
  unraked = burn(plan, draughts, ledger.filled)
  raked = raking.running_totals(plan, draughts, ledger.filled)
  history = dusted(unraked, raked)
  prove every region: Set<Space>, at: Reading, space: Space {
    if region.has(space) and is_sheltered_until(at, region, plan, ledger.filled) {
      raked[(at + 11) / 12][space] == 0
    }
  } by {
    shelter_keeps_raked_ash_out(region, space, (at + 11) / 12, raked, plan, draughts, ledger.filled)
  }

  Night {
    plan,
    draughts,
    ledger,
    history,
    pieces: unload(plan.items, history),
    unraked: proof_only(unraked),
    raked: proof_only(raked),
  }
}

// The kiln starts cold. Each reading follows from the one before, by that hour's own streams and
// ducts, and by the logs that the stokers really got in that hour.
spec fn heat_keeps_to_the_draught(
  history: [Spots],
  plan: Plan,
  draughts: Draughts,
  filled: Schedule,
) -> Bool {
  0 < history.size <= dawn + 1
    and (every spot in history[0] { spot == Spot {} })
    and every at in 1..history.size {
      hour = (at - 1) / readings_per_hour
      heat.fires(draughts[hour], filled, hour) returns _
        and heat.is_next(
          history[at - 1],
          history[at],
          plan.loading_in(hour),
          draughts[hour],
          heat.fires(draughts[hour], filled, hour),
        )
    }
}

// Nothing decides a reading but the one before, and that hour's loading, draught and logs.
spec fn goes_step_by_step(
  history: [Spots],
  plan: Plan,
  draughts: Draughts,
  filled: Schedule,
) -> Bool {
  are_drawn_through(draughts, plan) and history.size <= dawn + 1 and every at in 1..history.size {
    hour = (at - 1) / readings_per_hour
    history[at] == heat.advanced(
      history[at - 1],
      plan.loading_in(hour),
      draughts[hour],
      heat.fires(draughts[hour], filled, hour),
    )
  }
}

// Each reading is the fire's own, with just the ash that was raked in the hours begun before it.
spec fn is_dusted(history: [Spots], unraked: [Spots], raked: [Grams]) -> Bool {
  history.size == 145
    and unraked.size == 145
    and raked.size == 13
    and every at: Reading, space: Space {
      history[at][space].warmth == unraked[at][space].warmth
        and history[at][space].flame == unraked[at][space].flame
        and history[at][space].ash == unraked[at][space].ash + 1000 * raked[(at + 11) / 12][space]
    }
}

// In two nights with the same pots and logs, the fire does the same for as long as the openings do.
proof fn alike_until(one: Night, other: Night, reading: Reading) {
  require one.plan.items == other.plan.items and one.ledger.filled == other.ledger.filled
  require every hour: Hour {
    if hour * readings_per_hour < reading {
      one.plan.dampers.hours[hour] == other.plan.dampers.hours[hour]
    }
  }

  claim one.unraked[reading] == other.unraked[reading]

  if reading > 0 { alike_until(one, other, reading - 1) }
}

// So does the raking, at any space whose own chamber is raked in both nights or in neither.
proof fn raked_alike_until(one: Night, other: Night, hours: Int, space: Space) {
  require 0 <= hours <= wood.night_hours
  require one.plan.items == other.plan.items and one.ledger.filled == other.ledger.filled
  require every hour in 0..hours {
    one.plan.dampers.hours[hour] == other.plan.dampers.hours[hour]
  }

  require every chamber: Chamber {
    if chamber.holds(space) { one.plan.is_raked(chamber) == other.plan.is_raked(chamber) }
  }

  claim one.raked[hours][space] == other.raked[hours][space]

  if hours > 0 {
    raked_alike_until(one, other, hours - 1, space)
    prove identical(one.plan.loading_in(hours - 1), other.plan.loading_in(hours - 1))
    prove identical(one.draughts[hours - 1], other.draughts[hours - 1])
  }
}

// Raking changes no temperature, uses no wood, and changes no ash in any other chamber.
pub proof fn raking_changes_only_its_own_ash(one: Night, other: Night, at: Reading, space: Space) {
  require other.plan == Plan { ..one.plan, raking: other.plan.raking }

  claim one.ledger == other.ledger
  claim one.history[at][space].warmth == other.history[at][space].warmth
    and one.history[at][space].flame == other.history[at][space].flame
  claim if every chamber: Chamber {
    if chamber.holds(space) { one.plan.is_raked(chamber) == other.plan.is_raked(chamber) }
  } {
    one.history[at][space].ash == other.history[at][space].ash
  }

  alike_until(one, other, at)
  if every chamber: Chamber {
    if chamber.holds(space) { one.plan.is_raked(chamber) == other.plan.is_raked(chamber) }
  } {
    raked_alike_until(one, other, (at + 11) / 12, space)
  }
}

// In each hour, a space gains just what's due to it, on top of what it would with nobody raking.
pub proof fn raking_adds_what_is_due(plain: Night, night: Night, hour: Hour, space: Space) {
  require plain.plan == Plan { ..night.plan, raking: [false; 3] }

  claim night.ash_fallen(hour, space)
    == plain.ash_fallen(hour, space)
      + 1000 * raking.grams_due(space, hour, night.plan, night.draughts[hour], night.ledger.filled)

  // Raking never takes ash away, and never makes any from wood that's still on the pile.
  spec taken = night.ledger.pile_after(hour).left - night.ledger.pile_after(hour + 1).left
  claim 0 <= night.ash_fallen(hour, space) - plain.ash_fallen(hour, space) <= 1000 * taken

  wood.the_pile_pays_for_each_hour(night.ledger, hour)
  alike_until(plain, night, 12 * hour)
  alike_until(plain, night, 12 * hour + 12)
  prove plain.raked[hour + 1][space] == plain.raked[hour][space]
  prove night.ash_fallen(hour, space) - plain.ash_fallen(hour, space)
    == 1000 * (night.raked[hour + 1][space] - night.raked[hour][space])
}

spec fn Night.ash_fallen(self, hour: Hour, space: Space) -> Int {
  @history[12 * hour + 12][space].ash - @history[12 * hour][space].ash
}

// Changing an opening from some hour on alters no heat or ash before that hour.
pub proof fn a_setting_leaves_the_past_alone(
  before: Night,
  after: Night,
  from: Hour,
  opening: Opening,
  gap: Gap,
  reading: Reading,
) {
  require after.plan == with_setting(before.plan, from, opening, gap)
  require 5 * reading <= 60 * from

  claim after.history[reading] == before.history[reading]

  alike_until(before, after, reading)
  prove every space: Space {
    after.history[reading][space] == before.history[reading][space]
  } by {
    raked_alike_until(before, after, (reading + 11) / 12, space)
  }
}

// Take any part of the kiln. It has no flame, heat or ash until an hour when a log is burned there,
// or a way into it is open.
spec fn blocked_passages_carry_nothing(history: [Spots], plan: Plan, filled: Schedule) -> Bool {
  every region: Set<Space> {
    every at in 0..history.size {
      if is_sheltered_until(at, region, plan, filled) { are_untouched(region, history[at]) }
    }
  }
}

spec fn is_sheltered_until(reading: Int, region: Set<Space>, plan: Plan, filled: Schedule) -> Bool {
  every hour: Hour {
    if hour * readings_per_hour < reading {
      is_walled_off(region, plan.loading_in(hour)) and is_unstoked(region, filled, hour)
    }
  }
}

spec fn is_unstoked(region: Set<Space>, filled: Schedule, hour: Hour) -> Bool {
  every space: Space {
    if region.has(space) and heat.stoker_at(space) is some(stoker) { filled.get(hour, stoker) == 0 }
  }
}

proof fn shelter_keeps_raked_ash_out(
  region: Set<Space>,
  space: Space,
  hours: Int,
  raked: [Grams],
  plan: Plan,
  draughts: Draughts,
  filled: Schedule,
) {
  require 0 <= hours < raked.size and raking.add_up(raked, plan, draughts, filled)
  require region.has(space) and is_sheltered_until(hours * readings_per_hour, region, plan, filled)

  claim raked[hours][space] == 0

  if hours > 0 {
    shelter_keeps_raked_ash_out(region, space, hours - 1, raked, plan, draughts, filled)
    prove raking.grams_due(space, hours - 1, plan, draughts[hours - 1], filled) == 0
  }
}

// Each pot comes out once, with the finish that its own place's heat and ash call for.
spec fn are_judged_in_place(pieces: [Piece], items: [Item], history: [Spots]) -> Bool {
  (every piece in pieces { is_judged_in_place(piece, items, history) })
    and (every at in 1..pieces.size { pieces[at - 1].place < pieces[at].place })
    and every place: Place {
      if items[place] is :pot(_) {
        any piece in pieces { piece.place == place }
      }
    }
}

spec fn is_judged_in_place(piece: Piece, items: [Item], history: [Spots]) -> Bool {
  space = kiln.place_space(piece.place)
  items[piece.place] == :pot(piece.pot)
    and history.size == dawn + 1
    and piece.exposure.degrees == history.map(spots => spots[space].degrees())
    and piece.exposure.ash == history[dawn][space].grams_of_ash()
    and piece.finish == judge(piece.pot, piece.exposure)
}

fn burn(plan: Plan, draughts: Draughts, filled: Schedule) -> List<Spots> {
  proved require are_drawn_through(draughts, plan)
  claim result.size == dawn + 1
  claim heat_keeps_to_the_draught(result, plan, draughts, filled)
  claim goes_step_by_step(result, plan, draughts, filled)
  claim blocked_passages_carry_nothing(result, plan, filled)
  claim every spots in result { heat.are_in_range(spots) }

  var spots: Spots = heat.cold_kiln()
  var history: List<Spots> = [spots]
  for hour in 0..wood.night_hours {
    loading = plan.loading_in(hour)
    draught = draughts[hour]
    burning = heat.fires(draught, filled, hour)
    for step in 0..readings_per_hour {
      invariant history.size == 1 + hour * readings_per_hour + step and history.last() == spots

      // The rules hold of the night so far, and each step of the fire keeps them.
      invariant heat_keeps_to_the_draught(history, plan, draughts, filled)
      invariant goes_step_by_step(history, plan, draughts, filled)
      invariant blocked_passages_carry_nothing(history, plan, filled)

      spots = heat.advanced(spots, loading, draught, burning)
      history.push(spots)
    }
  }

  history
}

// The fire doesn't feel ash that has settled, so raked ash is laid over the fire's own readings. An
// hour's worth falls as that hour begins, and the next reading finds it.
fn dusted(unraked: [Spots], raked: [Grams]) -> List<Spots> {
  proved require unraked.size == dawn + 1 and raked.size == wood.night_hours + 1
  claim is_dusted(result, unraked, raked)

  List.filled_by(dawn + 1, at => {
    grams = raked[at.ceil_div(readings_per_hour)]
    List.filled_by(kiln.space_count, space => unraked[at][space].dusted(grams[space]))
  })
}

fn unload(items: [Item], history: [Spots]) -> List<Piece> {
  proved require items.size == place_count and history.size == dawn + 1
  claim are_judged_in_place(result, items, history)

  var pieces = List<Piece>()
  for place in 0..place_count {
    pot = items[place].as_pot() else continue
    exposure = exposure_in(kiln.place_space(place), history)
    pieces.push(Piece { place, pot, exposure, finish: judge(pot, exposure) })
  }

  pieces
}

fn exposure_in(space: Space, history: [Spots]) -> Exposure {
  Exposure {
    degrees: history.map(spots => spots[space].degrees()),
    ash: history[dawn][space].grams_of_ash(),
  }
}

pub fn Night.exposure_in(self, space: Space) -> Exposure { exposure_in(space, @history) }

pub fn Night.piece_at(self, place: Place) -> read Piece? {
  claim (result is none) == (@plan.items[place] is not :pot(_))
  claim if result is some(piece) {
    piece.place == place and is_judged_in_place(piece, @plan.items, @history)
  }

  @pieces.first_where(piece => piece.place == place)
}

// Where the piece stands that a potter would reach for first, which is glossy and rich with ash.
pub fn Night.showpiece(self) -> Place? {
  @pieces.max_by(piece => (piece.finish.surface == :glossy, piece.exposure.ash))?.place
}

pub fn Night.count(self, surface: Surface) -> Int {
  @pieces.count(piece => piece.finish.surface == surface)
}

// The logs that a stoker is throwing in the hour that a reading falls in.
pub fn Night.logs_at(self, reading: Reading, stoker: Stoker) -> Int {
  claim every hour: Hour {
    if 60 * hour <= 5 * reading < 60 * (hour + 1) { result == @ledger.filled.get(hour, stoker) }
  }

  claim if reading == dawn { result == 0 }

  if reading == dawn { 0 } else { @ledger.filled.get(reading / readings_per_hour, stoker) }
}

// The stokers fetch an hour's logs as it begins.
pub fn Night.pile_at(self, reading: Reading) -> Woodpile {
  claim every hour: Hour {
    if 60 * hour <= 5 * reading < 60 * (hour + 1) {
      result.burned == @ledger.pile_after(hour + 1).burned
    }
  }

  claim if reading == dawn { result.burned == min(@ledger.ordered.turns.sum(), 180) }

  @ledger.pile_after(min(reading / readings_per_hour + 1, wood.night_hours))
}
