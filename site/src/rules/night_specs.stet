part of night

// What the claims on a Night mean. None of this runs, and it's kept apart from the code that it
// checks.

// The kiln starts cold. Each reading follows from the one before, by that hour's own streams and
// ducts, and by the logs that the stokers really got in that hour.
spec fn heat_keeps_to_the_draught(
  history: [Spots],
  plan: Plan,
  draughts: Draughts,
  filled: Schedule,
) -> Bool {
  0 < history.size <= dawn + 1
    and (every spot in history[0] { spot == Spot {} })
    and every at in 1..history.size {
      hour = (at - 1) / readings_per_hour
      heat.fires(draughts[hour], filled, hour) returns _
        and heat.is_next(
          history[at - 1],
          history[at],
          plan.loading_in(hour),
          draughts[hour],
          heat.fires(draughts[hour], filled, hour),
        )
    }
}

// Nothing decides a reading but the one before, and that hour's loading, draught and logs.
spec fn goes_step_by_step(
  history: [Spots],
  plan: Plan,
  draughts: Draughts,
  filled: Schedule,
) -> Bool {
  are_drawn_through(draughts, plan) and history.size <= dawn + 1 and every at in 1..history.size {
    hour = (at - 1) / readings_per_hour
    history[at] == heat.advanced(
      history[at - 1],
      plan.loading_in(hour),
      draughts[hour],
      heat.fires(draughts[hour], filled, hour),
    )
  }
}

// How many hours have begun before a reading is taken. One that's taken on the hour is too soon to
// find anything of that hour's.
spec fn hours_begun_before(reading: Reading) -> Int { (reading + 11) / 12 }

// Each reading is the fire's own, with just the ash that was raked in the hours begun before it.
spec fn is_dusted(history: [Spots], unraked: [Spots], raked: [Grams]) -> Bool {
  history.size == 145
    and unraked.size == 145
    and raked.size == 13
    and every at: Reading, space: Space {
      history[at][space].warmth == unraked[at][space].warmth
        and history[at][space].flame == unraked[at][space].flame
        and history[at][space].ash
          == unraked[at][space].ash + 1000 * raked[hours_begun_before(at)][space]
    }
}

// Take any part of the kiln. It has no flame, heat or ash until an hour when a log is burned there,
// or a way into it is open.
spec fn blocked_passages_carry_nothing(history: [Spots], plan: Plan, filled: Schedule) -> Bool {
  every region: Set<Space> {
    every at in 0..history.size {
      if is_sheltered_until(at, region, plan, filled) { are_untouched(region, history[at]) }
    }
  }
}

spec fn is_sheltered_until(reading: Int, region: Set<Space>, plan: Plan, filled: Schedule) -> Bool {
  every hour: Hour {
    if hour * readings_per_hour < reading {
      is_walled_off(region, plan.loading_in(hour)) and is_unstoked(region, filled, hour)
    }
  }
}

spec fn is_unstoked(region: Set<Space>, filled: Schedule, hour: Hour) -> Bool {
  every space: Space {
    if region.has(space) and heat.stoker_at(space) is some(stoker) { filled.get(hour, stoker) == 0 }
  }
}

// `burn` shows that the fire leaves a sheltered part alone, and this shows that raking does too.
proof fn shelter_keeps_raked_ash_out(
  raked: [Grams],
  plan: Plan,
  draughts: Draughts,
  filled: Schedule,
) {
  require raked.size == 13 and raking.add_up(raked, plan, draughts, filled)

  claim every region: Set<Space>, at: Reading, space: Space {
    if region.has(space) and is_sheltered_until(at, region, plan, filled) {
      raked[hours_begun_before(at)][space] == 0
    }
  } by {
    nothing_is_raked_into(region, space, hours_begun_before(at), raked, plan, draughts, filled)
  }
}

proof fn nothing_is_raked_into(
  region: Set<Space>,
  space: Space,
  hours: Int,
  raked: [Grams],
  plan: Plan,
  draughts: Draughts,
  filled: Schedule,
) {
  require 0 <= hours < raked.size and raking.add_up(raked, plan, draughts, filled)
  require region.has(space) and is_sheltered_until(hours * readings_per_hour, region, plan, filled)

  claim raked[hours][space] == 0

  if hours > 0 {
    nothing_is_raked_into(region, space, hours - 1, raked, plan, draughts, filled)
    prove raking.grams_due(space, hours - 1, plan, draughts[hours - 1], filled) == 0
  }
}

// Each pot comes out once, with the finish that its own place's heat and ash call for.
spec fn are_judged_in_place(pieces: [Piece], items: [Item], history: [Spots]) -> Bool {
  (every piece in pieces { is_judged_in_place(piece, items, history) })
    and (every at in 1..pieces.size { pieces[at - 1].place < pieces[at].place })
    and every place: Place {
      if items[place] is :pot(_) {
        any piece in pieces { piece.place == place }
      }
    }
}

spec fn is_judged_in_place(piece: Piece, items: [Item], history: [Spots]) -> Bool {
  space = kiln.place_space(piece.place)
  items[piece.place] == :pot(piece.pot)
    and history.size == dawn + 1
    and piece.exposure.degrees == history.map(spots => spots[space].degrees())
    and piece.exposure.ash == history[dawn][space].grams_of_ash()
    and piece.finish == judge(piece.pot, piece.exposure)
}
