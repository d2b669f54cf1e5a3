part of night

// What raking and a setting can change, as the difference between two nights.

// In two nights with the same pots and logs, the fire does the same for as long as the openings do.
proof fn alike_until(one: Night, other: Night, reading: Reading) {
  require one.plan.items == other.plan.items and one.ledger.filled == other.ledger.filled
  require every hour: Hour {
    if hour * readings_per_hour < reading {
      one.plan.dampers.hours[hour] == other.plan.dampers.hours[hour]
    }
  }

  claim one.unraked[reading] == other.unraked[reading]

  if reading > 0 { alike_until(one, other, reading - 1) }
}

// So does the raking, at any space whose own chamber is raked in both nights or in neither.
proof fn raked_alike_until(one: Night, other: Night, hours: Int, space: Space) {
  require 0 <= hours <= wood.night_hours
  require one.plan.items == other.plan.items and one.ledger.filled == other.ledger.filled
  require every hour in 0..hours {
    one.plan.dampers.hours[hour] == other.plan.dampers.hours[hour]
  }

  require every chamber: Chamber {
    if chamber.holds(space) { one.plan.is_raked(chamber) == other.plan.is_raked(chamber) }
  }

  claim one.raked[hours][space] == other.raked[hours][space]

  if hours > 0 {
    raked_alike_until(one, other, hours - 1, space)
    prove identical(one.plan.loading_in(hours - 1), other.plan.loading_in(hours - 1))
    prove identical(one.draughts[hours - 1], other.draughts[hours - 1])
  }
}

// Raking changes no temperature, uses no wood, and changes no ash in any other chamber.
pub proof fn raking_changes_only_its_own_ash(one: Night, other: Night, at: Reading, space: Space) {
  require other.plan == Plan { ..one.plan, raking: other.plan.raking }

  claim one.ledger == other.ledger
  claim one.history[at][space].warmth == other.history[at][space].warmth
    and one.history[at][space].flame == other.history[at][space].flame
  claim if every chamber: Chamber {
    if chamber.holds(space) { one.plan.is_raked(chamber) == other.plan.is_raked(chamber) }
  } {
    one.history[at][space].ash == other.history[at][space].ash
  }

  alike_until(one, other, at)
  if every chamber: Chamber {
    if chamber.holds(space) { one.plan.is_raked(chamber) == other.plan.is_raked(chamber) }
  } {
    raked_alike_until(one, other, hours_begun_before(at), space)
  }
}

// In each hour, a space gains just what's due to it, on top of what it would with nobody raking.
pub proof fn raking_adds_what_is_due(plain: Night, night: Night, hour: Hour, space: Space) {
  require plain.plan == Plan { ..night.plan, raking: [false; 3] }

  claim night.ash_fallen(hour, space)
    == plain.ash_fallen(hour, space)
      + 1000 * raking.grams_due(space, hour, night.plan, night.draughts[hour], night.ledger.filled)

  // Raking never takes ash away, and never makes any from wood that's still on the pile.
  spec taken = night.ledger.pile_after(hour).left - night.ledger.pile_after(hour + 1).left
  claim 0 <= night.ash_fallen(hour, space) - plain.ash_fallen(hour, space) <= 1000 * taken

  wood.the_pile_pays_for_each_hour(night.ledger, hour)
  alike_until(plain, night, 12 * hour)
  alike_until(plain, night, 12 * hour + 12)
  prove plain.raked[hour + 1][space] == plain.raked[hour][space]
  prove night.ash_fallen(hour, space) - plain.ash_fallen(hour, space)
    == 1000 * (night.raked[hour + 1][space] - night.raked[hour][space])
}

spec fn Night.ash_fallen(self, hour: Hour, space: Space) -> Int {
  @history[12 * hour + 12][space].ash - @history[12 * hour][space].ash
}

// Changing an opening from some hour on alters no heat or ash before that hour.
pub proof fn a_setting_leaves_the_past_alone(
  before: Night,
  after: Night,
  from: Hour,
  opening: Opening,
  gap: Gap,
  reading: Reading,
) {
  require after.plan == with_setting(before.plan, from, opening, gap)
  require 5 * reading <= 60 * from

  claim after.history[reading] == before.history[reading]

  alike_until(before, after, reading)
  prove every space: Space {
    after.history[reading][space] == before.history[reading][space]
  } by {
    raked_alike_until(before, after, hours_begun_before(reading), space)
  }
}
