import ./draught { Draught }
import ./helpers {
  Crowd, Tweak, Wall, clammed_up, fired_steadily, loaded, low_chamber_alone, old_first_plan,
  shelved, steady_firebox, with_openings,
}
import ./kiln { Chamber, Opening, space_at }
import ./loading { Gap, Loading }
import ./notation { scheduled, stacked }
import ./plan { first_plan }
import ./wood { Logs }

fn peak(night: Night, chamber: Chamber, row: kiln.Row, column: kiln.Column) -> Int {
  night.exposure_in(space_at(chamber, row, column)).peak()
}

fn ash(night: Night, chamber: Chamber, row: kiln.Row, column: kiln.Column) -> Int {
  night.exposure_in(space_at(chamber, row, column)).ash
}

test "each chamber is heated by the one below, and is cooler than it" {
  night = fired_steadily(Loading {}, scheduled(steady_firebox))
  expect peak(night, :low, 2, 3) > peak(night, :middle, 2, 3) + 100
  expect peak(night, :middle, 2, 3) > peak(night, :top, 2, 3) + 100
  expect peak(night, :top, 2, 3) > 500
}

test "a side stoker heats only what's uphill" {
  night = fired_steadily(Loading {}, scheduled("0\n0\n6 6 6 6"))
  expect peak(night, :low, 2, 5) == 15 and ash(night, :low, 2, 5) == 0
  expect peak(night, :middle, 2, 3) > 400 and peak(night, :top, 2, 3) > 200
}

test "a crowded shelf leaves a cold, clean pocket behind it" {
  clear = fired_steadily(shelved("..\n.. .. .. .. Cc"), scheduled(steady_firebox))
  crowded = fired_steadily(shelved("..\nJx Jx Jx Jx Cc"), scheduled(steady_firebox))
  expect peak(crowded, :low, 2, 5) < peak(clear, :low, 2, 5) - 50
  expect ash(crowded, :low, 2, 5) < ash(clear, :low, 2, 5) / 2
}

test "the jar nearest the fire catches far more ash than the one that it shelters" {
  night = fired_steadily(shelved("..\nJx Jx Jx"), scheduled(steady_firebox))
  expect ash(night, :low, 2, 1) * 2 / 3 > ash(night, :low, 2, 2) > 0
}

test "a pot that's bricked in on every side stays cold and clean" {
  night = fired_steadily(shelved(".. ##\n## Cc ##\n.. ##"), scheduled(steady_firebox))
  [piece] = night.pieces else panic("one pot was stacked")
  expect piece.exposure.peak() == 15 and piece.exposure.ash == 0
  expect peak(night, :low, 2, 4) > 900
}

test "a shut wall keeps the chambers above it cold, while a vent lets those below it fire" {
  night = fired_steadily(low_chamber_alone, scheduled(steady_firebox))
  expect peak(night, :low, 3, 1) > 1000
  for space in space_at(:middle, 0, 0)..kiln.cell_count {
    expect night.exposure_in(space).peak() == 15 and night.exposure_in(space).ash == 0
  }
}

test "with wood thrown on each side of a shut wall, neither side feels the other's" (
  tweaks: List<Tweak>,
  turns: [Logs; 12],
  wall: Wall,
) {
  loading = loaded(tweaks + wall.shut())

  // These come to 144 logs at most, so that the two sides don't compete for the pile.
  var near = Schedule {}, both = Schedule {}
  for at, logs in turns {
    (hour, stoker) = (at / 4, Stoker.all[at % 4])
    both.set(hour, stoker, logs)
    if Int(stoker) <= Int(wall.beyond) { near.set(hour, stoker, logs) }
  }

  night = fired_steadily(loading, both)
  expect night.history == fired_steadily(loading, near).history
  for space in space_at(wall.beyond, 0, 0)..kiln.cell_count {
    expect night.history.all(spots => spots[space] == Spot {})
  }
}

test "the flame enters a chamber by the flue that's open, and not by the shut one beside it" {
  orders = scheduled(steady_firebox)
  by_low = fired_steadily(loaded([:set(:low_high, :shut)]), orders)
  expect peak(by_low, :middle, 0, 1) > peak(by_low, :middle, 2, 1) + 20
  by_high = fired_steadily(loaded([:set(:low_low, :shut)]), orders)
  expect peak(by_high, :middle, 2, 1) > peak(by_high, :middle, 0, 1) + 20
}

test "with no draught the logs are spent, and heat nothing" {
  loading = loaded([:set(:top_high, :shut), :set(:top_low, :shut)])
  night = fired_steadily(loading, scheduled("5 5\n5 5"))
  expect night.ledger.pile_after(12).burned == 20
  expect night.history[dawn] == heat.cold_kiln()
}

test "a stoker is said to have air just if the wood at that hearth has some to burn in" (
  crowd: Crowd,
) {
  night = fired_steadily(crowd.loading(), Schedule {})
  burning = heat.fires(night.draughts[0], night.ledger.filled, 0)
  hearths = [kiln.firebox, space_at(:low, 0, 0), space_at(:middle, 0, 0), space_at(:top, 0, 0)]
  expect Stoker.all.map(stoker => night.draughts[0].reaches(stoker))
    == hearths.map(space => burning[space].air > 0)
}

test "a gentler draught makes the same wood burn hotter" {
  damped = loaded([:set(:top_high, :half), :set(:top_low, :half)])
  orders = scheduled("6 6 6 6 6 6")
  expect peak(fired_steadily(damped, orders), :low, 2, 1)
    > peak(fired_steadily(Loading {}, orders), :low, 2, 1) + 100
}

test "orders beyond the woodpile add no heat" {
  greedy = Schedule { turns: List.filled(48, 12) }
  exact = fired_steadily(Loading {}, scheduled("12 12 12 12\n12 12 12 12\n12 12 12 12\n12 12 12"))
  expect exact.ledger.unfilled() == 0
  expect fired_steadily(Loading {}, greedy).history == exact.history
}

test "a pot that has been fired dry isn't cracked as damp when the fire is let down and relit" {
  night = fired_steadily(shelved("..\nJx"), scheduled("2 3 4 6 8 10 12 12 12 0 0 12"))
  [jar] = night.pieces else panic("one pot was stacked")
  expect jar.exposure.degrees[108] > 1170 and jar.exposure.degrees[132] < 100

  // Letting the fire down chilled it, but being hurried would have been given first.
  expect jar.finish == :chilled and jar.exposure.has_melted(:bare)
}

test "the fire is fed in the hour that was ordered" {
  night = fired_steadily(Loading {}, scheduled("0 0 0 8"))
  expect night.history[36] == heat.cold_kiln()
  expect night.history[37][kiln.firebox].flame.degrees() > 500
  expect night.history[48][kiln.firebox].flame.degrees() > 500

  // With the wood gone, only the firebox's hot bricks are left to warm the air.
  spent = night.history[49][kiln.firebox]
  expect spent.flame.degrees() < spent.degrees() / 4
}

test "nothing gets colder than the night or hotter than a flame, and ash never lifts" (
  tweaks: List<Tweak>,
  turns: [Logs; 48],
) {
  night = fired_steadily(loaded(tweaks), Schedule { turns: turns.map(logs => logs) })
  for at in 1..=dawn by 11 {
    for space, spot in night.history[at] {
      expect 15 <= spot.degrees() <= 1565
      expect spot.ash >= night.history[at - 1][space].ash
    }
  }
}

test "the showpiece is the glossy pot with the most ash, even if a cracked one has more" {
  plan = Plan.steady(shelved("..\nJa Co Co"), scheduled("2 3 5 8 11 12 12 12 12"))
  night = Night.fire(clammed_up(plan, 9))
  [jar, near, far] = night.pieces else panic("three pots were stacked")
  expect night.pieces.map(piece => piece.finish.surface) == [:cracked, :glossy, :glossy]
  expect jar.exposure.ash > far.exposure.ash > near.exposure.ash
  expect night.showpiece() == far.place
}

// A kiln with a fire at every hearth, whose openings are worked through the night.
fn worked(tweaks: [Tweak], settings: [(Hour, Opening, Gap)]) -> Plan {
  var plan = Plan.steady(loaded(tweaks), scheduled("{steady_firebox}\n0 1 1\n2 0 2 0 2\n1 1 1 1"))
  for (hour, opening, gap) in settings { plan.apply(:set_gap(hour, opening, gap)) }
  plan
}

test "each hour has the draught that its own openings would give all night" (
  tweaks: List<Tweak>,
  settings: List<(Hour, Opening, Gap)>,
) {
  plan = worked(tweaks, settings)
  for hour, draught in draughts_of(plan) { expect draught == Draught.of(plan.loading_in(hour)) }
}

test "changing an opening from some hour on alters no heat or ash before that hour" (
  settings: List<(Hour, Opening, Gap)>,
  last: (Hour, Opening, Gap),
) {
  (before, after) = (Night.fire(worked([], settings)), Night.fire(worked([], settings + [last])))
  expect before.history[..12 * last.0 + 1] == after.history[..12 * last.0 + 1]
}

test "a wall that's shut for an hour passes no flame or ash then, and does before and after" {
  wall = each(Wall.lower, Wall.upper)
  plan = with_openings(Plan { orders: scheduled(steady_firebox) }, loaded(wall.shut()), [6])
  history = Night.fire(plan).history
  for space in space_at(wall.beyond, 0, 0)..kiln.cell_count {
    expect history[73..85].all(spots => spots[space].flame == heat.Flame {})
    expect history[84][space].ash == history[72][space].ash
  }

  // The heat that it had carries over.
  beyond = space_at(wall.beyond, 2, 1)
  expect history[72][beyond].degrees() > history[84][beyond].degrees() > 400
  expect history[71][beyond].ash < history[72][beyond].ash < history[85][beyond].ash
  expect history[72][beyond].flame.is_visible() and history[85][beyond].flame.is_visible()
}

test "the first plan's places read as the old one's did, until its flues are narrowed at 3 am" {
  (now, before) = (Night.fire(first_plan), Night.fire(old_first_plan))
  expect now.history[..109] == before.history[..109] and now.history[109] != before.history[109]
  expect Surface.all.map(surface => now.count(surface)) == [48, 5, 2]
}

test "logs that are thrown into the shut kiln are spent, and change no heat or ash" {
  var plan = copy first_plan
  plan.apply(:order(10, :middle, 4))
  plan.apply(:order(11, :top, 2))
  night = Night.fire(plan)
  expect night.pile_at(dawn).burned == 129 and night.pile_at(dawn).left == 51
  expect night.history == Night.fire(first_plan).history
}

// The pieces that are glossy, raw and cracked, and how many of the last are chilled.
fn counts(night: Night) -> List<Int> {
  Surface.all.map(surface => night.count(surface))
    + [night.pieces.count(piece => piece.finish == :chilled)]
}

fn cooling(night: Night, place: Place) -> (Finish, Int) {
  piece = night.piece_at(place) else panic("a pot stands there")
  (piece.finish, piece.exposure.fastest_cooling())
}

test "the first plan chills nothing, but it does if its flues are left open or opened again" {
  (shino_cup, lapis_jar, amber_cup) = (15, 2, 39)
  clammed = Night.fire(first_plan)
  expect counts(clammed) == [48, 5, 2, 0] and cooling(clammed, shino_cup) == (:melted, 173)

  open = Night.fire(old_first_plan)
  expect counts(open) == [24, 5, 26, 24] and cooling(open, shino_cup) == (:chilled, 544)
  expect cooling(open, lapis_jar) == (:hurried, 260) and cooling(open, amber_cup) == (:too_hot, 432)

  var plan = copy first_plan
  for flue in [Opening.firebox_high, Opening.firebox_low] { plan.apply(:set_gap(11, flue, :open)) }
  reopened = Night.fire(plan)
  expect counts(reopened) == [40, 5, 10, 8] and cooling(reopened, shino_cup) == (:chilled, 471)
}

test "shutting the firebox when the stoking ends saves every cup that would have been chilled" {
  plan = Plan {
    items: stacked("{"Ca ".repeat(15)}\n".repeat(4).trim()),
    orders: scheduled("4 7 10 11 11\n0\n0 1 2 3 3\n0 1 1 3 3"),
  }

  (open, shut) = (Night.fire(plan), Night.fire(clammed_up(plan, 5)))
  expect counts(open) == [16, 0, 44, 21] and counts(shut) == [37, 0, 23, 0]
  expect [open, shut].all(night => night.pieces.count(piece => piece.finish == :too_hot) == 23)
}
