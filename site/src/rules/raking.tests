import ./commissions { Commission }
import ./helpers { Crowd, for_the_temple, loaded, with_openings }
import ./kiln { Chamber, Opening, Place, place_space }
import ./loading { Gap }
import ./night { Night, Piece, dawn }
import ./notation { scheduled, stacked }
import ./plan { first_plan }
import ./pots { Pot }
import ./wood { Logs }
import ./finish
import ./heat

fn raked(take plan: Plan, chambers: [Chamber]) -> Night {
  for chamber in chambers { plan.apply(:set_raking(chamber, true)) }
  Night.fire(plan)
}

fn piece(night: Night, place: Place) -> Piece {
  night.piece_at(place) else panic("a pot stands there")
}

fn ash(night: Night, places: [Place]) -> List<Int> {
  places.map(place => piece(night, place).exposure.ash)
}

// What each piece gains if these chambers are raked, from the low chamber's floor on.
fn gains(plan: Plan, chambers: [Chamber]) -> List<Int> {
  plain = Night.fire(plan)
  raked(plan, chambers).pieces.map(it => it.exposure.ash - piece(plain, it.place).exposure.ash)
}

const top_cup: Place = 46
const top_bowl: Place = 44

test "on the first plan, Goro's 12 logs give each of his 17 pieces 12 g more" {
  (plain, night) = (Night.fire(first_plan), raked(first_plan, [:top]))
  expect finish.Surface.all.map(surface => plain.count(surface)) == [48, 5, 2]
  expect ash(plain, [top_cup, top_bowl]) == [11, 4] and ash(night, [top_cup, top_bowl]) == [23, 16]
  expect gains(first_plan, [:top]) == List.filled(38, 0) + List.filled(17, 12)
  expect night.pieces.all(it => it.exposure.degrees == piece(plain, it.place).exposure.degrees)
  expect night.pile_at(dawn).burned == 123
}

test "a bare cup that's short of ash shines if its own chamber is raked" {
  var plan = copy first_plan
  plan.apply(:put(top_cup, :pot(Pot { shape: :cup, glaze: :bare })))
  cups =
    [raked(plan, []), raked(plan, [:middle]), raked(plan, [:top])].map(it => piece(it, top_cup))
  expect cups.map(cup => (cup.finish, cup.exposure.ash))
    == [(:short_of_ash, 11), (:short_of_ash, 11), (:melted, 23)]
}

test "logs that are thrown into the shut kiln raise no ash" {
  (low_jar, middle_jar) = (10, 20)
  var plan = copy first_plan
  plan.apply(:order(10, :middle, 4))
  night = raked(plan, Chamber.all)
  expect ash(Night.fire(plan), [low_jar, middle_jar]) == [54, 52]
  expect ash(night, [low_jar, middle_jar]) == [67, 77]
  expect night.pile_at(dawn).burned == 127 and night.pile_at(dawn).left == 53
}

test "unfilled orders raise no ash" {
  low_bowl = 4
  var plan = copy first_plan
  for hour in 0..10 {
    plan.apply(:order(hour, :firebox, 12))
    plan.apply(:order(hour, :low, 7))
  }

  night = raked(plan, [:low, :top])
  expect night.ledger.runs_out_at() == 8
  expect night.ledger.filled.total_for(:low) == 59 and night.ledger.filled.total_for(:top) == 3
  expect ash(Night.fire(plan), [low_bowl, top_cup]) == [16, 11]
  expect ash(night, [low_bowl, top_cup]) == [75, 14]
}

test "Goro's raking spoils the temple's cups, and Mio's doesn't" {
  expect Commission.temple.is_met_by(raked(for_the_temple, []))
  expect Commission.temple.is_met_by(raked(for_the_temple, [:middle]))
  expect Commission.temple.suitable(raked(for_the_temple, [:top])) == 0
}

test "raked ash falls in the hour that its logs are burned" {
  plan = Plan { items: stacked("Cc"), orders: scheduled("0\n2 0 5 0 0 0 0 0 0 0 0 1") }
  (plain, night, space) = (Night.fire(plan), raked(plan, [:low]), place_space(15))
  expect [0, 12, 24, 36, 132, 144].map(
    at => night.history[at][space].ash - plain.history[at][space].ash
  ) == [0, 2000, 2000, 7000, 7000, 8000]
}

test "a pot that's bricked in gets no raked ash, but one in a dead end gets it all" {
  orders = scheduled("0\n3 4")
  walled = Plan { items: stacked(".. ## ##\n## Cc Jx ##\n.. ## ## Bc"), orders }
  expect gains(walled, [:low]) == [7, 0, 0] and ash(raked(walled, [:low]), [11, 12]) == [0, 0]

  dead_end = Plan { items: stacked(".. ## ##\n## Cc Jx ..\n.. ## ## Bc"), orders }
  expect gains(dead_end, [:low]) == [7, 7, 7] and ash(Night.fire(dead_end), [11]) == [0]
}

test "a pot that's open only to a flue gets no raked ash, however the flues are set" {
  items = stacked("..\n.. .. .. .. ##\n.. .. .. ## Cc\n.. .. .. .. ##")
  var plan = Plan { items, orders: scheduled("0\n1 2 4 8") }
  plan = with_openings(plan, loaded([:set(:low_low, :shut)]), [1])
  plan = with_openings(plan, loaded([:set(:low_high, :shut), :set(:low_vent, :open)]), [2])
  expect gains(plan, [:low]) == [0]
}

// For each space, whether it can be walked to from a chamber's trench, round the firebricks.
fn is_open(plan: Plan, hour: Hour, chamber: Chamber) -> List<Bool> {
  var seen = List.filled(space_count, false), ahead: List<(Int, Int)> = [(3, 0)]
  while ahead.pop() is some((row, column)) {
    if not (0 <= row < 5 and 0 <= column < 6) { continue }
    space = kiln.space_at(chamber, row, column)
    if seen[space] or plan.loading_in(hour).item_in(space) == :brick { continue }
    seen[space] = true
    ahead.extend([(row - 1, column), (row + 1, column), (row, column - 1), (row, column + 1)])
  }

  seen
}

// A plain model, which takes the unraked night and sprinkles it one hour and one pot at a time.
fn sprinkled(plain: Night, raking: [Bool]) -> List<heat.Spots> {
  var history = plain.history
  for hour in 0..12 {
    for at, stoker in [Stoker.low, Stoker.middle, Stoker.top] {
      if not raking[at] or plain.draughts[hour].air_through(Chamber.all[at]) == 0 { continue }
      open = is_open(plain.plan, hour, Chamber.all[at])
      for pot in plain.pieces.filter(it => it.place / 20 == at and open[place_space(it.place)]) {
        for reading in 12 * hour + 1..=144 {
          history[reading][place_space(pot.place)].ash += 1000
            * plain.ledger.filled.get(hour, stoker)
        }
      }
    }
  }

  history
}

test "whatever the plan, raking adds just that ash, and changes nothing else" (
  crowd: Crowd,
  settings: List<(Hour, Opening, Gap)>,
  turns: [Logs; 48],
  raking: [Bool; 3],
) {
  set_time_limit(120s)
  var plan = Plan { items: crowd.loading().items, orders: Schedule { turns: turns.map(it => it) } }
  for (hour, opening, gap) in settings { plan.apply(:set_gap(hour, opening, gap)) }
  (plain, night) = (Night.fire(plan), Night.fire(Plan { ..plan, raking }))
  expect night.history == sprinkled(plain, raking) and night.ledger == plain.ledger
}

test "however firebricks stand by a chamber's flues, raking reaches just the pots that are open" {
  set_time_limit(120s)
  first = 20 * each(0..3)
  for choice in 0..32 {
    places = [3, 4, 8, 14, 19].map(at => Place(first + at))
    plan = bricked(
      List.filled_by(5, at => at).filter(at => (choice >> at) % 2 == 1).map(at => places[at])
    )
    expect raked(plan, Chamber.all).history == sprinkled(Night.fire(plan), [true; 3])
  }
}

test "with no firebricks, every pot in a raked chamber gains alike, however it's stacked" (
  crowd: Crowd,
) {
  items = crowd.items.map(item => if item == :brick {
    :pot(Pot { shape: :jar, glaze: :bare })
  } else {
    item
  })

  plan = Plan { items, orders: scheduled("9\n1 1\n0 3\n0 0 5") }
  expect gains(plan, Chamber.all) == Night.fire(plan).pieces.map(it => [2, 3, 5][it.place / 20])
}

fn bricked(places: [Place]) -> Plan {
  var plan = copy first_plan
  for place in places { plan.apply(:put(place, :brick)) }
  plan
}

test "raked ash doesn't go round by the flues to a pot that's bricked off from its chamber" {
  (amber_cup, lapis_jar, lapis_bowl) = (49, 40, 29)
  top = raked(bricked([44, 48, 54]), [:top])
  expect piece(top, amber_cup).exposure.peak() == 15
  expect ash(top, [amber_cup, lapis_jar]) == [0, 18]
  expect ash(raked(bricked([24, 28, 34]), [:middle]), [lapis_bowl]) == [0]
}

test "the bowl in the dead end below a firebrick gets all of Kenji's raked ash" {
  plan = bricked([9])
  expect [raked(plan, []), raked(plan, [:low])].map(night => ash(night, [4])[0]) == [0, 13]
}

test "raked ash gets past a wall of firebricks by going under the arch" {
  (amber_bowl, amber_cup) = (44, 49)
  plan = bricked([41, 46, 51, 56])
  expect ash(raked(plan, []), [amber_bowl, amber_cup]) == [0, 12]
  expect ash(raked(plan, [:top]), [amber_bowl, amber_cup]) == [12, 24]
}
