import ./finish { Exposure, judge }
import ./helpers { clammed_up, for_the_temple }
import ./notation { scheduled, stacked }
import ./plan { Plan, first_plan }
import ./pots { Glaze, Shape }
import ./wood { Hour }

// Every shelf is stacked alike, and so is every chamber. The firebox is shut once Hana has thrown
// her last log.
fn fired_full_of(shelf: Str, orders: Str) -> Night {
  shelves = "{shelf} {shelf} {shelf}\n".repeat(4).trim()
  plan = Plan { items: stacked(shelves), orders: scheduled(orders) }
  idle = Hour.of(orders.lines()[0].words().list().size) else return Night.fire(plan)
  Night.fire(clammed_up(plan, idle))
}

// Fires again as a potter would, with each pot in a glaze that suits the heat at its place.
fn reglazed(night: Night) -> Night {
  var plan = night.plan
  for piece in night.pieces {
    pots = Glaze.all.map(glaze => Pot { ..piece.pot, glaze })
    pot = pots.first_where(pot => judge(pot, piece.exposure) == :melted) else continue
    plan.apply(:put(piece.place, :pot(pot)))
  }

  Night.fire(plan)
}

const long_firing = "3 5 7 10 11 11 11 11 11 11\n0\n0 0 0 0 2 3 3 3 3 3\n0 0 0 0 2 2 2 2 2 2"
const quick_firing = "4 7 10 11 11\n0\n0 1 2 3 3\n0 1 1 3 3"

test "the first load meets no commission" {
  night = Night.fire(first_plan)
  expect not Commission.all.any(commission => commission.is_met_by(night))
}

test "every commission can be met" {
  expect Commission.tea_house.is_met_by(fired_full_of("Bc Bc Bc Bc Bc", long_firing))
  expect Commission.collector.is_met_by(
    fired_full_of("Jx .. .. .. ..", "2 3 4 6 8 10 12 12 12 12 12 12")
  )
  expect Commission.woodcutter.is_met_by(reglazed(fired_full_of("Ca Ca Ca Ca Ca", quick_firing)))
  expect Commission.market.is_met_by(reglazed(fired_full_of("Ca Ca Ca Ca Ca", long_firing)))
  expect Commission.temple.is_met_by(Night.fire(for_the_temple))
}

test "the woodcutter takes nothing from a firing of 61 logs" {
  night = reglazed(fired_full_of("Ca Ca Ca Ca Ca", quick_firing))
  expect night.ledger.filled.total() == 60
  var orders = night.ledger.ordered
  orders.set(11, :top, 1)
  expect Commission.woodcutter.suitable(Night.fire(Plan { ..night.plan, orders })) == 0
}

fn piece(shape: Shape, glaze: Glaze, ash: Int) -> Piece {
  Piece {
    place: 0,
    pot: Pot { shape, glaze },
    exposure: Exposure { degrees: [15], ash },
    finish: :melted,
  }
}

test "each client is particular" {
  expect Commission.tea_house.suits(piece(:bowl, :celadon, 0))
  expect not Commission.tea_house.suits(piece(:cup, :celadon, 0))
  expect Commission.collector.suits(piece(:jar, :bare, 80))
  expect not Commission.collector.suits(piece(:jar, :bare, 79))
  expect not Commission.collector.suits(piece(:jar, :shino, 80))
  expect Commission.temple.suits(piece(:jar, :shino, 8))
  expect not Commission.temple.suits(piece(:jar, :shino, 9))
}
