fn everyone_throws(logs: Logs) -> Schedule { Schedule { turns: List.filled(turn_count, logs) } }

test "with no orders the pile is untouched" {
  ledger = Ledger(Schedule {})
  expect ledger.pile_after(night_hours).left == 180
  expect ledger.unfilled() == 0 and ledger.runs_out_at() is none
}

test "the pile runs out partway through a turn, and later turns get nothing" {
  // Four hours take 176 logs, which leaves four for Hana in the fifth.
  ledger = Ledger(everyone_throws(11))
  expect ledger.pile_after(4).burned == 176 and ledger.pile_after(4).left == 4
  expect ledger.filled.get(3, :top) == 11
  expect ledger.filled.get(4, :firebox) == 4
  expect ledger.filled.get(4, :low) == 0
  expect ledger.filled.get(11, :firebox) == 0
  expect ledger.runs_out_at() == 4
  expect ledger.unfilled() == 528 - 180
}

test "orders that use the very last log are all filled" {
  var orders = everyone_throws(3)
  for hour in 0..night_hours { orders.set(hour, :firebox, 6) }
  ledger = Ledger(orders)
  expect ledger.filled == orders and ledger.runs_out_at() is none
  expect ledger.pile_after(night_hours).left == 0
}

test "the ledger matches handing out one log at a time" (wanted: [Logs; 48]) {
  ledger = Ledger(Schedule { turns: wanted.map(logs => logs) })
  var left = 180
  for hour in 0..night_hours {
    for stoker in Stoker.all {
      var carried = 0
      while carried < ledger.ordered.get(hour, stoker) and left > 0 {
        carried += 1
        left -= 1
      }

      expect ledger.filled.get(hour, stoker) == carried
    }

    expect ledger.pile_after(hour + 1).left == left
  }
}
