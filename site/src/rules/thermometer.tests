import ./helpers { fired_steadily, loaded, shelved, steady_firebox }
import ./kiln { space_at }
import ./loading { Loading }
import ./notation { scheduled, stacked }

test "a chamber's thermometer is the average of its own twenty places" {
  night = fired_steadily(Loading {}, scheduled(steady_firebox))
  var total = 0
  for row in 0..4 {
    for column in 1..=5 {
      total += night.history[100][space_at(:middle, row, column)].degrees()
    }
  }

  expect readings(night, :middle)[100] == total / 20
}

test "firebricks don't make a chamber's thermometer read colder than all its pots" {
  night = fired_steadily(
    shelved("Cc Cc Cc Cc Cc\n".repeat(3) + "## ## ## ## ##"),
    scheduled(steady_firebox),
  )
  coolest =
    night.pieces.map(piece => piece.exposure.degrees[100]).min() else panic("pots were stacked")
  expect readings(night, :low)[100] >= coolest
}

test "a chamber that's all firebrick has its thermometer in the crown" {
  night = fired_steadily(shelved("## ## ## ## ##\n".repeat(4).trim()), scheduled(steady_firebox))
  expect readings(night, :low) == List.filled(dawn + 1, 15)
  vented = loaded([:set(:low_vent, :open)], from: night.plan.loading_in(0))
  expect readings(fired_steadily(vented, scheduled(steady_firebox)), :low)[100] > 1000
}

test "the firebox's thermometer is in the firebox" {
  night = fired_steadily(Loading {}, scheduled(steady_firebox))
  expect readings(night, :firebox) == night.history.map(spots => spots[kiln.firebox].degrees())
}
