import ./helpers { shelved }
import ./kiln { space_at }

// What each space's warmth is after a moment of glow, with one space at 1,000 degrees.
fn after_glow(hot: Space, loading: Loading) -> List<Int> {
  var spots: Spots = cold_kiln()
  spots[hot].warmth = 100_000
  spread_glow(edit spots, loading, Draught.of(loading))
  spots.map(spot => spot.warmth)
}

test "a hot shelf warms its neighbors, but nothing beyond a firebrick" {
  (hot, beside, beyond) = (space_at(:low, 3, 1), space_at(:low, 3, 2), space_at(:low, 3, 3))
  open = after_glow(hot, Loading {})
  expect open[hot] < 100_000 and open[beside] > 1000 and open[beyond] > 0
  bricked = after_glow(hot, shelved(".. ##"))
  expect bricked[beside] == 0 and bricked[beyond] == 0
}

test "no glow passes through a flue, even an open one" {
  expect after_glow(space_at(:low, 3, 5), Loading {})[space_at(:middle, 2, 0)] == 0
  expect after_glow(kiln.firebox, Loading {}).count(warmth => warmth > 0) == 1
}

test "a spot reads in whole degrees from a night of 15, and in whole grams" {
  spot = Spot { warmth: 118_599, ash: 19_999, flame: Flame { warmth: 130_000, ash: 70_000 } }
  expect spot.degrees() == 1200 and spot.grams_of_ash() == 19 and spot.flame.degrees() == 1315
}
