import ./helpers { Crowd, Tweak, loaded }
import ./kiln { space_at }
import ./pots { Pot }

test "as much air leaves each cell as enters it" (tweaks: List<Tweak>) {
  draught = Draught.of(loaded(tweaks))
  streams = draught.streams()
  for space in 0..kiln.cell_count {
    leaving = streams.filter(stream => stream.from == space).sum(stream => stream.air)

    // Each of a cell's four streams is rounded by up to half a unit.
    expect (draught.air_in(space) - leaving).abs() <= 2
  }
}

test "each space comes after those that feed it" (tweaks: List<Tweak>) {
  draught = Draught.of(loaded(tweaks))
  expect draught.downwind.size == space_count
  for at, space in draught.downwind {
    expect draught.inflows[space].all(stream => draught.downwind[..at].has(stream.from))
  }
}

test "with the vents shut, all the air climbs through every chamber" {
  draught = Draught.of(Loading {})
  drawn = draught.air_in(kiln.firebox)
  expect 9000 < drawn < 11_000
  for chamber in Chamber.all { expect (draught.air_through(chamber) - drawn).abs() <= 2 }
}

test "one shut wall stops the whole kiln, until a vent below it is opened" {
  loading = loaded([:set(:middle_high, :shut), :set(:middle_low, :shut)])
  expect Draught.of(loading).streams().is_empty()
  draught = Draught.of(loaded([:set(:middle_vent, :open)], from: loading))
  expect draught.air_through(:middle) > 1000 and draught.air_through(:top) == 0
}

test "air that comes back down through a flue isn't counted twice" {
  // Some air goes up through one flue and back through the other, on its way to the vent.
  draught = Draught.of(loaded([
    :set(:low_vent, :open), :set(:middle_high, :shut), :set(:middle_low, :shut),
  ]))
  expect draught.streams()
    .any(stream => Chamber.middle.holds(stream.from) and Chamber.low.holds(stream.to))
  expect draught.air_through(:low) == draught.air_in(kiln.firebox)
  expect 0 < draught.air_through(:middle) < 1000 and draught.air_through(:top) == 0
}

test "no chamber draws more air than the one below it" (crowd: Crowd) {
  draught = Draught.of(crowd.loading())
  expect draught.air_through(:low) == draught.air_in(kiln.firebox)

  // Each of a wall's two streams is rounded by up to half a unit.
  expect draught.air_through(:middle) <= draught.air_through(:low) + 2
  expect draught.air_through(:top) <= draught.air_through(:middle) + 2
}

test "a half-shut flue passes less than an open one" {
  half = Draught.of(loaded([:set(:top_high, :half), :set(:top_low, :half)]))
  expect 0 < half.air_in(kiln.chimney) < Draught.of(Loading {}).air_in(kiln.chimney) * 3 / 4
}

test "air goes round a crowded shelf" {
  jar = Pot { shape: :jar, glaze: :bare }
  crowded = Draught.of(loaded(List.filled_by(4, at => Tweak.put(10 + at, :pot(jar)))))
  empty = Draught.of(Loading {})
  expect crowded.air_in(space_at(:low, 2, 3)) < empty.air_in(space_at(:low, 2, 3)) / 2
  expect crowded.air_in(space_at(:low, 1, 3)) > empty.air_in(space_at(:low, 1, 3))
}

// Spreads out from the firebox, as far as the open air and no further.
fn within_reach(loading: Loading) -> Set<Space> {
  var reached = Set<Space>(), waiting: List<Space> = [kiln.firebox]
  while waiting.pop() is some(space) {
    if reached.has(space) or loading.item_in(space) == :brick { continue }
    reached.add(space)
    if kiln.is_outdoors(space) { continue }
    for other in 0..space_count {
      if kiln.are_neighbors(space, other) { waiting.push(other) }
    }

    for opening in Opening.all.filter(opening => loading.gap(opening) != :shut) {
      if opening.from == space { waiting.push(opening.to) }
      if opening.to == space { waiting.push(opening.from) }
    }
  }

  reached
}

test "the kiln draws just if there's a way out, and only where the firebox's air can reach" (
  crowd: Crowd,
) {
  draught = Draught.of(crowd.loading())
  reached = within_reach(crowd.loading())
  has_way_out =
    reached.has(kiln.chimney) or Chamber.all.any(chamber => reached.has(kiln.above_roof(chamber)))
  expect (draught.air_in(kiln.firebox) > 0) == has_way_out
  expect draught.streams().all(stream => reached.has(stream.from) and reached.has(stream.to))
}

test "a shut flue carries no air, and the open one beside it carries more" {
  all_open = Loading { gaps: List.filled(Opening.all.size, :open) }
  for (shut, beside) in [
    (Opening.firebox_high, Opening.firebox_low),
    (:low_high, :low_low),
    (:middle_high, :middle_low),
    (:top_high, :top_low),
  ] {
    for (one, other) in [(shut, beside), (beside, shut)] {
      loading = loaded([:set(one, :shut)], from: all_open)
      expect air_along(all_open, one) > 0 and air_along(loading, one) == 0
      expect air_along(loading, other) > air_along(all_open, other)
    }
  }
}

fn air_along(loading: Loading, opening: Opening) -> Int {
  ends = [opening.from, opening.to]
  Draught.of(loading)
    .streams()
    .filter(stream => ends.has(stream.from) and ends.has(stream.to))
    .sum(stream => stream.air)
}
