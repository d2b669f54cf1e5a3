import ../rules/helpers { Crowd, Tweak, loaded, low_chamber_alone, with_openings }
import ../rules/loading { Loading }
import ../rules/notation { scheduled }
import ../rules/plan { Plan, first_plan }
import ./layout { Rect }

// The edge is left out, since a wisp may brush past a brick.
fn is_well_inside(point: Point, box: Rect) -> Bool {
  box.x + 4.0 < point.x < box.right() - 4.0 and box.y + 4.0 < point.y < box.bottom() - 4.0
}

test "no trail is drawn through a firebrick or a shut opening" (tweaks: List<Tweak>) {
  loading = loaded(tweaks)
  var blocked = Opening.all.filter(opening => loading.gap(opening) == :shut).map(layout.hole)
  for place, item in loading.items {
    if item == :brick { blocked.push(layout.place(place)) }
  }

  for trail in trails_of(Draught.of(loading)) {
    for step in 0..trail.legs.size * 2 {
      point = trail.point_at(F64(step) / 2.0)
      expect not blocked.any(box => is_well_inside(point, box))
    }
  }
}

test "in an open kiln, the trails run from the firebox to the chimney" {
  trails = trails_of(Draught.of(Loading {}))
  expect trails.size > 50
  expect trails.all(trail => trail.leg_at(0.0).space == kiln.firebox)
  expect trails.all(trail => trail.leg_at(999.0).space == kiln.chimney)
}

// Whether a trail goes through each opening, and whether any air does.
fn trails_and_air(loading: Loading) -> (List<Bool>, List<Bool>) {
  draught = Draught.of(loading)
  stops = trails_of(draught).flat_map(trail => trail.legs).map(leg => leg.to)
  (
    Opening.all.map(opening => stops.any(stop => {
      offset = stop - layout.hole(opening).center()
      offset.x.abs() < 8.0 and offset.y.abs() < 11.0
    })),
    Opening.all.map(opening => {
      ends = [opening.from, opening.to]
      draught.streams().any(stream => ends.has(stream.from) and ends.has(stream.to))
    }),
  )
}

test "a trail goes through each opening that passes air, however little" (crowd: Crowd) {
  (has_trail, has_air) = trails_and_air(Loading { ..crowd.loading(), items: first_plan.items })
  expect has_trail == has_air
}

test "ash blows the way that the air did while it fell, whatever the air did before and after" {
  space = kiln.space_at(:low, 3, 4)
  (burning, idle) = each((low_chamber_alone, Loading {}), (Loading {}, low_chamber_alone))
  plan = with_openings(Plan.steady(idle, scheduled("0 0 0 0 0 9")), burning, [5])
  wind = ash_wind(Night.fire(plan), space)
  (from_burning, from_idle) =
    (wind - wind_in(Draught.of(burning), space), wind - wind_in(Draught.of(idle), space))
  expect from_burning.x.hypot(from_burning.y) < 0.001 and from_idle.x.hypot(from_idle.y) > 0.5
}
