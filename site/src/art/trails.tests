import ../rules/helpers { Change, loaded }
import ../rules/loading { Loading }
import ./layout { Rect }

// The edge is left out, since a wisp may brush past a brick.
fn is_well_inside(point: Point, box: Rect) -> Bool {
  box.x + 4.0 < point.x < box.right() - 4.0 and box.y + 4.0 < point.y < box.bottom() - 4.0
}

test "no trail is drawn through a firebrick or a shut opening" (changes: List<Change>) {
  loading = loaded(changes)
  var blocked = Opening.all.filter(opening => loading.gap(opening) == :shut).map(layout.hole)
  for place, item in loading.items {
    if item == :brick { blocked.push(layout.place(place)) }
  }

  for trail in trails_of(Draught.of(loading)) {
    for step in 0..trail.legs.size * 2 {
      point = trail.point_at(F64(step) / 2.0)
      expect not blocked.any(box => is_well_inside(point, box))
    }
  }
}

test "in an open kiln, the trails run from the firebox to the chimney" {
  trails = trails_of(Draught.of(Loading {}))
  expect trails.size > 50
  expect trails.all(trail => trail.leg_at(0.0).space == kiln.firebox)
  expect trails.all(trail => trail.leg_at(999.0).space == kiln.chimney)
}
