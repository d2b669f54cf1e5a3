// Paths through the kiln that wisps of air and tongues of flame follow. Each takes a turning as
// often as the air does, so they crowd where the draught is strong.
import ../rules/draught { Draught, Stream }
import ../rules/kiln { Opening, Space }
import ../rules/night { Night, readings_per_hour }
import ./color { noise }
import ./layout { Point, center_of }

const air_per_trail = 110

// A curve across one space.
pub data Leg { space: Space, from: Point, bend: Point, to: Point }
pub data Trail { legs: List<Leg> }

pub fn trails_of(draught: Draught) -> List<Trail> {
  var outflows = List.filled(kiln.space_count, List<Stream>())
  for stream in draught.streams() { outflows[stream.from].push(stream) }
  count = draught.air_in(kiln.firebox).ceil_div(air_per_trail)
  var trails = List.filled_by(count, seed => follow(outflows, seed))

  // Chance can leave out an opening that passes little air, though flame goes that way too.
  for stream in draught.streams() {
    if kiln.share_chamber(stream.from, stream.to) { continue }
    if trails.any(trail => trail.takes(stream)) { continue }
    trails.push(follow(steered(copy outflows, draught, stream), trails.size))
  }

  trails
}

fn Trail.takes(self, stream: Stream) -> Bool {
  at = @legs.find_where(leg => leg.space == stream.from) else return false
  @legs.get(at + 1)?.space == stream.to
}

// Leaves just one way from the firebox, which is how most of this stream's air comes.
fn steered(
  take outflows: List<List<Stream>>,
  draught: Draught,
  last: Stream,
) -> List<List<Stream>> {
  var stream = last
  loop {
    outflows[stream.from] = [stream]
    stream = draught.inflows[stream.from].max_by(inflow => inflow.air) else return outflows
  }
}

fn follow(outflows: [List<Stream>], seed: Int) -> Trail {
  // Each trail keeps to its own side of every space, so that they fill the width of a shelf.
  lane = Point { x: 22.0 * (noise(seed, salt: 90) - 0.5), y: 30.0 * (noise(seed, salt: 91) - 0.5) }
  var legs = List<Leg>(), space: Space = kiln.firebox
  var from = Point { x: layout.firebox.x + 30.0 + lane.x, y: layout.firebox.bottom() - 12.0 }
  while pick(outflows[space], noise(seed, salt: legs.size)) is some(stream) {
    to = crossing(stream)
      + lane * if kiln.share_chamber(stream.from, stream.to) { 1.0 } else { 0.7 }
    legs.push(Leg { space, from, bend: center_of(space) + lane, to })
    (space, from) = (stream.to, to)
  }

  if kiln.is_outdoors(space) { legs.extend(way_out(space, from, lane)) }
  Trail { legs }
}

fn pick(streams: [Stream], chance: F64) -> Stream? {
  var rest = chance * F64(streams.sum(stream => stream.air))
  for stream in streams {
    rest -= F64(stream.air)
    if rest < 0.0 { return stream }
  }

  none
}

fn crossing(stream: Stream) -> Point {
  ends = [stream.from, stream.to]
  opening = Opening.all.first_where(opening => ends.has(opening.from) and ends.has(opening.to))
    else return (center_of(stream.from) + center_of(stream.to)) / 2.0
  layout.hole(opening).center()
}

// The legs that turn upward from the last opening, and rise out of the chimney or a vent.
fn way_out(space: Space, from: Point, lane: Point) -> List<Leg> {
  is_chimney = space == kiln.chimney
  x = if is_chimney { layout.chimney.center().x + lane.x } else { from.x + lane.x }
  top = if is_chimney { 14.0 } else { from.y - 60.0 }
  var y = from.y - 30.0
  var legs: List<Leg> = [
    Leg { space, from, bend: Point { x, y: from.y - 4.0 }, to: Point { x, y } },
  ]
  while y > top {
    legs.push(Leg {
      space,
      from: Point { x, y },
      bend: Point { x, y: y - 20.0 },
      to: Point { x, y: y - 40.0 },
    })

    y -= 40.0
  }

  legs
}

// `along` counts legs from the firebox, and stops at the trail's two ends.
pub fn Trail.leg_at(self, along: F64) -> read Leg { @legs[@index_at(along)] }

pub fn Trail.point_at(self, along: F64) -> Point {
  leg = @leg_at(along)
  part = (along - F64(@index_at(along))).clamp(0.0, 1.0)
  rest = 1.0 - part
  leg.from * (rest * rest) + leg.bend * (2.0 * rest * part) + leg.to * (part * part)
}

fn Trail.index_at(self, along: F64) -> Int { along.floor().to_int_clamped(0, @legs.size - 1) }

// The direction that a space's ash mostly blew in, as a step one unit long. Each hour counts by the
// ash that it left there.
pub fn ash_wind(night: Night, space: Space) -> Point {
  var wind = Point { x: 0.001, y: 0.0 }
  for hour, draught in night.draughts {
    fallen = night.history[(hour + 1) * readings_per_hour][space].ash
      - night.history[hour * readings_per_hour][space].ash
    wind += wind_in(draught, space) * F64(fallen)
  }

  wind / wind.x.hypot(wind.y)
}

// The direction that the air mostly blows in a space, as a step one unit long.
fn wind_in(draught: Draught, space: Space) -> Point {
  var wind = Point { x: 0.001, y: 0.0 }
  for stream in draught.inflows[space] {
    wind += (center_of(space) - center_of(stream.from)) * F64(stream.air)
  }

  wind / wind.x.hypot(wind.y)
}
