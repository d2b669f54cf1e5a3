// Five minutes of fire. The air takes up heat and ash at each hearth, and leaves them on its way.
//
// Warmth is in hundredths of a degree above the night air, and settled ash is in milligrams.
// They're whole numbers, so that a claim can say that a place got exactly none.
import ./draught { Draught, Stream }
import ./kiln { Space, space_count }
import ./loading { Loading, is_bricked_off, is_walled_off }
import ./wood { Hour, Logs, Schedule, Stoker }

const night_air_degrees = 15

// A wood flame gets no hotter than this, however much is thrown on it.
const hottest_flame = 155_000

// Air that's cooler than this many degrees doesn't show as flame.
pub const dullest_flame = 250

// What a log an hour adds to a single unit of air.
const warmth_per_log = 115_000_000
const ash_per_log = 4_500_000

// How much heat it takes to warm a space, in units of air.
const shelf_mass = 2000
const mass_per_bulk = 250

// The walls lose one part in this many of their warmth at each reading.
const readings_to_cool = 44

// The air as it leaves a space.
pub data Flame { warmth: Int = 0, ash: Int = 0 }

// A space's shelf, walls and pot, which share one temperature, and the flame that has just passed.
pub data Spot { warmth: Int = 0, ash: Int = 0, flame: Flame = Flame {} }

pub fn Spot.degrees(self) -> Int { night_air_degrees + @warmth / 100 }
pub fn Spot.is_cold(self) -> Bool { @warmth == 0 }
pub fn Spot.grams_of_ash(self) -> Int { @ash / 1000 }
pub fn Spot.dusted(self, grams: Int) -> Spot { Spot { ..self, ash: @ash + 1000 * grams } }
pub fn Flame.degrees(self) -> Int { night_air_degrees + @warmth / 100 }
pub fn Flame.is_visible(self) -> Bool { @degrees() >= dullest_flame }

pub type Spots = List<Spot> where it.size == space_count

pub fn cold_kiln() -> Spots { List.filled(space_count, Spot {}) }

// Whose wood burns in a space.
pub fn stoker_at(space: Space) -> Stoker? {
  claim every stoker: Stoker {
    (result == stoker) == match stoker.chamber {
      none => space == kiln.firebox
      some(chamber) => any row: kiln.Row { space == kiln.space_at(chamber, row, 0) }
    }
  }

  if space == kiln.firebox { return :firebox }
  cell = try kiln.cell_of(space)
  if cell.column != 0 { return none }
  Stoker.all[Int(cell.chamber) + 1]
}

// The logs an hour that burn at a space's hearth, and all the air that they burn in.
pub data Fire { logs: Logs = 0, air: Int = 0 } where air >= 0
pub type Fires = List<Fire> where it.size == space_count

pub fn fires(draught: Draught, filled: Schedule, hour: Hour) -> Fires {
  claim every space: Space {
    result[space].logs == (stoker_at(space).map(stoker => filled.get(hour, stoker)) else 0)
  }

  var air = List.filled(Stoker.all.size, 0)
  for space in 0..space_count {
    if stoker_at(space) is some(stoker) { air[Int(stoker)] += draught.air_in(space) }
  }

  List.filled_by(space_count, space => {
    stoker = stoker_at(space) else return Fire {}
    Fire { logs: filled.get(hour, stoker), air: air[Int(stoker)] }
  })
}

// Whether these spaces are as cold and clean as they were at dusk, with no flame in them.
pub spec fn are_untouched(region: Set<Space>, spots: Spots) -> Bool {
  every space: Space {
    if region.has(space) { spots[space] == Spot {} }
  }
}

// Whether a region has no fire of its own, and no open passage to one.
pub spec fn is_sheltered(region: Set<Space>, loading: Loading, burning: Fires) -> Bool {
  is_walled_off(region, loading) and every space: Space {
    if region.has(space) { burning[space].logs == 0 }
  }
}

// Whether a spot is no colder than the night and no hotter than a flame, and its ash isn't
// negative.
pub spec fn Spot.is_in_range(self) -> Bool {
  0 <= @warmth <= hottest_flame and @ash >= 0 and @flame.is_in_range()
}

spec fn Flame.is_in_range(self) -> Bool { 0 <= @warmth <= hottest_flame and @ash >= 0 }

pub spec fn are_in_range(spots: Spots) -> Bool {
  every space: Space { spots[space].is_in_range() }
}

// Whether each space is just what its own hearth and its own inflows have made of it. Nothing else
// comes into it, so nothing arrives by a blocked passage, whatever burns on either side.
pub spec fn flames_follow_the_air(
  before: Spots,
  after: Spots,
  loading: Loading,
  draught: Draught,
  burning: Fires,
) -> Bool {
  every space: Space { is_reached(space, before, after, loading, draught, burning) }
}

spec fn is_reached(
  space: Space,
  before: Spots,
  after: Spots,
  loading: Loading,
  draught: Draught,
  burning: Fires,
) -> Bool {
  any arriving: Flame, air: Int {
    is_mixture(arriving, draught.inflows[space], after)
      and draught.air_in(space) returns _
      and draught.air_in(space) == air
      and before[space].passed_by(arriving, burning[space], air, loading.bulk_in(space)) returns _
      and before[space].passed_by(arriving, burning[space], air, loading.bulk_in(space))
        == after[space]
  }
}

// Each stream counts by its share of the air, and no other flame counts at all.
spec fn is_mixture(flame: Flame, streams: [Stream], spots: Spots) -> Bool {
  air = streams.sum(stream => stream.air)
  if air == 0 { return flame == Flame {} }
  flame.warmth == streams.sum(stream => stream.air * spots[stream.from].flame.warmth) / air
    and flame.ash == streams.sum(stream => stream.air * spots[stream.from].flame.ash) / air
}

spec fn warmth_in(region: Set<Space>, spots: Spots) -> Int {
  range_list(0, space_count).sum(space => if region.has(space) { spots[space].warmth } else { 0 })
}

// Whether only warmth has moved, and none of it into or out of a region that's bricked off.
pub spec fn glow_stays_behind_bricks(before: Spots, after: Spots, loading: Loading) -> Bool {
  (every space: Space {
    after[space].flame == before[space].flame and after[space].ash == before[space].ash
  })
    and every region: Set<Space> {
      if is_bricked_off(region, loading) { warmth_in(region, after) == warmth_in(region, before) }
    }
}

// Whether five minutes passed with the flames and then the glow, and with nothing else.
pub spec fn is_next(
  before: Spots,
  after: Spots,
  loading: Loading,
  draught: Draught,
  burning: Fires,
) -> Bool {
  opaque

  any heated: Spots {
    flames_follow_the_air(before, heated, loading, draught, burning)
      and glow_stays_behind_bricks(heated, after, loading)
  }
}

pub fn advanced(before: Spots, loading: Loading, draught: Draught, burning: Fires) -> Spots {
  proved require draught.keeps_to_open_passages(loading) and draught.is_in_order()
  claim is_next(before, result, loading, draught, burning)
  claim if are_in_range(before) { are_in_range(result) }
  claim every region: Set<Space> {
    if is_sheltered(region, loading, burning) and are_untouched(region, before) {
      are_untouched(region, result)
    }
  }

  var spots: Spots = copy before
  carry_flames(edit spots, loading, draught, burning)
  spread_glow(edit spots, loading, draught)
  spots
}

fn carry_flames(edit spots: Spots, loading: Loading, draught: Draught, burning: Fires) {
  proved require draught.keeps_to_open_passages(loading) and draught.is_in_order()
  claim flames_follow_the_air(old spots, spots, loading, draught, burning)
  claim if are_in_range(old spots) { are_in_range(spots) }
  claim every region: Set<Space> {
    if is_sheltered(region, loading, burning) and are_untouched(region, old spots) {
      are_untouched(region, spots)
    }
  }

  for done, space in draught.downwind {
    invariant every at in 0..done {
      is_reached(draught.downwind[at], old spots, spots, loading, draught, burning)
    }

    invariant every at in done..draught.downwind.size {
      spots[draught.downwind[at]] == (old spots)[draught.downwind[at]]
    }

    spec earlier = spots
    arriving = mixed(draught.inflows[space], spots)
    spots[space] = spots[space].passed_by(
      arriving,
      burning[space],
      draught.air_in(space),
      loading.bulk_in(space),
    )

    // This space feeds none that came before it, so those still hold.
    prove every at in 0..=done {
      is_reached(draught.downwind[at], old spots, spots, loading, draught, burning)
    } by {
      only_sources_are_mixed(draught.inflows[draught.downwind[at]], earlier, spots)
    }
  }
}

fn spread_glow(edit spots: Spots, loading: Loading, draught: Draught) {
  proved require draught.keeps_to_open_passages(loading)
  claim glow_stays_behind_bricks(old spots, spots, loading)
  claim if are_in_range(old spots) { are_in_range(spots) }
  claim every region: Set<Space> {
    if is_walled_off(region, loading) and are_untouched(region, old spots) {
      are_untouched(region, spots)
    }
  }

  for duct in draught.ducts {
    if not kiln.share_chamber(duct.from, duct.to) { continue }
    glow = radiated(spots[duct.from].warmth, spots[duct.to].warmth)
    spec earlier = spots
    spots[duct.from].warmth -= glow
    spec midway = spots
    spots[duct.to].warmth += glow

    // What one end loses the other gains, and no brick lies between them.
    prove every region: Set<Space> {
      if is_bricked_off(region, loading) { warmth_in(region, spots) == warmth_in(region, earlier) }
    } by {
      one_change_adds_up(region, earlier, midway, duct.from)
      one_change_adds_up(region, midway, spots, duct.to)
    }
  }
}

// This is told of nothing but its own space, and the air that arrives there.
fn Spot.passed_by(self, arriving: Flame, fire: Fire, air: Int, bulk: Int) -> Spot {
  claim if @is_in_range() and arriving.is_in_range() and air >= 0 and 0 <= bulk <= 5 {
    result.is_in_range()
  }

  var spot = Spot { ..self, flame: if air > 0 { arriving.fed(fire) } else { Flame {} } }
  spot.absorb(air, bulk)
  spot
}

fn mixed(streams: [Stream], spots: Spots) -> Flame {
  claim is_mixture(result, streams, spots)
  claim if are_in_range(spots) { result.is_in_range() }
  claim if every stream in streams { spots[stream.from].flame == Flame {} } { result == Flame {} }

  var air = 0, warmth = 0, ash = 0
  for stream in streams {
    invariant if are_in_range(spots) { 0 <= warmth <= air * hottest_flame and ash >= 0 }

    air += stream.air
    warmth += stream.air * spots[stream.from].flame.warmth
    ash += stream.air * spots[stream.from].flame.ash
  }

  if air == 0 { Flame {} } else { Flame { warmth: warmth / air, ash: ash / air } }
}

// With no air the logs only smoulder away.
fn Flame.fed(self, fire: Fire) -> Flame {
  if fire.logs == 0 or fire.air == 0 { return self }
  Flame {
    warmth: min(@warmth + fire.logs * warmth_per_log / fire.air, hottest_flame),
    ash: @ash + fire.logs * ash_per_log / fire.air,
  }
}

// A bulky pot takes more from the flame, which leaves less for whatever stands behind it.
fn Spot.absorb(edit self, air: Int, bulk: Int) {
  mass = shelf_mass + mass_per_bulk * bulk

  // The air gives up a percentage of its extra warmth, and then drops a percentage of its ash.
  given = if air > 0 { (@flame.warmth - @warmth) * (12 + 3 * bulk) / 100 } else { 0 }
  @flame.warmth -= given
  lost = @warmth / readings_to_cool

  // The limit on the air keeps a space from getting hotter than its flame.
  @warmth += given * min(air, 3 * mass) / mass - lost

  settling = @flame.ash * (3 + 5 * bulk) / 100
  @flame.ash -= settling
  @ash += settling * air / 3000
}

// Neighbors warm each other by their glow, which counts for more as they get hotter.
fn radiated(from: Int, to: Int) -> Int {
  claim if 0 <= from <= hottest_flame and 0 <= to <= hottest_flame {
    min(0, from - to) <= result <= max(0, from - to)
  }

  (from - to) * (10 + (from + to) / 9000) / 1000
}

proof fn only_sources_are_mixed(streams: [Stream], one: Spots, other: Spots) {
  require every stream in streams { one[stream.from] == other[stream.from] }

  claim every flame: Flame {
    is_mixture(flame, streams, one) == is_mixture(flame, streams, other)
  }
}

proof fn one_change_adds_up(region: Set<Space>, before: Spots, after: Spots, changed: Space) {
  require every space: Space { space == changed or after[space] == before[space] }

  claim warmth_in(region, after)
    == warmth_in(region, before)
      + if region.has(changed) { after[changed].warmth - before[changed].warmth } else { 0 }
}
