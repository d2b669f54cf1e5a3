// Five minutes of fire. The air takes up heat and ash at each hearth, and leaves them on its way.
//
// Warmth is in hundredths of a degree above the night air, and settled ash is in milligrams.
// They're whole numbers, so that a claim can say that a place got exactly none.
import ./draught { Draught, Stream }
import ./kiln { Space, space_count }
import ./loading { Loading, is_walled_off }
import ./wood { Hour, Schedule, Stoker }

const night_air_degrees = 15

// A wood flame gets no hotter than this, however much is thrown on it.
const hottest_flame = 155_000

// What a log an hour adds to a single unit of air.
const warmth_per_log = 115_000_000
const ash_per_log = 4_500_000

// How much heat it takes to warm a space, in units of air.
const shelf_mass = 2000
const mass_per_bulk = 250

// The walls lose one part in this many of their warmth at each reading.
const readings_to_cool = 44

// The air as it leaves a space.
pub data Flame { warmth: Int = 0, ash: Int = 0 }

// A space's shelf, walls and pot, which share one temperature, and the flame that has just passed.
pub data Spot { warmth: Int = 0, ash: Int = 0, flame: Flame = Flame {} }

pub fn Spot.degrees(self) -> Int { night_air_degrees + @warmth / 100 }
pub fn Spot.grams_of_ash(self) -> Int { @ash / 1000 }
pub fn Flame.degrees(self) -> Int { night_air_degrees + @warmth / 100 }

pub type Spots = List<Spot> where it.size == space_count

pub fn cold_kiln() -> Spots { List.filled(space_count, Spot {}) }

// Whose wood burns in a space.
pub fn stoker_at(space: Space) -> Stoker? {
  claim every stoker: Stoker {
    (result == stoker) == match stoker.chamber {
      none => space == kiln.firebox
      some(chamber) => any row: kiln.Row { space == kiln.space_at(chamber, row, 0) }
    }
  }

  if space == kiln.firebox { return :firebox }
  cell = try kiln.cell_of(space)
  if cell.column != 0 { return none }
  Stoker.all[Int(cell.chamber) + 1]
}

// The logs an hour that burn at a space's hearth, and all the air that they burn in.
pub data Fire { logs: Int = 0, air: Int = 0 }
pub type Fires = List<Fire> where it.size == space_count

pub fn fires(draught: Draught, filled: Schedule, hour: Hour) -> Fires {
  claim every space: Space {
    result[space].logs == (stoker_at(space).map(stoker => filled.get(hour, stoker)) else 0)
  }

  var air = List.filled(Stoker.all.size, 0)
  for space in 0..space_count {
    if stoker_at(space) is some(stoker) { air[Int(stoker)] += draught.air_in(space) }
  }

  List.filled_by(space_count, space => {
    stoker = stoker_at(space) else return Fire {}
    Fire { logs: filled.get(hour, stoker), air: air[Int(stoker)] }
  })
}

// Whether these spaces are as cold and clean as they were at dusk, with no flame in them.
pub spec fn are_untouched(region: Set<Space>, spots: Spots) -> Bool {
  every space: Space {
    if region.has(space) { spots[space] == Spot {} }
  }
}

// Whether a region has no fire of its own, and no open passage to one.
pub spec fn is_sheltered(region: Set<Space>, loading: Loading, burning: Fires) -> Bool {
  is_walled_off(region, loading) and every space: Space {
    if region.has(space) { burning[space].logs == 0 }
  }
}

pub fn advance(edit spots: Spots, loading: Loading, draught: Draught, burning: Fires) {
  proved require draught.keeps_to_open_passages(loading)
  claim every region: Set<Space> {
    if is_sheltered(region, loading, burning) and are_untouched(region, old spots) {
      are_untouched(region, spots)
    }
  }

  for space in draught.downwind {
    air = draught.air_in(space)
    arriving = mixed(draught.inflows[space], spots)
    spots[space].flame = if air > 0 { arriving.fed(burning[space]) } else { Flame {} }
    spots[space].absorb(air, loading.bulk_in(space))
  }

  for duct in draught.ducts {
    if not kiln.share_chamber(duct.from, duct.to) { continue }
    glow = radiated(spots[duct.from].warmth, spots[duct.to].warmth)
    spots[duct.from].warmth -= glow
    spots[duct.to].warmth += glow
  }
}

fn mixed(streams: [Stream], spots: Spots) -> Flame {
  claim if every stream in streams { spots[stream.from].flame == Flame {} } { result == Flame {} }

  var air = 0, warmth = 0, ash = 0
  for stream in streams {
    air += stream.air
    warmth += stream.air * spots[stream.from].flame.warmth
    ash += stream.air * spots[stream.from].flame.ash
  }

  if air == 0 { Flame {} } else { Flame { warmth: warmth / air, ash: ash / air } }
}

// With no air the logs only smoulder away.
fn Flame.fed(self, fire: Fire) -> Flame {
  if fire.logs == 0 or fire.air == 0 { return self }
  Flame {
    warmth: min(@warmth + fire.logs * warmth_per_log / fire.air, hottest_flame),
    ash: @ash + fire.logs * ash_per_log / fire.air,
  }
}

// A bulky pot takes more from the flame, which leaves less for whatever stands behind it.
fn Spot.absorb(edit self, air: Int, bulk: Int) {
  mass = shelf_mass + mass_per_bulk * bulk

  // The air gives up a percentage of its extra warmth, and then drops a percentage of its ash.
  given = if air > 0 { (@flame.warmth - @warmth) * (12 + 3 * bulk) / 100 } else { 0 }
  @flame.warmth -= given
  lost = @warmth / readings_to_cool

  // The limit on the air keeps a space from getting hotter than its flame.
  @warmth += given * min(air, 3 * mass) / mass - lost

  settling = @flame.ash * (3 + 5 * bulk) / 100
  @flame.ash -= settling
  @ash += settling * air / 3000
}

// Neighbors warm each other by their glow, which counts for more as they get hotter.
fn radiated(from: Int, to: Int) -> Int { (from - to) * (10 + (from + to) / 9000) / 1000 }
