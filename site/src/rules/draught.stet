// How the air finds its way from the firebox, round the pots, and out.
import ./kiln { Chamber, Opening, Passage, Space, space_count }
import ./loading { Loading, is_clear_between, joined_spaces_are_clear, joins }
import ./plan { Plan }
import ./pressure { Duct }
import ./wood { Hour, Schedule, Stoker, night_hours }

// How hard the hill pulls, and about how many units of air that draws through an empty kiln.
const pull = 730.0
const full_draught = 10_000

pub data Stream { from: Space, to: Space, air: Int } where air > 0

pub data Draught {
  // The passages that aren't blocked.
  ducts: List<Duct>,
  // For each space, the streams that arrive there.
  inflows: List<List<Stream>>,
  // Every space, each after all those that feed it.
  downwind: List<Space>,
} where inflows.size == space_count

pub fn Draught.of(loading: Loading) -> Draught {
  claim result.keeps_to_open_passages(loading)
  claim result.crosses_no_block(loading)
  claim result.is_in_order()

  prove every a: Space, b: Space {
    if joins(loading, a, b) { is_clear_between(loading, a, b) }
  } by {
    joined_spaces_are_clear(loading, a, b)
  }

  ducts = open_ducts(loading)
  pressures = pressure.pressures(ducts)
  var inflows = List.filled(space_count, List<Stream>())
  for duct in ducts {
    invariant inflows.size == space_count and every space: Space {
      every stream in inflows[space] { height(pressures, stream.from) < height(pressures, space) }
    }

    stream = stream_along(duct, pressures) else continue
    inflows[stream.to].push(stream)
  }

  spaces: List<Space> = List.filled_by(space_count, space => space)
  Draught { ducts, inflows, downwind: spaces.sorted_by(space => height(pressures, space)) }
}

// A draught for each hour of the night.
pub type Draughts = List<Draught> where it.size == night_hours

pub fn draughts_of(plan: Plan) -> Draughts {
  claim are_drawn_through(result, plan)
  claim every hour: Hour { identical(result[hour], Draught.of(plan.loading_in(hour))) }

  var draughts = List<Draught>()
  for hour in 0..night_hours {
    // Most hours are like the one before, and the pressures are slow to find.
    is_unchanged = hour > 0 and plan.dampers.hours[hour] == plan.dampers.hours[hour - 1]
    draught = if is_unchanged { draughts[hour - 1] } else { Draught.of(plan.loading_in(hour)) }
    draughts.push(draught)
  }

  draughts
}

// Whether each hour's air keeps to the passages that are open in that hour.
pub spec fn are_drawn_through(draughts: Draughts, plan: Plan) -> Bool {
  every hour: Hour {
    draughts[hour].keeps_to_open_passages(plan.loading_in(hour))
      and draughts[hour].crosses_no_block(plan.loading_in(hour))
      and draughts[hour].is_in_order()
  }
}

pub spec fn Draught.keeps_to_open_passages(self, loading: Loading) -> Bool {
  (every duct in @ducts {
    joins(loading, duct.from, duct.to) and joins(loading, duct.to, duct.from)
  })
    and every space: Space {
      every stream in @inflows[space] { stream.to == space and joins(loading, stream.from, space) }
    }
}

// This holds of each shut opening and each firebrick by itself, whatever is open beside it.
pub spec fn Draught.crosses_no_block(self, loading: Loading) -> Bool {
  (every duct in @ducts { is_clear_between(loading, duct.from, duct.to) }) and every space: Space {
    every stream in @inflows[space] { is_clear_between(loading, stream.from, space) }
  }
}

// Whether `downwind` has every space once, after all those that feed it.
pub spec fn Draught.is_in_order(self) -> Bool {
  (every space: Space { @downwind.has(space) }) and every later in 0..@downwind.size {
    every earlier in 0..later { @downwind[earlier] != @downwind[later] }
      and every earlier in 0..=later {
        every stream in @inflows[@downwind[earlier]] { stream.from != @downwind[later] }
      }
  }
}

fn open_ducts(loading: Loading) -> List<Duct> {
  claim every duct in result {
    joins(loading, duct.from, duct.to) and joins(loading, duct.to, duct.from)
  }

  kiln.passages
    .filter(passage => not loading.blocks(passage))
    .map(passage => Duct { from: passage.from, to: passage.to, ease: ease(loading, passage) })
}

// The pots at both ends of a passage narrow it.
fn ease(loading: Loading, passage: Passage) -> F64 {
  if passage.opening is some(opening) {
    return F64(passage.width) * if loading.gap(opening) == :half { 0.2 } else { 1.0 }
  }

  bulk = F64(loading.bulk_in(passage.from) + loading.bulk_in(passage.to))
  F64(passage.width) / (1.0 + bulk * bulk / 16.0)
}

// Air only ever climbs by this measure, since it rises as the pressure falls.
fn height(pressures: [F64], space: Space) -> u64 { (-pressures[space]).ordered_bits() }

fn stream_along(duct: Duct, pressures: [F64]) -> Stream? {
  claim if result is some(stream) {
    height(pressures, stream.from) < height(pressures, stream.to)
  }

  drop = pressures[duct.from] - pressures[duct.to]
  air = (pull * duct.ease * drop.abs()).round().to_int_clamped(0, 1_000_000)
  if air == 0 { return none }
  if drop > 0.0 {
    Stream { from: duct.from, to: duct.to, air }
  } else {
    Stream { from: duct.to, to: duct.from, air }
  }
}

pub fn Draught.streams(self) -> List<Stream> { @inflows.flat_map(streams => streams) }

// The air that passes through a space. Only the firebox takes its air from outside.
pub fn Draught.air_in(self, space: Space) -> Int {
  if space != kiln.firebox { return @inflows[space].sum(stream => stream.air) }
  @streams().filter(stream => stream.from == space).sum(stream => stream.air)
}

// The air that enters a chamber from the one below. Any that comes back down from the one above has
// been counted already.
pub fn Draught.air_through(self, chamber: Chamber) -> Int {
  Opening.all
    .filter(opening => chamber.holds(opening.to))
    .flat_map(flue => @inflows[flue.to].filter(stream => stream.from == flue.from))
    .sum(stream => stream.air)
}

// The air that a stoker's hearth has to burn in.
pub fn Draught.air_at(self, stoker: Stoker) -> Int {
  chamber = stoker.chamber else return @air_in(kiln.firebox)
  @air_through(chamber)
}

pub fn Draught.reaches(self, stoker: Stoker) -> Bool { @air_at(stoker) > 0 }

// The logs that are thrown on a hearth in an hour when it has no draught.
pub fn wasted(filled: Schedule, draughts: Draughts) -> Schedule {
  claim every hour: Hour, stoker: Stoker {
    result.get(hour, stoker)
      == if draughts[hour].reaches(stoker) { 0 } else { filled.get(hour, stoker) }
  }

  Schedule.of((hour, stoker) => if draughts[hour].reaches(stoker) {
    0
  } else {
    filled.get(hour, stoker)
  })
}

// Rounds up, so that only no air at all is 0%.
pub fn percent_of_full(air: Int) -> Int { (air * 100).ceil_div(full_draught) }
