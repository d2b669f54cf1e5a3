// A whole firing, from dusk to dawn.
import ./draught { Draught }
import ./finish { Exposure, Finish, Surface, judge }
import ./heat { Spot, Spots, are_untouched }
import ./kiln { Place, Space, place_count }
import ./loading { Loading, is_walled_off }
import ./pots { Pot }
import ./wood { Hour, Ledger, Schedule, Stoker, Woodpile }

pub const readings_per_hour = 60 / finish.minutes_per_reading
pub const dawn = wood.night_hours * readings_per_hour

// Reading 0 is taken at dusk, before the fire is lit.
pub type Reading = Int where 0 <= it <= dawn

pub data Piece { place: Place, pot: Pot, exposure: Exposure, finish: Finish }

pub type Night {
  pub readonly loading: Loading,
  pub readonly draught: Draught,
  pub readonly ledger: Ledger,
  pub readonly history: List<Spots>,
  pub readonly pieces: List<Piece>,
} where history.size == dawn + 1
  claim @draught.keeps_to_open_passages(@loading) and @draught.crosses_no_block(@loading)
  claim heat_keeps_to_the_draught(@history, @loading, @draught, @ledger.filled)
  claim blocked_passages_carry_nothing(@history, @loading, @ledger.filled)
  claim are_judged_in_place(@pieces, @loading, @history)
  claim every spots in @history {
    every spot in spots {
      15 <= spot.degrees() <= 1565 and 15 <= spot.flame.degrees() <= 1565 and spot.ash >= 0
    }
  }

pub fn Night.fire(loading: Loading, orders: Schedule) -> Night {
  claim result.loading == loading and result.ledger.ordered == orders

  draught = Draught.of(loading)
  ledger = Ledger(orders)
  history = burn(loading, draught, ledger.filled)
  Night { loading, draught, ledger, history, pieces: unload(loading, history) }
}

// The kiln starts cold. Each reading follows from the one before, by the draught's own streams and
// ducts, and by the logs that the stokers really got in that hour.
spec fn heat_keeps_to_the_draught(
  history: [Spots],
  loading: Loading,
  draught: Draught,
  filled: Schedule,
) -> Bool {
  0 < history.size <= dawn + 1
    and (every spot in history[0] { spot == Spot {} })
    and every at in 1..history.size {
      hour = (at - 1) / readings_per_hour
      heat.fires(draught, filled, hour) returns _
        and heat.is_next(
          history[at - 1],
          history[at],
          loading,
          draught,
          heat.fires(draught, filled, hour),
        )
    }
}

// Take any part of the kiln where no log is burned, and whose ways in are all blocked. It has no
// flame, heat or ash at any time of the night.
spec fn blocked_passages_carry_nothing(
  history: [Spots],
  loading: Loading,
  filled: Schedule,
) -> Bool {
  every region: Set<Space> {
    if is_walled_off(region, loading) and is_unstoked(region, filled) {
      every spots in history { are_untouched(region, spots) }
    }
  }
}

spec fn is_unstoked(region: Set<Space>, filled: Schedule) -> Bool {
  every space: Space, hour: Hour {
    if region.has(space) and heat.stoker_at(space) is some(stoker) { filled.get(hour, stoker) == 0 }
  }
}

// Each pot comes out once, with the finish that its own place's heat and ash call for.
spec fn are_judged_in_place(pieces: [Piece], loading: Loading, history: [Spots]) -> Bool {
  (every piece in pieces { is_judged_in_place(piece, loading, history) })
    and (every at in 1..pieces.size { pieces[at - 1].place < pieces[at].place })
    and every place: Place {
      if loading.items[place] is :pot(_) {
        any piece in pieces { piece.place == place }
      }
    }
}

spec fn is_judged_in_place(piece: Piece, loading: Loading, history: [Spots]) -> Bool {
  space = kiln.place_space(piece.place)
  loading.items[piece.place] == :pot(piece.pot)
    and history.size == dawn + 1
    and piece.exposure.degrees == history.map(spots => spots[space].degrees())
    and piece.exposure.ash == history[dawn][space].grams_of_ash()
    and piece.finish == judge(piece.pot, piece.exposure)
}

fn burn(loading: Loading, draught: Draught, filled: Schedule) -> List<Spots> {
  proved require draught.keeps_to_open_passages(loading) and draught.is_in_order()
  claim result.size == dawn + 1
  claim heat_keeps_to_the_draught(result, loading, draught, filled)
  claim blocked_passages_carry_nothing(result, loading, filled)
  claim every spots in result { heat.are_in_range(spots) }

  var spots: Spots = heat.cold_kiln()
  var history: List<Spots> = [spots]
  for hour in 0..wood.night_hours {
    burning = heat.fires(draught, filled, hour)
    for step in 0..readings_per_hour {
      invariant history.size == 1 + hour * readings_per_hour + step and history.last() == spots

      // The rules hold of the night so far, and each step of the fire keeps them.
      invariant heat_keeps_to_the_draught(history, loading, draught, filled)
      invariant blocked_passages_carry_nothing(history, loading, filled)

      heat.advance(edit spots, loading, draught, burning)
      history.push(spots)
    }
  }

  history
}

fn unload(loading: Loading, history: [Spots]) -> List<Piece> {
  proved require history.size == dawn + 1
  claim are_judged_in_place(result, loading, history)

  var pieces = List<Piece>()
  for place in 0..place_count {
    pot = loading.items[place].as_pot() else continue
    exposure = exposure_in(kiln.place_space(place), history)
    pieces.push(Piece { place, pot, exposure, finish: judge(pot, exposure) })
  }

  pieces
}

fn exposure_in(space: Space, history: [Spots]) -> Exposure {
  Exposure {
    degrees: history.map(spots => spots[space].degrees()),
    ash: history[dawn][space].grams_of_ash(),
  }
}

pub fn Night.exposure_in(self, space: Space) -> Exposure { exposure_in(space, @history) }

pub fn Night.piece_at(self, place: Place) -> read Piece? {
  claim (result is none) == (@loading.items[place] is not :pot(_))
  claim if result is some(piece) {
    piece.place == place and is_judged_in_place(piece, @loading, @history)
  }

  @pieces.first_where(piece => piece.place == place)
}

// Where the piece stands that a potter would reach for first, which is glossy and rich with ash.
pub fn Night.showpiece(self) -> Place? {
  @pieces.max_by(piece => (piece.finish.surface == :glossy, piece.exposure.ash))?.place
}

pub fn Night.count(self, surface: Surface) -> Int {
  @pieces.count(piece => piece.finish.surface == surface)
}

// The logs that a stoker is throwing in the hour that a reading falls in.
pub fn Night.logs_at(self, reading: Reading, stoker: Stoker) -> Int {
  claim every hour: Hour {
    if 60 * hour <= 5 * reading < 60 * (hour + 1) { result == @ledger.filled.get(hour, stoker) }
  }

  claim if reading == dawn { result == 0 }

  if reading == dawn { 0 } else { @ledger.filled.get(reading / readings_per_hour, stoker) }
}

// The stokers fetch an hour's logs as it begins.
pub fn Night.pile_at(self, reading: Reading) -> Woodpile {
  claim every hour: Hour {
    if 60 * hour <= 5 * reading < 60 * (hour + 1) {
      result.burned == @ledger.pile_after(hour + 1).burned
    }
  }

  claim if reading == dawn { result.burned == min(@ledger.ordered.turns.sum(), 180) }

  @ledger.pile_after(min(reading / readings_per_hour + 1, wood.night_hours))
}

// What a stoker's thermometer reads through the night. In a chamber, that's its shelves' average,
// leaving out the firebricks, which take no heat. If they fill every place, it reads the crown.
pub fn Night.thermometer(self, stoker: Stoker) -> List<Int> {
  claim result.size == dawn + 1

  // It's never cooler or hotter than every place in the chamber that could hold a pot.
  claim if stoker.chamber is some(room) and any place: Place { @has_shelf(room, place) } {
    every at: Reading, low: Int, high: Int {
      if every place: Place {
        if @has_shelf(room, place) {
          low <= @history[at][kiln.place_space(place)].degrees() <= high
        }
      } {
        low <= result[at] <= high
      }
    }
  }

  chamber = stoker.chamber else return @exposure_in(kiln.firebox).degrees
  places: List<Place> = List.filled_by(place_count, place => place)
  shelves = places.filter(
    place => chamber.holds(kiln.place_space(place)) and @loading.items[place] != :brick
  )
  if shelves.is_empty() {
    return @exposure_in(kiln.space_at(chamber, kiln.shelf_count, 3)).degrees
  }

  @history.map(spots => average_degrees(spots, shelves))
}

fn average_degrees(spots: Spots, places: [Place]) -> Int {
  require places.size > 0
  claim every low: Int, high: Int {
    if every place in places { low <= spots[kiln.place_space(place)].degrees() <= high } {
      low <= result <= high
    }
  }

  places.sum(place => spots[kiln.place_space(place)].degrees()) / places.size
}

spec fn Night.has_shelf(self, chamber: kiln.Chamber, place: Place) -> Bool {
  chamber.holds(kiln.place_space(place)) and @loading.items[place] != :brick
}
