// The woodpile, the stokers' orders, and how far the one stretches to meet the other.
import json { Json }
import ./kiln { Chamber }

pub const woodpile_size = 180
pub const night_hours = 12
pub const most_logs = 12

const stoker_count = 4
const turn_count = night_hours * stoker_count

// What one stoker can throw in an hour.
pub type Logs = Int where 0 <= it <= most_logs

// Hour 0 begins at dusk.
pub type Hour = Int where 0 <= it < night_hours

// They stand in this order up the hill.
pub table Stoker | called: Str | chamber: Chamber? {
  firebox        | "Hana"      | none
  low            | "Kenji"     | :low
  middle         | "Mio"       | :middle
  top            | "Goro"      | :top
}

pub fn Stoker.post(self) -> Text { @chamber?.label else "Firebox" }

// The stokers take turns at the pile each hour, from the firebox up.
fn turn(hour: Hour, stoker: Stoker) -> Int { hour * stoker_count + Int(stoker) }

// A number of logs for each stoker in each hour.
pub data Schedule { turns: List<Logs> = List.filled(turn_count, 0) } where turns.size == turn_count
pub Schedule is Json

pub fn Schedule.of(logs: fn(Hour, Stoker) -> Logs) -> Schedule {
  Schedule {
    turns: List.filled_by(turn_count, at => logs(at / stoker_count, Stoker.all[at % stoker_count])),
  }
}

pub fn Schedule.get(self, hour: Hour, stoker: Stoker) -> Logs { @turns[turn(hour, stoker)] }

pub fn Schedule.set(edit self, hour: Hour, stoker: Stoker, logs: Logs) {
  claim @get(hour, stoker) == logs
  claim every other_hour: Hour, other: Stoker {
    (other_hour == hour and other == stoker)
      or @get(other_hour, other) == old @get(other_hour, other)
  }

  @turns[turn(hour, stoker)] = logs
}

pub fn Schedule.total(self) -> Int { @turns.sum(logs => Int(logs)) }

pub fn Schedule.total_for(self, stoker: Stoker) -> Int {
  List.filled_by(night_hours, hour => Int(@get(hour, stoker))).sum()
}

// The first hour in which anyone has a log.
pub fn Schedule.first_hour(self) -> Hour? {
  claim (result is none) == (@turns.sum() == 0)
  claim if result is some(first) {
    (any stoker: Stoker { @get(first, stoker) > 0 })
      and every hour: Hour, stoker: Stoker { hour >= first or @get(hour, stoker) == 0 }
  }

  (try @turns.find_where(logs => logs > 0)) / stoker_count
}

pub type Woodpile { pub readonly burned: Int = 0, pub readonly left: Int = woodpile_size }
  claim @burned + @left == woodpile_size
  claim @burned >= 0 and @left >= 0

pub fn Woodpile.full() -> Woodpile { Woodpile {} }

// Hands over as much of an order as the pile still holds.
fn Woodpile.hand_out(edit self, order: Logs) -> Logs {
  logs = min(order, @left)
  @left -= logs
  @burned += logs
  logs
}

// The night's orders, and the logs that each one really gets.
pub type Ledger { pub readonly ordered: Schedule, pub readonly filled: Schedule }
  // Each order gets all that it asks for, or else all that the earlier ones have left.
  claim every at in 0..turn_count {
    @filled.turns[at] == min(@ordered.turns[at], woodpile_size - @filled.turns[..at].sum())
  }
  // No log is burned that wasn't in the pile, and none is held back while an order waits.
  claim @filled.turns.sum() == min(@ordered.turns.sum(), woodpile_size)

pub fn Ledger.new(ordered: Schedule) -> Ledger {
  claim result.ordered == ordered

  var pile = Woodpile {}, turns = List<Logs>()
  for done, order in ordered.turns {
    invariant turns.size == done and pile.burned == turns.sum()

    turns.push(pile.hand_out(order))
  }

  Ledger { ordered, filled: Schedule { turns } }
}

// Nobody gets more than was ordered. Once one stoker comes back short, there's nothing for anyone
// further up the hill in that hour, or for anyone in a later hour.
pub proof fn nobody_jumps_the_queue(
  ledger: Ledger,
  hour: Hour,
  stoker: Stoker,
  later_hour: Hour,
  later: Stoker,
) {
  claim ledger.filled.get(hour, stoker) <= ledger.ordered.get(hour, stoker)
  claim if ledger.filled.get(hour, stoker) < ledger.ordered.get(hour, stoker)
      and (later_hour > hour or (later_hour == hour and Int(later) > Int(stoker))) {
    ledger.filled.get(later_hour, later) == 0
  }
}

// The pile starts full, and each hour takes from it just what the four stokers get.
pub proof fn the_pile_pays_for_each_hour(ledger: Ledger, hour: Hour) {
  claim ledger.pile_after(0).left == 180
  claim ledger.pile_after(hour).left - ledger.pile_after(hour + 1).left
    == ledger.filled.get(hour, :firebox)
      + ledger.filled.get(hour, :low)
      + ledger.filled.get(hour, :middle)
      + ledger.filled.get(hour, :top)
}

// The pile once the stokers have taken their logs for this many hours.
pub fn Ledger.pile_after(self, hours: Int) -> Woodpile {
  require 0 <= hours <= night_hours
  claim result.burned == @filled.turns[..hours * stoker_count].sum()

  burned = @filled.turns[..hours * stoker_count].sum(logs => Int(logs))
  Woodpile { burned, left: woodpile_size - burned }
}

pub fn Ledger.unfilled(self) -> Int {
  claim result == max(0, @ordered.turns.sum() - woodpile_size)

  @ordered.total() - @filled.total()
}

// The hour in which the last log is taken, if the orders ask for more than there is.
pub fn Ledger.runs_out_at(self) -> Hour? {
  claim (result is none) == (@ordered.turns.sum() <= woodpile_size)
  claim if result is some(hour) {
    @ordered.turns[..hour * stoker_count].sum()
      < woodpile_size
      <= @ordered.turns[..(hour + 1) * stoker_count].sum()
  }

  // The pile has logs until that hour, and none after it.
  claim if result is some(hour) {
    @pile_after(hour).left > 0 and @pile_after(hour + 1).left == 0
  }

  if @unfilled() == 0 { return none }
  for at in 0..turn_count {
    invariant @filled.turns[..at].sum() == @ordered.turns[..at].sum() < woodpile_size

    if @filled.turns[..at + 1].sum(logs => Int(logs)) == woodpile_size { return at / stoker_count }
  }

  none
}
