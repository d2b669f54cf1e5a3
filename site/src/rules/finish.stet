// How a pot comes out, given what the night brought to its place. Nothing here knows about the
// rest of the kiln, so nothing else can decide a finish.
import ./pots { Glaze, Pot }

pub const minutes_per_reading = 5
pub const soak_needed = 45  // In minutes.

// Until it first reaches this many degrees, the clay holds water and bursts if it's hurried.
pub const dry_at = 600

// A half hour that begins at this many degrees or more can chill a pot.
pub const chills_from = 600

pub const half_hour = 30 / minutes_per_reading

// What one place went through: its temperature at each reading from dusk to dawn, and the grams of
// ash that fell there.
pub data Exposure { degrees: List<Int>, ash: Int } where degrees.size > 0

pub fn Exposure.peak(self) -> Int {
  claim @degrees.has(result) and every reading in @degrees { reading <= result }

  @degrees.max() else panic("an exposure has a reading")
}

pub fn Exposure.minutes_at(self, degrees: Int) -> Int {
  claim result == 5 * @degrees.count(reading => reading >= degrees)

  @degrees.count(reading => reading >= degrees) * minutes_per_reading
}

// Clay that has once been dry stays so, however far it cools.
spec fn Exposure.is_damp_at(self, at: Int) -> Bool {
  every earlier, reading in @degrees { earlier > at or reading < 600 }
}

// A half hour is always known by the reading that begins it.
spec fn Exposure.gain_from(self, from: Int) -> Int { @degrees[from + 6] - @degrees[from] }
spec fn Exposure.loss_from(self, from: Int) -> Int { @degrees[from] - @degrees[from + 6] }

// The largest gain in any half hour that began damp, and was over by dawn.
pub fn Exposure.fastest_warming(self) -> Int {
  claim every from in 0..@degrees.size - 6 {
    if @is_damp_at(from) { @gain_from(from) <= result }
  }

  claim result == 0
    or any from in 0..@degrees.size - 6 { @is_damp_at(from) and @gain_from(from) == result }

  var fastest = 0
  for from in 0..@degrees.size - half_hour {
    if @degrees[from] >= dry_at { break }
    fastest = max(fastest, @degrees[from + half_hour] - @degrees[from])
  }

  fastest
}

// The reading that begins the half hour in which a pot was hurried, if it was.
pub fn hurried_from(pot: Pot, exposure: Exposure) -> Int? {
  claim (result is not none) == (judge(pot, exposure) == :hurried)

  // It was damp then, and gained more than it could stand.
  claim if result is some(from) {
    0 <= from < exposure.degrees.size - 6
      and exposure.is_damp_at(from)
      and exposure.gain_from(from) > pot.shape.warming_limit
  }

  // No damp half hour was faster, and no earlier one was as fast.
  claim if result is some(from) {
    every other in 0..exposure.degrees.size - 6 {
      if exposure.is_damp_at(other) {
        exposure.gain_from(other) <= exposure.gain_from(from)
          and (other >= from or exposure.gain_from(other) < exposure.gain_from(from))
      }
    }
  }

  fastest = exposure.fastest_warming()
  if fastest <= pot.shape.warming_limit { return none }
  for from in 0..exposure.degrees.size - half_hour {
    if exposure.degrees[from + half_hour] - exposure.degrees[from] == fastest { return from }
  }

  none
}

// The largest loss in any half hour that began hot, and was over by dawn.
pub fn Exposure.fastest_cooling(self) -> Int {
  claim result >= 0
  claim every from in 0..@degrees.size - 6 {
    if @degrees[from] >= 600 { @loss_from(from) <= result }
  }

  claim result == 0
    or any from in 0..@degrees.size - 6 { @degrees[from] >= 600 and @loss_from(from) == result }

  var fastest = 0
  for from in 0..@degrees.size - half_hour { fastest = max(fastest, @hot_fall_from(from)) }
  fastest
}

fn Exposure.hot_fall_from(self, from: Int) -> Int {
  if @degrees[from] >= chills_from { @degrees[from] - @degrees[from + half_hour] } else { 0 }
}

// The reading that begins the half hour in which a pot was chilled, if that's why it cracked.
pub fn chilled_from(pot: Pot, exposure: Exposure) -> Int? {
  claim (result is not none) == (judge(pot, exposure) == :chilled)

  // It was hot then, and lost more than it could stand, which is the figure that's given for it.
  claim if result is some(from) {
    0 <= from < exposure.degrees.size - 6
      and exposure.degrees[from] >= 600
      and exposure.loss_from(from) > pot.shape.cooling_limit
      and exposure.loss_from(from) == exposure.fastest_cooling()
  }

  // No hot half hour was faster, and no earlier one was as fast.
  claim if result is some(from) {
    every other in 0..exposure.degrees.size - 6 {
      if exposure.degrees[other] >= 600 {
        exposure.loss_from(other) <= exposure.loss_from(from)
          and (other >= from or exposure.loss_from(other) < exposure.loss_from(from))
      }
    }
  }

  if judge(pot, exposure) != :chilled { return none }
  fastest = exposure.fastest_cooling()
  for from in 0..exposure.degrees.size - half_hour {
    if exposure.hot_fall_from(from) == fastest { return from }
  }

  none
}

pub fn Exposure.has_melted(self, glaze: Glaze) -> Bool {
  @minutes_at(glaze.melts_at) >= soak_needed and @ash >= glaze.ash_needed
}

pub table Surface | label: Str {
  glossy          | "Glossy"
  raw             | "Raw"
  cracked         | "Cracked"
}

// The surface that a pot comes out with, and why.
pub table Finish | surface: Surface {
  melted         | :glossy
  too_cool       | :raw
  short_of_ash   | :raw
  hurried        | :cracked
  too_hot        | :cracked
  chilled        | :cracked
}

pub fn judge(pot: Pot, exposure: Exposure) -> Finish {
  spec is_hurried = any from in 0..exposure.degrees.size - 6 {
    exposure.is_damp_at(from) and exposure.gain_from(from) > pot.shape.warming_limit
  }

  spec is_too_hot = any reading in exposure.degrees { reading > pot.glaze.cracks_above }
  spec is_chilled = any from in 0..exposure.degrees.size - 6 {
    exposure.degrees[from] >= 600 and exposure.loss_from(from) > pot.shape.cooling_limit
  }

  spec is_whole = not is_hurried and not is_too_hot and not is_chilled
  spec has_soaked = 5 * exposure.degrees.count(reading => reading >= pot.glaze.melts_at) >= 45
  claim (result.surface == :cracked) == (is_hurried or is_too_hot or is_chilled)
  claim (result.surface == :glossy)
    == (is_whole and has_soaked and exposure.ash >= pot.glaze.ash_needed)

  // The reason that's given is true of the pot. If several are, it's the first of these.
  claim (result == :hurried) == is_hurried
  claim (result == :too_hot) == (not is_hurried and is_too_hot)
  claim (result == :chilled) == (not is_hurried and not is_too_hot and is_chilled)
  claim (result == :too_cool) == (is_whole and not has_soaked)
  claim (result == :short_of_ash)
    == (is_whole and has_soaked and exposure.ash < pot.glaze.ash_needed)

  // The potter is never sent after ash for a glazed pot, or told to burn less for a cool one.
  claim if result == :short_of_ash and exposure.ash >= 0 { pot.glaze == :bare }
  claim if result == :too_hot { exposure.peak() > pot.glaze.melts_at }

  // The picture asks `has_melted` of a pot's glaze and ash. Its clay is colored by heat alone.
  claim if result.surface != :cracked { exposure.has_melted(pot.glaze) == (result == :melted) }

  // A pot never shines without real heat, or without either a glaze or some ash.
  claim if result.surface == :glossy { exposure.peak() > 1000 }
  claim if result.surface == :glossy and pot.glaze == :bare { exposure.ash > 0 }

  // A pot that the fire never found comes out whole.
  claim if every reading in exposure.degrees { 0 <= reading <= 100 } { result.surface == :raw }

  // Clay that was warmed gently until it was dry is never called damp, whatever comes later.
  claim every dried, reading in exposure.degrees {
    if reading >= 600 and every from in 0..min(dried, exposure.degrees.size - 6) {
      exposure.gain_from(from) <= pot.shape.warming_limit
    } {
      result != :hurried
    }
  }

  // No pot is called chilled if it never glowed, or never lost over 40 degrees between readings.
  claim if result == :chilled { exposure.peak() >= 600 }
  claim if every at in 1..exposure.degrees.size {
    exposure.degrees[at - 1] - exposure.degrees[at] <= 40
  } {
    result != :chilled
  }

  if exposure.fastest_warming() > pot.shape.warming_limit { return :hurried }
  if exposure.peak() > pot.glaze.cracks_above { return :too_hot }
  if exposure.fastest_cooling() > pot.shape.cooling_limit { return :chilled }
  if exposure.minutes_at(pot.glaze.melts_at) < soak_needed { return :too_cool }
  if exposure.ash < pot.glaze.ash_needed { return :short_of_ash }
  :melted
}
