// The night that's being watched, if the kiln has been lit.
import widgets/toasts
import ./art/lens { Lens }
import ./order_book
import ./rules/kiln { Place, place_count, place_space }
import ./rules/night { Night, Reading, dawn, hour_at }
import ./workshop

// The whole night is worked out when it's lit, and takes about 23 seconds to watch.
const time_per_reading = 160ms

pub var night: Night? = none
pub var reading: Reading = 0
pub var is_paused = false
pub var inspected: Place = 0
pub var lens = Lens.pots

// Each place's peak on the last night that was seen through to dawn, to plan the next one by.
pub var last_peaks: List<Int>? = none

pub live is_burning = @night is not none and @reading < dawn
pub live hour = hour_at(@reading)

pub fn light() {
  workshop.accept_stand_in()
  fired = Night.fire(workshop.plan)
  @inspected = fired.showpiece() else 0
  @lens = :pots
  @night = fired
  replay()
}

pub fn replay() {
  @reading = 0
  @is_paused = false
}

pub fn toggle_pause() { @is_paused = not @is_paused }

pub fn look_at(chosen: Int) {
  @reading = Reading.of(chosen) else return
  @is_paused = true
}

pub fn skip_to_dawn() { @reading = dawn }

pub fn inspect(place: Place) { @inspected = place }

pub fn look_through(chosen: Lens) { @lens = chosen }

pub fn return_to_dusk() { @night = none }

task greet_dawn {
  run while not @is_burning

  fired = @night else return
  @last_peaks = List.filled_by(place_count, place => fired.exposure_in(place_space(place)).peak())
  for commission in order_book.deliver(fired) {
    toasts.show("{commission.client} is delighted. That's a commission met.", kind: :success)
  }
}

task pass_time {
  run while @is_burning and not @is_paused

  loop {
    await sleep(time_per_reading)
    @reading = min(@reading + 1, dawn)
  }
}
