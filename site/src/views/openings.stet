// Setting the flues and the roof vents.
import widgets/tabs
import ../art/layout
import ../bench
import ../rules/draught
import ../rules/kiln { Opening }
import ../rules/loading { Gap }
import ../rules/wood { Hour, Stoker, night_hours }
import ../words
import ../workshop
import ./hotspots { Hotspot }

fn gap_of(opening: Opening) -> Gap { workshop.plan.dampers.get(bench.hour, opening) }
fn set(opening: Opening, gap: Gap) { workshop.make(:set_gap(bench.hour, opening, gap)) }

pub view Holes() {
  <div role="group" aria-label="Openings in the brickwork">
    for opening in Opening.all {
      <Hotspot
        box={layout.hole(opening)}
        aria-label="{opening.label()}: {gap_of(opening).name}"
        data-tip="{opening.label()}: {gap_of(opening).name}"
        tabindex="-1"
        on.click={set(opening, gap_of(opening).next())}
      />
    }
  </div>
}

// The openings that lead out of a stoker's room. The firebox and its stoker both have no chamber.
fn openings_at(stoker: Stoker) -> List<Opening> {
  Opening.all.filter(opening => kiln.cell_of(opening.from)?.chamber == stoker.chamber)
}

pub view Controls() {
  <div class="dampers">
    <WholeNight/>
    <tabs.Panel id="hour">
      <div class="stations">
        for stoker in Stoker.all { <Station stoker={stoker}/> }
      </div>
      <p class="hint">
        "Pick an hour. A setting, here or in the picture, holds until that opening's next change. "
        "A gentler draught makes the same wood burn hotter, but carries its heat less far up the hill. "
        "Fast cooling cracks pots, so narrow or shut the flues as the fire dies."
      </p>
    </tabs.Panel>
  </div>
}

// A row for each opening and a column for each hour, under the tabs that pick one.
view WholeNight() {
  <div class="station whole-night">
    <div class="band">
      <h2 id="hour-shown">{words.hour(bench.hour)}</h2>
      <tabs.Tabs
        id="hour"
        aria-label="Hour"
        items={List.filled_by(night_hours, hour => Hour(hour))}
        selected={bench.hour}
        on.select={bench.pick_hour(value)}
      >
        view label(hour) {
          <span aria-hidden="true">"{words.on_the_dial(hour)}"</span>
          <span class="sr-only">{words.hour(hour)}</span>
        }
      </tabs.Tabs>
    </div>
    for stoker in Stoker.all {
      <div class="room">
        <b aria-hidden="true">{stoker.post().cut(' ').0}</b>
        for opening in openings_at(stoker) { <Band opening={opening}/> }
      </div>
    }
    <p class="legend" aria-hidden="true">
      for gap in Gap.all { <span><i class="gap-{gap.name}"></i>{gap.label}</span> }
      <span><i class="matched"></i>"Matched change"</span>
    </p>
  </div>
}

view Band(opening: Opening) {
  <div
    id="night-{opening.name}"
    class="band"
    role="img"
    aria-label="{opening.label()}: {words.night_of(workshop.plan.dampers, opening)}"
  >
    <span>{opening.part}</span>
    <div>
      for hour in 0..night_hours {
        <i
          role="presentation"
          class="gap-{workshop.plan.dampers.get(hour, opening).name}"
          class.matched={workshop.plan.dampers.is_matched(hour, opening)}
          class.shown={hour == bench.hour}
          on.click={bench.pick_hour(hour)}
        ></i>
      }
    </div>
  </div>
}

view Station(stoker: Stoker) {
  live percent = draught.percent_of_full(bench.draught.air_at(stoker))

  <div class="station">
    <h2>{stoker.post()} <small class="draught">"draught {@percent}%"</small></h2>
    for opening in openings_at(stoker) {
      <div class="setting">
        <span>{opening.part}</span>
        <div class="segmented" role="group" aria-label={opening.label()}>
          for gap in Gap.all {
            <button
              class="small"
              aria-label="{gap.label}: {opening.label()}"
              aria-pressed={gap_of(opening) == gap}
              on.click={set(opening, gap)}
            >
              {gap.label}
            </button>
          }
        </div>
      </div>
    }
  </div>
}
