// Setting the flues and the roof vents.
import ../art/layout
import ../rules/draught
import ../rules/kiln { Chamber, Opening }
import ../rules/loading { Gap }
import ../workshop
import ./hotspots { Hotspot }

fn gap_of(opening: Opening) -> Gap { workshop.plan.dampers.get(0, opening) }

pub view Holes() {
  <div role="group" aria-label="Openings in the brickwork">
    for opening in Opening.all {
      <Hotspot
        box={layout.hole(opening)}
        aria-label="{opening.label()}: {gap_of(opening).name}"
        data-tip="{opening.label()}: {gap_of(opening).name}"
        tabindex="-1"
        on.click={workshop.make(:set_gap(0, opening, gap_of(opening).next()))}
      />
    }
  </div>
}

pub view Controls() {
  <div class="stations">
    <Station
      title="Firebox"
      air={workshop.draught.air_in(kiln.firebox)}
      openings={[Opening.firebox_high, Opening.firebox_low]}
    />
    for chamber in Chamber.all {
      <Station
        title={chamber.label}
        air={workshop.draught.air_through(chamber)}
        openings={Opening.all.filter(opening => chamber.holds(opening.from))}
      />
    }
  </div>
  <footer>
    <p class="hint">
      "A gentler draught makes the same wood burn hotter, but carries its heat less far up the hill. "
      "You can also click an opening in the picture."
    </p>
  </footer>
}

view Station(title: Str, air: Int, openings: [Opening]) {
  <div class="station">
    <h2>{title} <small class="draught">"draught {draught.percent_of_full(air)}%"</small></h2>
    for opening in openings {
      <div class="setting">
        <span>{opening.part}</span>
        <div class="segmented" role="group" aria-label={opening.label()}>
          for gap in Gap.all {
            <button
              class="small"
              aria-label="{gap.label}: {opening.label()}"
              aria-pressed={gap_of(opening) == gap}
              on.click={workshop.make(:set_gap(0, opening, gap))}
            >
              {gap.label}
            </button>
          }
        </div>
      </div>
    }
  </div>
}
