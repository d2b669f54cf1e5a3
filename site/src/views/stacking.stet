// Stacking the shelves.
import browser
import icons { Icon }
import ../art/layout { Rect }
import ../art/masonry
import ../art/pen { fresh_pen }
import ../art/pottery
import ../bench { Tool }
import ../firing
import ../presses
import ../rules/finish { chills_from }
import ../rules/kiln { Place, place_count }
import ../rules/loading { Item }
import ../rules/pots { Glaze, Pot, Shape }
import ../words
import ../workshop
import ./hotspots { Hotspot, follow_arrows }

var shows_peaks = false

fn last_peak(place: Place) -> Text? {
  if @shows_peaks { "{(try firing.last_peaks)[place]}°" } else { none }
}

live is_stacking = bench.task_in_hand == :stacking

fn put(place: Place, item: Item) {
  if @is_stacking { workshop.make(:put(place, item)) }
}

fn stack(place: Place) { put(place, bench.in_hand) }
fn take_out(place: Place) { put(place, :nothing) }

pub view Shelves() {
  var tab_stop: Place = 0

  <div role="group" aria-label="Shelves">
    for place in 0..place_count {
      <Hotspot
        box={layout.place(place)}
        figure={last_peak(place)}
        id="place-{place}"
        aria-label="{words.address(place)}: {words.item(workshop.plan.items[place])}"
        aria-disabled={not @is_stacking}
        tabindex={if place == @tab_stop { 0 } else { -1 }}
        on.focus={@tab_stop = place}
        on.click={stack(place)}
        on.contextmenu.prevent={take_out(place)}
        on.pointerdown={presses.land_on_shelves(event)}
        on.mousedown={if presses.takes_press(event) { stack(place) }}
        on.pointerenter={if presses.is_dragging_on_shelves(event) { stack(place) }}
        on.keydown={
          if event.key is "Delete" | "Backspace" { take_out(place) }
          follow_arrows(event, place)
        }
      />
    }
  </div>
}

pub view Palette() {
  <div class="palette">
    <div role="group" aria-label="What to stack" class="choices">
      for shape in Shape.all {
        <ToolButton tool={:pot(shape)} label={shape.label}>
          <canvas
            key={bench.glaze}
            on.mount={paint_sample(element, Pot { shape, glaze: bench.glaze })}
          ></canvas>
        </ToolButton>
      }
      <ToolButton tool={:brick} label="Firebrick">
        <canvas on.mount={paint_brick(element)}></canvas>
      </ToolButton>
      <ToolButton tool={:take_out} label="Take out"><Icon name={icons.hand}/></ToolButton>
    </div>
    <div role="group" aria-label="Glaze" class="glazes">
      for glaze in Glaze.all { <GlazeButton glaze={glaze}/> }
    </div>
  </div>
  <footer>
    <p class="hint">{advice(bench.tool)}</p>
    if firing.last_peaks is not none {
      <label>
        <input type="checkbox" role="switch" checked={edit @shows_peaks}/>"Last firing's peaks"
      </label>
    }
    <button class="ghost small" on.click={workshop.make(:empty_shelves)}>
      "Empty the shelves"
    </button>
  </footer>
}

fn advice(tool: Tool) -> Text {
  match tool {
    :pot(shape) =>
      "Click or drag on the shelves. A {shape.name} {in_the_way(shape)}, and cracks if it gains "
        + "over {shape.warming_limit} °C in half an hour before it's dry. "
        + "Fast cooling cracks pots too. "
        + "This one can lose only {shape.cooling_limit} °C in half an hour, from {chills_from} °C up."
    :brick => "Click or drag on the shelves. No flame passes a firebrick, so use them to steer it."
    :take_out =>
      "Click or drag on the shelves to clear them. A right click or Delete does that too."
  }
}

table in_the_way(shape: Shape) -> Str {
  :cup    => "hardly slows the flame"
  :bowl   => "slows the flame a little"
  :bottle => "shades what's behind it"
  :jar    => "leaves a cold pocket behind it"
}

view ToolButton(tool: Tool, label: Str, children: view()) {
  <button class="plain choice" aria-pressed={bench.tool == tool} on.click={bench.pick_tool(tool)}>
    children()
    <span>{label}</span>
  </button>
}

view GlazeButton(glaze: Glaze) {
  <button
    class="plain choice glaze"
    aria-label={glaze.label}
    aria-describedby="range-{glaze.name}"
    aria-pressed={bench.glaze == glaze}
    on.click={bench.pick_glaze(glaze)}
  >
    <span class="swatch {glaze.name}"></span>
    <span>
      {glaze.label}
      if glaze.ash_needed > 0 { <small>" + {glaze.ash_needed} g ash"</small> }
    </span>
    <small id="range-{glaze.name}">
      "{glaze.melts_at.with_commas()}–{words.degrees(glaze.cracks_above)}"
    </small>
  </button>
}

fn paint_sample(canvas: HTMLCanvasElement, pot: Pot) {
  pen = fresh_pen(canvas, 60.0, 60.0) else return
  pen.translate(30, 57)
  pen.scale(1.17, 1.17)
  pottery.draw_unfired(pen, pot)
}

fn paint_brick(canvas: HTMLCanvasElement) {
  pen = fresh_pen(canvas, 60.0, 60.0) else return
  masonry.draw_firebrick(pen, Rect { x: 10.0, y: 15.0, width: 40.0, height: 42.0 })
}
