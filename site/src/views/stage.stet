// The picture of the kiln, and the controls that lie over it.
import browser
import ../art/air
import ../art/layout
import ../art/pen { Pen, fresh_pen }
import ../art/scene
import ../art/trails { trails_of }
import ../bench
import ../firing
import ../workshop
import ./openings
import ./stacking
import ./tally
import ./unloading

live trails = if firing.night is some(night) {
  trails_of(night.draughts[firing.hour])
} else {
  trails_of(bench.draught)
}

fn draw_still_parts(pen: Pen) {
  night = firing.night else return scene.draw_plan(pen, bench.loading, bench.hour)
  if firing.is_burning {
    scene.draw_night(pen, night, firing.reading)
  } else {
    scene.draw_dawn(pen, night, firing.lens)
  }
}

fn draw_moving_parts(pen: Pen, seconds: F64) {
  night = firing.night else return air.draw_dusk(pen, @trails, seconds)
  if firing.is_burning { air.draw_night(pen, night, firing.reading, @trails, seconds) }
}

// What moves has a canvas of its own, so that the kiln needn't be painted again for each frame.
fn animate(canvas: HTMLCanvasElement) {
  loop {
    now = await Window.next_frame()
    is_still = Window.matches_media("(prefers-reduced-motion: reduce)")
    pen = fresh_pen(canvas, layout.width, layout.height) else return
    draw_moving_parts(pen, if is_still { 0.0 } else { now / 1000.0 })
  }
}

pub view Stage() {
  task paint {
    restart on bench.loading, bench.hour, firing.night is none, firing.reading, firing.lens

    loop {
      await next_draw()
      pen = fresh_pen(document.element("canvas#scene"), layout.width, layout.height) else return
      draw_still_parts(pen)
      await Window.wait_for(["resize"])
    }
  }

  <div class="picture">
    <div class="hillside">
      <div class="stage" class.burning={firing.is_burning}>
        <canvas id="scene" role="img" aria-label="A climbing kiln, cut open"></canvas>
        <canvas id="air" aria-hidden="true" on.mount={await animate(element)}></canvas>
        match firing.night {
          none => {
            <stacking.Shelves/>
            <openings.Holes/>
          }
          some(night) => if not firing.is_burning { <unloading.Shelves night={night}/> }
        }
      </div>
    </div>
    if workshop.is_stand_in and firing.night is none {
      <p class="alert warning unread" role="alert">
        "Your saved plan couldn't be read, so this is the first plan."
      </p>
    }
    if not firing.is_burning { <p class="swipe">"Swipe sideways to climb the hill."</p> }
    match firing.night {
      none => <tally.Ordered ledger={workshop.ledger}/>
      some(night) => <tally.Burned pile={night.pile_at(firing.reading)}/>
    }
  </div>
}
