// The picture of the kiln, and the controls that lie over it.
import browser
import ../art/air
import ../art/layout
import ../art/pen { fresh_pen }
import ../art/scene
import ../art/trails { trails_of }
import ../art/yard
import ../rules/wood { Stoker }
import ../workshop
import ./openings
import ./stacking
import ./tally

live trails = trails_of(workshop.draught)

// What moves has a canvas of its own, so that the kiln needn't be painted again for each frame.
fn animate(canvas: HTMLCanvasElement) {
  loop {
    now = await Window.next_frame()
    seconds = if Window.matches_media("(prefers-reduced-motion: reduce)") {
      0.0
    } else {
      now / 1000.0
    }

    pen = fresh_pen(canvas, layout.width, layout.height) else return
    air.draw_wisps(pen, @trails, seconds)
    for stoker in Stoker.all { yard.draw_stoker(pen, stoker, 0.0, false) }
  }
}

pub view Stage() {
  task paint {
    restart on workshop.plan.loading

    await next_draw()
    pen = fresh_pen(document.element("canvas#scene"), layout.width, layout.height) else return
    scene.draw_dusk(pen, workshop.plan.loading)
  }

  <div class="hillside">
    <div class="stage">
      <canvas
        id="scene"
        role="img"
        aria-label="A climbing kiln of three chambers, cut open"
      ></canvas>
      <canvas id="air" aria-hidden="true" on.mount={await animate(element)}></canvas>
      <stacking.Shelves/>
      <openings.Holes/>
      <tally.Ordered ledger={workshop.ledger}/>
    </div>
  </div>
}
