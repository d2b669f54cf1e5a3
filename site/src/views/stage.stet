// The picture of the kiln, and the controls that lie over it.
import browser
import ../art/layout
import ../art/pen { fresh_pen }
import ../art/scene
import ../workshop
import ./stacking

pub view Stage() {
  task paint {
    restart on workshop.plan

    await next_draw()
    pen = fresh_pen(document.element("canvas#scene"), layout.width, layout.height) else return
    scene.draw_dusk(pen, workshop.plan.loading)
  }

  <div class="hillside">
    <div class="stage">
      <canvas
        id="scene"
        role="img"
        aria-label="A climbing kiln of three chambers, cut open"
      ></canvas>
      <stacking.Shelves/>
    </div>
  </div>
}
