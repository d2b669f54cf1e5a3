import browser
import ./art/layout
import ./art/pen { fresh_pen }
import ./art/scene
import ./rules/plan { first_plan }

fn paint(canvas: HTMLCanvasElement) {
  pen = fresh_pen(canvas, layout.width, layout.height) else return
  scene.draw_dusk(pen, first_plan.loading)
}

view Page() {
  <main>
    <canvas id="scene" role="img" aria-label="A climbing kiln" on.mount={paint(element)}></canvas>
  </main>
}
