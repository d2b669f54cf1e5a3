import widgets/toasts
import widgets/tooltips
import ./bench
import ./firing
import ./views/planning
import ./views/stage { Stage }
import ./views/unloading
import ./views/watching
import ./workshop

// Whatever is pressed, a place changes only while the potter can see what's in hand.
claim before workshop.make(change) {
  if change is :put(_, _) { bench.task_in_hand == :stacking }
}

view Page() {
  <main class="dark" on.keydown={planning.hear_key(event)}>
    <hgroup class="masthead">
      <h1>"Firing the Hill Kiln"</h1>
      if firing.night is some(night) and not firing.is_burning {
        <unloading.Harvest night={night}/>
      } else {
        <p>
          "Stack the pots and write the night's stoking orders. "
          "At dawn, read the flame's path in their colors."
        </p>
      }
    </hgroup>
    <Stage/>
    <section class="bench" aria-label="Workbench">
      match firing.night {
        none => <planning.Bench/>
        some(night) if firing.is_burning => <watching.Bench night={night}/>
        some(night) => <unloading.Bench night={night}/>
      }
    </section>
    <toasts.ToastList/>
    <tooltips.Tooltips/>
  </main>
}
