import widgets/tooltips
import ./views/planning
import ./views/stage { Stage }

view Page() {
  <main class="dark">
    <hgroup class="masthead">
      <h1>"Firing the Hill Kiln"</h1>
      <p>
        "Stack the pots and write the night's stoking orders. At dawn, read the flame's path in their colors."
      </p>
    </hgroup>
    <Stage/>
    <section class="bench" aria-label="Workbench"><planning.Bench/></section>
    <tooltips.Tooltips/>
  </main>
}
