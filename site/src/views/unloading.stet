// The workbench at dawn, where the pieces are inspected.
import ../firing

pub view Bench() {
  <header>
    <div class="row end">
      <button class="ghost" on.click={firing.replay()}>"Replay the night"</button>
      <button class="primary" on.click={firing.return_to_dusk()}>"Plan the next firing"</button>
    </div>
  </header>
}
