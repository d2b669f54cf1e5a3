// The workbench at dusk, where the night is planned.
import icons { Icon }
import ../workshop
import ./stacking

pub view Bench() {
  <header>
    <div class="row end">
      <button
        class="ghost icon"
        aria-label="Undo"
        disabled={not workshop.can_undo}
        on.click={workshop.undo_change()}
      >
        <Icon name={icons.undo_2}/>
      </button>
      <button
        class="ghost icon"
        aria-label="Redo"
        disabled={not workshop.can_redo}
        on.click={workshop.redo_change()}
      >
        <Icon name={icons.redo_2}/>
      </button>
      <button class="ghost" on.click={workshop.make(:start_over)}>"Start over"</button>
    </div>
  </header>
  <stacking.Palette/>
}
