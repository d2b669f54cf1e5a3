// The workbench at dusk, where the night is planned.
import icons { Icon }
import widgets/tabs
import ../workshop
import ./openings
import ./orders
import ./stacking

table Task | label: Str {
  stacking | "Stack the shelves"
  openings | "Set the openings"
  orders   | "Write the orders"
}

var task_in_hand = Task.stacking

pub view Bench() {
  <header>
    <tabs.Tabs
      id="planning"
      aria-label="Tasks"
      items={Task.all}
      selected={@task_in_hand}
      on.select={@task_in_hand = value}
    >
      view label(choice) { {choice.label} }
    </tabs.Tabs>
    <div class="row end">
      <button
        class="ghost icon"
        aria-label="Undo"
        disabled={not workshop.can_undo}
        on.click={workshop.undo_change()}
      >
        <Icon name={icons.undo_2}/>
      </button>
      <button
        class="ghost icon"
        aria-label="Redo"
        disabled={not workshop.can_redo}
        on.click={workshop.redo_change()}
      >
        <Icon name={icons.redo_2}/>
      </button>
      <button class="ghost" on.click={workshop.make(:start_over)}>"Start over"</button>
    </div>
  </header>
  <tabs.Panel id="planning">
    match @task_in_hand {
      :stacking => <stacking.Palette/>
      :openings => <openings.Controls/>
      :orders => <orders.Sheet/>
    }
  </tabs.Panel>
}
