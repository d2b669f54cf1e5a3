// The workbench at dusk, where the night is planned.
import icons { Icon }
import widgets/shortcuts
import widgets/tabs
import ../bench { Task }
import ../firing
import ../rules/draught
import ../rules/wood { Hour, Stoker, woodpile_size }
import ../words
import ../workshop
import ./clients
import ./openings
import ./orders
import ./reserved { Reserved }
import ./stacking

live wasted = draught.wasted(workshop.ledger.filled, workshop.draughts)

// The kiln can be lit regardless, but the potter should know.
live snag = if not workshop.draughts.any(hourly => hourly.reaches(:firebox)) {
  "No air can get through, so the fire won't draw."
} else if @wasted.first_hour() is some(first) {
  no_air(Stoker.all.filter(stoker => @wasted.total_for(stoker) > 0), first, @wasted.total())
} else if workshop.plan.pot_count() == 0 {
  "There are no pots on the shelves."
} else if workshop.plan.orders.total() == 0 {
  "Nobody has orders to stoke."
} else {
  ""
}

fn no_air(stokers: [Stoker], first: Hour, logs: Int) -> Text {
  names = words.one_of(stokers.map(stoker => stoker.called))
  "No air reaches {names}, first at {words.hour(first)}, "
    + "so {logs.with_noun("log", "logs")} would heat nothing."
}

// No hour has a longer name than midnight.
const longest_snag = no_air(Stoker.all, 6, woodpile_size)

type Shortcut = undo | redo

const commands: List<shortcuts.Command<Shortcut>> = [
  shortcuts.Command { id: :undo, label: "Undo", keys: "mod+z" },
  shortcuts.Command { id: :redo, label: "Redo", keys: "mod+shift+z" },
]

var listener = shortcuts.Listener()

// The plan can't be seen once the kiln is lit, so the keys leave it alone then.
pub fn hear_key(event: KeyEvent) {
  if firing.night is not none { return }
  shortcut = @listener.press(event, commands) else return
  match shortcut {
    :undo => workshop.undo_change()
    :redo => workshop.redo_change()
  }
}

pub view Bench() {
  <header>
    <tabs.Tabs
      id="planning"
      aria-label="Tasks"
      items={Task.all}
      selected={bench.task_in_hand}
      on.select={bench.pick_task(value)}
    >
      view label(choice) {
        {choice.label}
        if choice == :commissions { " {clients.score}" }
      }
    </tabs.Tabs>
    <p class="short snag" role="status"><Reserved longest={longest_snag}>{@snag}</Reserved></p>
    <div class="row end">
      <button
        class="ghost icon"
        aria-label="Undo"
        disabled={not workshop.can_undo}
        on.click={workshop.undo_change()}
      >
        <Icon name={icons.undo_2}/>
      </button>
      <button
        class="ghost icon"
        aria-label="Redo"
        disabled={not workshop.can_redo}
        on.click={workshop.redo_change()}
      >
        <Icon name={icons.redo_2}/>
      </button>
      <button class="ghost" on.click={workshop.make(:start_over)}>"Start over"</button>
      <button class="primary" on.click={firing.light()}>
        <Icon name={icons.flame}/>"Light the kiln"
      </button>
    </div>
  </header>
  <tabs.Panel id="planning">
    match bench.task_in_hand {
      :stacking => <stacking.Palette/>
      :openings => <openings.Controls/>
      :orders => <orders.Sheet/>
      :commissions => <clients.Commissions/>
    }
  </tabs.Panel>
}
