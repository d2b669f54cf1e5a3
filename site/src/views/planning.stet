// The workbench at dusk, where the night is planned.
import icons { Icon }
import widgets/shortcuts
import widgets/tabs
import ../firing
import ../rules/wood { Stoker, woodpile_size }
import ../workshop { Task }
import ./clients
import ./openings
import ./orders
import ./reserved { Reserved }
import ./stacking

live stifled = Stoker.all.filter(
  stoker => workshop.ledger.filled.total_for(stoker) > 0 and not workshop.draught.reaches(stoker)
)

// The kiln can be lit regardless, but the potter should know.
live snag = if not workshop.draught.reaches(:firebox) {
  "No air can get through, so the fire won't draw."
} else if not @stifled.is_empty() {
  wasted(@stifled, @stifled.sum(stoker => workshop.ledger.filled.total_for(stoker)))
} else if workshop.plan.pot_count() == 0 {
  "There are no pots on the shelves."
} else if workshop.plan.orders.total() == 0 {
  "Nobody has orders to stoke."
} else {
  ""
}

fn wasted(stokers: [Stoker], logs: Int) -> Text {
  names = stokers.map(stoker => stoker.called).join(" or ")
  "No air reaches {names}, so {logs.with_noun("log", "logs")} would heat nothing."
}

// If the firebox draws then so does the low chamber, so only these two can be named.
const longest_snag = wasted([Stoker.middle, Stoker.top], woodpile_size)

type Shortcut = undo | redo

const commands: List<shortcuts.Command<Shortcut>> = [
  shortcuts.Command { id: :undo, label: "Undo", keys: "mod+z" },
  shortcuts.Command { id: :redo, label: "Redo", keys: "mod+shift+z" },
]

var listener = shortcuts.Listener()

// The plan can't be seen once the kiln is lit, so the keys leave it alone then.
pub fn hear_key(event: KeyEvent) {
  if firing.night is not none { return }
  shortcut = @listener.press(event, commands) else return
  match shortcut {
    :undo => workshop.undo_change()
    :redo => workshop.redo_change()
  }
}

pub view Bench() {
  <header>
    <tabs.Tabs
      id="planning"
      aria-label="Tasks"
      items={Task.all}
      selected={workshop.task_in_hand}
      on.select={workshop.pick_task(value)}
    >
      view label(choice) {
        {choice.label}
        if choice == :commissions { " {clients.score}" }
      }
    </tabs.Tabs>
    <p class="short snag" role="status"><Reserved longest={longest_snag}>{@snag}</Reserved></p>
    <div class="row end">
      <button
        class="ghost icon"
        aria-label="Undo"
        disabled={not workshop.can_undo}
        on.click={workshop.undo_change()}
      >
        <Icon name={icons.undo_2}/>
      </button>
      <button
        class="ghost icon"
        aria-label="Redo"
        disabled={not workshop.can_redo}
        on.click={workshop.redo_change()}
      >
        <Icon name={icons.redo_2}/>
      </button>
      <button class="ghost" on.click={workshop.make(:start_over)}>"Start over"</button>
      <button class="primary" on.click={firing.light()}>
        <Icon name={icons.flame}/>"Light the kiln"
      </button>
    </div>
  </header>
  <tabs.Panel id="planning">
    match workshop.task_in_hand {
      :stacking => <stacking.Palette/>
      :openings => <openings.Controls/>
      :orders => <orders.Sheet/>
      :commissions => <clients.Commissions/>
    }
  </tabs.Panel>
}
