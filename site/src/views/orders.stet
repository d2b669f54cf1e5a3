// Writing the stoking orders, as a stack of logs for each stoker in each hour.
import ../presses { Line, Pad }
import ../rules/raking { grams_per_log }
import ../rules/wood { Hour, Logs, Stoker, most_logs, night_hours }
import ../words
import ../workshop
import ./reserved { Reserved }

pub view Sheet() {
  <div class="stations">
    for stoker in Stoker.all { <Orders stoker={stoker}/> }
  </div>
  <footer>
    <p class="hint">
      "Click, tap or drag sideways on a chart to set the logs. Warm the pots slowly at first. "
      "A flame tops out near 1,550 °C, and more wood only makes ash. "
      "Hatched hours have no draught. "
      <span id="raking-hint">
        "Raking gives each pot in the chamber {grams_per_log} g more ash for each log that its "
        "stoker burns, unless the pot is bricked in."
      </span>
    </p>
    <button class="ghost small" on.click={workshop.make(:clear_orders)}>"Clear the orders"</button>
  </footer>
}

fn hour_under(pointer: PointerEvent) -> Hour {
  (pointer.x / pointer.width * F64(night_hours)).floor().to_int_clamped(0, night_hours - 1)
}

fn logs_under(pointer: PointerEvent) -> Logs {
  level = 1.0 - pointer.y / pointer.height
  (level * F64(most_logs)).round().to_int_clamped(0, most_logs)
}

// A quick drag skips some hours, so this fills in all those since the last move.
fn write(stoker: Stoker, line: Line) {
  (from, to, logs) = (hour_under(line.from), hour_under(line.to), logs_under(line.to))
  for hour in min(from, to)..=max(from, to) {
    if hour != from or from == to { workshop.make(:order(hour, stoker, logs)) }
  }
}

view Orders(stoker: Stoker) {
  var tab_stop: Hour = 0

  <div class="station">
    <h2>
      "{stoker.called}, {stoker.post().lower_ascii()}"
      <small class="share">
        <Reserved longest="{night_hours * most_logs} logs">
          {workshop.plan.orders.total_for(stoker).with_noun("log", "logs")}
        </Reserved>
      </small>
    </h2>
    <Pad
      stoker={stoker}
      id="orders-{stoker.name}"
      class="orders"
      role="group"
      aria-label="{stoker.called}'s orders"
      on.draw={write(stoker, value)}
    >
      for hour in 0..night_hours {
        <Order
          stoker={stoker}
          hour={hour}
          tabindex={if hour == @tab_stop { 0 } else { -1 }}
          on.focus={@tab_stop = hour}
        />
      }
    </Pad>
    <div class="hours" aria-hidden="true">
      for hour in 0..night_hours by 3 { <span>{words.hour(hour)}</span> }
    </div>
    if stoker.chamber is some(chamber) {
      <label class="rake">
        <input
          type="checkbox"
          role="switch"
          aria-label="Rake the embers: {stoker.called}"
          aria-describedby="raking-hint"
          checked={workshop.plan.is_raked(chamber)}
          on.change={workshop.make(:set_raking(chamber, checked))}
        />
        "Rake the embers"
      </label>
    } else {
      <p class="rake muted">"No pots here to rake for."</p>
    }
  </div>
}

view Order(stoker: Stoker, hour: Hour, ...div) {
  live ordered = workshop.ledger.ordered.get(hour, stoker)
  live filled = workshop.ledger.filled.get(hour, stoker)
  live is_airless = not workshop.draughts[hour].reaches(stoker)

  fn order(logs: Int) {
    workshop.make(:order(hour, stoker, Logs.of(logs) else return))
  }

  fn go_to(other: Int) {
    if 0 <= other < night_hours { Window.focus("order-{stoker.name}-{other}") }
  }

  <div
    id="order-{stoker.name}-{hour}"
    class.airless={@is_airless}
    role="slider"
    aria-label="{stoker.called} at {words.hour(hour)}"
    aria-orientation="vertical"
    aria-valuemin="0"
    aria-valuemax={most_logs}
    aria-valuenow={@ordered}
    aria-valuetext="{words.order(@ordered, @filled)}{if @is_airless { ", no draught" } else { "" }}"
    on.keydown.up.prevent={order(@ordered + 1)}
    on.keydown.down.prevent={order(@ordered - 1)}
    on.keydown.home.prevent={order(0)}
    on.keydown.end.prevent={order(most_logs)}
    on.keydown.left.prevent={go_to(hour - 1)}
    on.keydown.right.prevent={go_to(hour + 1)}
    ...
  >
    for log in 0..@ordered { <i class.unfilled={log >= @filled}></i> }
    if @ordered > 0 {
      <b>"{@ordered}"</b>
    }
  </div>
}
