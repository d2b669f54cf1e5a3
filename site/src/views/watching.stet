// The workbench while the kiln burns.
import browser
import icons { Icon }
import ../art/chart
import ../art/layout { Rect }
import ../art/pen { fresh_pen }
import ../firing
import ../rules/night { Night, Reading, dawn, readings_per_hour }
import ../rules/thermometer
import ../rules/wood { Stoker }
import ../words

// The picture may shrink as the night begins, and slip out of the window. Only it decides how far
// to scroll, so the focus doesn't.
fn begin_watching(pause: HTMLElement) {
  pause.focus(prevent_scroll: true)
  Window.scroll_into_view("scene")
}

pub view Bench(night: Night) {
  <header>
    <strong class="clock" role="timer">{words.clock(firing.reading)}</strong>
    <button
      class="icon"
      on.mount={begin_watching(element)}
      aria-label={if firing.is_paused { "Play" } else { "Pause" }}
      on.click={firing.toggle_pause()}
    >
      <Icon name={if firing.is_paused { icons.play } else { icons.pause }}/>
    </button>
    <input
      type="range"
      class="timeline"
      aria-label="Time of night"
      aria-valuetext={words.clock(firing.reading)}
      min="0"
      max={dawn - 1}
      value={Int(firing.reading)}
      on.input={firing.look_at(value)}
    />
    <div class="row end">
      <button class="ghost" on.click={firing.return_to_dusk()}>"Back to the plan"</button>
      <button on.click={firing.skip_to_dawn()}>"Skip to dawn"</button>
    </div>
  </header>
  <div class="stations">
    for stoker in Stoker.all { <Watch night={night} stoker={stoker}/> }
  </div>
}

view Watch(night: Night, stoker: Stoker) {
  live degrees = thermometer.readings(night, stoker)

  task paint {
    restart on firing.reading

    await next_draw()
    canvas = document.element("#watch-{stoker.name}").as<HTMLCanvasElement>() else return
    pen = fresh_pen(canvas, 280.0, 100.0) else return
    chart.draw_history(
      pen,
      Rect { x: 4.0, y: 4.0, width: 272.0, height: 94.0 },
      @degrees[..firing.reading + 1],
    )
  }

  <div class="station">
    <h2>
      {stoker.post()} <span class="thermometer">{words.degrees(@degrees[firing.reading])}</span>
    </h2>
    <canvas
      id="watch-{stoker.name}"
      class="watch"
      role="img"
      aria-label="{stoker.post()}: the temperature so far"
    ></canvas>
    <p class="doing">{doing(night, stoker, firing.reading)}</p>
  </div>
}

fn doing(night: Night, stoker: Stoker, reading: Reading) -> Text {
  if reading == dawn { return "" }
  ordered = night.ledger.ordered.get(reading / readings_per_hour, stoker)
  logs = night.logs_at(reading, stoker)
  if ordered == 0 { return "{stoker.called} rests." }
  if logs == 0 { return "{stoker.called} finds the pile empty." }
  if logs < ordered { return "{stoker.called} gets only {logs} of {ordered} logs." }
  "{stoker.called} throws {logs.with_noun("log", "logs")} this hour."
}
