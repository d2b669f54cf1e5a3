// One piece, close up, with the story of its night.
import browser
import ../art/chart
import ../art/pen { fresh_pen }
import ../art/portrait
import ../rules/finish { Surface }
import ../rules/night { Night, Piece }
import ../words

pub view Inspector(night: Night, piece: Piece) {
  fn paint_portrait(canvas: HTMLCanvasElement) {
    portrait.draw(fresh_pen(canvas, portrait.size, portrait.size) else return, night, piece)
  }

  fn paint_chart(canvas: HTMLCanvasElement) {
    chart.draw_piece(fresh_pen(canvas, chart.width, chart.height) else return, piece)
  }

  <article class="inspector">
    <canvas
      id="portrait"
      role="img"
      aria-label="{piece.pot.title()}, close up"
      on.mount={paint_portrait(element)}
    ></canvas>
    <div class="story" aria-live="polite">
      <h2>
        <span id="piece-title">{piece.pot.title()}</span> <SurfaceBadge
          surface={piece.finish.surface}
        />
      </h2>
      <p class="muted" id="piece-address">{words.address(piece.place)}</p>
      <p id="verdict">{words.verdict(piece)}</p>
      <dl class="figures">
        <div><dt>"Peak"</dt><dd>{words.degrees(piece.exposure.peak())}</dd></div>
        <div>
          <dt>"At melting heat"</dt>
          <dd>"{piece.exposure.minutes_at(piece.pot.glaze.melts_at)} min"</dd>
        </div>
        <div>
          <dt>"Fastest warming while damp"</dt>
          <dd>"{piece.exposure.fastest_warming()} °C / 30 min"</dd>
        </div>
        <div>
          <dt>"Fastest cooling while hot"</dt>
          <dd>"{piece.exposure.fastest_cooling()} °C / 30 min"</dd>
        </div>
        <div><dt>"Ash"</dt><dd>"{piece.exposure.ash} g"</dd></div>
      </dl>
    </div>
    <canvas
      id="history"
      role="img"
      aria-label="Its temperature from dusk to dawn"
      on.mount={paint_chart(element)}
    ></canvas>
  </article>
}

pub view SurfaceBadge(surface: Surface) {
  <span class="badge" class.success={surface == :glossy} class.danger={surface == :cracked}>
    {surface.label}
  </span>
}
