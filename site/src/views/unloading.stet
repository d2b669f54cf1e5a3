// The workbench at dawn, where the pieces are inspected.
import ../art/layout
import ../firing
import ../rules/finish { Surface }
import ../rules/kiln { place_count }
import ../rules/night { Night }
import ../words
import ./hotspots { Hotspot, follow_arrows }
import ./inspector { Inspector }
import ./onward { Onward }

pub view Harvest(night: Night) {
  <p class="harvest" role="status">
    {Surface.all.map(surface => "{night.count(surface)} {surface.name}").join(" · ")}
  </p>
}

pub view Shelves(night: Night) {
  <div role="group" aria-label="Shelves">
    for place in 0..place_count {
      <Hotspot
        box={layout.place(place)}
        id="place-{place}"
        aria-label="{words.address(place)}: {words.found_at(night, place)}"
        aria-current={place == firing.inspected}
        tabindex={if place == firing.inspected { 0 } else { -1 }}
        on.focus={firing.inspect(place)}
        on.click={firing.inspect(place)}
        on.keydown={follow_arrows(event, place)}
      />
    }
  </div>
}

pub view Bench(night: Night) {
  <header>
    <div class="row end">
      <button class="ghost" on.click={firing.replay()}>"Replay the night"</button>
      <Onward class="primary" on.press={firing.return_to_dusk()}>"Plan the next firing"</Onward>
    </div>
  </header>
  if night.piece_at(firing.inspected) is some(piece) {
    <Inspector key={piece.place} night={night} piece={piece}/>
  } else if night.pieces.is_empty() {
    <p class="empty">"The kiln was fired with no pots in it."</p>
  } else {
    <p class="empty">"No pot stood there. Pick one from the shelves."</p>
  }
}
