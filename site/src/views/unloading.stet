// The workbench at dawn, where the pieces are inspected.
import widgets/tabs
import ../art/layout
import ../art/lens { Lens }
import ../firing
import ../rules/finish { Surface }
import ../rules/kiln { Place, place_count }
import ../rules/night { Night }
import ../words
import ./clients
import ./hotspots { Hotspot, follow_arrows }
import ./inspector { Inspector }
import ./register { Register }

table Leaf    | label: Str {
  close_up    | "Close up"
  register    | "All pieces"
  commissions | "Commissions"
}

var leaf = Leaf.close_up

fn inspect(place: Place) {
  firing.inspect(place)
  @leaf = :close_up
}

pub view Harvest(night: Night) {
  <p class="harvest" role="status">
    {Surface.all.map(surface => "{night.count(surface)} {surface.name}").join(" · ")}
  </p>
}

fn figure_at(night: Night, place: Place) -> Text? {
  firing.lens.figure((try night.piece_at(place)).exposure)
}

pub view Shelves(night: Night) {
  <div role="group" aria-label="Shelves">
    for place in 0..place_count {
      <Hotspot
        box={layout.place(place)}
        figure={figure_at(night, place)}
        id="place-{place}"
        aria-label="{words.address(place)}: {words.found_at(night, place)}"
        aria-current={place == firing.inspected}
        tabindex={if place == firing.inspected { 0 } else { -1 }}
        on.focus={firing.inspect(place)}
        on.click={inspect(place)}
        on.keydown={follow_arrows(event, place)}
      />
    }
  </div>
}

pub view Bench(night: Night) {
  <header>
    <tabs.Tabs
      id="dawn"
      aria-label="Results"
      items={Leaf.all}
      selected={@leaf}
      on.select={@leaf = value}
    >
      view label(choice) {
        {choice.label}
        if choice == :commissions { " {clients.score}" }
      }
    </tabs.Tabs>
    <div class="segmented end" role="group" aria-label="Show in the kiln">
      for lens in Lens.all {
        <button
          class="small"
          aria-pressed={lens == firing.lens}
          on.click={firing.look_through(lens)}
        >
          {lens.label}
        </button>
      }
    </div>
    <div class="row end">
      <button class="ghost" on.click={firing.replay()}>"Replay the night"</button>
      <button class="primary" on.click={firing.return_to_dusk()}>"Plan the next firing"</button>
    </div>
  </header>
  <tabs.Panel id="dawn">
    match @leaf {
      :close_up => <CloseUp night={night}/>
      :commissions => <clients.Commissions/>
      :register => <Register
        night={night}
        on.pick={
          inspect(value)
          Window.focus("place-{value}")
        }
      />
    }
  </tabs.Panel>
}

view CloseUp(night: Night) {
  if night.piece_at(firing.inspected) is some(piece) {
    <Inspector key={piece.place} night={night} piece={piece}/>
  } else if night.pieces.is_empty() {
    <p class="empty">"The kiln was fired with no pots in it."</p>
  } else {
    <p class="empty">"No pot stood there. Pick one from the shelves."</p>
  }
}
