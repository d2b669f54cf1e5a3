// Real buttons that lie over the picture, so that it works by pointer, keyboard and screen reader.
import ../art/layout { Rect }
import ../rules/kiln { Place, place_count, shelf_count, shelf_length }

pub view Hotspot(box: Rect, figure: Text? = none, ...button) {
  <button
    type="button"
    class="plain hotspot"
    style.left="{100.0 * box.x / layout.width}%"
    style.top="{100.0 * box.y / layout.height}%"
    style.width="{100.0 * box.width / layout.width}%"
    style.height="{100.0 * box.height / layout.height}%"
    ...
  >
    if figure is some(text) { <small class="figure">{text}</small> }
  </button>
}

// The place that an arrow key leads to. Left and right go on into the next chamber.
pub fn beside(place: Place, key: Str) -> Place? {
  cell = kiln.place_cell(place)
  into_next_chamber = (shelf_count - 1) * shelf_length + 1
  step = match key {
    "ArrowLeft" => if cell.column > 1 { -1 } else { -into_next_chamber }
    "ArrowRight" => if cell.column < shelf_length { 1 } else { into_next_chamber }
    "ArrowUp" if cell.row + 1 < shelf_count => shelf_length
    "ArrowDown" if cell.row > 0 => -shelf_length
    else => return none
  }

  Place.of(place + step)
}

// All the places share one Tab stop, and the arrow keys move among them.
pub fn follow_arrows(event: KeyEvent, from: Place) {
  if not event.key.starts_with("Arrow") { return }
  event.prevent_default()
  if beside(from, event.key) is some(next) { Window.focus("place-{next}") }
}

expect beside(4, "ArrowRight") == 20 and beside(20, "ArrowLeft") == 4
expect beside(7, "ArrowUp") == 12 and beside(7, "ArrowDown") == 2
expect beside(15, "ArrowLeft") is none and beside(44, "ArrowRight") is none
expect beside(17, "ArrowUp") is none and beside(22, "ArrowDown") is none
