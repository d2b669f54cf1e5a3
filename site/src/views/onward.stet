// The button that moves on from dusk, from the night and from dawn. Each appears where the last one
// was, so it ignores the second half of a double click.
pub view Onward(children: view(), on.press, ...button) {
  <button on.click={if event.click_count <= 1 { on.press() }} ...>
    children()
  </button>
}
