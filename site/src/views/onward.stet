// A button that leaves dusk, the night or dawn, or throws the plan away. Each of these appears
// where another just was, so it ignores the second half of a double click.
pub view Onward(children: view(), on.press, ...button) {
  <button on.click={if event.click_count <= 1 { on.press() }} ...>
    children()
  </button>
}
