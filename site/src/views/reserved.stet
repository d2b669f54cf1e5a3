// Words that change, in as much room as they could ever need, so that nothing around them moves.
pub view Reserved(longest: Str, children: view()) {
  <span class="reserved" data-longest={longest}><span>children()</span></span>
}
