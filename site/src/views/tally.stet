// The count that stands beside the woodpile.
import ../rules/wood { Ledger, Woodpile, night_hours, woodpile_size }
import ../words

pub view Ordered(ledger: Ledger) {
  <div class="tally">
    <strong>"{ledger.ordered.total()} of {woodpile_size} logs ordered"</strong>
    if ledger.runs_out_at() is some(hour) {
      <span class="short">"The pile runs out at {words.hour(hour)}, and {unfilled(ledger)}."</span>
    } else {
      <span>"{ledger.pile_after(night_hours).left} to spare"</span>
    }
  </div>
}

pub view Burned(pile: Woodpile) {
  <div class="tally">
    <strong>"{pile.burned.with_noun("log", "logs")} burned, {pile.left} left"</strong>
    <span>"of a woodpile of {woodpile_size}"</span>
  </div>
}

fn unfilled(ledger: Ledger) -> Text {
  ledger.unfilled().with_noun("log goes unfilled", "logs go unfilled")
}
