// The count that stands beside the woodpile.
import ../rules/wood { Hour, Ledger, Woodpile, night_hours, woodpile_size }
import ../words
import ./reserved { Reserved }

// No hour has a longer name than midnight, and no count has more than three digits.
const longest_shortfall = shortfall(6, 999)

pub view Ordered(ledger: Ledger) {
  <div class="tally">
    <strong>"{ledger.ordered.total()} of {woodpile_size} logs ordered"</strong>
    <Reserved longest={longest_shortfall}>
      if ledger.runs_out_at() is some(hour) {
        <span class="short">{shortfall(hour, ledger.unfilled())}</span>
      } else {
        "{ledger.pile_after(night_hours).left} to spare"
      }
    </Reserved>
  </div>
}

pub view Burned(pile: Woodpile) {
  <div class="tally">
    <strong>"{pile.burned.with_noun("log", "logs")} burned, {pile.left} left"</strong>
    <span>"of a woodpile of {woodpile_size}"</span>
  </div>
}

fn shortfall(hour: Hour, unfilled: Int) -> Text {
  logs = unfilled.with_noun("log goes unfilled", "logs go unfilled")
  "The pile runs out at {words.hour(hour)}, and {logs}."
}
