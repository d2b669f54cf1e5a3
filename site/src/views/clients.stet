// The commissions, and how near the last night came to each.
import icons { Icon }
import ../firing
import ../order_book
import ../rules/commissions { Commission, woodcutters_limit }

pub live score = "{Commission.all.count(each => order_book.met.has(each))}/{Commission.all.size}"

pub view Commissions() {
  <ul class="commissions">
    for commission in Commission.all {
      is_met = order_book.met.has(commission)
      <li class="station" class.met={is_met}>
        <h2>
          {commission.client}
          if is_met {
            <span class="badge success"><Icon name={icons.check}/>"Met"</span>
          }
        </h2>
        <p>{commission.wish}</p>
        if firing.night is some(night) {
          if commission.too_many_logs(night) is some(logs) {
            <small class="short">
              "{logs} logs were burned, which is more than {woodcutters_limit}."
            </small>
          }
          count = min(commission.suitable(night), commission.wanted)
          <label>
            <small class="tonight">"{count} of {commission.wanted} from this firing"</small>
            <progress max={commission.wanted} value={count}></progress>
          </label>
        }
      </li>
    }
  </ul>
  <p class="hint">"Each commission has to come from a single firing."</p>
}
