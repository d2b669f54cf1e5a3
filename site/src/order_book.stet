// The commissions that have been met, on any night.
import storage
import ./rules/commissions { Commission }
import ./rules/night { Night }

live book = storage.slot("commissions", List<Commission>())

pub live met = @book.value

// Returns those that this night is the first to meet.
pub fn deliver(night: Night) -> List<Commission> {
  fresh =
    Commission.all.filter(commission => commission.is_met_by(night) and not @met.has(commission))
  if not fresh.is_empty() { @book.change(it => it.extend(fresh)) }
  fresh
}
