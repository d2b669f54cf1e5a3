// The first plan stands in for a save that can't be read, until the potter changes it or fires it.
import json
import ./rules/plan { Plan }

// Whether the potter has done either since another tab last saved. The saved text can't tell us,
// since full storage can leave the unreadable text in place even then.
pub var has_moved_on = false

pub fn note_change() { @has_moved_on = true }
pub fn note_other_tab() { @has_moved_on = false }

// The slot won't save a plan that hasn't changed, so this sets the old text aside as it would have.
pub fn accept(plan: Plan) {
  @has_moved_on = true
  if Storage.set(:local, "plan.unread", Storage.get(:local, "plan")) {
    _ = Storage.set(:local, "plan", json.encode(plan))
  }
}
