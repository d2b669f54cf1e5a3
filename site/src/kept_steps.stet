// The latest steps of Undo, which each tab keeps for itself so that they outlast a reload.
import json { Json }
import extra/undo
import ./rules/plan { Plan }

const key = "undo"
const most_kept = 20

// The plans that came before `plan`, with the latest first.
data Steps { plan: Plan, earlier: List<Plan> }
Steps is Json { is_saved = true }

pub fn save(take history: undo.History<Plan>, plan: Plan) {
  var steps = Steps { plan, earlier: [] }, undone = copy plan
  while steps.earlier.size < most_kept and history.undo(edit undone) { steps.earlier.push(undone) }

  // Older steps that were left in place of these could skip some of the potter's plans.
  if not Storage.set(:session, key, json.encode(steps)) { _ = Storage.set(:session, key, none) }
}

// The plans that came before this one, with the oldest first. There are none if the steps led to
// some other plan, as when another tab changed it while this one was away.
pub fn leading_to(plan: Plan?) -> List<Plan> {
  text = Storage.get(:session, key) else return []
  steps = json.try_decode<Steps>(text) else return []
  if steps.plan == plan { steps.earlier.reversed() } else { [] }
}
