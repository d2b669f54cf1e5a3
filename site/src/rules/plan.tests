import json

const mio_rakes = Plan { ..first_plan, raking: [false, true, false] }

fn after(take plan: Plan, change: Change) -> Plan {
  plan.apply(change)
  plan
}

test "a switch changes its own chamber's raking, and nothing else" {
  expect first_plan.raking == [false, false, false]
  expect after(first_plan, :set_raking(:middle, true)) == mio_rakes
  expect after(mio_rakes, :set_raking(:top, true)).raking == [false, true, true]
  expect after(mio_rakes, :set_raking(:middle, false)) == first_plan
}

test "clearing the orders and starting over stop all raking, but emptying the shelves doesn't" {
  plan = Plan { ..first_plan, raking: [true, true, true] }
  expect after(plan, :clear_orders) == Plan { ..first_plan, orders: Schedule {} }
  expect after(plan, :start_over) == first_plan
  expect after(plan, :empty_shelves).raking == [true, true, true]
}

test "the switches are saved with the plan" {
  expect json.decode_saved<Plan>(json.encode(mio_rakes)) == mio_rakes
}
