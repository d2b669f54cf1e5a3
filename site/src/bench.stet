// The task, the hour and the tool that the potter has in hand. None of them is saved.
import ./rules/loading { Item }
import ./rules/pots { Glaze, Pot, Shape }
import ./rules/wood { Hour }
import ./workshop

pub table Task | label: Str {
  stacking     | "Stack the shelves"
  openings     | "Set the openings"
  orders       | "Write the orders"
  commissions  | "Commissions"
}

pub var task_in_hand = Task.stacking
var picked_hour: Hour = 0

pub fn pick_task(picked: Task) { @task_in_hand = picked }
pub fn pick_hour(picked: Hour) { @picked_hour = picked }

// The hour that's shown, with its openings and its draught. The other tasks are done at dusk.
pub live hour: Hour = if @task_in_hand == :openings { @picked_hour } else { 0 }
pub live loading = workshop.plan.loading_in(@hour)
pub live draught = workshop.draughts[@hour]

// What a click on a shelf does.
pub type Tool = pot(Shape) | brick | take_out

pub var tool = Tool.pot(:bottle)
pub var glaze = Glaze.celadon

pub live in_hand: Item = match @tool {
  :pot(shape) => :pot(Pot { shape, glaze: @glaze })
  :brick => :brick
  :take_out => :nothing
}

pub fn pick_tool(picked: Tool) { @tool = picked }

// Someone who picks a glaze means to stack a pot next.
pub fn pick_glaze(picked: Glaze) {
  @glaze = picked
  if @tool is not :pot(_) { @tool = :pot(:bottle) }
}
