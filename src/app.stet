// The state of the interface, and what the technician can do to it. It knows nothing about drawing.
import idmap { Id }
import ./picker { Picker }
import ./plan { Plan }
import ./plant { Node }

pub data App {
  // The whole App is copied at each key, so a large plan is shared until it's edited.
  plan: Frozen<Plan>,
  node_picker: Picker = Picker {},
  // The node that's open, or none while one is being picked.
  node: Id<Node>? = none,
}

pub fn App.new(take plan: Plan) -> App { App { plan: Frozen.of(plan) } }

pub fn App.open_node(edit self, node: Id<Node>) { @node = node }

// Goes back to the whole list of nodes, with the one that was open selected.
pub fn App.close_node(edit self) {
  node = @node.take() else return
  row = @plan.plant.node_ids().find(node) else panic("an open node is in the plant")
  @node_picker = Picker { row }
}
