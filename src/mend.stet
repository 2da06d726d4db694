// The changes that can be made to stranded groups.
import ./faults { GroupName, is_gone }
import ./file_rules { are_groups_in }
import ./plan { Plan }
import ./plan_file { GroupEntry, PlanFile }
import ./plant { Plant }

pub type Mend =
  | delete(GroupName)
  | remove_label(GroupName, label: Text)
  | set_model(GroupName, model: Text)
  | replace_model(earlier: Text, model: Text)
  | move_groups(gone_node: Text, target: Text)
  | remove_gone_channels

// The node that groups were to move to already has groups of these names.
pub data NamesTaken { names: List<Text> }

// Returns what becomes of a stranded group: its node and its entry, or none if it's deleted.
fn Mend.outcome(self, plant: Plant, node: Text, entry: GroupEntry) -> (Text, GroupEntry)? {
  var mended = entry
  match self {
    :delete(name) => if name.is_for(node, entry) { return none }
    :remove_label(name, label) => if name.is_for(node, entry) {
      mended.channels.retain(each => each != label)
    }
    :set_model(name, model) => if name.is_for(node, entry) { mended.modem = model }
    :replace_model(earlier, model) => if entry.modem == earlier { mended.modem = model }
    :move_groups(gone_node, target) => if node == gone_node { return (target, mended) }
    :remove_gone_channels => mended.channels.retain(label => not is_gone(plant, node, label))
  }

  (node, mended)
}

// Returns the plan with this mend made. It's built again from its names, as a loaded one is, so a
// group rejoins its node if there's no longer a reason for it to be stranded.
pub fn Mend.apply(self, plan: Plan) -> Plan {
  claim if succeeds {
    identical(result.plant, plan.plant) and are_groups_in(plan, result)
  }

  if self is :move_groups(gone_node, target) { check_names(plan, gone_node, target) }

  var groups = PlanFile.of_placed(plan)
  for node, entries in plan.stranded.nodes {
    for entry in entries {
      if @outcome(plan.plant, node, entry) is some((home, mended)) { groups.add(home, mended) }
    }
  }

  groups.to_plan(plan.plant) catch _ { panic("a mend repeats no name and no label") }
}

fn check_names(plan: Plan, gone_node: Text, target: Text) {
  taken = plan.taken_names(plan.plant.find_node(target) else panic("groups move to a node"))
  clashes = plan.stranded.groups_at(gone_node).filter(entry => taken.has(entry.name_key()))
  if not clashes.is_empty() {
    fail NamesTaken { names: clashes.map(entry => entry.normalized().name) }
  }
}

// Returns how many stranded groups are for this model.
pub fn count_of_model(plan: Plan, model: Text) -> Int {
  plan.stranded.nodes.map((_, entries) => entries.count(entry => entry.modem == model)).sum()
}

// A channel counts once for each group that has it.
pub data GoneCount { channels: Int = 0, groups: Int = 0 }

// Returns what `remove_gone_channels` would remove.
pub fn count_gone_channels(plan: Plan) -> GoneCount {
  var count = GoneCount {}
  for node, entries in plan.stranded.nodes {
    for entry in entries {
      gone = entry.channels.count(label => is_gone(plan.plant, node, label))
      count.channels += gone
      if gone > 0 { count.groups += 1 }
    }
  }

  count
}

pub fn GoneCount.in_words(self) -> Text {
  "{@channels.with_noun("channel", "channels")} in {@groups.with_noun("group", "groups")}"
}
