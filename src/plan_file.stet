// The plan as its JSON file has it. Ids only last for one run, so the file goes by names.
import idmap { Id }
import json { Json }
import ./plan { Group, Plan }
import ./plant { Node, Plant }

// Each node's groups, by the node's name.
pub data PlanFile { nodes: Map<Text, List<GroupEntry>> }
pub data GroupEntry { name: Text, modem: Text, channels: List<Text> }

pub PlanFile is Json { is_saved = true }

pub data BadPlan { reason: Text }

pub fn decode(source: [u8]) -> PlanFile {
  json.decode_saved<PlanFile>(source) catch e { fail BadPlan { reason: "{e}" } }
}

pub fn encode(plan: Plan) -> Text {
  proved require plan.is_all_captured()

  json.pretty(json.encode(PlanFile.of_plan(plan))) + "\n"
}

// Plans with the same groups give the same file, in whatever order they were put together.
pub fn PlanFile.of_plan(plan: Plan) -> PlanFile {
  var nodes = Map<Text, List<GroupEntry>>()
  for node in plan.plant.node_ids() {
    entries = plan.groups_of(node).map(id => entry_for(plan.plant, plan.group(id)))
    if not entries.is_empty() { nodes[plan.plant.node(node).name] = entries }
  }

  PlanFile { nodes }
}

// A node with no groups isn't listed, so `groups` is none for one.
pub fn PlanFile.set_groups(edit self, node: Str, groups: read List<GroupEntry>?) {
  if groups is some(entries) { @nodes[node] = entries } else { _ = @nodes.swap_remove(node) }
}

fn entry_for(plant: Plant, group: Group) -> GroupEntry {
  GroupEntry {
    name: group.name,
    modem: plant.modem(group.modem).name,
    channels: plant.by_frequency(group.channels).map(id => plant.channel(id).label),
  }
}

// Fails, rather than leave anything out, since the next save would then lose it for good.
pub fn PlanFile.to_plan(self, plant: Frozen<Plant>) -> Plan {
  var plan = Plan.new(plant)
  for name, entries in @nodes {
    node = plant.find_node(name) else fail BadPlan { reason: "the plant has no node {name}" }
    for entry in entries {
      restore_group(edit plan, node, entry) catch e {
        fail BadPlan { reason: "node {name}, group {entry.name}: {e.reason}" }
      }
    }
  }

  plan
}

fn restore_group(edit plan: Plan, node: Id<Node>, entry: GroupEntry) {
  modem = plan.plant.find_modem(entry.modem)
    else fail BadPlan { reason: "the plant has no modem model {entry.modem}" }
  id = plan.add_group(node, entry.name, modem) catch refusal {
    fail BadPlan { reason: refusal.reason() }
  }

  for label in entry.channels {
    channel = plan.plant.find_channel(node, label)
      else fail BadPlan { reason: "the node doesn't carry {label}" }
    plan.restore_channel(id, channel) catch refusal {
      fail BadPlan { reason: "can't add {label}: {refusal.reason()}" }
    }
  }
}
