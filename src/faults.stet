// The groups that stop a save, and what's wrong with each.
import idmap { Id }
import unicode
import ./plan { Group, Plan, window_refusal }
import ./plan_file { GroupEntry }
import ./plant { Plant }

// Names a group in terms that outlast a save or a load, as an id doesn't.
pub data GroupName { node: Text, group: Text }

pub fn GroupName.of(plan: Plan, id: Id<Group>) -> GroupName {
  GroupName { node: plan.plant.node(plan.node_of(id)).name, group: plan.group(id).name }
}

pub fn GroupName.in_full(self) -> Text { "{@node}, {@group}" }

// Returns none for a group that's stranded.
pub fn GroupName.find(self, plan: Plan) -> Id<Group>? {
  plan.groups_of(try plan.plant.find_node(@node)).first_where(id => plan.group(id).name == @group)
}

pub fn GroupName.is_for(self, node: Text, entry: GroupEntry) -> Bool {
  node == @node and unicode.trim(entry.name) == @group
}

// Returns the group by its names and labels, whether it's placed or stranded.
pub fn GroupName.entry(self, plan: Plan) -> GroupEntry? {
  if @find(plan) is some(id) { return plan_file.entry_for(plan, id).normalized() }
  plan.stranded.groups_at(@node).first_where(entry => @is_for(@node, entry))?.normalized()
}

// Returns the groups that are stranded or too wide, by node name and then group name.
pub fn groups_to_mend(plan: Plan) -> List<GroupName> {
  claim result.is_empty() == plan.can_be_saved()

  too_wide = plan.too_wide_groups()
  prove if too_wide.first() is some(id) { not plan.is_captured(id) } else { plan.is_all_captured() }
  var names = too_wide.map(id => GroupName.of(plan, id))
  for node, entries in plan.stranded.nodes {
    invariant names.is_empty()
      == (plan.is_all_captured()
        and every each: Text { _rest.has(each) or plan.stranded.groups_at(each).is_empty() })

    names.append(entries.map(entry => GroupName { node, group: unicode.trim(entry.name) }))
  }

  names.sorted_by(
    name => (unicode.name_key(name.node), name.node[..], unicode.name_key(name.group))
  )
}

// A node that has gone may only have been renamed, so its labels don't count as gone.
pub fn is_gone(plant: Plant, node_name: Text, label: Str) -> Bool {
  plant.find_node(node_name) is some(node) and plant.find_channel(node, label) is none
}

// Returns every reason why this group has to be mended. The labels come last, as there may be many.
pub fn reasons(plan: Plan, name: GroupName) -> Text {
  plant = plan.plant
  entry = name.entry(plan) else panic("the plan has the group")
  node = plant.find_node(name.node)
  var found = List<Text>()
  if node is none { found.push("the plant has no such node") }

  if plant.find_modem(entry.modem) is some(modem) {
    limit = plant.modem(modem).max_channels
    if entry.channels.size > limit {
      found.push("{entry.channels.size} channels are over the limit of {limit}")
    }

    carried = entry.channels.filter_map(label => plant.find_channel(try node, label))
    if window_refusal(plant, modem, carried) is some(refusal) { found.push(refusal.reason()) }
  } else {
    found.push("the plant has no modem model {entry.modem}")
  }

  gone = entry.channels.filter(label => is_gone(plant, name.node, label))
  if not gone.is_empty() { found.push("the node doesn't carry {gone.join(", ")}") }

  found.join("; ")
}
