// The groups that stop a save, and what's wrong with each.
import idmap { Id }
import unicode
import ./plan { Group, Plan }

// Names a group in terms that outlast a save or a load, as an id doesn't.
pub data GroupName { node: Text, group: Text }

pub fn GroupName.of(plan: Plan, id: Id<Group>) -> GroupName {
  GroupName { node: plan.plant.node(plan.node_of(id)).name, group: plan.group(id).name }
}

pub fn GroupName.in_full(self) -> Text { "{@node}, {@group}" }

pub fn GroupName.find(self, plan: Plan) -> Id<Group>? {
  plan.groups_of(try plan.plant.find_node(@node)).first_where(id => plan.group(id).name == @group)
}

// Returns the groups that can't be saved, by node name and then group name.
pub fn groups_to_mend(plan: Plan) -> List<GroupName> {
  claim result.is_empty() == plan.is_all_captured()

  plan.too_wide_groups().map(id => GroupName.of(plan, id)).sorted_by(name => {
    (unicode.name_key(name.node), name.node[..], unicode.name_key(name.group))
  })
}

// Returns every reason why this group has to be mended.
pub fn reasons(plan: Plan, name: GroupName) -> Text {
  id = name.find(plan) else panic("the plan has the group")
  plan.fault(id)?.reason() else panic("it has to be mended")
}
