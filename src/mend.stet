// The changes that can be made to stranded groups.
import idmap { Id }
import unicode
import ./faults { GroupName, is_gone }
import ./file_rules {
  are_groups_in, has_group, has_listed_groups, has_twin, is_entry_for, is_file_for,
  is_file_for_placed, is_made_of, is_stranded, is_valid_file,
}
import ./plan { Group, Plan }
import ./plan_file { GroupEntry, PlanFile }
import ./plant { Node, Plant }

pub type Mend =
  | delete(GroupName)
  | remove_label(GroupName, label: Text)
  | set_model(GroupName, model: Text)
  | replace_model(earlier: Text, model: Text)
  | move_groups(gone_node: Text, target: Text)
  | remove_gone_channels

// The node that groups were to move to already has groups of these names.
pub data NamesTaken { names: List<Text> }

// True if the mend is for this stranded group.
spec fn Mend.is_for(self, plant: Plant, node: Text, entry: GroupEntry) -> Bool {
  match self {
    :delete(name) | :remove_label(name, _) | :set_model(name, _) =>
      name.node == node and name.group == unicode.trim(entry.name)
    :replace_model(earlier, _) => entry.modem == earlier
    :move_groups(gone_node, _) => node == gone_node
    :remove_gone_channels => plant.find_node(node) is not none
  }
}

// True if the mend takes this label from a group that it's for.
spec fn Mend.removes(self, plant: Plant, node: Text, label: Text) -> Bool {
  match self {
    :remove_label(_, removed) => label == removed
    :remove_gone_channels =>
      plant.find_node(node) is some(id) and plant.find_channel(id, label) is none
    :delete(_) | :set_model(_, _) | :replace_model(_, _) | :move_groups(_, _) => false
  }
}

// Returns what becomes of a stranded group: its node and its entry, or none if it's deleted.
fn Mend.outcome(self, plant: Plant, node: Text, entry: GroupEntry) -> (Text, GroupEntry)? {
  spec is_meant = @is_for(plant, node, entry)
  claim if not is_meant {
    result is some((home, kept)) and home == node and kept == entry
  }

  claim (result is none) == (is_meant and self is :delete(_))

  // Nothing changes but what the mend is about.
  claim if is_meant and result is some((home, changed)) {
    changed.name == entry.name
      and home == (if self is :move_groups(_, target) { target } else { node })
      and changed.modem
        == (if self is :set_model(_, model) | :replace_model(_, model) {
          model
        } else {
          entry.modem
        })
      and every label: Text {
        changed.channels.has(label)
          == (entry.channels.has(label) and not @removes(plant, node, label))
      }
  }

  var mended = entry
  match self {
    :delete(name) => if name.is_for(node, entry) { return none }
    :remove_label(name, label) => if name.is_for(node, entry) {
      mended.channels.retain(each => each != label)
    }
    :set_model(name, model) => if name.is_for(node, entry) { mended.modem = model }
    :replace_model(earlier, model) => if entry.modem == earlier { mended.modem = model }
    :move_groups(gone_node, target) => if node == gone_node { return (target, mended) }
    :remove_gone_channels => mended.channels.retain(label => not is_gone(plant, node, label))
  }

  (node, mended)
}

spec fn Mend.are_outcomes_in(
  self,
  file: PlanFile,
  plant: Plant,
  node: Text,
  entries: [GroupEntry],
) -> Bool {
  every entry in entries {
    if @outcome(plant, node, entry) is some((home, mended)) { file.groups_at(home).has(mended) }
  }
}

// Returns what the mend makes of all the stranded groups.
fn Mend.outcomes(self, plan: Plan) -> PlanFile {
  claim every node: Text {
    @are_outcomes_in(result, plan.plant, node, plan.stranded.groups_at(node))
  }

  claim every home: Text {
    every mended in result.groups_at(home) {
      any node: Text {
        any entry in plan.stranded.groups_at(node) {
          @outcome(plan.plant, node, entry) is some((to, made)) and to == home and made == mended
        }
      }
    }
  }

  var groups = PlanFile.new()
  for node, entries in plan.stranded.nodes {
    invariant every done: Text {
      _rest.has(done) or @are_outcomes_in(groups, plan.plant, done, plan.stranded.groups_at(done))
    }

    spec before = groups
    for at, entry in entries {
      invariant @are_outcomes_in(groups, plan.plant, node, entries[..at])
      invariant every home: Text {
        every mended in before.groups_at(home) { groups.groups_at(home).has(mended) }
      }

      if @outcome(plan.plant, node, entry) is some((home, mended)) { groups.add(home, mended) }
    }
  }

  groups
}

// Returns the plan with this mend made. It's built again from its names, as a loaded one is, so a
// group rejoins its node if there's no longer a reason for it to be stranded.
pub fn Mend.apply(self, plan: Plan) -> Plan {
  claim if succeeds {
    identical(result.plant, plan.plant) and are_groups_in(plan, result)
  }

  // A stranded group that the mend isn't for is still stranded, just as it was.
  claim if succeeds {
    every node: Text {
      every entry in plan.stranded.groups_at(node) {
        @is_for(plan.plant, node, entry) or result.stranded.groups_at(node).has(entry)
      }
    }
  }

  // The plan has just the groups that were placed, and what the mend makes of the stranded ones.
  claim if succeeds and PlanFile.of_placed(plan) returns placed and @outcomes(plan) returns made {
    any whole: PlanFile {
      is_made_of(whole, placed, made) and is_file_for(result, whole)
    }
  }

  if self is :move_groups(gone_node, target) { check_names(plan, gone_node, target) }

  var groups = PlanFile.of_placed(plan)
  spec placed = groups
  outcomes = @outcomes(plan)
  groups.add_all(outcomes)
  mended = groups.to_plan(plan.plant) catch _ { panic("a mend repeats no name and no label") }
  proof placed_groups_stay(plan, placed, groups, mended)
  prove every node: Text {
    every entry in plan.stranded.groups_at(node) {
      @is_for(plan.plant, node, entry) or mended.stranded.groups_at(node).has(entry)
    }
  } by {
    if not @is_for(plan.plant, node, entry) { prove outcomes.groups_at(node).has(entry) }
  }

  mended
}

proof fn placed_groups_stay(before: Plan, placed: PlanFile, whole: PlanFile, after: Plan) {
  require identical(before.plant, after.plant)
  require is_file_for_placed(before, placed),
    is_valid_file(before.plant, placed),
    is_file_for(after, whole)
  require every name: Text {
    every entry in placed.groups_at(name) { whole.groups_at(name).has(entry) }
  }

  claim are_groups_in(before, after)

  prove every node: Id<Node> {
    every id: Id<Group> {
      if before.is_on(node, id) { has_twin(after, node, before.group(id)) }
    }
  } by {
    name = before.plant.node(node).name
    prove has_listed_groups(after, whole, name)
    prove every entry in placed.groups_at(name) {
      if is_entry_for(before.plant, node, entry, before.group(id)) {
        has_twin(after, node, before.group(id))
      }
    } by {
      prove not is_stranded(after.plant, name, entry)
      prove has_group(after, name, entry)
    }
  }
}

fn check_names(plan: Plan, gone_node: Text, target: Text) {
  taken = plan.taken_names(plan.plant.find_node(target) else panic("groups move to a node"))
  clashes = plan.stranded.groups_at(gone_node).filter(entry => taken.has(entry.name_key()))
  if not clashes.is_empty() {
    fail NamesTaken { names: clashes.map(entry => entry.normalized().name) }
  }
}

// Returns how many stranded groups are for this model.
pub fn count_of_model(plan: Plan, model: Text) -> Int {
  plan.stranded.nodes.map((_, entries) => entries.count(entry => entry.modem == model)).sum()
}

// A channel counts once for each group that has it.
pub data GoneCount { channels: Int = 0, groups: Int = 0 }

// Returns what `remove_gone_channels` would remove.
pub fn count_gone_channels(plan: Plan) -> GoneCount {
  var count = GoneCount {}
  for node, entries in plan.stranded.nodes {
    for entry in entries {
      gone = entry.channels.count(label => is_gone(plan.plant, node, label))
      count.channels += gone
      if gone > 0 { count.groups += 1 }
    }
  }

  count
}

pub fn GoneCount.in_words(self) -> Text {
  "{@channels.with_noun("channel", "channels")} in {@groups.with_noun("group", "groups")}"
}
