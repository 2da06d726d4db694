// What a plan file's names and labels mean, as the claims about saving and loading state it.
// Nothing here runs, and none of it calls the code that reads or writes a file.
import idmap { Id }
import json
import unicode
import ./plan { Group, Plan }
import ./plan_file { GroupEntry, PlanFile }
import ./plant { Node, Plant }
import ./rules { has_no_repeats, is_same_name, is_within_limit }

// The entry has a name, and lists only channels that the node carries, each once, and no more of
// them than its modem allows.
pub spec fn is_valid_entry(plant: Plant, node: Id<Node>, entry: GroupEntry) -> Bool {
  not unicode.trim(entry.name).is_empty()
    and plant.find_modem(entry.modem) is some(modem)
    and is_within_limit(plant, modem, entry.channels.size)
    and has_no_repeats(entry.channels)
    and every label in entry.channels { plant.find_channel(node, label) is not none }
}

pub spec fn are_valid_entries(plant: Plant, node: Id<Node>, entries: [GroupEntry]) -> Bool {
  (every entry in entries { is_valid_entry(plant, node, entry) }) and have_different_names(entries)
}

pub spec fn have_different_names(entries: [GroupEntry]) -> Bool {
  every later in 0..entries.size {
    every earlier in 0..later {
      not is_same_name(unicode.trim(entries[earlier].name), unicode.trim(entries[later].name))
    }
  }
}

// The file has no fault of its own, whatever the plant is.
pub spec fn is_well_formed(file: PlanFile) -> Bool {
  every node: Text { are_well_formed(file.groups_at(node)) }
}

pub spec fn are_well_formed(entries: [GroupEntry]) -> Bool {
  have_different_names(entries) and every entry in entries {
    not unicode.trim(entry.name).is_empty() and has_no_repeats(entry.channels)
  }
}

// Its node, its model or one of its channels has gone, or it has more channels than its model
// allows.
pub spec fn is_stranded(plant: Plant, node_name: Text, entry: GroupEntry) -> Bool {
  node = plant.find_node(node_name) else return true
  modem = plant.find_modem(entry.modem) else return true
  not is_within_limit(plant, modem, entry.channels.size)
    or any label in entry.channels { plant.find_channel(node, label) is none }
}

pub spec fn are_all_stranded(plant: Plant, file: PlanFile) -> Bool {
  every node: Text {
    every entry in file.groups_at(node) { is_stranded(plant, node, entry) }
  }
}

pub spec fn share_no_name(a: [GroupEntry], b: [GroupEntry]) -> Bool {
  every one in a {
    every other in b {
      not is_same_name(unicode.trim(one.name), unicode.trim(other.name))
    }
  }
}

// The file keeps every rule but the window's.
pub spec fn is_valid_file(plant: Plant, file: PlanFile) -> Bool {
  every name, entries in file.nodes {
    plant.find_node(name) is some(node) and are_valid_entries(plant, node, entries)
  }
}

// The entry has the group's name, its modem's name, and the labels of its channels and no others.
pub spec fn is_entry_for(plant: Plant, node: Id<Node>, entry: GroupEntry, group: Group) -> Bool {
  unicode.trim(entry.name) == group.name
    and plant.find_modem(entry.modem) == group.modem
    and (every label in entry.channels {
      plant.find_channel(node, label) is some(channel) and group.channels.has(channel)
    })
    and every channel in group.channels {
      any label in entry.channels { plant.find_channel(node, label) == channel }
    }
}

// Each entry is one of the node's groups, and each of its groups has an entry.
pub spec fn are_entries_for(plan: Plan, node: Id<Node>, entries: [GroupEntry]) -> Bool {
  (every entry in entries {
    any id: Id<Group> {
      plan.is_on(node, id) and is_entry_for(plan.plant, node, entry, plan.group(id))
    }
  })
    and every id: Id<Group> {
      if plan.is_on(node, id) {
        any entry in entries { is_entry_for(plan.plant, node, entry, plan.group(id)) }
      }
    }
}

// The file lists each of the plan's placed groups under the name of its own node, and nothing else.
pub spec fn is_file_for_placed(plan: Plan, file: PlanFile) -> Bool {
  (every name, entries in file.nodes {
    plan.plant.find_node(name) is some(node) and are_entries_for(plan, node, entries)
  })
    and every node: Id<Node> {
      every id: Id<Group> {
        if plan.is_on(node, id) { file.nodes.has(plan.plant.node(node).name) }
      }
    }
}

pub spec fn has_none_stranded(plan: Plan) -> Bool {
  every node: Text { plan.stranded.groups_at(node).is_empty() }
}

// The plan has a group for this entry, either stranded or placed on the node.
pub spec fn has_group(plan: Plan, name: Text, entry: GroupEntry) -> Bool {
  plan.stranded.groups_at(name).has(entry)
    or (plan.plant.find_node(name) is some(node) and any id: Id<Group> {
      plan.is_on(node, id) and is_entry_for(plan.plant, node, entry, plan.group(id))
    })
}

// The plan has just the groups that the file lists for this node, whether or not the plant has it.
pub spec fn has_listed_groups(plan: Plan, file: PlanFile, name: Text) -> Bool {
  (every entry in file.groups_at(name) { has_group(plan, name, entry) })
    and (every entry in plan.stranded.groups_at(name) { file.groups_at(name).has(entry) })
    and if plan.plant.find_node(name) is some(node) {
      every id: Id<Group> {
        if plan.is_on(node, id) {
          any entry in file.groups_at(name) {
            is_entry_for(plan.plant, node, entry, plan.group(id))
          }
        }
      }
    }
}

pub spec fn is_file_for(plan: Plan, file: PlanFile) -> Bool {
  every name: Text { has_listed_groups(plan, file, name) }
}

// The `whole` file has just the groups of the two others.
pub spec fn is_made_of(whole: PlanFile, a: PlanFile, b: PlanFile) -> Bool {
  every node: Text {
    are_made_of(whole.groups_at(node), a.groups_at(node), b.groups_at(node))
  }
}

pub spec fn are_made_of(whole: [GroupEntry], a: [GroupEntry], b: [GroupEntry]) -> Bool {
  (every entry in whole { a.has(entry) or b.has(entry) })
    and (every entry in a { whole.has(entry) })
    and (every entry in b { whole.has(entry) })
}

pub spec fn is_text_for(plan: Plan, text: [u8]) -> Bool {
  any file: PlanFile {
    json.means_as_saved(json.unmarked(text), file) and is_file_for(plan, file)
  }
}

// The harm that the editor is there to prevent: a modem is told to bond two channels that its tuner
// can't capture at once. This goes by the entry's names and the plant's own numbers, with no
// rounding, so everything is doubled.
pub spec fn can_be_tuned(plant: Plant, node: Id<Node>, entry: GroupEntry) -> Bool {
  every low_label in entry.channels {
    every high_label in entry.channels {
      plant.find_modem(entry.modem) is some(modem)
        and plant.find_channel(node, low_label) is some(low)
        and plant.find_channel(node, high_label) is some(high)
        and (2 * plant.channel(high).center_khz + plant.channel(high).width_khz)
            - (2 * plant.channel(low).center_khz - plant.channel(low).width_khz)
          <= 2 * plant.modem(modem).window_khz
    }
  }
}

pub spec fn keeps_every_rule(plant: Plant, file: PlanFile) -> Bool {
  is_valid_file(plant, file) and every name, entries in file.nodes {
    plant.find_node(name) is some(node)
      and every entry in entries { can_be_tuned(plant, node, entry) }
  }
}

pub spec fn is_safe_text(plant: Plant, text: [u8]) -> Bool {
  any file: PlanFile {
    json.means_as_saved(json.unmarked(text), file) and keeps_every_rule(plant, file)
  }
}

// Each of `a`'s placed groups is in `b`, on the same node, with the same name, modem and channels.
pub spec fn are_groups_in(a: Plan, b: Plan) -> Bool {
  every node: Id<Node> {
    every id: Id<Group> {
      if a.is_on(node, id) { has_twin(b, node, a.group(id)) }
    }
  }
}

pub spec fn has_twin(plan: Plan, node: Id<Node>, group: Group) -> Bool {
  any twin: Id<Group> {
    plan.is_on(node, twin) and are_alike(group, plan.group(twin))
  }
}

spec fn are_alike(a: Group, b: Group) -> Bool {
  a.name == b.name
    and a.modem == b.modem
    and (every channel in a.channels { b.channels.has(channel) })
    and (every channel in b.channels { a.channels.has(channel) })
}

// The entries are for the same group, though they may list its channels in different orders.
pub spec fn is_same_entry(a: GroupEntry, b: GroupEntry) -> Bool {
  unicode.trim(a.name) == unicode.trim(b.name)
    and a.modem == b.modem
    and is_permutation(a.channels, b.channels)
}

// Both lists have the same groups, in any order.
pub spec fn are_same_entries(a: [GroupEntry], b: [GroupEntry]) -> Bool {
  a.size == b.size
    and (every one in a {
      any other in b { is_same_entry(one, other) }
    })
    and (every other in b {
      any one in a { is_same_entry(one, other) }
    })
}
