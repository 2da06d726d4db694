// The plan as its JSON file has it. Ids only last as long as one plant, so the file goes by names.
part plan_file_proofs

import idmap { Id }
import json { Json }
import unicode
import ./file_rules {
  are_all_stranded, are_entries_for, are_made_of, has_listed_groups, is_made_of, share_no_name,
  are_groups_in, has_none_stranded, has_twin, are_same_entries, are_valid_entries, is_entry_for,
  is_file_for, is_file_for_placed, is_safe_text, is_stranded, is_well_formed, are_well_formed,
  is_same_entry, is_text_for, is_valid_entry, is_valid_file, keeps_every_rule,
}
import ./plan { Group, Plan, Refusal }
import ./plant { Node, Plant }
import ./rules { has_no_repeats }

// Each node's groups, by the node's name.
pub data PlanFile { nodes: Map<Text, List<GroupEntry>> }
pub data GroupEntry { name: Text, modem: Text, channels: List<Text> }

pub PlanFile is Json { is_saved = true }

pub data BadPlan { reason: Text }

pub fn PlanFile.new() -> PlanFile { PlanFile { nodes: Map() } }

pub fn PlanFile.groups_at(self, node: Text) -> [GroupEntry] {
  claim if @nodes.has(node) { result == @nodes[node] } else { result.is_empty() }

  if @nodes.get(node) is some(entries) { entries[..] } else { [] }
}

// Two groups of a node can't have the same key.
pub fn GroupEntry.name_key(self) -> Text { unicode.name_key(unicode.trim(@name)) }

pub fn decode(source: [u8]) -> PlanFile {
  json.decode_saved<PlanFile>(source) catch e { fail BadPlan { reason: "{e}" } }
}

pub fn encode(plan: Plan) -> Text {
  proved require plan.can_be_saved()
  claim is_text_for(plan, result.bytes) and is_safe_text(plan.plant, result.bytes)
  claim if PlanFile.of_placed(plan) returns written {
    json.means_as_saved(json.unmarked(result.bytes), written)
  }

  file = PlanFile.of_placed(plan)
  proof placed_and_stranded(plan, file, file)
  json.pretty(json.encode(file)) + "\n"
}

// What's saved can always be loaded, and gives the same groups.
pub proof fn saved_plan_loads(plan: Plan) {
  require plan.can_be_saved()
  claim if encode(plan) returns text { decode(text.bytes) succeeds }
  claim if encode(plan) returns text and decode(text.bytes) returns file {
    is_well_formed(file)  // which is exactly when `to_plan` succeeds
  }

  claim if encode(plan) returns text
      and decode(text.bytes) returns file
      and file.to_plan(plan.plant) returns loaded {
    are_groups_in(plan, loaded) and are_groups_in(loaded, plan) and has_none_stranded(loaded)
  }

  if encode(plan) returns text and decode(text.bytes) returns file {
    prove PlanFile.of_placed(plan) returns _
    if PlanFile.of_placed(plan) returns written {
      prove file == written
      same_groups(plan, written, file)
      if file.to_plan(plan.plant) returns loaded { loads_again(plan, file, loaded) }
    }
  }
}

pub fn PlanFile.of_plan(plan: Plan) -> PlanFile {
  claim is_file_for(plan, result)

  var file = PlanFile.of_placed(plan)
  spec placed = file
  file.add_all(plan.stranded)
  proof placed_and_stranded(plan, placed, file)
  file
}

pub fn PlanFile.add(edit self, node: Text, take entry: GroupEntry) {
  claim @groups_at(node) == (old self).groups_at(node) + [entry]
  claim every other: Text {
    other == node or @nodes.get(other) == (old @nodes).get(other)
  }

  @nodes.get_or_insert(node, []).push(entry)
}

pub fn PlanFile.add_all(edit self, other: PlanFile) {
  claim is_made_of(self, old self, other)

  for node, entries in other.nodes {
    invariant every each: Text {
      @groups_at(each)
        == (old self).groups_at(each) + if _rest.has(each) { [] } else { other.groups_at(each) }
    }

    @nodes.get_or_insert(node, []).extend(entries)
  }
}

// Plans with the same groups give the same file, in whatever order they were put together.
pub fn PlanFile.of_placed(plan: Plan) -> PlanFile {
  claim is_file_for_placed(plan, result) and is_valid_file(plan.plant, result)
  claim if plan.is_all_captured() { keeps_every_rule(plan.plant, result) }

  var nodes = Map<Text, List<GroupEntry>>()
  node_ids = plan.plant.node_ids()
  for at, node in node_ids {
    invariant every name, listed in nodes {
      plan.plant.find_node(name) is some(each)
        and are_entries_for(plan, each, listed)
        and are_valid_entries(plan.plant, each, listed)
    }

    invariant every each in node_ids[..at] {
      every id: Id<Group> {
        if plan.is_on(each, id) { nodes.has(plan.plant.node(each).name) }
      }
    }

    entries = entries_for(plan, node)
    if not entries.is_empty() { nodes[plan.plant.node(node).name] = entries }
  }

  PlanFile { nodes }
}

// Files that list the same groups are equal in this form, whatever the plant is. The file's own
// order wouldn't do, since a channel that moves changes it.
pub fn PlanFile.normalized(self) -> PlanFile {
  claim every node: Text {
    if @nodes.get(node) is some(entries) and not entries.is_empty() {
      result.nodes.get(node) is some(kept) and are_same_entries(entries, kept)
    } else {
      not result.nodes.has(node)
    }
  }

  var nodes = Map<Text, List<GroupEntry>>()
  for node, entries in @nodes {
    if not entries.is_empty() { nodes[node] = normalized_entries(entries) }
  }

  PlanFile { nodes }
}

fn normalized_entries(entries: [GroupEntry]) -> List<GroupEntry> {
  claim are_same_entries(entries, result)

  entries.map(entry => entry.normalized()).sorted_by(entry => unicode.name_key(entry.name))
}

pub fn GroupEntry.normalized(self) -> GroupEntry {
  claim is_same_entry(self, result)

  GroupEntry { name: unicode.trim(@name), modem: @modem, channels: @channels.sorted() }
}

// A node with no groups isn't listed, so `groups` is none for one.
pub fn PlanFile.set_groups(edit self, node: Str, groups: read List<GroupEntry>?) {
  if groups is some(entries) { @nodes[node] = entries } else { _ = @nodes.swap_remove(node) }
}

fn entries_for(plan: Plan, node: Id<Node>) -> List<GroupEntry> {
  claim are_entries_for(plan, node, result) and are_valid_entries(plan.plant, node, result)

  plan.groups_of(node).map(id => entry_for(plan, id))
}

pub fn entry_for(plan: Plan, id: Id<Group>) -> GroupEntry {
  require plan.has(id)
  claim is_entry_for(plan.plant, plan.node_of(id), result, plan.group(id))
  claim is_valid_entry(plan.plant, plan.node_of(id), result)

  plant = plan.plant
  group = plan.group(id)
  GroupEntry {
    name: group.name,
    modem: plant.modem(group.modem).name,
    channels: plant.by_frequency(group.channels).map(each => plant.channel(each).label),
  }
}

// Fails for a fault that no change to the plant can explain.
pub fn PlanFile.check(self) {
  claim succeeds == is_well_formed(self)

  for node, entries in @nodes {
    check_groups(entries) catch e { fail BadPlan { reason: "node {node}, {e.reason}" } }
  }
}

fn check_groups(entries: [GroupEntry]) {
  claim succeeds == are_well_formed(entries)

  var taken = Set<Text>()
  for entry in entries {
    reason = if unicode.trim(entry.name).is_empty() {
      Refusal.blank_name.reason()
    } else if not taken.add(entry.name_key()) {
      Refusal.name_taken.reason()
    } else if first_repeat(entry.channels) is some(label) {
      "can't add {label}: {Refusal.already_in_group.reason()}"
    } else {
      continue
    }

    fail BadPlan { reason: "group {entry.name}: {reason}" }
  }
}

fn first_repeat(labels: [Text]) -> Text? {
  claim (result is none) == has_no_repeats(labels)

  var seen = Set<Str>()
  seen.reserve(labels.size)
  for label in labels {
    if not seen.add(label) { return label }
  }

  none
}

fn GroupEntry.fits(self, plant: Plant, node_name: Text) -> Bool {
  claim result == not is_stranded(plant, node_name, self)

  node = plant.find_node(node_name) else return false
  modem = plant.find_modem(@modem) else return false
  @channels.size <= plant.modem(modem).max_channels
    and @channels.all(label => plant.find_channel(node, label) is not none)
}

// The groups of one node have been split into those that can be placed and those that are stranded.
spec fn is_split(
  plant: Plant,
  node: Text,
  whole: [GroupEntry],
  fitting: [GroupEntry],
  stranded: [GroupEntry],
) -> Bool {
  are_made_of(whole, fitting, stranded)
    and are_well_formed(fitting)
    and are_well_formed(stranded)
    and share_no_name(fitting, stranded)
    and (every entry in fitting { not is_stranded(plant, node, entry) })
    and (every entry in stranded { is_stranded(plant, node, entry) })
}

fn split_groups(
  plant: Plant,
  node: Text,
  entries: [GroupEntry],
) -> (List<GroupEntry>, List<GroupEntry>) {
  proved require are_well_formed(entries)
  claim is_split(plant, node, entries, result.0, result.1)

  var fitting = List<GroupEntry>(), stranded = List<GroupEntry>()
  for at, entry in entries {
    invariant is_split(plant, node, entries[..at], fitting, stranded)

    prove share_no_name(fitting, [entry]) and share_no_name(stranded, [entry])
    if entry.fits(plant, node) { fitting.push(entry) } else { stranded.push(entry) }
  }

  (fitting, stranded)
}

// Returns the groups that can be placed on their nodes, and the ones that are stranded.
fn PlanFile.split(self, plant: Plant) -> (PlanFile, PlanFile) {
  proved require is_well_formed(self)
  claim every node: Text {
    is_split(plant, node, @groups_at(node), result.0.groups_at(node), result.1.groups_at(node))
  }

  claim every _, entries in result.0.nodes { not entries.is_empty() }

  var fitting = PlanFile.new(), stranded = PlanFile.new()
  for node, entries in @nodes {
    invariant every each: Text {
      if _rest.has(each) {
        not fitting.nodes.has(each) and not stranded.nodes.has(each)
      } else {
        is_split(plant, each, @groups_at(each), fitting.groups_at(each), stranded.groups_at(each))
      }
    }

    invariant every _, listed in fitting.nodes { not listed.is_empty() }

    (to_place, to_set_aside) = split_groups(plant, node, entries)
    if not to_place.is_empty() { fitting.nodes[node] = to_place }
    if not to_set_aside.is_empty() { stranded.nodes[node] = to_set_aside }
  }

  (fitting, stranded)
}

// It sets a group aside, or else fails, but never leaves one out, since the next save would then
// lose it for good.
pub fn PlanFile.to_plan(self, plant: Frozen<Plant>) -> Plan {
  claim succeeds == is_well_formed(self)
  claim if succeeds { identical(result.plant, plant) and is_file_for(result, self) }
  claim if succeeds {
    every node: Text {
      every entry in @groups_at(node) {
        result.stranded.groups_at(node).has(entry) == is_stranded(plant, node, entry)
      }
    }
  }

  @check()
  (fitting, stranded) = @split(plant)
  plan = fitting.place(plant, stranded)
  proof placed_and_stranded(plan, fitting, self)
  plan
}

fn PlanFile.place(self, plant: Frozen<Plant>, take stranded: PlanFile) -> Plan {
  proved require is_valid_file(plant, self)
  proved require is_well_formed(stranded) and are_all_stranded(plant, stranded)
  proved require every node: Text { share_no_name(@groups_at(node), stranded.groups_at(node)) }
  claim identical(result.plant, plant) and identical(result.stranded.value, old stranded)
  claim is_file_for_placed(result, self)

  var plan = Plan.new(plant, stranded)
  for name, entries in @nodes {
    invariant identical(plan.plant, plant) and identical(plan.stranded.value, old stranded)
    invariant every done, groups in @nodes {
      if not _rest.has(done) {
        plant.find_node(done) is some(each) and are_entries_for(plan, each, groups)
      }
    }

    invariant every each: Id<Node> {
      every id: Id<Group> {
        if plan.is_on(each, id) {
          @nodes.has(plant.node(each).name) and not _rest.has(plant.node(each).name)
        }
      }
    }

    restore_node(edit plan, plant.find_node(name) else panic("the plant has the node"), entries)
  }

  plan
}

fn restore_node(edit plan: Plan, node: Id<Node>, entries: [GroupEntry]) {
  require plan.plant.has_node(node)
  proved require every id: Id<Group> { not plan.is_on(node, id) }
  proved require are_valid_entries(plan.plant, node, entries)
  proved require every entry in entries {
    not plan.is_stranded_name(node, unicode.trim(entry.name))
  }

  claim are_entries_for(plan, node, entries) and plan.differs_only_at(old plan, node)

  for at, entry in entries {
    invariant plan.differs_only_at(old plan, node)
    invariant are_entries_for(plan, node, entries[..at])

    _ = restore_group(edit plan, node, entry)
  }
}

// Returns the new group's id, so that the claims can name it.
fn restore_group(edit plan: Plan, node: Id<Node>, entry: GroupEntry) -> Id<Group> {
  require plan.plant.has_node(node)
  proved require is_valid_entry(plan.plant, node, entry)
    and plan.is_name_free(node, entry.name, none)
  claim not (old plan).has(result)
    and plan.is_on(node, result)
    and plan.differs_only_in(old plan, result)
  claim is_entry_for(plan.plant, node, entry, plan.group(result))

  modem = plan.plant.find_modem(entry.modem) else panic("the plant has the model")
  id = plan.add_group(node, entry.name, modem) catch _ { panic("the name is free") }
  for label in entry.channels {
    channel = plan.plant.find_channel(node, label) else panic("the node carries it")
    plan.restore_channel(id, channel) catch _ { panic("the group has room for it") }
  }

  id
}
