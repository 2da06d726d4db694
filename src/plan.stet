// The bonding groups of every node, and the edits that can be made to them.
import idmap { Groups, Id, IdMap }
import unicode
import ./file_rules { are_all_stranded, has_none_stranded, is_well_formed }
import ./plan_file { PlanFile }
import ./plant { Channel, ChannelLimit, Modem, Name, Node, Plant }
import ./rules {
  are_captured, are_carried, are_counterparts, has_every_label, has_no_repeats, is_same_name,
  is_within_limit,
}
import ./spectrum { Width, mhz }

pub data Group { name: Name, modem: Id<Modem>, channels: List<Id<Channel>> = [] }

pub type Refusal =
  | blank_name
  | name_taken
  | not_carried
  | lacks_labels(List<Text>)
  | already_in_group
  | too_many(limit: ChannelLimit)
  | too_wide(span: Width, window: Width)

pub fn Refusal.reason(self) -> Text {
  match self {
    :blank_name => "a group needs a name"
    :name_taken => "the node already has a group of that name"
    :not_carried => "the node doesn't carry it"
    :lacks_labels(labels) => "the node doesn't carry {labels.join(", ")}"
    :already_in_group => "it's already in the group"
    :too_many(limit) => "the modem bonds at most {limit.with_noun("channel", "channels")}"
    :too_wide(span, window) => "a span of {mhz(span)} MHz is over the {mhz(window)} MHz window"
  }
}

// A group is either placed on its node, and has an id, or else it's stranded.
pub type Plan {
  pub readonly plant: Frozen<Plant>,
  groups: IdMap<Group> = IdMap.new(),
  homes: Groups<Node, Group> = Groups.new(),
  // These may refer to what the plant lacks, so they're kept by names, as a file has them.
  pub readonly stranded: Frozen<PlanFile>,
}
  claim @homes.joins(@plant.nodes.by_id, @groups)
  // Every placed group belongs to a node, and holds only channels that the node carries, each once,
  // and no more of them than its modem allows.
  claim every id: Id<Group> {
    if @groups.has(id) {
      @homes.owner_of(id) is some(node)
        and are_carried(@plant, node, @groups.at(id).channels)
        and has_no_repeats(@groups.at(id).channels)
        and is_within_limit(@plant, @groups.at(id).modem, @groups.at(id).channels.size)
    }
  }
  // Each group has a name that loading would accept, and would leave as it is.
  claim every id: Id<Group> {
    if @groups.has(id) { unicode.trim(@groups.at(id).name) == @groups.at(id).name }
  }
  claim every a: Id<Group> {
    every b: Id<Group> {
      if a != b and @groups.has(a) and @groups.has(b) and @homes.owner_of(a) == @homes.owner_of(b) {
        not is_same_name(@groups.at(a).name, @groups.at(b).name)
      }
    }
  }
  // A group is only stranded for a reason, and its name stays taken. No edit reaches it.
  claim is_well_formed(@stranded) and are_all_stranded(@plant, @stranded)
  claim every node: Id<Node> {
    every id: Id<Group> {
      if @is_on(node, id) { not @is_stranded_name(node, @groups.at(id).name) }
    }
  }
  claim every method { identical(@stranded, old @stranded) }
  // No edit reaches the groups of two nodes.
  claim every method {
    every a: Id<Group> {
      every b: Id<Group> {
        if @has_changed(old self, a) and @has_changed(old self, b) {
          @home_now_or(old self, a) == @home_now_or(old self, b)
        }
      }
    }
  }

spec fn Plan.has_changed(self, before: Plan, id: Id<Group>) -> Bool {
  not identical(@groups.get(id), before.groups.get(id))
    or @homes.owner_of(id) != before.homes.owner_of(id)
}

// The node that a group belongs to, or that it belonged to if it has been removed.
spec fn Plan.home_now_or(self, before: Plan, id: Id<Group>) -> Id<Node>? {
  @homes.owner_of(id) else before.homes.owner_of(id)
}

// True if every group but this one is as it was, under the same node, and this one hasn't moved to
// another node.
pub spec fn Plan.differs_only_in(self, before: Plan, edited: Id<Group>) -> Bool {
  identical(@plant, before.plant)
    and identical(@stranded, before.stranded)
    and (every id: Id<Group> {
      id == edited or identical(@groups.get(id), before.groups.get(id))
    })
    and (every id: Id<Group> {
      if @has(id) and before.has(id) { @homes.owner_of(id) == before.homes.owner_of(id) }
    })
}

// True if every other node has just the groups that it had, each as it was.
pub spec fn Plan.differs_only_at(self, before: Plan, edited: Id<Node>?) -> Bool {
  identical(@plant, before.plant)
    and identical(@stranded, before.stranded)
    and every node: Id<Node> {
      every id: Id<Group> {
        if node != edited and (@is_on(node, id) or before.is_on(node, id)) {
          @is_on(node, id) and before.is_on(node, id) and identical(@group(id), before.group(id))
        }
      }
    }
}

// The same, but for two nodes.
pub spec fn Plan.differs_only_at_either(self, before: Plan, a: Id<Node>?, b: Id<Node>?) -> Bool {
  identical(@plant, before.plant)
    and identical(@stranded, before.stranded)
    and every node: Id<Node> {
      every id: Id<Group> {
        if node != a and node != b and (@is_on(node, id) or before.is_on(node, id)) {
          @is_on(node, id) and before.is_on(node, id) and identical(@group(id), before.group(id))
        }
      }
    }
}

// True if there's one more group, on this node, and every group that there was is as it was.
pub spec fn Plan.has_only_added(self, before: Plan, node: Id<Node>, added: Id<Group>) -> Bool {
  not before.has(added) and @is_on(node, added) and @differs_only_in(before, added)
}

pub spec fn Plan.is_on(self, node: Id<Node>, id: Id<Group>) -> Bool { @homes.owner_of(id) == node }

pub spec fn Plan.is_stranded_name(self, node: Id<Node>, name: Str) -> Bool {
  @plant.has_node(node) and any entry in @stranded.groups_at(@plant.node(node).name) {
    is_same_name(unicode.trim(entry.name), name)
  }
}

// True if the name isn't blank, and no group of this node has it but the one that's being
// `renamed`.
pub spec fn Plan.is_name_free(self, node: Id<Node>, typed: Str, renamed: Id<Group>?) -> Bool {
  not unicode.trim(typed).is_empty()
    and not @is_stranded_name(node, unicode.trim(typed))
    and every id: Id<Group> {
      if id != renamed and @is_on(node, id) {
        not is_same_name(@group(id).name, unicode.trim(typed))
      }
    }
}

pub fn Plan.new(take plant: Frozen<Plant>, take stranded: PlanFile = PlanFile.new()) -> Plan {
  proved require is_well_formed(stranded) and are_all_stranded(plant, stranded)

  Plan { plant, stranded: Frozen.of(stranded) }
}

pub fn Plan.has(self, id: Id<Group>) -> Bool { @groups.has(id) }

pub fn Plan.group(self, id: Id<Group>) -> read Group {
  require @has(id)

  @groups.at(id)
}

pub fn Plan.node_of(self, id: Id<Group>) -> Id<Node> {
  require @has(id)

  @homes.owner_of(id) else panic("every group has a node")
}

// Returns a node's groups in the order of their names.
pub fn Plan.groups_of(self, node: Id<Node>) -> List<Id<Group>> {
  claim every id: Id<Group> { result.has(id) == @is_on(node, id) }
  claim has_no_repeats(result)

  @homes.members_of(node).sorted_by(id => unicode.name_key(@group(id).name))
}

// Returns the key of each name that's in use on this node, apart from that of the group that's
// being `renamed`.
pub fn Plan.taken_names(self, node: Id<Node>, renamed: Id<Group>? = none) -> List<Text> {
  placed = @homes.members_of(node).filter(id => id != renamed)
  placed.map(id => unicode.name_key(@group(id).name))
    + @stranded.groups_at(@plant.node(node).name).map(entry => entry.name_key())
}

// Returns the name without the spaces around it, or fails if it can't be used on this node. A group
// that's being `renamed` doesn't stand in its own way.
fn Plan.free_name(self, node: Id<Node>, typed: Str, renamed: Id<Group>? = none) -> Name {
  claim succeeds == @is_name_free(node, typed, renamed)
  claim if succeeds {
    result == unicode.trim(typed) and unicode.trim(result) == result
  }

  name = Name.of(unicode.trim(typed)) else fail Refusal.blank_name
  if @taken_names(node, renamed).has(unicode.name_key(name)) { fail Refusal.name_taken }
  name
}

// Returns the first of the names BG1, BG2 and so on that's free on this node.
pub fn Plan.new_group_name(self, node: Id<Node>) -> Text {
  taken = Set.of(@taken_names(node))
  var number = 1
  while taken.has("bg{number}") { number += 1 }
  "BG{number}"
}

pub fn Plan.add_group(edit self, node: Id<Node>, name: Str, modem: Id<Modem>) -> Id<Group> {
  require @plant.has_node(node), @plant.has_modem(modem)
  claim succeeds == (old self).is_name_free(node, name, none)
  claim if fails { identical(self, old self) }
  claim if succeeds {
    @group(result).name == unicode.trim(name)
      and @group(result).modem == modem
      and @group(result).channels.is_empty()
  }

  claim if succeeds {
    not (old self).has(result)
      and @has(result)
      and @node_of(result) == node
      and @differs_only_in(old self, result)
  }

  id = @groups.add(Group { name: @free_name(node, name), modem })
  @homes.put(node, id)
  id
}

// Returns the node's own channels that have the labels of these, in the same order.
fn counterparts(plant: Plant, node: Id<Node>, channels: [Id<Channel>]) -> List<Id<Channel>> {
  require channels.all(id => plant.has_channel(id))
  claim succeeds == has_every_label(plant, node, channels)
  claim if succeeds { are_counterparts(plant, node, channels, result) }

  missing = plant.by_frequency(channels)
    .map(id => Text(plant.channel(id).label))
    .filter(label => plant.find_channel(node, label) is none)
  if not missing.is_empty() { fail Refusal.lacks_labels(missing) }

  channels.map(
    id => plant.find_channel(node, plant.channel(id).label) else panic("none is missing")
  )
}

// No two channels of one node share a label, so no two have the same counterpart.
proof fn no_repeated_counterparts(
  plant: Plant,
  home: Id<Node>,
  node: Id<Node>,
  originals: [Id<Channel>],
  copies: [Id<Channel>],
) {
  require are_carried(plant, home, originals) and has_no_repeats(originals)
  require are_counterparts(plant, node, originals, copies)
  claim has_no_repeats(copies)

  prove every id in originals { plant.find_channel(home, plant.channel(id).label) == id }
}

// Adds a group with the same model and labels to the node. A label may stand for another frequency
// there, so the window is checked again.
pub fn Plan.copy_group(edit self, id: Id<Group>, node: Id<Node>) -> Id<Group> {
  require @has(id), @plant.has_node(node)
  spec before = old @group(id)

  // It's refused exactly when the node lacks a label, or its own channels wouldn't fit the window.
  claim if succeeds {
    has_every_label(@plant, node, before.channels) and @is_captured(result)
  }

  claim if fails and has_every_label(@plant, node, before.channels) {
    any wanted: List<Id<Channel>> {
      are_counterparts(@plant, node, before.channels, wanted)
        and not are_captured(@plant, before.modem, wanted)
    }
  }

  claim if succeeds { @has_only_added(old self, node, result) } else { identical(self, old self) }
  claim if succeeds {
    @group(result).modem == before.modem
      and are_counterparts(@plant, node, before.channels, @group(result).channels)
      and (@group(result).name == before.name) == (old self).is_name_free(node, before.name, none)
  }

  original = @group(id)
  channels = counterparts(@plant, node, original.channels)
  proof no_repeated_counterparts(@plant, @node_of(id), node, original.channels, channels)
  if window_refusal(@plant, original.modem, channels) is some(refusal) { fail refusal }

  name = @free_name(node, original.name) catch _ {
    @free_name(node, @new_group_name(node)) catch _ { panic("the name is free") }
  }

  added = @groups.add(Group { name, modem: original.modem, channels })
  @homes.put(node, added)
  added
}

// True if it has more than spaces and zero-width characters.
fn is_visible(name: Str) -> Bool {
  not name.chars.all(c => c.is_space() or c is '\u{200b}'..='\u{200d}' | '\u{2060}' | '\u{feff}')
}

// Only a new name has to be visible, since a plan file with one that isn't must still load.
pub fn Plan.rename_group(edit self, id: Id<Group>, name: Str) {
  require @has(id)
  claim succeeds == (is_visible(name) and (old self).is_name_free((old self).node_of(id), name, id))
  claim if succeeds { @group(id).name == unicode.trim(name) } else { identical(self, old self) }
  claim @group(id).channels == old @group(id).channels and @group(id).modem == old @group(id).modem
  claim @differs_only_in(old self, id)

  if not is_visible(name) { fail Refusal.blank_name }
  @groups.at(id).name = @free_name(@node_of(id), name, renamed: id)
}

pub fn Plan.remove_group(edit self, id: Id<Group>) {
  claim not @has(id) and @differs_only_in(old self, id)

  _ = @homes.remove_member(id)
  _ = @groups.remove(id)
}

// Returns the refusal for channels that this modem's tuner can't capture at once.
pub fn window_refusal(plant: Plant, modem: Id<Modem>, channels: [Id<Channel>]) -> Refusal? {
  require plant.has_modem(modem), channels.all(id => plant.has_channel(id))
  claim (result is none) == are_captured(plant, modem, channels)

  span = (try plant.span(channels)).width()
  window = plant.modem(modem).window_khz
  if span > window { :too_wide(span, window) } else { none }
}

// Returns why the group can't hold the channel, whatever its frequency is.
fn Plan.membership_refusal(self, id: Id<Group>, channel: Id<Channel>) -> Refusal? {
  require @has(id)

  group = @group(id)
  limit = @plant.modem(group.modem).max_channels
  if not @plant.carries(@node_of(id), channel) { return :not_carried }
  if group.channels.has(channel) { return :already_in_group }
  if group.channels.size >= limit { :too_many(limit) } else { none }
}

// Returns why the channel can't join the group, or none if it can.
pub fn Plan.refusal(self, id: Id<Group>, channel: Id<Channel>) -> Refusal? {
  require @has(id)

  @membership_refusal(id, channel)
    else window_refusal(@plant, @group(id).modem, @group(id).channels + [channel])
}

pub fn Plan.add_channel(edit self, id: Id<Group>, channel: Id<Channel>) {
  require @has(id)
  spec before = old @group(id)
  spec wanted = before.channels + [channel]

  // A channel is refused exactly when adding it would break a rule.
  claim succeeds
    == (are_carried(@plant, (old self).node_of(id), wanted)
      and not before.channels.has(channel)
      and is_within_limit(@plant, before.modem, wanted.size)
      and are_captured(@plant, before.modem, wanted))
  claim if succeeds { @group(id).channels == wanted } else { identical(self, old self) }
  claim @group(id).name == before.name and @group(id).modem == before.modem
  claim @differs_only_in(old self, id)

  if @refusal(id, channel) is some(refusal) { fail refusal }
  @groups.at(id).channels.push(channel)
}

// Like `add_channel`, for a group that's being loaded. That may have become too wide since it was
// saved, if a channel has moved, and it has to be shown before it can be mended.
pub fn Plan.restore_channel(edit self, id: Id<Group>, channel: Id<Channel>) {
  require @has(id)
  spec before = old @group(id)
  spec wanted = before.channels + [channel]

  claim succeeds
    == (are_carried(@plant, (old self).node_of(id), wanted)
      and not before.channels.has(channel)
      and is_within_limit(@plant, before.modem, wanted.size))
  claim if succeeds { @group(id).channels == wanted } else { identical(self, old self) }
  claim @group(id).name == before.name and @group(id).modem == before.modem
  claim @differs_only_in(old self, id)

  if @membership_refusal(id, channel) is some(refusal) { fail refusal }
  @groups.at(id).channels.push(channel)
}

pub fn Plan.remove_channel(edit self, id: Id<Group>, channel: Id<Channel>) {
  require @has(id)
  claim every other: Id<Channel> {
    @group(id).channels.has(other) == (other != channel and (old @group(id)).channels.has(other))
  }

  claim @group(id).name == old @group(id).name and @group(id).modem == old @group(id).modem
  claim @differs_only_in(old self, id)

  edit channels = @groups.at(id).channels
  if channels.find(channel) is some(at) { _ = channels.remove(at) }
}

// Returns why this modem can't bond the group's channels, or none if it can.
pub fn Plan.modem_refusal(self, id: Id<Group>, modem: Id<Modem>) -> Refusal? {
  require @has(id), @plant.has_modem(modem)

  channels = @group(id).channels
  limit = @plant.modem(modem).max_channels
  if channels.size > limit { :too_many(limit) } else { window_refusal(@plant, modem, channels) }
}

pub fn Plan.set_modem(edit self, id: Id<Group>, modem: Id<Modem>) {
  require @has(id), @plant.has_modem(modem)
  spec channels = old @group(id).channels
  claim succeeds
    == (is_within_limit(@plant, modem, channels.size) and are_captured(@plant, modem, channels))
  claim if succeeds { @group(id).modem == modem } else { identical(self, old self) }
  claim @group(id).name == old @group(id).name and @group(id).channels == channels
  claim @differs_only_in(old self, id)

  if @modem_refusal(id, modem) is some(refusal) { fail refusal }
  @groups.at(id).modem = modem
}

pub spec fn Plan.is_captured(self, id: Id<Group>) -> Bool {
  @has(id) and are_captured(@plant, @group(id).modem, @group(id).channels)
}

pub spec fn Plan.is_all_captured(self) -> Bool {
  every id: Id<Group> {
    if @has(id) { @is_captured(id) }
  }
}

// No group is stranded or too wide.
pub spec fn Plan.can_be_saved(self) -> Bool { @is_all_captured() and has_none_stranded(self) }

// Returns why the group can't be saved, or none if it can. The window is the only rule that a
// placed group can break.
pub fn Plan.width_refusal(self, id: Id<Group>) -> Refusal? {
  require @has(id)
  claim (result is none) == @is_captured(id)

  window_refusal(@plant, @group(id).modem, @group(id).channels)
}

// Checks every group of every node.
pub fn Plan.too_wide_groups(self) -> List<Id<Group>> {
  claim every id: Id<Group> { result.has(id) == (@has(id) and not @is_captured(id)) }

  @groups.ids().filter(id => @width_refusal(id) is not none)
}
