// What the technician can do to the groups of the node that's open.
part of app

// Every edit to a group finds it here.
fn App.edited_group(self) -> Id<Group> {
  claim @node is some(node) and @plan().is_on(node, result)

  @selected_group() else panic("a group is selected while it's edited")
}

// There's nothing to ask if the plant has only one modem model.
pub fn App.begin_group(edit self) {
  if @plan().plant.modem_ids() is [only] {
    @add_group(only)
  } else {
    @dialog = :new_group(Picker {})
  }
}

pub fn App.add_group(edit self, modem: Id<Modem>) {
  node = @node else panic("groups are added to an open node")
  name = @plan().new_group_name(node)
  var added: Id<Group>? = none
  @document.change(plan => added = plan.add_group(node, name, modem)) catch _ {
    panic("the name is free")
  }

  @select_group(added else panic("it was just added"))
  @dialog = none
}

// After a refusal the dialog stays open, for another try.
pub fn App.rename_group(edit self, name: Str) {
  id = @edited_group()
  @document.change(plan => plan.rename_group(id, name)) catch refusal {
    return @stop("Not renamed: {refusal.reason()}.")
  }

  @select_group(id)
  @dialog = none
}

pub fn App.set_modem(edit self, modem: Id<Modem>) {
  id = @edited_group()
  @document.change(plan => plan.set_modem(id, modem)) catch refusal {
    return @stop("Not changed: {refusal.reason()}.")
  }

  @dialog = none
}

// Returns the nodes that a group of the open one can be copied to.
pub fn App.other_nodes(self) -> List<Id<Node>> {
  @plan().plant.node_ids().filter(id => id != @node)
}

pub fn App.ask_to_copy(edit self) {
  if @other_nodes().is_empty() {
    @stop("Not copied: the plant has no other node.")
  } else {
    @dialog = :copy_group(Picker {})
  }
}

// Opens the node with the copy selected. After a refusal the dialog stays open, for another node.
pub fn App.copy_group(edit self, node: Id<Node>) {
  claim @has_copied_or_stayed(old self)
  claim @node == node or identical(@document, old @document)

  id = @edited_group()
  target: Text = @plan().plant.node(node).name
  var added: Id<Group>? = none
  @document.change(plan => added = plan.copy_group(id, node)) catch refusal {
    return @stop("Not copied to {target}: {refusal.reason()}.")
  }

  copied = added else panic("it was just added")
  @open_node(node)
  @select_group(copied)
  @dialog = none
  @tell("Copied {@plan().group(id).name} to {target} as {@plan().group(copied).name}.")
}

pub fn App.delete_group(edit self) {
  id = @edited_group()
  @tell("Deleted {@plan().group(id).name}.")
  @document.change(plan => plan.remove_group(id))
  @dialog = none
}

// Afterward the whole lineup is listed again with the next channel up selected, so that Enter alone
// adds a run of neighbors.
pub fn App.add_channel(edit self, channel: Id<Channel>) {
  id = @edited_group()
  label = @plan().plant.channel(channel).label
  @document.change(plan => plan.add_channel(id, channel)) catch refusal {
    return @refuse("Can't add {label}: {refusal.reason()}.")
  }

  lineup = @plan().plant.lineup(@plan().node_of(id))
  row = lineup.find(channel) else panic("the node carries it")
  @channel_picker = Picker { row: min(row + 1, lineup.size - 1) }
  @tell("Added {label} to {@plan().group(id).name}.")
}

pub fn App.remove_channel(edit self, channel: Id<Channel>) {
  id = @edited_group()
  @document.change(plan => plan.remove_channel(id, channel))
  @tell("Removed {@plan().plant.channel(channel).label} from {@plan().group(id).name}.")
}
