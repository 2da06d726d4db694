// The plant file on the test's disk, as plain lists that a test can change while an editor is open.
import io
import json { Json }
import ./plan_file { GroupEntry }

pub data Listing { modems: List<ListedModem>, nodes: List<ListedNode> }
pub data ListedModem { name: Text, window_khz: Int, max_channels: Int }
pub data ListedNode { name: Text, channels: List<ListedChannel> }
pub data ListedChannel { label: Text, center_khz: Int, width_khz: Int = 6000 }

pub Listing is Json

pub fn read_listing() -> Listing { json.decode<Listing>(io.read("plant.json")) }

pub fn change_plant(change: fn(edit Listing)) {
  var listing = read_listing()
  change(edit listing)
  io.save("plant.json", json.encode(listing))
}

// The node carries the channel at this frequency, whether or not it did before.
pub fn Listing.put_channel(edit self, node_name: Str, label: Str, center_khz: Int) {
  @retire_channel(node_name, label)
  for edit node in @nodes {
    if node.name == node_name { node.channels.push(ListedChannel { label, center_khz }) }
  }
}

pub fn Listing.retire_channel(edit self, node_name: Str, label: Str) {
  for edit node in @nodes {
    if node.name == node_name { node.channels.retain(channel => channel.label != label) }
  }
}

pub fn Listing.drop_node(edit self, name: Str) { @nodes.retain(node => node.name != name) }

pub fn Listing.rename_node(edit self, earlier: Str, name: Str) {
  for edit node in @nodes {
    if node.name == earlier { node.name = name }
  }
}

pub fn Listing.reverse(edit self) {
  @modems.reverse()
  @nodes.reverse()
  for edit node in @nodes { node.channels.reverse() }
}

pub fn Listing.has_node(self, name: Str) -> Bool { @nodes.any(node => node.name == name) }

pub fn Listing.carries(self, node_name: Str, label: Str) -> Bool {
  @nodes.any(node => node.name == node_name and node.channels.any(each => each.label == label))
}

fn Listing.modem(self, name: Str) -> read ListedModem? {
  @modems.first_where(modem => modem.name == name)
}

fn Listing.channels(self, node_name: Str, group: GroupEntry) -> List<ListedChannel>? {
  node = try @nodes.first_where(each => each.name == node_name)
  node.channels.filter(channel => group.channels.has(channel.label))
}

// True if the plant has the group's node, model and channels, and the model can bond that many.
pub fn Listing.allows(self, node_name: Str, group: GroupEntry) -> Bool {
  @channels(node_name, group)?.size == group.channels.size
    and @modem(group.modem) is some(modem)
    and group.channels.size <= modem.max_channels
}

// The group has to be one that the plant allows.
pub fn Listing.is_too_wide(self, node_name: Str, group: GroupEntry) -> Bool {
  channels = @channels(node_name, group) else panic("it has the node")
  window = @modem(group.modem)?.window_khz else panic("it has the model")
  channels.any(low => channels.any(high => {
    high.center_khz + high.width_khz / 2 - (low.center_khz - low.width_khz / 2) > window
  }))
}
