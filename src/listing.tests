// The plant file on the test's disk, as plain lists that a test can change while an editor is open.
import io
import json { Json }

pub data Listing { modems: List<ListedModem>, nodes: List<ListedNode> }
pub data ListedModem { name: Text, window_khz: Int, max_channels: Int }
pub data ListedNode { name: Text, channels: List<ListedChannel> }
pub data ListedChannel { label: Text, center_khz: Int, width_khz: Int = 6000 }

pub Listing is Json

pub fn read_listing() -> Listing { json.decode<Listing>(io.read("plant.json")) }

pub fn change_plant(change: fn(edit Listing)) {
  var listing = read_listing()
  change(edit listing)
  io.save("plant.json", json.encode(listing))
}

// The node carries the channel at this frequency, whether or not it did before.
pub fn Listing.put_channel(edit self, node_name: Str, label: Str, center_khz: Int) {
  @retire_channel(node_name, label)
  for edit node in @nodes {
    if node.name == node_name { node.channels.push(ListedChannel { label, center_khz }) }
  }
}

pub fn Listing.retire_channel(edit self, node_name: Str, label: Str) {
  for edit node in @nodes {
    if node.name == node_name { node.channels.retain(channel => channel.label != label) }
  }
}

pub fn Listing.drop_node(edit self, name: Str) { @nodes.retain(node => node.name != name) }

pub fn Listing.reverse(edit self) {
  @modems.reverse()
  @nodes.reverse()
  for edit node in @nodes { node.channels.reverse() }
}
