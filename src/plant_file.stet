// Reads the plant from its JSON file.
import json { Json }
import ./plant { Channel, Modem, Name, Node, Plant, ChannelLimit }
import ./spectrum { Khz, Width, has_band }

data PlantFile is Json { modems: List<ModemEntry>, nodes: List<NodeEntry> }
data ModemEntry is Json { name: Name, window_khz: Width, max_channels: ChannelLimit }
data NodeEntry is Json { name: Name, channels: List<ChannelEntry> }
data ChannelEntry is Json { label: Name, center_khz: Khz, width_khz: Width }

pub data BadPlant { reason: Text }

pub fn decode(source: [u8]) -> Plant {
  file = json.decode_strict<PlantFile>(source) catch e { fail BadPlant { reason: "{e}" } }
  if file.modems.is_empty() { fail BadPlant { reason: "it has no modem models" } }

  var plant = Plant.new()
  for ModemEntry { name, window_khz, max_channels } in file.modems {
    _ = plant.add_modem(Modem { name, window_khz, max_channels })
      else fail BadPlant { reason: "two modem models are called {name}" }
  }

  for entry in file.nodes { add_node(edit plant, entry) }
  plant
}

fn add_node(edit plant: Plant, entry: NodeEntry) {
  node = plant.add_node(Node { name: entry.name })
    else fail BadPlant { reason: "two nodes are called {entry.name}" }

  for ChannelEntry { label, center_khz, width_khz } in entry.channels {
    if not has_band(center_khz, width_khz) {
      fail BadPlant { reason: "node {entry.name}: an edge of {label} is out of range" }
    }

    _ = plant.add_channel(node, Channel { label, center_khz, width_khz })
      else fail BadPlant { reason: "node {entry.name}: two channels are labeled {label}" }
  }
}
