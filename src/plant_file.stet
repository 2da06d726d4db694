// Reads the plant from its JSON file.
import idmap { Id }
import io
import json { Json }
import ./plant { Channel, Modem, Name, Node, Plant, ChannelLimit }
import ./spectrum { Khz, Width, has_band }

data PlantFile is Json { modems: List<ModemEntry>, nodes: List<NodeEntry> }
data ModemEntry is Json { name: Name, window_khz: Width, max_channels: ChannelLimit }
data NodeEntry is Json { name: Name, channels: List<ChannelEntry> }
data ChannelEntry is Json { label: Name, center_khz: Khz, width_khz: Width }

pub data BadPlant { reason: Text }

spec fn ModemEntry.gives(self, modem: Modem) -> Bool {
  modem.name == @name and modem.window_khz == @window_khz and modem.max_channels == @max_channels
}

spec fn ChannelEntry.gives(self, channel: Channel) -> Bool {
  channel.label == @label and channel.center_khz == @center_khz and channel.width_khz == @width_khz
}

// Every modem model in the plant has the window and the limit that are listed under its name.
spec fn are_modems_listed(plant: Plant, entries: [ModemEntry]) -> Bool {
  every id: Id<Modem> {
    if plant.has_modem(id) {
      any entry in entries { entry.gives(plant.modem(id)) }
    }
  }
}

spec fn NodeEntry.lists(self, plant: Plant, node: Id<Node>, id: Id<Channel>) -> Bool {
  plant.has_node(node)
    and plant.has_channel(id)
    and @name == plant.node(node).name
    and any entry in @channels { entry.gives(plant.channel(id)) }
}

// Every channel that a node carries is listed under that node, with its center and its width.
spec fn are_channels_listed(plant: Plant, entries: [NodeEntry]) -> Bool {
  every node: Id<Node> {
    every id: Id<Channel> {
      if plant.carries(node, id) {
        any entry in entries { entry.lists(plant, node, id) }
      }
    }
  }
}

spec fn ModemEntry.is_in(self, plant: Plant) -> Bool {
  plant.find_modem(@name) is some(id) and @gives(plant.modem(id))
}

spec fn ChannelEntry.is_in(self, plant: Plant, node: Id<Node>) -> Bool {
  plant.find_channel(node, @label) is some(id) and @gives(plant.channel(id))
}

spec fn NodeEntry.is_in(self, plant: Plant) -> Bool {
  plant.find_node(@name) is some(node) and every entry in @channels { entry.is_in(plant, node) }
}

spec fn PlantFile.describes(self, plant: Plant) -> Bool {
  (every entry in @modems { entry.is_in(plant) })
    and (every entry in @nodes { entry.is_in(plant) })
    and are_modems_listed(plant, @modems)
    and are_channels_listed(plant, @nodes)
}

// The plant has the modem models and channels that the file lists, with the file's own numbers, and
// no others.
spec fn is_text_for(plant: Plant, source: [u8]) -> Bool {
  any file: PlantFile {
    json.means_strictly(json.unmarked(source), file) and file.describes(plant)
  }
}

pub fn read(path: Path) -> Plant {
  claim if succeeds {
    last io.read(from, _) returned source and from == path and is_text_for(result, source)
  }

  decode(io.read(path) catch e { fail BadPlant { reason: e.unquoted() } })
}

pub fn decode(source: [u8]) -> Plant {
  claim if succeeds { is_text_for(result, source) }

  file = json.decode_strict<PlantFile>(source) catch e { fail BadPlant { reason: "{e}" } }
  file.to_plant()
}

fn PlantFile.to_plant(self) -> Plant {
  claim if succeeds { @describes(result) }

  if @modems.is_empty() { fail BadPlant { reason: "it has no modem models" } }

  var plant = Plant.new()
  for at, ModemEntry { name, window_khz, max_channels } in @modems {
    invariant every entry in @modems[..at] { entry.is_in(plant) }
    invariant are_modems_listed(plant, @modems)
    invariant every node: Id<Node> { not plant.has_node(node) }

    _ = plant.add_modem(Modem { name, window_khz, max_channels })
      else fail BadPlant { reason: "two modem models are called {name}" }
  }

  for at, entry in @nodes {
    invariant every each in @modems { each.is_in(plant) }
    invariant are_modems_listed(plant, @modems)
    invariant every each in @nodes[..at] { each.is_in(plant) }
    invariant are_channels_listed(plant, @nodes)

    add_node(edit plant, entry)
  }

  plant
}

fn add_node(edit plant: Plant, entry: NodeEntry) {
  claim plant.has_same_modems(old plant)
  claim if succeeds { entry.is_in(plant) }
  claim every other: NodeEntry {
    if other.is_in(old plant) { other.is_in(plant) }
  }

  claim every node: Id<Node> {
    every id: Id<Channel> {
      if plant.carries(node, id) {
        entry.lists(plant, node, id)
          or ((old plant).carries(node, id)
            and plant.node(node) == (old plant).node(node)
            and plant.channel(id) == (old plant).channel(id))
      }
    }
  }

  node = plant.add_node(Node { name: entry.name })
    else fail BadPlant { reason: "two nodes are called {entry.name}" }

  for ChannelEntry { label, center_khz, width_khz } in entry.channels {
    if not has_band(center_khz, width_khz) {
      fail BadPlant { reason: "node {entry.name}: an edge of {label} is out of range" }
    }

    _ = plant.add_channel(node, Channel { label, center_khz, width_khz })
      else fail BadPlant { reason: "node {entry.name}: two channels are labeled {label}" }
  }
}
