// The cable plant: its fiber nodes, the downstream channels that each carries, and the modem models
// in use. It doesn't change once it has been read, and its ids mean nothing in one that's read
// later.
import idmap { Groups, Id, NamedIdMap }
import unicode
import ./spectrum { Band, Khz, Width, has_band }

pub type Name = Text where not unicode.trim(it).is_empty(), "can't be blank"
pub type ChannelLimit = Int where it > 0, "has to be above 0"

pub data Modem { name: Name, window_khz: Width, max_channels: ChannelLimit }
pub data Node { name: Name }

// A channel has just what the plant file gives, so its band can't disagree with that.
pub data Channel { label: Name, center_khz: Khz, width_khz: Width }
  where has_band(center_khz, width_khz)

// A channel's edges are half its width from its center, rounded outward to whole kilohertz.
pub spec fn Channel.lower_edge(self) -> Int { @center_khz - (@width_khz + 1) / 2 }
pub spec fn Channel.upper_edge(self) -> Int { @center_khz + (@width_khz + 1) / 2 }

pub fn Channel.band(self) -> Band {
  claim result.lower == @lower_edge() and result.upper == @upper_edge()

  Band.around(@center_khz, @width_khz) else panic("a channel has a band")
}

pub type Plant {
  modems: NamedIdMap<Text, Modem> = NamedIdMap.new(),
  pub readonly nodes: NamedIdMap<Text, Node> = NamedIdMap.new(),
  // A label is only unique within its node.
  channels: NamedIdMap<(Id<Node>, Text), Channel> = NamedIdMap.new(),
  lineups: Groups<Node, Channel> = Groups.new(),
}
  claim @lineups.joins(@nodes.by_id, @channels.by_id)
  // The files go by names, so each name finds the one thing that has it, and nothing else.
  claim every name: Text {
    every id: Id<Modem> {
      (@modems.find(name) == id) == (@modems.has(id) and @modems.at(id).name == name)
    }
  }
  claim every name: Text {
    every id: Id<Node> {
      (@nodes.find(name) == id) == (@nodes.has(id) and @nodes.at(id).name == name)
    }
  }
  claim every key: (Id<Node>, Text) {
    every id: Id<Channel> {
      (@channels.find(key) == id)
        == (@channels.has(id)
          and @lineups.owner_of(id) == key.0
          and @channels.at(id).label == key.1)
    }
  }

pub spec fn Plant.has_same_modems(self, before: Plant) -> Bool { identical(@modems, before.modems) }

pub fn Plant.new() -> Plant { Plant {} }

// Each `add_` method returns none, and adds nothing, if the name is taken.
pub fn Plant.add_modem(edit self, modem: Modem) -> Id<Modem>? { @modems.add(modem.name, modem) }

pub fn Plant.add_node(edit self, node: Node) -> Id<Node>? { @nodes.add(node.name, node) }

pub fn Plant.add_channel(edit self, node: Id<Node>, channel: Channel) -> Id<Channel>? {
  require @has_node(node)

  id = try @channels.add((node, channel.label), channel)
  @lineups.put(node, id)
  id
}

pub fn Plant.has_modem(self, id: Id<Modem>) -> Bool { @modems.has(id) }
pub fn Plant.has_node(self, id: Id<Node>) -> Bool { @nodes.has(id) }
pub fn Plant.has_channel(self, id: Id<Channel>) -> Bool { @channels.has(id) }

pub fn Plant.carries(self, node: Id<Node>, channel: Id<Channel>) -> Bool {
  @lineups.owner_of(channel) == node
}

pub fn Plant.modem(self, id: Id<Modem>) -> read Modem {
  require @has_modem(id)

  @modems.at(id)
}

pub fn Plant.node(self, id: Id<Node>) -> read Node {
  require @has_node(id)

  @nodes.at(id)
}

pub fn Plant.channel(self, id: Id<Channel>) -> read Channel {
  require @has_channel(id)

  @channels.at(id)
}

pub fn Plant.find_modem(self, name: Text) -> Id<Modem>? { @modems.find(name) }
pub fn Plant.find_node(self, name: Text) -> Id<Node>? { @nodes.find(name) }

pub fn Plant.find_channel(self, node: Id<Node>, label: Str) -> Id<Channel>? {
  @channels.find((node, label))
}

// Modems and nodes are listed in the order that they were added.
pub fn Plant.modem_ids(self) -> List<Id<Modem>> { @modems.by_id.ids() }
pub fn Plant.node_ids(self) -> List<Id<Node>> { @nodes.by_id.ids() }

// Returns the channels that a node carries, from the lowest frequency up.
pub fn Plant.lineup(self, node: Id<Node>) -> List<Id<Channel>> {
  @by_frequency(@lineups.members_of(node))
}

pub fn Plant.by_frequency(self, channels: [Id<Channel>]) -> List<Id<Channel>> {
  claim is_permutation(result, channels)

  channels.sorted_by(id => (@channel(id).center_khz, @channel(id).label[..]))
}

// Returns the band from the lowest lower edge of these channels to the highest upper edge, or none
// if there are no channels.
pub fn Plant.span(self, channels: [Id<Channel>]) -> Band? {
  require channels.all(id => @has_channel(id))
  claim (result is none) == channels.is_empty()
  claim if result is some(span) {
    (every id in channels {
      span.lower <= @channel(id).lower_edge() and @channel(id).upper_edge() <= span.upper
    })
      and (any id in channels { @channel(id).lower_edge() == span.lower })
      and (any id in channels { @channel(id).upper_edge() == span.upper })
  }

  var span = @channel(try channels.first()).band()
  for id in channels { span = span.joined_with(@channel(id).band()) }
  span
}
